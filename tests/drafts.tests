// Draws lines from parts, and records each place where the format lets a break fall. So what the
// tests know of a line doesn't come from the package's lexer.

import random { Rng }
import ../formats
import ../linefold { Column, Format, Interpolation, Literal, Mark, Trailing }
import ../src/samples
import ./drawing { one_of, some_of }

// What a break falls in, from the best to the worst.
pub type Site = gap | dot | string | token

// What goes before and after the line ending of a break.
pub data Marks { tail: Text = "", head: Text = "", is_at_margin: Bool = false }

pub data Place { at: Size, site: Site = :gap, marks: Marks = Marks {} }

// `indentation` is what the new lines should repeat. It isn't in the places' marks.
pub data Draft { text: Text, places: List<Place> = [], indentation: Text = "" }

// A kind of string. Its `units` are separated by |, and it has no marks if it can't be split.
pub data Quoting { open: Text, close: Text, units: Text, marks: Marks? }

pub data Dialect {
  format: Format,
  marks: Marks,
  start: Text = "x",
  is_indented: Bool = false,
  word_units: Text = "z|z|_|é",
  splits_tokens: Bool = false,
  has_operators: Bool = false,
  quotings: List<Quoting> = [],

  // More patterns that may stand between two words or strings.
  links: List<Text> = [],
}

const plain = "z|z| |,|(|é|😀"
const backslashed = plain + `|\"|\\|\101|\x7f|\u00e9`
const trigraphs = "??=|??/|??'|??(|??)|??!|??<|??>|??-"
const fields = `{x}|{a, b}|{d['}']}|{x:>{w}}|{x:'^9}|{{|}}`

// Python 3.12's fields, which hold f-strings with any quotes, down to a string of one awkward sign.
const nested_fields = fields_of_depth(3).join("|")

fn fields_of_depth(depth: Size) -> List<Text> {
  var found = List<Text>(), strings = `:{}('#`.char_list().map(sign => "\"{sign}\"")
  for _ in 0..depth {
    level = strings.flat_map(string => ["\{{string}}", "\{x:\{{string}}}"])
    strings = level.flat_map(field => ["f\"{field} \"", "rf'{field}\{\{'"])
    found.extend(level)
  }

  found
}

// Each way to come to an attribute's name. A name may end like a number, or begin like an exponent.
const attributes: List<Text> = ["·.", "·.", "·.", "|)|.", "|]|.", "·.v1·.e5·.", "·...", "| |...."]
  + "1. 1.5 .5 1_0.e5 1e5 1.5E-30 1.j 0xe".split(' ')
    .list()
    .flat_map(number => ["|,|{number}.", "|+|{number}.e5·."])

// Numbers with separators in each of their parts, and then names that a quote may follow.
const c_tokens = "1'000 1'2'3'4 0xa'b 0b1'0u .1'5 1.5e+1'0 0x1.a'bp1 0x1'0p-1'0".split(' ')
    .map(number => "|,|{splittable(number)}|,|")
  + "u8 L x1 a.b1".split(' ').map(name => "| |{splittable(name)}~")

fn splittable(token: Str) -> Text { token.char_list().map(char => "{char}").join("~") }

fn python_string(open: Str, close: Str, units: Str) -> Quoting {
  Quoting { open, close, units, marks: Marks { tail: close + ` \`, head: "    " + open } }
}

fn doubling(quote: Str, marks: Marks) -> Quoting {
  Quoting { open: quote, close: quote, units: "{plain}|!|&|{quote}{quote}|{quote}{quote}", marks }
}

const splice = Marks { tail: `\` }
const concatenation = Marks { tail: `" & _`, head: `"` }
const ampersands = Marks { tail: "&", head: "    &" }

// Like SPICE, where a column's mark stands for a blank.
const netlist = Format {
  limit: 80,
  continuation: :column(Column { number: 1, mark: '+' }),
  literals: [Literal { open: "'", close: "'" }],
}

// A Basic with backslashed escapes, whose strings hold code between these delimiters.
fn templating(open: Mark, close: Mark, limit: Size) -> Dialect {
  literal = Literal {
    ..samples.concatenating.literals[0],
    escapes: [:before_char(`\`)],
    interpolation: Interpolation { open, close },
  }

  codes: List<Text> = ["a, b", "a=b", "(a) b", "[a] b", `{a} b`, `{{a}} b`, "{open}a{close} b"]
  units = `z| |\"|\\|` + codes.map(code => open + code + close).join("|")
  Dialect {
    format: Format { ..samples.concatenating, limit, literals: [literal] },
    marks: Marks { tail: " _" },
    quotings: [Quoting { open: `"`, close: `"`, units, marks: concatenation }],
  }
}

fn directive(format: Format, start: Str, marks: Marks) -> Dialect {
  string = Quoting { ..doubling("'", marks), marks: none }
  Dialect { format, marks, start, has_operators: true, quotings: [string] }
}

pub fn dialects(limit: Size) -> List<Dialect> {
  [
    Dialect {
      format: formats.c(limit),
      marks: splice,
      word_units: `z|z|_|é|\u00e9`,
      splits_tokens: true,
      has_operators: true,
      links: c_tokens,
      quotings: [
        Quoting { open: `"`, close: `"`, units: backslashed + "|'", marks: splice },
        Quoting { open: "'", close: "'", units: backslashed + `|"|1`, marks: splice },
        Quoting { open: `"`, close: `"`, units: "z|?|{trigraphs}", marks: splice },
      ],
    },
    Dialect {
      format: formats.python(limit),
      marks: Marks { tail: `\`, head: "    " },
      is_indented: true,
      word_units: "z|_|é|step|x2d",
      has_operators: true,
      links: attributes,
      quotings: [
        python_string(`"`, `"`, backslashed + `|\N{EM DASH}`),
        python_string(`f"`, `"`, "{backslashed}|{fields}|{fields}"),
        python_string(`f"`, `"`, "z| |".repeat(99) + nested_fields),
        python_string(`b"`, `"`, `z|\\|\101|\x7f|\N|{|\u|\U|e|e`),
        python_string("rb'''", "'''", `z| |"|\'|\\|\d`),
      ],
    },
    Dialect {
      format: formats.fortran_free(limit),
      marks: ampersands,
      is_indented: true,
      splits_tokens: true,
      has_operators: true,
      quotings: [doubling("'", ampersands), doubling(`"`, ampersands)],
    },
    Dialect {
      format: formats.fortran_fixed(limit),
      marks: Marks { head: "     &" },
      start: "      x",
      splits_tokens: true,
      has_operators: true,
      quotings: [doubling("'", Marks { head: "     &", is_at_margin: true })],
    },
    directive(formats.fortran_free(limit), " !$omp x", Marks { tail: "&", head: " !$omp&" }),
    directive(formats.fortran_fixed(limit), "c$ACC x", Marks { head: "c$ACC&" }),
    Dialect {
      format: Format { ..samples.columned, limit },
      marks: Marks { head: "  +" },
      start: "1 x",
      splits_tokens: true,
      quotings: [doubling("'", Marks { head: "  +" })],
    },
    Dialect {
      format: Format { ..netlist, limit },
      marks: Marks { head: "+" },
      quotings: [Quoting { open: "'", close: "'", units: "z| |,", marks: none }],
    },
    Dialect {
      format: formats.icalendar(limit),
      marks: Marks { head: " " },
      word_units: `z|é|😀|\,|\;|\\|\n|^n|^^|^'`,
      splits_tokens: true,
    },
    Dialect {
      format: Format { ..samples.concatenating, limit },
      marks: Marks { tail: " _" },
      quotings: [doubling(`"`, concatenation)],
    },
    Dialect {
      format: Format {
        ..samples.concatenating,
        limit,
        continuation: :trailing(Trailing { mark: " _", indent: 2 }),
      },
      marks: Marks { tail: " _", head: "  " },
      is_indented: true,
      quotings: [doubling(`"`, Marks { ..concatenation, head: `  "` })],
    },
    templating(`\(`, ")", limit),
    templating(`\{`, "}", limit),
    templating(`${`, "}", limit),
    templating(`{{`, "}}", limit),
    templating("$((", "))", limit),
    templating("<%=", "%>", limit),
    templating("«", "»", limit),
  ]
}

fn Draft.allow_in_code(edit self, dialect: Dialect, site: Site) {
  if site != :token or dialect.splits_tokens {
    @places.push(Place { at: @text.size, site, marks: dialect.marks })
  }
}

// In a pattern, | is a gap, · is between a name or a string and its dot, and ~ is a place that
// splits a token.
fn Draft.add_code(edit self, dialect: Dialect, pattern: Str) {
  for char in pattern.chars {
    match char {
      '|' => @allow_in_code(dialect, :gap)
      '·' => @allow_in_code(dialect, :dot)
      '~' => @allow_in_code(dialect, :token)
      else => @text.push_char(char)
    }
  }
}

fn Draft.add_string(edit self, quoting: Quoting, units: [Text]) {
  @text.add(quoting.open)
  for index in 0..=units.size {
    // Only C's strings are drawn with this digit, and there it goes on with a hexadecimal escape.
    is_in_escape = units.get(index) == "1" and @text.trim_end_chars("1").ends_with(`\x7f`)

    // A string isn't closed and reopened so as to leave an empty one.
    if quoting.marks is some(marks)
        and not is_in_escape
        and (0 < index < units.size or not marks.tail.starts_with(quoting.close)) {
      @places.push(Place { at: @text.size, site: :string, marks })
    }

    @text.add(units.get(index) else quoting.close)
  }
}

pub fn draw(edit rng: Rng, dialect: Dialect) -> Draft {
  links = [
    "| |",
    "| |",
    "|,|",
    "|,| |",
    "~(|",
    "|)|,|",
    if dialect.has_operators { "|+~=|" } else { "|,|" },
  ] + dialect.links

  // One space is left to other tests, since a blank after a break could pass for it.
  indentation = if dialect.is_indented { one_of(edit rng, "|||  |\t| \t|        ") } else { "" }
  var draft = Draft { text: indentation + dialect.start, indentation }
  for _ in 0..rng.below(5) {
    if rng.below(2) == 0 and rng.choice(dialect.quotings) is some(quoting) {
      draft.add_code(dialect, links[rng.below(links.size)])
      draft.add_string(quoting, some_of(edit rng, quoting.units, 16))
    }

    draft.add_code(dialect, links[rng.below(links.size)])
    draft.add_code(
      dialect,
      "z" + some_of(edit rng, dialect.word_units, 7).map(unit => "~" + unit).join(""),
    )
  }

  draft
}
