// Declarations of some common formats. They also serve as examples for declaring your own.
// README.md lists what they don't know.

pub module

import ./linefold {
  Column, Comment, CommentStart, Escape, Format, Heading, Interpolation, Join, Literal, Positive,
  Run, Tag, ToolComment, Trailing,
}

const backslashed = Escape.before_char(`\`)
const octal = Escape.run(Run { lead: `\`, chars: ascii_set("01234567"), max: 3 })

fn hex(lead: Str, max: Size?) -> Escape {
  :run(Run { lead, chars: ascii_set("0123456789abcdefABCDEF"), max })
}

// A backslash and a line ending vanish anywhere in C, so a string is continued in place. That works
// even where adjacent literals wouldn't, as in `#include`. A trigraph is kept whole outside
// comments.
pub fn c(limit: Positive) -> Format {
  trigraphs = "=/'()!<>-".char_list().map(last => Escape.exact("??{last}"))
  named_chars = trigraphs + [hex(`\u`, 4), hex(`\U`, 8)]
  escapes = named_chars + [backslashed, octal, hex(`\x`, none)]
  splice = Trailing {
    mark: `\`,
    splits_tokens: true,
    can_be_escaped: false,
    disputed_blanks: ascii_set(" \t\u{b}\u{c}\u{0}"),
  }

  Format {
    limit,
    continuation: :trailing(splice),
    literals: [`"`, "'"].map(quote => Literal {
      open: quote,
      close: quote,
      escapes,
      split: :in_place,
    }),
    comments: [
      Comment { open: "//", is_continued: true },
      Comment { open: "/*", close: "*/", is_continued: true },
    ],
    escapes: named_chars,
    separators: ascii_set(",;"),
    operators: ascii_set("+-*/%&|^~<>=!?:"),
    digit_separator: '\'',
  }
}

// A string is split into adjacent literals, which each get its prefix.
pub fn python(limit: Positive) -> Format {
  var literals = List<Literal>()
  for prefix in ["", "u", "b", "f", "t", "r", "br", "rb", "fr", "rf", "tr", "rt"] {
    for quote in [`"`, "'", `"""`, "'''"] { literals.push(python_literal(prefix, quote)) }
  }

  Format {
    limit,
    continuation: :trailing(Trailing { mark: `\`, indent: 4 }),
    ends_lines_at_cr: true,
    literals,
    comments: ["#", "#:"].map(open => Comment { open, is_remark: true }),
    tool_comments: python_tool_comments,
    separators: ascii_set(",;"),
    operators: ascii_set("+-*/%@&|^~<>=!:"),
    breaks_before_dots: true,
    ignores_case: true,
  }
}

const python_tool_comments = [ToolComment.begins_with("#!")]
  + ["type:", "noqa", "pragma:", "pylint:", "fmt:"].map(word => {
    ToolComment.tagged(Tag { lead: "#", word })
  })
  + ["coding:", "coding="].map(text => ToolComment.heading(Heading { lines: 2, text }))

const python_field = Interpolation { open: `{`, close: "}", spec_mark: ':', is_ordinary_code: true }

fn python_literal(prefix: Str, quote: Str) -> Literal {
  is_raw = prefix.has('r')
  is_formatted = prefix.has('f') or prefix.has('t')

  var escapes: List<Escape> = [backslashed]
  if is_formatted {
    // A backslash doesn't escape a brace.
    escapable = ascii_set_where(byte => byte is not '{' | '}')
    escapes = [:run(Run { lead: `\`, chars: escapable, max: 1 }), :exact(`{{`), :exact("}}")]
  }

  if not is_raw { escapes.extend([octal, hex(`\x`, 2)]) }
  if not is_raw and not prefix.has('b') {
    name = ascii_set_where(byte => byte.is_letter() or byte.is_digit() or byte is ' ' | '-')
    escapes.extend([hex(`\u`, 4), hex(`\U`, 8)])
    escapes.push(:run(Run { lead: `\N{`, chars: name, close: "}" }))
  }

  Literal {
    open: prefix + quote,
    close: quote,
    escapes,
    interpolation: if is_formatted { python_field } else { none },
    split: :reopened(Join { text: " ", is_continued: not is_raw }),

    // A raw string goes on after a backslash and a line ending too, and keeps them both.
    is_multiline: quote.size == 3 or is_raw,
  }
}

// Free-form Fortran, as in a .f90 file.
pub fn fortran_free(limit: Positive = 132) -> Format {
  Format {
    limit,
    continuation: :trailing(Trailing { mark: "&", resume: "&", indent: 4, splits_tokens: true }),
    literals: ["'", `"`].map(quote => Literal {
      open: quote,
      close: quote,
      escapes: [:exact(quote + quote)],
      split: :in_place,
    }),
    comments: fortran_comments("!", :anywhere)
      + ["!>", "!!"].map(open => Comment { open, is_remark: true }),
    tool_comments: [:letters_then("$")],
    continues_past_comments: true,
    directive_names: ["omp", "acc"],
    unbroken_starts: ["include '", `include "`],  // These lines aren't statements.
    has_preprocessor: true,
    separators: ascii_set(",;"),
    operators: ascii_set("+-*/<>=:"),
    ignores_case: true,
  }
}

// Fixed-form Fortran, as in a .f file. `limit` has to be the compiler's own line length, since
// that's where it takes a continued string to end.
pub fn fortran_fixed(limit: Positive = 72) -> Format {
  other_marks = ascii_set_where(byte => byte > ' ' and byte != '0')
  column = Column {
    number: 6,
    mark: '&',
    other_marks,
    splits_tokens: true,
    pads_literals: true,
    has_hollerith_constants: true,
  }

  free = fortran_free(limit)
  Format {
    ..free,
    continuation: :column(column),
    comments: fortran_comments("C", :in_first_column)
      + fortran_comments("*", :in_first_column)
      + free.comments,
  }
}

// Returns a remark, and OpenMP's form of it.
fn fortran_comments(open: Str, starts: CommentStart) -> List<Comment> {
  [
    Comment { open, starts, is_remark: true },
    Comment { open: open + "$", starts, is_directive: true },
  ]
}

// iCalendar (RFC 5545) and vCard (RFC 6350).
pub fn icalendar(limit: Positive = 75) -> Format {
  Format {
    limit,
    continuation: :leading_space(:added),
    ending: :cr_lf,
    escapes: [backslashed, :exact("^n"), :exact("^^"), :exact("^'")],
    separators: ascii_set(",;"),
  }
}

// The headers of a mail (RFC 5322), without its body.
pub fn mail_headers(limit: Positive = 78) -> Format {
  Format {
    limit,
    continuation: :leading_space(:kept),
    ending: :cr_lf,
    literals: [Literal { open: `"`, close: `"`, escapes: [backslashed], split: :in_place }],
    escapes: [backslashed],
    open_brackets: ascii_set("(<"),
    close_brackets: ascii_set(")>"),
  }
}
