// Draws Fortran with preprocessor lines and OpenMP comments, in and around its statements.

import random { Rng }
import ../linefold { Format, rejoin }
import ./drawing { check_meaning, expect_too_long, one_of, some_of }
import ./fortran { fortran_format, read_fortran }

// Returns what a compiler's first pass leaves, if the macros that are defined are these letters.
fn preprocessed(text: Str, macros: Str, has_openmp: Bool, is_fixed: Bool) -> Text {
  // `branches` has the conditions so far of each conditional that's open.
  var left = "", branches = List<List<Bool>>(), is_added = false
  for line in text.lines() {
    start = line.trim()
    has_hash = start.starts_with("#") and not (is_fixed and line.find('#') == 5)
    if has_hash and not is_added {
      match start[1..].words().list() {
        ["ifdef" | "if", name] => branches.push([macros.contains(name)])
        ["elif", name] => branches[branches.size - 1].push(macros.contains(name))
        ["else"] => branches[branches.size - 1].push(true)
        ["endif"] => _ = branches.pop()
        else => {}
      }
    }

    if has_hash or is_added {
      is_added = start.ends_with(`\`)
    } else if branches.all(conditions => conditions.find(true) == conditions.size - 1) {
      code = if is_fixed { line } else { line.trim_start() }
      is_enabled = has_openmp and code.first_bytes(2) is "!$" | "C$" | "c$" | "*$"
      left.add(if is_enabled { "  {code[2..]}\n" } else { "{line}\n" })
    }
  }

  left
}

// What a line begins or ends in.
type Spot = between_statements | code | string

type Program {
  is_fixed: Bool,
  width: Size,
  rng: Rng,
  text: Text = "",

  // Where the last code ended, and whether a preprocessor line or an OpenMP comment has come since.
  code_end: Size = 0,
  spot: Spot = :between_statements,
  keeps_break: Bool = false,

  // What rejoining has to leave: these breaks, and this many lines of code.
  kept_breaks: List<Text> = [],
  joined_lines: Size = 0,

  // The numbers of the cards that end in a string. It has to stay at the margin, so some have no
  // layout.
  open_cards: List<Size> = [],
}

fn Program.format(self) -> Format { fortran_format(@is_fixed, @width) }

fn Program.pick(edit self, choices: Str) -> Text { one_of(edit @rng, choices) }

fn Program.draw_margin(edit self, from: Spot) -> Text {
  @pick(match (@is_fixed, from) {
    (_, :between_statements) => "      "
    (true, _) => "     &|     #|     !|     '"
    (false, :code) => "  |  &|      "
    (false, :string) => "&|  &"
  })
}

fn Program.draw_code(edit self, from: Spot, to: Spot) -> Text {
  content = "s" + some_of(edit @rng, `a|bc| |!|!$|#|&s|"`, 20).join("")
  if from == :string and to == :string and @rng.below(2) == 0 { return content }

  start = match from {
    :between_statements => "x = "
    :code => ""
    :string => content + "', "
  }

  terms = some_of(edit @rng, "a, |a_long_name, |15 + |'a!b', ", 6).join("")
  start + terms + (if to == :string { "'" + content } else { "z," })
}

fn Program.add_code(edit self, from: Spot, to: Spot) {
  margin = @draw_margin(from)
  @text.add(margin)

  // After a branch that ended the statement, there's a break only if this line has a mark.
  is_break = from != :between_statements and (@spot != :between_statements or not margin.is_blank())
  if @keeps_break and is_break { @kept_breaks.push(@text[@code_end..]) }
  if @keeps_break or from == :between_statements { @joined_lines += 1 }

  @text.add(@draw_code(from, to))
  (@code_end, @spot) = (@text.size, to)
  if @is_fixed and to == :string { @open_cards.push(@text.count("\n") + 1) }
  if not @is_fixed and to != :between_statements { @text.add(@pick("&|& ")) }

  comment = if to == :string { "" } else { @pick("||||! $'|!$ c") }
  @keeps_break = comment.starts_with("!$")
  @text.add(comment + @pick("\n|\n|\r\n|\n\n|\n ! it's &\n"))
}

// Each line that a backslash adds has an @, so that it can be told from code.
const definitions =
  "#undef A|  # error it's &|#define A \\\n     &@ &|#define A \\ \n! @\\\n @ '|#define A \\\n"

fn Program.add_line_that_stays(edit self, line: Str) {
  @text.add(line + @pick("\n|\r\n"))
  @keeps_break = true
}

fn Program.add_openmp(edit self, spot: Spot) {
  sentinel = @pick(if @is_fixed { "!$|C$|c$|*$" } else { "!$|  !$" })
  code = if spot == :between_statements { " y = 1" } else if @is_fixed { "&n," } else { "&n,&" }
  @add_line_that_stays("{sentinel}   {code}")
}

fn Program.add_lines(edit self, from: Spot, to: Spot, depth: Size) {
  if depth == 0 or @rng.below(5) == 0 {
    if @rng.below(6) == 0 { @add_line_that_stays(@pick(definitions)) }
    if @rng.below(6) == 0 { @add_openmp(from) }
    @add_code(from, to)
  } else if @rng.below(3) == 0 {
    @add_line_that_stays(@pick("#ifdef |#if |# if ") + @pick("X|Y"))
    @add_lines(from, to, depth - 1)
    if @rng.below(4) == 0 {
      @add_line_that_stays("#elif " + @pick("X|Y"))
      @add_lines(from, to, depth - 1)
    }

    if from != to or @rng.below(2) == 0 {
      @add_line_that_stays("#else")
      @add_lines(from, to, depth - 1)
    }

    @add_line_that_stays("#endif")
  } else {
    middle = Spot.all[@rng.below(Spot.all.size)]
    @add_lines(from, middle, depth - 1)
    @add_lines(middle, to, depth - 1)
  }
}

fn Program.new(seed: u64, is_fixed: Bool) -> Program {
  var rng = random.new(seed)
  var program = Program { is_fixed, width: 20 + rng.below(20), rng }
  program.add_lines(:between_statements, :between_statements, 5)
  program
}

// Returns the statements of each way to build a text, one way after another.
fn Program.builds_of(self, text: Str) -> List<Text>? {
  var builds = List<Text>()
  for macros in ["", "X", "Y", "XY"] {
    for has_openmp in [false, true] {
      code = preprocessed(text, macros, has_openmp, @is_fixed)
      builds.push((try read_fortran(code, @is_fixed, @width)).join(" "))
    }
  }

  builds
}

test "Fortran keeps its statements with any macros, and OpenMP on or off" (seed: u64) {
  program = Program(seed, each(false, true))
  joined = rejoin(program.text, program.format())
  expect program.builds_of(joined.text) == program.builds_of(program.text)

  check_meaning(program.text, program.format(), text => program.builds_of(text)) catch e {
    expect e is :too_long(at) and program.open_cards.has(at.line)
  }
}

test "rejoining leaves just the breaks that have a preprocessor line or an OpenMP comment" (
  seed: u64,
) {
  program = Program(seed, each(false, true))
  joined = rejoin(program.text, program.format())
  for kept in program.kept_breaks { expect joined.text.contains(kept) }

  code = joined.text.lines().filter(line => {
    is_card = program.is_fixed and line.skip(0, " ") == 5
    is_aside = line.trim().get(0) is none | some('#' | '!' | 'C' | 'c' | '*')
    not line.has('@') and (is_card or not is_aside)
  })

  expect code.size == program.joined_lines
  for offset, byte in joined.text.bytes {
    expect joined.position_at(offset) is some(at)
      and (byte == ' ' or program.text[at.offset] == byte)
  }
}

test "an overlong preprocessor line is refused wherever it stands" (seed: u64) {
  program = Program(seed, each(false, true))
  format = Format { ..program.format(), limit: 200 }  // Every line of code fits.
  long = " a,".repeat(70)
  for sign in ["@", " A"] {
    text = program.text.replace(sign, sign + long)
    if text.lines().find_where(line => line.contains(long)) is some(index) {
      expect_too_long(text, format, index + 1)
    }
  }
}
