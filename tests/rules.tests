// Tries the rules in NOTES.md on generated text. What the tests know about a text comes from the
// parts that they built it of, and not from the package's lexer.

import random
import ../formats
import ../linefold { Format, Position, fold, rejoin }
import ../src/samples
import ./drawing { with_remarks_off }

// Pieces of every format's syntax, which make mostly invalid programs when they're mixed.
const scraps: List<Text> = [
  "a|bc|1|e|C|é|😀| | | |  |\t|, |,|(|)|+|*|.|#|!|/|&| &",
  `"|"|'|'|"""|f"|r'|{|:|}|\|\x4|\1`,
  "\n|\r\n|\r|\\\n|\" \\\n    \"|&\n  &|\n     &|\n | _\n|\" & _\n\"",
  "\n  |\n\t|\\\n      |\\\n\t    ",
  "$|5H|\n#if\n|\n#else\n     &|&\n#endif\n     &",
  "\n!$omp |\n!$omp&|&\n!$acc|\nC$omp+| ! a b| # a b",
].flat_map(row => row.split('|').map(scrap => "{scrap}"))

// Returns texts of scraps, each with a limit.
fn draw_texts(seed: u64) -> List<(Text, Size)> {
  var rng = random.new(seed)
  List.filled_by(5, _ => {
    // With a few kinds of scrap at a time, rare neighbors come up often.
    kinds = List.filled_by(3 + rng.below(8), _ => scraps[rng.below(scraps.size)])
    source = List.filled_by(rng.below(30), _ => kinds[rng.below(kinds.size)]).join("")
    (source, 6 + rng.below(16))
  })
}

// `Str.lines` won't do here, since it drops a byte order mark.
fn size_without_ending(line: Str) -> Int {
  (line.strip_suffix("\r\n") else line.trim_suffix("\n")).size
}

// Returns the bytes of a rejoined text that wrapping can neither add nor drop, in any order.
fn content_of(text: Str, format: Format) -> List<u8> {
  repeated = ascii_set(" \t\r\n#:!Cc*")
  var content = List<u8>(), has_directive = false
  for line in rejoin(text, format).text.bytes.split('\n') {
    // A remark that moves can make a directive's break stay or go, with its sentinel and marks.
    (start, margin) = if format.pads_literals() { (line, 6) } else { (line.trim_start(), 5) }
    is_directive = start.slice(1, 5)?.utf8() is some("$omp" | "$acc") and start[0] is '!' | 'C'
    content.extend(if is_directive { start[min(margin, start.size)..] } else { line })
    has_directive = has_directive or is_directive
  }

  content.filter(byte => not repeated.has(byte) and not (has_directive and byte == '&')).sorted()
}

// Whether some line has an indentation that its new lines would repeat.
fn has_indentation(source: Str, format: Format) -> Bool {
  format.continuation is :trailing(_)
    and source.lines().any(line => line.get(0) is some(' ' | '\t') and not line.is_blank())
}

// Whether some break has no blank beside it, as one that splits a token wouldn't.
fn has_break_between_nonblanks(folded: Str, format: Format) -> Bool {
  joined = rejoin(folded, format)
  for at in 1..joined.text.size {
    is_break = joined.position_at(at)?.line != joined.position_at(at - 1)?.line
    if is_break and not joined.text.bytes[at - 1..=at].any(byte => byte.is_space()) { return true }
  }

  false
}

// Nothing says which scraps are strings, so any text with a quote may have one that's split.
fn has_quote(text: Str) -> Bool { text.has('"') or text.has('\'') }

// Wrapping is only for what would be refused without it, be split or lose its indentation. Nothing
// says which scraps are remarks, so tests/remarks.tests looks closer at what's wrapped.
fn check_rejoining(source: Str, folded: Str, format: Format) {
  unwrapped = fold(source, with_remarks_off(format)) catch e {
    expect e is :too_long(_) and content_of(folded, format) == content_of(source, format)
    return
  }

  expect rejoin(unwrapped, format).text == rejoin(source, format).text
  if folded != unwrapped {
    expect format.has_remarks()
    expect has_indentation(source, format)
      or has_break_between_nonblanks(unwrapped, format)
      or has_quote(unwrapped)
    expect content_of(folded, format) == content_of(source, format)
  }
}

// Checks what holds in every format. If the text is refused, this returns where. Nothing says just
// where scraps may be broken, but each format's test knows some refusals to be plainly needless.
fn check_rules(source: Str, format: Format) -> Position? {
  lines = source.split_inclusive('\n')
  folded = fold(source, format) catch e {
    :too_long(at) =
      e else panic("{e}, at {format.limit} bytes with {format.continuation}: {[source]}")
    expect size_without_ending(lines[at.line - 1]) > format.limit
    return at
  }

  expect folded.split_inclusive('\n').all(line => size_without_ending(line) <= format.limit)
  check_rejoining(source, folded, format)

  // The lines that fit are all there, in order, with their endings.
  var rest = folded.split_inclusive('\n')
  for line in lines {
    if size_without_ending(line) > format.limit { continue }
    expect rest.has(line)
    rest.remove_range(0, (rest.find(line) else panic("it's there")) + 1)
  }

  none
}

fn rest_of_line(source: Str, at: Position) -> Str { source[at.offset..].cut('\n').0 }

// What fits a narrower limit would fit this one, unless strings have to end at the margin.
fn expect_narrower_refusal(source: Str, format: Format) {
  expect fold(source, Format { ..format, limit: format.limit - 1 }) fails :too_long(_)
}

// With no string or comment, there's a gap after each word that another follows. Marks take at most
// 6 bytes, and so does a label.
fn expect_no_gap_in_reach(source: Str, limit: Size, at: Position) {
  if source.find_in(ascii_set(`"'#!*Cc`)) is not none { return }

  rest = rest_of_line(source, at)
  for gap in max(1, 7 - at.column)..=min(limit - 6, rest.size - 2) {
    expect not (rest[gap - 1].is_letter() and rest[gap] == ' ' and rest[gap + 1].is_letter())
  }
}

fn check_format_with_gaps(source: Str, format: Format) {
  at = check_rules(source, format) else return
  expect_no_gap_in_reach(source, format.limit, at)
  expect_narrower_refusal(source, format)
}

test "free form, mail and declared formats keep the rules, and miss no gap" (seed: u64) {
  for (source, limit) in draw_texts(seed) {
    for format in [
      formats.fortran_free(limit),
      formats.mail_headers(limit),
      Format { ..samples.concatenating, limit },
      Format { ..samples.separated, limit },
    ] {
      check_format_with_gaps(source, format)
    }
  }
}

test "Python keeps the rules and misses no gap, or is refused at its first lone CR" (seed: u64) {
  for (source, limit) in draw_texts(seed) {
    is_overlong = source.split_inclusive('\n').any(line => size_without_ending(line) > limit)
    if is_overlong and source.replace("\r\n", "  ").find('\r') is some(offset) {
      expect fold(source, formats.python(limit)) fails :ambiguous(at) and at.offset == offset
    } else {
      check_format_with_gaps(source, formats.python(limit))
    }
  }
}

test "fixed form keeps the rules, and misses no gap unless it has a Hollerith constant" (
  seed: u64,
) {
  for (source, limit) in draw_texts(seed) {
    at = check_rules(source, formats.fortran_fixed(limit)) else continue
    if not source.contains("5H") { expect_no_gap_in_reach(source, limit, at) }
  }
}

// No other unit is long. tests/splices.tests looks closer at the blanks after a backslash.
fn check_c(source: Str, limit: Size) {
  at = check_rules(source, formats.c(limit)) else return
  rest = rest_of_line(source, at)
  expect rest.starts_with(`\x`)
    or (rest.trim_end() is `\` | `\\` | "" and source[..at.offset + rest.size].has('\\'))
  expect_narrower_refusal(source, formats.c(limit))
}

test "C keeps the rules, and is refused only at a long escape or a backslash's blanks" (seed: u64) {
  for (source, limit) in draw_texts(seed) { check_c(source, limit) }

  // Scraps hardly ever make one of those.
  check_c(`"\x41111111"`, 6)
  check_c(`a\        `, 6)
}

fn check_icalendar(source: Str, limit: Size) {
  at = check_rules(source, formats.icalendar(limit)) else return
  expect rest_of_line(source, at).first_bytes(limit).has('\r')
  expect_narrower_refusal(source, formats.icalendar(limit))
}

test "iCalendar keeps the rules, and is refused only at a carriage return" (seed: u64) {
  for (source, limit) in draw_texts(seed) { check_icalendar(source, limit) }
}

// Returns the offsets of `source` before which folding begins a new physical line.
fn break_offsets(source: Str, format: Format) -> List<Int> {
  rejoined = rejoin(fold(source, format), format)
  expect rejoined.text == source

  var offsets = List<Int>()
  for at in 1..source.size {
    if rejoined.position_at(at)?.line != rejoined.position_at(at - 1)?.line { offsets.push(at) }
  }

  offsets
}

// Returns the offset at which each part ends, if the first begins at `start`.
fn ends(parts: [Text], start: Int = 0) -> List<Int> {
  List.filled_by(parts.size, i => start + parts[..=i].sum(part => part.size))
}

table Atom  | written: Str {
  letter    | "z"
  blank     | " "
  accent    | "é"
  emoji     | "😀"
  quote     | `\"`
  backslash | `\\`
  octal     | `\101`
  hex       | `\x7f`
  unicode   | `\u00e9`
}

type Spare = Int where 0 <= it <= 12

test "any string can be folded, and no break is in an escape" (atoms: List<Atom>, spare: Spare) {
  parts = atoms.map(atom => "{atom.written}")
  source = "s = \"{parts.join("")}\""
  for format in [formats.c(8 + spare), formats.python(14 + spare)] {
    for at in break_offsets(source, format) { expect at <= 5 or ends(parts, 5).has(at) }
  }
}

table Token | written: Str {
  name      | "name "
  long_name | "a_long_name "
  number    | "1.5e-10 "
  operator  | "**= "
  call      | "f("
  comma     | "x,"
  string    | `"a b c", `
}

test "nothing is split or refused when gaps will do" (tokens: List<Token>, spare: Spare) {
  parts = tokens.map(token => "{token.written}")
  source = parts.join("") + "z"

  // The longest token has 12 bytes, and the marks take at most 6.
  limit = 18 + spare
  for format in [formats.c(limit), formats.python(limit), formats.fortran_free(limit)] {
    for at in break_offsets(source, format) {
      is_between_parts = ends(parts).has(at)
      is_before_last_blank = source[at] == ' ' and ends(parts).has(at + 1)
      expect is_between_parts or is_before_last_blank or source[at] == ','
    }
  }
}

test "iCalendar takes any text that has no stray carriage return" (text: Text, spare: Spare) {
  limit = 8 + spare
  if not text.replace("\r\n", "").has('\r') { expect fold(text, formats.icalendar(limit)) succeeds }
  check_icalendar(text, limit)
}

test "a byte order mark counts toward the first line" {
  check_icalendar(each("\u{feff}", "\u{feff}abcd"), 6)
  expect fold("\u{feff}abcd", formats.icalendar(6)) == "\u{feff}abc\r\n d"
}

// Reads one fixed-form statement as the standard says: each line is padded to its full length, and
// blanks count only inside strings.
fn read_cards(text: Str, width: Int) -> List<u8> {
  var statement = List<u8>(), is_quoted = false
  for line in text.lines() {
    card = line + " ".repeat(max(width - line.size, 0))  // Columns are bytes.
    for byte in card.bytes[6..] {
      if byte == '\'' { is_quoted = not is_quoted }
      if is_quoted or byte != ' ' { statement.push(byte) }
    }
  }

  statement
}

test "a Fortran compiler reads the same statement from the folded cards" (seed: u64, spare: Spare) {
  var rng = random.new(seed)
  words: List<Text> = ["a", "bc", " ", "!", "&", "''", "é"]

  // Only a character of several bytes or a doubled quote can straddle the margin.
  kinds = [words[..5], words[..], words[4..]][rng.below(3)]
  has_wide_units = kinds.has("é")
  value = List.filled_by(rng.below(60), _ => kinds[rng.below(kinds.size)])
  source = "      call show(x + 1, '{value.join("")}', y)"
  width = 16 + spare
  folded = fold(source, formats.fortran_fixed(width)) catch e {
    expect has_wide_units and e is :too_long(_)
    return
  }

  expect read_cards(folded, width) == read_cards(source, 0)
}
