// Draws Python and Fortran with remarks, and compares `fold` with a plain model of how they're
// wrapped and moved. The model folds code by a format that has no remarks.

import random { Rng }
import ../formats
import ../linefold { Format, fold }
import ./drawing { can_fold, one_of, some_of, with_remarks_off }
import ./fortran { code_of, fortran_format, read_fortran }

type Language = python | free_form | fixed_form

// A physical line. It has a comment if it has an opener, and `text` follows that.
data Row {
  code: Text,
  goes_below: Bool = false,

  // What its new lines repeat of its statement.
  indentation: Text = "",
  blanks: Text = "",
  opener: Text = "",
  text: Text = "",
}

fn Row.written(self) -> Text { @code + @blanks + @opener + @text }

const free_directive = " !$omp do @&|!$OMP & @z"
const fixed_directive = "C$ACC DO @|!$acc+@z"

// In these statements | ends a line, and @ stands for some terms. A line that begins with ^ has no
// room for a comment above it, and one that ends with $ has none after it.
table statements(language: Language) -> [Str] {
  :python     => ["x = @z", "    f(@|  @z)", `x = @\$|^    @z`, "s = '''# a$|^  b''', @z", "\tx", ""]
  :free_form  => ["x = @z", "  f(@ &|  @z,&|   &z)", "s = 'a!&$|^ &b', @z", "x = &||  @z", "", free_directive]
  :fixed_form => ["      x = @z", "   10 f(@z|     !,@z||     &)", "      s = '!$|^     1b', @z", "", fixed_directive]
}

table openers(language: Language, is_first_column: Bool) -> Str {
  :python     | _    => "#|#|#:"
  :fixed_form | true => "!|!>|c|C|*"
  _           | _    => "!|!|!>|!!"
}

const words =
  "a|be|north|stopped,|é|😀|a/very/long/path/é/name|'|&|\\|#|type:|NoQa|fmt:x|coding=|b$"

fn draw_rows(edit rng: Rng, language: Language) -> List<Row> {
  var rows = List<Row>()
  for _ in 0..1 + rng.below(3) {
    statement = rng.choice(statements(language)) else panic("there are some")
    is_indented = language != :fixed_form and statement != free_directive
    var indentation = "", is_continued = false
    for line in statement.split('|') {
      terms = some_of(edit rng, "a, |a_name, |g(1, 2) + |'b c', ", 5).join("")
      code = line.trim_prefix("^").trim_suffix("$").replace("@", terms)
      if is_indented and not is_continued { indentation = code.trim_suffix(code.trim_start()) }
      is_continued = language != :python or code.ends_with(`\`)
      var row = Row { code, goes_below: line.starts_with("^"), indentation }
      if not line.ends_with("$") and rng.below(3) > 0 {
        row.code = code.trim_end()
        row.blanks = one_of(edit rng, "|| |  |       ")
        row.opener = one_of(edit rng, openers(language, (code + row.blanks).is_empty()))
        row.text = one_of(edit rng, "| | | |\t ")
        for word in some_of(edit rng, words, 12) {
          row.text.add(word + one_of(edit rng, " | | | |  \t|"))
        }
      }

      rows.push(row)
    }
  }

  rows
}

fn is_for_tool(comment: Str, language: Language) -> Bool {
  if language != :python {
    return comment.bytes[1..].first_where(byte => not byte.is_letter()) == '$'
  }

  comment.starts_with("#!") or comment.lower_ascii().split('#').any(part => {
    ["type:", "noqa", "pragma:", "pylint:", "fmt:"].any(word => part.trim().starts_with(word))
  })
}

// Lists every place to end the first line, from the best to the worst.
fn ends_of(text: Str, room: Int) -> List<Int> {
  var gaps = List<Int>(), splits = List<Int>()
  for at in reverse 1..=room {
    if text[at - 1].is_space() or not text.is_boundary(at) { continue }
    if text[at].is_space() { gaps.push(at) } else { splits.push(at) }
  }

  last_gap = gaps.first() else return splits
  gaps + splits.filter(at => at < last_gap) + splits
}

fn wrapped(row: Row, indent: Str, limit: Int, language: Language) -> List<Text>? {
  var lines = List<Text>(), rest = row.text.trim()
  gap = row.text.trim_end().trim_suffix(rest)
  later = row.opener + (if gap.is_empty() { " " } else { gap })
  var head = indent + row.opener + gap
  while head.size + rest.size > limit {
    end = try ends_of(rest, limit - head.size).first_where(at => {
      next_line = later + rest[at..].trim().first_bytes(limit - indent.size - later.size)
      not is_for_tool(next_line, language)
    })

    lines.push(head + rest[..end])
    (head, rest) = (indent + later, rest[end..].trim())
  }

  lines + [head + rest]
}

// Returns the text with its remarks where they belong, and its code not yet folded.
fn rearranged(rows: [Row], plain: Format, language: Language) -> Text {
  has_coding = language == :python and rows.first_items(2).any(row => row.text.contains("coding="))
  var lines = List<Text>()
  for index, row in rows {
    is_kept = row.opener.is_empty()
      or (has_coding and index < 2)
      or is_for_tool(row.opener + row.text, language)
      or (can_stay(rows, index, plain) and not is_better_moved(rows, index, plain))
    indent: Str = if row.code.is_empty() {
      row.blanks
    } else if language == :fixed_form {
      ""
    } else {
      row.code.trim_suffix(row.code.trim_start())
    }

    remark = if is_kept { none } else { wrapped(row, indent, plain.limit, language) }
    code: List<Text> = if row.code.is_empty() { [] } else { [row.code] }
    lines.append(match remark {
      none => [row.written()]
      some(parts) => if row.goes_below { code + parts } else { parts + code }
    })
  }

  lines.join("\n") + "\n"
}

// Whether breaks in the code will do for this row. The other rows have no comments meanwhile.
fn can_stay(rows: [Row], index: Int, plain: Format) -> Bool {
  lines = List.filled_by(rows.size, i => if i == index { rows[i].written() } else { rows[i].code })
  can_fold(lines.join("\n") + "\n", plain)
}

// Whether this row's remark makes its code be split worse, or go without its statement's
// indentation.
fn is_better_moved(rows: [Row], index: Int, plain: Format) -> Bool {
  row = rows[index]
  if row.code.is_empty() { return false }

  before = rows[..index].map(each => each.code + "\n").join("")
  if worst_split(before, row.written(), plain) != worst_split(before, row.code, plain) {
    return true
  }

  not row.indentation.is_empty()
    and not keeps_indentation(before, row.written(), row.indentation, plain)
    and keeps_indentation(before, row.code, row.indentation, plain)
}

// These are all that the statements have which a break can split, with the worst first. There's no
// gap in `f(`.
table Splittable | parts: [Str] {
  token          | ["a_name", "f(", "g("]
  string         | ["'b c'", "  b'''", "&b'", "1b'"]
}

// Returns the worst kind of thing that folding splits in a line, if it splits any.
fn worst_split(before: Str, line: Str, plain: Format) -> Splittable? {
  (above, both) = (try outcome(before, plain), try outcome("{before}{line}\nz", plain))
  Splittable.all.first_where(kind => {
    kind.parts.any(part => both.count(part) - above.count(part) < line.count(part))
  })
}

fn keeps_indentation(before: Str, line: Str, indentation: Str, plain: Format) -> Bool {
  lines = (outcome("{before}{line}\nz", plain) else return false).lines()
  line.size <= plain.limit or lines[lines.size - 2].starts_with(indentation + "    ")
}

fn format_for(language: Language, limit: Size) -> Format {
  if language == :python {
    formats.python(limit)
  } else {
    fortran_format(language == :fixed_form, limit)
  }
}

fn outcome(source: Str, format: Format) -> Text? {
  fold(source, format) catch e {
    expect e is :too_long(_)
    return none
  }
}

test "remarks are wrapped and moved as the model says" (seed: u64) {
  var rng = random.new(seed)
  for language in Language.all {
    for _ in 0..4 {
      (rows, format) = (draw_rows(edit rng, language), format_for(language, 16 + rng.below(20)))
      source = rows.map(row => row.written() + "\n").join("")
      plain = with_remarks_off(format)
      expected = outcome(rearranged(rows, plain, language), plain)
      expect (source, outcome(source, format)) == (source, expected)
    }
  }
}

// Returns the comments of Fortran, with their openers.
fn comments_of(text: Str, language: Language) -> List<Text> {
  var found = List<Text>(), quote: u8? = none
  for line in text.lines() {
    is_card = language == :fixed_form and line.skip(0, " ") == 5
    is_directive = line.trim().lower_ascii().first_bytes(5) is "!$omp" | "!$acc" | "c$acc"
    if not is_card and not is_directive and line.trim().get(0) is some('!' | 'c' | 'C' | '*') {
      found.push(line.trim())
    } else {
      rest = if is_card { line[6..] } else if is_directive { line.trim()[5..] } else { line }
      comment = rest[code_of(rest, edit quote).size..]
      if not comment.is_empty() { found.push(comment.trim()) }
    }
  }

  found
}

// Returns what comments say, without their openers and blanks.
fn said_by(comments: [Text]) -> Text {
  comments
    .map(comment => comment[1..].trim_start_chars(ascii_set("!>")).words().list().join(""))
    .join("")
}

test "Fortran keeps its code, its tools' comments, and every character of its remarks" (seed: u64) {
  var rng = random.new(seed)
  language = each(Language.free_form, :fixed_form)
  is_fixed = language == :fixed_form
  for _ in 0..4 {
    source = draw_rows(edit rng, language).map(row => row.written() + "\r\n").join("")
    limit = 16 + rng.below(20)
    folded = outcome(source, format_for(language, limit)) else continue
    expect read_fortran(source, is_fixed, limit) is some(code)
      and read_fortran(folded, is_fixed, limit) == code

    (before, after) = (comments_of(source, language), comments_of(folded, language))
    expect said_by(after) == said_by(before)
    expect after.filter(comment => is_for_tool(comment, language))
      == before.filter(comment => is_for_tool(comment, language))
  }
}
