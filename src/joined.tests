import ./bars { rejoined }
import ./declarations { Column, Comment, Literal, Trailing }
import ./samples {
  added_space, adjoining, columned, concatenating, kept_space, padded, resumed, separated, spliced,
}

test "a splice vanishes, even inside a token, an escape or a comment" {
  expect rejoined(spliced, `ab\|cd\|\| e|f|`) == "abcd e|f|"
  expect rejoined(spliced, `"a\\|"b" c`) == `"a\"b" c`
  expect rejoined(spliced, `// a\|b|c`) == "// ab|c"
}

test "a mark that stands for a blank never runs two tokens together" {
  expect rejoined(separated, `not\|  x`) == "not x"
  expect rejoined(separated, `a+\|+b`) == "a+ +b"
  expect rejoined(separated, `1e\|+5`) == "1e +5"
  expect rejoined(separated, `f(a,\|  b \|   c)`) == "f(a,b  c)"
}

test "a statement's indentation goes with the format's indent, if the line has both in full" {
  expect rejoined(separated, `   f(a,\|     b,\|       c,\|    d,\| e)`) == "   f(a,b,  c,  d,e)"
  expect rejoined(separated, "\ta,\\|\t  b,\\|\t c,\\|  \td") == "\ta,b,\t c,\td"
  expect rejoined(separated, "\u{feff} not\\|   x") == "\u{feff} not x"
  expect rejoined(resumed, "  a,&|! b|   c,&|    d") == "! b|  a,c, d"
}

test "a statement's indentation stays in a literal, and in a format with no indent" {
  expect rejoined(separated, ` "a\|   b"`) == ` "a   b"`
  expect rejoined(concatenating, " a, _| b") == " a, b"
  expect rejoined(spliced, ` a\| b`) == " a b"
}

test "only marks tie lines into a statement, even if their breaks stay" {
  expect rejoined(separated, ` f(|   a,\|     b)`) == " f(|   a,b)"
  expect rejoined(separated, ` '|   a',\|     b`) == " '|   a',b"
  expect rejoined(separated, ` \|\|   a,\|   b|c,\|   d`) == ` \|\|   a,b|c, d`
}

test "a mark's own blank isn't taken for a statement's indentation" {
  format = Format { ..separated, continuation: :trailing(Trailing { mark: " _", indent: 2 }) }
  expect rejoined(format, "  a, _|    _|    b") == "  a, b"
}

test "taking out a break that stands for a blank neither opens a comment nor loses one" {
  comments = [Comment { open: "(*", close: "*)" }, Comment { open: "#", starts: :after_blank }]
  expect rejoined(Format { ..separated, comments }, `f(\|  *p)`) == "f( *p)"
  expect rejoined(Format { ..separated, comments }, `a,\|  # note`) == "a, # note"

  long = Format { ..separated, comments: [Comment { open: "+#+" }] }
  expect rejoined(long, `a#+\|#\|+`) == "a#+# +"
}

test "a line that's continued inside a literal keeps its blanks" {
  expect rejoined(separated, `"a\|  b"`) == `"a  b"`
}

test "a break stays if its two sides would make a delimiter, and nothing can stand in for it" {
  format = Format {
    ..separated,
    literals: [Literal { open: "[[", close: "]]", split: :in_place }],
    comments: [Comment { open: "/*", close: "*/", is_continued: true }],
  }

  expect rejoined(format, `[[a]\|]b\|c]]`) == `[[a]\|]bc]]`
  expect rejoined(format, `/*a*\|/b\|c*/`) == `/*a*\|/bc*/`
}

test "a mark that's escaped, or where marks don't count, is only text" {
  source = each(`a # b\|c`, `'a|b\|c'`, `"a\\|b`)
  expect rejoined(separated, source) == source
}

test "a mark with no line after it stays" {
  source = each(`a\`, `a\|`, "", "|")
  expect rejoined(spliced, source) == source
}

test "a token goes on only after the mark that resumes it" {
  expect rejoined(resumed, "ab&|    &cd") == "abcd"
  expect rejoined(resumed, "ab&|cd") == "ab cd"
  expect rejoined(resumed, "'it'&| &'s &| & !'") == "'it''s  !'"
}

test "a second mark needn't mean that tokens are split" {
  format = Format { ..resumed, continuation: :trailing(Trailing { mark: "&", resume: "&" }) }
  expect rejoined(format, "ab&| &cd 'e&| &f'") == "ab cd 'ef'"
}

test "a column's mark doesn't continue a comment" {
  format = Format { ..columned, continues_past_comments: false }
  expect rejoined(format, "   a ! b|  +c") == "   a ! b|  +c"
}

test "a leading blank continues any line that isn't empty" {
  expect rejoined(added_space, " a| b|\t c|| d") == " ab c|| d"
  expect rejoined(kept_space, "To: a,| b,|\tc|| d") == "To: a, b,\tc|| d"
}

test "a column's mark counts only after blanks" {
  expect rejoined(columned, "   ab|  +c|  1d|  3e|9 +f") == "   abcd|  3e|9 +f"

  netlist = Format { limit: 80, continuation: :column(Column { number: 1, mark: '+' }) }
  expect rejoined(netlist, "R1 a|+b|+ 10k") == "R1 a b 10k"
}

test "a short line is padded only if it ends inside a literal" {
  expect rejoined(padded, "   x|  +='ab|  +c'") == "   x='ab     c'"
  expect rejoined(padded, "   'abcdefg'|  +'h'") == "   'abcdefg''h'"
  expect rejoined(padded, "   'abcde'|  +'h'") == "   'abcde'  'h'"
}

test "comments between continued lines move in front of the logical line" {
  expect rejoined(resumed, "a, & ! one||  ! two &|  &b ! three|c")
    == "! one||  ! two &|a, b ! three|c"
  expect rejoined(resumed, "'a&  |! it's|&!b'") == "! it's|'a!b'"
  expect rejoined(columned, "   a ! one|* two|  +b") == "! one|* two|   a b"
}

test "a comment that's moved stays out of a literal, and behind a byte order mark" {
  format = Format { ..separated, continues_past_comments: true }
  expect rejoined(format, `'a|b', \ # c|d`) == "# c|'a|b', d"
  expect rejoined(resumed, "\u{feff}a, & ! b|&c") == "\u{feff}! b|a, c"
}

test "the last line of a literal is continued even if it looks like a comment" {
  format = Format { ..separated, continues_past_comments: true }
  expect rejoined(format, `'a|# b', \|# c|d`) == "# c|'a|# b', d"
}

test "comments around lines that aren't continued stay where they are" {
  expect rejoined(resumed, "a ! b &|! c|d &|! e") == "a ! b &|! c|d &|! e"
  expect rejoined(columned, "* a|  +b|   c|* d|   e") == "* a|  +b|   c|* d|   e"
}

test "each logical line keeps the ending of its last physical line" {
  expect rejoin("a\r\n b\r\nc\n d\re\n", added_space).text == "ab\r\ncd\re\n"
}

fn place(line: Int, column: Int) -> (Int, Int)? {
  position = try rejoin("x\nab&\n  &&\n  &cd&\ne\r\nf", resumed).position_of(line, column)
  (position.line, position.column)
}

// The joined lines are "x", "abcd e" and "f".
test place {
  1, 1 => (1, 1)
  2, 2 => (2, 2)
  2, 3 => (4, 4)
  2, 5 => (4, 6)
  2, 6 => (5, 1)
  2, 8 => (5, 3)
  3, 2 => (6, 2)
  2, 9 => none
  3, 3 => none
  1, 0 => none
  0, 1 => none
  4, 1 => none
}

test "an offset outside the text has no position" {
  expect rejoin("", spliced).position_at(0) == Position { line: 1, column: 1, offset: 0 }
  expect rejoin("a", spliced).position_at(each(-1, 2, Int.min_value(), Int.max_value())) is none
}

table Part    | text: Str {
  letter      | "a"
  accent      | "é"
  blank       | " "
  quote       | "'"
  comment     | "!"
  ending      | "\n"
  long_ending | "\r\n"
  lone_cr     | "\r"
  backslash   | "\\\n"
  ampersands  | "&\n &"
  column      | "\n  +"
  string      | `"a"`
  adjoined    | "\"a\" \\\n  \"é\""
  spread      | "\"a\"\\\n   \\\n\\\n\"é\""
  tripled     | "a''' \\\r\n  '''"
  added       | "\"a\" & _\n\"é\""
}

test "each byte leads back to itself, unless it's a blank that was put in" (parts: List<Part>) {
  source = parts.map(part => "{part.text}").join("")
  for format in [
    spliced,
    separated,
    resumed,
    added_space,
    kept_space,
    columned,
    padded,
    adjoining,
    concatenating,
    Format { ..adjoining, ends_lines_at_cr: true },
  ] {
    joined = rejoin(source, format)
    var used = Set<Int>()
    for offset, byte in joined.text.bytes {
      position = joined.position_at(offset) else panic("it's in range")
      above = joined.text.bytes[..offset].split('\n').list()
      expect joined.position_of(above.size, above[above.size - 1].size + 1) == position

      before = source.bytes[..position.offset]
      expect position.line == before.count(each => each == '\n') + 1
      expect position.column == before.size - (before.find_last('\n') else -1)
      if byte == ' ' and source[position.offset] != ' ' { continue }
      expect source[position.offset] == byte and not used.has(position.offset)
      used.add(position.offset)
    }
  }
}
