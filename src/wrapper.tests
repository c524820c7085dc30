import ../linefold { Comment, Format, Position, Run, Trailing, fold }
import ./bars { folded }
import ./samples { columned, remarking, resumed }

// Here a break can't fall among the blanks before a comment.
const spaced = Format { ..remarking, continuation: samples.separated.continuation }

test "a remark is wrapped with as many words on each line as fit" {
  expect folded(remarking, "a|# one two three four five|b") == "a|# one two|# three four|# five|b"
}

test "blanks go at a break and at the end, and stay elsewhere" {
  expect folded(remarking, "# a  b \t    c \t d      ") == "# a  b|# c \t d"
  expect folded(remarking, "# abc          ") == "# abc"
  expect folded(remarking, "  #            |") == "  #|"
}

test "each new line repeats the indentation, the opener and its blanks" {
  expect folded(remarking, "\t ##\t one two three") == "\t ##\t one|\t ##\t two|\t ##\t three"
  expect folded(remarking, "#abcdefghijk l") == "#abcdefghijk|# l"
}

test "a long word starts a line unless it's the first, and is split between characters" {
  expect folded(remarking, "# a bcdefghijé k") == "# a|# bcdefghij|# é k"
  expect folded(remarking, "#abcdefghijklmnopqrstuvw") == "#abcdefghijk|# lmnopqrstu|# vw"
}

test "a remark with no room for a character is refused" {
  expect folded(remarking, "         # ab") == "         # a|         # b"
  line = each("          # ab", "         # aé", "          #ab", "#           a", "            #")
  expect folded(spaced, "# one two three|" + line) fails :too_long(Position { line: 2, .. })
}

test "a remark's lines end as the text's do, and only the first has a byte order mark" {
  expect fold("\u{feff}# one two three\r\n", remarking) == "\u{feff}# one two\r\n# three\r\n"
  expect fold("# one two three", Format { ..remarking, ending: :cr_lf }) == "# one two\r\n# three"
}

test "a comment that's no remark, or a line of a literal, isn't wrapped" {
  expect folded(remarking, each("#@ one two three", "'|# one two three|'")) fails :too_long(_)
}

test "no break makes another kind of comment" {
  format = Format { ..remarking, comments: remarking.comments + [Comment { open: "# @" }] }
  expect folded(format, "# one two @three") == "# one|# two @three"
}

test "a remark with a stray carriage return isn't wrapped" {
  expect folded(remarking, "# one two\r three") fails :too_long(_)
}

test "a remark is wrapped after a mark, and between continued lines" {
  expect folded(remarking, `a \|# one two three|b`) == `a \|# one two|# three|b`

  comments = [Comment { open: "!", is_remark: true }]
  expect folded(Format { ..resumed, comments }, "'a&|! one two three|&b'")
    == "'a&|! one two|! three|&b'"
  expect folded(Format { ..columned, comments }, "   a|! one two three|  +b")
    == "   a|! one two|! three|  +b"
}

test "an ambiguous break is placed in the input, whatever was wrapped before it" {
  clashing = Format {
    limit: 4,
    continuation: :trailing(Trailing { mark: "-", splits_tokens: true }),
    comments: [Comment { open: "--", is_remark: true }],
  }

  expect folded(clashing, "-- a b|ab-cdef") fails :ambiguous(Position {
    line: 2,
    column: 4,
    offset: 10,
  })
}

test "a remark that a break has left on its own isn't taken for a change" {
  expect folded(remarking, "# one two three|aaaa # one two") == `# one two|# three|aaaa \|# one two`
}

test "a remark doesn't move past another comment, and leaves an escaped blank behind" {
  format = Format {
    ..spaced,
    comments: spaced.comments + [Comment { open: "[", close: "]" }],
    escapes: [:exact("^ ")],
  }

  expect folded(format, "[a] b # one two three") == "[a] b|# one two|# three"
  expect folded(format, "a^  # one two three") == "# one two|# three|a^ "
}

test "a remark stays if it alone keeps its line apart from the next" {
  comments = [Comment { open: "!", is_remark: true }]
  (format, below) = each(
    (Format { ..samples.kept_space, comments }, " b"),
    (Format { ..columned, comments }, "  +b"),
    (Format { ..columned, comments, continues_past_comments: false }, "  +b"),
  )
  expect folded(format, "   a ! one two three|" + below) fails :too_long(_)
  expect folded(format, "   a ! one two three|b") == "! one two|! three|   a|b"
}

test "a line's code ends before its remark, even if an escape goes on past the break" {
  format = Format {
    ..samples.kept_space,
    comments: [Comment { open: "é", is_remark: true }],
    continues_past_comments: true,
    escapes: [:run(Run { lead: "^", chars: ascii_set(" ") })],
  }

  expect folded(format, "a^é one two three| b") == "é one two|é three|a^| b"
}
