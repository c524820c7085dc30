import ./bars { with_bars, with_line_feeds }
import ./declarations { Comment, Interpolation, Literal, Mark, Trailing }
import ./samples {
  added_space, adjoining, columned, concatenating, kept_space, padded, resumed, separated, spliced,
}

// Returns what the writer makes of a text, before `fold` has checked that.
fn broken(format: Format, source: Str, limit: Size = 12) -> Text {
  with_bars(with_breaks(with_line_feeds(source), Format { ..format, limit }).text)
}

test "each kind of continuation writes its own marks" {
  source = "alpha beta gamma delta"
  expect broken(spliced, source) == `alpha beta \|gamma delta`
  expect broken(separated, source) == `alpha beta \|  gamma \|  delta`
  expect broken(resumed, source) == "alpha beta &| &gamma &| &delta"
  expect broken(added_space, source) == "alpha beta | gamma delta"
  expect broken(kept_space, source) == "alpha beta| gamma delta"
  expect broken(columned, source) == "alpha beta|  + gamma|  + delta"
}

test "a shallow gap is chosen over a later one that's deeper" {
  expect broken(separated, "f(aa, g(bb, cc), d)", 16) == `f(aa, \|  g(bb, cc), d)`
  expect broken(separated, "f(a+b,c+d+e)", 11) == `f(a+b,\|  c+d+e)`
}

test "an extra line is better than a deeper break" {
  expect broken(separated, "f(aaaa, g(bb, cc), dddd)", 15) == `f(aaaa, \|  g(bb, cc), \|  dddd)`
  expect broken(separated, "aaaa + g(bb, cc) + dddd", 15) == `aaaa + \|  g(bb, cc) + \|  dddd`
}

test "a gap is chosen over a literal, and a literal over a token" {
  expect broken(spliced, `ab "cd ef gh"`) == `ab \|"cd ef gh"`
  expect broken(spliced, `abcdefg"hijklm"`) == `abcdefg"hij\|klm"`
  expect broken(spliced, "abcdefghijklm") == `abcdefghijk\|lm`
}

test "a break falls before a dot only if the format asks" {
  dotted = Format { ..separated, breaks_before_dots: true }
  start = each("abcdefgh", "abcdef()", "'abcdef'")
  expect broken(dotted, start + ".ijklmnopq") == start + `\|  .ijklmnopq`
  expect broken(separated, start + ".ijklmnopq") fails :too_long(_)
}

test "a literal is broken between words, and gets no indent" {
  expect broken(separated, `"one two three"`) == `"one two \|three"`
}

test "a literal gets its statement's indentation only before a second mark or a new quote" {
  expect broken(separated, ` "one two three"`) == ` "one two \|three"`
  expect broken(resumed, " 'one two three'") == " 'one two &|  &three'"
  expect broken(adjoining, ` "one two three"`, 13) == ` "one two " \|   "three"`
}

test "a format with no indent gets no statement's indentation" {
  expect broken(concatenating, "  alpha beta gamma") == "  alpha _| beta gamma"
}

test "a line's own blanks never pass for its statement's indentation" {
  format = Format { ..separated, continuation: :trailing(Trailing { mark: " _", indent: 2 }) }
  expect broken(format, " aa bbbbbbbbbb") == " aa  _|  bbbbbbbbbb"
  expect broken(format, " aaaaaaaaa b cccccccccc") == " aaaaaaaaa _|    b  _|  cccccccccc"
}

test "where the indentation leaves no room, a line takes too few blanks to pass for it" {
  expect broken(separated, "    a,         b", 7) == `    a,\|     \|     \|     b`
  expect broken(separated, "      a        b", 8) == `      a\|       \|     b`
}

test "a character or an escape is never broken" {
  expect broken(added_space, "aé😀😀", 6) == "aé| 😀| 😀"
  expect broken(added_space, `abc\,d`, 4) == `abc| \,d`
  expect broken(resumed, "'abcdefghi''j'") == "'abcdefghi&| &''j'"
  expect broken(added_space, "a😀", 4) fails :too_long(_)
}

test "a break doesn't turn a carriage return into a line ending" {
  expect broken(added_space, "abc\rde", 4) == "abc| \rde"
}

test "a refusal says where the line is stuck" {
  expect broken(separated, "ok|a, unbreakable") fails :too_long(Position {
    line: 2,
    column: 4,
    offset: 6,
  })

  expect broken(separated, "'one two three'") fails :too_long(_)
}

test "a comment is broken only if the format continues comments" {
  expect broken(spliced, "// one two three") == `// one two \|three`
  expect broken(separated, "aa, bb # cc d") == `aa, \|  bb # cc d`
  expect broken(separated, "a # one two three") fails :too_long(_)
  expect broken(columned, "* one two three") fails :too_long(_)
}

test "a break doesn't supply the blank that a comment needs" {
  format = Format { ..separated, comments: [Comment { open: "#", starts: :after_blank }] }
  expect broken(format, "border=#ffffff") == `border\|  =#ffffff`
}

test "no break falls in indentation, in trailing blanks or before a mark's column" {
  expect broken(separated, each("        abcdefgh", "abcdefgh        ")) fails :too_long(_)
  expect broken(kept_space, "abcdefgh        ") fails :too_long(_)
  expect broken(columned, "1 abcdefghijk") == "1 abcdefghij|  +k"
  expect broken(added_space, "a       ", 4).replace("| ", "") == "a       "
}

test "in a line that's continued already, only the overlong parts change" {
  expect broken(resumed, "a, &|   &bb, cc, dd&|&ee") == "a, &|   &bb, &| &cc, dd&|&ee"
  expect broken(spliced, `"a\\|"bcdefghij\"k"`) == `"a\\|"bcdefghij\|\"k"`
}

test "a break ends its line as the text does" {
  narrow = Format { ..added_space, limit: 2 }
  expect with_breaks("abc\nabc\r\nabc", narrow).text == "ab\n c\nab\r\n c\r\nab\r\n c"
  expect with_breaks("abc", narrow).text == "ab\n c"
  expect with_breaks("abc", Format { ..narrow, ending: :cr_lf }).text == "ab\r\n c"
}

test "a literal is closed and reopened, with its prefix and its joining text" {
  expect broken(adjoining, `"one two three"`) == `"one two " \|  "three"`
  expect broken(adjoining, `f"abcdefghijkl"`) == `f"abcdefg" \|  f"hijkl"`
  expect broken(concatenating, `"abcde""fghij"`) == `"abcde" & _|"""fghij"`
  expect broken(adjoining, "'''a|bcdefghijklm|n'''", 11) == `'''a|bcdefg''' \|  '''hijklm|n'''`
}

test "an interpolation is never broken" {
  expect broken(adjoining, `f"abc{d, e}f"`) == `f"abc" \|  f"{d, e}f"`
  expect broken(adjoining, `f"{one, two, three}"`) fails :too_long(_)
}

fn interpolating(open: Mark, close: Mark) -> Format {
  literal = Literal { ..adjoining.literals[0], interpolation: Interpolation { open, close } }
  Format { ..adjoining, literals: [literal] }
}

test "an interpolation may open like an escape" {
  expect broken(interpolating(`\(`, ")"), `"abc\(d + e)"`) == `"abc" \|  "\(d + e)"`
}

test "an interpolation ends even if its code has the last byte of its opener" {
  (open, close) = each(("<%=", "%>"), (`{{`, "}}"))
  line = "\"{open}\{a=b} {close}\""
  expect broken(interpolating(open, close), "{line}|aaaaaaaa, bbbbbbbb", 14)
    == "{line}|aaaaaaaa, \\|  bbbbbbbb"
}

test "a closing quote never follows what would swallow it" {
  expect broken(adjoining, `f"abcdef\{g}h"`) == `f"abcdef" \|  f"\{g}h"`
  expect broken(adjoining, "'''abcde'fg'''", 13) == `'''abcde''' \|  ''''fg'''`
  expect broken(adjoining, "'''abcd'efg'''", 13) == `'''abcd''' \|  ''''efg'''`
}

test "a break between two literals doesn't look like a split" {
  expect broken(adjoining, `"abcde" "fghi"`) == `"abcde"\|   "fghi"`
}

test "a literal isn't split beside a tighter operator, or if it's never closed" {
  expect broken(
    concatenating,
    each(`"abcdefghijkl".x`, `2 * "abcdefghijkl"`, `"abcdefghijklm`),
  ) fails :too_long(_)
}

test "a comment doesn't hide a tighter operator" {
  format = Format { ..concatenating, comments: [Comment { open: "[", close: "]" }] }
  source =
    each(`"abcdefghijkl"[].x`, `2*[]"abcdefghijkl"`, `"abcdefghijkl"[|].x`, `2*[|]"abcdefghijkl"`)
  expect broken(format, source) fails :too_long(_)
}

test "a literal that's split already can be split further" {
  expect broken(adjoining, `"abcdefghij" \|  "k"`) == `"abcdefgh" \|  "ij" \|  "k"`
}

test "where short lines are padded, a literal is broken only at the limit" {
  expect broken(padded, "   'one two three'") == "   'one two |  +three'"
  expect broken(padded, "   'on tw thr fo'") == "   'on tw th|  +r fo'"

  // The escape would straddle the limit, so an earlier break moves the literal.
  expect broken(padded, "   x='abcde''fghij'") == "   x=|  +'abcde''f|  +ghij'"
  expect broken(padded, "   'abcdefg''hij'") fails :too_long(_)
}

test "an overlong line that's continued inside a literal doesn't gain padding" {
  expect broken(padded, "   x='abcdefgh|  +i'") == "   x=|  +'abcdefgh|  +i'"
  expect broken(padded, "   a, b+'cdefg'|  +'h'") == "   a, |  +b+'cdefg'|  +'h'"
}

test "comments between continued lines stay in place, and have to fit" {
  expect broken(resumed, "aa, bb, cc & !x|! it's|&'d, e, f, g'")
    == "aa, bb, &| &cc & !x|! it's|&'d, e, f, &| &g'"
  expect broken(resumed, "a &|! one two three|&b") fails :too_long(Position { line: 2, .. })
}
