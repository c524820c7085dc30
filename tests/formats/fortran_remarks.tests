// Remarks and tools' comments in both forms of Fortran.

import ../../formats { fortran_fixed, fortran_free }
import ../../linefold { Position }
import ../../src/bars { folded, rejoined }
import ../../src/samples { news }

test "a remark on its own line is wrapped, and repeats its opener" {
  expect folded(fortran_fixed(30), "c     {news}|")
    == "c     the north pump has|c     stopped, so call Ann|"

  (format, open) = each((fortran_free(24), "!>"), (fortran_fixed(24), "!!"))
  expect folded(format, "{open} {news}|")
    == "{open} the north pump has|{open} stopped, so call Ann|"
}

test "a ! in column 6, or on a preprocessor line, opens no remark" {
  source = each("     ! {news}|", "\u{feff}     ! {news}|", "x=|#define A \\|! {news}|")
  expect folded(fortran_fixed(30), source) fails :too_long(_)
}

test "a Fortran tool's comment is refused" {
  line = each("!DIR$ ATTRIBUTES ALIGN : 64 :: a|", "!$ n = omp_get_num_threads()|")
  expect folded(each(fortran_free(24), fortran_fixed(24)), line) fails :too_long(_)
  expect folded(fortran_fixed(24), each("Cdec$", "*$") + " {news}") fails :too_long(_)
}

test "what only looks like a tool's comment is wrapped" {
  expect folded(fortran_free(24), each("!!$", "! $", "!a1$") + " {news}") succeeds
}

test "a remark after a mark moves above its line" {
  expect folded(fortran_free(24), "x = &|  &aaaaaaaa + bbbbbbbb + c  & !> {news}|d|")
    == "x = &|  !> the north pump has|  !> stopped, so call|  !> Ann|"
      + "  &aaaaaaaa + bbbbbbbb &|    &+ c  &|d|"
}

test "a remark moves sooner than have a name split" {
  (code, remark) =
    ("speed = PUMP_SPEED", "! the speed of the north pump, in turns a minute, at 20 C")
  expect folded(fortran_free(72), "  {code}  {remark}|") == "  {remark}|  {code}|"
  expect folded(fortran_fixed(72), "      {code}  {remark}|") == "{remark}|      {code}|"
}

test "a Fortran remark goes below a line that begins in a string" {
  expect folded(fortran_free(30), "x = 'a&|&b' ! {news}|")
    == "x = 'a&|&b'|! the north pump has stopped,|! so call Ann|"
}

test "a remark moves above its own card, with no indentation" {
  remark = "! the north pump has stopped,|! so call Ann|"
  cards = folded(fortran_fixed(30), "      x = a +|     & b ! {news}|")
  expect cards == "      x = a +|{remark}     & b|"
  expect rejoined(fortran_fixed(30), cards) == "{remark}      x = a + b|"
}

test "a remark that moves above the first card takes the byte order mark" {
  expect folded(fortran_fixed(12), "\u{feff}      s='abcdefgh' ! one two three|")
    == "\u{feff}! one two|! three|      s='abc|     &defgh'|"
}

test "a remark doesn't part a text's first card from the comment that it's taken to continue" {
  expect folded(fortran_fixed(12), " ! a|     &b ! one two three|")
    == " ! a|     &b|! one two|! three|"
}

test "a remark moves off an INCLUDE line" {
  expect folded(fortran_free(20), "include 'a.inc' ! one two|") == "! one two|include 'a.inc'|"
}

test "a comment after code stays if it's a tool's, or if moving it changes the code" {
  (format, source) = each(
    (fortran_free(24), "x = 1 !DIR$ {news}|"),
    (fortran_fixed(24), "      CALL F(1H!) ! {news}|"),
    (fortran_fixed(24), "      FORMAT('abcdefghi' ! {news}|     &'j')|"),
  )
  expect folded(format, source) fails :too_long(Position { line: 1, .. })
}

test "a remark that stays after a break among its blanks isn't taken for a change" {
  expect folded(fortran_fixed(16), "! one two three four|      x = a      ! abcdef|     &+ b|")
    == "! one two three|! four|      x = a     |     & ! abcdef|     &+ b|"
}

test "a remark that moves stays inside its branch" {
  (above, below) = ("  x = a + &|#ifdef X|", "#endif|    c|")
  expect folded(fortran_free(32), "{above}    b + &  ! only with the north pump|{below}")
    == "{above}    ! only with the north pump|    b + &|{below}"
}
