// Both forms of Fortran. Their preprocessor lines, directives and remarks have files of their own.

import ../../formats { fortran_fixed, fortran_free }
import ../../linefold { Position, fold, rejoin }
import ../../src/bars { folded, folded_reversibly, rejoined }

test "free form has a mark on both sides of a break, and never continues an INCLUDE line" {
  expect folded_reversibly(fortran_free(24), "call solve(a(1, 2), b(3, 4), 'it''s') ! ok")
    == "call solve(a(1, 2), &|    &b(3, 4), &|    &'it''s') ! ok"
  expect folded_reversibly(fortran_free(24), "INCLUDE 'a very long file name.inc'") fails :too_long(
    _
  )
}

test "a line that isn't a Fortran statement is never continued" {
  line = each("include  'a very long file name.inc'", "#define AREA(width, height) 1")
  expect folded_reversibly(fortran_free(24), line) fails :too_long(_)
}

test "a line of Fortran is never left with only an ampersand" {
  expect fold("x = &\n          abcdefgh", fortran_free(14)) == "x = &\n          abc&\n    &defgh"
}

test "fixed form is continued by a mark in column 6" {
  long = "x".repeat(70)
  expect folded_reversibly(fortran_fixed(), "   10 S='{long}'")
    == "   10 S='{long[..63]}|     &{long[63..]}'"
  expect rejoin("      A=\nc note\n     !B\n     0C", fortran_fixed()).text
    == "c note\n      A=B\n     0C"
}

test "a statement stays out of the margin if its first card has only a label" {
  expect rejoin("   10\n     &CONTINUE", fortran_fixed()).text == "   10 CONTINUE"
}

test "a fixed-form statement with a Hollerith constant is neither folded nor rejoined" {
  constant = "58HTHE QUICK BROWN FOX JUMPS OVER THE LAZY DOG, AND RUNS HOME"
  expect folded_reversibly(
    fortran_fixed(),
    "  100 FORMAT(1X, I5, {constant}, F10.3)|",
  ) fails :too_long(Position { line: 1, .. })

  cards = each("      CALL F(4HA!'|C a|     &, B)", "      REAL*8HEIGHT,|     & B")
  expect rejoined(fortran_fixed(), cards) == cards
}

test "a name, a string or a margin isn't taken for a Hollerith constant" {
  expect folded_reversibly(fortran_fixed(30), "      RATE = C2H6 + K2H * F('24H') + 1|")
    == "      RATE = C2H6 + K2H *|     & F('24H') + 1|"

  start = each("", "\u{feff}")
  expect rejoined(fortran_fixed(), start + "     0H =|     1H") == start + "     0H =H"
}

test "a new line of free form begins with its statement's indentation" {
  expect folded_reversibly(
    fortran_free(50),
    "      jac(i, 2) = -k1*y(2)*exp(-ea/(r*t)) + k2*y(3)**2|",
  ) == "      jac(i, 2) = -k1*y(2)*exp(-ea/(r*t)) + &|          &k2*y(3)**2|"
}

test "a statement that's continued by hand has its first line's indentation" {
  expect folded(fortran_free(16), "  x = &|! a|#undef A|aaaa + bbbb + cccc|")
    == "  x = &|! a|#undef A|aaaa + bbbb + &|      &cccc|"
}

test "a line goes without the indentation sooner than have a token split" {
  expect folded_reversibly(fortran_free(24), "        x = a_long_name_too|")
    == "        x = &|    &a_long_name_too|"
  expect folded_reversibly(
    fortran_free(24),
    "        x = a_long_name_too // 'one two three four five'|",
  ) == "        x = &|    &a_long_name_too &|    &// 'one two three &|    &four five'|"
}

test "rejoining takes out a statement's indentation only along with the whole indent" {
  expect rejoined(fortran_free(), "  x = a&|      b + &|     c|") == "  x = a b +  c|"
}

test "fixed form gets no statement's indentation" {
  expect folded_reversibly(fortran_fixed(30), "        call warn(level, pump, reason)|")
    == "        call warn(level, pump,|     & reason)|"
}
