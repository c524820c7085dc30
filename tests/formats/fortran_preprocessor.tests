// Fortran's preprocessor lines, and the OpenMP comments that keep a break as those do.

import ../../formats { fortran_fixed, fortran_free }
import ../../linefold { Position, rejoin }
import ../../src/bars { folded_reversibly, rejoined }

test "a break stays if it has an OpenMP comment in it" {
  free = each("x = a + &|!$ & n + &|  b|", "x = a + & !$ cost|  b|")
  expect rejoined(fortran_free(), free) == free

  fixed = "      x = a +|{each("C", "c", "*", "!")}$   &  n +|     &  b|"
  expect rejoined(fortran_fixed(), fixed) == fixed
  expect rejoined(fortran_free(), "x = a + & ! cost|  b|") == "! cost|x = a + b|"
}

test "a break stays if it has a preprocessor line in it, and the others go" {
  joined = rejoin("call f(a, &\n#ifdef X\n  b, &\n  c, &\n#endif\n  d)\n", fortran_free())
  expect joined.text == "call f(a, &\n#ifdef X\n  b, c, &\n#endif\n  d)\n"
  expect joined.position_of(3, 6) is some(at) and (at.line, at.column) == (4, 3)

  fixed = "      call f(a,|#ifdef X|     &  b,|#endif|     &  c)|"
  expect rejoined(fortran_fixed(), fixed) == fixed
}

test "a # in column 6 is a mark" {
  expect rejoined(fortran_fixed(), "      x = a +|     #b|") == "      x = a +b|"
}

test "a preprocessor line includes the lines that its backslashes add" {
  define = `#define F(a) \|  a + first_term + second_term + c|`
  expect folded_reversibly(fortran_free(30), define) fails :too_long(Position { line: 2, .. })

  source = `#define F \|     & a &|     & b|`
  expect rejoined(each(fortran_free(), fortran_fixed()), source) == source
}

test "each branch of a conditional goes on with the string that was open before it" {
  start = "s = 'a&|#if X|&b'|#{each("else", "elif Y")}|"
  expect folded_reversibly(fortran_free(20), start + "&c', d, e ! a comment|#endif")
    == start + "&c', d, &|    &e ! a comment|#endif"
  expect rejoined(fortran_free(), start + "&c! &|&d' & ! e &|&, f|#endif")
    == "! e &|" + start + "&c! d' , f|#endif"
}

test "each branch of a conditional may open the same string" {
  cards = "#ifdef X|      s = 'abcdefghijk|#else|      s = 'ab cdefghij|#endif|     &z'"
  expect folded_reversibly(fortran_fixed(20), cards) == cards.replace("s ", "s |     &")
}

test "a card that's joined to the one before keeps its string's padding" {
  rest = each("|#undef X|     &z'", "|#else|      s = 'c|#endif|     &z'")
  expect rejoined(fortran_fixed(12), "#if X|      s =|     &'ab" + rest)
    == "#if X|      s ='ab   " + rest
}

test "a statement is left alone if it depends on the macros where its strings are" {
  start = "s = 'a&|#ifdef X|&b', &|#endif|#ifndef X|&c', &|#endif|"
  expect rejoined(fortran_free(), start + "&d, &|&e") == start + "&d, &|&e"
  expect folded_reversibly(fortran_free(16), start + "&d, e ! a comment") fails :too_long(Position {
    line: 8,
    ..,
  })

  expect folded_reversibly(fortran_free(16), start + "&d|x = aaaaa + bbbbb")
    == start + "&d|x = aaaaa + &|    &bbbbb"
}

test "a Hollerith constant is found in any branch of a conditional" {
  cards = "      F(|     &A,|#if X|     &B|#else|     &3HA B|#endif|     &)"
  expect rejoined(fortran_fixed(), cards) == cards
}
