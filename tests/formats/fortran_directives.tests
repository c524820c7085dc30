// The directives of OpenMP and OpenACC.

import ../../formats { fortran_fixed, fortran_free }
import ../../linefold { Position, fold, rejoin }
import ../../src/bars { folded, folded_reversibly, rejoined }
import ../../src/samples { news }

test "a directive's breaks are taken out" {
  source = "!$omp parallel do &\n!$OMP   private(i) &\n!$omp & shared(a)\n"
  joined = rejoin(source, fortran_free())
  expect joined.text == "!$omp parallel do    private(i)  shared(a)\n"
  expect joined.position_of(1, 34) is some(at) and (at.line, at.column) == (3, 9)

  expect rejoined(fortran_free(), " !$acc ker&  |\t!$ACC&nels ! a|") == " !$acc kernels ! a|"
  expect rejoined(fortran_fixed(), "C$OMP0DO|*$omp+ A(2H)|!$OMP!,B|C$OMP0C|C$OMP D|")
    == "C$OMP0DO A(2H),B|C$OMP0C|C$OMP D|"
  expect rejoined(fortran_fixed(), "\u{feff}C$OMP|C$OMP&DO") == "\u{feff}C$OMP DO"
}

test "a directive's break stays if it has a comment in it, and the next one goes" {
  expect rejoined(
    fortran_free(),
    "!$omp parallel do & ! why|!$OMP   private(i) &|!$omp & shared(a)|",
  ) == "!$omp parallel do & ! why|!$OMP   private(i)  shared(a)|"
}

test "a directive's break stays if it has a string or another line in it, or two kinds of sentinel" {
  free = each("a('b&|!$omp&! c')", "a('b'&|!$omp&'c')", "a &|!$acc b &|!$omp c", "a &||!$omp b")
  expect rejoined(fortran_free(), "!$omp {free} &|!$omp&d|") == "!$omp {free} d|"

  fixed = each("A ! B|C$OMP&C", "A('B|C$OMP&! C')", "A|C$ACC&B", "A|C|C$OMP&B", "A|#if X|C$OMP&B")
  expect rejoined(fortran_fixed(), "C$OMP {fixed}|") == "C$OMP {fixed}|"
}

test "a directive's card that's joined to the one before keeps its string's padding" {
  expect rejoined(fortran_fixed(12), "C$OMP A|C$OMP&('B|C$OMP&C')") == "C$OMP A('B   |C$OMP&C')"
}

test "only a directive between statements is rejoined" {
  free = each(
    "x = &|!$omp a &|!$omp b|1",
    "!$ompx a &|!$ompx b",
    "!$omp a &|x|!$omp b",
    "!$omp a|!$omp& b",
  )
  expect rejoined(fortran_free(), free) == free

  fixed = each("      X =|C$OMP A|C$OMP&B|     &1", " !$OMP A| !$OMP&B", "C$OMP A|     &B")
  expect rejoined(fortran_fixed(), fixed) == fixed
}

test "a directive is left alone if it depends on the macros where its strings are" {
  source = "!$omp a &|!$omp b('&|#if X|!$omp&')|#else|!$omp&! &|!$omp&')|#endif|"
  expect rejoined(fortran_free(), source) == source
}

test "a directive is continued with its own indentation and sentinel" {
  expect folded_reversibly(fortran_free(40), "  !$omp parallel do private(i, j) shared(a, b)|")
    == "  !$omp parallel do private(i, j) &|  !$omp&shared(a, b)|"
  expect folded_reversibly(fortran_fixed(40), "C$OMP PARALLEL DO PRIVATE(I, J) SHARED(A, B)|")
    == "C$OMP PARALLEL DO PRIVATE(I, J)|C$OMP& SHARED(A, B)|"
  expect folded_reversibly(fortran_fixed(20), "\u{feff}*$acc kernels copy(a)")
    == "\u{feff}*$acc kernels|*$acc& copy(a)"
  expect folded(fortran_free(16), "!$omp a &| !$OMP bbbb cccc dddd|")
    == "!$omp a &| !$OMP bbbb &| !$OMP&cccc dddd|"
}

test "a directive gets no statement's indentation" {
  expect folded_reversibly(fortran_free(40), "  !$omp parallel do private(i, j) shared(a, b)|")
    == "  !$omp parallel do private(i, j) &|  !$omp&shared(a, b)|"
}

test "a directive is refused if it would have to be broken in a token or a string" {
  format = each(fortran_free(20), fortran_fixed(20))
  code = each("a_very_long_name_indeed", "m('one two three four')", "           abcdefgh")
  expect folded(format, "|!$omp {code}") fails :too_long(Position { line: 2, .. })
}

test "a line of a directive is never left with only an ampersand" {
  expect folded(fortran_free(16), "!$omp a &|!$omp      bcdefgh|") fails :too_long(_)
}

test "only a directive between statements is continued" {
  clauses = "parallel do private(i, j)"
  free = each("x = &|!$omp {clauses}|1", "!$ompx {clauses}", "x = 1 !$omp {clauses}")
  expect folded(fortran_free(20), free) fails :too_long(_)

  fixed = each("      x =|!$omp {clauses}|     &1", " !$omp {clauses}")
  expect folded(fortran_fixed(20), fixed) fails :too_long(_)
}

test "a directive's string goes on after a break that stays, or in another branch" {
  expect folded_reversibly(fortran_free(20), "!$omp m('a&|!$omp&b ! c') nowait x|")
    == "!$omp m('a&|!$omp&b ! c') &|!$omp&nowait x|"

  branches = "!$omp m('a&|#if X|!$omp&b')|x = 1|#else|!$omp&c d e f g h ! i j')|#endif|"
  expect folded(fortran_free(20), branches) fails :too_long(Position { line: 6, .. })
}

test "a remark after a directive is like one after code" {
  remark = "  ! the north pump has|  ! stopped, so call Ann|"
  expect folded_reversibly(fortran_free(24), "  !$omp parallel do ! one two|")
    == "  !$omp parallel &|  !$omp&do ! one two|"
  expect folded(fortran_free(24), "  !$omp do ! {news}|") == "{remark}  !$omp do|"
  expect folded(fortran_free(24), "  !$omp do & ! {news}|  !$omp nowait ! {news}|")
    == "{remark}  !$omp do &|{remark}  !$omp nowait|"
  expect folded(fortran_fixed(30), "C$OMP DO ! {news}|")
    == "! the north pump has stopped,|! so call Ann|C$OMP DO|"
  expect folded(fortran_free(24), "!$omp do !DIR$ {news}|") fails :too_long(_)
}

test "a byte of a rejoined directive leads to the card that folding put it on" {
  source = "C$OMP PARALLEL DO PRIVATE(I) SHARED(A)\r\n"
  cards = fold(source, fortran_fixed(30))
  expect cards == "C$OMP PARALLEL DO PRIVATE(I)\r\nC$OMP& SHARED(A)\r\n"

  joined = rejoin(cards, fortran_fixed(30))
  expect joined.text == source
  expect joined.position_of(1, 30) == Position { line: 2, column: 8, offset: 37 }
}
