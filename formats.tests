import ./linefold { Position, fold, rejoin }
import ./src/bars { folded, folded_reversibly, rejoined }
import ./src/samples { news }

test "Python's bytes have no escapes for Unicode" {
  expect folded_reversibly(python(16), `b"\N{aaaa bbbb cccc}"`) == `b"\N{aaaa bbb" \|    b"b cccc}"`
}

test "Python" {
  expect folded_reversibly(python(24), "total = price(item, 2) + tax(region, rate)")
    == `total = price(item, 2) \|    + tax(region, rate)`
  expect folded_reversibly(python(20), `Rb'one two three four'`)
    == `Rb'one two three ' \|    rb'four'`
  expect folded_reversibly(python(20), `"abcdefghij\N{EM DASH}"`)
    == `"abcdefghij" \|    "\N{EM DASH}"`
  expect folded_reversibly(python(20), `f"{{abcdefghij}}{x!r:>{w}}"`)
    == `f"{{abcdefghij}}" \|    f"{x!r:>{w}}"`
  expect folded(python(20), "x = 1  # a comment that's too long")
    == "# a comment that's|# too long|x = 1"
}

test "a long dotted name is broken before a dot" {
  start = "from google.cloud.aiplatform_v1beta1.services"
  rest = ".featurestore_online_serving_service.transports import base"
  expect folded_reversibly(python(79), start + rest) == start + `\|    ` + rest
}

test "a method chain is broken between calls" {
  expect folded_reversibly(
    python(45),
    "q = session.query(User).filter_by(name=x).order_by(User.id).limit(10).all()",
  ) == `q = session.query(User).filter_by(name=x)\|    .order_by(User.id).limit(10).all()`
}

test "a dot after a name or a string is worse than a gap, and better than a split string" {
  expect folded_reversibly(python(40), "        self.assertEqual(first_one, second)")
    == `        self.assertEqual(first_one, \|            second)`
  expect folded_reversibly(python(16), `"one two three".title`) == `"one two three"\|    .title`
  expect folded_reversibly(python(16), `"one two threes".title`)
    == `"one two thre" \|    "es".title`
}

test "no break falls at the dot of a number, an ellipsis or a field" {
  expect folded_reversibly(python(16), "x = v234567890.e100000") == `x = v234567890\|    .e100000`
  line = each(
    "x = 1234567890.e100000",
    "\u{feff}1234567890.12345",
    "....abcdefghijklm",
    `f"{abcdefgh.ijklm}"`,
  )
  expect folded_reversibly(python(16), line) fails :too_long(_)
}

test "rejoining doesn't make a dot part of a number" {
  expect rejoined(python(16), `1\|    .real`) == "1 .real"
}

test "an operator isn't split after a name that ends like a number's exponent" {
  expect folded_reversibly(python(9), "abcstep+=ab") == `abcstep\|    +=ab`
}

test "an odd quote in an f-string doesn't hide its end" {
  line = each(`f"{x:'^9} it's"`, `f'{"""a"b"""}'`, `f"{d:'%y} it's"`, `f"{d[1:'<3}']}"`)
  expect folded_reversibly(python(20), "{line}|\{1}, aaaa, bbbb, cccc")
    == "{line}|\{1}, aaaa, bbbb, \\|    cccc"
}

test "an f-string's field may hold any string or comment" {
  field = each(`{'''a|} b'''}`, `{f"{": ".join(a)}"}`, `{a # }"""|+ b}`, `{'a\|}"""'}`)
  expect folded_reversibly(python(34), `f"""` + field + `"""|f(aaaaaaaa, "bbbb bbbb", cccccccccc)`)
    == `f"""` + field + `"""|f(aaaaaaaa, "bbbb bbbb", \|    cccccccccc)`
}

test "a string inside an f-string's field isn't split" {
  expect folded_reversibly(python(20), `f"""{'''a|} one two three four'''}"""`) fails :too_long(_)
}

test "Python's raw strings keep a backslash at the end of a line" {
  expect folded_reversibly(python(20), `r"a\|b c d e f g h i j k l"`)
    == `r"a\|b c d e f g h i " \|    r"j k l"`
  expect rejoin("'a\\\nb'", python(20)).text == "'ab'"
}

test "a break stays in a Python string if quotes would run together without it" {
  continued = each(`x = """say "hi"\|"""`, `x = "\|""a"`, `x = """a""\|"b"""`, `x = f'\|''a'`)
  expect folded_reversibly(python(20), continued + `|f(aaaa, "b b b", cccc)`)
    == continued + `|f(aaaa, "b b b", \|    cccc)`
}

test "quotes on three lines don't add up to the end of a Python string" {
  expect rejoin("'''a'\\\n'\\\n'b'''", python(20)).text == "'''a''\\\n'b'''"
}

test "a string can be split if its interpolation goes on to the next line" {
  expect folded_reversibly(python(20), `f"aaaa bbbb cccc dddd {x\|}"`)
    == `f"aaaa bbbb cccc " \|    f"dddd {x\|}"`
}

test "a break in Python's indentation stays" {
  expect folded_reversibly(python(20), `  \|        a`) == `  \|        a`
}

test "a form feed is part of Python's indentation" {
  expect fold("\u{c}        abcdefghijk", python(16)) fails :too_long(_)
  expect rejoin("\u{c}  \\\n    a", python(16)).text == "\u{c}  \\\n    a"
}

test "Python with a lone carriage return is refused at the first, unless every line fits" {
  (source, line, column, offset) = each(
    ("# note\rs = \"\"\"\nalpha beta gamma delta epsilon\n\"\"\"\n", 1, 7, 6),
    ("x = 0\rif x:\r    a = 1\r    b = 2\rprint(x)\r", 1, 6, 5),
    ("{"a".repeat(30)}\r\nb\r\r\nc\r", 2, 2, 33),
  )
  expect fold(source, python(24)) fails e and e == :ambiguous(Position { line, column, offset })
  expect fold("x = 0\ry = 1\n", python(24)) == "x = 0\ry = 1\n"
}

test "Python with a lone carriage return is rejoined to itself" {
  source = "# note\rs = \"\"\"\na\\\nb\n\"\"\"\n"
  joined = rejoin(source, python(24))
  expect joined.text == source
  expect joined.position_of(3, 1) == Position { line: 3, column: 1, offset: 18 }
}

test "free-form Fortran" {
  expect folded_reversibly(fortran_free(24), "call solve(a(1, 2), b(3, 4), 'it''s') ! ok")
    == "call solve(a(1, 2), &|    &b(3, 4), &|    &'it''s') ! ok"
  expect folded_reversibly(fortran_free(24), "INCLUDE 'a very long file name.inc'") fails :too_long(
    _
  )
}

test "a line that isn't a Fortran statement is never continued" {
  line = each("include  'a very long file name.inc'", "#define AREA(width, height) 1")
  expect folded_reversibly(fortran_free(24), line) fails :too_long(_)
}

test "a line of Fortran is never left with only an ampersand" {
  expect fold("x = &\n          abcdefgh", fortran_free(14)) == "x = &\n          abc&\n    &defgh"
}

test "fixed-form Fortran" {
  long = "x".repeat(70)
  expect folded_reversibly(fortran_fixed(), "   10 S='{long}'")
    == "   10 S='{long[..63]}|     &{long[63..]}'"
  expect rejoin("      A=\nc note\n     !B\n     0C", fortran_fixed()).text
    == "c note\n      A=B\n     0C"
}

test "a statement stays out of the margin if its first card has only a label" {
  expect rejoin("   10\n     &CONTINUE", fortran_fixed()).text == "   10 CONTINUE"
}

test "a break stays if it has an OpenMP comment in it" {
  free = each("x = a + &|!$ & n + &|  b|", "x = a + & !$ cost|  b|")
  expect rejoined(fortran_free(), free) == free

  fixed = "      x = a +|{each("C", "c", "*", "!")}$   &  n +|     &  b|"
  expect rejoined(fortran_fixed(), fixed) == fixed
  expect rejoined(fortran_free(), "x = a + & ! cost|  b|") == "! cost|x = a + b|"
}

test "a break stays if it has a preprocessor line in it, and the others go" {
  joined = rejoin("call f(a, &\n#ifdef X\n  b, &\n  c, &\n#endif\n  d)\n", fortran_free())
  expect joined.text == "call f(a, &\n#ifdef X\n  b, c, &\n#endif\n  d)\n"
  expect joined.position_of(3, 6) is some(at) and (at.line, at.column) == (4, 3)

  fixed = "      call f(a,|#ifdef X|     &  b,|#endif|     &  c)|"
  expect rejoined(fortran_fixed(), fixed) == fixed
}

test "a # in column 6 is a mark" {
  expect rejoined(fortran_fixed(), "      x = a +|     #b|") == "      x = a +b|"
}

test "a preprocessor line includes the lines that its backslashes add" {
  define = `#define F(a) \|  a + first_term + second_term + c|`
  expect folded_reversibly(fortran_free(30), define) fails :too_long(Position { line: 2, .. })

  source = `#define F \|     & a &|     & b|`
  expect rejoined(each(fortran_free(), fortran_fixed()), source) == source
}

test "each branch of a conditional goes on with the string that was open before it" {
  start = "s = 'a&|#if X|&b'|#{each("else", "elif Y")}|"
  expect folded_reversibly(fortran_free(20), start + "&c', d, e ! a comment|#endif")
    == start + "&c', d, &|    &e ! a comment|#endif"
  expect rejoined(fortran_free(), start + "&c! &|&d' & ! e &|&, f|#endif")
    == "! e &|" + start + "&c! d' , f|#endif"
}

test "each branch of a conditional may open the same string" {
  cards = "#ifdef X|      s = 'abcdefghijk|#else|      s = 'ab cdefghij|#endif|     &z'"
  expect folded_reversibly(fortran_fixed(20), cards) == cards.replace("s ", "s |     &")
}

test "a card that's joined to the one before keeps its string's padding" {
  rest = each("|#undef X|     &z'", "|#else|      s = 'c|#endif|     &z'")
  expect rejoined(fortran_fixed(12), "#if X|      s =|     &'ab" + rest)
    == "#if X|      s ='ab   " + rest
}

test "a statement is left alone if it depends on the macros where its strings are" {
  start = "s = 'a&|#ifdef X|&b', &|#endif|#ifndef X|&c', &|#endif|"
  expect rejoined(fortran_free(), start + "&d, &|&e") == start + "&d, &|&e"
  expect folded_reversibly(fortran_free(16), start + "&d, e ! a comment") fails :too_long(Position {
    line: 8,
    ..,
  })

  expect folded_reversibly(fortran_free(16), start + "&d|x = aaaaa + bbbbb")
    == start + "&d|x = aaaaa + &|    &bbbbb"
}

test "a fixed-form statement with a Hollerith constant is neither folded nor rejoined" {
  constant = "58HTHE QUICK BROWN FOX JUMPS OVER THE LAZY DOG, AND RUNS HOME"
  expect folded_reversibly(
    fortran_fixed(),
    "  100 FORMAT(1X, I5, {constant}, F10.3)|",
  ) fails :too_long(Position { line: 1, .. })

  cards = each("      CALL F(4HA!'|C a|     &, B)", "      REAL*8HEIGHT,|     & B")
  expect rejoined(fortran_fixed(), cards) == cards
}

test "a name, a string or a margin isn't taken for a Hollerith constant" {
  expect folded_reversibly(fortran_fixed(30), "      RATE = C2H6 + K2H * F('24H') + 1|")
    == "      RATE = C2H6 + K2H *|     & F('24H') + 1|"

  start = each("", "\u{feff}")
  expect rejoined(fortran_fixed(), start + "     0H =|     1H") == start + "     0H =H"
}

test "a Hollerith constant is found in any branch of a conditional" {
  cards = "      F(|     &A,|#if X|     &B|#else|     &3HA B|#endif|     &)"
  expect rejoined(fortran_fixed(), cards) == cards
}

test "a remark on its own line is wrapped, and stays so" {
  lines = "if x:|    # the north pump has|    # stopped, so call Ann|    y = 1|"
  expect folded(python(30), "if x:|    # {news}|    y = 1|") == lines
  expect rejoined(python(30), lines) == lines
  expect folded(fortran_fixed(30), "c     {news}|")
    == "c     the north pump has|c     stopped, so call Ann|"

  (format, open) = each((fortran_free(24), "!>"), (fortran_fixed(24), "!!"), (python(24), "#:"))
  expect folded(format, "{open} {news}|")
    == "{open} the north pump has|{open} stopped, so call Ann|"
}

test "a word that's too long for a line is split, if there's room for a character" {
  remark = "# see docs/kitchens/café/menu now|"
  expect folded(python(20), remark) == "# see|# docs/kitchens/caf|# é/menu now|"
  expect folded(python(20), " ".repeat(18) + remark) fails :too_long(Position { line: 1, .. })
}

test "a ! in column 6, or on a preprocessor line, opens no remark" {
  source = each("     ! {news}|", "\u{feff}     ! {news}|", "x=|#define A \\|! {news}|")
  expect folded(fortran_fixed(30), source) fails :too_long(_)
}

test "a break that would make a tool's comment falls earlier" {
  expect folded(python(24), "# this gives the return type: int or none|")
    == "# this gives the|# return type: int or|# none|"
  expect folded(python(17), "# one two NoQA fmt: x") == "# one|# two NoQA fmt: x"
  expect folded(python(12), "# abcdefghij noqa") == "# abcdefghi|# j noqa"
  expect folded(python(12), "# abcdefghijnoqa") == "# abcdefghi|# jnoqa"
}

test "if it can't fall earlier, it falls in the next word" {
  expect folded(python(12), "# a pylint:disable") == "# a pylint:d|# isable"
  expect folded(python(12), "# a           noqa") fails :too_long(_)
}

test "a tool's comment is refused" {
  python_comment = each(
    "# type: (int, str, bytes) -> None|",
    "#!/usr/bin/env python3 -X dev|",
    "# {news} #\t{each("NOQA", "Pragma:", "pylint:", "fmt:")}|",
    "# the north pump has stopped|# coding: latin-1|",
    "# vim: set fileencoding=latin-1|",
  )
  expect folded(python(24), python_comment) fails :too_long(Position { line: 1, column: 1, .. })
}

test "a comment that a break pushes out of the first two lines isn't taken for a change" {
  expect folded(python(24), "x = f(first, second, third) # a|# coding: latin-1|# {news}|")
    == `x = f(first, second, \|    third) # a|# coding: latin-1|`
      + "# the north pump has|# stopped, so call Ann|"
}

test "a Fortran tool's comment is refused" {
  line = each("!DIR$ ATTRIBUTES ALIGN : 64 :: a|", "!$ n = omp_get_num_threads()|")
  expect folded(each(fortran_free(24), fortran_fixed(24)), line) fails :too_long(_)
  expect folded(fortran_fixed(24), each("Cdec$", "*$") + " {news}") fails :too_long(_)
}

test "what only looks like a tool's comment is wrapped" {
  expect folded(python(24), "||# coding: {news}") succeeds
  expect folded(python(24), "# {news}|s = '# coding: latin-1'|# coding: latin-1") succeeds
  expect folded(python(24), each("# !", "#: type:", "# type", "# mypy:") + " {news}") succeeds
  expect folded(fortran_free(24), each("!!$", "! $", "!a1$") + " {news}") succeeds
}

test "a remark after code moves above it, unless breaks in the code will do" {
  expect folded(python(30), "    x = 1  # {news}|")
    == "    # the north pump has|    # stopped, so call Ann|    x = 1|"
  expect folded_reversibly(python(40), "    x = f(a, b)  # the north pump has stopped|")
    == `    x = f(a, \|        b)  # the north pump has stopped|`
  expect folded(fortran_free(24), "x = &|  &aaaaaaaa + bbbbbbbb + c  & !> {news}|d|")
    == "x = &|  !> the north pump has|  !> stopped, so call|  !> Ann|"
      + "  &aaaaaaaa + bbbbbbbb &|    &+ c  &|d|"
}

test "a remark moves sooner than have a name or a string split" {
  (code, remark) =
    ("speed = PUMP_SPEED", "! the speed of the north pump, in turns a minute, at 20 C")
  expect folded(fortran_free(72), "  {code}  {remark}|") == "  {remark}|  {code}|"
  expect folded(fortran_fixed(72), "      {code}  {remark}|") == "{remark}|      {code}|"
  expect folded(python(40), `name = "north pump"  # as shown on the panel|`)
    == `# as shown on the panel|name = "north pump"|`
}

test "it stays if it splits nothing, if it's a tool's, or if its code is split anyway" {
  expect folded_reversibly(python(41), `name = "north pump"  # as shown on the panel|`)
    == `name = \|    "north pump"  # as shown on the panel|`
  expect folded_reversibly(python(24), `"north pump".title  # as shown|`)
    == `"north pump"\|    .title  # as shown|`
  expect folded_reversibly(python(40), `name = "north pump"  # noqa: E501, W291, E71|`)
    == `name = "north " \|    "pump"  # noqa: E501, W291, E71|`
  expect folded_reversibly(python(40), `warn("the north pump has stopped, so call Ann")  # why|`)
    == `warn("the north pump has stopped, so " \|    "call Ann")  # why|`
}

test "a remark goes below a line that begins after a backslash or in a string" {
  code = each(`x = a + \|    b`, `  \|    b`, "x = '''|    '''", `x = f'''{|    b}'''`)
  ending = each("|", "")
  expect folded(python(30), "{code}  # {news}{ending}")
    == "{code}|    # the north pump has|    # stopped, so call Ann{ending}"
}

test "a Fortran remark goes below a line that begins in a string" {
  expect folded(fortran_free(30), "x = 'a&|&b' ! {news}|")
    == "x = 'a&|&b'|! the north pump has stopped,|! so call Ann|"
}

test "a remark moves above its own card, with no indentation" {
  remark = "! the north pump has stopped,|! so call Ann|"
  cards = folded(fortran_fixed(30), "      x = a +|     & b ! {news}|")
  expect cards == "      x = a +|{remark}     & b|"
  expect rejoined(fortran_fixed(30), cards) == "{remark}      x = a + b|"
}

test "a remark that moves above the first line takes the byte order mark" {
  expect folded(python(12), "\u{feff}abcde = fghi # one two three|")
    == "\u{feff}# one two|# three|abcde = fghi|"
  expect folded(fortran_fixed(12), "\u{feff}      s='abcdefgh' ! one two three|")
    == "\u{feff}! one two|! three|      s='abc|     &defgh'|"
}

test "a remark doesn't part a text's first card from the comment that it's taken to continue" {
  expect folded(fortran_fixed(12), " ! a|     &b ! one two three|")
    == " ! a|     &b|! one two|! three|"
}

test "a remark moves off an INCLUDE line" {
  expect folded(fortran_free(20), "include 'a.inc' ! one two|") == "! one two|include 'a.inc'|"
}

test "a comment after code stays if it's a tool's or in a field, or if moving it changes the code" {
  (format, source) = each(
    (python(24), "x = 1  # {news} # noqa|"),
    (python(24), "x = 1  # {news}|y = 2 # coding=latin-1|"),
    (python(24), "f'''\{a  # {news}|}'''|"),
    (python(24), `x = 1 \ # ` + "{news}|y|"),
    (fortran_free(24), "x = 1 !DIR$ {news}|"),
    (fortran_fixed(24), "      CALL F(1H!) ! {news}|"),
    (fortran_fixed(24), "      FORMAT('abcdefghi' ! {news}|     &'j')|"),
  )
  expect folded(format, source) fails :too_long(Position { line: 1, .. })
}

test "a refusal names the input's line, whatever has moved before it" {
  source = "# {news}|x = 1 # {news}|y = {"z".repeat(30)} # a|"
  expect folded(python(24), source) fails :too_long(Position { line: 3, column: 5, offset: 94 })
}

test "a remark that stays after a break among its blanks isn't taken for a change" {
  expect folded(fortran_fixed(16), "! one two three four|      x = a      ! abcdef|     &+ b|")
    == "! one two three|! four|      x = a     |     & ! abcdef|     &+ b|"
}

test "a directive's breaks are taken out" {
  source = "!$omp parallel do &\n!$OMP   private(i) &\n!$omp & shared(a)\n"
  joined = rejoin(source, fortran_free())
  expect joined.text == "!$omp parallel do    private(i)  shared(a)\n"
  expect joined.position_of(1, 34) is some(at) and (at.line, at.column) == (3, 9)

  expect rejoined(fortran_free(), " !$acc ker&  |\t!$ACC&nels ! a|") == " !$acc kernels ! a|"
  expect rejoined(fortran_fixed(), "C$OMP0DO|*$omp+ A(2H)|!$OMP!,B|C$OMP0C|C$OMP D|")
    == "C$OMP0DO A(2H),B|C$OMP0C|C$OMP D|"
  expect rejoined(fortran_fixed(), "\u{feff}C$OMP|C$OMP&DO") == "\u{feff}C$OMP DO"
}

test "a directive's break stays if it has a comment in it, and the next one goes" {
  expect rejoined(
    fortran_free(),
    "!$omp parallel do & ! why|!$OMP   private(i) &|!$omp & shared(a)|",
  ) == "!$omp parallel do & ! why|!$OMP   private(i)  shared(a)|"
}

test "a directive's break stays if it has a string or another line in it, or two kinds of sentinel" {
  free = each("a('b&|!$omp&! c')", "a('b'&|!$omp&'c')", "a &|!$acc b &|!$omp c", "a &||!$omp b")
  expect rejoined(fortran_free(), "!$omp {free} &|!$omp&d|") == "!$omp {free} d|"

  fixed = each("A ! B|C$OMP&C", "A('B|C$OMP&! C')", "A|C$ACC&B", "A|C|C$OMP&B", "A|#if X|C$OMP&B")
  expect rejoined(fortran_fixed(), "C$OMP {fixed}|") == "C$OMP {fixed}|"
}

test "a directive's card that's joined to the one before keeps its string's padding" {
  expect rejoined(fortran_fixed(12), "C$OMP A|C$OMP&('B|C$OMP&C')") == "C$OMP A('B   |C$OMP&C')"
}

test "only a directive between statements is rejoined" {
  free = each(
    "x = &|!$omp a &|!$omp b|1",
    "!$ompx a &|!$ompx b",
    "!$omp a &|x|!$omp b",
    "!$omp a|!$omp& b",
  )
  expect rejoined(fortran_free(), free) == free

  fixed = each("      X =|C$OMP A|C$OMP&B|     &1", " !$OMP A| !$OMP&B", "C$OMP A|     &B")
  expect rejoined(fortran_fixed(), fixed) == fixed
}

test "a directive is left alone if it depends on the macros where its strings are" {
  source = "!$omp a &|!$omp b('&|#if X|!$omp&')|#else|!$omp&! &|!$omp&')|#endif|"
  expect rejoined(fortran_free(), source) == source
}

test "a directive is continued with its own indentation and sentinel" {
  expect folded_reversibly(fortran_free(40), "  !$omp parallel do private(i, j) shared(a, b)|")
    == "  !$omp parallel do private(i, j) &|  !$omp&shared(a, b)|"
  expect folded_reversibly(fortran_fixed(40), "C$OMP PARALLEL DO PRIVATE(I, J) SHARED(A, B)|")
    == "C$OMP PARALLEL DO PRIVATE(I, J)|C$OMP& SHARED(A, B)|"
  expect folded_reversibly(fortran_fixed(20), "\u{feff}*$acc kernels copy(a)")
    == "\u{feff}*$acc kernels|*$acc& copy(a)"
  expect folded(fortran_free(16), "!$omp a &| !$OMP bbbb cccc dddd|")
    == "!$omp a &| !$OMP bbbb &| !$OMP&cccc dddd|"
}

test "a directive is refused if it would have to be broken in a token or a string" {
  format = each(fortran_free(20), fortran_fixed(20))
  code = each("a_very_long_name_indeed", "m('one two three four')", "           abcdefgh")
  expect folded(format, "|!$omp {code}") fails :too_long(Position { line: 2, .. })
}

test "a line of a directive is never left with only an ampersand" {
  expect folded(fortran_free(16), "!$omp a &|!$omp      bcdefgh|") fails :too_long(_)
}

test "only a directive between statements is continued" {
  clauses = "parallel do private(i, j)"
  free = each("x = &|!$omp {clauses}|1", "!$ompx {clauses}", "x = 1 !$omp {clauses}")
  expect folded(fortran_free(20), free) fails :too_long(_)

  fixed = each("      x =|!$omp {clauses}|     &1", " !$omp {clauses}")
  expect folded(fortran_fixed(20), fixed) fails :too_long(_)
}

test "a directive's string goes on after a break that stays, or in another branch" {
  expect folded_reversibly(fortran_free(20), "!$omp m('a&|!$omp&b ! c') nowait x|")
    == "!$omp m('a&|!$omp&b ! c') &|!$omp&nowait x|"

  branches = "!$omp m('a&|#if X|!$omp&b')|x = 1|#else|!$omp&c d e f g h ! i j')|#endif|"
  expect folded(fortran_free(20), branches) fails :too_long(Position { line: 6, .. })
}

test "a remark after a directive is like one after code" {
  remark = "  ! the north pump has|  ! stopped, so call Ann|"
  expect folded_reversibly(fortran_free(24), "  !$omp parallel do ! one two|")
    == "  !$omp parallel &|  !$omp&do ! one two|"
  expect folded(fortran_free(24), "  !$omp do ! {news}|") == "{remark}  !$omp do|"
  expect folded(fortran_free(24), "  !$omp do & ! {news}|  !$omp nowait ! {news}|")
    == "{remark}  !$omp do &|{remark}  !$omp nowait|"
  expect folded(fortran_fixed(30), "C$OMP DO ! {news}|")
    == "! the north pump has stopped,|! so call Ann|C$OMP DO|"
  expect folded(fortran_free(24), "!$omp do !DIR$ {news}|") fails :too_long(_)
}

test "a new line begins with its statement's indentation" {
  call = "        y = g(alpha_value, beta_value, gamma_value, delta_value, epsilon)|"
  expect folded_reversibly(python(40), call)
    == `        y = g(alpha_value, beta_value, \|`
      + `            gamma_value, delta_value, \|`
      + "            epsilon)|"
  expect folded_reversibly(python(36), `    warn("the north pump has stopped, so call Ann")|`)
    == `    warn("the north pump has " \|        "stopped, so call Ann")|`
  expect folded_reversibly(
    fortran_free(50),
    "      jac(i, 2) = -k1*y(2)*exp(-ea/(r*t)) + k2*y(3)**2|",
  ) == "      jac(i, 2) = -k1*y(2)*exp(-ea/(r*t)) + &|          &k2*y(3)**2|"
  expect folded_reversibly(python(36), "\t\ty = g(alpha_value, beta_value, gamma_value)|")
    == "\t\ty = g(alpha_value, beta_value, \\|\t\t    gamma_value)|"
}

test "a statement that's continued by hand has its first line's indentation" {
  expect folded(python(32), `    y = a + \|  g(alpha_value, beta_value, gamma_value)|`)
    == `    y = a + \|  g(alpha_value, beta_value, \|        gamma_value)|`
  expect folded(fortran_free(16), "  x = &|! a|#undef A|aaaa + bbbb + cccc|")
    == "  x = &|! a|#undef A|aaaa + bbbb + &|      &cccc|"
  expect folded_reversibly(python(16), `  x = '''a'\|''', aaaa, bbbb, cccc|`)
    == `  x = '''a'\|''', aaaa, \|      bbbb, cccc|`
}

test "a line inside Python's brackets or triple quotes has its own indentation" {
  expect folded_reversibly(python(20), "    f(|  aaaa, bbbb, cccccccc)|")
    == `    f(|  aaaa, bbbb, \|      cccccccc)|`
  expect folded_reversibly(python(20), "    '''|  one two three four'''|")
    == `    '''|  one two three''' \|      ''' four'''|`
}

test "a line inside triple quotes is folded even if a break falls among its first blanks" {
  source = `y = """|` + " ".repeat(16) + `a"""` + " ".repeat(22) + "+ z|"
  expect folded_reversibly(python(20), source) succeeds
}

test "C, fixed form and directives get no statement's indentation" {
  expect folded_reversibly(fortran_fixed(30), "        call warn(level, pump, reason)|")
    == "        call warn(level, pump,|     & reason)|"
  expect folded_reversibly(fortran_free(40), "  !$omp parallel do private(i, j) shared(a, b)|")
    == "  !$omp parallel do private(i, j) &|  !$omp&shared(a, b)|"
}

test "a line goes without the indentation sooner than be refused, and the next one has it" {
  expect folded_reversibly(
    python(24),
    "        x = a_name_of_18_bytes|        f(first, second_one)|",
  ) == `        x = \|    a_name_of_18_bytes|        f(first, \|            second_one)|`
  expect folded_reversibly(python(24), "        first.a_name_of_18_bytes|")
    == `        first\|    .a_name_of_18_bytes|`
}

test "it also goes without sooner than have a string or a token split" {
  expect folded_reversibly(python(24), "        x = 'one two three'|")
    == `        x = \|    'one two three'|`
  expect folded_reversibly(fortran_free(24), "        x = a_long_name_too|")
    == "        x = &|    &a_long_name_too|"
  expect folded_reversibly(
    fortran_free(24),
    "        x = a_long_name_too // 'one two three four five'|",
  ) == "        x = &|    &a_long_name_too &|    &// 'one two three &|    &four five'|"
}

test "a line that has the indentation already can still give it up" {
  (first, second) =
    each(("x = ", "a_name_of_18_bytes"), ("x", ".a_name_of_18_bytes"), ("'a'", "'one two three'"))
  start = "        {first}\\|            "
  expect folded(python(24), start + second) == start + `\|    ` + second
}

test "so can one that begins with the second part of a split string" {
  (limit, indentation, first, second) = each(
    (40, 4, `y = f"a`, `f"{some_rather_long_name.attrib}"`),
    (36, 23, `x = "a`, `"\N{EM DASH}"`),
  )
  margin = " ".repeat(indentation)
  start = "{margin}{first}\" \\|{margin}    "
  lines = folded(python(limit), "{start}{second}|")
  expect lines == "{start}\\|    {second}|"
  expect rejoined(python(limit), lines) == "{margin}{first}{second.cut('"').1 else ""}|"
}

test "but that string is split again if that will do" {
  expect folded(python(21), `    x = "a" \|        "one two three"`)
    == `    x = "a" \|        "one two " \|        "three"`
}

test "and a remark doesn't get it split once it has given up the indentation" {
  start = `    y = f"a" \|        `
  expect folded(python(24), start + `f"{a_long_field}abc"  # d|`)
    == start + `\|    f"{a_long_field}abc"|        # d|`
}

test "a continued line is refused if its own indentation leaves no room for a mark" {
  source = `        x\|            .y`
  expect folded(python(13), source) succeeds
  expect folded(python(12), source) fails :too_long(Position { line: 2, .. })
}

test "but it keeps the indentation if that takes only a break before a dot" {
  expect folded_reversibly(python(24), "        x = first_1.second|")
    == `        x = first_1\|            .second|`
}

test "a remark moves if that lets its code keep the indentation" {
  expect folded(python(24), "        f(a, b)  # one two three|")
    == "        # one two three|        f(a, b)|"
  expect folded_reversibly(python(24), "        x = a_long_name_too # a|")
    == `        x = \|    a_long_name_too # a|`
  expect folded(python(24), "\u{feff}  f(aaaaaa, bbbbbb, cccccc) # one two three four|")
    == "\u{feff}  # one two three|  # four|  f(aaaaaa, bbbbbb, \\|      cccccc)|"
}

test "rejoining takes out a statement's indentation only along with the whole indent" {
  joined = rejoin("if x:\n    y = f(a, \\\n        b, \\\n      c, \\\n    d)\n", python(79))
  expect joined.text == "if x:\n    y = f(a, b,   c, d)\n"
  expect joined.position_of(2, 14) is some(at) and (at.line, at.column) == (3, 9)

  expect rejoined(fortran_free(), "  x = a&|      b + &|     c|") == "  x = a b +  c|"
}
