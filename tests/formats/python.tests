// Python's code and strings. Its remarks and its indentation have files of their own.

import ../../formats { python }
import ../../linefold { Position, fold, rejoin }
import ../../src/bars { folded, folded_reversibly, rejoined }

test "a backslash continues code, a string is reopened, and a remark is wrapped" {
  expect folded_reversibly(python(24), "total = price(item, 2) + tax(region, rate)")
    == `total = price(item, 2) \|    + tax(region, rate)`
  expect folded_reversibly(python(20), `Rb'one two three four'`)
    == `Rb'one two three ' \|    rb'four'`
  expect folded_reversibly(python(20), `"abcdefghij\N{EM DASH}"`)
    == `"abcdefghij" \|    "\N{EM DASH}"`
  expect folded_reversibly(python(20), `f"{{abcdefghij}}{x!r:>{w}}"`)
    == `f"{{abcdefghij}}" \|    f"{x!r:>{w}}"`
  expect folded(python(20), "x = 1  # a comment that's too long")
    == "# a comment that's|# too long|x = 1"
}

test "a long dotted name is broken before a dot" {
  start = "from google.cloud.aiplatform_v1beta1.services"
  rest = ".featurestore_online_serving_service.transports import base"
  expect folded_reversibly(python(79), start + rest) == start + `\|    ` + rest
}

test "a method chain is broken between calls" {
  expect folded_reversibly(
    python(45),
    "q = session.query(User).filter_by(name=x).order_by(User.id).limit(10).all()",
  ) == `q = session.query(User).filter_by(name=x)\|    .order_by(User.id).limit(10).all()`
}

test "a dot after a name or a string is worse than a gap, and better than a split string" {
  expect folded_reversibly(python(40), "        self.assertEqual(first_one, second)")
    == `        self.assertEqual(first_one, \|            second)`
  expect folded_reversibly(python(16), `"one two three".title`) == `"one two three"\|    .title`
  expect folded_reversibly(python(16), `"one two threes".title`)
    == `"one two thre" \|    "es".title`
}

test "no break falls at the dot of a number, an ellipsis or a field" {
  expect folded_reversibly(python(16), "x = v234567890.e100000") == `x = v234567890\|    .e100000`
  line = each(
    "x = 1234567890.e100000",
    "\u{feff}1234567890.12345",
    "....abcdefghijklm",
    `f"{abcdefgh.ijklm}"`,
  )
  expect folded_reversibly(python(16), line) fails :too_long(_)
}

test "rejoining doesn't make a dot part of a number" {
  expect rejoined(python(16), `1\|    .real`) == "1 .real"
}

test "an operator isn't split after a name that ends like a number's exponent" {
  expect folded_reversibly(python(9), "abcstep+=ab") == `abcstep\|    +=ab`
}

test "Python's bytes have no escapes for Unicode" {
  expect folded_reversibly(python(16), `b"\N{aaaa bbbb cccc}"`) == `b"\N{aaaa bbb" \|    b"b cccc}"`
}

test "an odd quote in an f-string doesn't hide its end" {
  line = each(`f"{x:'^9} it's"`, `f'{"""a"b"""}'`, `f"{d:'%y} it's"`, `f"{d[1:'<3}']}"`)
  expect folded_reversibly(python(20), "{line}|\{1}, aaaa, bbbb, cccc")
    == "{line}|\{1}, aaaa, bbbb, \\|    cccc"
}

test "an f-string's field may hold any string or comment" {
  field = each(`{'''a|} b'''}`, `{f"{": ".join(a)}"}`, `{a # }"""|+ b}`, `{'a\|}"""'}`)
  expect folded_reversibly(python(34), `f"""` + field + `"""|f(aaaaaaaa, "bbbb bbbb", cccccccccc)`)
    == `f"""` + field + `"""|f(aaaaaaaa, "bbbb bbbb", \|    cccccccccc)`
}

test "a string inside an f-string's field isn't split" {
  expect folded_reversibly(python(20), `f"""{'''a|} one two three four'''}"""`) fails :too_long(_)
}

test "Python's raw strings keep a backslash at the end of a line" {
  expect folded_reversibly(python(20), `r"a\|b c d e f g h i j k l"`)
    == `r"a\|b c d e f g h i " \|    r"j k l"`
  expect rejoin("'a\\\nb'", python(20)).text == "'ab'"
}

test "a break stays in a Python string if quotes would run together without it" {
  continued = each(`x = """say "hi"\|"""`, `x = "\|""a"`, `x = """a""\|"b"""`, `x = f'\|''a'`)
  expect folded_reversibly(python(20), continued + `|f(aaaa, "b b b", cccc)`)
    == continued + `|f(aaaa, "b b b", \|    cccc)`
}

test "quotes on three lines don't add up to the end of a Python string" {
  expect rejoin("'''a'\\\n'\\\n'b'''", python(20)).text == "'''a''\\\n'b'''"
}

test "a string can be split if its interpolation goes on to the next line" {
  expect folded_reversibly(python(20), `f"aaaa bbbb cccc dddd {x\|}"`)
    == `f"aaaa bbbb cccc " \|    f"dddd {x\|}"`
}

test "Python with a lone carriage return is refused at the first, unless every line fits" {
  (source, line, column, offset) = each(
    ("# note\rs = \"\"\"\nalpha beta gamma delta epsilon\n\"\"\"\n", 1, 7, 6),
    ("x = 0\rif x:\r    a = 1\r    b = 2\rprint(x)\r", 1, 6, 5),
    ("{"a".repeat(30)}\r\nb\r\r\nc\r", 2, 2, 33),
  )
  expect fold(source, python(24)) fails e and e == :ambiguous(Position { line, column, offset })
  expect fold("x = 0\ry = 1\n", python(24)) == "x = 0\ry = 1\n"
}

test "Python with a lone carriage return is rejoined to itself" {
  source = "# note\rs = \"\"\"\na\\\nb\n\"\"\"\n"
  joined = rejoin(source, python(24))
  expect joined.text == source
  expect joined.position_of(3, 1) == Position { line: 3, column: 1, offset: 18 }
}

test "the column of a lone carriage return is in bytes" {
  at = Position { line: 1, column: 10, offset: 9 }
  expect fold("café = 1\rx = f(alpha, beta, gamma)\n", python(20)) fails e and e == :ambiguous(at)
}
