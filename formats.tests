import ./linefold { Position, fold, rejoin }
import ./src/bars { folded, folded_reversibly, rejoined }
import ./src/samples { news }

test "Python's bytes have no escapes for Unicode" {
  expect folded_reversibly(python(16), `b"\N{aaaa bbbb cccc}"`) == `b"\N{aaaa bbb" \|    b"b cccc}"`
}

test "Python" {
  expect folded_reversibly(python(24), "total = price(item, 2) + tax(region, rate)")
    == `total = price(item, 2) \|    + tax(region, rate)`
  expect folded_reversibly(python(20), `Rb'one two three four'`)
    == `Rb'one two three ' \|    rb'four'`
  expect folded_reversibly(python(20), `"abcdefghij\N{EM DASH}"`)
    == `"abcdefghij" \|    "\N{EM DASH}"`
  expect folded_reversibly(python(20), `f"{{abcdefghij}}{x!r:>{w}}"`)
    == `f"{{abcdefghij}}" \|    f"{x!r:>{w}}"`
  expect folded(python(20), "x = 1  # a comment that's too long")
    == "# a comment that's|# too long|x = 1"
}

test "a long dotted name is broken before a dot" {
  start = "from google.cloud.aiplatform_v1beta1.services"
  rest = ".featurestore_online_serving_service.transports import base"
  expect folded_reversibly(python(79), start + rest) == start + `\|    ` + rest
}

test "a method chain is broken between calls" {
  expect folded_reversibly(
    python(45),
    "q = session.query(User).filter_by(name=x).order_by(User.id).limit(10).all()",
  ) == `q = session.query(User).filter_by(name=x)\|    .order_by(User.id).limit(10).all()`
}

test "a dot after a name or a string is worse than a gap, and better than a split string" {
  expect folded_reversibly(python(40), "        self.assertEqual(first_one, second)")
    == `        self.assertEqual(first_one, \|            second)`
  expect folded_reversibly(python(16), `"one two three".title`) == `"one two three"\|    .title`
  expect folded_reversibly(python(16), `"one two threes".title`)
    == `"one two thre" \|    "es".title`
}

test "no break falls at the dot of a number, an ellipsis or a field" {
  expect folded_reversibly(python(16), "x = v234567890.e100000") == `x = v234567890\|    .e100000`
  line = each(
    "x = 1234567890.e100000",
    "\u{feff}1234567890.12345",
    "....abcdefghijklm",
    `f"{abcdefgh.ijklm}"`,
  )
  expect folded_reversibly(python(16), line) fails :too_long(_)
}

test "rejoining doesn't make a dot part of a number" {
  expect rejoined(python(16), `1\|    .real`) == "1 .real"
}

test "an operator isn't split after a name that ends like a number's exponent" {
  expect folded_reversibly(python(9), "abcstep+=ab") == `abcstep\|    +=ab`
}

test "an odd quote in an f-string doesn't hide its end" {
  line = each(`f"{x:'^9} it's"`, `f'{"""a"b"""}'`, `f"{d:'%y} it's"`, `f"{d[1:'<3}']}"`)
  expect folded_reversibly(python(20), "{line}|\{1}, aaaa, bbbb, cccc")
    == "{line}|\{1}, aaaa, bbbb, \\|    cccc"
}

test "an f-string's field may hold any string or comment" {
  field = each(`{'''a|} b'''}`, `{f"{": ".join(a)}"}`, `{a # }"""|+ b}`, `{'a\|}"""'}`)
  expect folded_reversibly(python(34), `f"""` + field + `"""|f(aaaaaaaa, "bbbb bbbb", cccccccccc)`)
    == `f"""` + field + `"""|f(aaaaaaaa, "bbbb bbbb", \|    cccccccccc)`
}

test "a string inside an f-string's field isn't split" {
  expect folded_reversibly(python(20), `f"""{'''a|} one two three four'''}"""`) fails :too_long(_)
}

test "Python's raw strings keep a backslash at the end of a line" {
  expect folded_reversibly(python(20), `r"a\|b c d e f g h i j k l"`)
    == `r"a\|b c d e f g h i " \|    r"j k l"`
  expect rejoin("'a\\\nb'", python(20)).text == "'ab'"
}

test "a break stays in a Python string if quotes would run together without it" {
  continued = each(`x = """say "hi"\|"""`, `x = "\|""a"`, `x = """a""\|"b"""`, `x = f'\|''a'`)
  expect folded_reversibly(python(20), continued + `|f(aaaa, "b b b", cccc)`)
    == continued + `|f(aaaa, "b b b", \|    cccc)`
}

test "quotes on three lines don't add up to the end of a Python string" {
  expect rejoin("'''a'\\\n'\\\n'b'''", python(20)).text == "'''a''\\\n'b'''"
}

test "a string can be split if its interpolation goes on to the next line" {
  expect folded_reversibly(python(20), `f"aaaa bbbb cccc dddd {x\|}"`)
    == `f"aaaa bbbb cccc " \|    f"dddd {x\|}"`
}

test "a break in Python's indentation stays" {
  expect folded_reversibly(python(20), `  \|        a`) == `  \|        a`
}

test "a form feed is part of Python's indentation" {
  expect fold("\u{c}        abcdefghijk", python(16)) fails :too_long(_)
  expect rejoin("\u{c}  \\\n    a", python(16)).text == "\u{c}  \\\n    a"
}

test "Python with a lone carriage return is refused at the first, unless every line fits" {
  (source, line, column, offset) = each(
    ("# note\rs = \"\"\"\nalpha beta gamma delta epsilon\n\"\"\"\n", 1, 7, 6),
    ("x = 0\rif x:\r    a = 1\r    b = 2\rprint(x)\r", 1, 6, 5),
    ("{"a".repeat(30)}\r\nb\r\r\nc\r", 2, 2, 33),
  )
  expect fold(source, python(24)) fails e and e == :ambiguous(Position { line, column, offset })
  expect fold("x = 0\ry = 1\n", python(24)) == "x = 0\ry = 1\n"
}

test "Python with a lone carriage return is rejoined to itself" {
  source = "# note\rs = \"\"\"\na\\\nb\n\"\"\"\n"
  joined = rejoin(source, python(24))
  expect joined.text == source
  expect joined.position_of(3, 1) == Position { line: 3, column: 1, offset: 18 }
}

test "a remark on its own line is wrapped, and stays so" {
  lines = "if x:|    # the north pump has|    # stopped, so call Ann|    y = 1|"
  expect folded(python(30), "if x:|    # {news}|    y = 1|") == lines
  expect rejoined(python(30), lines) == lines
  expect folded(python(24), "#: {news}|") == "#: the north pump has|#: stopped, so call Ann|"
}

test "a word that's too long for a line is split, if there's room for a character" {
  remark = "# see docs/kitchens/café/menu now|"
  expect folded(python(20), remark) == "# see|# docs/kitchens/caf|# é/menu now|"
  expect folded(python(20), " ".repeat(18) + remark) fails :too_long(Position { line: 1, .. })
}

test "a break that would make a tool's comment falls earlier" {
  expect folded(python(24), "# this gives the return type: int or none|")
    == "# this gives the|# return type: int or|# none|"
  expect folded(python(17), "# one two NoQA fmt: x") == "# one|# two NoQA fmt: x"
  expect folded(python(12), "# abcdefghij noqa") == "# abcdefghi|# j noqa"
  expect folded(python(12), "# abcdefghijnoqa") == "# abcdefghi|# jnoqa"
}

test "if it can't fall earlier, it falls in the next word" {
  expect folded(python(12), "# a pylint:disable") == "# a pylint:d|# isable"
  expect folded(python(12), "# a           noqa") fails :too_long(_)
}

test "a tool's comment is refused" {
  python_comment = each(
    "# type: (int, str, bytes) -> None|",
    "#!/usr/bin/env python3 -X dev|",
    "# {news} #\t{each("NOQA", "Pragma:", "pylint:", "fmt:")}|",
    "# the north pump has stopped|# coding: latin-1|",
    "# vim: set fileencoding=latin-1|",
  )
  expect folded(python(24), python_comment) fails :too_long(Position { line: 1, column: 1, .. })
}

test "a comment that a break pushes out of the first two lines isn't taken for a change" {
  expect folded(python(24), "x = f(first, second, third) # a|# coding: latin-1|# {news}|")
    == `x = f(first, second, \|    third) # a|# coding: latin-1|`
      + "# the north pump has|# stopped, so call Ann|"
}

test "what only looks like a tool's comment is wrapped" {
  expect folded(python(24), "||# coding: {news}") succeeds
  expect folded(python(24), "# {news}|s = '# coding: latin-1'|# coding: latin-1") succeeds
  expect folded(python(24), each("# !", "#: type:", "# type", "# mypy:") + " {news}") succeeds
}

test "a remark after code moves above it, unless breaks in the code will do" {
  expect folded(python(30), "    x = 1  # {news}|")
    == "    # the north pump has|    # stopped, so call Ann|    x = 1|"
  expect folded_reversibly(python(40), "    x = f(a, b)  # the north pump has stopped|")
    == `    x = f(a, \|        b)  # the north pump has stopped|`
}

test "a remark moves sooner than have a string split" {
  expect folded(python(40), `name = "north pump"  # as shown on the panel|`)
    == `# as shown on the panel|name = "north pump"|`
}

test "it stays if it splits nothing, if it's a tool's, or if its code is split anyway" {
  expect folded_reversibly(python(41), `name = "north pump"  # as shown on the panel|`)
    == `name = \|    "north pump"  # as shown on the panel|`
  expect folded_reversibly(python(24), `"north pump".title  # as shown|`)
    == `"north pump"\|    .title  # as shown|`
  expect folded_reversibly(python(40), `name = "north pump"  # noqa: E501, W291, E71|`)
    == `name = "north " \|    "pump"  # noqa: E501, W291, E71|`
  expect folded_reversibly(python(40), `warn("the north pump has stopped, so call Ann")  # why|`)
    == `warn("the north pump has stopped, so " \|    "call Ann")  # why|`
}

test "a remark goes below a line that begins after a backslash or in a string" {
  code = each(`x = a + \|    b`, `  \|    b`, "x = '''|    '''", `x = f'''{|    b}'''`)
  ending = each("|", "")
  expect folded(python(30), "{code}  # {news}{ending}")
    == "{code}|    # the north pump has|    # stopped, so call Ann{ending}"
}

test "a remark that moves above the first line takes the byte order mark" {
  expect folded(python(12), "\u{feff}abcde = fghi # one two three|")
    == "\u{feff}# one two|# three|abcde = fghi|"
}

test "a comment after code stays if it's a tool's or in a field, or if moving it changes the code" {
  source = each(
    "x = 1  # {news} # noqa|",
    "x = 1  # {news}|y = 2 # coding=latin-1|",
    "f'''\{a  # {news}|}'''|",
    `x = 1 \ # ` + "{news}|y|",
  )
  expect folded(python(24), source) fails :too_long(Position { line: 1, .. })
}

test "a refusal names the input's line, whatever has moved before it" {
  source = "# {news}|x = 1 # {news}|y = {"z".repeat(30)} # a|"
  expect folded(python(24), source) fails :too_long(Position { line: 3, column: 5, offset: 94 })
}

test "a new line begins with its statement's indentation" {
  call = "        y = g(alpha_value, beta_value, gamma_value, delta_value, epsilon)|"
  expect folded_reversibly(python(40), call)
    == `        y = g(alpha_value, beta_value, \|`
      + `            gamma_value, delta_value, \|`
      + "            epsilon)|"
  expect folded_reversibly(python(36), `    warn("the north pump has stopped, so call Ann")|`)
    == `    warn("the north pump has " \|        "stopped, so call Ann")|`
  expect folded_reversibly(python(36), "\t\ty = g(alpha_value, beta_value, gamma_value)|")
    == "\t\ty = g(alpha_value, beta_value, \\|\t\t    gamma_value)|"
}

test "a statement that's continued by hand has its first line's indentation" {
  expect folded(python(32), `    y = a + \|  g(alpha_value, beta_value, gamma_value)|`)
    == `    y = a + \|  g(alpha_value, beta_value, \|        gamma_value)|`
  expect folded_reversibly(python(16), `  x = '''a'\|''', aaaa, bbbb, cccc|`)
    == `  x = '''a'\|''', aaaa, \|      bbbb, cccc|`
}

test "a line inside Python's brackets or triple quotes has its own indentation" {
  expect folded_reversibly(python(20), "    f(|  aaaa, bbbb, cccccccc)|")
    == `    f(|  aaaa, bbbb, \|      cccccccc)|`
  expect folded_reversibly(python(20), "    '''|  one two three four'''|")
    == `    '''|  one two three''' \|      ''' four'''|`
}

test "a line inside triple quotes is folded even if a break falls among its first blanks" {
  source = `y = """|` + " ".repeat(16) + `a"""` + " ".repeat(22) + "+ z|"
  expect folded_reversibly(python(20), source) succeeds
}

test "a line goes without the indentation sooner than be refused, and the next one has it" {
  expect folded_reversibly(
    python(24),
    "        x = a_name_of_18_bytes|        f(first, second_one)|",
  ) == `        x = \|    a_name_of_18_bytes|        f(first, \|            second_one)|`
  expect folded_reversibly(python(24), "        first.a_name_of_18_bytes|")
    == `        first\|    .a_name_of_18_bytes|`
}

test "a line goes without the indentation sooner than have a string split" {
  expect folded_reversibly(python(24), "        x = 'one two three'|")
    == `        x = \|    'one two three'|`
}

test "a line that has the indentation already can still give it up" {
  (first, second) =
    each(("x = ", "a_name_of_18_bytes"), ("x", ".a_name_of_18_bytes"), ("'a'", "'one two three'"))
  start = "        {first}\\|            "
  expect folded(python(24), start + second) == start + `\|    ` + second
}

test "so can one that begins with the second part of a split string" {
  (limit, indentation, first, second) = each(
    (40, 4, `y = f"a`, `f"{some_rather_long_name.attrib}"`),
    (36, 23, `x = "a`, `"\N{EM DASH}"`),
  )
  margin = " ".repeat(indentation)
  start = "{margin}{first}\" \\|{margin}    "
  lines = folded(python(limit), "{start}{second}|")
  expect lines == "{start}\\|    {second}|"
  expect rejoined(python(limit), lines) == "{margin}{first}{second.cut('"').1 else ""}|"
}

test "but that string is split again if that will do" {
  expect folded(python(21), `    x = "a" \|        "one two three"`)
    == `    x = "a" \|        "one two " \|        "three"`
}

test "and a remark doesn't get it split once it has given up the indentation" {
  start = `    y = f"a" \|        `
  expect folded(python(24), start + `f"{a_long_field}abc"  # d|`)
    == start + `\|    f"{a_long_field}abc"|        # d|`
}

test "a continued line is refused if its own indentation leaves no room for a mark" {
  source = `        x\|            .y`
  expect folded(python(13), source) succeeds
  expect folded(python(12), source) fails :too_long(Position { line: 2, .. })
}

test "but it keeps the indentation if that takes only a break before a dot" {
  expect folded_reversibly(python(24), "        x = first_1.second|")
    == `        x = first_1\|            .second|`
}

test "a remark moves if that lets its code keep the indentation" {
  expect folded(python(24), "        f(a, b)  # one two three|")
    == "        # one two three|        f(a, b)|"
  expect folded_reversibly(python(24), "        x = a_long_name_too # a|")
    == `        x = \|    a_long_name_too # a|`
  expect folded(python(24), "\u{feff}  f(aaaaaa, bbbbbb, cccccc) # one two three four|")
    == "\u{feff}  # one two three|  # four|  f(aaaaaa, bbbbbb, \\|      cccccc)|"
}

test "rejoining takes out a statement's indentation only along with the whole indent" {
  joined = rejoin("if x:\n    y = f(a, \\\n        b, \\\n      c, \\\n    d)\n", python(79))
  expect joined.text == "if x:\n    y = f(a, b,   c, d)\n"
  expect joined.position_of(2, 14) is some(at) and (at.line, at.column) == (3, 9)
}
