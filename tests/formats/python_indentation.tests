// A statement's indentation in Python.

import ../../formats { python }
import ../../linefold { Position, fold, rejoin }
import ../../src/bars { folded, folded_reversibly, rejoined }

test "a break in Python's indentation stays" {
  expect folded_reversibly(python(20), `  \|        a`) == `  \|        a`
}

test "a form feed is part of Python's indentation" {
  expect fold("\u{c}        abcdefghijk", python(16)) fails :too_long(_)
  expect rejoin("\u{c}  \\\n    a", python(16)).text == "\u{c}  \\\n    a"
}

test "a new line begins with its statement's indentation" {
  call = "        y = g(alpha_value, beta_value, gamma_value, delta_value, epsilon)|"
  expect folded_reversibly(python(40), call)
    == `        y = g(alpha_value, beta_value, \|`
      + `            gamma_value, delta_value, \|`
      + "            epsilon)|"
  expect folded_reversibly(python(36), `    warn("the north pump has stopped, so call Ann")|`)
    == `    warn("the north pump has " \|        "stopped, so call Ann")|`
  expect folded_reversibly(python(36), "\t\ty = g(alpha_value, beta_value, gamma_value)|")
    == "\t\ty = g(alpha_value, beta_value, \\|\t\t    gamma_value)|"
}

test "a statement that's continued by hand has its first line's indentation" {
  expect folded(python(32), `    y = a + \|  g(alpha_value, beta_value, gamma_value)|`)
    == `    y = a + \|  g(alpha_value, beta_value, \|        gamma_value)|`
  expect folded_reversibly(python(16), `  x = '''a'\|''', aaaa, bbbb, cccc|`)
    == `  x = '''a'\|''', aaaa, \|      bbbb, cccc|`
}

test "a line inside Python's brackets or triple quotes has its own indentation" {
  expect folded_reversibly(python(20), "    f(|  aaaa, bbbb, cccccccc)|")
    == `    f(|  aaaa, bbbb, \|      cccccccc)|`
  expect folded_reversibly(python(20), "    '''|  one two three four'''|")
    == `    '''|  one two three''' \|      ''' four'''|`
}

test "a line inside triple quotes is folded even if a break falls among its first blanks" {
  source = `y = """|` + " ".repeat(16) + `a"""` + " ".repeat(22) + "+ z|"
  expect folded_reversibly(python(20), source) succeeds
}

test "a line goes without the indentation sooner than be refused, and the next one has it" {
  expect folded_reversibly(
    python(24),
    "        x = a_name_of_18_bytes|        f(first, second_one)|",
  ) == `        x = \|    a_name_of_18_bytes|        f(first, \|            second_one)|`
  expect folded_reversibly(python(24), "        first.a_name_of_18_bytes|")
    == `        first\|    .a_name_of_18_bytes|`
}

test "a line goes without the indentation sooner than have a string split" {
  expect folded_reversibly(python(24), "        x = 'one two three'|")
    == `        x = \|    'one two three'|`
}

test "a line keeps the indentation if that takes only a break before a dot" {
  expect folded_reversibly(python(24), "        x = first_1.second|")
    == `        x = first_1\|            .second|`
}

test "a line that has the indentation already can still give it up" {
  (first, second) =
    each(("x = ", "a_name_of_18_bytes"), ("x", ".a_name_of_18_bytes"), ("'a'", "'one two three'"))
  start = "        {first}\\|            "
  expect folded(python(24), start + second) == start + `\|    ` + second
}

test "a line that begins with the second part of a split string can give up the indentation" {
  (limit, indentation, first, second) = each(
    (40, 4, `y = f"a`, `f"{some_rather_long_name.attrib}"`),
    (36, 23, `x = "a`, `"\N{EM DASH}"`),
  )
  margin = " ".repeat(indentation)
  start = "{margin}{first}\" \\|{margin}    "
  lines = folded(python(limit), "{start}{second}|")
  expect lines == "{start}\\|    {second}|"
  expect rejoined(python(limit), lines) == "{margin}{first}{second.cut('"').1 else ""}|"
}

test "a split string is split again sooner than leave a line with only a mark" {
  expect folded(python(21), `    x = "a" \|        "one two three"`)
    == `    x = "a" \|        "one two " \|        "three"`
}

test "a remark doesn't get a split string split again once its line has given up the indentation" {
  start = `    y = f"a" \|        `
  expect folded(python(24), start + `f"{a_long_field}abc"  # d|`)
    == start + `\|    f"{a_long_field}abc"|        # d|`
}

test "a continued line is refused if its own indentation leaves no room for a mark" {
  source = `        x\|            .y`
  expect folded(python(13), source) succeeds
  expect folded(python(12), source) fails :too_long(Position { line: 2, .. })
}

test "a remark moves if that lets its code keep the indentation" {
  expect folded(python(24), "        f(a, b)  # one two three|")
    == "        # one two three|        f(a, b)|"
  expect folded_reversibly(python(24), "        x = a_long_name_too # a|")
    == `        x = \|    a_long_name_too # a|`
  expect folded(python(24), "\u{feff}  f(aaaaaa, bbbbbb, cccccc) # one two three four|")
    == "\u{feff}  # one two three|  # four|  f(aaaaaa, bbbbbb, \\|      cccccc)|"
}

test "rejoining takes out a statement's indentation only along with the whole indent" {
  joined = rejoin("if x:\n    y = f(a, \\\n        b, \\\n      c, \\\n    d)\n", python(79))
  expect joined.text == "if x:\n    y = f(a, b,   c, d)\n"
  expect joined.position_of(2, 14) is some(at) and (at.line, at.column) == (3, 9)
}

test "a statement's indentation begins after a byte order mark" {
  expect folded_reversibly(python(30), "\u{feff}    y = g(alpha, beta, gamma, delta)\r|")
    == "\u{feff}    y = g(alpha, beta, \\\r|        gamma, delta)\r|"
}

test "the tabs that begin a line inside triple quotes are its indentation" {
  expect folded_reversibly(python(24), "s = \"\"\"|\t\tone two three four five\"\"\"|")
    == "s = \"\"\"|\t\tone two three \"\"\" \\|\t\t    \"\"\"four five\"\"\"|"
}
