// Remarks and tools' comments in Python.

import ../../formats { python }
import ../../linefold { Position }
import ../../src/bars { folded, folded_reversibly, rejoined }
import ../../src/samples { news }

test "a remark on its own line is wrapped, and stays so" {
  lines = "if x:|    # the north pump has|    # stopped, so call Ann|    y = 1|"
  expect folded(python(30), "if x:|    # {news}|    y = 1|") == lines
  expect rejoined(python(30), lines) == lines
  expect folded(python(24), "#: {news}|") == "#: the north pump has|#: stopped, so call Ann|"
}

test "a word that's too long for a line is split, if there's room for a character" {
  remark = "# see docs/kitchens/café/menu now|"
  expect folded(python(20), remark) == "# see|# docs/kitchens/caf|# é/menu now|"
  expect folded(python(20), " ".repeat(18) + remark) fails :too_long(Position { line: 1, .. })
}

test "a break that would make a tool's comment falls earlier" {
  expect folded(python(24), "# this gives the return type: int or none|")
    == "# this gives the|# return type: int or|# none|"
  expect folded(python(17), "# one two NoQA fmt: x") == "# one|# two NoQA fmt: x"
  expect folded(python(12), "# abcdefghij noqa") == "# abcdefghi|# j noqa"
  expect folded(python(12), "# abcdefghijnoqa") == "# abcdefghi|# jnoqa"
}

test "a break that would make a tool's comment falls in the next word, if it can't fall earlier" {
  expect folded(python(12), "# a pylint:disable") == "# a pylint:d|# isable"
  expect folded(python(12), "# a           noqa") fails :too_long(_)
}

test "a tool's comment is refused" {
  python_comment = each(
    "# type: (int, str, bytes) -> None|",
    "#!/usr/bin/env python3 -X dev|",
    "# {news} #\t{each("NOQA", "Pragma:", "pylint:", "fmt:")}|",
    "# the north pump has stopped|# coding: latin-1|",
    "# vim: set fileencoding=latin-1|",
  )
  expect folded(python(24), python_comment) fails :too_long(Position { line: 1, column: 1, .. })
}

test "a comment that a break pushes out of the first two lines isn't taken for a change" {
  expect folded(python(24), "x = f(first, second, third) # a|# coding: latin-1|# {news}|")
    == `x = f(first, second, \|    third) # a|# coding: latin-1|`
      + "# the north pump has|# stopped, so call Ann|"
}

test "what only looks like a tool's comment is wrapped" {
  expect folded(python(24), "||# coding: {news}") succeeds
  expect folded(python(24), "# {news}|s = '# coding: latin-1'|# coding: latin-1") succeeds
  expect folded(python(24), each("# !", "#: type:", "# type", "# mypy:") + " {news}") succeeds
}

test "a remark after code moves above it, unless breaks in the code will do" {
  expect folded(python(30), "    x = 1  # {news}|")
    == "    # the north pump has|    # stopped, so call Ann|    x = 1|"
  expect folded_reversibly(python(40), "    x = f(a, b)  # the north pump has stopped|")
    == `    x = f(a, \|        b)  # the north pump has stopped|`
}

test "a remark moves sooner than have a string split" {
  expect folded(python(40), `name = "north pump"  # as shown on the panel|`)
    == `# as shown on the panel|name = "north pump"|`
}

test "a comment stays if it splits nothing, if it's a tool's, or if its code is split anyway" {
  expect folded_reversibly(python(41), `name = "north pump"  # as shown on the panel|`)
    == `name = \|    "north pump"  # as shown on the panel|`
  expect folded_reversibly(python(24), `"north pump".title  # as shown|`)
    == `"north pump"\|    .title  # as shown|`
  expect folded_reversibly(python(40), `name = "north pump"  # noqa: E501, W291, E71|`)
    == `name = "north " \|    "pump"  # noqa: E501, W291, E71|`
  expect folded_reversibly(python(40), `warn("the north pump has stopped, so call Ann")  # why|`)
    == `warn("the north pump has stopped, so " \|    "call Ann")  # why|`
}

test "a remark goes below a line that begins after a backslash or in a string" {
  code = each(`x = a + \|    b`, `  \|    b`, "x = '''|    '''", `x = f'''{|    b}'''`)
  ending = each("|", "")
  expect folded(python(30), "{code}  # {news}{ending}")
    == "{code}|    # the north pump has|    # stopped, so call Ann{ending}"
}

test "a remark that moves above the first line takes the byte order mark" {
  expect folded(python(12), "\u{feff}abcde = fghi # one two three|")
    == "\u{feff}# one two|# three|abcde = fghi|"
}

test "a comment after code stays if it's a tool's or in a field, or if moving it changes the code" {
  source = each(
    "x = 1  # {news} # noqa|",
    "x = 1  # {news}|y = 2 # coding=latin-1|",
    "f'''\{a  # {news}|}'''|",
    `x = 1 \ # ` + "{news}|y|",
  )
  expect folded(python(24), source) fails :too_long(Position { line: 1, .. })
}

test "a refusal names the input's line, whatever has moved before it" {
  source = "# {news}|x = 1 # {news}|y = {"z".repeat(30)} # a|"
  expect folded(python(24), source) fails :too_long(Position { line: 3, column: 5, offset: 94 })
}
