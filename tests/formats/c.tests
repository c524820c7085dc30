// C.

import ../../formats { c }
import ../../linefold { Position, fold, rejoin }
import ../../src/bars { folded, folded_reversibly, rejoined }

test "a backslash continues code, a string or a comment" {
  expect folded_reversibly(c(20), "#define MAX(a, b) ((a) > (b) ? (a) : (b))")
    == `#define MAX(a, b) \|((a) > (b) ? (a) : \|(b))`
  expect folded_reversibly(c(10), `"abcde\x00041"`) == `"abcde\|\x00041"`
  expect rejoin("// a\\\\\nb", c(80)).text == `// a\b`
}

test "a trigraph isn't broken" {
  expect folded_reversibly(c(10), `"abcdef??!"`) == `"abcdef\|??!"`
}

test "a ' inside a number of C opens nothing, unlike one after a prefix" {
  first = each("10000", "1'000", "0xa'b", "u8'a'", "+L'a'", "1' ' ")
  expect folded_reversibly(c(28), "f({first}," + `"it's\x41\x41\x41\x41\x41\x41\x41\x41");`)
    == "f({first}," + `"it's\x41\x41\x41\|\x41\x41\x41\x41\x41");`
}

test "a ' is inside a number even if a break follows it" {
  expect folded(c(14), `1'\|0,"it's\x41\x41"`) == `1'\|0,\|"it's\x41\x41"`
}

test "a sign after a number's p is an operator unless a digit follows" {
  expect folded_reversibly(c(10), "12p+abcdefgh") == `12p+\|abcdefgh`
}

test "a new line gets no statement's indentation" {
  expect folded_reversibly(c(30), "    warn(level, pump_name, reason);|")
    == `    warn(level, pump_name, \|reason);|`
}

test "a lone carriage return is only text" {
  expect folded_reversibly(c(8), "a\rb, cccc, d") == "a\rb, \\|cccc, d"
}

test "rejoining doesn't leave a backslash to comment out the next line of C" {
  expect folded_reversibly(c(10), `// a\\||b`) == `// a\\||b`
}

test "rejoining doesn't make a line of C end with a backslash and blanks" {
  source = each(`// \_\ \||int b;|`, `// C:\\|  |int b;|`)
  expect rejoined(c(79), source) == source
}

test "a line of C that ends with a backslash and blanks still does, and isn't joined" {
  rest = `\  |  * 2|int y = PUMP_SPEED_LIMIT;|`
  expect folded_reversibly(c(24), "#define PUMP_SPEED_LIMIT (alpha + beta + gamma)" + rest)
    == `#define \|PUMP_SPEED_LIMIT (\|alpha + beta + gamma)\  |  * 2|`
      + `int y = \|PUMP_SPEED_LIMIT;|`
  expect folded_reversibly(c(24), `x = 1;\` + " ".repeat(30) + "|y;|") fails :too_long(Position {
    line: 1,
    ..,
  })
}

test "a line of blanks isn't broken if they'd be joined to a backslash" {
  lines = "|" + " ".repeat(30) + "|int b;|"
  expect folded_reversibly(c(24), `// C:\\` + lines) fails :too_long(Position { line: 2, .. })
  expect folded(c(24), `// C:\` + lines) succeeds
}

test "a C comment is known even if its opener is spread over three lines" {
  comment = "/\\\n\\\n* a\n'*/ '\"' "
  expect fold(comment + `"a\x00041"`, c(10)) == comment + "\\\n" + `"a\x00041"`
  expect fold(comment + `"\x000000041"`, c(10)) fails :too_long(_)
}

test "a backslash stays with the tab and the CR LF after it" {
  expect folded_reversibly(c(16), "int x = alpha + beta\\\t\r|;\r|")
    == "int x = alpha \\\r|+ beta\\\t\r|;\r|"
}
