import ./bars { rejoined, with_bars, with_line_feeds }
import ./declarations { Format, Join, Literal, Split }
import ./joined { rejoin }
import ./samples { adjoining, concatenating }
import ./writer { with_breaks }

test "a literal that's closed and reopened around a break is merged" {
  expect rejoined(adjoining, `x = "a" \|  "b" \|  "c", "d"`) == `x = "abc", "d"`
  expect rejoined(adjoining, `f"{a}" \|f"b"`) == `f"{a}b"`
  expect rejoined(adjoining, `'''a|b''' \|'''c|d'''`) == "'''a|bc|d'''"
  expect rejoined(concatenating, `"a""" & _|"""b"`) == `"a""""b"`
}

test "a literal is merged across lines that have only a mark, or the joining text too" {
  expect rejoined(adjoining, each(`"a" \|\|  \|  "b"`, `"a"\|   \|  "b"`)) == `"ab"`
  expect rejoined(concatenating, `"a" _| & _| _|"b"`) == `"ab"`
  expect rejoined(adjoining, `"a" \|   \|  "b"`) == `"a"  "b"`
  expect rejoined(adjoining, `"a"\|\|"b"`) == `"a" "b"`
}

test "a break goes among a split literal's marks only if nothing else will do" {
  source = with_line_feeds(`f"{abcdefg}" \|  f"h"`)
  expect with_bars(with_breaks(source, Format { ..adjoining, limit: 13 }).text)
    == `f"{abcdefg}"\|   \|  f"h"`

  unbroken = Format { ..adjoining, limit: 13, unbroken_starts: ["f"] }
  expect with_breaks(source, unbroken) fails :too_long(_)
}

test "neighboring literals stay apart unless they're split just as declared" {
  expect rejoined(adjoining, `"a" "b" \|c`) == `"a" "b" c`
  expect rejoined(adjoining, `"a" \|f"b"`) == `"a" f"b"`
  expect rejoined(adjoining, `"a", \|"b"`) == `"a", "b"`
  expect rejoined(adjoining, `"a"\|   "b"`) == `"a" "b"`
}

test "rejoining never lengthens an escape" {
  expect rejoined(adjoining, `"\1" \|"2"`) == `"\1" "2"`
  expect rejoined(adjoining, `"\1" \|"8"`) == `"\18"`
  expect rejoined(adjoining, `"\1\|2"`) == `"\1" "2"`
  expect rejoined(adjoining, `"\1\|8"`) == `"\18"`
}

test "a delimiter of three bytes isn't made by a merge, or by a closing quote" {
  split = Split.reopened(Join { text: " +" })
  format = Format {
    ..concatenating,
    literals: [
      Literal { open: "<[", close: "]]>", split },
      Literal { open: "'", close: "'", escapes: [:exact("??'")], split },
    ],
  }

  expect rejoined(format, "<[a]]]]> + _|<[>b]]>") == "<[a]]]]> + <[>b]]>"
  expect with_breaks("'abcd??efghi'", format).text == "'abcd?' + _\n'?efghi'"
}

test "a merge never changes what a tighter operator applies to" {
  expect rejoined(concatenating, `"a" & _|"b" & _|"c" .Length`) == `"ab" & "c" .Length`
  expect rejoined(concatenating, `2 * "1" & _|"0"`) == `2 * "1" & "0"`
}

test "a literal isn't merged if a neighbor that matters is out of sight" {
  join = Join { text: " +", not_after: "*", not_before: "." }
  literal = Literal { open: "<", close: ">", split: :reopened(join), is_multiline: true }
  format = Format { ..concatenating, literals: [literal, Literal { open: "'", close: "'" }] }
  expect rejoined(format, "<a> + _|<b>") == "<ab>"
  expect rejoined(format, "<a|b> + _|<c>") == "<a|b> + <c>"
  expect rejoined(format, "<a> + _|<b|c>") == "<a> + <b|c>"
  expect rejoined(format, "'a' + _|'b'") == "'a' + 'b'"
}

test "positions pass over the quotes that a merge took out" {
  joined = rejoin("\"a\" \\\n  \"b\" \\\n  \"c\"", adjoining)
  places = [1, 2, 3, 4].filter_map(at => joined.position_at(at)).map(at => (at.line, at.column))
  expect places == [(1, 2), (2, 4), (3, 4), (3, 5)]
}

test "quotes that rejoining put in are placed at the break that they stand for" {
  joined = rejoin("\"\\1\\\n2\"", adjoining)
  places = [3, 4, 5, 6, 7].filter_map(column => joined.position_of(1, column))
  expect places.map(at => (at.line, at.column)) == [(1, 3), (1, 4), (1, 4), (1, 4), (2, 1)]
}
