// iCalendar.

import ../../formats { icalendar }
import ../../linefold { fold }

test "a content line is folded between characters, with CR LF" {
  line = "SUMMARY:{"é".repeat(40)}"
  expect fold(line, icalendar()) == "SUMMARY:{"é".repeat(33)}\r\n {"é".repeat(7)}"
}
