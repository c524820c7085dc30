// Wraps a remark between its words.

import ./lexer { blanks }
import ./physical { Line }
import ./remarks { Remark }

// The bytes from..to of a remark's words, which go on one line.
data Span { from: Size, to: Size } where from <= to

// Returns the lines of a remark, without their endings, or none if it can't be made to fit.
pub fn wrap(source: Str, line: Line, remark: Remark, limit: Size) -> List<Text>? {
  claim if result is some(rows) {
    rows.size > 0 and every row in rows { row.size <= limit }
  }

  if remark.is_pinned { return none }

  rest = source[remark.content..line.end].trim_end_chars(blanks)
  gap = rest[..rest.skip(0, blanks)]
  words = rest[gap.size..]
  opening = source[remark.margin..remark.content]
  first_head = source[line.start..remark.margin] + opening + gap
  head = opening + (if gap.is_empty() { " " } else { gap })

  var rows = List<Text>()
  for span in try spans_of(words, limit - first_head.size, limit - head.size) {
    rows.push((if rows.is_empty() { first_head } else { head }) + words[span.from..span.to])
  }

  rows
}

// Divides words among lines that have this much room, with as many on each as fit.
fn spans_of(words: Str, first_room: Int, later_room: Int) -> List<Span>? {
  var spans = List<Span>(), from: Size = 0, room = first_room
  while words.size - from > room {
    decreases words.size - from

    to = try break_after(words, from, room)
    spans.push(Span { from, to })
    (from, room) = (words.skip(to, blanks), later_room)
  }

  spans.push(Span { from, to: words.size })
  spans
}

// Returns where to end the line that begins at `from`, if the rest of the words don't fit on it.
fn break_after(words: Str, from: Size, room: Int) -> Size? {
  require from + room < words.size
  claim if result is some(to) { from < to <= from + room }

  for to in reverse from + 1..=from + room {
    if not blanks.has(words[to - 1]) and blanks.has(words[to]) { return to }
  }

  for to in reverse from + 1..=from + room {
    if words.is_boundary(to) { return to }
  }

  none
}
