// Finds the physical lines of a text.

import ./byte_order_mark
import ./declarations { Format }

// A line's bytes are start..end, and its ending (LF, CR LF or nothing) is end..next.
pub data Line { start: Size, end: Size, next: Size } where start <= end <= next

pub fn Line.size(self) -> Size { @end - @start }

pub inline fn Line.text(self, source: Str) -> Str { source[@start..@end] }

pub inline fn Line.past_byte_order_mark(self, source: Str) -> Line {
  Line { ..self, start: @start + byte_order_mark.size_in(source.bytes[@start..@end]) }
}

// A place in the physical lines. Lines and columns count from 1, and offsets from 0. Columns and
// offsets are in bytes.
pub data Position { line: Size, column: Size, offset: Size }

// There's always one more line than there are endings, so the last line may be empty.
pub fn lines(text: Str) -> List<Line> {
  claim are_lines(result, text)

  var found = List<Line>(), start: Size = 0
  while text.bytes[start..].find('\n') is some(size) {
    invariant start == (found.last()?.next else 0)
    invariant every i in 0..found.size {
      is_line_at(found, i, text) and found[i].end < found[i].next
    }

    feed = start + size
    end = if size > 0 and text[feed - 1] == '\r' { feed - 1 } else { feed }
    found.push(Line { start, end, next: feed + 1 })
    start = feed + 1
  }

  found.push(Line { start, end: text.size, next: text.size })
  found
}

// Whether these are the text's lines, in order. Each but the last has an ending.
pub spec fn are_lines(lines: [Line], text: [u8]) -> Bool {
  lines.size > 0 and lines[lines.size - 1].end == text.size and every i in 0..lines.size {
    is_line_at(lines, i, text) and (i == lines.size - 1 or lines[i].end < lines[i].next)
  }
}

spec fn is_line_at(lines: [Line], index: Int, text: [u8]) -> Bool {
  line = lines.get(index) else return false
  line.start == (if index == 0 { 0 } else { lines[index - 1].next })
    and is_ending(text, line.end, line.next)
    and (every at in line.start..line.end { text[at] != '\n' })
    and not (line.start < line.end < line.next and is_ending(text, line.end - 1, line.next))
}

// Whether the bytes from..to are nothing, LF or CR LF.
pub spec fn is_ending(text: [u8], from: Int, to: Int) -> Bool {
  0 <= from <= to <= min(from + 2, text.size)
    and (to == from or text[to - 1] == '\n')
    and (to < from + 2 or text[from] == '\r')
}

// Whether there's a line with this number, counting from 1, that's over the limit.
pub spec fn is_overlong(lines: [Line], number: Int, limit: Int) -> Bool {
  lines.get(number - 1) is some(line) and line.end - line.start > limit
}

pub spec fn all_fit(text: [u8], limit: Int) -> Bool {
  every at in 0..text.size { not runs_past(text, at, limit) }
}

// Whether the byte at `at` isn't part of a line ending, and has `limit` others before it on its
// line.
spec fn runs_past(text: [u8], at: Int, limit: Int) -> Bool {
  limit <= at < text.size
    and (every i in at - limit..=at { text[i] != '\n' })
    and not (text[at] == '\r' and at + 1 < text.size and text[at + 1] == '\n')
}

pub spec fn is_lone_cr(text: [u8], at: Int) -> Bool {
  text.get(at) == '\r' and text.get(at + 1) != '\n'
}

// Returns the offset of the first CR at which the format would end a line, though `lines` doesn't.
// A text that has one is never changed.
pub fn first_missed_ending(text: [u8], format: Format) -> Size? {
  if format.ends_lines_at_cr { first_lone_cr(text) } else { none }
}

// Returns the offset of the first CR that no LF follows.
fn first_lone_cr(text: [u8]) -> Size? {
  claim if result is some(found) { is_lone_cr(text, found) }
  claim every at in 0..(result else text.size) { not is_lone_cr(text, at) }

  var from: Size = 0
  while text[from..].find('\r') is some(size) {
    invariant every at in 0..from { not is_lone_cr(text, at) }

    if text.get(from + size + 1) != '\n' { return from + size }
    from += size + 1
  }

  none
}

pub fn position_at(text: Str, offset: Size) -> Position {
  found = lines(text)
  position(found, found.partition_point(line => line.start <= offset) - 1, offset)
}

// Returns the position of an offset that's on the line at `index`.
pub fn position(lines: [Line], index: Size, offset: Size) -> Position {
  Position { line: index + 1, column: offset - lines[index].start + 1, offset }
}
