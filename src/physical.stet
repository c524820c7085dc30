// Finds the physical lines of a text.

// A line's bytes are start..end, and its ending (LF, CR LF or nothing) is end..next.
pub data Line { start: Size, end: Size, next: Size } where start <= end <= next

pub fn Line.size(self) -> Size { @end - @start }

// A place in the physical lines. Lines and columns count from 1, and offsets from 0. Columns and
// offsets are in bytes.
pub data Position { line: Size, column: Size, offset: Size }

// There's always one more line than there are endings, so the last line may be empty.
pub fn lines(text: Str) -> List<Line> {
  var found = List<Line>(), start: Size = 0
  while text.bytes[start..].find('\n') is some(size) {
    feed = start + size
    end = if size > 0 and text[feed - 1] == '\r' { feed - 1 } else { feed }
    found.push(Line { start, end, next: feed + 1 })
    start = feed + 1
  }

  found.push(Line { start, end: text.size, next: text.size })
  found
}

// Returns the position of an offset that's on the line at `index`.
pub fn position(lines: [Line], index: Size, offset: Size) -> Position {
  Position { line: index + 1, column: offset - lines[index].start + 1, offset }
}
