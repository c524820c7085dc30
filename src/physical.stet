// Finds the physical lines of a text.

// A line's bytes are start..end, and its ending (LF, CR LF or nothing) is end..next.
pub data Line { start: Size, end: Size, next: Size } where start <= end <= next

// There's always one more line than there are endings, so the last line may be empty.
pub fn lines(text: Str) -> List<Line> {
  var found = List<Line>(), start: Size = 0
  while text.bytes[start..].find('\n') is some(size) {
    feed = start + size
    end = if size > 0 and text[feed - 1] == '\r' { feed - 1 } else { feed }
    found.push(Line { start, end, next: feed + 1 })
    start = feed + 1
  }

  found.push(Line { start, end: text.size, next: text.size })
  found
}
