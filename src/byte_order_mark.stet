// A byte order mark counts toward its line's size, but the line is read as if it began after it.

const mark = "\u{feff}"

// Returns the size of the mark that a text begins with, which is 0 if it has none.
pub inline fn size_in(text: [u8]) -> Size {
  claim result <= text.size

  if text.starts_with(mark) { mark.size } else { 0 }
}

pub inline fn strip(text: Str) -> Str { text.trim_prefix(mark) }
