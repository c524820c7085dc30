// Rejoins the continued lines of a text, and remembers where each byte came from.

import ./declarations { Format }
import ./lexer { Lexer }
import ./physical { Line, Position }
import ./reader { Piece, Reader }

// A text with one line for each logical line.
pub type Joined { pub readonly text: Text, line_starts: List<Size>, origins: List<Origin> }

// The `size` bytes at `at` in the joined text are those at `start` in the source. They're kept
// in order of `at`.
data Origin { at: Size, size: Size, start: Position }

pub fn rejoin(source: Str, format: Format) -> Joined {
  lexer = Lexer(format)
  lines = physical.lines(source)
  var joined = Joined { text: "", line_starts: [], origins: [] }
  for logical in Reader(source, lines, lexer) {
    for aside in logical.asides {
      piece = Piece { line: aside.line, from: aside.from, to: lines[aside.line].end, at: 0 }
      joined.add_line(source, lines, source[piece.from..piece.to], [piece])
    }

    joined.add_line(source, lines, logical.text, logical.pieces)
  }

  joined
}

// Adds a line, with the ending that its last piece has in the source.
fn Joined.add_line(edit self, source: Str, lines: [Line], text: Str, pieces: [Piece]) {
  @line_starts.push(@text.size)
  for piece in pieces {
    start = physical.position(lines, piece.line, piece.from)
    @origins.push(Origin { at: @text.size + piece.at, size: piece.to - piece.from, start })
  }

  last = lines[pieces[pieces.size - 1].line]
  @origins[@origins.size - 1].size += last.next - last.end
  @text.add(text)
  @text.add(source[last.end..last.next])
}

// Returns where the byte at this offset of `text` was in the physical lines. The end of the text
// has a position too. Anything that rejoining put in is placed just after the text before it.
pub fn Joined.position_at(self, offset: Int) -> Position? {
  claim (result is not none) == (0 <= offset <= @text.size)

  if not (0 <= offset <= @text.size) { return none }
  origin = @origins[@origins.partition_point(origin => origin.at <= offset) - 1]
  distance = min(offset - origin.at, origin.size)
  start = origin.start
  Position { line: start.line, column: start.column + distance, offset: start.offset + distance }
}

// The same, for a line and a byte column of `text`, which both count from 1. A line's last column
// is its line feed, or the end of the text.
pub fn Joined.position_of(self, line: Int, column: Int) -> Position? {
  if not (1 <= line <= @line_starts.size) { return none }

  start = @line_starts[line - 1]
  end = if line < @line_starts.size { @line_starts[line] - 1 } else { @text.size }
  if 1 <= column <= end - start + 1 { @position_at(start + column - 1) } else { none }
}
