// Rejoins the continued lines of a text, and remembers where each byte came from.

import ./byte_order_mark
import ./declarations { Format }
import ./lexer { Lexer }
import ./logical { LogicalLine }
import ./physical { Line, Position }
import ./reader { Reader }

// A text with one line for each logical line.
pub type Joined { pub readonly text: Text, line_starts: List<Size>, origins: List<Origin> }

// The `size` bytes at `at` in the joined text are those at `start` in the source. They're kept
// in order of `at`.
data Origin { at: Size, size: Size, start: Position }

pub fn rejoin(source: Str, format: Format) -> Joined {
  claim every at in 0..source.size {
    if format.ends_lines_at_cr and physical.is_lone_cr(source, at) { result.text == source }
  }

  lines = physical.lines(source)
  if physical.first_missed_ending(source, format) is not none { return unchanged(source, lines) }

  lexer = Lexer(format)
  var joined = Joined { text: "", line_starts: [0], origins: [] }

  // A comment can't be moved into a literal, so lines that share one are held back together.
  var group = List<LogicalLine>()
  for logical in Reader(source, lines, lexer) {
    is_held = format.continues_past_comments and logical.next_context != :code
    group.push(logical)
    if not is_held { joined.add_group(source, lines, edit group) }
  }

  joined.add_group(source, lines, edit group)
  joined
}

fn unchanged(source: Str, lines: [Line]) -> Joined {
  var origins = List<Origin>()
  for index, line in lines {
    start = physical.position(lines, index, line.start)
    origins.push(Origin { at: line.start, size: line.next - line.start, start })
  }

  Joined { text: source, line_starts: lines.map(line => line.start), origins }
}

// Adds logical lines, with all of their asides in front of the first, and empties the group.
fn Joined.add_group(edit self, source: Str, lines: [Line], edit group: List<LogicalLine>) {
  if @text.is_empty() and edit group.first() is some(first) { @move_byte_order_mark(edit first) }
  for logical in group {
    for aside in logical.asides {
      @add_source(source, lines, aside.line, aside.from, lines[aside.line].next)
    }
  }

  for logical in group { @add_line(source, lines, logical) }
  group.clear()
}

// Moves any byte order mark from the first logical line to the text, so that no aside precedes it.
fn Joined.move_byte_order_mark(edit self, edit first: LogicalLine) {
  size = byte_order_mark.size_in(first.text[..first.pieces[0].end()])
  if size == 0 { return }

  @text.add(first.text[..size])
  @origins.push(Origin { at: 0, size, start: Position { line: 1, column: 1, offset: 0 } })
  first.text = copy first.text[size..]
  first.pieces[0].from = size
  for edit piece in first.pieces[1..] { piece.at -= size }
}

// Adds a line, with the ending that its last piece has in the source.
fn Joined.add_line(edit self, source: Str, lines: [Line], logical: LogicalLine) {
  for index, piece in logical.pieces {
    @add_source(source, lines, piece.line, piece.from, piece.to)
    following = logical.pieces.get(index + 1)
    if following is some(next) and not next.keeps_break {
      @text.add(logical.text[piece.end()..next.at])
      continue
    }

    // A piece that has left its columns would be padded differently, so its padding is written out.
    has_moved = index > 0 and not piece.keeps_break
    if has_moved and piece.padding is some(size) { @text.add(" ".repeat(size)) }

    if following is some(next) {
      for line in piece.line..=next.line {
        (from, to) = (max(lines[line].start, piece.to), min(lines[line].next, next.from))
        @add_source(source, lines, line, from, to)
      }
    } else {
      @add_source(source, lines, piece.line, lines[piece.line].end, lines[piece.line].next)
    }
  }
}

// Adds the source's bytes from..to, which are on one line and may include its ending.
inline fn Joined.add_source(
  edit self,
  source: Str,
  lines: [Line],
  line: Size,
  from: Size,
  to: Size,
) {
  start = physical.position(lines, line, from)
  if edit @origins.last() is some(last)
      and last.start.line == start.line
      and last.start.offset + last.size == from
      and last.at + last.size == @text.size {
    last.size += to - from
  } else {
    @origins.push(Origin { at: @text.size, size: to - from, start })
  }

  @text.add(source[from..to])
  if source[from..to].ends_with("\n") { @line_starts.push(@text.size) }
}

// Returns where the byte at this offset of `text` was in the physical lines. The end of the text
// has a position too. Anything that rejoining put in is placed just after the text before it.
pub fn Joined.position_at(self, offset: Int) -> Position? {
  claim (result is not none) == (0 <= offset <= @text.size)

  if not (0 <= offset <= @text.size) { return none }
  origin = @origins[@origins.partition_point(origin => origin.at <= offset) - 1]
  distance = min(offset - origin.at, origin.size)
  start = origin.start
  Position { line: start.line, column: start.column + distance, offset: start.offset + distance }
}

// The same, for a line and a byte column of `text`, which both count from 1. A line's last column
// is its line feed, or the end of the text.
pub fn Joined.position_of(self, line: Int, column: Int) -> Position? {
  if not (1 <= line <= @line_starts.size) { return none }

  start = @line_starts[line - 1]
  end = if line < @line_starts.size { @line_starts[line] - 1 } else { @text.size }
  if 1 <= column <= end - start + 1 { @position_at(start + column - 1) } else { none }
}
