// Deals with the literals that are split by closing and reopening them.

import ./declarations { Join }
import ./lexer { Context, Cursor, Lexer, is_gap, is_spacing }
import ./logical { LogicalLine, Piece }

// Where a literal is in a logical line. Its opener is start..content and its closer is close..end,
// and either is empty if it's on another logical line.
pub data Extent {
  literal: Size,
  start: Size,
  content: Size,
  close: Size,
  end: Size,

  // What `start` is inside.
  context: Context,
}

// The nearest code on one side of a literal. It's unseen if it may be on another logical line,
// beyond a literal or a comment that spans lines.
type Neighbor = nothing | unseen | byte(u8)

// Returns the literals of a line that may be split, which are also those that may be merged.
pub fn extents(lexer: Lexer, logical: LogicalLine) -> List<Extent> {
  var found = List<Extent>()
  if not lexer.format.literals.any(literal => literal.split is :reopened(_)) { return found }

  text = logical.text
  var cursor = Cursor { context: logical.context }
  var before: Neighbor = if logical.context == :code { :nothing } else { :unseen }
  while cursor.at < text.size {
    decreases text.size - cursor.at

    (start, context) = (cursor.at, cursor.context)
    if literal_of(cursor.context) is none { cursor = lexer.step(text, cursor) }
    literal = literal_of(cursor.context) else {
      if not is_spacing(context, cursor) { before = :byte(text[cursor.at - 1]) }
      continue
    }

    content = cursor.at
    var close = content
    while cursor.at < text.size and cursor.context != :code {
      cursor = lexer.step(text, cursor)
      if cursor.context != :code { close = cursor.at }
    }

    extent = Extent { literal, start, content, close, end: cursor.at, context }
    if may_split(lexer, logical, extent, before) { found.push(extent) }
    before = :byte(text[cursor.at - 1])
  }

  found
}

fn literal_of(context: Context) -> Size? {
  if context is :literal(index) | :interpolation(index, _) | :enclosed(index, _) {
    index
  } else {
    none
  }
}

fn may_split(lexer: Lexer, logical: LogicalLine, extent: Extent, before: Neighbor) -> Bool {
  literal = lexer.format.literals[extent.literal]
  :reopened(join) = literal.split else return false

  // A quote that's never closed may be only an apostrophe.
  is_closed = extent.close < extent.end
  if not is_closed and logical.next_context == :code { return false }

  not may_be_among(before, join.not_after)
    and not may_be_among(neighbor_after(lexer, logical, extent), join.not_before)
}

fn neighbor_after(lexer: Lexer, logical: LogicalLine, extent: Extent) -> Neighbor {
  var cursor = Cursor { at: extent.end }
  while cursor.at < logical.text.size {
    next = lexer.step(logical.text, cursor)
    if not is_spacing(cursor.context, next) { return :byte(logical.text[cursor.at]) }
    cursor = next
  }

  if logical.next_context == :code { :nothing } else { :unseen }
}

fn may_be_among(neighbor: Neighbor, chars: Str) -> Bool {
  match neighbor {
    :nothing => false
    :unseen => not chars.is_empty()
    :byte(byte) => chars.bytes.has(byte)
  }
}

// Whether the text from the end of `left` up to `at` is just what joins it to `right`.
pub fn is_join(lexer: Lexer, text: Str, left: Extent, right: Extent, at: Size) -> Bool {
  left.literal == right.literal
    and lexer.format.literals[left.literal].split is :reopened(join)
    and text.slice(left.end, at) == join.text[..]
}

// Whether the units from `start` to `end` still end there if `following` comes right after them.
// They don't if `1` follows `\x4`, or `>` follows `]]` in a literal that `]]>` closes.
pub fn stay_whole(lexer: Lexer, text: [u8], start: Cursor, end: Size, following: [u8]) -> Bool {
  units = text[start.at..end]
  lexer.step_to(concat([units, following]), Cursor { ..start, at: 0 }, units.size).at == units.size
}

// Makes one literal of each two that are closed and reopened around a break, exactly as the format
// declares. Any others stay apart, which means the same.
pub fn merge(lexer: Lexer, edit logical: LogicalLine) {
  if logical.pieces.size == 1 { return }

  literals = extents(lexer, logical)
  var removed = List<(Size, Size)>(), ahead = List<u8>()

  // This goes backward, so that `ahead` is how `right` begins with later literals merged in.
  for i in reverse 1..literals.size {
    (left, right) = (literals[i - 1], literals[i])
    (first, last) = (piece_at(logical, left.close), piece_at(logical, right.start))
    if not splits_literal(lexer, logical.text, logical.pieces[first..=last], left, right) {
      continue
    }

    text = logical.text.bytes
    is_merged = removed.last() is some((from, _)) and from == right.close
    beyond = if is_merged { ahead[..] } else { text[right.close..right.end] }
    ahead = concat([text[right.content..right.close], beyond])
    ahead.truncate(lexer.longest_delimiter)
    start = Cursor { at: left.start, context: left.context }
    if not stay_whole(lexer, text, start, left.close, ahead) { continue }

    joining = lexer.step(text, Cursor { at: left.end, previous: :close_quote }).previous
    edit closed = logical.pieces[first]
    if left.end < closed.end() and is_gap(:close_quote, joining) {
      closed.closing = left.end - left.close
    }

    closed.to -= closed.end() - left.close
    for edit piece in logical.pieces[first + 1..=last] {
      piece.opening = min(piece.end(), right.content) - piece.at
      piece.from += piece.opening
      piece.at = right.content
    }

    removed.push((left.close, right.content))
  }

  remove_all(edit logical, removed.reversed())
}

fn piece_at(logical: LogicalLine, at: Size) -> Size {
  logical.pieces.partition_point(piece => piece.at <= at) - 1
}

// Whether the breaks between these pieces split one literal into `left` and `right`. The pieces in
// the middle may have only the joining text, or nothing.
fn splits_literal(lexer: Lexer, text: Str, pieces: [Piece], left: Extent, right: Extent) -> Bool {
  [first, .., last] = pieces else return false
  earlier = pieces[..pieces.size - 1]
  join_end = earlier[earlier.size - 1].end()
  last.at == right.start
    and right.content <= last.end()
    and left.content < left.close
    and left.end <= first.end()
    and is_join(lexer, text, left, right, join_end)
    and earlier.sum(piece => piece.to - piece.from) == join_end - first.at
    and not pieces[1..].any(piece => piece.keeps_break)
}

// Takes out ranges of the text, which are in order and lie between its pieces.
fn remove_all(edit logical: LogicalLine, ranges: [(Size, Size)]) {
  var text = "", kept_from: Size = 0, next = 0
  for edit piece in logical.pieces {
    if ranges.get(next) is some((from, to)) and to <= piece.at {
      text.add(logical.text[kept_from..from])
      kept_from = to
      next += 1
    }

    piece.at -= kept_from - text.size
  }

  text.add(logical.text[kept_from..])
  logical.text = text
}
