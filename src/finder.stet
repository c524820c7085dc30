// Finds the places where a logical line may be broken, and says what each would cost a reader.

import ./byte_order_mark
import ./declarations { Format }
import ./lexer {
  Context, Cursor, Kind, Lexer, blanks, blanks_and_form_feeds, is_gap, is_lesser_gap, is_spacing,
}
import ./logical { LogicalLine, Piece }
import ./planner { Cost }
import ./reopened { Extent }

pub data Candidate { at: Size, context: Context, cost: Cost }

// Walks a logical line once, from left to right.
pub type Finder {
  lexer: read Lexer,
  pub readonly text: Str,
  pub readonly is_unbroken: Bool,
  is_directive: Bool,
  reach: Reach,
  extents: List<Extent>,
  pub readonly cursor: Cursor,
  depth: Size = 0,

  // The starts of a literal's last few units, which a closing quote at the cursor could run into.
  recent: Deque<Cursor> = Deque(),

  // The kind of the last unit that wasn't a blank.
  last_solid: Kind = :other,

  // The last offset at which the logical line may be broken.
  latest: Size,

  // Where the current physical line's piece begins, and the first offset at which it may be broken.
  piece_start: Size = 0,
  earliest: Size = 0,

  // Where it may yet be broken, with the nearest last, if a break has to fall before a blank.
  leading_blanks: List<Size> = [],
}

// The offsets at which a break may fall, including both of these.
data Reach { first: Size, last: Size }

pub fn Finder.new(lexer: Lexer, logical: LogicalLine) -> Finder {
  (cursor, is_directive) = (logical.start(), logical.is_directive())
  reach = reach_of(lexer, logical)
  extents = reopened.extents(lexer, logical)
  is_unbroken =
    logical.is_unbroken or (logical.context == :code and lexer.is_unbroken(logical.text))
  latest = latest_break(lexer.format, logical)
  Finder { lexer, text: logical.text, is_unbroken, is_directive, reach, extents, cursor, latest }
}

// A mark that only some readers see has to stay with its blanks and its line ending.
fn latest_break(format: Format, logical: LogicalLine) -> Size {
  text = logical.text
  :trailing(trailing) = format.continuation else return text.size
  code = text.trim_end_chars(trailing.disputed_blanks)
  if code.size == text.size { return text.size }

  // If the mark is above its blanks, rejoining leaves their last break in, so none may be added.
  if logical.follows_mark and code.is_empty() { return 0 }

  start = logical.last_piece().at
  start + (trailing.possible_mark(text[start..]) else return text.size)
}

// A break has to have code on both sides of it. In Python's indentation it would change the block,
// and Fortran and mail forbid a line that has only a mark, blanks or a comment.
fn reach_of(lexer: Lexer, logical: LogicalLine) -> Reach {
  text = logical.text
  if lexer.format.allows_blank_lines() and not logical.is_directive() {
    return Reach { first: 0, last: text.size }
  }

  var cursor = logical.start(), reach = Reach { first: text.size, last: 0 }
  while cursor.at < text.size {
    next = lexer.step(text, cursor)
    if not is_spacing(cursor.context, next) and not blanks_and_form_feeds.has(text[cursor.at]) {
      reach = Reach { first: min(reach.first, next.at), last: cursor.at }
    }

    cursor = next
  }

  reach
}

// Moves on to a physical line, which has `margin` before its piece.
pub fn Finder.enter(edit self, piece: Piece, margin: Str) {
  @piece_start = piece.at

  // A mark that's alone on a line could be the one that resumes, so Fortran forbids it.
  could_be_alone = @lexer.format.continuation is :trailing(trailing)
    and trailing.resume == trailing.mark
    and (margin.is_blank() or (@is_directive and not margin.ends_with(trailing.resume)))

  // Nor may the first line be empty, even to a reader that drops its byte order mark.
  empty_until = if could_be_alone { @text[..piece.end()].skip(piece.at, blanks) } else { 0 }
  @earliest = max(empty_until, byte_order_mark.size_in(@text)) + 1
  if @lexer.format.continuation is :leading_space(:kept) {
    @leading_blanks = @blanks_to_lead(piece)
  }
}

// Chooses one place in each run of blanks, since two breaks would leave a blank line between them.
// It's the run's start, unless some blanks have to stay behind for the rest of the line to fit.
fn Finder.blanks_to_lead(self, piece: Piece) -> List<Size> {
  var places = List<Size>(), end = piece.end()
  for run in reverse @inner_runs_of_blanks(piece) {
    end = (end - @lexer.format.limit).clamp(run.first, run.last)
    places.push(end)
  }

  places
}

fn Finder.inner_runs_of_blanks(self, piece: Piece) -> List<Reach> {
  text = @text[..piece.end()]
  (start, end) =
    (text.skip(piece.at, blanks), piece.at + text[piece.at..].trim_end_chars(blanks).size)

  var runs = List<Reach>(), cursor = @cursor
  while cursor.at < end {
    at = cursor.at
    may_break = start < at and text[at - 1] != '\r' and @lexer.honors_marks(cursor.context)
    cursor = @lexer.step(@text, cursor)
    if not may_break or cursor.previous != :blank { continue }

    if edit runs.last() is some(run) and run.last + 1 == at {
      run.last = at
    } else {
      runs.push(Reach { first: at, last: at })
    }
  }

  runs
}

// Returns the next candidate that's in from..to.
pub fn Finder.next_in(edit self, from: Size, to: Size) -> Candidate? {
  require to <= @text.size
  claim if result is some(found) {
    from <= found.at < to and old @cursor.at <= found.at < @cursor.at
  }

  while @cursor.at < to {
    decreases to - @cursor.at

    here = @cursor
    next = @lexer.step(@text, here)
    cost = if here.at >= from { @cost_between(here, next) } else { none }
    if @leading_blanks.last() == here.at { _ = @leading_blanks.pop() }
    @pass(next)
    if cost is some(price) {
      return Candidate { at: here.at, context: here.context, cost: price }
    }
  }

  none
}

fn Finder.pass(edit self, next: Cursor) {
  if @cursor.context == :code {
    if next.previous == :open_bracket { @depth += 1 }

    // A bracket may have been opened on an earlier logical line.
    if next.previous == :close_bracket and @depth > 0 { @depth -= 1 }
  }

  if next.previous != :blank { @last_solid = next.previous }
  if is_reopened(@lexer.format, next.context) {
    if @cursor.context is not :literal(_) { @recent.clear() }
    @recent.push_back(@cursor)
    if @recent.size > @lexer.longest_delimiter { _ = @recent.pop_front() }
  }

  @cursor = next
}

// Returns the cost of a break at `here`, or none if there can't be one. `next` is one unit later.
fn Finder.cost_between(self, here: Cursor, next: Cursor) -> Cost? {
  format = @lexer.format
  if @is_unbroken or not (@earliest <= here.at <= @latest) { return none }
  if not @marks_can_go(here.at) or not @context_allows(here) { return none }

  // A carriage return just before the break would be read as part of the line ending.
  if @text[here.at - 1] == '\r' and format.continuation is not :trailing(_) { return none }

  style = style_at(@depth)
  if here.context != :code {
    if @is_directive { return none }

    // Keeping a literal's words whole is worth up to half as many splits again.
    is_between_words = if is_reopened(format, here.context) {
      here.previous == :blank and next.previous != :blank
    } else {
      is_best_side_of_blanks(format, here.previous, next.previous)
    }

    return Cost { split_literals: if is_between_words { 2 } else { 3 }, style }
  }

  if not (@reach.first <= here.at <= @reach.last) { return none }
  if is_gap(here.previous, next.previous) {
    return Cost { style: style + @awkwardness(here.previous, next.previous) }
  }

  if is_lesser_gap(here.previous, next.previous) {
    // After a literal it's half a split, or it would be taken just to move a split between words.
    split_literals = if here.previous == :close_quote { 1 } else { 0 }
    return Cost { split_literals, lesser_gaps: 1, style }
  }

  if format.splits_tokens() and not @is_directive { Cost { split_tokens: 1, style } } else { none }
}

// Every break costs something, so that there are no needless lines. The square makes an extra line
// cheaper than a deeper break, near the surface where a reader would notice.
fn style_at(depth: Size) -> i128 { 4 + 8 * i128(depth) * i128(depth) }

fn is_reopened(format: Format, context: Context) -> Bool {
  context is :literal(index) and format.literals[index].split is :reopened(_)
}

fn Finder.context_allows(self, here: Cursor) -> Bool {
  if here.context == :code {
    return not @would_merge(here.at)
      and (@lexer.format.splits_tokens() or not @lexer.blank_opens_comment(@text, here))
  }

  if is_reopened(@lexer.format, here.context) { return @can_reopen(here.at) }
  @lexer.honors_marks(here.context)
}

// Whether a break here would make two literals look like one that was split. One at the start of a
// piece wouldn't, since there's a break there already.
fn Finder.would_merge(self, at: Size) -> Bool {
  index = @extents.partition_point(extent => extent.start < at)
  index > 0
    and at != @piece_start
    and @extents.get(index) is some(right)
    and right.start == at
    and reopened.is_join(@lexer, @text, @extents[index - 1], right, at)
}

// Both parts have to have content, and the first has to end where its closing quote is put.
fn Finder.can_reopen(self, at: Size) -> Bool {
  extent = @extents.get(@extents.partition_point(each => each.close <= at)) else return false
  close = @lexer.format.literals[extent.literal].close
  extent.content < at and reopened.stay_whole(@lexer, @text, @recent[0], at, close)
}

fn Finder.marks_can_go(self, at: Size) -> Bool {
  match @lexer.format.continuation {
    :trailing(_) | :leading_space(:added) => true
    :leading_space(:kept) => @leading_blanks.last() == at

    // The columns up to the mark's are a field of their own, such as Fortran's label.
    :column(column) => at >= column.number
  }
}

// Ranks the gaps at one depth, from 0 for the best, which is after a comma.
fn Finder.awkwardness(self, before: Kind, after: Kind) -> Int {
  if before == :blank or after == :blank {
    if not is_best_side_of_blanks(@lexer.format, before, after) { return 3 }
    return if @last_solid == :separator { 0 } else { 1 }
  }

  match (before, after) {
    (_, :separator) => 12
    (_, :close_bracket) => 3
    (:separator, _) => 0
    else => 2
  }
}

// Blanks stay on the first line only if that sets a mark off from the text. Otherwise they'd double
// the mark's own blank, or be left at the end of the line, where an editor may strip them.
fn is_best_side_of_blanks(format: Format, before: Kind, after: Kind) -> Bool {
  if format.continuation is :trailing(trailing) and not trailing.mark[0].is_space() {
    before == :blank and after != :blank
  } else {
    before != :blank and after == :blank
  }
}
