// Writes a text with breaks in its overlong lines. Apart from their remarks, it only inserts bytes.

import ./declarations { Ending, Format }
import ./finder { Finder }
import ./lexer { Lexer, blanks }
import ./logical { LogicalLine, Piece }
import ./output { Layout, Output, keeps_short_lines }
import ./physical { Line, Position, is_overlong }
import ./planner { Break, Cost }
import ./planners { Damage, Planners }
import ./reader { Reader }
import ./remarks { Remark }
import ./seams { Seam, Seams, code_index, index_for }
import ./wrapper

pub type Refusal =
  // No break can follow this position soon enough, as when a token is longer than a line.
  | too_long(Position)
  // The marks of a break near this position would be read as something else. That takes a format
  // whose marks can combine with its other syntax. It's also for a CR with no LF, if the format
  // ends a line there.
  | ambiguous(Position)

pub Refusal is Shown {
  fn text(self) -> Text {
    match self {
      :too_long(at) => "line {at.line} can't be broken to fit, from column {at.column} on"
      :ambiguous(at) => "a break near line {at.line}, column {at.column} would change the text"
    }
  }
}

// `wrapped` has the indexes of the source's lines whose remarks were wrapped or moved.
pub data Folded { text: Text, wrapped: Set<Size> }

type Writer {
  lexer: read Lexer,

  // These aren't searched for until a line needs them.
  remarks: List<Remark>? = none,
  wrapped: Set<Size> = Set(),
}

pub fn with_breaks(source: Str, format: Format) -> Folded {
  claim if succeeds { physical.all_fit(result.text, format.limit) }
  claim if succeeds { keeps_short_lines(source, result.text, format.limit) }
  claim if fails {
    fails Refusal.too_long(at) and is_overlong(physical.lines(source), at.line, format.limit)
  }

  lexer = Lexer(format)
  lines = physical.lines(source)
  usual = seams.of_format(format)
  var writer = Writer { lexer }
  var output = Output(source, lines, format.limit)
  for logical in Reader(source, lines, lexer) { writer.break_lines(edit output, logical, usual) }

  writer.keep_lines(edit output, lines.size)
  Folded { text: output.finish(), wrapped: writer.wrapped }
}

// Writes the lines before the one at `until`. Any of them that's overlong has no piece to break,
// since it's a comment or blank line between continued lines.
fn Writer.keep_lines(edit self, edit output: Output, until: Size) {
  require output.done <= until <= output.lines.size
  claim if succeeds { output.done == until }
  claim if fails {
    fails Refusal.too_long(at) and is_overlong(output.lines, at.line, output.limit)
  }

  for index in output.done..until {
    line = output.lines[index]
    if line.size() <= output.limit {
      output.keep_line()
    } else if not @wrap_line(edit output) {
      fail Refusal.too_long(physical.position(output.lines, index, line.start))
    }
  }
}

// Writes the next line wrapped, if it's a remark on its own that can be made to fit.
fn Writer.wrap_line(edit self, edit output: Output) -> Bool {
  proved require output.done < output.lines.size and output.lines[output.done].size() > output.limit
  claim output.done == old output.done + (if result { 1 } else { 0 })

  (index, line) = (output.done, output.lines[output.done])
  if not remarks.may_be_alone(line.text(output.source), @lexer) { return false }

  remark = @remark_on(output, index) else return false
  if not remark.site.is_alone() { return false }

  rows = wrapper.wrap(output.source, line, remark, @lexer, output.limit) else return false
  output.break_line(
    Layout { below: rows },
    Seams { all: [], indentation: "" },
    @ending_for(output.lines, index),
  )
  @wrapped.add(index)
  true
}

fn Writer.remark_on(edit self, output: Output, index: Size) -> Remark? {
  if @remarks is none { @remarks = remarks.find(output.source, output.lines, @lexer) }

  found = try @remarks
  remark = try found.get(found.partition_point(each => each.line < index))
  if remark.line == index { remark } else { none }
}

// Writes as far as the last overlong physical line of a logical one.
fn Writer.break_lines(edit self, edit output: Output, logical: LogicalLine, usual: [Seam]) {
  claim if fails {
    fails Refusal.too_long(at) and is_overlong(output.lines, at.line, output.limit)
  }

  overlong = logical.pieces.filter(piece => output.lines[piece.line].size() > output.limit)
  if overlong.is_empty() { return }

  var finder = Finder(@lexer, logical)
  for piece in overlong {
    @keep_lines(edit output, piece.line)
    if @wrap_line(edit output) { continue }

    line = output.lines[piece.line]
    var own = List<Seam>()
    if logical.is_directive() {
      own.push(seams.of_directive(line.text(output.source), @lexer))
    }

    all = if own.is_empty() { usual } else { own[..] }
    line_seams = Seams { all, indentation: logical.indentation.text() }
    planners = @offer_breaks(edit finder, output, line.start, piece, line_seams)
    has_comment = piece.comment is not none or @lexer.is_line_comment(finder.cursor.context)
    layout = @lay_out(output, logical, piece, has_comment, planners, line_seams) else {
      stuck_at = max(planners.farthest(), piece.from)
      fail Refusal.too_long(physical.position(output.lines, piece.line, stuck_at))
    }

    output.break_line(layout, line_seams, @ending_for(output.lines, piece.line))
  }
}

// Lays out the next line, whose breaks `planners` have. A remark stays if breaks in the code will
// do, unless the code would come to less damage without it.
fn Writer.lay_out(
  edit self,
  output: Output,
  logical: LogicalLine,
  piece: Piece,
  has_comment: Bool,
  planners: Planners,
  seams: Seams,
) -> Layout? {
  proved require planners.are_for(seams, output.limit)
  claim if result is some(layout) { layout.fits(seams, output.limit) }

  last = Break { at: output.lines[piece.line].end, must_fill: piece.padding is not none }
  kept = planners.finish(last)
  if has_comment
      and kept?.damage != Damage {}
      and @move_remark(output, logical, planners, seams, kept?.damage) is some(layout) {
    return layout
  }

  Layout { plan: (try kept).plan }
}

// Lays out the next line with its remark above or below it, if that does less damage than
// `if_kept`.
fn Writer.move_remark(
  edit self,
  output: Output,
  logical: LogicalLine,
  planners: Planners,
  seams: Seams,
  if_kept: Damage?,
) -> Layout? {
  proved require planners.are_for(seams, output.limit)
  claim if result is some(layout) { layout.fits(seams, output.limit) }

  (index, line) = (output.done, output.lines[output.done])
  remark = try @remark_on(output, index)
  rows = try wrapper.wrap(output.source, line, remark, @lexer, output.limit)

  // A break in the blanks before the remark would only add to the cost, so none is chosen.
  site = remark.site
  last = Break { at: site.code_end }
  choice = if site.may_stand_above and site.margin > line.start {
    // The remark takes the byte order mark with it, which gives the code more room.
    piece = Piece { ..logical.pieces[0], from: site.margin, at: site.margin - line.start }
    var finder = Finder(@lexer, logical)
    roomier = @offer_breaks(edit finder, output, site.margin, piece, seams)
    try roomier.finish(last)
  } else {
    try planners.finish(last)
  }

  if if_kept is some(damage) and damage <= choice.damage { return none }

  @wrapped.add(index)
  plan = choice.plan
  if site.may_stand_above { Layout { above: rows, plan } } else { Layout { plan, below: rows } }
}

// The plan is in offsets of the source, so the marks that the line has already count as its text.
// The line begins at `start`.
fn Writer.offer_breaks(
  self,
  edit finder: Finder,
  output: Output,
  start: Size,
  piece: Piece,
  seams: Seams,
) -> Planners {
  require start <= piece.from - piece.opening
  claim result.are_for(seams, output.limit)

  (source, format) = (output.source, @lexer.format)
  finder.enter(piece, source[start..piece.from])
  var planners = Planners(seams, output.limit, start, format.pads_literals())

  // A line that has its statement's indentation already may need a break just after that, so that
  // its first token can go without.
  opening_at = piece.from - piece.opening
  margin = source[start..opening_at]
  may_break_first =
    format.spacing_mark() is some(mark) and margin.size > mark.indent and margin.is_blank()

  // The finder doesn't see the quotes and joining text that a merge took from around the piece.
  has_last_resorts = format.spacing_mark() is not none and not finder.is_unbroken
  if has_last_resorts and may_break_first and piece.opening > 0 {
    offer_last_resort(edit planners, seams, source, opening_at)
  }

  first = if may_break_first and piece.opening == 0 { piece.at } else { piece.at + 1 }
  offer_candidates(edit planners, seams, edit finder, source, piece, first)
  if has_last_resorts and piece.closing > 0 {
    offer_last_resort(edit planners, seams, source, piece.to + piece.closing)
  }

  planners
}

// Offers each break that the finder has in a piece, from the offset `first` of its logical line on.
inline fn offer_candidates(
  edit planners: Planners,
  seams: Seams,
  edit finder: Finder,
  source: Str,
  piece: Piece,
  first: Size,
) {
  proved require planners.are_before(piece.source_offset(first))
    and planners.are_before(piece.to + 1)
  claim planners.are_before(piece.to + 1)
  claim every limit: Size {
    if (old planners).are_for(seams, limit) { planners.are_for(seams, limit) }
  }

  // Each run of blanks is passed over once, however many candidates it has.
  var blanks_end: Size = 0
  while finder.next_in(first, piece.end()) is some(candidate) {
    decreases piece.end() - finder.cursor.at
    invariant planners.are_before(piece.to + 1)
    invariant planners.are_before(piece.source_offset(max(first, finder.cursor.at)))

    at = piece.source_offset(candidate.at)
    blanks_end = max(blanks_end, at)
    if not seams.indentation.is_empty() { blanks_end = source[..piece.to].skip(blanks_end, blanks) }
    planners.offer(seams, at, index_for(candidate.context), blanks_end - at, candidate.cost)
  }
}

// Offers a break among the quotes and joining text of a literal that's split already. It leaves a
// line with none of the literal, so it's only to avoid a refusal.
fn offer_last_resort(edit planners: Planners, seams: Seams, source: Str, at: Size) {
  proved require planners.are_before(at)
  claim planners.are_before(at + 1)
  claim every limit: Size {
    if (old planners).are_for(seams, limit) { planners.are_for(seams, limit) }
  }

  planners.offer(seams, at, code_index, source.skip(at, blanks) - at, Cost { last_resorts: 1 })
}

// A break ends its line as the line itself ends. The last line has no ending, so it follows the one
// before it, if there is one.
fn Writer.ending_for(self, lines: [Line], index: Size) -> Ending {
  if lines.size == 1 { return @lexer.format.ending }

  line = lines[min(index, lines.size - 2)]
  if line.next - line.end == 2 { :cr_lf } else { :lf }
}
