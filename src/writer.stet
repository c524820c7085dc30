// Writes a text with breaks in its overlong lines. Apart from their remarks, it only inserts bytes.

import ./byte_order_mark
import ./declarations { Ending, Format }
import ./finder { Finder }
import ./lexer { Context, Lexer, blanks }
import ./logical { LogicalLine, Piece }
import ./output { Layout, Output, Seam, keeps_short_lines }
import ./physical { Line, Position, is_overlong }
import ./planner { Break, Cost }
import ./planners { Damage, Planners }
import ./reader { Reader }
import ./remarks { Remark }
import ./wrapper

pub type Refusal =
  // No break can follow this position soon enough, as when a token is longer than a line.
  | too_long(Position)
  // The marks of a break near this position would be read as something else. That takes a format
  // whose marks can combine with its other syntax. It's also for a CR with no LF, if the format
  // ends a line there.
  | ambiguous(Position)

pub Refusal is Shown {
  fn text(self) -> Text {
    match self {
      :too_long(at) => "line {at.line} can't be broken to fit, from column {at.column} on"
      :ambiguous(at) => "a break near line {at.line}, column {at.column} would change the text"
    }
  }
}

// `wrapped` has the indexes of the source's lines whose remarks were wrapped or moved.
pub data Folded { text: Text, wrapped: Set<Size> }

type Writer {
  lexer: read Lexer,

  // These aren't searched for until a line needs them.
  remarks: List<Remark>? = none,
  wrapped: Set<Size> = Set(),
}

pub fn with_breaks(source: Str, format: Format) -> Folded {
  claim if succeeds { physical.all_fit(result.text, format.limit) }
  claim if succeeds { keeps_short_lines(source, result.text, format.limit) }
  claim if fails {
    fails Refusal.too_long(at) and is_overlong(physical.lines(source), at.line, format.limit)
  }

  lexer = Lexer(format)
  lines = physical.lines(source)
  seams = seams_of(format)
  var writer = Writer { lexer }
  var output = Output(source, lines, format.limit)
  for logical in Reader(source, lines, lexer) { writer.break_lines(edit output, logical, seams) }

  writer.keep_lines(edit output, lines.size)
  Folded { text: output.finish(), wrapped: writer.wrapped }
}

// Returns the seams in the order that `seam_index` gives.
fn seams_of(format: Format) -> List<Seam> {
  in_code = match format.continuation {
    :trailing(marks) => Seam {
      tail: marks.mark,
      head: " ".repeat(marks.indent) + marks.resume,
      takes_indentation: true,
    }
    :leading_space(:added) => Seam { head: " " }
    :leading_space(:kept) => Seam {}
    :column(column) => Seam { head: "{" ".repeat(column.number - 1)}{Char(column.mark)}" }
  }

  // With no mark after it, an indent would become part of a literal.
  drops_indent = format.continuation is :trailing(trailing) and trailing.resume.is_empty()
  in_place = if drops_indent { Seam { tail: in_code.tail } } else { in_code }
  in_literals = format.literals.map(literal => {
    :reopened(join) = literal.split
      else return Seam { ..in_place, must_fill: format.pads_literals() }

    Seam {
      ..in_code,
      tail: literal.close + join.text + in_code.tail,
      head: in_code.head + literal.open,
    }
  })

  [in_code, in_place] + in_literals
}

// Returns the only seam of a directive's line, which repeats the line as far as its sentinel.
fn directive_seam(line: Str, lexer: Lexer) -> Seam {
  text = byte_order_mark.strip(line)
  (end, _) = lexer.sentinel_of(text) else panic("each line of a directive has one")
  match lexer.format.continuation {
    :trailing(marks) => Seam { tail: marks.mark, head: text[..end] + marks.resume }
    :column(column) => Seam { head: "{text[..end]}{Char(column.mark)}" }
    :leading_space(_) => panic("no sentinel is found in such a format")
  }
}

table seam_index(context: Context) -> Size {
  :code           => 0
  :literal(index) => 2 + index
  else            => 1
}

// Writes the lines before the one at `until`. Any of them that's overlong has no piece to break,
// since it's a comment or blank line between continued lines.
fn Writer.keep_lines(edit self, edit output: Output, until: Size) {
  require output.done <= until <= output.lines.size
  claim if succeeds { output.done == until }
  claim if fails {
    fails Refusal.too_long(at) and is_overlong(output.lines, at.line, output.limit)
  }

  for index in output.done..until {
    line = output.lines[index]
    if line.size() <= output.limit {
      output.keep_line()
    } else if not @wrap_line(edit output) {
      fail Refusal.too_long(physical.position(output.lines, index, line.start))
    }
  }
}

// Writes the next line wrapped, if it's a remark on its own that can be made to fit.
fn Writer.wrap_line(edit self, edit output: Output) -> Bool {
  proved require output.done < output.lines.size and output.lines[output.done].size() > output.limit
  claim output.done == old output.done + (if result { 1 } else { 0 })

  (index, line) = (output.done, output.lines[output.done])
  if not remarks.may_be_alone(line.text(output.source), @lexer) { return false }

  remark = @remark_on(output, index) else return false
  if not remark.site.is_alone() { return false }

  rows = wrapper.wrap(output.source, line, remark, @lexer, output.limit) else return false
  output.break_line(Layout { below: rows }, [], "", @ending_for(output.lines, index))
  @wrapped.add(index)
  true
}

fn Writer.remark_on(edit self, output: Output, index: Size) -> Remark? {
  if @remarks is none { @remarks = remarks.find(output.source, output.lines, @lexer) }

  found = try @remarks
  remark = try found.get(found.partition_point(each => each.line < index))
  if remark.line == index { remark } else { none }
}

// Writes as far as the last overlong physical line of a logical one.
fn Writer.break_lines(edit self, edit output: Output, logical: LogicalLine, usual: [Seam]) {
  claim if fails {
    fails Refusal.too_long(at) and is_overlong(output.lines, at.line, output.limit)
  }

  overlong = logical.pieces.filter(piece => output.lines[piece.line].size() > output.limit)
  if overlong.is_empty() { return }

  indentation = logical.indentation.text()
  var finder = Finder(@lexer, logical)
  for piece in overlong {
    @keep_lines(edit output, piece.line)
    if @wrap_line(edit output) { continue }

    line = output.lines[piece.line]
    var own = List<Seam>()
    if logical.is_directive() { own.push(directive_seam(line.text(output.source), @lexer)) }

    seams = if own.is_empty() { usual } else { own[..] }

    planners = @offer_breaks(edit finder, output, line.start, piece, seams, indentation)
    has_comment = piece.comment is not none or @lexer.is_line_comment(finder.cursor.context)
    layout = @lay_out(output, logical, piece, has_comment, planners, seams) else {
      stuck_at = max(planners.farthest(), piece.from)
      fail Refusal.too_long(physical.position(output.lines, piece.line, stuck_at))
    }

    output.break_line(layout, seams, indentation, @ending_for(output.lines, piece.line))
  }
}

// Lays out the next line, whose breaks `planners` have. A remark stays if breaks in the code will
// do, unless the code would come to less damage without it.
fn Writer.lay_out(
  edit self,
  output: Output,
  logical: LogicalLine,
  piece: Piece,
  has_comment: Bool,
  planners: Planners,
  seams: [Seam],
) -> Layout? {
  proved require planners.are_for(seams, output.limit)
  claim if result is some(layout) { layout.fits(seams, output.limit) }

  last = Break { at: output.lines[piece.line].end, must_fill: piece.padding is not none }
  kept = planners.finish(last)
  if has_comment
      and kept?.damage != Damage {}
      and @move_remark(output, logical, planners, seams, kept?.damage) is some(layout) {
    return layout
  }

  Layout { plan: (try kept).plan }
}

// Lays out the next line with its remark above or below it, if that does less damage than
// `if_kept`.
fn Writer.move_remark(
  edit self,
  output: Output,
  logical: LogicalLine,
  planners: Planners,
  seams: [Seam],
  if_kept: Damage?,
) -> Layout? {
  proved require planners.are_for(seams, output.limit)
  claim if result is some(layout) { layout.fits(seams, output.limit) }

  (index, line) = (output.done, output.lines[output.done])
  remark = try @remark_on(output, index)
  rows = try wrapper.wrap(output.source, line, remark, @lexer, output.limit)

  // A break in the blanks before the remark would only add to the cost, so none is chosen.
  site = remark.site
  last = Break { at: site.code_end }
  choice = if site.may_stand_above and site.margin > line.start {
    // The remark takes the byte order mark with it, which gives the code more room.
    piece = Piece { ..logical.pieces[0], from: site.margin, at: site.margin - line.start }
    var finder = Finder(@lexer, logical)
    indentation = logical.indentation.text()
    roomier = @offer_breaks(edit finder, output, site.margin, piece, seams, indentation)
    try roomier.finish(last)
  } else {
    try planners.finish(last)
  }

  if if_kept is some(damage) and damage <= choice.damage { return none }

  @wrapped.add(index)
  plan = choice.plan
  if site.may_stand_above { Layout { above: rows, plan } } else { Layout { plan, below: rows } }
}

// The plan is in offsets of the source, so the marks that the line has already count as its text.
// The line begins at `start`.
fn Writer.offer_breaks(
  self,
  edit finder: Finder,
  output: Output,
  start: Size,
  piece: Piece,
  seams: [Seam],
  indentation: Str,
) -> Planners {
  require start <= piece.from - piece.opening
  claim result.are_for(seams, output.limit)

  (source, limit) = (output.source, output.limit)
  finder.enter(piece, source[start..piece.from])
  var planners = Planners(limit, start, not indentation.is_empty(), @lexer.format.pads_literals())

  // A line that has its statement's indentation already may need a break just after that, so that
  // its first token can go without.
  margin = source[start..piece.from - piece.opening]
  has_blank_margin = @lexer.format.continuation is :trailing(trailing)
    and not trailing.splits_tokens
    and margin.size > trailing.indent
    and margin.is_blank()
  if has_blank_margin and piece.opening > 0 and not finder.is_unbroken {
    offer_last_resort(edit planners, output, piece.from - piece.opening, seams, indentation)
  }

  from = if has_blank_margin and piece.opening == 0 and piece.at > 0 {
    piece.at - 1
  } else {
    piece.at
  }

  var blanks_end: Size = 0
  while finder.next_between(from, piece.end()) is some(candidate) {
    decreases piece.end() - finder.cursor.at
    invariant planners.are_before(piece.to + 1)
    invariant planners.are_before(piece.source_offset(max(from + 1, finder.cursor.at)))

    (at, seam) = (piece.source_offset(candidate.at), seam_index(candidate.context))
    blanks_end = max(blanks_end, at)
    if not indentation.is_empty() { blanks_end = source[..piece.to].skip(blanks_end, blanks) }
    offer(edit planners, at, blanks_end - at, candidate.cost, seams, seam, indentation, limit)
  }

  if piece.closing > 0
      and not finder.is_unbroken
      and @lexer.format.continuation is :trailing(trailing)
      and not trailing.splits_tokens {
    offer_last_resort(edit planners, output, piece.to + piece.closing, seams, indentation)
  }

  planners
}

// Offers a break among the quotes and joining text of a literal that's split already. It leaves a
// line with none of the literal, so it's only to avoid a refusal.
fn offer_last_resort(
  edit planners: Planners,
  output: Output,
  at: Size,
  seams: [Seam],
  indentation: Str,
) {
  proved require planners.are_before(at)

  run = output.source.skip(at, blanks) - at
  offer(edit planners, at, run, Cost { last_resorts: 1 }, seams, 0, indentation, output.limit)
}

// Offers a break that has a `run` of this many blanks after it.
inline fn offer(
  edit planners: Planners,
  at: Size,
  run: Size,
  cost: Cost,
  seams: [Seam],
  seam: Size,
  indentation: Str,
  limit: Size,
) {
  proved require planners.are_before(at)

  marks = seams[seam]
  (tail, head) = (marks.tail.size, marks.head.size)
  indented_head = if marks.takes_indentation { indentation.size + head } else { head }

  // After only the format's indent, as many blanks as the statement's indentation could pass for
  // it, and rejoining would take them out. So such a line has room for fewer, or is indented.
  could_pass = run >= indentation.size and indentation.starts_with(" ") and marks.head.is_blank()
  flush_head = if could_pass { (limit - indentation.size).clamp(head, indented_head) } else { head }
  place = Break { at, tail, head: flush_head, seam, must_fill: marks.must_fill }
  planners.offer(place, indented_head, cost)
}

// A break ends its line as the line itself ends. The last line has no ending, so it follows the one
// before it, if there is one.
fn Writer.ending_for(self, lines: [Line], index: Size) -> Ending {
  if lines.size == 1 { return @lexer.format.ending }

  line = lines[min(index, lines.size - 2)]
  if line.next - line.end == 2 { :cr_lf } else { :lf }
}
