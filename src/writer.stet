// Writes a text with breaks in its overlong lines. It only ever inserts bytes, and only in those.

import ./declarations { Ending, Format }
import ./finder { Finder }
import ./lexer { Context, Lexer }
import ./physical { Line, Position }
import ./planner { Break, Planner }
import ./reader { LogicalLine, Piece, Reader }

pub type Refusal =
  // No break can follow this position soon enough, as when a token is longer than a line.
  | too_long(Position)
  // The marks of a break near this position would be read as something else. That takes a format
  // whose marks can combine with its other syntax.
  | ambiguous(Position)

pub Refusal is Shown {
  fn text(self) -> Text {
    match self {
      :too_long(at) => "line {at.line} can't be broken to fit, from column {at.column} on"
      :ambiguous(at) => "a break near line {at.line}, column {at.column} would change the text"
    }
  }
}

// The marks that go before and after the line ending of a break.
data Seam { tail: Text = "", head: Text = "", must_fill: Bool = false }

type Writer {
  source: Str,
  lines: [Line],
  lexer: read Lexer,
  seams: List<Seam>,
  output: Text = "",

  // How much of the source is in the output.
  copied: Size = 0,
}

pub fn with_breaks(source: Str, format: Format) -> Text {
  lexer = Lexer(format)
  lines = physical.lines(source)
  var writer = Writer { source, lines, lexer, seams: seams_of(format) }
  for logical in Reader(source, lines, lexer) { writer.break_line(logical) }

  writer.copy_to(source.size)
  take writer.output
}

// Returns the seams in the order that `seam_index` gives.
fn seams_of(format: Format) -> List<Seam> {
  in_code = match format.continuation {
    :trailing(marks) => Seam { tail: marks.mark, head: " ".repeat(marks.indent) + marks.resume }
    :leading_space(:added) => Seam { head: " " }
    :leading_space(:kept) => Seam {}
    :column(column) => Seam { head: "{" ".repeat(column.number - 1)}{Char(column.mark)}" }
  }

  // With no mark after it, an indent would become part of a literal.
  drops_indent = format.continuation is :trailing(trailing) and trailing.resume.is_empty()
  in_place = if drops_indent { Seam { tail: in_code.tail } } else { in_code }
  in_literals = format.literals.map(literal => {
    :reopened(join) = literal.split
      else return Seam { ..in_place, must_fill: format.pads_literals() }

    Seam { tail: literal.close + join.text + in_code.tail, head: in_code.head + literal.open }
  })

  [in_code, in_place] + in_literals
}

table seam_index(context: Context) -> Size {
  :code           => 0
  :literal(index) => 2 + index
  else            => 1
}

fn Writer.break_line(edit self, logical: LogicalLine) {
  for aside in logical.asides {
    line = @lines[aside.line]
    if aside.from == line.start and line.size() > @lexer.format.limit {
      fail Refusal.too_long(physical.position(@lines, aside.line, line.start))
    }
  }

  overlong = logical.pieces.filter(piece => @lines[piece.line].size() > @lexer.format.limit)
  if overlong.is_empty() { return }

  var finder = Finder(@lexer, logical)
  for piece in overlong {
    plan = @plan(edit finder, piece)
    ending = @ending_for(piece.line)
    for place in plan[1..plan.size - 1] {
      @copy_to(piece.from + (place.at - piece.at))
      @output.add(@seams[place.seam].tail)
      @output.add(ending.bytes)
      @output.add(@seams[place.seam].head)
    }
  }
}

// The marks that the physical line has already count toward its first and last parts.
fn Writer.plan(self, edit finder: Finder, piece: Piece) -> List<Break> {
  line = @lines[piece.line]
  first = Break { at: piece.at, head: piece.from - line.start }
  last = Break { at: piece.end(), tail: line.end - piece.to, must_fill: piece.is_padded }

  var planner = Planner(@lexer.format.limit, first, fills_lines: @lexer.format.pads_literals())
  finder.enter(piece, @source[line.start..piece.from])
  while finder.next_between(first.at, last.at) is some(candidate) {
    invariant every earlier in planner.offered {
      earlier.at == first.at or earlier.at < finder.cursor.at
    }

    seam = seam_index(candidate.context)
    marks = @seams[seam]
    (tail, head) = (marks.tail.size, marks.head.size)
    place = Break { at: candidate.at, tail, head, seam, must_fill: marks.must_fill }
    planner.offer(place, candidate.cost)
  }

  planner.finish(last) else {
    stuck_at = piece.from + (planner.farthest() - piece.at)
    fail Refusal.too_long(physical.position(@lines, piece.line, stuck_at))
  }
}

// A break ends its line as the line itself ends. The last line has no ending, so it follows the one
// before it, if there is one.
fn Writer.ending_for(self, index: Size) -> Ending {
  if @lines.size == 1 { return @lexer.format.ending }

  line = @lines[min(index, @lines.size - 2)]
  if line.next - line.end == 2 { :cr_lf } else { :lf }
}

fn Writer.copy_to(edit self, offset: Size) {
  @output.add(@source[@copied..offset])
  @copied = offset
}
