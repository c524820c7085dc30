// A logical line, and the pieces of physical lines that it's made of.

import ./lexer { Context, Cursor }

// What one physical line gives to a logical line: the bytes from..to of the source, which are at
// `at` in the logical line. The rest of the physical line is marks.
pub data Piece {
  line: Size,
  from: Size,
  to: Size,
  at: Size,

  // If it's read as running to the limit, how many spaces it lacks.
  padding: Size? = none,

  // Where a comment begins in the source, if the line is continued past one.
  comment: Size? = none,

  // Whether rejoining leaves the break before it as written, with its marks and any other lines.
  keeps_break: Bool = false,

  // If it's part of a merged literal, how many bytes the merge took from before `from`, and the
  // size of the closing quote at `to` if a gap comes between that and the joining text.
  opening: Size = 0,
  closing: Size = 0,
} where from <= to

// Where the piece ends in the logical line.
pub fn Piece.end(self) -> Size { @at + (@to - @from) }

// Returns where an offset of the logical line is in the source, if it's on this piece's line.
pub fn Piece.source_offset(self, at: Int) -> Int { @from + (at - @at) }

// The rest of a physical line, from this offset of the source on.
pub data Aside { line: Size, from: Size }

// The blanks that begin a statement. Its logical lines share them, since it may have any number of
// either.
pub data Indentation { blanks: Frozen<Text>? = none }

pub fn Indentation.text(self) -> Str {
  if @blanks is some(shared) { shared.value } else { "" }
}

// Most statements have the same blanks as the one before, and so need no copy of their own.
pub fn Indentation.set(edit self, blanks: Str) {
  if blanks != @text() { @blanks = Frozen.of(copy blanks) }
}

pub fn Indentation.add(edit self, more: Str) {
  var all = @blanks.take() else Frozen.of("")
  all.edit_value(text => text.add(more))
  @blanks = all
}

pub data LogicalLine {
  text: Text = "",
  pieces: List<Piece> = [],

  // The comments and blank lines that stood in the breaks that go. They aren't in `text`.
  asides: List<Aside> = [],

  // What the line begins inside, such as a literal that an earlier line opened.
  context: Context,

  // Whether the line before it ends with a mark, which stays.
  follows_mark: Bool = false,

  // Its statement's, which began on an earlier logical line if a break had to stay.
  indentation: Indentation = Indentation {},

  // What it leaves open for the next line.
  next_context: Context = :code,

  // Whether no break may be added to it.
  is_unbroken: Bool = false,

  // If it's a directive, where its code begins in `text`, past the first sentinel.
  directive_start: Size? = none,
}

// Returns the place from which the text is lexed.
pub fn LogicalLine.start(self) -> Cursor {
  Cursor { at: @directive_start else 0, context: @context }
}

pub fn LogicalLine.is_directive(self) -> Bool { @directive_start is not none }

pub fn LogicalLine.last_piece(self) -> edit Piece { @pieces[@pieces.size - 1] }

pub fn LogicalLine.leave_as_written(edit self) {
  @is_unbroken = true
  @asides.clear()
  for edit piece in @pieces[1..] { piece.keeps_break = true }
}

// Takes the marks at `end` and any comment at `code_end` off the logical line.
pub inline fn LogicalLine.cut(edit self, end: Size, code_end: Size) {
  size = @text.size
  if code_end < size {
    from = @last_piece().source_offset(code_end)
    @last_piece().comment = from
    @asides.push(Aside { line: @last_piece().line, from })
  }

  @last_piece().to -= size - end
  @text.truncate(end)
}
