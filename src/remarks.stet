// Finds the remarks of a text, which are the comments that its format lets folding wrap.

import ./declarations { Format }
import ./lexer { Cursor, Lexer, byte_order_mark, indentation }
import ./physical { Line }
import ./preprocessor
import ./reader { LogicalLine, Reader, has_column_mark }
import ./tool_comments

// The offsets are in the source. The opener is start..content, and the rest of the line follows it.
pub data Remark {
  line: Size,

  // Where the line begins, past any byte order mark.
  margin: Size,
  start: Size,
  content: Size,

  // Whether a line of comment just above this one would leave the code as it is.
  may_stand_above: Bool,

  // Whether it has to be left as it is, as a tool's comment does.
  is_pinned: Bool,
}

type Search {
  source: Str,
  lines: [Line],
  lexer: read Lexer,
  found: List<Remark> = [],

  // How many of the first lines have only a tool's comments.
  heading_size: Size = 0,
}

// Returns the remarks in order.
pub fn find(source: Str, lines: [Line], lexer: Lexer) -> List<Remark> {
  var search = Search { source, lines, lexer }
  directives = preprocessor.directives(source, lines, lexer.format)
  for logical in Reader(source, lines, lexer) { search.add_all(logical, directives) }
  for edit remark in search.found {
    if remark.line < search.heading_size { remark.is_pinned = true }
  }

  search.found
}

fn Search.add_all(edit self, logical: LogicalLine, directives: [preprocessor.Directive?]) {
  var cursor = Cursor { context: logical.context }, unseen = logical.pieces[0].line
  for number, piece in logical.pieces {
    // The lines in a break are blank, comments or the preprocessor's.
    for index in unseen..piece.line {
      if directives[index] is none { @add(index, may_stand_above: true) }
    }

    unseen = piece.line + 1
    cursor = @lexer.step_to(logical.text, cursor, piece.at)
    if logical.is_unbroken or cursor.context != :code { continue }

    follows_mark = number > 0 or logical.follows_mark
    @add(piece.line, @lexer.format.continues_past_comments or not follows_mark)
  }
}

// Adds the remark that a line begins with, if there's one.
fn Search.add(edit self, index: Size, may_stand_above: Bool) {
  line = @lines[index]
  text = @source[line.start..line.end].trim_prefix(byte_order_mark)
  if @lexer.format.continuation is :column(column) and has_column_mark(text, column) { return }

  (margin, start) = (line.end - text.size, text.skip(0, indentation))
  content = @lexer.past_remark_opener(text, start) else return
  comment = text[start..]
  @heading_size = max(@heading_size, tool_comments.heading_size(comment, index, @lexer.format))
  @found.push(Remark {
    line: index,
    margin,
    start: margin + start,
    content: margin + content,
    may_stand_above,

    // Python ends a line at a carriage return, and so would one that a break came right after.
    is_pinned: text.has('\r') or tool_comments.is_for_tool(comment, @lexer.format),
  })
}

// Whether a line looks like a remark on its own, which it isn't if it's inside a literal.
pub fn may_be_alone(line: Str, lexer: Lexer) -> Bool {
  text = line.trim_prefix(byte_order_mark)
  lexer.past_remark_opener(text, text.skip(0, indentation)) is not none
}

// A text without its remarks. Each of `cuts` has an offset in it, and how many of the source's
// bytes were left out there.
pub data Bare { text: Text = "", cuts: List<(Size, Size)> = [] }

// Leaves out whatever wrapping may change. If a remark ends a continued line, its opener stays.
pub fn without_remarks(source: Str, format: Format) -> Bare {
  lines = physical.lines(source)
  var bare = Bare {}, kept_from: Size = 0
  for remark in find(source, lines, Lexer(format)) {
    line = lines[remark.line]
    (from, to) = if remark.may_stand_above {
      (remark.margin, line.next)
    } else {
      (remark.content, line.end)
    }

    bare.text.add(source[kept_from..from])
    bare.cuts.push((bare.text.size, to - from))
    kept_from = to
  }

  // A last line has no ending, unless a remark has been wrapped onto a line after it.
  bare.text.add(source[kept_from..])
  bare.text.truncate(bare.text.trim_end_chars(ascii_set("\r\n")).size)
  bare
}

// Returns where a byte of the bare text is in the source.
pub fn Bare.source_offset(self, offset: Size) -> Size {
  offset + @cuts.sum(((at, size)) => if at <= offset { size } else { 0 })
}
