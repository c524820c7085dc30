// Finds the remarks of a text, which are the comments that its format lets folding wrap.

import ./byte_order_mark
import ./declarations { Format }
import ./lexer { Cursor, Lexer, blanks, blanks_and_form_feeds }
import ./logical { LogicalLine, Piece }
import ./physical { Line }
import ./preprocessor
import ./reader { Reader }
import ./tool_comments

// Where a comment is on its line, in offsets of the source.
pub data Site {
  // Where the line begins, past any byte order mark.
  margin: Size,

  // Where the code and marks before the comment end. With none, it's the margin.
  code_end: Size,
  start: Size,

  // Whether a line of comment may go just above this one.
  may_stand_above: Bool,
}

pub fn Site.is_alone(self) -> Bool { @code_end == @margin }

// What folding may do with a remark. Only a free one is wrapped or moved.
pub type Standing =
  | free
  | pinned      // It's an ordinary one, but its line fits, or changing it could change the code.
  | for_tool    // It's a tool's comment because of what it says.
  | in_heading  // It's a tool's comment because of the lines that it's among, whatever it says.

pub data Remark {
  line: Size,
  site: Site,

  // Where its opener ends.
  content: Size,
  standing: Standing,
}

type Search {
  source: Str,
  lines: [Line],
  lexer: read Lexer,
  found: List<Remark> = [],

  // How many of the first lines have only a tool's comments.
  heading_size: Size = 0,
}

// Returns the remarks in order.
pub fn find(source: Str, lines: [Line], lexer: Lexer) -> List<Remark> {
  var search = Search { source, lines, lexer }
  commands = preprocessor.commands(source, lines, lexer.format)
  for logical in Reader(source, lines, lexer) { search.add_all(logical, commands) }
  for edit remark in search.found {
    if remark.line < search.heading_size { remark.standing = :in_heading }
  }

  search.found
}

fn Search.add_all(edit self, logical: LogicalLine, commands: [preprocessor.Command?]) {
  var cursor = logical.start(), unseen = logical.pieces[0].line
  for number, piece in logical.pieces {
    // The lines in a break are blank, comments or the preprocessor's.
    for index in unseen..piece.line {
      if commands[index] is not none { continue }

      margin = @lines[index].past_byte_order_mark(@source).start
      start = @source[..@lines[index].end].skip(margin, blanks_and_form_feeds)
      @add(index, Site { margin, code_end: margin, start, may_stand_above: true })
    }

    unseen = piece.line + 1

    // This is the preprocessor's line, or one where an opener may be in a literal after all.
    if logical.is_unbroken { continue }

    if @site_on(logical, number, edit cursor) is some(site) {
      @add(piece.line, site, logical.pieces.get(number + 1))
    }
  }
}

// Lexes as far as the end of a piece, and returns the site of the comment that ends its line.
fn Search.site_on(self, logical: LogicalLine, number: Size, edit cursor: Cursor) -> Site? {
  piece = logical.pieces[number]
  cursor = @lexer.step_to(logical.text, cursor, piece.at)
  var may_stand_above = cursor.context == :code and @lets_comment_precede(logical, number)

  var comment = piece.comment, code_end = piece.from
  while cursor.at < piece.end() and not @lexer.is_line_comment(cursor.context) {
    at = piece.source_offset(cursor.at)
    cursor = @lexer.step(logical.text, cursor)
    if @lexer.is_line_comment(cursor.context) {
      comment = at
    } else if cursor.previous != :blank {
      // An escape may go on past the break.
      code_end = piece.source_offset(min(cursor.at, piece.end()))

      // Comments have to stay in order.
      if cursor.context is :comment(_) { may_stand_above = false }
    }
  }

  start = try comment
  line = @lines[piece.line]
  margin = if number == 0 { line.past_byte_order_mark(@source).start } else { line.start }
  before = @source[margin..start]
  code_end = if before.trim_start_chars(blanks_and_form_feeds).is_empty() {
    margin
  } else {
    max(code_end, margin + before.trim_end_chars(blanks).size)  // It takes in any marks.
  }

  Site { margin, code_end, start, may_stand_above }
}

// Whether a line of comment may go before a piece that begins in code.
fn Search.lets_comment_precede(self, logical: LogicalLine, number: Size) -> Bool {
  if not @lexer.format.continues_past_comments { return number == 0 and not logical.follows_mark }

  // A first line that has no code is continued only by the very next one.
  first = logical.pieces[0]
  number != 1
    or not byte_order_mark.strip(@source[first.from..first.to]).is_blank()
    or @lexer.format.continuation is :trailing(_)
}

// Adds a comment if it's a remark. `next` is the piece that continues its line.
fn Search.add(edit self, index: Size, site: Site, next: Piece? = none) {
  format = @lexer.format
  text = @source[site.margin..@lines[index].end]
  content = @lexer.past_remark_opener(text, site.start - site.margin) else return
  if site.is_alone() and format.has_column_mark(text) { return }

  comment = @source[site.start..@lines[index].end]
  @heading_size = max(@heading_size, tool_comments.heading_size(comment, index, format))
  standing: Standing = if tool_comments.is_for_tool(comment, format) {
    :for_tool
  } else if @is_pinned(index, site, next) {
    :pinned
  } else {
    :free
  }

  @found.push(Remark { line: index, site, content: site.margin + content, standing })
}

fn Search.is_pinned(self, index: Size, site: Site, next: Piece?) -> Bool {
  // A carriage return would become part of a line ending if a break came right after it.
  @lines[index].size() <= @lexer.format.limit
    or @lines[index].text(@source).has('\r')
    or (not site.is_alone() and @would_run_on(index, site.code_end, next))
}

// Whether a line's code would run into the next line's if nothing came after it.
fn Search.would_run_on(self, index: Size, code_end: Size, next: Piece?) -> Bool {
  format = @lexer.format
  code = @source[@lines[index].start..code_end]
  if not format.continues_past_comments {
    below = if @lines.get(index + 1) is some(line) { line.text(@source) } else { "" }
    return match format.continuation {
      :trailing(trailing) => code.ends_with(trailing.mark)
      :leading_space(_) => below.skip(0, blanks) > 0
      :column(column) => column.is_marked(below)
    }
  }

  piece = next else return false
  rest = @source[piece.from..piece.to]
  if not format.pads_literals() {
    return format.continuation is not :trailing(_) and rest.skip(0, blanks) == 0
  }

  // On a card, blanks at the end matter only to keep two quotes apart, and padding does that.
  code.size >= format.limit
    and format.literals.any(each => code.ends_with(each.close) and rest.starts_with(each.close))
}

// Whether a line looks like a remark on its own, which it isn't if it's inside a literal.
pub fn may_be_alone(line: Str, lexer: Lexer) -> Bool {
  text = byte_order_mark.strip(line)
  lexer.past_remark_opener(text, text.skip(0, blanks_and_form_feeds)) is not none
}

// A text without its remarks. Each of `cuts` has an offset in it, and how many of the source's
// bytes were left out there.
pub data Bare {
  text: Text = "",
  cuts: List<(Size, Size)> = [],

  // How many comments were kept for being in the text's heading.
  heading_comments: Size = 0,
}

// Leaves out the remarks and the last line ending, but no tool's comment. A remark after code or a
// mark keeps its opener, unless it's on one of the lines that remarks have `moved` from.
//
// A break in the code can push a comment out of the heading. So a folded text is told how many
// `heading_comments` its source had, and keeps that many of its first ones wherever they are.
pub fn without_remarks(
  source: Str,
  format: Format,
  moved: Set<Size> = Set(),
  heading_comments: Size = 0,
) -> Bare {
  lines = physical.lines(source)
  var bare = Bare {}, kept_from: Size = 0
  for number, remark in find(source, lines, Lexer(format)) {
    if remark.standing == :in_heading { bare.heading_comments += 1 }
    if remark.standing is :for_tool | :in_heading or number < heading_comments { continue }

    line = lines[remark.line]
    site = remark.site
    (from, to) = if site.is_alone() and site.may_stand_above {
      (site.margin, line.next)
    } else if not site.is_alone() and moved.has(remark.line) {
      (site.code_end, line.end)
    } else {
      (remark.content, line.end)
    }

    bare.text.add(source[kept_from..from])
    bare.cuts.push((bare.text.size, to - from))
    kept_from = to
  }

  // A last line has no ending, unless a remark has been wrapped onto a line after it.
  bare.text.add(source[kept_from..])
  bare.text.truncate((bare.text.strip_suffix("\r\n") else bare.text.trim_suffix("\n")).size)
  bare
}

// Returns where a byte of the bare text is in the source.
pub fn Bare.source_offset(self, offset: Size) -> Size {
  offset + @cuts.sum(((at, size)) => if at <= offset { size } else { 0 })
}
