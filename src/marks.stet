// Finds the marks by which one physical line continues another, for each kind of continuation.

part of reader

// If the marks say that the physical line at `index` continues the logical line, this takes any
// mark or comment off the logical line, and says where to go on.
fn Reader.take_marks(self, edit logical: LogicalLine, edit scan: Scan, index: Size) -> Resumption? {
  claim if result is not none { index < @lines.size }

  next = try @lines.get(index)
  if next.start == @source.size { return none }  // What follows the last ending isn't a line.
  if @is_preprocessor_line(index) { return none }

  match @lexer.format.continuation {
    :trailing(trailing) => @take_trailing_mark(edit logical, edit scan, next, trailing)
    :leading_space(space) => @take_leading_space(edit logical, edit scan, next, space)
    :column(column) => @take_column_mark(edit logical, edit scan, next, column)
  }
}

fn Reader.take_leading_space(
  self,
  edit logical: LogicalLine,
  edit scan: Scan,
  next: Line,
  space: Space,
) -> Resumption? {
  if next.start == next.end or not blanks.has(@source[next.start]) { return none }
  if not @cut_to_code(edit logical, edit scan) { return none }

  Resumption { from: if space == :kept { next.start } else { next.start + 1 }, is_spliced: true }
}

fn Reader.take_column_mark(
  self,
  edit logical: LogicalLine,
  edit scan: Scan,
  next: Line,
  column: Column,
) -> Resumption? {
  if not column.is_marked(next.text(@source)) { return none }
  if not @cut_to_code(edit logical, edit scan) { return none }

  from = next.start + column.number
  is_in_code = scan.cursor.context == :code
  if column.pads_literals and @is_in_literal(logical.text, scan, @source[from..next.end]) {
    @pad(edit logical)
  } else if is_in_code and logical.context == :code {
    // What follows a short label has to stay beyond the mark's column.
    logical.text.add(" ".repeat(max(column.number - logical.text.size, 0)))
  }

  Resumption { from, is_spliced: column.splits_tokens or not is_in_code }
}

// Takes any comment off a logical line whose next line begins with a mark, and lexes the rest.
// Returns false, and takes nothing, if no mark can continue it.
fn Reader.cut_to_code(self, edit logical: LogicalLine, edit scan: Scan) -> Bool {
  // An empty line ends a block, as it does the headers of a mail.
  code_end = @code_end(logical, scan)
  if code_end == 0 { return false }

  scan.advance(@lexer, logical.text[..code_end], code_end)
  if not @lexer.honors_marks(scan.cursor.context) { return false }

  logical.cut(code_end, code_end)
  true
}

// A line that ends halfway through a doubled quote is inside its literal too.
fn Reader.is_in_literal(self, text: [u8], scan: Scan, rest: [u8]) -> Bool {
  if scan.cursor.context is :literal(_) { return true }

  (context, end) = scan.unit_reaching(@lexer, text, rest.first_items(@lexer.longest_delimiter), 0)
  context is :literal(_) and end.at > scan.cursor.at
}

fn Reader.pad(self, edit logical: LogicalLine) {
  edit piece = logical.last_piece()
  missing = max(@lexer.format.limit - @lines[piece.line].size(), 0)
  piece.padding = missing
  logical.text.add(" ".repeat(missing))
}

// A break that can't be taken out ends the logical line, and is left in `scan.kept_break`.
inline fn Reader.take_trailing_mark(
  self,
  edit logical: LogicalLine,
  edit scan: Scan,
  next: Line,
  trailing: Trailing,
) -> Resumption? {
  code_end = @code_end(logical, scan)
  mark_at = try @find_mark(logical, code_end, edit scan, trailing)
  var resumption = @after_trailing_mark(next, trailing, scan.cursor.context)
  resumption.divider = @divider(logical, scan, @source[resumption.from..next.end], trailing) else {
    scan.kept_break = scan.cursor.context
    return none
  }

  logical.cut(mark_at, code_end)
  resumption
}

// Returns where the mark that continues the logical line begins, and lexes up to there.
fn Reader.find_mark(
  self,
  logical: LogicalLine,
  code_end: Size,
  edit scan: Scan,
  trailing: Trailing,
) -> Size? {
  start = logical.last_piece().at
  code = logical.text[start..code_end]
  marked = if @lexer.format.continues_past_comments { code.trim_end_chars(blanks) } else { code }
  mark_at = start + (try marked.strip_suffix(trailing.mark)).size

  visible = if trailing.can_be_escaped { code_end } else { mark_at }
  scan.advance(@lexer, logical.text[..visible], mark_at)
  if scan.cursor.at == mark_at and @lexer.honors_marks(scan.cursor.context) {
    mark_at
  } else {
    none
  }
}

fn Reader.after_trailing_mark(
  self,
  line: Line,
  trailing: Trailing,
  context: Context,
) -> Resumption {
  if @after_resume_mark(line) is some(from) {
    return Resumption { from, is_spliced: trailing.splits_tokens or context != :code }
  }

  if context != :code or trailing.splices_unmarked_lines() {
    return Resumption { from: line.start, is_spliced: true }
  }

  text = line.text(@source)
  size = @indentation.margin_size(@before_comment(text, trailing), trailing)

  // Folding may leave only a mark after the statement's indentation, and that needs no blank.
  is_empty = size > trailing.indent and not trailing.splits_tokens and text[size..] == trailing.mark
  Resumption { from: line.start + size, is_spliced: is_empty }
}

// Returns a line that begins in code, without any comment that could hide a mark such as ` _`.
fn Reader.before_comment(self, line: Str, trailing: Trailing) -> Str {
  if not @lexer.format.continues_past_comments or not blanks.has(trailing.mark[0]) { return line }

  line[..@comment_start(line, Cursor {})].trim_end_chars(blanks)
}

// Returns where a line's content begins, if it begins with a trailing mark's second mark.
fn Reader.after_resume_mark(self, line: Line) -> Size? {
  :trailing(trailing) = @lexer.format.continuation else return none
  if trailing.resume.is_empty() { return none }

  marked = line.text(@source).trim_start_chars(blanks)
  line.end - (try marked.strip_prefix(trailing.resume)).size
}

// Returns what can stand in for the trailing mark that the scan has reached, if `rest` follows it.
// It's none if taking the break out would change the text, so that it has to stay.
fn Reader.divider(self, logical: LogicalLine, scan: Scan, rest: [u8], trailing: Trailing) -> Text? {
  text = logical.text.bytes
  if trailing.splits_tokens {
    // What looks like a mark would be left at the end of the line, and continue it.
    leaves_mark = rest.skip(0, trailing.disputed_blanks) == rest.size
      and trailing.possible_mark(text[..scan.cursor.at]) is not none
    return if leaves_mark and not trailing.can_be_escaped { none } else { "" }
  }

  if scan.cursor.context == :code {
    // The next line's blanks would become part of the indentation.
    is_indentation =
      logical.pieces.size == 1 and text.skip(0, blanks_and_form_feeds) >= scan.cursor.at
    return if is_indentation { none } else { "" }
  }

  // A line with only a mark adds nothing. Reading a long escape again for each would be quadratic.
  if rest == trailing.mark.bytes { return "" }

  // A break that can't split a token can't split an escape or a delimiter either. So in Python `\1`
  // and `2` mustn't become `\12`, nor `"` and `""` a triple quote.
  if @stays_apart(text, scan, "", rest) { return "" }

  :literal(index) = scan.cursor.context else return none
  literal = @lexer.format.literals[index]
  :reopened(join) = literal.split else return none
  reopening = literal.close + join.text + literal.open
  if @stays_apart(text, scan, reopening, rest) { reopening } else { none }
}

// Whether `divider` would begin and end between units, in the context that the scan has reached.
fn Reader.stays_apart(self, text: [u8], scan: Scan, divider: [u8], rest: [u8]) -> Bool {
  ahead = rest.first_items(@lexer.longest_delimiter)
  if divider.is_empty() { return scan.has_edge(@lexer, text, ahead, 0) }

  following = concat([divider, ahead])
  scan.has_edge(@lexer, text, following, 0) and scan.has_edge(@lexer, text, following, divider.size)
}
