// Reads a directive that stands between statements, such as OpenMP's. Each of its lines begins with
// a sentinel, and goes on as a line of code would.

part of reader

// Where a sentinel ends in the source, and the index of its name in the format's `directive_names`.
data Sentinel { line: Size, end: Size, name: Size }

fn Reader.sentinel_on(self, index: Size) -> Sentinel? {
  line = @lines[index]
  text = byte_order_mark.strip(line.text(@source))
  (size, name) = try @lexer.sentinel_of(text)
  Sentinel { line: index, end: line.end - text.size + size, name }
}

// Reads the directive that begins on the next line, if one does.
fn Reader.read_directive(edit self) -> LogicalLine? {
  claim identical(@lines, old @lines)
  claim if result is none { @next_line == old @next_line }
  claim if result is not none { old @next_line < @next_line <= @lines.size }

  if @context != :code or @follows_mark { return none }

  first = try @sentinel_on(@next_line)
  line = @lines[@next_line]
  start = Cursor { at: (try @code_start(first)) - line.start }
  var logical = @begin_line(), scan = Scan { cursor: start, unsettled: start }, sentinel = first
  logical.directive_start = start.at

  // A line with a mark may go on with a string that another branch of a conditional left open.
  var is_in_doubt = @has_doubted_directive and @past_mark(first) is not none
  while @sentinel_after(sentinel.line) is some(next) {
    decreases @lines.size - sentinel.line

    code_end = @code_end(logical, scan)
    end = @end_before(next, logical, code_end, edit scan) else break
    from = @past_mark(next) else next.end
    is_in_literal = @is_in_literal(logical.text, scan, @source[from..@lines[next.line].end])
    is_other_kind = next.name != sentinel.name
    keeps_break = code_end < logical.text.size
      or is_in_literal
      or next.line > sentinel.line + 1
      or is_other_kind

    // A compiler may read just one of the two lines.
    if is_in_literal and (is_other_kind or @has_preprocessor_line(sentinel.line + 1, next.line)) {
      is_in_doubt = true
    }

    logical.cut(end, code_end)
    if is_in_literal and @lexer.format.pads_literals() { @pad(edit logical) }
    if @lexer.format.continuation is :column(_) and logical.text.size == first.end - line.start {
      logical.text.add(" ")  // What follows a lone sentinel has to stay beyond the mark's column.
    }

    @append(edit logical, edit scan, next.line, Resumption { from, is_spliced: true })
    logical.last_piece().keeps_break = keeps_break
    sentinel = next
  }

  scan.advance(@lexer, logical.text, logical.text.size)
  if is_in_doubt or scan.cursor.context is :literal(_) {
    logical.leave_as_written()
    @has_doubted_directive = true
  }

  logical.asides.clear()  // Each comment is in a break that stays.
  @next_line = sentinel.line + 1
  logical
}

// Returns where the code of a directive's first line begins. It's none if the sentinel is only the
// start of a longer word, as in `!$ompx`.
fn Reader.code_start(self, sentinel: Sentinel) -> Size? {
  rest = @source[sentinel.end..@lines[sentinel.line].end]
  if @lexer.format.continuation is :column(_) { return sentinel.end + rest.first_chars(1).size }

  runs_on = not rest.is_empty() and @lexer.step(rest, Cursor {}).previous == :word
  if runs_on { none } else { sentinel.end }
}

// Returns the next sentinel, unless there's code before it.
fn Reader.sentinel_after(self, index: Size) -> Sentinel? {
  claim if result is some(found) { index < found.line < @lines.size }

  for following in index + 1..@lines.size {
    if @is_preprocessor_line(following) { continue }
    if @sentinel_on(following) is some(found) { return found }
    if not @is_comment_line(following) { break }
  }

  none
}

// If the line of `next` continues the directive, this returns where the text so far ends without
// its mark, and lexes up to there.
fn Reader.end_before(
  self,
  next: Sentinel,
  logical: LogicalLine,
  code_end: Size,
  edit scan: Scan,
) -> Size? {
  if @lexer.format.continuation is :trailing(trailing) {
    return @find_mark(logical, code_end, edit scan, trailing)
  }

  if @past_mark(next) is none { return none }

  scan.advance(@lexer, logical.text[..code_end], code_end)
  if @lexer.honors_marks(scan.cursor.context) { code_end } else { none }
}

// Returns where a line's content begins, if its sentinel has a continuation's mark after it.
fn Reader.past_mark(self, sentinel: Sentinel) -> Size? {
  rest = Line { ..@lines[sentinel.line], start: sentinel.end }
  :column(column) = @lexer.format.continuation else return @after_resume_mark(rest)

  is_marked = Column { ..column, number: 1 }.is_marked(rest.text(@source))
  if is_marked { sentinel.end + 1 } else { none }
}
