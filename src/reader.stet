// Reads physical lines as logical ones, by taking out the continuation marks.

part branches, directives, marks

import ./byte_order_mark
import ./declarations { Column, Space, Trailing }
import ./indentation { Tracker }
import ./lexer { Context, Cursor, Lexer, blanks, blanks_and_form_feeds, is_gap, is_lesser_gap }
import ./logical { Aside, LogicalLine, Piece }
import ./physical { Line }
import ./preprocessor { Command, Conditionals, Link }
import ./reopened
import ./scan { Scan }

pub type Reader {
  source: Str,
  lines: [Line],
  lexer: read Lexer,

  // What each line tells the preprocessor, if it's one of its lines.
  commands: List<Command?>,
  conditionals: Conditionals = Conditionals(),
  next_line: Size = 0,
  context: Context = :code,
  follows_mark: Bool = false,
  indentation: Tracker = Tracker(),

  // Where the last search past asides ended, so that no line is searched twice.
  asides_end: Size = 0,

  // Whether it has been unclear where a directive's string ends.
  has_doubted_directive: Bool = false,
}

// Where a continuation line's content begins, and whether it may finish a token of the line before.
data Resumption {
  from: Size,
  is_spliced: Bool,

  // What stands in for the break, if its two sides have to be kept apart.
  divider: Text = "",
}

pub fn Reader.new(source: Str, lines: [Line], lexer: Lexer) -> Reader {
  Reader { source, lines, lexer, commands: preprocessor.commands(source, lines, lexer.format) }
}

pub Reader is Iterator {
  fn next(edit self) -> LogicalLine? {
    claim @lines.size == old @lines.size
    claim if result is not none { old @next_line < @next_line <= @lines.size }

    first = try @lines.get(@next_line)
    if @is_preprocessor_line(@next_line) { return @read_preprocessor_line() }
    if @lexer.may_have_sentinel(first.text(@source)) and @read_directive() is some(directive) {
      return directive
    }

    @read_statement()
  }
}

// Returns a logical line that has all of the next physical line, and no other yet.
inline fn Reader.begin_line(self) -> LogicalLine {
  line = @lines[@next_line]
  LogicalLine {
    text: line.text(@source),
    pieces: [Piece { line: @next_line, from: line.start, to: line.end, at: 0 }],
    context: @context,
    follows_mark: @follows_mark,
  }
}

inline fn Reader.read_preprocessor_line(edit self) -> LogicalLine {
  claim @next_line == old @next_line + 1

  var logical = @begin_line()
  logical.next_context = @context
  logical.is_unbroken = true
  @next_line += 1
  logical
}

// Reads a statement, up to any break that has to stay.
inline fn Reader.read_statement(edit self) -> LogicalLine {
  require @next_line < @lines.size
  claim identical(@lines, old @lines) and old @next_line < @next_line <= @lines.size

  var logical = @begin_line(), scan = Scan(@context), last = @next_line
  @indentation.begin(logical, @lexer.format)
  while @continue_after(last, edit logical, edit scan) is some(index) {
    decreases @lines.size - last

    last = index
  }

  scan.advance(@lexer, logical.text, logical.text.size)
  if scan.is_in_doubt { logical.leave_as_written() }
  @context = scan.kept_break else @lexer.after_line_end(scan.cursor.context)
  @follows_mark = scan.kept_break is not none
  @next_line = last + 1

  logical.next_context = @context
  logical.indentation = @indentation.current
  reopened.merge(@lexer, edit logical)
  logical
}

// Adds the physical line that continues the one at `last`, if one does, and returns its index.
inline fn Reader.continue_after(
  edit self,
  last: Size,
  edit logical: LogicalLine,
  edit scan: Scan,
) -> Size? {
  claim identical(@lines, old @lines)
  claim if result is some(index) { last < index < @lines.size }

  (unsearched, earlier_asides) = (max(last + 1, @asides_end), logical.asides.size)
  index = @past_asides(last, logical.context)
  resumption = @resume_at(index, unsearched, edit logical, edit scan) else {
    if scan.kept_break is not none { @indentation.carry_to(index) }
    return none
  }

  @append(edit logical, edit scan, index, resumption)
  @indentation.extend(logical, @lexer.format)

  for line in last + 1..index {
    logical.asides.push(Aside { line, from: @lines[line].start })
  }

  if logical.asides[earlier_asides..].any(aside => @must_stay(aside)) {
    logical.asides.truncate(earlier_asides)
    logical.last_piece().keeps_break = true
  }

  index
}

// Says how the line at `index` goes on with the logical line, if it does. The marks alone decide,
// unless the lines from `unsearched` to there may have begun or ended a branch.
inline fn Reader.resume_at(
  edit self,
  index: Size,
  unsearched: Size,
  edit logical: LogicalLine,
  edit scan: Scan,
) -> Resumption? {
  claim identical(@lines, old @lines)
  claim if result is not none { index < @lines.size }

  marked = @take_marks(edit logical, edit scan, index)
  if not scan.is_in_doubt and not @has_preprocessor_line(unsearched, index) { return marked }

  crossing = @cross_to(index, logical, edit scan, is_marked: marked is not none)
  resumption = marked else try @resume_in_next_branch(edit logical, index, crossing)
  Resumption {
    ..resumption,
    divider: @bridge(edit logical, edit scan, crossing) else resumption.divider,
  }
}

// Adds a continuation line to the logical one, up to its end.
fn Reader.append(
  self,
  edit logical: LogicalLine,
  edit scan: Scan,
  index: Size,
  resumption: Resumption,
) {
  (from, to) = (resumption.from, @lines[index].end)
  break_at = logical.text.size
  logical.text.add(@source[from..to])

  // An escape or a delimiter may lie across the break, so the last units are read again. One that
  // has run on over many lines isn't, since that would take quadratic time.
  is_recent = scan.unsettled.at + @lexer.longest_delimiter >= logical.last_piece().at
  settled = if is_recent { scan.unsettled } else { scan.cursor }

  needs_blank = not resumption.is_spliced and @blank_matters(logical.text, settled, scan.cursor)
  filler: Str = if needs_blank { " " } else { resumption.divider }
  if not filler.is_empty() { logical.text.insert(break_at, filler) }
  scan.cursor = settled
  logical.pieces.push(Piece { line: index, from, to, at: break_at + filler.size })
}

// Whether the code from `start` on could be read differently with a blank at `place`.
fn Reader.blank_matters(self, text: Str, start: Cursor, place: Cursor) -> Bool {
  if not (0 < place.at < text.size) { return false }

  (before, after) = (place.previous, @lexer.step(text, place).previous)
  not (is_gap(before, after) or is_lesser_gap(before, after))
    or @lexer.step_to(text, start, place.at).at != place.at
    or @lexer.blank_opens_comment(text, place)
}

// Returns the index of the line that may continue the one at `index`, whose logical line begins in
// `context`. Inside a literal, a line may only look like a comment.
fn Reader.past_asides(edit self, index: Size, context: Context) -> Size {
  claim result > index

  passes_comments = @lexer.format.continues_past_comments
  if passes_comments and context == :code and @is_comment_line(index) { return index + 1 }

  var following = max(index + 1, @asides_end)
  while following < @lines.size
      and (@is_preprocessor_line(following) or (passes_comments and @is_comment_line(following))) {
    following += 1
  }

  @asides_end = following
  following
}

fn Reader.is_preprocessor_line(self, index: Size) -> Bool { @commands[index] is not none }

fn Reader.has_preprocessor_line(self, from: Size, to: Size) -> Bool {
  from < to and @commands[from..to].any(command => command is not none)
}

// Whether a line has nothing but blanks and a comment.
fn Reader.is_comment_line(self, index: Size) -> Bool {
  text = @lines[index].text(@source)
  if @lexer.format.has_column_mark(text) { return false }

  var cursor = Cursor {}
  while cursor.at < text.size {
    cursor = @lexer.step(text, cursor)
    if cursor.previous != :blank { return @lexer.is_line_comment(cursor.context) }
  }

  true
}

// Whether an aside may mean something where it stands, so that its break has to stay too.
fn Reader.must_stay(self, aside: Aside) -> Bool {
  @is_preprocessor_line(aside.line)
    or @lexer.is_immovable_comment(@source[aside.from..@lines[aside.line].end])
}

// Returns where the logical line ends, leaving out a last comment that it may be continued past.
fn Reader.code_end(self, logical: LogicalLine, scan: Scan) -> Size {
  if not @lexer.format.continues_past_comments { return logical.text.size }

  max(@comment_start(logical.text, scan.cursor), logical.last_piece().at)
}

// Returns where a comment opens that runs to the end of the line, or else the text's end.
fn Reader.comment_start(self, text: Str, from: Cursor) -> Size {
  var cursor = from
  while cursor.at < text.size {
    next = @lexer.step(text, cursor)
    if @lexer.is_line_comment(next.context) { return cursor.at }
    cursor = next
  }

  text.size
}
