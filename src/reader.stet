// Reads physical lines as logical ones, by taking out the continuation marks.

part directives, marks

import ./declarations { Column, Space, Trailing }
import ./indentation { Tracker }
import ./lexer { Context, Cursor, Lexer, blanks, blanks_and_form_feeds, is_gap, is_lesser_gap }
import ./logical { Aside, LogicalLine, Piece }
import ./physical { Line }
import ./preprocessor { Command, Conditionals }
import ./reopened
import ./scan { Scan }

pub type Reader {
  source: Str,
  lines: [Line],
  lexer: read Lexer,

  // What each line tells the preprocessor, if it's one of its lines.
  commands: List<Command?>,
  conditionals: Conditionals = Conditionals(),
  next_line: Size = 0,
  context: Context = :code,
  follows_mark: Bool = false,
  indentation: Tracker = Tracker(),

  // Where the last search past asides ended, so that no line is searched twice.
  asides_end: Size = 0,

  // Whether it has been unclear where a directive's string ends.
  has_doubted_directive: Bool = false,
}

// Where a continuation line's content begins, and whether it may finish a token of the line before.
data Resumption {
  from: Size,
  is_spliced: Bool,

  // What stands in for the break, if its two sides have to be kept apart.
  divider: Text = "",
}

pub fn Reader.new(source: Str, lines: [Line], lexer: Lexer) -> Reader {
  Reader { source, lines, lexer, commands: preprocessor.commands(source, lines, lexer.format) }
}

pub Reader is Iterator {
  fn next(edit self) -> LogicalLine? {
    claim @lines.size == old @lines.size
    claim if result is not none { old @next_line < @next_line <= @lines.size }

    first = try @lines.get(@next_line)
    if @lexer.may_have_sentinel(first.text(@source)) and @read_directive() is some(directive) {
      return directive
    }

    var logical = LogicalLine { context: @context, follows_mark: @follows_mark }
    var scan = Scan(@context), index = @next_line
    @append(edit logical, edit scan, index, Resumption { from: first.start, is_spliced: true })
    if @is_preprocessor_line(index) {
      @next_line += 1
      logical.next_context = @context
      logical.is_unbroken = true
      return logical
    }

    @indentation.begin(logical, @lexer.format)
    loop {
      decreases @lines.size - index

      unsearched = max(index + 1, @asides_end)
      following = @past_asides(index, logical.context)
      earlier_asides = logical.asides.size
      var resumed = @take_marks(edit logical, edit scan, following)
      if scan.is_in_doubt or @has_preprocessor_line(unsearched, following) {
        resumed = @follow_branches(edit logical, edit scan, following, resumed)
      }

      if scan.kept_break is not none { @indentation.carry_to(following) }

      resumption = resumed else break
      for line in index + 1..following {
        logical.asides.push(Aside { line, from: @lines[line].start })
      }

      @append(edit logical, edit scan, following, resumption)
      @indentation.extend(logical, @lexer.format)
      if logical.asides[earlier_asides..].any(aside => @must_stay(aside)) {
        logical.asides.truncate(earlier_asides)
        logical.last_piece().keeps_break = true
      }

      index = following
    }

    scan.advance(@lexer, logical.text, logical.text.size)
    if scan.is_in_doubt { logical.leave_as_written() }
    @context = scan.kept_break else @lexer.after_line_end(scan.cursor.context)
    @follows_mark = scan.kept_break is not none
    logical.next_context = @context
    logical.indentation = @indentation.current
    @next_line = index + 1
    reopened.merge(@lexer, edit logical)
    logical
  }
}

// Adds a physical line to the logical one, up to its end.
fn Reader.append(
  self,
  edit logical: LogicalLine,
  edit scan: Scan,
  index: Size,
  resumption: Resumption,
) {
  (from, to) = (resumption.from, @lines[index].end)
  break_at = logical.text.size
  logical.text.add(@source[from..to])

  // An escape or a delimiter may lie across the break, so the last units are read again. One that
  // has run on over many lines isn't, since that would take quadratic time.
  is_recent =
    logical.pieces.last() is some(last) and scan.unsettled.at + @lexer.longest_delimiter >= last.at
  settled = if is_recent { scan.unsettled } else { scan.cursor }

  needs_blank = not resumption.is_spliced and @blank_matters(logical.text, settled, scan.cursor)
  filler: Str = if needs_blank { " " } else { resumption.divider }
  logical.text.insert(break_at, filler)
  scan.cursor = settled
  logical.pieces.push(Piece { line: index, from, to, at: break_at + filler.size })
}

// Whether the code from `start` on could be read differently with a blank at `place`.
fn Reader.blank_matters(self, text: Str, start: Cursor, place: Cursor) -> Bool {
  if not (0 < place.at < text.size) { return false }

  (before, after) = (place.previous, @lexer.step(text, place).previous)
  not (is_gap(before, after) or is_lesser_gap(before, after))
    or @lexer.step_to(text, start, place.at).at != place.at
    or @lexer.blank_opens_comment(text, place)
}

// Returns the index of the line that may continue the one at `index`, whose logical line begins in
// `context`. Inside a literal, a line may only look like a comment.
fn Reader.past_asides(edit self, index: Size, context: Context) -> Size {
  claim result > index

  passes_comments = @lexer.format.continues_past_comments
  if passes_comments and context == :code and @is_comment_line(index) { return index + 1 }

  var following = max(index + 1, @asides_end)
  while following < @lines.size
      and (@is_preprocessor_line(following) or (passes_comments and @is_comment_line(following))) {
    following += 1
  }

  @asides_end = following
  following
}

fn Reader.is_preprocessor_line(self, index: Size) -> Bool { @commands[index] is not none }

fn Reader.has_preprocessor_line(self, from: Size, to: Size) -> Bool {
  from < to and @commands[from..to].any(command => command is not none)
}

// Whether a line has nothing but blanks and a comment.
fn Reader.is_comment_line(self, index: Size) -> Bool {
  text = @lines[index].text(@source)
  if @lexer.format.has_column_mark(text) { return false }

  var cursor = Cursor {}
  while cursor.at < text.size {
    cursor = @lexer.step(text, cursor)
    if cursor.previous != :blank { return @lexer.is_line_comment(cursor.context) }
  }

  true
}

// Whether an aside may mean something where it stands, so that its break has to stay too.
fn Reader.must_stay(self, aside: Aside) -> Bool {
  @is_preprocessor_line(aside.line)
    or @lexer.is_immovable_comment(@source[aside.from..@lines[aside.line].end])
}

// Returns where the logical line ends, leaving out a last comment that it may be continued past.
fn Reader.code_end(self, logical: LogicalLine, scan: Scan) -> Size {
  if not @lexer.format.continues_past_comments { return logical.text.size }

  max(@comment_start(logical.text, scan.cursor), logical.last_piece().at)
}

// Returns where a comment opens that runs to the end of the line, or else the text's end.
fn Reader.comment_start(self, text: Str, from: Cursor) -> Size {
  var cursor = from
  while cursor.at < text.size {
    next = @lexer.step(text, cursor)
    if @lexer.is_line_comment(next.context) { return cursor.at }
    cursor = next
  }

  text.size
}

// Corrects what `take_marks` made of the line at `index`, which a compiler may reach from another
// branch of a conditional than the line above it. The break stays, so its divider is only for the
// lexer.
fn Reader.follow_branches(
  edit self,
  edit logical: LogicalLine,
  edit scan: Scan,
  index: Size,
  resumed: Resumption?,
) -> Resumption? {
  claim if result is not none { resumed is not none or index < @lines.size }

  code_end = @code_end(logical, scan)
  scan.advance(@lexer, logical.text, code_end)
  ended_in = scan.cursor.context

  // Only a trailing mark's absence shows that a line isn't continued beyond the other branches.
  has_ended = resumed is none and @lexer.format.continuation is :trailing(_)
  before = if has_ended { @lexer.after_line_end(ended_in) } else { ended_in }
  between = @commands[logical.last_piece().line + 1..index]
  link = preprocessor.link_across(between)
  after = @conditionals.follow(between, if scan.is_in_doubt { none } else { before })

  var resumption = resumed else {
    if @lexer.format.pads_literals() and ended_in is :literal(_) { @pad(edit logical) }

    // If one branch has ended the statement, the next may still go on with it.
    from = try @after_resume_mark(try @lines.get(index))
    logical.cut(code_end, code_end)
    Resumption { from, is_spliced: true }
  }

  context = after else {
    scan.is_in_doubt = true
    return resumption
  }

  // A quote that ends one branch isn't doubled by one that begins the next.
  if link == :impossible and ended_in == :code { logical.last_piece().padding = none }

  if link != :certain { resumption.divider = @transition(ended_in, context) }
  resumption
}

// Returns a text that ends any token or literal in one context, and leads into another.
fn Reader.transition(self, from: Context, to: Context) -> Text {
  close: Str = if from is :literal(index) { @lexer.format.literals[index].close } else { "" }
  open: Str = if to is :literal(index) { @lexer.format.literals[index].open } else { "" }
  "{close} {open}"
}
