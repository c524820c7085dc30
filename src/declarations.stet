// The types in which a user describes a format, and the questions that a format answers alone.

// Text that's written within one line, such as a joining operator.
pub type Fragment = Text where not it.has('\n') and not it.has('\r')

// A fragment that can be searched for, such as a quote or a continuation mark.
pub type Mark = Text where it.size > 0 and not it.has('\n') and not it.has('\r')

pub type Positive = Size where it >= 1

pub data Format {
  // The most bytes that a physical line may have, with its marks but without its line ending.
  limit: Positive,
  continuation: Continuation,

  // A break copies the text's own line ending, and uses this one only if the text has none.
  ending: Ending = :lf,

  // Whether the format also ends a line at a CR that no LF follows, as Python does. This package
  // doesn't, so a text that has one is never changed.
  ends_lines_at_cr: Bool = false,

  literals: List<Literal> = [],
  comments: List<Comment> = [],

  // These look like remarks, but are never wrapped or moved by folding, and no break makes one.
  tool_comments: List<ToolComment> = [],

  // Whether a continued line may end with a comment, and be followed by comment lines and blank
  // lines, as in Fortran. Rejoining puts those on lines of their own, before the logical line and
  // any earlier ones that a literal or a comment ties to it.
  continues_past_comments: Bool = false,

  // The opener of a comment that `is_directive` makes a sentinel with each of these, as in `!$omp`.
  // A line between statements that begins with one is continued as code is, with a sentinel on each
  // of its lines. That takes a trailing mark, or a column's mark that comes just after the
  // sentinel.
  directive_names: List<Mark> = [],

  // A line is never broken if it begins with one of these, as Fortran's `include "` lines do.
  // Blanks are ignored, both in the line and here.
  unbroken_starts: List<Mark> = [],

  // Whether a C preprocessor runs before the marks are read, as it may for Fortran. Its lines begin
  // with a `#` that isn't a column's mark, and go on past trailing backslashes. They're never
  // broken, moved or joined, and rejoining leaves a break that has one in it as written.
  has_preprocessor: Bool = false,

  // The escape sequences that count outside literals, as in iCalendar or a shell.
  escapes: List<Escape> = [],

  // There's a gap between tokens beside each blank, inside each bracket, beside each separator, and
  // at both ends of a run of operators. So list every character of an operator such as `:=`, or
  // none of them.
  open_brackets: AsciiSet = ascii_set("([\{"),
  close_brackets: AsciiSet = ascii_set(")]}"),
  separators: AsciiSet = ascii_set(","),
  operators: AsciiSet = ascii_set(""),

  // Whether a break may fall before a `.` that directly follows a closing bracket, a name or a
  // literal. After a bracket that's a gap. Otherwise it's used only if gaps won't do, but sooner
  // than splitting a literal. The dot of a number doesn't count, and nor does one after a number.
  breaks_before_dots: Bool = false,

  // This is part of a number, and opens nothing, if it's inside one and a digit or a letter
  // follows.
  digit_separator: Ascii? = none,

  // Whether the letters that open a literal, a comment, a directive or an unbroken line may be in
  // either case.
  ignores_case: Bool = false,
}

pub fn Format.pads_literals(self) -> Bool {
  @continuation is :column(column) and column.pads_literals
}

pub fn Format.has_remarks(self) -> Bool { @comments.any(comment => comment.is_remark) }

// Whether a break vanishes, so that it may fall inside a token.
internal fn Format.splits_tokens(self) -> Bool {
  match @continuation {
    :trailing(trailing) => trailing.splits_tokens
    :leading_space(space) => space == :added
    :column(column) => column.splits_tokens
  }
}

// Returns the trailing mark's declaration, if the format has one and its breaks stand for blanks.
internal fn Format.spacing_mark(self) -> read Trailing? {
  if @continuation is :trailing(trailing) and not trailing.splits_tokens { trailing } else { none }
}

// Whether a break may leave a physical line with no code on it.
internal fn Format.allows_blank_lines(self) -> Bool {
  match @continuation {
    :trailing(trailing) => trailing.splices_unmarked_lines()
    :leading_space(space) => space == :added
    :column(_) => false
  }
}

// Whether a line has a mark in the format's column, which then opens nothing else.
internal fn Format.has_column_mark(self, line: Str) -> Bool {
  @continuation is :column(column) and column.is_marked(line)
}

pub table Ending | bytes: Str {
  lf             | "\n"
  cr_lf          | "\r\n"
}

pub type Continuation = trailing(Trailing) | leading_space(Space) | column(Column)

// A line is continued if it ends with `mark`.
pub data Trailing {
  mark: Mark,

  // A second mark that begins the next line, after any blanks, as `&` does in Fortran.
  resume: Fragment = "",

  // True if a break vanishes, as in C, and false if it stands for a blank, as in Python.
  splits_tokens: Bool = false,

  // How many spaces begin a continuation line. Unless it's 0, they come after the indentation of
  // the line's statement.
  indent: Size = 0,

  // False if the mark counts even at the end of an escape such as `\\`, as in C.
  can_be_escaped: Bool = true,

  // What some readers pass over after such a mark, as gcc does, and others don't. A line that ends
  // with a mark and these isn't joined, and no line is made to end so, or to stop ending so.
  disputed_blanks: AsciiSet = ascii_set(""),
} where indent == 0 or not splits_tokens or resume.size > 0, "an indent would land inside a token"

// Whether the next line goes on from its very first byte.
pub fn Trailing.splices_unmarked_lines(self) -> Bool { @splits_tokens and @resume.is_empty() }

// Returns where a line's last mark begins, if some reader would take it to continue the line.
pub fn Trailing.possible_mark(self, line: [u8]) -> Size? {
  (try line.trim_end_chars(@disputed_blanks).strip_suffix(@mark)).size
}

// A line continues the one before if it begins with a space or a tab.
pub type Space =
  | added  // The break adds that blank, and may fall anywhere, as in iCalendar.
  | kept   // The blank is part of the text, so a break has to fall before one, as in a mail header.

// A line continues the one before if it has spaces, and then a mark in this column.
pub data Column {
  number: Positive,  // The first column is 1.
  mark: Ascii,

  // These are read as marks too, but never written.
  other_marks: AsciiSet = ascii_set(""),

  // True if a break vanishes, as in Fortran, and false if it stands for a blank, as in SPICE.
  splits_tokens: Bool = false,

  // True if a line that ends inside a literal is read as padded with spaces up to the limit, as a
  // punched card was. A break inside a literal then has to fall exactly at the limit.
  pads_literals: Bool = false,

  // True if a word of code that begins with digits and an H, past this column, is taken for one of
  // Fortran's Hollerith constants. Its logical line gets no new breaks, and loses none.
  has_hollerith_constants: Bool = false,
} where mark > ' '

internal fn Column.is_marked(self, line: Str) -> Bool {
  mark = line.get(@number - 1) else return false
  (mark == @mark or @other_marks.has(mark)) and line.bytes[..@number - 1].all(byte => byte == ' ')
}

// A kind of string literal. If several could open at one place, the longest opener wins.
pub data Literal {
  // This includes any prefix, as in `b"`. One that begins with a letter has to begin a word.
  open: Mark,
  close: Mark,
  escapes: List<Escape> = [],
  interpolation: Interpolation? = none,
  split: Split = :unbroken,

  // Whether the literal goes on past the end of a line that has no continuation mark.
  is_multiline: Bool = false,
}

// How a literal goes on from one physical line to the next.
pub type Split =
  | unbroken        // It can't, and a mark inside it is only text.
  | in_place        // The format's marks work inside it.
  | reopened(Join)  // It's closed before the break, and opened again after it.

pub data Join {
  // What follows the closing quote, such as " &" for an operator, or " " if adjacent literals join.
  text: Fragment,

  // A literal isn't split if it comes after, or before, one of these characters. They're for what
  // binds tighter than the join, since in `"ab" + "cd".size` the `.size` gets only the last part.
  // Only the literal's own logical line is searched for them.
  not_after: Fragment = "",
  not_before: Fragment = "",

  // Whether the format's marks work inside the literal too. They're then read, but never written.
  is_continued: Bool = false,
} where text.bytes.all(byte => not not_after.has(byte) and not not_before.has(byte))

// Code inside a literal, such as `${…}`. It's never broken. Each `open` in it needs a `close` of
// its own, as does each bracket of their kind, and what it has in quotes is passed over. An escape
// keeps it from opening only by being longer than `open`.
pub data Interpolation {
  open: Mark,
  close: Mark,

  // What ends the code and begins a format spec, outside any brackets, as `:` does in Python's
  // `{day:%b '%y}`. A quote in a format spec is only text.
  spec_mark: Ascii? = none,

  // Whether the format's own literals and comments count inside it, as in Python or JavaScript.
  // Otherwise it's known to hold only ' and " quotes that close on the same line.
  is_ordinary_code: Bool = false,
}

// A sequence that's never broken. If several match at one place, the longest wins.
pub type Escape =
  | exact(Mark)        // This text, such as a doubled quote.
  | before_char(Mark)  // This text, and whichever character follows it.
  | run(Run)

// `lead`, then at most `max` of `chars`, and then `close` if it's there. That covers `\x7f`, `=3D`
// and `&amp;`.
pub data Run { lead: Mark, chars: AsciiSet, max: Size? = none, close: Fragment = "" }

pub data Comment {
  open: Mark,

  // With none, the comment runs to the end of the line.
  close: Mark? = none,
  starts: CommentStart = :anywhere,

  // Whether the format's marks work inside it. If they don't, it's never broken.
  is_continued: Bool = false,

  // Whether it may mean something where it stands, as OpenMP's `!$` does. Rejoining never moves it,
  // and so leaves a break that has one in it as written.
  is_directive: Bool = false,

  // Whether it's a remark, which folding wraps if it's overlong. Each new line repeats the opener,
  // so declare one such as `#:` as a comment of its own.
  is_remark: Bool = false,
}
  where not is_remark or (close is none and not is_continued and not is_directive),
    "a remark is an ordinary comment that runs to the end of its line"

// The first column is that of a logical line, or of any line if the format continues past comments.
pub type CommentStart = anywhere | after_blank | in_first_column

// A way to tell that a comment is for a tool to read.
pub type ToolComment =
  | begins_with(Mark)   // This text, which includes the opener.
  | letters_then(Mark)  // Its first character is followed by any letters, or none, and then this.
  | tagged(Tag)
  | heading(Heading)

// Anywhere in the comment, `lead` is followed by any blanks and then `word`, in either case.
pub data Tag { lead: Mark, word: Mark }

// Every remark in a text's first `lines` lines is a tool's, if one of them has `text`.
pub data Heading { lines: Positive, text: Mark }
