// Reads a statement's indentation from its first line, and finds it again on the others.

import ./byte_order_mark
import ./declarations { Format, Trailing }
import ./lexer { Context, blanks }
import ./logical { Indentation, LogicalLine }

// Has the indentation of the statement that's being read. It's empty in a format whose continuation
// lines don't repeat it.
pub type Tracker {
  pub readonly current: Indentation = Indentation {},

  // Where it ends in the logical line, if that begins in a literal or a comment. A break may have
  // fallen among its blanks there, as it never does in code.
  open_end: Size? = none,

  // The line that comes after the last break that had to stay, and its statement's indentation.
  carried: (Size, Indentation)? = none,
}

pub fn Tracker.new() -> Tracker { Tracker {} }

// Moves on to a logical line that has only its first piece so far.
pub fn Tracker.begin(edit self, logical: LogicalLine, format: Format) {
  :trailing(trailing) = format.continuation else return
  if trailing.indent == 0 { return }

  @open_end = none
  if @carried is some((line, carried)) and line == logical.pieces[0].line {
    @current = carried
    return
  }

  start = byte_order_mark.size_in(logical.text)
  line = logical.text[start..]
  all_blanks = line[..line.skip(0, blanks)]
  if logical.context == :code or all_blanks.is_empty() {
    @current.set(all_blanks)
    return
  }

  @current.set(own_blanks(line, trailing))
  end = start + @current.text().size
  if end > 0 { @open_end = end }
}

// Takes in the blanks that begin the logical line's newest piece, if only a break parts them from
// the indentation so far. So folding never changes a statement's indentation.
pub inline fn Tracker.extend(edit self, logical: LogicalLine, format: Format) {
  end = @open_end else return
  :trailing(trailing) = format.continuation else panic("no other has an indentation")
  [.., earlier, piece] = logical.pieces else panic("one has just been added")

  (closing, open) = reopening_in(logical.context, format)
  if logical.text.slice(end, earlier.end()) != closing[..] { return }

  more = own_blanks(logical.text[piece.at..].strip_prefix(open) else return, trailing)
  @current.add(more)
  @open_end = piece.at + open.size + more.size
}

// Returns what a break in this context has before its marks, and after them.
fn reopening_in(context: Context, format: Format) -> (Text, Str) {
  :literal(index) = context else return ("", "")
  literal = format.literals[index]
  :reopened(join) = literal.split else return ("", "")
  (literal.close + join.text, literal.open)
}

// Keeps the indentation for the logical line that begins at `index`, after a break that stays.
pub fn Tracker.carry_to(edit self, index: Size) { @carried = (index, @current) }

// Returns how many blanks go from the start of a continuation line that has no second mark. Any
// beyond the statement's indentation and the format's indent may have been in the logical line.
pub fn Tracker.margin_size(self, line: Str, trailing: Trailing) -> Size {
  (margin, statement) = (own_blanks(line, trailing), @current.text())
  if margin.strip_prefix(statement) is some(rest)
      and indent_size(rest, trailing) == trailing.indent {
    return statement.size + trailing.indent
  }

  indent_size(margin, trailing)
}

fn indent_size(margin: [u8], trailing: Trailing) -> Size {
  margin.first_items(trailing.indent).skip(0, " ")
}

// Returns the blanks that begin a line. That of a mark such as ` _` isn't among them, since it
// would be no mark without it.
fn own_blanks(line: Str, trailing: Trailing) -> Str {
  line[..line.trim_suffix(trailing.mark).skip(0, blanks)]
}
