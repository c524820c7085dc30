// The marks that folding writes around a break, and the room that they take.

import ./byte_order_mark
import ./declarations { Format }
import ./lexer { Context, Lexer }
import ./planner { Break }

// The marks that go before and after the line ending of a break.
pub data Seam {
  tail: Text = "",
  head: Text = "",
  must_fill: Bool = false,

  // Whether a statement's indentation may go before the head.
  takes_indentation: Bool = false,
}

// What the breaks of one line are written with: a seam for each context, and the indentation of the
// line's statement.
pub data Seams { all: [Seam], indentation: Str }

// Every line has a seam for code, which comes first.
pub const code_index = 0

// Returns the seams in the order that `index_for` gives.
pub fn of_format(format: Format) -> List<Seam> {
  in_code = match format.continuation {
    :trailing(marks) => Seam {
      tail: marks.mark,
      head: " ".repeat(marks.indent) + marks.resume,
      takes_indentation: true,
    }
    :leading_space(:added) => Seam { head: " " }
    :leading_space(:kept) => Seam {}
    :column(column) => Seam { head: "{" ".repeat(column.number - 1)}{Char(column.mark)}" }
  }

  // With no mark after it, an indent would become part of a literal.
  drops_indent = format.continuation is :trailing(trailing) and trailing.resume.is_empty()
  in_place = if drops_indent { Seam { tail: in_code.tail } } else { in_code }
  in_literals = format.literals.map(literal => {
    :reopened(join) = literal.split
      else return Seam { ..in_place, must_fill: format.pads_literals() }

    Seam {
      ..in_code,
      tail: literal.close + join.text + in_code.tail,
      head: in_code.head + literal.open,
    }
  })

  [in_code, in_place] + in_literals
}

// Returns the only seam of a directive's line, which is for code. It repeats the line as far as its
// sentinel.
pub fn of_directive(line: Str, lexer: Lexer) -> Seam {
  text = byte_order_mark.strip(line)
  (end, _) = lexer.sentinel_of(text) else panic("each line of a directive has one")
  match lexer.format.continuation {
    :trailing(marks) => Seam { tail: marks.mark, head: text[..end] + marks.resume }
    :column(column) => Seam { head: "{text[..end]}{Char(column.mark)}" }
    :leading_space(_) => panic("no sentinel is found in such a format")
  }
}

pub table index_for(context: Context) -> Size {
  :code           => code_index
  :literal(index) => 2 + index
  else            => 1
}

// Returns a break whose new line gets the statement's indentation, if its seam takes that.
pub inline fn Seams.indented_break(self, at: Size, index: Size) -> Break {
  bare = @bare_break(at, index)
  if not @all[index].takes_indentation { return bare }

  Break { ..bare, head: @indentation.size + bare.head, is_indented: true }
}

// Returns a break whose new line goes without the statement's indentation, if it can.
pub inline fn Seams.flush_break(
  self,
  at: Size,
  index: Size,
  blanks_after: Size,
  limit: Size,
) -> Break {
  bare = @bare_break(at, index)
  could_pass = blanks_after >= @indentation.size
    and @indentation.starts_with(" ")
    and @all[index].head.is_blank()
  if not could_pass { return bare }

  // After only the format's indent, as many blanks as the statement's indentation could pass for
  // it, and rejoining would take them out. So the line is indented after all, unless it would have
  // more room if it were only kept too short for those blanks.
  indented = @indented_break(at, index)
  reserved = limit - @indentation.size
  if indented.head <= reserved {
    indented
  } else {
    Break { ..bare, head: max(bare.head, reserved) }
  }
}

inline fn Seams.bare_break(self, at: Size, index: Size) -> Break {
  seam = @all[index]
  Break { at, tail: seam.tail.size, head: seam.head.size, seam: index, must_fill: seam.must_fill }
}
