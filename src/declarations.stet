// The types in which a user describes a format. They hold no logic.

// Text that's written within one line, such as a joining operator.
pub type Fragment = Text where not it.has('\n') and not it.has('\r')

// A fragment that can be searched for, such as a quote or a continuation mark.
pub type Mark = Text where it.size > 0 and not it.has('\n') and not it.has('\r')

pub data Format {
  literals: List<Literal> = [],
  comments: List<Comment> = [],

  // The escape sequences that count outside literals, as in iCalendar or a shell.
  escapes: List<Escape> = [],

  // There's a gap between tokens beside each blank, inside each bracket, beside each separator, and
  // at both ends of a run of operators. So list every character of an operator such as `:=`, or
  // none of them.
  open_brackets: AsciiSet = ascii_set("([\{"),
  close_brackets: AsciiSet = ascii_set(")]}"),
  separators: AsciiSet = ascii_set(","),
  operators: AsciiSet = ascii_set(""),

  // Whether the letters that open a literal or a comment may be in either case.
  ignores_case: Bool = false,
}

// A kind of string literal. If several could open at one place, the longest opener wins.
pub data Literal {
  // This includes any prefix, as in `b"`. One that begins with a letter has to begin a word.
  open: Mark,
  close: Mark,
  escapes: List<Escape> = [],
  interpolation: Interpolation? = none,

  // Whether the literal goes on past the end of a line that has no continuation mark.
  is_multiline: Bool = false,
}

// Code inside a literal, such as `${…}`. It's never broken. Each `open` in it needs a `close` of
// its own, and what it has in single or double quotes is passed over.
pub data Interpolation { open: Mark, close: Mark }

// A sequence that's never broken. If several match at one place, the longest wins.
pub type Escape =
  | exact(Mark)        // This text, such as a doubled quote.
  | before_char(Mark)  // This text, and whichever character follows it.
  | run(Run)

// `lead`, then at most `max` of `chars`, and then `close` if it's there. That covers `\x7f`, `=3D`
// and `&amp;`.
pub data Run { lead: Mark, chars: AsciiSet, max: Size? = none, close: Fragment = "" }

pub data Comment {
  open: Mark,

  // With none, the comment runs to the end of the line.
  close: Mark? = none,
  starts: CommentStart = :anywhere,
}

pub type CommentStart = anywhere | after_blank | in_first_column
