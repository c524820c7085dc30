# Notes

## Rules that must always hold
1. No line that I get back is longer than my limit, marks included. If that can't be done, I'm
   refused and told where in my input.
2. Rejoining the folded text gives me the same tokens and string values that I put in, so no
   indentation that folding adds becomes part of either, and wrapping never changes my code. Apart
   from remarks, which are left out before rejoining, it rejoins to exactly what my input does.
3. No break falls inside a character or an escape sequence, or changes a number or a Hollerith
   constant that README.md's rule finds.
4. A line that already fits is left exactly as it was.
5. I'm refused only if the format, as it's declared, gives no way to break the line. A token or a
   string is split only if breaks between tokens won't do, and never for the sake of a remark that
   can move. In Python, a break before the dot of a name is one of those ways, and is between
   tokens. Rule 2 outranks this one, and README.md's limits list the texts that are refused anyway.
6. A position in rejoined text leads me to the physical line and column that its byte came from.
7. Folded or rejoined code means what it did, however it's built. Fortran gives me the same
   statements whichever macros I define, and with OpenMP on or off. That's about which lines the
   macros select, and not how they're expanded. C means the same whether or not blanks may follow a
   continuing backslash.
8. Every nonblank character of my comments comes back once, in order, and still in a comment.
   Wrapping never makes, loses or changes a directive or a tool's comment.

## Other rules
These add to what SPEC.md and README.md say.

### Folding
- A character is a UTF-8 code point, so a break may fall before a combining accent.
- Apart from remarks, folding only inserts. It never trims indentation or trailing blanks to make a
  line fit.
- In a line that's continued already, the marks stay, and only the overlong physical lines get more
  breaks. The quotes and joining text of a split literal count as marks, so the string is split
  again sooner than have a break go among them. One goes there only to avoid a refusal, and only
  where a trailing mark stands for a blank.
- If several lines can't be made to fit, the refusal names the first.
- A break copies its line's ending, or that of the line before. A text with no ending at all gets
  the format's `ending`. A byte order mark counts toward the first line.
- Unless a break simply vanishes, as in C or iCalendar, it needs code on both sides of it. So a
  comment that can't be continued or moved has to fit on one line with the token before it, or it's
  refused.
- A `:reopened` literal isn't split in a `:leading_space(:kept)` format, so one that's too long for
  a line is refused.
- `not_after` and `not_before` look past blanks and comments, but only within the logical line. If a
  literal or a comment runs on past its edge, the unseen neighbor is taken to bind tightly.
- If a format's marks combine with its other syntax, as a mark `-` would with comments that open
  with `--`, a break that would be misread is refused as `:ambiguous`. No other layout is tried.

### Rejoining
- Where a break stands for a blank, rejoining puts a space in only if two tokens might run together,
  or a comment needs it. No such break is put where a blank would open a comment.
- Rejoining merges two literals only if they're split exactly as the format declares, and merging
  can't change a value. Lines with only a mark may come between them, and the joining text may be on
  one of those. Folding never puts a break between two literals in a way that looks like that.
- A hand-written break stays, with its mark, in Python's indentation, between quotes that would add
  up to a triple quote, and where a line of C would be left ending with a backslash. If several
  breaks are among the blanks after that backslash, the last stays.
- A trailing mark with no line after it is kept as text. An empty line is never continued by a
  leading space or a column's mark.
- Rejoining pads a first line that ends before a mark's column, such as a lone Fortran label.

### Indentation
- A new line that goes on inside a string, with no second mark or new quote, gets neither its
  statement's indentation nor the format's indent.
- A statement's indentation begins past any byte order mark, and ends at any form feed. A mark ties
  lines into a statement even if its break stays, but a backslash that's part of a raw string isn't
  a mark.
- If a statement begins inside a string, and the string is broken among its first blanks, the ones
  after the break count too. So folding never changes a statement's indentation.
- A continued line gives up the indentation by a break just before its first token. That's not done
  in Fortran, and no break goes inside the indentation.
- The blank of a mark such as Basic's ` _` is never part of the indentation or the indent. So a line
  with only a mark is continued, however many blanks come first, and so is one with a mark and a
  comment if the format continues past comments.
- A line that goes without the indentation never begins with enough of the text's own blanks to pass
  for it. It's broken elsewhere, or gets the indentation after all.

### Remarks
- A wrapped remark has as many words on each line as fit. Blanks at a break or at its end go.
- Each new line repeats the indentation, the opener as written, and the blanks after that, or one
  space if there are none.
- A word that's too long for a new line still starts one, unless it's the first. It's split at the
  last character that fits. With no room for a character, the line is refused as too long.
- A break that would make a tool's comment falls earlier, between words if it can. If it can't fall
  earlier at all, it falls inside the next word.
- A remark that moves goes next to its own physical line, with that line's indentation (none in
  fixed form), and is wrapped there. The blanks before it go, and the code is folded as if it had
  never had it.
- It moves for the sake of the statement's indentation only if the splits are no worse either way.
- It also goes below a line that has an earlier comment, and below a text's first card, if that has
  a mark and comes just after an indented comment, which it's taken to continue.
- A remark isn't moved if that would change how the code is read. That's so where a Python line
  would be left ending with a backslash, where two quotes would meet at fixed form's margin, and in
  a statement that keeps all of its breaks, since there a `!` may not open a comment.
- A remark is neither wrapped nor moved if it's in an f-string's field, or if its line has a stray
  carriage return.

### Python, C and mail
- No break falls before a Python dot that's in a number, `...` or an f-string's field. Rejoining
  puts no blank where a break stood before a dot.
- In C, a `'` inside a number, with a digit or a letter after it, is part of that number.
- As for gcc, the blanks after C's backslash include form feeds, vertical tabs and NULs. They're
  kept with it on a last line that has no ending too.
- A mail header is broken before the first of several blanks, since an editor or a relay may strip
  those at the end of a line. Some stay behind only if the line can't be made to fit otherwise, even
  by a break in a quoted string.

### Fortran
- A line is the preprocessor's if its first nonblank character is a `#` that isn't fixed form's
  mark. So is each line that a trailing backslash adds to it, even if blanks follow the backslash.
- An OpenMP comment begins with `!$`, or in fixed form `C$`, `c$` or `*$`, and may follow code. The
  comments in the breaks that rejoining takes out move in front of the statement.
- Each branch of an `#if` goes on from what was open before it.
- Where short lines are padded, as in fixed form, a string is refused if no layout keeps its doubled
  quotes and multibyte characters off the margin.
- If a fixed-form string runs into a break that stays, and its card is joined to the one before,
  rejoining writes out the blanks that padded the card.
- The rule for Hollerith constants reads a word across breaks, so `5` and `HHELLO` on two cards make
  one, and `C` and `2H6` don't.

### Directives
- A directive's gaps are chosen as in code. In free form its line ends with `&`. In both forms the
  next repeats the indentation of its physical line, as well as the sentinel. A remark after a
  directive is like one after code.
- In free form, a sentinel that runs on into a name, as in `!$ompx`, begins no directive.
- In free form, rejoining takes out all from the first `&` through the sentinel, or through a second
  `&` if one comes next after any blanks. In fixed form, any mark in column 6 counts.
- A break stays if it has a comment, a string or another line in it, or its sentinels are of
  different kinds.
- A directive keeps all of its breaks, and an overlong line of it is refused, if one of its strings
  is never closed, or runs into a preprocessor line or the other kind of sentinel. From there on, so
  does any directive whose first line has a continuation's mark.
