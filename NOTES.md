# Notes

## Open questions about the spec
- A line that has only a mark is continued. But Fortran forbids a line with only `&`, and there the
  package takes it for the mark that resumes, so the statement ends. Should it go on instead?
- In C, an overlong line of blanks is refused if it's below a break that keeps those blanks from a
  backslash. A break in it would change what the text rejoins to, so rule 2 wins over rule 5 there.
  Is that what's wanted?

## Rules that must always hold
1. No line that I get back is longer than my limit, marks included. If that can't be done, I'm
   refused and told where in my input.
2. Rejoining the folded text gives me the same tokens and string values that I put in. Apart from
   remarks, which are left out before rejoining, it rejoins to exactly what my input does.
3. No break falls inside a character or an escape sequence, or changes a number or a Hollerith
   constant that README.md's rule finds.
4. A line that already fits is left exactly as it was.
5. I'm refused only if the format gives no way to break the line, and a token or a string is split
   only if breaks between tokens won't do.
6. A position in rejoined text leads me to the physical line and column that its byte came from.
7. Folded or rejoined Fortran gives me the same statements as before, whichever macros I define, and
   with OpenMP on or off. That's about which lines the macros select, and not how they're expanded.
8. A Python line isn't refused if breaks before the dots of its names would make it fit.
9. Every nonblank character of my comments comes back once, in order, and still in a comment.
10. Wrapping never changes my code, and never makes, loses or changes a directive or a tool's
    comment.
11. The indentation that folding adds never becomes part of a token or of a string's value.
12. A remark that can move never causes a string or a token to be split in a line whose code alone
    needs no such split.
13. Folded or rejoined C means what it did, whether or not blanks may follow a continuing backslash.

## Other rules
- A character is a UTF-8 code point, so a break may fall before a combining accent.
- The input may have continued lines already. Their marks stay, and only the overlong physical lines
  get more breaks. The quotes and joining text of a split literal count as marks, so the string is
  split again sooner than have a break go among them. One goes there only to avoid a refusal, and
  only where a trailing mark stands for a blank.
- If several lines can't be made to fit, the refusal names the first.
- A break copies its line's ending, or that of the line before. A text with no ending at all gets
  the format's `ending`. A byte order mark counts toward the first line.
- Apart from remarks, folding only inserts. It never trims indentation or trailing blanks to make a
  line fit.
- Unless a break simply vanishes, as in C or iCalendar, it needs code on both sides of it. So a
  comment that can't be continued or moved has to fit on one line with the token before it, or it's
  refused.
- A `:reopened` literal isn't split in a `:leading_space(:kept)` format, so one that's too long for
  a line is refused.
- In rule 5, "the format" is its declaration. Python allows a break in `f(` and between two strings
  that touch, but no gap is declared there.
- A Python line may be broken before a dot that directly follows a closing bracket, a name or a
  string, but never in a number, `...` or an f-string's field. Rejoining puts no blank there.
- In C, a `'` inside a number, with a digit or a letter after it, is part of that number.
- A mail header is broken before the first of several blanks, since an editor or a relay may strip
  those at the end of a line. Some stay behind only if the line can't be made to fit otherwise, even
  by a break in a quoted string.
- Where a break stands for a blank, rejoining puts a space in only if two tokens might run together,
  or a comment needs it. No such break is put where a blank would open a comment.
- Rejoining merges two literals only if they're split exactly as the format declares, and merging
  can't change a value. Lines with only a mark may come between them, and the joining text may be on
  one of those. Folding never puts a break between two literals in a way that looks like that.
- `not_after` and `not_before` look past blanks and comments, but only within the logical line. If a
  literal or a comment runs on past its edge, the unseen neighbor is taken to bind tightly.
- Rejoining leaves a hand-written break in, with its mark, if taking it out would change the text.
  That's so in Python's indentation, between quotes that would add up to a triple quote, and where a
  line of C would be left ending with a backslash, or with one and blanks. If several breaks are
  among those blanks, the last stays.
- As for gcc, the blanks after C's backslash include form feeds, vertical tabs and NULs. They're
  kept with it on a last line that has no ending too.
- A Fortran line is the preprocessor's if its first nonblank character is a `#` that isn't fixed
  form's mark. So is each line that a trailing backslash adds to it, even if blanks follow the
  backslash. Those are never broken, moved or joined, so an overlong one is refused.
- Rejoining leaves a Fortran statement's break as written if it has a preprocessor line or an OpenMP
  comment in it. That comment begins with `!$`, or in fixed form `C$`, `c$` or `*$`, and may follow
  code. The comments of the other breaks move in front of the statement.
- Each branch of an `#if` goes on from what was open before it. Conditions aren't evaluated, so if
  some ways through leave a string open and others don't, the statement that goes on from there
  keeps all of its breaks, and an overlong line of it is refused.
- If a fixed-form string runs into a break that stays, and its card is joined to the one before,
  rejoining writes out the blanks that padded the card.
- The rule for Hollerith constants reads a word across breaks, so `5` and `HHELLO` on two cards make
  one, and `C` and `2H6` don't.
- A trailing mark with no line after it is kept as text. An empty line is never continued by a
  leading space or a column's mark.
- Rejoining pads a first line that ends before a mark's column, such as a lone Fortran label.
- Where short lines are padded, as in fixed-form Fortran, a string is refused if no layout keeps its
  doubled quotes and multibyte characters off the margin.
- If a format's marks combine with its other syntax, as a mark `-` would with comments that open
  with `--`, a break that would be misread is refused as `:ambiguous`. No other layout is tried.

### Indentation
- If a format has a trailing mark and an `indent` above zero, a new continuation line begins with
  its statement's indentation, and then that indent. One that goes on inside a string, with no
  second mark or new quote, gets neither.
- A statement's indentation is the spaces and tabs that begin its first line, past any byte order
  mark and up to any form feed. Only continuation marks tie lines into a statement, even those whose
  breaks stay. A backslash that's part of a raw string isn't one.
- If that line begins inside a string, and the string is broken among those blanks, the ones after
  the break count too. So folding never changes a statement's indentation.
- An overlong line is folded without it if it would otherwise be refused, or have a string or a
  token split where breaks between tokens would do, or a token where splitting a string would do.
- If a continued line has the indentation already, and its first token is too long for that, a break
  goes before the token and leaves the line with only a mark. That's not done in Fortran. No break
  goes inside the indentation, so the line is refused if that leaves no room for a mark.
- Where rejoining takes out the format's indent, it takes out the statement's indentation too, if
  the line begins with both in full. The blank of a mark such as Basic's ` _` is never part of
  either. So a line with only a mark is continued, however many blanks come first, and so is one
  with a mark and a comment if the format continues past comments.
- So a line that goes without the indentation never begins with enough of the text's own blanks to
  pass for it. It's broken elsewhere, or gets the indentation after all.

### Remarks
- An overlong remark on its own line is wrapped between words, with as many on each line as fit.
  Blanks at a break or at its end go. Rejoining never merges remarks.
- Each new line repeats the indentation, the opener as written, and the blanks after that, or one
  space if there are none.
- A word that's too long for a new line still starts one, unless it's the first. It's split at the
  last character that fits. With no room for a character, the line is refused as too long.
- A break that would make a tool's comment falls earlier, between words if it can. If it can't fall
  earlier at all, it falls inside the next word.
- A remark after code stays if breaks in the code will do. Otherwise it moves to just above its
  physical line, with that line's indentation (none in fixed form), and is wrapped there. The blanks
  before it go, and the code is folded as if it had never had it.
- It also moves if staying would split a string or a token where breaks between tokens would do, or
  a token where splitting a string would do. A break before a dot is between tokens. If the splits
  are no worse either way, it moves if only that lets the code have its statement's indentation.
- It goes just below if its line begins after Python's backslash or inside a string, or has an
  earlier comment. So does one on a text's first card, if that has a mark and comes just after an
  indented comment, which it's taken to continue. One in an f-string's field is left alone.
- A remark isn't moved if that would change how the code is read. That's so where a Python line
  would be left ending with a backslash, where two quotes would meet at fixed form's margin, and in
  a statement that keeps all of its breaks, since there a `!` may not open a comment.
- A remark is neither wrapped nor moved if its line has a stray carriage return.

### Directives
- A directive is broken only at gaps between its tokens, chosen as in code. In free form the line
  ends with `&`. In both forms the next repeats the indentation and the sentinel of its physical
  line, and adds `&`. A remark after a directive is like one after code.
- In free form, a sentinel that runs on into a name, as in `!$ompx`, begins no directive.
- Rejoining takes out a directive's breaks, hand-written ones too. In free form, all goes from the
  first `&` through the sentinel, or through a second `&` if one comes next after any blanks. In
  fixed form, any mark in column 6 counts.
- A break stays if it has a comment, a string or another line in it, or its sentinels are of
  different kinds.
- A directive keeps all of its breaks, and an overlong line of it is refused, if one of its strings
  is never closed, or runs into a preprocessor line or the other kind of sentinel. From there on, so
  does any directive whose first line has a continuation's mark.
