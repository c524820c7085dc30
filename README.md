# linefold

Some formats cap the length of a line, as Fortran, iCalendar and mail do, and a program that
generates them can easily write one that's too long. This Stet package breaks such lines with the
format's own continuation marks. It closes and reopens a string where it has to, and wraps long
comments. It can also rejoin continued lines, and tell you where each byte came from.

## Folding and rejoining
Add the package to your project with `stet add DIR local/linefold`, where DIR is this folder. Then
put this in src/main.stet, and run it with `stet run src/main.stet`.

```stet
import local/linefold
import local/linefold/formats

fn main() {
  python = formats.python(32)
  folded = linefold.fold(`warn(level(2, 5), "the north pump has stopped, so call Ann")`, python)
  Console.print(folded)

  joined = linefold.rejoin(folded, python)
  Console.print(joined.text)
  if joined.position_of(1, 56) is some(at) { Console.print("Ann is at {at.line}:{at.column}") }
}
```

It prints the folded line, the rejoined one, and the place where `Ann` is in the folded text.

```text
warn(level(2, 5), \
    "the north pump has " \
    "stopped, so call Ann")
warn(level(2, 5), "the north pump has stopped, so call Ann")
Ann is at 3:23
```

| Call | What it does |
|-|-|
| `fold(text, format)` | It breaks the lines that are over the limit, and wraps their comments. If one can't be made to fit, it fails with a `Refusal` that says where. |
| `rejoin(text, format)` | It returns a `Joined`, whose `text` has each continued line on one line. A hand-written break stays if taking it out would change the text's meaning. |
| `joined.position_at(offset)` | It returns the line, column and offset that a byte of `joined.text` had before rejoining. |
| `joined.position_of(line, column)` | It does the same for a line and column of `joined.text`. |
| `fits(text, limit)` | It says whether every line is within the limit. |

Limits, columns and offsets are in bytes. Lines and columns count from 1. A limit includes the
marks, but not the LF or CR LF.

Breaks go in gaps between tokens, at shallow nesting, and best of all after a comma. In Python, or
any format with `breaks_before_dots`, there's a gap between a closing bracket and a dot, and if gaps
won't do, a break goes before the dot after a name or a string. A string is split only if none of
those will do, and a token only as a last resort, where the format allows it.

### Trying it from a shell
demo/filter folds or rejoins its standard input. Run it from this folder:

```sh
echo 'total = add(alpha_value, beta_value, gamma)' | stet run demo/filter/main.stet -- fold python 30
```
```text
total = add(alpha_value, \
    beta_value, gamma)
```

Its arguments are `fold` or `rejoin`, a format and a limit. The format is `c`, `python`, `f90`,
`f77`, `icalendar` or `mail`. It exits with 1 if the text is refused. For large texts, build it once
with `stet build demo/filter/main.stet -o tmp/filter`, and run that.

### Time and memory
Time grows in step with the text and its result. Memory was measured on texts of up to 23 MB.
Folding ordinary code took about ten times the text's size, and rejoining it took half of that.

Awkward texts need more. Allow ten times the larger of the text and its result, and add both of
these:
- Each line takes up to 200 bytes, or 400 if it's continued past a comment.
- Each byte of the longest line takes up to 110 bytes to fold, or 230 if it's indented or in fixed
  form. That can double again on a first line that has both a byte order mark and a comment.

## Formats
formats.stet has the ready-made formats `c`, `python`, `fortran_free`, `fortran_fixed`, `icalendar`
and `mail_headers`. To declare your own, give a limit, a way to continue a line, and the format's
literals and comments. This one is a small Basic, which demo/main.stet uses.

```stet
import local/linefold { Comment, Format, Join, Literal, Trailing }

const basic = Format {
  limit: 40,
  continuation: :trailing(Trailing { mark: " _", indent: 2 }),
  literals: [
    Literal {
      open: `"`,
      close: `"`,
      escapes: [:exact(`""`)],
      split: :reopened(Join { text: " &", not_before: "." }),
    },
  ],
  comments: [Comment { open: "'" }],
}
```

| Continuation | How a line is continued |
|-|-|
| `:trailing(Trailing { mark: "&" })` | It ends with a mark, and a second mark may begin the next line. |
| `:leading_space(:added)` or `(:kept)` | The next line begins with a blank. |
| `:column(Column { number: 6, mark: '&' })` | The next line has a mark in a fixed column. |

| A literal's `split` | How it's broken |
|-|-|
| `:unbroken`, the default | It's never broken. |
| `:in_place` | A break inside it is marked like any other. |
| `:reopened(Join { text: " +" })` | It's closed, followed by the joining text, and opened again on the next line. |

The package knows only what you declare, so declare every kind of literal, escape and comment that
your generator writes. src/declarations.stet explains each field. The rest of this section has the
rules that you're likeliest to meet, and NOTES.md has the finer ones.

### Indentation
In Python, free-form Fortran and any other format with a trailing mark and an `indent` above zero, a
new continuation line begins with its statement's indentation, and then has the format's own indent
and marks. Other formats, directives and wrapped remarks don't get it, and it never goes into a
string's value.

```text
        y = g(alpha_value, beta_value, \
            gamma_value, delta_value, \
            epsilon)
```

A statement's indentation is the spaces and tabs that begin its first line, copied as written. Only
continuation marks tie lines into a statement, so a line inside Python's brackets or triple quotes
has its own.

It counts toward the limit, so there may be more lines. **An overlong line is folded without it**
if it would otherwise be refused, or have a string or a token split where better breaks would do.
That line's new lines then get only the format's indent. A line that's continued already can give it
up too, by a break that leaves only a mark there. **A continued line may be refused if its own
indentation leaves no room for a mark.** Rejoining merges a split string across a line that has only
a mark.

Where rejoining takes out the format's indent, it takes out the statement's indentation too, if the
line begins with both in full. From any other line it takes at most the format's indent.

### Remarks
A remark is an ordinary comment that runs to the end of its line, in Python or either Fortran. `#:`,
`!>` and `!!` count as openers too. In a format of your own, give the `Comment` `is_remark: true`,
and list any `tool_comments`.

An overlong remark is wrapped between words. One that follows code stays there if breaks in the code
will do. Otherwise it moves above its line, or below if that line begins after Python's backslash or
inside a string. It also moves sooner than have a string or a token split where better breaks would
do, or the code go without its statement's indentation. Rejoining never merges remarks.

A tool's comment is never wrapped or moved by folding, so its line is refused unless breaks in the
code will do. No break makes one. The ready-made formats know these:
- In Python, a comment is a tool's if it begins with `#!`, or has a `#` followed, after any blanks,
  by `type:`, `noqa`, `pragma:`, `pylint:` or `fmt:`, in either case.
- Every comment in Python's first two lines is a tool's if one there has `coding:` or `coding=`.
- In Fortran, a comment is a tool's if its first character is followed by any letters, or none, and
  then `$`.

**Other tools' comments are wrapped** and moved like any remark, such as `# mypy:` and `!f2py`.

### Python
Python ends a line at a CR that no LF follows, and this package doesn't. So **a Python text with a
lone CR anywhere is never changed.** Rejoining returns it as it is, and so does folding if every
line fits. Otherwise it's refused as `:ambiguous` at the first such CR, before any other refusal.
A format of your own gets this rule with `ends_lines_at_cr`.

### C
gcc continues a line whose backslash has only blanks after it, and standard C doesn't. The result
means what the input does in both readings. Rejoining doesn't join such a line, and leaves a break
as written if taking it out would make one. Folding keeps the backslash, its blanks and the line
ending together, and refuses the line as too long if they can't fit.

### Fortran
A line between statements that begins with `!$omp` or `!$acc`, in either case, is a directive. In
fixed form that sentinel fills columns 1 to 5, and may begin with `C` or `*`. A directive is broken
only between tokens, and each new line repeats the sentinel and adds `&`. Rejoining takes out such
breaks, hand-written ones too.

A preprocessor line is never broken, moved or joined. Rejoining leaves a statement's break as
written if it has such a line or an OpenMP comment in it.

In fixed form, whose lines are called cards, a statement is taken to have a Hollerith constant if,
outside its margin, strings and comments, a word begins with digits that are directly followed by
`H` or `h`. An overlong line of such a statement is refused as too long, and rejoining leaves its
breaks as written. The rule also catches the likes of `REAL*8HEIGHT`.

## Limits
The ready-made formats don't know everything about their languages.

### What can change a text's meaning
**These can change a text's meaning, or make it invalid, without a refusal.**

In Python:
- The format is only for Python 3. Python 2's `ur"…"` loses its prefix when it's split.
- A break in the code can take `# type: ignore` to a later line than the code that it's about.

In C:
- C++'s raw strings aren't known, so a break inside one becomes part of its value.
- A trigraph is kept whole, unless it's in a comment or split already. But `??/` isn't read as a
  backslash, so a break can fall in its escape.

In both forms of Fortran:
- Macros, `/* */` comments and included files aren't known. A break in a macro's name or arguments
  changes how it's expanded.
- Splitting a string exposes its second part to the preprocessor, which may expand a macro there, or
  find a `/*`.
- A preprocessor joins a comment that ends with `\` to the next line. So if such a remark moves
  above its code, it hides that code.
- Other compilers' directives, such as `!DIR$`, aren't known. Rejoining may move one out of a break,
  or make one of a remark.
- The code on a `!$` line, which is compiled only with OpenMP, isn't read. A string is misread if
  just one of its quotes is there.
- Backslash escapes, which some compilers allow, aren't known. A break can fall in one, and `\'` is
  taken to end a string.

In free form:
- A line with only `&`, which the standard forbids, ends its statement.
- Hollerith constants aren't known, so a quote or a `!` in one is taken to open a string or a
  comment.

In fixed form:
- A break changes the value of a Hollerith constant that the rule above misses, such as `5 HHELLO`
  or `1X5HHELLO`.
- Sequence numbers past the limit become code.
- A mark after a tab in the margin is missed, and the new card of a `D` debugging line gets no `D`.
- A string can be broken just after a `\`, and a preprocessor then joins that line to the next.
- If a doubled quote has an `#else` or `#elif` between its halves, folding the first card can part
  them.
- If a text's first card has a mark and comes just after an indented comment, rejoining drops the
  mark.

In mail:
- The end of the headers isn't known, so a body is folded and rejoined like headers. So is an mbox's
  `From ` line.
- A subject may be broken right after `Subject:`, and some parsers then read a leading space.

### What can be refused or rejected
**These can't change a text's meaning.**

- In Python, no break falls in `f(`, after a dot, or between two strings that touch. So a line may
  be refused that could have fit.
- In C, an overlong line of only blanks is refused if it's below a break that stays to keep those
  blanks from a backslash.
- Fortran has no gap beside `.and.` or `%`. So a long run of those is split inside a token, or is
  refused if it's in a directive.
- Fortran's cap on continuation lines isn't known, and nor is the rule that fixed form's END mustn't
  be continued. A strict compiler may reject the result.
- The conditions of Fortran's `#if` aren't evaluated. If only some ways through leave a string open,
  the statement keeps all of its breaks, and an overlong line of it is refused.
- In mail, a backslash hides the blank after it, even in a subject, so no break falls there.

Three rare texts are refused though they could fit:
- One is a fixed-form text whose first card is overlong and has `!` for its mark.
- Another is a Python remark with a word of one character, a line's worth of blanks, and then a word
  such as `type:` or `noqa`.
- The third is a continued Python line that begins with a separate adjacent string, and lacks a
  byte. A part of a string that was split doesn't have this problem.

## What is proved, and what is only tested
### Proved
The compiler proves these for any text and any format. In all of them, a line ends only at LF or
CR LF.

- Every line that `fold` returns fits, marks and indentation included. This follows from how lines
  are planned and written, with no check at run time.
- Each line that fits comes back unchanged, with its ending and in its place among the others. A
  text whose lines all fit is never refused.
- A refusal as `:too_long` names a line of the input that's over the limit.
- A line is refused as too long only if it can't be made to fit. Just one part of that is proved:
  the search for breaks misses no choice that fits, among the places that it's given. Finding those
  places, and trying again without the indentation or the remark, is only tested.
- A wrapped remark keeps its words, once each and in order. Just one part of that is proved:
  dividing the words among lines drops only blanks. Finding the remarks, and writing their new
  lines, is only tested.
- In a format with `ends_lines_at_cr`, a text with a lone CR is rejoined to itself. If it has an
  overlong line, folding refuses it at the offset of the first such CR.
- `fits` is false exactly when some line is over the limit.
- `fold` and `rejoin` never loop forever.
- `position_at` returns none only for an offset outside the text. That its answer is right is only
  tested.

Nothing proves that a text with an overlong line is ever accepted, that `rejoin` reads a text
rightly, or that a call never panics. Many indexes and slices are checked at run time.

### Checked on every call
These aren't proved beforehand, but `fold` checks them whenever it breaks a line.

- The result rejoins to exactly the same bytes as the input does, or else it's refused. If a remark
  was wrapped or moved, both are compared without their remarks and their last line ending. Tools'
  comments are compared in full. This uses the package's own `rejoin`, so it can't notice a format
  that's declared wrongly, or text that the package misreads. The readers below test for that.
- No break falls inside a character, since cutting a text there would panic.

### Only tested
The tests try these on chosen cases, and on text that's drawn at random.

- Folded and rejoined text keeps its tokens and string values. Separate readers judge that, on drawn
  text that's already continued by hand.
  - Python's own parser judges Python, on syntax no newer than 3.11's.
  - gcc's preprocessor judges C, and so does a small reader in tests/, for both readings of a
    backslash and blanks.
  - Small readers in tests/, written from the standards, judge both Fortrans, iCalendar and mail.
    Python's mail parser also reads one sample.
  - A small Basic in tests/ judges strings that an operator joins, by working out their values.
  - Small readers in tests/ judge formats with drawn comment openers, closers and escapes.
  - Fortran, iCalendar and Python 3.12's nested f-strings haven't been tried on anyone else's
    reader.
- No break falls inside an escape, a doubled quote or an interpolation.
- Drawn Fortran keeps its statements in every branch of its `#if`s, with OpenMP on and off, as a
  small preprocessor in tests/ judges. Rejoining leaves just the breaks that have a preprocessor
  line or an OpenMP comment in them.
- Drawn remarks are wrapped and moved as a plain model in tests/ says. Their characters all come
  back in comments, the code stays the same, and no tool's comment is made or lost. Python's own
  parser and tokenizer, and the small Fortran readers, judge that.
- Drawn directives keep their tokens, as a small reader written from OpenMP's standard judges, and
  get the breaks that code would. Rejoining leaves just the breaks that have something in them.
- No break changes a number, or a Hollerith constant that the rule finds.
- A line is refused only if it can't be made to fit, and a dotted name, a string or a token is split
  only if no better breaks will do. Drawn lines are compared with a plain search over the places
  that their format allows. For mail only the refusals are compared, and only there are the lines
  continued already.
- New lines get their statement's indentation, and go without only to avoid a refusal or a worse
  split. The same search judges that, on lines that aren't continued already.
- A remark moves sooner than have its code split worse. The same search judges that too.
- A drawn line of Python or Basic that's been folded can be folded again, at any narrower limit that
  the whole line could be folded at, if its indentation leaves room for a mark.
- A drawn statement that begins inside a string is folded, however many blanks begin it.
- The cheapest breaks are chosen.
- `position_at` and `position_of` lead each byte back to its line and column, in every kind of
  format.
- No call panics, even on drawn formats whose marks clash.
