# linefold

A Stet package for generators whose target format caps the length of a line. It breaks overlong
lines with the format's own continuation marks, closes and reopens string literals where it has to,
wraps long comments, and rejoins continued lines. Add it to a project with
`stet add DIR local/linefold`.

```stet
import local/linefold
import local/linefold/formats

fn main() {
  python = formats.python(32)
  folded = linefold.fold(`warn(level(2, 5), "the north pump has stopped, so call Ann")`, python)
  Console.print(folded)

  joined = linefold.rejoin(folded, python)  // joined.text is the line above again.
  if joined.position_of(1, 56) is some(at) { Console.print("Ann is at {at.line}:{at.column}") }
}
```
```text
warn(level(2, 5), \
    "the north pump has " \
    "stopped, so call Ann")
Ann is at 3:23
```

| Call | What it does |
|-|-|
| `fold(text, format)` | Breaks the lines that are over the limit, and wraps their remarks. If one can't be made to fit, it fails with a `Refusal` that says where. |
| `rejoin(text, format)` | Returns a `Joined`, whose `text` has one line for each logical line. A hand-written break stays if taking it out would change the text's meaning. |
| `joined.position_at(offset)` | The physical line, column and offset of a byte of `joined.text`. |
| `joined.position_of(line, column)` | The same, from a line and column of `joined.text`. |
| `fits(text, limit)` | Whether no line is over the limit. |

Limits, columns and offsets are in bytes. Lines and columns count from 1. A limit includes the
marks, but not the LF or CR LF.

Breaks go in gaps between tokens, at shallow nesting, and best of all after a comma. In Python, or
any format with `breaks_before_dots`, there's a gap between a closing bracket and a dot, and if gaps
won't do, a break goes before the dot after a name or a string. A string is split only if none of
those will do, and a token only as a last resort, where the format allows it.

Time grows in step with the text and its result. Memory is about ten times the larger of those, plus
up to 200 bytes for each line and 50 to 100 for each byte of the longest, or twice that if it's
indented.

## Formats
formats.stet has `c`, `python`, `fortran_free`, `fortran_fixed`, `icalendar` and `mail_headers`.
To declare your own, give a limit, a continuation and the literals:

```stet
import local/linefold { Comment, Format, Join, Literal, Trailing }

const basic = Format {
  limit: 40,
  continuation: :trailing(Trailing { mark: " _", indent: 2 }),
  literals: [
    Literal {
      open: `"`,
      close: `"`,
      escapes: [:exact(`""`)],
      split: :reopened(Join { text: " &", not_before: "." }),
    },
  ],
  comments: [Comment { open: "'" }],
}
```

| Continuation | A line is continued by |
|-|-|
| `:trailing(Trailing { mark: "&" })` | a mark at its end, and perhaps a second that begins the next line |
| `:leading_space(:added)` or `(:kept)` | a blank that begins the next line |
| `:column(Column { number: 6, mark: '&' })` | a mark in a fixed column of the next line |

| A literal's `split` | A break inside it |
|-|-|
| `:unbroken`, the default | never happens |
| `:in_place` | is marked like any other |
| `:reopened(Join { text: " +" })` | closes it, writes the joining text, and opens it again |

The package knows only what you declare, so declare every kind of literal, escape and comment that
your generator writes. src/declarations.stet explains each field. demo/main.stet uses the format
above, and demo/filter folds or rejoins standard input.

### Indentation
In Python, free-form Fortran and any other format with a trailing mark and an `indent` above zero, a
new continuation line begins with its statement's indentation, and then has the format's own indent
and marks. Other formats, directives and wrapped remarks don't get it, and it never goes into a
string's value.

```text
        y = g(alpha_value, beta_value, \
            gamma_value, delta_value, \
            epsilon)
```

A statement's indentation is the spaces and tabs that begin its first line, copied as written. Only
continuation marks tie lines into a statement, so a line inside Python's brackets or triple quotes
has its own.

It counts toward the limit, so there may be more lines. **An overlong line is folded without it**
if it would otherwise be refused, or have a string or a token split where better breaks would do.
That line's new lines then get only the format's indent. A line that's continued already can give it
up too, by a break that leaves only a mark there. **A continued line may be refused if its own
indentation leaves no room for a mark.** Rejoining merges a split string across a line that has only
a mark.

Where rejoining takes out the format's indent, it takes out the statement's indentation too, if the
line begins with both in full. From any other line it takes at most the format's indent.

### Remarks
A remark is an ordinary comment that runs to the end of its line, in Python or either Fortran. `#:`,
`!>` and `!!` count as openers too. In a format of your own, give the `Comment` `is_remark: true`,
and list any `tool_comments`.

An overlong remark is wrapped between words. One that follows code stays there if breaks in the code
will do. Otherwise it moves above its line, or below if that line begins after Python's backslash or
inside a string. It also moves sooner than have a string or a token split where better breaks would
do, or the code go without its statement's indentation. Rejoining never merges remarks. NOTES.md has
the details.

A tool's comment is never wrapped or moved by folding, so its line is refused unless breaks in the
code will do. No break makes one. These are:
- In Python, one that begins with `#!`, or has a `#` followed, after any blanks, by `type:`, `noqa`,
  `pragma:`, `pylint:` or `fmt:`, in either case.
- Any comment in Python's first two lines, if one there has `coding:` or `coding=`.
- In Fortran, one whose first character is followed by any letters, or none, and then `$`.

**Other tools' comments are wrapped** and moved like any remark, such as `# mypy:` and `!f2py`.

### Python
Python ends a line at a CR that no LF follows, and this package doesn't. So **a Python text with a
lone CR anywhere is never changed.** Rejoining returns it as it is, and so does folding if every
line fits. Otherwise it's refused as `:ambiguous` at the first such CR, before any other refusal.
A format of your own gets this rule with `ends_lines_at_cr`.

### C
gcc continues a line whose backslash has only blanks after it, and standard C doesn't. The result
means what the input does in both readings. Rejoining doesn't join such a line, and leaves a break
as written if taking it out would make one. Folding keeps the backslash, its blanks and the line
ending together, and refuses the line as too long if they can't fit. It also refuses an overlong
line of blanks below a break that's left for that reason.

### Fortran
A line between statements that begins with `!$omp` or `!$acc`, in either case, is a directive. In
fixed form that sentinel fills columns 1 to 5, and may begin with `C` or `*`. A directive is broken
only between tokens, and each new line repeats the sentinel and adds `&`. Rejoining takes out such
breaks, hand-written ones too.

A preprocessor line is never broken, moved or joined. Rejoining leaves a statement's break as
written if it has such a line or an OpenMP comment in it.

A fixed-form statement is taken to have a Hollerith constant if, outside its margin, strings and
comments, a word begins with digits that are directly followed by `H` or `h`. An overlong line of
such a statement is refused as too long, and rejoining leaves its breaks as written. The rule also
catches the likes of `REAL*8HEIGHT`.

### What the ready-made formats don't know
**These can change a text's meaning, or make it invalid, without a refusal.**

| Format | It doesn't know | What can happen |
|-|-|-|
| C | C++'s raw strings | A break inside one becomes part of its value |
| C | What a trigraph stands for | One is kept whole, unless it's in a comment or split already. But `??/` isn't read as a backslash, so a break can fall in its escape |
| Both Fortrans | Macros, `/* */` comments and included files | A break in a macro's name or arguments changes how it's expanded |
| Both Fortrans | Directives that aren't OpenMP's, such as `!DIR$` | Rejoining moves one out of a break, or makes one of a remark |
| Both Fortrans | The code on a `!$` line that's compiled only with OpenMP | A string is misread if just one of its quotes is there |
| Both Fortrans | Backslash escapes, which some compilers allow | A break can fall in one, and `\'` is taken to end a string |
| Both Fortrans | That a preprocessor joins a comment that ends with `\` to the next line | A remark that moves above its code hides that code instead |
| Free form | That a line may not have only `&` | It's taken for the mark that resumes, so its statement ends there |
| Free form | Hollerith constants | A quote or a `!` in one is taken to open a string or a comment |
| Fixed form | Hollerith constants that the rule misses, such as `5 HHELLO` and `1X5HHELLO` | A break changes the value |
| Fixed form | Sequence numbers past the limit | They become code |
| Fixed form | Tabs in the margin, and `D` for a debugging line | A mark after a tab is missed, and a new card gets no `D` |
| Fixed form | That a preprocessor joins any line that ends with `\` to the next | A string can be broken just after one |
| Fixed form | A doubled quote with an `#else` or `#elif` between its halves | Folding the first card can part them |
| Mail | Where the headers end | A body is folded and rejoined like headers |

**These can't change its meaning.**

| Format | It doesn't know | What can happen |
|-|-|-|
| C | How to break a line of blanks below a break that keeps them from a backslash | It's refused if it's overlong |
| Both Fortrans | The cap on continuation lines, and that fixed form's END mustn't be continued | A strict compiler rejects the result |
| Both Fortrans | The conditions of `#if` | If only some ways through leave a string open, the statement is neither folded nor rejoined |
| Python | That a break may fall in `f(`, after a dot, or between two strings that touch | A line is refused that could have fit |

## How sure it is
**Proved,** for any text and any format
- Every line that `fold` returns fits, marks and indentation included. This follows from how lines
  are planned and written, with no check at run time.
- Each line that fits comes back unchanged, with its ending and in its place among the others. A
  text whose lines all fit is never refused.
- A refusal as `:too_long` names a line of the input that's over the limit.
- A line is refused as too long only if it can't be made to fit. Just one part of that is proved:
  the search for breaks misses no choice that fits, among the places that it's given. Finding those
  places, and trying again without the indentation or the remark, is only tested.
- A wrapped remark keeps its words, once each and in order. Just one part of that is proved:
  dividing the words among lines drops only blanks. Finding the remarks, and writing their new
  lines, is only tested.
- In a format with `ends_lines_at_cr`, a text with a lone CR is rejoined to itself. If it has an
  overlong line, folding refuses it at the offset of the first such CR.
- `fits` is false exactly when some line is over the limit.
- `fold` and `rejoin` never loop forever.
- `position_at` returns none only for an offset outside the text. That its answer is right is only
  tested.

In all of these, a line ends only at LF or CR LF.

Nothing proves that a text with an overlong line is ever accepted, that `rejoin` reads a text rightly,
or that a call never panics. Many indexes and slices are checked at run time.

**Checked on every call of `fold` that breaks a line**
- The result rejoins to exactly the same bytes as the input does, or else it's refused. If a remark
  was wrapped or moved, both are compared without their remarks and their last line ending. Tools'
  comments are compared in full. This uses the package's own `rejoin`, so it can't notice a format
  that's declared wrongly, or text that the package misreads. The readers below test for that.
- No break falls inside a character, since cutting a text there would panic.

**Only tested**
- Folded and rejoined text keeps its tokens and string values. These readers judge drawn text that's
  already continued by hand:

  | Format | Reader |
  |-|-|
  | Python | Python's own parser, on syntax no newer than 3.11's |
  | C | gcc's preprocessor, and a small one in tests/ for both readings of a backslash and blanks |
  | Both Fortrans, iCalendar, mail | Small ones in tests/, written from the standards. Python's mail parser also reads one sample |
  | A join by an operator | A small Basic in tests/, which works out each expression's value |
  | Drawn comment openers, closers and escapes | Small ones in tests/ |

  Fortran, iCalendar and Python 3.12's nested f-strings haven't been tried on anyone else's reader.
- No break falls inside an escape, a doubled quote or an interpolation.
- Drawn Fortran keeps its statements in every branch of its `#if`s, with OpenMP on and off, as a
  small preprocessor in tests/ judges. Rejoining leaves just the breaks that have directives in
  them.
- Drawn remarks are wrapped and moved as a plain model in tests/ says. Their characters all come
  back in comments, the code stays the same, and no tool's comment is made or lost. Python's own
  parser and tokenizer, and the small Fortran readers, judge that.
- Drawn directives keep their tokens, as a small reader written from OpenMP's standard judges, and
  get the breaks that code would. Rejoining leaves just the breaks that have something in them.
- No break changes a number, or a Hollerith constant that the rule finds.
- A line is refused only if it can't be made to fit, and a dotted name, a string or a token is split
  only if no better breaks will do. Drawn lines are compared with a plain search over the places
  that their format allows. For mail only the refusals are compared, and only there are the lines
  continued already.
- New lines get their statement's indentation, and go without only to avoid a refusal or a worse
  split. The same search judges that, on lines that aren't continued already.
- A remark moves sooner than have its code split worse. The same search judges that too.
- A drawn line of Python or Basic that's been folded can be folded again, at any narrower limit that
  the whole line could be folded at, if its indentation leaves room for a mark.
- A drawn statement that begins inside a string is folded, however many blanks begin it.
- The cheapest breaks are chosen.
- `position_at` and `position_of` lead each byte back to its line and column, in every kind of
  format.
- No call panics, even on drawn formats whose marks clash.
