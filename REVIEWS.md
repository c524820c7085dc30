# Reviews

## 2027-01-08, at d07406a

### What I tried
- Folded 11,646 real Python files at 50, 64 and 79 bytes, and rejoined them. Python parsed every
  result as it did the input, and no refusal was `:ambiguous`.
- Folded 288,000 randomly edited Python programs, with Python's parser as the judge. That found bugs
  2 and 3.
- Folded 1.65 million random texts in the six ready-made formats and five declared ones, and checked
  the position of every rejoined byte in 495,000 of them. Nothing panicked or was misplaced.
- Folded 29 awkward shapes of up to 6 MB. None took over 3 seconds.
- Tried the gaps that README.md and NOTES.md name, by hand. There was no Fortran compiler to ask.

### Bugs
**1. Rejoining misses a line that has only a mark such as ` _`, and makes code of the mark.** In
README.md's Basic, rejoin this, whose second line has two spaces, or one:
```
Call Warn(level, _
  _
  pump)
```
It should give one line, as it does with three spaces: `Call Warn(level,pump)`. The second line ends
with the mark, and rule 2 keeps the tokens. It gave `Call Warn(level,_` and `  pump)`, so the
statement has gained a `_` and is cut in two, with no warning.

With `continues_past_comments: true` and `is_remark: true` added to that Basic, the same happens to
a comment that's lined up with the arguments:
```
    Call Warn(level, _
      _ ' which pump
      pump)
```
It should give `' which pump` and then the whole call, as it did before the indentation ticket. It
gave `    Call Warn(level,_ ' which pump` and `      pump)`.

**2. A lone carriage return in Python lets folding change a string's value, or break the program.**
Python ends a line there, as NOTES.md says, and README.md's tables don't list the gap. Here `\r` is
a CR and `\n` an LF. Fold this at 24:
```
# note\rs = """\nalpha beta gamma delta epsilon\n"""\nprint(repr(s))\n
```
By rules 2 and 11, `s` should keep its value, or the text be refused. It was accepted, with a bare
`\` and four spaces inside the string, which now holds `delta     epsilon`.

Every line of this valid program fits in 24, as Python counts lines:
```
x = 0\rif x:\r    a = 1\r    b = 2\rprint(x)\r
```
Folding at 24 put a break in the indentation of `b = 2`, and Python raises an IndentationError.

**3. Valid Python is refused as `:ambiguous`.** It takes a line that begins inside triple quotes
with nearly the limit in blanks, and has a longer run of blanks in its code. Fold this at 20. The
second line has 16 spaces, and then 22:
```
y = """
                a"""                      + z
```
It should fold, by rule 5, as it did before the indentation ticket, and still does with 15 spaces.
It gave "a break near line 2, column 28 would change the text". At 79 it takes 75 and 140 spaces.

### For the owner to decide
README.md or NOTES.md allows each of these, but each could hurt a user.

These change a text's meaning with no refusal:
- **A name or a string is split just to keep a remark on its line.** In free form at 72,
  `  speed = PUMP_SPEED  ! the speed of the north pump, in turns a minute, at 20 C` becomes
  `PUMP_SPEE&` and `&D  ! the speed…`, though the code is 20 bytes long. If that name is a macro, it's
  no longer expanded. Should the remark move first? That would change what folds today.
- **A moved remark can hide its code.** In free form at 40, the remark of
  `x = 1 ! kept in the folder C:\data\pumps\` moves above, and gcc's preprocessor then joins `x = 1`
  to it.
- **Other tools' comments move off their code.** `# nosec` goes above its call. Doxygen's `!<` goes
  above its declaration, and so follows the one before.
- **Rejoining moves `!DIR$ IF` and `!DIR$ ENDIF` out of a statement's breaks,** so that the code
  between them is no longer conditional.
- **Fixed form's sequence numbers become code.** An 80-column card at 72 gets a new card,
  `     &00000010`.
- **A fixed-form line that begins with a tab is filled to 72 bytes,** though a compiler counts the tab
  as six columns. A `D` line's new card has no `D`.
- **A fixed-form fragment loses its first mark.** `      ! arguments` and `     &  a, b,`, as in a file
  for `#include`, rejoin to a line that starts a new statement. After `C arguments` the mark stays.
- **Code after a free-form Hollerith constant becomes a comment.** At 30,
  `call f(4HA!BC, alpha, beta, gamma, delta, epsilon)` leaves only `call f(4HA` as code.
- **A break can fall inside** a raw string of C++, C's `??/n`, Fortran's `\n`, or the constant
  `9 HAB, CD EF`. A mail's body is folded and rejoined like its headers.

These are refusals, or only ugly:
- **A split string may be refused where the whole one isn't.** Python's `    y = f"a" \` and
  `        f"{some_rather_long_name.attrib}"` are refused at 40. They folded before the indentation
  ticket, and their rejoined line still does. Rule 5 seems to forbid this.
- **Blanks or a tool's comment refuse a whole file.** That's so for a fixed-form card that's padded
  with blanks to 80, for a box's `#`, 79 spaces and `#` at 79, and for an overlong `# type:` or `!$`
  line. Of the real Python files, 74 were refused at 79, mostly for tools' comments, long tokens,
  f-strings' fields and deep alignment.
- **Once one string of a line has to be split, the indentation can split its others too.** With 40
  spaces of it at 79, a string of 50 bytes stays whole alone, but is split beside one of 80.
- **A remark with many blanks after its opener is shredded.** At 79, `#`, 74 spaces and
  `right aligned` become `righ`, `t`, `alig` and `ned`.

## 2027-01-08, a second look, at 1816894
The code hasn't changed since the review above, so its three bugs stand.

### What I tried
- Had Python 3.13 judge 150,000 drawn programs with nested f-strings, and 151,000 statements of its
  own library, each folded alone. No accepted fold changed a program, or lost a character of the
  library's comments.
- Folded 7,860 real C files at 20 and 79, the headers of Python's sample mails at 30 to 78, and a
  real calendar at 5 to 75. All kept their content, apart from an mbox line (see below).
- Folded 720,000 drawn texts, in the ready-made formats and declared ones for Basic, a shell, SPICE,
  MATLAB, awk and LDIF. I compared each with a limit one higher, with CR LF, with no last ending, and
  in Python and Fortran with the text given twice. That led to bugs 2 and 3.
- Timed 33 shapes of up to 11 MB, at limits from 10 to a million. None took over 4 seconds. Memory
  reached about twice README.md's estimate.
- Tried backslashes in C, and strings in Fortran, on gcc's preprocessor. There's still no Fortran
  compiler to ask.

### Bugs
**1. In C, a backslash that has only blanks after it can lose or change code, with no refusal.** gcc
continues such a line, though standard C doesn't. NOTES.md allows for that in Fortran's preprocessor
lines, and README.md lists no such gap for C. Rejoin this, whose second line is empty:
```
// \_\ \

int b;
```
It declares `b` in both readings, so by rule 2 the break should stay, as it does after `// C:\\`.
It gave `// \_\ `, with a last blank, directly above `int b;`. `gcc -E` then prints nothing, and
gives no warning. `// C:\\` goes the same way if the line after it has only blanks.

Folding parts such a backslash from its line ending. Put two spaces after this one, and fold at 24:
```
#define PUMP_SPEED_LIMIT (alpha + beta + gamma)\
  * 2
int y = PUMP_SPEED_LIMIT;
```
gcc reads `int y = (alpha + beta + gamma) * 2;`, and should after folding too. The break fell just
after the backslash, and gcc reads a stray `* 2` and then `int y = (alpha + beta + gamma)\;`. It
happens at any limit if the blanks are longer than a line.

**2. A fixed-form fragment is refused if its first card's mark is `!`.** It's rare. Fold this at 72:
```
     !  level, pump, level, pump, level, pump, level, pump, level, pump, reason,
```
By rule 5 it should get a new card, `     & reason,`, as it does with `&` for its mark, or after a
card `      call warn(`. It gave "line 1 can't be broken to fit". Below an overlong remark that's
indented by six, the refusal is `:ambiguous` instead.

**3. A Python remark that could be wrapped is refused.** It's rare too, since it takes a word of one
character, a line's worth of blanks, and a word such as `type:` or `noqa`. Fold this at 20, where
there are 17 spaces:
```
# x                 type: int
```
By rule 5, and NOTES.md's "it falls inside the next word", it should fold, as to `# x`, `# t` and
`# ype: int`. It does fold with 16 spaces. It gave "line 1 can't be broken to fit". At 79 it takes 76.

### For the owner to decide
The review above doesn't list these. Each is allowed, or outside what's declared.
- **Splitting a Fortran string exposes its second part to the preprocessor.** After `#define N 100`,
  `print *, 'the solver gave up, since the size N is too small'` folds at 40, and
  `gcc -E -traditional-cpp` then makes it `the size 100`. A `data/*.txt` in the second part opens a C
  comment, which silently took out the statements up to a later `*/`. README.md warns only of a break
  in a macro's name or arguments.
- **Fortran has no gap beside `.and.` or `%`.** In free form at 40,
  `if (pump_is_running.and.valve_is_open.and.tank_is_full) stop` is split as `.a&` and `&nd.`, and an
  `!$omp parallel if(…)` with that condition is refused.
- **A break in the code takes `# type: ignore` to a later line.** At 40, Python's parser finds that of
  `total = add(alpha_value, beta_value, gamma)  # type: ignore` on line 2, though the call begins on
  line 1. There was no type checker to ask whether it still applies.
- **Python 2's `ur"…"` loses its prefix when it's split,** so a `\n` in its second part becomes a line
  feed. README.md doesn't say that the format is only for Python 3.
- **A mail's subject can gain a blank.** One that's all in quotes or parentheses is broken right after
  `Subject:`, and Python 3.11's parser then reads a leading space. Unfolded, the header is the same.
- **A backslash in a subject hides the blank after it,** so two Windows folders that each end with one
  are refused if they don't fit on one line together.
- **An mbox's `From ` line is folded like a header.** If the break falls right after `From`, as it did
  with a long address, Python's parser finds no headers at all.
