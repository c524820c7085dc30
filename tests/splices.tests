// Draws C that's full of backslashes and blanks. Its splices are taken out before anything else is
// read, so two texts mean the same if they're the same after that.

import random
import ../formats
import ../linefold { fold, rejoin }
import ./drawing { some_of }

// gcc passes over blanks between a backslash and a line ending, and the standard doesn't.
table Reading | blanks: AsciiSet {
  standard    | ascii_set("")
  gcc         | ascii_set(" \t\u{b}\u{c}\u{0}")
}

fn spliced(text: Str, reading: Reading) -> Text {
  var result = ""
  for line in text.replace("\r\n", "\n").split_inclusive('\n') {
    code = line.strip_suffix("\n").map(rest => rest.trim_end_chars(reading.blanks))
    result.add(code?.strip_suffix(`\`) else line)
  }

  result
}

// Returns how many bytes end a line and can't be parted. They're its last blanks with the backslash
// before them, which may be escaped, or may be above a line that has only blanks.
fn size_kept_together(lines: [Str], index: Size) -> Int {
  code = lines[index].trim_end_chars(Reading.gcc.blanks)
  size = lines[index].size - code.size
  if code.ends_with(`\`) {
    return size + (if code.ends_with(`\\`) { 2 } else { 1 })
  }

  above = spliced(lines[..index].map(line => line + "\n").join(""), :standard)
  if code.is_empty() and above.trim_end_chars(Reading.gcc.blanks).ends_with(`\`) { size } else { 0 }
}

const parts = "a|a, |//|\"| |     |\t|\u{b}|\u{c}|\u{0}|\\|\\|\\ |\n|\n|\r\n|\\\n|\\\n"

test "C means the same, whether or not blanks may follow a continuing backslash" (seed: u64) {
  var rng = random.new(seed)
  for _ in 0..20 {
    (source, format) = (some_of(edit rng, parts, 20).join(""), formats.c(3 + rng.below(10)))
    joined = rejoin(source, format).text
    folded = fold(source, format) catch e {
      expect e is :too_long(at) and size_kept_together(source.lines(), at.line - 1) > format.limit
      source
    }

    expect rejoin(folded, format).text == joined
    for reading in Reading.all {
      for text in [folded, joined] {
        expect (text, spliced(text, reading)) == (text, spliced(source, reading))
      }
    }
  }
}
