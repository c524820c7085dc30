// Declares a small Basic, folds a generated line, and finds a word of it in the physical lines.

import linefold { Comment, Format, Join, Literal, Trailing }

const basic = Format {
  limit: 40,
  continuation: :trailing(Trailing { mark: " _", indent: 2 }),
  literals: [
    Literal {
      open: `"`,
      close: `"`,
      escapes: [:exact(`""`)],
      split: :reopened(Join { text: " &", not_before: "." }),
    },
  ],
  comments: [Comment { open: "'" }],
}

fn main() {
  line = `Call Warn(Level(2, 5), "The ""north"" pump has stopped, so call the engineer", True)`
  folded = linefold.fold(line, basic)
  Console.print(folded)

  joined = linefold.rejoin(folded, basic)
  Console.print(joined.text)

  offset = joined.text.find_bytes("engineer") else panic("it's in the line")
  position = joined.position_at(offset) else panic("it's in the text")
  Console.print("The engineer is at line {position.line}, column {position.column}.")
}
