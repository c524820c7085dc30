// Rejoins the continued lines of a text.

import ./declarations { Format }
import ./lexer { Lexer }
import ./physical
import ./reader { Reader }

// A text with one line for each logical line.
pub type Joined { pub readonly text: Text }

pub fn rejoin(source: Str, format: Format) -> Joined {
  lexer = Lexer(format)
  lines = physical.lines(source)
  var text = ""
  for logical in Reader(source, lines, lexer) {
    last = lines[logical.pieces[logical.pieces.size - 1].line]
    text.add(logical.text)
    text.add(source[last.end..last.next])
  }

  Joined { text }
}
