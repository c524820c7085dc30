// Draws fixed-form statements with a Hollerith constant, or with only what looks like one.

import random { Rng }
import ../formats
import ../linefold { fold, rejoin }
import ./drawing { expect_too_long, one_of, some_of }

const lookalikes = "A, |C2H6, |K2h+|X_1H*|H, |12, |1E2H, |'24H', |\", 1h\"//"

// The constant's value has 12 bytes, and begins with the statement's only @.
fn draw_statement(edit rng: Rng, has_constant: Bool) -> Text {
  var parts = some_of(edit rng, lookalikes, 8) + ["Z, "]
  if has_constant {
    value = List.filled_by(11, _ => one_of(edit rng, "A|A| |,|'|!")).join("")
    parts.insert(rng.below(parts.size + 1), "12{one_of(edit rng, "H|h")}@{value}, ")
  }

  var text = one_of(edit rng, "      |   10 |     0")
  for part in parts {
    for char in part.chars {
      text.push_char(char)
      if rng.below(20) == 0 { text.add(one_of(edit rng, "\n     1|\nC 2H\n     &")) }
    }

    if rng.below(8) == 0 { text.add("!3H\n     4") }
  }

  text + "Z\n"
}

// Returns the constant's value, as a compiler reads it from cards of this width.
fn value_in(text: Str, width: Size) -> Text {
  cards = text.lines().filter(line => line[0] == ' ').map(line => copy line.pad_end(width)[6..])
  statement = cards.join("")
  statement[statement.find_or_end('@')..].first_bytes(12)
}

test "a Hollerith constant keeps its value" (seed: u64) {
  var rng = random.new(seed)
  (source, width) = (draw_statement(edit rng, true), 16 + rng.below(30))
  format = formats.fortran_fixed(width)
  expect value_in(rejoin(source, format).text, width) == value_in(source, width)

  folded = fold(source, format) catch :too_long(_) { return }
  expect value_in(folded, width) == value_in(source, width)
}

test "only the statement with a Hollerith constant is refused or left as written" (seed: u64) {
  var rng = random.new(seed)
  (plain, with_constant) = (draw_statement(edit rng, false), draw_statement(edit rng, true))
  format = formats.fortran_fixed(120)  // Every drawn line fits.
  joined = rejoin(plain, format).text
  expect joined.lines().count(line => line[0] == ' ') == 1
  expect rejoin(plain + with_constant + plain, format).text == joined + with_constant + joined

  overlong = "     &{", A".repeat(50)}\n"
  expect fold(with_constant + plain + overlong + with_constant, format) succeeds
  expect_too_long(with_constant + overlong, format, with_constant.count("\n") + 1)
}
