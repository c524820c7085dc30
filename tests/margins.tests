// Draws statements that begin inside a string, with blanks that a break may have to fall among.

import random { Rng }
import ../formats
import ../linefold { Format, Join, Literal, Trailing, fold, rejoin }
import ./drawing { one_of }

// Each has `"""` for its quote, and an indent of 4.
fn multiline_formats(limit: Size) -> List<Format> {
  literal = Literal { open: `"""`, close: `"""`, split: :in_place, is_multiline: true }
  basic = Format { limit, continuation: :trailing(Trailing { mark: " _", indent: 4 }) }
  [
    formats.python(limit),
    Format { ..basic, literals: [literal] },
    Format { ..basic, literals: [Literal { ..literal, split: :reopened(Join { text: " &" }) }] },
  ]
}

fn draw_blanks(edit rng: Rng, most: Size) -> Text { " ".repeat(rng.below(most + 1)) }

test "a statement that begins in a string folds, however many blanks it has" (seed: u64) {
  var rng = random.new(seed)
  limit = 18 + rng.below(10)
  for format in multiline_formats(limit) {
    :trailing(trailing) = format.continuation else panic("they all are")
    for _ in 0..5 {
      var source = "y = \"\"\"\n" + draw_blanks(edit rng, 2 * limit) + one_of(edit rng, "|\t  ")
      source.add(one_of(edit rng, `"""|a"""|a b c"""|"""if|"""[b]`))
      for _ in 0..rng.below(4) {
        // A line that's continued by hand has to leave room for a mark.
        continued = "{trailing.mark}\n" + draw_blanks(edit rng, limit - trailing.mark.size)
        source.add((if rng.below(2) == 0 { continued } else { draw_blanks(edit rng, 50) }) + "+ z")
      }

      folded = fold(source, format) catch e { panic("{e}, at {limit} bytes: {[source]}") }
      expect rejoin(folded, format).text == rejoin(source, format).text
    }
  }
}
