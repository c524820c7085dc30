// Draws a literal's closer and its escape as well as the text, in a format that joins literals.

import random { Rng }
import ../linefold { Format, Join, Literal }
import ../src/samples
import ./drawing { check_meaning, one_of, some_of }

// Returns the characters and escapes in all the literals, which open with `<`.
fn contents(text: Str, close: Str, escape: Str) -> List<Text>? {
  var units = List<Text>(), rest = text
  while not rest.is_empty() {
    rest = try rest.trim_start_chars(ascii_set(" +_\n")).strip_prefix("<")
    while rest.starts_with(escape) or not rest.starts_with(close) {
      unit = try rest.slice(0, if rest.starts_with(escape) { escape.size } else { 1 })
      units.push(unit)
      rest = rest[unit.size..]
    }

    rest = rest[close.size..]
  }

  units
}

fn draw_delimiter(edit rng: Rng) -> Text {
  List.filled_by(1 + rng.below(4), _ => one_of(edit rng, "]|>|?")).join("")
}

// Returns literals that are joined by hand. Each is `run` and a few signs, `repeats` times over.
fn draw_literals(edit rng: Rng, close: Str, escape: Str, run: Str, repeats: Size) -> Text {
  literals = List.filled_by(5, _ => {
    parts = List.filled_by(repeats, _ => run + some_of(edit rng, "]|>|?", 4).join("") + run)
    "<{parts.join("")}{close}"
  })

  literals.filter(literal => contents(literal, close, escape) is not none).join(" + _\n")
}

// Short literals are only merged. Long ones are split, which can always be done between letters.
test "merging and splitting literals makes no new closer or escape" (seed: u64) {
  var rng = random.new(seed)
  for _ in 0..10 {
    close = draw_delimiter(edit rng)
    escape = draw_delimiter(edit rng)
    join = Join { text: " +" }
    literal = Literal { open: "<", close, escapes: [:exact(escape)], split: :reopened(join) }
    format = Format { ..samples.concatenating, limit: 14 + rng.below(6), literals: [literal] }
    for (run, repeats) in [("", 1), ("z", 5)] {
      source = draw_literals(edit rng, close, escape, run, repeats)
      check_meaning(source, format, text => contents(text, close, escape))
    }
  }
}
