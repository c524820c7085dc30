// A reader written from RFC 5545 judges drawn content lines that are folded by hand.

import random { Rng }
import ../formats
import ./drawing { check_meaning, one_of, some_of }

// Section 3.1: a line ending and the one blank after it are removed.
fn content_lines(text: Str) -> List<Text>? {
  var lines = List<Text>()
  for line in text.trim_suffix("\r\n").split_text("\r\n") {
    if line.is_empty() or line.has('\n') { return none }
    if line[0] is ' ' | '\t' { lines[lines.size - 1].add(line[1..]) } else { lines.push(line) }
  }

  lines
}

// Other writers fold anywhere, even inside an escape.
fn draw_line(edit rng: Rng) -> Text {
  var line = one_of(edit rng, `SUMMARY:|X-A;CN="a, b":`)
  rarity = 2 + rng.below(30)
  for char in some_of(edit rng, `a|word| |é|😀|,|;|\,|\\|\n|^^|^'|^|"|` + "\t", 40).join("").chars {
    line.push_char(char)
    while rng.below(rarity) == 0 { line.add(one_of(edit rng, "\r\n |\r\n\t")) }
  }

  line + "\r\n"
}

test "iCalendar keeps its content lines" (seed: u64) {
  var rng = random.new(seed)
  for _ in 0..10 {
    source = draw_line(edit rng) + draw_line(edit rng)
    check_meaning(source, formats.icalendar(5 + rng.below(20)), content_lines)
  }
}
