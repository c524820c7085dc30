// RFC 5322 judges drawn headers that are folded by hand, and says which of them can be made to fit.

import random { Rng }
import ../formats
import ./drawing { check_meaning, expect_too_long, one_of, some_of }

// Section 2.2.3: a line ending before a blank is removed. Section 3.2.2 forbids a line of blanks.
fn fields(text: Str) -> List<Text>? {
  var found = List<Text>()
  for line in text.trim_suffix("\r\n").split_text("\r\n") {
    if line.is_blank() or line.has('\n') { return none }
    if line[0] is ' ' | '\t' { found[found.size - 1].add(line) } else { found.push(line) }
  }

  found
}

// A line ending may go before any blank that isn't escaped, if it leaves no line of blanks.
fn can_fit(line: Str, limit: Int) -> Bool {
  var starts: List<Int> = [0], is_escaped = false
  for at in 0..=line.size {
    may_end = at == line.size or (line[at] is ' ' | '\t' and not is_escaped)
    if may_end and starts.any(start => at - start <= limit and not line[start..at].is_blank()) {
      starts.push(at)
    }

    is_escaped = not is_escaped and line.get(at) == '\\'
  }

  starts.has(line.size)
}

fn draw_line(edit rng: Rng, start: Str) -> Text {
  parts = some_of(edit rng, `a|word|é| | | |   |,|"|(|)|<b@c>|\"|\ |\\|` + "\t", 20)
  start + parts.join("") + "\r\n"
}

test "a header keeps its value, and is refused only at a line that can't fit" (seed: u64) {
  var rng = random.new(seed)
  for _ in 0..20 {
    var source = draw_line(edit rng, "To:")
    for _ in 0..rng.below(3) {
      start = one_of(edit rng, "Cc: | a|\t\"|     <b@c>")
      source.add(draw_line(edit rng, start))
    }

    format = formats.mail_headers(6 + rng.below(20))
    if source.lines().find_where(line => not can_fit(line, format.limit)) is some(index) {
      expect_too_long(source, format, index + 1)
    } else {
      check_meaning(source, format, fields)
    }
  }
}
