// Draws statements that are continued past comments, in a format whose strings may span lines.

import random
import ../linefold { Format, fold, rejoin }
import ../src/samples
import ./drawing { one_of, some_of }

const format = Format { ..samples.separated, limit: 24, continues_past_comments: true }

// Returns the text without its comment lines, and then those lines.
fn sorted_out(text: Str) -> (Text, Text) {
  var code = "", comments = ""
  for line in text.split_inclusive('\n') {
    is_comment = line.starts_with("#") and code.count("'") % 2 == 0
    if is_comment { comments.add(line) } else { code.add(line) }
  }

  (code, comments)
}

test "rejoining moves comments to where they're still comments, and moves nothing else" (
  seed: u64,
) {
  var rng = random.new(seed)
  start = one_of(edit rng, "|\u{feff}")
  var source = copy start, code = "", comments = ""
  for number in 0..rng.below(9) {
    string = "'{some_of(edit rng, "a|#|\n|\n#|\\\n", 5).join("")}'"
    term = one_of(edit rng, "a, |a\nb, |{string}, |{string}, ")
    gap = one_of(edit rng, "|\\\n|\\ # {number}\n|\\\n# {number}\n")
    source.add(term + gap)
    code.add(term)
    if gap.has('#') { comments.add("# {number}\n") }
  }

  folded = fold(source + "z", format)
  joined = rejoin(folded, format)
  expect joined.text.strip_prefix(start).map(text => sorted_out(text)) == (code + "z", comments)

  for index, line in joined.text.split_inclusive('\n') {
    for column, byte in line.bytes {
      expect joined.position_of(index + 1, column + 1) is some(at) and folded[at.offset] == byte
    }
  }
}

test "a long string of lines that look like comments takes no quadratic time" {
  source = "'{"#\n".repeat(50_000)}'"
  expect rejoin(source, format).text == source
}
