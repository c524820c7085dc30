// Draws a comment's opener as well as the text, in a format whose breaks stand for blanks. What's
// code has to stay code, and what's a comment has to stay one.

import random { Rng }
import ../linefold { Comment, Format }
import ../src/samples
import ./drawing { check_meaning, one_of, some_of }

const signs = "(|)|,|+|#"

// Returns each statement without its blanks, and then its comment.
fn statements(text: Str, comment: Comment) -> List<Text>? {
  var found = List<Text>(), code = ""
  for line in text.lines() {
    var end = 0
    while end < line.size and not opens_at(comment, line, end) { end += 1 }

    code.add(line[..end].trim_suffix(`\`).replace(" ", ""))
    if not line[..end].ends_with(`\`) { found.extend([replace(edit code, ""), "{line[end..]}"]) }
  }

  found
}

fn opens_at(comment: Comment, line: Str, at: Int) -> Bool {
  line[at..].starts_with(comment.open)
    and (comment.starts == :anywhere or at == 0 or line[at - 1] == ' ')
}

fn draw_format(edit rng: Rng) -> Format {
  open = List.filled_by(1 + rng.below(3), _ => one_of(edit rng, signs)).join("")
  comment = Comment { open, starts: if rng.below(2) == 0 { :anywhere } else { :after_blank } }
  Format { ..samples.separated, comments: [comment] }
}

test "rejoining keeps code and comments apart" (seed: u64) {
  var rng = random.new(seed)
  for _ in 0..10 {
    format = Format { ..draw_format(edit rng), limit: 99 }
    parts = some_of(edit rng, "{signs}|{format.comments[0].open}|a| |\\\n|\\\n|\\\n  ", 20)
    check_meaning("a{parts.join("")}a", format, text => statements(text, format.comments[0]))
  }
}

test "folding makes no comment of code, and needn't refuse it" (seed: u64) {
  var rng = random.new(seed)
  for _ in 0..10 {
    format = Format { ..draw_format(edit rng), limit: 12 + rng.below(6) }
    comment = format.comments[0]

    // No opener has a square bracket, so there's a gap in each pair.
    var source = "a"
    for _ in 0..6 {
      source.add(some_of(edit rng, "{signs}|{comment.open}", 3).join("") + "[]")
    }

    if statements(source, comment) == [source, ""] {
      check_meaning(source, format, text => statements(text, comment))
    }
  }
}
