// Draws OpenMP and OpenACC directives that are continued by hand. A reader written from OpenMP's
// standard judges them.

import random { Rng }
import ../linefold { Format, Trailing, fold, rejoin }
import ./drawing { check_meaning, one_of, some_of, tokens_of }
import ./fortran { code_of, fortran_format }

// OpenMP 5.2, 3.1.1 and 3.1.2. It returns the tokens of each directive that has this name.
fn read_directives(text: Str, name: Str, format: Format) -> List<Text>? {
  var directives = List<Text>(), quote: u8? = none, is_continued = false
  for line in text.lines() {
    start = if format.pads_literals() { line } else { line.trim_start() }
    if not start.lower_ascii()[min(1, start.size)..].starts_with("${name}") { continue }

    var code = ""
    if format.pads_literals() {
      card = line + " ".repeat(format.limit - line.size)
      if card[5] is ' ' | '0' { directives.push("") }
      code = code_of(card[6..], edit quote)
      if quote is none { code = code.trim_end() }
    } else {
      rest = start[5..]
      if not is_continued { directives.push("") }
      resumed = if is_continued { rest.trim_start().strip_prefix("&") else rest } else { rest }
      marked = code_of(resumed, edit quote)
      is_continued = marked.trim_end().ends_with("&")
      code = marked.trim_end().trim_suffix("&")
    }

    directives[directives.size - 1].add(code)
  }

  if is_continued or quote is not none { return none }

  // Blanks count for nothing in fixed form.
  directives.map(code => tokens_of(code).join(if format.pads_literals() { "" } else { " " }))
}

// `joined` is what `text` has to rejoin to.
data Drawn { text: Text = "", joined: Text = "" }

fn Drawn.add(edit self, text: Str) {
  @text.add(text)
  @joined.add(text)
}

fn draw_sentinel(edit rng: Rng, name: Str, is_fixed: Bool) -> Text {
  one_of(edit rng, if is_fixed { "!$|C$|c$|*$" } else { "!$|  !$|\t!$" })
    + (if rng.below(2) == 0 { name.upper_ascii() } else { name })
}

fn Drawn.add_break(edit self, edit rng: Rng, name: Str, is_fixed: Bool, is_in_string: Bool) {
  mark = if is_fixed { "" } else { one_of(edit rng, "&|&  ") }
  comment = if is_in_string { "" } else { one_of(edit rng, "||||!'&") }
  between = one_of(edit rng, "\n|\n|\n|\r\n|\n\n|\n! it's &\n|\n#undef A\n")
  marks = if is_fixed { "&|+|!|'" } else if is_in_string { "&| &" } else { "&|  &|" }
  written =
    mark + comment + between + draw_sentinel(edit rng, name, is_fixed) + one_of(edit rng, marks)
  if is_in_string and between.has('#') { return }

  @text.add(written)
  if is_in_string or not comment.is_empty() or between.count("\n") > 1 { @joined.add(written) }
}

fn draw(edit rng: Rng, is_fixed: Bool) -> Drawn {
  var drawn = Drawn {}
  for _ in 0..3 {
    name = one_of(edit rng, "omp|acc")
    drawn.add(draw_sentinel(edit rng, name, is_fixed) + " do ")
    for part in some_of(edit rng, "a |nowait |private(|i, |j) |+:k |2H |'|'", 14) {
      drawn.add(part)
      if part == "'" {
        if rng.below(3) == 0 { drawn.add_break(edit rng, name, is_fixed, true) }
        drawn.add("a !', ")
      }

      if rng.below(5) == 0 {
        drawn.add_break(edit rng, name, is_fixed, false)
        drawn.add(one_of(edit rng, "b |  b "))
      }
    }

    drawn.add(one_of(edit rng, "z\n|z ! &\n|z\n      x = 1\n"))
  }

  drawn
}

test "folded and rejoined directives keep their tokens" (seed: u64) {
  var rng = random.new(seed)
  is_fixed = each(false, true)
  (drawn, format) = (draw(edit rng, is_fixed), fortran_format(is_fixed, 22 + rng.below(20)))
  check_meaning(drawn.text, format, text => {
    (try read_directives(text, "omp", format)) + (try read_directives(text, "acc", format))
  }) catch e {
    // A card that ends in a string has to go on ending at the margin.
    expect is_fixed and e is :too_long(at) and drawn.text.lines()[at.line - 1].ends_with("'")
  }
}

test "rejoining takes out just the breaks that have nothing in them" (seed: u64) {
  var rng = random.new(seed)
  is_fixed = each(false, true)

  // With so small a limit, no card has any padding to write out.
  (drawn, format) = (draw(edit rng, is_fixed), fortran_format(is_fixed, 1))
  joined = rejoin(drawn.text, format)
  expect joined.text == drawn.joined
  for offset, byte in joined.text.bytes {
    expect joined.position_at(offset) is some(at) and drawn.text[at.offset] == byte
  }
}

test "a directive's breaks are the ones that code with marks of the same size would get" (
  seed: u64,
) {
  var rng = random.new(seed)
  is_fixed = each(false, true)
  clauses =
    "do " + some_of(edit rng, "a |nowait |private(|i, |j,|k) |+:k |'a b' ", 30).join("") + "z"
  limit = 20 + rng.below(20)

  // Free form's `!$omp&` is a byte longer than the `    &` of code, so that gets one more space.
  // The form feed leaves its statement with no indentation to add to that.
  format = fortran_format(is_fixed, limit)
  wider = Trailing { mark: "&", resume: "&", indent: 5, splits_tokens: true }
  as_code = if is_fixed { format } else { Format { ..format, continuation: :trailing(wider) } }
  expect fold("!$omp {clauses}", format).replace("!$omp", "     ")
    == fold("\u{c}     {clauses}", as_code).replace("\u{c}", " ")
}
