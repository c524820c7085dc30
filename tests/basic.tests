// A small Basic, whose strings are joined by an operator, judges drawn expressions by their values.
// `2 * s` repeats a string and `s.Length` measures it, and both bind tighter than `&`.
// Comments are in square brackets.

import random { Rng }
import ../linefold { Comment, Format, Trailing, rejoin }
import ../src/samples
import ./drawing { check_meaning, one_of, some_of, tokens_of }

const basic = Format { ..samples.concatenating, comments: [Comment { open: "[", close: "]" }] }

fn values(text: Str) -> List<Text>? {
  // A mark doesn't work inside a string.
  if text.lines().any(line => line.count(`"`) % 2 == 1) { return none }

  var found = List<Text>()
  for line in text.replace(" _\n", " ").replace("[]", " ").replace("[\n]", " ").lines() {
    var value = ""
    for term in tokens_of(line).split_where(token => token == "&") { value.add(try value_of(term)) }
    found.push(value)
  }

  found
}

fn value_of(term: [Text]) -> Text? {
  match term {
    ["name"] => "Ann"
    [string] => unquoted(string)
    ["2", "*", string] => (try unquoted(string)).repeat(2)
    [string, ".", "Length"] => "{(try unquoted(string)).size}"
    else => none
  }
}

fn unquoted(token: Str) -> Text? {
  (try (try token.strip_prefix(`"`)).strip_suffix(`"`)).replace(`""`, `"`)
}

fn draw_string(edit rng: Rng, count: Int) -> Text {
  "\"{some_of(edit rng, `a|bc| |é|""| _|&|.|*`, count).join("")}\""
}

fn draw_gap(edit rng: Rng) -> Text {
  one_of(edit rng, "| | | | | _\n| _\n   |  _\n| [] | [] _\n[] | [\n] ")
}

// A string beside a tighter operator can't be split, so it has to be short enough for a line.
fn draw_term(edit rng: Rng) -> Text {
  match rng.below(6) {
    0 => "name"
    1 => "2 * " + draw_gap(edit rng) + draw_string(edit rng, 7)
    2 => draw_string(edit rng, 4) + draw_gap(edit rng) + ".Length"
    else => draw_string(edit rng, 20)
  }
}

test "strings that are joined by an operator keep their values" (seed: u64) {
  var rng = random.new(seed)
  for _ in 0..10 {
    var source = draw_term(edit rng)
    for _ in 0..rng.below(8) {
      source.add(one_of(edit rng, "\n| & | & | &| & _\n| & _\n  | _\n& ") + draw_term(edit rng))
    }

    // The longest stretch with no gap is `&"ééé".Length`, which has 18 bytes with its mark.
    check_meaning(source, Format { ..basic, limit: 18 + rng.below(10) }, values)
  }
}

test "a line with only a mark adds no code, whatever its blanks and its comment" (seed: u64) {
  var rng = random.new(seed)
  (mark, continues_past_comments) = (one_of(edit rng, ` _|  _| ...|\`), rng.below(2) == 0)
  format = Format {
    ..basic,
    continuation: :trailing(Trailing { mark, indent: rng.below(5) }),
    comments: [Comment { open: "'" }],
    continues_past_comments,
  }

  for _ in 0..10 {
    indentation = one_of(edit rng, "| |    |\t")
    var source = "{indentation}a,{mark}\n", plain = copy source, comments = ""
    for _ in 0..1 + rng.below(3) {
      line = one_of(edit rng, "|{indentation}") + " ".repeat(rng.below(7)) + mark
      after = if continues_past_comments { one_of(edit rng, "| |'b| ' b _") } else { "" }
      source.add("{line}{after}\n")
      plain.add("{line}\n")
      if not after.is_blank() { comments.add("{after.trim()}\n") }
    }

    joined = rejoin(source + "c", format).text
    expect (source, joined) == (source, comments + rejoin(plain + "c", format).text)
    expect (source, joined[comments.size..].replace(" ", "").replace("\t", "")) == (source, "a,c")
  }
}
