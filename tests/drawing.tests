// What the tests of drawn text share. None of it uses the package's lexer or reader.

import random { Rng }
import ../linefold { Comment, Format, fold, rejoin }

// Returns one of the choices, which are separated by |.
pub fn one_of(edit rng: Rng, choices: Str) -> Text {
  "{rng.choice(choices.split('|').list()) else panic("there's always a part")}"
}

// Returns fewer than `count` of the choices. It takes a few kinds at a time, so that rare neighbors
// come up often.
pub fn some_of(edit rng: Rng, choices: Str, count: Int) -> List<Text> {
  kinds = List.filled_by(2 + rng.below(6), _ => one_of(edit rng, choices))
  List.filled_by(rng.below(count), _ => kinds[rng.below(kinds.size)])
}

// Returns the tokens of Fortran or Basic, where a quote inside a string is doubled.
pub fn tokens_of(statement: Str) -> List<Text> {
  word = ascii_set_where(byte => byte.is_letter() or byte.is_digit() or byte == '_')
  var tokens = List<Text>(), rest = statement.trim()
  while rest.bytes.first() is some(first) {
    var end = max(1, max(rest.skip(0, word), rest.skip(0, ascii_set("*/="))))
    if first is '"' | '\'' {
      end = 0
      while rest.get(end) == first {
        end += 2 + (rest[end + 1..].find(first) else panic("a string isn't closed: {statement}"))
      }
    }

    tokens.push(rest[..end])
    rest = rest[end..].trim()
  }

  tokens
}

// Rule 2, as judged by `meaning_of`, which is none for a text that the format forbids.
pub fn check_meaning(source: Str, format: Format, meaning_of: fn(Str) -> List<Text>?) {
  expected = meaning_of(source) else panic("the drawn text is invalid: {[source]}")
  folded = fold(source, format)
  for text in [folded, rejoin(folded, format).text] {
    expect (text, meaning_of(text)) == (text, expected)
  }
}

// Returns a format whose remarks are plain comments, which are never wrapped or moved.
pub fn with_remarks_off(format: Format) -> Format {
  Format { ..format, comments: format.comments.map(each => Comment { ..each, is_remark: false }) }
}

pub fn can_fold(source: Str, format: Format) -> Bool {
  _ = fold(source, format) catch _ { return false }
  true
}

// Lines count from 1. The source is compared too, so that a failure shows it.
pub fn expect_too_long(source: Str, format: Format, line: Int) {
  var refused: Int? = none
  _ = fold(source, format) catch :too_long(at) {
    refused = at.line
    ""
  }

  expect (source, format.limit, refused) == (source, format.limit, line)
}
