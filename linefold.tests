import ./src/samples { added_space, separated }

test fits {
  "", 0             => true
  "abc\nabc\r\n", 3 => true
  "abc\nabcd", 3    => false
  "abc\r", 3        => false
  "abé", 3          => false
  "\u{feff}a", 3    => false
}

test "a folded text rejoins, and folding it again changes nothing" {
  source = "short\ntotal = f(first, second)\n"
  folded = fold(source, separated)
  expect folded == "short\ntotal = \\\n  f(first, \\\n  second)\n"
  expect rejoin(folded, separated).text == source
  expect fold(folded, separated) == folded
}

test "a line of exactly the limit is left alone" {
  expect fold("123456789012\r\n", added_space) == "123456789012\r\n"
  expect fold("1234567890123\r\n", added_space) == "123456789012\r\n 3\r\n"
}

test "a break whose mark would open a comment is refused" {
  clashing = Format {
    limit: 4,
    continuation: :trailing(Trailing { mark: "-", splits_tokens: true }),
    comments: [Comment { open: "--" }],
  }

  expect fold("ab-cdef", Format { ..clashing, limit: 5 }) == "ab-c-\ndef"
  expect fold("ab-cdef", clashing) fails :ambiguous(Position { line: 1, column: 4, offset: 3 })
}

test "a break after a literal's first blanks doesn't change its line's indentation" {
  format = Format {
    limit: 8,
    continuation: :trailing(Trailing { mark: " _", indent: 2 }),
    literals: [Literal { open: "'", close: "'", split: :in_place, is_multiline: true }],
  }

  expect fold("'\n    'abcd _\n      b", format) == "'\n     _\n'abcd _\n      b"
}

test "a refusal's message says where" {
  at = Position { line: 3, column: 7, offset: 40 }
  expect "{Refusal.too_long(at)}" == "line 3 can't be broken to fit, from column 7 on"
  expect "{Refusal.ambiguous(at)}" == "a break near line 3, column 7 would change the text"
}
