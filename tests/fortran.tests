// Readers written from the Fortran standard judge drawn statements that are continued by hand.

import random { Rng }
import ../formats
import ../linefold { Format, fold }
import ./drawing { check_meaning, one_of, some_of, tokens_of }

pub fn fortran_format(is_fixed: Bool, limit: Size) -> Format {
  if is_fixed { formats.fortran_fixed(limit) } else { formats.fortran_free(limit) }
}

// Returns what a compiler makes of a text, or none if it's invalid. Only a card has a width.
pub fn read_fortran(text: Str, is_fixed: Bool, width: Int) -> List<Text>? {
  if is_fixed { read_fixed_form(text, width) } else { read_free_form(text) }
}

// Returns a line without its comment. `quote` is that of the string that's open, if one is.
pub fn code_of(line: Str, edit quote: u8?) -> Text {
  for at, byte in line.bytes {
    if quote is none and byte == '!' { return line[..at] }
    if quote == byte { quote = none } else if quote is none and byte is '"' | '\'' { quote = byte }
  }

  line
}

fn ends_in_string(statement: Str) -> Bool {
  var quote: u8? = none
  _ = code_of(statement, edit quote)
  quote is not none
}

fn is_commentary(text: Str) -> Bool { text.is_blank() or text.trim().starts_with("!") }

// Fortran 2018, 6.3.2.4. It returns the tokens, with a ; after each statement.
fn read_free_form(text: Str) -> List<Text>? {
  var tokens = List<Text>(), statement = "", quote: u8? = none, is_continued = false
  for line in text.lines() {
    if is_commentary(line) { continue }

    // No line may have only a single &, and a string or a token goes on only after a second one.
    resumed = line.trim_start().strip_prefix("&")
    if resumed is some(rest) {
      if not is_continued or rest.is_blank() or (quote is none and is_commentary(rest)) {
        return none
      }
    } else if quote is not none {
      return none
    } else {
      statement.add(" ")
    }

    code = code_of(resumed else line, edit quote)
    is_continued = code.trim_end().ends_with("&")
    statement.add(code.trim_end().trim_suffix("&"))
    if not is_continued { tokens.append(tokens_of(replace(edit statement, "") + ";")) }
  }

  if is_continued { none } else { tokens }
}

// Fortran 2018, 6.3.3. It returns each statement with its label, and with no blanks outside
// strings.
fn read_fixed_form(text: Str, width: Int) -> List<Text>? {
  var statements = List<Text>(), quote: u8? = none
  for line in text.lines() {
    card = line + " ".repeat(width - line.size)
    if card[0] is 'C' | 'c' | '*' or (is_commentary(card) and card.find('!') != 5) { continue }

    if card[5] is ' ' | '0' {
      if quote is not none { return none }
      statements.push(card[..5].cut('!').0 + ":")
    } else if not card[..5].is_blank() {
      return none
    }

    statements[statements.size - 1].add(code_of(card[6..], edit quote))
  }

  // The brackets tell two strings from one that has a doubled quote.
  statements.map(statement => {
    tokens_of(statement)
      .map(token => if token[0] is '"' | '\'' { "<{token}>" } else { token })
      .join("")
  })
}

// Each part begins a token.
fn draw_parts(edit rng: Rng) -> List<Text> {
  var parts: List<Text> = ["x", "="]
  for part in some_of(edit rng, `a |a_long_name |15 |**2 |//|, |(|)|'|'|"`, 10) {
    if part != "'" and part != `"` {
      parts.push(part)
    } else {
      other = if part == "'" { `"` } else { "'" }
      value = some_of(edit rng, "a|bc| |!|&|é|{other}|{part}{part}", 24)
      parts.push("{part}{value.join("")}{part},")
    }
  }

  parts + ["z"]
}

fn draw_free_form(edit rng: Rng) -> Text {
  var text = one_of(edit rng, "|| |  |\t|      "), statement = ""
  rarity = 3 + rng.below(30)
  for part in draw_parts(edit rng) {
    for index, char in part.char_list() {
      while statement.size > 2 and rng.below(if index == 0 { 4 } else { rarity }) == 0 {
        text.add(one_of(edit rng, if ends_in_string(statement) { "&|&  " } else { "&|& |& !'&" }))
        text.add(one_of(edit rng, "\n|\n|\r\n|\n\n|\n ! it's &\n") + " ".repeat(rng.below(11)))
        if index == 0 and rng.below(2) == 0 { break }
        text.add("&")
      }

      text.push_char(char)
      statement.push_char(char)
    }
  }

  text + one_of(edit rng, "\n|\n! a &\n| ! \"&\n")
}

fn draw_fixed_form(edit rng: Rng) -> Text {
  var text = one_of(edit rng, "      |   10 |     0"), statement = ""
  if rng.below(4) == 0 {
    text = one_of(edit rng, "1|10 |   10|   10 |1 ! a|     0") + "\n     &"
  }

  rarity = 3 + rng.below(40)
  for char in draw_parts(edit rng).join("").chars {
    while statement.size > 0 and rng.below(rarity) == 0 {
      if not ends_in_string(statement) { text.add(one_of(edit rng, "||| !'")) }
      text.add(one_of(edit rng, "\n|\n|\r\n|\n\n|\nC it's\n|\n* \"\n|\n  ! a\n"))
      text.add("     " + one_of(edit rng, "&|1|!|'|C"))
    }

    text.push_char(char)
    statement.push_char(char)
  }

  text + one_of(edit rng, "\n| ! \"\n")
}

test "free-form Fortran stays valid and keeps its tokens" (seed: u64) {
  var rng = random.new(seed)
  for _ in 0..10 {
    source = draw_free_form(edit rng) + draw_free_form(edit rng)
    check_meaning(source, formats.fortran_free(17 + rng.below(12)), read_free_form)
  }
}

test "fixed-form Fortran stays valid and keeps its statements" (seed: u64) {
  var rng = random.new(seed)
  for _ in 0..10 {
    source = draw_fixed_form(edit rng) + draw_fixed_form(edit rng)
    width = 16 + rng.below(12)

    // A string can be broken only at the margin, so some have no layout.
    check_meaning(
      source,
      formats.fortran_fixed(width),
      text => read_fixed_form(text, width),
    ) catch e {
      expect e is :too_long(_)
    }
  }
}

// Fortran 2018, 6.4. Blanks count for nothing in fixed form, even inside a keyword.
test "however an INCLUDE or # line is spelled, it's refused, unlike a statement" (seed: u64) {
  var rng = random.new(seed)
  is_fixed = rng.below(2) == 0
  format = fortran_format(is_fixed, 40)
  margin = one_of(edit rng, "|\u{feff}|      x=1\n") + " ".repeat(6 + rng.below(3))
  keyword = one_of(edit rng, if is_fixed { "INCLUDE|in clude" } else { "include|Include" })
  gap = some_of(edit rng, " |\t", 4).join("")
  quote = one_of(edit rng, `'|"`)
  name = quote + "a long name ".repeat(4) + quote

  for start in [keyword, "#{gap}include"] {
    expect fold(margin + start + gap + name, format) fails :too_long(_)
  }

  expect fold("{margin}{keyword}{gap}={name}", format) succeeds
}
