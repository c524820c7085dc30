import ./declarations { Run }

const hex = Escape.run(Run { lead: `\x`, chars: ascii_set("0123456789abcdef"), max: 2 })
const entity = Escape.run(Run { lead: "&", chars: ascii_set("amplt"), close: ";" })

const sample = Format {
  limit: 80,
  continuation: :leading_space(:added),
  literals: [
    Literal { open: `"`, close: `"`, escapes: [:before_char(`\`), hex] },
    Literal { open: `"""`, close: `"""`, is_multiline: true },
    Literal { open: "'", close: "'", escapes: [:exact("''")] },
    Literal { open: "f'", close: "'", interpolation: Interpolation { open: `${`, close: "}" } },
  ],
  comments: [
    Comment { open: "/*", close: "*/" },
    Comment { open: "#", starts: :after_blank },
    Comment { open: "C", starts: :in_first_column },
  ],
  escapes: [entity],
  operators: ascii_set("+-*="),
  ignores_case: true,
}

fn cursors(text: Str) -> List<Cursor> {
  lexer = Lexer(sample)
  var found: List<Cursor> = [Cursor {}], cursor = Cursor {}
  while cursor.at < text.size {
    cursor = lexer.step(text, cursor)
    found.push(cursor)
  }

  found
}

fn units(text: Str) -> Text {
  found = cursors(text)
  List.filled_by(found.size - 1, i => "{text[found[i].at..found[i + 1].at]}").join("|")
}

test units {
  "aé😀"        => "a|é|😀"
  `"\"\x41b\é"` => `"|\"|\x41|b|\é|"`
  `"""a"b"""`   => `"""|a|"|b|"""`
  "'it''s'"     => "'|i|t|''|s|'"
  "'''' ''"     => "'|''|'| |'|'"
  "a&amp;&lt b" => "a|&amp;|&lt| |b"
  "F'a' if'b'"  => "F'|a|'| |i|f|'|b|'"
  `f'${"}"}'`   => `f'|${|"}"|}|'`
  `/*"\n*/`     => `/*|"|\|n|*/`
  `"\`          => `"|\`
}

fn last_context(text: Str) -> Context { cursors(text).last()?.context else panic("there's one") }

test last_context {
  `"a\"`        => :literal(0)
  `"a\\"`       => :code
  `f'${{a}'`    => :interpolation(3, Nesting { specs: 0, brackets: 1 })
  `f'${a:'^9}'` => :code
  `f'${{a}}`    => :literal(3)
  `"#" /* '`    => :comment(0)
  "a #"         => :comment(1)
  "a#"          => :code
  "c it's"      => :comment(2)
  "\u{feff}C a" => :comment(2)
  " C"          => :code
}

fn gaps(text: Str) -> Text {
  found = cursors(text)
  var shown = ""
  for i in 1..found.size {
    if i > 1 and is_gap(found[i - 1].previous, found[i].previous) { shown.add("|") }
    shown.add(text[found[i - 1].at..found[i].at])
  }

  shown
}

test gaps {
  "f(ab,d.e) g"        => "f(|ab|,|d.e|)| |g"
  "a**=b+1.5e-3-e"     => "a|**=|b|+|1.5e-3|-|e"
  "0x1fp+2+size-1"     => "0x1fp+2|+|size|-|1"
  "step+=x2d-=1"       => "step|+=|x2d|-=|1"
  "step+1+x2d-1+a.e-1" => "step|+|1|+|x2d|-|1|+|a.e|-|1"
  "a.eq.1d-5+1_0.e+2"  => "a.eq.1d-5|+|1_0.e+2"
}

test "only multiline literals and closed comments outlast their line" {
  lexer = Lexer(sample)
  expect lexer.after_line_end(:literal(0)) == :code
  expect lexer.after_line_end(:literal(1)) == :literal(1)
  expect lexer.after_line_end(:comment(0)) == :comment(0)
  expect lexer.after_line_end(:comment(1)) == :code
}

test "a unit never ends inside a character" (text: Text) {
  expect cursors(text).all(cursor => text.is_boundary(cursor.at))
}
