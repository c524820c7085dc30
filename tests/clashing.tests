// Draws whole formats from a few characters, so that their marks clash in every way. Such a format
// means little, but a caller can declare one, and no call may panic on it.

import random { Rng }
import ../linefold {
  Column, Comment, CommentStart, Continuation, Escape, Format, Heading, Interpolation, Join,
  Literal, Mark, Run, Split, Tag, ToolComment, Trailing, fold, rejoin,
}
import ./drawing { one_of, some_of }

const chars = `a|"|"|\|&| |é|(|)|,|#|.|1|H`

fn toss(edit rng: Rng) -> Bool { rng.below(2) == 0 }

fn draw_mark(edit rng: Rng) -> Mark {
  List.filled_by(1 + rng.below(2) * rng.below(3), _ => one_of(edit rng, chars)).join("")
}

fn draw_fragment(edit rng: Rng) -> Text {
  if toss(edit rng) { "" } else { draw_mark(edit rng) }
}

fn draw_escapes(edit rng: Rng) -> List<Escape> {
  lead = draw_mark(edit rng)
  match rng.below(6) {
    0 => [:exact(lead)]
    1 => [:before_char(lead)]
    2 => [:run(Run { lead, chars: ascii_set("a "), close: draw_fragment(edit rng) })]
    else => []
  }
}

fn draw_continuation(edit rng: Rng) -> Continuation {
  splits_tokens = toss(edit rng)
  match rng.below(4) {
    0 => :leading_space(if splits_tokens { :added } else { :kept })
    1 => :column(Column {
      number: 2 + rng.below(2),
      mark: '&',
      splits_tokens,
      pads_literals: toss(edit rng),
      has_hollerith_constants: toss(edit rng),
    })
    else => :trailing(Trailing {
      mark: draw_mark(edit rng),
      resume: draw_fragment(edit rng),
      splits_tokens,
      indent: if splits_tokens { 0 } else { rng.below(3) },
      can_be_escaped: toss(edit rng),
      disputed_blanks: ascii_set(if toss(edit rng) { " " } else { "" }),
    })
  }
}

fn draw_literal(edit rng: Rng) -> Literal {
  interpolation = Interpolation {
    open: draw_mark(edit rng),
    close: draw_mark(edit rng),
    spec_mark: if toss(edit rng) { ',' } else { none },
    is_ordinary_code: toss(edit rng),
  }

  reopened = Split.reopened(Join { text: draw_fragment(edit rng), is_continued: toss(edit rng) })
  splits: List<Split> = [:unbroken, :in_place, reopened, reopened]
  Literal {
    open: draw_mark(edit rng),
    close: draw_mark(edit rng),
    escapes: draw_escapes(edit rng),
    interpolation: if rng.below(3) == 0 { interpolation } else { none },
    split: splits[rng.below(splits.size)],
    is_multiline: toss(edit rng),
  }
}

fn draw_comment(edit rng: Rng) -> Comment {
  (open, starts) = (draw_mark(edit rng), CommentStart.all[rng.below(CommentStart.all.size)])
  if rng.below(3) == 0 { return Comment { open, starts, is_remark: true } }

  Comment {
    open,
    close: if toss(edit rng) { draw_mark(edit rng) } else { none },
    starts,
    is_continued: toss(edit rng),
    is_directive: toss(edit rng),
  }
}

fn draw_tool_comment(edit rng: Rng) -> ToolComment {
  sign = draw_mark(edit rng)
  match rng.below(4) {
    0 => :begins_with(sign)
    1 => :letters_then(sign)
    2 => :tagged(Tag { lead: draw_mark(edit rng), word: sign })
    else => :heading(Heading { lines: 2, text: sign })
  }
}

fn draw_format(edit rng: Rng) -> Format {
  Format {
    limit: 1 + rng.below(16),
    continuation: draw_continuation(edit rng),
    ends_lines_at_cr: rng.below(4) == 0,
    literals: List.filled_by(rng.below(3), _ => draw_literal(edit rng)),
    comments: List.filled_by(rng.below(3), _ => draw_comment(edit rng)),
    tool_comments: List.filled_by(rng.below(2), _ => draw_tool_comment(edit rng)),
    continues_past_comments: toss(edit rng),
    directive_names: List.filled_by(rng.below(3), _ => draw_mark(edit rng)),
    unbroken_starts: [draw_mark(edit rng) + "#"],
    has_preprocessor: toss(edit rng),
    breaks_before_dots: toss(edit rng),
    digit_separator: if toss(edit rng) { '"' } else { none },
    escapes: draw_escapes(edit rng),
  }
}

// Returns the format's breaks and delimiters, separated by |.
fn syntax_of(format: Format) -> Text {
  marks = match format.continuation {
    :trailing(trailing) => "{trailing.mark}\n{trailing.resume}"
    :leading_space(_) => "\n "
    :column(column) => "\n{" ".repeat(column.number - 1)}&"
  }

  var syntax = "{marks}|".repeat(6) + "\n|\r\n|\r|\u{feff}"
  if format.has_preprocessor {
    for word in ["if", "else", "endif"] {
      syntax.add("|\n#{word}\n|" + marks.replace("\n", "\n#{word}\n"))
    }
  }

  for comment in format.comments {
    syntax.add("|{comment.open}")
    for name in format.directive_names {
      start = "\n{comment.open}{name}"
      syntax.add("|{start}|" + marks.replace("\n ", "\n").replace("\n", start))
    }
  }

  for literal in format.literals {
    syntax.add("|{literal.open}|{literal.close}")
    if literal.interpolation is some(inner) {
      syntax.add("|{literal.open}{inner.open}|{inner.close}")
    }

    if literal.split is :reopened(join) {
      syntax.add("|{literal.close}{join.text}{marks}{literal.open}".repeat(3))
    }
  }

  syntax
}

test "no call panics on any format, and each position is a place in the source" (seed: u64) {
  var rng = random.new(seed)
  format = draw_format(edit rng)
  for _ in 0..30 {
    source = some_of(edit rng, "{chars}|{syntax_of(format)}", 20).join("")
    _ = fold(source, format) catch _ { "" }

    joined = rejoin(source, format)
    for offset in 0..=joined.text.size {
      at = joined.position_at(offset) else panic("it's in range")
      before = source.bytes[..at.offset]
      expect at.line == before.count(byte => byte == '\n') + 1
      expect at.column == before.size - (before.find_last('\n') else -1)
    }
  }
}
