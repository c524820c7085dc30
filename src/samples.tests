// What the tests share: a remark, and small formats with one for each way to continue a line.

import ./declarations {
  Column, Comment, Escape, Format, Interpolation, Join, Literal, Run, Split, Trailing,
}

// The words of a remark that has to be wrapped.
pub const news = "the north pump has stopped, so call Ann"

// Like C, where a mark vanishes wherever it stands.
pub const spliced = Format {
  limit: 12,
  continuation: :trailing(Trailing { mark: `\`, splits_tokens: true, can_be_escaped: false }),
  literals: [Literal { open: `"`, close: `"`, escapes: [:before_char(`\`)], split: :in_place }],
  comments: [Comment { open: "//", is_continued: true }],
}

// Like a scripting language, where a mark stands for a blank.
pub const separated = Format {
  limit: 12,
  continuation: :trailing(Trailing { mark: `\`, indent: 2 }),
  literals: [
    Literal { open: `"`, close: `"`, escapes: [:before_char(`\`)], split: :in_place },
    Literal { open: "'", close: "'", is_multiline: true },
  ],
  comments: [Comment { open: "#" }],
  operators: ascii_set("+="),
}

// Like free-form Fortran, with a mark on both sides of a break.
pub const resumed = Format {
  limit: 12,
  continuation: :trailing(Trailing { mark: "&", resume: "&", indent: 1, splits_tokens: true }),
  literals: [Literal { open: "'", close: "'", escapes: [:exact("''")], split: :in_place }],
  comments: [Comment { open: "!" }],
  continues_past_comments: true,
}

pub const added_space = Format {
  limit: 12,
  continuation: :leading_space(:added),
  escapes: [:before_char(`\`)],
}

pub const kept_space = Format { limit: 12, continuation: :leading_space(:kept) }

pub const columned = Format {
  limit: 12,
  continuation: :column(Column {
    number: 3,
    mark: '+',
    other_marks: ascii_set("12"),
    splits_tokens: true,
  }),
  literals: [Literal { open: "'", close: "'", escapes: [:exact("''")], split: :in_place }],
  comments: [Comment { open: "*", starts: :in_first_column }, Comment { open: "!" }],
  continues_past_comments: true,
}

// Like fixed-form Fortran.
pub const padded = Format {
  ..columned,
  continuation: :column(Column { number: 3, mark: '+', splits_tokens: true, pads_literals: true }),
}

const adjacent = Split.reopened(Join { text: " ", is_continued: true })
const octal = Escape.run(Run { lead: `\`, chars: ascii_set("01234567"), max: 3 })

// Like Python, where adjacent literals are one.
pub const adjoining = Format {
  ..separated,
  literals: [
    Literal { open: `"`, close: `"`, escapes: [:before_char(`\`), octal], split: adjacent },
    Literal { open: "'''", close: "'''", split: adjacent, is_multiline: true },
    Literal {
      open: `f"`,
      close: `"`,
      escapes: [:exact(`\"`)],
      interpolation: Interpolation { open: `{`, close: "}" },
      split: adjacent,
    },
  ],
}

// Like Basic, where an operator joins literals.
pub const concatenating = Format {
  limit: 12,
  continuation: :trailing(Trailing { mark: " _" }),
  literals: [
    Literal {
      open: `"`,
      close: `"`,
      escapes: [:exact(`""`)],
      split: :reopened(Join { text: " &", not_after: "*", not_before: "." }),
    },
  ],
}

// Like a shell, whose comments are wrapped.
pub const remarking = Format {
  ..separated,
  continuation: :trailing(Trailing { mark: `\`, splits_tokens: true }),
  comments: [
    Comment { open: "#", starts: :after_blank, is_remark: true },
    Comment { open: "##", starts: :after_blank, is_remark: true },
    Comment { open: "#@", starts: :after_blank },
  ],
}
