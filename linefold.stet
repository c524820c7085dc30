// Breaks overlong lines with a format's own continuation marks, and rejoins them.

pub module

import ./src/declarations
import ./src/joined
import ./src/output
import ./src/physical
import ./src/remarks { without_remarks }
import ./src/writer

// The types that describe a format. src/declarations.stet explains each field.
pub type Format = declarations.Format
pub type Ending = declarations.Ending
pub type Continuation = declarations.Continuation
pub type Trailing = declarations.Trailing
pub type Space = declarations.Space
pub type Column = declarations.Column
pub type Literal = declarations.Literal
pub type Split = declarations.Split
pub type Join = declarations.Join
pub type Interpolation = declarations.Interpolation
pub type Escape = declarations.Escape
pub type Run = declarations.Run
pub type Comment = declarations.Comment
pub type CommentStart = declarations.CommentStart
pub type ToolComment = declarations.ToolComment
pub type Tag = declarations.Tag
pub type Heading = declarations.Heading
pub type Mark = declarations.Mark
pub type Fragment = declarations.Fragment
pub type Positive = declarations.Positive

pub type Joined = joined.Joined
pub type Position = physical.Position
pub type Refusal = writer.Refusal

// Breaks each line that's longer than the format's limit, and leaves the others as they are. The
// text may have continued lines already. A remark is wrapped, and moved if it doesn't fit after its
// code.
pub fn fold(text: Str, format: Format) -> Text fails Refusal {
  claim terminates
  claim if fits(text, format.limit) { succeeds and result == text }
  claim if succeeds { fits(result, format.limit) }
  claim if succeeds {
    result == text or output.keeps_short_lines(text, result, format.limit)
  }

  claim if fails Refusal.too_long(at) {
    physical.is_overlong(physical.lines(text), at.line, format.limit)
  }

  // No break is put in a text whose lines would be misread.
  claim every at in 0..text.size {
    if format.ends_lines_at_cr and physical.is_lone_cr(text, at) and not fits(text, format.limit) {
      fails Refusal.ambiguous(first)
        and first.offset <= at
        and physical.is_lone_cr(text, first.offset)
    }
  }

  claim if succeeds {
    rejoin(result, format).text == rejoin(text, format).text
      or (format.has_remarks() and any moved: Set<Size> {
        bare = without_remarks(text, format, moved)
        bare_result = without_remarks(result, format, heading_comments: bare.heading_comments)
        rejoin(bare_result.text, format).text == rejoin(bare.text, format).text
      })
  }

  if fits(text, format.limit) { return text }
  if physical.first_missed_ending(text, format) is some(offset) {
    fail Refusal.ambiguous(physical.position_at(text, offset))
  }

  folded = writer.with_breaks(text, format)

  // A format is the caller's to declare, so its marks may clash in ways that no rule foresaw.
  if not format.has_remarks() or folded.wrapped.is_empty() {
    if first_change(text, folded.text, format) is some(at) { fail Refusal.ambiguous(at) }
  } else {
    bare = without_remarks(text, format, folded.wrapped)
    bare_folded = without_remarks(folded.text, format, heading_comments: bare.heading_comments)
    if first_change(bare.text, bare_folded.text, format) is some(at) {
      offset = bare.source_offset(at.offset)
      fail Refusal.ambiguous(physical.position_at(text, offset))
    }
  }

  folded.text
}

// Returns the first place in `text` at which `folded` rejoins to something else.
fn first_change(text: Str, folded: Str, format: Format) -> Position? {
  claim (result is none) == (rejoin(folded, format).text == rejoin(text, format).text)

  (before, after) = (rejoin(text, format), rejoin(folded, format))
  if after.text == before.text { return none }

  same = before.text.common_prefix(after.text)
  before.position_at(same.size) else panic("a prefix is in range")
}

// Whether every line has at most `limit` bytes, not counting its LF or CR LF.
pub fn fits(text: Str, limit: Size) -> Bool {
  claim result == physical.all_fit(text, limit)

  var start: Size = 0
  for at, byte in text.bytes {
    invariant start <= at and (start == 0 or text[start - 1] == '\n')
    invariant every i in start..at { text[i] != '\n' }

    if byte == '\n' {
      start = at + 1
    } else if at - start >= limit and not (byte == '\r' and text.get(at + 1) == '\n') {
      return false
    }
  }

  true
}

// Takes out the continuation marks, so that each logical line is on one line. A break stays only if
// the text would mean something else without it. The result also maps its positions back to the
// physical lines.
pub fn rejoin(text: Str, format: Format) -> Joined {
  claim terminates
  claim every at in 0..text.size {
    if format.ends_lines_at_cr and physical.is_lone_cr(text, at) { result.text == text }
  }

  joined.rejoin(text, format)
}
