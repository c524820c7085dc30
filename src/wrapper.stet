// Wraps a remark between its words.

import ./lexer { Lexer, blanks, blanks_and_form_feeds }
import ./physical { Line }
import ./remarks { Remark }
import ./tool_comments

// The bytes from..to of a remark's words, which go on one line.
data Span { from: Size, to: Size } where from <= to

type Wrapper {
  lexer: read Lexer,

  // What follows the remark's opener, without blanks at either end.
  words: Str,

  // A new line begins with these, after its indentation, and then has this much room.
  opener: Str,
  gap: Str,
  room: Int,
}

// Returns the lines of a remark, without their endings, or none if it can't be made to fit.
pub fn wrap(source: Str, line: Line, remark: Remark, lexer: Lexer, limit: Size) -> List<Text>? {
  claim if result is some(rows) {
    rows.size > 0 and every row in rows { row.size <= limit }
  }

  if remark.standing != :free { return none }

  rest = source[remark.content..line.end].trim_end_chars(blanks)
  first_gap = rest[..rest.skip(0, blanks)]
  words = rest[first_gap.size..]
  gap = if first_gap.is_empty() { " " } else { first_gap }

  // Unless marks trail, an indent could make a continuation line of a remark that has moved.
  site = remark.site
  repeats_blanks = site.is_alone() or lexer.format.continuation is :trailing(_)
  before = source[site.margin..site.start]
  indent = if repeats_blanks { before[..before.skip(0, blanks_and_form_feeds)] } else { "" }
  opener = source[site.start..remark.content]

  // A byte order mark goes to whichever line comes first.
  comes_first = site.is_alone() or site.may_stand_above
  lead = if comes_first { source[line.start..site.margin] } else { "" }
  first_head = lead + indent + opener + first_gap
  head = indent + opener + gap

  wrapper = Wrapper { lexer, words, opener, gap, room: limit - head.size }
  spans = try wrapper.spans(limit - first_head.size)
  var rows = List<Text>()
  for index, span in spans {
    invariant rows.size == index and every row in rows { row.size <= limit }

    rows.push((if index == 0 { first_head } else { head }) + words[span.from..span.to])
  }

  rows
}

spec fn all_fit(spans: [Span], first_room: Int, later_room: Int) -> Bool {
  every i in 0..spans.size {
    spans[i].to - spans[i].from <= (if i == 0 { first_room } else { later_room })
  }
}

// Whether the spans are in order, don't overlap, and leave out only blanks before `end`.
spec fn covers(spans: [Span], words: [u8], end: Int) -> Bool {
  are_blanks(words, spans.last()?.to else 0, end) and every i in 0..spans.size {
    are_blanks(words, if i == 0 { 0 } else { spans[i - 1].to }, spans[i].from)
  }
}

spec fn are_blanks(words: [u8], from: Int, to: Int) -> Bool {
  0 <= from <= to <= words.size and every at in from..to { words[at] is ' ' | '\t' }
}

// Divides the words among lines, with as many on each as fit.
fn Wrapper.spans(self, first_room: Int) -> List<Span>? {
  claim if result is some(spans) {
    spans.size > 0 and all_fit(spans, first_room, @room) and covers(spans, @words, @words.size)
  }

  var spans = List<Span>(), from: Size = 0, room = first_room
  while @words.size - from > room {
    decreases @words.size - from

    // Everything before `from` is on a line that fits, or is a blank at a break.
    invariant all_fit(spans, first_room, @room) and covers(spans, @words, from)

    to = try @break_after(from, room)
    spans.push(Span { from, to })
    (from, room) = (@words.skip(to, blanks), @room)
  }

  spans.push(Span { from, to: @words.size })
  spans
}

// Returns where to end the line that begins at `from`, if the rest of the words don't fit on it.
fn Wrapper.break_after(self, from: Size, room: Int) -> Size? {
  require from + room < @words.size
  claim if result is some(to) { from < to <= from + room }

  var last_gap: Size? = none
  for to in reverse from + 1..=from + room {
    if blanks.has(@words[to - 1]) or not blanks.has(@words[to]) { continue }
    if @may_begin_line(@words.skip(to, blanks)) { return to }
    if last_gap is none { last_gap = to }
  }

  // A break that would make a tool's comment falls earlier, if there's anywhere for it to fall.
  @last_split(from, last_gap else (from + room)) else @last_split(from, from + room)
}

// Returns the last place after `from`, up to and including `until`, where a word may be split.
fn Wrapper.last_split(self, from: Size, until: Int) -> Size? {
  require until < @words.size
  claim if result is some(to) { from < to <= until }

  for to in reverse from + 1..=until {
    is_in_word = not blanks.has(@words[to - 1]) and not blanks.has(@words[to])
    if is_in_word and @words.is_boundary(to) and @may_begin_line(to) { return to }
  }

  none
}

// Whether a new line that began at this offset would be a remark, and no tool's comment. Only its
// start needs looking at, since the rest was in a remark already.
fn Wrapper.may_begin_line(self, at: Size) -> Bool {
  reach = max(tool_comments.longest_sign(@lexer.format), @lexer.longest_delimiter)
  start = @opener + @gap.first_bytes(reach) + @words[at..].first_bytes(min(reach, @room))
  @lexer.past_remark_opener(start, 0) == @opener.size
    and not tool_comments.is_for_tool(start, @lexer.format)
}
