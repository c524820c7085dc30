// The folded text, which is written one line of the source at a time. Nothing else can add to it,
// so what's claimed here holds however the source is read.

import ./declarations { Ending }
import ./physical { Line, all_fit, are_lines }
import ./planner { Break, fits }
import ./seams { Seams }

pub type Output {
  pub readonly source: Str,
  pub readonly lines: [Line],
  pub readonly limit: Size,
  text: Text = "",

  // How many of the source's lines are written.
  pub readonly done: Size = 0,

  // Where each of those begins in `text`, and then where the next will.
  starts: ProofOnly<List<Size>> = proof_only([0]),
}
  claim are_lines(@lines, @source) and @done <= @lines.size
  claim all_fit(@text, @limit)
  claim @done == @lines.size or begins_line(@text, @text.size)
  claim @starts.size == @done + 1 and keeps(@source, @lines, @text, @starts, @limit)

// Whether `folded` is made of one stretch for each line of `source`, in order, where each stretch
// begins a line, and that of a line that fits is just that line with its ending.
pub spec fn keeps_short_lines(source: [u8], folded: [u8], limit: Int) -> Bool {
  any split: Stretches {
    are_lines(split.lines, source)
      and split.starts.size == split.lines.size + 1
      and keeps(source, split.lines, folded, split.starts, limit)
  }
}

spec data Stretches { lines: List<Line>, starts: List<Size> }

spec fn keeps(source: [u8], lines: [Line], folded: [u8], starts: [Size], limit: Int) -> Bool {
  0 < starts.size <= lines.size + 1
    and starts[0] == 0
    and starts[starts.size - 1] == folded.size
    and every i in 0..starts.size - 1 {
      starts[i] <= starts[i + 1] <= folded.size
        and lines[i].next <= source.size
        and begins_line(folded, starts[i])
        and (lines[i].end - lines[i].start > limit
          or folded[starts[i]..starts[i + 1]] == source[lines[i].start..lines[i].next])
    }
}

spec fn begins_line(text: [u8], at: Int) -> Bool {
  at == 0 or (0 < at <= text.size and text[at - 1] == '\n')
}

pub fn Output.new(source: Str, lines: [Line], limit: Size) -> Output {
  proved require are_lines(lines, source)

  Output { source, lines, limit }
}

// Writes the next line as it is.
pub fn Output.keep_line(edit self) {
  proved require @done < @lines.size and @lines[@done].size() <= @limit

  line = @lines[@done]
  @text.add(@source[line.start..line.next])
  @done += 1
  @starts = proof_only(@starts + [@text.size])
}

// Whether a plan's parts all fit, and it has counted the marks that it will get.
pub spec fn is_plan(plan: [Break], seams: Seams, limit: Int) -> Bool {
  plan.size >= 2
    and (every i in 1..plan.size { fits(plan[i - 1], plan[i], limit) })
    and every i in 1..plan.size - 1 { counts_marks(plan[i], seams) }
}

pub spec fn rows_fit(rows: [Text], limit: Int) -> Bool {
  every row in rows { row.size <= limit }
}

// A break may leave more room than its seam's head and any indentation take.
pub spec fn counts_marks(place: Break, seams: Seams) -> Bool {
  place.seam < seams.all.size
    and place.tail == seams.all[place.seam].tail.size
    and place.head
      >= seams.all[place.seam].head.size
        + (if place.is_indented { seams.indentation.size } else { 0 })
}

// What takes the place of an overlong line: its code with the planned breaks, if it has any, and
// the rows of a remark above or below that.
pub data Layout { above: List<Text> = [], plan: List<Break> = [], below: List<Text> = [] }

pub spec fn Layout.fits(self, seams: Seams, limit: Int) -> Bool {
  rows_fit(@above, limit)
    and rows_fit(@below, limit)
    and (is_plan(@plan, seams, limit) or (@plan.size == 0 and @below.size > 0))
}

// Writes the next line in a new layout. The last row gets the line's own ending.
pub fn Output.break_line(edit self, layout: Layout, seams: Seams, ending: Ending) {
  proved require @done < @lines.size and @lines[@done].size() > @limit
  proved require layout.fits(seams, @limit)

  line = @lines[@done]
  last_ending = @source[line.end..line.next]
  if not layout.above.is_empty() {
    add_rows(edit @text, layout.above, ending, ending.bytes, @limit)
  }

  if not layout.plan.is_empty() {
    after_code = if layout.below.is_empty() { last_ending } else { ending.bytes }
    add_parts(edit @text, @source, layout.plan, seams, ending, after_code, @limit)
  }

  if not layout.below.is_empty() {
    add_rows(edit @text, layout.below, ending, last_ending, @limit)
  }

  @done += 1
  @starts = proof_only(@starts + [@text.size])
}

pub fn Output.finish(take self) -> Text {
  proved require @done == @lines.size
  claim all_fit(result, @limit) and keeps_short_lines(@source, result, @limit)

  take @text
}

fn add_parts(
  edit text: Text,
  source: Str,
  plan: [Break],
  seams: Seams,
  ending: Ending,
  last_ending: Str,
  limit: Size,
) {
  proved require is_plan(plan, seams, limit)
  proved require all_fit(text, limit) and begins_line(text, text.size)
  proved require physical.is_ending(last_ending, 0, last_ending.size)
  claim (old text).bytes.is_prefix_of(text)
  claim all_fit(text, limit) and (last_ending.size == 0 or begins_line(text, text.size))

  var head = ""
  for i in 1..plan.size - 1 {
    // Each part is written as a whole line, so the next one starts with all of the limit.
    invariant all_fit(text, limit) and begins_line(text, text.size)

    seam = seams.all[plan[i].seam]
    add_line(edit text, head, source[plan[i - 1].at..plan[i].at], seam.tail, ending.bytes, limit)
    head.clear()
    if plan[i].is_indented { head.add(seams.indentation) }
    head.add(seam.head)
  }

  last_part = source[plan[plan.size - 2].at..plan[plan.size - 1].at]
  add_line(edit text, head, last_part, "", last_ending, limit)
}

fn add_rows(edit text: Text, rows: [Text], ending: Ending, last_ending: Str, limit: Size) {
  proved require rows.size > 0 and rows_fit(rows, limit)
  proved require all_fit(text, limit) and begins_line(text, text.size)
  proved require physical.is_ending(last_ending, 0, last_ending.size)
  claim (old text).bytes.is_prefix_of(text)
  claim all_fit(text, limit) and (last_ending.size == 0 or begins_line(text, text.size))

  for row in rows[..rows.size - 1] { add_line(edit text, "", row, "", ending.bytes, limit) }

  add_line(edit text, "", rows[rows.size - 1], "", last_ending, limit)
}

fn add_line(edit text: Text, head: Str, body: Str, tail: Str, ending: Str, limit: Size) {
  proved require head.size + body.size + tail.size <= limit
  proved require all_fit(text, limit) and begins_line(text, text.size)
  proved require physical.is_ending(ending, 0, ending.size)
  claim (old text).bytes.is_prefix_of(text)
  claim all_fit(text, limit) and (ending.size == 0 or begins_line(text, text.size))

  text.add(head)
  text.add(body)
  text.add(tail)
  text.add(ending)
}
