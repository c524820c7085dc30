// Plans a line's breaks both with its statement's indentation and without, since the indentation is
// never worth a refusal, or a split that the line wouldn't otherwise need.

import ./output { Seam, counts_marks, is_plan }
import ./planner { Break, Cost, Planner }

// Whether a line's new lines begin with its statement's indentation, or only with their marks.
pub type Margin = indented | flush

// A statement with no indentation needs only one of them.
pub type Planners { flush: Planner, indented: Planner? }

// The worst that a plan splits, from the best to the worst.
type Damage = nothing | literal | token

// Whether both plan for this limit, from breaks that count their marks.
pub spec fn Planners.are_for(self, seams: [Seam], limit: Size) -> Bool {
  is_for(@flush, seams, limit) and (if @indented is some(planner) { is_for(planner, seams, limit) })
}

spec fn is_for(planner: Planner, seams: [Seam], limit: Size) -> Bool {
  start = planner.offered[0].at
  planner.limit == limit and every place in planner.offered {
    place.at == start or (place.at > start and counts_marks(place, seams))
  }
}

pub spec fn Planners.are_before(self, at: Int) -> Bool {
  (every place in @flush.offered { place.at < at })
    and (if @indented is some(planner) {
      every place in planner.offered { place.at < at }
    })
}

pub fn Planners.new(
  limit: Size,
  start: Size,
  has_indentation: Bool,
  fills_lines: Bool,
) -> Planners {
  flush = Planner(limit, Break { at: start }, fills_lines)
  Planners { flush, indented: if has_indentation { flush } else { none } }
}

// Considers a break, whose head is `indented_head` with the statement's indentation.
pub fn Planners.offer(edit self, place: Break, indented_head: Size, cost: Cost) {
  proved require @are_before(place.at)

  @flush.offer(place, cost)
  if edit @indented is some(planner) { planner.offer(Break { ..place, head: indented_head }, cost) }
}

// Returns the margins to try, with the better one first.
pub fn Planners.margins(self) -> [Margin] {
  if @indented is none { Margin.all[1..] } else { Margin.all[..] }
}

// Returns the chosen breaks, or none if this margin won't do.
pub fn Planners.finish(self, last: Break, margin: Margin) -> List<Break>? {
  claim every seams: [Seam], limit: Size {
    if result is some(plan) and @are_for(seams, limit) { is_plan(plan, seams, limit) }
  }

  if margin == :flush { return @flush.finish(last) }

  planner = try @indented
  plan = try planner.finish(last)
  done = damage(planner, plan)
  is_needless = done != :nothing
    and @flush.finish(last) is some(other)
    and Int(damage(@flush, other)) < Int(done)
  if is_needless { none } else { plan }
}

// Only the first seam is for code.
fn damage(planner: Planner, plan: [Break]) -> Damage {
  cost = planner.cost_to(plan[plan.size - 1]) else panic("the plan reaches its end")
  if cost.split_tokens > 0 { return :token }
  if plan.any(place => place.seam != 0) { :literal } else { :nothing }
}

// Where a line that can't fit is stuck, even without the indentation.
pub fn Planners.farthest(self) -> Size { @flush.farthest() }
