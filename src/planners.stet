// Plans a line's breaks both with its statement's indentation and without, since the indentation is
// never worth a refusal, or a split that the line wouldn't otherwise need.

import ./output { counts_marks, is_plan }
import ./planner { Break, Cost, Planner }
import ./seams { Seams, code_index }

// A statement with no indentation needs only one of them.
pub type Planners { flush: Planner, indented: Planner? }

// What a plan does to its line. Each field outweighs those after it, and less is better.
pub data Damage {
  takes_last_resort: Bool = false,
  splits_token: Bool = false,

  // Whether it splits a literal, if it splits no token.
  splits_literal: Bool = false,
  loses_indentation: Bool = false,
}

pub Damage is Ordered

pub data Choice { plan: List<Break>, damage: Damage }

// Whether both plan for this limit, from breaks that count their marks.
pub spec fn Planners.are_for(self, seams: Seams, limit: Size) -> Bool {
  is_for(@flush, seams, limit) and (if @indented is some(planner) { is_for(planner, seams, limit) })
}

spec fn is_for(planner: Planner, seams: Seams, limit: Size) -> Bool {
  start = planner.offered[0].at
  planner.limit == limit and every place in planner.offered {
    place.at == start or (place.at > start and counts_marks(place, seams))
  }
}

pub spec fn Planners.are_before(self, at: Int) -> Bool {
  (every place in @flush.offered { place.at < at })
    and (if @indented is some(planner) {
      every place in planner.offered { place.at < at }
    })
}

pub fn Planners.new(seams: Seams, limit: Size, start: Size, fills_lines: Bool) -> Planners {
  flush = Planner(limit, Break { at: start }, fills_lines)
  Planners { flush, indented: if seams.indentation.is_empty() { none } else { flush } }
}

// Considers a break with the seam at `index`, and with this many of the line's own blanks after it.
pub inline fn Planners.offer(
  edit self,
  seams: Seams,
  at: Size,
  index: Size,
  blanks_after: Size,
  cost: Cost,
) {
  proved require @are_before(at)

  @flush.offer(seams.flush_break(at, index, blanks_after, @flush.limit), cost)
  if edit @indented is some(planner) { planner.offer(seams.indented_break(at, index), cost) }
}

// Returns the breaks that do the least damage, or none if the line can't be made to fit.
pub fn Planners.finish(self, last: Break) -> Choice? {
  claim every seams: Seams, limit: Size {
    if result is some(choice) and @are_for(seams, limit) { is_plan(choice.plan, seams, limit) }
  }

  planner = @indented else return choose(@flush, last, loses_indentation: false)
  indented = choose(planner, last, loses_indentation: false)
  if indented?.damage == Damage {} { return indented }

  flush = choose(@flush, last, loses_indentation: true) else return indented
  if indented is some(choice) and choice.damage < flush.damage { choice } else { flush }
}

fn choose(planner: Planner, last: Break, loses_indentation: Bool) -> Choice? {
  plan = try planner.finish(last)
  cost = planner.cost_to(last) else panic("the plan reaches its end")
  damage = Damage {
    takes_last_resort: cost.last_resorts > 0,
    splits_token: cost.split_tokens > 0,
    splits_literal: cost.split_tokens == 0 and plan.any(place => place.seam != code_index),
    loses_indentation,
  }

  Choice { plan, damage }
}

// Where a line that can't fit is stuck, even without the indentation.
pub fn Planners.farthest(self) -> Size { @flush.farthest() }
