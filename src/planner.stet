// Chooses the cheapest breaks that make a line fit. It sees only numbers, and knows no format.
//
// A greedy choice could walk into a dead end, since a break's marks differ in size. So this keeps
// the cheapest way to reach every break, which takes one binary search for each.

// A place where one physical line may end and the next begin. `tail` bytes of marks go before the
// line ending, and `head` bytes after it.
pub data Break {
  at: Size,
  tail: Size = 0,
  head: Size = 0,

  // These are for the caller, to say which marks those are, and whether an indentation comes first.
  seam: Size = 0,
  is_indented: Bool = false,

  // Whether the line that ends here has to be exactly as long as the limit.
  must_fill: Bool = false,
}

// What breaks cost a reader. Any saving in an earlier field outweighs those after it.
pub data Cost {
  last_resorts: Int = 0,
  split_tokens: Int = 0,
  split_literals: Int = 0,
  lesser_gaps: Int = 0,
  style: i128 = 0,
}

pub Cost is Ordered

pub fn Cost.plus(self, other: Cost) -> Cost {
  Cost {
    last_resorts: @last_resorts + other.last_resorts,
    split_tokens: @split_tokens + other.split_tokens,
    split_literals: @split_literals + other.split_literals,
    lesser_gaps: @lesser_gaps + other.lesser_gaps,
    style: @style + other.style,
  }
}

// A break that can be reached, and the node before it on the cheapest way there.
data Node { place: Break, previous: Size }

// A node as the start of a line, which has to end with its marks by the offset `room`.
data Start { node: Size, room: Int, cost: Cost }

pub type Planner {
  pub readonly limit: Size,
  nodes: List<Node>,

  // The line's start, and then every break that was offered.
  pub readonly offered: ProofOnly<List<Break>>,

  // The starts that no other beats in both room and cost, in rising order of both.
  frontier: List<Start>,

  // The cheapest start for each room. It's kept only if some breaks have to fill their lines.
  by_room: Map<Int, Start>?,
}
  claim @nodes.size > 0 and @offered.size > 0 and @nodes[0].place == @offered[0]
  claim every node in @nodes { @offered.has(node.place) }
  claim every i in 1..@nodes.size {
    @nodes[i].previous < i and leads_to(@nodes[@nodes[i].previous].place, @nodes[i].place, @limit)
  }
  claim every start in @frontier { is_start(start, @nodes, @limit) }
  claim if @by_room is some(starts) {
    every room, start in starts { start.room == room and is_start(start, @nodes, @limit) }
  }

  // No break that can be reached is forgotten, and nor is the room that it gives.
  claim is_closed(@nodes, @offered, @limit)
  claim @frontier.size > 0 and every node in @nodes {
    room_of(node.place, @limit) <= @frontier[@frontier.size - 1].room
  }
  claim if @by_room is some(starts) {
    every node in @nodes { starts.has(room_after(node.place, @limit)) }
  }

// Whether the line between two breaks fits, with the marks at both of its ends.
pub spec fn fits(from: Break, to: Break, limit: Int) -> Bool {
  size = from.head + (to.at - from.at) + to.tail
  if to.must_fill { size == limit } else { size <= limit }
}

pub spec fn leads_to(from: Break, to: Break, limit: Int) -> Bool {
  from.at < to.at and fits(from, to, limit)
}

// Whether `plan` goes from the line's start to `last` by offered breaks, in lines that all fit.
pub spec fn is_layout(plan: [Break], offered: [Break], last: Break, limit: Int) -> Bool {
  plan.size >= 2
    and offered.size > 0
    and plan[0] == offered[0]
    and plan[plan.size - 1] == last
    and fits(plan[plan.size - 2], last, limit)
    and every i in 1..plan.size - 1 {
      offered.has(plan[i]) and leads_to(plan[i - 1], plan[i], limit)
    }
}

spec fn is_reached(place: Break, nodes: [Node]) -> Bool {
  any node in nodes { node.place == place }
}

spec fn is_closed(nodes: [Node], offered: [Break], limit: Int) -> Bool {
  every node in nodes {
    every place in offered {
      if leads_to(node.place, place, limit) { is_reached(place, nodes) }
    }
  }
}

spec fn room_of(place: Break, limit: Int) -> Int { place.at - place.head + limit }

spec fn is_start(start: Start, nodes: [Node], limit: Int) -> Bool {
  start.node < nodes.size and start.room == room_of(nodes[start.node].place, limit)
}

// Starts a plan for a line that begins at `first`. Only with `fills_lines` may a break be
// `must_fill`.
pub fn Planner.new(limit: Size, first: Break, fills_lines: Bool = false) -> Planner {
  claim result.offered == [first] and result.limit == limit

  start = Start { node: 0, room: room_after(first, limit), cost: Cost {} }
  Planner {
    limit,
    nodes: [Node { place: first, previous: 0 }],
    offered: proof_only([first]),
    frontier: [start],
    by_room: if fills_lines { Map.of_pairs([(start.room, start)]) } else { none },
  }
}

fn room_after(place: Break, limit: Size) -> Int { place.at - place.head + limit }

// Considers a break. They have to be offered from left to right.
pub fn Planner.offer(edit self, place: Break, cost: Cost) {
  proved require every earlier in @offered { earlier.at < place.at }
  claim @offered == old @offered + [place] and @limit == old @limit

  cheapest = @cheapest_start(place)
  @offered = proof_only(@offered + [place])
  from = cheapest else return
  start = Start { node: @nodes.size, room: room_after(place, @limit), cost: from.cost.plus(cost) }
  @nodes.push(Node { place, previous: from.node })
  if edit @by_room is some(starts) {
    is_beaten = starts.get(start.room) is some(rival) and rival.cost < start.cost
    if not is_beaten { starts[start.room] = start }
  }

  add_start(edit @frontier, start)
}

fn add_start(edit frontier: List<Start>, start: Start) {
  require frontier.size > 0
  claim every kept in frontier { kept == start or (old frontier).has(kept) }
  claim frontier.size > 0
    and frontier[frontier.size - 1].room
      == max(start.room, (old frontier)[(old frontier).size - 1].room)

  // A start's place is nearly always the end, since only the sizes of marks put it out of order.
  var at = frontier.size
  while at > 0 and frontier[at - 1].room > start.room { at -= 1 }
  if at < frontier.size and frontier[at].cost < start.cost { return }

  // The later start wins a tie, so that earlier lines are filled first.
  var beaten = at
  while beaten > 0 and frontier[beaten - 1].cost >= start.cost { beaten -= 1 }
  frontier.remove_range(beaten, at)
  frontier.insert(beaten, start)
}

// Returns the cheapest start of a line that can end at `place`.
fn Planner.cheapest_start(self, place: Break) -> Start? {
  claim if result is some(start) {
    is_start(start, @nodes, @limit) and fits(@nodes[start.node].place, place, @limit)
  }

  claim if result is none {
    every node in @nodes { not fits(node.place, place, @limit) }
  }

  reach = place.at + place.tail
  if place.must_fill {
    starts = @by_room else panic("the planner was told that no break fills its line")
    return starts.get(reach)
  }

  @frontier.get(@frontier.partition_point(start => start.room < reach))
}

// Returns the chosen breaks, with the line's two ends around them, or none if no choice fits.
pub fn Planner.finish(self, last: Break) -> List<Break>? {
  claim if result is some(plan) { is_layout(plan, @offered, last, @limit) }
  claim if result is none {
    every plan: [Break] { not is_layout(plan, @offered, last, @limit) }
  }

  prove every layout: [Break] {
    if is_layout(layout, @offered, last, @limit) { is_reached(layout[layout.size - 2], @nodes) }
  } by {
    layout_is_reached(self, layout, last, layout.size - 2)
  }

  var node = (try @cheapest_start(last)).node, plan: List<Break> = [last]
  while node > 0 {
    decreases node
    invariant fits(@nodes[node].place, plan[plan.size - 1], @limit)
    invariant plan[0] == last and (plan.size == 1 or @nodes[node].place.at < plan[plan.size - 1].at)
    invariant every i in 1..plan.size {
      fits(plan[i], plan[i - 1], @limit) and @offered.has(plan[i])
    }

    invariant every i in 2..plan.size { plan[i].at < plan[i - 1].at }

    plan.push(@nodes[node].place)
    node = @nodes[node].previous
  }

  plan.push(@nodes[0].place)
  plan.reverse()
  plan
}

proof fn layout_is_reached(planner: Planner, plan: [Break], last: Break, index: Int) {
  require is_layout(plan, planner.offered, last, planner.limit), 0 <= index < plan.size - 1
  claim is_reached(plan[index], planner.nodes)

  if index > 0 { layout_is_reached(planner, plan, last, index - 1) }
}

// Returns what the breaks that `finish` chooses would cost.
pub fn Planner.cost_to(self, last: Break) -> Cost? { @cheapest_start(last)?.cost }

// The offset of the last break that can be reached, which is where a line that can't fit is stuck.
pub fn Planner.farthest(self) -> Size { @nodes[@nodes.size - 1].place.at }
