// Chooses the cheapest breaks that make a line fit. It sees only numbers, and knows no format.
//
// A greedy choice could walk into a dead end, since a break's marks differ in size. So this keeps
// the cheapest way to reach every break, which takes one binary search for each.

// A place where one physical line may end and the next begin. `tail` bytes of marks go before the
// line ending, and `head` bytes after it. `seam` is for the caller, to say which marks those are.
pub data Break {
  at: Size,
  tail: Size = 0,
  head: Size = 0,
  seam: Size = 0,

  // Whether the line that ends here has to be exactly as long as the limit.
  must_fill: Bool = false,
}

// What breaks cost a reader. Any saving in an earlier field outweighs those after it.
pub data Cost { split_tokens: Int = 0, split_literals: Int = 0, style: i128 = 0 }

pub Cost is Ordered

pub fn Cost.plus(self, other: Cost) -> Cost {
  Cost {
    split_tokens: @split_tokens + other.split_tokens,
    split_literals: @split_literals + other.split_literals,
    style: @style + other.style,
  }
}

// A break that can be reached, and the node before it on the cheapest way there.
data Node { place: Break, previous: Size }

// A node as the start of a line, which has to end with its marks by the offset `room`.
data Start { node: Size, room: Int, cost: Cost }

pub type Planner {
  pub readonly limit: Size,
  nodes: List<Node>,

  // The starts that no other beats in both room and cost, in rising order of both.
  frontier: List<Start>,

  // The cheapest start for each room. It's kept only if some breaks have to fill their lines.
  by_room: Map<Int, Start>?,
}
  claim @nodes.size > 0
  claim every i in 1..@nodes.size {
    @nodes[i].previous < i and fits(@nodes[@nodes[i].previous].place, @nodes[i].place, @limit)
  }
  claim every start in @frontier { is_start(start, @nodes, @limit) }
  claim if @by_room is some(starts) {
    every room, start in starts { start.room == room and is_start(start, @nodes, @limit) }
  }

// Whether the line between two breaks fits, with the marks at both of its ends.
pub spec fn fits(from: Break, to: Break, limit: Int) -> Bool {
  size = from.head + (to.at - from.at) + to.tail
  if to.must_fill { size == limit } else { size <= limit }
}

spec fn is_start(start: Start, nodes: [Node], limit: Int) -> Bool {
  start.node < nodes.size
    and start.room == nodes[start.node].place.at - nodes[start.node].place.head + limit
}

// Starts a plan for a line that begins at `first`. Only with `fills_lines` may a break be
// `must_fill`.
pub fn Planner.new(limit: Size, first: Break, fills_lines: Bool = false) -> Planner {
  start = Start { node: 0, room: room_after(first, limit), cost: Cost {} }
  Planner {
    limit,
    nodes: [Node { place: first, previous: 0 }],
    frontier: [start],
    by_room: if fills_lines { Map.of_pairs([(start.room, start)]) } else { none },
  }
}

fn room_after(place: Break, limit: Size) -> Int { place.at - place.head + limit }

// Considers a break. They have to be offered from left to right.
pub fn Planner.offer(edit self, place: Break, cost: Cost) {
  from = @cheapest_start(place) else return
  start = Start { node: @nodes.size, room: room_after(place, @limit), cost: from.cost.plus(cost) }
  @nodes.push(Node { place, previous: from.node })
  if edit @by_room is some(starts) {
    is_beaten = starts.get(start.room) is some(rival) and rival.cost < start.cost
    if not is_beaten { starts[start.room] = start }
  }

  // A start's place is nearly always the end, since only the sizes of marks put it out of order.
  var at = @frontier.size
  while at > 0 and @frontier[at - 1].room > start.room { at -= 1 }
  if at < @frontier.size and @frontier[at].cost < start.cost { return }

  // The later start wins a tie, so that earlier lines are filled first.
  var beaten = at
  while beaten > 0 and @frontier[beaten - 1].cost >= start.cost { beaten -= 1 }
  @frontier.remove_range(beaten, at)
  @frontier.insert(beaten, start)
}

// Returns the cheapest start of a line that can end at `place`.
fn Planner.cheapest_start(self, place: Break) -> Start? {
  claim if result is some(start) {
    is_start(start, @nodes, @limit) and fits(@nodes[start.node].place, place, @limit)
  }

  reach = place.at + place.tail
  if place.must_fill {
    starts = @by_room else panic("the planner was told that no break fills its line")
    return starts.get(reach)
  }

  @frontier.get(@frontier.partition_point(start => start.room < reach))
}

// Returns the chosen breaks, with the line's two ends around them, or none if no choice fits.
pub fn Planner.finish(self, last: Break) -> List<Break>? {
  claim if result is some(plan) {
    plan.size >= 2 and every i in 1..plan.size { fits(plan[i - 1], plan[i], @limit) }
  }

  var node = (try @cheapest_start(last)).node, plan: List<Break> = [last]
  while node > 0 {
    decreases node
    invariant fits(@nodes[node].place, plan[plan.size - 1], @limit)
    invariant every i in 1..plan.size { fits(plan[i], plan[i - 1], @limit) }

    plan.push(@nodes[node].place)
    node = @nodes[node].previous
  }

  plan.push(@nodes[0].place)
  plan.reverse()
  plan
}

// The offset of the last break that can be reached, which is where a line that can't fit is stuck.
pub fn Planner.farthest(self) -> Size { @nodes[@nodes.size - 1].place.at }
