fn offsets(planner: Planner, end: Size) -> List<Size>? {
  (try planner.finish(Break { at: end })).map(place => place.at)
}

test "equal breaks fill the earlier lines first" {
  var planner = Planner(4, Break { at: 0 })
  for at in 1..10 { planner.offer(Break { at }, Cost { style: 1 }) }
  expect offsets(planner, 10) == [0, 4, 8, 10]
}

test "a later break isn't taken if its marks would leave too little room" {
  var planner = Planner(5, Break { at: 0 })
  planner.offer(Break { at: 3 }, Cost { split_tokens: 1 })
  planner.offer(Break { at: 4, head: 2 }, Cost {})
  expect offsets(planner, 8) == [0, 3, 8]
  expect offsets(planner, 9) is none and planner.farthest() == 4
}

type Few = Int where 0 <= it <= 3
data Offer { distance: Few, tail: Few, head: Few, tokens: Few, style: Few, fill: Few }
type Offers = List<Offer> where it.size <= 8

// Tries every subset of the breaks after `from`.
fn cheapest(from: Break, breaks: [(Break, Cost)], last: Break, limit: Int) -> Cost? {
  var best: Cost? = if from.head + last.at - from.at + last.tail <= limit { Cost {} } else { none }
  for i, (place, cost) in breaks {
    size = from.head + place.at - from.at + place.tail
    if size > limit or (place.must_fill and size < limit) { continue }
    total = cost.plus(cheapest(place, breaks[i + 1..], last, limit) else continue)
    if total < (best else Cost { split_tokens: 999 }) { best = total }
  }

  best
}

test "a plan is found whenever there is one, and none is cheaper" (offers: Offers, spare: Few) {
  limit = 6 + spare
  var planner = Planner(limit, Break { at: 0 }, fills_lines: true)
  var breaks = List<(Break, Cost)>(), at = 0
  for seam, offer in offers {
    at += 1 + offer.distance
    place = Break { at, tail: offer.tail, head: offer.head, seam, must_fill: offer.fill == 3 }
    cost = Cost { split_tokens: offer.tokens / 2, style: offer.style }
    planner.offer(place, cost)
    breaks.push((place, cost))
  }

  last = Break { at: at + 2 }
  var total: Cost? = none
  if planner.finish(last) is some(plan) {
    var sum = Cost {}
    for place in plan[1..plan.size - 1] { sum = sum.plus(breaks[place.seam].1) }
    total = sum
  }

  expect total == cheapest(Break { at: 0 }, breaks, last, limit)
}
