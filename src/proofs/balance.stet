// Why a weight topples exactly when one of its supports comes before all the others.
part of balance

spec fn cross(from: Point, a: Point, b: Point) -> Int {
  (a.x - from.x) * (b.y - from.y) - (a.y - from.y) * (b.x - from.x)
}

spec fn dot(from: Point, a: Point, b: Point) -> Int {
  (a.x - from.x) * (b.x - from.x) + (a.y - from.y) * (b.y - from.y)
}

spec fn precedes(from: Point, a: Point, b: Point) -> Bool {
  cross(from, a, b) > 0 or (cross(from, a, b) == 0 and dot(from, a, b) > 0)
}

spec fn comes_first(weight: Point, first: Point, supports: [Point]) -> Bool {
  every other in supports { precedes(weight, first, other) }
}

// The weight falls nearly at a right angle to the first support. This says how nearly.
spec fn steepness(weight: Point, first: Point, supports: [Point]) -> Int {
  claim result >= 0
  claim every other in supports { result + dot(weight, first, other) > 0 }

  last = supports.last() else return 0
  max(steepness(weight, first, supports[..supports.size - 1]), 1 - dot(weight, first, last))
}

spec fn fall(weight: Point, first: Point, steep: Int) -> Heading {
  Heading {
    x: weight.x - first.x - steep * (weight.y - first.y),
    y: weight.y - first.y + steep * (weight.x - first.x),
  }
}

proof fn falls_away_from(weight: Point, first: Point, other: Point, steep: Int) {
  require precedes(weight, first, other), steep >= 0, steep + dot(weight, first, other) > 0

  claim lead(weight, other, fall(weight, first, steep)) > 0

  prove lead(weight, other, fall(weight, first, steep))
    == cross(weight, first, other) * steep + dot(weight, first, other)
}

proof fn topples_past(weight: Point, first: Point, supports: [Point]) {
  require comes_first(weight, first, supports)

  claim topples(weight, supports)

  steep = steepness(weight, first, supports)
  prove every other in supports { lead(weight, other, fall(weight, first, steep)) > 0 } by {
    // This is why `fall` is steep enough to leave each support behind.
    falls_away_from(weight, first, other, steep)
  }
}

proof fn topples_if_one_comes_first(weight: Point, supports: [Point]) {
  claim if supports.size == 0 { topples(weight, supports) }
  claim every first in supports {
    if comes_first(weight, first, supports) { topples(weight, supports) }
  } by {
    topples_past(weight, first, supports)
  }
}

// Two supports that are behind the weight can't be on opposite sides of it.
proof fn in_line_behind(weight: Point, a: Point, b: Point, heading: Heading) {
  require lead(weight, a, heading) > 0, lead(weight, b, heading) > 0, cross(weight, a, b) == 0

  claim dot(weight, a, b) > 0

  // The last term is 0 here, and every factor on the right of what remains is positive.
  prove dot(weight, a, b) * lead(weight, a, heading)
    == dot(weight, a, a) * lead(weight, b, heading)
      + cross(weight, a, b) * (heading.x * (weight.y - a.y) - heading.y * (weight.x - a.x))

  positive_factor(
    dot(weight, a, b),
    lead(weight, a, heading),
    dot(weight, a, a),
    lead(weight, b, heading),
  )
}

proof fn positive_factor(a: Int, b: Int, c: Int, d: Int) {
  require a * b == c * d, b > 0, c > 0, d > 0

  claim a > 0
}

proof fn nonnegative_factor(a: Int, b: Int, c: Int, d: Int, e: Int, f: Int) {
  require a * b == c * d + e * f, b > 0, c >= 0, d > 0, e >= 0, f > 0

  claim a >= 0
}

// Behind the weight, clockwise is an order.
proof fn turns_add_up(weight: Point, a: Point, b: Point, c: Point, heading: Heading) {
  require lead(weight, a, heading) > 0, lead(weight, b, heading) > 0, lead(weight, c, heading) > 0
  require cross(weight, a, b) >= 0, cross(weight, b, c) >= 0

  claim cross(weight, a, c) >= 0

  nonnegative_factor(
    cross(weight, a, c),
    lead(weight, b, heading),
    cross(weight, a, b),
    lead(weight, c, heading),
    cross(weight, b, c),
    lead(weight, a, heading),
  )
}

spec fn earliest(weight: Point, supports: [Point]) -> Point {
  claim supports.size == 0 or supports.has(result)

  last = supports.last() else return weight
  best = earliest(weight, supports[..supports.size - 1])
  if supports.size > 1 and cross(weight, best, last) >= 0 { best } else { last }
}

proof fn earliest_is_least(weight: Point, supports: [Point], heading: Heading) {
  require overhangs(weight, supports, heading)

  claim every other in supports { cross(weight, earliest(weight, supports), other) >= 0 }

  if supports.size > 1 {
    (rest, last) = (supports[..supports.size - 1], supports[supports.size - 1])
    best = earliest(weight, rest)
    earliest_is_least(weight, rest, heading)
    if cross(weight, best, last) < 0 {
      prove every other in rest { cross(weight, last, other) >= 0 } by {
        turns_add_up(weight, last, best, other, heading)
      }
    }
  }
}

proof fn earliest_comes_first(weight: Point, supports: [Point], heading: Heading) {
  require overhangs(weight, supports, heading), supports.size > 0

  claim comes_first(weight, earliest(weight, supports), supports)

  first = earliest(weight, supports)
  earliest_is_least(weight, supports, heading)
  prove every other in supports {
    if cross(weight, first, other) == 0 { dot(weight, first, other) > 0 }
  } by {
    in_line_behind(weight, first, other, heading)
  }
}

proof fn one_comes_first_if_it_topples(weight: Point, supports: [Point]) {
  claim if supports.size > 0 and topples(weight, supports) {
    any first in supports { comes_first(weight, first, supports) }
  }

  prove every heading: Heading {
    if supports.size > 0 and overhangs(weight, supports, heading) {
      comes_first(weight, earliest(weight, supports), supports)
    }
  } by {
    earliest_comes_first(weight, supports, heading)
  }
}
