// Decides whether a weight is within its supports. It uses whole numbers, so nothing is rounded.
part proofs/balance

import ./grid { Point }

// Any direction at all along the ground.
pub spec data Heading { x: Int, y: Int }

// A weight topples if there's a direction in which it's further out than every support.
pub spec fn topples(weight: Point, supports: [Point]) -> Bool {
  any heading: Heading { overhangs(weight, supports, heading) }
}

spec fn overhangs(weight: Point, supports: [Point], heading: Heading) -> Bool {
  every support in supports { lead(weight, support, heading) > 0 }
}

// How far the weight is ahead of a support, scaled by the heading's length.
spec fn lead(weight: Point, support: Point, heading: Heading) -> Int {
  heading.x * (weight.x - support.x) + heading.y * (weight.y - support.y)
}

// Seen from a weight that's outside them, the supports all lie within less than half a turn, so one
// of them comes first. Seen from inside or from the edge, none does.
pub fn is_supported(weight: Point, supports: [Point]) -> Bool {
  claim result == not topples(weight, supports)

  proof topples_if_one_comes_first(weight, supports)
  proof one_comes_first_if_it_topples(weight, supports)
  if supports.is_empty() { return false }
  not supports.any(first => supports.all(other => comes_before(weight, first, other)))
}

// Whether `b` is in the same direction from `weight` as `a`, or less than half a turn clockwise.
fn comes_before(weight: Point, a: Point, b: Point) -> Bool {
  claim result == precedes(weight, a, b)

  (to_a, to_b) = (a.minus(weight), b.minus(weight))
  turn = to_a.x * to_b.y - to_a.y * to_b.x
  turn > 0 or (turn == 0 and to_a.x * to_b.x + to_a.y * to_b.y > 0)
}
