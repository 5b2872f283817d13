// The rules of the chair and the cat, stated plainly for the claims: first what makes a pose sound,
// and then when each move is allowed and what it does. None of this runs. It deliberately doesn't
// call the code that it checks, so that one slip can't change both.
import ./balance { Heading }
import ./chair { Move }
import ./grid { Direction, Point }
import ./pose { Brace, Foot, Leg, Pose }
import ./town { Town }

// The rule of balance, in plain numbers: there's no direction in which the point halfway between
// the seat and the cat is further out than every support.
pub spec fn is_balanced(pose: Pose) -> Bool {
  not any heading: Heading {
    every cell: Point {
      if is_support(pose, cell) { lead(pose, cell, heading) > 0 }
    }
  }
}

// This is only for a step in the proof of `Pose.stands`, which has its supports in a list.
pub spec fn is_overhanging(pose: Pose, supports: [Point], heading: Heading) -> Bool {
  every cell in supports { lead(pose, cell, heading) > 0 }
}

spec fn lead(pose: Pose, cell: Point, heading: Heading) -> Int {
  spec cat_x = pose.seat.x + pose.cat.x
  spec cat_y = pose.seat.y + pose.cat.y
  heading.x * (pose.seat.x + cat_x - 2 * cell.x) + heading.y * (pose.seat.y + cat_y - 2 * cell.y)
}

// The supports are the feet that are down, the wall along the seat's side, and the hook.
pub spec fn is_support(pose: Pose, cell: Point) -> Bool {
  (any leg: Leg {
    pose.lifted != some(leg) and pose.feet[Int(leg)].cell == cell
  })
    or match pose.brace {
      none => false
      some(:lean(side)) => is_beside(pose.seat, side, cell)
      some(:hook(hooked)) => cell == hooked
    }
}

// The rule of the cat, in plain numbers: `after` has it one cell nearer to each lower side.
spec fn cat_slid(before: Pose, after: Pose) -> Bool {
  slides_along(
    before.cat.x,
    side_height(after, :north_east, :south_east) - side_height(after, :north_west, :south_west),
    after.cat.x,
  )
    and slides_along(
      before.cat.y,
      side_height(after, :south_west, :south_east) - side_height(after, :north_west, :north_east),
      after.cat.y,
    )
}

pub spec fn slides_along(from: Int, rise: Int, to: Int) -> Bool {
  to
    == if rise < 0 and from < 1 {
      from + 1
    } else if rise > 0 and from > -1 {
      from - 1
    } else {
      from
    }
}

spec fn side_height(pose: Pose, a: Leg, b: Leg) -> Int {
  pose.feet[Int(a)].height
    + pose.feet[Int(b)].height
    - if pose.lifted == some(a) or pose.lifted == some(b) { 1 } else { 0 }
}

// The rule of reach, in plain numbers.
pub spec fn is_within_reach(pose: Pose) -> Bool {
  every leg: Leg {
    spec x = pose.feet[Int(leg)].cell.x - pose.seat.x - leg.corner.x
    spec y = pose.feet[Int(leg)].cell.y - pose.seat.y - leg.corner.y
    x * x + y * y <= 5
      and every other in pose.feet { other.height - pose.feet[Int(leg)].height <= 4 }
  }
}

// No foot is past the middle of the seat, as seen from its own corner.
pub spec fn is_untangled(pose: Pose) -> Bool {
  every leg: Leg { is_on_own_side(pose, leg, pose.feet[Int(leg)].cell) }
}

spec fn is_on_own_side(pose: Pose, leg: Leg, cell: Point) -> Bool {
  match leg {
    :north_west => cell.x <= pose.seat.x and cell.y <= pose.seat.y
    :north_east => cell.x >= pose.seat.x and cell.y <= pose.seat.y
    :south_west => cell.x <= pose.seat.x and cell.y >= pose.seat.y
    :south_east => cell.x >= pose.seat.x and cell.y >= pose.seat.y
  }
}

// None of the seat's nine cells is in a wall or a railing, or out of town, and nor is any foot, up
// or down.
pub spec fn is_in_the_open(pose: Pose, town: Town) -> Bool {
  (every cell: Point {
    if -1 <= cell.x - pose.seat.x <= 1 and -1 <= cell.y - pose.seat.y <= 1 { is_open(town, cell) }
  }) and every foot in pose.feet { is_open(town, foot.cell) }
}

spec fn is_open(town: Town, cell: Point) -> Bool {
  town.ground(cell) is not :wall | :railing | :edge
}

// Every foot that's down has a foothold to itself, and is at that foothold's height.
pub spec fn has_footing(pose: Pose, town: Town) -> Bool {
  every leg: Leg {
    if pose.lifted != some(leg) {
      town.ground(pose.foot(leg).cell).holds_foot
        and town.tile(pose.foot(leg).cell).height == pose.foot(leg).height
        and every other: Leg {
          other == leg or pose.lifted == some(other) or pose.foot(other).cell != pose.foot(leg).cell
        }
    }
  }
}

// What the chair leans on is a wall, and what it hooks is a railing within reach.
pub spec fn has_real_brace(pose: Pose, town: Town) -> Bool {
  if pose.brace is some(brace) { is_at_hand(pose, town, brace) } else { true }
}

// So nothing holds the chair up from beyond the map, where a player couldn't see it.
claim every pose: Pose, town: Town, cell: Point {
  if has_footing(pose, town) and has_real_brace(pose, town) and is_support(pose, cell) {
    town.has_cell(cell)
  }
}

pub spec fn is_at_hand(pose: Pose, town: Town, brace: Brace) -> Bool {
  match brace {
    :lean(side) => has_wall_along(pose, town, side)
    :hook(cell) => is_railing_in_reach(pose, town, cell)
  }
}

pub spec fn has_wall_along(pose: Pose, town: Town, side: Direction) -> Bool {
  every cell: Point {
    if is_beside(pose.seat, side, cell) { town.ground(cell) is :wall }
  }
}

// Whether a cell is one of the three that touch this side of the seat.
spec fn is_beside(seat: Point, side: Direction, cell: Point) -> Bool {
  spec x = cell.x - seat.x
  spec y = cell.y - seat.y
  match side {
    :north => y == -2 and -1 <= x <= 1
    :south => y == 2 and -1 <= x <= 1
    :west => x == -2 and -1 <= y <= 1
    :east => x == 2 and -1 <= y <= 1
  }
}

pub spec fn is_railing_in_reach(pose: Pose, town: Town, cell: Point) -> Bool {
  town.ground(cell) is :railing and distance_squared(pose.seat, cell) <= 10
}

pub spec fn is_nearest_railing(pose: Pose, town: Town, cell: Point) -> Bool {
  is_railing_in_reach(pose, town, cell) and every other: Point {
    if is_railing_in_reach(pose, town, other) {
      distance_squared(pose.seat, cell) <= distance_squared(pose.seat, other)
    }
  }
}

spec fn distance_squared(from: Point, to: Point) -> Int {
  (to.x - from.x) * (to.x - from.x) + (to.y - from.y) * (to.y - from.y)
}

// Whether a move can be made, leaving balance aside.
pub spec fn is_allowed(pose: Pose, town: Town, move: Move) -> Bool {
  match move {
    :lift(_) => pose.lifted is none
    :swing(cell) => pose.lifted is some(leg)
      and is_open(town, cell)
      and leg_spans(leg, cell.x - pose.seat.x, cell.y - pose.seat.y)
    :place => pose.lifted is some(leg) and is_over_foothold(pose, town, leg)
    :shift(direction) => pose.lifted is none and has_room_to_shift(pose, town, direction)
    :lean => pose.lifted is none
      and (pose.brace is some(:lean(_)) or any side: Direction { has_wall_along(pose, town, side) })
    :hook => pose.lifted is none
      and (pose.brace is some(:hook(_))
        or any cell: Point { is_railing_in_reach(pose, town, cell) })
  }
}

// Whether a leg's foot can be this far east and south of the middle of the seat.
spec fn leg_spans(leg: Leg, east: Int, south: Int) -> Bool {
  spec x = if leg is :north_east | :south_east { east } else { -east }
  spec y = if leg is :south_west | :south_east { south } else { -south }
  x >= 0 and y >= 0 and (x - 1) * (x - 1) + (y - 1) * (y - 1) <= 5
}

spec fn is_over_foothold(pose: Pose, town: Town, leg: Leg) -> Bool {
  cell = pose.feet[Int(leg)].cell
  town.ground(cell).holds_foot and every other: Leg {
    spec foot = pose.feet[Int(other)]
    other == leg or (foot.cell != cell and -4 <= foot.height - town.tile(cell).height <= 4)
  }
}

spec fn has_room_to_shift(pose: Pose, town: Town, direction: Direction) -> Bool {
  (every cell: Point {
    if is_beside(pose.seat, direction, cell) { is_open(town, cell) }
  })
    and every leg: Leg {
      spec foot = pose.feet[Int(leg)].cell
      leg_spans(
        leg,
        foot.x - pose.seat.x - direction.step.x,
        foot.y - pose.seat.y - direction.step.y,
      )
    }
}

// Whether `after` is `before` with this move made, and with nothing else changed.
pub spec fn leads_to(before: Pose, town: Town, move: Move, after: Pose) -> Bool {
  match move {
    :lift(leg) =>
      after == Pose { ..before, lifted: leg, cat: after.cat } and cat_slid(before, after)
    :swing(cell) => before.lifted is some(leg)
      and after == Pose { ..before, feet: after.feet }
      and moves_one_foot(before, leg, Foot { ..before.feet[Int(leg)], cell }, after)
    :place => {
      leg = before.lifted else return false
      cell = before.feet[Int(leg)].cell
      after == Pose { ..before, lifted: none, feet: after.feet, cat: after.cat }
        and moves_one_foot(before, leg, Foot { cell, height: town.tile(cell).height }, after)
        and cat_slid(before, after)
    }
    :shift(direction) => after == Pose { ..before, seat: after.seat, brace: after.brace }
      and is_next_cell(before.seat, direction, after.seat)
      and if before.brace is some(brace) and is_at_hand(after, town, brace) {
        after.brace == before.brace
      } else {
        after.brace is none
      }
    :lean => after == Pose { ..before, brace: after.brace }
      and if before.brace is some(:lean(_)) {
        after.brace is none
      } else {
        after.brace is some(:lean(side)) and has_wall_along(before, town, side)
      }
    :hook => after == Pose { ..before, brace: after.brace }
      and if before.brace is some(:hook(_)) {
        after.brace is none
      } else {
        after.brace is some(:hook(cell)) and is_nearest_railing(before, town, cell)
      }
  }
}

spec fn moves_one_foot(before: Pose, leg: Leg, foot: Foot, after: Pose) -> Bool {
  every other: Leg {
    after.feet[Int(other)] == if other == leg { foot } else { before.feet[Int(other)] }
  }
}

pub spec fn is_next_cell(from: Point, direction: Direction, to: Point) -> Bool {
  match direction {
    :north => to.x == from.x and to.y == from.y - 1
    :south => to.x == from.x and to.y == from.y + 1
    :west => to.x == from.x - 1 and to.y == from.y
    :east => to.x == from.x + 1 and to.y == from.y
  }
}

// Whether all four feet are down, and the chair would still stand with one of them lifted.
pub spec fn has_free_leg(pose: Pose, town: Town) -> Bool {
  pose.lifted is none and any after: Pose {
    after.lifted is some(leg) and leads_to(pose, town, :lift(leg), after) and is_balanced(after)
  }
}

// A foot in the air neither weighs nor holds anything.
pub proof fn swing_keeps_balance(before: Pose, town: Town, move: Move, after: Pose) {
  claim if move is :swing(_) and leads_to(before, town, move, after) and is_balanced(before) {
    is_balanced(after)
  }
}
