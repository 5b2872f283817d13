// When each move is allowed and what it does, for the claims of `Chair.attempt`. None of this runs.
// It deliberately doesn't call the code that makes a move, so that one slip can't change both.
import ./chair { Move }
import ./grid { Direction, Point }
import ./pose {
  Foot, Leg, Pose, cat_slid, has_wall_along, is_at_hand, is_balanced, is_beside, is_nearest_railing,
  is_open, is_railing_in_reach,
}
import ./town { Town }

// Whether a move can be made, leaving balance aside.
pub spec fn is_allowed(pose: Pose, town: Town, move: Move) -> Bool {
  match move {
    :lift(_) => pose.lifted is none
    :swing(cell) => pose.lifted is some(leg)
      and is_open(town, cell)
      and leg_spans(leg, cell.x - pose.seat.x, cell.y - pose.seat.y)
    :place => pose.lifted is some(leg) and is_over_foothold(pose, town, leg)
    :shift(direction) => pose.lifted is none and has_room_to_shift(pose, town, direction)
    :lean => pose.lifted is none
      and (pose.brace is some(:lean(_)) or any side: Direction { has_wall_along(pose, town, side) })
    :hook => pose.lifted is none
      and (pose.brace is some(:hook(_))
        or any cell: Point { is_railing_in_reach(pose, town, cell) })
  }
}

// Whether a leg's foot can be this far east and south of the middle of the seat.
spec fn leg_spans(leg: Leg, east: Int, south: Int) -> Bool {
  spec x = if leg is :north_east | :south_east { east } else { -east }
  spec y = if leg is :south_west | :south_east { south } else { -south }
  x >= 0 and y >= 0 and (x - 1) * (x - 1) + (y - 1) * (y - 1) <= 5
}

spec fn is_over_foothold(pose: Pose, town: Town, leg: Leg) -> Bool {
  cell = pose.feet[Int(leg)].cell
  town.ground(cell).holds_foot and every other: Leg {
    spec foot = pose.feet[Int(other)]
    other == leg or (foot.cell != cell and -4 <= foot.height - town.tile(cell).height <= 4)
  }
}

spec fn has_room_to_shift(pose: Pose, town: Town, direction: Direction) -> Bool {
  (every cell: Point {
    if is_beside(pose.seat, direction, cell) { is_open(town, cell) }
  })
    and every leg: Leg {
      spec foot = pose.feet[Int(leg)].cell
      leg_spans(
        leg,
        foot.x - pose.seat.x - direction.step.x,
        foot.y - pose.seat.y - direction.step.y,
      )
    }
}

// Whether `after` is `before` with this move made, and with nothing else changed.
pub spec fn leads_to(before: Pose, town: Town, move: Move, after: Pose) -> Bool {
  match move {
    :lift(leg) =>
      after == Pose { ..before, lifted: leg, cat: after.cat } and cat_slid(before, after)
    :swing(cell) => before.lifted is some(leg)
      and after == Pose { ..before, feet: after.feet }
      and moves_one_foot(before, leg, Foot { ..before.feet[Int(leg)], cell }, after)
    :place => {
      leg = before.lifted else return false
      cell = before.feet[Int(leg)].cell
      after == Pose { ..before, lifted: none, feet: after.feet, cat: after.cat }
        and moves_one_foot(before, leg, Foot { cell, height: town.tile(cell).height }, after)
        and cat_slid(before, after)
    }
    :shift(direction) => after == Pose { ..before, seat: after.seat, brace: after.brace }
      and is_next_cell(before.seat, direction, after.seat)
      and if before.brace is some(brace) and is_at_hand(after, town, brace) {
        after.brace == before.brace
      } else {
        after.brace is none
      }
    :lean => after == Pose { ..before, brace: after.brace }
      and if before.brace is some(:lean(_)) {
        after.brace is none
      } else {
        after.brace is some(:lean(side)) and has_wall_along(before, town, side)
      }
    :hook => after == Pose { ..before, brace: after.brace }
      and if before.brace is some(:hook(_)) {
        after.brace is none
      } else {
        after.brace is some(:hook(cell)) and is_nearest_railing(before, town, cell)
      }
  }
}

spec fn moves_one_foot(before: Pose, leg: Leg, foot: Foot, after: Pose) -> Bool {
  every other: Leg {
    after.feet[Int(other)] == if other == leg { foot } else { before.feet[Int(other)] }
  }
}

pub spec fn is_next_cell(from: Point, direction: Direction, to: Point) -> Bool {
  match direction {
    :north => to.x == from.x and to.y == from.y - 1
    :south => to.x == from.x and to.y == from.y + 1
    :west => to.x == from.x - 1 and to.y == from.y
    :east => to.x == from.x + 1 and to.y == from.y
  }
}

// Whether all four feet are down, and the chair would still stand with one of them lifted.
pub spec fn has_free_leg(pose: Pose, town: Town) -> Bool {
  pose.lifted is none and any after: Pose {
    after.lifted is some(leg) and leads_to(pose, town, :lift(leg), after) and is_balanced(after)
  }
}

// A foot in the air neither weighs nor holds anything.
pub proof fn swing_keeps_balance(before: Pose, town: Town, move: Move, after: Pose) {
  claim if move is :swing(_) and leads_to(before, town, move, after) and is_balanced(before) {
    is_balanced(after)
  }
}
