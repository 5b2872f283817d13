// What each move does, in plain numbers, for the claims of `Chair.attempt`. None of this runs. It
// deliberately doesn't call the code that makes a move, so that one slip can't change both.
import ./chair { Move }
import ./grid { Direction, Point }
import ./pose { Foot, Leg, Pose, cat_slid, has_wall_along, is_at_hand, is_nearest_railing }
import ./town { Town }

// Whether `after` is `before` with this move made, and with nothing else changed.
pub spec fn leads_to(before: Pose, town: Town, move: Move, after: Pose) -> Bool {
  match move {
    :lift(leg) =>
      after == Pose { ..before, lifted: leg, cat: after.cat } and cat_slid(before, after)
    :swing(cell) => before.lifted is some(leg)
      and after == Pose { ..before, feet: after.feet }
      and moves_one_foot(before, leg, Foot { ..before.feet[Int(leg)], cell }, after)
    :place => {
      leg = before.lifted else return false
      cell = before.feet[Int(leg)].cell
      after == Pose { ..before, lifted: none, feet: after.feet, cat: after.cat }
        and moves_one_foot(before, leg, Foot { cell, height: town.tile(cell).height }, after)
        and cat_slid(before, after)
    }
    :shift(direction) => after == Pose { ..before, seat: after.seat, brace: after.brace }
      and is_next_cell(before.seat, direction, after.seat)
      and if before.brace is some(brace) and is_at_hand(after, town, brace) {
        after.brace == before.brace
      } else {
        after.brace is none
      }
    :lean => after == Pose { ..before, brace: after.brace }
      and if before.brace is some(:lean(_)) {
        after.brace is none
      } else {
        after.brace is some(:lean(side)) and has_wall_along(before, town, side)
      }
    :hook => after == Pose { ..before, brace: after.brace }
      and if before.brace is some(:hook(_)) {
        after.brace is none
      } else {
        after.brace is some(:hook(cell)) and is_nearest_railing(before, town, cell)
      }
  }
}

spec fn moves_one_foot(before: Pose, leg: Leg, foot: Foot, after: Pose) -> Bool {
  every other: Leg {
    after.feet[Int(other)] == if other == leg { foot } else { before.feet[Int(other)] }
  }
}

spec fn is_next_cell(from: Point, direction: Direction, to: Point) -> Bool {
  match direction {
    :north => to.x == from.x and to.y == from.y - 1
    :south => to.x == from.x and to.y == from.y + 1
    :west => to.x == from.x - 1 and to.y == from.y
    :east => to.x == from.x + 1 and to.y == from.y
  }
}
