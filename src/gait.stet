// Looks a little way ahead, to save the player some keys and some guessing.
import ./chair { Chair, Move }
import ./grid { Direction, Point }
import ./night { minutes_for }
import ./pose { Leg }
import ./town { Town }

const adjustments: List<Move> = [
  :shift(:north),
  :shift(:south),
  :shift(:west),
  :shift(:east),
  :lean,
  :hook,
]

data Way { moves: List<Move>, minutes: Size, end: Chair }

// Returns the shifts and braces after which a leg can be lifted without tipping the chair. They
// take the fewest minutes, and then the fewest keys. If there are none that would do, the leg is
// pinned until another has stepped.
pub fn way_to_lift(start: Chair, town: Town, leg: Leg) -> List<Move>? {
  var ways: List<Way> = [Way { moves: [], minutes: 0, end: start }], tried = List<Chair>()
  while ways.find_min_by(each => (each.minutes, each.moves.size)) is some(cheapest) {
    way = ways.remove(cheapest)
    if tried.has(way.end) { continue }
    if way.end.attempt(town, :lift(leg)) is :stands(_) { return way.moves }

    tried.push(way.end)
    for move in adjustments {
      :stands(end) = way.end.attempt(town, move) else continue
      if tried.has(end) { continue }
      ways.push(Way { moves: way.moves + [move], minutes: way.minutes + minutes_for(move), end })
    }
  }

  none
}

fn pinned_count(chair: Chair, town: Town) -> Size {
  Leg.all.count(leg => way_to_lift(chair, town, leg) is none)
}

pub fn is_stuck(chair: Chair, town: Town) -> Bool {
  chair.pose.lifted is none and pinned_count(chair, town) == Leg.all.size
}

// Returns the foothold that a lifted foot swings to by itself. The longest stride often pins the
// legs behind it, so this pins the fewest, then goes furthest, and then keeps the stance wide.
pub fn first_aim(chair: Chair, town: Town, heading: Direction) -> Point? {
  // A player who presses a leg's key twice doesn't fall because of where the foot was aimed.
  claim if result is some(cell) {
    chair.attempt(town, :swing(cell)) is :stands(over) and over.attempt(town, :place) is :stands(_)
  }

  leg = try chair.pose.lifted
  wide = chair.pose.seat.plus(leg.corner.times(2))
  chair.footholds(town).min_by(cell => {
    next = chair.stepped_to(town, cell) else panic("a foothold doesn't hold")
    ahead = cell.x * heading.step.x + cell.y * heading.step.y
    (pinned_count(next, town), -ahead, cell.minus(wide).length_squared())
  })
}

// Where a lifted foot could be placed without a fall. `elsewhere` doesn't rule out here as well.
pub type Prospects = nowhere | only_here | elsewhere

pub fn prospects(chair: Chair, town: Town, leg: Leg) -> Prospects {
  require chair.pose.lifted == some(leg)

  // **No false offers.**
  claim (result is :nowhere) == every cell: Point { not chair.is_safe_foothold(town, cell) }
  claim (result is :elsewhere) == any cell: Point {
    cell != chair.pose.foot(leg).cell and chair.is_safe_foothold(town, cell)
  }

  footholds = chair.footholds(town)
  if footholds.is_empty() { return :nowhere }
  if footholds.all(cell => cell == chair.pose.foot(leg).cell) { :only_here } else { :elsewhere }
}
