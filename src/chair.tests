import ./cat { Cat }
import ./fixtures { at }
import ./streets
import ./town { Street }

fn foot(x: Int, y: Int) -> Foot { Foot { cell: at(x, y), height: 5 } }

fn town_of(plan: Str) -> Town { Town.new([Street { name: "Yard", plan }]) }

// The chair starts with its seat over (3, 3), and its feet at 1 and 5.
fn yard(levels: Str = "5555555") -> Town {
  town_of(".......\n....,..\n.......\n.......\n.......\n.......\n.......\n{levels}")
}

// Returns the outcome of the last move. The chair has to stand after each of the others.
fn outcome(town: Town, moves: [Move]) -> Outcome {
  var last = Outcome.stands(Chair.standing_at(town, at(3, 3)) else panic("it can't stand there"))
  for move in moves {
    :stands(chair) = last else panic("an earlier move ended with {last}")
    last = chair.attempt(town, move)
  }

  last
}

fn chair_after(town: Town, moves: [Move]) -> Chair {
  :stands(chair) = outcome(town, moves) else panic("it doesn't stand")
  chair
}

test "a leg can be lifted once the seat is shifted away from it, but not toward it" {
  expect outcome(yard(), [:shift(:west), :lift(:north_east)]) is :stands(_)
  expect outcome(yard(), [:shift(:west), :lift(:north_west)]) is :tips(_)
}

test "a step moves one foot, which takes the height of its new foothold" {
  pose =
    chair_after(yard("5555355"), [:shift(:west), :lift(:south_east), :swing(at(4, 4)), :place]).pose
  expect pose.feet.map(foot => foot.cell) == [at(1, 1), at(5, 1), at(1, 5), at(4, 4)]
  expect pose.foot(:south_east).height == 3 and pose.lifted is none
}

test "only one leg is up at a time, and the seat stays still while it is" {
  move = each(Move.lift(:south_east), Move.shift(:east))
  expect outcome(yard(), [:shift(:west), :lift(:north_east), move]) == :refused(:leg_is_up)
  expect outcome(yard(), [each(Move.place, Move.swing(at(4, 4)))]) == :refused(:no_leg_is_up)
}

test "a foot can't swing beyond its reach, or across the middle of the seat" {
  cell = each(at(6, 2), at(5, 0), at(1, 2), at(3, 4))
  expect outcome(yard(), [:shift(:west), :lift(:north_east), :swing(cell)])
    == :refused(:out_of_reach(:north_east))
}

test "the seat can't shift out of a leg's reach" {
  expect outcome(yard(), [:shift(:west), :shift(:south)]) == :refused(:out_of_reach(:north_east))
}

test "a foot can't be placed in a gap" {
  expect outcome(yard(), [:shift(:west), :lift(:north_east), :swing(at(4, 1)), :place])
    == :refused(:no_foothold(:gap))
}

// Steps onto a cell that has this mark in the plan.
fn step_onto(mark: Char) -> Outcome {
  town = yard_with(".......", "....{mark}..")
  outcome(town, [:shift(:west), :lift(:north_east), :swing(at(4, 1)), :place])
}

test "a foot can hover over a slot, the gutter, flowers or deep water, but can't stand there" {
  expect step_onto(':') == :refused(:no_foothold(:slot))
  expect step_onto('v') == :refused(:no_foothold(:gutter))
  expect step_onto('*') == :refused(:no_foothold(:flowers))
  expect step_onto('~') == :refused(:no_foothold(:water))
}

test "paving, curbs, the road, cobbles, bars, stairs, sand and surf all hold a foot" {
  expect step_onto(each(".Tc_oO+=sw".char_list())) is :stands(_)
}

test "a foot can't be placed on another foot" {
  moves: List<Move> = [
    :shift(:west),
    :lift(:south_east),
    :swing(at(5, 3)),
    :place,
    :lift(:north_east),
    :swing(at(5, 3)),
    :place,
  ]
  expect outcome(yard(), moves) == :refused(:foothold_is_taken)
}

test "feet can differ in height by two stairs, and no more" {
  moves: List<Move> = [:shift(:west), :lift(:south_east), :swing(at(4, 4)), :place]
  expect outcome(yard(each("5555155", "5555955")), moves) is :stands(_)
  expect outcome(yard(each("5555055", "5555a55")), moves) == :refused(:too_steep)
}

test "neither the seat nor a foot passes through a wall" {
  town = town_of(".......\n...#...\n.......\n.......\n.......\n.......\n.......\n5555555")
  expect outcome(town, [:shift(:north)]) == :refused(:blocked(:wall))
  expect outcome(town, [:shift(:west), :lift(:north_east), :swing(at(3, 1))])
    == :refused(:blocked(:wall))
}

test "neither the seat nor a foot passes through a railing" {
  town = yard_with(".......", "....-..")
  expect outcome(town, [:shift(:north)]) == :refused(:blocked(:railing))
  expect outcome(town, [:shift(:west), :lift(:north_east), :swing(at(4, 1))])
    == :refused(:blocked(:railing))
}

test "the footholds are the cells in reach that hold a foot" {
  footholds = chair_after(yard(), [:shift(:west), :lift(:north_east)]).footholds(yard())
  expect footholds.size == 14 and footholds.has(at(5, 1)) and not footholds.has(at(4, 1))
}

test "a chair can't start with a foot in a gap" {
  expect Chair.standing_at(yard(), at(2, 3)) is none
}

test "a chair can't start with its seat in a wall or a railing" {
  town = yard_with(".......", each("..#....", "...#...", "....-.."))
  expect Chair.standing_at(town, at(3, 2)) is none
  expect Chair.standing_at(town, at(3, 3)) is not none
}

test "on level ground, the cat slides toward the lifted leg, and stays there when it's placed" {
  moves: List<Move> = [:shift(:west), :lift(:north_east)]
  expect chair_after(yard(), moves).pose.cat == Cat { x: 1, y: -1 }
  expect chair_after(yard(), moves + [:place]).pose.cat == Cat { x: 1, y: -1 }
}

test "a curb tilts the seat more than a lifted leg does" {
  expect chair_after(yard("3335555"), [:shift(:west), :lift(:north_east)]).pose.cat
    == Cat { x: -1, y: -1 }
}

test "the cat's slide tips a chair that would have balanced on the line between two feet" {
  :tips(fallen) = outcome(yard(), [:lift(each(Leg.all))]) else panic("it didn't tip")
  expect Pose { ..fallen, cat: Cat {} }.stands()
}

test "the seat won't shift so far that the cat's weight is outside the feet" {
  pose = Pose { seat: at(2, 3), feet: [foot(1, 1), foot(3, 1), foot(1, 5), foot(3, 5)] }
  expect Chair { pose }.attempt(yard(), :shift(:east)) is :stands(_)

  lopsided = Chair { pose: Pose { ..pose, cat: Cat { x: 1 } } }
  expect lopsided.attempt(yard(), :shift(:east)) == :refused(:would_tip)
}

// `far` and `near` are the two rows to the north of the seat.
fn yard_with(far: Str, near: Str) -> Town {
  town_of("{far}\n{near}\n.......\n.......\n.......\n.......\n.......\n5555555")
}

test "a wall holds the chair up on its own side, and not on the other" {
  town = yard_with(".......", "..###..")
  expect outcome(town, [:lean, :lift(each(Leg.north_west, Leg.north_east))]) is :stands(_)
  expect outcome(town, [:lean, :lift(each(Leg.south_west, Leg.south_east))]) is :tips(_)
  expect outcome(town, [:lean, :lean, :lift(:north_east)]) is :tips(_)
}

test "a lean needs wall along the whole side of the seat" {
  town = yard_with("#######", each(".......", "..##...", "..---.."))
  expect outcome(town, [:lean]) == :refused(:no_wall)
}

fn on_the_beach(seat: Point, cells: [Point; 4], move: Move) -> Outcome {
  town = streets.seaside_town()
  var feet = [foot(0, 0); 4]
  for index, cell in cells { feet[index] = Foot { cell, height: town.tile(cell).height } }
  Chair { pose: Pose { seat, feet } }.attempt(town, move)
}

test "the map's edge isn't a wall, at either end of the open beach" {
  south = [at(66, 6), at(67, 7), at(66, 9), at(67, 10)]
  expect on_the_beach(at(66, 9), south, :lean) == :refused(:no_wall)
  expect on_the_beach(at(66, 9), south, :shift(:south)) == :refused(:blocked(:edge))

  // The only wall here is the one beside the steps, to the west.
  north = [at(65, 0), at(66, 1), at(63, 4), at(66, 2)]
  expect on_the_beach(at(65, 1), north, :lean) is :stands(next)
    and next.pose.brace == some(:lean(:west))
}

test "a lean ends when the seat leaves the wall" {
  moves: List<Move> = [:lean, :shift(each(Direction.south, Direction.east))]
  expect chair_after(yard_with(".......", "..###.."), moves).pose.brace is none
}

test "a hook takes the nearest cell of a railing, and holds the chair up" {
  town = yard_with("-------", ".......")
  expect chair_after(town, [:hook]).pose.brace == some(:hook(at(3, 0)))
  expect outcome(town, [:hook, :lift(:north_east)]) is :stands(_)
  expect outcome(town, [:hook, :hook, :lift(:north_east)]) is :tips(_)
}

test "a tie between two walls goes to the north, and one along a railing to the west" {
  corner = town_of(".......\n..###..\n.#.....\n.#.....\n.#.....\n.......\n.......\n5555555")
  expect chair_after(corner, [:lean]).pose.brace == some(:lean(:north))
  expect chair_after(yard_with("---.---", "......."), [:hook]).pose.brace == some(:hook(at(2, 0)))
}

test "a hook stays where it is as the seat shifts, until it's out of reach" {
  town = yard_with("-------", ".......")
  expect chair_after(town, [:hook, :shift(:east)]).pose.brace == some(:hook(at(3, 0)))
  expect chair_after(town, [:hook, :shift(:south)]).pose.brace is none
  expect outcome(town, [:shift(:south), :hook]) == :refused(:no_railing)
}

test "the chair won't let go of what's keeping it up" {
  feet = [foot(1, 3), foot(5, 3), foot(1, 5), foot(5, 5)]
  pose = Pose { seat: at(3, 3), feet, cat: Cat { y: -1 }, brace: :lean(:north) }
  expect Chair { pose }.attempt(yard_with(".......", "#######"), :lean) == :refused(:would_tip)
}
