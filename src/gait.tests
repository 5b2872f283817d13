import ./night { Night }
import ./planner
import ./streets
import ./town { Street }

fn chair_after(town: Town, moves: [Move]) -> Chair {
  var outing = Night.new(town)
  for move in moves { expect outing.play(move) is :stands(_) }
  outing.chair
}

fn at(x: Int, y: Int) -> Point { Point { x, y } }

test "at the start, one shift frees any leg" {
  town = streets.seaside_town()
  leg = each(Leg.all)
  way = way_to_lift(chair_after(town, []), town, leg) else panic("it's pinned")
  expect way.size == 1
  expect way_to_lift(chair_after(town, way), town, leg) == some([])
}

// With no step to take back, these are all the stances that the chair can be in.
test "no shift or brace before the first step can pin a leg" {
  town = streets.seaside_town()
  for chair in planner.adjusted(chair_after(town, []), town) {
    expect pinned_count(chair, town) == 0
  }
}

test "a long stride with one leg pins the leg beside it" {
  town = streets.seaside_town()
  stretched = chair_after(town, [:shift(:east), :lift(:south_west), :swing(at(5, 7)), :place])
  expect way_to_lift(stretched, town, :north_west) is none
  expect not is_stuck(stretched, town)
}

test "a lifted foot is aimed as far along the heading as leaves every leg free" {
  town = streets.seaside_town()
  up = chair_after(town, [:shift(:east), :lift(:north_west)])
  expect up.footholds(town).has(at(5, 3))
  expect first_aim(up, town, :east) == some(at(3, 3))
    and first_aim(up, town, :west) == some(at(2, 3))
}

// The chair starts at (3, 3), with a post on each side of its seat.
fn boxed_in(north_row: Str) -> Town {
  plan = ".......\n{north_row}\n.......\n.#.T.#.\n.......\n...#...\n.......\n0000000"
  Town.new([Street { name: "Cupboard", plan }])
}

test "a chair that can't shift its seat is stuck, unless a wall frees a leg" {
  (posts, walled) = (boxed_in("...#..."), boxed_in("..###.."))
  expect is_stuck(chair_after(posts, []), posts)
  expect way_to_lift(chair_after(walled, []), walled, :north_east) == some([:lean])
}
