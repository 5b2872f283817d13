import ./fixtures { after, at }
import ./night { Night }
import ./planner
import ./streets
import ./town { Street }
import ./walks { commands_for, walk }

fn chair_after(town: Town, moves: [Move]) -> Chair {
  var night = Night.new(town)
  for move in moves { expect night.play(move) is :stands(_) }
  night.chair
}

test "at the start, one shift frees any leg" {
  town = streets.seaside_town()
  leg = each(Leg.all)
  way = way_to_lift(chair_after(town, []), town, leg) else panic("it's pinned")
  expect way.size == 1
  expect way_to_lift(chair_after(town, way), town, leg) == some([])
}

// With no step to take back, these are all the stances that the chair can be in.
test "no shift or brace before the first step can pin a leg" {
  town = streets.seaside_town()
  for chair in planner.adjusted(chair_after(town, []), town) {
    expect pinned_count(chair, town) == 0
  }
}

test "a long stride with one leg pins the leg beside it" {
  town = streets.seaside_town()
  stretched = chair_after(town, [:shift(:east), :lift(:south_west), :swing(at(5, 7)), :place])
  expect way_to_lift(stretched, town, :north_west) is none
  expect not is_stuck(stretched, town)
}

test "a lifted foot is aimed as far along the heading as leaves every leg free" {
  town = streets.seaside_town()
  up = chair_after(town, [:shift(:east), :lift(:north_west)])
  expect up.footholds(town).has(at(5, 3))
  expect first_aim(up, town, :east) == some(at(3, 3))
    and first_aim(up, town, :west) == some(at(2, 3))
}

// The chair starts at (3, 3), with a post on each side of its seat.
fn boxed_in(north_row: Str) -> Town {
  plan = ".......\n{north_row}\n.......\n.#.T.#.\n.......\n...#...\n.......\n0000000"
  Town.new([Street { name: "Cupboard", plan }])
}

test "a chair that can't shift its seat is stuck, unless a wall frees a leg" {
  (posts, walled) = (boxed_in("...#..."), boxed_in("..###.."))
  expect is_stuck(chair_after(posts, []), posts)
  expect way_to_lift(chair_after(walled, []), walled, :north_east) == some([:lean])
}

// Only a shift is free.
fn minutes_and_keys(way: [Move]) -> (Size, Size) {
  (way.count(move => move is not :shift(_)), way.size)
}

// If every way works, and no other first key would lead to a cheaper one, they're all the cheapest.
fn expect_cheapest_ways(start: Chair, town: Town, leg: Leg) {
  stances = planner.adjusted(start, town)
  ways = Map.of(stances, chair => (chair.pose, way_to_lift(chair, town, leg)))
  for chair in stances {
    var offers = List<(Size, Size)>()
    if chair.attempt(town, :lift(leg)) is :stands(_) { offers.push((0, 0)) }
    for move in Direction.all.map(direction => Move.shift(direction)) + [:lean, :hook] {
      if chair.attempt(town, move) is :stands(next) and ways[next.pose] is some(rest) {
        offers.push(minutes_and_keys([move] + rest))
      }
    }

    way = ways[chair.pose]
    expect way.map(moves => minutes_and_keys(moves)) == offers.min()
    if way is some(moves) { expect all_stand(chair, town, moves + [:lift(leg)]) }
  }
}

fn all_stand(take chair: Chair, town: Town, moves: [Move]) -> Bool {
  for move in moves {
    :stands(next) = chair.attempt(town, move) else return false
    chair = next
  }

  true
}

test "from any stance along a walk, a way to lift takes the fewest minutes, and then keys" {
  set_time_limit(300s)
  var walker = after([])
  for command in commands_for(walk) {
    walker.obey(command)
    if command is :leg(_) and walker.night.chair.pose.lifted is none {
      for leg in Leg.all {
        expect_cheapest_ways(walker.night.chair, walker.night.town, leg)
      }
    }
  }
}
