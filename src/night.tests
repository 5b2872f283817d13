import ./fixtures { quay }
import ./grid { Point }

fn by_the_sea() -> Night { Night.new(quay()) }

fn Night.play_all(edit self, moves: [Move]) {
  for move in moves { expect @play(move) is :stands(_) }
}

const over_the_surf: List<Move> = [:shift(:west), :lift(:north_east), :swing(Point { x: 5, y: 2 })]

test "the chair has to put a foot in the sea, and then get under the table" {
  var night = by_the_sea()
  night.play_all(over_the_surf)
  expect night.phase() == :outward
  night.play_all([:place])
  expect night.phase() == :homeward
  night.play_all([:shift(:east)])
  expect night.phase() == :home and night.minutes == 1
}

test "home at opening time is in time, and a minute later isn't" {
  var night = by_the_sea()
  night.play_all(over_the_surf + [:place, :shift(:east)])
  expect Night { ..night, minutes: 480 }.phase() == :home
  expect Night { ..night, minutes: 481 }.phase() == :opening_time
}

test "the step that strikes opening time ends the night, even one shift from the table" {
  var night = Night { ..by_the_sea(), minutes: 478 }
  night.play_all(over_the_surf + [:place, :shift(:east)])
  expect night.phase() == :home and night.minutes == 479

  night = Night { ..by_the_sea(), minutes: 479 }
  night.play_all(over_the_surf + [:place])
  expect night.phase() == :opening_time and night.minutes == 480
}

test "a chair that never leaves the table hasn't won" {
  expect Night { ..by_the_sea(), minutes: 479 }.phase() == :outward
  expect Night { ..by_the_sea(), minutes: 480 }.phase() == :opening_time
}

test "a chair that keeps walking is home late, even if the clock still says opening time" {
  var night = Night { ..by_the_sea(), minutes: 479 }
  night.play_all(over_the_surf + [:place])
  night.keep_walking()
  expect night.phase() == :homeward
  night.play_all([:shift(:east)])
  expect night.phase() == :home_late and night.is_over() and night.stamps == [480, 480]
}

test "a late walk has no deadline, and still has to reach the sea" {
  start = each(480, 494, 960, 1440, 1920, 1_000_000)
  var night = Night { ..by_the_sea(), minutes: start }
  night.keep_walking()
  expect night.phase() == :outward
  night.play_all(over_the_surf + [:place, :shift(:east)])
  expect night.phase() == :home_late and night.minutes == start + 1
}

test "taking back a step from before opening time doesn't bring the deadline back" {
  var night = Night { ..by_the_sea(), minutes: 479 }
  night.play_all(over_the_surf + [:place])
  night.keep_walking()
  expect night.take_back() and night.phase() == :outward and night.minutes == 480
}

test "a fall costs a quarter of an hour, and leaves the chair as it was" {
  var night = by_the_sea()
  expect night.play(:lift(:north_east)) is :tips(_)
  expect night.minutes == 15 and night.falls == 1 and night.chair == by_the_sea().chair
}

test "taking back a step forgets the sea that it reached, and keeps the time that it took" {
  var night = by_the_sea()
  expect not night.take_back()
  night.play_all(over_the_surf + [:place])
  expect night.take_back()
  night.play_all([:shift(:east)])
  expect night.chair == by_the_sea().chair and night.phase() == :outward and night.minutes == 1
}

test "steps are taken back one at a time, each to just before its lift, and a fall isn't one" {
  var night = by_the_sea()
  night.play_all([:shift(:west)])
  first = night.chair
  night.play_all([:lift(:south_east), :swing(Point { x: 5, y: 4 }), :place])
  second = night.chair
  night.play_all([:lift(:north_east), :swing(Point { x: 5, y: 2 }), :place])
  third = night.chair
  expect night.play(:lift(:north_west)) is :tips(_)
  night.play_all([:lift(:north_east)])

  expect night.take_back() and night.chair == third and night.has_seen_sea
  expect night.take_back() and night.chair == second and not night.has_seen_sea
  expect night.take_back() and night.chair == first
  expect not night.take_back() and night.minutes == 17
}

expect [0, 59, 60, 480].map(minutes => time_after(minutes)) == ["23:00", "23:59", "00:00", "07:00"]
