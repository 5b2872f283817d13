import ./fixtures { after }
import ./night { time_after }
import ./walks { commands_for, oversleep, walk }

test "a leg's key lifts it and aims it ahead, and then places it" {
  up = after([:arrow(:east), :leg(:north_west)]).night
  expect up.chair.pose.lifted == some(:north_west) and up.minutes == 0

  down = after([:arrow(:east), :leg(:north_west), :leg(:north_west)]).night
  expect down.chair.pose.lifted is none and down.minutes == 1
  expect down.chair.pose.foot(:north_west).cell == Point { x: 3, y: 3 }
}

test "an arrow shifts the seat, or aims the foot if one is up" {
  pose = after([:arrow(:east), :leg(:north_west), :arrow(:south)]).night.chair.pose
  expect pose.seat == Point { x: 5, y: 5 } and pose.foot(:north_west).cell == Point { x: 3, y: 4 }
}

test "another leg's key doesn't disturb the foot that's being aimed" {
  aiming: List<Command> = [:arrow(:east), :leg(:north_west), :arrow(:south)]
  playthrough = after(aiming + [:leg(:south_west)])
  expect playthrough.notice == some(:refused(:leg_is_up))
    and playthrough.night == after(aiming).night
}

test "a fallen chair does nothing until it gets up" {
  fallen = after([:leg(:north_west), :leg(:north_west), :arrow(:east)])
  expect fallen.has_fallen() and fallen.night.falls == 1
  expect fallen.shown_pose().lifted == some(:north_west)
  expect after([:leg(:north_west), :get_up]).shown_pose() == after([]).shown_pose()
}

test "nothing moves after opening time" {
  var playthrough = after([])
  for _ in 0..40 {
    playthrough.obey(:leg(:north_west))
    playthrough.obey(:get_up)
  }

  expect playthrough.night.phase() == :opening_time and playthrough.night.falls == 32
}

test "a chair that keeps walking after a fall is still fallen" {
  at_opening = after(commands_for(oversleep))
  expect after(commands_for(oversleep + "k>q")).shown_pose() == at_opening.shown_pose()
  expect after(commands_for(oversleep + "k >qq")).night.minutes == 481
}

test "only a night that's at opening time can keep walking" {
  keys = each("", "e", ">q", "q", walk, oversleep + each("k", "k e", "k " + walk))
  expect after(commands_for(keys + "k")) == after(commands_for(keys))
}

test "whatever is done, taking steps back leads to the stance that the night began in" (
  commands: List<Command>,
) {
  var playthrough = after(commands)
  if playthrough.night.is_over() { return }

  playthrough.obey(:get_up)
  while playthrough.notice != some(:nothing_to_take_back) { playthrough.obey(:take_back) }
  expect playthrough.night.chair.pose.feet == after([]).night.chair.pose.feet
  expect not gait.is_stuck(playthrough.night.chair, playthrough.night.town)
}

fn stamps_after(keys: Str) -> Text {
  after(commands_for(keys)).night.stamps.map(stamp => time_after(stamp)).join(" ")
}

test "a whole walk stamps each landmark in its turn" {
  expect stamps_after(walk)
    == "23:14 23:27 23:49 00:15 00:37 00:42 00:48 01:13 01:33 01:58 02:12 02:20"
}

test "a street is stamped when the seat first enters it, and Z takes that back" {
  expect stamps_after(walk[..51]) == "" and stamps_after(walk[..52]) == "23:14"
  expect stamps_after(walk[..52] + each("<", "<>")) == "23:14"
  expect stamps_after(walk[..52] + "<z") == ""
}

test "Z keeps a stamp from before that lift, and a landmark that's reached again is stamped anew" {
  expect stamps_after(walk[..360]).ends_with("00:37 00:42")
  expect stamps_after(walk[..360] + "z").ends_with("00:37")
  expect stamps_after(walk[..360] + "z" + walk[357..360]).ends_with("00:37 00:43")
}
