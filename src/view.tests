// The screen as a whole. Each of its parts has a file of its own, and player.tests has the helpers.
import random
import ./cards { expect_no_surprises }
import ./fixtures { game_after }
import ./hints { follow_advice }
import ./night { time_after }
import ./planner
import ./player { Player, letter_of, read_card, read_message, words_in }
import ./playthrough { Command }
import ./pose { Leg }
import ./walks { commands_for, walk, with_arrows }

// player.tests needs these two, since only this module can make a State or change its game.
pub fn in_play(take game: Game) -> State { State { game, dialog: none } }

pub fn obey(edit state: State, command: Command) { state.game.obey(command) }

test "the first screen has the clock, the street and what to do" {
  screen = Player.new().press("")
  expect screen.contains("23:00  opens at 07:00") and screen.contains("The Cafe Terrace")
  expect screen.contains("again to place it.") and screen.contains(key_line)
}

test "README.md's first step goes as it says" {
  var player = Player.starting(game_after(""))
  start = player.press(" ")
  expect start.contains("23:00  opens")
    and Leg.all.all(leg => read_card(start, leg).verdict == "TIPS")
  expect read_card(player.press(with_arrows(">")), :north_west).verdict == "holds"
  expect read_message(player.press("q"))
    == "The foot is over paving. The arrows aim it at another ○, Q places it, and Z puts it back."
  expect player.press("q").contains("23:01  opens")
}

test "the side panel's last line says what the chair is braced on, or could be" {
  (keys, status) = each(
    (0, ""),
    (24, "E leans on the wall"),
    (25, "Leaning on the wall"),
    (274, "R hooks the railing"),
    (278, "Hooked on the railing"),
  )
  line = Player.new().press(with_arrows(walk[..keys])).lines()[19]
  expect words_in(line.pad_end(80).char_list()[54..]) == status
}

test "no leg moves while the terminal is too small to show its card" {
  var player = Player.new(each((79, 24), (80, 23)))
  expect player.press("q").contains("needs a terminal of 80 by 24") and player.night().falls == 0
}

test "a screen of any size can be drawn" (columns: u8, rows: u8) {
  expect Player.new((Int(columns), Int(rows))).press("").lines().size <= rows
}

fn expect_whole_chair_in_view(playthrough: Playthrough, screen: Str) {
  pose = playthrough.shown_pose()
  expect pose.seat.square_around(1).all(cell => not playthrough.night.town.ground(cell).is_solid)
  expect screen.count("◆") >= 2  // One is in the legend.

  // Only the lifted foot can hide another, and only the weight can cover a foot's letter.
  for leg in Leg.all {
    cell = pose.foot(leg).cell
    letter = if pose.weight() == cell.times(2) { "◆" } else { letter_of(leg) }
    if pose.lifted == some(leg) {
      expect screen.contains("<{letter}>")
    } else if not (pose.lifted is some(lifted) and pose.foot(lifted).cell == cell) {
      expect screen.contains("[{letter}]")
    }
  }
}

// Generated commands seldom leave the terrace, so this strays from points all along a real walk.
test "wherever the player strays, the cards are right and the chair is in view" {
  set_time_limit(300s)
  commands = commands_for("qwaserz^v<>z ")
  var guide = Player.new(), rng = random.new(1), tipping_places = 0
  for index, move in planner.plan_night(guide.night().town) {
    if index % 8 == 0 {
      var player = Player.resuming(guide.playthrough())
      for _ in 0..30 {
        player.obey(commands[rng.below(commands.size)])
        player.obey(:get_up)
        if player.night().is_over() { break }

        screen = player.press("")
        expect_no_surprises(player.playthrough(), screen)
        for leg in Leg.all { _ = follow_advice(player.playthrough(), screen, leg) }
        expect_whole_chair_in_view(player.playthrough(), screen)
        if player.night().forecast(:place) is :tips(_) { tipping_places += 1 }
      }
    }

    _ = guide.press(guide.keys_for(move))
  }

  expect tipping_places > 0
}

test "Z retraces a whole walk from the sea, a step at a time, and the clock stays" {
  set_time_limit(300s)
  var player = Player.new()
  poses = player.walk_to_the_sea()
  clock = "{time_after(player.night().minutes)}  opens at"
  for pose in reverse poses {
    screen = player.press("z")
    expect screen.contains("takes back a step") and screen.contains(clock)
    expect player.playthrough().shown_pose() == pose and not player.night().has_seen_sea
    expect Leg.all.any(leg => read_card(screen, leg).verdict == "holds")
  }

  expect player.press("z").contains("no step to take back")
}
