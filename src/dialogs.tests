// The help, "Carry on?", "Stop for now?" and the endings. See also diary.tests and late_walk.tests.
import ./fixtures { game_after, quay }
import ./grid { Point }
import ./player { Player }
import ./playthrough { Playthrough }
import ./walks { oversleep, walk, with_arrows }

test "the game opens with how to play, which fits the screen and takes no moves" {
  var player = Player.starting(game_after(""))
  screen = player.press("q")
  expect screen.contains("The cafe has closed") and screen.contains("Press Space to play")
  expect player.night().falls == 0
  expect not player.press(" ").contains("The cafe has closed")
  expect player.press("?").contains("The cafe has closed")
}

test "Space, Enter, Esc and ? each close the help, and do nothing else" {
  var player = Player.starting(game_after(""))
  expect player.press("").contains("Press Space to play")
  screen = player.press(each(" ", "\r", "\x1b", "?"))
  expect screen == Player.new().press("") and screen.contains("23:00  opens")
  expect not player.has_quit()
}

test "the help says to be back before 07:00, and all of it fits" {
  screen = Player.new().press("?")
  expect screen.contains("be back under the table before 07:00.")
  for ending in ["doesn't go back", "holds a foot.", "Thinking is free.", "? brings this back."] {
    expect screen.contains(ending)
  }
}

// Returns the last minute of the night at which the help says that the chair may get back.
fn promised_minute(help: Str) -> Size {
  for minute in 1..24 * 60 {
    if help.contains("under the table by {time_after(minute)}") { return minute }
    if help.contains("under the table before {time_after(minute)}") { return minute - 1 }
  }

  panic("the help has no deadline")
}

test "a walk wins just when it gets back in the time that the help gives" {
  var player = Player.resuming(Playthrough.new(quay()))
  promised = promised_minute(player.press("?"))
  finish = each(promised - 2..=promised + 2)

  // Falls, and steps that are taken back, use up all but the last minute.
  (falls, steps) = ((finish - 1) / 15, (finish - 1) % 15)
  _ = player.press(with_arrows(" {"q ".repeat(falls)}<{"wwz".repeat(steps)}w"))
  if not player.night().is_over() {
    _ = player.press(player.keys_for(:swing(Point { x: 5, y: 2 })) + with_arrows("w>"))
    expect player.night().minutes == finish
  }

  expect player.press("").contains("Back under the table at") == (finish <= promised)
}

test "a night that differs from a new one starts with Carry on?, and Space shows it as it was" {
  (keys, line) = each(
    (">", "The Cafe Terrace, 23:00, on the way to the sea."),
    (">q<", "The Cafe Terrace, 23:00, on the way to the sea."),
    ("q", "The Cafe Terrace, 23:15, on the way to the sea."),
    (walk[..360], "The Beach, 00:42, on the way home."),
  )
  var player = Player.new()
  before = player.press(with_arrows(keys))
  screen = player.restart()
  expect screen.contains("Carry on?") and screen.contains(line)
  expect screen.contains("Space carries on. G gives up the night. Esc quits.")
  expect player.press(with_arrows("qwz<dny")) == screen
  expect player.press(" ") == before
}

test "a night that's no different from a new one starts with the help" {
  var player = Player.new()
  _ = player.press(with_arrows(each("", "><", ">qz<", "z", "e")))
  expect player.restart().contains("Press Space to play")
  expect player.press(" ") == Player.new().press("")
}

test "Esc quits from Carry on?, and keeps the night" {
  var player = Player.new()
  _ = player.press(with_arrows(">qq"))
  _ = player.restart()
  _ = player.press("\x1b")
  expect player.has_quit() and player.night().minutes == 1
}

test "Esc asks before it quits" {
  var player = Player.new()
  expect player.press("\x1b").contains("Stop for now?") and not player.has_quit()
  expect not player.press("n").contains("Stop for now?")
  _ = player.press("y\x1b")
  expect not player.has_quit()
  _ = player.press("y")
  expect player.has_quit()
}

test "G gives up from either box, which is a loss if any time had passed" {
  (keys, score) = each((">qq", "Won 0, lost 1"), (">", "Won 0, lost 0"))
  var player = Player.new()
  _ = player.press(with_arrows(keys))
  box = if each(true, false) { player.restart() } else { player.press("\x1b") }
  expect box.contains("G gives up the night.")
  expect player.press(each("g", "G")) == Player.new().press("")
  expect player.read_diary()[0] == score
}

test "opening time ends the night, and N starts another" {
  var player = Player.new()
  screen = player.press(oversleep + " ")
  expect screen.contains("still hasn't seen") and screen.contains("32 times")
  expect player.press("n").contains("23:00") and player.night().falls == 0
}

test "a chair that saw the sea and didn't get back has lost, and Esc then quits" {
  set_time_limit(300s)
  var player = Player.new()
  _ = player.walk_to_the_sea()
  screen = player.press("qq ".repeat(night_minutes))  // Each of these is a step or a fall.
  expect screen.contains("one chair short") and not screen.contains("Back under the table")
  _ = player.press("\x1b")
  expect player.has_quit()
}
