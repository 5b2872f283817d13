// K, and the walk that goes on after opening time, as the screen shows them.
import random
import extra/tui { Style }
import ./player { Player, arrow, read_ending, read_message }
import ./walks { oversleep, walk, with_arrows }

const ending_keys = "N starts another night. Esc quits. D opens the diary."

test "K closes the box at opening time, and a chair that fell then is still fallen" {
  var player = Player.new()
  expect read_ending(player.press(oversleep))
    == "Opening time The shutters go up, and the chair still hasn't seen the sea. It will be there tomorrow night. The cat was woken 32 times. K keeps walking. {ending_keys}"

  fallen = player.press(each("k", "K"))
  expect read_ending(fallen) == "" and read_message(fallen).starts_with("Over it goes!")
  expect player.header_after("") == "The Cafe Terrace late 07:00"
  expect player.press(arrow(:east)) == fallen
  expect player.header_after(" >qq") == "The Cafe Terrace late 07:01"
  expect read_ending(player.press("")) == ""
}

test "K does nothing in play, or in any other box" {
  var player = Player.new()
  keys = each(">qq", "e", "q", "?", "\x1b", oversleep + each("d", "k", "k e"))
  screen = player.press(with_arrows(keys))
  before = copy player.state
  expect player.press("kK") == screen and player.state == before
}

test "a win doesn't offer K" {
  var player = Player.new()
  screen = player.press(with_arrows(walk))
  expect read_ending(screen).starts_with("Home Back under the table at 02:20")
  expect not screen.contains("K keeps") and player.press("k") == screen
}

test "late is in the warning color, and gives way to not saved" {
  var player = Player.new()
  _ = player.press(oversleep + "k")
  expect player.header_style("late") == Style { color: :red, bold: true }
  player.is_saved = false
  expect player.header_after("") == "The Cafe Terrace not saved 07:00"
}

test "a whole walk after opening time is stamped, and ends with Home late" {
  set_time_limit(300s)
  var player = Player.new()
  expect player.header_after(oversleep + "K " + walk[..52]) == "Market Road late 07:14"
  expect player.read_diary()[3] == "Market Road 23:20 07:14"
  expect player.header_after(walk[52..360]) == "The Beach late 08:42"
  expect read_message(player.press("")).starts_with("The sea!")

  ending = player.press(with_arrows(walk[360..]))
  expect read_ending(ending)
    == "Home late Back under the table at 10:20, 200 minutes after opening. The waiter has noticed. The cat was woken 32 times. {ending_keys}"
  expect player.press("kK") == ending and player.header_after("") == "The Cafe Terrace 10:20"

  page = player.read_diary()
  expect page[0] == "Won 0, lost 1" and page[1] == "No best night yet"
  expect page[14] == "The table 06:00 10:20"
  expect player.press("n") == Player.new().press("")
}

// Loses some time at the table, and then takes the walk as far as the key that strikes 07:00.
fn caught_out(delay: Str, keys: Size) -> Player {
  var player = Player.new()
  expect read_ending(player.press(with_arrows(delay + walk[..keys - 1]))) == ""
  expect player.header_after(walk[keys - 1..keys]) == "The Cafe Terrace 07:00"
  expect read_ending(player.press("")).starts_with("Opening time")
  player
}

test "a chair that's caught on the terrace walks home, and learns how late it was" {
  (delay, keys, line) = each(
    ("q ".repeat(19), 712, "07:05, 5 minutes after opening."),
    ("{"q ".repeat(18)}>{"qqz".repeat(11)}<", 731, "07:01, 1 minute after opening."),
    ("{"q ".repeat(18)}>{"qqz".repeat(10)}<", 737, "07:00, 0 minutes after opening."),
  )
  var player = caught_out(delay, keys)
  screen = player.press(with_arrows("k" + walk[keys..]))
  expect read_ending(screen).starts_with("Home late Back under the table at {line}")
  expect player.read_diary()[0] == "Won 0, lost 1"
  _ = player.press("\x1b")
  expect player.has_quit()
}

test "after K, Z takes back a step from before 07:00" {
  var player = caught_out("q ".repeat(19), 712), on_time = Player.new()
  _ = on_time.press(with_arrows(walk[..710]))
  expect player.header_after("kz") == "The Cafe Terrace late 07:00"
  expect player.playthrough().shown_pose() == on_time.playthrough().shown_pose()
  expect read_ending(player.press("")) == ""
}

test "the clock of a late walk runs on round midnight" {
  var player = Player.new()
  screen = player.press(oversleep + "k q")
  expect read_ending(screen) == "" and read_message(screen).starts_with("Over it goes!")
  expect player.header_after("") == "The Cafe Terrace late 07:15"
  expect player.header_after(" " + "q ".repeat(63)) == "The Cafe Terrace late 23:00"
  expect player.header_after("q ".repeat(32)) == "The Cafe Terrace late 07:00"
  expect read_ending(player.press("")) == ""
  expect player.press(with_arrows(walk)).contains("at 10:20, 1,640 minutes after")
}

test "below the header, a late walk and its detours look just as they do before 07:00" {
  set_time_limit(300s)
  var late = Player.new(), on_time = Player.new(), rng = random.new(1)
  _ = late.press(oversleep + "k ")
  for part in walk.bytes.chunks(41) {
    var late_stray = late.fork(), stray = on_time.fork()
    for _ in 0..30 {
      key = with_arrows("{Char("qwas^v<>erz "[rng.below(12)])}")
      (late_screen, screen) = (late_stray.press(key), stray.press(key))
      if stray.night().is_over() { break }

      expect late_screen.lines()[1..] == screen.lines()[1..]
      expect late_stray.night().minutes == stray.night().minutes + 480
    }

    keys = with_arrows(part.utf8_lossy())
    _ = (late.press(keys), on_time.press(keys))
  }
}
