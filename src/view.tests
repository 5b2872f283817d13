import random
import ./cards { expect_no_surprises }
import ./fixtures { after, game_after, quay }
import ./grid { Point }
import ./hints { follow_advice }
import ./planner
import ./player { Player, arrow, letter_of, read_card, read_ending, read_message }
import ./pose { Leg }
import ./walks { commands_for, oversleep, walk, with_arrows }

// player.tests needs these two, since only this module can make a State or change its game.
pub fn in_play(take game: Game) -> State { State { game, dialog: none } }

pub fn obey(edit state: State, command: Command) { state.game.obey(command) }

test "the first screen has the clock, the street and what to do" {
  screen = Player.new().press("")
  expect screen.contains("23:00  opens at 07:00") and screen.contains("The Cafe Terrace")
  expect screen.contains("again to place it.") and screen.contains(key_line)
}

test "no leg moves while the terminal is too small to show its card" {
  var player = Player.new(each((79, 24), (80, 23)))
  expect player.press("q").contains("needs a terminal of 80 by 24") and player.night().falls == 0
}

test "a screen of any size can be drawn" (columns: u8, rows: u8) {
  expect Player.new((Int(columns), Int(rows))).press("").lines().size <= rows
}

test "the game opens with how to play, which fits the screen and takes no moves" {
  var player = Player.starting(game_after(""))
  screen = player.press("q")
  expect screen.contains("The cafe has closed") and screen.contains("Press Space to play")
  expect player.night().falls == 0
  expect not player.press(" ").contains("The cafe has closed")
  expect player.press("?").contains("The cafe has closed")
}

test "Esc asks before it quits" {
  var player = Player.new()
  expect player.press("\x1b").contains("Stop for now?") and not player.has_quit()
  expect not player.press("n").contains("Stop for now?")
  _ = player.press("y\x1b")
  expect not player.has_quit()
  _ = player.press("y")
  expect player.has_quit()
}

test "opening time ends the night, and N starts another" {
  var player = Player.new()
  screen = player.press(oversleep + " ")
  expect screen.contains("still hasn't seen") and screen.contains("32 times")
  expect player.press("n").contains("23:00") and player.night().falls == 0
}

fn expect_whole_chair_in_view(app: App, screen: Str) {
  pose = app.shown_pose()
  expect pose.seat.square_around(1).all(cell => not app.night.town.ground(cell).is_solid)
  expect screen.count("◆") >= 2  // One is in the legend.

  // Only the lifted foot can hide another, and only the weight can cover a foot's letter.
  for leg in Leg.all {
    cell = pose.foot(leg).cell
    letter = if pose.weight() == cell.times(2) { "◆" } else { letter_of(leg) }
    if pose.lifted == some(leg) {
      expect screen.contains("<{letter}>")
    } else if not (pose.lifted is some(lifted) and pose.foot(lifted).cell == cell) {
      expect screen.contains("[{letter}]")
    }
  }
}

// Generated commands seldom leave the terrace, so this strays from points all along a real walk.
test "wherever the player strays, the cards are right and the chair is in view" {
  set_time_limit(300s)
  commands = commands_for("qwaserz^v<>z ")
  var guide = Player.new(), rng = random.new(1), tipping_places = 0
  for index, move in planner.plan_night(guide.night().town) {
    if index % 8 == 0 {
      var player = Player.resuming(guide.app())
      for _ in 0..30 {
        player.obey(commands[rng.below(commands.size)])
        player.obey(:get_up)
        if player.night().is_over() { break }

        screen = player.press("")
        expect_no_surprises(player.app(), screen)
        for leg in Leg.all { _ = follow_advice(player.app(), screen, leg) }
        expect_whole_chair_in_view(player.app(), screen)
        if player.night().forecast(:place) is :tips(_) { tipping_places += 1 }
      }
    }

    _ = guide.press(guide.keys_for(move))
  }

  expect tipping_places > 0
}

test "Z retraces a whole walk from the sea, a step at a time, and the clock stays" {
  set_time_limit(300s)
  var player = Player.new()
  poses = player.walk_to_the_sea()
  clock = "{time_after(player.night().minutes)}  opens at"
  for pose in reverse poses {
    screen = player.press("z")
    expect screen.contains("takes back a step") and screen.contains(clock)
    expect player.app().shown_pose() == pose and not player.night().has_seen_sea
    expect Leg.all.any(leg => read_card(screen, leg).verdict == "holds")
  }

  expect player.press("z").contains("no step to take back")
}

test "a chair that saw the sea and didn't get back has lost, and Esc then quits" {
  set_time_limit(300s)
  var player = Player.new()
  _ = player.walk_to_the_sea()
  screen = player.press("qq ".repeat(night_minutes))  // Each of these is a step or a fall.
  expect screen.contains("one chair short") and not screen.contains("Back under the table")
  _ = player.press("\x1b")
  expect player.has_quit()
}

test "Ctrl-H takes back a step as Backspace does, and a plain H does nothing" {
  var player = Player.new()
  stepped = player.press(with_arrows(">qq"))
  expect player.press("h") == stepped

  screen = player.press("\x08")
  expect read_message(screen) == "The chair takes back a step. The clock doesn't."
  expect screen.contains("23:01")
  expect player.app().shown_pose().feet == Player.new().app().shown_pose().feet
}

// README.md's table of keys, by what a terminal may send for each.
table command_for(bytes: Str) -> Command? {
  "q" or "Q"                     => :leg(:north_west)
  "w" or "W"                     => :leg(:north_east)
  "a" or "A"                     => :leg(:south_west)
  "s" or "S"                     => :leg(:south_east)
  "\x1b[A" or "\x1bOA"           => :arrow(:north)
  "\x1b[B" or "\x1bOB"           => :arrow(:south)
  "\x1b[C" or "\x1bOC"           => :arrow(:east)
  "\x1b[D" or "\x1bOD"           => :arrow(:west)
  "e" or "E"                     => :lean
  "r" or "R"                     => :hook
  "z" or "Z" or "\x7f" or "\x08" => :take_back
  " "                            => :get_up
  else                           => none
}

test "each key gives its command however a terminal sends it, and no other byte gives one" {
  var keys = List.filled_by(128, byte => "{Char(u8(byte))}")
  for letter in "ABCD".chars { keys.extend(["\x1b[{letter}", "\x1bO{letter}"]) }

  // The key is pressed after a step, with a leg up, or after a fall.
  var player = Player.new()
  _ = player.press(with_arrows(each(">qq", ">q", "q")))

  bytes = each(keys)
  var expected = copy player.app()
  if command_for(bytes) is some(command) { expected.obey(command) }
  _ = player.press(bytes)
  expect player.app().notice == expected.notice and player.night() == expected.night
}

test "the help says to be back before 07:00, and all of it fits" {
  screen = Player.new().press("?")
  expect screen.contains("be back under the table before 07:00.")
  for ending in ["doesn't go back", "holds a foot.", "Thinking is free.", "? brings this back."] {
    expect screen.contains(ending)
  }
}

// Returns the last minute of the night at which the help says that the chair may get back.
fn promised_minute(help: Str) -> Size {
  for minute in 1..24 * 60 {
    if help.contains("under the table by {time_after(minute)}") { return minute }
    if help.contains("under the table before {time_after(minute)}") { return minute - 1 }
  }

  panic("the help has no deadline")
}

test "a walk wins just when it gets back in the time that the help gives" {
  var player = Player.resuming(App.new(quay()))
  promised = promised_minute(player.press("?"))
  finish = each(promised - 2..=promised + 2)

  // Falls, and steps that are taken back, use up all but the last minute.
  (falls, steps) = ((finish - 1) / 15, (finish - 1) % 15)
  _ = player.press(with_arrows(" {"q ".repeat(falls)}<{"wwz".repeat(steps)}w"))
  if not player.night().is_over() {
    _ = player.press(player.keys_for(:swing(Point { x: 5, y: 2 })) + with_arrows("w>"))
    expect player.night().minutes == finish
  }

  expect player.press("").contains("Back under the table at") == (finish <= promised)
}

test "the diary has a row for each landmark, with its target and any stamp" {
  var player = Player.new()
  _ = player.press(with_arrows(walk[..152]))
  expect player.read_diary() == [
    "Won 0, lost 0",
    "No best night yet",
    "Target Tonight",
    "Market Road 23:20 23:14",
    "Fountain Square 23:45 23:27",
    "Bakery Alley 00:20",
    "Harbor Steps 01:10",
    "The Beach 01:45",
    "The sea 01:55",
    "Harbor Steps 02:25",
    "Bakery Alley 03:25",
    "Fountain Square 04:00",
    "Market Road 05:05",
    "The Cafe Terrace 05:35",
    "The table 06:00",
    "Space, Esc or D closes it.",
  ]
}

test "the diary loses a stamp that Z takes back" {
  var player = Player.new()
  _ = player.press(with_arrows(walk[..52] + "<z"))
  expect player.read_diary()[3] == "Market Road 23:20"
}

test "D opens the diary in play or from the ending, and nothing moves until it's closed" {
  var player = Player.new()
  before = player.press(with_arrows(each(">qq", ">q", "q", oversleep + " ")))
  expect player.press(each("d", "D")).contains("No best night yet")
  expect player.press(with_arrows("qwz<ng")).contains("No best night yet")
  expect player.press(each(" ", "\x1b", "d", "D")) == before and not player.has_quit()
}

const best_yet = "That's your best night yet."

test "a first win is the best, its stamps become the targets, and the same again isn't better" {
  var player = Player.new()
  expect player.press(with_arrows(walk)).contains(best_yet)
  page = player.read_diary()
  expect page[0] == "Won 1, lost 0" and page[1] == "Best: 02:20, 0 falls"
  stamps = "23:14 23:27 23:49 00:15 00:37 00:42 00:48 01:13 01:33 01:58 02:12 02:20"
  for at, stamp in stamps.words().list() { expect page[3 + at].ends_with("{stamp} {stamp}") }

  screen = player.press(with_arrows("n" + walk))
  expect screen.contains("Back under the table at 02:20") and not screen.contains(best_yet)
  expect player.read_diary()[0] == "Won 2, lost 0"
}

test "of two wins at the same time, the ending and the diary prefer the one with fewer falls" {
  var player = Player.new()
  expect player.press(with_arrows("q " + walk)).contains(best_yet)
  expect player.read_diary()[1] == "Best: 02:35, 1 fall"
  expect player.press(with_arrows("n>{"qqz".repeat(15)}<" + walk)).contains(best_yet)
  expect player.read_diary()[1] == "Best: 02:35, 0 falls"
  expect not player.press(with_arrows("nq " + walk)).contains(best_yet)
  expect player.read_diary()[..2].join(". ") == "Won 3, lost 0. Best: 02:35, 0 falls"
}

test "the key line, the help and the ending mention D in full" {
  expect Player.new().press("").contains("D diary  ? help  Esc quit")
  expect Player.new()
    .press("?")
    .contains("D      open the diary, with tonight's times and the ones to beat")
  expect Player.new().press(oversleep + " ").contains("Esc quits. D opens the diary.")
}

test "a night that differs from a new one starts with Carry on?, and Space shows it as it was" {
  (keys, line) = each(
    (">", "The Cafe Terrace, 23:00, on the way to the sea."),
    (">q<", "The Cafe Terrace, 23:00, on the way to the sea."),
    ("q", "The Cafe Terrace, 23:15, on the way to the sea."),
    (walk[..360], "The Beach, 00:42, on the way home."),
  )
  var player = Player.new()
  before = player.press(with_arrows(keys))
  screen = player.restart()
  expect screen.contains("Carry on?") and screen.contains(line)
  expect screen.contains("Space carries on. G gives up the night. Esc quits.")
  expect player.press(with_arrows("qwz<dny")) == screen
  expect player.press(" ") == before
}

test "a night that's no different from a new one starts with the help" {
  var player = Player.new()
  _ = player.press(with_arrows(each("", "><", ">qz<", "z", "e")))
  expect player.restart().contains("Press Space to play")
  expect player.press(" ") == Player.new().press("")
}

test "Esc quits from Carry on?, and keeps the night" {
  var player = Player.new()
  _ = player.press(with_arrows(">qq"))
  _ = player.restart()
  _ = player.press("\x1b")
  expect player.has_quit() and player.night().minutes == 1
}

test "G gives up from either box, which is a loss if any time had passed" {
  (keys, score) = each((">qq", "Won 0, lost 1"), (">", "Won 0, lost 0"))
  var player = Player.new()
  _ = player.press(with_arrows(keys))
  box = if each(true, false) { player.restart() } else { player.press("\x1b") }
  expect box.contains("G gives up the night.")
  expect player.press(each("g", "G")) == Player.new().press("")
  expect player.read_diary()[0] == score
}

const ending_keys = "N starts another night. Esc quits. D opens the diary."

test "K closes the box at opening time, and a chair that fell then is still fallen" {
  var player = Player.new()
  expect read_ending(player.press(oversleep))
    == "Opening time The shutters go up, and the chair still hasn't seen the sea. It will be there tomorrow night. The cat was woken 32 times. K keeps walking. {ending_keys}"

  fallen = player.press(each("k", "K"))
  expect read_ending(fallen) == "" and read_message(fallen).starts_with("Over it goes!")
  expect player.header_after("") == "The Cafe Terrace late 07:00"
  expect player.press(arrow(:east)) == fallen
  expect player.header_after(" >qq") == "The Cafe Terrace late 07:01"
  expect read_ending(player.press("")) == ""
}

test "a whole walk after opening time is stamped, and ends with Home late" {
  set_time_limit(300s)
  var player = Player.new()
  expect player.header_after(oversleep + "K " + walk[..52]) == "Market Road late 07:14"
  expect player.read_diary()[3] == "Market Road 23:20 07:14"
  expect player.header_after(walk[52..360]) == "The Beach late 08:42"
  expect read_message(player.press("")).starts_with("The sea!")

  ending = player.press(with_arrows(walk[360..]))
  expect read_ending(ending)
    == "Home late Back under the table at 10:20, 200 minutes after opening. The waiter has noticed. The cat was woken 32 times. {ending_keys}"
  expect player.press("kK") == ending and player.header_after("") == "The Cafe Terrace 10:20"

  page = player.read_diary()
  expect page[0] == "Won 0, lost 1" and page[1] == "No best night yet"
  expect page[14] == "The table 06:00 10:20"
  expect player.press("n") == Player.new().press("")
}

// Loses some time at the table, and then takes the walk as far as the key that strikes 07:00.
fn caught_out(delay: Str, keys: Size) -> Player {
  var player = Player.new()
  expect read_ending(player.press(with_arrows(delay + walk[..keys - 1]))) == ""
  expect player.header_after(walk[keys - 1..keys]) == "The Cafe Terrace 07:00"
  expect read_ending(player.press("")).starts_with("Opening time")
  player
}

test "a chair that's caught on the terrace walks home, and learns how late it was" {
  (delay, keys, line) = each(
    ("q ".repeat(19), 712, "07:05, 5 minutes after opening."),
    ("{"q ".repeat(18)}>{"qqz".repeat(11)}<", 731, "07:01, 1 minute after opening."),
    ("{"q ".repeat(18)}>{"qqz".repeat(10)}<", 737, "07:00, 0 minutes after opening."),
  )
  var player = caught_out(delay, keys)
  screen = player.press(with_arrows("k" + walk[keys..]))
  expect read_ending(screen).starts_with("Home late Back under the table at {line}")
  expect player.read_diary()[0] == "Won 0, lost 1"
  _ = player.press("\x1b")
  expect player.has_quit()
}

test "after K, Z takes back a step from before 07:00" {
  var player = caught_out("q ".repeat(19), 712), on_time = Player.new()
  _ = on_time.press(with_arrows(walk[..710]))
  expect player.header_after("kz") == "The Cafe Terrace late 07:00"
  expect player.app().shown_pose() == on_time.app().shown_pose()
  expect read_ending(player.press("")) == ""
}

test "the clock of a late walk runs on round midnight" {
  var player = Player.new()
  screen = player.press(oversleep + "k q")
  expect read_ending(screen) == "" and read_message(screen).starts_with("Over it goes!")
  expect player.header_after("") == "The Cafe Terrace late 07:15"
  expect player.header_after(" " + "q ".repeat(63)) == "The Cafe Terrace late 23:00"
  expect player.header_after("q ".repeat(32)) == "The Cafe Terrace late 07:00"
  expect read_ending(player.press("")) == ""
  expect player.press(with_arrows(walk)).contains("at 10:20, 1,640 minutes after")
}

test "K does nothing in play, or in any other box" {
  var player = Player.new()
  keys = each(">qq", "e", "q", "?", "\x1b", oversleep + each("d", "k", "k e"))
  screen = player.press(with_arrows(keys))
  before = copy player.state
  expect player.press("kK") == screen and player.state == before
}

test "a win doesn't offer K" {
  var player = Player.new()
  screen = player.press(with_arrows(walk))
  expect read_ending(screen).starts_with("Home Back under the table at 02:20")
  expect not screen.contains("K keeps") and player.press("k") == screen
}

test "late is in the warning color, and gives way to not saved" {
  var player = Player.new()
  _ = player.press(oversleep + "k")
  expect player.header_style("late") == Style { color: :red, bold: true }
  player.is_saved = false
  expect player.header_after("") == "The Cafe Terrace not saved 07:00"
}

test "below the header, a late walk and its detours look just as they do before 07:00" {
  set_time_limit(300s)
  var late = Player.new(), on_time = Player.new(), rng = random.new(1)
  _ = late.press(oversleep + "k ")
  for part in walk.bytes.chunks(41) {
    var late_stray = late.fork(), stray = on_time.fork()
    for _ in 0..30 {
      key = with_arrows("{Char("qwas^v<>erz "[rng.below(12)])}")
      (late_screen, screen) = (late_stray.press(key), stray.press(key))
      if stray.night().is_over() { break }

      expect late_screen.lines()[1..] == screen.lines()[1..]
      expect late_stray.night().minutes == stray.night().minutes + 480
    }

    keys = with_arrows(part.utf8_lossy())
    _ = (late.press(keys), on_time.press(keys))
  }
}
