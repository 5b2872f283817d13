// The diary's page, and how a best night is announced. game.tests has the counting.
import ./player { Player }
import ./walks { oversleep, walk, with_arrows }

test "D opens the diary in play or from the ending, and nothing moves until it's closed" {
  var player = Player.new()
  before = player.press(with_arrows(each(">qq", ">q", "q", oversleep + " ")))
  expect player.press(each("d", "D")).contains("No best night yet")
  expect player.press(with_arrows("qwz<ng")).contains("No best night yet")
  expect player.press(each(" ", "\x1b", "d", "D")) == before and not player.has_quit()
}

test "the key line, the help and the ending mention D in full" {
  expect Player.new().press("").contains("D diary  ? help  Esc quit")
  expect Player.new()
    .press("?")
    .contains("D      open the diary, with tonight's times and the ones to beat")
  expect Player.new().press(oversleep + " ").contains("Esc quits. D opens the diary.")
}

test "the diary has a row for each landmark, with its target and any stamp" {
  var player = Player.new()
  _ = player.press(with_arrows(walk[..152]))
  expect player.read_diary() == [
    "Won 0, lost 0",
    "No best night yet",
    "Target Tonight",
    "Market Road 23:20 23:14",
    "Fountain Square 23:45 23:27",
    "Bakery Alley 00:20",
    "Harbor Steps 01:10",
    "The Beach 01:45",
    "The sea 01:55",
    "Harbor Steps 02:25",
    "Bakery Alley 03:25",
    "Fountain Square 04:00",
    "Market Road 05:05",
    "The Cafe Terrace 05:35",
    "The table 06:00",
    "Space, Esc or D closes it.",
  ]
}

test "the diary loses a stamp that Z takes back" {
  var player = Player.new()
  _ = player.press(with_arrows(walk[..52] + "<z"))
  expect player.read_diary()[3] == "Market Road 23:20"
}

const best_yet = "That's your best night yet."

test "a first win is the best, its stamps become the targets, and the same again isn't better" {
  var player = Player.new()
  expect player.press(with_arrows(walk)).contains(best_yet)
  page = player.read_diary()
  expect page[0] == "Won 1, lost 0" and page[1] == "Best: 02:20, 0 falls"
  stamps = "23:14 23:27 23:49 00:15 00:37 00:42 00:48 01:13 01:33 01:58 02:12 02:20"
  for at, stamp in stamps.words().list() { expect page[3 + at].ends_with("{stamp} {stamp}") }

  screen = player.press(with_arrows("n" + walk))
  expect screen.contains("Back under the table at 02:20") and not screen.contains(best_yet)
  expect player.read_diary()[0] == "Won 2, lost 0"
}

test "of two wins at the same time, the ending and the diary prefer the one with fewer falls" {
  var player = Player.new()
  expect player.press(with_arrows("q " + walk)).contains(best_yet)
  expect player.read_diary()[1] == "Best: 02:35, 1 fall"
  expect player.press(with_arrows("n>{"qqz".repeat(15)}<" + walk)).contains(best_yet)
  expect player.read_diary()[1] == "Best: 02:35, 0 falls"
  expect not player.press(with_arrows("nq " + walk)).contains(best_yet)
  expect player.read_diary()[..2].join(". ") == "Won 3, lost 0. Best: 02:35, 0 falls"
}
