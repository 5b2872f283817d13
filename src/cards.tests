// What the cards forecast. The keys that they suggest are in hints.tests.
import ./fixtures { after }
import ./planner
import ./player { Player, letter_of, read_card }

test "a leg that would tip says so, and where the cat would go, and what to do" {
  expect card(after([]), :north_east).text().lines() == [
    "╭ W lift ───╮",
    "│ TIPS      │",
    "│   · · @   │",
    "│   · o ·   │",
    "│   · · ·   │",
    "│ cat ↗     │",
    "╰─ try ↓ ───╯",
  ]
}

test "while a leg is up, its card is about placing it, and the others wait" {
  playthrough = after([:arrow(:west), :leg(:north_east)])
  text = card(playthrough, :north_east).text()
  expect text.contains("W place") and text.contains("holds") and text.contains("cat stays")
  expect card(playthrough, :south_west).text().contains("waits")
}

test "each of the eight slides has its own arrow, wherever the cat starts" {
  arrows = [["↖", "↑", "↗"], ["←", "stays", "→"], ["↙", "↓", "↘"]]
  (from, to) =
    (Cat { x: each(-1, 0, 1), y: each(-1, 0, 1) }, Cat { x: each(-1, 0, 1), y: each(-1, 0, 1) })
  (east, south) = (to.x - from.x, to.y - from.y)
  if east.abs() > 1 or south.abs() > 1 { return }  // The cat slides one cell at a time.

  var seat = [["·", "·", "·"], ["·", "·", "·"], ["·", "·", "·"]]
  seat[from.y + 1][from.x + 1] = "o"
  seat[to.y + 1][to.x + 1] = "@"

  var frame = Frame.new((card_width, card_height))
  draw_slide(edit frame, from, to)
  text = frame.text()
  for y, row in seat { expect text.lines()[2 + y].trim() == row.join(" ") }
  expect text.lines()[5].trim() == "cat {arrows[south + 1][east + 1]}"
}

// Presses each leg's key in a copy of the game, and compares what happens with what the screen
// said.
pub fn expect_no_surprises(playthrough: Playthrough, screen: Str) {
  arrows = [["↖", "↑", "↗"], ["←", "stays", "→"], ["↙", "↓", "↘"]]
  for leg in Leg.all {
    card = read_card(screen, leg)
    action = if playthrough.shown_pose().lifted == some(leg) { "place" } else { "lift" }
    expect card.title == "{letter_of(leg)} {action}"

    var next = copy playthrough
    next.obey(:leg(leg))
    if next.notice is some(:refused(_)) {
      expect card.verdict is "waits" | "too steep" | "no hold"
      expect card.cat_next is none and card.slide == ""
      continue
    }

    (from, to) = (playthrough.shown_pose().cat.offset(), next.shown_pose().cat.offset())
    expect card.verdict == if next.has_fallen() { "TIPS" } else { "holds" }
    expect card.cat_next == some(to) and card.cat_now == if from == to { none } else { some(from) }
    expect card.slide == "cat {arrows[to.y - from.y + 1][to.x - from.x + 1]}"
  }
}

test "a whole night can be played by keys, and the cards are right all the way" {
  set_time_limit(300s)
  var player = Player.new(), screen = player.press(""), has_said_sea = false
  for move in planner.plan_night(player.night().town) {
    expect_no_surprises(player.playthrough(), screen)
    screen = player.press(player.keys_for(move))
    if screen.contains("The sea!") { has_said_sea = true }
  }

  expect has_said_sea and player.night().phase() == :home and player.night().falls == 0
  expect screen.contains("Back under the table at 02:") and screen.contains("never woke")
  expect not screen.contains("Nearly there")
}

test "the cards are right after any commands" (commands: List<Command>) {
  var player = Player.new()
  for command in commands + [:get_up] { player.obey(command) }
  screen = player.press("")
  if not player.night().is_over() { expect_no_surprises(player.playthrough(), screen) }
}
