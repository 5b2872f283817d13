import ./app { Command }
import ./fixtures { after }

test "a leg that would tip says so, and where the cat would go, and what to do" {
  expect card(after([]), :north_east).text().lines() == [
    "╭ W lift ───╮",
    "│ TIPS      │",
    "│   · · @   │",
    "│   · o ·   │",
    "│   · · ·   │",
    "│ cat ↗     │",
    "╰─ try ↓ ───╯",
  ]
}

test "while a leg is up, its card is about placing it, and the others wait" {
  app = after([:arrow(:west), :leg(:north_east)])
  text = card(app, :north_east).text()
  expect text.contains("W place") and text.contains("holds") and text.contains("cat stays")
  expect card(app, :south_west).text().contains("waits")
}

test "a leg that no shift would free is called pinned" {
  stride: List<Command> = [
    :arrow(:east),
    :leg(:south_west),
    :arrow(:east),
    :arrow(:east),
    :leg(:south_west),
  ]
  expect card(after(stride), :north_west).text().contains("pinned")
}

test "each of the eight slides has its own arrow, wherever the cat starts" {
  arrows = [["↖", "↑", "↗"], ["←", "stays", "→"], ["↙", "↓", "↘"]]
  (from, to) =
    (Cat { x: each(-1, 0, 1), y: each(-1, 0, 1) }, Cat { x: each(-1, 0, 1), y: each(-1, 0, 1) })
  (east, south) = (to.x - from.x, to.y - from.y)
  if east.abs() > 1 or south.abs() > 1 { return }  // The cat slides one cell at a time.

  var seat = [["·", "·", "·"], ["·", "·", "·"], ["·", "·", "·"]]
  seat[from.y + 1][from.x + 1] = "o"
  seat[to.y + 1][to.x + 1] = "@"

  var frame = Frame.new((card_width, card_height))
  draw_slide(edit frame, from, to)
  text = frame.text()
  for y, row in seat { expect text.lines()[2 + y].trim() == row.join(" ") }
  expect text.lines()[5].trim() == "cat {arrows[south + 1][east + 1]}"
}
