import ./app { Command }
import ./streets

fn after(commands: [Command]) -> App {
  var state = App.new(streets.seaside_town())
  for command in commands { state.obey(command) }
  state
}

test "a leg that would tip says so, and where the cat would go, and what to do" {
  expect card(after([]), :north_east).text().lines() == [
    "╭ W lift ───╮",
    "│ TIPS      │",
    "│   · · @   │",
    "│   · o ·   │",
    "│   · · ·   │",
    "│ cat ↗     │",
    "╰─ try ↓ ───╯",
  ]
}

test "while a leg is up, its card is about placing it, and the others wait" {
  state = after([:arrow(:west), :leg(:north_east)])
  text = card(state, :north_east).text()
  expect text.contains("W place") and text.contains("holds") and text.contains("cat stays")
  expect card(state, :south_west).text().contains("waits")
}

test "a leg that no shift would free is called pinned" {
  stride: List<Command> = [
    :arrow(:east),
    :leg(:south_west),
    :arrow(:east),
    :arrow(:east),
    :leg(:south_west),
  ]
  expect card(after(stride), :north_west).text().contains("pinned")
}
