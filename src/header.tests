import ./player { Player }
import ./walks { walk, with_arrows }

test "the pace changes as a landmark is stamped, and as Z takes the stamp back" {
  var player = Player.new()
  expect player.header_after(walk[..51]) == "The Cafe Terrace on pace 23:14"
  expect player.header_after(walk[51..52]) == "Market Road 6 min ahead 23:14"
  expect player.header_after("<") == "The Cafe Terrace 6 min ahead 23:14"
  expect player.header_after("z") == "The Cafe Terrace on pace 23:14"
}

test "the pace slips once the clock nears the next landmark's target" {
  var player = Player.new()
  expect player.header_after(walk[..152] + "ssvww") == "Fountain Square 18 min ahead 23:59"
  expect player.header_after(" w") == "Fountain Square 6 min ahead 00:14"
  expect player.header_after(" w") == "Fountain Square 9 min behind 00:29"
}

test "a stamp that missed its target keeps the chair behind, though the next target is still to come" {
  expect Player.new().header_after("q " + walk[..52]) == "Market Road 9 min behind 23:29"
}

test "only a pace that's behind is in the warning color" {
  (keys, pace) = each(("", "on pace"), (walk[..52], "6 min ahead"), ("q q ", "10 min behind"))
  var player = Player.new()
  _ = player.press(with_arrows(keys))
  expect (player.header_style(pace).color == :red) == pace.ends_with("behind")
}

test "the best night's walk is on pace after every key but the last" {
  set_time_limit(300s)
  var player = Player.new()
  _ = player.press(with_arrows(walk + "n"))
  for at in 0..walk.size - 1 {
    expect player.header_after(walk[at..at + 1]).contains("on pace")
  }

  expect player.header_after(walk[walk.size - 1..]) == "The Cafe Terrace 02:20"
}

test "the longest header fits, and has no pace once the night is over" {
  var player = Player.new()
  expect player.header_after("q ".repeat(31)) == "The Cafe Terrace 445 min behind 06:45"
  expect player.header_after("q") == "The Cafe Terrace 07:00"
}

test "the header and Esc's box say whether the walk is saved" {
  var player = Player.new()
  expect player.press("\x1b").contains("The walk is saved.")
  player.is_saved = false
  expect player.press("").contains("The walk isn't saved.")
  expect player.header_after("n>qq") == "The Cafe Terrace not saved 23:01"
  expect player.header_after("qq ".repeat(night_minutes)).contains("not saved 07:")
}

test "the clock turns red at 06:00" {
  var player = Player.new()
  _ = player.press(with_arrows("{"q ".repeat(27)}>{"qqz".repeat(14)}"))
  expect player.header_style("05:59").color == :usual
  _ = player.press("qq")
  expect player.header_style("06:00").color == :red
}

test "the route starts at the table, and the chair on it turns round at the sea" {
  var player = Player.new()
  expect player.press("").lines()[1].starts_with("table h›┄")
  expect player.press(with_arrows(walk[..359])).lines()[1].ends_with("h›┄┄ sea")
  expect player.press(with_arrows(walk[359..360])).lines()[1].ends_with("‹h┄┄ sea")
}
