// The keys that a card suggests when its leg would tip the chair. gait.tests has the search for
// them.
import ./chair { Move }
import ./fixtures { after }
import ./grid { Point }
import ./planner
import ./player { Player, arrow, read_card }
import ./playthrough { Command, Playthrough }
import ./pose { Leg }
import ./walks { walk, with_arrows }

table key_named(name: Char) -> Str {
  '↑'  => arrow(:north)
  '↓'  => arrow(:south)
  '←'  => arrow(:west)
  '→'  => arrow(:east)
  'E'  => "e"
  'R'  => "r"
  else => panic("a card names a strange key")
}

// Types the keys that a leg's card suggests, in a copy of the game, and then lifts that leg.
// Returns what the card suggested.
pub fn follow_advice(playthrough: Playthrough, screen: Str, leg: Leg) -> List<Text> {
  card = read_card(screen, leg)
  if card.verdict != "TIPS" or card.title.ends_with("place") {
    expect card.advice == ""
    return []
  }

  expect (card.advice == "pinned") == not can_be_freed(playthrough, leg)
  if card.advice == "pinned" { return [card.advice] }

  names = card.advice.strip_prefix("try ") else panic("a card says {card.advice}")
  var player = Player.resuming(playthrough), followed: List<Text> = [card.advice]
  adjusted = player.press(names.trim_suffix("…").char_list().map(name => key_named(name)).join(""))

  // A shift went under the table.
  if player.night().phase() is :home { return followed }
  if names.ends_with("…") {
    return followed + follow_advice(player.playthrough(), adjusted, leg)
  }

  expect read_card(adjusted, leg).verdict == "holds"
  _ = player.press(card.title[..1])
  expect player.night().chair.pose.lifted == some(leg)
  expect player.night().falls == playthrough.night.falls
  followed
}

// Tries every stance that shifts and braces lead to.
fn can_be_freed(playthrough: Playthrough, leg: Leg) -> Bool {
  town = playthrough.night.town
  planner.adjusted(playthrough.night.chair, town)
    .any(each => each.attempt(town, :lift(leg)) is :stands(_))
}

test "a card suggests free shifts before a brace, and one brace before two" {
  (keys, leg, hints, clock): (Size, Leg, List<Text>, Text) = each(
    (24, :north_west, ["↓→", "→↓"], "23:05"),
    (24, :north_east, ["↓←"], "23:05"),
    (302, :south_east, ["←←"], "00:26"),
    (326, :south_east, ["→←R", "→R←"], "00:35"),
  )
  var player = Player.new()
  hint = read_card(player.press(with_arrows(walk[..keys])), leg).advice.trim_prefix("try ")
  expect hints.has(hint)

  screen = player.press(hint.char_list().map(name => key_named(name)).join(""))
  expect read_card(screen, leg).verdict == "holds" and screen.contains("{clock}  opens")
}

test "a card still suggests a brace where no shifts would do" {
  expect read_card(Player.new().press(with_arrows(walk[..211])), :north_west).advice == "try E"
}

test "a leg that no shift would free is called pinned" {
  stride: List<Command> = [
    :arrow(:east),
    :leg(:south_west),
    :arrow(:east),
    :arrow(:east),
    :leg(:south_west),
  ]
  expect read_card(Player.resuming(after(stride)).press(""), :north_west).advice == "pinned"
}

test "a suggestion that's too long for its card says so, and the card then shows the rest" {
  var player = Player.new()
  moves: List<Move> = [
    :shift(:north),
    :lift(:south_east),
    :swing(Point { x: 4, y: 5 }),
    :place,
    :shift(:west),
    :shift(:south),
    :lift(:north_east),
    :swing(Point { x: 5, y: 2 }),
    :place,
    :shift(:north),
    :shift(:west),
    :lean,
    :lift(:south_west),
    :swing(Point { x: 2, y: 4 }),
    :place,
    :shift(:north),
    :shift(:east),
    :shift(:east),
    :shift(:south),
  ]
  for move in moves { _ = player.press(player.keys_for(move)) }

  screen = player.press("")
  expect follow_advice(player.playthrough(), screen, :north_east) == ["try ↑←←…", "try E↓"]
}

test "all along a walk, the keys that a card suggests make its leg hold" {
  set_time_limit(300s)
  var player = Player.new(), screen = player.press(""), followed = List<Text>()
  for move in planner.plan_night(player.night().town) {
    for leg in Leg.all {
      followed.append(follow_advice(player.playthrough(), screen, leg))
    }

    screen = player.press(player.keys_for(move))
  }

  for word in ["↑", "↓", "←", "→", "E", "R", "pinned"] {
    expect followed.any(advice => advice.contains(word))
  }
}
