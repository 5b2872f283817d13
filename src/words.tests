import extra/tui
import ./grid { Direction }
import ./planner
import ./player { Player, arrow, letter_of, read_card, read_message }
import ./streets
import ./walks { walk, with_arrows }

test "a fall is explained, and Space ends it" {
  var player = Player.new()
  screen = player.press(each("q", "Q"))
  expect screen.contains("Over it goes!") and screen.contains("23:15")
  expect not player.press(" ").contains("Over it goes!")
}

test "a refusal says why" {
  expect Player.new().press("e").contains("the seat needs a wall")
  expect Player.new().press("r").contains("no railing within reach")
  expect Player.new().press(each("z", "\x7f")).contains("no step to take back")
}

test "a move beyond a leg's reach, or a second lift, is refused and takes no time" {
  (keys, why) = each(
    (">>", "Leg Q can't reach that way any further."),
    (">qw", "Place the lifted leg first, or press Z to put it back."),
  )
  screen = Player.new().press(with_arrows(keys))
  expect read_message(screen) == why and screen.contains("23:00  opens")
}

test "a foot that can't be placed says why, in the message and on its card" {
  (keys, leg, why, verdict, clock): (Text, Leg, Text, Text, Text) = each(
    (walk[..34] + "^s", :south_east, "Another foot is already there.", "no hold", "23:08"),
    (walk[..44] + "<w", :north_east, "A foot can't stand on the gutter.", "no hold", "23:11"),
    (
      walk[..433] + "<q",
      :north_west,
      "That's too far above or below the other feet.",
      "too steep",
      "01:06",
    ),
  )
  screen = Player.new().press(with_arrows(keys))
  expect read_message(screen) == why and read_card(screen, leg).verdict == verdict
  expect screen.contains("{clock}  opens")
}

test "a chair with every leg pinned is told to take back a step" {
  screen = Player.new().press(with_arrows(walk[..16] + "^a"))
  expect read_message(screen) == "Every leg is pinned. Press Z to take back a step."
  expect screen.contains("23:04  opens")
}

test "every street's advice fits under the map" {
  street = each(streets.seaside_town().streets)
  advice = each(street.advice, street.advice_home)
  expect not advice.is_empty() and tui.wrap([tui.Run { text: advice }], 80).size <= 2
}

const nowhere_to_stand = "This foot has nowhere safe to stand. Z puts it back, and takes no time."

test "a foot with nowhere to stand says so wherever it's aimed, and Z puts it back for free" {
  var player = Player.new()
  screen = player.press(with_arrows(walk[..152] + "ssvw"))
  expect screen.contains("23:44") and read_card(screen, :north_east).verdict == "TIPS"
  expect read_message(screen) == nowhere_to_stand
  expect read_message(player.press(arrow(:west))) == nowhere_to_stand
  expect player.press("z").contains("23:44") and player.playthrough().shown_pose().lifted is none
}

test "placing a foot with nowhere to stand is still a fall, and the warning then comes back" {
  var player = Player.new()
  screen = player.press(with_arrows(walk[..152] + "ssvww"))
  expect screen.contains("Over it goes!") and screen.contains("23:59")
  expect read_message(player.press(" ")) == nowhere_to_stand
  expect player.playthrough().shown_pose().lifted == some(:north_east)
}

test "a foot that's over its only safe foothold isn't offered another" {
  only = "The foot is over a cobble, its only safe foothold. W places it, and Z puts it back."
  var player = Player.new()
  screen = player.press(with_arrows(walk[..140] + "vw"))
  expect read_card(screen, :north_east).verdict == "holds" and read_message(screen) == only

  aside = player.press(arrow(:west))
  expect aside.lines()[..21].join("").count("○") == 1
  expect read_message(aside)
    == "The foot is over a gap. The arrows aim it at another ○, W places it, and Z puts it back."
  expect read_message(player.press(arrow(:east))) == only
}

test "a foot with several footholds is offered another" {
  expect read_message(Player.new().press(with_arrows(">q")))
    == "The foot is over paving. The arrows aim it at another ○, Q places it, and Z puts it back."
}

// Returns the game in each pose that the arrows alone lead to. They shift the seat or aim a foot.
fn after_any_arrows(start: Playthrough) -> List<Playthrough> {
  var found: List<Playthrough> = [start], index = 0
  while index < found.size {
    for direction in Direction.all {
      var next = copy found[index]
      next.obey(:arrow(direction))
      if not found.any(seen => seen.shown_pose() == next.shown_pose()) { found.push(next) }
    }

    index += 1
  }

  found
}

// Aims the lifted foot everywhere and presses its key, in copies of the game, and compares what
// happens with the message at each aim. Returns how many of the aims were safe.
fn expect_true_offers(playthrough: Playthrough, leg: Leg) -> Size {
  aims = after_any_arrows(playthrough)
  is_safe = aims.map(aim => {
    var placed = copy aim
    placed.obey(:leg(leg))
    placed.night.chair.pose.lifted is none
  })

  safe_count = is_safe.count(safe => safe)
  for index, aim in aims {
    (text, tone) = message(aim)
    others = safe_count - if is_safe[index] { 1 } else { 0 }
    expect text.contains("another ○") == (others > 0)
    expect text.contains("its only safe foothold") == (is_safe[index] and others == 0)
    expect text.contains("nowhere safe") == (safe_count == 0)
    expect text.contains("{letter_of(leg)} places it") == (safe_count > 0)
    expect tone == if safe_count == 0 { :worried } else { :calm }
  }

  safe_count
}

// Few feet have nowhere to stand, so this lifts every leg from every place that the seat can reach.
test "all along a walk, the message offers a lifted foot just the footholds that it has" {
  set_time_limit(300s)
  var guide = Player.new(), safe_counts = List<Size>()
  for move in planner.plan_night(guide.night().town) {
    if move is :lift(_) {
      for stance in after_any_arrows(guide.playthrough()) {
        for leg in Leg.all {
          var playthrough = copy stance
          playthrough.obey(:leg(leg))
          if playthrough.night.chair.pose.lifted is not none {
            safe_counts.push(expect_true_offers(playthrough, leg))
          }
        }
      }
    }

    _ = guide.press(guide.keys_for(move))
  }

  expect [0, 1, 2].all(count => safe_counts.has(count))
}
