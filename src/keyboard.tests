// What each key does, and which do nothing.
import server/scenarios
import ./machine { Screen, on_a_machine, press, saved_bytes, screen_of, start_at }
import ./player { Player, read_message }
import ./walks { with_arrows }

// README.md's table of keys, by what a terminal may send for each.
table command_sent_as(bytes: Str) -> Command? {
  "q" or "Q"                     => :leg(:north_west)
  "w" or "W"                     => :leg(:north_east)
  "a" or "A"                     => :leg(:south_west)
  "s" or "S"                     => :leg(:south_east)
  "\x1b[A" or "\x1bOA"           => :arrow(:north)
  "\x1b[B" or "\x1bOB"           => :arrow(:south)
  "\x1b[C" or "\x1bOC"           => :arrow(:east)
  "\x1b[D" or "\x1bOD"           => :arrow(:west)
  "e" or "E"                     => :lean
  "r" or "R"                     => :hook
  "z" or "Z" or "\x7f" or "\x08" => :take_back
  " "                            => :get_up
  else                           => none
}

test "each key gives its command however a terminal sends it, and no other byte gives one" {
  var keys = List.filled_by(128, byte => "{Char(u8(byte))}")
  for letter in "ABCD".chars { keys.extend(["\x1b[{letter}", "\x1bO{letter}"]) }

  // The key is pressed after a step, with a leg up, or after a fall.
  var player = Player.new()
  _ = player.press(with_arrows(each(">qq", ">q", "q")))

  bytes = each(keys)
  var expected = copy player.playthrough()
  if command_sent_as(bytes) is some(command) { expected.obey(command) }
  _ = player.press(bytes)
  expect player.playthrough().notice == expected.notice and player.night() == expected.night
}

test "Ctrl-H takes back a step as Backspace does, and a plain H does nothing" {
  var player = Player.new()
  stepped = player.press(with_arrows(">qq"))
  expect player.press("h") == stepped

  screen = player.press("\x08")
  expect read_message(screen) == "The chair takes back a step. The clock doesn't."
  expect screen.contains("23:01")
  expect player.playthrough().shown_pose().feet == Player.new().playthrough().shown_pose().feet
}

test "Alt-G and Alt-Y do nothing, and Esc and then G give up" with scenarios {
  on_a_machine(() => {
    run = start_at(:play)
    before = screen_of(run)
    expect press(run, "\x1bg") == before and press(run, "\x1by") == before
    expect press(run, "d").contains("Won 0, lost 0")
    _ = press(run, "d")
    run.type_text("\x1b")
    scenarios.wait(500ms)
    expect press(run, "g").contains("23:00  opens") and press(run, "d").contains("Won 0, lost 1")
  })
}

test "Alt-Q leaves the help open" with scenarios {
  on_a_machine(() => {
    screen = press(start_at(:help), "\x1bq")
    expect screen.contains("Press Space to play") and screen.contains("23:00  opens")
  })
}

test "Alt-K leaves the box open at opening time, and K then keeps walking" with scenarios {
  on_a_machine(() => {
    run = start_at(:opening_time)
    expect press(run, "\x1bk").contains("K keeps walking.") and run.exit_code() is none
    expect press(run, "k").contains("late  07:00")
  })
}

test "Alt with any letter does nothing, on any screen" with scenarios {
  set_time_limit(300s)
  on_a_machine(() => {
    run = start_at(each(Screen.all))
    (screen, file) = (screen_of(run), saved_bytes())
    for letter in "abcdefghijklmnopqrstuvwxyzABCDEFGHIJKLMNOPQRSTUVWXYZ".chars {
      run.type_text("\x1b{letter}")
      expect press(run, "") == screen and saved_bytes() == file and run.exit_code() is none
    }
  })
}
