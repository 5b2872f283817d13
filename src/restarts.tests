// What the next game finds after one has quit or been killed. These run the real main several times
// on one simulated machine.
import server/scenarios { becomes_true, start_command }
import ./machine {
  kill, on_a_machine, press, quit, screen_of, start_with_carry_on, start_with_help,
}
import ./walks { oversleep, walk }

test "a walk that's stopped for now carries on as it was, with its steps to take back"
    with scenarios {
  on_a_machine(() => {
    first = start_with_help()
    before = press(first, ">qq")
    box = press(first, "\x1b")
    expect box.contains("Stop for now?") and box.contains("The walk is saved.")
    first.type_text("y")
    expect first.wait_for_exit(1s) == 0

    second = start_with_carry_on("The Cafe Terrace, 23:01, on the way to the sea.")
    expect press(second, " ") == before
    screen = press(second, "z")
    expect screen.contains("takes back a step") and screen.contains("23:01")
    expect press(second, "z").contains("There's no step to take back.")
  })
}

test "no signal undoes a fall" with scenarios {
  on_a_machine(() => {
    first = start_with_help()
    fallen = press(first, walk[..152] + "ssvww")
    first.signal(each(:kill, :term, :hup))
    expect first.wait_for_exit(1s) is not none

    second = start_with_carry_on("Fountain Square, 23:59, on the way to the sea.")
    expect press(second, " ") == fallen
    expect fallen.contains("Over it goes!") and fallen.contains("18 min ahead")
    screen = press(second, " ")
    expect screen.contains("W place") and screen.contains("nowhere safe to stand")
    expect press(second, "w").contains("6 min ahead  00:14")
    expect press(second, " w").contains("9 min behind  00:29")
  })
}

test "a walk is won across a Ctrl-C, and the diary keeps it across a kill" with scenarios {
  set_time_limit(300s)
  on_a_machine(() => {
    first = start_with_help()
    expect press(first, walk[..360]).contains("73 min ahead  00:42")
    first.type_text("\x03")
    expect first.wait_for_exit(1s) == 130

    second = start_with_carry_on("The Beach, 00:42, on the way home.")
    ending = press(second, " " + walk[360..])
    expect ending.contains("at 02:20") and ending.contains("That's your best night yet.")
    page = press(second, "d")
    expect page.contains("Won 1, lost 0") and page.contains("Best: 02:20, 0 falls")
    kill(second)

    third = start_with_help()
    again = press(third, walk)
    expect again.contains("at 02:20") and not again.contains("best night")
    expect press(third, "d") == page.replace("Won 1", "Won 2")
  })
}

test "a night that's lost or given up is counted once, though the game is killed" with scenarios {
  on_a_machine(() => {
    first = start_with_help()
    expect press(first, "q ".repeat(31)).contains("445 min behind  06:45")
    expect press(first, "q").contains("still hasn't seen")
    kill(first)

    second = start_with_help()
    page = press(second, "d")
    expect page.contains("Won 0, lost 1") and page.contains("No best night yet")
    _ = press(second, " >qq\x1b")
    expect press(second, "g").contains("23:00  opens")
    expect press(second, "d").contains("Won 0, lost 2")
    _ = press(second, " >\x1b")
    expect press(second, "gd").contains("Won 0, lost 2")
    kill(second)
    expect press(start_with_help(), "d").contains("Won 0, lost 2")
  })
}

test "a late walk carries on after it's stopped, and stays one loss however it ends"
    with scenarios {
  set_time_limit(300s)
  on_a_machine(() => {
    first = start_with_help()
    fallen = press(first, oversleep + "k")
    kill(first)

    second = start_with_carry_on("The Cafe Terrace, 07:00, on the way to the sea.")
    expect press(second, "k").contains("Carry on?") and press(second, " ") == fallen
    at_the_sea = press(second, " " + walk[..360])
    quit(second)

    third = start_with_carry_on("The Beach, 08:42, on the way home.")
    expect press(third, " ") == at_the_sea
    if each(true, false) {
      expect press(third, walk[360..]).contains("200 minutes after")
    } else {
      _ = press(third, "\x1b")
      expect press(third, "g").contains("on pace  23:00")
    }

    kill(third)

    page = press(start_with_help(), "d")
    expect page.contains("Won 0, lost 1") and page.contains("No best night yet")
  })
}

// Each of these is a night and a diary that the keys below lead to, in order.
const moments = [
  ("06:30  opens", "Won 0, lost 0"),
  ("06:45  opens", "Won 0, lost 0"),
  ("23:00  opens", "Won 0, lost 1"),
  ("23:15  opens", "Won 0, lost 1"),
  ("23:15  opens", "Won 0, lost 1"),
  ("23:00  opens", "Won 0, lost 2"),
]

test "whenever a game is killed or its disk fails, what it showed as saved is kept" with scenarios {
  set_time_limit(300s)
  on_a_machine(() => {
    run = start_with_help()
    _ = press(run, "q ".repeat(30))
    var shown = 0, typed = 0

    // A power cut may lose the latest keys, so keeper.tests tries that.
    simulate(only: [:crash, :error], () => {
      for (keys, answer) in [
        ("q ", "06:45  opens"),
        ("q", "07:00  opens"),
        ("nq ", "23:15  opens"),
        ("\x1b", "Stop for now?"),
        ("g", "23:00  opens"),
      ] {
        run.type_text(keys)
        typed += 1
        has_shown = becomes_true(1m, () => screen_of(run).contains(answer))
        if not has_shown { break }
        if not screen_of(run).contains("not saved") { shown = typed }
      }
    })

    run.signal(:kill)
    scenarios.wait(1s)
    page = press(start_command("", has_terminal: true), " d")
    expect moments[shown..=typed].any(
      ((clock, score)) => page.contains(clock) and page.contains(score)
    )
  })
}
