// These tests run the real main several times on one simulated machine.
import io
import extra/tui
import server/scenarios { HostProcess, becomes_true, main_host, start_command }
import ./main
import ./walks { oversleep, walk, with_arrows }

fn on_a_machine(scene: fn()) {
  scenarios.run(main.main, autostart: false, settings: ["HOME=/home/ann"], scene: scene)
}

const usual_folder_path: Path = "/home/ann/.local/state/chair"
const usual_file_path: Path = "{usual_folder_path}/save"

// The same two as text, which is what the simulated machine's own calls take.
const usual_folder = "{usual_folder_path.display()}"
const usual_file = "{usual_file_path.display()}"

fn screen_of(run: HostProcess) -> Text {
  var pane = tui.Pane.new(80, 24, 0)
  _ = pane.push(run.terminal_output().bytes)
  pane.frame(0).text()
}

// Types the keys, and returns the screen once the game has had time to answer them. Each key reads
// the save, which takes a few milliseconds on a simulated disk.
fn press(run: HostProcess, keys: Str) -> Text {
  run.type_text(with_arrows(keys))
  scenarios.wait(1s + 10ms * keys.size)
  screen_of(run)
}

fn start_with_help(arguments: Str = "") -> HostProcess {
  run = start_command(arguments, has_terminal: true)
  expect press(run, "").contains("Press Space to play")
  _ = press(run, " ")
  run
}

fn start_with_carry_on(line: Str) -> HostProcess {
  run = start_command("", has_terminal: true)
  screen = press(run, "")
  expect screen.contains("Carry on?") and screen.contains(line)
  run
}

fn kill(run: HostProcess) {
  run.signal(:kill)
  expect run.wait_for_exit(1s) is not none
}

fn quit(run: HostProcess) {
  _ = press(run, "\x1b")
  run.type_text("y")
  expect run.wait_for_exit(1s) == 0
}

test "a walk that's stopped for now carries on as it was, with its steps to take back"
    with scenarios {
  on_a_machine(() => {
    first = start_with_help()
    before = press(first, ">qq")
    box = press(first, "\x1b")
    expect box.contains("Stop for now?") and box.contains("The walk is saved.")
    first.type_text("y")
    expect first.wait_for_exit(1s) == 0

    second = start_with_carry_on("The Cafe Terrace, 23:01, on the way to the sea.")
    expect press(second, " ") == before
    screen = press(second, "z")
    expect screen.contains("takes back a step") and screen.contains("23:01")
    expect press(second, "z").contains("There's no step to take back.")
  })
}

test "no signal undoes a fall" with scenarios {
  on_a_machine(() => {
    first = start_with_help()
    fallen = press(first, walk[..152] + "ssvww")
    first.signal(each(:kill, :term, :hup))
    expect first.wait_for_exit(1s) is not none

    second = start_with_carry_on("Fountain Square, 23:59, on the way to the sea.")
    expect press(second, " ") == fallen
    expect fallen.contains("Over it goes!") and fallen.contains("18 min ahead")
    screen = press(second, " ")
    expect screen.contains("W place") and screen.contains("nowhere safe to stand")
    expect press(second, "w").contains("6 min ahead  00:14")
    expect press(second, " w").contains("9 min behind  00:29")
  })
}

test "a walk is won across a Ctrl-C, and the diary keeps it across a kill" with scenarios {
  set_time_limit(300s)
  on_a_machine(() => {
    first = start_with_help()
    expect press(first, walk[..360]).contains("73 min ahead  00:42")
    first.type_text("\x03")
    expect first.wait_for_exit(1s) == 130

    second = start_with_carry_on("The Beach, 00:42, on the way home.")
    ending = press(second, " " + walk[360..])
    expect ending.contains("at 02:20") and ending.contains("That's your best night yet.")
    page = press(second, "d")
    expect page.contains("Won 1, lost 0") and page.contains("Best: 02:20, 0 falls")
    kill(second)

    third = start_with_help()
    again = press(third, walk)
    expect again.contains("at 02:20") and not again.contains("best night")
    expect press(third, "d") == page.replace("Won 1", "Won 2")
  })
}

test "a night that's lost or given up is counted once, though the game is killed" with scenarios {
  on_a_machine(() => {
    first = start_with_help()
    expect press(first, "q ".repeat(31)).contains("445 min behind  06:45")
    expect press(first, "q").contains("still hasn't seen")
    kill(first)

    second = start_with_help()
    page = press(second, "d")
    expect page.contains("Won 0, lost 1") and page.contains("No best night yet")
    _ = press(second, " >qq\x1b")
    expect press(second, "g").contains("23:00  opens")
    expect press(second, "d").contains("Won 0, lost 2")
    _ = press(second, " >\x1b")
    expect press(second, "gd").contains("Won 0, lost 2")
    kill(second)
    expect press(start_with_help(), "d").contains("Won 0, lost 2")
  })
}

test "a late walk carries on after it's stopped, and stays one loss however it ends"
    with scenarios {
  set_time_limit(300s)
  on_a_machine(() => {
    first = start_with_help()
    fallen = press(first, oversleep + "k")
    kill(first)

    second = start_with_carry_on("The Cafe Terrace, 07:00, on the way to the sea.")
    expect press(second, "k").contains("Carry on?") and press(second, " ") == fallen
    at_the_sea = press(second, " " + walk[..360])
    quit(second)

    third = start_with_carry_on("The Beach, 08:42, on the way home.")
    expect press(third, " ") == at_the_sea
    if each(true, false) {
      expect press(third, walk[360..]).contains("200 minutes after")
    } else {
      _ = press(third, "\x1b")
      expect press(third, "g").contains("on pace  23:00")
    }

    kill(third)

    page = press(start_with_help(), "d")
    expect page.contains("Won 0, lost 1") and page.contains("No best night yet")
  })
}

fn expect_refusal(reason: Str) {
  expect scenarios.run_command("")
    == scenarios.CommandResult { exit_code: 1, stderr: "chair: {usual_folder}: {reason}\n" }
}

test "a folder that's in use or damaged is named in one line, and left as it is" with scenarios {
  on_a_machine(() => {
    first = start_with_help()
    _ = press(first, ">qq")
    expect_refusal("another game is using it")
    quit(start_with_help("--save elsewhere"))
    quit(first)

    scenarios.write_file(usual_file, "junk")
    expect_refusal("what's saved there is damaged")
    expect scenarios.read_file(usual_file) == "junk"
  })
}

fn has_answered(run: HostProcess) -> Bool {
  run.exit_code() is not none or screen_of(run).contains("Press Space to play")
}

test "of several games that start at once, just one gets the folder" with scenarios {
  on_a_machine(() => {
    runs = simulate(only: [], () => {
      started = List.filled_by(3, _ => start_command("", has_terminal: true))

      // A simulation can hold a game up, so wait until each has either drawn or ended.
      expect becomes_true(1m, () => started.all(run => has_answered(run)))
      started
    })

    expect runs.count(run => run.exit_code() == 1) == 2
    expect runs.count(run => screen_of(run).contains("Press Space to play")) == 1
  })
}

test "play goes on if the folder can't be made" with scenarios {
  on_a_machine(() => {
    scenarios.write_file("plain", "")
    run = start_with_help(each("--save plain/chair", "--save plain"))
    expect press(run, ">qq").contains("not saved  23:01")
    expect press(run, "\x1b").contains("The walk isn't saved.")
  })
}

test "the header says not saved until a save succeeds" with scenarios {
  on_a_machine(() => {
    run = start_with_help()
    scenarios.set_disk_fault(:full)
    expect press(run, ">qq").contains("not saved  23:01")
    scenarios.set_disk_fault(:ok)
    box = press(run, "\x1b")
    expect box.contains("on pace  23:01") and box.contains("The walk is saved.")
    kill(run)
    _ = start_with_carry_on("The Cafe Terrace, 23:01")
  })
}

test "XDG_STATE_HOME comes before HOME, unless it's empty" with scenarios {
  (state, folder) = each(("/state", "/state/chair"), ("", usual_folder))
  scenarios.run(
    main.main,
    autostart: false,
    settings: ["HOME=/home/ann", "XDG_STATE_HOME={state}"],
    () => {
      quit(start_with_help())
      expect scenarios.read_file_bytes("{folder}/save") is not none
    },
  )
}

// Each of these is a night and a diary that the keys below lead to, in order.
const moments = [
  ("06:30  opens", "Won 0, lost 0"),
  ("06:45  opens", "Won 0, lost 0"),
  ("23:00  opens", "Won 0, lost 1"),
  ("23:15  opens", "Won 0, lost 1"),
  ("23:15  opens", "Won 0, lost 1"),
  ("23:00  opens", "Won 0, lost 2"),
]

test "whenever a game is killed or its disk fails, what it showed as saved is kept" with scenarios {
  set_time_limit(300s)
  on_a_machine(() => {
    run = start_with_help()
    _ = press(run, "q ".repeat(30))
    var shown = 0, typed = 0

    // A power cut may lose the latest keys, so keeper.tests tries that.
    simulate(only: [:crash, :error], () => {
      for (keys, answer) in [
        ("q ", "06:45  opens"),
        ("q", "07:00  opens"),
        ("nq ", "23:15  opens"),
        ("\x1b", "Stop for now?"),
        ("g", "23:00  opens"),
      ] {
        run.type_text(keys)
        typed += 1
        has_shown = becomes_true(1m, () => screen_of(run).contains(answer))
        if not has_shown { break }
        if not screen_of(run).contains("not saved") { shown = typed }
      }
    })

    run.signal(:kill)
    scenarios.wait(1s)
    page = press(start_command("", has_terminal: true), " d")
    expect moments[shown..=typed].any(
      ((clock, score)) => page.contains(clock) and page.contains(score)
    )
  })
}

fn saved_bytes() -> List<u8> {
  scenarios.read_file_bytes(usual_file) else panic("there's no save")
}

// Wins a night and quits. Returns what that saved.
fn make_backup() -> List<u8> {
  run = start_with_help()
  _ = press(run, walk + "n")
  quit(run)
  saved_bytes()
}

test "a backup of the same size that's put back during play outlasts a kill" with scenarios {
  set_time_limit(300s)
  on_a_machine(() => {
    backup = make_backup()
    run = start_with_help()
    for keys in ["q", "\x1b", "g"] { _ = press(run, keys) }
    expect saved_bytes().size == backup.size and saved_bytes() != backup

    scenarios.write_file(usual_file, backup)
    screen = press(run, ">")
    _ = press(run, "qq")
    kill(run)
    expect saved_bytes() == backup and screen.contains("not saved")
    expect press(start_with_help(), "d").contains("Won 1, lost 0")
  })
}

test "a backup of another size outlasts quitting" with scenarios {
  set_time_limit(300s)
  on_a_machine(() => {
    backup = make_backup()
    scenarios.remove_file(usual_file)
    run = start_with_help()
    _ = press(run, ">qq")
    scenarios.write_file(usual_file, backup)
    quit(run)
    expect saved_bytes() == backup
  })
}

test "a save that's put there while the game waits for the disk is left as it is" with scenarios {
  on_a_machine(() => {
    run = start_with_help()
    _ = press(run, ">qq")
    backup = saved_bytes()
    _ = press(run, "z\x1b")
    scenarios.set_disk_fault(:slow(5s))
    expect press(run, "g").contains("Stop for now?")
    scenarios.write_file(usual_file, backup)
    expect becomes_true(1m, () => screen_of(run).contains("not saved  23:00"))
    expect saved_bytes() == backup
  })
}

// Returns what a game printed after it put the terminal back.
fn last_words(run: HostProcess) -> Text {
  (_, after) = run.terminal_output().cut_text("\x1b[?1049l")
  (after else panic("the terminal wasn't put back")).trim()
}

fn expect_unsaved_box(run: HostProcess) {
  box = press(run, "\x1b")
  expect box.contains("The walk isn't saved.") and box.lines()[0].contains("not saved")
}

fn expect_to_quit_unsaved(run: HostProcess) {
  run.type_text("y")
  expect run.wait_for_exit(1s) == 0 and last_words(run) == "chair: the walk isn't saved"
}

test "a backup in the save's place shows at the next key, until it's moved away" with scenarios {
  set_time_limit(300s)
  on_a_machine(() => {
    backup = make_backup()
    scenarios.remove_file(usual_file)
    run = start_with_help()
    _ = press(run, ">qq")
    scenarios.write_file(usual_file, backup)
    expect_unsaved_box(run)
    if each(true, false) {
      expect_to_quit_unsaved(run)
      expect saved_bytes() == backup
    } else {
      _ = press(run, "n")
      main_host().run_function(() => io.rename(usual_file_path, "/home/ann/away"))
      expect press(run, "v").contains("on pace")
      kill(run)
      expect press(start_with_carry_on("23:01"), " d").contains("Won 0, lost 0")
    }
  })
}

test "an older folder in the folder's place shows at the next key, and on quitting" with scenarios {
  set_time_limit(300s)
  on_a_machine(() => {
    run = start_with_help()
    older = saved_bytes()
    scenarios.write_file("/home/ann/old/save", older)
    _ = press(run, walk + "n>qq")
    main_host().run_function(() => {
      io.remove_tree(usual_folder_path)
      io.rename("/home/ann/old", usual_folder_path)
    })

    expect_unsaved_box(run)
    expect_to_quit_unsaved(run)
    expect saved_bytes() == older
  })
}

test "a key that moves nothing saves afresh if the save or its folder has gone" with scenarios {
  set_time_limit(300s)
  gone = if each(true, false) { usual_folder_path } else { usual_file_path }
  on_a_machine(() => {
    first = start_with_help()
    _ = press(first, walk + "n>qq")
    main_host().run_function(() => io.remove_tree(gone))
    expect press(first, "\x1b").contains("The walk is saved.")
    kill(first)

    second = start_with_carry_on("23:01")
    expect press(second, " d").contains("Won 1, lost 0")
    _ = press(second, "d")
    quit(second)
    expect last_words(second) == ""
  })
}

type Screen = help | play | leg_up | fallen | diary | stop_for_now | carry_on | opening_time

fn start_at(screen: Screen) -> HostProcess {
  run = start_with_help()
  _ = press(run, match screen {
    :help => "?"
    :play | :carry_on => ">qq"
    :leg_up => ">q"
    :fallen => "q"
    :diary => "d"
    :stop_for_now => ">qq\x1b"
    :opening_time => oversleep
  })

  if screen is not :carry_on { return run }
  kill(run)
  start_with_carry_on("23:01")
}

test "on any screen, even a key that does nothing shows whether the walk is saved" with scenarios {
  on_a_machine(() => {
    run = start_at(each(Screen.all))
    before = screen_of(run)
    for key in ["x", "\t", "\x1b[15~"] {
      scenarios.write_file(usual_file, "junk")
      expect press(run, key).lines()[0].contains("not saved")
      scenarios.remove_file(usual_file)
      expect press(run, key) == before and not saved_bytes().is_empty()
    }
  })
}

test "a terminal that's too small to play in still says whether the walk is saved" with scenarios {
  on_a_machine(() => {
    run = start_with_help()
    run.resize(79, 24)
    expect not press(run, "x").contains("saved")
    scenarios.write_file(usual_file, "junk")
    expect press(run, "x").contains("The walk isn't saved.")
  })
}

// Each has a screen, and the key there that quits, or else the game gets SIGTERM.
const exits: List<(Screen, Text?, Int)> = [
  (:stop_for_now, "y", 0),
  (:carry_on, "\x1b", 0),
  (:opening_time, "\x1b", 0),
  (:play, "\x03", 130),
  (:play, none, 143),
]

type Mishap = removed | replaced | full | removed_and_full

test "however the game quits, it says that the walk isn't saved just when that's so"
    with scenarios {
  set_time_limit(300s)
  ((screen, key, status), mishap) = (each(exits), each(Mishap.all))
  on_a_machine(() => {
    run = start_at(screen)
    if mishap is :removed | :removed_and_full { scenarios.remove_file(usual_file) }
    if mishap is :replaced { scenarios.write_file(usual_file, "junk") }
    if mishap is :full | :removed_and_full { scenarios.set_disk_fault(:full) }
    if key is some(text) { run.type_text(text) } else { run.signal(:term) }
    expect run.wait_for_exit(1s) == status

    is_saved = mishap is :removed | :full
    expect is_saved
      == (scenarios.read_file_bytes(usual_file) is some(file) and file != "junk".bytes)
    expect last_words(run) == if is_saved { "" } else { "chair: the walk isn't saved" }
  })
}

test "Alt-G and Alt-Y do nothing, and Esc and then G give up" with scenarios {
  on_a_machine(() => {
    run = start_at(:play)
    before = screen_of(run)
    expect press(run, "\x1bg") == before and press(run, "\x1by") == before
    expect press(run, "d").contains("Won 0, lost 0")
    _ = press(run, "d")
    run.type_text("\x1b")
    scenarios.wait(500ms)
    expect press(run, "g").contains("23:00  opens") and press(run, "d").contains("Won 0, lost 1")
  })
}

test "Alt-Q leaves the help open" with scenarios {
  on_a_machine(() => {
    screen = press(start_at(:help), "\x1bq")
    expect screen.contains("Press Space to play") and screen.contains("23:00  opens")
  })
}

test "Alt-K leaves the box open at opening time, and K then keeps walking" with scenarios {
  on_a_machine(() => {
    run = start_at(:opening_time)
    expect press(run, "\x1bk").contains("K keeps walking.") and run.exit_code() is none
    expect press(run, "k").contains("late  07:00")
  })
}

test "Alt with any letter does nothing, on any screen" with scenarios {
  set_time_limit(300s)
  on_a_machine(() => {
    run = start_at(each(Screen.all))
    (screen, file) = (screen_of(run), saved_bytes())
    for letter in "abcdefghijklmnopqrstuvwxyzABCDEFGHIJKLMNOPQRSTUVWXYZ".chars {
      run.type_text("\x1b{letter}")
      expect press(run, "") == screen and saved_bytes() == file and run.exit_code() is none
    }
  })
}
