// Which folder the real main saves in, and what it does and says when it can't save there, or
// something else changes the save. keeper.tests tries the same without the screen.
import codec
import io
import server/scenarios { HostProcess, becomes_true, main_host, start_command }
import ./machine {
  Screen, kill, on_a_machine, press, quit, saved_bytes, screen_of, start_at, start_with_carry_on,
  start_with_help, usual_file, usual_file_path, usual_folder, usual_folder_path,
}
import ./main
import ./walks { walk }

test "XDG_STATE_HOME comes before HOME, unless it's empty" with scenarios {
  (state, folder) = each(("/state", "/state/chair"), ("", usual_folder))
  scenarios.run(
    main.main,
    autostart: false,
    settings: ["HOME=/home/ann", "XDG_STATE_HOME={state}"],
    () => {
      quit(start_with_help())
      expect scenarios.read_file_bytes("{folder}/save") is not none
    },
  )
}

// The save after the keys ">qq", and after then quitting. Players have files like these.
const saved_by_keys = "0000000d8438140f9104c2c7d8e0006000966a431307c84e51b30080a243ea00925d46a8"

const saved_on_quitting =
  "0000001f8438140f9104c2c7d8e00063c1d2a2c06f72c15dd6c0edeac15dd6c0edea007c5bd1dc"

test "a first step is saved as just these bytes, key by key and then whole" with scenarios {
  on_a_machine(() => {
    run = start_with_help()
    _ = press(run, ">qq")
    expect codec.hex(saved_bytes()) == saved_by_keys
    quit(run)
    expect codec.hex(saved_bytes()) == saved_on_quitting
  })
}

test "a game carries on from either of those files" with scenarios {
  file = codec.from_hex(each(saved_by_keys, saved_on_quitting)) else panic("it isn't hex")
  on_a_machine(() => {
    scenarios.write_file(usual_file, file)
    _ = start_with_carry_on("The Cafe Terrace, 23:01, on the way to the sea.")
  })
}

fn expect_refusal(reason: Str) {
  expect scenarios.run_command("")
    == scenarios.CommandResult { exit_code: 1, stderr: "chair: {usual_folder}: {reason}\n" }
}

test "a folder that's in use or damaged is named in one line, and left as it is" with scenarios {
  on_a_machine(() => {
    first = start_with_help()
    _ = press(first, ">qq")
    expect_refusal("another game is using it")
    quit(start_with_help("--save elsewhere"))
    quit(first)

    scenarios.write_file(usual_file, "junk")
    expect_refusal("what's saved there is damaged")
    expect scenarios.read_file(usual_file) == "junk"
  })
}

fn has_answered(run: HostProcess) -> Bool {
  run.exit_code() is not none or screen_of(run).contains("Press Space to play")
}

test "of several games that start at once, just one gets the folder" with scenarios {
  on_a_machine(() => {
    runs = simulate(only: [], () => {
      started = List.filled_by(3, _ => start_command("", has_terminal: true))

      // A simulation can hold a game up, so wait until each has either drawn or ended.
      expect becomes_true(1m, () => started.all(run => has_answered(run)))
      started
    })

    expect runs.count(run => run.exit_code() == 1) == 2
    expect runs.count(run => screen_of(run).contains("Press Space to play")) == 1
  })
}

test "play goes on if the folder can't be made" with scenarios {
  on_a_machine(() => {
    scenarios.write_file("plain", "")
    run = start_with_help(each("--save plain/chair", "--save plain"))
    expect press(run, ">qq").contains("not saved  23:01")
    expect press(run, "\x1b").contains("The walk isn't saved.")
  })
}

test "the header says not saved until a save succeeds" with scenarios {
  on_a_machine(() => {
    run = start_with_help()
    scenarios.set_disk_fault(:full)
    expect press(run, ">qq").contains("not saved  23:01")
    scenarios.set_disk_fault(:ok)
    box = press(run, "\x1b")
    expect box.contains("on pace  23:01") and box.contains("The walk is saved.")
    kill(run)
    _ = start_with_carry_on("The Cafe Terrace, 23:01")
  })
}

// Wins a night and quits. Returns what that saved.
fn make_backup() -> List<u8> {
  run = start_with_help()
  _ = press(run, walk + "n")
  quit(run)
  saved_bytes()
}

test "a backup of the same size that's put back during play outlasts a kill" with scenarios {
  set_time_limit(300s)
  on_a_machine(() => {
    backup = make_backup()
    run = start_with_help()
    for keys in ["q", "\x1b", "g"] { _ = press(run, keys) }
    expect saved_bytes().size == backup.size and saved_bytes() != backup

    scenarios.write_file(usual_file, backup)
    screen = press(run, ">")
    _ = press(run, "qq")
    kill(run)
    expect saved_bytes() == backup and screen.contains("not saved")
    expect press(start_with_help(), "d").contains("Won 1, lost 0")
  })
}

test "a backup of another size outlasts quitting" with scenarios {
  set_time_limit(300s)
  on_a_machine(() => {
    backup = make_backup()
    scenarios.remove_file(usual_file)
    run = start_with_help()
    _ = press(run, ">qq")
    scenarios.write_file(usual_file, backup)
    quit(run)
    expect saved_bytes() == backup
  })
}

test "a save that's put there while the game waits for the disk is left as it is" with scenarios {
  on_a_machine(() => {
    run = start_with_help()
    _ = press(run, ">qq")
    backup = saved_bytes()
    _ = press(run, "z\x1b")
    scenarios.set_disk_fault(:slow(5s))
    expect press(run, "g").contains("Stop for now?")
    scenarios.write_file(usual_file, backup)
    expect becomes_true(1m, () => screen_of(run).contains("not saved  23:00"))
    expect saved_bytes() == backup
  })
}

// Returns what a game printed after it put the terminal back.
fn last_words(run: HostProcess) -> Text {
  (_, after) = run.terminal_output().cut_text("\x1b[?1049l")
  (after else panic("the terminal wasn't put back")).trim()
}

fn expect_unsaved_box(run: HostProcess) {
  box = press(run, "\x1b")
  expect box.contains("The walk isn't saved.") and box.lines()[0].contains("not saved")
}

fn expect_to_quit_unsaved(run: HostProcess) {
  run.type_text("y")
  expect run.wait_for_exit(1s) == 0 and last_words(run) == "chair: the walk isn't saved"
}

test "a backup in the save's place shows at the next key, until it's moved away" with scenarios {
  set_time_limit(300s)
  on_a_machine(() => {
    backup = make_backup()
    scenarios.remove_file(usual_file)
    run = start_with_help()
    _ = press(run, ">qq")
    scenarios.write_file(usual_file, backup)
    expect_unsaved_box(run)
    if each(true, false) {
      expect_to_quit_unsaved(run)
      expect saved_bytes() == backup
    } else {
      _ = press(run, "n")
      main_host().run_function(() => io.rename(usual_file_path, "/home/ann/away"))
      expect press(run, "v").contains("on pace")
      kill(run)
      expect press(start_with_carry_on("23:01"), " d").contains("Won 0, lost 0")
    }
  })
}

test "an older folder in the folder's place shows at the next key, and on quitting" with scenarios {
  set_time_limit(300s)
  on_a_machine(() => {
    run = start_with_help()
    older = saved_bytes()
    scenarios.write_file("/home/ann/old/save", older)
    _ = press(run, walk + "n>qq")
    main_host().run_function(() => {
      io.remove_tree(usual_folder_path)
      io.rename("/home/ann/old", usual_folder_path)
    })

    expect_unsaved_box(run)
    expect_to_quit_unsaved(run)
    expect saved_bytes() == older
  })
}

test "a key that moves nothing saves afresh if the save or its folder has gone" with scenarios {
  set_time_limit(300s)
  gone = if each(true, false) { usual_folder_path } else { usual_file_path }
  on_a_machine(() => {
    first = start_with_help()
    _ = press(first, walk + "n>qq")
    main_host().run_function(() => io.remove_tree(gone))
    expect press(first, "\x1b").contains("The walk is saved.")
    kill(first)

    second = start_with_carry_on("23:01")
    expect press(second, " d").contains("Won 1, lost 0")
    _ = press(second, "d")
    quit(second)
    expect last_words(second) == ""
  })
}

test "on any screen, even a key that does nothing shows whether the walk is saved" with scenarios {
  on_a_machine(() => {
    run = start_at(each(Screen.all))
    before = screen_of(run)
    for key in ["x", "\t", "\x1b[15~"] {
      scenarios.write_file(usual_file, "junk")
      expect press(run, key).lines()[0].contains("not saved")
      scenarios.remove_file(usual_file)
      expect press(run, key) == before and not saved_bytes().is_empty()
    }
  })
}

test "a terminal that's too small to play in still says whether the walk is saved" with scenarios {
  on_a_machine(() => {
    run = start_with_help()
    run.resize(79, 24)
    expect not press(run, "x").contains("saved")
    scenarios.write_file(usual_file, "junk")
    expect press(run, "x").contains("The walk isn't saved.")
  })
}

// Each has a screen, and the key there that quits, or else the game gets SIGTERM.
const exits: List<(Screen, Text?, Int)> = [
  (:stop_for_now, "y", 0),
  (:carry_on, "\x1b", 0),
  (:opening_time, "\x1b", 0),
  (:play, "\x03", 130),
  (:play, none, 143),
]

type Mishap = removed | replaced | full | removed_and_full

test "however the game quits, it says that the walk isn't saved just when that's so"
    with scenarios {
  set_time_limit(300s)
  ((screen, key, status), mishap) = (each(exits), each(Mishap.all))
  on_a_machine(() => {
    run = start_at(screen)
    if mishap is :removed | :removed_and_full { scenarios.remove_file(usual_file) }
    if mishap is :replaced { scenarios.write_file(usual_file, "junk") }
    if mishap is :full | :removed_and_full { scenarios.set_disk_fault(:full) }
    if key is some(text) { run.type_text(text) } else { run.signal(:term) }
    expect run.wait_for_exit(1s) == status

    is_saved = mishap is :removed | :full
    expect is_saved
      == (scenarios.read_file_bytes(usual_file) is some(file) and file != "junk".bytes)
    expect last_words(run) == if is_saved { "" } else { "chair: the walk isn't saved" }
  })
}
