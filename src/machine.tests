// Helpers for tests that run the real main on a simulated machine, with a terminal and a disk.
import extra/tui
import server/scenarios { HostProcess, start_command }
import ./main
import ./walks { oversleep, with_arrows }

pub const usual_folder_path: Path = "/home/ann/.local/state/chair"
pub const usual_file_path: Path = "{usual_folder_path}/save"

// The same two as text, which is what the simulated machine's own calls take.
pub const usual_folder = "{usual_folder_path.display()}"
pub const usual_file = "{usual_file_path.display()}"

pub fn on_a_machine(scene: fn()) {
  scenarios.run(main.main, autostart: false, settings: ["HOME=/home/ann"], scene: scene)
}

pub fn screen_of(run: HostProcess) -> Text {
  var pane = tui.Pane.new(80, 24, 0)
  _ = pane.push(run.terminal_output().bytes)
  pane.frame(0).text()
}

// Types the keys, and returns the screen once the game has had time to answer them. Each key reads
// the save, which takes a few milliseconds on a simulated disk.
pub fn press(run: HostProcess, keys: Str) -> Text {
  run.type_text(with_arrows(keys))
  scenarios.wait(1s + 10ms * keys.size)
  screen_of(run)
}

pub fn start_with_help(arguments: Str = "") -> HostProcess {
  run = start_command(arguments, has_terminal: true)
  expect press(run, "").contains("Press Space to play")
  _ = press(run, " ")
  run
}

pub fn start_with_carry_on(line: Str) -> HostProcess {
  run = start_command("", has_terminal: true)
  screen = press(run, "")
  expect screen.contains("Carry on?") and screen.contains(line)
  run
}

pub type Screen = help | play | leg_up | fallen | diary | stop_for_now | carry_on | opening_time

pub fn start_at(screen: Screen) -> HostProcess {
  run = start_with_help()
  _ = press(run, match screen {
    :help => "?"
    :play | :carry_on => ">qq"
    :leg_up => ">q"
    :fallen => "q"
    :diary => "d"
    :stop_for_now => ">qq\x1b"
    :opening_time => oversleep
  })

  if screen is not :carry_on { return run }
  kill(run)
  start_with_carry_on("23:01")
}

pub fn kill(run: HostProcess) {
  run.signal(:kill)
  expect run.wait_for_exit(1s) is not none
}

pub fn quit(run: HostProcess) {
  _ = press(run, "\x1b")
  run.type_text("y")
  expect run.wait_for_exit(1s) == 0
}

pub fn saved_bytes() -> List<u8> {
  scenarios.read_file_bytes(usual_file) else panic("there's no save")
}
