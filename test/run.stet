// Plays whole nights in the built program, PROGRAM, on a terminal of its own.
import exec
import net
import settings
import tasks
import extra/tui
import /src/walks { walk, with_arrows }

// A game that's running. `screen` is a terminal emulator.
type Run { child: exec.Child, terminal: net.ConnId, screen: tui.Pane }

// Every game is saved in state/chair, under the script's own folder.
fn Run.start() -> Run {
  program = settings.program("PROGRAM") else panic("PROGRAM isn't set")
  options = exec.Start {
    input: :terminal,
    output: :terminal,
    error: :terminal,
    rows: 24,
    columns: 80,
    settings: [exec.EnvVar { name: "XDG_STATE_HOME", value: "state" }],
    input_permit: exec.any_input(),
  }

  :started(child) = exec.start(program, options) else panic("it didn't start")
  terminal = Exec.stream(child, :input) else panic("it has no terminal")
  Run { child, terminal, screen: tui.Pane.new(80, 24, 0) }
}

fn Run.press(self, keys: Str) { @terminal.add(with_arrows(keys).bytes) }

// Plays the game's output on the screen until that shows `text`.
fn Run.wait_for(edit self, text: Str) {
  while not @screen.frame(0).text().contains(text) {
    output = tasks.limit_waits(10s, () => @terminal.next()) catch _ { none }
    _ = @screen.push(output else panic("it didn't show {text}, but {@screen.frame(0).text()}"))
  }
}

fn Run.kill(take self) {
  if not exec.stop(take @child, :kill, 1s) is :killed(9) { panic("it wasn't killed") }
}

// Returns keys that lose 18 falls and some steps' worth of time at the table.
fn dawdle(steps: Size) -> Text { "{"q ".repeat(18)}>{"qqz".repeat(steps)}<" }

fn play_three_nights() {
  var run = Run.start()
  run.wait_for("Press Space to play")
  run.press(" " + walk)
  run.wait_for("Back under the table at 02:20")

  run.press("n" + dawdle(9) + walk)
  run.wait_for("Back under the table at 06:59, with 1 minute to spare.")

  run.press("n" + dawdle(10) + walk)
  run.wait_for("one chair short")
  run.wait_for("07:00  opens at 07:00")

  run.press("nq")
  run.wait_for("Over it goes!")
  run.press("\x1b")
  run.wait_for("The walk is saved.")
  run.press("y")

  // Read to the end, since it can't end while the terminal's buffer is full.
  while tasks.limit_waits(10s, () => run.terminal.next()) is not none {}
  if not exec.wait_for_end(take run.child) is :exited(0) { panic("it didn't end cleanly") }
}

// Adds 10,000 keys to the night that was left, which is far more than a walk needs.
fn kill_a_long_night() {
  var run = Run.start()
  run.wait_for("The Cafe Terrace, 23:15, on the way to the sea.")

  var second = Run.start()
  second.wait_for("state/chair: another game is using it")
  if not exec.wait_for_end(take second.child) is :exited(1) {
    panic("a second game didn't exit with 1")
  }

  // The output has to be read while these are typed, or the terminal's buffer would fill.
  terminal = copy run.terminal
  _ = tasks.all(
    () => run.wait_for("23:30  opens"),
    () => terminal.add(with_arrows("  {">qz<".repeat(2500)}q").bytes),
  )
  run.kill()
}

fn carry_on_after_the_kill() {
  var run = Run.start()
  run.wait_for("The Cafe Terrace, 23:30, on the way to the sea.")
  run.press(" ")
  run.wait_for("Over it goes!")
  run.press("d")
  run.wait_for("Won 2, lost 1")
  run.wait_for("Best: 02:20, 0 falls")
  run.kill()
}

// Falls until 07:00 and keeps walking. It steps on the spot for longer than a night lasts, and
// takes all of that back.
fn kill_a_long_late_walk() {
  var run = Run.start()
  run.wait_for("Carry on?")
  run.press("  {"q ".repeat(30)}")
  run.wait_for("K keeps walking.")
  run.press("k >")

  // A burst of keys is only drawn at its end, so these go an hour's steps at a time.
  for hour in 1..=9 {
    run.press("qq".repeat(60))
    run.wait_for("late  {(7 + hour).zero_pad(2)}:00")
  }

  for minute in 1..=9 {
    run.press("{"z".repeat(60)}qqz")
    run.wait_for("late  16:{minute.zero_pad(2)}")
  }

  run.press("<r")
  run.wait_for("There's no railing within reach.")
  run.kill()
}

fn get_home_late() {
  var run = Run.start()
  run.wait_for("The Cafe Terrace, 16:09, on the way to the sea.")
  run.press(" " + walk)
  run.wait_for("Back under the table at 19:29, 749 minutes after")
  run.press("d")
  run.wait_for("Won 2, lost 2")
}

fn main() {
  play_three_nights()
  kill_a_long_night()
  carry_on_after_the_kill()
  kill_a_long_late_walk()
  get_home_late()
}
