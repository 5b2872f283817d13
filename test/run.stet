// Plays whole nights in the built program, PROGRAM, on a terminal of its own.
import exec
import net
import settings
import tasks
import extra/tui

// A walk to the sea and back that src/planner.tests found. ^, v, < and > stand for the arrows.
const walk = """
  >a^^>>a^s>sww^a^^<aqvq>^e>a^a>wws^sqq>>a^a>wvwqvqss>a^a>>wvws^sqvq>a^a>>wwa^as^sqvq>>>aas^
  swwqvq>>>s^>saawwqq>>>q>qwws^^sa^a>>ww>ssavvaqvq>>wvw>ssaaq^>q>>wwqvq>s>saa>>wwqvq>aas^s>q
  >>>qq>qwwwwavv>v>>as^>>svv>ww>>eqvqsswwa^^>a>>qq>s^>>>swwa^a>>wwqq>ssaa>>q^>qww>a^as^s>qq>
  a>avww>rq>qss>w>>w>aaqqss>w>>w>>ra>aqqssww>>q>>>qav>as^s>w^>>w>rsvvs>qqa>vawvw>v>avv>>as^s
  s^<saa<^s^s<wv<wqqaa<<wwssqq<a^<a<<r>qq<s<ss>sa^awwaass<qqav<aww<ss<<rwwqqa^a<wws^s<qvqa^^
  a^e<<s^swvwa^^<a<qq<<a^awws^^<s<qq<ww<ssaa<qq<ww<a^^aq^<qss<<wvvw<ssa^avqq<<wv<wqq^<s^saa<
  <s^sa^<awvwqvq<^<ssaav<wv<<<wqvv<q<aa<s^^<<<s<w<<<wq^^q<sv<<saa<<wvv<wvqvv<q<s<<sa^a<<s^<s
  w<wqvq^<aav<qvqwvw^svs<<aav<wvv<ws^svqvq<<w<w^a^^a<s^sqvq<a^av<w<<w^<qvq^s^<<<s<aa<vwv<w<^
  sv<<saavqvqv<<w<w<
  """

fn with_arrows(keys: Str) -> Text {
  keys.replace("^", "\x1b[A").replace("v", "\x1b[B").replace(">", "\x1b[C").replace("<", "\x1b[D")
}

// Plays the program's output on `screen`, which is a terminal emulator, until that shows `text`.
fn wait_for(terminal: net.Conn, edit screen: tui.Pane, text: Str) {
  while not screen.frame(0).text().contains(text) {
    output = tasks.limit_waits(10s, () => terminal.next()) catch _ { none }
    _ = screen.push(output else panic("it didn't show {text}, but {screen.frame(0).text()}"))
  }
}

fn take_the_walk(terminal: net.Conn) {
  for line in walk.lines() { terminal.add(with_arrows(line).bytes) }
}

// Loses 18 falls and some steps' worth of time at the table, and then takes the walk.
fn walk_late(terminal: net.Conn, steps: Size) {
  terminal.add(with_arrows("{"q ".repeat(18)}>{"qqz".repeat(steps)}<").bytes)
  take_the_walk(terminal)
}

// Every game is saved in state/chair, under the script's own folder.
fn start_game() -> exec.Child {
  program = settings.program("PROGRAM") else panic("PROGRAM isn't set")
  options = exec.Start {
    input: :terminal,
    output: :terminal,
    error: :terminal,
    rows: 24,
    columns: 80,
    settings: [exec.EnvVar { name: "XDG_STATE_HOME", value: "state" }],
    input_permit: exec.any_input(),
  }

  :started(child) = exec.start(program, options) else panic("it didn't start")
  child
}

fn play_three_nights() {
  child = start_game()
  terminal = Exec.stream(child, :input) else panic("it has no terminal")
  var screen = tui.Pane.new(80, 24, 0)
  wait_for(terminal, edit screen, "Press Space to play")
  terminal.add(" ".bytes)
  take_the_walk(terminal)
  wait_for(terminal, edit screen, "Back under the table at 02:20")

  terminal.add("n".bytes)
  walk_late(terminal, 9)
  wait_for(terminal, edit screen, "Back under the table at 06:59, with 1 minute to spare.")

  terminal.add("n".bytes)
  walk_late(terminal, 10)
  wait_for(terminal, edit screen, "one chair short")
  wait_for(terminal, edit screen, "07:00  opens at 07:00")

  terminal.add("nq".bytes)
  wait_for(terminal, edit screen, "Over it goes!")
  terminal.add("\x1b".bytes)
  wait_for(terminal, edit screen, "The walk is saved.")
  terminal.add("y".bytes)

  // Read to the end, since it can't end while the terminal's buffer is full.
  while tasks.limit_waits(10s, () => terminal.next()) is not none {}
  if not exec.wait_for_end(child) is :exited(0) { panic("it didn't end cleanly") }
}

// Adds 10,000 keys to the night that was left, which is far more than a walk needs.
fn kill_a_long_night() {
  child = start_game()
  terminal = Exec.stream(child, :input) else panic("it has no terminal")
  var screen = tui.Pane.new(80, 24, 0)
  wait_for(terminal, edit screen, "The Cafe Terrace, 23:15, on the way to the sea.")

  second = start_game()
  its_terminal = Exec.stream(second, :input) else panic("it has no terminal")
  var its_screen = tui.Pane.new(80, 24, 0)
  wait_for(its_terminal, edit its_screen, "state/chair: another game is using it")
  if not exec.wait_for_end(second) is :exited(1) { panic("a second game didn't exit with 1") }

  _ = tasks.all(
    () => wait_for(terminal, edit screen, "23:30  opens"),
    () => terminal.add(with_arrows("  {">qz<".repeat(2500)}q").bytes),
  )
  if not exec.stop(child, :kill, 1s) is :killed(9) { panic("it wasn't killed") }
}

fn carry_on_after_the_kill() {
  child = start_game()
  terminal = Exec.stream(child, :input) else panic("it has no terminal")
  var screen = tui.Pane.new(80, 24, 0)
  wait_for(terminal, edit screen, "The Cafe Terrace, 23:30, on the way to the sea.")
  terminal.add(" ".bytes)
  wait_for(terminal, edit screen, "Over it goes!")
  terminal.add("d".bytes)
  wait_for(terminal, edit screen, "Won 2, lost 1")
  wait_for(terminal, edit screen, "Best: 02:20, 0 falls")
  if not exec.stop(child, :kill, 1s) is :killed(9) { panic("it wasn't killed") }
}

// Falls until 07:00 and keeps walking. It steps on the spot for longer than a night lasts, and
// takes all of that back.
fn kill_a_long_late_walk() {
  child = start_game()
  terminal = Exec.stream(child, :input) else panic("it has no terminal")
  var screen = tui.Pane.new(80, 24, 0)
  wait_for(terminal, edit screen, "Carry on?")
  terminal.add("  {"q ".repeat(30)}".bytes)
  wait_for(terminal, edit screen, "K keeps walking.")
  terminal.add(with_arrows("k >").bytes)

  // A burst of keys is only drawn at its end, so these go an hour's steps at a time.
  for hour in 1..=9 {
    terminal.add("qq".repeat(60).bytes)
    wait_for(terminal, edit screen, "late  {(7 + hour).zero_pad(2)}:00")
  }

  for minute in 1..=9 {
    terminal.add("{"z".repeat(60)}qqz".bytes)
    wait_for(terminal, edit screen, "late  16:{minute.zero_pad(2)}")
  }

  terminal.add(with_arrows("<r").bytes)
  wait_for(terminal, edit screen, "There's no railing within reach.")
  if not exec.stop(child, :kill, 1s) is :killed(9) { panic("it wasn't killed") }
}

fn get_home_late() {
  child = start_game()
  terminal = Exec.stream(child, :input) else panic("it has no terminal")
  var screen = tui.Pane.new(80, 24, 0)
  wait_for(terminal, edit screen, "The Cafe Terrace, 16:09, on the way to the sea.")
  terminal.add(" ".bytes)
  take_the_walk(terminal)
  wait_for(terminal, edit screen, "Back under the table at 19:29, 749 minutes after")
  terminal.add("d".bytes)
  wait_for(terminal, edit screen, "Won 2, lost 2")
  _ = take child
}

fn main() {
  play_three_nights()
  kill_a_long_night()
  carry_on_after_the_kill()
  kill_a_long_late_walk()
  get_home_late()
}
