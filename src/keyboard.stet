// Which key does what in play, and what the screen calls it. A box's own keys are in dialogs.stet,
// beside the prompt that names them.
import extra/term_ui as ui
import extra/tui { Key }
import ./playthrough { Command }

pub type Action = obey(Command) | open_diary | open_help | ask_to_quit

type Stroke = letter(Char) | plain(Key) | ctrl(Key)

// If several keys do the same, the screen names the first. Some terminals send Ctrl-H for
// Backspace.
table Binding   | label: Str  | stroke: Stroke     | action: Action {
  q             | "Q"         | :letter('q')       | :obey(:leg(:north_west))
  w             | "W"         | :letter('w')       | :obey(:leg(:north_east))
  a             | "A"         | :letter('a')       | :obey(:leg(:south_west))
  s             | "S"         | :letter('s')       | :obey(:leg(:south_east))
  up            | "↑"         | :plain(:up)        | :obey(:arrow(:north))
  down          | "↓"         | :plain(:down)      | :obey(:arrow(:south))
  left          | "←"         | :plain(:left)      | :obey(:arrow(:west))
  right         | "→"         | :plain(:right)     | :obey(:arrow(:east))
  e             | "E"         | :letter('e')       | :obey(:lean)
  r             | "R"         | :letter('r')       | :obey(:hook)
  z             | "Z"         | :letter('z')       | :obey(:take_back)
  backspace     | "Backspace" | :plain(:backspace) | :obey(:take_back)
  ctrl_h        | "Ctrl-H"    | :ctrl(:char('h'))  | :obey(:take_back)
  space         | "Space"     | :plain(:char(' ')) | :obey(:get_up)
  d             | "D"         | :letter('d')       | :open_diary
  question_mark | "?"         | :plain(:char('?')) | :open_help
  escape        | "Esc"       | :plain(:escape)    | :ask_to_quit
}

pub const key_line = "QWAS legs  ←↑↓→ shift/aim  E lean  R hook  Z back  D diary  ? help  Esc quit"

pub const key_help = """
    Q W    lift a leg, and then place it. They're laid out as the legs are
    A S
    ←↑↓→   shift the seat, or aim the lifted foot
    E      lean on a wall beside the seat, or stop
    R      hook a nearby railing, or let go
    Z      take back a step. The clock doesn't go back
    D      open the diary, with tonight's times and the ones to beat
  """

// Returns what the key that has just been pressed does, if anything.
pub fn pressed_action() -> Action? {
  for binding in Binding.all {
    if binding.stroke.is_pressed() { return binding.action }
  }

  none
}

fn Stroke.is_pressed(self) -> Bool {
  match self {
    :letter(letter) => is_letter_pressed(letter)
    :plain(key) => ui.is_pressed(key)
    :ctrl(key) => ui.is_pressed(key, mods: :ctrl)
  }
}

// The screen names the keys in capitals, so either case works.
pub fn is_letter_pressed(letter: Char) -> Bool {
  ui.is_pressed(:char(letter)) or ui.is_pressed(:char(letter.upper_ascii()))
}

pub fn key_for(command: Command) -> Str {
  binding = Binding.all.first_where(each => each.action == :obey(command))
    else panic("a command has no key in play")
  binding.label
}
