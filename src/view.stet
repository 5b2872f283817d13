// Lays out the screen, and passes each key to the game or to the box that's open.
import colors { ColorSupport }
import extra/term_ui as ui
import extra/tui { Style }
import ./cards
import ./dialogs
import ./game { Game }
import ./header
import ./keyboard { key_line }
import ./playthrough { Playthrough }
import ./scene
import ./scenery { cell_height }
import ./theme { Tone }
import ./words

const min_columns = 80
const min_rows = 24

type Dialog = help | carry_on | confirm_quit | diary

pub type State { pub readonly game: Game, dialog: Dialog? }

pub fn State.new(take game: Game) -> State {
  if game.playthrough.differs_from_new() { return State { game, dialog: :carry_on } }

  // Keys that came to nothing may still have left a message.
  game.start_another()
  State { game, dialog: :help }
}

fn State.resolve(edit self, choice: dialogs.Resolve?) {
  if choice is some(:give_up) { @game.start_another() }
  if choice is not none { @dialog = none }
}

// This runs again after every key, so the state only changes inside a handler.
pub fn show(edit state: State, is_saved: Bool, palette: ColorSupport) {
  ui.with_size((columns, rows) => {
    // No leg can be lifted unless its forecast is on the screen.
    if columns < min_columns or rows < min_rows {
      ui.text("The chair needs a terminal of {min_columns} by {min_rows}. Ctrl-C quits.")
      if not is_saved { ui.text("The walk isn't saved.", style: Tone.worried.style) }
      return
    }

    show_night(state.game, is_saved, palette, rows)
    match state.dialog {
      some(:help) => if dialogs.help() { state.dialog = none }
      some(:carry_on) => state.resolve(dialogs.carry_on(state.game.playthrough.night))
      some(:confirm_quit) => state.resolve(dialogs.confirm_quit(is_saved))
      some(:diary) => if dialogs.diary(state.game) { state.dialog = none }
      none if state.game.playthrough.night.is_over() => match dialogs.ending(state.game) {
        some(:another_night) => state.game.start_another()
        some(:diary) => state.dialog = :diary
        some(:keep_walking) => state.game.obey(:keep_walking)
        none => {}
      }
      none => match keyboard.pressed_action() {
        some(:obey(command)) => state.game.obey(command)
        some(:open_diary) => state.dialog = :diary
        some(:open_help) => state.dialog = :help
        some(:ask_to_quit) => state.dialog = :confirm_quit
        none => {}
      }
    }
  })
}

fn show_night(game: Game, is_saved: Bool, palette: ColorSupport, rows: Size) {
  playthrough = game.playthrough
  header.show(game, is_saved)

  // The two rows above the map and the three below it keep their size.
  map_rows = min(rows - 5, playthrough.night.town.depth() * cell_height)
  ui.row(height: :fixed(map_rows), gap: 1, () => {
    ui.canvas((edit frame) => scene.draw(edit frame, playthrough, palette))
    ui.column(width: :fixed(cards.width), () => side_panel(playthrough))
  })

  (text, tone) = words.message(playthrough)
  ui.column(height: :fixed(2), () => ui.text(text, style: tone.style))
  ui.label(key_line, style: Style { dim: true })
}

fn side_panel(playthrough: Playthrough) {
  ui.canvas(height: :fixed(cards.height), (edit frame) => cards.draw(edit frame, playthrough))
  ui.label(" o cat now   @ cat next", style: Style { dim: true })
  ui.label(" ◆ must stay on the green", style: Style { dim: true })
  ui.label("")
  ui.label(" {brace_status(playthrough)}", style: Style { color: theme.brace_status, bold: true })
}

// Says what the chair is braced on, or what it could be.
fn brace_status(playthrough: Playthrough) -> Str {
  (town, pose) = (playthrough.night.town, playthrough.night.chair.pose)
  match pose.brace {
    some(:lean(_)) => "Leaning on the wall"
    some(:hook(_)) => "Hooked on the railing"
    none if pose.nearest_railing(town) is not none => "R hooks the railing"
    none if pose.wall_beside(town) is not none => "E leans on the wall"
    none => ""
  }
}
