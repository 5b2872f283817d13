// Lays out the screen, and passes each key to the game or to the box that's open.
import colors { ColorSupport }
import extra/term_ui as ui
import extra/tui { Frame, Style }
import ./cards
import ./dialogs
import ./game { Game }
import ./keyboard { key_line }
import ./night { night_minutes, time_after }
import ./playthrough { Playthrough }
import ./scene
import ./scenery { cell_height }
import ./theme { Tone }
import ./words

const min_columns = 80
const min_rows = 24

// The clock turns red when this many minutes are left.
const last_minutes = 60

type Dialog = help | carry_on | confirm_quit | diary

pub type State { pub readonly game: Game, dialog: Dialog? }

pub fn State.new(take game: Game) -> State {
  if game.playthrough.differs_from_new() { return State { game, dialog: :carry_on } }

  // Keys that came to nothing may still have left a message.
  game.start_another()
  State { game, dialog: :help }
}

fn State.resolve(edit self, choice: dialogs.Resolve?) {
  if choice is some(:give_up) { @game.start_another() }
  if choice is not none { @dialog = none }
}

// This runs again after every key, so the state only changes inside a handler.
pub fn show(edit state: State, is_saved: Bool, palette: ColorSupport) {
  ui.with_size((columns, rows) => {
    // No leg can be lifted unless its forecast is on the screen.
    if columns < min_columns or rows < min_rows {
      ui.text("The chair needs a terminal of {min_columns} by {min_rows}. Ctrl-C quits.")
      if not is_saved { ui.text("The walk isn't saved.", style: Tone.worried.style) }
      return
    }

    show_night(state.game, is_saved, palette, rows)
    match state.dialog {
      some(:help) => if dialogs.help() { state.dialog = none }
      some(:carry_on) => state.resolve(dialogs.carry_on(state.game.playthrough.night))
      some(:confirm_quit) => state.resolve(dialogs.confirm_quit(is_saved))
      some(:diary) => if dialogs.diary(state.game) { state.dialog = none }
      none if state.game.playthrough.night.is_over() => match dialogs.ending(state.game) {
        some(:another_night) => state.game.start_another()
        some(:diary) => state.dialog = :diary
        some(:keep_walking) => state.game.obey(:keep_walking)
        none => {}
      }
      none => match keyboard.pressed_action() {
        some(:obey(command)) => state.game.obey(command)
        some(:open_diary) => state.dialog = :diary
        some(:open_help) => state.dialog = :help
        some(:ask_to_quit) => state.dialog = :confirm_quit
        none => {}
      }
    }
  })
}

fn show_night(game: Game, is_saved: Bool, palette: ColorSupport, rows: Size) {
  playthrough = game.playthrough
  header(game, is_saved)
  ui.canvas(height: :fixed(1), (edit frame) => draw_route(edit frame, playthrough))

  // The two rows above the map and the three below it keep their size.
  map_rows = min(rows - 5, playthrough.night.town.depth() * cell_height)
  ui.row(height: :fixed(map_rows), gap: 1, () => {
    ui.canvas((edit frame) => scene.draw(edit frame, playthrough, palette))
    ui.column(width: :fixed(cards.width), () => side_panel(playthrough))
  })

  (text, tone) = words.message(playthrough)
  ui.column(height: :fixed(2), () => ui.text(text, style: tone.style))
  ui.label(key_line, style: Style { dim: true })
}

fn header(game: Game, is_saved: Bool) {
  night = game.playthrough.night
  is_urgent = night.minutes >= night_minutes - last_minutes
  ui.row(gap: 2, () => {
    ui.label("A Chair Steps Out", style: Style { bold: true })
    ui.label(night.town.street_at(night.chair.pose.seat.x).name)
    ui.spacer()
    if not is_saved {
      ui.label("not saved", style: Tone.worried.style)
    } else if not night.is_over() {
      (pace, tone) = words.pace(night, game.diary)
      ui.label(pace, style: tone.style)
    }

    ui.label(time_after(night.minutes), style: Style {
      bold: true,
      color: if is_urgent { theme.urgent_clock } else { :usual },
    })

    ui.label("opens at {time_after(night_minutes)}", style: Style { dim: true })
  })
}

// Draws the way from the table to the sea as a line, with the chair on it.
fn draw_route(edit frame: Frame, playthrough: Playthrough) {
  town = playthrough.night.town
  sea = town.cells_of(:surf).first() else panic("the town has no sea")
  (start, length) = ("table ".size, frame.columns - "table ".size - " sea".size)
  frame.put(0, 0, "table {"┄".repeat(max(length, 0))} sea", Style { dim: true })

  walked = (playthrough.night.chair.pose.seat.x - town.home().x).clamp(0, sea.x - town.home().x)
  marker = if playthrough.night.has_seen_sea { "‹h" } else { "h›" }
  frame.put(start + walked * (length - 2) / (sea.x - town.home().x), 0, marker, Style {
    color: theme.route_marker,
    bold: true,
  })
}

fn side_panel(playthrough: Playthrough) {
  ui.canvas(height: :fixed(cards.height), (edit frame) => cards.draw(edit frame, playthrough))
  ui.label(" o cat now   @ cat next", style: Style { dim: true })
  ui.label(" ◆ must stay on the green", style: Style { dim: true })
  ui.label("")
  ui.label(" {words.brace_status(playthrough)}", style: Style {
    color: theme.brace_status,
    bold: true,
  })
}
