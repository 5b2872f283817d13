// The two lines above the map: the street, the pace and the clock, and then the route.
import extra/term_ui as ui
import extra/tui { Frame, Style }
import ./game { Game }
import ./night { Night, night_minutes, time_after }
import ./theme { Tone }

// The clock turns red when this many minutes are left.
const last_minutes = 60

pub fn show(game: Game, is_saved: Bool) {
  night = game.playthrough.night
  is_urgent = night.minutes >= night_minutes - last_minutes
  ui.row(gap: 2, () => {
    ui.label("A Chair Steps Out", style: Style { bold: true })
    ui.label(night.town.street_at(night.chair.pose.seat.x).name)
    ui.spacer()
    if status(game, is_saved) is some((text, tone)) { ui.label(text, style: tone.style) }
    ui.label(time_after(night.minutes), style: Style {
      bold: true,
      color: if is_urgent { theme.urgent_clock } else { :usual },
    })

    ui.label("opens at {time_after(night_minutes)}", style: Style { dim: true })
  })

  ui.canvas(height: :fixed(1), (edit frame) => draw_route(edit frame, night))
}

// Returns the words before the clock, if there are any.
fn status(game: Game, is_saved: Bool) -> (Text, Tone)? {
  night = game.playthrough.night
  if not is_saved { return ("not saved", :worried) }
  if night.is_over() { return none }
  if night.is_late_walk { return ("late", :worried) }
  pace(game.diary.minutes_behind(night))
}

fn pace(minutes_behind: Int) -> (Text, Tone) {
  if minutes_behind > 0 { return ("{minutes_behind} min behind", :worried) }
  (if minutes_behind < 0 { "{-minutes_behind} min ahead" } else { "on pace" }, :calm)
}

// Draws the way from the table to the sea as a line, with the chair on it.
fn draw_route(edit frame: Frame, night: Night) {
  town = night.town
  sea = town.cells_of(:surf).first() else panic("the town has no sea")
  (start, length) = ("table ".size, frame.columns - "table ".size - " sea".size)
  frame.put(0, 0, "table {"┄".repeat(max(length, 0))} sea", Style { dim: true })

  walked = (night.chair.pose.seat.x - town.home().x).clamp(0, sea.x - town.home().x)
  marker = if night.has_seen_sea { "‹h" } else { "h›" }
  frame.put(start + walked * (length - 2) / (sea.x - town.home().x), 0, marker, Style {
    color: theme.route_marker,
    bold: true,
  })
}
