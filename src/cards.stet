// Draws a card for each leg, which forecasts what that leg's key will do.
import extra/tui { Frame, Style }
import ./cat { Cat }
import ./chair { Move, Refusal }
import ./gait
import ./grid { Point }
import ./keyboard { key_for }
import ./playthrough { Command, Playthrough }
import ./pose { Leg }
import ./theme { bad, fur, good }

const card_width = 13
const card_height = 7
pub const width = 2 * card_width
pub const height = 2 * card_height

// How many suggested keys there's room for along the bottom of a card.
const keys_that_fit = 4

const faint = Style { dim: true }

// The cards are laid out as the legs are, and as their keys are on the keyboard.
pub fn draw(edit frame: Frame, playthrough: Playthrough) {
  for leg in Leg.all {
    column = if leg.corner.x < 0 { 0 } else { card_width }
    row = if leg.corner.y < 0 { 0 } else { card_height }
    frame.put_frame(column, row, card(playthrough, leg))
  }
}

fn card(playthrough: Playthrough, leg: Leg) -> Frame {
  move = playthrough.move_for(leg)
  title = "{key_for(:leg(leg))} {if move is :place { "place" } else { "lift" }}"
  now = playthrough.night.chair.pose.cat
  if playthrough.has_fallen() or playthrough.night.is_over() { return blank_card(title, "", faint) }

  match playthrough.night.forecast(move) {
    :stands(next) => {
      var frame = blank_card(title, "holds", Style { color: good, bold: true })
      draw_slide(edit frame, now, next.pose.cat)
      frame
    }
    :tips(fallen) => {
      var frame = blank_card(title, "TIPS", Style { color: bad, bold: true })
      draw_slide(edit frame, now, fallen.cat)
      if move is :lift(_) {
        frame.put(2, card_height - 1, " {remedy(playthrough, leg)} ", Style { bold: true })
      }

      frame
    }
    :refused(reason) => blank_card(title, excuse(reason), faint)
  }
}

fn blank_card(title: Str, verdict: Str, style: Style) -> Frame {
  var frame = Frame.new((card_width, card_height))
  inside = card_width - 2
  frame.put(0, 0, "╭{"─".repeat(inside)}╮", style)
  for row in 1..card_height - 1 { frame.put(0, row, "│{" ".repeat(inside)}│", style) }
  frame.put(0, card_height - 1, "╰{"─".repeat(inside)}╯", style)
  frame.put(1, 0, " {title} ", style)
  frame.put(2, 1, verdict, style)
  frame
}

// Draws the seat's nine cells, with an o where the cat is now and an @ where it will be.
fn draw_slide(edit frame: Frame, from: Cat, to: Cat) {
  for cell in Point { x: 0, y: 0 }.square_around(1) {
    (mark, style) = if cell == to.offset() {
      ("@", Style { color: fur, bold: true })
    } else if cell == from.offset() {
      ("o", Style { color: fur })
    } else {
      ("·", faint)
    }

    frame.put(6 + 2 * cell.x, 3 + cell.y, mark, style)
  }

  frame.put(2, 5, "cat {slide_name(to.x - from.x, to.y - from.y)}", Style { color: fur })
}

table slide_name(east: Int, south: Int) -> Str {
  -1 | -1 => "↖"
  0  | -1 => "↑"
  1  | -1 => "↗"
  -1 | 0  => "←"
  1  | 0  => "→"
  -1 | 1  => "↙"
  0  | 1  => "↓"
  1  | 1  => "↘"
  _  | _  => "stays"
}

// Says which keys would take the weight off a leg.
fn remedy(playthrough: Playthrough, leg: Leg) -> Text {
  way = gait.way_to_lift(playthrough.night.chair, playthrough.night.town, leg) else return "pinned"
  keys = way.map(move => key_for(command_for(move)))
  if keys.size <= keys_that_fit { return "try {keys.join("")}" }
  "try {keys[..keys_that_fit - 1].join("")}…"
}

fn command_for(move: Move) -> Command {
  match move {
    :shift(direction) => :arrow(direction)
    :lean => :lean
    :hook => :hook
    :lift(_) | :swing(_) | :place => panic("a leg's move isn't a remedy")
  }
}

fn excuse(reason: Refusal) -> Str {
  match reason {
    :leg_is_up => "waits"
    :too_steep => "too steep"
    else => "no hold"
  }
}
