// Draws the map: the ground, the patch that the supports hold up, the chair and the cat.
import colors { ColorSupport }
import extra/tui { Color, Frame, Style }
import ./grid { Point }
import ./keyboard { key_for }
import ./playthrough { Playthrough }
import ./pose { Leg, Pose }
import ./scenery { cell_at, cell_height, cell_width, glyph_at, spot_of }
import ./theme { Patch, bad, black, fur, good, raised, wood }
import ./town { Town }

const seat_outline = ["╭─────────╮", "│         │", "│         │", "│         │", "╰─────────╯"]

// `corner` is the spot at the top left of the frame. A spot is a character of the whole town's map.
data Scene { town: read Town, pose: Pose, has_fallen: Bool, corner: Point, palette: ColorSupport }

pub fn draw(edit frame: Frame, playthrough: Playthrough, palette: ColorSupport) {
  scene = Scene {
    town: playthrough.night.town,
    pose: playthrough.shown_pose(),
    has_fallen: playthrough.has_fallen(),
    corner: view_corner(playthrough, frame.columns, frame.rows),
    palette,
  }

  scene.draw_ground(edit frame)
  scene.draw_seat(edit frame)
  scene.draw_brace(edit frame)
  for leg in Leg.all { scene.draw_leg(edit frame, leg) }
  scene.draw_cat(edit frame)
  if not playthrough.has_fallen() {
    for cell in playthrough.night.chair.footholds(scene.town) {
      scene.put_mark(edit frame, spot_of(cell), "○", raised)
    }
  }

  // The lifted foot comes last, since it can be over another.
  for leg in Leg.all.sorted_by(each => scene.pose.lifted == some(each)) {
    scene.draw_foot(edit frame, leg, foot_color(playthrough, leg))
  }

  scene.draw_weight(edit frame)
}

// The view follows the feet, with more room ahead than behind, and stops at the town's edges.
fn view_corner(playthrough: Playthrough, columns: Size, rows: Size) -> Point {
  town = playthrough.night.town
  middle = spot_of(playthrough.anchor)
  x = middle.x / Leg.all.size + playthrough.heading().step.x * columns / 10 - columns / 2
  y = middle.y / Leg.all.size - rows / 2
  Point {
    x: max(min(x, town.width() * cell_width - 1 - columns), -1),
    y: max(min(y, town.depth() * cell_height - 1 - rows), -1),
  }
}

fn foot_color(playthrough: Playthrough, leg: Leg) -> Color {
  pose = playthrough.shown_pose()
  if pose.lifted is some(lifted) {
    return if lifted == leg { raised } else { wood }
  }

  if playthrough.has_fallen() { return wood }
  if playthrough.night.forecast(:lift(leg)) is :stands(_) { good } else { bad }
}

fn Scene.draw_ground(self, edit frame: Frame) {
  for y in 0..frame.rows {
    for x in 0..frame.columns {
      spot = @corner.plus(Point { x, y })
      glyph = glyph_at(@town, spot, @palette)
      paper = @patch_at(spot)?.paper else glyph.paper
      frame.put(x, y, "{glyph.char}", Style { color: glyph.ink, background: paper })
    }
  }
}

fn Scene.paper_at(self, spot: Point) -> Color {
  @patch_at(spot)?.paper else glyph_at(@town, spot, @palette).paper
}

fn Scene.patch_at(self, spot: Point) -> Patch? {
  if not @is_supported(spot) { return none }
  theme.patch_over(@town.ground(cell_at(spot)).holds_foot, @has_fallen, @palette)
}

// A row is half a cell, and so is every second column. A column in between needs both neighbors.
fn Scene.is_supported(self, spot: Point) -> Bool {
  from_seat = cell_at(spot).minus(@pose.seat)
  from_seat.x.abs() <= 3
    and from_seat.y.abs() <= 3
    and @pose.holds(Point { x: spot.x.floor_div(2), y: spot.y })
    and @pose.holds(Point { x: spot.x.ceil_div(2), y: spot.y })
}

// Writes over the ground, and keeps its color behind the text.
fn Scene.put(self, edit frame: Frame, start: Point, text: Str, color: Color) {
  for index, char in text.char_list() {
    spot = Point { x: start.x + index, y: start.y }
    style = Style { color, background: @paper_at(spot), bold: true }
    frame.put(spot.x - @corner.x, spot.y - @corner.y, "{char}", style)
  }
}

fn Scene.put_mark(self, edit frame: Frame, spot: Point, mark: Str, color: Color) {
  @put(edit frame, spot, mark, @patch_at(spot)?.mark_ink else color)
}

fn Scene.beside_seat(self, x: Int, y: Int) -> Point { spot_of(@pose.seat).plus(Point { x, y }) }

fn Scene.draw_seat(self, edit frame: Frame) {
  for row, line in seat_outline { @put(edit frame, @beside_seat(-5, row - 2), line, wood) }
}

fn Scene.draw_brace(self, edit frame: Frame) {
  for cell in @pose.braced_cells() {
    toward = cell.minus(@pose.seat)
    start = @beside_seat(toward.x.clamp(-1, 1) * 4, toward.y.clamp(-1, 1) * 2)
    @draw_line(edit frame, start, spot_of(cell), theme.brace)
  }
}

fn Scene.draw_leg(self, edit frame: Frame, leg: Leg) {
  foot = @pose.foot(leg).cell
  from_seat = foot.minus(@pose.seat)
  if from_seat.x.abs() <= 1 and from_seat.y.abs() <= 1 { return }  // The seat hides it.

  color = if @pose.lifted == some(leg) { raised } else { wood }
  @draw_line(edit frame, @beside_seat(leg.corner.x * 5, leg.corner.y * 2), spot_of(foot), color)
}

// Draws in half characters, which are about square. The character at `from` is left as it is.
fn Scene.draw_line(self, edit frame: Frame, from: Point, to: Point, color: Color) {
  span = to.minus(from)
  length = max(span.x.abs(), 2 * span.y.abs())
  var halves = Map<Point, Text>()
  for step in 1..=length {
    half_row = 2 * from.y + rounded(2 * span.y * step, length)
    spot = Point { x: from.x + rounded(span.x * step, length), y: half_row.floor_div(2) }
    half = if half_row.floor_mod(2) == 0 { "▀" } else { "▄" }
    halves[spot] = if halves.get(spot) is some(other) and other != half { "█" } else { half }
  }

  for spot, block in halves {
    if spot != from { @put(edit frame, spot, block, color) }
  }
}

fn rounded(numerator: Int, denominator: Int) -> Int {
  (2 * numerator + denominator).floor_div(2 * denominator)
}

fn Scene.draw_cat(self, edit frame: Frame) {
  body = spot_of(@pose.seat.plus(@pose.cat.offset()))
  style = Style { color: black, background: fur, bold: true }
  at = body.minus(@corner)
  frame.put(at.x - 2, at.y - 1, if @has_fallen { "^O.O^" } else { "^-.-^" }, style)
  frame.put(at.x - 2, at.y, "(___)", style)
  @put(edit frame, body.plus(Point { x: 3, y: -1 }), if @has_fallen { "!" } else { "z" }, fur)
}

fn Scene.draw_foot(self, edit frame: Frame, leg: Leg, color: Color) {
  at = spot_of(@pose.foot(leg).cell).minus(@corner)
  key = key_for(:leg(leg))
  label = if @pose.lifted == some(leg) { "<{key}>" } else { "[{key}]" }
  frame.put(at.x - 1, at.y, label, Style { color: black, background: color, bold: true })
}

fn Scene.draw_weight(self, edit frame: Frame) {
  weight = @pose.weight()
  @put_mark(edit frame, Point { x: weight.x * 2, y: weight.y }, "◆", theme.weight)
}
