// How the town looks from above. A cell is four characters wide and two high, which makes it about
// square, and lets a point in half cells fall on one character.
import colors { ColorSupport }
import extra/tui { Color }
import ./grid { Point }
import ./town { Ground, Tile, Town }

pub const cell_width = 4
pub const cell_height = 2

// Returns the character that stands for a cell: the second one of its lower row.
pub fn spot_of(cell: Point) -> Point { Point { x: cell.x * cell_width, y: cell.y * cell_height } }

pub fn cell_at(spot: Point) -> Point {
  Point { x: (spot.x + 1).floor_div(cell_width), y: (spot.y + 1).floor_div(cell_height) }
}

// `ink` and `paper` are among the terminal's 256 colors.
data Look { upper: Str, lower: Str, ink: u8, paper: u8 }

table look_of(ground: Ground) -> Look {
  :paving      => Look { upper: "    ", lower: " ·  ", ink: 245, paper: 238 }
  :under_table => Look { upper: "░░  ", lower: "  ░░", ink: 189, paper: 61 }
  :curb        => Look { upper: "    ", lower: " ▪  ", ink: 250, paper: 241 }
  :road        => Look { upper: "    ", lower: " ·  ", ink: 242, paper: 236 }
  :cobble      => Look { upper: "╭─╮ ", lower: "╰─╯ ", ink: 243, paper: 237 }
  :high_cobble => Look { upper: "┏━┓ ", lower: "┗━┛ ", ink: 249, paper: 239 }
  :bar         => Look { upper: "    ", lower: "═╪══", ink: 110, paper: 238 }
  :stair       => Look { upper: "    ", lower: " ·  ", ink: 249, paper: 240 }
  :sand        => Look { upper: "   .", lower: " ·  ", ink: 180, paper: 94 }
  :surf        => Look { upper: "≈ ≈ ", lower: " ≈ ≈", ink: 231, paper: 31 }
  :gutter      => Look { upper: " ┊  ", lower: " ┊  ", ink: 24, paper: 16 }
  :gap         => Look { upper: "    ", lower: "    ", ink: 16, paper: 16 }
  :slot        => Look { upper: "│ │ ", lower: "│ │ ", ink: 236, paper: 16 }
  :flowers     => Look { upper: "  * ", lower: "*   ", ink: 175, paper: 16 }
  :water       => Look { upper: "~   ", lower: "  ~ ", ink: 32, paper: 17 }
  :wall        => Look { upper: "─┴─┬", lower: "─┬─┴", ink: 95, paper: 234 }
  :railing     => Look { upper: "━┳━━", lower: " ┃  ", ink: 109, paper: 16 }
  :edge        => Look { upper: "    ", lower: "    ", ink: 16, paper: 16 }
}

pub data Glyph { char: Char, ink: Color, paper: Color }

pub fn glyph_at(town: Town, spot: Point, palette: ColorSupport) -> Glyph {
  cell = cell_at(spot)
  look = look_in(palette, town.tile(cell))
  row = if spot.y == spot_of(cell).y { look.lower } else { look.upper }
  column = spot.x + 1 - spot_of(cell).x
  paper = Color.numbered(look.paper)
  if column == cell_width - 1 and has_ledge(town, cell) {
    return Glyph { char: '▐', ink: :numbered(252), paper }
  }

  Glyph { char: row.char_list()[column], ink: :numbered(look.ink), paper }
}

// The grays are the colors from here to 255.
const darkest_gray = 232

fn look_in(palette: ColorSupport, tile: Tile) -> Look {
  var look = look_of(tile.ground)

  // Lower stairs are darker, to show which way is down.
  if tile.ground is :stair { look.paper = u8(darkest_gray + 1 + tile.height / 2) }

  // In 16 colors the darker grays would be black, and the middle ones would all be the same. So a
  // gray foothold is bright black, with white marks.
  if palette is :ansi16 and tile.ground.holds_foot {
    if look.paper >= darkest_gray { look.paper = 8 }
    if look.ink >= darkest_gray { look.ink = 7 }
  }

  look
}

// Whether a curb's or a stair's edge runs along this cell's east side.
fn has_ledge(town: Town, cell: Point) -> Bool {
  (here, east) = (town.tile(cell), town.tile(cell.plus(Point { x: 1, y: 0 })))
  (here.ground.holds_foot or east.ground.holds_foot)
    and not here.ground.is_solid
    and not east.ground.is_solid
    and (here.height - east.height).abs() >= 2
}

test "a cell's own character is inside it" (x: i16, y: i16) {
  cell = Point { x, y }
  expect cell_at(spot_of(cell)) == cell
}

test "every look fills its cell" {
  look = look_of(each(Ground.all))
  expect look.upper.char_count() == cell_width and look.lower.char_count() == cell_width
}

test "nothing black holds a foot, as the help says" {
  ground = each(Ground.all)
  expect not (ground.holds_foot and look_of(ground).paper == 16)
}
