// How the town looks from above. A cell is four characters wide and two high, which makes it about
// square, and lets a point in half cells fall on one character.
import colors { ColorSupport }
import extra/tui { Color }
import ./grid { Point }
import ./theme
import ./town { Ground, Town }

pub const cell_width = 4
pub const cell_height = 2

// Returns the character that stands for a cell: the second one of its lower row.
pub fn spot_of(cell: Point) -> Point { Point { x: cell.x * cell_width, y: cell.y * cell_height } }

pub fn cell_at(spot: Point) -> Point {
  Point { x: (spot.x + 1).floor_div(cell_width), y: (spot.y + 1).floor_div(cell_height) }
}

// A cell's two rows of characters. theme.stet has their colors.
data Look { upper: Str, lower: Str }

table look_of(ground: Ground) -> Look {
  :paving      => Look { upper: "    ", lower: " ·  " }
  :under_table => Look { upper: "░░  ", lower: "  ░░" }
  :curb        => Look { upper: "    ", lower: " ▪  " }
  :road        => Look { upper: "    ", lower: " ·  " }
  :cobble      => Look { upper: "╭─╮ ", lower: "╰─╯ " }
  :high_cobble => Look { upper: "┏━┓ ", lower: "┗━┛ " }
  :bar         => Look { upper: "    ", lower: "═╪══" }
  :stair       => Look { upper: "    ", lower: " ·  " }
  :sand        => Look { upper: "   .", lower: " ·  " }
  :surf        => Look { upper: "≈ ≈ ", lower: " ≈ ≈" }
  :gutter      => Look { upper: " ┊  ", lower: " ┊  " }
  :gap         => Look { upper: "    ", lower: "    " }
  :slot        => Look { upper: "│ │ ", lower: "│ │ " }
  :flowers     => Look { upper: "  * ", lower: "*   " }
  :water       => Look { upper: "~   ", lower: "  ~ " }
  :wall        => Look { upper: "─┴─┬", lower: "─┬─┴" }
  :railing     => Look { upper: "━┳━━", lower: " ┃  " }
  :edge        => Look { upper: "    ", lower: "    " }
}

pub data Glyph { char: Char, ink: Color, paper: Color }

pub fn glyph_at(town: Town, spot: Point, palette: ColorSupport) -> Glyph {
  cell = cell_at(spot)
  tile = town.tile(cell)
  (look, (ink, paper)) = (look_of(tile.ground), theme.ink_and_paper(tile, palette))
  row = if spot.y == spot_of(cell).y { look.lower } else { look.upper }
  column = spot.x + 1 - spot_of(cell).x
  if column == cell_width - 1 and has_ledge(town, cell) {
    return Glyph { char: '▐', ink: theme.ledge, paper }
  }

  Glyph { char: row.char_list()[column], ink, paper }
}

// Whether a curb's or a stair's edge runs along this cell's east side.
fn has_ledge(town: Town, cell: Point) -> Bool {
  (here, east) = (town.tile(cell), town.tile(cell.plus(Point { x: 1, y: 0 })))
  (here.ground.holds_foot or east.ground.holds_foot)
    and not here.ground.is_solid
    and not east.ground.is_solid
    and (here.height - east.height).abs() >= 2
}

test "a cell's own character is inside it" (x: i16, y: i16) {
  cell = Point { x, y }
  expect cell_at(spot_of(cell)) == cell
}

test "every look fills its cell" {
  look = look_of(each(Ground.all))
  expect look.upper.char_count() == cell_width and look.lower.char_count() == cell_width
}
