// How the town looks from above. A cell is four characters wide and two high, which makes it about
// square, and lets a point in half cells fall on one character.
import extra/tui { Color }
import ./grid { Point }
import ./town { Ground, Town }

pub const cell_width = 4
pub const cell_height = 2

// Returns the character that stands for a cell: the second one of its lower row.
pub fn spot_of(cell: Point) -> Point { Point { x: cell.x * cell_width, y: cell.y * cell_height } }

pub fn cell_at(spot: Point) -> Point {
  Point { x: (spot.x + 1).floor_div(cell_width), y: (spot.y + 1).floor_div(cell_height) }
}

// `ink` and `paper` are among the terminal's 256 colors.
data Look { upper: Str, lower: Str, ink: u8, paper: u8 }

table look_of(ground: Ground) -> Look {
  :paving      => Look { upper: "    ", lower: " ·  ", ink: 245, paper: 238 }
  :under_table => Look { upper: "░░  ", lower: "  ░░", ink: 189, paper: 61 }
  :curb        => Look { upper: "    ", lower: " ▪  ", ink: 250, paper: 241 }
  :road        => Look { upper: "    ", lower: " ·  ", ink: 242, paper: 236 }
  :cobble      => Look { upper: "╭─╮ ", lower: "╰─╯ ", ink: 243, paper: 237 }
  :high_cobble => Look { upper: "┏━┓ ", lower: "┗━┛ ", ink: 249, paper: 239 }
  :bar         => Look { upper: "    ", lower: "═╪══", ink: 110, paper: 238 }
  :stair       => Look { upper: "    ", lower: " ·  ", ink: 249, paper: 240 }
  :sand        => Look { upper: "   .", lower: " ·  ", ink: 180, paper: 94 }
  :surf        => Look { upper: "≈ ≈ ", lower: " ≈ ≈", ink: 231, paper: 31 }
  :gutter      => Look { upper: " ┊  ", lower: " ┊  ", ink: 24, paper: 16 }
  :gap         => Look { upper: "    ", lower: "    ", ink: 16, paper: 16 }
  :slot        => Look { upper: "│ │ ", lower: "│ │ ", ink: 236, paper: 16 }
  :flowers     => Look { upper: "  * ", lower: "*   ", ink: 175, paper: 16 }
  :water       => Look { upper: "~   ", lower: "  ~ ", ink: 32, paper: 17 }
  :wall        => Look { upper: "─┴─┬", lower: "─┬─┴", ink: 95, paper: 234 }
  :railing     => Look { upper: "━┳━━", lower: " ┃  ", ink: 109, paper: 16 }
  :edge        => Look { upper: "    ", lower: "    ", ink: 16, paper: 16 }
}

pub data Glyph { char: Char, ink: Color, paper: Color }

pub fn glyph_at(town: Town, spot: Point) -> Glyph {
  cell = cell_at(spot)
  look = look_of(town.ground(cell))
  row = if spot.y == spot_of(cell).y { look.lower } else { look.upper }
  column = spot.x + 1 - spot_of(cell).x
  paper = if town.ground(cell) is :stair {
    stair_gray(town.tile(cell).height)
  } else {
    Color.numbered(look.paper)
  }

  if column == cell_width - 1 and has_ledge(town, cell) {
    return Glyph { char: '▐', ink: :numbered(252), paper }
  }

  Glyph { char: row.char_list()[column], ink: :numbered(look.ink), paper }
}

// Lower stairs are darker, to show which way is down. The grays are colors 232 to 255.
fn stair_gray(height: Int) -> Color { :numbered(u8(233 + height / 2)) }

// Whether a curb's or a stair's edge runs along this cell's east side.
fn has_ledge(town: Town, cell: Point) -> Bool {
  (here, east) = (town.tile(cell), town.tile(cell.plus(Point { x: 1, y: 0 })))
  (here.ground.holds_foot or east.ground.holds_foot)
    and not here.ground.is_solid
    and not east.ground.is_solid
    and (here.height - east.height).abs() >= 2
}

test "a cell's own character is inside it" (x: i16, y: i16) {
  cell = Point { x, y }
  expect cell_at(spot_of(cell)) == cell
}

test "every look fills its cell" {
  look = look_of(each(Ground.all))
  expect look.upper.char_count() == cell_width and look.lower.char_count() == cell_width
}

test "nothing black holds a foot, as the help says" {
  ground = each(Ground.all)
  expect not (ground.holds_foot and look_of(ground).paper == 16)
}
