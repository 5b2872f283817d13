// The ground that the chair walks on: what each cell is made of, and how high it is.
import ./grid { Point }

// `mark` stands for this ground in a street's plan. `bump` is its height above the street's level.
pub table Ground | mark: Char | holds_foot: Bool | is_solid: Bool | bump: Int | title: Str {
  paving         | '.'        | true             | false          | 0         | "paving"
  under_table    | 'T'        | true             | false          | 0         | "paving"
  curb           | 'c'        | true             | false          | 0         | "the curb"
  road           | '_'        | true             | false          | 0         | "the road"
  cobble         | 'o'        | true             | false          | 0         | "a cobble"
  high_cobble    | 'O'        | true             | false          | 1         | "a high cobble"
  bar            | '+'        | true             | false          | 0         | "a bar"
  stair          | '='        | true             | false          | 0         | "a stair"
  sand           | 's'        | true             | false          | 0         | "sand"
  surf           | 'w'        | true             | false          | 0         | "the surf"
  gutter         | 'v'        | false            | false          | 0         | "the gutter"
  gap            | ','        | false            | false          | 0         | "a gap"
  slot           | ':'        | false            | false          | 0         | "a slot"
  flowers        | '*'        | false            | false          | 0         | "flowers"
  water          | '~'        | false            | false          | 0         | "deep water"
  wall           | '#'        | false            | true           | 0         | "a wall"
  railing        | '-'        | false            | true           | 0         | "a railing"
  edge           | 'X'        | false            | true           | 0         | "the edge of town"
}

// The claims about feet and the seat rely on these two columns, so a slip in a row has to fail
// here.
claim every ground: Ground {
  ground.holds_foot
    == (ground is not :gutter | :gap | :slot | :flowers | :water | :wall | :railing | :edge)
}

claim every ground: Ground { ground.is_solid == (ground is :wall | :railing | :edge) }

pub data Tile { ground: Ground, height: Int }

// The advice is shown on the way out and on the way home.
// `plan` has a mark for each cell. Its last row has each column's level, as a digit in base 36.
pub data Street { name: Text, advice: Text = "", advice_home: Text = "", plan: Text }

// `street` is a position in the town's `streets`.
data Column { street: Size, tiles: List<Tile> }

pub type Town { pub readonly streets: List<Street>, columns: List<Column> }

// Lays the streets end to end, from west to east. Plans are part of the program, so a mistake in
// one is a bug.
pub fn Town.new(take streets: List<Street>) -> Town {
  var columns = List<Column>()
  for index, street in streets {
    var rows = street.plan.lines().map(line => line.char_list())
    levels = rows.pop() else panic("a plan is empty")
    if rows.any(row => row.size != levels.size) { panic("a plan isn't a rectangle") }
    for x, digit in levels {
      level = digit.to_digit(36) else panic("a level isn't a digit")
      columns.push(Column { street: index, tiles: rows.map(row => tile_for(row[x], level)) })
    }
  }

  Town { streets, columns }
}

fn tile_for(mark: Char, level: Int) -> Tile {
  ground = Ground.all.first_where(each => each.mark == mark) else panic("a plan has a strange mark")
  Tile { ground, height: level + ground.bump }
}

pub fn Town.width(self) -> Size { @columns.size }

pub fn Town.depth(self) -> Size { @columns.map(column => column.tiles.size).max() else 0 }

// Whether one of the plans has this cell. The map doesn't scroll beyond them.
pub spec fn Town.has_cell(self, cell: Point) -> Bool {
  0 <= cell.x < @columns.size and 0 <= cell.y < @columns[cell.x].tiles.size
}

// Everything beyond the plans is the town's edge, which stops the chair but can't be leaned on.
pub fn Town.tile(self, cell: Point) -> Tile {
  if @columns.get(cell.x) is some(column) and column.tiles.get(cell.y) is some(tile) { return tile }
  Tile { ground: :edge, height: 0 }
}

pub fn Town.ground(self, cell: Point) -> Ground { @tile(cell).ground }

pub fn Town.street_at(self, x: Int) -> read Street {
  require 0 <= x < @width()

  @streets[@columns[x].street]
}

// `street` is a position in `streets`.
pub fn Town.is_in_street(self, x: Int, street: Size) -> Bool {
  @columns.get(x) is some(column) and column.street == street
}

// Returns the cells of one kind of ground, from west to east, and then from north to south.
pub fn Town.cells_of(self, ground: Ground) -> List<Point> {
  var cells = List<Point>()
  for x, column in @columns {
    for y, tile in column.tiles {
      if tile.ground == ground { cells.push(Point { x, y }) }
    }
  }

  cells
}

// Returns the cell under the middle of the table.
pub fn Town.home(self) -> Point {
  cells = @cells_of(:under_table)
  cells.get(cells.size / 2) else panic("the town has no table")
}
