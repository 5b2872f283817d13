// Where each part of the chair is. A Pose needn't be one that the chair could hold: see chair.stet.
// The rules that the claims here name are stated in rulebook.stet.
import ./balance { Heading }
import ./cat { Cat, Tilt }
import ./grid { Direction, Point }
import ./rulebook {
  has_wall_along, is_at_hand, is_balanced, is_nearest_railing, is_overhanging, is_railing_in_reach,
  is_support,
}
import ./town { Town }

// The seat is three cells square, and `corner` is where a leg joins it, from the seat's middle.
pub table Leg | corner: Point {
  north_west  | Point { x: -1, y: -1 }
  north_east  | Point { x: 1, y: -1 }
  south_west  | Point { x: -1, y: 1 }
  south_east  | Point { x: 1, y: 1 }
}

// A foot can be a knight's move from its corner of the seat.
const reach_squared = 5

// The most that two feet can differ in height. A curb or a stair is 2.
const max_climb = 4

// The chair's back can hook a railing three cells from the middle of the seat, and one along.
const hook_reach_squared = 10

// How far a corner of the seat sinks when its leg is lifted.
const sag = 1

// A lifted foot's `cell` is the one that it hovers over, and its `height` is the one that it left.
pub data Foot { cell: Point, height: Int }

// A lean is against whatever wall is beside the seat, but a hook stays on one cell of a railing.
pub type Brace = lean(Direction) | hook(Point)

pub data Pose {
  seat: Point,
  feet: [Foot; 4],
  lifted: Leg? = none,
  cat: Cat = Cat {},
  brace: Brace? = none,
}

pub fn Pose.foot(self, leg: Leg) -> Foot { @feet[Int(leg)] }

// A leg can't cross the middle of the seat either, so legs never tangle.
pub fn Pose.can_reach(self, leg: Leg, cell: Point) -> Bool {
  from_middle = cell.minus(@seat)
  from_middle.x * leg.corner.x >= 0
    and from_middle.y * leg.corner.y >= 0
    and from_middle.minus(leg.corner).length_squared() <= reach_squared
}

pub fn Pose.can_climb(self, leg: Leg, height: Int) -> Bool {
  Leg.all.all(other => other == leg or (@foot(other).height - height).abs() <= max_climb)
}

pub fn Pose.is_taken(self, leg: Leg, cell: Point) -> Bool {
  Leg.all.any(other => other != leg and @foot(other).cell == cell)
}

// Returns three cells in a row, parallel to one side of the seat and `distance` from its middle.
pub fn Pose.cells_along(self, side: Direction, distance: Int) -> [Point; 3] {
  middle = @seat.plus(side.step.times(distance))
  along = Point { x: side.step.y, y: side.step.x }
  [middle.minus(along), middle, middle.plus(along)]
}

pub fn Pose.can_brace(self, town: Town, brace: Brace) -> Bool {
  claim result == is_at_hand(self, town, brace)

  match brace {
    :lean(side) => @cells_along(side, 2).all(cell => town.ground(cell) is :wall)
    :hook(cell) =>
      town.ground(cell) is :railing and cell.minus(@seat).length_squared() <= hook_reach_squared
  }
}

pub fn Pose.wall_beside(self, town: Town) -> Brace? {
  claim if result is some(brace) { brace is :lean(side) and has_wall_along(self, town, side) }
  claim if result is none {
    every side: Direction { not has_wall_along(self, town, side) }
  }

  side = try Direction.all.first_where(each => @can_brace(town, :lean(each)))
  :lean(side)
}

pub fn Pose.nearest_railing(self, town: Town) -> Brace? {
  claim if result is some(brace) {
    brace is :hook(cell) and is_nearest_railing(self, town, cell)
  }

  claim if result is none {
    every cell: Point { not is_railing_in_reach(self, town, cell) }
  }

  within_reach = @seat.square_around(3).filter(cell => @can_brace(town, :hook(cell)))
  :hook(try within_reach.min_by(cell => cell.minus(@seat).length_squared()))
}

// Returns the cells where a wall or a railing holds the chair up.
pub fn Pose.braced_cells(self) -> List<Point> {
  match @brace {
    none => []
    some(:lean(side)) => copy @cells_along(side, 2)[..]
    some(:hook(cell)) => [cell]
  }
}

pub fn Pose.supports(self) -> List<Point> {
  claim every cell: Point { result.has(cell) == is_support(self, cell) }

  var cells = @braced_cells()
  for leg in Leg.all {
    if @lifted != some(leg) { cells.push(@foot(leg).cell) }
  }

  cells
}

pub fn Pose.tilt(self) -> Tilt {
  (north_west, north_east) = (@corner_height(:north_west), @corner_height(:north_east))
  (south_west, south_east) = (@corner_height(:south_west), @corner_height(:south_east))
  Tilt {
    east: north_east + south_east - north_west - south_west,
    south: south_west + south_east - north_west - north_east,
  }
}

fn Pose.corner_height(self, leg: Leg) -> Int {
  @foot(leg).height - if @lifted == some(leg) { sag } else { 0 }
}

// The cat weighs as much as the chair, so together they bear down halfway between the cat and the
// middle of the seat. This is that point, in half cells.
pub fn Pose.weight(self) -> Point { @seat.times(2).plus(@cat.offset()) }

// Whether the supports would hold a weight at this point, which is in half cells.
pub fn Pose.holds(self, weight: Point) -> Bool {
  balance.is_supported(weight, @supports().map(cell => cell.times(2)))
}

pub fn Pose.stands(self) -> Bool {
  claim result == is_balanced(self) by {
    // The proof needs this step, which gets from the list of supports to the rule.
    prove result == not any heading: Heading { is_overhanging(self, @supports(), heading) }
  }

  @holds(@weight())
}
