// Where each part of the chair is. A Pose needn't be one that the chair could hold: see chair.stet.
import ./balance { Heading }
import ./cat { Cat, Tilt, slides_along }
import ./grid { Direction, Point }
import ./town { Town }

// The seat is three cells square, and `corner` is where a leg joins it, from the seat's middle.
pub table Leg | corner: Point {
  north_west  | Point { x: -1, y: -1 }
  north_east  | Point { x: 1, y: -1 }
  south_west  | Point { x: -1, y: 1 }
  south_east  | Point { x: 1, y: 1 }
}

// A foot can be a knight's move from its corner of the seat.
const reach_squared = 5

// The most that two feet can differ in height. A curb or a stair is 2.
const max_climb = 4

// The chair's back can hook a railing three cells from the middle of the seat, and one along.
const hook_reach_squared = 10

// How far a corner of the seat sinks when its leg is lifted.
const sag = 1

// A lifted foot's `cell` is the one that it hovers over, and its `height` is the one that it left.
pub data Foot { cell: Point, height: Int }

// A lean is against whatever wall is beside the seat, but a hook stays on one cell of a railing.
pub type Brace = lean(Direction) | hook(Point)

pub data Pose {
  seat: Point,
  feet: [Foot; 4],
  lifted: Leg? = none,
  cat: Cat = Cat {},
  brace: Brace? = none,
}

pub fn Pose.foot(self, leg: Leg) -> Foot { @feet[Int(leg)] }

// A leg can't cross the middle of the seat either, so legs never tangle.
pub fn Pose.can_reach(self, leg: Leg, cell: Point) -> Bool {
  from_middle = cell.minus(@seat)
  from_middle.x * leg.corner.x >= 0
    and from_middle.y * leg.corner.y >= 0
    and from_middle.minus(leg.corner).length_squared() <= reach_squared
}

pub fn Pose.can_climb(self, leg: Leg, height: Int) -> Bool {
  Leg.all.all(other => other == leg or (@foot(other).height - height).abs() <= max_climb)
}

pub fn Pose.is_taken(self, leg: Leg, cell: Point) -> Bool {
  Leg.all.any(other => other != leg and @foot(other).cell == cell)
}

// Returns three cells in a row, parallel to one side of the seat and `distance` from its middle.
pub fn Pose.cells_along(self, side: Direction, distance: Int) -> [Point; 3] {
  middle = @seat.plus(side.step.times(distance))
  along = Point { x: side.step.y, y: side.step.x }
  [middle.minus(along), middle, middle.plus(along)]
}

pub fn Pose.can_brace(self, town: Town, brace: Brace) -> Bool {
  claim result == is_at_hand(self, town, brace)

  match brace {
    :lean(side) => @cells_along(side, 2).all(cell => town.ground(cell) is :wall)
    :hook(cell) =>
      town.ground(cell) is :railing and cell.minus(@seat).length_squared() <= hook_reach_squared
  }
}

pub fn Pose.wall_beside(self, town: Town) -> Brace? {
  claim if result is some(brace) { brace is :lean(side) and has_wall_along(self, town, side) }
  claim if result is none {
    every side: Direction { not has_wall_along(self, town, side) }
  }

  side = try Direction.all.first_where(each => @can_brace(town, :lean(each)))
  :lean(side)
}

pub fn Pose.nearest_railing(self, town: Town) -> Brace? {
  claim if result is some(brace) {
    brace is :hook(cell) and is_nearest_railing(self, town, cell)
  }

  claim if result is none {
    every cell: Point { not is_railing_in_reach(self, town, cell) }
  }

  within_reach = @seat.square_around(3).filter(cell => @can_brace(town, :hook(cell)))
  :hook(try within_reach.min_by(cell => cell.minus(@seat).length_squared()))
}

// Returns the cells where a wall or a railing holds the chair up.
pub fn Pose.braced_cells(self) -> List<Point> {
  match @brace {
    none => []
    some(:lean(side)) => copy @cells_along(side, 2)[..]
    some(:hook(cell)) => [cell]
  }
}

pub fn Pose.supports(self) -> List<Point> {
  claim every cell: Point { result.has(cell) == is_support(self, cell) }

  var cells = @braced_cells()
  for leg in Leg.all {
    if @lifted != some(leg) { cells.push(@foot(leg).cell) }
  }

  cells
}

// The supports are the feet that are down, the wall along the seat's side, and the hook.
spec fn is_support(pose: Pose, cell: Point) -> Bool {
  (any leg: Leg {
    pose.lifted != some(leg) and pose.feet[Int(leg)].cell == cell
  })
    or match pose.brace {
      none => false
      some(:lean(side)) => is_beside(pose.seat, side, cell)
      some(:hook(hooked)) => cell == hooked
    }
}

pub fn Pose.tilt(self) -> Tilt {
  (north_west, north_east) = (@corner_height(:north_west), @corner_height(:north_east))
  (south_west, south_east) = (@corner_height(:south_west), @corner_height(:south_east))
  Tilt {
    east: north_east + south_east - north_west - south_west,
    south: south_west + south_east - north_west - north_east,
  }
}

fn Pose.corner_height(self, leg: Leg) -> Int {
  @foot(leg).height - if @lifted == some(leg) { sag } else { 0 }
}

// The cat weighs as much as the chair, so together they bear down halfway between the cat and the
// middle of the seat. This is that point, in half cells.
pub fn Pose.weight(self) -> Point { @seat.times(2).plus(@cat.offset()) }

// Whether the supports would hold a weight at this point, which is in half cells.
pub fn Pose.holds(self, weight: Point) -> Bool {
  balance.is_supported(weight, @supports().map(cell => cell.times(2)))
}

pub fn Pose.stands(self) -> Bool {
  claim result == not any heading: Heading { is_overhanging(self, @supports(), heading) }
  claim result == is_balanced(self)

  @holds(@weight())
}

// The rule of balance, in plain numbers. In this direction, the point halfway between the seat and
// the cat is further out than every support.
spec fn is_overhanging(pose: Pose, supports: [Point], heading: Heading) -> Bool {
  every cell in supports { lead(pose, cell, heading) > 0 }
}

// The same rule with no code in it, so that a claim can ask it of a pose that's never built.
pub spec fn is_balanced(pose: Pose) -> Bool {
  not any heading: Heading {
    every cell: Point {
      if is_support(pose, cell) { lead(pose, cell, heading) > 0 }
    }
  }
}

spec fn lead(pose: Pose, cell: Point, heading: Heading) -> Int {
  spec cat_x = pose.seat.x + pose.cat.x
  spec cat_y = pose.seat.y + pose.cat.y
  heading.x * (pose.seat.x + cat_x - 2 * cell.x) + heading.y * (pose.seat.y + cat_y - 2 * cell.y)
}

// The rule of the cat, in plain numbers: `after` has it one cell nearer to each lower side.
pub spec fn cat_slid(before: Pose, after: Pose) -> Bool {
  slides_along(
    before.cat.x,
    side(after, :north_east, :south_east) - side(after, :north_west, :south_west),
    after.cat.x,
  )
    and slides_along(
      before.cat.y,
      side(after, :south_west, :south_east) - side(after, :north_west, :north_east),
      after.cat.y,
    )
}

spec fn side(pose: Pose, a: Leg, b: Leg) -> Int {
  pose.feet[Int(a)].height
    + pose.feet[Int(b)].height
    - if pose.lifted == some(a) or pose.lifted == some(b) { 1 } else { 0 }
}

// The rule of reach, in plain numbers.
pub spec fn is_within_reach(pose: Pose) -> Bool {
  every leg: Leg {
    spec x = pose.feet[Int(leg)].cell.x - pose.seat.x - leg.corner.x
    spec y = pose.feet[Int(leg)].cell.y - pose.seat.y - leg.corner.y
    x * x + y * y <= 5
      and every other in pose.feet { other.height - pose.feet[Int(leg)].height <= 4 }
  }
}

// No foot is past the middle of the seat, as seen from its own corner.
pub spec fn is_untangled(pose: Pose) -> Bool {
  every leg: Leg { is_on_own_side(pose, leg, pose.feet[Int(leg)].cell) }
}

spec fn is_on_own_side(pose: Pose, leg: Leg, cell: Point) -> Bool {
  match leg {
    :north_west => cell.x <= pose.seat.x and cell.y <= pose.seat.y
    :north_east => cell.x >= pose.seat.x and cell.y <= pose.seat.y
    :south_west => cell.x <= pose.seat.x and cell.y >= pose.seat.y
    :south_east => cell.x >= pose.seat.x and cell.y >= pose.seat.y
  }
}

// None of the seat's nine cells is in a wall or a railing, or out of town, and nor is any foot, up
// or down.
pub spec fn is_in_the_open(pose: Pose, town: Town) -> Bool {
  (every cell: Point {
    if -1 <= cell.x - pose.seat.x <= 1 and -1 <= cell.y - pose.seat.y <= 1 { is_open(town, cell) }
  }) and every foot in pose.feet { is_open(town, foot.cell) }
}

pub spec fn is_open(town: Town, cell: Point) -> Bool {
  town.ground(cell) is not :wall | :railing | :edge
}

// Every foot that's down has a foothold to itself, and is at that foothold's height.
pub spec fn has_footing(pose: Pose, town: Town) -> Bool {
  every leg: Leg {
    if pose.lifted != some(leg) {
      town.ground(pose.foot(leg).cell).holds_foot
        and town.tile(pose.foot(leg).cell).height == pose.foot(leg).height
        and every other: Leg {
          other == leg or pose.lifted == some(other) or pose.foot(other).cell != pose.foot(leg).cell
        }
    }
  }
}

// What the chair leans on is a wall, and what it hooks is a railing within reach.
pub spec fn has_real_brace(pose: Pose, town: Town) -> Bool {
  if pose.brace is some(brace) { is_at_hand(pose, town, brace) } else { true }
}

// So nothing holds the chair up from beyond the map, where a player couldn't see it.
claim every pose: Pose, town: Town, cell: Point {
  if has_footing(pose, town) and has_real_brace(pose, town) and is_support(pose, cell) {
    town.has_cell(cell)
  }
}

pub spec fn is_at_hand(pose: Pose, town: Town, brace: Brace) -> Bool {
  match brace {
    :lean(side) => has_wall_along(pose, town, side)
    :hook(cell) => is_railing_in_reach(pose, town, cell)
  }
}

pub spec fn has_wall_along(pose: Pose, town: Town, side: Direction) -> Bool {
  every cell: Point {
    if is_beside(pose.seat, side, cell) { town.ground(cell) is :wall }
  }
}

// Whether a cell is one of the three that touch this side of the seat.
pub spec fn is_beside(seat: Point, side: Direction, cell: Point) -> Bool {
  spec x = cell.x - seat.x
  spec y = cell.y - seat.y
  match side {
    :north => y == -2 and -1 <= x <= 1
    :south => y == 2 and -1 <= x <= 1
    :west => x == -2 and -1 <= y <= 1
    :east => x == 2 and -1 <= y <= 1
  }
}

pub spec fn is_railing_in_reach(pose: Pose, town: Town, cell: Point) -> Bool {
  town.ground(cell) is :railing and distance_squared(pose.seat, cell) <= 10
}

pub spec fn is_nearest_railing(pose: Pose, town: Town, cell: Point) -> Bool {
  is_railing_in_reach(pose, town, cell) and every other: Point {
    if is_railing_in_reach(pose, town, other) {
      distance_squared(pose.seat, cell) <= distance_squared(pose.seat, other)
    }
  }
}

spec fn distance_squared(from: Point, to: Point) -> Int {
  (to.x - from.x) * (to.x - from.x) + (to.y - from.y) * (to.y - from.y)
}
