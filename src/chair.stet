// The chair, and the moves that it can make.
import ./grid { Direction, Point }
import ./pose { Foot, Leg, Pose }
import ./rulebook {
  has_footing, has_real_brace, is_allowed, is_balanced, is_in_the_open, is_untangled,
  is_within_reach, leads_to, swing_keeps_balance,
}
import ./town { Ground, Town }

pub type Chair { pub readonly pose: Pose }
  // **Balance.** A pose that tips never becomes the chair's.
  claim @pose.stands()
  // **Reach.**
  claim is_within_reach(@pose)
  claim is_untangled(@pose)

pub type Move =
  | lift(Leg)
  | swing(Point)  // Moves the lifted foot through the air.
  | place
  | shift(Direction)  // Moves the seat, and leaves the feet where they are.
  | lean              // Leans on a wall, or stops leaning.
  | hook              // Hooks the nearest railing, or lets go of it.

pub type Refusal =
  | leg_is_up
  | no_leg_is_up
  | out_of_reach(Leg)
  | too_steep
  | no_foothold(Ground)
  | foothold_is_taken
  | blocked(Ground)
  | no_wall
  | no_railing
  | would_tip

// `tips` has the pose in which the chair went over.
pub type Outcome = stands(Chair) | tips(Pose) | refused(Refusal)

// Stands a chair with its feet spread evenly around `seat`, if the ground allows that.
pub fn Chair.standing_at(town: Town, seat: Point) -> Chair? {
  claim if result is some(chair) { has_footing(chair.pose, town) and chair.pose.brace is none }
  claim if result is some(chair) { chair.pose.seat == seat and chair.pose.lifted is none }
  claim if result is some(chair) { is_in_the_open(chair.pose, town) }

  if seat.square_around(1).any(cell => town.ground(cell).is_solid) { return none }

  feet = [
    spread_foot(town, seat, :north_west),
    spread_foot(town, seat, :north_east),
    spread_foot(town, seat, :south_west),
    spread_foot(town, seat, :south_east),
  ]
  pose = Pose { seat, feet }
  if Leg.all.any(leg => footing_refusal(pose, town, leg, pose.foot(leg).cell) is not none) {
    return none
  }

  if pose.stands() { Chair { pose } } else { none }
}

fn spread_foot(town: Town, seat: Point, leg: Leg) -> Foot {
  cell = seat.plus(leg.corner.times(2))
  Foot { cell, height: town.tile(cell).height }
}

// Returns what a move would do. The screen's forecast and the move itself both come from here.
pub fn Chair.attempt(self, town: Town, move: Move) -> Outcome {
  claim if has_footing(@pose, town) and result is :stands(next) { has_footing(next.pose, town) }
  claim if has_real_brace(@pose, town) and result is :stands(next) {
    has_real_brace(next.pose, town)
  }

  claim if is_in_the_open(@pose, town) and result is :stands(next) {
    is_in_the_open(next.pose, town)
  }

  // A move that's allowed is only ever refused because the chair wouldn't stand after it.
  claim is_allowed(@pose, town, move) == (result is :stands(_) | :tips(_) | :refused(:would_tip))
  claim if result is :refused(:would_tip) {
    (move is :shift(_) | :lean | :hook) and any after: Pose {
      leads_to(@pose, town, move, after) and not is_balanced(after)
    }
  }

  // A move changes what it's meant to, and nothing else. That includes the cat's slide.
  claim if result is :stands(next) { leads_to(@pose, town, move, next.pose) }
  claim if result is :tips(fallen) { leads_to(@pose, town, move, fallen) }

  // Only a leg can tip the chair, and only if its weight is then outside its supports.
  claim if result is :tips(fallen) { (move is :lift(_) | :place) and not fallen.stands() }

  var pose = moved(@pose, town, move) catch reason { return :refused(reason) }
  jolts = move is :lift(_) | :place
  if jolts { pose.cat = pose.cat.slid(pose.tilt()) }
  proof swing_keeps_balance(@pose, town, move, pose)
  if pose.stands() { return :stands(Chair { pose }) }
  if jolts { :tips(pose) } else { :refused(:would_tip) }
}

fn moved(pose: Pose, town: Town, move: Move) -> Pose {
  claim succeeds == is_allowed(pose, town, move)

  match move {
    :lift(leg) => lifted(pose, leg)
    :swing(cell) => swung(pose, town, cell)
    :place => placed(pose, town)
    :shift(direction) => shifted(pose, town, direction)
    :lean => leaned(pose, town)
    :hook => hooked(pose, town)
  }
}

fn lifted(pose: Pose, leg: Leg) -> Pose {
  if pose.lifted is not none { fail Refusal.leg_is_up }
  Pose { ..pose, lifted: leg }
}

fn swung(take pose: Pose, town: Town, cell: Point) -> Pose {
  leg = pose.lifted else fail Refusal.no_leg_is_up
  if not pose.can_reach(leg, cell) { fail Refusal.out_of_reach(leg) }
  if town.ground(cell).is_solid { fail Refusal.blocked(town.ground(cell)) }
  pose.feet[Int(leg)].cell = cell
  pose
}

fn placed(take pose: Pose, town: Town) -> Pose {
  leg = pose.lifted else fail Refusal.no_leg_is_up
  cell = pose.foot(leg).cell
  if footing_refusal(pose, town, leg, cell) is some(reason) { fail reason }
  pose.feet[Int(leg)].height = town.tile(cell).height
  pose.lifted = none
  pose
}

fn footing_refusal(pose: Pose, town: Town, leg: Leg, cell: Point) -> Refusal? {
  tile = town.tile(cell)
  if not tile.ground.holds_foot { return :no_foothold(tile.ground) }
  if pose.is_taken(leg, cell) { return :foothold_is_taken }
  if not pose.can_climb(leg, tile.height) { return :too_steep }
  none
}

fn shifted(take pose: Pose, town: Town, direction: Direction) -> Pose {
  claim succeeds == is_allowed(old pose, town, :shift(direction))
  claim if succeeds and is_in_the_open(old pose, town) { is_in_the_open(result, town) }

  if pose.lifted is not none { fail Refusal.leg_is_up }
  pose.seat = pose.seat.plus(direction.step)
  for cell in pose.cells_along(direction, 1) {
    if town.ground(cell).is_solid { fail Refusal.blocked(town.ground(cell)) }
  }

  if Leg.all.first_where(leg => not pose.can_reach(leg, pose.foot(leg).cell)) is some(leg) {
    fail Refusal.out_of_reach(leg)
  }

  if pose.brace is some(brace) and not pose.can_brace(town, brace) { pose.brace = none }
  pose
}

fn leaned(pose: Pose, town: Town) -> Pose {
  if pose.lifted is not none { fail Refusal.leg_is_up }
  if pose.brace is some(:lean(_)) { return Pose { ..pose, brace: none } }
  wall = pose.wall_beside(town) else fail Refusal.no_wall
  Pose { ..pose, brace: wall }
}

fn hooked(pose: Pose, town: Town) -> Pose {
  if pose.lifted is not none { fail Refusal.leg_is_up }
  if pose.brace is some(:hook(_)) { return Pose { ..pose, brace: none } }
  railing = pose.nearest_railing(town) else fail Refusal.no_railing
  Pose { ..pose, brace: railing }
}

// Returns the chair with its lifted foot placed on `cell`, if it can stand that way.
pub fn Chair.stepped_to(self, town: Town, cell: Point) -> Chair? {
  claim (result is not none) == @is_safe_foothold(town, cell)

  :stands(over) = @attempt(town, :swing(cell)) else return none
  :stands(placed_there) = over.attempt(town, :place) else return none
  placed_there
}

pub fn Chair.footholds(self, town: Town) -> List<Point> {
  claim every cell: Point { result.has(cell) == @is_safe_foothold(town, cell) }

  @pose.seat.square_around(3).filter(cell => @stepped_to(town, cell) is not none)
}

// Whether the lifted foot can be aimed at this cell and placed there, with the chair left standing.
pub spec fn Chair.is_safe_foothold(self, town: Town, cell: Point) -> Bool {
  is_allowed(@pose, town, :swing(cell))
    and @attempt(town, :swing(cell)) is :stands(over)
    and over.attempt(town, :place) is :stands(_)
}
