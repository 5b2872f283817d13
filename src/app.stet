// What the player can do, and what the interface remembers between keys.
import ./chair { Move, Refusal }
import ./gait
import ./grid { Direction, Point }
import ./night { Night }
import ./pose { Leg, Pose }
import ./town { Town }

pub type Command = leg(Leg) | arrow(Direction) | lean | hook | take_back | get_up

// What came of the last command, if it's worth saying.
pub type Notice = refused(Refusal) | fell(Pose) | reached_the_sea | took_back | nothing_to_take_back

pub type App {
  pub readonly night: Night,
  pub readonly notice: Notice? = none,
  // The sum of the feet's cells when all four were last down. The map is centered on their average,
  // so it stays still while the seat shifts or a foot is aimed.
  pub readonly anchor: Point,
}

pub fn App.new(take town: Town) -> App {
  night = Night.new(town)
  App { anchor: sum_of_feet(night.chair.pose), night }
}

fn sum_of_feet(pose: Pose) -> Point {
  Point { x: pose.feet.sum(foot => foot.cell.x), y: pose.feet.sum(foot => foot.cell.y) }
}

pub fn App.heading(self) -> Direction {
  if @night.has_seen_sea { :west } else { :east }
}

// The pose to draw, which after a fall is the one that the chair fell in.
pub fn App.shown_pose(self) -> Pose {
  if @notice is some(:fell(pose)) { pose } else { @night.chair.pose }
}

pub fn App.has_fallen(self) -> Bool { @notice is some(:fell(_)) }

// The move that a leg's key makes. The leg's card forecasts this same move.
pub fn App.move_for(self, leg: Leg) -> Move {
  if @night.chair.pose.lifted == some(leg) { :place } else { :lift(leg) }
}

pub fn App.obey(edit self, command: Command) {
  // A fallen chair ignores other commands, so that keys typed ahead can't tip it again.
  if @night.is_over() or (@has_fallen() and command != :get_up) { return }

  @notice = none
  match command {
    :leg(leg) => @press_leg(leg)
    :arrow(direction) => @play(@arrow_move(direction))
    :lean => @play(:lean)
    :hook => @play(:hook)
    :take_back => @notice = if @night.take_back() { :took_back } else { :nothing_to_take_back }
    :get_up => {}
  }

  if @night.chair.pose.lifted is none { @anchor = sum_of_feet(@night.chair.pose) }
}

fn App.press_leg(edit self, leg: Leg) {
  move = @move_for(leg)
  @play(move)
  has_lifted = move is :lift(_) and @notice is none
  if has_lifted and gait.first_aim(@night.chair, @night.town, @heading()) is some(cell) {
    @play(:swing(cell))
  }
}

fn App.arrow_move(self, direction: Direction) -> Move {
  pose = @night.chair.pose
  if pose.lifted is some(leg) {
    :swing(pose.foot(leg).cell.plus(direction.step))
  } else {
    :shift(direction)
  }
}

fn App.play(edit self, move: Move) {
  had_seen_sea = @night.has_seen_sea
  match @night.play(move) {
    :stands(_) => if @night.has_seen_sea and not had_seen_sea { @notice = :reached_the_sea }
    :tips(pose) => @notice = :fell(pose)
    :refused(reason) => @notice = :refused(reason)
  }
}
