// One night as the player plays it. A Night only knows moves, and a Playthrough adds the commands
// that made them, and what the screen remembers between keys.
import ./chair { Move, Outcome, Refusal }
import ./gait
import ./grid { Direction, Point }
import ./night {
  Night, fall_minutes, is_late_twin, is_step_back, keeps_past, keeps_walking, minutes_for,
}
import ./pose { Leg, Pose }
import ./rulebook { is_next_cell, leads_to }
import ./town { Town }

pub type Command = leg(Leg) | arrow(Direction) | lean | hook | take_back | get_up | keep_walking

// What came of the last command, if it's worth saying.
pub type Notice = refused(Refusal) | fell(Pose) | reached_the_sea | took_back | nothing_to_take_back

pub type Playthrough {
  pub readonly night: Night,
  pub readonly notice: Notice? = none,
  // The sum of the feet's cells when all four were last down. The map is centered on their average,
  // so it stays still while the seat shifts or a foot is aimed.
  pub readonly anchor: Point,
  // Every command that has been obeyed so far, which is how a night is saved.
  pub readonly commands: List<Command> = [],
}

pub fn Playthrough.new(take town: Town) -> Playthrough {
  night = Night.new(town)
  Playthrough { anchor: sum_of_feet(night.chair.pose), night }
}

// Returns the playthrough that these commands make, or none if it would have ignored one of them.
pub fn Playthrough.replay(town: Town, commands: [Command]) -> Playthrough? {
  claim result
    == if played(town, commands) is some(playthrough) and playthrough.commands == commands {
      some(playthrough)
    } else {
      none
    }

  claim if result is some(playthrough) {
    playthrough.night.town == town and playthrough.is_played()
  }

  var playthrough = Playthrough.new(copy town)
  for at, command in commands {
    invariant played(town, commands[..at]) == some(playthrough) and playthrough.night.town == town

    playthrough.obey(command)
  }

  if playthrough.commands == commands { playthrough } else { none }
}

// What a player gets by giving these commands from the start, or none after a panic.
pub spec fn played(town: Town, commands: [Command]) -> Playthrough? {
  last = commands.last() else return at_the_start(town)
  after_obeying(try played(town, commands[..commands.size - 1]), last)
}

// These two are optional so that `played` needn't prove that they can't panic.
fn at_the_start(town: Town) -> Playthrough? { Playthrough.new(copy town) }

fn after_obeying(take playthrough: Playthrough, command: Command) -> Playthrough? {
  playthrough.obey(command)
  playthrough
}

// Whether a playthrough is just what its own commands make.
pub spec fn Playthrough.is_played(self) -> Bool { played(@night.town, @commands) == some(self) }

fn sum_of_feet(pose: Pose) -> Point {
  Point { x: pose.feet.sum(foot => foot.cell.x), y: pose.feet.sum(foot => foot.cell.y) }
}

// Whether there's anything to carry on with.
pub fn Playthrough.differs_from_new(self) -> Bool { @night != Night.new(copy @night.town) }

pub fn Playthrough.heading(self) -> Direction {
  if @night.has_seen_sea { :west } else { :east }
}

// The pose to draw, which after a fall is the one that the chair fell in.
pub fn Playthrough.shown_pose(self) -> Pose {
  if @notice is some(:fell(pose)) { pose } else { @night.chair.pose }
}

pub fn Playthrough.has_fallen(self) -> Bool { @notice is some(:fell(_)) }

// The move that a leg's key makes. The leg's card forecasts this same move.
pub fn Playthrough.move_for(self, leg: Leg) -> Move {
  claim if @night.chair.pose.lifted == some(leg) { result == :place } else { result == :lift(leg) }

  if @night.chair.pose.lifted == some(leg) { :place } else { :lift(leg) }
}

fn Playthrough.ignores(self, command: Command) -> Bool {
  if command is :keep_walking { return @night.phase() is not :opening_time }

  // A fallen chair can only get up, so that keys typed ahead can't tip it again.
  @night.is_over() or (@has_fallen() and command != :get_up)
}

pub fn Playthrough.obey(edit self, command: Command) {
  spec is_ignored = if command is :keep_walking {
    (old @night).phase() is not :opening_time
  } else {
    (old @night).is_over() or (old @notice is some(:fell(_)) and command != :get_up)
  }

  // **No surprises.** A command makes its own move, which turns out as it was forecast.
  claim if is_ignored {
    self == old self
  } else {
    match command {
      :leg(leg) => {
        move = (old self).move_for(leg)
        comes_true(old self, move, (old @night).forecast(move), self)
      }
      :arrow(direction) => {
        move = (old self).arrow_move(direction)
        comes_true(old self, move, (old @night).forecast(move), self)
      }
      :lean => comes_true(old self, :lean, (old @night).forecast(:lean), self)
      :hook => comes_true(old self, :hook, (old @night).forecast(:hook), self)
      :take_back => goes_back(old self, self)
      :get_up => @night == old @night and @notice is none
      :keep_walking => keeps_walking(old @night, @night) and @notice == old @notice
    }
  }

  if @ignores(command) { return }

  @commands.push(command)

  // If a fall struck the hour, the chair is still fallen as it keeps walking.
  if command != :keep_walking { @notice = none }
  match command {
    :leg(leg) => @press_leg(leg)
    :arrow(direction) => @play(@arrow_move(direction))
    :lean => @play(:lean)
    :hook => @play(:hook)
    :take_back => @notice = if @night.take_back() { :took_back } else { :nothing_to_take_back }
    :get_up => {}
    :keep_walking => @night.keep_walking()
  }

  if @night.chair.pose.lifted is none { @anchor = sum_of_feet(@night.chair.pose) }
}

// Whether a move turned out as `forecast` said. After a lift, the foot may also have been aimed,
// but only at a place where putting it down leaves the chair standing.
spec fn comes_true(before: Playthrough, move: Move, forecast: Outcome, after: Playthrough) -> Bool {
  (was, now) = (before.night, after.night)
  now.town == was.town and keeps_past(was, move, forecast, now) and match forecast {
    :stands(next) => (now.chair == next
        or (move is :lift(leg)
          and leads_to(next.pose, now.town, :swing(now.chair.pose.foot(leg).cell), now.chair.pose)
          and now.chair.attempt(now.town, :place) is :stands(_)))
      and (after.notice is none | some(:reached_the_sea))
      and now.minutes == was.minutes + minutes_for(move)
      and now.falls == was.falls
    :tips(fallen) => now.chair == was.chair
      and after.notice == some(:fell(fallen))
      and now.minutes == was.minutes + fall_minutes
      and now.falls == was.falls + 1
    :refused(reason) => now == was and after.notice == some(:refused(reason))
  }
}

spec fn goes_back(before: Playthrough, after: Playthrough) -> Bool {
  if before.night.has_past() {
    is_step_back(before.night, after.night)
      and after.night.minutes == before.night.minutes
      and after.notice == some(:took_back)
  } else {
    after.night == before.night and after.notice == some(:nothing_to_take_back)
  }
}

// **A late walk.** A command has the same result, and takes the same time, as before 07:00.
pub proof fn late_walk_changes_no_move(on_time: Playthrough, late: Playthrough, command: Command) {
  require is_late_twin(on_time.night, late.night) and on_time.notice == late.notice

  claim if after_obeying(on_time, command) is some(a) and after_obeying(late, command) is some(b) {
    b.night.chair == a.night.chair
      and b.night.has_seen_sea == a.night.has_seen_sea
      and b.night.falls == a.night.falls
      and b.notice == a.notice
      and b.night.minutes - late.night.minutes == a.night.minutes - on_time.night.minutes
  }
}

fn Playthrough.press_leg(edit self, leg: Leg) {
  proved require not @night.is_over() and @notice is none

  // This is a step toward the claim of `obey`, whose proof would otherwise need a long search.
  spec pressed = (old self).move_for(leg)
  claim comes_true(old self, pressed, (old @night).forecast(pressed), self)

  move = @move_for(leg)
  @play(move)
  has_lifted = move is :lift(_) and @notice is none
  if has_lifted and gait.first_aim(@night.chair, @night.town, @heading()) is some(cell) {
    @play(:swing(cell))
  }
}

fn Playthrough.arrow_move(self, direction: Direction) -> Move {
  claim if @night.chair.pose.lifted is some(leg) {
    result is :swing(cell) and is_next_cell(@night.chair.pose.foot(leg).cell, direction, cell)
  } else {
    result == :shift(direction)
  }

  pose = @night.chair.pose
  if pose.lifted is some(leg) {
    :swing(pose.foot(leg).cell.plus(direction.step))
  } else {
    :shift(direction)
  }
}

fn Playthrough.play(edit self, move: Move) {
  // Otherwise the swing after a lift could panic, and the lift would be undone.
  proved require not @night.is_over()

  had_seen_sea = @night.has_seen_sea
  match @night.play(move) {
    :stands(_) => if @night.has_seen_sea and not had_seen_sea { @notice = :reached_the_sea }
    :tips(pose) => @notice = :fell(pose)
    :refused(reason) => @notice = :refused(reason)
  }
}
