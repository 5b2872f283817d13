// One night out: the clock, the way to the sea and back, and what a fall costs.
import ./chair { Chair, Move, Outcome }
import ./landmarks
import ./pose { Leg, Pose }
import ./rulebook { has_footing, has_free_leg, has_real_brace, is_in_the_open }
import ./town { Town }

// Minutes from midnight to closing time, and from then to opening time.
const closing_time = 23 * 60
pub const night_minutes = 8 * 60

pub const fall_minutes = 15

// The last three are endings, though the chair can keep walking from `opening_time`.
// That makes the night a late walk, which ends with `home_late`.
pub type Phase = outward | homeward | home | opening_time | home_late

// What taking back a step restores. The clock isn't part of it.
data Stance { chair: Chair, has_seen_sea: Bool, stamps: List<Size> }

pub type Night {
  pub readonly town: Town,
  pub readonly chair: Chair,
  pub readonly has_seen_sea: Bool = false,
  pub readonly minutes: Size = 0,
  pub readonly falls: Size = 0,
  // Whether the player has chosen to keep walking after opening time.
  pub readonly is_late_walk: Bool = false,
  // The minute at which each landmark was reached, so far.
  pub readonly stamps: List<Size> = [],
  // The stance before each lift.
  past: List<Stance> = [],
}
  // **Footing.**
  claim is_grounded(@chair.pose, @town)
  claim every stance in @past { is_grounded(stance.chair.pose, @town) }
  // **A fair night.** A lifted leg can always be put back, and going back always gives a stance
  // from which a leg can be lifted without a fall.
  claim @chair.pose.lifted is none or @past.size > 0
  claim every stance in @past { has_free_leg(stance.chair.pose, @town) }
  // The sea stays seen from one stance to the next, so going back can't be what first sees it.
  claim every stance in @past { @has_seen_sea or not stance.has_seen_sea }
  claim every i in 0..@past.size {
    every j in 0..i { @past[i].has_seen_sea or not @past[j].has_seen_sea }
  }
  claim if @is_late_walk { @minutes >= 480 }

spec fn is_grounded(pose: Pose, town: Town) -> Bool {
  has_footing(pose, town) and has_real_brace(pose, town) and is_in_the_open(pose, town)
}

pub fn Night.new(take town: Town) -> Night {
  claim result.minutes == 0 and not result.has_seen_sea and not result.has_past()
  claim result.stamps.is_empty() and result.town == old town and not result.is_late_walk

  chair = Chair.standing_at(town, town.home()) else panic("there's no room under the table")
  Night { town, chair }
}

pub fn Night.phase(self) -> Phase {
  spec is_home =
    @has_seen_sea and @town.ground(@chair.pose.seat) is :under_table and @chair.pose.lifted is none

  // **Opening time.**
  claim (result is :home) == (is_home and @minutes <= 480 and not @is_late_walk)
  claim (result is :home | :opening_time) or @minutes < 480 or @is_late_walk
  claim if result is :opening_time { @minutes >= 480 }

  // **A late walk.** Only getting home ends it.
  claim (result is :home_late) == (is_home and @is_late_walk)
  claim if @is_late_walk { result is not :opening_time }

  if @has_seen_sea and is_under_table(@chair.pose, @town) {
    if @is_late_walk { return :home_late }
    if @minutes <= night_minutes { return :home }
  }

  if @minutes >= night_minutes and not @is_late_walk { return :opening_time }
  if @has_seen_sea { :homeward } else { :outward }
}

// Whether the night is at one of its endings.
pub fn Night.is_over(self) -> Bool {
  claim result == ((@phase() is :home | :home_late) or (@minutes >= 480 and not @is_late_walk))

  @phase() is :home | :opening_time | :home_late
}

// Whether the night has been won or lost. A late walk was lost when the hour struck.
pub fn Night.is_decided(self) -> Bool {
  claim result == (@phase() is :home or @minutes >= 480)

  @is_over() or @is_late_walk
}

// Lets play go on after opening time.
pub fn Night.keep_walking(edit self) {
  require @phase() is :opening_time

  // **Keeping on.**
  claim keeps_walking(old self, self)

  @is_late_walk = true
}

// Whether `after` is `before` in every way, but with no deadline.
pub spec fn keeps_walking(before: Night, after: Night) -> Bool {
  after == Night { ..before, is_late_walk: true }
}

// Whether two nights differ only in that `late` is further on, and is a late walk.
pub spec fn is_late_twin(on_time: Night, late: Night) -> Bool {
  on_time.minutes < 480 and late == Night { ..on_time, minutes: late.minutes, is_late_walk: true }
}

pub fn is_under_table(pose: Pose, town: Town) -> Bool {
  pose.lifted is none and town.ground(pose.seat) is :under_table
}

pub fn is_paddling(pose: Pose, town: Town) -> Bool {
  Leg.all.any(leg => pose.lifted != some(leg) and town.ground(pose.foot(leg).cell) is :surf)
}

pub fn Night.forecast(self, move: Move) -> Outcome {
  // This carries the claims about moves over to the claims about commands.
  claim result == @chair.attempt(@town, move)

  @chair.attempt(@town, move)
}

// Makes a move. After a fall, the chair picks itself up as it was before that move.
pub fn Night.play(edit self, move: Move) -> Outcome {
  require not @is_over()

  // **No surprises.**
  claim result == (old self).forecast(move)
  claim @chair == if result is :stands(next) { next } else { old @chair }
  claim @falls == old @falls + if result is :tips(_) { 1 } else { 0 }

  // A step or a brace takes a minute, a fall takes a quarter of an hour, and the rest are free.
  claim @minutes - old @minutes == match result {
    :stands(_) => if move is :place | :lean | :hook { 1 } else { 0 }
    :tips(_) => 15
    :refused(_) => 0
  }

  claim keeps_past(old self, move, result, self)
  claim @minutes >= old @minutes and @town == old @town
  claim @is_late_walk == old @is_late_walk
  claim if result is :refused(_) { self == old self }
  claim @has_seen_sea
    == (old @has_seen_sea
      or (result is :stands(_) and any leg: Leg {
        @chair.pose.lifted != some(leg) and @town.ground(@chair.pose.foot(leg).cell) is :surf
      }))

  // **Landmarks.** A move stamps each one that it reaches in its turn, and changes no other stamp.
  claim if result is :stands(_) {
    adds_stamps(old @stamps, self) and not @is_at_landmark(@stamps.size)
  } else {
    @stamps == old @stamps
  }

  outcome = @forecast(move)
  match outcome {
    :stands(next) => {
      if move is :lift(_) {
        @past.push(Stance { chair: @chair, has_seen_sea: @has_seen_sea, stamps: @stamps })
      }

      @chair = next
      @minutes += minutes_for(move)
      if is_paddling(next.pose, @town) { @has_seen_sea = true }
      while @is_at_landmark(@stamps.size) { @stamps.push(@minutes) }
    }
    :tips(_) => {
      @falls += 1
      @minutes += fall_minutes
    }
    :refused(_) => {}
  }

  outcome
}

// Whether the chair has reached the landmark that comes after this many others.
fn Night.is_at_landmark(self, passed: Size) -> Bool {
  match landmarks.after(@town, passed) {
    some(:street(street)) => @town.is_in_street(@chair.pose.seat.x, street)
    some(:sea) => @has_seen_sea
    some(:home) => @phase() is :home | :home_late
    none => false
  }
}

// Whether `after` has these stamps, and then only its own minute for landmarks that it's at.
spec fn adds_stamps(stamps: [Size], after: Night) -> Bool {
  stamps.size <= after.stamps.size
    and after.stamps[..stamps.size] == stamps
    and every passed in stamps.size..after.stamps.size {
      after.stamps[passed] == after.minutes and after.is_at_landmark(passed)
    }
}

// Each lift remembers the stance before it, and no move forgets one.
pub spec fn keeps_past(before: Night, move: Move, outcome: Outcome, after: Night) -> Bool {
  if move is :lift(_) and outcome is :stands(_) {
    is_step_back(after, before)
  } else {
    after.past == before.past
  }
}

// Whether `to` is in the last stance that `from` remembers, and remembers all the earlier ones.
pub spec fn is_step_back(from: Night, to: Night) -> Bool {
  from.past
    == to.past + [Stance { chair: to.chair, has_seen_sea: to.has_seen_sea, stamps: to.stamps }]
}

pub spec fn Night.has_past(self) -> Bool { @past.size > 0 }

pub table minutes_for(move: Move) -> Size {
  :place or :lean or :hook           => 1
  :lift(_) or :swing(_) or :shift(_) => 0
}

// Returns to the stance before the last lift, or returns false if there was none. The time isn't
// given back.
pub fn Night.take_back(edit self) -> Bool {
  require not @is_over()

  claim result == (old self).has_past()
  claim if result { is_step_back(old self, self) } else { self == old self }
  claim if result { has_free_leg(@chair.pose, @town) }
  claim @minutes == old @minutes and @falls == old @falls and @town == old @town
  claim @is_late_walk == old @is_late_walk
  claim old @has_seen_sea or not @has_seen_sea

  stance = @past.pop() else return false
  (@chair, @has_seen_sea, @stamps) = (stance.chair, stance.has_seen_sea, stance.stamps)
  true
}

// Returns the time on the town's clock, as in "23:05".
pub fn time_after(minutes: Size) -> Text {
  time = closing_time + minutes
  "{(time / 60 % 24).zero_pad(2)}:{(time % 60).zero_pad(2)}"
}
