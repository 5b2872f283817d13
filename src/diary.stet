// What's remembered from one night to the next: how many were won and lost, and the best of them.
import ./night { Night }
import ./playthrough { Playthrough }

// The targets until a night has been won, in minutes since closing time.
const first_targets: List<Size> = [20, 45, 80, 130, 165, 175, 205, 265, 300, 365, 395, 420]

pub type Diary {
  pub readonly won: Size = 0,
  pub readonly lost: Size = 0,
  // It's frozen because the view copies its state for every key.
  pub readonly best: Frozen<Playthrough>? = none,
}
  // **The diary.** The best is a night that was won, and there's one as soon as any has been.
  claim if @best is some(best) { best.is_played() }
  claim if @best is some(best) { @won > 0 and best.night.phase() is :home } else { @won == 0 }

pub fn Diary.new() -> Diary { Diary {} }

// Returns a diary with these entries, or none if no run of nights could have left them.
pub fn Diary.of(won: Size, lost: Size, take best: Playthrough?) -> Diary? {
  proved require if best is some(playthrough) { playthrough.is_played() }

  some(playthrough) = take best else return if won == 0 { Diary { lost } } else { none }
  if won == 0 or playthrough.night.phase() is not :home { return none }
  Diary { won, lost, best: Frozen.of(playthrough) }
}

// Counts a night that has ended or been given up. Returns true if it's the new best.
pub fn Diary.enter(edit self, playthrough: Playthrough) -> Bool {
  proved require playthrough.is_played()

  claim is_entered(old self, playthrough, self)
  claim result == is_better(playthrough.night, old self)

  // The best never gets worse.
  claim if old @best is some(was) {
    @best is some(now)
      and now.night.minutes <= was.night.minutes
      and (now.night.minutes < was.night.minutes or now.night.falls <= was.night.falls)
  }

  if playthrough.night.phase() is not :home {
    @lost += 1
    return false
  }

  @won += 1
  if @best is some(best) and not beats(playthrough.night, best.night) { return false }
  @best = Frozen.of(copy playthrough)
  true
}

// Whether `after` is `before` with this night counted once, and kept if it's the best.
pub spec fn is_entered(before: Diary, playthrough: Playthrough, after: Diary) -> Bool {
  spec wins = if playthrough.night.phase() is :home { 1 } else { 0 }
  after.won == before.won + wins
    and after.lost == before.lost + 1 - wins
    and if is_better(playthrough.night, before) {
      after.best is some(best) and best.value == playthrough
    } else {
      after.best == before.best
    }
}

// The best is the earliest win, then the one with fewer falls, then the older.
pub spec fn is_better(night: Night, diary: Diary) -> Bool {
  night.phase() is :home
    and if diary.best is some(best) {
      night.minutes < best.night.minutes
        or (night.minutes == best.night.minutes and night.falls < best.night.falls)
    } else {
      true
    }
}

fn beats(win: Night, other: Night) -> Bool {
  (win.minutes, win.falls) < (other.minutes, other.falls)
}

// Returns the minute to aim for at each landmark.
pub fn Diary.targets(self) -> [Size] {
  if @best is some(best) { best.night.stamps } else { first_targets }
}

// Returns how many minutes behind its targets a night is, which is negative if it's ahead.
pub fn Diary.minutes_behind(self, night: Night) -> Int {
  require not night.is_over()

  (targets, passed) = (@targets(), night.stamps.size)
  at_last_stamp = if night.stamps.last() is some(stamp) { stamp - targets[passed - 1] } else { 0 }
  max(at_last_stamp, night.minutes - targets[passed])
}
