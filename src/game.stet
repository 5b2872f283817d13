// One night after another, each entered in the diary as it ends.
import ./diary { Diary, is_better, is_entered }
import ./playthrough { Command, Playthrough }

pub type Game {
  pub readonly playthrough: Playthrough,
  pub readonly diary: Diary,
  // Whether the night has ended as the diary's best.
  pub readonly is_new_best: Bool = false,
}
  // **Carrying on.** The commands hold all of the playthrough, so replaying them restores it.
  claim @playthrough.is_played()
  claim if @diary.best is some(best) { best.night.town == @playthrough.night.town }
  // **The diary.** A late walk has been counted as a loss.
  claim if @playthrough.night.phase() is :opening_time or @playthrough.night.is_late_walk {
    @diary.lost > 0
  }

pub fn Game.new(take playthrough: Playthrough, take diary: Diary = Diary.new()) -> Game {
  // Nothing would say whether a night that's over has been counted.
  require not playthrough.night.is_over()
  require diary.lost > 0 or not playthrough.night.is_late_walk
  proved require playthrough.is_played()
  proved require if diary.best is some(best) { best.night.town == playthrough.night.town }

  Game { playthrough, diary }
}

pub fn Game.obey(edit self, command: Command) {
  // Nothing changes at an ending, unless the chair keeps walking from opening time.
  claim if (old @playthrough).night.is_over()
      and not (command is :keep_walking and (old @playthrough).night.phase() is :opening_time) {
    self == old self
  }

  // **The diary.** A night is counted by the command that first ends it, and by no other.
  claim if (old @playthrough).night.is_decided() {
    @playthrough.night.is_decided() and @diary == old @diary and @is_new_best == old @is_new_best
  } else if @playthrough.night.is_decided() {
    is_entered(old @diary, @playthrough, @diary)
      and @is_new_best == is_better(@playthrough.night, old @diary)
  } else {
    @diary == old @diary
  }

  was_counted = @playthrough.night.is_decided()
  @playthrough.obey(command)
  if @playthrough.night.is_over() and not was_counted { @is_new_best = @diary.enter(@playthrough) }
}

// Gives up the night, unless it's over, and starts a new night.
pub fn Game.start_another(edit self) {
  // Giving up is a loss if any time had passed. A night that's decided has been counted already.
  claim @diary.lost - old @diary.lost
    == if (old @playthrough).night.is_decided() or old @playthrough.night.minutes == 0 {
      0
    } else {
      1
    }

  claim @diary.won == old @diary.won and @diary.best == old @diary.best
  claim @playthrough == Playthrough.new(old @playthrough.night.town) and not @is_new_best

  if not @playthrough.night.is_decided() and @playthrough.night.minutes > 0 {
    _ = @diary.enter(@playthrough)
  }

  (@playthrough, @is_new_best) = (Playthrough.new(copy @playthrough.night.town), false)
}
