// One night after another, each entered in the diary as it ends.
import ./app { App, Command }
import ./diary { Diary, is_better, is_entered }

pub type Game {
  pub readonly app: App,
  pub readonly diary: Diary,
  // Whether tonight has ended as the diary's best.
  pub readonly is_new_best: Bool = false,
}
  // **Carrying on.** Tonight's commands hold all of tonight, so replaying them restores it.
  claim @app.is_played()
  claim if @diary.best is some(best) { best.night.town == @app.night.town }
  // **The diary.** A late walk has been counted as a loss.
  claim if @app.night.phase() is :opening_time or @app.night.is_late_walk { @diary.lost > 0 }

pub fn Game.new(take app: App, take diary: Diary = Diary.new()) -> Game {
  // Nothing would say whether a night that's over has been counted.
  require not app.night.is_over()
  require diary.lost > 0 or not app.night.is_late_walk
  proved require app.is_played()
  proved require if diary.best is some(best) { best.night.town == app.night.town }

  Game { app, diary }
}

pub fn Game.obey(edit self, command: Command) {
  // Nothing changes at an ending, unless the chair keeps walking from opening time.
  claim if (old @app).night.is_over()
      and not (command is :keep_walking and (old @app).night.phase() is :opening_time) {
    self == old self
  }

  // **The diary.** A night is counted by the command that first ends it, and by no other.
  claim if (old @app).night.is_decided() {
    @app.night.is_decided() and @diary == old @diary and @is_new_best == old @is_new_best
  } else if @app.night.is_decided() {
    is_entered(old @diary, @app, @diary) and @is_new_best == is_better(@app.night, old @diary)
  } else {
    @diary == old @diary
  }

  was_counted = @app.night.is_decided()
  @app.obey(command)
  if @app.night.is_over() and not was_counted { @is_new_best = @diary.enter(@app) }
}

// Gives up tonight, unless it's over, and starts a new night.
pub fn Game.start_another(edit self) {
  // Giving up is a loss if any time had passed. A night that's decided has been counted already.
  claim @diary.lost - old @diary.lost
    == if (old @app).night.is_decided() or old @app.night.minutes == 0 { 0 } else { 1 }
  claim @diary.won == old @diary.won and @diary.best == old @diary.best
  claim @app == App.new(old @app.night.town) and not @is_new_best

  if not @app.night.is_decided() and @app.night.minutes > 0 { _ = @diary.enter(@app) }
  (@app, @is_new_best) = (App.new(copy @app.night.town), false)
}
