// One night after another, each entered in the diary as it ends.
import ./app { App, Command }
import ./diary { Diary }

pub type Game {
  pub readonly app: App,
  pub readonly diary: Diary,
  // Whether tonight has ended as the diary's best.
  pub readonly is_new_best: Bool = false,
}

pub fn Game.new(take app: App, take diary: Diary = Diary.new()) -> Game {
  // Nothing would say whether a night that's over has been counted.
  require not app.night.is_over()

  Game { app, diary }
}

pub fn Game.obey(edit self, command: Command) {
  if @app.night.is_over() { return }

  @app.obey(command)
  if @app.night.is_over() { @is_new_best = @diary.enter(@app) }
}

// Gives up tonight, unless it's over, and starts a new night.
pub fn Game.start_another(edit self) {
  if not @app.night.is_over() and @app.night.minutes > 0 { _ = @diary.enter(@app) }
  (@app, @is_new_best) = (App.new(copy @app.night.town), false)
}
