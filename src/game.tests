import ./fixtures { game_after, play }
import ./night { time_after }
import ./walks { oversleep, walk }

fn Game.play_another(edit self, keys: Str) {
  @start_another()
  play(edit self, keys)
}

fn Game.score(self) -> (Int, Int) { (@diary.won, @diary.lost) }

fn Game.best(self) -> (Text, Int) {
  best = @diary.best else panic("there's no best night")
  (time_after(best.night.minutes), best.night.falls)
}

test "a night is counted the moment it ends, and only once" {
  (keys, score) = each((walk, (1, 0)), (oversleep, (0, 1)))
  var game = game_after(keys[..keys.size - 1])
  expect game.score() == (0, 0)
  play(edit game, keys[keys.size - 1..])
  expect game.score() == score
  play(edit game, " z><qq")
  game.start_another()
  expect game.score() == score and game.playthrough.night == game_after("").playthrough.night
}

test "giving up is a loss if any time had passed" {
  (keys, lost) = each(("", 0), (">", 0), (">q", 0), (">qq", 1), (">qqz<", 1), ("q", 1))
  var game = game_after(keys)
  game.start_another()
  expect game.score() == (0, lost) and game.diary.best is none and not game.playthrough.has_fallen()
}

test "a late walk stays one loss, whether it gets home or is given up" {
  var game = game_after(oversleep + each("k", "k >qq", "k q ", "k " + walk))
  expect game.playthrough.night.is_late_walk and game.score() == (0, 1)
  expect game.diary.best is none and not game.is_new_best
  game.play_another(oversleep)
  expect game.score() == (0, 2) and game.playthrough.night.phase() == :opening_time
}

test "the best is the earliest win, then the one with fewer falls, then the older" {
  var game = game_after("q " + walk)
  expect game.is_new_best and game.best() == ("02:35", 1)
  game.play_another(">{"qqz".repeat(15)}<" + walk)
  expect game.is_new_best and game.best() == ("02:35", 0)
  game.play_another("q " + walk)
  expect not game.is_new_best and game.best() == ("02:35", 0) and game.score() == (3, 0)

  // This one ties, but loses its 15 minutes at the sea.
  game.play_another(walk[..360] + "z{walk[357..360]}".repeat(15) + walk[360..])
  expect game.playthrough.night.minutes == 215 and game.playthrough.night.falls == 0
  expect not game.is_new_best and game.diary.targets() != game.playthrough.night.stamps

  game.play_another(oversleep + " ")
  expect not game.is_new_best and game.best() == ("02:35", 0) and game.score() == (4, 1)
}

test "an earlier win is better even with more falls" {
  var game = game_after(">{"qqz".repeat(16)}<" + walk)
  game.play_another("q " + walk)
  expect game.is_new_best and game.best() == ("02:35", 1)
}

test "the targets are fixed until a win, and then are the best night's stamps" {
  expect game_after("").diary.targets().map(target => time_after(target)).join(" ")
    == "23:20 23:45 00:20 01:10 01:45 01:55 02:25 03:25 04:00 05:05 05:35 06:00"

  won = game_after(walk)
  expect won.diary.targets() == won.playthrough.night.stamps
}
