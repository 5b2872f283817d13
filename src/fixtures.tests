// The starting points that several modules' tests share.
import ./game { Game }
import ./grid { Point }
import ./playthrough { Command, Playthrough }
import ./streets
import ./town { Street, Town }
import ./walks { commands_for }

pub fn at(x: Int, y: Int) -> Point { Point { x, y } }

// The seat starts at (3, 3), and the sea is one step from the north-east foot, at (5, 2).
pub fn quay() -> Town {
  plan = ".......\n.......\n.....w.\n...T...\n.......\n.......\n.......\n0000000"
  Town.new([Street { name: "Quay", plan }])
}

// Plays these commands from the start of a night.
pub fn after(commands: [Command]) -> Playthrough {
  var playthrough = Playthrough.new(streets.seaside_town())
  for command in commands { playthrough.obey(command) }
  playthrough
}

// Plays these keys from the start of a first night.
pub fn game_after(keys: Str) -> Game {
  var game = Game.new(after([]))
  play(edit game, keys)
  game
}

pub fn play(edit game: Game, keys: Str) {
  for command in commands_for(keys) { game.obey(command) }
}
