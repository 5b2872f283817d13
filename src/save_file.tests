import ./fixtures { game_after, play }
import ./streets
import ./walks { commands_for, oversleep, walk }

fn read_back(file: [u8]) -> Game { read(streets.seaside_town(), file) }

// A file that's kept up to date as a game is played.
type Kept { game: Game, file: List<u8>, written: Written }

fn Kept.new(take game: Game) -> Kept {
  (file, written) = write(game)
  Kept { game, file, written }
}

fn Kept.catch_up(edit self) {
  if @written.add(@game) is some(entries) {
    @file.append(entries)
  } else {
    (@file, @written) = write(@game)
  }
}

fn Kept.press(edit self, keys: Str) {
  for command in commands_for(keys) {
    @game.obey(command)
    @catch_up()
  }
}

fn Kept.expect_to_read_back(self) {
  restored = read_back(@file)
  expect restored.diary == @game.diary
  expect restored.playthrough
    == if @game.playthrough.night.is_over() {
      game_after("").playthrough
    } else {
      @game.playthrough
    }
}

type Step = obey(Command) | fall_often | walk_late | start_another | save

test "a file reads back as the game that was saved, however seldom it's brought up to date" (
  steps: List<Step>,
) {
  var kept = Kept.new(game_after(""))
  for step in steps + [:save] {
    match step {
      :obey(command) => kept.game.obey(command)
      :fall_often => play(edit kept.game, "q ".repeat(16))
      :walk_late => play(edit kept.game, oversleep + "k")
      :start_another => kept.game.start_another()
      :save => {
        kept.catch_up()
        kept.expect_to_read_back()
      }
    }
  }
}

test "a file reads back all along a walk, and then holds the best night" {
  set_time_limit(300s)
  var kept = Kept.new(game_after(""))
  for keys in walk.bytes.chunks(41) {
    kept.press(keys.utf8_lossy())
    kept.expect_to_read_back()
  }

  expect read_back(kept.file).diary.targets() == kept.game.playthrough.night.stamps
}

test "each command is saved by adding one entry" {
  var kept = Kept.new(game_after(">qq"))
  before = copy kept.file
  kept.press("er ^v<>zqzwzazsz")
  expect kept.file.starts_with(before)
    and kept.file.size == before.size + (kept.game.playthrough.commands.size - 3) * entry_size
  kept.expect_to_read_back()
}

test "a late walk reads back after each key, and its keys after the first are entries" {
  var kept = Kept.new(game_after(""))
  kept.press(oversleep + "k")
  before = copy kept.file
  for key in " >qqz".chars {
    kept.expect_to_read_back()
    kept.press("{key}")
  }

  expect kept.file.starts_with(before) and kept.file.size == before.size + 5 * entry_size
}

test "a change to any bit is damage" {
  var kept = Kept.new(game_after(">qq"))
  kept.press("z<q")
  for at in 0..kept.file.size {
    for bit in 0..8 {
      var file = copy kept.file
      file[at] ^= u8(1 << bit)
      expect read_back(file) fails :damaged
    }
  }
}

test "a page that's cut short is damage, and so is junk" {
  (file, _) = write(game_after(">qq"))
  for size in 0..file.size { expect read_back(file[..size]) fails :damaged }
  expect read_back("junk") fails :damaged
  expect read_back(concat([file, "junk"])) fails :damaged
}

test "an entry that's cut short is a key that wasn't saved" {
  var kept = Kept.new(game_after(""))
  kept.press(">qq")
  expect read_back(kept.file[..kept.file.size - each(1..entry_size)]).playthrough
    == game_after(">q").playthrough
}

// Returns a file that isn't damaged, whatever it says.
fn forged(page: Page) -> List<u8> {
  encoded = bytes.encode(page)
  concat([u32(encoded.size).be_bytes(), encoded, crc32(0, encoded).be_bytes()])
}

test "a night or a diary that the rules couldn't have produced is refused" {
  cases: List<(Size, Text?, Text)> = [
    (0, none, "q>"),             // A fallen chair moves.
    (0, none, oversleep + " "),  // The night goes on after opening time.
    (0, none, oversleep),        // It ended, and wasn't counted.
    (0, none, walk),
    (0, none, oversleep + "k"),  // It went on, and wasn't counted.
    (0, none, ">k"),
    (1, oversleep + "k " + walk, ""),
    (1, none, ""),  // There's a win, and no best night.
    (0, walk, ""),
    (1, walk[..walk.size - 1], ""),  // The best night wasn't won.
    (1, oversleep, ""),
    (1, walk + "<", ""),
  ]
  (won, best, unfinished) = each(cases)
  page = Page {
    won,
    lost: 0,
    best: best.map(keys => commands_for(keys)),
    commands: commands_for(unfinished),
  }

  expect read_back(forged(page)) fails :impossible
}

test "any page is either refused or read as it stands" (page: Page) {
  var game = read_back(forged(page)) catch flaw {
    expect flaw == :impossible
    return
  }

  expect game.playthrough.commands == page.commands and game.diary.lost == page.lost
  game.start_another()
  _ = write(game)
}
