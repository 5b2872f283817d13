import file_details { chmod }
import system { FakeDisk }
import ./playthrough { Command }
import ./streets
import ./walks { commands_for, oversleep, walk }

with Fs, Disk, FileInfo, FileControl = FakeDisk.new()

const save_path: Path = "state/chair/save"

// A game that's saved after each key.
type Run { keeper: Keeper, game: Game }

fn Run.new() -> Run {
  (keeper, game) = Keeper.open("state/chair", streets.seaside_town())
  Run { keeper, game }
}

// Returns whether the game is saved after the last key.
fn Run.press(edit self, keys: Str) -> Bool {
  var is_saved = @keeper.keep(@game)
  for command in commands_for(keys) {
    @game.obey(command)
    is_saved = @keeper.keep(@game)
  }

  is_saved
}

// Drops the run without closing it, as a kill would, and returns its game.
fn Run.kill(take self) -> Game { @game }

fn Run.quit(take self) -> Game {
  Run { keeper, game } = take self
  _ = keeper.close(game)
  game
}

fn saved_by(keys: Str) -> Game {
  var run = Run.new()
  expect run.press(keys)
  run.kill()
}

test "a missing folder is made, and each key is kept without closing" {
  game = saved_by(each("", ">", ">q<", "q", ">qq"))
  expect Run.new().game == game
}

test "a second game is kept out until the first has gone" {
  var first = Run.new()
  expect first.press(">qq")
  before = copy Fs.files
  expect Run.new() fails :in_use
  expect Fs.files == before
  game = first.quit()
  expect Run.new().game == game
}

test "a file that's damaged or can't be read is refused, and left as it is" {
  _ = saved_by(">qq")
  before = copy Fs.files
  path: Path = if each(true, false) { "state/chair" } else { save_path }
  chmod(path, 0)
  expect Run.new() fails :unreadable
  chmod(path, 0x1c0)
  expect Fs.files == before

  junk = each("junk", "")
  Fs.files["state/chair/save"] = copy junk.bytes
  expect Run.new() fails :damaged
  expect io.read(save_path) == junk.bytes
}

test "behind a folder that can't be entered, play goes on and what's saved is left as it is" {
  game = saved_by(">qq")
  Fs.denied = ["state/chair"]
  var run = Run.new()
  expect not run.press("q")
  Fs.denied = []
  expect not run.press(" ")
  _ = run.quit()
  expect Run.new().game == game
}

test "a folder that can only be read is carried on from, unsaved" {
  game = saved_by(">qq")
  chmod(save_path, 0x100)
  chmod("state/chair", 0x140)
  var run = Run.new()
  expect run.game == game and not run.press("z")
}

test "a save that finds the disk full keeps the keys before it, and is made good later" {
  var run = Run.new()
  expect run.press(">q")
  before = copy run.game
  Fs.free_bytes = each(0..5)
  expect not run.press("qz")
  if each(true, false) {
    Fs.free_bytes = 1_000_000
    expect run.press("")
    game = run.kill()
    expect Run.new().game == game
  } else {
    _ = run.kill()
    expect Run.new().game == before
  }
}

test "however little of a late walk fits on the disk, its night isn't counted again" {
  var run = Run.new()
  expect run.press(oversleep)
  Fs.free_bytes = each(0, 5, 50, 150, 315, 1_000_000)
  is_saved = run.press("k")
  game = run.kill()

  var restored = Run.new().kill()
  expect if is_saved { restored == game } else { not restored.playthrough.differs_from_new() }
  restored.start_another()
  expect restored.diary.lost == 1
}

test "a folder that couldn't be made is used once it can be" {
  Fs.files["state"] = []
  var run = Run.new()
  expect not run.press(">qq")
  io.remove("state")
  expect run.press("")
  expect Run.new() fails :in_use
  game = run.kill()
  expect Run.new().game == game
}

test "a file or a folder that's removed during play is saved again" {
  var run = Run.new()
  expect run.press(">q")
  if each(true, false) { io.remove_tree("state") } else { io.remove(save_path) }
  expect run.press("q")
  game = run.kill()
  expect Run.new().game == game
}

test "nothing is saved while the folder is away, and it all is once that's back" {
  var run = Run.new()
  expect run.press(">")
  io.rename("state", "away")
  io.save("state", "")
  expect not run.press("qq")
  io.remove("state")
  io.rename("away", "state")
  expect run.press("")
  game = run.kill()
  expect Run.new().game == game
}

test "a game that didn't have the folder never saves over another's" {
  Fs.files["state"] = []
  var first = Run.new()
  io.remove("state")
  var other = Run.new()
  expect not first.press("q")
  expect other.press(">qq")
  game = other.quit()
  expect not first.press(" q")
  _ = first.quit()
  expect Run.new().game == game
}

test "a power cut doesn't lose a night that has ended, or one that was closed" {
  set_time_limit(300s)
  var run = Run.new()
  expect run.press(walk)
  is_closed = each(true, false)
  if is_closed {
    run.game.start_another()
    expect run.press(">qq")
  }

  game = if is_closed { run.quit() } else { run.kill() }
  Disk.restart(each(0..10))
  restored = Run.new().kill()
  expect restored.diary == game.diary
    and restored.playthrough.night.minutes == if is_closed { 1 } else { 0 }
}

test "a power cut doesn't take a late walk back to before opening time" {
  var run = Run.new()
  expect run.press(oversleep + "k")
  game = run.kill()
  Disk.restart(each(0..10))
  expect Run.new().game == game
}

fn saved_bytes() -> List<u8>? { Fs.files.get("state/chair/save") }

type Placing = copying | renaming | replacing_the_folder

fn put_in_place(file: [u8], how: Placing) {
  if how is :replacing_the_folder { io.remove_tree("state/chair") }
  io.make_folders("state/chair")
  if how is :renaming { return io.save(save_path, file) }

  target = io.open_to_write(save_path)
  target.resize(0)
  target.add(file)
}

// The numbers choose among the saves so far, and among the latest one's bytes.
type Stranger = backup(u8) | lookalike(u8) | cut_short(u8) | lengthened(u8)

fn Stranger.bytes(self, saves: [List<u8>]) -> List<u8> {
  var file = copy saves[saves.size - 1]
  match self {
    :backup(which) => file = saves[which % saves.size]
    :lookalike(at) => file[at % file.size] ^= 1
    :cut_short(size) => file.truncate(size % file.size)
    :lengthened(byte) => file.push(byte)
  }

  file
}

type Few = Int where 0 <= it < 12
type Fault = room_for(Few) | error_after(Few)

type Happening =
  | key(Command, Fault?)
  | giving_up(Fault?)
  | idle_key(Fault?)
  | put(Stranger, Placing)
  | file_removed
  | folder_removed

// Returns whether the game is saved. The disk works again afterwards.
fn Run.keep_despite(edit self, fault: Fault?) -> Bool {
  if fault is some(:room_for(size)) { Fs.free_bytes = size }
  if fault is some(:error_after(changes)) { Fs.failing_changes = [changes] }
  is_saved = @keeper.keep(@game)
  (Fs.free_bytes, Fs.failing_changes) = (1_000_000, [])
  is_saved
}

fn folder_holds(game: Game) -> Bool {
  saved = save_file.read(game.playthrough.night.town, saved_bytes() else return false) catch _ {
    return false
  }

  saved.diary == game.diary
    and (saved.playthrough == game.playthrough or game.playthrough.night.is_over())
}

test "whatever is done to the save, the game only writes over its own, and knows if it's saved" (
  happenings: List<Happening>,
) {
  var run = Run.new()
  expect run.press(">q")

  // The last of these is what the game last left in the file.
  var saves: List<List<u8>> = [io.read(save_path)], stranger: List<u8>? = none
  for happening in happenings {
    match happening {
      :key(command, _) => run.game.obey(command)
      :giving_up(_) => run.game.start_another()
      :idle_key(_) => {}
      :put(which, how) => {
        file = which.bytes(saves)
        put_in_place(file, how)
        stranger = if saves.last() == some(file) { none } else { file }
      }
      :file_removed => io.remove(save_path)
      :folder_removed => io.remove_tree("state/chair")
    }

    if saved_bytes() is none { stranger = none }
    :key(_, fault) | :giving_up(fault) | :idle_key(fault) = happening else continue
    is_saved = run.keep_despite(fault)
    expect folder_holds(run.game) or not is_saved
    if stranger is not none {
      expect saved_bytes() == stranger and not is_saved
    } else {
      expect is_saved or fault is not none
      if saved_bytes() is some(file) { saves.push(file) }
    }
  }

  Run { keeper, game } = take run
  expect keeper.close(game) == (stranger is none)
  if stranger is none { expect folder_holds(game) } else { expect saved_bytes() == stranger }
}

test "a save that fails at any point, and can't be read back either, is made good later" {
  var run = Run.new()
  expect run.press(">q")
  if each(true, false) { run.game.start_another() }
  run.game.obey(:take_back)
  calls = each(0..=60)
  Fs.failing_calls = [calls] + List.filled(100, 0)
  is_saved = run.keeper.keep(run.game)
  if calls == 60 { expect is_saved }  // So no call was left out.

  Fs.failing_calls = []
  expect run.press(">")
  game = run.kill()
  expect Run.new().game == game
}

test "a file that the game only tried to write isn't taken for its own" {
  var run = Run.new()
  expect run.press("")
  backup = io.read(save_path)
  expect run.press(">q")
  io.remove(save_path)
  run.game.start_another()
  expect not run.keep_despite(:room_for(0))

  io.save(save_path, backup)
  expect not run.press(">") and io.read(save_path) == backup
}
