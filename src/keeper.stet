// Keeps a game in a folder, and keeps other games out of that folder. own_bytes.stet has the rule
// for which saves it may write over.
import file_changes { Snapshot }
import io
import ./game { Game }
import ./own_bytes { OwnBytes }
import ./playthrough { Playthrough }
import ./save_file { Written }
import ./town { Town }

const file_name = "save"

// Why a game can't start.
pub table Trouble | message: LogLine {
  in_use          | "another game is using it"
  unreadable      | "what's saved there is unreadable"
  damaged         | "what's saved there is damaged"
  impossible      | "it holds a night that the rules couldn't have produced"
}

type Hold { folder: io.Folder, _lock: io.Lock }

pub type Keeper {
  path: Path,
  // This is none until the folder has been made.
  hold: Hold? = none,
  own: OwnBytes = OwnBytes.new(),
  // This is none until a save has succeeded, and again after one has failed.
  written: Written? = none,
}

// Takes the folder, and returns the game that's saved there, or a new one. It saves nothing.
pub fn Keeper.open(take path: Path, town: Town) -> (Keeper, Game) fails Trouble {
  new_game = Game.new(Playthrough.new(copy town))
  hold = take_folder(path) catch e {
    if e.reason is :busy { fail Trouble.in_use }
    if is_folder(path) { fail Trouble.unreadable }
    return (Keeper { path }, new_game)
  }

  file = hold.folder.read(file_name) catch e {
    if e.reason is not :missing { fail Trouble.unreadable }
    return (Keeper { path, hold }, new_game)
  }

  game = save_file.read(town, file) catch flaw {
    fail match flaw {
      :damaged => Trouble.damaged
      :impossible => Trouble.impossible
    }
  }

  (Keeper { path, hold, own: OwnBytes.new(file) }, game)
}

fn take_folder(path: Path) -> Hold {
  // If this fails, a folder that's already there may still be read.
  io.make_folders(path) catch _ {}
  folder = io.Folder.open_to_edit(path)
  lock = folder.lock(wait: 0s)
  Hold { folder, _lock: lock }
}

// A folder that's behind one that can't be entered counts as one that can't be made.
fn is_folder(path: Path) -> Bool {
  (io.stat(path) catch _ { none }) is some(found) and found.kind is :folder
}

// Saves whatever has changed, and returns whether the folder now holds this game.
//
// A key only adds to the file, which outlasts a kill and doesn't wait for the disk. Anything else
// replaces the file and does wait, so the diary outlasts a power cut too.
pub fn Keeper.keep(edit self, game: Game) -> Bool {
  // Only a save that succeeded can be added to. So each try uses `written` up, and if it stops
  // anywhere short of success, the file is replaced as a whole.
  if @written.take() is some(written) {
    @written = @add(written, game) catch _ { none }
  }

  if @written is none {
    @written = @replace(game) catch _ { none }
  }

  @written is not none
}

// Saves the game once more, as a whole, and lets go of the folder. Returns whether it's saved.
pub fn Keeper.close(take self, game: Game) -> Bool {
  // A disk with no room for a second copy may still hold every key.
  is_kept = @keep(game)
  (@replace(game) catch _ { none }) is not none or is_kept
}

// Adds the latest keys to the file. Returns none if it has to be replaced instead.
fn Keeper.add(edit self, take written: Written, game: Game) -> Written? {
  entries = try written.add(game)

  // Even with nothing to add, the file may have been removed or replaced.
  found = try @lock_and_read()
  if entries.is_empty() { return written }

  folder = try @folder()
  file = folder.open_to_write(file_name, create: false)
  if file.size() != found.size { return none }
  @own.begin_write(found + entries)
  file.write_at(found.size, entries)
  file.close()
  @own.finish_write()
  written
}

fn Keeper.replace(edit self, game: Game) -> Written? {
  found = Snapshot { bytes: @lock_and_read() }
  @own.settle(found.bytes)
  (file, written) = save_file.write(game)
  @own.begin_write(file)
  found.replace_if_unchanged("{@path}/{file_name}", file) catch _ {
    // Find out now whether it took effect, so that a backup of these bytes isn't taken for it
    // later.
    left = @lock_and_read()
    @own.settle(left)
    return none
  }

  @own.finish_write()
  written
}

// Takes the folder if it isn't held, and returns the file, or none if there's none. Fails if
// something else has put it there, and then leaves a new folder free for another game.
fn Keeper.lock_and_read(edit self) -> List<u8>? {
  if @folder() is some(folder) { return @read_own(folder) }

  hold = take_folder(@path)
  file = @read_own(hold.folder)
  @hold = hold
  file
}

fn Keeper.read_own(self, folder: io.Folder) -> List<u8>? {
  found = folder.read(file_name, @own.max_size()) catch io.Error { reason: :missing, .. } {
    return none
  }

  if not @own.recognizes(found) { fail folder.error(file_name, :changed) }
  found
}

// Returns the folder that's held, unless it has been moved or removed.
fn Keeper.folder(self) -> read io.Folder? {
  hold = try @hold
  (at_path, held) = (try io.stat(@path), try hold.folder.stat())
  if at_path.is_same_file(held) { hold.folder } else { none }
}
