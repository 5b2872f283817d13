// Keeps a game in a folder, and keeps other games out of that folder.
import file_changes { Snapshot }
import io
import ./game { Game }
import ./playthrough { Playthrough }
import ./save_file { Written }
import ./town { Town }

const file_name = "save"

// Why a game can't start.
pub table Trouble | message: LogLine {
  in_use          | "another game is using it"
  unreadable      | "what's saved there is unreadable"
  damaged         | "what's saved there is damaged"
  impossible      | "it holds a night that the rules couldn't have produced"
}

type Hold { folder: io.Folder, _lock: io.Lock }

pub type Keeper {
  path: Path,
  // This is none until the folder has been made.
  hold: Hold? = none,
  // This is none until a save has succeeded, and again after one has failed.
  written: Written? = none,
  // What this game last read or wrote in the file.
  known: List<u8>? = none,
  // What a write was to leave in the file, until it's known how far that got.
  intended: List<u8>? = none,
}

// Takes the folder, and returns the game that's saved there, or a new one. It saves nothing.
pub fn Keeper.open(take path: Path, town: Town) -> (Keeper, Game) fails Trouble {
  new_game = Game.new(Playthrough.new(copy town))
  hold = take_folder(path) catch e {
    if e.reason is :busy { fail Trouble.in_use }
    if is_folder(path) { fail Trouble.unreadable }
    return (Keeper { path }, new_game)
  }

  file = hold.folder.read(file_name) catch e {
    if e.reason is not :missing { fail Trouble.unreadable }
    return (Keeper { path, hold }, new_game)
  }

  game = save_file.read(town, file) catch flaw {
    fail match flaw {
      :damaged => Trouble.damaged
      :impossible => Trouble.impossible
    }
  }

  (Keeper { path, hold, known: file }, game)
}

fn take_folder(path: Path) -> Hold {
  // If this fails, a folder that's already there may still be read.
  io.make_folders(path) catch _ {}
  folder = io.Folder.open_to_edit(path)
  lock = folder.lock(wait: 0s)
  Hold { folder, _lock: lock }
}

// A folder that's behind one that can't be entered counts as one that can't be made.
fn is_folder(path: Path) -> Bool {
  (io.stat(path) catch _ { none }) is some(found) and found.kind is :folder
}

// Saves whatever has changed, and returns whether the folder now holds this game.
//
// A key only adds to the file, which outlasts a kill and doesn't wait for the disk. Anything else
// replaces the file and does wait, so the diary outlasts a power cut too.
pub fn Keeper.keep(edit self, game: Game) -> Bool {
  (@add(game) catch _ { false }) or (@replace(game) catch _ { false })
}

// Saves the game once more, as a whole, and lets go of the folder. Returns whether it's saved.
pub fn Keeper.close(take self, game: Game) -> Bool {
  // A disk with no room for a second copy may still hold every key.
  is_kept = @keep(game)
  (@replace(game) catch _ { false }) or is_kept
}

fn Keeper.add(edit self, game: Game) -> Bool {
  var written = @written.take() else return false
  end = written.size
  entries = written.add(game) else return false

  // Even with nothing to add, the file may have been removed or replaced.
  found = @own_file() else return false
  if not entries.is_empty() {
    folder = @folder() else return false
    file = folder.open_to_write(file_name, create: false)
    if file.size() != end { return false }
    @intended = found + entries
    file.write_at(end, entries)
    file.close()
    @known = @intended.take()
  }

  @written = written
  true
}

fn Keeper.replace(edit self, game: Game) -> Bool {
  found = Snapshot { bytes: @own_file() }
  (file, written) = save_file.write(game)
  @intended = file
  found.replace_if_unchanged("{@path}/{file_name}", file) catch _ {
    // It may have taken effect all the same.
    _ = @own_file()
    return false
  }

  (@known, @written) = (@intended.take(), written)
  true
}

// Takes the folder if it isn't held, and returns the file, or none if there's none. Fails if
// something else has put it there, and then leaves a new folder free for another game.
fn Keeper.own_file(edit self) -> List<u8>? {
  found = if @folder() is some(folder) {
    @read_own(folder)
  } else {
    hold = take_folder(@path)
    file = @read_own(hold.folder)
    @hold = hold
    file
  }

  if found is not none { @known = found }
  @intended = none
  found
}

// This goes by the bytes, since a backup can have the save's size, time and inode.
fn Keeper.read_own(self, folder: io.Folder) -> List<u8>? {
  longest = max(@known?.size else 0, @intended?.size else 0)
  found = folder.read(file_name, longest) catch io.Error { reason: :missing, .. } { return none }
  if @known == some(found) or @intended == some(found) { return found }

  // Adding to the file may have stopped part of the way.
  if @known is some(before)
      and @intended is some(after)
      and found.starts_with(before)
      and after.starts_with(found) {
    return found
  }

  fail folder.error(file_name, :changed)
}

// Returns the folder that's held, unless it has been moved or removed.
fn Keeper.folder(self) -> read io.Folder? {
  hold = try @hold
  (at_path, held) = (try io.stat(@path), try hold.folder.stat())
  if at_path.is_same_file(held) { hold.folder } else { none }
}
