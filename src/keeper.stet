// Keeps a game in a folder, and keeps other games out of that folder.
import io
import ./app { App }
import ./game { Game }
import ./save_file { Written }
import ./town { Town }

const file_name = "save"

// Why a game can't start.
pub table Trouble | message: LogLine {
  in_use          | "another game is using it"
  unreadable      | "what's saved there is unreadable"
  damaged         | "what's saved there is damaged"
  impossible      | "it holds a night that the rules couldn't have produced"
}

type Hold { folder: io.Folder, _lock: io.Lock }

pub type Keeper {
  path: Path,
  // This is none until the folder has been made.
  hold: Hold? = none,
  // This is none until a save has succeeded, and again after one has failed.
  written: Written? = none,
}

// Takes the folder, and returns the game that's saved there, or a new one. It saves nothing.
pub fn Keeper.open(take path: Path, town: Town) -> (Keeper, Game) fails Trouble {
  new_game = Game.new(App.new(copy town))
  hold = take_folder(path) catch e {
    if e.reason is :busy { fail Trouble.in_use }
    if is_folder(path) { fail Trouble.unreadable }
    return (Keeper { path }, new_game)
  }

  file = hold.folder.read(file_name) catch e {
    if e.reason is not :missing { fail Trouble.unreadable }
    return (Keeper { path, hold }, new_game)
  }

  game = save_file.read(town, file) catch flaw {
    fail match flaw {
      :damaged => Trouble.damaged
      :impossible => Trouble.impossible
    }
  }

  (Keeper { path, hold }, game)
}

fn take_folder(path: Path) -> Hold {
  // If this fails, a folder that's already there may still be read.
  io.make_folders(path) catch _ {}
  folder = io.Folder.open_to_edit(path)
  lock = folder.lock(wait: 0s)
  Hold { folder, _lock: lock }
}

// A folder that's behind one that can't be entered counts as one that can't be made.
fn is_folder(path: Path) -> Bool {
  (io.stat(path) catch _ { none }) is some(found) and found.kind is :folder
}

// Saves whatever has changed, and returns whether the folder now holds this game.
//
// A key only adds to the file, which outlasts a kill and doesn't wait for the disk. Anything else
// replaces the file and does wait, so the diary outlasts a power cut too.
pub fn Keeper.keep(edit self, game: Game) -> Bool {
  (@add(game) catch _ { false }) or (@replace(game) catch _ { false })
}

// Saves the game once more, as a whole, and lets go of the folder.
pub fn Keeper.close(take self, game: Game) {
  _ = @replace(game) catch _ { false }
}

fn Keeper.add(edit self, game: Game) -> Bool {
  var written = @written.take() else return false
  end = written.size
  entries = written.add(game) else return false
  if not entries.is_empty() {
    folder = @folder() else return false
    file = folder.open_to_write(file_name, create: false)
    if file.size() != end { return false }
    file.write_at(end, entries)
    file.close()
  }

  @written = written
  true
}

fn Keeper.replace(edit self, game: Game) -> Bool {
  if @folder() is none {
    hold = take_folder(@path)

    // This game hasn't read that file, and would wipe out its diary.
    if hold.folder.exists(file_name) { return false }
    @hold = hold
  }

  folder = @folder() else return false
  (file, written) = save_file.write(game)
  folder.save(file_name, file)
  @written = written
  true
}

// Returns the folder that's held, unless it has been moved or removed.
fn Keeper.folder(self) -> read io.Folder? {
  hold = try @hold
  (at_path, held) = (try io.stat(@path), try hold.folder.stat())
  if at_path.is_same_file(held) { hold.folder } else { none }
}
