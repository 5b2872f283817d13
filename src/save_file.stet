// The bytes of the file that holds the diary and the unfinished night.
//
// A night is saved as its commands, and is read by playing them again, so no file can hold a night
// that the rules couldn't produce. The diary shares the file so that a night is counted and cleared
// in one write.
//
// The file has a size, a `Page` of that size and a checksum. An entry follows for each later
// command, so that a key only costs a few bytes at the end.
import bytes { Bytes }
import crc { crc32 }
import ./diary { Diary }
import ./game { Game }
import ./playthrough { Command, Playthrough }
import ./town { Town }

// `best` has the best night's commands, and `commands` has the unfinished night's.
data Page { won: Size, lost: Size, best: List<Command>?, commands: List<Command> }

// The name that a field was first saved under is part of the format.
Page is Bytes {
  is_saved = true
  commands as "tonight"
}

// An entry is a position in this list and a checksum, so a new command has to go last.
// `keep_walking` is only ever saved in a page.
const codes: List<Command> = [
  :leg(:north_west),
  :leg(:north_east),
  :leg(:south_west),
  :leg(:south_east),
  :arrow(:north),
  :arrow(:south),
  :arrow(:west),
  :arrow(:east),
  :lean,
  :hook,
  :take_back,
  :get_up,
]

const entry_size = 5

pub type Flaw = damaged | impossible

// What has been written, as far as adding to it needs to know.
pub type Written { checksum: u32, nights: Int, commands: List<Command> }

// A night that's over is in the diary, so the next game starts a new one.
fn unfinished_commands(game: Game) -> [Command] {
  if game.playthrough.night.is_over() { [] } else { game.playthrough.commands }
}

fn page_for(game: Game) -> Page {
  (won, lost) = (game.diary.won, game.diary.lost)
  Page { won, lost, best: game.diary.best?.commands, commands: unfinished_commands(game) }
}

// Returns none if the rules couldn't have produced this page.
fn game_from(town: Town, page: Page) -> Game? {
  // **Carrying on.** Any game's page is accepted, and gives back its diary and unfinished night.
  claim every game: Game {
    if game.playthrough.night.town == town and page == page_for(game) {
      result is some(restored) and restores(game, restored)
    }
  }

  best: Playthrough? = if page.best is some(commands) {
    try Playthrough.replay(town, commands)
  } else {
    none
  }

  diary = try Diary.of(page.won, page.lost, best)
  playthrough = try Playthrough.replay(town, page.commands)
  if playthrough.night.is_late_walk and diary.lost == 0 { return none }
  if playthrough.night.is_over() { none } else { Game.new(playthrough, diary) }
}

spec fn restores(game: Game, restored: Game) -> Bool {
  restored.diary == game.diary
    and if game.playthrough.night.is_over() {
      restored.playthrough.commands.is_empty()
    } else {
      restored.playthrough == game.playthrough
    }
}

// Returns a whole file.
pub fn write(game: Game) -> (List<u8>, Written) {
  page = page_for(game)
  encoded = bytes.encode(page)
  checksum = crc32(0, encoded)
  file = concat([u32(encoded.size).be_bytes(), encoded, checksum.be_bytes()])
  (file, Written { checksum, nights: page.won + page.lost, commands: page.commands })
}

// Returns the entries that bring the file up to date, or none if it has to be written anew.
pub fn Written.add(edit self, game: Game) -> List<u8>? {
  commands = unfinished_commands(game)
  if game.diary.won + game.diary.lost != @nights
      or commands.first_items(@commands.size) != @commands {
    return none
  }

  // A lost night comes back into the file when the chair keeps walking. If that were done by
  // entries and cut short, it would read as a night that's still to be decided, and be counted
  // again.
  unsaved = commands[@commands.size..]
  if unsaved.has(:keep_walking) { return none }

  var entries = List<u8>()
  for command in unsaved {
    code = codes.find(command) else panic("a command has no code")
    entries.append(entry(edit @checksum, u8(code)))
    @commands.push(command)
  }

  entries
}

// Each checksum goes on from the last, so that entries can't change places unnoticed.
fn entry(edit checksum: u32, code: u8) -> List<u8> {
  checksum = crc32(checksum, [code])
  concat([[code], checksum.be_bytes()])
}

pub fn read(town: Town, file: [u8]) -> Game {
  page = read_page(file) else fail Flaw.damaged
  game_from(town, page) else fail Flaw.impossible
}

// Returns the page, with the entries' commands added to the unfinished night's.
fn read_page(file: [u8]) -> Page? {
  end = 4 + Int(try file.be32(0))
  encoded = try file.slice(4, end)
  var checksum = crc32(0, encoded)
  if file.be32(end) != some(checksum) { return none }

  var page = try bytes.try_decode<Page>(encoded)
  for found in file[end + 4..].chunks(entry_size) {
    command = try codes.get(found[0])
    if not entry(edit checksum, found[0]).starts_with(found) { return none }

    // A full disk can cut the last entry short. The screen never showed that key as saved.
    if found.size == entry_size { page.commands.push(command) }
  }

  page
}
