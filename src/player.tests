// A player at the game's screen, for the screen's tests: the keys to type, and how to read what's
// shown. It has its own idea of the keys and the layout, so that a slip in the game's shows up.
import extra/term_ui as ui
import extra/tui { Frame, Style }
import ./chair { Move }
import ./fixtures { game_after }
import ./game { Game }
import ./grid { Direction, Point }
import ./night { Night }
import ./planner
import ./playthrough { Command, Playthrough }
import ./pose { Leg, Pose }
import ./view { State }
import ./walks { with_arrows }

const usual_size = (80, 24)

// A Session runs the view with no terminal.
pub type Player { pub readonly state: State, session: ui.Session, pub is_saved: Bool = true }

fn Player.at(take state: State, size: (Int, Int) = usual_size) -> Player {
  Player { state, session: ui.Session.new(size) }
}

// A first night, with the help closed.
pub fn Player.new(size: (Int, Int) = usual_size) -> Player {
  Player.at(view.in_play(game_after("")), size)
}

// A night that's under way, with no box open.
pub fn Player.resuming(take playthrough: Playthrough) -> Player {
  Player.at(view.in_play(Game.new(playthrough)))
}

// A game as the program starts it, with the help or "Carry on?".
pub fn Player.starting(take game: Game) -> Player { Player.at(State.new(game)) }

pub fn Player.fork(self) -> Player { Player.at(@state) }

// Starts the screen again on the same game, as the program does with one that was saved.
pub fn Player.restart(edit self) -> Text {
  self = Player.starting(copy @state.game)
  @press("")
}

pub fn Player.playthrough(self) -> read Playthrough { @state.game.playthrough }

pub fn Player.night(self) -> read Night { @playthrough().night }

pub fn Player.has_quit(self) -> Bool { @session.has_quit() }

// Gives a command without its key, and draws nothing.
pub fn Player.obey(edit self, command: Command) { view.obey(edit @state, command) }

// Types some keys, and returns the screen.
pub fn Player.press(edit self, keys: Str) -> Text {
  @session.send_keys(keys)
  @frame().text()
}

pub fn Player.frame(edit self) -> Frame {
  @session.render((edit provider) => with ui.View = edit provider {
    view.show(edit @state, @is_saved, :ansi256)
  })
}

// Types some keys, with ^, v, < and > for the arrows, and returns the header from the street on.
pub fn Player.header_after(edit self, keys: Str) -> Text {
  header = @press(with_arrows(keys)).lines()[0].trim_prefix("A Chair Steps Out")
  header.words().list().join(" ").trim_suffix(" opens at 07:00")
}

// Returns the style of some text in the header.
pub fn Player.header_style(edit self, text: Str) -> Style {
  run = @frame().runs()[0].first_where(run => run.text.contains(text)) else panic("no {text}")
  run.style
}

// Opens the diary and closes it again. Returns its lines that aren't blank, with single spaces.
pub fn Player.read_diary(edit self) -> List<Text> {
  rows = @press("d").lines().map(line => line.char_list())
  _ = @press("d")
  rows
    .filter(row => row.size > 64 and row[15] == '│' and row[64] == '│')
    .map(row => words_in(row[16..64]).words().list().join(" "))
    .filter(line => not line.is_empty())
}

// Plays by keys as far as the surf. Returns the pose before each lift.
pub fn Player.walk_to_the_sea(edit self) -> List<Pose> {
  night = @night()
  way = planner.plan_walk(night.town, night.chair, :surf) else panic("there's no way to the sea")
  var poses = List<Pose>()
  for move in way.moves {
    if move is :lift(_) { poses.push(@playthrough().shown_pose()) }
    _ = @press(@keys_for(move))
  }

  poses
}

pub fn Player.keys_for(self, move: Move) -> Text {
  match (move, @night().chair.pose.lifted) {
    (:lift(leg), _) | (:place, some(leg)) => letter_of(leg).lower_ascii()
    (:swing(cell), some(leg)) => @arrows_to(leg, cell)
    (:shift(direction), _) => arrow(direction)
    (:lean, _) => "e"
    (:hook, _) => "r"
    else => panic("no leg is up")
  }
}

// Returns the arrows that take the lifted foot to a cell, around whatever is out of reach or solid.
fn Player.arrows_to(self, leg: Leg, goal: Point) -> Text {
  var found: List<(Point, Text)> = [(@night().chair.pose.foot(leg).cell, "")]
  var index = 0
  loop {
    (cell, keys) = copy found[index]
    if cell == goal { return keys }
    for direction in Direction.all {
      next = cell.plus(direction.step)
      if @night().forecast(:swing(next)) is :stands(_)
          and not found.any(((seen, _)) => seen == next) {
        found.push((next, keys + arrow(direction)))
      }
    }

    index += 1
  }
}

pub table arrow(direction: Direction) -> Str {
  :north => "\x1b[A"
  :south => "\x1b[B"
  :east  => "\x1b[C"
  :west  => "\x1b[D"
}

pub fn letter_of(leg: Leg) -> Text { ["Q", "W", "A", "S"][Int(leg)] }

// What a leg's card says. `cat_now` and `cat_next` are the cells that have the o and the @.
pub data Card {
  title: Text,
  verdict: Text,
  cat_now: Point?,
  cat_next: Point?,
  slide: Text,
  advice: Text,
}

pub fn read_card(screen: Str, leg: Leg) -> Card {
  (left, top) = (if leg.corner.x < 0 { 54 } else { 67 }, if leg.corner.y < 0 { 2 } else { 9 })
  rows = screen.lines()[top..top + 7].map(line => copy line.char_list()[left + 1..left + 12])
  Card {
    title: words_in(rows[0]),
    verdict: words_in(rows[1]),
    cat_now: cell_marked(rows, 'o'),
    cat_next: cell_marked(rows, '@'),
    slide: words_in(rows[5]),
    advice: words_in(rows[6]),
  }
}

fn cell_marked(rows: [List<Char>], mark: Char) -> Point? {
  Point { x: 0, y: 0 }.square_around(1)
    .first_where(cell => rows[3 + cell.y][5 + 2 * cell.x] == mark)
}

// The two rows under the map, as one line.
pub fn read_message(screen: Str) -> Text {
  screen.lines()[21..23].map(line => line.trim()).join(" ").trim()
}

// Returns what an ending's box says, from its title on and with single spaces, or "" if none shows.
pub fn read_ending(screen: Str) -> Text {
  rows = screen.lines().map(line => line.char_list())
  rows
    .filter(row => row.size > 69 and (row[10], row[69]) is ('╭', '╮') | ('│', '│'))
    .flat_map(row => words_in(row[11..69]).words().map(word => "{word}"))
    .join(" ")
}

pub fn words_in(row: [Char]) -> Text { row.map(char => "{char}").join("").replace("─", "").trim() }
