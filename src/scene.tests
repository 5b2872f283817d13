import ./app { Command }
import ./grid { Direction }
import ./streets

fn after(commands: [Command]) -> App {
  var state = App.new(streets.seaside_town())
  for command in commands { state.obey(command) }
  state
}

fn frame_after(commands: [Command], size: (Int, Int) = (54, 19)) -> Frame {
  var frame = Frame.new(size)
  draw(edit frame, after(commands))
  frame
}

// Returns the column and row at which some text begins.
fn find(frame: Frame, text: Str) -> Point? {
  for y, line in frame.text().lines() {
    if line.cut_text(text) is (before, some(_)) { return Point { x: before.char_count(), y } }
  }

  none
}

fn offset(frame: Frame, from: Str, to: Str) -> Point {
  start = find(frame, from) else panic("{from} isn't drawn")
  (find(frame, to) else panic("{to} isn't drawn")).minus(start)
}

test "the chair starts square, with its weight in the middle and the cat asleep" {
  frame = frame_after([])
  expect offset(frame, "[Q]", "[S]") == Point { x: 16, y: 8 }
  expect offset(frame, "[Q]", "◆") == Point { x: 9, y: 4 }
  expect frame.text().contains("^-.-^")
}

test "the seat shifts over ground that stays still" {
  frame = frame_after([:arrow(:west)])
  expect find(frame, "[Q]") == find(frame_after([]), "[Q]")
  expect offset(frame, "[Q]", "◆") == Point { x: 5, y: 4 }
}

test "a lifted foot is marked, along with its footholds" {
  text = frame_after([:arrow(:west), :leg(:north_east)]).text()
  expect text.contains("<W>") and text.contains("○") and not frame_after([]).text().contains("○")
}

test "a lifted foot still shows when it's aimed over another foot" {
  (west, north, south) = (Command.arrow(:west), Command.arrow(:north), Command.arrow(:south))
  stepped: List<Command> = [west, :leg(:south_east), north, north, :leg(:south_east)]
  commands = stepped + [:leg(:north_east), south, south]
  pose = after(commands).shown_pose()
  expect pose.foot(:north_east).cell == pose.foot(:south_east).cell
  expect frame_after(commands).text().contains("<W>")
}

test "the cat doesn't hide a foothold" {
  // There are 15, and the foot is over one of them.
  expect frame_after([:arrow(:west), :leg(:north_east)]).text().count("○") == 14
}

test "a fall wakes the cat" {
  expect frame_after([:leg(:north_east)]).text().contains("^O.O^")
}

fn paper_under(text: Str, commands: [Command]) -> Color {
  runs = frame_after(commands).runs().flat_map(row => row)
  found = runs.first_where(run => run.text.contains(text)) else panic("{text} isn't drawn")
  found.style.background
}

test "a foot on the map is green if it can be lifted, and red if that would tip the chair" {
  (shift, leg) = (Command.arrow(each(Direction.all)), each(Leg.all))
  falls = after([shift, :leg(leg)]).has_fallen()
  expect paper_under("[{key_of(leg)}]", [shift]) == :numbered(if falls { 203 } else { 120 })
}

test "the weight is on the green patch while the chair stands, and off the red one when it falls" {
  expect paper_under("◆", [:arrow(:west), :leg(:north_east)]) == :numbered(29)
  expect paper_under("◆", [:leg(:north_east)]) == :numbered(61)  // This is the table's color.
}

test "a map of any size can be drawn" (columns: u8, rows: u8, commands: List<Command>) {
  expect frame_after(commands, (Int(columns), Int(rows) % 32)).columns == columns
}
