import extra/tui
import server/scenarios
import ./fixtures { after }
import ./grid { Direction }
import ./main
import ./player { letter_of }
import ./playthrough { Command }
import ./town { Ground }
import ./walks { commands_for, walk, with_arrows }

fn frame_after(commands: [Command], size: (Int, Int) = (54, 19)) -> Frame {
  var frame = Frame.new(size)
  draw(edit frame, after(commands), :ansi256)
  frame
}

// Returns the column and row at which some text begins.
fn find(frame: Frame, text: Str) -> Point? {
  for y, line in frame.text().lines() {
    if line.cut_text(text) is (before, some(_)) { return Point { x: before.char_count(), y } }
  }

  none
}

fn offset(frame: Frame, from: Str, to: Str) -> Point {
  start = find(frame, from) else panic("{from} isn't drawn")
  (find(frame, to) else panic("{to} isn't drawn")).minus(start)
}

test "the chair starts square, with its weight in the middle and the cat asleep" {
  frame = frame_after([])
  expect offset(frame, "[Q]", "[S]") == Point { x: 16, y: 8 }
  expect offset(frame, "[Q]", "◆") == Point { x: 9, y: 4 }
  expect frame.text().contains("^-.-^")
}

test "the seat shifts over ground that stays still" {
  frame = frame_after([:arrow(:west)])
  expect find(frame, "[Q]") == find(frame_after([]), "[Q]")
  expect offset(frame, "[Q]", "◆") == Point { x: 5, y: 4 }
}

test "a lifted foot is marked, along with its footholds" {
  text = frame_after([:arrow(:west), :leg(:north_east)]).text()
  expect text.contains("<W>") and text.contains("○") and not frame_after([]).text().contains("○")
}

test "a lifted foot still shows when it's aimed over another foot" {
  (west, north, south) = (Command.arrow(:west), Command.arrow(:north), Command.arrow(:south))
  stepped: List<Command> = [west, :leg(:south_east), north, north, :leg(:south_east)]
  commands = stepped + [:leg(:north_east), south, south]
  pose = after(commands).shown_pose()
  expect pose.foot(:north_east).cell == pose.foot(:south_east).cell
  expect frame_after(commands).text().contains("<W>")
}

test "the cat doesn't hide a foothold" {
  // There are 15, and the foot is over one of them.
  expect frame_after([:arrow(:west), :leg(:north_east)]).text().count("○") == 14
}

test "a fall wakes the cat" {
  expect frame_after([:leg(:north_east)]).text().contains("^O.O^")
}

fn paper_under(text: Str, commands: [Command]) -> Color {
  runs = frame_after(commands).runs().flat_map(row => row)
  found = runs.first_where(run => run.text.contains(text)) else panic("{text} isn't drawn")
  found.style.background
}

test "a foot on the map is green if it can be lifted, and red if that would tip the chair" {
  (shift, leg) = (Command.arrow(each(Direction.all)), each(Leg.all))
  falls = after([shift, :leg(leg)]).has_fallen()
  expect paper_under("[{letter_of(leg)}]", [shift]) == :numbered(if falls { 203 } else { 120 })
}

test "the weight is on the green patch while the chair stands, and off the red one when it falls" {
  expect paper_under("◆", [:arrow(:west), :leg(:north_east)]) == :numbered(29)
  expect paper_under("◆", [:leg(:north_east)]) == :numbered(61)  // This is the table's color.
}

test "a map of any size can be drawn" (columns: u8, rows: u8, commands: List<Command>) {
  expect frame_after(commands, (Int(columns), Int(rows) % 32)).columns == columns
}

// Returns each character that a terminal shows after this output, by row and column.
fn shown_by(output: Str) -> List<List<(Char, Style)>> {
  var pane = tui.Pane.new(80, 24, 0)
  _ = pane.push(output.bytes)
  pane.frame(0)
    .runs()
    .map(row => row.flat_map(run => run.text.char_list().map(char => (char, run.style))))
}

const map_size = (53, 19)

// Checks what the help says against a map that's shown in 16 colors.
fn expect_help_to_be_true(playthrough: Playthrough, rows: [List<(Char, Style)>]) {
  (town, pose) = (playthrough.night.town, playthrough.shown_pose())
  corner = view_corner(playthrough, map_size.0, map_size.1)
  scene = Scene { town, pose, has_fallen: playthrough.has_fallen(), corner, palette: :ansi16 }
  cat = spot_of(pose.seat.plus(pose.cat.offset()))
  for y in 0..map_size.1 {
    for x in 0..map_size.0 {
      spot = corner.plus(Point { x, y })
      (ground, paper) = (town.ground(cell_at(spot)), rows[y][x].1.background)
      is_cat = (spot.x - cat.x).abs() <= 2 and cat.y - 1 <= spot.y <= cat.y
      is_foot = pose.feet.any(
        foot => spot.y == spot_of(foot.cell).y and (spot.x - spot_of(foot.cell).x).abs() <= 1
      )

      if is_cat or is_foot { continue }

      // A foothold's own marks show, and so does the chair over it.
      (char, style) = rows[y][x]
      if ground.holds_foot and not playthrough.has_fallen() {
        expect char == ' ' or style.color != paper
      }

      if scene.is_supported(spot) {
        (bright, dark) = if playthrough.has_fallen() {
          (Color.numbered(9), Color.red)
        } else {
          (Color.numbered(10), Color.green)
        }

        expect paper == if ground.holds_foot { bright } else { dark }
      } else if ground.holds_foot {
        expect paper is not :black | :usual
      } else if ground is :gutter | :gap | :slot | :flowers {
        expect paper == :black
      }
    }
  }
}

test "with TERM=xterm, nothing black holds a foot, and the patch is green" with scenarios {
  set_time_limit(300s)
  scenarios.run(main.main, autostart: false, settings: ["TERM=xterm"], () => {
    run = scenarios.start_command("", has_terminal: true)
    keys = walk[..each(60, 150, 302, 360)]
    scenarios.wait(1s)
    run.type_text(with_arrows(" " + keys))
    scenarios.wait(1s)
    expect_help_to_be_true(after(commands_for(keys)), shown_by(run.terminal_output())[2..])
  })
}

fn shown_in_16_colors(playthrough: Playthrough) -> List<List<(Char, Style)>> {
  var frame = Frame.new(map_size), display = tui.Display.new(tui.Modes { palette: :ansi16 })
  draw(edit frame, playthrough, :ansi16)
  shown_by(display.draw(frame))
}

test "in 16 colors the help is true all along a walk, and after any lift or fall from it" {
  set_time_limit(300s)
  var walker = after([]), seen = Set<Text>(), falls = 0
  for index, command in commands_for(walk) {
    walker.obey(command)
    if index % 4 != 0 { continue }

    var lifter = copy walker
    lifter.obey(:leg(Leg.all[index / 4 % Leg.all.size]))
    if lifter.has_fallen() { falls += 1 }
    for playthrough in [walker, lifter] {
      expect_help_to_be_true(playthrough, shown_in_16_colors(playthrough))
    }

    for cell in walker.shown_pose().seat.square_around(3) {
      seen.add(walker.night.town.ground(cell).name)
    }
  }

  expect falls > 0 and Ground.all.all(ground => seen.has(ground.name) or not ground.holds_foot)
}
