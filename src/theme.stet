// Every color on the screen. Numbers are among the terminal's 256 colors. A terminal that has only
// 16 is sent the nearest of those, unless `patch_over` or `Shades.in_16_colors` chooses another.
import colors { ColorSupport }
import extra/tui { Color, Style }
import ./town { Ground, Tile }

pub table Tone | style: Style {
  calm         | Style {}
  glad         | Style { color: :green, bold: true }
  worried      | Style { color: :red, bold: true }
}

// In the header and the side panel.
pub const urgent_clock = Color.red
pub const route_marker = Color.yellow
pub const brace_status = Color.cyan

// On the map and the cards. A leg is `good` if it holds, and `bad` if it tips.
pub const good = Color.numbered(120)
pub const bad = Color.numbered(203)
pub const raised = Color.numbered(228)
pub const fur = Color.numbered(214)
pub const wood = Color.numbered(180)
pub const brace = Color.numbered(117)
pub const weight = Color.numbered(231)
pub const ledge = Color.numbered(252)
pub const black = Color.numbered(16)

const light_green = Color.numbered(29)
const dark_green = Color.numbered(22)
const light_red = Color.numbered(160)
const dark_red = Color.numbered(124)
const bright_green = Color.numbered(10)

// The patch that the supports hold up. A small mark on it is drawn in `mark_ink`, if there is one.
pub data Patch { paper: Color, mark_ink: Color? = none }

// Footholds stay lighter than holes. Of 16 colors, the nearest to the light green is cyan, so
// bright green takes its place, and a pale mark would be lost on that.
pub table patch_over(is_foothold: Bool, has_fallen: Bool, palette: ColorSupport) -> Patch {
  true  | true  | _       => Patch { paper: light_red }
  false | true  | _       => Patch { paper: dark_red }
  true  | false | :ansi16 => Patch { paper: bright_green, mark_ink: black }
  false | false | :ansi16 => Patch { paper: :green }
  true  | false | _       => Patch { paper: light_green }
  false | false | _       => Patch { paper: dark_green }
}

data Shades { ink: u8, paper: u8 }

table shades_of(ground: Ground) -> Shades {
  :paving      => Shades { ink: 245, paper: 238 }
  :under_table => Shades { ink: 189, paper: 61 }
  :curb        => Shades { ink: 250, paper: 241 }
  :road        => Shades { ink: 242, paper: 236 }
  :cobble      => Shades { ink: 243, paper: 237 }
  :high_cobble => Shades { ink: 249, paper: 239 }
  :bar         => Shades { ink: 110, paper: 238 }
  :stair       => Shades { ink: 249, paper: 240 }
  :sand        => Shades { ink: 180, paper: 94 }
  :surf        => Shades { ink: 231, paper: 31 }
  :gutter      => Shades { ink: 24, paper: 16 }
  :gap         => Shades { ink: 16, paper: 16 }
  :slot        => Shades { ink: 236, paper: 16 }
  :flowers     => Shades { ink: 175, paper: 16 }
  :water       => Shades { ink: 32, paper: 17 }
  :wall        => Shades { ink: 95, paper: 234 }
  :railing     => Shades { ink: 109, paper: 16 }
  :edge        => Shades { ink: 16, paper: 16 }
}

// The grays are the colors from here to 255.
const darkest_gray = 232
const white = 7
const bright_black = 8

pub fn ink_and_paper(tile: Tile, palette: ColorSupport) -> (Color, Color) {
  var shades = shades_of(tile.ground)

  // Lower stairs are darker, to show which way is down.
  if tile.ground is :stair { shades.paper = u8(darkest_gray + 1 + tile.height / 2) }
  if palette is :ansi16 and tile.ground.holds_foot { shades = shades.in_16_colors() }
  (:numbered(shades.ink), :numbered(shades.paper))
}

// The darker grays would be black, and the middle ones would all be the same. So a gray foothold is
// bright black, with white marks.
fn Shades.in_16_colors(self) -> Shades {
  Shades {
    ink: if @ink >= darkest_gray { white } else { @ink },
    paper: if @paper >= darkest_gray { bright_black } else { @paper },
  }
}

test "nothing black holds a foot, as the help says" {
  ground = each(Ground.all)
  expect not (ground.holds_foot and shades_of(ground).paper == 16)
}
