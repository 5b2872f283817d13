// The cat sleeps on one of the seat's nine cells, and slides downhill.
import ./grid { Point }
import ./rulebook { slides_along }

// The cat's place, from the middle of the seat. Its range keeps the cat on the seat.
pub type Across = Int where -1 <= it <= 1
pub data Cat { x: Across = 0, y: Across = 0 }

// How much higher the seat's east side is than its west, and its south side than its north.
pub data Tilt { east: Int, south: Int }

pub fn Cat.offset(self) -> Point { Point { x: @x, y: @y } }

// Returns the cat after it has slid one cell toward each side that's lower than the opposite one.
pub fn Cat.slid(self, tilt: Tilt) -> Cat {
  claim slides_along(@x, tilt.east, result.x) and slides_along(@y, tilt.south, result.y)

  // It never slides uphill, or along the level.
  claim result == self or altitude(result, tilt) < altitude(self, tilt)

  // It only stays put if no place on the seat is lower.
  claim if result == self {
    every other: Cat { altitude(self, tilt) <= altitude(other, tilt) }
  }

  Cat { x: downhill(@x, tilt.east), y: downhill(@y, tilt.south) }
}

// The rim of the seat stops the cat.
fn downhill(from: Across, rise: Int) -> Across { (from - rise.sign()).clamp(-1, 1) }

spec fn altitude(cat: Cat, tilt: Tilt) -> Int { cat.x * tilt.east + cat.y * tilt.south }

expect Cat {}.slid(Tilt { east: 0, south: 0 }) == Cat {}
expect Cat { x: -1, y: 1 }.slid(Tilt { east: -8, south: 0 }) == Cat { x: 0, y: 1 }
expect Cat { x: 1, y: 1 }.slid(Tilt { east: -1, south: 3 }) == Cat { x: 1, y: 0 }
