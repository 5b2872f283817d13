// Places on the grid, seen from above. x grows to the east, and y to the south.

pub data Point { x: Int, y: Int }

pub fn Point.plus(self, other: Point) -> Point { Point { x: @x + other.x, y: @y + other.y } }

pub fn Point.minus(self, other: Point) -> Point { Point { x: @x - other.x, y: @y - other.y } }

pub fn Point.times(self, factor: Int) -> Point { Point { x: @x * factor, y: @y * factor } }

pub fn Point.length_squared(self) -> Int { @x * @x + @y * @y }

// Returns the points that are at most `radius` away on each axis, row by row.
pub fn Point.square_around(self, radius: Int) -> List<Point> {
  claim every point: Point {
    result.has(point) == (-radius <= point.x - @x <= radius and -radius <= point.y - @y <= radius)
  }

  var points = List<Point>()
  for y in -radius..radius + 1 {
    invariant every point: Point {
      points.has(point) == (-radius <= point.x - @x <= radius and -radius <= point.y - @y < y)
    }

    spec rows_above = points
    for x in -radius..radius + 1 {
      invariant every point: Point {
        points.has(point)
          == (rows_above.has(point) or (point.y - @y == y and -radius <= point.x - @x < x))
      }

      points.push(@plus(Point { x, y }))
    }
  }

  points
}

pub table Direction | step: Point {
  north             | Point { x: 0, y: -1 }
  south             | Point { x: 0, y: 1 }
  west              | Point { x: -1, y: 0 }
  east              | Point { x: 1, y: 0 }
}
