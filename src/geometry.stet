// Places in the courtyard.
import ./units { Cm }

// A place on the plan, measured across and down from its top left corner.
pub data Spot { x: Cm, y: Cm }

// A place in the air.
pub data Point { spot: Spot, height: Cm }

// Returns the square of the distance between two spots, which is exact.
pub fn Spot.squared_distance(self, other: Spot) -> Size {
  (@x - other.x) * (@x - other.x) + (@y - other.y) * (@y - other.y)
}

// Whether a cord of this length is at least as long as the straight line between two points.
pub spec fn reaches(length: Int, a: Point, b: Point) -> Bool {
  across = a.spot.x - b.spot.x
  down = a.spot.y - b.spot.y
  rise = a.height - b.height
  length >= 0 and length * length >= across * across + down * down + rise * rise
}

// Returns the fewest whole centimeters of cord that reach from one point to the other.
pub fn taut_length(a: Point, b: Point) -> Size {
  claim reaches(result, a, b) and not reaches(result - 1, a, b)

  squared = a.spot.squared_distance(b.spot) + (a.height - b.height) * (a.height - b.height)
  root = squared.isqrt()
  if root * root == squared { root } else { root + 1 }
}

test "a taut length is rounded up" {
  corner = Point { spot: Spot { x: 0, y: 0 }, height: 0 }
  expect taut_length(corner, Point { spot: Spot { x: 200, y: 300 }, height: 600 }) == 700
  expect taut_length(corner, Point { spot: Spot { x: 700, y: 1 }, height: 0 }) == 701
}
