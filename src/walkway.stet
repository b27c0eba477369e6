// A rectangle where guests will walk. Its edges count as part of it.
import ./geometry { Spot }

pub data Walkway { top_left: Spot, bottom_right: Spot }
  where top_left.x < bottom_right.x and top_left.y < bottom_right.y

// Returns the walkway that has these opposite corners, or none if it would have no area.
pub fn between(a: Spot, b: Spot) -> Walkway? {
  if a.x == b.x or a.y == b.y { return none }
  Walkway {
    top_left: Spot { x: min(a.x, b.x), y: min(a.y, b.y) },
    bottom_right: Spot { x: max(a.x, b.x), y: max(a.y, b.y) },
  }
}

pub fn Walkway.contains(self, spot: Spot) -> Bool {
  @top_left.x <= spot.x <= @bottom_right.x and @top_left.y <= spot.y <= @bottom_right.y
}

// Returns the fractions at which the line from one spot to another enters the walkway and leaves
// it. Each is one division of whole numbers, so rounding can't lose a line that just touches a
// corner.
pub fn Walkway.crossing(self, from: Spot, to: Spot) -> (F64, F64)? {
  across = try crossing_on_axis(from.x, to.x, @top_left.x, @bottom_right.x)
  down = try crossing_on_axis(from.y, to.y, @top_left.y, @bottom_right.y)
  (start, end) = (max(across.0, down.0), min(across.1, down.1))
  if start <= end { (start, end) } else { none }
}

fn crossing_on_axis(from: Int, to: Int, low: Int, high: Int) -> (F64, F64)? {
  if max(from, to) < low or min(from, to) > high { return none }
  if from == to { return (0.0, 1.0) }
  at_low = F64(low - from) / F64(to - from)
  at_high = F64(high - from) / F64(to - from)
  (max(min(at_low, at_high), 0.0), min(max(at_low, at_high), 1.0))
}
