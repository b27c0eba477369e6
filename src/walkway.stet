// A rectangle where guests will walk. Its edges count as part of it.
import ./geometry { Spot }
import ./units { Cm }

pub data Walkway { top_left: Spot, bottom_right: Spot }
  where top_left.x < bottom_right.x and top_left.y < bottom_right.y

// A place on a line, from 0 at its start to 1 at its end. It's exact, so rounding can't lose a line
// that just touches a corner.
pub data Fraction { part: Cm, whole: Cm } where 1 <= whole and part <= whole

const line_start = Fraction { part: 0, whole: 1 }
const line_end = Fraction { part: 1, whole: 1 }

pub fn Fraction.is_at_most(self, other: Fraction) -> Bool {
  @part * other.whole <= other.part * @whole
}

pub fn Fraction.to_float(self) -> F64 { F64(@part) / F64(@whole) }

// A part of a line, which includes both of its ends.
pub data Stretch { start: Fraction, end: Fraction }

pub spec fn Stretch.includes(self, at: Fraction) -> Bool {
  @start.is_at_most(at) and at.is_at_most(@end)
}

// Returns the walkway that has these opposite corners, or none if it would have no area.
pub fn between(a: Spot, b: Spot) -> Walkway? {
  claim (result is none) == (a.x == b.x or a.y == b.y)
  claim if result is some(area) {
    area.contains(a)
      and area.contains(b)
      and area.bottom_right.x - area.top_left.x == (a.x - b.x).abs()
      and area.bottom_right.y - area.top_left.y == (a.y - b.y).abs()
  }

  if a.x == b.x or a.y == b.y { return none }
  Walkway {
    top_left: Spot { x: min(a.x, b.x), y: min(a.y, b.y) },
    bottom_right: Spot { x: max(a.x, b.x), y: max(a.y, b.y) },
  }
}

pub fn Walkway.contains(self, spot: Spot) -> Bool {
  claim result == @is_under(spot, spot, line_start)

  @top_left.x <= spot.x <= @bottom_right.x and @top_left.y <= spot.y <= @bottom_right.y
}

// Returns the spot of the walkway that's nearest to this one.
pub fn Walkway.nearest_to(self, spot: Spot) -> Spot {
  claim @contains(result)
  claim every other: Spot {
    if @contains(other) {
      spot.squared_distance(result) <= spot.squared_distance(other)
    }
  }

  Spot {
    x: spot.x.clamp(@top_left.x, @bottom_right.x),
    y: spot.y.clamp(@top_left.y, @bottom_right.y),
  }
}

// Whether the walkway is under this place on the line from one spot to another.
pub spec fn Walkway.is_under(self, from: Spot, to: Spot, at: Fraction) -> Bool {
  is_within(from.x, to.x, at, @top_left.x, @bottom_right.x)
    and is_within(from.y, to.y, at, @top_left.y, @bottom_right.y)
}

spec fn is_within(from: Int, to: Int, at: Fraction, low: Int, high: Int) -> Bool {
  low * at.whole <= from * at.whole + (to - from) * at.part <= high * at.whole
}

// Returns the part of the line from one spot to another that's over the walkway.
pub fn Walkway.stretch(self, from: Spot, to: Spot) -> Stretch? {
  // **Just the walkway.** It has every place that's over the walkway, and no other.
  claim every at: Fraction {
    @is_under(from, to, at) == (result is some(found) and found.includes(at))
  }

  claim if result is some(found) { found.start.is_at_most(found.end) }

  across = try stretch_on_axis(from.x, to.x, @top_left.x, @bottom_right.x)
  down = try stretch_on_axis(from.y, to.y, @top_left.y, @bottom_right.y)
  start = if across.start.is_at_most(down.start) { down.start } else { across.start }
  end = if across.end.is_at_most(down.end) { across.end } else { down.end }
  if start.is_at_most(end) { Stretch { start, end } } else { none }
}

fn stretch_on_axis(from: Cm, to: Cm, low: Cm, high: Cm) -> Stretch? {
  require low <= high

  claim every at: Fraction {
    is_within(from, to, at, low, high) == (result is some(found) and found.includes(at))
  }

  if max(from, to) < low or min(from, to) > high { return none }
  if from == to { return Stretch { start: line_start, end: line_end } }
  whole = (to - from).abs()
  (near, far) = if from < to { (low - from, high - from) } else { (from - high, from - low) }
  Stretch {
    start: Fraction { part: max(near, 0), whole },
    end: Fraction { part: min(far, whole), whole },
  }
}

// Returns the ends of that stretch as floats, for drawing.
pub fn Walkway.crossing(self, from: Spot, to: Spot) -> (F64, F64)? {
  @stretch(from, to).map(found => (found.start.to_float(), found.end.to_float()))
}
