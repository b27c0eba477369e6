// How low a string hangs over the walkways, and whether its tails could lie on them.
import ./geometry { Point, Spot, reaches }
import ./lights { LightString }
import ./plan { Plan }
import ./walkway { Fraction, Stretch, Walkway }

// How far below its hook a coil reaches, if it has that much cord.
const coil_depth = 30

spec fn is_coil(string: LightString, tail: Size) -> Bool {
  if tail == 0 { string.coils.plug } else { string.coils.far }
}

// Returns the height of the straight line between two hooks, rounded down.
spec fn line_height(from: Point, to: Point, at: Fraction) -> Int {
  from.height + ((to.height - from.height) * at.part).floor_div(at.whole)
}

// Whether a span is exactly as long as that line.
spec fn is_straight(string: LightString, span: Size) -> Bool {
  (from, to) = string.ends(span)
  (across, down) = (to.spot.x - from.spot.x, to.spot.y - from.spot.y)
  rise = to.height - from.height
  string.pieces[span] * string.pieces[span] == across * across + down * down + rise * rise
}

// Returns the height of the lowest part of a piece that's over this walkway, or none if no part is.
// A bulb could be anywhere, so this allows for one that hangs `drop` below the cord.
pub fn over(string: LightString, piece: Size, walkway: Walkway, drop: Size) -> Size? {
  require piece < string.pieces.size

  // A tail hangs straight down from its hook, and by 30 cm at most if it's coiled.
  claim if piece == 0 or piece == string.hooks.size {
    hook = string.hooks[max(piece - 1, 0)]
    depth = if is_coil(string, piece) {
      min(string.pieces[piece], 30)
    } else {
      string.pieces[piece]
    }

    (result is not none) == walkway.contains(hook.spot)
      and if result is some(height) { height == max(hook.height - depth - drop, 0) }
  }

  // **No crossing is missed.** A span has a height if any part of it is over the walkway, and
  // that's never above the straight line between its hooks.
  claim if string.is_span(piece) {
    (from, to) = string.ends(piece)
    every at: Fraction {
      if walkway.is_under(from.spot, to.spot, at) {
        result is some(height) and height <= max(line_height(from, to, at) - drop, 0)
      }
    }
  }

  // It has none otherwise. If it's straight, its height is that of a part that's over the walkway.
  claim if string.is_span(piece) and result is some(height) {
    (from, to) = string.ends(piece)
    any at: Fraction {
      walkway.is_under(from.spot, to.spot, at)
        and if is_straight(string, piece) { height == max(line_height(from, to, at) - drop, 0) }
    }
  }

  // A span that's on the ground blocks the walkway.
  claim if is_grounded(string, piece) and result is some(height) { height == 0 }

  cord_height = try if string.is_span(piece) {
    span_over(string, piece, walkway)
  } else {
    tail_over(string, piece, walkway)
  }

  max(cord_height - drop, 0)
}

fn tail_over(string: LightString, piece: Size, walkway: Walkway) -> Int? {
  if walkway.contains(string.ends(piece).0.spot) { tail_end(string, piece) } else { none }
}

fn span_over(string: LightString, span: Size, walkway: Walkway) -> Int? {
  (from, to) = string.ends(span)
  stretch = try walkway.stretch(from.spot, to.spot)

  // A cord that rests on the ground no longer follows its curve, and could be lying anywhere.
  if is_grounded(string, span) { return 0 }

  // Floats could put a straight cord that's exactly at head height just below it.
  straight = lowest_on_line(from, to, stretch)
  curve = string.curve(span)
  if curve.is_straight() { return straight }
  min(straight, curve.lowest_between(stretch.start.to_float(), stretch.end.to_float()))
}

fn lowest_on_line(from: Point, to: Point, stretch: Stretch) -> Int {
  claim result == line_height(from, to, stretch.start)
    or result == line_height(from, to, stretch.end)
  claim every at: Fraction {
    if stretch.includes(at) { result <= line_height(from, to, at) }
  } by {
    line_is_monotonic(from, to, stretch.start, at)
    line_is_monotonic(from, to, at, stretch.end)
  }

  at = if from.height <= to.height { stretch.start } else { stretch.end }
  (from.height * (at.whole - at.part) + to.height * at.part) / at.whole
}

// A straight line only climbs or only falls, so any stretch of it is lowest at one end.
proof fn line_is_monotonic(from: Point, to: Point, earlier: Fraction, later: Fraction) {
  require earlier.is_at_most(later)

  claim if from.height <= to.height {
    line_height(from, to, earlier) <= line_height(from, to, later)
  } else {
    line_height(from, to, earlier) >= line_height(from, to, later)
  }

  rise = to.height - from.height
  if rise >= 0 {
    floor_keeps_order(rise * earlier.part, earlier.whole, rise * later.part, later.whole)
  } else {
    floor_keeps_order(rise * later.part, later.whole, rise * earlier.part, earlier.whole)
  }
}

proof fn floor_keeps_order(a: Int, b: Int, c: Int, d: Int) {
  require b > 0 and d > 0 and a * d <= c * b

  claim a.floor_div(b) <= c.floor_div(d)

  floor = a.floor_div(b)
  prove floor * b * d <= a * d
}

// Returns the height of a piece's lowest part, whatever is under it.
pub fn lowest(string: LightString, piece: Size, drop: Size) -> Size {
  cord_height = if string.is_span(piece) {
    string.curve(piece).lowest()
  } else {
    tail_end(string, piece)
  }

  max(cord_height - drop, 0)
}

// Returns the height that a tail's cord would reach down to, if the ground didn't stop it.
pub fn tail_end(string: LightString, piece: Size) -> Int {
  cord = string.pieces[piece]
  string.ends(piece).0.height - if string.is_coiled(piece) { min(cord, coil_depth) } else { cord }
}

// Whether a span lies on the ground, because of its slack or because both of its hooks are there.
pub fn is_grounded(string: LightString, piece: Size) -> Bool {
  if not string.is_span(piece) { return false }
  curve = string.curve(piece)
  (from, to) = string.ends(piece)
  if curve.is_straight() { from.height == 0 and to.height == 0 } else { curve.lowest() < 0 }
}

// Returns a piece's least height over any walkway, or none if it's over none.
pub fn least(plan: Plan, string: LightString, piece: Size) -> Size? {
  require piece < string.pieces.size

  claim every walkway in plan.walkways {
    if over(string, piece, walkway, plan.site.bulbs.drop) is some(height) {
      result is some(found) and found <= height
    }
  }

  claim if result is some(found) {
    plan.walkways.any(walkway => over(string, piece, walkway, plan.site.bulbs.drop) == found)
  }

  plan.walkways.filter_map(walkway => over(string, piece, walkway, plan.site.bulbs.drop)).min()
}

// Whether a piece leaves guests enough room, and its least height over any walkway.
pub type Clearance = over_no_walkway | enough(height: Size) | too_low(height: Size)

pub fn clearance(plan: Plan, string: LightString, piece: Size) -> Clearance {
  require piece < string.pieces.size

  claim match result {
    :over_no_walkway => least(plan, string, piece) is none
    :enough(height) => least(plan, string, piece) == height and height >= plan.site.head_height
    :too_low(height) => least(plan, string, piece) == height and height < plan.site.head_height
  }

  height = least(plan, string, piece) else return :over_no_walkway
  if plan.site.is_too_low(height) { :too_low(height) } else { :enough(height) }
}

// The part of a loose tail that's on the ground is its length less its hook's height. A coil is
// tied, so it has none, however low its hook is.
pub spec fn cord_on_ground(string: LightString, tail: Size) -> Int {
  if is_coil(string, tail) {
    0
  } else {
    string.pieces[tail] - string.hooks[max(tail - 1, 0)].height
  }
}

// Whether a piece is a tail with cord on the ground, which could lie on some spot of a walkway.
pub spec fn could_trip(plan: Plan, string: LightString, piece: Size) -> Bool {
  (piece == 0 or piece == string.hooks.size) and {
    (cord, foot) = (cord_on_ground(string, piece), string.hooks[max(piece - 1, 0)].spot)
    cord > 0 and any walkway in plan.walkways {
      any spot: Spot {
        walkway.contains(spot)
          and reaches(cord, Point { spot: foot, height: 0 }, Point { spot, height: 0 })
      }
    }
  }
}

// Returns how much of a tail is on the ground, if that's enough to reach a walkway.
pub fn trailing(plan: Plan, string: LightString, piece: Size) -> Size? {
  require piece < string.pieces.size

  claim (result is not none) == could_trip(plan, string, piece)
  claim if result is some(cord) { cord == cord_on_ground(string, piece) }

  if string.is_span(piece) or string.is_coiled(piece) { return none }
  cord = -tail_end(string, piece)
  foot = string.ends(piece).0.spot
  is_in_reach = cord > 0
    and plan.walkways.any(walkway => foot.squared_distance(walkway.nearest_to(foot)) <= cord * cord)
  if is_in_reach { cord } else { none }
}
