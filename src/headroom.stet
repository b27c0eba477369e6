// How low a string hangs over the walkways.
import ./lights { LightString }
import ./plan { Plan }
import ./walkway { Walkway }

// Returns the height of the lowest part of a piece that's over this walkway, or none if no part is.
// A bulb could be anywhere, so this allows for one that hangs `drop` below the cord.
pub fn over(string: LightString, piece: Size, walkway: Walkway, drop: Size) -> Size? {
  require piece < string.pieces.size

  // A tail hangs straight down from its hook.
  claim if piece == 0 or piece == string.hooks.size {
    hook = string.hooks[max(piece - 1, 0)]
    (result is not none) == walkway.contains(hook.spot)
      and if result is some(height) { height == max(hook.height - string.pieces[piece] - drop, 0) }
  }

  cord = try if string.is_span(piece) {
    span_over(string, piece, walkway)
  } else {
    tail_over(string, piece, walkway)
  }

  max(cord - drop, 0)
}

fn tail_over(string: LightString, piece: Size, walkway: Walkway) -> Int? {
  if walkway.contains(string.ends(piece).0.spot) { tail_end(string, piece) } else { none }
}

fn span_over(string: LightString, span: Size, walkway: Walkway) -> Int? {
  (start, end) = try walkway.crossing(string.hooks[span - 1].spot, string.hooks[span].spot)

  // A cord that rests on the ground no longer follows its curve, and could be lying anywhere.
  if is_grounded(string, span) { 0 } else { string.curve(span).lowest_between(start, end) }
}

// Returns the height of a piece's lowest part, whatever is under it.
pub fn lowest(string: LightString, piece: Size, drop: Size) -> Size {
  cord = if string.is_span(piece) { string.curve(piece).lowest() } else { tail_end(string, piece) }
  max(cord - drop, 0)
}

fn tail_end(string: LightString, piece: Size) -> Int {
  string.ends(piece).0.height - string.pieces[piece]
}

// Whether a span has so much slack that it lies on the ground.
pub fn is_grounded(string: LightString, piece: Size) -> Bool {
  string.is_span(piece) and string.curve(piece).lowest() < 0
}

// Returns a piece's least height over any walkway, or none if it's over none.
pub fn least(plan: Plan, string: LightString, piece: Size) -> Size? {
  require piece < string.pieces.size

  claim every walkway in plan.walkways {
    if over(string, piece, walkway, plan.site.bulbs.drop) is some(height) {
      result is some(found) and found <= height
    }
  }

  plan.walkways.filter_map(walkway => over(string, piece, walkway, plan.site.bulbs.drop)).min()
}
