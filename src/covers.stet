// How much of an extension lies on the walkways, where it needs cable covers.
import ./extension { Extension, Leg }
import ./walkway { Fraction, Stretch, Walkway }

// Whether some place on some leg is on a walkway, edges included.
pub spec fn touches(extension: Extension, walkways: [Walkway]) -> Bool {
  any at in 0..extension.bends.size + 1 { leg_touches(extension.leg(at), walkways) }
}

spec fn leg_touches(leg: Leg, walkways: [Walkway]) -> Bool {
  any area in walkways {
    any place: Fraction { area.is_under(leg.from, leg.to, place) }
  }
}

// Returns the length that's on walkways, or none if the route touches none. A mere touch is 0.
pub fn length_on(extension: Extension, walkways: [Walkway]) -> Size? {
  claim (result is not none) == touches(extension, walkways)

  lengths = extension.legs().filter_map(leg => for_leg(leg, walkways))
  if lengths.is_empty() { none } else { lengths.sum() }
}

fn for_leg(leg: Leg, walkways: [Walkway]) -> Size? {
  claim (result is not none) == leg_touches(leg, walkways)

  stretches = walkways.filter_map(area => area.stretch(leg.from, leg.to))
  if stretches.is_empty() { return none }

  // Cut into this many steps, a leg meets every edge at the end of one, so the share is exact.
  steps = max((leg.to.x - leg.from.x).abs(), 1) * max((leg.to.y - leg.from.y).abs(), 1)
  (steps_in(stretches, steps) * leg.length()).ceil_div(steps)
}

// Counts the steps of a line that are in any of these stretches, once each.
fn steps_in(stretches: [Stretch], steps: Size) -> Size {
  ranges = stretches.map(stretch => (step_at(stretch.start, steps), step_at(stretch.end, steps)))
  var count = 0, reached = 0
  for (start, end) in ranges.sorted() {
    if end <= reached { continue }
    count += end - max(start, reached)
    reached = end
  }

  count
}

fn step_at(place: Fraction, steps: Size) -> Size { steps * place.part / place.whole }
