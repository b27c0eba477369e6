// The curve that a cord makes under its own weight. All lengths are in centimeters.
//
// A place along a span is a *fraction* of the way across the plan, from 0 at its first hook to 1 at
// its second.
import ./geometry { Point, taut_length }
import ./units { Cm }

// A sagging cord follows y = radius * cosh((x - vertex) / radius), raised to meet its hooks. The
// vertex is beyond a hook if the cord only climbs or only falls.
type Shape = straight | sagging(radius: F64, vertex: F64)

pub type Curve {
  pub readonly run: F64,  // the distance between the hooks on the plan
  start_height: F64,
  end_height: F64,
  length: F64,
  shape: Shape,
}

pub fn Curve.new(from: Point, to: Point, length: Cm) -> Curve {
  require from.spot != to.spot and length >= taut_length(from, to)

  squared_run = from.spot.squared_distance(to.spot)
  run = F64(squared_run).sqrt()
  rise = to.height - from.height
  squared_level_length = length * length - rise * rise
  shape: Shape = if squared_level_length == squared_run {
    :straight
  } else {
    radius = run / (2.0 * solve_sinh_ratio(F64(squared_level_length).sqrt() / run))
    :sagging(radius, run / 2.0 - radius * (F64(rise) / F64(length)).atanh())
  }

  Curve {
    run,
    start_height: F64(from.height),
    end_height: F64(to.height),
    length: F64(length),
    shape,
  }
}

// Returns the z for which sinh(z) / z is `ratio`, by bisection. The longest cord over the shortest
// run has a ratio of 100,000, and a z below 15.
fn solve_sinh_ratio(ratio: F64) -> F64 {
  var low = 0.0, high = 16.0
  for _ in 0..56 {
    middle = (low + high) / 2.0
    if middle.sinh() < ratio * middle { low = middle } else { high = middle }
  }

  high
}

pub fn Curve.is_straight(self) -> Bool { @shape is :straight }

// This is negative where the cord would go through the ground.
pub fn Curve.height_at(self, fraction: F64) -> F64 {
  // Rounding mustn't put a hook that's exactly at head height below it.
  if fraction == 1.0 { return @end_height }

  match @shape {
    :straight => @start_height + (@end_height - @start_height) * fraction
    :sagging(radius, vertex) => {
      // This is a difference of two cosh values, written so that a nearly taut cord keeps its
      // digits.
      half = fraction * @run / 2.0
      @start_height + 2.0 * radius * ((half - vertex) / radius).sinh() * (half / radius).sinh()
    }
  }
}

// Returns the fraction at which the cord is lowest, from one fraction to another.
pub fn Curve.lowest_at(self, start: F64, end: F64) -> F64 {
  match @shape {
    :straight => if @start_height <= @end_height { start } else { end }
    :sagging(_, vertex) => (vertex / @run).clamp(start, end)
  }
}

// Returns the height there, rounded down.
pub fn Curve.lowest_between(self, start: F64, end: F64) -> Int {
  @height_at(@lowest_at(start, end)).floor().to_int() else panic("a cord's height is finite")
}

pub fn Curve.lowest(self) -> Int { @lowest_between(0.0, 1.0) }

// Returns the fraction that's reached after this much cord.
pub fn Curve.fraction_after(self, cord: F64) -> F64 {
  match @shape {
    :straight => cord / @length
    :sagging(radius, vertex) =>
      (vertex + radius * (cord / radius - (vertex / radius).sinh()).asinh()) / @run
  }
}
