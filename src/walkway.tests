// Few places, so that lines often touch edges and corners.
type Near = Int where 0 <= it <= 6

fn spot(x: Near, y: Near) -> Spot { Spot { x, y } }

const middle = Walkway { top_left: Spot { x: 2, y: 2 }, bottom_right: Spot { x: 4, y: 5 } }

expect between(spot(4, 2), spot(2, 5)) == middle
expect between(spot(4, 2), spot(4, 5)) is none

test "a line crosses a walkway, runs along its edge or touches its corner" {
  expect middle.crossing(spot(5, 3), spot(1, 3)) == (0.25, 0.75)
  expect middle.crossing(spot(2, 3), spot(2, 4)) == (0.0, 1.0)
  expect middle.crossing(spot(0, 4), spot(4, 0)) == (0.5, 0.5)
  expect middle.crossing(spot(0, 3), spot(3, 0)) is none
}

test "a crossing has just the parts of a line that are on the walkway" (
  a: Near,
  b: Near,
  c: Near,
  d: Near,
) {
  crossing = middle.crossing(spot(a, b), spot(c, d))

  // Every edge is met at a whole number of sixtieths, so whole numbers can decide.
  for step in 0..=120 {
    x = 120 * a + (c - a) * step
    y = 120 * b + (d - b) * step
    is_crossing = crossing is some((start, end)) and start <= F64(step) / 120.0 <= end
    expect is_crossing == (240 <= x <= 480 and 240 <= y <= 600)
  }
}
