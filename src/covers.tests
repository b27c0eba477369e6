import ./geometry { Point, Spot }
import ./units { Cm }

fn route(stops: [(Cm, Cm)]) -> Extension {
  spots = stops.map(((x, y)) => Spot { x, y })
  Extension {
    outlet: Point { spot: spots[0], height: 40 },
    bends: copy spots[1..spots.size - 1],
    end: Point { spot: spots[spots.size - 1], height: 300 },
  }
}

fn area(left: Cm, right: Cm, top: Cm, bottom: Cm) -> Walkway {
  Walkway { top_left: Spot { x: left, y: top }, bottom_right: Spot { x: right, y: bottom } }
}

test "a route may cross a walkway, follow its edge, touch it or miss it" {
  path = [area(200, 400, 100, 600)]
  expect length_on(route([(0, 300), (500, 300)]), path) == 200
  expect length_on(route([(400, 800), (400, 0)]), path) == 500
  expect length_on(route([(401, 800), (401, 0)]), path) is none
  expect length_on(route([(0, 0), (200, 100)]), path) == 0
  expect length_on(route([(0, 0), (200, 300), (200, 300), (0, 800)]), path) == 0
  expect length_on(route([(0, 300), (500, 300), (0, 300)]), path) == 400
}

test "overlaps count once, and a leg is rounded up once for all of its walkways" {
  leg = route([(0, 0), (600, 800)])
  (a, b) = (area(100, 200, 0, 800), area(400, 500, 0, 800))
  expect length_on(leg, [a]) == 167 and length_on(leg, [a, a]) == 167
  expect length_on(leg, [b, a, area(150, 160, 0, 800), area(200, 300, 0, 800)]) == 500
}

test "the longest leg is measured exactly" {
  leg = route([(0, 0), (100_000, 99_999)])
  expect length_on(leg, [area(0, 100_000, 0, 100_000)]) == 141_421
  expect length_on(leg, [area(0, 1, 0, 100_000)]) == 2
}

// Few places, so that legs often touch edges and corners. They're 37 cm apart.
type Near = Int where 0 <= it <= 6
data Ends { from_x: Near, from_y: Near, to_x: Near, to_y: Near }

// The model walks the leg in 120ths, and meets every edge at an even one. So each odd one stands
// for a sixtieth of the leg.
test "a leg's length on walkways is what a walk along it finds" (ends: Ends, corners: List<Ends>) {
  areas = corners.first_items(4).filter_map(at => {
    walkway.between(
      Spot { x: 37 * at.from_x, y: 37 * at.from_y },
      Spot { x: 37 * at.to_x, y: 37 * at.to_y },
    )
  })

  (x, y) = (37 * ends.from_x, 37 * ends.from_y)
  (across, down) = (37 * ends.to_x - x, 37 * ends.to_y - y)
  var is_touched = false, sixtieths = 0, length = 0
  for step in 0..=120 {
    is_on = areas.any(on => {
      120 * on.top_left.x <= 120 * x + across * step <= 120 * on.bottom_right.x
        and 120 * on.top_left.y <= 120 * y + down * step <= 120 * on.bottom_right.y
    })

    if is_on { is_touched = true }
    if is_on and step % 2 == 1 { sixtieths += 1 }
  }

  while length.pow(2) < across.pow(2) + down.pow(2) { length += 1 }
  expect length_on(route([(x, y), (x + across, y + down)]), areas)
    == if is_touched { some((sixtieths * length + 59) / 60) } else { none }
}
