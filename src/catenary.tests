import ./fixtures { point_at }

const links = 100

type Reach = Int where 1 <= it <= 3000
type Height = Int where 0 <= it <= 1000
type Slack = Int where 0 <= it <= 1000

// A plain model, which knows statics but not the catenary's formula. The cord is a chain of equal
// links. Each is pulled sideways by the same force, and upward by the weight of the links before it
// less what the first hook carries. Returns each joint's offset from the first hook.
fn chain_joints(length: F64, pull: F64, carried: F64) -> List<(F64, F64)> {
  var joints: List<(F64, F64)> = [(0.0, 0.0)], x = 0.0, y = 0.0
  for link in 0..links {
    lift = (F64(link) + 0.5) / F64(links) - carried
    force = (pull * pull + lift * lift).sqrt()
    x += length / F64(links) * pull / force
    y += length / F64(links) * lift / force
    joints.push((x, y))
  }

  joints
}

// Returns the value between `low` and `high` at which `is_too_low` stops being true.
fn search(low: F64, high: F64, is_too_low: fn(F64) -> Bool) -> F64 {
  var below = low, above = high
  for _ in 0..30 {
    middle = (below + above) / 2.0
    if is_too_low(middle) { below = middle } else { above = middle }
  }

  above
}

// Finds the forces that bring the chain's last joint to the second hook.
fn hung_chain(length: F64, run: F64, rise: F64) -> List<(F64, F64)> {
  pull = search(0.0, 20.0, tried => {
    chain_joints(length, tried, carried_for(length, tried, rise))[links].0 < run
  })

  chain_joints(length, pull, carried_for(length, pull, rise))
}

fn carried_for(length: F64, pull: F64, rise: F64) -> F64 {
  search(-50.0, 50.0, tried => chain_joints(length, pull, tried)[links].1 > rise)
}

test "the curve matches a chain of small links, to a millimeter" {
  rise = each(-250, 0, 40, 300)
  length = taut_length(point_at(0, 0, 300), point_at(600, 0, 300 + rise)) + each(1, 10, 300)
  curve = Curve.new(point_at(0, 0, 300), point_at(600, 0, 300 + rise), length)
  for joint, (x, y) in hung_chain(F64(length), 600.0, F64(rise)) {
    expect curve.height_at(x / 600.0).is_near(300.0 + y, 0.1)
    expect (600.0 * curve.fraction_after(F64(length * joint) / F64(links))).is_near(x, 0.1)
  }
}

test "the textbook cable: 80 m between 50 m poles clears 20 m once they're 45.405 m apart" {
  expect Curve.new(point_at(0, 0, 5000), point_at(4540, 0, 5000), 8000).lowest() == 1999
  expect Curve.new(point_at(0, 0, 5000), point_at(4541, 0, 5000), 8000).lowest() == 2000
}

test "a taut cord is a straight line" {
  curve = Curve.new(point_at(0, 0, 0), point_at(400, 0, 300), 500)
  expect curve.height_at(0.5) == 150.0 and curve.lowest() == 0
  expect curve.lowest_between(0.25, 0.5) == 75 and curve.fraction_after(125.0) == 0.25
  expect Curve.new(point_at(0, 0, 300), point_at(400, 0, 0), 500).lowest_between(0.25, 0.5) == 150
}

test "the extremes have sensible curves" {
  expect Curve.new(point_at(0, 0, 50_000), point_at(1, 0, 50_000), 100_000).lowest() == 0
  expect Curve.new(point_at(0, 0, 0), point_at(1, 0, 99_999), 100_000).lowest() == -1

  // A shallow sag is the square root of 3/8 of the span times the slack.
  expect Curve.new(point_at(0, 0, 300), point_at(99_999, 0, 300), 100_000).lowest() == 300 - 194
}

test "the curve joins its hooks, and is as long as its cord" (
  run: Reach,
  start: Height,
  end: Height,
  slack: Slack,
) {
  length = taut_length(point_at(0, 0, start), point_at(run, 0, end)) + slack
  curve = Curve.new(point_at(0, 0, start), point_at(run, 0, end), length)
  expect curve.height_at(0.0) == F64(start)
  expect curve.height_at(curve.fraction_after(F64(length))).is_near(F64(end), 0.01)

  var measured = 0.0, previous = 0.0
  for step in 1..=400 {
    next = curve.fraction_after(F64(length * step) / 400.0)
    measured += ((next - previous) * F64(run)).hypot(
      curve.height_at(next) - curve.height_at(previous)
    )
    previous = next
  }

  // A chord can cut the corner at the bottom, and lose one step.
  expect measured.is_near(F64(length), F64(length) / 400.0)
}

test "no point is below the lowest" (
  run: Reach,
  start: Height,
  end: Height,
  slack: Slack,
  cut: u8,
) {
  curve = Curve.new(
    point_at(0, 0, start),
    point_at(run, 0, end),
    taut_length(point_at(0, 0, start), point_at(run, 0, end)) + slack,
  )
  for step in 0..=255 {
    height = curve.height_at(F64(step) / 255.0) + 1e-6
    if step <= cut {
      expect height >= F64(curve.lowest_between(0.0, F64(cut) / 255.0))
    }

    if step >= cut {
      expect height >= F64(curve.lowest_between(F64(cut) / 255.0, 1.0))
    }
  }
}
