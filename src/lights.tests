import ./fixtures { point_at }

// Two spans, of 4 m and 3 m, on a 10 m string.
fn corner() -> LightString {
  LightString.new(1000, point_at(0, 0), point_at(400, 0)).with_hook(point_at(400, 300))
}

test "each new span gets a little slack, and the rest is the far tail" {
  expect corner().pieces == [0, 404, 303, 293]
}

test "a string may be used up exactly, but no further" {
  expect corner().with_hook(point_at(100, 300)).pieces == [0, 400, 300, 300, 0]
  expect corner().with_hook(point_at(99, 300)) fails TooShort { missing: 1 }
}

test "a difference in height takes cord too" {
  expect LightString.new(500, point_at(0, 0, 0), point_at(400, 0, 300)).pieces == [0, 500, 0]
  expect LightString.new(500, point_at(0, 0, 0), point_at(400, 0, 301)) fails TooShort {
    missing: 1,
  }
}

test "slack moves between any two pieces" {
  var string = corner()
  string.shift_slack(1, 2, 4)
  string.shift_slack(3, 0, 90)
  expect string.pieces == [90, 400, 307, 203]
  expect string.slack(1) == 0 and string.slack(2) == 7 and string.slack(3) == 203
}

test "an unhooked span joins the tail" {
  shorter = corner().without_last_hook() else panic("it has two spans")
  expect shorter.pieces == [0, 404, 596] and shorter.without_last_hook() is none
}

test "another length changes the tail first, and then the slack" {
  expect corner().with_length(1500).pieces == [0, 404, 303, 793]
  expect corner().with_length(705).pieces == [0, 404, 301, 0]
  expect corner().with_length(500) fails TooShort { missing: 200 }
}

test "the far tail gives first, then the plug tail, and then the spans from the far end" {
  var string = corner()
  string.shift_slack(3, 0, 100)
  expect string.with_length(807).pieces == [100, 404, 303, 0]
  expect string.with_length(806).pieces == [99, 404, 303, 0]
  expect string.with_length(707).pieces == [0, 404, 303, 0]
  expect string.with_length(706).pieces == [0, 404, 302, 0]
  expect string.with_length(703).pieces == [0, 403, 300, 0]
  expect string.with_hook(point_at(200, 300)).pieces == [91, 404, 303, 202, 0]
  expect string.with_hook(point_at(108, 300)).pieces == [0, 404, 303, 293, 0]
}

test "spans keep their slack when a hook moves" {
  expect corner().with_hook_moved(point_at(400, 300), point_at(400, 500)).pieces
    == [0, 404, 503, 93]
  expect corner().with_hook_moved(point_at(400, 300), point_at(400, 700)) fails TooShort {
    missing: 100,
  }
}

test "a reversed string has the same pieces, from the other end" {
  expect corner().reversed().pieces == [293, 303, 404, 0]
  expect corner().reversed().first_hook() == point_at(400, 300)
}

test "a coil stays on its own end through every change to its string" {
  coils = Coils { plug: each(false, true), far: each(false, true) }
  var string = corner()
  if coils.plug { string.toggle_coil(0) }
  if coils.far { string.toggle_coil(3) }
  expect string.coils == coils and string.pieces == corner().pieces
  expect string.with_hook(point_at(300, 300)).coils == coils
  expect string.without_last_hook()?.coils == coils
  expect string.with_length(1500).coils == coils
  expect string.with_hook_moved(point_at(400, 300), point_at(400, 500)).coils == coils
  expect string.reversed().coils == Coils { plug: coils.far, far: coils.plug }
  string.shift_slack(3, 0, 293)
  expect string.coils == coils
}

test "more slack makes a span hang lower" {
  var string = corner()
  expect string.curve(1).lowest() == 275
  string.shift_slack(3, 1, 36)
  expect string.curve(1).lowest() == 219
}
