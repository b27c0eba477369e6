import ./fixtures { anchor, coiled, extended, first, marked, strung, tangled, wired }
import ./geometry { Point, Spot }
import ./site { Site }
import ./units { Cm }
import ./walkway { Walkway }

// A walkway that runs down the courtyard, under the row of anchors.
fn aisle(from_x: Cm, to_x: Cm) -> Walkway {
  Walkway { top_left: Spot { x: from_x, y: 0 }, bottom_right: Spot { x: to_x, y: 800 } }
}

fn messages(plan: Plan) -> List<Text> { for_plan(plan).map(flag => flag.message(plan)) }

test "a span is flagged for its lowest part that's over a walkway" {
  var plan = strung()
  plan.shift_slack(first, 3, 1, 36)  // The middle of the cord is now 2.19 m high.
  expect messages(plan).is_empty()
  plan.add_walkway(aisle(20, 100))
  expect messages(plan).is_empty()
  plan.add_walkway(aisle(150, 250))
  expect messages(plan) == ["S1.1 span O1-T1 hangs to 2.09 m over a walkway."]
  plan.shift_slack(first, 1, 3, 1)
  expect messages(plan).is_empty()
}

test "exactly head height is high enough" {
  height = each(219, 220)
  var plan = Plan.new()
  plan.add_anchor(anchor(:outlet(1800), 0, 0, height))
  plan.add_anchor(anchor(:pole, 500, 0, height))
  plan.start_chain(0, 1)
  plan.set_length(first, 500)  // This pulls it taut.
  plan.add_walkway(aisle(100, 200))
  expect for_plan(plan).is_empty() == (height == 220)
}

test "exactly head height is high enough on a taut slope, too" {
  head_height = each(235, 236)
  var plan = Plan.new(Site { width: 2400, head_height })
  plan.add_anchor(anchor(:outlet(1800), 0, 0, 0))
  plan.add_anchor(anchor(:pole, 2400, 0, 700))
  plan.start_chain(0, 1)              // This takes all 25 m.
  plan.add_walkway(aisle(840, 1000))  // The cord is 2.45 m high at its nearer side.
  expect for_plan(plan).is_empty() == (head_height == 235)
}

test "a tail that dangles over a walkway is flagged, even at its edge" {
  var plan = strung()
  plan.add_walkway(aisle(700, 800))
  expect messages(plan) == ["S1.1 far tail at T2 hangs to 0.98 m over a walkway."]
  plan.shift_slack(first, 3, 0, 150)
  expect messages(plan).is_empty()
  plan.add_walkway(aisle(0, 50))
  expect messages(plan) == ["S1.1 plug tail at O1 hangs to 1.40 m over a walkway."]
}

test "a tail that's over a walkway, and not too low, is flagged once it's on the ground" {
  var plan = strung()
  plan.set_site(Site { head_height: 0 })
  plan.set_length(first, 1500)
  plan.add_walkway(aisle(700, 800))
  plan.shift_slack(first, 3, 0, 392)  // The far tail now just touches the ground.
  expect messages(plan).is_empty()
  plan.shift_slack(first, 0, 3, 1)
  expect messages(plan) == ["S1.1 far tail at T2 has 0.01 m on the ground near a walkway."]
}

test "a coil is flagged if it's still too low over a walkway" {
  height = each(249, 250)
  var plan = strung()
  plan.replace_anchor(2, anchor(:tree, 800, 0, height))
  plan.add_walkway(aisle(800, 801))
  plan.toggle_coil(first, 3)
  expect messages(plan)
    == if height == 249 { ["S1.1 far coil at T2 hangs to 2.09 m over a walkway."] } else { [] }
}

test "a coil has no cord on the ground, even if its hook is lower than it reaches" {
  var plan = marked()
  plan.replace_anchor(0, anchor(:outlet(1800), 0, 0, 10))
  plan.start_chain(0, 1)
  plan.set_length(first, 1000)
  plan.shift_slack(first, 2, 0, 100)
  plan.set_site(Site { head_height: 0 })
  plan.add_walkway(aisle(5, 10))
  expect messages(plan) == ["S1.1 plug tail at O1 has 0.90 m on the ground near a walkway."]
  plan.toggle_coil(first, 0)
  expect messages(plan).is_empty() and headroom.lowest(plan.string(first), 0, 0) == 0
}

test "a span on the ground is flagged, and blocks any walkway that it crosses" {
  var plan = strung()
  plan.set_length(first, 2500)
  plan.shift_slack(first, 3, 2, 400)
  expect messages(plan) == ["S1.1 span T1-T2 lies on the ground."]
  plan.add_walkway(aisle(401, 402))
  expect messages(plan) == [
    "S1.1 span T1-T2 hangs to 0.00 m over a walkway.",
    "S1.1 far tail at T2 has 9.92 m on the ground near a walkway.",
  ]
}

test "a taut span is on the ground if both of its hooks are" {
  height = each(0, 1)
  var plan = Plan.new()
  plan.add_anchor(anchor(:outlet(1800), 0, 0, height))
  plan.add_anchor(anchor(:pole, 500, 0, height))
  plan.start_chain(0, 1)
  plan.set_length(first, 500)  // This pulls it taut.
  expect messages(plan) == if height == 0 { ["S1.1 span O1-P1 lies on the ground."] } else { [] }
}

test "a span isn't on the ground if just its bulbs touch it" {
  var plan = Plan.new()
  plan.add_anchor(anchor(:outlet(1800), 0, 0, 30))
  plan.add_anchor(anchor(:pole, 400, 0, 30))
  plan.start_chain(0, 1)  // The middle of the cord is 5 cm high.
  expect headroom.lowest(plan.string(first), 1, plan.site.bulbs.drop) == 0
  expect messages(plan).is_empty()
}

test "a span that only climbs from a hook on the ground isn't lying on it" {
  var plan = Plan.new()
  plan.add_anchor(anchor(:outlet(1800), 0, 0, 0))
  plan.add_anchor(anchor(:pole, 400, 0, 300))
  plan.start_chain(0, 1)
  expect messages(plan).is_empty()
  plan.set_length(first, 500)
  expect messages(plan).is_empty()
}

test "dark strings and overloaded outlets are flagged" {
  var plan = strung()
  plan.replace_anchor(0, anchor(:outlet(300), 0, 0))
  plan.start_chain(1, 2)
  expect messages(plan) == ["S2.1 isn't plugged in.", "O1 has 330 W on a limit of 300 W."]
}

test "the extensions' flags come last, one extension at a time" {
  var plan = extended()
  plan.set_site(Site { extension_limit: 100 })
  plan.replace_anchor(0, anchor(:outlet(200), 0, 0))
  plan.add_extension(0, [], 3)
  plan.start_chain(3, 2)
  plan.start_chain(2, 3)
  plan.start_chain(1, 2)
  plan.add_walkway(aisle(100, 200))
  expect messages(plan) == [
    "S3.1 isn't plugged in.",
    "O1 has 220 W on a limit of 200 W.",
    "E1 has 1.25 m on a walkway.",
    "E1 has 110 W on a limit of 100 W.",
    "E2 has 1.00 m on a walkway.",
    "E2 has 110 W on a limit of 100 W.",
  ]
}

type Across = Int where 0 <= it <= 8
type Height = Int where 150 <= it <= 450

// The model is a guest, who feels along the cord a centimeter at a time.
test "whatever a guest could walk into is flagged, and nothing that's well clear" (
  from_y: Across,
  to_y: Across,
  from_height: Height,
  to_height: Height,
  slack: u8,
  left: Across,
  top: Across,
) {
  var plan = Plan.new(Site { depth: 1100 })
  plan.add_anchor(anchor(:outlet(1800), 0, from_y * 100, from_height))
  plan.add_anchor(anchor(:tree, 1000, to_y * 100, to_height))
  plan.start_chain(0, 1)
  plan.set_length(first, 2500)
  plan.shift_slack(first, 2, 1, Size(slack / 4))
  corner = Spot { x: left * 100, y: top * 100 }
  plan.add_walkway(Walkway {
    top_left: corner,
    bottom_right: Spot { x: corner.x + 150, y: corner.y + 300 },
  })

  curve = plan.string(first).curve(1)
  var lowest = F64.infinity()
  for x in corner.x..=corner.x + 150 {
    y = from_y * 1000 + (to_y - from_y) * x  // in millimeters
    if corner.y * 10 <= y <= (corner.y + 300) * 10 {
      lowest = min(lowest, curve.height_at(F64(x) / 1000.0) - 10.0)
    }
  }

  is_flagged = for_plan(plan).any(flag => flag.is_low(first, 1))
  if lowest < 210.0 { expect is_flagged }
  if lowest > 212.0 and curve.lowest() >= 0 { expect not is_flagged }
}

// A model of a span, which shares no code with the program's. The cord is pulled sideways by the
// weight of `pull` centimeters of itself, and its first hook carries the weight of `carried`.
type Cord { from: Point, to: Point, length: Int, pull: F64, carried: F64 }

// Returns the value between `low` and `high` at which `is_too_low` stops being true.
fn search(low: F64, high: F64, is_too_low: fn(F64) -> Bool) -> F64 {
  var below = low, above = high
  for _ in 0..60 {
    middle = (below + above) / 2.0
    if is_too_low(middle) { below = middle } else { above = middle }
  }

  above
}

fn carried_for(length: F64, pull: F64, rise: F64) -> F64 {
  search(-1e8, 1e8, tried => pull.hypot(length - tried) - pull.hypot(tried) > rise)
}

// Finds the forces that bring the cord's end to the second hook.
fn Cord.new(from: Point, to: Point, length: Int) -> Cord {
  run = F64(to.spot.x - from.spot.x).hypot(F64(to.spot.y - from.spot.y))
  rise = F64(to.height - from.height)
  pull = search(0.0, 1e7, tried => {
    carried = carried_for(F64(length), tried, rise)
    tried * (((F64(length) - carried) / tried).asinh() + (carried / tried).asinh()) < run
  })

  Cord { from, to, length, pull, carried: carried_for(F64(length), pull, rise) }
}

// Returns the height at some part of the way across the plan.
fn Cord.height(self, part: F64) -> F64 {
  (across, down) = (@to.spot.x - @from.spot.x, @to.spot.y - @from.spot.y)
  rise = @to.height - @from.height
  is_taut = @length.pow(2) == across.pow(2) + down.pow(2) + rise.pow(2)
  if is_taut { return F64(@from.height) + F64(rise) * part }
  slope = (F64(across).hypot(F64(down)) * part / @pull - (@carried / @pull).asinh()).sinh()
  F64(@from.height) + @pull * slope.hypot(1.0) - @pull.hypot(@carried)
}

// Feels along the cord in small steps, and wherever it passes one of the walkway's sides. Returns
// the least height that's over the walkway, or infinity.
fn Cord.lowest_over(self, area: Walkway) -> F64 {
  (x, y) = (Int(@from.spot.x), Int(@from.spot.y))
  (across, down) = (@to.spot.x - x, @to.spot.y - y)
  var places = List.filled_by(401, step => (Int(step), 400))
  for side in [area.top_left, area.bottom_right] {
    places.push(((side.x - x).abs(), across.abs()))
    places.push(((side.y - y).abs(), down.abs()))
  }

  var lowest = F64.infinity()
  for (part, whole) in places {
    is_over = part <= whole
      and area.top_left.x * whole <= x * whole + across * part <= area.bottom_right.x * whole
      and area.top_left.y * whole <= y * whole + down * part <= area.bottom_right.y * whole
    if whole > 0 and is_over { lowest = min(lowest, @height(F64(part) / F64(whole))) }
  }

  lowest
}

// How far the model's heights may be out, in centimeters.
const model_error = 0.05

// Expects a span's flags, and the height that the sheet prints for it, to be what the model gives.
fn expect_true_flags(plan: Plan, found: [Flag], id: StringId, span: Size) {
  string = plan.string(id)
  cord = Cord.new(string.hooks[span - 1], string.hooks[span], string.pieces[span])
  corner = Spot { x: plan.site.width, y: plan.site.depth }
  bottom = cord.lowest_over(Walkway { top_left: Spot { x: 0, y: 0 }, bottom_right: corner })
  lowest_bulb = max(bottom - F64(plan.site.bulbs.drop), 0.0)
  printed = F64(headroom.lowest(string, span, plan.site.bulbs.drop))
  expect printed - model_error <= lowest_bulb < printed + 1.0 + model_error
  if bottom.abs() < model_error { return }  // The model can't tell whether it's on the ground.

  var bulb = F64.infinity()
  for area in plan.walkways {
    lowest = cord.lowest_over(area)
    if lowest.is_finite() {
      bulb =
        min(bulb, if bottom < 0.0 { 0.0 } else { max(lowest - F64(plan.site.bulbs.drop), 0.0) })
    }
  }

  if found.first_where(flag => flag.is_low(id, span)) is some(:low(_, _, height)) {
    expect height < plan.site.head_height
    expect F64(height) - model_error <= bulb < F64(height + 1) + model_error
  } else {
    expect bulb > F64(plan.site.head_height) - model_error
    expect found.has(:grounded(id, span)) == (bottom < 0.0)
  }
}

test "every span of a tangled plan is flagged as a model of its cord says" (seed: u32) {
  plan = tangled(seed)
  found = for_plan(plan)
  for id in plan.string_ids() {
    for span in 1..plan.string(id).hooks.size { expect_true_flags(plan, found, id, span) }
  }
}

// Returns the square of the distance to a walkway, by trying each of its columns and rows.
fn squared_gap(spot: Spot, area: Walkway) -> Int {
  var across = Int(units.max_cm), down = Int(units.max_cm)
  for x in area.top_left.x..=area.bottom_right.x { across = min(across, (x - spot.x).abs()) }
  for y in area.top_left.y..=area.bottom_right.y { down = min(down, (y - spot.y).abs()) }
  across.pow(2) + down.pow(2)
}

// A model of a tail, which returns what its flag should say of it.
fn tail_warning(plan: Plan, hook: Point, length: Int, is_coiled: Bool) -> Text? {
  gap = try plan.walkways.map(area => squared_gap(hook.spot, area)).min()
  reach = if is_coiled and length > 30 { 30 } else { length }
  bulb = max(hook.height - reach - plan.site.bulbs.drop, 0)
  if gap == 0 and bulb < plan.site.head_height { return "hangs to {meters(bulb)} over a walkway." }

  lying = length - hook.height
  if is_coiled or lying <= 0 or lying.pow(2) < gap { return none }
  "has {meters(lying)} on the ground near a walkway."
}

test "every tail of a tangled plan is flagged as a model says, and in its place" (
  seed: u32,
  has_head_height: Bool,
) {
  var plan = each(tangled(seed), coiled(tangled(seed), seed))

  // With none, a tail that's right over a walkway isn't too low, but may still be underfoot.
  if not has_head_height { plan.set_site(Site { ..plan.site, head_height: 0 }) }
  for id in plan.string_ids() {
    string = plan.string(id)
    said = for_string(plan, id)
      .map(flag => flag.message(plan))
      .filter(message => [" tail ", " coil ", " span "].any(noun => message.contains(noun)))
    var expected = said.filter(message => message.contains(" span "))
    if tail_warning(plan, string.first_hook(), string.pieces[0], string.coils.plug)
        is some(warning) {
      noun = if string.coils.plug { "coil" } else { "tail" }
      expected.insert(
        0,
        "{id.name()} plug {noun} at {plan.hook_name(string.first_hook())} {warning}",
      )
    }

    if tail_warning(plan, string.last_hook(), string.pieces[string.far_tail()], string.coils.far)
        is some(warning) {
      noun = if string.coils.far { "coil" } else { "tail" }
      expected.push("{id.name()} far {noun} at {plan.hook_name(string.last_hook())} {warning}")
    }

    expect said == expected
  }
}

// The generated tests would still pass if the plans were too plain to tell anything.
test "tangled plans have long chains, long strings and every kind of flag" {
  plans = List.filled_by(10, seed => tangled(u32(seed)))
  chains = plans.flat_map(plan => copy plan.chains)
  expect chains.size >= 30 and chains.count(chain => chain.strings.size >= 2) >= 10
  expect chains.count(chain => chain.strings.any(string => string.hooks.size >= 4)) >= 10
  found = plans.flat_map(plan => for_plan(plan))
  expect found.any(flag => flag is :low(_, _, height) and height > 0)
  expect found.any(flag => flag is :grounded(_, _))
  expect found.any(flag => flag is :trailing(_, _, _))
  expect found.any(flag => flag is :dark(_)) and found.any(flag => flag is :overloaded(_))
}

test "coiled plans have coils that are too low, and fewer tails that trail" {
  loose = List.filled_by(10, seed => tangled(u32(seed))).flat_map(messages)
  said = List.filled_by(10, seed => coiled(tangled(u32(seed)), u32(seed))).flat_map(messages)
  expect said.any(message => message.contains("plug coil"))
    and said.any(message => message.contains("far coil"))
  expect 0
    < said.count(message => message.contains("near a walkway"))
    < loose.count(message => message.contains("near a walkway"))
}

test "wired plans have extensions with bends, both of their flags, and some that are clear" {
  plans = List.filled_by(10, seed => wired(u32(seed)))
  extensions = plans.flat_map(plan => copy plan.extensions)
  expect extensions.size >= 15 and extensions.count(extension => extension.bends.size == 2) >= 3
  found = plans.flat_map(plan => for_plan(plan))
  expect 5 <= found.count(flag => flag is :on_walkway(_, _)) < extensions.size
  expect found.any(flag => flag is :overloaded_extension(_, _))
}
