import ./fixtures { anchor, first, marked, strung }
import ./geometry { Spot }
import ./site { Site }
import ./units { Cm }
import ./walkway { Walkway }

// A walkway that runs down the courtyard, under the row of anchors.
fn aisle(from_x: Cm, to_x: Cm) -> Walkway {
  Walkway { top_left: Spot { x: from_x, y: 0 }, bottom_right: Spot { x: to_x, y: 800 } }
}

fn messages(plan: Plan) -> List<Text> { for_plan(plan).map(flag => flag.message(plan)) }

test "a span is flagged for its lowest part that's over a walkway" {
  var plan = strung()
  plan.shift_slack(first, 3, 1, 36)  // The middle of the cord is now 2.19 m high.
  expect messages(plan).is_empty()
  plan.add_walkway(aisle(20, 100))
  expect messages(plan).is_empty()
  plan.add_walkway(aisle(150, 250))
  expect messages(plan) == ["S1.1 span O1-T1 hangs to 2.09 m over a walkway."]
  plan.shift_slack(first, 1, 3, 1)
  expect messages(plan).is_empty()
}

test "exactly head height is high enough" {
  height = each(219, 220)
  var plan = Plan.new()
  plan.add_anchor(anchor(:outlet(1800), 0, 0, height))
  plan.add_anchor(anchor(:pole, 500, 0, height))
  plan.start_chain(0, 1)
  plan.set_length(first, 500)  // This pulls it taut.
  plan.add_walkway(aisle(100, 200))
  expect for_plan(plan).is_empty() == (height == 220)
}

test "a tail that dangles over a walkway is flagged, even at its edge" {
  var plan = strung()
  plan.add_walkway(aisle(700, 800))
  expect messages(plan) == ["S1.1 far tail at T2 hangs to 0.98 m over a walkway."]
  plan.shift_slack(first, 3, 0, 150)
  expect messages(plan).is_empty()
  plan.add_walkway(aisle(0, 50))
  expect messages(plan) == ["S1.1 plug tail at O1 hangs to 1.40 m over a walkway."]
}

test "a span on the ground is flagged, and blocks any walkway that it crosses" {
  var plan = strung()
  plan.set_length(first, 2500)
  plan.shift_slack(first, 3, 2, 400)
  expect messages(plan) == ["S1.1 span T1-T2 lies on the ground."]
  plan.add_walkway(aisle(401, 402))
  expect messages(plan) == ["S1.1 span T1-T2 hangs to 0.00 m over a walkway."]
}

test "dark strings and overloaded outlets are flagged" {
  var plan = strung()
  plan.replace_anchor(0, anchor(:outlet(300), 0, 0))
  plan.start_chain(1, 2)
  expect messages(plan) == ["S2.1 isn't plugged in.", "O1 has 330 W on a limit of 300 W."]
}

type Across = Int where 0 <= it <= 8
type Height = Int where 150 <= it <= 450

// The model is a guest, who feels along the cord a centimeter at a time.
test "whatever a guest could walk into is flagged, and nothing that's well clear" (
  from_y: Across,
  to_y: Across,
  from_height: Height,
  to_height: Height,
  slack: u8,
  left: Across,
  top: Across,
) {
  var plan = Plan.new(Site { depth: 1100 })
  plan.add_anchor(anchor(:outlet(1800), 0, from_y * 100, from_height))
  plan.add_anchor(anchor(:tree, 1000, to_y * 100, to_height))
  plan.start_chain(0, 1)
  plan.set_length(first, 2500)
  plan.shift_slack(first, 2, 1, Size(slack / 4))
  corner = Spot { x: left * 100, y: top * 100 }
  plan.add_walkway(Walkway {
    top_left: corner,
    bottom_right: Spot { x: corner.x + 150, y: corner.y + 300 },
  })

  curve = plan.string(first).curve(1)
  var lowest = F64.infinity()
  for x in corner.x..=corner.x + 150 {
    y = from_y * 1000 + (to_y - from_y) * x  // in millimeters
    if corner.y * 10 <= y <= (corner.y + 300) * 10 {
      lowest = min(lowest, curve.height_at(F64(x) / 1000.0) - 10.0)
    }
  }

  is_flagged = for_plan(plan).any(flag => flag.is_low(first, 1))
  if lowest < 210.0 { expect is_flagged }
  if lowest > 212.0 and curve.lowest() >= 0 { expect not is_flagged }
}
