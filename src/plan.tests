import ./fixtures { anchor, first, marked, strung, tangled }
import ./units { Cm }

test "anchors are numbered by kind" {
  var plan = marked()
  expect [0, 1, 2, 3].map(index => plan.anchor_name(index)) == ["O1", "T1", "T2", "T3"]
  plan.remove_anchor(1)
  expect plan.anchor_at(Spot { x: 800, y: 0 }) == 1 and plan.anchor_name(1) == "T1"
}

test "an anchor needs a free spot in the courtyard" {
  var plan = marked()
  expect plan.add_anchor(anchor(:pole, 400, 0, 100)) fails :spot_taken
  expect plan.add_anchor(anchor(:pole, 1201, 0)) fails :outside
  expect plan.replace_anchor(2, anchor(:tree, 400, 0)) fails :spot_taken
  expect plan.replace_anchor(2, anchor(:tree, 0, 801)) fails :outside
  plan.replace_anchor(1, anchor(:tree, 400, 0, 350))
  expect plan.anchors[1].point.height == 350
}

test "a string is the shortest that reaches, and grows with its hooks" {
  var plan = marked()
  plan.start_chain(0, 1)
  expect plan.string(first).pieces == [0, 404, 96]
  plan.add_hook(0, 2)
  expect plan.string(first).pieces == [0, 404, 404, 192]
  plan.add_hook(0, 0)
  plan.add_hook(0, 2)
  expect plan.string(first).pieces == [0, 404, 404, 808, 808, 76]
  expect plan.add_hook(0, 3) fails :too_short(300)
  expect plan.add_hook(0, 2) fails :same_anchor
  expect plan.start_chain(1, 1) fails :same_anchor
}

test "a string can be swapped for any length that reaches" {
  var plan = strung()
  plan.set_length(first, 2500)
  expect plan.string(first).pieces == [0, 404, 404, 1692]
  expect plan.set_length(first, 500) fails :too_short(300)
}

test "strings follow an anchor, unless one can't reach" {
  var plan = strung()
  plan.replace_anchor(2, anchor(:tree, 750, 0))
  expect plan.chains[0].strings.map(string => copy string.pieces)
    == [[0, 404, 354, 242], [0, 454, 46]]
  expect plan.replace_anchor(2, anchor(:tree, 650, 0)) fails :out_of_reach(
    StringId { chain: 0, position: 1 },
    50,
    1,
  )
  expect plan.remove_anchor(1) fails :anchor_in_use
}

// Returns the cord that a string would lack, if it were pulled taut with one anchor moved.
fn lacking(string: LightString, from: Point, to: Point) -> Int {
  hooks = string.hooks.map(hook => if hook == from { to } else { hook })
  var needed = 0
  for span in 1..hooks.size { needed += geometry.taut_length(hooks[span - 1], hooks[span]) }
  needed - string.length
}

// Returns what a planner who measured each string in the sheet's order would say of a move.
fn expected_refusal(plan: Plan, from: Point, to: Point) -> Text {
  var words = "", most = 0, count = 0
  for index, chain in plan.chains {
    for position, string in chain.strings {
      missing = lacking(string, from, to)
      if missing > 0 { count += 1 }
      if missing > most {
        most = missing
        words = "S{index + 1}.{position + 1} would be {meters(missing)} too short."
      }
    }
  }

  if count > 1 { "{words} {count} strings wouldn't reach." } else { words }
}

// Changes an anchor, and returns why that's refused, or no words if it isn't.
fn refusal_of(take plan: Plan, index: Size, changed: Anchor) -> Text {
  plan.replace_anchor(index, changed) catch refusal { return refusal.message() }
  ""
}

type Lift = Cm where it <= 1500

test "a change to an anchor is refused for the string that lacks most, and counts all that lack any" (
  seed: u32,
  lift: Lift,
) {
  var plan = tangled(seed)

  // Twin strings tie.
  for _ in 0..2 { plan.start_chain(0, 1) }
  for index, was in plan.anchors {
    for spot in [was.point.spot, Spot { x: 0, y: 800 }, Spot { x: 1200, y: 0 }] {
      if plan.anchor_at(spot) is some(other) and other != index { continue }
      moved = anchor(was.kind, spot.x, spot.y, lift)
      expect refusal_of(plan, index, moved) == expected_refusal(plan, was.point, moved.point)
    }
  }
}

test "unhooking takes down one span, and then one string, at a time" {
  var plan = strung()
  plan.remove_last_hook(0)
  expect plan.string_ids() == [first] and plan.string(first).hooks.size == 3
  plan.remove_last_hook(0)
  plan.remove_last_hook(0)
  expect plan.chains.is_empty()
}

test "the strings after one that's taken down stay up" {
  var plan = strung()
  expect plan.string_ids().map(id => id.name()) == ["S1.1", "S1.2"]
  plan.remove_string(first)
  expect plan.string_ids() == [first] and plan.chains[0].start() == plan.anchors[2].point
}
