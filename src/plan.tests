import ./fixtures { anchor, extended, first, marked, strung, tangled, wired }
import ./units { Cm }

test "anchors are numbered by kind" {
  var plan = marked()
  expect [0, 1, 2, 3].map(index => plan.anchor_name(index)) == ["O1", "T1", "T2", "T3"]
  plan.remove_anchor(1)
  expect plan.anchor_at(Spot { x: 800, y: 0 }) == 1 and plan.anchor_name(1) == "T1"
}

test "an anchor needs a free spot in the courtyard" {
  var plan = marked()
  expect plan.add_anchor(anchor(:pole, 400, 0, 100)) fails :spot_taken
  expect plan.add_anchor(anchor(:pole, 1201, 0)) fails :outside
  expect plan.replace_anchor(2, anchor(:tree, 400, 0)) fails :spot_taken
  expect plan.replace_anchor(2, anchor(:tree, 0, 801)) fails :outside
  plan.replace_anchor(1, anchor(:tree, 400, 0, 350))
  expect plan.anchors[1].point.height == 350
}

test "a string is the shortest that reaches, and grows with its hooks" {
  var plan = marked()
  plan.start_chain(0, 1)
  expect plan.string(first).pieces == [0, 404, 96]
  plan.add_hook(0, 2)
  expect plan.string(first).pieces == [0, 404, 404, 192]
  plan.add_hook(0, 0)
  plan.add_hook(0, 2)
  expect plan.string(first).pieces == [0, 404, 404, 808, 808, 76]
  expect plan.add_hook(0, 3) fails :too_short(300)
  expect plan.add_hook(0, 2) fails :same_anchor
  expect plan.start_chain(1, 1) fails :same_anchor
}

test "a string can be swapped for any length that reaches" {
  var plan = strung()
  plan.set_length(first, 2500)
  expect plan.string(first).pieces == [0, 404, 404, 1692]
  expect plan.set_length(first, 500) fails :too_short(300)
}

test "strings follow an anchor, unless one can't reach" {
  var plan = strung()
  plan.replace_anchor(2, anchor(:tree, 750, 0))
  expect plan.chains[0].strings.map(string => copy string.pieces)
    == [[0, 404, 354, 242], [0, 454, 46]]
  expect plan.replace_anchor(2, anchor(:tree, 650, 0)) fails :out_of_reach(
    StringId { chain: 0, position: 1 },
    50,
    1,
  )
  expect plan.remove_anchor(1) fails :anchor_in_use
}

// Returns the cord that a string would lack, if it were pulled taut with one anchor moved.
fn lacking(string: LightString, from: Point, to: Point) -> Int {
  hooks = string.hooks.map(hook => if hook == from { to } else { hook })
  var needed = 0
  for span in 1..hooks.size { needed += geometry.taut_length(hooks[span - 1], hooks[span]) }
  needed - string.length
}

// Returns what a planner who measured each string in the sheet's order would say of a move.
fn expected_refusal(plan: Plan, from: Point, to: Point) -> Text {
  var words = "", most = 0, count = 0
  for index, chain in plan.chains {
    for position, string in chain.strings {
      missing = lacking(string, from, to)
      if missing > 0 { count += 1 }
      if missing > most {
        most = missing
        words = "S{index + 1}.{position + 1} would be {meters(missing)} too short."
      }
    }
  }

  if count > 1 { "{words} {count} strings wouldn't reach." } else { words }
}

// Changes an anchor, and returns why that's refused, or no words if it isn't.
fn refusal_of(take plan: Plan, index: Size, changed: Anchor) -> Text {
  plan.replace_anchor(index, changed) catch refusal { return refusal.message() }
  ""
}

type Lift = Cm where it <= 1500

test "a change to an anchor is refused for the string that lacks most, and counts all that lack any" (
  seed: u32,
  lift: Lift,
) {
  var plan = tangled(seed)

  // Twin strings tie.
  for _ in 0..2 { plan.start_chain(0, 1) }
  for index, was in plan.anchors {
    for spot in [was.point.spot, Spot { x: 0, y: 800 }, Spot { x: 1200, y: 0 }] {
      if plan.anchor_at(spot) is some(other) and other != index { continue }
      moved = anchor(was.kind, spot.x, spot.y, lift)
      expect refusal_of(plan, index, moved) == expected_refusal(plan, was.point, moved.point)
    }
  }
}

test "unhooking takes down one span, and then one string, at a time" {
  var plan = strung()
  plan.remove_last_hook(0)
  expect plan.string_ids() == [first] and plan.string(first).hooks.size == 3
  plan.remove_last_hook(0)
  plan.remove_last_hook(0)
  expect plan.chains.is_empty()
}

test "the strings after one that's taken down stay up" {
  var plan = strung()
  expect plan.string_ids().map(id => id.name()) == ["S1.1", "S1.2"]
  plan.remove_string(first)
  expect plan.string_ids() == [first] and plan.chains[0].start() == plan.anchors[2].point
}

test "only a tail can be coiled, and the tails at a joint are coiled separately" {
  var plan = strung()
  expect plan.toggle_coil(first, each(1, 2)) fails :not_a_tail
  plan.toggle_coil(first, 3)
  expect plan.chains[0].strings.map(string => (string.coils.plug, string.coils.far))
    == [(false, true), (false, false)]
  plan.toggle_coil(first, 3)
  expect plan == strung()
}

test "an extension goes from an outlet to a tree, wall or pole that has none" {
  var plan = extended()
  expect plan.add_extension(1, [], 3) fails :not_from_outlet
  expect plan.add_extension(0, [], 0) fails :ends_at_outlet
  expect plan.add_extension(0, [], 2) fails :end_taken("T2", 0)
  expect plan.add_extension(0, [Spot { x: 0, y: 801 }], 1) fails :outside
  expect plan.add_extension(
    0,
    [Spot { x: 0, y: 800 }, Spot { x: 1200, y: 800 }],
    3,
  ) fails :extension_too_short(1, 400)
  expect plan.replace_anchor(0, anchor(:pole, 0, 0)) fails :not_from_outlet
  expect plan.replace_anchor(2, anchor(:outlet(1800), 800, 0)) fails :ends_at_outlet
  expect plan == extended()

  plan.add_extension(0, [], 1)
  expect plan.extension_length(0) == 2000 and plan.extension_length(1) == 1000
}

test "an extension's ends follow their anchors, and its bends stay" {
  var plan = extended()
  plan.replace_anchor(0, anchor(:outlet(1800), 0, 300, 0))
  plan.replace_anchor(2, anchor(:tree, 400, 800, 100))
  expect plan.extensions[0].bends == [Spot { x: 400, y: 300 }]
  expect plan.extensions[0].needs() == 1000 and plan.extension_length(0) == 1000
}

test "the extension that would lack most is named, or else the earliest" {
  (height, refusal) =
    each((100, "E1 would be 0.01 m too short."), (101, "E2 would be 0.02 m too short."))

  var plan = extended()
  plan.replace_anchor(3, anchor(:tree, 1200, 0, height))
  plan.add_extension(0, [], 3)
  expect refusal_of(plan, 0, anchor(:outlet(1800), 0, 0, 1701)) == refusal
}

test "a height is refused for the strings first, and then for the extension that lacks most" (
  seed: u32,
  lift: Lift,
) {
  plan = wired(seed)
  for index, was in plan.anchors {
    lifted = anchor(was.kind, was.point.spot.x, was.point.spot.y, lift)
    var expected = "", most = 0
    for at, extension in plan.extensions {
      missing = extension.needs() + lift - was.point.height - 3000
      if (extension.outlet == was.point or extension.end == was.point) and missing > most {
        most = missing
        expected = "E{at + 1} would be {meters(missing)} too short."
      }
    }

    for_strings = expected_refusal(plan, was.point, lifted.point)
    expect refusal_of(plan, index, lifted) == if for_strings == "" { expected } else { for_strings }
  }
}

test "an anchor stays while it has an extension" {
  var plan = extended()
  expect plan.remove_anchor(0) fails :outlet_in_use
  expect plan.remove_anchor(2) fails :end_taken("T2", 0)
  plan.remove_anchor(1)
  plan.remove_extension(0)
  plan.remove_anchor(0)
  expect plan.anchors.size == 2
}

test "settings can't strand an extension, and the other refusals come first" {
  var plan = extended()
  plan.start_chain(0, 1)
  site = Site { depth: 299, extension_stock: [1599] }
  expect plan.set_site(Site { ..site, width: 1100 }) fails :site_too_small
  expect plan.set_site(Site { ..site, stock: [1000] }) fails :length_in_use(500)
  expect plan.set_site(site) fails :bend_outside(0)
  expect plan.set_site(Site { ..site, depth: 300 }) fails :extension_too_short(0, 1)
  expect plan.replace_anchor(0, anchor(:outlet(1800), 0, 0, 2000)) fails :out_of_reach(_, _, _)
  expect plan.remove_anchor(0) fails :anchor_in_use
  plan.set_site(Site { depth: 300, extension_stock: [1600] })
}
