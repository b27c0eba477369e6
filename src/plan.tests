import ./geometry { Point }
import ./units { Cm }

fn anchor(kind: anchors.Kind, x: Cm, y: Cm, height: Cm = 300) -> Anchor {
  Anchor { kind, point: Point { spot: Spot { x, y }, height } }
}

// An outlet, and then three trees that are 4 m apart along the top edge.
fn marked() -> Plan {
  var plan = Plan.new()
  plan.add_anchor(anchor(:outlet(1800), 0, 0))
  for x in [400, 800, 1200] { plan.add_anchor(anchor(:tree, x, 0)) }
  plan
}

test "anchors are numbered by kind" {
  var plan = marked()
  expect [0, 1, 2, 3].map(index => plan.anchor_name(index)) == ["O1", "T1", "T2", "T3"]
  plan.remove_anchor(1)
  expect plan.anchor_at(Spot { x: 800, y: 0 }) == 1 and plan.anchor_name(1) == "T1"
}

test "an anchor needs a free spot in the courtyard" {
  var plan = marked()
  expect plan.add_anchor(anchor(:pole, 400, 0, 100)) fails :spot_taken
  expect plan.add_anchor(anchor(:pole, 1201, 0)) fails :outside
  expect plan.replace_anchor(2, anchor(:tree, 400, 0)) fails :spot_taken
  expect plan.replace_anchor(2, anchor(:tree, 0, 801)) fails :outside
  plan.replace_anchor(1, anchor(:tree, 400, 0, 350))
  expect plan.anchors[1].point.height == 350
}
