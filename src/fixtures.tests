// Small plans that several modules' tests start from.
import ./anchors { Anchor, Kind }
import ./geometry { Point, Spot }
import ./plan { Plan, StringId }
import ./units { Cm }

pub const first = StringId { chain: 0, position: 0 }

pub fn anchor(kind: Kind, x: Cm, y: Cm, height: Cm = 300) -> Anchor {
  Anchor { kind, point: Point { spot: Spot { x, y }, height } }
}

// An outlet, and then three trees that are 4 m apart along the top edge. All are 3 m high.
pub fn marked() -> Plan {
  var plan = Plan.new()
  plan.add_anchor(anchor(:outlet(1800), 0, 0))
  for x in [400, 800, 1200] { plan.add_anchor(anchor(:tree, x, 0)) }
  plan
}

// One chain, with a 10 m string from the outlet to T1 and T2, and a 5 m one from there to T3.
pub fn strung() -> Plan {
  var plan = marked()
  plan.start_chain(0, 1)
  plan.add_hook(0, 2)
  plan.chain_string(0, 3)
  plan
}
