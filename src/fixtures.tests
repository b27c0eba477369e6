// Small plans that several modules' tests start from.
import ./anchors { Anchor, Kind }
import ./geometry { Point, Spot }
import ./plan { Plan, StringId }
import ./site { Side, Site }
import ./units { Cm }

pub const first = StringId { chain: 0, position: 0 }

pub fn anchor(kind: Kind, x: Cm, y: Cm, height: Cm = 300) -> Anchor {
  Anchor { kind, point: Point { spot: Spot { x, y }, height } }
}

// An outlet, and then three trees that are 4 m apart along the top edge. All are 3 m high.
pub fn marked() -> Plan {
  var plan = Plan.new()
  plan.add_anchor(anchor(:outlet(1800), 0, 0))
  for x in [400, 800, 1200] { plan.add_anchor(anchor(:tree, x, 0)) }
  plan
}

// One chain, with a 10 m string from the outlet to T1 and T2, and a 5 m one from there to T3.
pub fn strung() -> Plan {
  var plan = marked()
  plan.start_chain(0, 1)
  plan.add_hook(0, 2)
  plan.chain_string(0, 3)
  plan
}

type Percent = Int where 0 <= it <= 100
type Count = Int where 1 <= it <= 120

// A row of anchors that starts at some share of the courtyard's width and depth, and runs left.
// There are `gap` centimeters between them.
pub data Crowd { kind: Kind, across: Percent, down: Percent, count: Count, gap: u8 }

pub type Crowds = List<Crowd> where 1 <= it.size <= 4

pub table Yard | width: Side | depth: Side {
  usual        | 1200        | 800
  wide         | 3000        | 500
  deep         | 300         | 2000
  largest      | 100_000     | 100_000
}

// Leaves out an anchor that would be outside, or on another's spot.
pub fn crowded(yard: Yard, crowds: Crowds) -> Plan {
  var plan = Plan.new(Site { width: yard.width, depth: yard.depth })
  for crowd in crowds {
    y = yard.depth * crowd.down / 100
    for at in 0..crowd.count {
      x = yard.width * crowd.across / 100 - at * (Int(crowd.gap) + 1)
      if x >= 0 and plan.anchor_at(Spot { x, y }) is none {
        plan.add_anchor(anchor(crowd.kind, x, y))
      }
    }
  }

  plan
}

// An anchor that a string goes to, and its height in tenths of a meter.
pub data Stop { choice: u16, height: u8 }

pub type Stops = List<Stop> where 2 <= it.size <= 60

// Hangs one string of the longest length, and passes over any stop that's refused.
pub fn hung(take plan: Plan, stops: Stops) -> Plan {
  route = stops.map(stop => stop.choice % plan.anchors.size)
  for at, index in route {
    Anchor { kind, point } = plan.anchors[index]
    plan.replace_anchor(index, anchor(kind, point.spot.x, point.spot.y, Int(stops[at].height) * 10))
  }

  plan.set_site(Site { ..plan.site, stock: [100_000] })
  for index in route[1..] {
    (if plan.chains.is_empty() {
      plan.start_chain(route[0], index)
    } else {
      plan.add_hook(0, index)
    }) catch :same_anchor | :too_short(_) {}
  }

  plan
}
