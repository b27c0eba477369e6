// Small plans that several modules' tests start from.
import random { Rng }
import ./anchors { Anchor, Kind }
import ./bulbs { Bulbs }
import ./geometry { Point, Spot }
import ./plan { Plan, StringId }
import ./site { Side, Site }
import ./units { Cm }
import ./walkway

pub const first = StringId { chain: 0, position: 0 }

pub fn point_at(x: Cm, y: Cm = 0, height: Cm = 300) -> Point {
  Point { spot: Spot { x, y }, height }
}

pub fn anchor(kind: Kind, x: Cm, y: Cm, height: Cm = 300) -> Anchor {
  Anchor { kind, point: point_at(x, y, height) }
}

// An outlet, and then three trees that are 4 m apart along the top edge. All are 3 m high.
pub fn marked() -> Plan {
  var plan = Plan.new()
  plan.add_anchor(anchor(:outlet(1800), 0, 0))
  for x in [400, 800, 1200] { plan.add_anchor(anchor(:tree, x, 0)) }
  plan
}

// One chain, with a 10 m string from the outlet to T1 and T2, and a 5 m one from there to T3.
pub fn strung() -> Plan {
  var plan = marked()
  plan.start_chain(0, 1)
  plan.add_hook(0, 2)
  plan.chain_string(0, 3)
  plan
}

// The same anchors, with E1 laid to T2 by way of a bend 3 m below T1. It needs 16 m.
pub fn extended() -> Plan {
  var plan = marked()
  plan.add_extension(0, [Spot { x: 400, y: 300 }], 2)
  plan
}

type Percent = Int where 0 <= it <= 100
type Count = Int where 1 <= it <= 120

// A row of anchors that starts at some share of the courtyard's width and depth, and runs left.
// There are `gap` centimeters between them.
pub data Crowd { kind: Kind, across: Percent, down: Percent, count: Count, gap: u8 }

pub type Crowds = List<Crowd> where 1 <= it.size <= 4

pub table Yard | width: Side | depth: Side {
  usual        | 1200        | 800
  wide         | 3000        | 500
  deep         | 300         | 2000
  largest      | 100_000     | 100_000
}

// Leaves out an anchor that would be outside, or on another's spot.
pub fn crowded(yard: Yard, crowds: Crowds) -> Plan {
  var plan = Plan.new(Site { width: yard.width, depth: yard.depth })
  for crowd in crowds {
    y = yard.depth * crowd.down / 100
    for at in 0..crowd.count {
      x = yard.width * crowd.across / 100 - at * (Int(crowd.gap) + 1)
      if x >= 0 and plan.anchor_at(Spot { x, y }) is none {
        plan.add_anchor(anchor(crowd.kind, x, y))
      }
    }
  }

  plan
}

// An anchor that a string goes to, and its height in tenths of a meter.
pub data Stop { choice: u16, height: u8 }

pub type Stops = List<Stop> where 2 <= it.size <= 60

// Hangs one string of the longest length, and passes over any stop that's refused.
pub fn hung(take plan: Plan, stops: Stops) -> Plan {
  route = stops.map(stop => stop.choice % plan.anchors.size)
  for at, index in route {
    Anchor { kind, point } = plan.anchors[index]
    plan.replace_anchor(index, anchor(kind, point.spot.x, point.spot.y, Int(stops[at].height) * 10))
  }

  plan.set_site(Site { ..plan.site, stock: [100_000] })
  for index in route[1..] {
    (if plan.chains.is_empty() {
      plan.start_chain(route[0], index)
    } else {
      plan.add_hook(0, index)
    }) catch :same_anchor | :too_short(_) {}
  }

  plan
}

// Most spots are on a coarse grid, so that spans often run straight down the plan, along a
// walkway's edge or through its corner.
fn any_spot(edit rng: Rng) -> Spot {
  if rng.below(3) == 0 { return Spot { x: rng.below(1201), y: rng.below(801) } }
  Spot { x: 200 * rng.below(7), y: 200 * rng.below(5) }
}

fn any_anchor(edit rng: Rng) -> Anchor {
  kinds: [Kind; 5] = [:tree, :wall, :pole, :outlet(1800), :outlet(300)]
  Anchor {
    kind: kinds[rng.below(5)],
    point: Point { spot: any_spot(edit rng), height: 30 + 10 * rng.below(50) },
  }
}

fn change_strings(edit plan: Plan, edit rng: Rng) {
  to = rng.below(plan.anchors.size)
  id = rng.choice(plan.string_ids()) else return plan.start_chain(rng.below(plan.anchors.size), to)
  string = plan.string(id)
  match rng.below(20) {
    0..=1 => plan.start_chain(rng.below(plan.anchors.size), to)
    2..=3 => plan.chain_string(id.chain, to)
    4..=7 => plan.add_hook(id.chain, to)
    8 => plan.remove_string(id)
    9 => plan.set_length(id, plan.site.stock[rng.below(plan.site.stock.size)])
    10 => plan.replace_anchor(to, any_anchor(edit rng))
    11..=12 => _ = plan.plug_in(id.chain)
    else => {
      giver = if rng.chance(0.5) { string.far_tail() } else { rng.below(string.pieces.size) }
      taker = rng.below(string.pieces.size)
      amount = min(string.slack(giver), rng.below(600))
      if giver != taker { plan.shift_slack(id, giver, taker, amount) }
    }
  }
}

// A plan with several walkways and chains, lit and dark, whose spans run in every direction. It's
// made by random changes, and passes over any that are refused.
pub fn tangled(seed: u32) -> Plan {
  var rng = random.new(u64(seed))
  bulbs = Bulbs { spacing: 20 + rng.below(80), drop: rng.below(30) }
  var plan = Plan.new(Site { head_height: 150 + rng.below(150), bulbs })
  for _ in 0..8 {
    plan.add_anchor(any_anchor(edit rng)) catch :spot_taken {}
  }

  for _ in 0..4 {
    if walkway.between(any_spot(edit rng), any_spot(edit rng)) is some(area) {
      plan.add_walkway(area)
    }
  }

  for _ in 0..50 {
    change_strings(edit plan, edit rng) catch _ {}
  }

  plan
}

fn lay_any(edit plan: Plan, edit rng: Rng) {
  (from, to) = (rng.below(plan.anchors.size), rng.below(plan.anchors.size))
  plan.add_extension(from, List.filled_by(rng.below(3), _ => any_spot(edit rng)), to)
}

// A tangled plan that has extensions too, which are laid and erased among further changes.
pub fn wired(seed: u32) -> Plan {
  var plan = tangled(seed), rng = random.new(u64(seed) + 1)
  plan.set_site(Site { ..plan.site, extension_limit: 400 })
  for _ in 0..40 {
    match rng.below(20) {
      0 if not plan.extensions.is_empty() => plan.remove_extension(rng.below(plan.extensions.size))
      0..=9 => lay_any(edit plan, edit rng)
      else => change_strings(edit plan, edit rng)
    } catch _ {}
  }

  plan
}

// Coils about half of a plan's tails.
pub fn coiled(take plan: Plan, seed: u32) -> Plan {
  var rng = random.new(u64(seed) + 2)
  for id in plan.string_ids() {
    for tail in [0, plan.string(id).far_tail()] {
      if rng.chance(0.5) { plan.toggle_coil(id, tail) }
    }
  }

  plan
}
