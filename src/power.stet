// What each outlet has to supply.
import ./anchors { Anchor }
import ./chain { Chain }
import ./plan { Plan }
import ./units { Power }

// Returns the draw of every string in a chain, in tenths of a watt.
spec fn chain_tenths(plan: Plan, chain: Chain) -> Int {
  bulbs = plan.site.bulbs
  chain.strings.sum(string => bulbs.count(string.length) * bulbs.watts.units)
}

// A chain is plugged into the outlet that it starts at. One that only passes an outlet, or ends at
// one, uses it as a hook.
pub fn load(plan: Plan, outlet: Anchor) -> Power {
  // **The whole chain.** The load is that of every string in every chain that starts here.
  claim result.units == plan.chains.sum(chain => {
    if chain.start() == outlet.point { chain_tenths(plan, chain) } else { 0 }
  })

  var total: Power = 0
  for chain in plan.chains {
    if chain.start() != outlet.point { continue }
    for string in chain.strings { total += plan.site.bulbs.power(string.length) }
  }

  total
}

pub data Supply { outlet: Size, load: Power, limit: Power }

pub fn Supply.is_overloaded(self) -> Bool { @load > @limit }

// Returns the load and the limit of each outlet.
pub fn supplies(plan: Plan) -> List<Supply> {
  claim every index, anchor in plan.anchors {
    if anchor.kind is :outlet(limit) {
      result.any(
        supply => supply.outlet == index
          and supply.load == load(plan, anchor)
          and supply.limit == limit
      )
    }
  }

  var found = List<Supply>()
  for outlet, anchor in plan.anchors {
    if anchor.kind is :outlet(limit) {
      found.push(Supply { outlet, load: load(plan, anchor), limit })
    }
  }

  found
}
