// What each outlet has to supply, and each extension has to carry.
import ./chain { Chain }
import ./extension { Extension }
import ./geometry { Point }
import ./lights { LightString }
import ./plan { Plan, StringId }
import ./units { Power }

// The load is that of the strings that are listed.
pub data Supply { outlet: Size, strings: List<StringId>, load: Power, limit: Power }

pub fn Supply.is_overloaded(self) -> Bool { @load > @limit }

// Returns a string's draw, in tenths of a watt.
spec fn tenths(plan: Plan, string: LightString) -> Int {
  plan.site.bulbs.count(string.length) * plan.site.bulbs.watts.units
}

spec fn listed_tenths(plan: Plan, ids: [StringId]) -> Int {
  ids.sum(id => if plan.has_string(id) { tenths(plan, plan.string(id)) } else { 0 })
}

// Whether a chain starts at this outlet, or at the end of one of its extensions.
spec fn feeds(plan: Plan, outlet: Point, chain: Chain) -> Bool {
  chain.start() == outlet or any extension in plan.extensions {
    extension.outlet == outlet and extension.end == chain.start()
  }
}

// **The whole chain.** The load is that of every string in every chain that the outlet feeds.
spec fn Supply.has_true_load(self, plan: Plan) -> Bool {
  plan.anchors.get(@outlet) is some(anchor)
    and @load.units == plan.chains.sum(chain => {
      if feeds(plan, anchor.point, chain) {
        chain.strings.sum(string => tenths(plan, string))
      } else {
        0
      }
    })
}

// Those strings are listed, once each, and no others are. Their draws add up to the load.
spec fn Supply.has_true_list(self, plan: Plan) -> Bool {
  plan.anchors.get(@outlet) is some(anchor)
    and @load.units == listed_tenths(plan, @strings)
    and every id: StringId {
      is_fed = plan.has_string(id) and feeds(plan, anchor.point, plan.chains[id.chain])
      @strings.count_of(id) == if is_fed { 1 } else { 0 }
    }
}

// A chain is plugged into the outlet or the extension that it starts at. One that only passes
// either, or ends there, uses it as a hook.
fn Supply.new(plan: Plan, outlet: Size, limit: Power) -> Supply {
  require outlet < plan.anchors.size

  claim result.outlet == outlet and result.limit == limit
  claim result.has_true_load(plan) and result.has_true_list(plan)

  point = plan.anchors[outlet].point
  own = plan.extensions.filter(extension => extension.outlet == point)
  var strings = List<StringId>(), load: Power = 0
  for index, chain in plan.chains {
    // The load so far is that of the earlier chains that this outlet feeds.
    invariant load.units == plan.chains[..index].sum(done => {
      if feeds(plan, point, done) { done.strings.sum(string => tenths(plan, string)) } else { 0 }
    })

    invariant load.units == listed_tenths(plan, strings)

    prove feeds(plan, point, chain)
      == (chain.start() == point or own.any(extension => extension.end == chain.start()))
    if chain.start() != point and not own.any(extension => extension.end == chain.start()) {
      continue
    }

    spec before = load.units
    for position, string in chain.strings {
      invariant load.units == before + chain.strings[..position].sum(done => tenths(plan, done))
      invariant load.units == listed_tenths(plan, strings)
      invariant every id: StringId {
        is_fed = plan.has_string(id) and feeds(plan, point, plan.chains[id.chain])
        is_done = id.chain < index or id.chain == index and id.position < position
        strings.count_of(id) == if is_fed and is_done { 1 } else { 0 }
      }

      strings.push(StringId { chain: index, position })
      load += plan.site.bulbs.power(string.length)
    }
  }

  Supply { outlet, strings, load, limit }
}

// Returns the strings, the load and the limit of each outlet.
pub fn supplies(plan: Plan) -> List<Supply> {
  // Each outlet is there once, and nothing else is.
  claim every index, anchor in plan.anchors {
    if anchor.kind is :outlet(_) { result.any(supply => supply.outlet == index) }
  }

  claim every i in 0..result.size {
    every j in 0..i { result[j].outlet < result[i].outlet }
  }

  claim every supply in result {
    plan.anchors.get(supply.outlet)?.kind is some(:outlet(limit))
      and supply.limit == limit
      and supply.has_true_load(plan)
      and supply.has_true_list(plan)
  }

  var found = List<Supply>()
  for outlet, anchor in plan.anchors {
    if anchor.kind is :outlet(limit) { found.push(Supply.new(plan, outlet, limit)) }
  }

  found
}

// Returns the draw of the chains that start at an extension's end.
pub fn carried(plan: Plan, extension: Extension) -> Power {
  claim result.units == plan.chains.sum(chain => {
    if chain.start() == extension.end {
      chain.strings.sum(string => tenths(plan, string))
    } else {
      0
    }
  })

  var load: Power = 0
  for chain in plan.chains {
    if chain.start() != extension.end { continue }
    for string in chain.strings { load += plan.site.bulbs.power(string.length) }
  }

  load
}

// **No string is overlooked.** Each one that isn't dark is in the load of an outlet, and never of
// two.
pub proof fn is_fed_once(plan: Plan, id: StringId) {
  require plan.has_string(id)

  claim supplies(plan).any(supply => supply.strings.has(id))
    == plan.has_power(plan.chains[id.chain])
  claim every a in supplies(plan) {
    every b in supplies(plan) {
      if a.strings.has(id) and b.strings.has(id) { a.outlet == b.outlet }
    }
  }

  // An extension can't end at an outlet, or where another one does.
  prove every a, first in plan.anchors {
    every b, second in plan.anchors {
      if first.kind is :outlet(_)
          and second.kind is :outlet(_)
          and feeds(plan, first.point, plan.chains[id.chain])
          and feeds(plan, second.point, plan.chains[id.chain]) {
        a == b
      }
    }
  }
}

// Coiling a tail, or letting it down, changes no outlet's load and no extension's.
pub proof fn ignores_coils(plan: Plan, before: Plan, id: StringId, tail: Size) {
  require plan.is_toggled(before, id, tail)

  claim every now in supplies(plan) {
    every was in supplies(before) {
      if now.outlet == was.outlet { now.load == was.load }
    }
  }

  claim every extension in plan.extensions {
    carried(plan, extension) == carried(before, extension)
  }

  prove every at, chain in plan.chains {
    chain.start() == before.chains[at].start()
      and chain.strings.sum(string => tenths(plan, string))
        == before.chains[at].strings.sum(string => tenths(before, string))
  }

  prove every anchor in plan.anchors {
    plan.chains.sum(chain => if feeds(plan, anchor.point, chain) {
      chain.strings.sum(string => tenths(plan, string))
    } else {
      0
    })
      == before.chains.sum(chain => if feeds(before, anchor.point, chain) {
        chain.strings.sum(string => tenths(before, string))
      } else {
        0
      })
  }
}
