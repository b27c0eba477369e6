// What to order from the shop.
import ./plan { Plan, StringId }
import ./units { Cm }

pub data Item { length: Cm, count: Size }

spec fn hung_count(plan: Plan, length: Int) -> Int {
  plan.chains.sum(chain => chain.strings.count(string => string.length == length))
}

// Returns an item for each length that's used, from the shortest to the longest.
pub fn items(plan: Plan) -> List<Item> {
  // **A full order.** Every string's length is listed, just once, with the number that are hung.
  claim every chain in plan.chains {
    every string in chain.strings { result.any(item => item.length == string.length) }
  }

  claim every item in result {
    item.count == hung_count(plan, item.length) and item.count > 0
  }

  claim every item: Item {
    if item.count == hung_count(plan, item.length) and item.count > 0 { result.has(item) }
  }

  claim every i in 1..result.size { result[i - 1].length < result[i].length }

  var found = List<Item>()
  for at, length in plan.site.stock {
    invariant every done in plan.site.stock[..at] {
      if hung_count(plan, done) > 0 { found.any(item => item.length == done) }
    }

    count = plan.chains.sum(chain => chain.strings.count(string => string.length == length))
    if count > 0 { found.push(Item { length, count }) }
  }

  prove every chain in plan.chains {
    every string in chain.strings { hung_count(plan, string.length) > 0 }
  }

  found
}

spec fn laid_count(plan: Plan, length: Int) -> Int {
  plan.extensions.count(extension => plan.is_length_for(extension, length))
}

// The same for the extensions.
pub fn extension_items(plan: Plan) -> List<Item> {
  // **Each extension once.** The shortest length that covers it is listed, just once, with the
  // number that take that length.
  claim every extension in plan.extensions {
    result.any(item => plan.is_length_for(extension, item.length))
  }

  claim every item in result {
    item.count == laid_count(plan, item.length) and item.count > 0
  }

  claim every item: Item {
    if item.count == laid_count(plan, item.length) and item.count > 0 { result.has(item) }
  }

  claim every i in 1..result.size { result[i - 1].length < result[i].length }

  lengths = List.filled_by(plan.extensions.size, index => plan.extension_length(index))
  prove every index, extension in plan.extensions { plan.is_length_for(extension, lengths[index]) }
  var found = List<Item>()
  for at, length in plan.site.extension_stock {
    invariant every done in plan.site.extension_stock[..at] {
      if lengths.has(done) { found.any(item => item.length == done) }
    }

    count = lengths.count(laid => laid == length)
    if count > 0 { found.push(Item { length, count }) }
  }

  found
}

// Coiling a tail, or letting it down, changes nothing on the rental list.
pub proof fn ignores_coils(plan: Plan, before: Plan, id: StringId, tail: Size) {
  require plan.is_toggled(before, id, tail)

  claim if items(plan) returns now and items(before) returns was {
    every item: Item { now.has(item) == was.has(item) }
  }

  claim every item: Item {
    extension_items(plan).has(item) == extension_items(before).has(item)
  }

  prove every length: Int { hung_count(plan, length) == hung_count(before, length) }
}
