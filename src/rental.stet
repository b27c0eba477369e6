// What to order from the shop.
import ./lights { Length }
import ./plan { Plan }

pub data Item { length: Length, count: Size }

spec fn hung_count(plan: Plan, length: Int) -> Int {
  plan.chains.sum(chain => chain.strings.count(string => string.length == length))
}

// Returns an item for each length that's used, from the shortest to the longest.
pub fn items(plan: Plan) -> List<Item> {
  // **A full order.** Every string's length is listed, just once, with the number that are hung.
  claim every chain in plan.chains {
    every string in chain.strings { result.any(item => item.length == string.length) }
  }

  claim every item in result {
    item.count == hung_count(plan, item.length) and item.count > 0
  }

  claim every i in 1..result.size { result[i - 1].length < result[i].length }

  var found = List<Item>()
  for at, length in plan.site.stock {
    invariant every done in plan.site.stock[..at] {
      if hung_count(plan, done) > 0 { found.any(item => item.length == done) }
    }

    count = plan.chains.sum(chain => chain.strings.count(string => string.length == length))
    if count > 0 { found.push(Item { length, count }) }
  }

  prove every chain in plan.chains {
    every string in chain.strings { hung_count(plan, string.length) > 0 }
  }

  found
}
