// What the planner knows before she draws anything.
import ./bulbs { Bulbs }
import ./geometry { Spot }
import ./lights { Length }
import ./units { Cm, Watts }

pub const min_side = 100

pub type Side = Cm where it >= min_side

// The lengths that the shop rents, from the shortest to the longest.
pub type Stock = List<Length> where it.size >= 1 and every i in 1..it.size { it[i - 1] < it[i] }

// The same for its extension cords, which have no bulbs to make room for.
pub type ExtensionStock = List<Cm>
  where it.size >= 1 and it[0] >= 1 and every i in 1..it.size { it[i - 1] < it[i] }

pub data Site {
  width: Side = 1200,
  depth: Side = 800,
  head_height: Cm = 210,
  stock: Stock = [500, 1000, 1500, 2500],
  bulbs: Bulbs = Bulbs {},
  extension_stock: ExtensionStock = [500, 1000, 2000, 3000],
  // The most that any one extension may carry.
  extension_limit: Watts = 1200,
}

pub fn Site.contains(self, spot: Spot) -> Bool { spot.x <= @width and spot.y <= @depth }

// Exactly head height is high enough.
pub fn Site.is_too_low(self, height: Int) -> Bool { height < @head_height }

pub fn Site.longest_extension(self) -> Cm { @extension_stock[@extension_stock.size - 1] }

// Whether this is the shortest string that has this much cord, or else the longest of all.
pub spec fn Site.is_best_length(self, length: Int, cord: Int) -> Bool {
  (any stocked in @stock { stocked == length }) and every other in @stock {
    if other >= cord { cord <= length <= other } else { other <= length }
  }
}

// Returns the shortest string that has this much cord, or the longest if none does.
pub fn Site.length_for(self, cord: Int) -> Length {
  claim @is_best_length(result, cord)

  @stock.first_where(length => length >= cord) else @stock[@stock.size - 1]
}
