// What the planner knows before she draws anything.
import ./geometry { Spot }
import ./units { Cm }

pub type Side = Cm where it >= 100

pub data Site { width: Side = 1200, depth: Side = 800 }

pub fn Site.contains(self, spot: Spot) -> Bool { spot.x <= @width and spot.y <= @depth }
