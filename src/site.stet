// What the planner knows before she draws anything.
import ./units { Cm }

pub type Side = Cm where it >= 100

pub data Site { width: Side = 1200, depth: Side = 800 }
