// The state of the interface, and what the planner can do to it. It knows nothing about the screen.
import ./cursor { Direction }
import ./geometry { Spot }
import ./plan { Plan }

pub data App { plan: Plan = Plan.new(), cursor: Spot = Spot { x: 0, y: 0 } }

pub fn App.step(edit self, direction: Direction) {
  @cursor = cursor.stepped(@cursor, direction, @plan.site)
}
