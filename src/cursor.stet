// How the cursor moves over the plan.
import ./geometry { Spot }
import ./site { Site }
import ./units { Cm }

pub table Direction | dx: Int | dy: Int {
  left              | -1      | 0
  right             | 1       | 0
  up                | 0       | -1
  down              | 0       | 1
}

// Half a meter, or more in a courtyard that would take too many presses to cross.
fn step_size(site: Site) -> Int { max(site.width, site.depth).ceil_div(2400) * 50 }

// Returns the next multiple of `step` in the direction of `sign`, and stops at the courtyard's
// edge.
fn next_grid_line(from: Cm, sign: Int, step: Int, edge: Cm) -> Cm {
  if sign > 0 { return min((from / step + 1) * step, edge) }
  if sign < 0 { return max((from.ceil_div(step) - 1) * step, 0) }
  from
}

pub fn stepped(from: Spot, direction: Direction, site: Site) -> Spot {
  step = step_size(site)
  Spot {
    x: next_grid_line(from.x, direction.dx, step, site.width),
    y: next_grid_line(from.y, direction.dy, step, site.depth),
  }
}

test "a step goes to the next half meter, and stops at the edge" {
  expect stepped(Spot { x: 120, y: 30 }, :right, Site {}) == Spot { x: 150, y: 30 }
  expect stepped(Spot { x: 120, y: 30 }, :left, Site {}) == Spot { x: 100, y: 30 }
  expect stepped(Spot { x: 0, y: 0 }, :up, Site {}) == Spot { x: 0, y: 0 }
  expect stepped(Spot { x: 0, y: 800 }, :down, Site { depth: 820 }) == Spot { x: 0, y: 820 }
}

test "steps are longer in a large courtyard" {
  expect stepped(Spot { x: 0, y: 0 }, :right, Site { width: 6000 }) == Spot { x: 150, y: 0 }
}
