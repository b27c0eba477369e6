// How the cursor moves over the plan.
import ./geometry { Spot }
import ./plan { Plan }
import ./site { Site }
import ./units { Cm }

pub table Direction | dx: Int | dy: Int {
  left              | -1      | 0
  right             | 1       | 0
  up                | 0       | -1
  down              | 0       | 1
}

// Half a meter, or more in a courtyard that would take too many presses to cross.
fn step_size(site: Site) -> Int { max(site.width, site.depth).ceil_div(2400) * 50 }

// Returns the next multiple of `step` in the direction of `sign`, and stops at the courtyard's
// edge.
fn next_grid_line(from: Cm, sign: Int, step: Int, edge: Cm) -> Cm {
  if sign > 0 { return min((from / step + 1) * step, edge) }
  if sign < 0 { return max((from.ceil_div(step) - 1) * step, 0) }
  from
}

// Returns how far `to` is ahead of `from` in this direction, and how far off to the side.
fn offset(from: Spot, to: Spot, direction: Direction) -> (Int, Int) {
  across = to.x - from.x
  down = to.y - from.y
  (across * direction.dx + down * direction.dy, (across * direction.dy + down * direction.dx).abs())
}

// Takes one step. The cursor stops at an anchor on its way, since one may be off the grid.
pub fn stepped(from: Spot, direction: Direction, plan: Plan) -> Spot {
  step = step_size(plan.site)
  target = Spot {
    x: next_grid_line(from.x, direction.dx, step, plan.site.width),
    y: next_grid_line(from.y, direction.dy, step, plan.site.depth),
  }

  (reach, _) = offset(from, target, direction)
  on_the_way = plan.anchors.map(anchor => anchor.point.spot).filter(spot => {
    (ahead, aside) = offset(from, spot, direction)
    0 < ahead <= reach and 2 * aside <= step
  })

  on_the_way.min_by(spot => offset(from, spot, direction)) else target
}

// Returns the spot of the anchor that best lies in this direction.
pub fn nearest_anchor(from: Spot, direction: Direction, plan: Plan) -> Spot? {
  spots = plan.anchors.map(anchor => anchor.point.spot)
  spots.filter(spot => offset(from, spot, direction).0 > 0).min_by(spot => {
    (ahead, aside) = offset(from, spot, direction)
    ahead + 3 * aside
  })
}

// Returns the index of the latest walkway at this spot. One may lie between the cursor's steps, so
// failing that, it's the latest within half a step.
pub fn walkway_at(spot: Spot, plan: Plan) -> Size? {
  reach = step_size(plan.site) / 2
  plan.walkways.find_last_where(area => area.contains(spot))
    else plan.walkways.find_last_where(area => {
      area.top_left.x - reach <= spot.x <= area.bottom_right.x + reach
        and area.top_left.y - reach <= spot.y <= area.bottom_right.y + reach
    })
}

test "a step goes to the next half meter, and stops at the edge" {
  plan = Plan.new(Site { depth: 820 })
  expect stepped(Spot { x: 120, y: 30 }, :right, plan) == Spot { x: 150, y: 30 }
  expect stepped(Spot { x: 120, y: 30 }, :left, plan) == Spot { x: 100, y: 30 }
  expect stepped(Spot { x: 0, y: 0 }, :up, plan) == Spot { x: 0, y: 0 }
  expect stepped(Spot { x: 0, y: 800 }, :down, plan) == Spot { x: 0, y: 820 }
}

test "steps are longer in a large courtyard" {
  plan = Plan.new(Site { width: 6000 })
  expect stepped(Spot { x: 0, y: 0 }, :right, plan) == Spot { x: 150, y: 0 }
}
