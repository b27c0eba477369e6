// A plain cord that goes down from an outlet, along the ground from bend to bend, and up another
// anchor.
import ./geometry { Point, Spot, reaches, taut_length }
import ./units { Cm }

pub data Extension { outlet: Point, bends: List<Spot>, end: Point }

// A straight part of the way along the ground.
pub data Leg { from: Spot, to: Spot }

// Extensions are numbered in the order that they were laid.
pub fn extension_name(index: Size) -> Text { "E{index + 1}" }

// It's rounded up to a centimeter.
pub fn Leg.length(self) -> Size {
  claim {
    (from, to) = (Point { spot: @from, height: 0 }, Point { spot: @to, height: 0 })
    reaches(result, from, to) and not reaches(result - 1, from, to)
  }

  taut_length(Point { spot: @from, height: 0 }, Point { spot: @to, height: 0 })
}

pub fn Extension.leg(self, at: Int) -> Leg {
  require 0 <= at <= @bends.size

  Leg {
    from: if at == 0 { @outlet.spot } else { @bends[at - 1] },
    to: if at == @bends.size { @end.spot } else { @bends[at] },
  }
}

pub fn Extension.legs(self) -> List<Leg> {
  // They lead from the outlet to the end, by way of each bend in turn.
  claim result.size == @bends.size + 1 and every at, leg in result { leg == @leg(at) }
  claim result[0].from == @outlet.spot and result[@bends.size].to == @end.spot
  claim every at, bend in @bends { result[at].to == bend and result[at + 1].from == bend }

  List.filled_by(@bends.size + 1, at => @leg(at))
}

// Both heights, and all of the legs.
pub spec fn Extension.route_length(self) -> Int {
  @outlet.height + @end.height + range_list(0, @bends.size + 1).sum(at => @leg(at).length())
}

// Returns the cord that its route takes.
pub fn Extension.needs(self) -> Size {
  claim result == @route_length()

  @outlet.height + @legs().sum(leg => leg.length()) + @end.height
}

// A plan's file is checked with this. Unlike `needs`, it builds no list and can't overflow, which
// the proof that a plan reads back relies on.
pub fn Extension.fits_in(self, length: Cm) -> Bool {
  claim result == (@route_length() <= length)

  var used: i128 = @outlet.height + @end.height
  for at in 0..@bends.size + 1 { used += @leg(at).length() }

  used <= length
}

// Follows an anchor to its new place. The bends stay.
pub fn Extension.with_anchor_moved(self, from: Point, to: Point) -> Extension {
  claim result.bends == @bends
  claim result.outlet == (if @outlet == from { to } else { @outlet })
  claim result.end == (if @end == from { to } else { @end })

  var moved = copy self
  if @outlet == from { moved.outlet = to }
  if @end == from { moved.end = to }
  moved
}

test "a route takes both heights, and each leg rounded up" {
  outlet = Point { spot: Spot { x: 0, y: 0 }, height: 40 }
  end = Point { spot: Spot { x: 600, y: 800 }, height: 300 }
  expect Extension { outlet, bends: [], end }.needs() == 1340
  expect Extension { outlet, bends: [outlet.spot, end.spot], end }.needs() == 1340
  expect Extension { outlet, bends: [Spot { x: 1, y: 1 }, Spot { x: 2, y: 2 }], end }.needs()
    == 40 + 2 + 2 + 998 + 300
}
