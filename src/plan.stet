// The whole plan, and every change that can be made to it. A change that's refused leaves the plan
// as it was.
import ./anchors { Anchor }
import ./geometry { Spot }
import ./site { Site }

pub type Plan { pub readonly site: Site, pub readonly anchors: List<Anchor> = [] }
  claim every anchor in @anchors { @site.contains(anchor.point.spot) },
    "an anchor is outside the courtyard"
  claim every i in 0..@anchors.size {
    every j in 0..i { @anchors[i].point.spot != @anchors[j].point.spot }
  },
    "two anchors are on the same spot"

pub type Refusal = outside | spot_taken

pub fn Refusal.message(self) -> Text {
  match self {
    :outside => "That's outside the courtyard."
    :spot_taken => "Another anchor is on that spot."
  }
}

pub fn Plan.new(site: Site = Site {}) -> Plan { Plan { site } }

// Returns the index of the anchor on that spot.
pub fn Plan.anchor_at(self, spot: Spot) -> Size? {
  @anchors.find_where(anchor => anchor.point.spot == spot)
}

pub fn Plan.anchor_name(self, index: Size) -> Text { anchors.name(@anchors, index) }

pub fn Plan.add_anchor(edit self, anchor: Anchor) {
  claim if fails { identical(self, old self) }

  if not @site.contains(anchor.point.spot) { fail Refusal.outside }
  if @anchor_at(anchor.point.spot) is not none { fail Refusal.spot_taken }
  @anchors.push(anchor)
}

pub fn Plan.replace_anchor(edit self, index: Size, anchor: Anchor) {
  require index < @anchors.size

  claim if fails { identical(self, old self) }

  if not @site.contains(anchor.point.spot) { fail Refusal.outside }
  if @anchor_at(anchor.point.spot) is some(other) and other != index { fail Refusal.spot_taken }
  @anchors[index] = anchor
}

pub fn Plan.remove_anchor(edit self, index: Size) {
  require index < @anchors.size

  @anchors.remove(index)
}
