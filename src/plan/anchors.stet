// Naming, marking, changing and erasing anchors.
part of plan

// Returns the index of the anchor on that spot.
pub fn Plan.anchor_at(self, spot: Spot) -> Size? {
  @anchors.find_where(anchor => anchor.point.spot == spot)
}

pub fn Plan.anchor_name(self, index: Size) -> Text { anchors.name(@anchors, index) }

// Whether this is the name of the anchor that's on a hook's spot.
pub spec fn Plan.is_hook_name(self, text: [u8], hook: Point) -> Bool {
  any index, anchor in @anchors {
    anchor.point.spot == hook.spot and is_name_of(text, @anchors, index)
  }
}

pub fn Plan.hook_name(self, hook: Point) -> Text {
  claim @is_hook_name(result, hook)

  @anchor_name(@anchor_at(hook.spot) else panic("every hook is at an anchor"))
}

// Whether a spot is in the courtyard, and has no anchor on it but the one that has this index.
spec fn Plan.is_free_for(self, index: Int, spot: Spot) -> Bool {
  spot.x <= @site.width
    and spot.y <= @site.depth
    and every other, anchor in @anchors { other == index or anchor.point.spot != spot }
}

pub fn Plan.add_anchor(edit self, anchor: Anchor) {
  claim if fails { identical(self, old self) }
  claim succeeds == (old self).is_free_for((old @anchors).size, anchor.point.spot)
  claim if succeeds { @anchors == old @anchors + [anchor] }
  claim self == Plan { ..old self, anchors: @anchors }

  if not @site.contains(anchor.point.spot) { fail Refusal.outside }
  if @anchor_at(anchor.point.spot) is not none { fail Refusal.spot_taken }
  @anchors.push(anchor)
}

// Whether an extension would still run from an outlet to some other kind of anchor, and be long
// enough, if this anchor took the place of the one at `from`.
spec fn can_follow(extension: Extension, from: Point, anchor: Anchor, site: Site) -> Bool {
  (if anchor.kind is :outlet(_) { extension.end != from } else { extension.outlet != from })
    and can_lay(extension.with_anchor_moved(from, anchor.point), site)
}

// Its strings and the ends of its extensions move with it. A string's tails make up the difference,
// as far as they can.
pub fn Plan.replace_anchor(edit self, index: Size, anchor: Anchor) {
  require index < @anchors.size

  claim if fails { identical(self, old self) }
  claim succeeds
    == ((old self).is_free_for(index, anchor.point.spot)
      and (every chain in old @chains {
        chain.can_follow((old @anchors)[index].point, anchor.point)
      })
      and every extension in old @extensions {
        can_follow(extension, (old @anchors)[index].point, anchor, @site)
      })

  claim self == Plan { ..old self, anchors: @anchors, chains: @chains, extensions: @extensions }
  claim @chains.size == (old @chains).size
  claim if succeeds {
    @anchors == (old @anchors).with_item_at(index, anchor) and every at, chain in @chains {
      chain.has_followed((old @chains)[at], (old @anchors)[index].point, anchor.point)
    }
  }

  claim @extensions.size == (old @extensions).size
  claim if succeeds {
    every at, extension in @extensions {
      extension
        == (old @extensions)[at].with_anchor_moved((old @anchors)[index].point, anchor.point)
    }
  }

  if not @site.contains(anchor.point.spot) { fail Refusal.outside }
  if @anchor_at(anchor.point.spot) is some(other) and other != index { fail Refusal.spot_taken }

  from = @anchors[index].point
  var moved = List<Chain>()
  for chain in @chains {
    moved.push(chain.with_hook_moved(from, anchor.point)) catch _ {
      fail @refusal_to_move(from, anchor.point)
    }
  }

  if anchor.kind is :outlet(_) {
    if @extension_at(from) is not none { fail Refusal.ends_at_outlet }
  } else if @extensions.any(extension => extension.outlet == from) {
    fail Refusal.not_from_outlet
  }

  extensions = @extensions.map(extension => extension.with_anchor_moved(from, anchor.point))
  check_lengths(extensions, @site)

  @chains = moved
  @extensions = extensions
  @anchors[index] = anchor
}

// Says which strings can't follow an anchor. Of those that lack most, it names the earliest.
fn Plan.refusal_to_move(self, from: Point, to: Point) -> Refusal {
  var shortfalls = List<(StringId, Size)>()
  for id in @string_ids() {
    _ = @string(id).with_hook_moved(from, to) catch short { shortfalls.push((id, short.missing)) }
  }

  (worst, missing) = shortfalls.max_by(shortfall => shortfall.1) else panic("a string is too short")
  :out_of_reach(worst, missing, shortfalls.size)
}

pub fn Plan.remove_anchor(edit self, index: Size) {
  require index < @anchors.size

  claim if fails { identical(self, old self) }
  claim {
    place = (old @anchors)[index].point
    fails
      == ((any chain in old @chains {
        any string in chain.strings { string.hooks.has(place) }
      })
        or any extension in old @extensions { extension.outlet == place or extension.end == place })
  }

  claim if succeeds { @anchors == (old @anchors).without(index) }
  claim self == Plan { ..old self, anchors: @anchors }

  point = @anchors[index].point
  if @chains.any(chain => chain.strings.any(string => string.hooks.has(point))) {
    fail Refusal.anchor_in_use
  }

  if @extensions.any(extension => extension.outlet == point) { fail Refusal.outlet_in_use }
  if @extension_at(point) is some(ending_here) {
    fail Refusal.end_taken(@anchor_name(index), ending_here)
  }

  @anchors.remove(index)
}
