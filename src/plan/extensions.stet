// Laying and erasing extensions, and the lengths that they take.
part of plan

// Returns the index of the extension that ends at this hook.
pub fn Plan.extension_at(self, hook: Point) -> Size? {
  @extensions.find_where(extension => extension.end == hook)
}

// Whether this is the shortest length in stock that covers an extension's route.
pub spec fn Plan.is_length_for(self, extension: Extension, length: Int) -> Bool {
  (any stocked in @site.extension_stock { stocked == length })
    and length >= extension.route_length()
    and every other in @site.extension_stock { other < extension.route_length() or length <= other }
}

// Returns the length to rent for an extension. It isn't stored, so it can't go out of date.
pub fn Plan.extension_length(self, index: Size) -> Cm {
  require index < @extensions.size

  claim @is_length_for(@extensions[index], result)

  needs = @extensions[index].needs()
  @site.extension_stock.first_where(length => length >= needs) else panic("one is long enough")
}

// Whether an extension's bends are in the courtyard, and the shop has one that's long enough.
spec fn can_lay(extension: Extension, site: Site) -> Bool {
  (every bend in extension.bends { site.contains(bend) })
    and any length in site.extension_stock { length >= extension.route_length() }
}

// Fails if the shop has nothing long enough for one of these. Of those that lack most, it names the
// earliest.
fn check_lengths(extensions: [Extension], site: Site) {
  claim succeeds
    == every extension in extensions { extension.route_length() <= site.longest_extension() }

  worst = extensions.find_max_by(extension => extension.needs()) else return
  missing = extensions[worst].needs() - site.longest_extension()
  if missing > 0 { fail Refusal.extension_too_short(worst, missing) }
}

// Lays an extension from one anchor to another.
pub fn Plan.add_extension(edit self, from: Size, bends: [Spot], to: Size) {
  require from < @anchors.size and to < @anchors.size

  claim if fails { identical(self, old self) }
  claim {
    laid = Extension { outlet: @anchors[from].point, bends: copy bends, end: @anchors[to].point }
    is_valid = @anchors[from].kind is :outlet(_)
      and @anchors[to].kind is not :outlet(_)
      and (every other in old @extensions { other.end != laid.end })
      and can_lay(laid, @site)
    succeeds == is_valid and if succeeds { @extensions == old @extensions + [laid] }
  }

  claim self == Plan { ..old self, extensions: @extensions }

  extension = Extension { outlet: @anchors[from].point, bends: copy bends, end: @anchors[to].point }
  if @anchors[from].kind is not :outlet(_) { fail Refusal.not_from_outlet }
  if @anchors[to].kind is :outlet(_) { fail Refusal.ends_at_outlet }
  if @extension_at(extension.end) is some(other) { fail Refusal.end_taken(@anchor_name(to), other) }
  if bends.any(bend => not @site.contains(bend)) { fail Refusal.outside }

  extensions = @extensions + [extension]
  check_lengths(extensions, @site)
  @extensions = extensions
}

// The chains that start at its end stay up.
pub fn Plan.remove_extension(edit self, index: Size) {
  require index < @extensions.size

  claim @extensions == (old @extensions).without(index)
  claim self == Plan { ..old self, extensions: @extensions }

  @extensions.remove(index)
}
