// The whole plan, and every change that can be made to it. A change that's refused leaves the plan
// as it was.
//
// To say that it leaves the rest of the plan alone, a change claims that the plan is the old one
// apart from the fields that it names. That covers any field that's added later.
import json { Json }
import ./anchors { Anchor, is_name_of }
import ./chain { Chain, are_turned }
import ./extension { Extension }
import ./geometry { Point, Spot, reaches }
import ./lights { Length, LightString, least_cord }
import ./site { Site }
import ./units { Cm, meters }
import ./walkway { Walkway }

pub type Plan {
  pub readonly site: Site,
  pub readonly anchors: List<Anchor> = [],
  pub readonly walkways: List<Walkway> = [],
  pub readonly chains: List<Chain> = [],
  pub readonly extensions: List<Extension> = [],
}
  // allow(slow-guard): anchors are marked by hand, so there are hundreds at most.
  // A string's hooks are at the anchors, so its spans reach between the anchors too.
  claim every chain in @chains {
    every string in chain.strings {
      every hook in string.hooks { @anchors.any(anchor => anchor.point == hook) }
    }
  },
    "a string has a hook where there's no anchor"
  claim every chain in @chains {
    every string in chain.strings { @site.stock.has(string.length) }
  },
    "a string has a length that the shop doesn't rent"
  claim every anchor in @anchors { @site.contains(anchor.point.spot) },
    "an anchor is outside the courtyard"
  claim every walkway in @walkways { @site.contains(walkway.bottom_right) },
    "a walkway is outside the courtyard"
  // allow(slow-guard): anchors are marked by hand, so there are hundreds at most.
  claim every i in 0..@anchors.size {
    every j in 0..i { @anchors[i].point.spot != @anchors[j].point.spot }
  },
    "two anchors are on the same spot"
  // allow(slow-guard): extensions are laid by hand, and there are fewer than there are anchors.
  claim every cord in @extensions {
    @anchors.any(anchor => anchor.point == cord.outlet and anchor.kind is :outlet(_))
  },
    "an extension doesn't start at an outlet"
  // allow(slow-guard): as above.
  claim every cord in @extensions {
    @anchors.any(anchor => anchor.point == cord.end and anchor.kind is not :outlet(_))
  },
    "an extension doesn't end at a tree, wall or pole"
  // allow(slow-guard): as above.
  claim every i in 0..@extensions.size {
    every j in 0..i { @extensions[i].end != @extensions[j].end }
  },
    "two extensions end at the same anchor"
  claim every cord in @extensions {
    every bend in cord.bends { @site.contains(bend) }
  },
    "a bend is outside the courtyard"
  claim every cord in @extensions { cord.fits_in(@site.longest_extension()) },
    "an extension needs more cord than the shop rents"

pub Plan is Json { is_saved = true }

pub data StringId { chain: Size, position: Size }

// S2.1 is the first string of the second chain.
pub fn StringId.name(self) -> Text { "S{@chain + 1}.{@position + 1}" }

pub type Refusal =
  | outside
  | spot_taken
  | anchor_in_use
  | same_anchor
  | too_short(missing: Size)
  | out_of_reach(worst: StringId, missing: Size, count: Size)
  | not_a_tail
  | plugged_in
  | no_socket
  | site_too_small
  | length_in_use(Length)
  | not_from_outlet
  | ends_at_outlet
  | end_taken(anchor: Text, index: Size)
  | outlet_in_use
  | bend_outside(index: Size)
  | extension_too_short(index: Size, missing: Size)

pub fn Refusal.message(self) -> Text {
  match self {
    :outside => "That's outside the courtyard."
    :spot_taken => "Another anchor is on that spot."
    :anchor_in_use => "A string hangs from that anchor."
    :same_anchor => "A span needs two different anchors."
    :too_short(missing) => "The string would be {meters(missing)} too short."
    :out_of_reach(worst, missing, count) => {
      others = if count > 1 { " {count} strings wouldn't reach." } else { "" }
      "{worst.name()} would be {meters(missing)} too short.{others}"
    }
    :not_a_tail => "Only a tail can be coiled."
    :plugged_in => "That chain is already plugged in."
    :no_socket => "Neither end of that chain is at an outlet, or at the end of a lit chain."
    :site_too_small => "That would leave an anchor or a walkway outside."
    :length_in_use(length) =>
      "A {meters(length)} string is up, so keep that length or swap it first."
    :not_from_outlet => "An extension starts at an outlet."
    :ends_at_outlet => "An extension ends at a tree, wall or pole."
    :end_taken(anchor, index) => "{anchor} already has {extension.name(index)}."
    :outlet_in_use => "An extension is plugged into that outlet."
    :bend_outside(index) => "That would leave a bend of {extension.name(index)} outside."
    :extension_too_short(index, missing) =>
      "{extension.name(index)} would be {meters(missing)} too short."
  }
}

pub fn Plan.new(site: Site = Site {}) -> Plan { Plan { site } }

// Whether these settings would strand no anchor, no walkway, no string's length and no extension.
spec fn Plan.fits(self, site: Site) -> Bool {
  (every anchor in @anchors { site.contains(anchor.point.spot) })
    and (every walkway in @walkways { site.contains(walkway.bottom_right) })
    and (every chain in @chains {
      every string in chain.strings { site.stock.has(string.length) }
    })
    and every cord in @extensions { can_lay(cord, site) }
}

// Whether an extension's bends are in the courtyard, and the shop has one that's long enough.
spec fn can_lay(cord: Extension, site: Site) -> Bool {
  (every bend in cord.bends { site.contains(bend) })
    and any length in site.extension_stock { length >= cord.route_length() }
}

// Fails if the shop has nothing long enough for one of these. Of those that lack most, it names the
// earliest.
fn check_lengths(extensions: [Extension], site: Site) {
  claim succeeds == every cord in extensions { cord.route_length() <= site.longest_extension() }

  worst = extensions.find_max_by(cord => cord.needs()) else return
  missing = extensions[worst].needs() - site.longest_extension()
  if missing > 0 { fail Refusal.extension_too_short(worst, missing) }
}

pub fn Plan.set_site(edit self, take site: Site) {
  claim if fails { identical(self, old self) }
  claim succeeds == (old self).fits(old site)
  claim if succeeds { @site == old site }
  claim self == Plan { ..old self, site: @site }

  fits = @anchors.all(anchor => site.contains(anchor.point.spot))
    and @walkways.all(walkway => site.contains(walkway.bottom_right))
  if not fits { fail Refusal.site_too_small }

  for chain in @chains {
    if chain.strings.first_where(string => not site.stock.has(string.length)) is some(stranded) {
      fail Refusal.length_in_use(stranded.length)
    }
  }

  if @extensions.find_where(cord => cord.bends.any(bend => not site.contains(bend)))
      is some(index) {
    fail Refusal.bend_outside(index)
  }

  check_lengths(@extensions, site)
  @site = site
}

// Returns the index of the anchor on that spot.
pub fn Plan.anchor_at(self, spot: Spot) -> Size? {
  @anchors.find_where(anchor => anchor.point.spot == spot)
}

pub fn Plan.anchor_name(self, index: Size) -> Text { anchors.name(@anchors, index) }

// Whether a spot is in the courtyard, and has no anchor on it but the one that has this index.
spec fn Plan.is_free_for(self, index: Int, spot: Spot) -> Bool {
  spot.x <= @site.width
    and spot.y <= @site.depth
    and every other, anchor in @anchors { other == index or anchor.point.spot != spot }
}

pub fn Plan.add_anchor(edit self, anchor: Anchor) {
  claim if fails { identical(self, old self) }
  claim succeeds == (old self).is_free_for((old @anchors).size, anchor.point.spot)
  claim if succeeds { @anchors == old @anchors + [anchor] }
  claim self == Plan { ..old self, anchors: @anchors }

  if not @site.contains(anchor.point.spot) { fail Refusal.outside }
  if @anchor_at(anchor.point.spot) is not none { fail Refusal.spot_taken }
  @anchors.push(anchor)
}

// Whether an extension would still run from an outlet to some other kind of anchor, and be long
// enough, if this anchor took the place of the one at `from`.
spec fn can_follow(cord: Extension, from: Point, anchor: Anchor, site: Site) -> Bool {
  (if anchor.kind is :outlet(_) { cord.end != from } else { cord.outlet != from })
    and can_lay(cord.with_anchor_moved(from, anchor.point), site)
}

// Its strings and the ends of its extensions move with it. A string's tails make up the difference,
// as far as they can.
pub fn Plan.replace_anchor(edit self, index: Size, anchor: Anchor) {
  require index < @anchors.size

  claim if fails { identical(self, old self) }
  claim succeeds
    == ((old self).is_free_for(index, anchor.point.spot)
      and (every chain in old @chains {
        chain.can_follow((old @anchors)[index].point, anchor.point)
      })
      and every cord in old @extensions {
        can_follow(cord, (old @anchors)[index].point, anchor, @site)
      })

  claim self == Plan { ..old self, anchors: @anchors, chains: @chains, extensions: @extensions }
  claim @chains.size == (old @chains).size
  claim if succeeds {
    @anchors == (old @anchors).with_item_at(index, anchor) and every at, chain in @chains {
      chain.has_followed((old @chains)[at], (old @anchors)[index].point, anchor.point)
    }
  }

  claim @extensions.size == (old @extensions).size
  claim if succeeds {
    every at, cord in @extensions {
      cord == (old @extensions)[at].with_anchor_moved((old @anchors)[index].point, anchor.point)
    }
  }

  if not @site.contains(anchor.point.spot) { fail Refusal.outside }
  if @anchor_at(anchor.point.spot) is some(other) and other != index { fail Refusal.spot_taken }

  from = @anchors[index].point
  var moved = List<Chain>()
  for chain in @chains {
    moved.push(chain.with_hook_moved(from, anchor.point)) catch _ {
      fail @refusal_to_move(from, anchor.point)
    }
  }

  if anchor.kind is :outlet(_) {
    if @extension_at(from) is not none { fail Refusal.ends_at_outlet }
  } else if @extensions.any(cord => cord.outlet == from) {
    fail Refusal.not_from_outlet
  }

  extensions = @extensions.map(cord => cord.with_anchor_moved(from, anchor.point))
  check_lengths(extensions, @site)

  @chains = moved
  @extensions = extensions
  @anchors[index] = anchor
}

// Says which strings can't follow an anchor. Of those that lack most, it names the earliest.
fn Plan.refusal_to_move(self, from: Point, to: Point) -> Refusal {
  var shortfalls = List<(StringId, Size)>()
  for id in @string_ids() {
    _ = @string(id).with_hook_moved(from, to) catch short { shortfalls.push((id, short.missing)) }
  }

  (worst, missing) = shortfalls.max_by(shortfall => shortfall.1) else panic("a string is too short")
  :out_of_reach(worst, missing, shortfalls.size)
}

pub fn Plan.remove_anchor(edit self, index: Size) {
  require index < @anchors.size

  claim if fails { identical(self, old self) }
  claim {
    place = (old @anchors)[index].point
    fails
      == ((any chain in old @chains {
        any string in chain.strings { string.hooks.has(place) }
      }) or any cord in old @extensions { cord.outlet == place or cord.end == place })
  }

  claim if succeeds { @anchors == (old @anchors).without(index) }
  claim self == Plan { ..old self, anchors: @anchors }

  point = @anchors[index].point
  if @chains.any(chain => chain.strings.any(string => string.hooks.has(point))) {
    fail Refusal.anchor_in_use
  }

  if @extensions.any(cord => cord.outlet == point) { fail Refusal.outlet_in_use }
  if @extension_at(point) is some(cord) { fail Refusal.end_taken(@anchor_name(index), cord) }
  @anchors.remove(index)
}

pub fn Plan.add_walkway(edit self, take walkway: Walkway) {
  claim if fails { identical(self, old self) }
  claim succeeds == @site.contains((old walkway).bottom_right)
  claim if succeeds { @walkways == old @walkways + [old walkway] }
  claim self == Plan { ..old self, walkways: @walkways }

  if not @site.contains(walkway.bottom_right) { fail Refusal.outside }
  @walkways.push(walkway)
}

pub fn Plan.replace_walkway(edit self, index: Size, take walkway: Walkway) {
  require index < @walkways.size

  claim if fails { identical(self, old self) }
  claim succeeds == @site.contains((old walkway).bottom_right)
  claim if succeeds {
    @walkways == (old @walkways).with_item_at(index, old walkway)
  }

  claim self == Plan { ..old self, walkways: @walkways }

  if not @site.contains(walkway.bottom_right) { fail Refusal.outside }
  @walkways[index] = walkway
}

pub fn Plan.remove_walkway(edit self, index: Size) {
  require index < @walkways.size

  claim @walkways == (old @walkways).without(index)
  claim self == Plan { ..old self, walkways: @walkways }

  @walkways.remove(index)
}

// Returns the index of the extension that ends at this hook.
pub fn Plan.extension_at(self, hook: Point) -> Size? {
  @extensions.find_where(cord => cord.end == hook)
}

// Whether this is the shortest length in stock that covers an extension's route.
pub spec fn Plan.is_length_for(self, cord: Extension, length: Int) -> Bool {
  (any stocked in @site.extension_stock { stocked == length })
    and length >= cord.route_length()
    and every other in @site.extension_stock { other < cord.route_length() or length <= other }
}

// Returns the length to rent for an extension. It isn't stored, so it can't go out of date.
pub fn Plan.extension_length(self, index: Size) -> Cm {
  require index < @extensions.size

  claim @is_length_for(@extensions[index], result)

  needs = @extensions[index].needs()
  @site.extension_stock.first_where(length => length >= needs) else panic("one is long enough")
}

// Lays an extension from one anchor to another.
pub fn Plan.add_extension(edit self, from: Size, bends: [Spot], to: Size) {
  require from < @anchors.size and to < @anchors.size

  claim if fails { identical(self, old self) }
  claim {
    laid = Extension { outlet: @anchors[from].point, bends: copy bends, end: @anchors[to].point }
    is_valid = @anchors[from].kind is :outlet(_)
      and @anchors[to].kind is not :outlet(_)
      and (every other in old @extensions { other.end != laid.end })
      and can_lay(laid, @site)
    succeeds == is_valid and if succeeds { @extensions == old @extensions + [laid] }
  }

  claim self == Plan { ..old self, extensions: @extensions }

  cord = Extension { outlet: @anchors[from].point, bends: copy bends, end: @anchors[to].point }
  if @anchors[from].kind is not :outlet(_) { fail Refusal.not_from_outlet }
  if @anchors[to].kind is :outlet(_) { fail Refusal.ends_at_outlet }
  if @extension_at(cord.end) is some(other) { fail Refusal.end_taken(@anchor_name(to), other) }
  if bends.any(bend => not @site.contains(bend)) { fail Refusal.outside }

  extensions = @extensions + [cord]
  check_lengths(extensions, @site)
  @extensions = extensions
}

// The chains that start at its end stay up.
pub fn Plan.remove_extension(edit self, index: Size) {
  require index < @extensions.size

  claim @extensions == (old @extensions).without(index)
  claim self == Plan { ..old self, extensions: @extensions }

  @extensions.remove(index)
}

pub fn Plan.has_string(self, id: StringId) -> Bool {
  id.chain < @chains.size and id.position < @chains[id.chain].strings.size
}

pub fn Plan.string(self, id: StringId) -> read LightString {
  require @has_string(id)

  @chains[id.chain].strings[id.position]
}

// Whether this is the name of the anchor that's on a hook's spot.
pub spec fn Plan.is_hook_name(self, text: [u8], hook: Point) -> Bool {
  any index, anchor in @anchors {
    anchor.point.spot == hook.spot and is_name_of(text, @anchors, index)
  }
}

pub fn Plan.hook_name(self, hook: Point) -> Text {
  claim @is_hook_name(result, hook)

  @anchor_name(@anchor_at(hook.spot) else panic("every hook is at an anchor"))
}

pub fn Plan.piece_name(self, id: StringId, piece: Size) -> Text {
  string = @string(id)
  (from, to) = string.ends(piece)
  if string.is_span(piece) { return "span {@hook_name(from)}-{@hook_name(to)}" }
  "{if piece == 0 { "plug" } else { "far" }} {string.noun(piece)} at {@hook_name(from)}"
}

pub fn Plan.string_ids(self) -> List<StringId> {
  claim every id: StringId { result.has(id) == @has_string(id) }

  var ids = List<StringId>()
  for index, chain in @chains {
    for position in 0..chain.strings.size {
      invariant every id: StringId {
        ids.has(id)
          == (@has_string(id)
            and (id.chain < index or id.chain == index and id.position < position))
      }

      ids.push(StringId { chain: index, position })
    }
  }

  ids
}

pub fn Plan.last_of(self, chain: Size) -> StringId {
  StringId { chain, position: @chains[chain].strings.size - 1 }
}

spec fn Plan.differs_only_in_chain(self, other: Plan, chain: Size) -> Bool {
  self == Plan { ..other, chains: @chains }
    and @chains.size == other.chains.size
    and every at in 0..@chains.size { at == chain or @chains[at] == other.chains[at] }
}

pub spec fn Plan.differs_only_in(self, other: Plan, id: StringId) -> Bool {
  @has_string(id)
    and @differs_only_in_chain(other, id.chain)
    and @chains[id.chain].strings.size == other.chains[id.chain].strings.size
    and every at, string in @chains[id.chain].strings {
      at == id.position or string == other.chains[id.chain].strings[at]
    }
}

// Whether this is the other plan, with one tail coiled or let down and the rest as it was.
pub spec fn Plan.is_toggled(self, other: Plan, id: StringId, tail: Size) -> Bool {
  other.has_string(id)
    and @differs_only_in(other, id)
    and @string(id).is_toggled(other.string(id), tail)
}

// Whether this is the other plan without one string, and with that string's chain split around it.
spec fn Plan.lacks_only(self, other: Plan, id: StringId) -> Bool {
  other.has_string(id) and self == Plan { ..other, chains: @chains } and {
    strings = other.chains[id.chain].strings
    (earlier, later) = (strings[..id.position], strings[id.position + 1..])
    next = id.chain + min(earlier.size, 1) + min(later.size, 1)
    @chains.size == next + other.chains.size - id.chain - 1
      and @chains[..id.chain] == other.chains[..id.chain]
      and (earlier.size == 0 or @chains[id.chain].strings == earlier)
      and (later.size == 0 or @chains[next - 1].strings == later)
      and @chains[next..] == other.chains[id.chain + 1..]
  }
}

// Whether the shop has a string that reaches between two different anchors.
spec fn Plan.can_span(self, from: Point, to: Point) -> Bool {
  from.spot != to.spot and any length in @site.stock { reaches(length, from, to) }
}

spec fn Plan.is_new_string(self, string: LightString, from: Point, to: Point) -> Bool {
  string.hooks == [from, to]
    and string.pieces[0] == 0
    and string.ends_in_new_span()
    and not (string.coils.plug or string.coils.far)
    and @site.is_best_length(string.length, lights.starting_length(from, to))
}

// Returns the shortest string in stock that suits one span.
fn Plan.new_string(self, from: Point, to: Point) -> LightString {
  claim succeeds == @can_span(from, to)
  claim if succeeds { @is_new_string(result, from, to) }

  if from.spot == to.spot { fail Refusal.same_anchor }
  length = @site.length_for(lights.starting_length(from, to))
  LightString.new(length, from, to) catch short { fail Refusal.too_short(short.missing) }
}

// Hangs the first string of a new chain, between two anchors.
pub fn Plan.start_chain(edit self, from: Size, to: Size) {
  require from < @anchors.size and to < @anchors.size

  claim if fails { identical(self, old self) }
  claim succeeds == @can_span(@anchors[from].point, @anchors[to].point)
  claim self == Plan { ..old self, chains: @chains }
  claim if succeeds {
    count = (old @chains).size
    @chains.size == count + 1
      and @chains[..count] == old @chains
      and @chains[count].strings.size == 1
      and @is_new_string(@chains[count].strings[0], @anchors[from].point, @anchors[to].point)
  }

  @chains.push(Chain.new(@new_string(@anchors[from].point, @anchors[to].point)))
}

// Plugs a new string into the end of a chain, and hangs it from there to an anchor.
pub fn Plan.chain_string(edit self, chain: Size, to: Size) {
  require chain < @chains.size and to < @anchors.size

  claim if fails { identical(self, old self) }
  claim succeeds == @can_span((old @chains)[chain].end(), @anchors[to].point)
  claim @differs_only_in_chain(old self, chain)

  // The new string counts as part of that chain, so it's in the load of the same outlet.
  claim if succeeds {
    before = (old @chains)[chain].strings
    @chains[chain].strings.size == before.size + 1
      and @chains[chain].strings[..before.size] == before
      and @is_new_string(
        @chains[chain].last_string(),
        (old @chains)[chain].end(),
        @anchors[to].point,
      )
  }

  next = @new_string(@chains[chain].end(), @anchors[to].point)
  @chains[chain].append(Chain.new(next))
}

// Takes a chain's last string on to another anchor. If both of its tails together are too short for
// that, it's swapped for a longer one.
pub fn Plan.add_hook(edit self, chain: Size, to: Size) {
  require chain < @chains.size and to < @anchors.size

  claim if fails { identical(self, old self) }
  claim @differs_only_in(old self, @last_of(chain))
  claim {
    before = (old @chains)[chain].last_string()
    succeeds
      == (before.last_hook().spot != @anchors[to].point.spot
        and any length in @site.stock { least_cord(before.hooks + [@anchors[to].point]) <= length })
  }

  claim if succeeds {
    (before, after) = ((old @chains)[chain].last_string(), @chains[chain].last_string())
    after.hooks == before.hooks + [@anchors[to].point]
      and after.keeps_slack_of(before)
      and after.ends_in_new_span()
      and after.coils == before.coils
  }

  // **No more than is needed.** Only the spans decide what's rented, wherever the leftover is.
  claim if succeeds {
    (before, after) = ((old @chains)[chain].last_string(), @chains[chain].last_string())
    spans = before.pieces[1..before.hooks.size].sum()
      + lights.starting_length(before.last_hook(), @anchors[to].point)
    if spans > before.length {
      @site.is_best_length(after.length, spans)
    } else {
      after.length == before.length
    }
  }

  id = @last_of(chain)
  string = @string(id)
  hook = @anchors[to].point
  if hook.spot == string.last_hook().spot { fail Refusal.same_anchor }

  lacking = lights.starting_length(string.last_hook(), hook) - string.leftover()
  length = if lacking > 0 { @site.length_for(string.length + lacking) } else { string.length }
  prove length >= string.length
  proof string.hook_needs_one_span(hook)
  longer = string.with_length(length).with_hook(hook) catch short {
    fail Refusal.too_short(short.missing)
  }

  @chains[chain].replace(id.position, longer)
}

// Unhooks the end of a chain. A string that has no span left is taken down.
pub fn Plan.remove_last_hook(edit self, chain: Size) {
  require chain < @chains.size

  claim {
    last = (old self).last_of(chain)
    if (old self).string(last).hooks.size == 2 {
      @lacks_only(old self, last)
    } else {
      @differs_only_in(old self, last) and @string(last).is_unhooked((old self).string(last))
    }
  }

  id = @last_of(chain)
  shorter = @string(id).without_last_hook() else return @remove_string(id)
  @chains[chain].replace(id.position, shorter)
}

// Any strings that came after it stay up, as a chain of their own.
pub fn Plan.remove_string(edit self, id: StringId) {
  require @has_string(id)

  claim @lacks_only(old self, id)

  parts = @chains[id.chain].without(id.position)
  @chains = @chains[..id.chain] + parts + @chains[id.chain + 1..]
}

pub fn Plan.set_length(edit self, id: StringId, length: Length) {
  require @has_string(id) and @site.stock.has(length)

  claim if fails { identical(self, old self) }
  claim succeeds == (least_cord((old self).string(id).hooks) <= length)
  claim @differs_only_in(old self, id) and @string(id).hooks == (old self).string(id).hooks
  claim if succeeds {
    @string(id).length == length
      and @string(id).keeps_slack_of((old self).string(id))
      and @string(id).coils == (old self).string(id).coils
  }

  swapped = @string(id).with_length(length) catch short { fail Refusal.too_short(short.missing) }
  @chains[id.chain].replace(id.position, swapped)
}

pub fn Plan.shift_slack(edit self, id: StringId, from: Size, to: Size, amount: Size) {
  require @has_string(id)

  claim @differs_only_in(old self, id)
  claim @string(id).hooks == (old self).string(id).hooks
    and @string(id).length == (old self).string(id).length
    and @string(id).coils == (old self).string(id).coils
  claim every piece in 0..@string(id).pieces.size {
    change = if piece == from { -amount } else if piece == to { amount } else { 0 }
    @string(id).pieces[piece] == (old self).string(id).pieces[piece] + change
  }

  var string = copy @string(id)

  // allow(slow-guard): the copy has already gone through the same few hooks.
  string.shift_slack(from, to, amount)
  @chains[id.chain].replace(id.position, string)
}

// Coils a loose tail, or lets a coiled one down.
pub fn Plan.toggle_coil(edit self, id: StringId, piece: Size) {
  require @has_string(id) and piece < @string(id).pieces.size

  claim if fails { identical(self, old self) }
  claim succeeds == (piece == 0 or piece == (old self).string(id).hooks.size)
  claim if succeeds { @is_toggled(old self, id, piece) }

  if @string(id).is_span(piece) { fail Refusal.not_a_tail }
  var string = copy @string(id)
  string.toggle_coil(piece)
  @chains[id.chain].replace(id.position, string)
}

// Whether a chain's first plug is at an outlet, or at the end of an extension.
pub spec fn Plan.has_power(self, chain: Chain) -> Bool { @has_outlet(chain.strings[0].hooks[0]) }

// For strings, an extension's end counts as an outlet.
spec fn Plan.has_outlet(self, hook: Point) -> Bool {
  (any anchor in @anchors { anchor.kind is :outlet(_) and anchor.point == hook })
    or any cord in @extensions { cord.end == hook }
}

// Whether there's an outlet at this hook, or the free end of a chain that has power.
spec fn Plan.has_socket(self, hook: Point) -> Bool {
  @has_outlet(hook) or any chain in @chains { @has_power(chain) and chain.end() == hook }
}

// Whether these are the first chain's strings and then the second's, which may have been turned.
spec fn are_joined(strings: [LightString], lit: Chain, dark: Chain) -> Bool {
  count = lit.strings.size
  strings.size >= count
    and strings[..count] == lit.strings
    and (strings[count..] == dark.strings or are_turned(strings[count..], dark.strings))
}

// Returns the index of the outlet that's at this hook.
pub fn Plan.outlet_at(self, hook: Point) -> Size? {
  @anchors.find_where(anchor => anchor.point == hook and anchor.kind is :outlet(_))
}

// Whether a chain that starts at this hook has power.
pub fn Plan.is_source(self, hook: Point) -> Bool {
  @outlet_at(hook) is not none or @extension_at(hook) is not none
}

pub fn Plan.is_lit(self, chain: Chain) -> Bool {
  claim result == @has_power(chain)

  @is_source(chain.start())
}

// Plugs a dark chain into an outlet, an extension or a lit chain that's at either of its ends, and
// turns it around if it has to. Returns the index of the chain that its strings are then in.
pub fn Plan.plug_in(edit self, chain: Size) -> Size {
  require chain < @chains.size

  claim if fails { identical(self, old self) }
  claim {
    dark = (old @chains)[chain]
    succeeds
      == (not @has_power(dark)
        and ((old self).has_socket(dark.start()) or (old self).has_socket(dark.end())))
  }

  claim self == Plan { ..old self, chains: @chains }
  claim if succeeds { result < @chains.size and @has_power(@chains[result]) }

  // **Connecting.** Every string stays as it hung. The chain is turned in its place, or else it's
  // moved to the end of one other.
  claim if succeeds {
    dark = (old @chains)[chain]
    rest = (old @chains).without(chain)
    if @has_outlet(dark.end()) {
      result == chain and @differs_only_in_chain(old self, chain) and @chains[chain].is_turned(dark)
    } else {
      @chains.size == rest.size and every at, now in @chains {
        if at == result { are_joined(now.strings, rest[at], dark) } else { now == rest[at] }
      }
    }
  }

  if @is_lit(@chains[chain]) { fail Refusal.plugged_in }
  turned = @chains[chain].reversed()
  prove every string in turned.strings {
    @site.stock.has(string.length)
      and every hook in string.hooks { @anchors.any(anchor => anchor.point == hook) }
  }

  if @is_lit(turned) {
    @chains[chain] = turned
    return chain
  }

  for dark in [copy @chains[chain], turned] {
    lit = @chains.find_where(other => @is_lit(other) and other.end() == dark.start()) else continue
    @chains[lit].append(dark)
    @chains.remove(chain)
    return if lit > chain { lit - 1 } else { lit }
  }

  fail Refusal.no_socket
}
