// Finding, hanging, adjusting and taking down strings.
part of plan

pub data StringId { chain: Size, position: Size }

// S2.1 is the first string of the second chain.
pub fn StringId.name(self) -> Text { "S{@chain + 1}.{@position + 1}" }

pub fn Plan.has_string(self, id: StringId) -> Bool {
  id.chain < @chains.size and id.position < @chains[id.chain].strings.size
}

pub fn Plan.string(self, id: StringId) -> read LightString {
  require @has_string(id)

  @chains[id.chain].strings[id.position]
}

pub fn Plan.piece_name(self, id: StringId, piece: Size) -> Text {
  string = @string(id)
  (from, to) = string.ends(piece)
  if string.is_span(piece) { return "span {@hook_name(from)}-{@hook_name(to)}" }
  "{if piece == 0 { "plug" } else { "far" }} {string.noun(piece)} at {@hook_name(from)}"
}

pub fn Plan.string_ids(self) -> List<StringId> {
  claim every id: StringId { result.has(id) == @has_string(id) }

  var ids = List<StringId>()
  for index, chain in @chains {
    for position in 0..chain.strings.size {
      invariant every id: StringId {
        ids.has(id)
          == (@has_string(id)
            and (id.chain < index or id.chain == index and id.position < position))
      }

      ids.push(StringId { chain: index, position })
    }
  }

  ids
}

pub fn Plan.last_of(self, chain: Size) -> StringId {
  StringId { chain, position: @chains[chain].strings.size - 1 }
}

spec fn Plan.differs_only_in_chain(self, other: Plan, chain: Size) -> Bool {
  self == Plan { ..other, chains: @chains }
    and @chains.size == other.chains.size
    and every at in 0..@chains.size { at == chain or @chains[at] == other.chains[at] }
}

pub spec fn Plan.differs_only_in(self, other: Plan, id: StringId) -> Bool {
  @has_string(id)
    and @differs_only_in_chain(other, id.chain)
    and @chains[id.chain].strings.size == other.chains[id.chain].strings.size
    and every at, string in @chains[id.chain].strings {
      at == id.position or string == other.chains[id.chain].strings[at]
    }
}

// Whether this is the other plan, with one tail coiled or let down and the rest as it was.
pub spec fn Plan.is_toggled(self, other: Plan, id: StringId, tail: Size) -> Bool {
  other.has_string(id)
    and @differs_only_in(other, id)
    and @string(id).is_toggled(other.string(id), tail)
}

// Whether this is the other plan without one string, and with that string's chain split around it.
spec fn Plan.lacks_only(self, other: Plan, id: StringId) -> Bool {
  other.has_string(id) and self == Plan { ..other, chains: @chains } and {
    strings = other.chains[id.chain].strings
    (earlier, later) = (strings[..id.position], strings[id.position + 1..])
    next = id.chain + min(earlier.size, 1) + min(later.size, 1)
    @chains.size == next + other.chains.size - id.chain - 1
      and @chains[..id.chain] == other.chains[..id.chain]
      and (earlier.size == 0 or @chains[id.chain].strings == earlier)
      and (later.size == 0 or @chains[next - 1].strings == later)
      and @chains[next..] == other.chains[id.chain + 1..]
  }
}

// Whether the shop has a string that reaches between two different anchors.
spec fn Plan.can_span(self, from: Point, to: Point) -> Bool {
  from.spot != to.spot and any length in @site.stock { reaches(length, from, to) }
}

spec fn Plan.is_new_string(self, string: LightString, from: Point, to: Point) -> Bool {
  string.hooks == [from, to]
    and string.pieces[0] == 0
    and string.ends_in_new_span()
    and not (string.coils.plug or string.coils.far)
    and @site.is_best_length(string.length, lights.starting_length(from, to))
}

// Returns the shortest string in stock that suits one span.
fn Plan.new_string(self, from: Point, to: Point) -> LightString {
  claim succeeds == @can_span(from, to)
  claim if succeeds { @is_new_string(result, from, to) }

  if from.spot == to.spot { fail Refusal.same_anchor }
  length = @site.length_for(lights.starting_length(from, to))
  LightString.new(length, from, to) catch short { fail Refusal.too_short(short.missing) }
}

// Hangs the first string of a new chain, between two anchors.
pub fn Plan.start_chain(edit self, from: Size, to: Size) {
  require from < @anchors.size and to < @anchors.size

  claim if fails { identical(self, old self) }
  claim succeeds == @can_span(@anchors[from].point, @anchors[to].point)
  claim self == Plan { ..old self, chains: @chains }
  claim if succeeds {
    count = (old @chains).size
    @chains.size == count + 1
      and @chains[..count] == old @chains
      and @chains[count].strings.size == 1
      and @is_new_string(@chains[count].strings[0], @anchors[from].point, @anchors[to].point)
  }

  @chains.push(Chain.new(@new_string(@anchors[from].point, @anchors[to].point)))
}

// Plugs a new string into the end of a chain, and hangs it from there to an anchor.
pub fn Plan.chain_string(edit self, chain: Size, to: Size) {
  require chain < @chains.size and to < @anchors.size

  claim if fails { identical(self, old self) }
  claim succeeds == @can_span((old @chains)[chain].end(), @anchors[to].point)
  claim @differs_only_in_chain(old self, chain)

  // The new string counts as part of that chain, so it's in the load of the same outlet.
  claim if succeeds {
    before = (old @chains)[chain].strings
    @chains[chain].strings.size == before.size + 1
      and @chains[chain].strings[..before.size] == before
      and @is_new_string(
        @chains[chain].last_string(),
        (old @chains)[chain].end(),
        @anchors[to].point,
      )
  }

  next = @new_string(@chains[chain].end(), @anchors[to].point)
  @chains[chain].append(Chain.new(next))
}

// Takes a chain's last string on to another anchor. If both of its tails together are too short for
// that, it's swapped for a longer one.
pub fn Plan.add_hook(edit self, chain: Size, to: Size) {
  require chain < @chains.size and to < @anchors.size

  claim if fails { identical(self, old self) }
  claim @differs_only_in(old self, @last_of(chain))
  claim {
    before = (old @chains)[chain].last_string()
    succeeds
      == (before.last_hook().spot != @anchors[to].point.spot
        and any length in @site.stock { least_cord(before.hooks + [@anchors[to].point]) <= length })
  }

  claim if succeeds {
    (before, after) = ((old @chains)[chain].last_string(), @chains[chain].last_string())
    after.hooks == before.hooks + [@anchors[to].point]
      and after.keeps_slack_of(before)
      and after.ends_in_new_span()
      and after.coils == before.coils
  }

  // **No more than is needed.** Only the spans decide what's rented, wherever the leftover is.
  claim if succeeds {
    (before, after) = ((old @chains)[chain].last_string(), @chains[chain].last_string())
    spans = before.pieces[1..before.hooks.size].sum()
      + lights.starting_length(before.last_hook(), @anchors[to].point)
    if spans > before.length {
      @site.is_best_length(after.length, spans)
    } else {
      after.length == before.length
    }
  }

  id = @last_of(chain)
  string = @string(id)
  hook = @anchors[to].point
  if hook.spot == string.last_hook().spot { fail Refusal.same_anchor }

  lacking = lights.starting_length(string.last_hook(), hook) - string.leftover()
  length = if lacking > 0 { @site.length_for(string.length + lacking) } else { string.length }
  prove length >= string.length
  proof string.hook_needs_one_span(hook)
  longer = string.with_length(length).with_hook(hook) catch short {
    fail Refusal.too_short(short.missing)
  }

  @chains[chain].replace(id.position, longer)
}

// Unhooks the end of a chain. A string that has no span left is taken down.
pub fn Plan.remove_last_hook(edit self, chain: Size) {
  require chain < @chains.size

  claim {
    last = (old self).last_of(chain)
    if (old self).string(last).hooks.size == 2 {
      @lacks_only(old self, last)
    } else {
      @differs_only_in(old self, last) and @string(last).is_unhooked((old self).string(last))
    }
  }

  id = @last_of(chain)
  shorter = @string(id).without_last_hook() else return @remove_string(id)
  @chains[chain].replace(id.position, shorter)
}

// Any strings that came after it stay up, as a chain of their own.
pub fn Plan.remove_string(edit self, id: StringId) {
  require @has_string(id)

  claim @lacks_only(old self, id)

  parts = @chains[id.chain].without(id.position)
  @chains = @chains[..id.chain] + parts + @chains[id.chain + 1..]
}

pub fn Plan.set_length(edit self, id: StringId, length: Length) {
  require @has_string(id) and @site.stock.has(length)

  claim if fails { identical(self, old self) }
  claim succeeds == (least_cord((old self).string(id).hooks) <= length)
  claim @differs_only_in(old self, id) and @string(id).hooks == (old self).string(id).hooks
  claim if succeeds {
    @string(id).length == length
      and @string(id).keeps_slack_of((old self).string(id))
      and @string(id).coils == (old self).string(id).coils
  }

  swapped = @string(id).with_length(length) catch short { fail Refusal.too_short(short.missing) }
  @chains[id.chain].replace(id.position, swapped)
}

pub fn Plan.shift_slack(edit self, id: StringId, from: Size, to: Size, amount: Size) {
  require @has_string(id)

  claim @differs_only_in(old self, id)
  claim @string(id).hooks == (old self).string(id).hooks
    and @string(id).length == (old self).string(id).length
    and @string(id).coils == (old self).string(id).coils
  claim every piece in 0..@string(id).pieces.size {
    change = if piece == from { -amount } else if piece == to { amount } else { 0 }
    @string(id).pieces[piece] == (old self).string(id).pieces[piece] + change
  }

  var string = copy @string(id)

  // allow(slow-guard): the copy has already gone through the same few hooks.
  string.shift_slack(from, to, amount)
  @chains[id.chain].replace(id.position, string)
}

// Coils a loose tail, or lets a coiled one down.
pub fn Plan.toggle_coil(edit self, id: StringId, piece: Size) {
  require @has_string(id) and piece < @string(id).pieces.size

  claim if fails { identical(self, old self) }
  claim succeeds == (piece == 0 or piece == (old self).string(id).hooks.size)
  claim if succeeds { @is_toggled(old self, id, piece) }

  if @string(id).is_span(piece) { fail Refusal.not_a_tail }
  var string = copy @string(id)
  string.toggle_coil(piece)
  @chains[id.chain].replace(id.position, string)
}
