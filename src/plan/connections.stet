// Which chains have power, and plugging in one that has none.
part of plan

// Whether a chain's first plug is at an outlet, or at the end of an extension.
pub spec fn Plan.has_power(self, chain: Chain) -> Bool { @has_source(chain.strings[0].hooks[0]) }

// A *source* is an outlet or an extension's end, which are the same to a string.
spec fn Plan.has_source(self, hook: Point) -> Bool {
  (any anchor in @anchors { anchor.kind is :outlet(_) and anchor.point == hook })
    or any extension in @extensions { extension.end == hook }
}

// Whether there's a source at this hook, or the free end of a chain that has power.
spec fn Plan.has_socket(self, hook: Point) -> Bool {
  @has_source(hook) or any chain in @chains { @has_power(chain) and chain.end() == hook }
}

// Whether these are the first chain's strings and then the second's, which may have been turned.
spec fn are_joined(strings: [LightString], lit: Chain, dark: Chain) -> Bool {
  count = lit.strings.size
  strings.size >= count
    and strings[..count] == lit.strings
    and (strings[count..] == dark.strings or are_turned(strings[count..], dark.strings))
}

// Returns the index of the outlet that's at this hook.
pub fn Plan.outlet_at(self, hook: Point) -> Size? {
  @anchors.find_where(anchor => anchor.point == hook and anchor.kind is :outlet(_))
}

// Whether a chain that starts at this hook has power.
pub fn Plan.is_source(self, hook: Point) -> Bool {
  @outlet_at(hook) is not none or @extension_at(hook) is not none
}

pub fn Plan.is_lit(self, chain: Chain) -> Bool {
  claim result == @has_power(chain)

  @is_source(chain.start())
}

// Plugs a dark chain into an outlet, an extension or a lit chain that's at either of its ends, and
// turns it around if it has to. Returns the index of the chain that its strings are then in.
pub fn Plan.plug_in(edit self, chain: Size) -> Size {
  require chain < @chains.size

  claim if fails { identical(self, old self) }
  claim {
    dark = (old @chains)[chain]
    succeeds
      == (not @has_power(dark)
        and ((old self).has_socket(dark.start()) or (old self).has_socket(dark.end())))
  }

  claim self == Plan { ..old self, chains: @chains }
  claim if succeeds { result < @chains.size and @has_power(@chains[result]) }

  // **Connecting.** Every string stays as it hung. The chain is turned in its place, or else it's
  // moved to the end of one other.
  claim if succeeds {
    dark = (old @chains)[chain]
    rest = (old @chains).without(chain)
    if @has_source(dark.end()) {
      result == chain and @differs_only_in_chain(old self, chain) and @chains[chain].is_turned(dark)
    } else {
      @chains.size == rest.size and every at, now in @chains {
        if at == result { are_joined(now.strings, rest[at], dark) } else { now == rest[at] }
      }
    }
  }

  if @is_lit(@chains[chain]) { fail Refusal.plugged_in }
  turned = @chains[chain].reversed()
  prove every string in turned.strings {
    @site.stock.has(string.length)
      and every hook in string.hooks { @anchors.any(anchor => anchor.point == hook) }
  }

  if @is_lit(turned) {
    @chains[chain] = turned
    return chain
  }

  for dark in [copy @chains[chain], turned] {
    lit = @chains.find_where(other => @is_lit(other) and other.end() == dark.start()) else continue
    @chains[lit].append(dark)
    @chains.remove(chain)
    return if lit > chain { lit - 1 } else { lit }
  }

  fail Refusal.no_socket
}
