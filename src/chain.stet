// Strings that are plugged end to end. A chain is a plain list, so it can't loop or branch, and
// whatever powers its first string powers them all.
import json { Json }
import ./geometry { Point }
import ./lights { LightString }

pub type Chain { pub readonly strings: List<LightString> } where strings.size >= 1
  // Each string's plug is at the hook where the one before it ends.
  claim every i in 1..@strings.size { @strings[i].first_hook() == @strings[i - 1].last_hook() },
    "a string doesn't start where the one before it ends"

pub Chain is Json

// Whether this is the other chain hanging just as it was, but with its plug at the other end.
pub spec fn Chain.is_turned(self, other: Chain) -> Bool { are_turned(@strings, other.strings) }

pub spec fn are_turned(strings: [LightString], others: [LightString]) -> Bool {
  strings.size == others.size
    and every at, string in strings { string.is_turned(others[others.size - 1 - at]) }
}

pub spec fn Chain.can_follow(self, from: Point, to: Point) -> Bool {
  every string in @strings { string.can_follow(from, to) }
}

// Whether this is the other chain, once an anchor has moved.
pub spec fn Chain.has_followed(self, other: Chain, from: Point, to: Point) -> Bool {
  @strings.size == other.strings.size
    and every at, string in @strings { string.has_followed(other.strings[at], from, to) }
}

pub fn Chain.new(take first: LightString) -> Chain { Chain { strings: [first] } }

// Returns the hook that the first plug is at.
pub fn Chain.start(self) -> Point { @strings[0].first_hook() }

// Returns the hook that the one free socket is at.
pub fn Chain.end(self) -> Point { @last_string().last_hook() }

pub fn Chain.last_string(self) -> read LightString { @strings[@strings.size - 1] }

pub fn Chain.append(edit self, take next: Chain) {
  require next.start() == @end()

  @strings.append(next.strings)
}

// Puts another string in the place of one. Any end that's plugged into a neighbor has to stay put.
pub fn Chain.replace(edit self, position: Size, take string: LightString) {
  require position < @strings.size and string.first_hook() == @strings[position].first_hook()
  require position == @strings.size - 1 or string.last_hook() == @strings[position].last_hook()

  @strings[position] = string
}

// Returns the chains that are left on either side when a string is taken out.
pub fn Chain.without(self, position: Size) -> List<Chain> {
  require position < @strings.size

  // **Splitting.** The strings on each side stay as they hung, and stay plugged together.
  claim result.size == min(position, 1) + min(@strings.size - 1 - position, 1)
  claim if position > 0 { result[0].strings == @strings[..position] }
  claim if position + 1 < @strings.size {
    result[result.size - 1].strings == @strings[position + 1..]
  }

  var parts = List<Chain>()
  if position > 0 { parts.push(Chain { strings: copy @strings[..position] }) }
  if position + 1 < @strings.size { parts.push(Chain { strings: copy @strings[position + 1..] }) }
  parts
}

// Returns the chain hanging just as it was, but with its plug at the other end.
pub fn Chain.reversed(self) -> Chain {
  claim result.is_turned(self) and result.start() == @end() and result.end() == @start()

  Chain { strings: @strings.reversed().map(string => string.reversed()) }
}

// Follows an anchor to its new place. It fails if a string wouldn't reach.
pub fn Chain.with_hook_moved(self, from: Point, to: Point) -> Chain {
  claim succeeds == @can_follow(from, to)
  claim if succeeds { result.has_followed(self, from, to) }

  var moved = List<LightString>()
  for string in @strings { moved.push(string.with_hook_moved(from, to)) }
  Chain { strings: moved }
}
