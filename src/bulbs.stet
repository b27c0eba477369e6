// The bulbs on a string. They're evenly spaced, and numbered from 1 at the plug.
import ./lights { Length, LightString }
import ./units { Cm, Power, Watts }

// Even the shortest string has room for a bulb.
pub const max_spacing = 200

pub type Spacing = Cm where 1 <= it <= max_spacing

// Each bulb draws `watts`, and its bottom is `drop` below the cord.
pub data Bulbs { spacing: Spacing = 50, watts: Watts = 11, drop: Cm = 10 }

// A hook is `offset` further from the plug than bulb `number`. That's negative if it comes first.
pub data Mark { number: Size, offset: Int }

// The first bulb is half a space from the plug, so chained strings keep an even rhythm.
spec fn position(spacing: Int, number: Int) -> Int { spacing / 2 + (number - 1) * spacing }

pub fn Bulbs.count(self, length: Length) -> Size {
  claim result >= 1 and position(@spacing, result) <= length < position(@spacing, result + 1)

  (length - @spacing / 2) / @spacing + 1
}

// Returns the length of cord from the plug to a bulb.
pub fn Bulbs.distance_to(self, number: Size) -> Int { @spacing / 2 + (number - 1) * @spacing }

pub fn Bulbs.power(self, length: Length) -> Power { @watts * @count(length) }

// Returns the bulb that's nearest to a hook. Of two that are as near, it's the later one.
pub fn Bulbs.at_hook(self, string: LightString, hook: Size) -> Mark {
  require hook < string.hooks.size

  // **The right bulb.** It's on the string, it's where the mark says, and no other is nearer.
  claim 1 <= result.number <= @count(string.length)
  claim position(@spacing, result.number) + result.offset == string.pieces[..hook + 1].sum()
  claim every other in 1..=@count(string.length) {
    (string.pieces[..hook + 1].sum() - position(@spacing, other)).abs() >= result.offset.abs()
  }

  // A hook that's midway between two bulbs names the later one.
  claim result.number == @count(string.length) or 2 * result.offset < @spacing

  cord: Int = string.pieces[..hook + 1].sum()
  number = min(cord / @spacing + 1, @count(string.length))
  Mark { number, offset: cord - @distance_to(number) }
}

// Coiling a tail, or letting it down, changes no hook's bulb.
pub proof fn Bulbs.ignore_coils(self, string: LightString, before: LightString, tail: Size) {
  require string.is_toggled(before, tail)

  claim every hook in 0..string.hooks.size { @at_hook(string, hook) == @at_hook(before, hook) }
}

pub fn Mark.text(self) -> Text {
  if @offset == 0 { return "bulb {@number}" }
  "bulb {@number} {if @offset > 0 { "+" } else { "-" }} {@offset.abs()} cm"
}
