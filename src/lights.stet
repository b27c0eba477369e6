// One rented string, and how its length is shared among its spans and tails.
import json { Json }
import ./catenary { Curve }
import ./geometry { Point, reaches, taut_length }
import ./units { Cm }

pub const min_length = 100

pub type Length = Cm where it >= min_length

// The hooks cut the cord into pieces. Piece 0 is the tail at the plug, piece i is the span that
// ends at hook i, and the last piece is the tail at the far end.
pub type LightString {
  pub readonly length: Length,
  pub readonly hooks: List<Point>,
  pub readonly pieces: List<Cm>,
}
  where hooks.size >= 2
    and pieces.size == hooks.size + 1
    and every i in 1..hooks.size { hooks[i - 1].spot != hooks[i].spot }
  // **Exact lengths.** The spans and the tails add up to the string's length.
  claim @pieces.sum() == @length, "the pieces don't add up to the string's length"
  // **Long enough.** No span is shorter than the distance between its hooks.
  claim every i in 1..@hooks.size { reaches(@pieces[i], @hooks[i - 1], @hooks[i]) },
    "a span is shorter than the distance between its hooks"

pub LightString is Json

// The string can't reach all of its hooks, even when it's pulled taut.
pub data TooShort { missing: Size }

// Returns the least that a piece can be. A tail can shrink to nothing.
fn taut_piece(hooks: [Point], piece: Size) -> Size {
  if 0 < piece < hooks.size { taut_length(hooks[piece - 1], hooks[piece]) } else { 0 }
}

fn taut_pieces(hooks: [Point]) -> List<Size> {
  List.filled_by(hooks.size, piece => taut_piece(hooks, piece))
}

// Hangs a string on these hooks. From the plug onward, each piece gets the slack that's wanted for
// it, for as long as there's any to give. What's left over is the far tail.
pub fn hang(length: Length, take hooks: List<Point>, wanted_slack: [Size]) -> LightString {
  require hooks.size >= 2 and wanted_slack.size == hooks.size

  claim succeeds == (taut_pieces(old hooks).sum() <= length)
  claim if succeeds { result.length == length and result.hooks == old hooks }

  taut = taut_pieces(hooks)
  if taut.sum() > length { fail TooShort { missing: taut.sum() - length } }

  var pieces = List<Cm>(), spare = length - taut.sum()
  for piece, least in taut {
    invariant pieces.size == piece and spare >= 0
    invariant pieces.sum() + taut[piece..].sum() + spare == length
    invariant every i in 0..piece { pieces[i] >= taut[i] }

    slack = min(wanted_slack[piece], spare)
    pieces.push(least + slack)
    spare -= slack
  }

  pieces.push(spare)
  LightString { length, hooks, pieces }
}

// A span that's dead straight would strain its hooks, so a new one gets 1% extra.
fn starting_slack(from: Point, to: Point) -> Size { taut_length(from, to) / 100 }

// Returns the cord that a new span would like to have.
pub fn starting_length(from: Point, to: Point) -> Size {
  taut_length(from, to) + starting_slack(from, to)
}

pub fn LightString.new(length: Length, from: Point, to: Point) -> LightString {
  hang(length, [from, to], [0, starting_slack(from, to)])
}

pub fn LightString.first_hook(self) -> Point { @hooks[0] }

pub fn LightString.last_hook(self) -> Point { @hooks[@hooks.size - 1] }

pub fn LightString.far_tail(self) -> Size { @hooks.size }

pub fn LightString.is_span(self, piece: Size) -> Bool { 0 < piece < @hooks.size }

// Returns the hooks that a piece hangs from. For a tail, they're the same.
pub fn LightString.ends(self, piece: Size) -> (Point, Point) {
  (@hooks[max(piece - 1, 0)], @hooks[min(piece, @hooks.size - 1)])
}

pub fn LightString.curve(self, span: Size) -> Curve {
  require @is_span(span)

  Curve.new(@hooks[span - 1], @hooks[span], @pieces[span])
}

// Returns how much a piece could give away.
pub fn LightString.slack(self, piece: Size) -> Size {
  require piece < @pieces.size

  @pieces[piece] - taut_piece(@hooks, piece)
}

// Returns the slack of every piece but the far tail, as `hang` takes it.
fn LightString.slacks(self) -> List<Size> { List.filled_by(@hooks.size, piece => @slack(piece)) }

pub fn LightString.with_hook(self, to: Point) -> LightString {
  hang(@length, @hooks + [to], @slacks() + [starting_slack(@last_hook(), to)])
}

// Returns none if the string would have no span left.
pub fn LightString.without_last_hook(self) -> LightString? {
  count = @hooks.size - 1
  if count < 2 { return none }
  tail = @pieces[count] + @pieces[count + 1]
  LightString { length: @length, hooks: copy @hooks[..count], pieces: @pieces[..count] + [tail] }
}

pub fn LightString.with_length(self, length: Length) -> LightString {
  hang(length, @hooks, @slacks())
}

// Follows an anchor to its new place.
pub fn LightString.with_hook_moved(self, from: Point, to: Point) -> LightString {
  hang(@length, @hooks.map(hook => if hook == from { to } else { hook }), @slacks())
}

// Returns the string hanging just as it was, but with its plug at the other end.
pub fn LightString.reversed(self) -> LightString {
  LightString { length: @length, hooks: @hooks.reversed(), pieces: @pieces.reversed() }
}

// Slides cord through the hooks, from one piece to another.
pub fn LightString.shift_slack(edit self, from: Size, to: Size, amount: Size) {
  require from < @pieces.size and to < @pieces.size and from != to
  require amount <= @slack(from)

  claim @length == old @length and @hooks == old @hooks
  claim @pieces[from] == (old @pieces)[from] - amount and @pieces[to] == (old @pieces)[to] + amount
  claim every i in 0..@pieces.size { i == from or i == to or @pieces[i] == (old @pieces)[i] }

  @pieces[from] -= amount
  @pieces[to] += amount
}
