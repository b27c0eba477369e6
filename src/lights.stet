// One rented string, and how its length is shared among its spans and tails.
import json { Json }
import ./catenary { Curve }
import ./geometry { Point, reaches, taut_length }
import ./units { Cm }

pub const min_length = 100

pub type Length = Cm where it >= min_length

// Which of a string's tails are coiled and tied at their hooks. The others hang loose.
pub data Coils { plug: Bool = false, far: Bool = false }

// The hooks cut the cord into pieces. Piece 0 is the tail at the plug, piece i is the span that
// ends at hook i, and the last piece is the tail at the far end.
pub type LightString {
  pub readonly length: Length,
  pub readonly hooks: List<Point>,
  pub readonly pieces: List<Cm>,
  pub readonly coils: Coils = Coils {},
}
  where hooks.size >= 2
    and pieces.size == hooks.size + 1
    and every i in 1..hooks.size { hooks[i - 1].spot != hooks[i].spot }
  // **Exact lengths.** The spans and the tails add up to the string's length.
  claim @pieces.sum() == @length, "the pieces don't add up to the string's length"
  // **Long enough.** No span is shorter than the distance between its hooks.
  claim every i in 1..@hooks.size { reaches(@pieces[i], @hooks[i - 1], @hooks[i]) },
    "a span is shorter than the distance between its hooks"

pub LightString is Json

// The string can't reach all of its hooks, even when it's pulled taut.
pub data TooShort { missing: Size }

// The least cord that reaches from each of these hooks to the next.
pub spec fn least_cord(hooks: [Point]) -> Int {
  range_list(0, hooks.size).sum(piece => least_piece(hooks, piece))
}

spec fn least_piece(hooks: [Point], piece: Int) -> Int {
  if 0 < piece < hooks.size { taut_length(hooks[piece - 1], hooks[piece]) } else { 0 }
}

// How much longer a piece is than it has to be.
pub spec fn LightString.slack_in(self, piece: Int) -> Int {
  (@pieces.get(piece) else 0) - least_piece(@hooks, piece)
}

// Whether the pieces that give before this one have nothing left to give. The far tail gives first,
// then the plug tail, and then the spans from the far end.
spec fn LightString.is_next_to_give(self, piece: Int) -> Bool {
  if piece == 0 { return @slack_in(@hooks.size) == 0 }
  @slack_in(0) == 0 and every later in piece + 1..@pieces.size { @slack_in(later) == 0 }
}

// Whether a piece has the slack that's wanted for it, or has less because its turn came to give.
pub spec fn LightString.has_share(self, piece: Int, wanted: Int) -> Bool {
  @slack_in(piece) == wanted or @slack_in(piece) < wanted and @is_next_to_give(piece)
}

// Whether the plug tail and the spans have kept their slack, as far as there's cord for it.
pub spec fn LightString.keeps_slack_of(self, before: LightString) -> Bool {
  (every piece in 0..before.hooks.size { @has_share(piece, before.slack_in(piece)) })
    and @has_used_tails_first(before)
}

// **Tails first.** Whether no span has lost slack while either tail has cord. A span that did would
// be shown higher than it will hang, and could lose its flag.
pub spec fn LightString.has_used_tails_first(self, before: LightString) -> Bool {
  @slack_in(0) == 0 and @slack_in(@hooks.size) == 0
    or every span in 1..before.hooks.size { @slack_in(span) >= before.slack_in(span) }
}

// Whether the last span has the 1% of slack that a new one gets, as far as there's cord for it.
pub spec fn LightString.ends_in_new_span(self) -> Bool {
  @has_share(@hooks.size - 1, least_piece(@hooks, @hooks.size - 1) / 100)
}

// Where these hooks are once an anchor has moved.
spec fn moved_hooks(hooks: [Point], from: Point, to: Point) -> [Point] {
  hooks.map(hook => if hook == from { to } else { hook })
}

pub spec fn LightString.can_follow(self, from: Point, to: Point) -> Bool {
  least_cord(moved_hooks(@hooks, from, to)) <= @length
}

// Whether this is the other string, once an anchor has moved. If none of its hooks did, it's just
// as it was.
pub spec fn LightString.has_followed(self, other: LightString, from: Point, to: Point) -> Bool {
  @length == other.length
    and @hooks == moved_hooks(other.hooks, from, to)
    and @keeps_slack_of(other)
    and @coils == other.coils
    and if from == to or not other.hooks.has(from) { @pieces == other.pieces }
}

// Whether this is the other string, with its last span let go and the rest as they were.
pub spec fn LightString.is_unhooked(self, other: LightString) -> Bool {
  count = other.hooks.size - 1
  @length == other.length
    and @hooks == other.hooks[..count]
    and @pieces[..count] == other.pieces[..count]
    and @coils == other.coils
}

// Whether this is the other string hanging just as it was, but with its plug at the other end.
pub spec fn LightString.is_turned(self, other: LightString) -> Bool {
  @length == other.length
    and @hooks == other.hooks.reversed()
    and @pieces == other.pieces.reversed()
    and @coils.plug == other.coils.far
    and @coils.far == other.coils.plug
}

// Whether this is the other string, with one tail coiled or let down and the rest as it was.
pub spec fn LightString.is_toggled(self, other: LightString, tail: Size) -> Bool {
  @length == other.length
    and @hooks == other.hooks
    and @pieces == other.pieces
    and (@coils.plug != other.coils.plug) == (tail == 0)
    and (@coils.far != other.coils.far) == (tail == @hooks.size)
}

// Returns the least that a piece can be. A tail can shrink to nothing.
fn taut_piece(hooks: [Point], piece: Size) -> Size {
  if 0 < piece < hooks.size { taut_length(hooks[piece - 1], hooks[piece]) } else { 0 }
}

fn taut_pieces(hooks: [Point]) -> List<Size> {
  claim result.sum() == least_cord(hooks)

  List.filled_by(hooks.size, piece => taut_piece(hooks, piece))
}

// Hangs a string on these hooks. The spans get the slack that's wanted for them, from the plug
// onward, and then the plug tail does, for as long as there's any to give. What's left over is the
// far tail.
pub fn hang(
  length: Length,
  take hooks: List<Point>,
  wanted_slack: [Size],
  coils: Coils,
) -> LightString {
  require hooks.size >= 2 and wanted_slack.size == hooks.size

  claim succeeds == (least_cord(old hooks) <= length)
  claim if succeeds {
    result.length == length and result.hooks == old hooks and result.coils == coils
  }

  claim if succeeds {
    every piece, wanted in wanted_slack { result.has_share(piece, wanted) }
  }

  claim if least_cord(old hooks) + wanted_slack.sum() <= length {
    succeeds and every piece, wanted in wanted_slack { result.slack_in(piece) == wanted }
  }

  taut = taut_pieces(hooks)
  if taut.sum() > length { fail TooShort { missing: taut.sum() - length } }

  // The plug tail gets only what's left once every span has all of its slack, since a span that's
  // pulled tighter is shown higher than it will hang, and could lose its flag. It gets no more than
  // it wants, so that the rest goes to the far tail.
  left_by_spans = length - taut.sum() - wanted_slack[1..].sum()
  plug_tail = left_by_spans.clamp(0, wanted_slack[0])
  var pieces: List<Cm> = [plug_tail], unused = length - taut.sum() - plug_tail
  for span in 1..hooks.size {
    invariant pieces.size == span and pieces[0] == plug_tail and unused >= 0
    invariant pieces.sum() + taut[span..].sum() + unused == length
    invariant every i in 1..span { pieces[i] >= taut[i] }
    invariant every i in 1..span {
      pieces[i] == taut[i] + wanted_slack[i]
        or pieces[i] < taut[i] + wanted_slack[i]
          and unused == 0
          and every later in i + 1..span { pieces[later] == taut[later] }
    }

    invariant if taut.sum() + wanted_slack[1..].sum() <= length {
      unused >= wanted_slack[span..].sum()
        and every i in 1..span { pieces[i] == taut[i] + wanted_slack[i] }
    }

    invariant if plug_tail < wanted_slack[0] { unused <= wanted_slack[span..].sum() }

    slack = min(wanted_slack[span], unused)
    pieces.push(taut[span] + slack)
    unused -= slack
  }

  pieces.push(unused)
  LightString { length, hooks, pieces, coils }
}

// A span that's dead straight would strain its hooks, so a new one gets 1% extra.
fn starting_slack(from: Point, to: Point) -> Size { taut_length(from, to) / 100 }

// Returns the cord that a new span would like to have.
pub fn starting_length(from: Point, to: Point) -> Size {
  claim result == taut_length(from, to) * 101 / 100

  taut_length(from, to) + starting_slack(from, to)
}

pub fn LightString.new(length: Length, from: Point, to: Point) -> LightString {
  claim succeeds == reaches(length, from, to)
  claim if succeeds {
    result.length == length
      and result.hooks == [from, to]
      and result.pieces[0] == 0
      and result.ends_in_new_span()
      and result.coils == Coils { plug: false, far: false }
  }

  hang(length, [from, to], [0, starting_slack(from, to)], Coils {})
}

pub fn LightString.first_hook(self) -> Point { @hooks[0] }

pub fn LightString.last_hook(self) -> Point { @hooks[@hooks.size - 1] }

pub fn LightString.far_tail(self) -> Size { @hooks.size }

pub fn LightString.is_span(self, piece: Size) -> Bool { 0 < piece < @hooks.size }

pub fn LightString.is_coiled(self, piece: Size) -> Bool {
  piece == 0 and @coils.plug or piece == @far_tail() and @coils.far
}

// Returns what a piece is called.
pub fn LightString.noun(self, piece: Size) -> Str {
  if @is_span(piece) { "span" } else if @is_coiled(piece) { "coil" } else { "tail" }
}

// Returns the hooks that a piece hangs from. For a tail, they're the same.
pub fn LightString.ends(self, piece: Size) -> (Point, Point) {
  (@hooks[max(piece - 1, 0)], @hooks[min(piece, @hooks.size - 1)])
}

pub fn LightString.curve(self, span: Size) -> Curve {
  require @is_span(span)

  Curve.new(@hooks[span - 1], @hooks[span], @pieces[span])
}

// Returns how much a piece could give away.
pub fn LightString.slack(self, piece: Size) -> Size {
  require piece < @pieces.size

  claim result == @slack_in(piece)

  @pieces[piece] - taut_piece(@hooks, piece)
}

// Whether a span that the string had before a change has less slack now.
pub fn LightString.is_tighter_than(self, before: LightString) -> Bool {
  require before.hooks.size <= @hooks.size

  any span in 1..before.hooks.size { @slack(span) < before.slack(span) }
}

// Returns the slack of every piece but the far tail, as `hang` takes it.
fn LightString.slacks(self) -> List<Size> {
  claim result.size == @hooks.size and every piece, slack in result { slack == @slack_in(piece) }
  claim least_cord(@hooks) + result.sum() + @pieces[@hooks.size] == @length

  List.filled_by(@hooks.size, piece => @slack(piece))
}

// Returns the cord that's in the two tails.
pub fn LightString.leftover(self) -> Size {
  claim result == @length - @pieces[1..@hooks.size].sum()

  @pieces[0] + @pieces[@far_tail()]
}

// The tails are all slack, so another hook needs at most its span's length beyond the rest.
pub proof fn LightString.hook_needs_one_span(self, to: Point) {
  claim least_cord(@hooks + [to]) <= @length - @leftover() + taut_length(@last_hook(), to)

  prove least_cord(@hooks + [to]) == least_cord(@hooks) + taut_length(@last_hook(), to)
  prove least_cord(@hooks) + @slacks().sum() + @pieces[@hooks.size] == @length
}

pub fn LightString.with_hook(self, to: Point) -> LightString {
  claim succeeds == (least_cord(@hooks + [to]) <= @length)
  claim if succeeds {
    result.length == @length
      and result.hooks == @hooks + [to]
      and result.keeps_slack_of(self)
      and result.ends_in_new_span()
      and result.coils == @coils
  }

  hang(@length, @hooks + [to], @slacks() + [starting_slack(@last_hook(), to)], @coils)
}

// Returns none if the string would have no span left.
pub fn LightString.without_last_hook(self) -> LightString? {
  claim (result is none) == (@hooks.size == 2)
  claim if result is some(shorter) { shorter.is_unhooked(self) }

  count = @hooks.size - 1
  if count < 2 { return none }
  tail = @pieces[count] + @pieces[count + 1]
  LightString { ..self, hooks: copy @hooks[..count], pieces: @pieces[..count] + [tail] }
}

pub fn LightString.with_length(self, length: Length) -> LightString {
  claim succeeds == (least_cord(@hooks) <= length)
  claim if succeeds {
    result.length == length
      and result.hooks == @hooks
      and result.keeps_slack_of(self)
      and result.coils == @coils
  }

  // Only the far tail changes, if it can make up the difference.
  claim if length >= @length - @pieces[@hooks.size] {
    succeeds and every piece in 0..@hooks.size { result.pieces[piece] == @pieces[piece] }
  }

  hang(length, @hooks, @slacks(), @coils)
}

// Follows an anchor to its new place.
pub fn LightString.with_hook_moved(self, from: Point, to: Point) -> LightString {
  claim succeeds == @can_follow(from, to)
  claim if succeeds { result.has_followed(self, from, to) }

  hang(@length, @hooks.map(hook => if hook == from { to } else { hook }), @slacks(), @coils)
}

// Returns the string hanging just as it was, but with its plug at the other end.
pub fn LightString.reversed(self) -> LightString {
  claim result.is_turned(self)

  coils = Coils { plug: @coils.far, far: @coils.plug }
  LightString { length: @length, hooks: @hooks.reversed(), pieces: @pieces.reversed(), coils }
}

// Slides cord through the hooks, from one piece to another.
pub fn LightString.shift_slack(edit self, from: Size, to: Size, amount: Size) {
  require from < @pieces.size and to < @pieces.size and from != to
  require amount <= @slack(from)

  claim @length == old @length and @hooks == old @hooks and @coils == old @coils
  claim @pieces[from] == (old @pieces)[from] - amount and @pieces[to] == (old @pieces)[to] + amount
  claim every i in 0..@pieces.size { i == from or i == to or @pieces[i] == (old @pieces)[i] }

  @pieces[from] -= amount
  @pieces[to] += amount
}

// Coils a loose tail, or lets a coiled one down.
pub fn LightString.toggle_coil(edit self, tail: Size) {
  require tail == 0 or tail == @far_tail()

  claim @is_toggled(old self, tail)

  if tail == 0 { @coils.plug = not @coils.plug } else { @coils.far = not @coils.far }
}
