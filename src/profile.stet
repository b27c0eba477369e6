// Draws a string from the side, with its zigzag unfolded so that the spans lie end to end.
import extra/tui { Frame, Style }
import ./dots { Dots }
import ./headroom
import ./labels { Label, Layout }
import ./lights { LightString }
import ./look
import ./plan { Plan }

// The columns that hold the scale of heights, and the rows for the ground and the hooks' names.
const left_margin = 5
const bottom_margin = 2

// Bulbs that are closer than this would hide the cord.
const min_bulb_columns = 2.5

type Scale { columns_per_cm: F64, rows_per_cm: F64, ground_row: Int, top: Size }

// Fits a drawing to a frame. It's `run` centimeters long, and `top` high.
fn Scale.new(size: (Size, Size), run: F64, top: Size) -> Scale {
  ground_row = size.1 - bottom_margin
  Scale {
    columns_per_cm: F64(max(size.0 - left_margin - 5, 0)) / run,
    rows_per_cm: max(F64(ground_row) - 0.5, 0.0) / F64(max(top, 100)),
    ground_row,
    top,
  }
}

fn Scale.column(self, cm: F64) -> F64 { F64(left_margin) + 1.5 + cm * @columns_per_cm }

// What's below the ground is drawn lying on it.
fn Scale.row(self, height: F64) -> F64 { F64(@ground_row) - max(height * @rows_per_cm, 0.1) }

// The spans of a string from `first` to `last`, fitted to a frame. The names are laid out and the
// cord is drawn from one of these, so they line up.
pub type Profile {
  pub readonly size: (Size, Size),
  pub readonly plan: read Plan,
  pub readonly string: read LightString,
  pub readonly first: Size,
  pub readonly last: Size,
  // The piece that's highlighted.
  pub readonly focus: Size,
  // How far each hook of those spans is from the first, in centimeters.
  offsets: List<F64>,
  scale: Scale,
} where string.is_span(first) and string.is_span(last) and first <= last

pub fn Profile.new(
  size: (Size, Size),
  plan: Plan,
  string: LightString,
  first: Size,
  last: Size,
  focus: Size,
) -> Profile {
  require string.is_span(first) and string.is_span(last) and first <= last

  claim result.size == size and result.plan == plan and result.string == string
  claim result.first == first and result.last == last and result.focus == focus

  var offsets: List<F64> = [0.0]
  for span in first..=last { offsets.push(offsets[span - first] + string.curve(span).run) }
  highest_hook = string.hooks[first - 1..last + 1].map(hook => hook.height).max() else 0
  scale = Scale.new(size, offsets[offsets.size - 1], max(plan.site.head_height, highest_hook))
  Profile { size, plan, string, first, last, focus, offsets, scale }
}

// Returns the column that's this many centimeters past a hook. Span i goes from hook i - 1 to hook
// i.
fn Profile.column(self, hook: Size, past: F64 = 0.0) -> F64 {
  @scale.column(@offsets[hook - (@first - 1)] + past)
}

// Decides where the hooks' names go, under the ground.
pub fn Profile.lay_out(self) -> Layout {
  // The names that are lined up are those of the spans' hooks, in order, and the piece's own come
  // first.
  claim result.total() == @last - @first + 2
  claim if @size.1 > 0 {
    any names: List<Label> {
      names.size == @last - @first + 2
        and (every at, name in names {
          @plan.is_hook_name(name.text, @string.hooks[@first - 1 + at])
        })
        and result.is_line_of(@size, names, hooks_of(@focus, @first, @last))
    }
  }

  var wanted = List<Label>()
  for at, hook in @string.hooks[@first - 1..@last + 1] {
    invariant wanted.size == at
    invariant every done, name in wanted {
      @plan.is_hook_name(name.text, @string.hooks[@first - 1 + done])
    }

    (column, row) = (round_down(@column(@first - 1 + at)), @scale.ground_row + 1)
    wanted.push(Label { text: @plan.hook_name(hook), style: Style { bold: true }, column, row })
  }

  labels.line_up(@size, wanted, hooks_of(@focus, @first, @last))
}

// Returns where a piece's hooks are among those of the spans from `first` to `last`. A hook is
// between the piece that has its number and the next.
fn hooks_of(piece: Size, first: Size, last: Size) -> List<Size> {
  claim every at: Size {
    hook = first - 1 + at
    result.has(at) == (hook <= last and (hook == piece - 1 or hook == piece))
  }

  var found = List<Size>()
  for at in piece - first..=piece - first + 1 {
    if 0 <= at <= last - first + 1 { found.push(at) }
  }

  found
}

// Draws all but the names. What's drawn later covers what came before.
pub fn Profile.draw(self, edit frame: Frame) {
  draw_axes(edit frame, @scale)
  for span in @first..=@last { @draw_walkways(edit frame, span) }
  for hook in @first - 1..=@last { @draw_post(edit frame, hook) }

  var dots = Dots.new(frame)
  for span in @first..=@last { @trace_span(edit dots, span) }
  tails = @tails_in_view()
  for tail in tails { @trace_tail(edit dots, tail) }
  dots.draw(edit frame)

  for tail in tails {
    if @string.is_coiled(tail) { @draw_coil(edit frame, tail) }
  }

  if F64(@plan.site.bulbs.spacing) * @scale.columns_per_cm >= min_bulb_columns {
    for span in @first..=@last { @draw_bulbs(edit frame, span) }
  }
}

fn round_down(value: F64) -> Int { value.floor().to_int_clamped() }

fn draw_axes(edit frame: Frame, scale: Scale) {
  frame.put(left_margin, scale.ground_row, "▔".repeat(frame.columns), look.muted)
  gap = scale.top / 500 + 1
  for meter in 1..=scale.top / 100 {
    if meter % gap != 0 { continue }
    frame.put(0, round_down(scale.row(F64(meter * 100))), "{meter} m".pad_start(4), look.muted)
  }
}

// Shades the room that guests need, from the ground up to head height.
fn Profile.draw_walkways(self, edit frame: Frame, span: Size) {
  (from, to) = @string.ends(span)
  run = @string.curve(span).run
  head_row = round_down(@scale.row(F64(@plan.site.head_height)).round())
  for walkway in @plan.walkways {
    (start, end) = walkway.crossing(from.spot, to.spot) else continue
    left = round_down(@column(span - 1, start * run))
    line = "░".repeat(round_down(@column(span - 1, end * run)) - left + 1)
    for row in head_row..@scale.ground_row { frame.put(left, row, line, look.walkway) }
  }
}

fn Profile.draw_post(self, edit frame: Frame, hook: Size) {
  column = round_down(@column(hook))
  for row in round_down(@scale.row(F64(@string.hooks[hook].height)))..@scale.ground_row {
    frame.put(column, row, "│", look.muted)
  }
}

fn Profile.cord_style(self, piece: Size, is_low: Bool) -> Style {
  if is_low { look.alarm } else if piece == @focus { look.selected_cord } else { Style {} }
}

// Just the part of a span that's too low is shown so, and not the whole of it.
fn Profile.trace_span(self, edit dots: Dots, span: Size) {
  (from, to) = @string.ends(span)
  curve = @string.curve(span)
  crossings = @plan.walkways.filter_map(walkway => walkway.crossing(from.spot, to.spot))
  steps = round_down(curve.run * @scale.columns_per_cm) + 8
  var previous = (@column(span - 1), @scale.row(F64(from.height)))
  for step in 1..=steps {
    fraction = F64(step) / F64(steps)
    height = curve.height_at(fraction)
    is_low = @plan.site.is_too_low(round_down(height) - @plan.site.bulbs.drop)
      and crossings.any(((start, end)) => start <= fraction <= end)
    next = (@column(span - 1, fraction * curve.run), @scale.row(height))
    dots.line(previous, next, @cord_style(span, is_low or height < 0.0))
    previous = next
  }
}

fn Profile.tails_in_view(self) -> List<Size> {
  var tails = List<Size>()
  if @first == 1 { tails.push(0) }
  if @last + 1 == @string.far_tail() { tails.push(@string.far_tail()) }
  tails
}

// Returns the column and the row where a tail ends. It hangs beside its post, away from the spans.
fn Profile.tail_end(self, tail: Size) -> (F64, F64) {
  column = if tail == 0 { @column(0) - 1.0 } else { @column(tail - 1) + 1.0 }
  (column, @scale.row(F64(headroom.tail_end(@string, tail))))
}

fn Profile.tail_style(self, tail: Size) -> Style {
  @cord_style(tail, headroom.clearance(@plan, @string, tail) is :too_low(_))
}

fn Profile.trace_tail(self, edit dots: Dots, tail: Size) {
  if @string.pieces[tail] == 0 { return }
  (hook, _) = @string.ends(tail)
  (column, bottom) = @tail_end(tail)
  dots.line((column, @scale.row(F64(hook.height))), (column, bottom), @tail_style(tail))
}

// A coil ends in a mark of its own, which is there even if it has no cord.
fn Profile.draw_coil(self, edit frame: Frame, tail: Size) {
  (column, row) = @tail_end(tail)
  frame.put(round_down(column), round_down(row), "@", @tail_style(tail))
}

fn Profile.draw_bulbs(self, edit frame: Frame, span: Size) {
  curve = @string.curve(span)
  before = @string.pieces[..span].sum()
  for number in 1..=@plan.site.bulbs.count(@string.length) {
    cord = @plan.site.bulbs.distance_to(number) - before
    if not 0 <= cord < @string.pieces[span] { continue }
    fraction = curve.fraction_after(F64(cord))
    column = round_down(@column(span - 1, fraction * curve.run))
    frame.put(column, round_down(@scale.row(curve.height_at(fraction))), "•", look.bulb)
  }
}
