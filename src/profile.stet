// Draws a string from the side, with its zigzag unfolded so that the spans lie end to end.
import extra/tui { Frame, Style }
import ./dots { Dots }
import ./geometry { Point }
import ./headroom
import ./labels { Label, Layout }
import ./lights { LightString }
import ./look
import ./plan { Plan }

// The columns that hold the scale of heights, and the rows for the ground and the hooks' names.
const left_margin = 5
const bottom_margin = 2

// Bulbs that are closer than this would hide the cord.
const min_bulb_columns = 2.5

type Scale { columns_per_cm: F64, rows_per_cm: F64, ground_row: Int }

// Fits a drawing to a frame. It's `run` centimeters long, and `top` high.
fn Scale.new(size: (Size, Size), run: F64, top: Size) -> Scale {
  ground_row = size.1 - bottom_margin
  Scale {
    columns_per_cm: F64(max(size.0 - left_margin - 5, 0)) / run,
    rows_per_cm: max(F64(ground_row) - 0.5, 0.0) / F64(max(top, 100)),
    ground_row,
  }
}

fn Scale.column(self, cm: F64) -> F64 { F64(left_margin) + 1.5 + cm * @columns_per_cm }

// What's below the ground is drawn lying on it.
fn Scale.row(self, height: F64) -> F64 { F64(@ground_row) - max(height * @rows_per_cm, 0.1) }

// Returns how far each hook of these spans is from the first.
fn hook_offsets(string: LightString, first: Size, last: Size) -> List<F64> {
  var offsets: List<F64> = [0.0]
  for span in first..=last { offsets.push(offsets[span - first] + string.curve(span).run) }
  offsets
}

fn top_height(plan: Plan, hooks: [Point]) -> Size {
  max(plan.site.head_height, hooks.map(hook => hook.height).max() else 0)
}

// Decides where the hooks' names go, under what `draw` puts on a frame of this size.
pub fn lay_out(
  size: (Size, Size),
  plan: Plan,
  string: LightString,
  first: Size,
  last: Size,
  focus: Size,
) -> Layout {
  require string.is_span(first) and string.is_span(last) and first <= last

  // The names that are lined up are those of the spans' hooks, in order, and the piece's own come
  // first.
  claim result.total() == last - first + 2
  claim if size.1 > 0 {
    any names: List<Label> {
      names.size == last - first + 2
        and (every at, name in names { plan.is_hook_name(name.text, string.hooks[first - 1 + at]) })
        and result.is_line_of(size, names, hooks_of(focus, first, last))
    }
  }

  hooks = string.hooks[first - 1..last + 1]
  offsets = hook_offsets(string, first, last)
  scale = Scale.new(size, offsets[offsets.size - 1], top_height(plan, hooks))
  var wanted = List<Label>()
  for at, hook in hooks {
    invariant wanted.size == at
    invariant every done, name in wanted {
      plan.is_hook_name(name.text, string.hooks[first - 1 + done])
    }

    (column, row) = (round_down(scale.column(offsets[at])), scale.ground_row + 1)
    wanted.push(Label { text: plan.hook_name(hook), style: Style { bold: true }, column, row })
  }

  labels.line_up(size, wanted, hooks_of(focus, first, last))
}

// Returns where a piece's hooks are among those of the spans from `first` to `last`. A hook is
// between the piece that has its number and the next.
fn hooks_of(piece: Size, first: Size, last: Size) -> List<Size> {
  claim every at: Size {
    hook = first - 1 + at
    result.has(at) == (hook <= last and (hook == piece - 1 or hook == piece))
  }

  var found = List<Size>()
  for at in piece - first..=piece - first + 1 {
    if 0 <= at <= last - first + 1 { found.push(at) }
  }

  found
}

// Draws the spans from `first` to `last`, and highlights one piece.
pub fn draw(
  edit frame: Frame,
  plan: Plan,
  string: LightString,
  first: Size,
  last: Size,
  focus: Size,
) {
  require string.is_span(first) and string.is_span(last) and first <= last

  offsets = hook_offsets(string, first, last)
  top = top_height(plan, string.hooks[first - 1..last + 1])
  scale = Scale.new((frame.columns, frame.rows), offsets[offsets.size - 1], top)
  draw_axes(edit frame, scale, top)
  for span in first..=last {
    draw_walkways(edit frame, scale, plan, string, span, offsets[span - first])
  }

  var dots = Dots.new(frame)
  for span in first..=last {
    trace_span(edit dots, scale, plan, string, span, offsets[span - first], span == focus)
  }

  // Each tail that's in view, and its column, which is beside its post.
  var tails = List<(Size, F64)>()
  if first == 1 { tails.push((0, scale.column(0.0) - 1.0)) }
  if last + 1 == string.far_tail() {
    tails.push((last + 1, scale.column(offsets[offsets.size - 1]) + 1.0))
  }

  for (tail, column) in tails {
    trace_tail(edit dots, scale, plan, string, tail, column, tail == focus)
  }

  for at, offset in offsets {
    draw_post(edit frame, scale, string.hooks[first - 1 + at], offset)
  }

  dots.draw(edit frame)
  for (tail, column) in tails {
    if string.is_coiled(tail) {
      draw_coil(edit frame, scale, plan, string, tail, column, tail == focus)
    }
  }

  if F64(plan.site.bulbs.spacing) * scale.columns_per_cm >= min_bulb_columns {
    for span in first..=last {
      draw_bulbs(edit frame, scale, plan, string, span, offsets[span - first])
    }
  }
}

fn round_down(value: F64) -> Int { value.floor().to_int_clamped() }

fn draw_axes(edit frame: Frame, scale: Scale, top: Size) {
  frame.put(left_margin, scale.ground_row, "▔".repeat(frame.columns), look.muted)
  gap = top / 500 + 1
  for meter in 1..=top / 100 {
    if meter % gap != 0 { continue }
    frame.put(0, round_down(scale.row(F64(meter * 100))), "{meter} m".pad_start(4), look.muted)
  }
}

// Shades the room that guests need, from the ground up to head height.
fn draw_walkways(
  edit frame: Frame,
  scale: Scale,
  plan: Plan,
  string: LightString,
  span: Size,
  offset: F64,
) {
  (from, to) = string.ends(span)
  run = string.curve(span).run
  head_row = round_down(scale.row(F64(plan.site.head_height)).round())
  for walkway in plan.walkways {
    (start, end) = walkway.crossing(from.spot, to.spot) else continue
    left = round_down(scale.column(offset + start * run))
    line = "░".repeat(round_down(scale.column(offset + end * run)) - left + 1)
    for row in head_row..scale.ground_row { frame.put(left, row, line, look.walkway) }
  }
}

fn draw_post(edit frame: Frame, scale: Scale, hook: Point, offset: F64) {
  column = round_down(scale.column(offset))
  for row in round_down(scale.row(F64(hook.height)))..scale.ground_row {
    frame.put(column, row, "│", look.muted)
  }
}

fn cord_style(is_low: Bool, has_focus: Bool) -> Style {
  if is_low { look.alarm } else if has_focus { look.selected_cord } else { Style {} }
}

fn trace_span(
  edit dots: Dots,
  scale: Scale,
  plan: Plan,
  string: LightString,
  span: Size,
  offset: F64,
  has_focus: Bool,
) {
  (from, to) = string.ends(span)
  curve = string.curve(span)
  crossings = plan.walkways.filter_map(walkway => walkway.crossing(from.spot, to.spot))
  steps = round_down(curve.run * scale.columns_per_cm) + 8
  var previous = (scale.column(offset), scale.row(F64(from.height)))
  for step in 1..=steps {
    fraction = F64(step) / F64(steps)
    height = curve.height_at(fraction)
    is_low = plan.site.is_too_low(round_down(height) - plan.site.bulbs.drop)
      and crossings.any(((start, end)) => start <= fraction <= end)
    next = (scale.column(offset + fraction * curve.run), scale.row(height))
    dots.line(previous, next, cord_style(is_low or height < 0.0, has_focus))
    previous = next
  }
}

fn tail_style(plan: Plan, string: LightString, piece: Size, has_focus: Bool) -> Style {
  cord_style(headroom.clearance(plan, string, piece) is :too_low(_), has_focus)
}

fn trace_tail(
  edit dots: Dots,
  scale: Scale,
  plan: Plan,
  string: LightString,
  piece: Size,
  column: F64,
  has_focus: Bool,
) {
  if string.pieces[piece] == 0 { return }
  (hook, _) = string.ends(piece)
  bottom = F64(headroom.tail_end(string, piece))
  dots.line(
    (column, scale.row(F64(hook.height))),
    (column, scale.row(bottom)),
    tail_style(plan, string, piece, has_focus),
  )
}

// A coil ends in a mark of its own, which is there even if it has no cord.
fn draw_coil(
  edit frame: Frame,
  scale: Scale,
  plan: Plan,
  string: LightString,
  piece: Size,
  column: F64,
  has_focus: Bool,
) {
  row = scale.row(F64(headroom.tail_end(string, piece)))
  frame.put(round_down(column), round_down(row), "@", tail_style(plan, string, piece, has_focus))
}

fn draw_bulbs(
  edit frame: Frame,
  scale: Scale,
  plan: Plan,
  string: LightString,
  span: Size,
  offset: F64,
) {
  curve = string.curve(span)
  before = string.pieces[..span].sum()
  for number in 1..=plan.site.bulbs.count(string.length) {
    cord = plan.site.bulbs.distance_to(number) - before
    if not 0 <= cord < string.pieces[span] { continue }
    fraction = curve.fraction_after(F64(cord))
    column = round_down(scale.column(offset + fraction * curve.run))
    frame.put(column, round_down(scale.row(curve.height_at(fraction))), "•", look.bulb)
  }
}
