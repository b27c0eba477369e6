// Draws a string from the side, with its zigzag unfolded so that the spans lie end to end.
import extra/tui { Frame, Style }
import ./dots { Dots }
import ./geometry { Point }
import ./headroom
import ./lights { LightString }
import ./look
import ./plan { Plan }

// The columns that hold the scale of heights, and the rows for the ground and the hooks' names.
const left_margin = 5
const bottom_margin = 2

// Bulbs that are closer than this would hide the cord.
const min_bulb_columns = 2.5

type Scale { columns_per_cm: F64, rows_per_cm: F64, ground_row: Int }

fn Scale.column(self, cm: F64) -> F64 { F64(left_margin) + 1.5 + cm * @columns_per_cm }

// What's below the ground is drawn lying on it.
fn Scale.row(self, height: F64) -> F64 { F64(@ground_row) - max(height * @rows_per_cm, 0.1) }

// Draws the spans from `first` to `last`, and highlights one piece.
pub fn draw(
  edit frame: Frame,
  plan: Plan,
  string: LightString,
  first: Size,
  last: Size,
  focus: Size,
) {
  require string.is_span(first) and string.is_span(last) and first <= last

  // This is how far each hook is from the first that's shown.
  var offsets: List<F64> = [0.0], top = plan.site.head_height
  for span in first..=last { offsets.push(offsets[span - first] + string.curve(span).run) }
  for hook in string.hooks[first - 1..last + 1] { top = max(top, hook.height) }

  ground_row = frame.rows - bottom_margin
  scale = Scale {
    columns_per_cm: F64(max(frame.columns - left_margin - 5, 0)) / offsets[offsets.size - 1],
    rows_per_cm: max(F64(ground_row) - 0.5, 0.0) / F64(max(top, 100)),
    ground_row,
  }

  draw_axes(edit frame, scale, top)
  for span in first..=last {
    draw_walkways(edit frame, scale, plan, string, span, offsets[span - first])
  }

  var dots = Dots.new(frame)
  for span in first..=last {
    trace_span(edit dots, scale, plan, string, span, offsets[span - first], span == focus)
  }

  if first == 1 {
    trace_tail(edit dots, scale, plan, string, 0, scale.column(0.0) - 1.0, focus == 0)
  }

  if last + 1 == string.far_tail() {
    column = scale.column(offsets[offsets.size - 1]) + 1.0
    trace_tail(edit dots, scale, plan, string, last + 1, column, focus == last + 1)
  }

  for at, offset in offsets {
    draw_post(edit frame, scale, plan, string.hooks[first - 1 + at], offset)
  }

  dots.draw(edit frame)
  if F64(plan.site.bulbs.spacing) * scale.columns_per_cm >= min_bulb_columns {
    for span in first..=last {
      draw_bulbs(edit frame, scale, plan, string, span, offsets[span - first])
    }
  }
}

fn round_down(value: F64) -> Int { value.floor().to_int_clamped() }

fn draw_axes(edit frame: Frame, scale: Scale, top: Size) {
  frame.put(left_margin, scale.ground_row, "▔".repeat(frame.columns), look.muted)
  gap = top / 500 + 1
  for meter in 1..=top / 100 {
    if meter % gap != 0 { continue }
    frame.put(0, round_down(scale.row(F64(meter * 100))), "{meter} m".pad_start(4), look.muted)
  }
}

// Shades the room that guests need, from the ground up to head height.
fn draw_walkways(
  edit frame: Frame,
  scale: Scale,
  plan: Plan,
  string: LightString,
  span: Size,
  offset: F64,
) {
  (from, to) = string.ends(span)
  run = string.curve(span).run
  head_row = round_down(scale.row(F64(plan.site.head_height)).round())
  for walkway in plan.walkways {
    (start, end) = walkway.crossing(from.spot, to.spot) else continue
    left = round_down(scale.column(offset + start * run))
    line = "░".repeat(round_down(scale.column(offset + end * run)) - left + 1)
    for row in head_row..scale.ground_row { frame.put(left, row, line, look.walkway) }
  }
}

fn draw_post(edit frame: Frame, scale: Scale, plan: Plan, hook: Point, offset: F64) {
  column = round_down(scale.column(offset))
  for row in round_down(scale.row(F64(hook.height)))..scale.ground_row {
    frame.put(column, row, "│", look.muted)
  }

  frame.put(column, scale.ground_row + 1, plan.hook_name(hook), Style { bold: true })
}

fn cord_style(is_low: Bool, has_focus: Bool) -> Style {
  if is_low { look.alarm } else if has_focus { look.selected_cord } else { Style {} }
}

fn trace_span(
  edit dots: Dots,
  scale: Scale,
  plan: Plan,
  string: LightString,
  span: Size,
  offset: F64,
  has_focus: Bool,
) {
  (from, to) = string.ends(span)
  curve = string.curve(span)
  crossings = plan.walkways.filter_map(walkway => walkway.crossing(from.spot, to.spot))
  steps = round_down(curve.run * scale.columns_per_cm) + 8
  var previous = (scale.column(offset), scale.row(F64(from.height)))
  for step in 1..=steps {
    fraction = F64(step) / F64(steps)
    height = curve.height_at(fraction)
    is_low = plan.site.is_too_low(round_down(height) - plan.site.bulbs.drop)
      and crossings.any(((start, end)) => start <= fraction <= end)
    next = (scale.column(offset + fraction * curve.run), scale.row(height))
    dots.line(previous, next, cord_style(is_low or height < 0.0, has_focus))
    previous = next
  }
}

fn trace_tail(
  edit dots: Dots,
  scale: Scale,
  plan: Plan,
  string: LightString,
  piece: Size,
  column: F64,
  has_focus: Bool,
) {
  if string.pieces[piece] == 0 { return }
  (hook, _) = string.ends(piece)
  is_low = headroom.least(plan, string, piece) is some(height) and plan.site.is_too_low(height)
  bottom = F64(hook.height - string.pieces[piece])
  dots.line(
    (column, scale.row(F64(hook.height))),
    (column, scale.row(bottom)),
    cord_style(is_low, has_focus),
  )
}

fn draw_bulbs(
  edit frame: Frame,
  scale: Scale,
  plan: Plan,
  string: LightString,
  span: Size,
  offset: F64,
) {
  curve = string.curve(span)
  before = string.pieces[..span].sum()
  for number in 1..=plan.site.bulbs.count(string.length) {
    cord = plan.site.bulbs.distance_to(number) - before
    if not 0 <= cord < string.pieces[span] { continue }
    fraction = curve.fraction_after(F64(cord))
    column = round_down(scale.column(offset + fraction * curve.run))
    frame.put(column, round_down(scale.row(curve.height_at(fraction))), "•", look.bulb)
  }
}
