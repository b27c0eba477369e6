// Draws the courtyard from above.
import extra/tui { Color, Frame, Style }
import ./anchors { Kind, is_name_of }
import ./headroom
import ./labels { Label, Layout }
import ./lights { LightString }
import ./look
import ./plan { Plan }
import ./app { App }
import ./dots { Dots }
import ./extension { Extension, Leg }
import ./flags
import ./geometry { Spot }
import ./site { Site }

// Fits the courtyard to a frame, keeping its shape. A cell is about twice as tall as it's wide.
type Scale { columns_per_cm: F64 }

fn Scale.new(site: Site, size: (Size, Size)) -> Scale {
  // The last columns are kept for the names of anchors on the right edge.
  across = F64(max(size.0 - 3, 0)) / F64(site.width)
  down = 2.0 * F64(max(size.1 - 1, 0)) / F64(site.depth)

  // The grid looks even if half a meter is a whole number of columns.
  fit = min(across, down)
  Scale { columns_per_cm: if fit * 50.0 >= 2.0 { (fit * 50.0).floor() / 50.0 } else { fit } }
}

// Returns a column and a row, with their fractions. The top left corner is in the middle of a cell.
fn Scale.position(self, spot: Spot) -> (F64, F64) {
  (0.5 + F64(spot.x) * @columns_per_cm, 0.5 + F64(spot.y) * @columns_per_cm / 2.0)
}

fn Scale.cell(self, spot: Spot) -> (Int, Int) {
  (column, row) = @position(spot)
  (column.to_int_clamped(), row.to_int_clamped())
}

// Returns the cell that's some part of the way from one spot to another.
fn Scale.cell_between(self, from: Spot, to: Spot, part: F64) -> (Int, Int) {
  (a, b) = (@position(from), @position(to))
  ((a.0 + (b.0 - a.0) * part).to_int_clamped(), (a.1 + (b.1 - a.1) * part).to_int_clamped())
}

// Decides where the names and the marks go, on a frame of this size.
pub fn lay_out(size: (Size, Size), app: App) -> Layout {
  // **Named or counted.** Each name that's shown is an anchor's, and is shown once. The hidden
  // count is the number of other anchors.
  claim result.total() == app.plan.anchors.size
  claim every text: Text {
    result.copies(text) == 0
      or result.copies(text) == 1
        and any index in 0..app.plan.anchors.size { is_name_of(text, app.plan.anchors, index) }
  }

  scale = Scale.new(app.plan.site, size)
  chosen = app.plan.anchor_at(app.cursor)
  var wanted = List<Label>()
  for index, anchor in app.plan.anchors {
    invariant every at, label in wanted { is_name_of(label.text, app.plan.anchors, at) }

    (column, row) = scale.cell(anchor.point.spot)
    style = Style { color: anchor_color(anchor.kind), bold: true, reverse: chosen == index }
    wanted.push(Label { text: app.plan.anchor_name(index), style, column, row })
  }

  prove every i in 0..wanted.size {
    every j in 0..i { wanted[i].text != wanted[j].text }
  } by {
    if wanted[i].text == wanted[j].text {
      anchors.names_differ(wanted[i].text, app.plan.anchors, i, j)
    }
  }

  prove every text: Text { wanted.count(label => label.text == text) <= 1 }

  var hazards = List<(Int, Int)>()
  for flag in flags.for_plan(app.plan) {
    if flag is :low(id, piece, _) {
      hazards += low_places(scale, app.plan, app.plan.string(id), piece)
    } else if flag is :on_walkway(index, _) {
      hazards += crossing_places(scale, app.plan, app.plan.extensions[index])
    }
  }

  labels.scatter(size, wanted, hazards, chosen)
}

pub fn draw(edit frame: Frame, app: App, layout: Layout) {
  scale = Scale.new(app.plan.site, (frame.columns, frame.rows))
  draw_grid(edit frame, scale, app.plan.site)
  for walkway in app.plan.walkways {
    shade(edit frame, scale.cell(walkway.top_left), scale.cell(walkway.bottom_right), look.walkway)
  }

  if app.mode is :paving(corner) {
    shade(edit frame, scale.cell(corner), scale.cell(app.cursor), look.pending)
  }

  // Where a string and an extension share their way, each has every other cell.
  draw_extensions(edit frame, scale, app, stride: 1)
  draw_strings(edit frame, scale, app)
  draw_extensions(edit frame, scale, app, stride: 2)
  layout.draw(edit frame)
  if app.plan.anchor_at(app.cursor) is none {
    (column, row) = scale.cell(app.cursor)
    frame.put(column, row, "+", Style { reverse: true })
  }
}

// Fills the rectangle that has these opposite corners.
fn shade(edit frame: Frame, a: (Int, Int), b: (Int, Int), style: Style) {
  line = "░".repeat((a.0 - b.0).abs() + 1)
  for row in min(a.1, b.1)..=max(a.1, b.1) { frame.put(min(a.0, b.0), row, line, style) }
}

fn draw_extensions(edit frame: Frame, scale: Scale, app: App, stride: Size) {
  for extension in app.plan.extensions {
    draw_route(edit frame, scale, extension, stride, look.extension)
  }

  if app.pending_extension() is some(extension) {
    draw_route(edit frame, scale, extension, stride, look.pending)
  }
}

// Strings are drawn in dots, so a route is drawn in whole characters.
fn draw_route(edit frame: Frame, scale: Scale, extension: Extension, stride: Size, style: Style) {
  for leg in extension.legs() {
    for at, (column, row) in leg_cells(scale, leg) {
      if at % stride == 0 { frame.put(column, row, "=", style) }
    }
  }

  for bend in extension.bends {
    (column, row) = scale.cell(bend)
    frame.put(column, row, "*", style)
  }
}

// Returns the cells that a leg goes through, in order.
fn leg_cells(scale: Scale, leg: Leg) -> List<(Int, Int)> {
  (a, b) = (scale.position(leg.from), scale.position(leg.to))
  steps = max((b.0 - a.0).abs(), (b.1 - a.1).abs()).ceil().to_int_clamped(1, 10_000)
  var cells = List.filled_by(steps + 1, step => {
    scale.cell_between(leg.from, leg.to, F64(step) / F64(steps))
  })

  cells.dedup()
  cells
}

fn draw_strings(edit frame: Frame, scale: Scale, app: App) {
  var dots = Dots.new(frame)
  for id in app.plan.string_ids() {
    trace_string(edit dots, scale, app.plan.string(id), Style {})
  }

  if app.selected is some(id) {
    trace_string(edit dots, scale, app.plan.string(id), look.selected_cord)
  }

  if app.loose_end() is some(hook) {
    dots.line(scale.position(hook.spot), scale.position(app.cursor), look.pending)
  }

  dots.draw(edit frame)
}

fn trace_string(edit dots: Dots, scale: Scale, string: LightString, style: Style) {
  for span in 1..string.hooks.size {
    from = scale.position(string.hooks[span - 1].spot)
    dots.line(from, scale.position(string.hooks[span].spot), style)
  }
}

// Returns a cell for each walkway that a piece is too low over.
fn low_places(scale: Scale, plan: Plan, string: LightString, piece: Size) -> List<(Int, Int)> {
  (from, to) = string.ends(piece)
  var cells = List<(Int, Int)>()
  for walkway in plan.walkways {
    height = headroom.over(string, piece, walkway, plan.site.bulbs.drop) else continue
    if not plan.site.is_too_low(height) { continue }
    (start, end) = walkway.crossing(from.spot, to.spot) else panic("the piece is over this walkway")
    part = if string.is_span(piece) {
      part_to_mark(plan.site, string, piece, start, end)
    } else {
      0.0
    }

    cells.push(scale.cell_between(from.spot, to.spot, part))
  }

  cells
}

// Returns a cell in the middle of each leg's way across each walkway that it touches.
fn crossing_places(scale: Scale, plan: Plan, extension: Extension) -> List<(Int, Int)> {
  var cells = List<(Int, Int)>()
  for leg in extension.legs() {
    for walkway in plan.walkways {
      (start, end) = walkway.crossing(leg.from, leg.to) else continue
      cells.push(scale.cell_between(leg.from, leg.to, (start + end) / 2.0))
    }
  }

  cells
}

// Returns the middle of a span's crossing, or its lowest point if the middle is high enough.
fn part_to_mark(site: Site, string: LightString, span: Size, start: F64, end: F64) -> F64 {
  curve = string.curve(span)
  middle = (start + end) / 2.0
  is_low = headroom.is_grounded(string, span)
    or site.is_too_low(curve.lowest_between(middle, middle) - site.bulbs.drop)
  if is_low { middle } else { curve.lowest_at(start, end) }
}

table anchor_color(kind: Kind) -> Color {
  :tree      => :green
  :wall      => :usual
  :pole      => :cyan
  :outlet(_) => :magenta
}

// Marks every meter, or every few meters if they would crowd together.
fn draw_grid(edit frame: Frame, scale: Scale, site: Site) {
  gap = [100, 200, 500, 1000, 2000, 5000].first_where(cm => F64(cm) * scale.columns_per_cm >= 3.5)
    else 10_000
  for y in 0..=site.depth / gap {
    for x in 0..=site.width / gap {
      (column, row) = scale.cell(Spot { x: x * gap, y: y * gap })
      frame.put(column, row, "·", look.muted)
    }
  }
}
