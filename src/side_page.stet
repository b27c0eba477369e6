// The page that shows the selected string from the side, over a table of its pieces.
import extra/term_ui as ui
import extra/tui { Style }
import ./app { App }
import ./headroom
import ./look
import ./plan { StringId }
import ./profile
import ./units { meters }

pub const hints: [Str; 2] = ["←/→ span  z zoom", "[/] select a string  </> length"]

const table_rows = 5

pub fn show(edit app: App) {
  id = app.selected else {
    ui.panel(
      "Side view",
      height: :fill,
      () => ui.text("No string is up yet. Press 1, and hang one."),
    )
    return
  }

  string = app.plan.string(id)
  last_span = string.far_tail() - 1
  zoomed = app.piece.clamp(1, last_span)
  (first, last) = if app.is_zoomed { (zoomed, zoomed) } else { (1, last_span) }
  ui.panel("{id.name()}, a {meters(string.length)} string", height: :fill, () => {
    ui.canvas((edit frame) => profile.draw(edit frame, app.plan, string, first, last, app.piece))
  })

  piece_table(app, id)
  if ui.is_pressed(:left) { app.move_along(-1) }
  if ui.is_pressed(:right) { app.move_along(1) }
  if ui.is_pressed(:char('z')) { app.is_zoomed = not app.is_zoomed }
}

fn table_line(name: Str, numbers: [Text], bulb: Str) -> Text {
  " {name.pad_end(18)}{numbers.map(number => number.pad_start(10)).join("")}  {bulb}"
}

fn piece_table(app: App, id: StringId) {
  string = app.plan.string(id)
  ui.label(table_line("", ["Cord", "Slack", "Lowest", "Headroom"], "Hook at"), style: look.muted)
  top = max(min(app.piece - table_rows / 2, string.pieces.size - table_rows), 0)
  for piece in top..top + table_rows {
    if piece >= string.pieces.size {
      ui.label("")
      continue
    }

    clearance = headroom.least(app.plan, string, piece)
    numbers = [
      meters(string.pieces[piece]),
      meters(string.slack(piece)),
      meters(headroom.lowest(string, piece, app.plan.site.bulbs.drop)),
      if clearance is some(height) { meters(height) } else { "-" },
    ]

    bulb = if piece == string.far_tail() {
      ""
    } else {
      app.plan.site.bulbs.at_hook(string, piece).text()
    }

    is_low = clearance is some(height) and height < app.plan.site.head_height
    style = Style { color: if is_low { :red } else { :usual }, reverse: piece == app.piece }
    ui.label(table_line(app.plan.piece_name(id, piece), numbers, bulb), style: style)
  }
}

pub fn status(app: App) -> Text {
  "Shading is the room that guests need, up to {meters(app.plan.site.head_height)}."
}
