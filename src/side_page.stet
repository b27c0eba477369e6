// The page that shows the selected string from the side, over a table of its pieces.
import extra/term_ui as ui
import extra/tui { Key, Style }
import ./app { App }
import ./headroom
import ./labels
import ./look
import ./plan { StringId }
import ./profile { Profile }
import ./units { meters }

pub const hints: [Str; 2] = [
  "←/→ span  ↓/↑ loosen or tighten 1 cm  +/- 10 cm  PgDn/PgUp 1 m  c coil a tail",
  "Space make this the reserve  z zoom  [/] select a string  </> length",
]

const table_rows = 5

// The keys that loosen and tighten a piece, and by how much.
const slack_keys: [(Key, Key, Size); 3] = [
  (:down, :up, 1),
  (:char('+'), :char('-'), 10),
  (:page_down, :page_up, 100),
]

pub fn show(edit app: App) {
  id = app.selected else {
    ui.panel(
      "Side view",
      height: :fill,
      () => ui.text("No string is up yet. Press 1, and hang one."),
    )
    return
  }

  string = app.plan.string(id)
  last_span = string.far_tail() - 1
  zoomed = app.piece.clamp(1, last_span)
  (first, last) = if app.is_zoomed { (zoomed, zoomed) } else { (1, last_span) }
  title = "{id.name()}, a {meters(string.length)} string, over ░ head height of {meters(app.plan.site.head_height)}"
  ui.with_size((columns, rows) => {
    size = labels.inside_border(columns, rows)
    drawing = Profile.new(size, app.plan, string, first, last, app.piece)
    layout = drawing.lay_out()
    ui.panel(layout.title(title), height: :fill, () => ui.canvas((edit frame) => {
      drawing.draw(edit frame)
      layout.draw(edit frame)
    }))
  })

  piece_table(app, id)
  if ui.is_pressed(:left) { app.move_along(-1) }
  if ui.is_pressed(:right) { app.move_along(1) }
  for (loosen_key, tighten_key, amount) in slack_keys {
    if ui.is_pressed(loosen_key) { app.loosen(amount) }
    if ui.is_pressed(tighten_key) { app.tighten(amount) }
  }

  if ui.is_pressed(:char(' ')) { app.reserve = app.piece }
  if ui.is_pressed(:char('c')) { app.toggle_coil() }
  if ui.is_pressed(:char('z')) { app.is_zoomed = not app.is_zoomed }
}

fn table_line(name: Str, numbers: [Text], bulb: Str) -> Text {
  "{name.pad_end(22)}{numbers.map(number => number.pad_start(10)).join("")}  {bulb}"
}

fn piece_table(app: App, id: StringId) {
  string = app.plan.string(id)
  ui.label(table_line("", ["Cord", "Slack", "Lowest", "Headroom"], "Hook at"), style: look.muted)
  top = max(min(app.piece - table_rows / 2, string.pieces.size - table_rows), 0)
  for piece in top..top + table_rows {
    if piece >= string.pieces.size {
      ui.label("")
      continue
    }

    clearance = headroom.clearance(app.plan, string, piece)
    numbers = [
      meters(string.pieces[piece]),
      meters(string.slack(piece)),
      meters(headroom.lowest(string, piece, app.plan.site.bulbs.drop)),
      if clearance is :enough(height) | :too_low(height) { meters(height) } else { "-" },
    ]

    bulb = if piece == string.far_tail() {
      ""
    } else {
      app.plan.site.bulbs.at_hook(string, piece).text()
    }

    is_low = clearance is :too_low(_)
    style = Style { color: if is_low { :red } else { :usual }, reverse: piece == app.piece }
    marker = if piece == app.reserve_of(string) { "*" } else { " " }
    ui.label(table_line("{marker} {app.plan.piece_name(id, piece)}", numbers, bulb), style: style)
  }
}

pub fn status(app: App) -> Text {
  id = app.selected else return ""
  reserve = app.plan.piece_name(id, app.reserve_of(app.plan.string(id)))
  "Slack is traded with the reserve (*), which is the {reserve}."
}
