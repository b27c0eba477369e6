// The page that shows the courtyard from above, where anchors, walkways and strings are marked.
import extra/term_ui as ui
import extra/tui { Key, Style }
import ./anchors
import ./app { App, Mode }
import ./cursor { Direction }
import ./extension { extension_name }
import ./geometry { Spot }
import ./labels
import ./look
import ./map
import ./power
import ./units { in_watts, meters, watts }
import ./walkway { Walkway }

const arrows: [(Key, Direction); 4] = [(:left, :left), (:right, :right), (:up, :up), (:down, :down)]

pub table hints(mode: Mode) -> [Str; 2] {
  :browsing                    => ["t tree  w wall  p pole  o outlet  Tab next  g walkway  n next  e edit  x erase", "l extension  s string  a add hooks  [/] select  </> length  c connect  d remove"]
  :paving(_)                   => ["Arrows move to the opposite corner", "Enter mark the walkway  Esc cancel"]
  :starting(_) or :chaining(_) => ["Tab next anchor  Shift-arrows nearest anchor", "Enter hook the new string here  Esc cancel"]
  :extending(_)                => ["Tab next anchor  Shift-arrows nearest anchor  </> length", "Enter hook here  Backspace unhook  s chain another string  Esc done"]
  :laying(_, _)                => ["Tab next anchor  Shift-arrows nearest anchor  Enter add a bend on a bare spot", "Enter end at a tree, wall or pole  Backspace drop the last bend  Esc cancel"]
}

pub fn show(edit app: App) {
  title = "Courtyard, {meters(app.plan.site.width)} by {meters(app.plan.site.depth)}"
  ui.row(height: :fill, () => {
    ui.with_size((columns, rows) => {
      layout = map.lay_out(labels.inside_border(columns, rows), app)
      ui.panel(layout.title(title), height: :fill, () => {
        ui.canvas((edit frame) => map.draw(edit frame, app, layout))
      })
    })

    ui.column(width: :fixed(26), () => {
      length_so_far(app)
      string_list(app)
      outlet_list(app)
    })
  })

  cursor_keys(edit app)
  match app.mode {
    :browsing => {
      marking_keys(edit app)
      string_keys(edit app)
    }
    :paving(corner) => paving_keys(edit app, corner)
    :starting(_) | :chaining(_) | :extending(_) => hooking_keys(edit app)
    :laying(_, _) => laying_keys(edit app)
  }
}

pub fn status(app: App) -> Text {
  if app.picked_walkway is some(picked) { return walkway_status(app.plan.walkways, picked) }
  place = "{meters(app.cursor.x)} across, {meters(app.cursor.y)} down"
  index = app.plan.anchor_at(app.cursor) else return place
  anchor = app.plan.anchors[index]
  name = app.plan.anchor_name(index)
  about = "{place}: {anchors.noun(anchor.kind)} {name}, {meters(anchor.point.height)} high"
  ending_here = app.plan.extension_at(anchor.point) else return about
  outlet = app.plan.hook_name(app.plan.extensions[ending_here].outlet)
  "{about}, with {extension_name(ending_here)} from {outlet}"
}

fn walkway_status(walkways: [Walkway], index: Size) -> Text {
  Walkway { top_left, bottom_right } = walkways[index]
  across = "{meters(top_left.x)} to {meters(bottom_right.x)} across"
  down = "{meters(top_left.y)} to {meters(bottom_right.y)} down"
  "Walkway {index + 1} of {walkways.size}: {across}, {down}"
}

fn length_so_far(app: App) {
  extension = app.pending_extension() else return
  ui.panel("Laying {extension_name(app.plan.extensions.size)}", () => {
    ui.label("Needs {meters(extension.needs())} so far", style: look.pending)
  })
}

fn string_list(app: App) {
  ids = app.plan.string_ids()
  ui.panel("Strings and far tails", height: :fill, () => ui.with_size((_, rows) => {
    // The list scrolls just enough to show the selected string.
    selected = ids.find_where(id => app.selected == id) else 0
    for id in ids[max(selected + 1 - max(rows, 1), 0)..].first_items(rows) {
      string = app.plan.string(id)
      tail = meters(string.pieces[string.far_tail()]).pad_start(8)
      line = "{id.name().pad_end(5)} {meters(string.length).pad_start(8)} {tail}"
      ui.label(line, style: if app.selected == id { look.selected } else { Style {} })
    }
  }))
}

fn outlet_list(app: App) {
  ui.panel("Outlet loads", height: :at_most(7), () => {
    supplies = power.supplies(app.plan)
    if supplies.is_empty() { ui.label("Press o to mark one.", style: look.muted) }
    for supply in supplies {
      name = app.plan.anchor_name(supply.outlet)
      style = if supply.is_overloaded() { look.alarm } else { Style {} }
      ui.label("{name.pad_end(4)}{in_watts(supply.load)} of {watts(supply.limit)}", style: style)
    }
  })
}

fn cursor_keys(edit app: App) {
  for (key, direction) in arrows {
    if ui.is_pressed(key) { app.step(direction) }
    if ui.is_pressed(key, mods: :shift) { app.jump(direction) }
  }

  if ui.is_pressed(:tab) { app.cycle_anchors(1) }
  if ui.is_pressed(:tab, mods: :shift) { app.cycle_anchors(-1) }
}

fn marking_keys(edit app: App) {
  if ui.is_pressed(:char('t')) { app.mark_anchor(:tree) }
  if ui.is_pressed(:char('w')) { app.mark_anchor(:wall) }
  if ui.is_pressed(:char('p')) { app.mark_anchor(:pole) }
  if ui.is_pressed(:char('o')) { app.mark_anchor(:outlet(1800)) }
  if ui.is_pressed(:char('g')) { app.mode = :paving(app.cursor) }
  if ui.is_pressed(:char('n')) { app.pick_walkway() }
  if ui.is_pressed(:char('l')) { app.start_extension() }
  if ui.is_pressed(:char('e')) { app.edit_here() }
  if ui.is_pressed(:char('x')) { app.remove_here() }
}

fn paving_keys(edit app: App, corner: Spot) {
  if ui.is_pressed(:enter) or ui.is_pressed(:char('g')) { app.finish_walkway(corner) }
  if ui.is_pressed(:escape) { app.stop_drawing() }
}

fn laying_keys(edit app: App) {
  if ui.is_pressed(:enter) { app.lay_here() }
  if ui.is_pressed(:backspace) { app.drop_bend() }
  if ui.is_pressed(:escape) { app.stop_drawing() }
}

fn string_keys(edit app: App) {
  if ui.is_pressed(:char('s')) { app.start_string() }
  if ui.is_pressed(:char('a')) { app.resume_string() }
  if ui.is_pressed(:char('c')) { app.plug_in() }
  if ui.is_pressed(:char('d')) { app.take_down_string() }
}

fn hooking_keys(edit app: App) {
  if ui.is_pressed(:enter) or ui.is_pressed(:char(' ')) { app.hook_here() }
  if ui.is_pressed(:backspace) { app.unhook() }
  if ui.is_pressed(:escape) { app.stop_drawing() }
  if app.mode is :extending(chain) and ui.is_pressed(:char('s')) { app.mode = :chaining(chain) }
}
