// What the screen shows, and what each key does.
import extra/term_ui as ui
import extra/tui { Key, Style }
import ./anchors
import ./app { App }
import ./cursor { Direction }
import ./map
import ./units { meters }

const arrows: [(Key, Direction); 4] = [(:left, :left), (:right, :right), (:up, :up), (:down, :down)]
const notice_style = Style { color: :yellow, bold: true }

// This runs again after every key, so the state changes only inside a handler.
pub fn show(edit app: App) {
  ui.intercept_keys(_ => {
    app.notice.clear()
    false
  })

  title = "Courtyard, {meters(app.plan.site.width)} by {meters(app.plan.site.depth)}"
  ui.panel(title, height: :fill, () => ui.canvas((edit frame) => map.draw(edit frame, app)))
  if app.notice.is_empty() or app.form is not none {
    ui.label(cursor_line(app))
  } else {
    ui.label(app.notice, style: notice_style)
  }

  cursor_keys(edit app)
  marking_keys(edit app)
  if ui.is_pressed(:char('q'), help: "quit") { ui.quit() }
  ui.key_help()
  form_dialog(edit app)
}

fn cursor_line(app: App) -> Text {
  place = "{meters(app.cursor.x)} across, {meters(app.cursor.y)} down"
  index = app.plan.anchor_at(app.cursor) else return place
  anchor = app.plan.anchors[index]
  name = app.plan.anchor_name(index)
  "{place}: {anchors.noun(anchor.kind)} {name}, {meters(anchor.point.height)} high"
}

fn cursor_keys(edit app: App) {
  for (key, direction) in arrows {
    if ui.is_pressed(key) { app.step(direction) }
    if ui.is_pressed(key, mods: :shift) { app.jump(direction) }
  }

  if ui.is_pressed(:tab, help: "next anchor") { app.cycle_anchors(1) }
  if ui.is_pressed(:tab, mods: :shift) { app.cycle_anchors(-1) }
}

fn marking_keys(edit app: App) {
  if ui.is_pressed(:char('t'), help: "tree") { app.mark_anchor(:tree) }
  if ui.is_pressed(:char('w'), help: "wall") { app.mark_anchor(:wall) }
  if ui.is_pressed(:char('p'), help: "pole") { app.mark_anchor(:pole) }
  if ui.is_pressed(:char('o'), help: "outlet") { app.mark_anchor(:outlet(1800)) }
  if ui.is_pressed(:char('e'), help: "edit") { app.edit_anchor() }
  if ui.is_pressed(:char('x'), help: "erase") { app.remove_here() }
}

fn form_dialog(edit app: App) {
  title = copy (app.form?.title else return)
  ui.dialog("form", title, width: :fixed(56), () => {
    edit form = app.form else return
    var is_submitted = false
    for edit field in form.fields {
      ui.row(() => {
        ui.label("{field.label} ({field.unit})", width: :fixed(20))
        if ui.text_input(field.label, edit field.typed, placeholder: field.current) {
          is_submitted = true
        }
      })
    }

    if not app.notice.is_empty() { ui.text(app.notice, style: notice_style) }
    ui.label("Tab next field   Enter accept   Esc cancel", style: ui.theme().muted)
    if is_submitted { app.submit_form() }
    if ui.is_pressed(:escape) { app.form = none }
  })
}
