// What the screen shows, and what each key does.
import extra/term_ui as ui
import extra/tui { Key }
import ./app { App }
import ./cursor { Direction }
import ./map
import ./units { meters }

const arrows: [(Key, Direction); 4] = [(:left, :left), (:right, :right), (:up, :up), (:down, :down)]

// This runs again after every key, so the state changes only inside a handler.
pub fn show(edit app: App) {
  title = "Courtyard, {meters(app.plan.site.width)} by {meters(app.plan.site.depth)}"
  ui.panel(title, height: :fill, () => ui.canvas((edit frame) => map.draw(edit frame, app)))
  ui.label("{meters(app.cursor.x)} across, {meters(app.cursor.y)} down")
  for (key, direction) in arrows {
    if ui.is_pressed(key) { app.step(direction) }
  }

  if ui.is_pressed(:char('q'), help: "quit") { ui.quit() }
  ui.key_help()
}
