// What surrounds every page, and the keys that work on all of them.
import extra/term_ui as ui
import extra/tui { Run, Style }
import ./app { App, Page }
import ./flags
import ./look
import ./plan_page
import ./sheet
import ./side_page

// This runs again after every key, so the state changes only inside a handler.
pub fn show(edit app: App) {
  ui.intercept_keys(_ => {
    app.begin_key()
    false
  })

  page_titles(app.page)
  if app.save_problem is some(problem) { ui.text("NOT SAVED: {problem}", style: look.alarm) }
  match app.page {
    :plan => {
      plan_page.show(edit app)
      footer(app, plan_page.status(app), plan_page.hints(app.mode))
    }
    :side => {
      side_page.show(edit app)
      footer(app, side_page.status(app), side_page.hints)
    }
    :sheet => sheet_page(app)
  }

  shared_keys(edit app)
  form_dialog(edit app)
}

fn page_titles(current: Page) {
  ui.row(() => {
    for page in Page.all {
      ui.label(" {page.key} {page.title} ", style: Style { reverse: page == current })
    }

    ui.spacer()
    hint_line("u/r undo/redo  , settings  q quit")
  })
}

fn sheet_page(app: App) {
  lines = sheet.lines(app.plan)
  ui.scroll_list("sheet", lines.size, at => {
    line = lines[at]
    style = if line.starts_with("  !") {
      look.alarm
    } else {
      Style { bold: not line.starts_with(" ") }
    }

    ui.text(line, style: style)
  })

  ui.label(app.notice, style: look.notice)
  hint_line("↑/↓ scroll  PgUp/PgDn a page at a time")
}

fn footer(app: App, status: Str, hints: [Str]) {
  flag_line(app)
  if app.notice.is_empty() or app.form is not none {
    ui.label(status)
  } else {
    ui.label(app.notice, style: look.notice)
  }

  for line in hints { hint_line(line) }
}

fn shared_keys(edit app: App) {
  for page in Page.all {
    if ui.is_pressed(:char(page.key)) { app.turn_to(page) }
  }

  if ui.is_pressed(:char('q')) { ui.quit() }
  if ui.is_pressed(:char('u')) { app.undo() }
  if ui.is_pressed(:char('r')) { app.redo() }
  if ui.is_pressed(:char(',')) { app.edit_site() }
  if app.page is not :sheet { selection_keys(edit app) }
}

// While something else is being drawn, these would change a string that the planner isn't looking
// at.
fn selection_keys(edit app: App) {
  if app.mode is :browsing {
    if ui.is_pressed(:char('[')) { app.cycle_strings(-1) }
    if ui.is_pressed(:char(']')) { app.cycle_strings(1) }
  }

  if app.mode is :browsing | :extending(_) {
    if ui.is_pressed(:char('<')) { app.swap_length(false) }
    if ui.is_pressed(:char('>')) { app.swap_length(true) }
  }
}

// Counts the flags, and shows the first of them. The selected string's come first.
fn flag_line(app: App) {
  all = flags.for_plan(app.plan)
  if all.is_empty() { return ui.label("Nothing is flagged.", style: look.good) }
  own = if app.selected is some(id) { flags.for_string(app.plan, id) } else { [] }
  shown = own.first() else all[0]
  ui.label("! {all.size.with_noun("flag", "flags")}: {shown.message(app.plan)}", style: look.alarm)
}

// Each hint is a key and what it does. Two spaces come between hints.
fn hint_line(line: Str) {
  var runs = List<Run>()
  for hint in line.split_text("  ") {
    (key, meaning) = hint.cut(' ')
    runs.push(Run { text: key, style: Style { bold: true } })
    runs.push(Run { text: " {meaning else ""}  ", style: look.muted })
  }

  ui.styled_text(runs, wraps: false)
}

fn form_dialog(edit app: App) {
  title = copy (app.form?.title else return)
  ui.dialog("form", title, width: :fixed(56), () => {
    edit form = app.form else return
    var is_submitted = false
    for edit field in form.fields {
      ui.row(() => {
        ui.label("{field.label} ({field.unit})", width: :fixed(22))
        if ui.text_input(field.label, edit field.typed, placeholder: field.current) {
          is_submitted = true
        }
      })
    }

    if not app.notice.is_empty() { ui.text(app.notice, style: look.notice) }
    ui.label("Tab next field   Enter accept   Esc cancel", style: look.muted)
    if is_submitted { app.submit_form() }
    if ui.is_pressed(:escape) { app.form = none }
  })
}
