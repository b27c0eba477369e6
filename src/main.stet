// lights FILE [--sheet]
//
// Plans strings of lights over a courtyard, on the whole terminal. The plan is saved in FILE as it
// changes.
import cli
import io
import json
import screen_io { ScreenIo }
import terminal
import extra/term_ui as ui
import ./app { App }
import ./sheet
import ./storage { Storage }
import ./view

// Plans strings of lights over a courtyard, and saves the plan in FILE.
data Options {
  file: cli.File,
  sheet: Bool,  // print the rental list and the bulb at each hook, and exit
}

Options is cli.Cli { file as "FILE" }

// How long the program has to finish after a signal such as SIGTERM.
const time_to_stop = 5s
const save_interval = 250ms

type Failure { message: LogLine }

type State { app: App, storage: Storage }

// The planner can carry on after a failure, and the save is tried again.
fn save_now(path: Path, edit state: State) {
  state.app.save_problem = none
  state.storage.save(path, state.app.plan) catch e { state.app.save_problem = "{e}" }
}

fn autosave(path: Path, edit state: State) {
  if state.storage.needs_saving(state.app.plan) and ui.every("save", save_interval) {
    save_now(path, edit state)
  }

  // Ctrl-Z goes on to suspend the program, and that stops the timer.
  ui.intercept_keys(event => {
    if event is :key(:char('z'), :ctrl) { save_now(path, edit state) }
    false
  })
}

// Takes over the terminal, runs the view until it ends, and then puts the terminal back.
fn run_on_screen(path: Path, edit state: State) -> ui.Ending {
  (ending, received) = terminal.full_screen(time_to_stop, screen => with ScreenIo = screen.io() {
    options = ui.Options { uses_mouse: false, uses_alt: false }
    ui.run(edit state, options, (edit draft, edit provider) => with ui.View = edit provider {
      view.show(edit draft.app)
      autosave(path, edit draft)
    })
  })

  // If a signal stopped the program, it exits by that signal once main has returned.
  if received is some(signal) { Signals.exit_with_signal(signal) }
  ending
}

fn edit_plan(path: Path) -> u8 {
  opened = storage.open(path) catch e { fail Failure { message: "can't read the plan: {e}" } }
  var state = State { app: App.new(opened.saved), storage: opened }
  code: u8 = match run_on_screen(path, edit state) {
    :quit => 0
    :interrupted => 130  // as a shell reports Ctrl-C
  } catch e {
    io.report(1, "lights: can't use the terminal: {e}")
  }

  state.app.stop_drawing()
  state.storage.close(path, state.app.plan, state.app.has_made_changes()) catch e {
    Console.print(json.encode(state.app.plan))
    fail Failure { message: "can't save the plan, so it's printed above: {e}" }
  }

  code
}

fn print_sheet(path: Path) -> u8 {
  plan = storage.decode(io.read(path)) catch e {
    fail Failure { message: "can't read the plan: {e}" }
  }

  for line in sheet.lines(plan) { Console.print(line) }
  0
}

fn main() -> u8 {
  options = cli.read<Options>("lights") catch e { return cli.report(e) }
  path = options.file.path()
  (if options.sheet { print_sheet(path) } else { edit_plan(path) }) catch failure {
    io.report(1, "lights: {failure.message}")
  }
}
