// These tests run the real main on a simulated machine, where waiting takes no time.
import extra/tui
import server/scenarios {
  HostProcess, becomes_true, main_host, read_file, remove_file, run_command, start_command,
  write_file,
}
import ./driver {
  Driver, down, escape, first_string, first_walkway, hang_zigzag, left, mark_zigzag, page_down,
  right, shift_tab, small_plan, small_string, up,
}
import ./fixtures
import ./lights { Coils }
import ./plan { Plan }

fn screen(program: HostProcess) -> Text {
  var pane = tui.Pane.new(80, 24, 0)
  _ = pane.push(program.terminal_output().bytes)
  pane.frame(0).text()
}

// Types the keys, and waits for the screen to show the text.
fn press(program: HostProcess, keys: Str, expected: Str) {
  program.type_text(keys)
  expect becomes_true(2s, () => screen(program).contains(expected))
}

fn start() -> HostProcess {
  program = start_command("plan.json", has_terminal: true)
  press(program, "", "Courtyard")
  program
}

// This sequence leaves the full screen.
fn is_terminal_put_back(program: HostProcess) -> Bool {
  program.terminal_output().contains("\x1b[?1049l")
}

fn saved_anchors() -> Size? { storage.decode(try read_file("plan.json")).anchors.size }

test "a plan is saved on quitting, opens again, and prints its sheet" with scenarios {
  scenarios.run(main, autostart: false, () => {
    first = start()
    first.type_text("{mark_zigzag}{hang_zigzag}q")
    expect first.wait_for_exit(2s) == 0 and is_terminal_put_back(first)
    press(start(), "2", "S1.1, a 15.00 m string")
    printed = run_command("plan.json --sheet")
    expect printed.exit_code == 0 and printed.stdout.contains("O1: 880 W of 1800 W, for S1.1, S1.2")
  })
}

const readme: Str = embed "../README.md"

test "README.md's first plan prints the sheet that it shows" with scenarios {
  scenarios.run(main, autostart: false, () => {
    program = start()
    press(program, "{first_string}{escape}", "a add hooks")
    program.type_text("{first_walkway}2{left}{page_down.repeat(5)} {right.repeat(3)}++--3q")
    expect program.wait_for_exit(2s) == 0
    printed = run_command("plan.json --sheet").stdout
    indented = printed.lines().map(line => if line.is_empty() { "" } else { "    {line}" })
    expect readme.contains("It reads:\n\n{indented.join("\n")}\n\nSo ")
  })
}

test "an extension is saved, opens again, and is on the printed sheet" with scenarios {
  expected = sheet.lines(small_plan().app.plan).join("\n")
  scenarios.run(main, autostart: false, () => {
    first = start()
    first.type_text("{small_string}q")
    expect first.wait_for_exit(2s) == 0
    press(start(), "3", "E1: 20.00 m, from O1 to T1, needs 13.40 m, carries 220 W of 1200 W")
    expect run_command("plan.json --sheet").stdout == "{expected}\n"
  })
}

test "a coil is saved, opens again, and is on the printed sheet" with scenarios {
  keys = "{first_walkway}2{right.repeat(3)}c"
  var driver = Driver.new()
  _ = driver.press("{first_string}{escape}")
  _ = driver.press(keys)
  expected = sheet.lines(driver.app.plan).join("\n")
  scenarios.run(main, autostart: false, () => {
    first = start()
    press(first, "{first_string}{escape}", "a add hooks")
    first.type_text("{keys}q")
    expect first.wait_for_exit(2s) == 0
    second = start()
    press(second, "2", "far coil at W2          4.53 m    4.53 m    2.60 m")
    expect screen(second).contains("Nothing is flagged.")
    expect run_command("plan.json --sheet").stdout == "{expected}\n"
  })
}

test "a change is saved after Ctrl-C or a signal" with scenarios {
  is_signal = each(false, true)
  scenarios.run(main, autostart: false, () => {
    program = start()
    press(program, "t\r", "tree T1")
    if is_signal { program.signal(:term) } else { program.type_text("\x03") }
    expect program.wait_for_exit(2s) == if is_signal { 143 } else { 130 }
    expect saved_anchors() == 1 and is_terminal_put_back(program)
  })
}

test "a change is saved before Ctrl-Z suspends the program" with scenarios {
  scenarios.run(main, autostart: false, () => {
    program = start()
    program.type_text("t\r\x1a")
    expect becomes_true(1s, () => is_terminal_put_back(program))
    expect saved_anchors() == 1
  })
}

type WayOut = quit | interrupt | suspend | terminate | hang_up | end_input

fn leave(program: HostProcess, way: WayOut) {
  match way {
    :quit => program.type_text("q")
    :interrupt => program.type_text("\x03")
    :suspend => program.type_text("\x1a")
    :terminate => program.signal(:term)
    :hang_up => program.signal(:hup)
    :end_input => program.close_input()
  }

  expect becomes_true(2s, () => is_terminal_put_back(program))
  scenarios.wait(100ms)
}

test "however the planner leaves the screen, the file has her last change" with scenarios {
  (way, has_file) = (each(WayOut.all), each(false, true))
  scenarios.run(main, autostart: false, () => {
    if has_file { write_file("plan.json", storage.encode(Plan.new())) }
    program = start()
    program.type_text("t\r")
    scenarios.wait(10ms)
    leave(program, way)
    expect saved_anchors() == 1
  })
}

// Marks O1 and T1, and hangs a string from the tree back to the outlet.
const hang_back = "o\rt\t4\rs\t\r"

test "a string that has come back to an outlet is plugged in on quitting" with scenarios {
  undone_hook = each("", "\t\ru")
  scenarios.run(main, autostart: false, () => {
    program = start()
    program.type_text("{hang_back}{undone_hook}q")
    expect program.wait_for_exit(2s) == 0
    expect run_command("plan.json --sheet").stdout.contains("O1: 110 W of 1800 W, for S1.1")
  })
}

test "however the program ends, a string that's being hung is finished as Esc would finish it"
    with scenarios {
  way = each(WayOut.all.filter(other => other is not :suspend))
  keys = each([
    hang_back,
    "{hang_back}s",                                // and start another
    "{mark_zigzag}s\t\r{escape}\ts{shift_tab}\r",  // back to a lit chain's end
    "{mark_zigzag}\ts\t\r",                        // nowhere near a socket
    "{mark_zigzag}s\t\r",                          // out from an outlet
    "{mark_zigzag}l{down}\r\t\t",                  // or an extension, which Esc cancels
  ])

  var driver = Driver.new()
  _ = driver.press(keys)
  _ = driver.press(escape)
  finished = storage.encode(driver.app.plan)
  scenarios.run(main, autostart: false, () => {
    program = start()
    program.type_text(keys)
    scenarios.wait(1s)
    leave(program, way)
    expect read_file("plan.json") == finished
  })
}

test "a change is saved while the program runs" with scenarios {
  scenarios.run(main, autostart: false, () => {
    program = start()
    expect saved_anchors() is none
    program.type_text("t\r")
    expect becomes_true(1s, () => read_file("plan.json") is not none)
    program.signal(:kill)
    expect saved_anchors() == 1
  })
}

test "a walkway's typed edges are saved, and open again" with scenarios {
  scenarios.run(main, autostart: false, () => {
    program = start()
    program.type_text("g{right}{down}\r")
    scenarios.wait(1s)
    program.type_text("e\t1.23\r")
    scenarios.wait(300ms)
    program.signal(:kill)
    press(start(), "e", "1.23")
  })
}

test "a change is saved within a quarter of a second, even if the keys don't stop" with scenarios {
  scenarios.run(main, autostart: false, () => {
    program = start()
    program.type_text("t\r")
    for _ in 0..6 {
      program.type_text("\t")
      scenarios.wait(50ms)
    }

    expect saved_anchors() == 1
  })
}

test "a save that fails is shown, and is tried again with no key pressed" with scenarios {
  scenarios.run(main, autostart: false, () => {
    program = start()
    main_host().edit_disk((edit disk) => disk.free_bytes = 0)
    press(program, "t\r", "NOT SAVED")
    expect saved_anchors() is none
    main_host().edit_disk((edit disk) => disk.free_bytes = 1_000_000)
    expect becomes_true(1s, () => not screen(program).contains("NOT SAVED"))
    expect saved_anchors() == 1
  })
}

test "of two copies that change one plan at once, one is saved and the other says that it isn't"
    with scenarios {
  scenarios.run(main, autostart: false, () => {
    (first, second) = (start(), start())
    first.type_text("t\r")
    second.type_text("p\r")
    expect becomes_true(
      2s,
      () => screen(first).contains("NOT SAVED") or screen(second).contains("NOT SAVED"),
    )
    first.type_text("q")
    second.type_text("q")
    codes = (first.wait_for_exit(2s), second.wait_for_exit(2s))
    is_tree_saved = (read_file("plan.json") else "").contains("tree")
    expect codes == if is_tree_saved { (0, 1) } else { (1, 0) }
    expect if is_tree_saved {
      screen(second).contains("pole")
    } else {
      screen(first).contains("tree")
    }
  })
}

test "a change that one copy couldn't save, and that's made again in the other, is kept"
    with scenarios {
  scenarios.run(main, autostart: false, () => {
    first = start()
    first.type_text("t\r")
    scenarios.wait(1s)
    second = start()
    first.type_text("e3.5\r")
    scenarios.wait(1s)
    press(second, "e4\r", "NOT SAVED")
    press(second, "u", "3.00 m high")

    first.type_text("e4\r")
    scenarios.wait(1s)
    first.type_text("q")
    expect first.wait_for_exit(2s) == 0
    expect run_command("plan.json --sheet").stdout.contains("4.00 m high")
    expect screen(second).contains("NOT SAVED")
  })
}

// Types the small plan, and waits until it's saved.
fn start_small_plan() -> HostProcess {
  program = start()
  program.type_text("{small_string}{escape}")
  scenarios.wait(1s)
  program
}

test "a file that was deleted while its plan was open is written again on quitting" with scenarios {
  expected = sheet.lines(small_plan().app.plan).join("\n")
  scenarios.run(main, autostart: false, () => {
    program = start_small_plan()
    remove_file("plan.json")
    program.type_text("q")
    expect program.wait_for_exit(2s) == 0
    expect run_command("plan.json --sheet").stdout == "{expected}\n"
  })
}

test "a file that was deleted is back after the next change, with no warning" with scenarios {
  scenarios.run(main, autostart: false, () => {
    program = start_small_plan()
    remove_file("plan.json")
    program.type_text("{up}p\r")
    scenarios.wait(1s)
    expect storage.decode(read_file("plan.json") else "").anchor_name(3) == "P1"
    expect not program.terminal_output().contains("SAVED")
  })
}

test "if its file was emptied or replaced, the plan is printed on quitting" with scenarios {
  expected = json.encode(small_plan().app.plan)

  // The last is the same plan, with other spacing.
  contents = each("", storage.encode(fixtures.marked()), expected)
  scenarios.run(main, autostart: false, () => {
    program = start_small_plan()
    write_file("plan.json", contents)
    program.type_text("q")
    expect program.wait_for_exit(2s) == 1 and program.terminal_output().contains(expected)
    expect read_file("plan.json") == contents
  })
}

// What the planner does in one run. The keys come before the last autosave and after it.
table Run           | has_file: Bool | early_keys: Str | late_keys: Str {
  new_and_unchanged | false          | "\t2"           | ""
  new_and_saved     | false          | "p\t5\r"        | ""
  unchanged         | true           | "\tx2"          | ""
  saved             | true           | "p\t5\r"        | ""
  undone            | true           | "p\t5\ru"       | ""
  not_saved_yet     | true           | ""              | "p\t5\r"
}

// What someone else does to the file just before the run ends.
type Meddling = nothing | delete | empty | spoil | replace

type Outcome = file_left | file_has_plan | printed

table outcome(run: Run, meddling: Meddling) -> Outcome {
  :new_and_unchanged               | :nothing or :delete => :file_left
  :unchanged                       | :nothing            => :file_left
  :new_and_unchanged or :unchanged | :replace            => :file_left
  _                                | :nothing or :delete => :file_has_plan
  _                                | _                   => :printed
}

table exit_code(way: WayOut, is_printed: Bool) -> Int {
  :terminate | _    => 143
  :hang_up   | _    => 129
  _          | true => 1
  :quit      | _    => 0
  _          | _    => 130
}

test "however the program ends, the plan is in its file or is printed, and nobody's work is lost"
    with scenarios {
  way = each(WayOut.all.filter(other => other is not :suspend))
  (run, meddling) = (each(Run.all), each(Meddling.all))
  opened = if run.has_file { fixtures.strung() } else { Plan.new() }
  var driver = Driver.new(App.new(opened))
  _ = driver.press("{run.early_keys}{run.late_keys}")
  (mine, expected) = (driver.app.plan, outcome(run, meddling))
  scenarios.run(main, autostart: false, () => {
    // This isn't spaced as the program would write it, so it shows if it's written again.
    if run.has_file { write_file("plan.json", json.encode(opened)) }
    program = start()
    program.type_text(run.early_keys)
    scenarios.wait(1s)
    program.type_text(run.late_keys)
    scenarios.wait(10ms)
    match meddling {
      :nothing => {}
      :delete => remove_file("plan.json")
      :empty => write_file("plan.json", "")
      :spoil => write_file("plan.json", "guest list")
      :replace => write_file("plan.json", storage.encode(fixtures.extended()))
    }

    found = read_file("plan.json")
    leave(program, way)
    expect program.wait_for_exit(2s) == exit_code(way, expected is :printed)
    expect program.terminal_output().contains(json.encode(mine)) == (expected is :printed)
    if expected is :file_has_plan {
      expect storage.decode(read_file("plan.json") else "") == mine
    } else {
      expect read_file("plan.json") == found
    }
  })
}

test "a file that isn't a plan is left alone" with scenarios {
  scenarios.run(main, autostart: false, () => {
    write_file("plan.json", "guest list")
    program = start_command("plan.json", has_terminal: true)
    expect program.wait_for_exit(2s) == 1 and read_file("plan.json") == "guest list"
    expect run_command("missing.json --sheet").stderr.contains("can't read the plan")
  })
}

test "it says so if there's no terminal" with scenarios {
  scenarios.run(main, autostart: false, () => {
    result = run_command("plan.json")
    expect result.exit_code == 1 and result.stderr.contains("can't use the terminal")
  })
}

// README.md's first plan, as it was saved before there were extensions, apart from its spacing.
const plan_before_extensions = """
  \{"site":\{"width":1200, "depth":800, "head_height":210, "stock":[500, 1000, 1500, 2500],
  "bulbs":\{"spacing":50, "watts":11.0, "drop":10}}, "anchors":[\{"kind":\{"outlet":1800.0},
  "point":\{"spot":\{"x":0, "y":0}, "height":40}}, \{"kind":"wall", "point":\{"spot":\{"x":100,
  "y":0}, "height":300}}, \{"kind":"tree", "point":\{"spot":\{"x":500, "y":800}, "height":300}},
  \{"kind":"wall", "point":\{"spot":\{"x":800, "y":0}, "height":300}}],
  "walkways":[\{"top_left":\{"x":500, "y":0}, "bottom_right":\{"x":800, "y":800}}],
  "chains":[\{"strings":[\{"length":2500, "hooks":[\{"spot":\{"x":0, "y":0}, "height":40},
  \{"spot":\{"x":100, "y":0}, "height":300}, \{"spot":\{"x":500, "y":800}, "height":300},
  \{"spot":\{"x":800, "y":0}, "height":300}], "pieces":[453, 281, 903, 863, 0]}]}]}
  """

test "a plan from before there were extensions opens, and has the sheet that it had"
    with scenarios {
  scenarios.run(main, autostart: false, () => {
    write_file("plan.json", plan_before_extensions)
    press(start(), ",", "5 10 20 30")
    expect storage.decode(plan_before_extensions).site.extension_limit == 1200
    expect run_command("plan.json --sheet").stdout == """
      Rental list
        1 x  25.00 m string,  50 bulbs,  550 W each
        In all: 1 string, 25.00 m, 50 bulbs

      Flags
        None

      Outlets
        O1: 550 W of 1800 W, for S1.1

      S1.1: 25.00 m, plugged into O1. Count bulbs from the plug; + is away from it.
                                  tail  4.53 m  hangs to 0.00 m
        Hook O1  bulb 10 - 22 cm
                                  span  2.81 m  hangs to 0.30 m
        Hook W1  bulb 15 + 9 cm
                                  span  9.03 m  hangs to 2.36 m
        Hook T1  bulb 33 + 12 cm
                                  span  8.63 m  hangs to 2.37 m
        Hook W2  bulb 50 + 25 cm
                                  tail  0.00 m

      Anchors
        O1  0.00 m across  0.00 m down  0.40 m high
        W1  1.00 m across  0.00 m down  3.00 m high
        T1  5.00 m across  8.00 m down  3.00 m high
        W2  8.00 m across  0.00 m down  3.00 m high

      """
  })
}

// A string from T1 to W1, as it was saved before there were coils, apart from its spacing.
const plan_before_coils = """
  \{"site":\{"width":1200, "depth":800, "head_height":210, "stock":[500, 1000, 1500, 2500],
  "bulbs":\{"spacing":50, "watts":11.0, "drop":10}, "extension_stock":[500, 1000, 2000, 3000],
  "extension_limit":1200.0}, "anchors":[\{"kind":\{"outlet":1800.0}, "point":\{"spot":\{"x":0,
  "y":0}, "height":40}}, \{"kind":"tree", "point":\{"spot":\{"x":600, "y":800}, "height":300}},
  \{"kind":"wall", "point":\{"spot":\{"x":1200, "y":800}, "height":300}}], "walkways":[],
  "chains":[\{"strings":[\{"length":1000, "hooks":[\{"spot":\{"x":600, "y":800}, "height":300},
  \{"spot":\{"x":1200, "y":800}, "height":300}], "pieces":[0, 606, 394]}]}],
  "extensions":[\{"outlet":\{"spot":\{"x":0, "y":0}, "height":40}, "bends":[],
  "end":\{"spot":\{"x":600, "y":800}, "height":300}}]}
  """

test "a plan from before there were coils opens with loose tails, and has the sheet that it had"
    with scenarios {
  expect storage.decode(plan_before_coils).string(fixtures.first).coils
    == Coils { plug: false, far: false }
  scenarios.run(main, autostart: false, () => {
    write_file("plan.json", plan_before_coils)
    press(start(), "2", "far tail at W1")
    expect run_command("plan.json --sheet").stdout == """
      Rental list
        1 x  10.00 m string,  20 bulbs,  220 W each
        In all: 1 string, 10.00 m, 20 bulbs
        1 x  20.00 m extension cord

      Flags
        None

      Outlets
        O1: 220 W of 1800 W, for S1.1

      Extensions
        E1: 20.00 m, from O1 to T1, needs 13.40 m, carries 220 W of 1200 W

      S1.1: 10.00 m, plugged into E1. Count bulbs from the plug; + is away from it.
                                  tail  0.00 m
        Hook T1  bulb 1 - 25 cm
                                  span  6.06 m  hangs to 2.53 m
        Hook W1  bulb 13 - 19 cm
                                  tail  3.94 m  hangs to 0.00 m

      Anchors
        O1   0.00 m across  0.00 m down  0.40 m high
        T1   6.00 m across  8.00 m down  3.00 m high
        W1  12.00 m across  8.00 m down  3.00 m high

      """
  })
}
