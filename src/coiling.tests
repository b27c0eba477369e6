// Coiling tails, by the keys.
import ./driver {
  Driver, backspace, escape, first_string, first_walkway, left, page_down, right, shift_tab,
  small_plan, three_anchors, up,
}
import ./app { App }
import ./fixtures { coiled, tangled }
import ./sheet

// Returns the string's first and last rows on the sheet.
fn tails(driver: Driver) -> (Text, Text) {
  rows = driver.section("S1.1: ")
  (rows[0], rows[rows.size - 1])
}

test "a coil that clears a walkway isn't flagged, and the sheet is otherwise as it was" {
  var driver = Driver.new()
  _ = driver.press("{first_string}{escape}")
  flag = "S1.1 far tail at W2 hangs to 0.00 m over a walkway."
  expect driver.press(first_walkway).contains(flag)
  before = sheet.lines(driver.app.plan).join("\n")

  screen = driver.press("2{right.repeat(3)}c")
  expect screen.contains("Nothing is flagged.") and screen.contains("c coil a tail")
  expect screen.contains("far coil at W2          4.53 m    4.53 m    2.60 m")
  expect screen.lines().any(line => line.trim().ends_with("which is the far coil at W2."))
  expect tails(driver).1 == "coil 4.53 m hangs to 2.60 m"
  expect sheet.lines(driver.app.plan).join("\n") == before
    .replace("! {flag}", "None")
    .replace("tail  4.53 m  hangs to 0.00 m", "coil  4.53 m  hangs to 2.60 m")
}

test "a coil isn't on the ground, and each c is one change to undo" {
  var driver = small_plan()
  flag = "! 1 flag: S1.1 far tail at W1 has 0.94 m on the ground near a walkway."
  expect driver.press("{left}g{left.repeat(4)}{up.repeat(4)}\r").contains(flag)
  expect driver.press("2{right}c").contains("Nothing is flagged.")
  expect driver.press("c").contains(flag)
  expect driver.press("u").contains("Nothing is flagged.")
  expect driver.press("u").contains(flag)
}

test "a coil gives and takes slack, and reaches no further than its length" {
  var driver = small_plan()
  _ = driver.press("2{right}c>")
  expect tails(driver).1 == "coil 8.94 m hangs to 2.60 m"
  _ = driver.press("<{left}{left}{page_down.repeat(3)}{"+".repeat(7)}")
  expect tails(driver) == ("tail 3.70 m hangs to 0.00 m", "coil 0.24 m hangs to 2.66 m")
  _ = driver.press("c")
  expect tails(driver).0 == "coil 3.70 m hangs to 2.60 m"
  expect driver.press(page_down.repeat(2)).contains("The far coil at W1 has no slack left.")
}

test "a coil stays at its hook when its chain is turned around" {
  var driver = Driver.new()
  _ = driver.press("{three_anchors}s{shift_tab}\r{escape}")
  expect driver.press("2{right}c").contains("far coil at T1")
  screen = driver.press("1{shift_tab}l\t\rc2")
  expect screen.contains("plug coil at T1") and screen.contains("far tail at W1")
  expect tails(driver) == ("coil 3.94 m hangs to 2.60 m", "tail 0.00 m")
}

test "a far coil follows the string's end as hooks are added, dropped and changed" {
  var driver = small_plan()
  _ = driver.press("2{right}c1{up.repeat(6)}p\ra\t\r{escape}")
  expect driver.press("2").contains("far coil at P1")
  expect tails(driver).1 == "coil 0.91 m hangs to 2.60 m"
  _ = driver.press("1a{backspace}{escape}")
  expect driver.press("2").contains("far coil at W1          3.94 m")
  _ = driver.press("1e4\r")
  expect tails(driver).1 == "coil 3.85 m hangs to 3.60 m"
}

test "a span can't be coiled, and an empty tail can" {
  var driver = small_plan()
  before = copy driver.app
  expect driver.press("2c").contains("Only a tail can be coiled.")
  expect driver.app.plan == before.plan and driver.app.past == before.past
  expect driver.press("{left}c").contains("plug coil at T1")
  expect tails(driver).0 == "coil 0.00 m"
  _ = driver.press(page_down)
  expect tails(driver) == ("coil 1.00 m hangs to 2.60 m", "tail 2.94 m hangs to 0.00 m")
}

test "a string that's chained to a coil has loose tails" {
  var driver = small_plan()
  _ = driver.press("2{right}c1s{shift_tab}\r{escape}")
  screen = driver.press("2")
  expect screen.contains("plug tail at W1") and screen.contains("far tail at T1")
  expect driver.press("[").contains("far coil at W1")
}

test "c coils nothing from the plan, the sheet or a form" {
  var driver = small_plan()
  _ = driver.press("2{right}{each("1", "3", ",")}c")
  expect driver.app.plan == small_plan().app.plan
}

// Returns what's drawn in a column of the side view, from the top down to the ground.
fn drawn_in(edit driver: Driver, column: Size) -> Text {
  rows = driver.panel().cells
  rows[..rows.size - 2].map(row => "{row[column]}").join("").trim_end()
}

test "a coil is drawn as an @ under its hook, even if it's empty, and a loose tail as a line" {
  var driver = small_plan()
  (plug_side, far_side) = (5, 75)
  _ = driver.press("2")
  expect drawn_in(edit driver, plug_side) == "" and drawn_in(edit driver, far_side) == "⢠⢸⢸⢸⢸⢸⢸⢸⢸"
  _ = driver.press("{right}c{left}{left}c")
  expect drawn_in(edit driver, plug_side) == "@" and drawn_in(edit driver, far_side) == "⢠@"
}

test "the side view has an @ for each coil that's in view, and no others" (
  seed: u32,
  is_zoomed: Bool,
) {
  plan = coiled(tangled(seed), seed)
  for id in plan.string_ids() {
    string = plan.string(id)
    var driver = Driver.new(App { plan, page: :side, selected: id, is_zoomed })
    shows_far_end = not is_zoomed or string.hooks.size == 2
    expect driver.screen().count("@")
      == [string.coils.plug, string.coils.far and shows_far_end].count(is_shown => is_shown)
  }
}
