// Laying extensions, by the keys.
import ./driver {
  Driver, backspace, down, escape, left, right, shift_tab, small_extension, small_plan,
  three_anchors, up,
}
import ./sheet

// Lays E1 straight to T1, and leaves the cursor there.
fn laid() -> Driver {
  var driver = Driver.new()
  _ = driver.press(small_extension)
  driver
}

test "the screen lists the keys for extensions, along with the others" {
  var driver = Driver.new()
  screen = driver.press("{three_anchors}\t")
  expect screen.contains("o outlet  Tab next  g walkway  n next  e edit  x erase")
  expect screen.contains("l extension  s string") and screen.contains("c connect  d remove")
  expect driver.press("l").contains("Backspace drop the last bend  Esc cancel")
}

test "the status line names an extension and its outlet, at its end" {
  var driver = laid()
  expect driver.screen().contains("8.00 m down: tree T1, 3.00 m high, with E1 from O1")
  expect not driver.press("\t").contains("E1")
}

test "the length so far runs to the cursor, and up the anchor that's there" {
  var driver = Driver.new()
  expect driver.press("{three_anchors}\tl").contains("Needs 0.40 m so far")
  expect driver.press(down.repeat(16)).contains("Needs 8.40 m so far")
  expect driver.press("\r{right.repeat(11)}").contains("Needs 13.90 m so far")
  expect driver.press(right).contains("Needs 17.40 m so far")
  expect driver.press(backspace).contains("Needs 13.40 m so far")
  expect driver.press(backspace).contains("There's no bend to drop.")
  expect not driver.press("\r").contains("so far") and driver.app.plan == laid().app.plan
}

test "an extension that's canceled leaves nothing behind" {
  var driver = Driver.new()
  _ = driver.press("{three_anchors}\t")
  before = copy driver.app
  _ = driver.press("l{down}\r\t\t{each(escape, "21", "31", "ur")}")
  expect not driver.press("\r").contains("so far")
  expect driver.app.plan == before.plan and driver.app.past == before.past
}

test "an extension is one change to undo, with all of its bends" {
  var driver = Driver.new()
  _ = driver.press("{three_anchors}\t")
  before = copy driver.app.plan
  _ = driver.press("l{down}\r{down}\r\t\t\r")
  after = copy driver.app.plan
  expect after.extensions[0].bends == [Spot { x: 0, y: 50 }, Spot { x: 0, y: 100 }]
  _ = driver.press("u")
  expect driver.app.plan == before
  _ = driver.press("r")
  expect driver.app.plan == after
}

test "the laying goes on after a refusal, and erasing an extension renumbers the later ones" {
  var driver = small_plan()
  expect driver.press("l").contains("An extension starts at an outlet.")
  expect driver.press("{up}l").contains("An extension starts at an outlet.")
  expect driver.press("\tx").contains("An extension is plugged into that outlet.")
  expect driver.press("l\r").contains("An extension ends at a tree, wall or pole.")
  expect driver.press("\t\r").contains("T1 already has E1.")
  _ = driver.press("{shift_tab}{down.repeat(16)}\r\t{right.repeat(24)}\r")
  screen = driver.press("\t\t\t\r")
  expect screen.contains("E2 would be 3.83 m too short.") and screen.contains("Laying E2")
  expect driver.app.plan == small_plan().app.plan

  expect driver.press("{backspace}{backspace}\r").contains("wall W1, 3.00 m high, with E2 from O1")
  expect driver.section("Extensions")[1].contains("from O1 to W1, needs 17.83 m")
  expect driver.section("Rental list")[2..] == ["2 x 20.00 m extension cord"]
  expect driver.press("{shift_tab}x\t").contains("wall W1, 3.00 m high, with E1 from O1")
  expect driver.app.plan.anchors == small_plan().app.plan.anchors
  expect driver.app.plan.chains == small_plan().app.plan.chains
}

// Opens the settings, and goes to the extensions' lengths.
const to_lengths = ",\t\t\t\t\t\t\t"

test "a change that would leave an extension too short is refused" {
  var driver = small_plan()
  _ = driver.press("{to_lengths}5 10\r")
  expect driver.form_notice() == "E1 would be 3.40 m too short."
  _ = driver.press("{escape}{to_lengths}14\r")
  expect driver.section("Extensions")[0].starts_with("E1: 14.00 m, ")

  before = copy driver.app.plan
  _ = driver.press("{shift_tab}e4\r")
  expect driver.form_notice() == "E1 would be 0.40 m too short." and driver.app.plan == before
}

test "settings can't strand a bend, even of an extension that's still being laid" {
  var driver = Driver.new()
  _ = driver.press("o\rt\t6\r\tl{down.repeat(16)}\r\t\t{each("", "\r")},\t7.99\r")
  expect driver.form_notice() == "That would leave a bend of E1 outside."
  expect driver.app.plan.site.depth == 800
}

test "s starts a new chain at an extension's end, even where another chain ends" {
  var driver = laid()
  expect driver.press("s\t\rs{shift_tab}\r{escape}").contains("O1  440 of 1800 W")
  expect driver.press("s\t\r{escape}").contains("O1  660 of 1800 W")
  expect driver.app.plan.string_ids().map(id => id.name()) == ["S1.1", "S1.2", "S2.1"]
}

test "erasing an extension leaves its chains hanging, and dark until it's laid again" {
  var driver = small_plan()
  screen = driver.press("{shift_tab}x")
  expect screen.contains("O1  0 of 1800 W") and screen.contains("1 flag: S1.1 isn't plugged in.")
  expect driver.press("{shift_tab}l\t\r").contains("Nothing is flagged.")
  expect driver.app.plan == small_plan().app.plan
}

fn Driver.sheet_has(self, words: Str) -> Bool { sheet.lines(@app.plan).join("\n").contains(words) }

test "the sheet has an extension, and the string that's plugged into it" {
  driver = small_plan()
  expect driver.section("Flags") == ["None"]
  expect driver.section("Rental list") == [
    "1 x 10.00 m string, 20 bulbs, 220 W each",
    "In all: 1 string, 10.00 m, 20 bulbs",
    "1 x 20.00 m extension cord",
  ]
  expect driver.section("Outlets") == ["O1: 220 W of 1800 W, for S1.1"]
  expect driver.section("Extensions")
    == ["E1: 20.00 m, from O1 to T1, needs 13.40 m, carries 220 W of 1200 W"]
  expect driver.sheet_has("S1.1: 10.00 m, plugged into E1. ")
}

test "an extension is the shortest in stock that has what it needs, as its anchor changes" {
  (height, needs, length) = each(("9.6", "20.00", "20.00"), ("9.61", "20.01", "30.00"))
  var driver = small_plan()
  _ = driver.press("{shift_tab}e{height}\r")
  expect driver.sheet_has("E1: {length} m, from O1 to T1, needs {needs} m")
  expect driver.section("Rental list")[2..] == ["1 x {length} m extension cord"]
  _ = driver.press("e3\r")
  expect driver.section("Rental list")[2..] == ["1 x 20.00 m extension cord"]
}

test "a string that comes back to an extension is turned around, and plugged in" {
  var driver = laid()
  _ = driver.press("\ts{shift_tab}\r{escape}")
  expect driver.sheet_has("S1.1: 10.00 m, plugged into E1. ")
  rows = driver.section("S1.1: ")
  expect rows[0].starts_with("tail 3.94 m") and rows[1].starts_with("Hook T1")
}

test "a string that passes an extension's end stays dark" {
  var driver = laid()
  _ = driver.press("p\t0\t8\r{shift_tab}s{shift_tab}\r\t\t\r{escape}")
  expect driver.app.plan.chains[0].strings[0].hooks.size == 3
  expect driver.section("Flags") == ["! S1.1 isn't plugged in."]
  expect driver.sheet_has("carries 0 W of 1200 W")
}

// The small plan, with a walkway across E1's way, from 2 to 4 m across and 0 to 6 m down.
fn crossed() -> Driver {
  var driver = small_plan()
  _ = driver.press("\t{right.repeat(4)}g{right.repeat(4)}{down.repeat(12)}\r")
  driver
}

test "an extension has one flag for all of the walkways that it crosses" {
  var driver = crossed()
  expect driver.screen().contains("! 1 flag: E1 has 3.34 m on a walkway.")
  expect driver.panel().cells[8][12] == '!' and driver.screen().count("!") == 2
  _ = driver.press("{left}{left}g{right.repeat(4)}{up.repeat(12)}\r")
  expect driver.section("Flags") == ["! E1 has 4.17 m on a walkway."]
}

test "an extension that's laid around a walkway is flagged only if it touches it" {
  (downs, bend, needs, flag) =
    each((16, "8.00", "17.40", "None"), (10, "5.00", "15.11", "! E1 has 0.00 m on a walkway."))

  var driver = crossed()
  _ = driver.press("\t\tx")
  expect driver.section("Flags") == ["! S1.1 isn't plugged in."]
  before = copy driver.app.plan

  _ = driver.press("{shift_tab}l{down.repeat(downs)}\r\t\t\r")
  expect driver.section("Flags") == [flag]
  expect driver.section("Extensions") == [
    "E1: 20.00 m, from O1 to T1, needs {needs} m, carries 220 W of 1200 W",
    "bend at 0.00 m across, {bend} m down",
  ]
  _ = driver.press("u")
  expect driver.app.plan == before
}

test "an extension is flagged when it's over its limit, after its outlet is" {
  var driver = small_plan()
  _ = driver.press(">>{shift_tab}s\t\rs{shift_tab}\r{escape}")
  _ = driver.press(">>")
  flag = "! E1 has 1320 W on a limit of 1200 W."
  expect driver.section("Outlets") == ["O1: 1320 W of 1800 W, for S1.1, S2.1, S2.2"]
  expect driver.section("Flags") == [flag]
  expect driver.press("{to_lengths}\t1320\r").contains("Nothing is flagged.")
  _ = driver.press("u{shift_tab}e\t\t\t1000\r")
  expect driver.section("Flags") == ["! O1 has 1320 W on a limit of 1000 W.", flag]
}
