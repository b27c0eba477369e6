import ./fixtures { Yard, first, marked, strung, tangled }
import ./site { Site }
import ./flags
import ./plan { Plan }
import ./power
import ./rental
import ./storage
import ./driver {
  Driver, backspace, down, escape, first_walkway, left, mark_zigzag, narrow_string, page_down,
  page_up, right, shift_down, shift_right, shift_tab, up, zigzag,
}
import ./geometry { Spot }
import ./walkway { Walkway }

test "the arrows move the cursor over the courtyard" {
  var driver = Driver.new()
  expect driver.screen().contains("Courtyard, 12.00 m by 8.00 m")
  expect driver.press("{left}{right}{right}{right}{down}{down}{up}")
    .contains("1.50 m across, 0.50 m down")
}

test "an anchor is marked at the cursor, and can be changed and erased" {
  var driver = Driver.new()
  expect driver.press("{right}t3.5\r").contains("0.50 m across, 0.00 m down: tree T1, 3.50 m high")
  expect driver.press("e\t\t2.25\r").contains("0.50 m across, 2.25 m down: tree T1, 3.50 m high")
  expect not driver.press("x").contains("T1")
  expect driver.press("x").contains("There's no anchor or walkway here.")
}

test "an outlet has a limit" {
  var driver = Driver.new()
  _ = driver.press("o\t\t\t900\r")
  expect driver.app.plan.anchors[0].kind == :outlet(900)
}

test "a form stays open until its answers are good, or it's canceled" {
  var driver = Driver.new()
  expect driver.press("p{each("tall", "-1", "2.505", "1000.01")}\r").contains("Height must be")
  expect driver.press("\x15\t12.01\r").contains("outside the courtyard")
  expect not driver.press(escape).contains("New pole") and driver.app.plan.anchors.is_empty()
}

test "the cursor finds anchors that are off the grid" {
  var driver = Driver.new()
  _ = driver.press("t\t0.2\t0.1\rp\t9\t1\rw\t1\t7\r")
  expect driver.press("\t").contains("tree T1")
  expect driver.press(shift_right).contains("pole P1")
  expect driver.press(shift_tab).contains("tree T1")
  expect driver.press(left).contains("0.00 m across, 0.10 m down")
  expect driver.press(right).contains("tree T1")
  expect driver.press(shift_down).contains("wall W1")
}

// Returns the number of hooks on each string of each chain.
fn hook_counts(driver: Driver) -> List<List<Int>> {
  driver.app.plan.chains.map(chain => chain.strings.map(string => Int(string.hooks.size)))
}

test "strings are hung hook by hook, and chained" {
  var driver = zigzag()
  expect hook_counts(driver) == [[3, 3]] and driver.app.mode is :browsing
  expect driver.screen().contains("S1.1   15.00 m   3.84 m")
}

test "a string that's started at a chain's end joins it, and one that's started elsewhere doesn't" {
  var driver = zigzag()
  _ = driver.press("s{shift_tab}\r{escape}")
  _ = driver.press("{shift_tab}s{shift_tab}\r{escape}")
  expect hook_counts(driver) == [[3, 3, 2], [2]]
}

test "in the middle of a chain, s chains even at an outlet, and after Esc it plugs in there" {
  is_finished = each(false, true)
  var driver = Driver.new()
  _ = driver.press("o\ro\t4\rp\t8\r\ts\t\r")
  if is_finished { _ = driver.press(escape) }
  _ = driver.press("s\t\r{escape}")
  expect hook_counts(driver) == if is_finished { [[2], [2]] } else { [[2, 2]] }
  expect power.supplies(driver.app.plan).map(supply => Int(supply.strings.size))
    == if is_finished { [1, 1] } else { [2, 0] }
}

test "a hook that's out of reach, or on no anchor, is refused" {
  var driver = zigzag()
  expect driver.press("a{up}\r").contains("There's no anchor here.")
  expect driver.press("\t\r").contains("The string would be 4.43 m too short.")
  expect hook_counts(driver) == [[3, 3]]
}

test "a move that's refused names the string that's shortest, and counts those that are short" {
  (across, refusal) = each(
    ("11", "S2.1 would be 6.31 m too short. 2 strings wouldn't reach."),
    ("5", "S2.1 would be 0.64 m too short."),
  )

  var driver = Driver.new()
  _ = driver.press("o\t0\t8\ro\t0\t0\rp\t3\t1\r\ts\t\t\r{escape}")
  _ = driver.press("\t\ts\t\r{escape}")
  before = copy driver.app.plan
  _ = driver.press("e\t{across}\t0\r")
  expect driver.form_notice() == refusal and driver.app.plan == before
}

test "Backspace unhooks a chain all the way back" {
  var driver = zigzag()
  _ = driver.press("a{backspace.repeat(3)}")
  expect hook_counts(driver) == [[2]] and driver.screen().contains("wall W1")
  _ = driver.press(backspace)
  expect driver.app.selected is none and driver.app.mode is :browsing
  expect driver.press("a").contains("No string is up yet.")
}

test "the selected string can be swapped for another length, or taken down" {
  var driver = zigzag()
  expect driver.press(">").contains("no other length")
  expect driver.press("]>").contains("S1.1   25.00 m  13.84 m")
  expect driver.press("<<").contains("1.06 m too short")
  _ = driver.press("d")
  expect hook_counts(driver) == [[3]]
}

test "the outlet's load includes the chained string" {
  var driver = zigzag()
  expect driver.screen().contains("O1  880 of 1800 W")
}

test "a string that's zigzagged back to an outlet is plugged in" {
  var driver = Driver.new()
  _ = driver.press(mark_zigzag)
  expect driver.press("\t\ts{shift_tab}\r{escape}").contains("Neither end of that chain")
  expect driver.press("a{shift_tab}\r{escape}").contains("O1  330 of 1800 W")
  expect driver.press("c").contains("already plugged in")
}

test "a walkway is marked by two corners, and erased from anywhere on it" {
  var driver = Driver.new()
  expect driver.press("g{right}\r").contains("opposite corner.")
  expect driver.press("{right}{down}{down}\r").contains("│░░░░░")
  expect driver.app.plan.walkways.map(area => area.bottom_right) == [Spot { x: 100, y: 100 }]
  expect not driver.press("{up}{left}x").contains("░")
  expect not driver.press("g{down}{right}{escape}").contains("░")
}

test "Space hooks a string, and a second g finishes a walkway, just as Enter does" {
  var driver = Driver.new()
  _ = driver.press("o\rt\t4\r\ts\t {escape}")
  string = copy driver.app.plan.string(first)
  expect string.length == 500 and string.pieces[1] == 482
  expect driver.press("g{left}{left}{down}{down}g")
    .contains("! 1 flag: S1.1 span O1-T1 hangs to 1.97 m over a walkway.")
  _ = driver.press("n")
  expect driver.status() == "Walkway 1 of 1: 3.00 m to 4.00 m across, 0.00 m to 1.00 m down"
}

test "an undo with nothing to undo doesn't end a drawing, and turning the page does" {
  var driver = Driver.new()
  _ = driver.press("gu")
  expect driver.status() == "There's nothing to undo."
  _ = driver.press("{right}{down}\r")
  expect driver.app.plan.walkways.size == 1
  _ = driver.press("g{right}{down}21\r")
  expect driver.app.plan.walkways.size == 1
}

test "a walkway can still be erased once the courtyard has grown" {
  var driver = Driver.new()
  _ = driver.press("{right.repeat(6)}g{right}{right}{down.repeat(16)}\r")

  // It's from 3 m to 4 m across, and the cursor now stops at 2.5 m and 5 m.
  expect driver.press(",100\t100\r{left}{up}").contains("2.50 m across, 7.50 m down")
  _ = driver.press("x")
  expect driver.app.plan.walkways.is_empty()
}

type Inset = Int where 0 <= it < 1200

test "the arrows and x can erase any walkway, and x spares one that's a step away" (
  yard: Yard,
  across: Inset,
  down_by: Inset,
  size: u8,
) {
  corner = Spot { x: across % yard.width, y: down_by % yard.depth }
  far = Spot { x: min(corner.x + size + 1, yard.width), y: min(corner.y + size + 1, yard.depth) }
  var plan = Plan.new(Site { width: yard.width, depth: yard.depth })
  plan.add_walkway(Walkway { top_left: corner, bottom_right: far })

  // Tries x at every place that the arrows reach, until they're well past the walkway.
  var app = App.new(plan), is_erased = false
  app.step(:right)
  step = app.cursor.x
  for row in 0..=far.y / step + 2 {
    app.cursor = Spot { x: 0, y: min(row * step, yard.depth) }
    for _ in 0..=far.x / step + 2 {
      app.remove_here()
      if app.plan.walkways.is_empty() {
        expect corner.x - step < app.cursor.x < far.x + step
        expect corner.y - step < app.cursor.y < far.y + step
        is_erased = true
        app.undo()
      }

      app.step(:right)
    }
  }

  expect is_erased
}

test "what's too low over a walkway is flagged in words, and marked on the plan" {
  var driver = zigzag()
  expect driver.screen().contains("Nothing is flagged.")
  screen = driver.press("{left}{up}g{right}{right}{down}\r")
  expect screen.contains("! 1 flag: S1.2 far tail at P1 hangs to 0.00 m over a walkway.")
  expect screen.contains("!P1")
}

// Expects the screen to count one flag, and to show this one.
fn expect_one_flag(screen: Str, message: Str) { expect screen.contains("! 1 flag: {message}") }

// Hangs a 10 m string from O1 to W1, which is 3 m high and 50 cm to the left of a walkway.
fn beside_walkway() -> Driver {
  var driver = Driver.new()
  _ = driver.press("o\rw\t5\t0\r{right}g{right.repeat(3)}{down.repeat(16)}\r\ts\t\r{escape}")
  driver
}

test "a tail on the ground beside a walkway is flagged on every page, with no mark on the plan" {
  var driver = beside_walkway()
  expect_one_flag(driver.screen(), "S1.1 far tail at W1 has 1.31 m on the ground near a walkway.")

  message = "S1.1 far tail at W1 has 16.31 m on the ground near a walkway."
  expect_one_flag(driver.press(">>"), message)
  expect not driver.panel().cells.any(line => line.has('!'))
  expect_one_flag(driver.press("2"), message)
  expect driver.press("3").contains("  ! {message}")
}

const just_reaches = "S1.1 far tail at W1 has 0.50 m on the ground near a walkway."

// Pulls cord to the plug's end, until the far tail has just enough to reach the walkway.
fn just_reaching() -> Driver {
  var driver = beside_walkway()
  _ = driver.press("2{left}{"+".repeat(8)}{down}")
  driver
}

test "a tail is flagged until it's too short to reach the walkway" {
  var driver = just_reaching()
  expect driver.app.plan.string(first).pieces == [81, 569, 350]
  expect_one_flag(driver.screen(), just_reaches)
  expect driver.press(down).contains("Nothing is flagged.")
}

test "a leftover that's pulled back to the outlet can still reach a walkway" {
  var driver = Driver.new()
  _ = driver.press("{narrow_string}{escape}")
  expect_one_flag(
    driver.press(first_walkway),
    "S1.1 far tail at W2 hangs to 0.00 m over a walkway.",
  )
  expect_one_flag(
    driver.press("2{left}{page_down.repeat(6)}"),
    "S1.1 plug tail at O1 has 4.83 m on the ground near a walkway.",
  )
}

test "a walkway's edges are typed, and the change is undone like any other" {
  (edge, flag_line) = each(("5.3", "! 1 flag: {just_reaches}"), ("5.31", "Nothing is flagged."))
  var driver = just_reaching()
  before = copy driver.app.plan
  expect driver.press("1{right}e{edge}\t\t0.4\r").contains(flag_line)
  expect driver.app.plan.walkways.map(area => (area.top_left.y, area.bottom_right))
    == [(40, Spot { x: 700, y: 800 })]

  after = copy driver.app.plan
  expect_one_flag(driver.press("u"), just_reaches)
  expect driver.app.plan == before
  expect driver.press("r").contains(flag_line) and driver.app.plan == after
}

test "the cursor stays behind when a walkway moves" {
  var driver = just_reaching()
  screen = driver.press("1{right}e3.85\t4.45\r")
  expect_one_flag(screen, "S1.1 span O1-W1 hangs to 2.02 m over a walkway.")
  expect screen.contains("5.50 m across, 0.00 m down")
  expect driver.press("e").contains("There's no anchor or walkway here.")
}

test "a walkway's form stays open until its edges are in order, and in the courtyard" {
  (answers, refusal) = each(
    ("7", "Left must be less than Right."),
    ("\t5.49", "Left must be less than Right."),
    ("\t\t8", "Top must be less than Bottom."),
    ("\t\t5\t4", "Top must be less than Bottom."),
    ("\t12.01", "That's outside the courtyard."),
    ("\t\t\t8.01", "That's outside the courtyard."),
    ("-1", "Left must be from 0.00 to 1000.00 m, in whole cm."),
    ("\t\t1.005", "Top must be from 0.00 to 1000.00 m, in whole cm."),
  )

  var driver = just_reaching()
  before = copy driver.app
  _ = driver.press("1{right}e{answers}\r")
  expect driver.form_notice() == refusal
  expect driver.app.plan == before.plan and driver.app.past == before.past
}

test "a walkway's form that's left blank changes nothing, and an anchor on it comes first" {
  var driver = beside_walkway()
  before = copy driver.app
  expect driver.press("{right}e").contains("Change walkway")
  expect not driver.press("\r").contains("Change walkway")
  expect driver.app.plan == before.plan and driver.app.past == before.past
  expect driver.press("p\re").contains("Change P1")
}

test "e changes just the walkway that x would erase" (seed: u32, across: Inset, down_by: Inset) {
  plan = tangled(seed)
  start = App { ..App.new(plan), cursor: Spot { x: across, y: down_by % 801 }, reserve: 0 }
  if plan.anchor_at(start.cursor) is not none { return }
  var erasing = Driver.new(start), editing = Driver.new(start)
  if erasing.press("x").contains("There's no anchor or walkway here.") {
    expect editing.press("e").contains("There's no anchor or walkway here.")
    return
  }

  _ = editing.press("e0.01\t12\t0.03\t8\r")
  var edited = copy editing.app.plan
  typed = Walkway { top_left: Spot { x: 1, y: 3 }, bottom_right: Spot { x: 1200, y: 800 } }
  index = edited.walkways.find(typed) else panic("the walkway has its new edges")
  edited.remove_walkway(index)
  expect edited == erasing.app.plan
  expect edited.walkways == plan.walkways[..index] + plan.walkways[index + 1..]
  expect editing.app.cursor == start.cursor and editing.app.reserve == 0
}

test "the third page has the sheet, which scrolls" {
  var driver = zigzag()
  screen = driver.press("3")
  expect screen.contains("In all: 2 strings, 40.00 m, 80 bulbs")
    and not screen.contains("3.50 m high")
  expect driver.press(page_down).contains("3.50 m high")
  expect driver.press("1\t").contains("outlet O1")
}

test "the later strings of a dark chain are flagged for its first" {
  var driver = Driver.new()
  for across in [0, 4, 8, 12] { _ = driver.press("w\t{across}\t0\r") }
  expect driver.press("\t{"s\t\r".repeat(3)}{escape}").contains("! 3 flags: ")
  flagged = driver.press("3").lines().filter_map(line => line.strip_prefix("  ! "))
  expect flagged.map(line => line.cut_text("  ").0) == [
    "S1.1 isn't plugged in.",
    "S1.2 has no power, as S1.1 isn't plugged in.",
    "S1.3 has no power, as S1.1 isn't plugged in.",
  ]
}

test "the line of flags shows the selected string's first" {
  var driver = Driver.new()
  _ = driver.press("t\rt\t4\rt\t8\rt\t12\r")
  _ = driver.press("\ts\t\r{escape}")
  expect driver.press("\ts\t\r{escape}").contains("! 2 flags: S2.1 isn't plugged in.")
  expect driver.press("]").contains("! 2 flags: S1.1 isn't plugged in.")
}

test "the settings change the courtyard, the stock, the bulbs and the head height" {
  var driver = zigzag()
  screen = driver.press(",20\t10\t2.5\t25 7.32 15 15\t1\t0\t0.7\r")
  expect screen.contains("Courtyard, 20.00 m by 10.00 m") and screen.contains("O1  28 of 1800 W")
  site = driver.app.plan.site
  expect site.stock == [732, 1500, 2500] and site.head_height == 250 and site.bulbs.drop == 0
}

test "the settings end with the extensions' lengths and their limit" {
  var driver = Driver.new()
  screen = driver.press(",")
  expect screen.contains("Extension lengths (m) 5 10 20 30")
  expect screen.contains("Extension limit (W)   1200")
  _ = driver.press("{"\t".repeat(7)}40 0.5 7.5 40\t900.5\r")
  expect driver.app.plan.site == Site { extension_stock: [50, 750, 4000], extension_limit: 900.5 }
}

test "the extensions' settings have to be lengths and a power" {
  (answers, refusal) = each(
    ("5 0", "Extension lengths must be from 0.01 to 1000.00 m, in whole cm."),
    ("5,10", "Extension lengths must be from 0.01 to 1000.00 m, in whole cm."),
    ("\t0", "Extension limit must be from 0.1 to 100000 W, in whole tenths."),
  )

  var driver = Driver.new()
  _ = driver.press(",{"\t".repeat(7)}{answers}\r")
  expect driver.form_notice() == refusal and driver.app.plan == Plan.new()
}

test "settings can't strand what's already in the plan" {
  var driver = zigzag()
  expect driver.press(",8.99\r").contains("an anchor or a walkway outside")
  expect driver.press("{escape},\t\t\t10 25\r").contains("A 15.00 m string is up")
  expect driver.press("{escape},\t\t\t10,25\r").contains("String lengths must be from 1.00")
  expect driver.press("{escape},\t\t\t\t0\r").contains("Bulb spacing must be from 0.01 to 2.00 m")
  expect driver.app.plan == zigzag().app.plan
}

test "the cursor stays in a courtyard that shrinks" {
  var driver = Driver.new()
  expect driver.press("{right.repeat(20)},4\r").contains("4.00 m across")
}

test "undo and redo go through every change" {
  var driver = zigzag()
  expect driver.press("r").contains("nothing to redo")
  _ = driver.press("a{"u".repeat(9)}")
  expect driver.app.plan == Plan.new() and driver.press("u").contains("nothing to undo")
  _ = driver.press("r".repeat(9))
  expect driver.app.plan == zigzag().app.plan
  expect driver.press("udr").contains("nothing to redo")
}

test "the side view stays on the string when undo takes its piece or its reserve away" {
  var driver = zigzag()
  _ = driver.press("2{right}{right}{each("", " {left}{left}")}u")
  expect hook_counts(driver) == [[3, 2]] and driver.app.piece == 1 and driver.app.reserve is none
}

test "a key that needs a string says so if there's none" {
  var driver = Driver.new(App.new(marked()))
  expect driver.press(each("c", "d", "[", "]", "<", ">")).contains("No string is up yet.")
  expect driver.app.plan == marked() and driver.app.past.is_empty()
}

test "Backspace calls off a string that has no span yet" {
  var driver = zigzag()
  _ = driver.press("s{backspace}")
  expect driver.app.mode == :extending(0)
  _ = driver.press("{escape}\ts{backspace}")
  expect driver.app.mode is :browsing and driver.app.plan == zigzag().app.plan
}

test "an outlet's limit has to be a power" {
  var driver = Driver.new()
  expect driver.press("o\t\t\t{each("0", "-5", "0.05", "100000.1", "lots")}\r")
    .contains("Limit must be from 0.1")
  expect driver.app.plan.anchors.is_empty()
}

// Short runs of keys, which reach further into the program than single ones would.
const moves: List<Text> = [
  "\t",
  shift_tab,
  shift_right,
  shift_down,
  left,
  right,
  up,
  down,
  "\r",
  escape,
  backspace,
  " ",
  "1",
  "2",
  "3",
  "[",
  "]",
  "<",
  ">",
  "+",
  "-",
  "z",
  page_down,
  page_up,
  "u",
  "r",
  "s",
  "a",
  "c",
  "d",
  "x",
  "g",
  "n",
  "nnx",
  "s\t\r",
  "\t\r",
  "s\t\t\r{escape}",
  "g{down}{down}{right}{right}\r",
  "t\r",
  "o\r",
  "e0\r",
  "e\t2\r",
  "e\t\t4\r",
  "e1\t7.25\t2\t6\r",
  ",9\r",
  "2{left}c",
  "2{right}{right}c1",
  "l",
  "{up}\tl\t\t\r",
  "{up}\tl{down}{down}\r",
  ",{"\t".repeat(7)}12\r",
  ",\t\t\t5 15 25\r",
]

test "no keys break the plan, and undo always leads back" (choices: List<u8>) {
  start = zigzag().app.plan
  var driver = Driver.new(App.new(start))
  for choice in choices.first_items(60) { _ = driver.press(moves[choice % moves.size]) }

  // Reading a plan tests all of its rules.
  current = driver.app.plan
  expect storage.decode(storage.encode(current)) == current

  // Every watt that's rented is on just one outlet, or else on a string that's flagged as dark.
  bulbs = current.site.bulbs
  dark = flags.for_plan(current).filter_map(flag => if flag is :dark(id) { some(id) } else { none })
  expect rental.items(current).sum(item => bulbs.power(item.length) * item.count)
    == power.supplies(current).sum(supply => supply.load)
      + dark.sum(id => bulbs.power(current.string(id).length))

  while not driver.app.past.is_empty() { driver.app.undo() }
  expect driver.app.plan == start
}

test "every page can be drawn at any size" (columns: u8, rows: u8) {
  var driver = Driver.new(App.new(strung()), (Int(columns), Int(rows)))
  for keys in ["g{down}{right}\r", "\tl{down}\r", "\t\t\r", "s", "2", "z", "3", "1,"] {
    _ = driver.press(keys)
  }
}

test "the settings open from any page, even while a string is being hung" {
  var driver = zigzag()
  expect driver.press("{each("2", "3", "a", "g")},").contains("Head height")
}

test "a courtyard that shrinks can't leave a walkway's first corner outside" {
  var driver = Driver.new()
  _ = driver.press("{right.repeat(20)}g,4\r")
  expect driver.press("{down}\r").contains("outside the courtyard")
}

test "starting a string doesn't resize the one that was selected" {
  var driver = zigzag()
  _ = driver.press("]s>")
  expect driver.app.plan == zigzag().app.plan
}

test "a string's long name doesn't run into its length" {
  var plan = marked()
  plan.set_site(Site { stock: [10_000] })
  for _ in 0..10 { plan.start_chain(0, 1) }
  for string in 0..9 { plan.chain_string(9, 2 + string % 2) }
  var driver = Driver.new(App.new(plan), (80, 40))
  expect driver.screen().contains("│S10.10 100.00 m  95.96 m│")
}
