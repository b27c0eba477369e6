import ./app { App }
import ./driver {
  Driver, backspace, down, escape, left, mark_zigzag, page_down, page_up, right, shift_down,
  shift_right, shift_tab, up, zigzag,
}
import ./fixtures { marked, strung }
import ./flags
import ./plan { Plan }
import ./power
import ./rental
import ./site { Site }
import ./storage

// Returns the number of hooks on each string of each chain.
fn hook_counts(driver: Driver) -> List<List<Int>> {
  driver.app.plan.chains.map(chain => chain.strings.map(string => Int(string.hooks.size)))
}

test "strings are hung hook by hook, and chained" {
  var driver = zigzag()
  expect hook_counts(driver) == [[3, 3]] and driver.app.mode is :browsing
  expect driver.screen().contains("S1.1   15.00 m   3.84 m")
}

test "a string that's started at a chain's end joins it, and one that's started elsewhere doesn't" {
  var driver = zigzag()
  _ = driver.press("s{shift_tab}\r{escape}")
  _ = driver.press("{shift_tab}s{shift_tab}\r{escape}")
  expect hook_counts(driver) == [[3, 3, 2], [2]]
}

test "in the middle of a chain, s chains even at an outlet, and after Esc it plugs in there" {
  is_finished = each(false, true)
  var driver = Driver.new()
  _ = driver.press("o\ro\t4\rp\t8\r\ts\t\r")
  if is_finished { _ = driver.press(escape) }
  _ = driver.press("s\t\r{escape}")
  expect hook_counts(driver) == if is_finished { [[2], [2]] } else { [[2, 2]] }
  expect power.supplies(driver.app.plan).map(supply => Int(supply.strings.size))
    == if is_finished { [1, 1] } else { [2, 0] }
}

test "a hook that's out of reach, or on no anchor, is refused" {
  var driver = zigzag()
  expect driver.press("a{up}\r").contains("There's no anchor here.")
  expect driver.press("\t\r").contains("The string would be 4.43 m too short.")
  expect hook_counts(driver) == [[3, 3]]
}

test "a move that's refused names the string that's shortest, and counts those that are short" {
  (across, refusal) = each(
    ("11", "S2.1 would be 6.31 m too short. 2 strings wouldn't reach."),
    ("5", "S2.1 would be 0.64 m too short."),
  )

  var driver = Driver.new()
  _ = driver.press("o\t0\t8\ro\t0\t0\rp\t3\t1\r\ts\t\t\r{escape}")
  _ = driver.press("\t\ts\t\r{escape}")
  before = copy driver.app.plan
  _ = driver.press("e\t{across}\t0\r")
  expect driver.form_notice() == refusal and driver.app.plan == before
}

test "Backspace unhooks a chain all the way back" {
  var driver = zigzag()
  _ = driver.press("a{backspace.repeat(3)}")
  expect hook_counts(driver) == [[2]] and driver.screen().contains("wall W1")
  _ = driver.press(backspace)
  expect driver.app.selected is none and driver.app.mode is :browsing
  expect driver.press("a").contains("No string is up yet.")
}

test "the selected string can be swapped for another length, or taken down" {
  var driver = zigzag()
  expect driver.press(">").contains("no other length")
  expect driver.press("]>").contains("S1.1   25.00 m  13.84 m")
  expect driver.press("<<").contains("1.06 m too short")
  _ = driver.press("d")
  expect hook_counts(driver) == [[3]]
}

test "the outlet's load includes the chained string" {
  var driver = zigzag()
  expect driver.screen().contains("O1  880 of 1800 W")
}

test "a string that's zigzagged back to an outlet is plugged in" {
  var driver = Driver.new()
  _ = driver.press(mark_zigzag)
  expect driver.press("\t\ts{shift_tab}\r{escape}").contains("Neither end of that chain")
  expect driver.press("a{shift_tab}\r{escape}").contains("O1  330 of 1800 W")
  expect driver.press("c").contains("already plugged in")
}

test "an undo with nothing to undo doesn't end a drawing, and turning the page does" {
  var driver = Driver.new()
  _ = driver.press("gu")
  expect driver.status() == "There's nothing to undo."
  _ = driver.press("{right}{down}\r")
  expect driver.app.plan.walkways.size == 1
  _ = driver.press("g{right}{down}21\r")
  expect driver.app.plan.walkways.size == 1
}

test "the third page has the sheet, which scrolls" {
  var driver = zigzag()
  screen = driver.press("3")
  expect screen.contains("In all: 2 strings, 40.00 m, 80 bulbs")
    and not screen.contains("3.50 m high")
  expect driver.press(page_down).contains("3.50 m high")
  expect driver.press("1\t").contains("outlet O1")
}

test "the settings change the courtyard, the stock, the bulbs and the head height" {
  var driver = zigzag()
  screen = driver.press(",20\t10\t2.5\t25 7.32 15 15\t1\t0\t0.7\r")
  expect screen.contains("Courtyard, 20.00 m by 10.00 m") and screen.contains("O1  28 of 1800 W")
  site = driver.app.plan.site
  expect site.stock == [732, 1500, 2500] and site.head_height == 250 and site.bulbs.drop == 0
}

test "the settings end with the extensions' lengths and their limit" {
  var driver = Driver.new()
  screen = driver.press(",")
  expect screen.contains("Extension lengths (m) 5 10 20 30")
  expect screen.contains("Extension limit (W)   1200")
  _ = driver.press("{"\t".repeat(7)}40 0.5 7.5 40\t900.5\r")
  expect driver.app.plan.site == Site { extension_stock: [50, 750, 4000], extension_limit: 900.5 }
}

test "the extensions' settings have to be lengths and a power" {
  (answers, refusal) = each(
    ("5 0", "Extension lengths must be from 0.01 to 1000.00 m, in whole cm."),
    ("5,10", "Extension lengths must be from 0.01 to 1000.00 m, in whole cm."),
    ("\t0", "Extension limit must be from 0.1 to 100000 W, in whole tenths."),
  )

  var driver = Driver.new()
  _ = driver.press(",{"\t".repeat(7)}{answers}\r")
  expect driver.form_notice() == refusal and driver.app.plan == Plan.new()
}

test "settings can't strand what's already in the plan" {
  var driver = zigzag()
  expect driver.press(",8.99\r").contains("an anchor or a walkway outside")
  expect driver.press("{escape},\t\t\t10 25\r").contains("A 15.00 m string is up")
  expect driver.press("{escape},\t\t\t10,25\r").contains("String lengths must be from 1.00")
  expect driver.press("{escape},\t\t\t\t0\r").contains("Bulb spacing must be from 0.01 to 2.00 m")
  expect driver.app.plan == zigzag().app.plan
}

test "the cursor stays in a courtyard that shrinks" {
  var driver = Driver.new()
  expect driver.press("{right.repeat(20)},4\r").contains("4.00 m across")
}

test "undo and redo go through every change" {
  var driver = zigzag()
  expect driver.press("r").contains("nothing to redo")
  _ = driver.press("a{"u".repeat(9)}")
  expect driver.app.plan == Plan.new() and driver.press("u").contains("nothing to undo")
  _ = driver.press("r".repeat(9))
  expect driver.app.plan == zigzag().app.plan
  expect driver.press("udr").contains("nothing to redo")
}

test "the side view stays on the string when undo takes its piece or its reserve away" {
  var driver = zigzag()
  _ = driver.press("2{right}{right}{each("", " {left}{left}")}u")
  expect hook_counts(driver) == [[3, 2]] and driver.app.piece == 1 and driver.app.reserve is none
}

test "a key that needs a string says so if there's none" {
  var driver = Driver.new(App.new(marked()))
  expect driver.press(each("c", "d", "[", "]", "<", ">")).contains("No string is up yet.")
  expect driver.app.plan == marked() and driver.app.past.is_empty()
}

test "Backspace calls off a string that has no span yet" {
  var driver = zigzag()
  _ = driver.press("s{backspace}")
  expect driver.app.mode == :extending(0)
  _ = driver.press("{escape}\ts{backspace}")
  expect driver.app.mode is :browsing and driver.app.plan == zigzag().app.plan
}

// Short runs of keys, which reach further into the program than single ones would.
const moves: List<Text> = [
  "\t",
  shift_tab,
  shift_right,
  shift_down,
  left,
  right,
  up,
  down,
  "\r",
  escape,
  backspace,
  " ",
  "1",
  "2",
  "3",
  "[",
  "]",
  "<",
  ">",
  "+",
  "-",
  "z",
  page_down,
  page_up,
  "u",
  "r",
  "s",
  "a",
  "c",
  "d",
  "x",
  "g",
  "n",
  "nnx",
  "s\t\r",
  "\t\r",
  "s\t\t\r{escape}",
  "g{down}{down}{right}{right}\r",
  "t\r",
  "o\r",
  "e0\r",
  "e\t2\r",
  "e\t\t4\r",
  "e1\t7.25\t2\t6\r",
  ",9\r",
  "2{left}c",
  "2{right}{right}c1",
  "l",
  "{up}\tl\t\t\r",
  "{up}\tl{down}{down}\r",
  ",{"\t".repeat(7)}12\r",
  ",\t\t\t5 15 25\r",
]

test "no keys break the plan, and undo always leads back" (choices: List<u8>) {
  start = zigzag().app.plan
  var driver = Driver.new(App.new(start))
  for choice in choices.first_items(60) { _ = driver.press(moves[choice % moves.size]) }

  // Reading a plan tests all of its rules.
  current = driver.app.plan
  expect storage.decode(storage.encode(current)) == current

  // Every watt that's rented is on just one outlet, or else on a string that's flagged as dark.
  bulbs = current.site.bulbs
  dark = flags.for_plan(current).filter_map(flag => if flag is :dark(id) { some(id) } else { none })
  expect rental.items(current).sum(item => bulbs.power(item.length) * item.count)
    == power.supplies(current).sum(supply => supply.load)
      + dark.sum(id => bulbs.power(current.string(id).length))

  while not driver.app.past.is_empty() { driver.app.undo() }
  expect driver.app.plan == start
}

test "every page can be drawn at any size" (columns: u8, rows: u8) {
  var driver = Driver.new(App.new(strung()), (Int(columns), Int(rows)))
  for keys in ["g{down}{right}\r", "\tl{down}\r", "\t\t\r", "s", "2", "z", "3", "1,"] {
    _ = driver.press(keys)
  }
}

test "the settings open from any page, even while a string is being hung" {
  var driver = zigzag()
  expect driver.press("{each("2", "3", "a", "g")},").contains("Head height")
}

test "starting a string doesn't resize the one that was selected" {
  var driver = zigzag()
  _ = driver.press("]s>")
  expect driver.app.plan == zigzag().app.plan
}

test "a string's long name doesn't run into its length" {
  var plan = marked()
  plan.set_site(Site { stock: [10_000] })
  for _ in 0..10 { plan.start_chain(0, 1) }
  for string in 0..9 { plan.chain_string(9, 2 + string % 2) }
  var driver = Driver.new(App.new(plan), (80, 40))
  expect driver.screen().contains("│S10.10 100.00 m  95.96 m│")
}
