// What holds on every page, whatever is typed.
import ./app { App }
import ./driver {
  Driver, backspace, down, escape, left, page_down, page_up, right, shift_down, shift_right,
  shift_tab, up, zigzag,
}
import ./fixtures { marked, strung }
import ./flags
import ./power
import ./rental
import ./site { Site }
import ./storage

test "the third page has the sheet, which scrolls" {
  var driver = zigzag()
  screen = driver.press("3")
  expect screen.contains("In all: 2 strings, 40.00 m, 80 bulbs")
    and not screen.contains("3.50 m high")
  expect driver.press(page_down).contains("3.50 m high")
  expect driver.press("1\t").contains("outlet O1")
}

// Short runs of keys, which reach further into the program than single ones would.
const moves: List<Text> = [
  "\t",
  shift_tab,
  shift_right,
  shift_down,
  left,
  right,
  up,
  down,
  "\r",
  escape,
  backspace,
  " ",
  "1",
  "2",
  "3",
  "[",
  "]",
  "<",
  ">",
  "+",
  "-",
  "z",
  page_down,
  page_up,
  "u",
  "r",
  "s",
  "a",
  "c",
  "d",
  "x",
  "g",
  "n",
  "nnx",
  "s\t\r",
  "\t\r",
  "s\t\t\r{escape}",
  "g{down}{down}{right}{right}\r",
  "t\r",
  "o\r",
  "e0\r",
  "e\t2\r",
  "e\t\t4\r",
  "e1\t7.25\t2\t6\r",
  ",9\r",
  "2{left}c",
  "2{right}{right}c1",
  "l",
  "{up}\tl\t\t\r",
  "{up}\tl{down}{down}\r",
  ",{"\t".repeat(7)}12\r",
  ",\t\t\t5 15 25\r",
]

test "no keys break the plan, and undo always leads back" (choices: List<u8>) {
  start = zigzag().app.plan
  var driver = Driver.new(App.new(start))
  for choice in choices.first_items(60) { _ = driver.press(moves[choice % moves.size]) }

  // Reading a plan tests all of its rules.
  current = driver.app.plan
  expect storage.decode(storage.encode(current)) == current

  // Every watt that's rented is on just one outlet, or else on a string that's flagged as dark.
  bulbs = current.site.bulbs
  dark = flags.for_plan(current).filter_map(flag => if flag is :dark(id) { some(id) } else { none })
  expect rental.items(current).sum(item => bulbs.power(item.length) * item.count)
    == power.supplies(current).sum(supply => supply.load)
      + dark.sum(id => bulbs.power(current.string(id).length))

  while not driver.app.past.is_empty() { driver.app.undo() }
  expect driver.app.plan == start
}

test "every page can be drawn at any size" (columns: u8, rows: u8) {
  var driver = Driver.new(App.new(strung()), (Int(columns), Int(rows)))
  for keys in ["g{down}{right}\r", "\tl{down}\r", "\t\t\r", "s", "2", "z", "3", "1,"] {
    _ = driver.press(keys)
  }
}

test "a string's long name doesn't run into its length" {
  var plan = marked()
  plan.set_site(Site { stock: [10_000] })
  for _ in 0..10 { plan.start_chain(0, 1) }
  for string in 0..9 { plan.chain_string(9, 2 + string % 2) }
  var driver = Driver.new(App.new(plan), (80, 40))
  expect driver.screen().contains("│S10.10 100.00 m  95.96 m│")
}
