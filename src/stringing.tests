// Hanging, connecting, swapping and taking down strings, by the keys.
import random
import ./app { App }
import ./driver {
  Driver, backspace, escape, left, mark_zigzag, page_down, shift_tab, small_plan, up, zigzag,
}
import ./fixtures { first, marked, tangled }
import ./power
import ./units { meters }

test "strings are hung hook by hook, and chained" {
  var driver = zigzag()
  expect driver.hook_counts() == [[3, 3]] and driver.app.mode is :browsing
  expect driver.screen().contains("S1.1   15.00 m   3.84 m")
}

test "a string that's started at a chain's end joins it, and one that's started elsewhere doesn't" {
  var driver = zigzag()
  _ = driver.press("s{shift_tab}\r{escape}")
  _ = driver.press("{shift_tab}s{shift_tab}\r{escape}")
  expect driver.hook_counts() == [[3, 3, 2], [2]]
}

test "in the middle of a chain, s chains even at an outlet, and after Esc it plugs in there" {
  is_finished = each(false, true)
  var driver = Driver.new()
  _ = driver.press("o\ro\t4\rp\t8\r\ts\t\r")
  if is_finished { _ = driver.press(escape) }
  _ = driver.press("s\t\r{escape}")
  expect driver.hook_counts() == if is_finished { [[2], [2]] } else { [[2, 2]] }
  expect power.supplies(driver.app.plan).map(supply => Int(supply.strings.size))
    == if is_finished { [1, 1] } else { [2, 0] }
}

test "a hook that's out of reach, or on no anchor, is refused" {
  var driver = zigzag()
  expect driver.press("a{up}\r").contains("There's no anchor here.")
  expect driver.press("\t\r").contains("The string would be 4.43 m too short.")
  expect driver.hook_counts() == [[3, 3]]
}

test "Backspace unhooks a chain all the way back" {
  var driver = zigzag()
  _ = driver.press("a{backspace.repeat(3)}")
  expect driver.hook_counts() == [[2]] and driver.screen().contains("wall W1")
  _ = driver.press(backspace)
  expect driver.app.selected is none and driver.app.mode is :browsing
  expect driver.press("a").contains("No string is up yet.")
}

test "Backspace calls off a string that has no span yet" {
  var driver = zigzag()
  _ = driver.press("s{backspace}")
  expect driver.app.mode == :extending(0)
  _ = driver.press("{escape}\ts{backspace}")
  expect driver.app.mode is :browsing and driver.app.plan == zigzag().app.plan
}

test "the outlet's load includes the chained string" {
  var driver = zigzag()
  expect driver.screen().contains("O1  880 of 1800 W")
}

test "a string that's zigzagged back to an outlet is plugged in" {
  var driver = Driver.new()
  _ = driver.press(mark_zigzag)
  expect driver.press("\t\ts{shift_tab}\r{escape}").contains("Neither end of that chain")
  expect driver.press("a{shift_tab}\r{escape}").contains("O1  330 of 1800 W")
  expect driver.press("c").contains("already plugged in")
}

test "the selected string can be swapped for another length, or taken down" {
  var driver = zigzag()
  expect driver.press(">").contains("no other length")
  expect driver.press("]>").contains("S1.1   25.00 m  13.84 m")
  expect driver.press("<<").contains("1.06 m too short")
  _ = driver.press("d")
  expect driver.hook_counts() == [[3]]
}

test "starting a string doesn't resize the one that was selected" {
  var driver = zigzag()
  _ = driver.press("]s>")
  expect driver.app.plan == zigzag().app.plan
}

test "a key that needs a string says so if there's none" {
  var driver = Driver.new(App.new(marked()))
  expect driver.press(each("c", "d", "[", "]", "<", ">")).contains("No string is up yet.")
  expect driver.app.plan == marked() and driver.app.past.is_empty()
}

test "a new hook uses the cord in the plug tail before it orders a longer string" {
  var driver = small_plan()
  _ = driver.press("2{left}{page_down.repeat(3)}1{up.repeat(6)}p\ra\t\r")
  expect driver.status() == "12.00 m across, 5.00 m down: pole P1, 3.00 m high"
  _ = driver.press(escape)
  expect driver.section("Rental list")[0] == "1 x 10.00 m string, 20 bulbs, 220 W each"
  expect driver.pieces() == [
    "tail 0.91 m hangs to 1.99 m",
    "span 6.06 m hangs to 2.53 m",
    "span 3.03 m hangs to 2.71 m",
    "tail 0.00 m",
  ]
}

test "a hook that swaps the string says so" {
  var driver = small_plan()
  _ = driver.press("p\t0\t4\ra\t\r")
  expect driver.status() == "S1.1 is now 25.00 m. Undo swaps it back."
}

test "a string is swapped once its spans need a centimeter more than it has" {
  (across, pieces) = each(("8.09", [0, 606, 394, 0]), ("8.08", [300, 606, 395, 199]))
  var driver = small_plan()
  _ = driver.press("2{left}{page_down.repeat(3)}1p\t{across}\ra\t\r")
  expect driver.app.plan.string(first).pieces == pieces
}

test "a swap for the longest string can still pull a span tighter, and both are said" {
  var driver = small_plan()
  _ = driver.press("2{page_down.repeat(3)}1,\t\t\t10 15\rp\t4\ra\t\r")
  expect driver.status() == "S1.1 is now 15.00 m. Undo swaps it back. S1.1 is pulled tighter."
  expect driver.app.plan.string(first).pieces == [0, 700, 800, 0]
}

test "a hook announces a swap just when it changes what's rented, and undo swaps it back" (
  seed: u32,
) {
  var driver = Driver.new(App.new(tangled(seed))), rng = random.new(u64(seed))
  for _ in 0..12 {
    _ = driver.press("{escape}]a{"\t".repeat(1 + rng.below(7))}")
    id = driver.app.selected else return
    before = driver.app.plan.string(id).length
    screen = driver.press("\r")
    after = driver.app.plan.string(id).length
    if after == before {
      expect not screen.contains(" is now ")
    } else {
      expect driver.status().starts_with("{id.name()} is now {meters(after)}. Undo swaps it back.")
      _ = driver.press("u")
      expect driver.app.plan.string(id).length == before
    }
  }
}

test "the hanging goes on through undo and redo, and Backspace keeps the longer string" {
  var driver = small_plan()
  _ = driver.press("p\t0\t4\ra\t\r")
  expect driver.press("u").contains("Backspace unhook") and driver.status().contains("wall W1")
  expect driver.app.plan.string(first).length == 1000
  expect driver.press("r").contains("Backspace unhook") and driver.status().contains("pole P1")
  expect driver.app.plan.string(first).length == 2500
  _ = driver.press("{backspace}{escape}")
  expect driver.app.plan.string(first).pieces == [0, 606, 1894]
}

// Hangs a string from T1 back to the outlet, and adds a hook by mistake.
const one_hook_too_many = "o\rt\t6\t8\rs{shift_tab}\r\t\r"

test "a string that undo brings back to its outlet is plugged in by Esc" {
  var driver = Driver.new()
  expect driver.press("{one_hook_too_many}u{escape}").contains("Nothing is flagged.")
  expect driver.status() == "Plugged in."
  expect driver.section("Outlets") == ["O1: 330 W of 1800 W, for S1.1"]
}

test "the hanging ends if undo changes the number of chains, or a new chain has no span yet" {
  (keys, chains) = each(("uu", 0), ("usu", 0), ("{escape}{shift_tab}su", 1))
  var driver = Driver.new()
  expect driver.press("{one_hook_too_many}{keys}").contains("a add hooks")
  expect driver.app.plan.chains.size == chains
}

// Expects the two to be at the same point in their hanging, and to finish it with the same plan.
fn expect_same_hanging(take driver: Driver, take other: Driver) {
  expect driver.app.mode == other.app.mode and driver.app.selected == other.app.selected
  expect driver.screen() == other.screen()
  expect driver.press(escape) == other.press(escape) and driver.app.plan == other.app.plan
}

test "undo and redo in the middle of hanging lead to just where `a` would be in that plan" (
  seed: u32,
) {
  var driver = Driver.new(App.new(tangled(seed))), rng = random.new(u64(seed))
  for _ in 0..8 {
    _ = driver.press("]a")
    :extending(chain) = driver.app.mode else return
    before = copy driver
    hop = "\t".repeat(1 + rng.below(7))
    slips = ["{hop}\r", "s{hop}\r", backspace, "{hop}>", "<", ",\t\t2.{rng.below(10)}\r"]
    _ = driver.press(slips[rng.below(slips.size)])
    if driver.app.plan != before.app.plan and driver.app.mode == :extending(chain) {
      var after = copy driver
      after.app.resume_string()
      after.app.notice.clear()

      // She may have begun to chain another string by then.
      _ = driver.press("{["", "s"][rng.below(2)]}u")
      expect_same_hanging(driver, before)
      _ = driver.press("{["", "s"][rng.below(2)]}r")
      expect_same_hanging(driver, after)
    }

    _ = driver.press(escape)
  }
}
