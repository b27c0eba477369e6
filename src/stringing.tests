// Adding hooks, by the keys.
import random
import ./app { App }
import ./driver { Driver, backspace, escape, left, page_down, shift_tab, small_plan, up }
import ./fixtures { first, tangled }
import ./units { meters }

test "a new hook uses the cord in the plug tail before it orders a longer string" {
  var driver = small_plan()
  _ = driver.press("2{left}{page_down.repeat(3)}1{up.repeat(6)}p\ra\t\r")
  expect driver.status() == "12.00 m across, 5.00 m down: pole P1, 3.00 m high"
  _ = driver.press(escape)
  expect driver.section("Rental list")[0] == "1 x 10.00 m string, 20 bulbs, 220 W each"
  expect driver.pieces() == [
    "tail 0.91 m hangs to 1.99 m",
    "span 6.06 m hangs to 2.53 m",
    "span 3.03 m hangs to 2.71 m",
    "tail 0.00 m",
  ]
}

test "a hook that swaps the string says so" {
  var driver = small_plan()
  _ = driver.press("p\t0\t4\ra\t\r")
  expect driver.status() == "S1.1 is now 25.00 m. Undo swaps it back."
}

test "a string is swapped once its spans need a centimeter more than it has" {
  (across, pieces) = each(("8.09", [0, 606, 394, 0]), ("8.08", [300, 606, 395, 199]))
  var driver = small_plan()
  _ = driver.press("2{left}{page_down.repeat(3)}1p\t{across}\ra\t\r")
  expect driver.app.plan.string(first).pieces == pieces
}

test "a swap for the longest string can still pull a span tighter, and both are said" {
  var driver = small_plan()
  _ = driver.press("2{page_down.repeat(3)}1,\t\t\t10 15\rp\t4\ra\t\r")
  expect driver.status() == "S1.1 is now 15.00 m. Undo swaps it back. S1.1 is pulled tighter."
  expect driver.app.plan.string(first).pieces == [0, 700, 800, 0]
}

test "a hook announces a swap just when it changes what's rented, and undo swaps it back" (
  seed: u32,
) {
  var driver = Driver.new(App.new(tangled(seed))), rng = random.new(u64(seed))
  for _ in 0..12 {
    _ = driver.press("{escape}]a{"\t".repeat(1 + rng.below(7))}")
    id = driver.app.selected else return
    before = driver.app.plan.string(id).length
    screen = driver.press("\r")
    after = driver.app.plan.string(id).length
    if after == before {
      expect not screen.contains(" is now ")
    } else {
      expect driver.status().starts_with("{id.name()} is now {meters(after)}. Undo swaps it back.")
      _ = driver.press("u")
      expect driver.app.plan.string(id).length == before
    }
  }
}

test "the hanging goes on through undo and redo, and Backspace keeps the longer string" {
  var driver = small_plan()
  _ = driver.press("p\t0\t4\ra\t\r")
  expect driver.press("u").contains("Backspace unhook") and driver.status().contains("wall W1")
  expect driver.app.plan.string(first).length == 1000
  expect driver.press("r").contains("Backspace unhook") and driver.status().contains("pole P1")
  expect driver.app.plan.string(first).length == 2500
  _ = driver.press("{backspace}{escape}")
  expect driver.app.plan.string(first).pieces == [0, 606, 1894]
}

// Hangs a string from T1 back to the outlet, and adds a hook by mistake.
const one_hook_too_many = "o\rt\t6\t8\rs{shift_tab}\r\t\r"

test "a string that undo brings back to its outlet is plugged in by Esc" {
  var driver = Driver.new()
  expect driver.press("{one_hook_too_many}u{escape}").contains("Nothing is flagged.")
  expect driver.status() == "Plugged in."
  expect driver.section("Outlets") == ["O1: 330 W of 1800 W, for S1.1"]
}

test "the hanging ends if undo changes the number of chains, or a new chain has no span yet" {
  (keys, chains) = each(("uu", 0), ("usu", 0), ("{escape}{shift_tab}su", 1))
  var driver = Driver.new()
  expect driver.press("{one_hook_too_many}{keys}").contains("a add hooks")
  expect driver.app.plan.chains.size == chains
}

// Expects the two to be at the same point in their hanging, and to finish it with the same plan.
fn expect_same_hanging(take driver: Driver, take other: Driver) {
  expect driver.app.mode == other.app.mode and driver.app.selected == other.app.selected
  expect driver.screen() == other.screen()
  expect driver.press(escape) == other.press(escape) and driver.app.plan == other.app.plan
}

test "undo and redo in the middle of hanging lead to just where `a` would be in that plan" (
  seed: u32,
) {
  var driver = Driver.new(App.new(tangled(seed))), rng = random.new(u64(seed))
  for _ in 0..8 {
    _ = driver.press("]a")
    :extending(chain) = driver.app.mode else return
    before = copy driver
    hop = "\t".repeat(1 + rng.below(7))
    slips = ["{hop}\r", "s{hop}\r", backspace, "{hop}>", "<", ",\t\t2.{rng.below(10)}\r"]
    _ = driver.press(slips[rng.below(slips.size)])
    if driver.app.plan != before.app.plan and driver.app.mode == :extending(chain) {
      var after = copy driver
      after.app.resume_string()
      after.app.notice.clear()

      // She may have begun to chain another string by then.
      _ = driver.press("{["", "s"][rng.below(2)]}u")
      expect_same_hanging(driver, before)
      _ = driver.press("{["", "s"][rng.below(2)]}r")
      expect_same_hanging(driver, after)
    }

    _ = driver.press(escape)
  }
}
