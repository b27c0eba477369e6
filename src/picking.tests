// Picking a walkway with n.
import ./app { App }
import ./driver { Driver, down, escape, left, right, small_plan, up }
import ./fixtures { wired }
import ./geometry { Spot }
import ./walkway { Walkway }

const first_picked = "Walkway 1 of 2: 5.80 m to 6.20 m across, 3.80 m to 4.20 m down"
const second_picked = "Walkway 2 of 2: 5.50 m to 6.50 m across, 3.50 m to 4.50 m down"

// A small walkway around a pole, inside a later one. The cursor is on the pole.
fn nested() -> Driver {
  var driver = Driver.new()
  _ = driver.press("p\t6\t4\rg{right}{down}\re5.8\t6.2\t3.8\t4.2\r")
  _ = driver.press("g{left}{left}{up}{up}\r\t")
  driver
}

test "n is listed, and says so if there's no walkway" {
  var driver = Driver.new()
  expect driver.screen().contains("g walkway  n next")
  _ = driver.press("n")
  expect driver.status() == "There's no walkway."
}

test "n goes round the walkways, and x erases the one that's picked" {
  var driver = nested()
  before = copy driver.app.plan
  for status in [first_picked, second_picked, first_picked] {
    _ = driver.press("n")
    expect driver.status() == status
  }

  _ = driver.press("x")
  expect driver.app.plan.walkways == before.walkways[1..]
  expect driver.app.plan.anchors == before.anchors and driver.status().contains("pole P1")
  _ = driver.press("u")
  expect driver.app.plan == before
}

test "e changes the walkway that's picked, which keeps its place" {
  var driver = nested()
  _ = driver.press("ne5.7\rn")
  expect driver.status() == first_picked.replace("5.80", "5.70")
  expect driver.press("\te").contains("Change P1")
}

test "any other key drops the pick, and works as usual" {
  keys =
    each("\t", right, "u", "2", "21", "g", "s", "t", ",", "z", "N", "\r", escape, "\x05", "\x0c")
  var picking = nested(), plain = nested()
  expect picking.press("nn{keys}") == plain.press(keys)
  expect picking.press("x") == plain.press("x") and picking.app.plan == plain.app.plan
}

test "the pick stays if the terminal reports its focus or the mouse, which aren't keys" {
  var driver = nested()
  _ = driver.press("n{each("\x1b[I", "\x1b[O", "\x1b[<0;5;5M")}")
  expect driver.status() == first_picked
}

test "e and x use up the pick, so the next n starts from the first walkway" {
  var driver = nested()
  _ = driver.press("ne{escape}n")
  expect driver.status() == first_picked
  _ = driver.press("xx")
  expect driver.app.plan.walkways.size == 1 and driver.app.plan.anchors.is_empty()
}

test "a picked walkway comes before an extension" {
  var driver = small_plan()
  _ = driver.press("g{left}{left}{up}{up}\r\t\t")
  expect driver.status().contains("tree T1")
  _ = driver.press("nx")
  expect driver.app.plan == small_plan().app.plan
  expect driver.press("x").contains("! 1 flag: S1.1 isn't plugged in.")
  expect driver.app.plan.extensions.is_empty()
}

test "n picks nothing while something is being drawn, in a form or on another page" {
  var driver = nested()
  expect not driver.press("{each("g", "s", "{up}o\rl", "e", "2", "3")}n").contains("Walkway 1")
  expect driver.app.picked_walkway is none
}

test "any walkway can be changed or erased, and nothing else is, whatever is under the cursor" (
  seed: u32,
  hops: u8,
  is_twice_round: Bool,
) {
  plan = wired(seed)
  var start = Driver.new(App.new(plan))
  _ = start.press("\t".repeat(hops % 9))
  for index in 0..plan.walkways.size {
    picks = "n".repeat(index + 1 + if is_twice_round { plan.walkways.size } else { 0 })
    var erasing = copy start, erased = copy plan
    erased.remove_walkway(index)
    _ = erasing.press("{picks}x")
    expect erasing.app.plan == erased and erasing.app.cursor == start.app.cursor

    var editing = copy start, edited = copy plan
    typed = Walkway { top_left: Spot { x: 1, y: 3 }, bottom_right: Spot { x: 1200, y: 800 } }
    edited.replace_walkway(index, typed)
    _ = editing.press("{picks}e0.01\t12\t0.03\t8\r")
    expect editing.app.plan == edited and editing.app.cursor == start.app.cursor
  }
}
