// Moving the cursor, and marking anchors in their forms, by the keys.
import ./driver { Driver, down, escape, left, right, shift_down, shift_right, shift_tab, up }

test "the arrows move the cursor over the courtyard" {
  var driver = Driver.new()
  expect driver.screen().contains("Courtyard, 12.00 m by 8.00 m")
  expect driver.press("{left}{right}{right}{right}{down}{down}{up}")
    .contains("1.50 m across, 0.50 m down")
}

test "the cursor finds anchors that are off the grid" {
  var driver = Driver.new()
  _ = driver.press("t\t0.2\t0.1\rp\t9\t1\rw\t1\t7\r")
  expect driver.press("\t").contains("tree T1")
  expect driver.press(shift_right).contains("pole P1")
  expect driver.press(shift_tab).contains("tree T1")
  expect driver.press(left).contains("0.00 m across, 0.10 m down")
  expect driver.press(right).contains("tree T1")
  expect driver.press(shift_down).contains("wall W1")
}

test "an anchor is marked at the cursor, and can be changed and erased" {
  var driver = Driver.new()
  expect driver.press("{right}t3.5\r").contains("0.50 m across, 0.00 m down: tree T1, 3.50 m high")
  expect driver.press("e\t\t2.25\r").contains("0.50 m across, 2.25 m down: tree T1, 3.50 m high")
  expect not driver.press("x").contains("T1")
  expect driver.press("x").contains("There's no anchor or walkway here.")
}

test "a form stays open until its answers are good, or it's canceled" {
  var driver = Driver.new()
  expect driver.press("p{each("tall", "-1", "2.505", "1000.01")}\r").contains("Height must be")
  expect driver.press("\x15\t12.01\r").contains("outside the courtyard")
  expect not driver.press(escape).contains("New pole") and driver.app.plan.anchors.is_empty()
}

test "an outlet has a limit" {
  var driver = Driver.new()
  _ = driver.press("o\t\t\t900\r")
  expect driver.app.plan.anchors[0].kind == :outlet(900)
}

test "an outlet's limit has to be a power" {
  var driver = Driver.new()
  expect driver.press("o\t\t\t{each("0", "-5", "0.05", "100000.1", "lots")}\r")
    .contains("Limit must be from 0.1")
  expect driver.app.plan.anchors.is_empty()
}
