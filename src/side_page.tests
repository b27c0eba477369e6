import ./driver { Driver, down, right, zigzag }

// Has a walkway across the courtyard, from 3 m to 5 m down, and shows S1.2 from the side.
fn side_view() -> Driver {
  var driver = zigzag()
  _ = driver.press("\t{down.repeat(6)}g{down.repeat(4)}{right.repeat(24)}\r2")
  driver
}

test "the side view lists each piece, with its height and its bulb" {
  var driver = side_view()
  screen = driver.screen()
  expect screen.contains("S1.2, a 25.00 m string")
  expect screen.contains(
    "span W2-P1            8.63 m    0.08 m    2.37 m    2.37 m  bulb 35 + 2 cm"
  )
  expect screen.contains("T1                                W2                                P1")
  expect screen.contains("░░░░░░░░░            │            ░░░░░░░░░")
}

test "zooming shows one span, with its bulbs" {
  var driver = side_view()
  screen = driver.press("[z{right}")
  expect screen.contains("W1{" ".repeat(66)}T1")
  expect screen.count("•") == 16  // Bulbs 7 to 22 are between those hooks.
}

test "there's no side view until there's a string" {
  var driver = Driver.new()
  expect driver.press("2{right}z").contains("No string is up yet.")
}
