// The flags, as the screen shows them.
import ./driver {
  Driver, beside_walkway, down, escape, expect_one_flag, first_walkway, just_reaches, just_reaching,
  left, narrow_string, page_down, right, up, zigzag,
}
import ./fixtures { first }

test "what's too low over a walkway is flagged in words, and marked on the plan" {
  var driver = zigzag()
  expect driver.screen().contains("Nothing is flagged.")
  screen = driver.press("{left}{up}g{right}{right}{down}\r")
  expect screen.contains("! 1 flag: S1.2 far tail at P1 hangs to 0.00 m over a walkway.")
  expect screen.contains("!P1")
}

test "a tail on the ground beside a walkway is flagged on every page, with no mark on the plan" {
  var driver = beside_walkway()
  expect_one_flag(driver.screen(), "S1.1 far tail at W1 has 1.31 m on the ground near a walkway.")

  message = "S1.1 far tail at W1 has 16.31 m on the ground near a walkway."
  expect_one_flag(driver.press(">>"), message)
  expect not driver.panel().cells.any(line => line.has('!'))
  expect_one_flag(driver.press("2"), message)
  expect driver.press("3").contains("  ! {message}")
}

test "a tail is flagged until it's too short to reach the walkway" {
  var driver = just_reaching()
  expect driver.app.plan.string(first).pieces == [81, 569, 350]
  expect_one_flag(driver.screen(), just_reaches)
  expect driver.press(down).contains("Nothing is flagged.")
}

test "a leftover that's pulled back to the outlet can still reach a walkway" {
  var driver = Driver.new()
  _ = driver.press("{narrow_string}{escape}")
  expect_one_flag(
    driver.press(first_walkway),
    "S1.1 far tail at W2 hangs to 0.00 m over a walkway.",
  )
  expect_one_flag(
    driver.press("2{left}{page_down.repeat(6)}"),
    "S1.1 plug tail at O1 has 4.83 m on the ground near a walkway.",
  )
}

test "the later strings of a dark chain are flagged for its first" {
  var driver = Driver.new()
  for across in [0, 4, 8, 12] { _ = driver.press("w\t{across}\t0\r") }
  expect driver.press("\t{"s\t\r".repeat(3)}{escape}").contains("! 3 flags: ")
  flagged = driver.press("3").lines().filter_map(line => line.strip_prefix("  ! "))
  expect flagged.map(line => line.cut_text("  ").0) == [
    "S1.1 isn't plugged in.",
    "S1.2 has no power, as S1.1 isn't plugged in.",
    "S1.3 has no power, as S1.1 isn't plugged in.",
  ]
}

test "the line of flags shows the selected string's first" {
  var driver = Driver.new()
  _ = driver.press("t\rt\t4\rt\t8\rt\t12\r")
  _ = driver.press("\ts\t\r{escape}")
  expect driver.press("\ts\t\r{escape}").contains("! 2 flags: S2.1 isn't plugged in.")
  expect driver.press("]").contains("! 2 flags: S1.1 isn't plugged in.")
}
