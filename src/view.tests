import ./driver { Driver, down, left, right, up }

test "the arrows move the cursor over the courtyard" {
  var driver = Driver.new()
  expect driver.screen().contains("Courtyard, 12.00 m by 8.00 m")
  expect driver.press("{left}{right}{right}{right}{down}{down}{up}")
    .contains("1.50 m across, 0.50 m down")
}
