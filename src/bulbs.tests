import ./fixtures { point_at }

test "a string has a bulb for each space" {
  expect Bulbs {}.count(1000) == 20 and Bulbs {}.power(1000) == 220
  expect Bulbs { spacing: 61 }.count(1463) == 24  // 48 feet, with a bulb every 2 feet
  expect Bulbs { spacing: 200 }.count(100) == 1
}

test "each hook names its nearest bulb, which changes as slack is shifted" {
  var string = LightString.new(500, point_at(0), point_at(400))
  expect Bulbs {}.at_hook(string, 0).text() == "bulb 1 - 25 cm"
  expect Bulbs {}.at_hook(string, 1).text() == "bulb 9 - 21 cm"
  string.shift_slack(2, 0, 25)
  expect Bulbs {}.at_hook(string, 0).text() == "bulb 1"
  expect Bulbs {}.at_hook(string, 1).text() == "bulb 9 + 4 cm"
}

test "a hook at the very end names the last bulb" {
  expect Bulbs {}.at_hook(LightString.new(500, point_at(0), point_at(500)), 1).text()
    == "bulb 10 + 25 cm"
}
