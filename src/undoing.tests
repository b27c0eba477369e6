// Undo and redo, by the keys. Those in the middle of hanging a chain are in stringing.tests.
import ./driver { Driver, down, left, right, zigzag }
import ./plan { Plan }

test "undo and redo go through every change" {
  var driver = zigzag()
  expect driver.press("r").contains("nothing to redo")
  _ = driver.press("a{"u".repeat(9)}")
  expect driver.app.plan == Plan.new() and driver.press("u").contains("nothing to undo")
  _ = driver.press("r".repeat(9))
  expect driver.app.plan == zigzag().app.plan
  expect driver.press("udr").contains("nothing to redo")
}

test "an undo with nothing to undo doesn't end a drawing, and turning the page does" {
  var driver = Driver.new()
  _ = driver.press("gu")
  expect driver.status() == "There's nothing to undo."
  _ = driver.press("{right}{down}\r")
  expect driver.app.plan.walkways.size == 1
  _ = driver.press("g{right}{down}21\r")
  expect driver.app.plan.walkways.size == 1
}

test "the side view stays on the string when undo takes its piece or its reserve away" {
  var driver = zigzag()
  _ = driver.press("2{right}{right}{each("", " {left}{left}")}u")
  expect driver.hook_counts() == [[3, 2]] and driver.app.piece == 1 and driver.app.reserve is none
}
