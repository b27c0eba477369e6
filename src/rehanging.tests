// Changes that leave a string too little cord, by the keys.
import ./driver { left, page_down, small_plan, up }

test "a span keeps its slack and its flag when its tree moves, if the plug tail has cord" {
  var driver = small_plan()
  _ = driver.press("2+++{left}{page_down.repeat(4)}1")
  expect driver.press("{left.repeat(4)}g{left.repeat(4)}{up}{up}\r")
    .contains("! 1 flag: S1.1 span T1-W1 hangs to 1.98 m over a walkway.")

  screen = driver.press("\t\te\t5.6\r")
  expect screen.contains("! 1 flag: S1.1 span T1-W1 hangs to 1.95 m over a walkway.")
  expect driver.pieces()
    == ["tail 3.24 m hangs to 0.00 m", "span 6.76 m hangs to 1.95 m", "tail 0.00 m"]
  expect not screen.contains("tighter")
}

test "a shorter length takes cord from a plug coil, and not from the span" {
  var driver = small_plan()
  expect not driver.press("2>{left}{page_down.repeat(9)}c<").contains("tighter")
  expect driver.pieces()
    == ["coil 3.94 m hangs to 2.60 m", "span 6.06 m hangs to 2.53 m", "tail 0.00 m"]
}
