import ./driver { Driver, Name, down, escape, shift_down }

test "an outlet just under a wall hook leaves both names whole" {
  (outlet, hook) = ("o\t{each("2.3", "2.05", "2.5")}\t0\r", "w\t2\t0\r")
  var driver = Driver.new()
  _ = driver.press(each(outlet + hook, hook + outlet))
  expect driver.panel().texts().sorted() == ["O1", "W1"]
  expect driver.panel().title == "Courtyard, 12.00 m by 8.00 m"
}

test "each hook in a crowded row is named once" {
  var driver = Driver.new()
  _ = driver.press(",30\t20\r")
  for hook in 0..14 { _ = driver.press("w\t{F64(hook) * 1.5}\t0\r") }
  _ = driver.press(down.repeat(4))
  expect driver.panel().texts().sorted() == List.filled_by(14, at => "W{at + 1}").sorted()
  expect driver.panel().title == "Courtyard, 30.00 m by 20.00 m"
}

test "names that have no room are counted, and the one under the cursor is always shown" {
  var driver = Driver.new()
  _ = driver.press(",1000\t1000\r")
  for pole in 1..=60 { _ = driver.press("p\t{500 + pole / 10}.{pole % 10}\t500\r") }

  poles = List.filled_by(60, at => "P{at + 1}")
  for pole in poles {
    expect driver.press("\t").contains("pole {pole},")
    panel = driver.panel()
    shown = panel.texts()
    expect shown.has(pole) and shown.all(text => poles.has(text))
    expect Set.of(shown).size == shown.size and shown.size + panel.hidden() == 60
  }
}

test "the names and the mark in README.md's first plan are at their anchors" {
  var driver = Driver.new()
  _ = driver.press("o\rw\t1\rt\t3\t8\rw\t6\t0\r\ts\t\r\t\r\t\r{escape}")
  _ = driver.press("g{shift_down}\r")
  panel = driver.panel()
  expect panel.names() == [
    Name { text: "O1", column: 0, row: 0 },
    Name { text: "W1", column: 4, row: 0 },
    Name { text: "W2", column: 24, row: 0 },
    Name { text: "T1", column: 12, row: 16 },
  ]
  expect panel.cells[0][23] == '!' and driver.screen().count("!") == 2  // One counts the flags.
  expect panel.title == "Courtyard, 12.00 m by 8.00 m"
}
