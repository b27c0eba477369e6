// Marking, changing and erasing walkways, by the keys.
import ./app { App }
import ./driver {
  Driver, beside_walkway, down, escape, expect_one_flag, just_reaches, just_reaching, left, right,
  up,
}
import ./fixtures { Yard, first, tangled }
import ./geometry { Spot }
import ./plan { Plan }
import ./site { Site }
import ./walkway { Walkway }

test "a walkway is marked by two corners, and erased from anywhere on it" {
  var driver = Driver.new()
  expect driver.press("g{right}\r").contains("opposite corner.")
  expect driver.press("{right}{down}{down}\r").contains("│░░░░░")
  expect driver.app.plan.walkways.map(area => area.bottom_right) == [Spot { x: 100, y: 100 }]
  expect not driver.press("{up}{left}x").contains("░")
  expect not driver.press("g{down}{right}{escape}").contains("░")
}

test "Space hooks a string, and a second g finishes a walkway, just as Enter does" {
  var driver = Driver.new()
  _ = driver.press("o\rt\t4\r\ts\t {escape}")
  string = copy driver.app.plan.string(first)
  expect string.length == 500 and string.pieces[1] == 482
  expect driver.press("g{left}{left}{down}{down}g")
    .contains("! 1 flag: S1.1 span O1-T1 hangs to 1.97 m over a walkway.")
  _ = driver.press("n")
  expect driver.status() == "Walkway 1 of 1: 3.00 m to 4.00 m across, 0.00 m to 1.00 m down"
}

test "a courtyard that shrinks can't leave a walkway's first corner outside" {
  var driver = Driver.new()
  _ = driver.press("{right.repeat(20)}g,4\r")
  expect driver.press("{down}\r").contains("outside the courtyard")
}

test "a walkway can still be erased once the courtyard has grown" {
  var driver = Driver.new()
  _ = driver.press("{right.repeat(6)}g{right}{right}{down.repeat(16)}\r")

  // It's from 3 m to 4 m across, and the cursor now stops at 2.5 m and 5 m.
  expect driver.press(",100\t100\r{left}{up}").contains("2.50 m across, 7.50 m down")
  _ = driver.press("x")
  expect driver.app.plan.walkways.is_empty()
}

type Inset = Int where 0 <= it < 1200

test "the arrows and x can erase any walkway, and x spares one that's a step away" (
  yard: Yard,
  across: Inset,
  down_by: Inset,
  size: u8,
) {
  corner = Spot { x: across % yard.width, y: down_by % yard.depth }
  far = Spot { x: min(corner.x + size + 1, yard.width), y: min(corner.y + size + 1, yard.depth) }
  var plan = Plan.new(Site { width: yard.width, depth: yard.depth })
  plan.add_walkway(Walkway { top_left: corner, bottom_right: far })

  // Tries x at every place that the arrows reach, until they're well past the walkway.
  var app = App.new(plan), is_erased = false
  app.step(:right)
  step = app.cursor.x
  for row in 0..=far.y / step + 2 {
    app.cursor = Spot { x: 0, y: min(row * step, yard.depth) }
    for _ in 0..=far.x / step + 2 {
      app.remove_here()
      if app.plan.walkways.is_empty() {
        expect corner.x - step < app.cursor.x < far.x + step
        expect corner.y - step < app.cursor.y < far.y + step
        is_erased = true
        app.undo()
      }

      app.step(:right)
    }
  }

  expect is_erased
}

test "a walkway's edges are typed, and the change is undone like any other" {
  (edge, flag_line) = each(("5.3", "! 1 flag: {just_reaches}"), ("5.31", "Nothing is flagged."))
  var driver = just_reaching()
  before = copy driver.app.plan
  expect driver.press("1{right}e{edge}\t\t0.4\r").contains(flag_line)
  expect driver.app.plan.walkways.map(area => (area.top_left.y, area.bottom_right))
    == [(40, Spot { x: 700, y: 800 })]

  after = copy driver.app.plan
  expect_one_flag(driver.press("u"), just_reaches)
  expect driver.app.plan == before
  expect driver.press("r").contains(flag_line) and driver.app.plan == after
}

test "the cursor stays behind when a walkway moves" {
  var driver = just_reaching()
  screen = driver.press("1{right}e3.85\t4.45\r")
  expect_one_flag(screen, "S1.1 span O1-W1 hangs to 2.02 m over a walkway.")
  expect screen.contains("5.50 m across, 0.00 m down")
  expect driver.press("e").contains("There's no anchor or walkway here.")
}

test "a walkway's form stays open until its edges are in order, and in the courtyard" {
  (answers, refusal) = each(
    ("7", "Left must be less than Right."),
    ("\t5.49", "Left must be less than Right."),
    ("\t\t8", "Top must be less than Bottom."),
    ("\t\t5\t4", "Top must be less than Bottom."),
    ("\t12.01", "That's outside the courtyard."),
    ("\t\t\t8.01", "That's outside the courtyard."),
    ("-1", "Left must be from 0.00 to 1000.00 m, in whole cm."),
    ("\t\t1.005", "Top must be from 0.00 to 1000.00 m, in whole cm."),
  )

  var driver = just_reaching()
  before = copy driver.app
  _ = driver.press("1{right}e{answers}\r")
  expect driver.form_notice() == refusal
  expect driver.app.plan == before.plan and driver.app.past == before.past
}

test "a walkway's form that's left blank changes nothing, and an anchor on it comes first" {
  var driver = beside_walkway()
  before = copy driver.app
  expect driver.press("{right}e").contains("Change walkway")
  expect not driver.press("\r").contains("Change walkway")
  expect driver.app.plan == before.plan and driver.app.past == before.past
  expect driver.press("p\re").contains("Change P1")
}

test "e changes just the walkway that x would erase" (seed: u32, across: Inset, down_by: Inset) {
  plan = tangled(seed)
  start = App { ..App.new(plan), cursor: Spot { x: across, y: down_by % 801 }, reserve: 0 }
  if plan.anchor_at(start.cursor) is not none { return }
  var erasing = Driver.new(start), editing = Driver.new(start)
  if erasing.press("x").contains("There's no anchor or walkway here.") {
    expect editing.press("e").contains("There's no anchor or walkway here.")
    return
  }

  _ = editing.press("e0.01\t12\t0.03\t8\r")
  var edited = copy editing.app.plan
  typed = Walkway { top_left: Spot { x: 1, y: 3 }, bottom_right: Spot { x: 1200, y: 800 } }
  index = edited.walkways.find(typed) else panic("the walkway has its new edges")
  edited.remove_walkway(index)
  expect edited == erasing.app.plan
  expect edited.walkways == plan.walkways[..index] + plan.walkways[index + 1..]
  expect editing.app.cursor == start.cursor and editing.app.reserve == 0
}
