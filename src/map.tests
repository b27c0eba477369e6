import ./driver {
  Driver, Name, Panel, down, escape, first_walkway, narrow_string, right, shift_tab, text_of, up,
}
import ./fixtures { Crowd, Crowds, Stops, Yard, coiled, crowded, hung, tangled, wired }
import ./walkway { Walkway }

test "an outlet just under a wall hook leaves both names whole" {
  (outlet, hook) = ("o\t{each("2.3", "2.05", "2.5")}\t0\r", "w\t2\t0\r")
  var driver = Driver.new()
  _ = driver.press(each(outlet + hook, hook + outlet))
  expect driver.panel().texts().sorted() == ["O1", "W1"]
  expect driver.panel().title == "Courtyard, 12.00 m by 8.00 m"
}

test "each hook in a crowded row is named once" {
  var driver = Driver.new()
  _ = driver.press(",30\t20\r")
  for hook in 0..14 { _ = driver.press("w\t{F64(hook) * 1.5}\t0\r") }
  _ = driver.press(down.repeat(4))
  expect driver.panel().texts().sorted() == List.filled_by(14, at => "W{at + 1}").sorted()
  expect driver.panel().title == "Courtyard, 30.00 m by 20.00 m"
}

test "names that have no room are counted, and the one under the cursor is always shown" {
  var driver = Driver.new()
  _ = driver.press(",1000\t1000\r")
  for pole in 1..=60 { _ = driver.press("p\t{500 + pole / 10}.{pole % 10}\t500\r") }

  poles = List.filled_by(60, at => "P{at + 1}")
  for pole in poles {
    expect driver.press("\t").contains("pole {pole},")
    panel = driver.panel()
    shown = panel.texts()
    expect shown.has(pole) and shown.all(text => poles.has(text))
    expect Set.of(shown).size == shown.size and shown.size + panel.hidden() == 60
  }
}

test "the names and the mark are at their anchors, in a plan that has room for them" {
  var driver = Driver.new()
  _ = driver.press("{narrow_string}{escape}")
  _ = driver.press(first_walkway)
  panel = driver.panel()
  expect panel.names() == [
    Name { text: "O1", column: 0, row: 0 },
    Name { text: "W1", column: 4, row: 0 },
    Name { text: "W2", column: 24, row: 0 },
    Name { text: "T1", column: 12, row: 16 },
  ]
  expect panel.cells[0][23] == '!' and driver.screen().count("!") == 2  // One counts the flags.
  expect panel.title == "Courtyard, 12.00 m by 8.00 m"
}

// Shows the plan with the cursor on one of its anchors, where it covers nothing.
fn panel_of(plan: Plan, chosen: Size, size: (Int, Int) = (80, 24)) -> Panel {
  var driver = Driver.new(App { plan, cursor: plan.anchors[chosen].point.spot }, size)
  driver.panel()
}

fn scale_of(plan: Plan, panel: Panel) -> Scale {
  Scale.new(plan.site, (panel.cells[0].size, panel.cells.size))
}

// Whether a name would be inside the panel, with a cell between it and each of the others.
fn fits(name: Name, others: [Name], panel: Panel) -> Bool {
  end = name.column + name.text.size
  name.column >= 0
    and end <= panel.cells[0].size
    and 0 <= name.row < panel.cells.size
    and others.all(other => {
      other.text == name.text
        or other.row != name.row
        or other.column > end
        or other.column + other.text.size < name.column
    })
}

// Reads the plan, and expects all that the planner relies on in its names.
fn expect_true_names(plan: Plan, chosen: Size, panel: Panel) {
  scale = scale_of(plan, panel)
  homes = List.filled_by(plan.anchors.size, index => {
    (column, row) = scale.cell(plan.anchors[index].point.spot)
    Name { text: plan.anchor_name(index), column, row }
  })

  shown = panel.names()
  for name in shown {
    expect homes.any(home => {
      home.text == name.text
        and (home.row - name.row).abs() <= 2
        and (home.column - name.column).abs() <= 6
    })
  }

  texts = Set.of(panel.texts())
  expect texts.size == shown.size and shown.size + panel.hidden() == plan.anchors.size
  expect texts.has(homes[chosen].text)

  // A name moves only if it has to, and is hidden only if names and marks fill the places close by.
  for home in homes {
    if fits(home, homes, panel) { expect shown.has(home) }
    if texts.has(home.text) { continue }
    for row in home.row - 2..=home.row + 2 {
      for column in home.column - 6..=home.column + 6 {
        if fits(Name { ..home, column, row }, shown, panel) {
          expect panel.cells[row][column..column + home.text.size].has('!')
        }
      }
    }
  }
}

test "every anchor has its whole name close by, or is counted as hidden" (
  yard: Yard,
  crowds: Crowds,
  choice: u16,
  is_large: Bool,
) {
  plan = crowded(yard, crowds)
  chosen = choice % plan.anchors.size
  expect_true_names(
    plan,
    chosen,
    panel_of(plan, chosen, if is_large { (131, 40) } else { (80, 24) }),
  )
}

test "a long name on the right edge isn't cut short" {
  plan = crowded(:wide, [
    Crowd { kind: :pole, across: 50, down: 0, count: 99, gap: 0 },
    Crowd { kind: :pole, across: 100, down: 100, count: 1, gap: 0 },
  ])
  chosen = each(0, 99)
  panel = panel_of(plan, chosen)
  expect panel.texts().has("P100")
  expect_true_names(plan, chosen, panel)
}

test "the count is whole, even after the longest title" {
  plan = crowded(:largest, [
    Crowd { kind: :pole, across: 0, down: 0, count: 1, gap: 0 },
    Crowd { kind: :tree, across: 100, down: 0, count: 120, gap: 0 },
  ])
  panel = panel_of(plan, 0)
  expect panel.hidden() >= 100
  expect_true_names(plan, 0, panel)
}

test "the names and their count follow the terminal's size" {
  plan = crowded(:usual, [Crowd { kind: :pole, across: 50, down: 0, count: 30, gap: 14 }])
  var driver = Driver.new(App { plan, cursor: plan.anchors[0].point.spot })
  for size in [(80, 24), (200, 60), (80, 24)] {
    driver.session.resize(size)
    panel = driver.panel()
    expect_true_names(plan, 0, panel)
    expect (panel.hidden() > 0) == (size.0 == 80)
  }
}

// Whether there's a "!" in this cell, or as close to it as a name's width allows.
fn has_mark_near(panel: Panel, cell: (Int, Int)) -> Bool {
  (column, row) = cell
  panel.cells[row][max(column - 4, 0)..].first_items(min(column, 4) + 5).has('!')
}

test "a crowded corner keeps its mark" {
  var driver = Driver.new()
  _ = driver.press("g{right.repeat(8)}{down}{down}\r")

  // The string goes from the outlet to the hook and the tree, whichever was marked first.
  _ = driver.press(
    each(
      "o\t2.3\t0\rw\t2\t0\rt\t6\t8\r\ts\t\r\t\r",
      "w\t2\t0\ro\t2.3\t0\rt\t6\t8\r\t\ts\t\t\r\t\t\r",
    )
  )
  screen = driver.press(escape)
  expect screen.contains("! 2 flags: S1.1 plug tail at O1 hangs to 0.30 m over a walkway.")
  panel = driver.panel()
  expect panel.texts().sorted() == ["O1", "T1", "W1"] and panel.hidden() == 0
  expect has_mark_near(panel, (9, 0))
}

test "a span that's too low at just one end of a long walkway is marked at that end" {
  var driver = Driver.new()
  _ = driver.press("o\t0.5\t4\rt8\t11.5\t4\r\ts\t\r{escape}")

  // The walkway starts 1 m from the outlet, and the cord is above head height after 3 m more.
  screen = driver.press("\t{right}{right}{down}g{up}{up}{right.repeat(19)}\r")
  expect screen.contains("! 1 flag: S1.1 span O1-T1")
  expect has_mark_near(driver.panel(), (6, 8))
}

// Returns the cells in which a piece is too low over a walkway, by feeling along its cord.
fn low_cells(
  plan: Plan,
  string: LightString,
  piece: Size,
  walkway: Walkway,
  scale: Scale,
) -> List<(Int, Int)> {
  height = headroom.over(string, piece, walkway, plan.site.bulbs.drop) else return []
  if height >= plan.site.head_height { return [] }
  (from, to) = string.ends(piece)
  if not string.is_span(piece) { return [scale.cell(from.spot)] }

  curve = string.curve(piece)
  (start, end) = walkway.crossing(from.spot, to.spot) else panic("the span is over this walkway")
  (a, b) = (scale.position(from.spot), scale.position(to.spot))
  var cells = List<(Int, Int)>()
  for step in 0..=200 {
    part = start + (end - start) * F64(step) / 200.0

    // The steps may miss the very lowest point, so this allows a centimeter.
    bulb = curve.height_at(part) - F64(plan.site.bulbs.drop)
    if bulb < F64(plan.site.head_height + 1) or curve.lowest() < 0 {
      cell = (a.0 + (b.0 - a.0) * part, a.1 + (b.1 - a.1) * part)
      cells.push_unique((cell.0.to_int_clamped(), cell.1.to_int_clamped()))
    }
  }

  cells
}

// Returns the cells in which a leg is on a walkway.
fn paved_cells(leg: Leg, walkway: Walkway, scale: Scale) -> List<(Int, Int)> {
  (start, end) = walkway.crossing(leg.from, leg.to) else return []
  List.filled_by(101, step => {
    scale.cell_between(leg.from, leg.to, start + (end - start) * F64(step) / 100.0)
  })
}

// Expects a mark close to every place that's too low or has an extension underfoot, and nowhere
// else.
fn expect_true_marks(plan: Plan, panel: Panel) {
  var all = List<(Int, Int)>()
  for string in plan.chains.flat_map(chain => copy chain.strings) {
    for piece in 0..string.pieces.size {
      for walkway in plan.walkways {
        cells = low_cells(plan, string, piece, walkway, scale_of(plan, panel))
        expect cells.is_empty() or cells.any(cell => has_mark_near(panel, cell))
        all.extend(cells)
      }
    }
  }

  for leg in plan.extensions.flat_map(extension => extension.legs()) {
    for walkway in plan.walkways {
      cells = paved_cells(leg, walkway, scale_of(plan, panel))
      expect cells.is_empty() or cells.any(cell => has_mark_near(panel, cell))
      all.extend(cells)
    }
  }

  for row, line in panel.cells {
    for column, char in line {
      if char == '!' {
        expect all.any(cell => cell.1 == row and (cell.0 - column).abs() <= 4)
      }
    }
  }
}

type Strips = Int where 1 <= it <= 12

// Paves the whole courtyard, in strips that run down it.
fn paved(take plan: Plan, strips: Strips) -> Plan {
  for strip in 0..strips {
    plan.add_walkway(Walkway {
      top_left: Spot { x: plan.site.width * strip / strips, y: 0 },
      bottom_right: Spot { x: plan.site.width * (strip + 1) / strips, y: plan.site.depth },
    })
  }

  plan
}

test "every place that's too low has a mark close by, and nowhere else has" (
  yard: Yard,
  crowds: Crowds,
  stops: Stops,
  strips: Strips,
  choice: u16,
) {
  plan = paved(hung(crowded(yard, crowds), stops), strips)
  chosen = choice % plan.anchors.size
  panel = panel_of(plan, chosen)
  expect_true_names(plan, chosen, panel)
  expect_true_marks(plan, panel)
}

test "the names and marks are true of a plan with many strings and walkways" (seed: u32) {
  plan = each(tangled(seed), wired(seed), coiled(tangled(seed), seed))
  panel = panel_of(plan, 0)
  expect_true_names(plan, 0, panel)
  expect_true_marks(plan, panel)
}

test "the cursor covers a mark or a letter only while it's there, and moves no name" {
  var driver = Driver.new()
  _ = driver.press("g{right.repeat(8)}{down}{down}\r")
  _ = driver.press("o\t2.3\t0\rw\t2\t0\rt\t6\t8\r\ts\t\r\t\r{escape}")
  top = driver.panel().cells[0]
  expect top[6..11] == "W1!O1".char_list()
  for _ in 0..3 {
    _ = driver.press("\t")
    expect driver.panel().cells[0] == top
  }

  for (x, covered) in [(150, "+1!O1"), (210, "W1+O1"), (250, "W1!O+"), (400, "W1!O1")] {
    driver.app.cursor.x = x
    driver.app.cursor.y = 0
    expect driver.panel().cells[0][6..11] == covered.char_list()
  }
}

// Returns the top left corner of the plan.
fn corner_of(panel: Panel, columns: Size, rows: Size) -> List<Text> {
  panel.cells[..rows].map(line => text_of(line[..columns]))
}

test "a route is drawn while it's being laid and after, and covers no name" {
  var driver = Driver.new()
  _ = driver.press("o\rp\t1\t2\rt\t3\t2\r\tl{down.repeat(4)}\r{shift_tab}{shift_tab}")
  if each(false, true) { _ = driver.press("\r") }
  expect corner_of(driver.panel(), 14, 5) == [
    "O1  ·   ·   · ",
    "=             ",
    "=   ·   ·   · ",
    "=             ",
    "*===P1======T1",
  ]
}

test "a string and a route that share their way both show" {
  var driver = Driver.new()
  _ = driver.press("o\rt\t3\r\tl\t\rs\t\r{escape}")
  expect corner_of(driver.panel(), 14, 1) == ["O1=⠤=⠤=⠤=⠤=⠤T1"]
}

test "each stretch of a route on a walkway has a mark, which is beside a name that's there" {
  var driver = Driver.new()
  _ = driver.press("{right.repeat(2)}g{right.repeat(2)}{down.repeat(4)}\r")
  _ = driver.press("o\t0\t0\rt\t0\t1\rp\t1.5\t1\r\tl{right.repeat(6)}\r{down}{down}\r\t\t\r")
  expect corner_of(driver.panel(), 14, 4) == [
    "O1====!=====* ",
    "    ░░░░░   = ",
    "T1===!P1====* ",
    "    ░░░░░     ",
  ]
}
