import random
import ./driver {
  Driver, Name, Panel, down, escape, left, page_down, right, small_plan, text_of, up, zigzag,
}
import ./fixtures { Crowd, Crowds, Stop, Stops, Yard, coiled, crowded, first, hung, tangled }
import ./flags
import ./plan { Plan }

// Has a walkway across the courtyard, from 3 m to 5 m down, and shows S1.2 from the side.
fn side_view() -> Driver {
  var driver = zigzag()
  _ = driver.press("\t{down.repeat(6)}g{down.repeat(4)}{right.repeat(24)}\r2")
  driver
}

test "the side view lists each piece, with its height and its bulb" {
  var driver = side_view()
  screen = driver.screen()
  expect screen.contains("S1.2, a 25.00 m string")
  expect screen.contains(
    "span W2-P1              8.63 m    0.08 m    2.37 m    2.37 m  bulb 35 + 2 cm"
  )
  expect screen.contains("T1                                W2                                P1")
  expect screen.contains("░░░░░░░░░            │            ░░░░░░░░░")
}

test "zooming shows one span, with its bulbs" {
  var driver = side_view()
  screen = driver.press("[z{right}")
  expect screen.contains("W1{" ".repeat(66)}T1")
  expect screen.count("•") == 16  // Bulbs 7 to 22 are between those hooks.
}

test "there's no side view until there's a string" {
  var driver = Driver.new()
  expect driver.press("2{right}z").contains("No string is up yet.")
}

fn pieces(driver: Driver) -> List<Int> {
  driver.app.plan.string(driver.app.selected else panic("a string is up")).pieces.map(cm => Int(cm))
}

test "slack comes from the far tail, until the span is flagged" {
  var driver = side_view()
  only_the_tail = "! 1 flag: S1.2 far tail at P1 has 4.72 m on the ground near a walkway."
  expect driver.press("{right}{down}{down}{up}").contains(only_the_tail)
  expect driver.press("++").contains("! 2 flags: S1.2 span W2-P1 hangs to 1.9")
  expect pieces(driver) == [0, 864, 884, 752]
  expect driver.press("--").contains(only_the_tail)
}

test "slack is shifted from one span to another, until the first is taut" {
  var driver = side_view()
  expect driver.press(" ").contains("which is the span T1-W2")
  expect driver.press(down).contains("This is the reserve.")
  _ = driver.press("{right}+")
  expect pieces(driver) == [0, 856, 871, 773]
  expect driver.press(down).contains("The span T1-W2 has no slack left.")
}

test "the leftover can be moved to the plug's end" {
  var driver = side_view()
  _ = driver.press("{left}{left}{page_down.repeat(8)}")
  expect pieces(driver) == [773, 864, 863, 0]
}

test "the table gives a low piece the height that it's flagged for" (seed: u32) {
  plan = each(tangled(seed), coiled(tangled(seed), seed))
  for flag in flags.for_plan(plan) {
    :low(id, piece, height) = flag else continue
    var driver = Driver.new(App { plan, page: :side, selected: id, piece })
    string = plan.string(id)
    numbers = [
      string.pieces[piece],
      string.slack(piece),
      headroom.lowest(string, piece, plan.site.bulbs.drop),
      height,
    ]
    row = plan.piece_name(id, piece).pad_end(20)
      + numbers.map(cm => meters(cm).pad_start(10)).join("")
    expect driver.screen().contains(row)
  }
}

fn under_ground(panel: Panel) -> List<Name> {
  panel.names().filter(name => name.row == panel.cells.size - 1)
}

test "what's too low is red, in the table and in the drawing" {
  var driver = small_plan()
  _ = driver.press("g{left}{left}{up}{up}\r2")
  expect driver.shows_in_red("* far tail at W1")
  expect driver.press("{right}c{left}").contains("Nothing is flagged.")
  expect not driver.shows_in_red("* far coil at W1") and not driver.shows_in_red("@")

  expect driver.press(",\t\t2.61\r")
    .contains("! 1 flag: S1.1 far coil at W1 hangs to 2.60 m over a walkway.")
  expect driver.shows_in_red("* far coil at W1") and driver.shows_in_red("@")
  expect not driver.shows_in_red("span T1-W1")

  _ = driver.press(",\t\t2.6\r")
  expect not driver.shows_in_red("* far coil at W1") and not driver.shows_in_red("@")
}

// Returns the heights that are down the left of the drawing.
fn heights(panel: Panel) -> List<Text> {
  margin = panel.cells.map(line => text_of(line[..4]))
  margin.map(text => copy text.trim()).filter(text => not text.is_empty())
}

test "the scale fits the spans that are shown, and each name is under its post" {
  (keys, scale, hooks) =
    each(("", "12 m, 9 m, 6 m, 3 m", "T1 W1 P1"), ("z{right}", "3 m, 2 m, 1 m", "W1 P1"))

  var driver = Driver.new()
  _ = driver.press("o\rt12\t6\rw\t12\rp\t12\t3\r\t\ts\t\r\t\r{escape}")
  _ = driver.press("2{keys}")
  panel = driver.panel()
  names = under_ground(panel)
  expect heights(panel).join(", ") == scale and names.map(name => name.text).join(" ") == hooks
  expect names.all(name => panel.cells[name.row - 2][name.column] == '│')
}

test "hooks that are close together keep their names, in order" {
  var driver = Driver.new()
  _ = driver.press("o\t2.2\t0\rw\t2\t0\rt\t6\t8\rw\t10\t0\r")
  _ = driver.press("\ts\t\r\t\r\t\r{escape}")
  _ = driver.press("2")
  expect under_ground(driver.panel()).map(name => name.text) == ["O1", "W1", "T1", "W2"]
  expect driver.panel().title == "S1.1, a 25.00 m string, over ░ head height of 2.10 m"
}

// Whether the shown names are some of these, in the same order.
fn is_in_order(shown: [Text], all: [Text]) -> Bool {
  var found = 0
  for text in all {
    if shown.get(found) == text { found += 1 }
  }

  found == shown.size
}

// Reads the side view of the first string, and expects all that the planner relies on in its names.
fn expect_true_names(plan: Plan, piece: Size, is_zoomed: Bool) {
  var driver = Driver.new(App { ..App.new(plan), page: :side, piece, is_zoomed })
  panel = driver.panel()
  shown = under_ground(panel).map(name => name.text)

  string = plan.string(first)
  span = piece.clamp(1, string.hooks.size - 1)
  hooks = if is_zoomed { string.hooks[span - 1..span + 1] } else { string.hooks[..] }
  all = hooks.map(hook => plan.hook_name(hook))
  expect is_in_order(shown, all) and shown.size + panel.hidden() == all.size

  (from, to) = string.ends(piece)
  expect shown.has(plan.hook_name(from)) and shown.has(plan.hook_name(to))

  // A name is hidden only if the row is too full for it.
  used = shown.sum(text => text.size + 1)
  for text in all {
    if shown.count(other => other == text) < all.count(other => other == text) {
      expect used + text.size > panel.cells[0].size
    }
  }
}

test "every hook has its whole name, in order, or is counted as hidden" (
  yard: Yard,
  crowds: Crowds,
  stops: Stops,
  choice: u8,
  is_zoomed: Bool,
) {
  plan = hung(crowded(yard, crowds), stops)
  if plan.chains.is_empty() { return }
  expect_true_names(plan, choice % plan.string(first).pieces.size, is_zoomed)
}

test "the chosen piece's hooks are named on a string with too many to show" {
  row = crowded(:wide, [Crowd { kind: :pole, across: 100, down: 0, count: 120, gap: 9 }])
  plan = hung(row, List.filled_by(60, at => Stop { choice: u16(2 * at), height: 30 }))
  for piece in 0..=60 { expect_true_names(plan, piece, false) }
}

test "a string that takes another's number doesn't take its reserve" {
  var driver = zigzag()
  expect driver.press("[2 ").contains("which is the span O1-W1")
  expect driver.press("1d2").contains("which is the far tail at P1")
}

// Returns the names of the selected string's hooks, from its plug to its far end.
fn route(app: App) -> List<Text> {
  app.plan.string(app.selected else return []).hooks.map(hook => app.plan.hook_name(hook))
}

// Keys that change the plan, and don't choose a string.
const changes: List<Text> = ["d", "d", "u", "u", "r", ">", "2+1", "\te4\r{escape}"]

test "the reserve stays just as long as its string has the same route" (seed: u32) {
  var driver = Driver.new(App.new(tangled(seed))), rng = random.new(u64(seed))
  for _ in 0..20 {
    id = rng.choice(driver.app.plan.string_ids()) else return
    reserve = rng.below(driver.app.plan.string(id).pieces.size)
    driver.app = App { ..driver.app, selected: id, piece: 1, reserve }

    before = route(driver.app)
    _ = driver.press(changes[rng.below(changes.size)])
    is_same = driver.app.selected == id and route(driver.app) == before
    expect driver.app.reserve == if is_same { some(reserve) } else { none }
  }
}
