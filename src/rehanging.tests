// Changes that leave a string too little cord, by the keys.
import random
import ./app { App }
import ./driver { Driver, escape, left, page_down, shift_tab, small_plan, up }
import ./fixtures { coiled, tangled }
import ./geometry { taut_length }
import ./lights { LightString }
import ./units { in_meters }

test "a span keeps its slack and its flag when its tree moves, if the plug tail has cord" {
  var driver = small_plan()
  _ = driver.press("2+++{left}{page_down.repeat(4)}1")
  expect driver.press("{left.repeat(4)}g{left.repeat(4)}{up}{up}\r")
    .contains("! 1 flag: S1.1 span T1-W1 hangs to 1.98 m over a walkway.")

  screen = driver.press("\t\te\t5.6\r")
  expect screen.contains("! 1 flag: S1.1 span T1-W1 hangs to 1.95 m over a walkway.")
  expect driver.pieces()
    == ["tail 3.24 m hangs to 0.00 m", "span 6.76 m hangs to 1.95 m", "tail 0.00 m"]
  expect not screen.contains("tighter")
}

test "a shorter length takes cord from a plug coil, and not from the span" {
  var driver = small_plan()
  expect not driver.press("2>{left}{page_down.repeat(9)}c<").contains("tighter")
  expect driver.pieces()
    == ["coil 3.94 m hangs to 2.60 m", "span 6.06 m hangs to 2.53 m", "tail 0.00 m"]
}

test "the status line says when a moved anchor pulls a span tighter" {
  var driver = small_plan()
  expect not driver.press("{shift_tab}e\t2.06\r").contains("tighter")
  expect driver.pieces() == ["tail 0.00 m", "span 10.00 m hangs to 2.42 m", "tail 0.00 m"]
  _ = driver.press("e\t2.02\r")
  expect driver.status() == "S1.1 is pulled tighter."
  expect driver.pieces()[1] == "span 10.00 m hangs to 2.62 m"
  _ = driver.press("e\t1.99\r")
  expect driver.form_notice() == "S1.1 would be 0.01 m too short."
}

test "a shorter length says so in the side view too, and undo, redo and shifted slack don't" {
  var driver = small_plan()
  _ = driver.press("2>{page_down.repeat(4)}<")
  expect driver.status() == "S1.1 is pulled tighter."
  for key in ["u", "r", "-"] { expect not driver.press(key).contains("tighter") }
}

test "a new span that gets less than its 1% isn't said to be pulled tighter" {
  (across, status) = each(
    ("8.06", "8.06 m across, 8.00 m down: pole P1, 3.00 m high"),
    ("8.05", "S1.1 is pulled tighter."),
  )

  var driver = small_plan()
  _ = driver.press(",\t\t\t10\rp\t{across}\ra\t\r")
  expect driver.status() == status
}

test "one move can tighten two strings, and only the first is named" {
  var driver = Driver.new()
  _ = driver.press("o3\rt\t4.9\rw\t9.8\r\ts\t\rs\t\r{escape}")
  before = copy driver.app.plan
  expect before.chains[0].strings.map(string => copy string.pieces) == [[0, 494, 6], [0, 494, 6]]

  _ = driver.press("{shift_tab}e\t\t0.9\r")
  expect driver.status() == "S1.1 is pulled tighter."
  for heading in ["S1.1: ", "S1.2: "] {
    expect driver.section(heading).has("span 5.00 m hangs to 2.71 m")
  }

  expect not driver.press("u").contains("tighter") and driver.app.plan == before
  expect not driver.press("r").contains("tighter") and driver.app.plan != before
}

test "a move that's refused names the string that's shortest, and counts those that are short" {
  (across, refusal) = each(
    ("11", "S2.1 would be 6.31 m too short. 2 strings wouldn't reach."),
    ("5", "S2.1 would be 0.64 m too short."),
  )

  var driver = Driver.new()
  _ = driver.press("o\t0\t8\ro\t0\t0\rp\t3\t1\r\ts\t\t\r{escape}")
  _ = driver.press("\t\ts\t\r{escape}")
  before = copy driver.app.plan
  _ = driver.press("e\t{across}\t0\r")
  expect driver.form_notice() == refusal and driver.app.plan == before
}

fn slack_of(string: LightString, span: Size) -> Int {
  string.pieces[span] - taut_length(string.hooks[span - 1], string.hooks[span])
}

test "spans lose slack only once both tails are empty, and the first such string is named" (
  seed: u32,
) {
  var driver = Driver.new(App.new(coiled(tangled(seed), seed))), rng = random.new(u64(seed))
  for _ in 0..20 {
    hop = "\t".repeat(1 + rng.below(7))
    keys = [
      "{hop}e{in_meters(rng.below(800))}\r",
      "{hop}e\t{in_meters(rng.below(1201))}\r",
      "]<",
      "]a{hop}\r",
    ]

    before = copy driver.app.plan
    screen = driver.press(keys[rng.below(keys.size)])
    var tighter = List<Text>()
    for id in before.string_ids() {
      (was, now) = (before.string(id), driver.app.plan.string(id))
      if any span in 1..was.hooks.size { slack_of(now, span) < slack_of(was, span) } {
        expect now.pieces.first() == 0 and now.pieces.last() == 0
        tighter.push(id.name())
      }
    }

    expect screen.count("tighter") == min(tighter.size, 1)
    if tighter.first() is some(name) {
      expect driver.status().ends_with("{name} is pulled tighter.")
    }

    _ = driver.press(escape)
  }
}
