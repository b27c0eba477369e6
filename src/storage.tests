import system { FakeDisk }
import ./fixtures { extended, first, marked, strung }

with Fs, Disk, FileInfo, FileControl = FakeDisk.new()

test "a plan reads back as it was saved" { expect decode(encode(strung())) == strung() }

test "a coil reads back on its own end" {
  var plan = strung()
  plan.toggle_coil(first, each(0, 3))
  expect decode(encode(plan)) == plan
}

// Returns why a saved plan is refused once this part of it has been changed.
fn refusal(from: Str, to: Str, plan: Plan = strung()) -> Text {
  _ = decode(json.encode(plan).replace(from, to)) catch e { return "{e}" }
  "accepted"
}

test "a file that breaks a rule is refused" {
  expect refusal("[0,404,404,192]", "[0,400,408,192]") == "accepted"
  expect refusal("[0,404,404,192]", "[0,404,404,193]").contains("don't add up")
  expect refusal("[0,404,404,192]", "[0,399,409,192]").contains("shorter than the distance")
  expect refusal("[0,404,404,192]", "[0,404,596]") != "accepted"
  expect refusal(`"width":1200`, `"width":1100`).contains("outside the courtyard")
  expect refusal("[500,1000,", "[500,1100,").contains("doesn't rent")
  expect refusal(`"tree","point":{"spot":{"x":400`, `"tree","point":{"spot":{"x":401`)
    .contains("no anchor")
  expect refusal(`"walkways"`, `"walkway"`) != "accepted"
}

test "a file whose extensions break a rule is refused" {
  plan = extended()
  expect decode(encode(plan)) == plan
  expect refusal(`"y":300`, `"y":800`, plan) == "accepted"
  expect refusal(`"y":300`, `"y":801`, plan).contains("a bend is outside")
  expect refusal(",2000,3000]", "]", plan).contains("needs more cord")
  expect refusal(`"outlet":{"spot":{"x":0`, `"outlet":{"spot":{"x":400`, plan)
    .contains("doesn't start at an outlet")
  expect refusal(`"end":{"spot":{"x":800`, `"end":{"spot":{"x":0`, plan).contains("doesn't end at")

  extension =
    json.encode(plan).cut_text(`"extensions":[`).1?.trim_suffix("]}") else panic("it has one")
  expect refusal(extension, "{extension},{extension}", plan).contains("end at the same anchor")
}

test "a save that fails at any step can be tried again, even with a newer plan" {
  var storage = open("plan.json")
  Fs.failing_changes = [each(0..12)]
  storage.save("plan.json", marked()) catch _ { expect storage.needs_saving(marked()) }
  Fs.failing_changes = []
  storage.save("plan.json", strung())
  expect open("plan.json").saved == strung() and not storage.needs_saving(strung())
}

test "a power cut leaves the old plan or the new one" {
  var storage = open("plan.json")
  storage.save("plan.json", marked())
  Disk.power_loss_after = each(0..10)
  storage.save("plan.json", strung()) catch _ {}
  Disk.restart(each(0..4))
  found = open("plan.json").saved
  expect found == strung() or (found == marked() and storage.needs_saving(strung()))
}

type Version = Int where 0 <= it <= 2
type Changes = Int where 0 <= it <= 11

// One of two copies of the program saves a plan. Its disk may fail after some number of changes.
data Turn { is_second: Bool, version: Version, fails_after: Changes? }

fn plan_file() -> List<u8> {
  copy (Fs.files.get("plan.json") else panic("the plan has a file"))
}

// There are few plans, so that the copies often come to the same one.
test "a copy replaces the file just when it's as that copy last left it" (turns: List<Turn>) {
  plans = [Plan.new(), marked(), strung()]
  Fs.files["plan.json"] = encode(plans[0]).into_bytes()
  var copies = [open("plan.json"), open("plan.json")], left = [plan_file(), plan_file()]
  for turn in turns.first_items(40) {
    (who, plan) = (if turn.is_second { 1 } else { 0 }, plans[turn.version])
    if not copies[who].needs_saving(plan) {
      expect left[who] == encode(plan).into_bytes()
      continue
    }

    (before, wanted) = (plan_file(), encode(plan).into_bytes())
    Fs.failing_changes = if turn.fails_after is some(count) { [count] } else { [] }
    var is_saved = true
    copies[who].save("plan.json", plan) catch _ { is_saved = false }

    after = plan_file()
    if before != left[who] { expect after == before }
    if before == left[who] and turn.fails_after is none { expect is_saved }
    if is_saved { expect after == wanted } else { expect copies[who].needs_saving(plans[0]) }
    if is_saved or after != before { left[who] = after }
  }
}

test "a copy knows its own file, even if it couldn't read it back after a failed save" {
  var storage = open("plan.json")
  storage.save("plan.json", strung())
  Fs.failing_calls = [each(0..40), each(0..8)]
  storage.save("plan.json", marked()) catch _ {}
  Fs.failing_calls = []
  storage.save("plan.json", Plan.new())
  expect open("plan.json").saved == Plan.new()
}

test "closing changes nothing on the disk if the file is as it was" {
  Fs.files["plan.json"] = encode(strung()).into_bytes()
  var storage = open("plan.json")
  Fs.failing_changes = [0]
  storage.close("plan.json", strung(), has_made_changes: each(false, true))
}

test "closing succeeds only if the plan is in its file, whichever call to the disk fails" {
  var storage = open("plan.json")
  storage.save("plan.json", strung())
  if each(false, true) { io.remove("plan.json") } else { io.save("plan.json", encode(marked())) }
  Fs.failing_calls = [each(0..40)]
  storage.close("plan.json", strung(), has_made_changes: true) catch _ { return }
  expect plan_file() == encode(strung()).into_bytes()
}
