// The sheet that goes to the shop, and up the ladder.
import unicode
import ./extension { extension_name }
import ./flags
import ./headroom
import ./plan { Plan, StringId }
import ./power
import ./rental
import ./units { meters, watts }

// Headings start at the margin, and what's under them is indented.
pub fn lines(plan: Plan) -> List<Text> {
  var sheet = section("Rental list", rental_lines(plan) + extension_rental_lines(plan))
  sheet += section("Flags", flags.for_plan(plan).map(flag => "! {flag.message(plan)}"))
  sheet += section("Outlets", outlet_lines(plan))
  if not plan.extensions.is_empty() { sheet += section("Extensions", extension_lines(plan)) }
  for id in plan.string_ids() {
    sheet += section(string_heading(plan, id), hook_lines(plan, id))
  }

  sheet += section("Anchors", anchor_lines(plan))
  sheet.truncate(sheet.size - 1)
  sheet
}

fn section(heading: Str, body: [Text]) -> List<Text> {
  var all: List<Text> = [heading]
  if body.is_empty() { all.push("  None") }
  for line in body { all.push("  {line}") }
  all.push("")
  all
}

fn aligned(rows: [List<Text>], alignments: [unicode.Align]) -> List<Text> {
  unicode.format_table(rows, alignments).lines().map(line => copy line)
}

fn rental_lines(plan: Plan) -> List<Text> {
  bulbs = plan.site.bulbs
  items = rental.items(plan)
  if items.is_empty() { return [] }

  var rows = List<List<Text>>()
  for item in items {
    rows.push([
      "{item.count} x",
      "{meters(item.length)} string,",
      "{bulbs.count(item.length).with_noun("bulb", "bulbs")},",
      "{watts(bulbs.power(item.length))} each",
    ])
  }

  strings = items.sum(item => item.count).with_noun("string", "strings")
  total_length = meters(items.sum(item => item.count * item.length))
  bulb_total = items.sum(item => item.count * bulbs.count(item.length)).with_noun("bulb", "bulbs")
  aligned(rows, [:right, :right, :right, :right])
    + ["In all: {strings}, {total_length}, {bulb_total}"]
}

fn extension_rental_lines(plan: Plan) -> List<Text> {
  var rows = List<List<Text>>()
  for item in rental.extension_items(plan) {
    rows.push(["{item.count} x", "{meters(item.length)} extension cord"])
  }

  aligned(rows, [:right, :right])
}

fn outlet_lines(plan: Plan) -> List<Text> {
  power.supplies(plan).map(supply => {
    fed = supply.strings
    names = if fed.is_empty() { "nothing" } else { fed.map(id => id.name()).join(", ") }
    "{plan.anchor_name(supply.outlet)}: {watts(supply.load)} of {watts(supply.limit)}, for {names}"
  })
}

fn extension_lines(plan: Plan) -> List<Text> {
  var all = List<Text>()
  for index, extension in plan.extensions {
    length = meters(plan.extension_length(index))
    route = "from {plan.hook_name(extension.outlet)} to {plan.hook_name(extension.end)}"
    load = "{watts(power.carried(plan, extension))} of {watts(plan.site.extension_limit)}"
    all.push(
      "{extension_name(index)}: {length}, {route}, needs {meters(extension.needs())}, carries {load}"
    )
    for bend in extension.bends {
      all.push("  bend at {meters(bend.x)} across, {meters(bend.y)} down")
    }
  }

  all
}

fn string_heading(plan: Plan, id: StringId) -> Text {
  string = plan.string(id)
  source = if id.position > 0 {
    "plugged into {StringId { ..id, position: id.position - 1 }.name()}"
  } else if plan.outlet_at(string.first_hook()) is some(outlet) {
    "plugged into {plan.anchor_name(outlet)}"
  } else if plan.extension_at(string.first_hook()) is some(index) {
    "plugged into {extension_name(index)}"
  } else {
    "not plugged in"
  }

  "{id.name()}: {meters(string.length)}, {source}. Count bulbs from the plug; + is away from it."
}

fn hook_lines(plan: Plan, id: StringId) -> List<Text> {
  string = plan.string(id)
  var rows = List<List<Text>>()
  for piece, length in string.pieces {
    kind = string.noun(piece)
    lowest = meters(headroom.lowest(string, piece, plan.site.bulbs.drop))
    rows.push(["", "", kind, meters(length), if length > 0 { "hangs to {lowest}" } else { "" }])
    if string.hooks.get(piece) is some(hook) {
      rows.push(["Hook {plan.hook_name(hook)}", plan.site.bulbs.at_hook(string, piece).text()])
    }
  }

  aligned(rows, [:left, :left, :left, :right])
}

fn anchor_lines(plan: Plan) -> List<Text> {
  var rows = List<List<Text>>()
  for index, anchor in plan.anchors {
    point = anchor.point
    rows.push([
      plan.anchor_name(index),
      "{meters(point.spot.x)} across",
      "{meters(point.spot.y)} down",
      "{meters(point.height)} high",
    ])
  }

  aligned(rows, [:left, :right, :right, :right])
}
