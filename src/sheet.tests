import ./driver { under }
import ./fixtures { coiled, extended, strung, tangled, wired }
import ./geometry { Point, Spot }
import ./lights { LightString }

test "the sheet has the rental list, the loads and the bulb at each hook" {
  var plan = strung()
  plan.start_chain(1, 2)
  expect lines(plan).join("\n") == """
    Rental list
      2 x   5.00 m string,  10 bulbs,  110 W each
      1 x  10.00 m string,  20 bulbs,  220 W each
      In all: 3 strings, 20.00 m, 40 bulbs

    Flags
      ! S2.1 isn't plugged in.

    Outlets
      O1: 330 W of 1800 W, for S1.1, S1.2

    S1.1: 10.00 m, plugged into O1. Count bulbs from the plug; + is away from it.
                                tail  0.00 m
      Hook O1  bulb 1 - 25 cm
                                span  4.04 m  hangs to 2.65 m
      Hook T1  bulb 9 - 21 cm
                                span  4.04 m  hangs to 2.65 m
      Hook T2  bulb 17 - 17 cm
                                tail  1.92 m  hangs to 0.98 m

    S1.2: 5.00 m, plugged into S1.1. Count bulbs from the plug; + is away from it.
                               tail  0.00 m
      Hook T2  bulb 1 - 25 cm
                               span  4.04 m  hangs to 2.65 m
      Hook T3  bulb 9 - 21 cm
                               tail  0.96 m  hangs to 1.94 m

    S2.1: 5.00 m, not plugged in. Count bulbs from the plug; + is away from it.
                               tail  0.00 m
      Hook T1  bulb 1 - 25 cm
                               span  4.04 m  hangs to 2.65 m
      Hook T2  bulb 9 - 21 cm
                               tail  0.96 m  hangs to 1.94 m

    Anchors
      O1   0.00 m across  0.00 m down  3.00 m high
      T1   4.00 m across  0.00 m down  3.00 m high
      T2   8.00 m across  0.00 m down  3.00 m high
      T3  12.00 m across  0.00 m down  3.00 m high
    """
}

test "an empty plan has an empty sheet" {
  expect lines(Plan.new()).join("|")
    == "Rental list|  None||Flags|  None||Outlets|  None||Anchors|  None"
}

test "extensions are rented by length, and have a section after the outlets" {
  var plan = extended()
  plan.add_extension(0, [], 1)
  plan.add_extension(0, [], 3)
  expect lines(plan).join("\n").cut_text("\n\nAnchors").0 == """
    Rental list
      1 x  10.00 m extension cord
      2 x  20.00 m extension cord

    Flags
      None

    Outlets
      O1: 0 W of 1800 W, for nothing

    Extensions
      E1: 20.00 m, from O1 to T2, needs 16.00 m, carries 0 W of 1200 W
        bend at 4.00 m across, 3.00 m down
      E2: 10.00 m, from O1 to T1, needs 10.00 m, carries 0 W of 1200 W
      E3: 20.00 m, from O1 to T3, needs 18.00 m, carries 0 W of 1200 W
    """
}

// Returns how far each bulb is from the plug, by going along the cord.
fn bulb_places(plan: Plan, length: Int) -> List<Int> {
  spacing = plan.site.bulbs.spacing
  var places = List<Int>()
  for place in 0..=length {
    if place % spacing == spacing / 2 { places.push(place) }
  }

  places
}

fn watts_of(plan: Plan, length: Int) -> Int { 11 * bulb_places(plan, length).size }

test "the sheet orders just the strings that are hung" (seed: u32) {
  plan = tangled(seed)
  lengths = plan.chains.flat_map(chain => chain.strings.map(string => Int(string.length)))
  var expected = List<Text>()
  for length in [500, 1000, 1500, 2500] {
    count = lengths.count(hung => hung == length)
    bulbs = bulb_places(plan, length).size
    if count > 0 {
      expected.push(
        "{count} x {length / 100}.00 m string, {bulbs} bulbs, {watts_of(plan, length)} W each"
      )
    }
  }

  bulbs = lengths.sum(length => bulb_places(plan, length).size).with_commas()
  total = "In all: {lengths.size.with_noun("string", "strings")}, {lengths.sum() / 100}.00 m, {bulbs} bulbs"
  expected.push(if lengths.is_empty() { "None" } else { total })
  expect under(lines(plan), "Rental list") == expected
}

test "the sheet gives each outlet its strings and their load, and flags the rest" (seed: u32) {
  plan = each(tangled(seed), wired(seed))
  sheet = lines(plan)
  var expected = List<Text>(), lit = List<Text>()
  for anchor in plan.anchors {
    :outlet(limit) = anchor.kind else continue
    outlet = "O{expected.size + 1}"
    var names = List<Text>(), load = 0
    for index, chain in plan.chains {
      plug = chain.strings[0].hooks[0].spot
      socket = if plug == anchor.point.spot {
        copy outlet
      } else {
        laid = plan.extensions.find_where(extension => extension.end.spot == plug) else continue
        if plan.extensions[laid].outlet.spot != anchor.point.spot { continue }
        "E{laid + 1}"
      }

      for position, string in chain.strings {
        source = if position == 0 { socket } else { names[names.size - 1] }
        name = "S{index + 1}.{position + 1}"
        heading = "{name}: {string.length / 100}.00 m, plugged into {source}. "
        expect sheet.any(line => line.starts_with(heading))
        names.push(name)
        load += watts_of(plan, string.length)
      }
    }

    most = limit.units / 10
    expected.push(
      "{outlet}: {load} W of {most} W, for {if names.is_empty() { "nothing" } else { names.join(", ") }}"
    )
    expect sheet.has("  ! {outlet} has {load} W on a limit of {most} W.") == (load > most)
    lit += names
  }

  expect under(sheet, "Outlets") == if expected.is_empty() { ["None"] } else { expected }
  for id in plan.string_ids() {
    cause = if id.position == 0 { "" } else { " has no power, as S{id.chain + 1}.1" }
    expect sheet.has("  ! {id.name()}{cause} isn't plugged in.") == not lit.has(id.name())
  }
}

// Follows the headings from plug to plug, and returns the outlet, the extension or the string where
// they stop.
fn source_of(sheet: [Text], name: Str) -> Text {
  heading = sheet.first_where(line => line.starts_with("{name}: ")) else return name
  if heading.contains(", not plugged in. ") { return name }
  rest = heading.cut_text(", plugged into ").1 else panic("{name} is plugged in, or it isn't")
  source_of(sheet, rest.cut_text(". ").0)
}

test "what the flags say of a string's power is what the headings say" (seed: u32) {
  plan = each(tangled(seed), wired(seed))
  sheet = lines(plan)
  var expected = List<Text>()
  for name in plan.string_ids().map(id => id.name()) {
    source = source_of(sheet, name)
    if source == name {
      expected.push("! {name} isn't plugged in.")
    } else if source.starts_with("S") {
      expected.push("! {name} has no power, as {source} isn't plugged in.")
    }
  }

  expect under(sheet, "Flags").filter(line => line.contains("plugged")) == expected
}

// Measures a route with a tape, which is read to the next centimeter at each stop.
fn measured(outlet: Point, bends: [Spot], end: Point) -> Int {
  var total: Int = outlet.height + end.height, from = outlet.spot
  for to in bends + [end.spot] {
    var leg = 0
    while leg.pow(2) < (to.x - from.x).pow(2) + (to.y - from.y).pow(2) { leg += 1 }
    total += leg
    from = to
  }

  total
}

test "the sheet orders each extension once, and gives its route and its load" (seed: u32) {
  plan = wired(seed)
  sheet = lines(plan)
  stock = [500, 1000, 2000, 3000]
  var expected = List<Text>(), lengths = List<Int>()
  for index, extension in plan.extensions {
    name = "E{index + 1}"
    needs = measured(extension.outlet, extension.bends, extension.end)
    length = stock.filter(stocked => stocked >= needs).min() else panic("one is long enough")
    lengths.push(length)
    load = plan.string_ids()
      .filter(id => source_of(sheet, id.name()) == name)
      .sum(id => watts_of(plan, plan.string(id).length))
    route = "from {plan.hook_name(extension.outlet)} to {plan.hook_name(extension.end)}"
    expected.push(
      "{name}: {meters(length)}, {route}, needs {meters(needs)}, carries {load} W of 400 W"
    )
    expected += extension.bends.map(
      bend => "bend at {meters(bend.x)} across, {meters(bend.y)} down"
    )
    expect sheet.has("  ! {name} has {load} W on a limit of 400 W.") == (load > 400)
  }

  expect if expected.is_empty() {
    not sheet.has("Extensions")
  } else {
    under(sheet, "Extensions") == expected
  }

  expect under(sheet, "Rental list").filter(line => line.contains("extension"))
    == stock.filter(length => lengths.has(length)).map(length => {
      "{lengths.count(laid => laid == length)} x {meters(length)} extension cord"
    })
}

// Returns the lines that a string should have, from its plug to its far end, without their heights.
fn expected_rows(plan: Plan, string: LightString) -> List<Text> {
  places = bulb_places(plan, string.length)
  (plug, far) = (
    if string.coils.plug { "coil" } else { "tail" },
    if string.coils.far { "coil" } else { "tail" },
  )
  var rows = List<Text>(), cord = 0
  for at, hook in string.hooks {
    rows.push("{if at == 0 { plug } else { "span" }} {meters(string.pieces[at])}")
    cord += string.pieces[at]
    nearest =
      places.find_min_by(place => ((cord - place).abs(), -place)) else panic("it has a bulb")
    offset = cord - places[nearest]
    past = if offset == 0 { "" } else if offset > 0 { " + {offset} cm" } else { " - {-offset} cm" }
    anchor = plan.anchors.find_where(anchor => anchor.point == hook) else panic("it has an anchor")
    rows.push("Hook {plan.anchor_name(anchor)} bulb {nearest + 1}{past}")
  }

  rows + ["{far} {meters(string.length - cord)}"]
}

test "the sheet has every piece of each string, and the nearest bulb at each hook" (seed: u32) {
  plan = each(tangled(seed), coiled(tangled(seed), seed))
  sheet = lines(plan)
  for id in plan.string_ids() {
    rows = under(sheet, "{id.name()}: ").map(row => copy row.cut_text(" hangs to ").0)
    expect rows == expected_rows(plan, plan.string(id))
  }
}

// Returns the sheet without its flags, and without what it says of how each tail hangs.
fn apart_from_tails(plan: Plan) -> List<Text> {
  lines(plan).filter(line => not line.starts_with("  !") and line != "  None").map(line => {
    row = line.replace(" coil ", " tail ")
    copy if row.contains(" tail ") { row.cut_text(" hangs to ").0 } else { row[..] }
  })
}

test "coiling changes no length, bulb, load or order on the sheet" (seed: u32) {
  plan = wired(seed)
  expect apart_from_tails(coiled(plan, seed)) == apart_from_tails(plan)
}
