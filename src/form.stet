// The dialogs in which numbers are typed, and how their answers are read.
import ./anchors { Anchor, Kind }
import ./bulbs { Bulbs, max_spacing }
import ./geometry { Point, Spot }
import ./lights { Length, min_length }
import ./site { Site, min_side }
import ./units { Cm, Power, Watts, in_meters, in_watts, max_cm, meters, parse_meters }
import ./walkway { Walkway }

// A field that's left blank keeps its `current` value, so nothing has to be deleted first.
pub data Field { label: Text, unit: Text, current: Text, typed: Text = "" }

// An anchor that's new has no index yet.
pub type Subject = anchor(kind: Kind, index: Size?) | walkway(index: Size) | site

pub data Form { title: Text, subject: Subject, fields: List<Field> }

pub data Invalid { message: Text }

fn meters_field(label: Str, cm: Int) -> Field { Field { label, unit: "m", current: in_meters(cm) } }

fn lengths_field(label: Str, lengths: [Cm]) -> Field {
  current = lengths.map(length => in_meters(length).without_trailing_zeros()).join(" ")
  Field { label, unit: "m", current }
}

fn watts_field(label: Str, power: Power) -> Field {
  Field { label, unit: "W", current: in_watts(power) }
}

fn Field.answer(self) -> Str {
  if @typed.is_blank() { @current } else { @typed.trim() }
}

fn Field.cm(self, low: Cm = 0, high: Cm = max_cm) -> Cm { read_cm(@label, @answer(), low, high) }

fn read_cm(label: Str, text: Str, low: Cm, high: Cm) -> Cm {
  if parse_meters(text) is some(cm) and low <= cm <= high { return cm }
  fail Invalid { message: "{label} must be from {in_meters(low)} to {meters(high)}, in whole cm." }
}

// Reads lengths that have spaces between them, in any order.
fn Field.lengths(self, low: Cm) -> List<Cm> {
  var lengths = List<Cm>()
  for word in @answer().words() { lengths.push(read_cm(@label, word, low, max_cm)) }
  lengths.sort()
  lengths.dedup()
  lengths
}

fn Field.watts(self) -> Watts {
  if Power.read(@answer()) is some(power) and Watts.of(power) is some(watts) { return watts }
  fail Invalid { message: "{@label} must be from 0.1 to 100000 W, in whole tenths." }
}

pub fn for_anchor(title: Str, anchor: Anchor, index: Size?) -> Form {
  var fields: List<Field> = [
    meters_field("Height", anchor.point.height),
    meters_field("Across", anchor.point.spot.x),
    meters_field("Down", anchor.point.spot.y),
  ]

  if anchor.kind is :outlet(limit) { fields.push(watts_field("Limit", limit)) }
  Form { title, subject: :anchor(anchor.kind, index), fields }
}

pub fn Form.anchor(self, kind: Kind) -> Anchor {
  point = Point { height: @fields[0].cm(), spot: Spot { x: @fields[1].cm(), y: @fields[2].cm() } }
  Anchor { kind: if kind is :outlet(_) { :outlet(@fields[3].watts()) } else { kind }, point }
}

pub fn for_walkway(walkway: Walkway, index: Size) -> Form {
  fields: List<Field> = [
    meters_field("Left", walkway.top_left.x),
    meters_field("Right", walkway.bottom_right.x),
    meters_field("Top", walkway.top_left.y),
    meters_field("Bottom", walkway.bottom_right.y),
  ]

  Form { title: "Change walkway", subject: :walkway(index), fields }
}

pub fn Form.walkway(self) -> Walkway {
  (left, right, top, bottom) = (@fields[0].cm(), @fields[1].cm(), @fields[2].cm(), @fields[3].cm())
  if left >= right { fail Invalid { message: "Left must be less than Right." } }
  if top >= bottom { fail Invalid { message: "Top must be less than Bottom." } }
  Walkway { top_left: Spot { x: left, y: top }, bottom_right: Spot { x: right, y: bottom } }
}

pub fn for_site(site: Site) -> Form {
  fields: List<Field> = [
    meters_field("Width", site.width),
    meters_field("Depth", site.depth),
    meters_field("Head height", site.head_height),
    lengths_field("String lengths", site.stock),
    meters_field("Bulb spacing", site.bulbs.spacing),
    meters_field("Bulb drop", site.bulbs.drop),
    watts_field("Bulb power", site.bulbs.watts),
    lengths_field("Extension lengths", site.extension_stock),
    watts_field("Extension limit", site.extension_limit),
  ]

  Form { title: "Settings", subject: :site, fields }
}

pub fn Form.site(self) -> Site {
  Site {
    width: @fields[0].cm(min_side),
    depth: @fields[1].cm(min_side),
    head_height: @fields[2].cm(),
    stock: @fields[3].lengths(min_length).map(length => Length(length)),
    bulbs: Bulbs {
      spacing: @fields[4].cm(1, max_spacing),
      drop: @fields[5].cm(),
      watts: @fields[6].watts(),
    },
    extension_stock: @fields[7].lengths(1),
    extension_limit: @fields[8].watts(),
  }
}
