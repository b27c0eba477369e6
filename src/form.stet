// The dialogs in which numbers are typed, and how their answers are read.
import ./anchors { Anchor, Kind }
import ./geometry { Point, Spot }
import ./units { Cm, Power, Watts, in_meters, in_watts, max_cm, meters, parse_meters }

// A field that's left blank keeps its `current` value, so nothing has to be deleted first.
pub data Field { label: Text, unit: Text, current: Text, typed: Text = "" }

// An anchor that's new has no index yet.
pub type Subject = anchor(kind: Kind, index: Size?)

pub data Form { title: Text, subject: Subject, fields: List<Field> }

pub data Invalid { message: Text }

fn meters_field(label: Str, cm: Int) -> Field { Field { label, unit: "m", current: in_meters(cm) } }

fn watts_field(label: Str, power: Power) -> Field {
  Field { label, unit: "W", current: in_watts(power) }
}

fn Field.answer(self) -> Str {
  if @typed.is_blank() { @current } else { @typed.trim() }
}

fn Field.cm(self, low: Cm = 0, high: Cm = max_cm) -> Cm {
  if parse_meters(@answer()) is some(cm) and low <= cm <= high { return cm }
  fail Invalid { message: "{@label} must be from {in_meters(low)} to {meters(high)}, in whole cm." }
}

fn Field.watts(self) -> Watts {
  if Power.read(@answer()) is some(power) and Watts.of(power) is some(watts) { return watts }
  fail Invalid { message: "{@label} must be from 0.1 to 100000 W, in whole tenths." }
}

pub fn for_anchor(title: Str, anchor: Anchor, index: Size?) -> Form {
  var fields: List<Field> = [
    meters_field("Height", anchor.point.height),
    meters_field("Across", anchor.point.spot.x),
    meters_field("Down", anchor.point.spot.y),
  ]

  if anchor.kind is :outlet(limit) { fields.push(watts_field("Limit", limit)) }
  Form { title, subject: :anchor(anchor.kind, index), fields }
}

pub fn Form.anchor(self, kind: Kind) -> Anchor {
  point = Point { height: @fields[0].cm(), spot: Spot { x: @fields[1].cm(), y: @fields[2].cm() } }
  Anchor { kind: if kind is :outlet(_) { :outlet(@fields[3].watts()) } else { kind }, point }
}
