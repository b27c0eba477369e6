// Why a change is refused, and how that's put to the planner.
part of plan

pub type Refusal =
  | outside
  | spot_taken
  | anchor_in_use
  | same_anchor
  | too_short(missing: Size)
  | out_of_reach(worst: StringId, missing: Size, count: Size)
  | not_a_tail
  | plugged_in
  | no_socket
  | site_too_small
  | length_in_use(Length)
  | not_from_outlet
  | ends_at_outlet
  | end_taken(anchor: Text, index: Size)
  | outlet_in_use
  | bend_outside(index: Size)
  | extension_too_short(index: Size, missing: Size)

pub fn Refusal.message(self) -> Text {
  match self {
    :outside => "That's outside the courtyard."
    :spot_taken => "Another anchor is on that spot."
    :anchor_in_use => "A string hangs from that anchor."
    :same_anchor => "A span needs two different anchors."
    :too_short(missing) => "The string would be {meters(missing)} too short."
    :out_of_reach(worst, missing, count) => {
      others = if count > 1 { " {count} strings wouldn't reach." } else { "" }
      "{worst.name()} would be {meters(missing)} too short.{others}"
    }
    :not_a_tail => "Only a tail can be coiled."
    :plugged_in => "That chain is already plugged in."
    :no_socket => "Neither end of that chain is at an outlet, or at the end of a lit chain."
    :site_too_small => "That would leave an anchor or a walkway outside."
    :length_in_use(length) =>
      "A {meters(length)} string is up, so keep that length or swap it first."
    :not_from_outlet => "An extension starts at an outlet."
    :ends_at_outlet => "An extension ends at a tree, wall or pole."
    :end_taken(anchor, index) => "{anchor} already has {extension_name(index)}."
    :outlet_in_use => "An extension is plugged into that outlet."
    :bend_outside(index) => "That would leave a bend of {extension_name(index)} outside."
    :extension_too_short(index, missing) =>
      "{extension_name(index)} would be {meters(missing)} too short."
  }
}
