// The places that a string can be hooked to.
import ./geometry { Point }
import ./units { Watts }

// An outlet holds the most that it can supply.
pub type Kind = tree | wall | pole | outlet(Watts)

pub data Anchor { kind: Kind, point: Point }

pub table noun(kind: Kind) -> Str {
  :tree      => "tree"
  :wall      => "wall"
  :pole      => "pole"
  :outlet(_) => "outlet"
}

spec fn initial(kind: Kind) -> u8 {
  match kind {
    :tree => 'T'
    :wall => 'W'
    :pole => 'P'
    :outlet(_) => 'O'
  }
}

// How many anchors of the same kind were marked before this one.
spec fn rank(anchors: [Anchor], index: Int) -> Int {
  anchor = anchors.get(index) else return 0
  anchors[..index].count(earlier => initial(earlier.kind) == initial(anchor.kind))
}

pub spec fn is_name_of(text: [u8], anchors: [Anchor], index: Int) -> Bool {
  anchors.get(index) is some(anchor)
    and text == [initial(anchor.kind)] + signed_decimal(rank(anchors, index) + 1)
}

// **One name each.** No two anchors have the same name.
pub proof fn names_differ(text: [u8], anchors: [Anchor], a: Int, b: Int) {
  require is_name_of(text, anchors, a) and is_name_of(text, anchors, b)

  claim a == b

  // The same name has the same letter and number, but a later anchor of that kind has a higher one.
  prove if a < b { rank(anchors, a) < rank(anchors, b) }
  prove if b < a { rank(anchors, b) < rank(anchors, a) }
}

// Anchors of each kind are numbered in the order that they were marked, as in T1, T2 and W1.
pub fn name(anchors: [Anchor], index: Size) -> Text {
  require index < anchors.size

  claim is_name_of(result, anchors, index)

  word = noun(anchors[index].kind)
  number = anchors[..index].count(earlier => noun(earlier.kind) == word) + 1
  "{word.first_bytes(1).upper_ascii()}{number}"
}
