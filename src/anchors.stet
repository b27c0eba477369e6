// The places that a string can be hooked to.
import ./geometry { Point }
import ./units { Watts }

// An outlet holds the most that it can supply.
pub type Kind = tree | wall | pole | outlet(Watts)

pub data Anchor { kind: Kind, point: Point }

pub table noun(kind: Kind) -> Str {
  :tree      => "tree"
  :wall      => "wall"
  :pole      => "pole"
  :outlet(_) => "outlet"
}

// Anchors of each kind are numbered in the order that they were marked, as in T1, T2 and W1.
pub fn name(anchors: [Anchor], index: Size) -> Text {
  require index < anchors.size

  word = noun(anchors[index].kind)
  number = anchors[..index].count(earlier => noun(earlier.kind) == word) + 1
  "{word.first_bytes(1).upper_ascii()}{number}"
}
