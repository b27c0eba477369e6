// The whole plan, and the rules that it always keeps. The changes that can be made to it are in
// plan/, and one that's refused leaves the plan as it was.
//
// To say that it leaves the rest of the plan alone, a change claims that the plan is the old one
// apart from the fields that it names. That covers any field that's added later.
part plan/anchors
part plan/connections
part plan/extensions
part plan/refusals
part plan/settings
part plan/strings
part plan/walkways

import json { Json }
import ./anchors { Anchor, is_name_of }
import ./chain { Chain, are_turned }
import ./extension { Extension, extension_name }
import ./geometry { Point, Spot, reaches }
import ./lights { Length, LightString, least_cord }
import ./site { Site }
import ./units { Cm, meters }
import ./walkway { Walkway }

pub type Plan {
  pub readonly site: Site,
  pub readonly anchors: List<Anchor> = [],
  pub readonly walkways: List<Walkway> = [],
  pub readonly chains: List<Chain> = [],
  pub readonly extensions: List<Extension> = [],
}
  // allow(slow-guard): anchors are marked by hand, so there are hundreds at most.
  // A string's hooks are at the anchors, so its spans reach between the anchors too.
  claim every chain in @chains {
    every string in chain.strings {
      every hook in string.hooks { @anchors.any(anchor => anchor.point == hook) }
    }
  },
    "a string has a hook where there's no anchor"
  claim every chain in @chains {
    every string in chain.strings { @site.stock.has(string.length) }
  },
    "a string has a length that the shop doesn't rent"
  claim every anchor in @anchors { @site.contains(anchor.point.spot) },
    "an anchor is outside the courtyard"
  claim every walkway in @walkways { @site.contains(walkway.bottom_right) },
    "a walkway is outside the courtyard"
  // allow(slow-guard): anchors are marked by hand, so there are hundreds at most.
  claim every i in 0..@anchors.size {
    every j in 0..i { @anchors[i].point.spot != @anchors[j].point.spot }
  },
    "two anchors are on the same spot"
  // allow(slow-guard): extensions are laid by hand, and there are fewer than there are anchors.
  claim every extension in @extensions {
    @anchors.any(anchor => anchor.point == extension.outlet and anchor.kind is :outlet(_))
  },
    "an extension doesn't start at an outlet"
  // allow(slow-guard): as above.
  claim every extension in @extensions {
    @anchors.any(anchor => anchor.point == extension.end and anchor.kind is not :outlet(_))
  },
    "an extension doesn't end at a tree, wall or pole"
  // allow(slow-guard): as above.
  claim every i in 0..@extensions.size {
    every j in 0..i { @extensions[i].end != @extensions[j].end }
  },
    "two extensions end at the same anchor"
  claim every extension in @extensions {
    every bend in extension.bends { @site.contains(bend) }
  },
    "a bend is outside the courtyard"
  claim every extension in @extensions { extension.fits_in(@site.longest_extension()) },
    "an extension needs more cord than the shop rents"

pub Plan is Json { is_saved = true }

pub fn Plan.new(site: Site = Site {}) -> Plan { Plan { site } }
