// Changing the courtyard, the head height and what the shop rents.
part of plan

// Whether these settings would strand no anchor, no walkway, no string's length and no extension.
spec fn Plan.fits(self, site: Site) -> Bool {
  (every anchor in @anchors { site.contains(anchor.point.spot) })
    and (every walkway in @walkways { site.contains(walkway.bottom_right) })
    and (every chain in @chains {
      every string in chain.strings { site.stock.has(string.length) }
    })
    and every extension in @extensions { can_lay(extension, site) }
}

pub fn Plan.set_site(edit self, take site: Site) {
  claim if fails { identical(self, old self) }
  claim succeeds == (old self).fits(old site)
  claim if succeeds { @site == old site }
  claim self == Plan { ..old self, site: @site }

  fits = @anchors.all(anchor => site.contains(anchor.point.spot))
    and @walkways.all(walkway => site.contains(walkway.bottom_right))
  if not fits { fail Refusal.site_too_small }

  for chain in @chains {
    if chain.strings.first_where(string => not site.stock.has(string.length)) is some(stranded) {
      fail Refusal.length_in_use(stranded.length)
    }
  }

  if @extensions.find_where(extension => extension.bends.any(bend => not site.contains(bend)))
      is some(index) {
    fail Refusal.bend_outside(index)
  }

  check_lengths(@extensions, site)
  @site = site
}
