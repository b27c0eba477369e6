// Marking, changing and erasing walkways.
part of plan

pub fn Plan.add_walkway(edit self, take walkway: Walkway) {
  claim if fails { identical(self, old self) }
  claim succeeds == @site.contains((old walkway).bottom_right)
  claim if succeeds { @walkways == old @walkways + [old walkway] }
  claim self == Plan { ..old self, walkways: @walkways }

  if not @site.contains(walkway.bottom_right) { fail Refusal.outside }
  @walkways.push(walkway)
}

pub fn Plan.replace_walkway(edit self, index: Size, take walkway: Walkway) {
  require index < @walkways.size

  claim if fails { identical(self, old self) }
  claim succeeds == @site.contains((old walkway).bottom_right)
  claim if succeeds {
    @walkways == (old @walkways).with_item_at(index, old walkway)
  }

  claim self == Plan { ..old self, walkways: @walkways }

  if not @site.contains(walkway.bottom_right) { fail Refusal.outside }
  @walkways[index] = walkway
}

pub fn Plan.remove_walkway(edit self, index: Size) {
  require index < @walkways.size

  claim @walkways == (old @walkways).without(index)
  claim self == Plan { ..old self, walkways: @walkways }

  @walkways.remove(index)
}
