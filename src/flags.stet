// What's wrong with a plan.
import ./covers
import ./extension { extension_name }
import ./headroom
import ./plan { Plan, StringId }
import ./power { Supply }
import ./units { Power, meters, watts }

pub type Flag =
  | low(id: StringId, piece: Size, height: Size)
  | grounded(id: StringId, span: Size)
  | trailing(id: StringId, tail: Size, on_ground: Size)
  | dark(id: StringId)
  | overloaded(Supply)
  | on_walkway(extension: Size, length: Size)
  | overloaded_extension(extension: Size, load: Power)

pub fn Flag.is_low(self, id: StringId, piece: Size) -> Bool {
  self is :low(flagged, flagged_piece, _) and flagged == id and flagged_piece == piece
}

// Returns the span or tail that a flag is about.
spec fn Flag.piece(self) -> Size? {
  match self {
    :low(_, piece, _) | :grounded(_, piece) | :trailing(_, piece, _) => piece
    :dark(_) | :overloaded(_) | :on_walkway(_, _) | :overloaded_extension(_, _) => none
  }
}

// Whether each piece has one flag at most, and they come first, in the order of the pieces.
spec fn are_in_order(found: [Flag]) -> Bool {
  every i in 0..found.size {
    every j in 0..i {
      if found[i].piece() is some(later) { found[j].piece() is some(earlier) and earlier < later }
    }
  }
}

pub fn for_string(plan: Plan, id: StringId) -> List<Flag> {
  require plan.has_string(id)

  // **Head height.** Every span or tail that's below it over any walkway is flagged.
  claim every piece in 0..plan.string(id).pieces.size {
    every walkway in plan.walkways {
      if headroom.over(plan.string(id), piece, walkway, plan.site.bulbs.drop) is some(height)
          and height < plan.site.head_height {
        result.any(flag => flag.is_low(id, piece))
      }
    }
  }

  // **Tripping.** Every tail is flagged if its cord on the ground could reach a walkway.
  claim every piece in 0..plan.string(id).pieces.size {
    if headroom.could_trip(plan, plan.string(id), piece) {
      result.any(flag => flag.piece() == piece)
    }
  }

  // **No false alarms.** Each flag is this string's, and what it says is so.
  claim every flag in result {
    match flag {
      :low(flagged, piece, height) => flagged == id
        and piece < plan.string(id).pieces.size
        and headroom.least(plan, plan.string(id), piece) == height
        and height < plan.site.head_height
      :grounded(flagged, span) => flagged == id
        and plan.string(id).is_span(span)
        and headroom.is_grounded(plan.string(id), span)
      :trailing(flagged, tail, on_ground) => flagged == id
        and headroom.could_trip(plan, plan.string(id), tail)
        and on_ground == headroom.cord_on_ground(plan.string(id), tail)
      :dark(flagged) => flagged == id
      :overloaded(_) | :on_walkway(_, _) | :overloaded_extension(_, _) => false
    }
  }

  claim are_in_order(result)

  // A span that's on the ground is flagged, as that or as too low.
  claim every span in 0..plan.string(id).pieces.size {
    if headroom.is_grounded(plan.string(id), span) {
      result.any(flag => flag == :grounded(id, span) or flag.is_low(id, span))
    }
  }

  // **Dark.** A string is flagged just when its chain starts at no outlet or extension.
  claim result.has(:dark(id)) == not plan.has_power(plan.chains[id.chain])

  string = plan.string(id)
  var found = List<Flag>()
  for piece in 0..string.pieces.size {
    invariant every flag in found { flag.piece() is some(done) and done < piece }
    invariant every done in 0..piece {
      if headroom.could_trip(plan, string, done) { found.any(flag => flag.piece() == done) }
    }

    if headroom.clearance(plan, string, piece) is :too_low(height) {
      found.push(:low(id, piece, height))
    } else if headroom.is_grounded(string, piece) {
      found.push(:grounded(id, piece))
    } else if headroom.trailing(plan, string, piece) is some(on_ground) {
      found.push(:trailing(id, piece, on_ground))
    }
  }

  if not plan.is_lit(plan.chains[id.chain]) { found.push(:dark(id)) }
  found
}

fn for_extension(plan: Plan, index: Size) -> List<Flag> {
  require index < plan.extensions.size

  extension = plan.extensions[index]
  var found = List<Flag>()
  if covers.length_on(extension, plan.walkways) is some(length) {
    found.push(:on_walkway(index, length))
  }

  load = power.carried(plan, extension)
  if load > plan.site.extension_limit { found.push(:overloaded_extension(index, load)) }
  found
}

pub fn for_plan(plan: Plan) -> List<Flag> {
  // No string is passed over.
  claim every id: StringId {
    if plan.has_string(id) {
      every flag in for_string(plan, id) { result.has(flag) }
    }
  }

  // The strings that are flagged as dark are just those that are in no outlet's load.
  claim every id: StringId {
    result.has(:dark(id)) == (plan.has_string(id) and not plan.has_power(plan.chains[id.chain]))
  }

  // No outlet is overloaded without a flag.
  claim every supply in power.supplies(plan) {
    if supply.load > supply.limit { result.has(:overloaded(supply)) }
  }

  // **Underfoot.** No extension touches a walkway without a flag. Nor is one overloaded without.
  claim every index, extension in plan.extensions {
    if covers.touches(extension, plan.walkways) {
      result.any(flag => flag is :on_walkway(flagged, _) and flagged == index)
    }
  }

  claim every index, extension in plan.extensions {
    load = power.carried(plan, extension)
    if load > plan.site.extension_limit { result.has(:overloaded_extension(index, load)) }
  }

  // Nothing else is flagged.
  claim every flag in result {
    match flag {
      :overloaded(supply) => power.supplies(plan).has(supply) and supply.load > supply.limit
      :on_walkway(index, _) =>
        plan.extensions.get(index) is some(extension) and covers.touches(extension, plan.walkways)
      :overloaded_extension(index, load) => plan.extensions.get(index) is some(extension)
        and load == power.carried(plan, extension)
        and load > plan.site.extension_limit
      else => any id: StringId { plan.has_string(id) and for_string(plan, id).has(flag) }
    }
  }

  ids = plan.string_ids()
  var found = List<Flag>()
  for at, id in ids {
    invariant every done in ids[..at] {
      every flag in for_string(plan, done) { found.has(flag) }
    }

    invariant every other: StringId {
      found.has(:dark(other))
        == (ids[..at].has(other) and not plan.has_power(plan.chains[other.chain]))
    }

    found.append(for_string(plan, id))
  }

  overloads = power.supplies(plan).filter(supply => supply.is_overloaded())
  found += overloads.map(supply => Flag.overloaded(supply))
  for index in 0..plan.extensions.size { found.append(for_extension(plan, index)) }
  found
}

pub fn Flag.message(self, plan: Plan) -> Text {
  match self {
    :low(id, piece, height) =>
      "{id.name()} {plan.piece_name(id, piece)} hangs to {meters(height)} over a walkway."
    :grounded(id, span) => "{id.name()} {plan.piece_name(id, span)} lies on the ground."
    :trailing(id, tail, on_ground) => "{id.name()} {plan.piece_name(id, tail)} has {meters(on_ground)} on the ground near a walkway."
    :dark(id) if id.position == 0 => "{id.name()} isn't plugged in."
    :dark(id) => {
      head = StringId { ..id, position: 0 }
      "{id.name()} has no power, as {head.name()} isn't plugged in."
    }
    :overloaded(supply) => "{plan.anchor_name(supply.outlet)} has {watts(supply.load)} on a limit of {watts(supply.limit)}."
    :on_walkway(index, length) => "{extension_name(index)} has {meters(length)} on a walkway."
    :overloaded_extension(index, load) =>
      "{extension_name(index)} has {watts(load)} on a limit of {watts(plan.site.extension_limit)}."
  }
}
