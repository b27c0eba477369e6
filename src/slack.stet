// Working on one string in the side view.
part of app

pub fn App.move_along(edit self, by: Int) {
  id = @selected else return
  @piece = (@piece + by).clamp(0, @plan.string(id).far_tail())
}

// Returns the piece that slack is taken from and given to.
pub fn App.reserve_of(self, string: LightString) -> Size { @reserve else string.far_tail() }

// Whether as much slack as there is, up to `amount`, has gone from one piece of the string to
// another, and nothing else in the plan has changed.
spec fn has_shifted(
  plan: Plan,
  before: Plan,
  id: StringId,
  from: Size,
  to: Size,
  amount: Size,
) -> Bool {
  before.has_string(id) and plan.differs_only_in(before, id) and {
    (now, was) = (plan.string(id), before.string(id))
    moved = if from == to { 0 } else { min(amount, was.slack_in(from)) }
    now.hooks == was.hooks and now.coils == was.coils and every piece, cord in now.pieces {
      cord
        == was.pieces[piece] + if piece == from { -moved } else if piece == to { moved } else { 0 }
    }
  }
}

// Lets this much more cord into the current piece, or as much as the reserve can spare.
pub fn App.loosen(edit self, amount: Size) {
  claim if old @selected is some(id) {
    has_shifted(
      @plan,
      old @plan,
      id,
      (old self).reserve_of((old @plan).string(id)),
      old @piece,
      amount,
    )
  }

  id = @selected else return
  @shift_slack(id, @reserve_of(@plan.string(id)), @piece, amount)
}

pub fn App.tighten(edit self, amount: Size) {
  claim if old @selected is some(id) {
    has_shifted(
      @plan,
      old @plan,
      id,
      old @piece,
      (old self).reserve_of((old @plan).string(id)),
      amount,
    )
  }

  id = @selected else return
  @shift_slack(id, @piece, @reserve_of(@plan.string(id)), amount)
}

fn App.shift_slack(edit self, id: StringId, from: Size, to: Size, amount: Size) {
  if from == to {
    return @say("This is the reserve. Go to another span or tail first.")
  }

  available = @plan.string(id).slack(from)
  if available == 0 {
    return @say("The {@plan.piece_name(id, from)} has no slack left.")
  }

  _ = @change((edit draft) => draft.shift_slack(id, from, to, min(amount, available)))
}

// Coils the current piece, or lets it down.
pub fn App.toggle_coil(edit self) {
  claim if old @selected is some(id) {
    if (old @plan).string(id).is_span(old @piece) {
      @has_history_of(old self)
    } else {
      @plan.is_toggled(old @plan, id, old @piece) and @comes_after(old self)
    }
  }

  id = @selected else return
  piece = @piece
  _ = @change((edit draft) => draft.toggle_coil(id, piece))
}
