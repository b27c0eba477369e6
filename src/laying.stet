// Laying an extension, one bend at a time. It's not in the plan until it ends at an anchor.
part of app

pub fn App.start_extension(edit self) {
  if @plan.anchor_at(@cursor) is some(index) and @plan.anchors[index].kind is :outlet(_) {
    @mode = :laying(index, [])
  } else {
    @say(Refusal.not_from_outlet.message())
  }
}

// Adds a bend on a bare spot, or ends the extension at the anchor that's there.
pub fn App.lay_here(edit self) {
  :laying(outlet, bends) = copy @mode else return
  if @plan.anchor_at(@cursor) is some(end) {
    if @change((edit draft) => draft.add_extension(outlet, bends, end)) { @mode = :browsing }
  } else {
    @mode = :laying(outlet, bends + [@cursor])
  }
}

pub fn App.drop_bend(edit self) {
  if edit @mode is :laying(_, bends) and bends.pop() is none { @say("There's no bend to drop.") }
}

// Returns the extension that's being laid, as far as the cursor. It goes up an anchor that's there,
// unless that's an outlet.
pub fn App.pending_extension(self) -> Extension? {
  :laying(outlet, bends) = @mode else return none
  here = @plan.anchors.first_where(anchor => {
    anchor.point.spot == @cursor and anchor.kind is not :outlet(_)
  })

  end = here?.point else Point { spot: @cursor, height: 0 }
  Extension { outlet: @plan.anchors[outlet].point, bends, end }
}
