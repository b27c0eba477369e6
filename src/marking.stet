// Marking, changing and erasing anchors and walkways, and the forms for those and the settings.
part of app

pub fn App.mark_anchor(edit self, kind: Kind) {
  height = if kind is :outlet(_) { 40 } else { 300 }
  anchor = Anchor { kind, point: Point { spot: @cursor, height } }
  @form = form.for_anchor("New {anchors.noun(kind)}", anchor, none)
}

pub fn App.finish_walkway(edit self, corner: Spot) {
  area = walkway.between(corner, @cursor)
    else return @say("Move across and down to the opposite corner.")
  _ = @change((edit draft) => draft.add_walkway(area))
  @mode = :browsing
}

// Goes through the walkways in the order that they were marked, since the cursor can't reach one
// that's covered.
pub fn App.pick_walkway(edit self) {
  if @plan.walkways.is_empty() { return @say("There's no walkway.") }
  @picked_walkway = if @previous_pick is some(index) {
    (index + 1) % @plan.walkways.size
  } else {
    0
  }
}

// What the planner is about to change or erase.
type Target = anchor(index: Size) | walkway(index: Size)

// Returns the walkway that was just picked, or else the anchor under the cursor, or else the
// walkway there, or says that there's none.
fn App.target_here(edit self) -> Target? {
  if @previous_pick is some(index) { return :walkway(index) }
  if @plan.anchor_at(@cursor) is some(index) { return :anchor(index) }
  if cursor.walkway_at(@cursor, @plan) is some(index) { return :walkway(index) }
  @say("There's no anchor or walkway here.")
  none
}

pub fn App.edit_here(edit self) {
  target = @target_here() else return
  @form = match target {
    :anchor(index) =>
      form.for_anchor("Change {@plan.anchor_name(index)}", @plan.anchors[index], index)
    :walkway(index) => form.for_walkway(@plan.walkways[index], index)
  }
}

// An extension that ends at the anchor is erased in its place.
pub fn App.remove_here(edit self) {
  target = @target_here() else return
  _ = @change((edit draft) => match target {
    :anchor(index) => if draft.extension_at(draft.anchors[index].point) is some(ending_here) {
      draft.remove_extension(ending_here)
    } else {
      draft.remove_anchor(index)
    }
    :walkway(index) => draft.remove_walkway(index)
  })
}

pub fn App.edit_site(edit self) { @form = form.for_site(@plan.site) }

// The form stays open if its answers are refused.
pub fn App.submit_form(edit self) {
  answered = @form else return
  is_done = match answered.subject {
    :anchor(kind, index) => @put_anchor(answered.anchor(kind), index)
    :walkway(index) => {
      area = answered.walkway()
      @change((edit draft) => draft.replace_walkway(index, area))
    }
    :site => @put_site(answered.site())
  } catch invalid {
    @say(invalid.message)
    false
  }

  if is_done { @form = none }
}

// The plan doesn't know of the bends of an extension that's still being laid.
fn App.put_site(edit self, site: Site) -> Bool {
  strands_bend = @mode is :laying(_, bends) and bends.any(bend => not site.contains(bend))
  @change((edit draft) => {
    draft.set_site(site)
    if strands_bend { fail Refusal.bend_outside(draft.extensions.size) }
  })
}

fn App.put_anchor(edit self, anchor: Anchor, index: Size?) -> Bool {
  is_done = if index is some(existing) {
    @change((edit draft) => draft.replace_anchor(existing, anchor), notices.tightening)
  } else {
    @change((edit draft) => draft.add_anchor(anchor))
  }

  if is_done { @cursor = anchor.point.spot }
  is_done
}
