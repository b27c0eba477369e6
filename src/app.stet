// The state of the interface, and what the planner can do to it. It knows nothing about the screen.
part laying, marking, slack, stringing

import ./anchors { Anchor, Kind }
import ./cursor { Direction }
import ./extension { Extension }
import ./form { Form }
import ./geometry { Point, Spot }
import ./lights { LightString }
import ./notices
import ./plan { Plan, Refusal, StringId }
import ./site { Site }
import ./walkway

pub table Page | key: Char | title: Str {
  plan         | '1'       | "Plan"
  side         | '2'       | "Side view"
  sheet        | '3'       | "Rental sheet"
}

pub type Mode =
  | browsing
  | paving(corner: Spot)    // The cursor is a new walkway's opposite corner.
  | starting(anchor: Size)  // The next hook begins a new chain.
  | chaining(chain: Size)   // The next hook begins a new string at this chain's end.
  | extending(chain: Size)  // The next hook is added to this chain's last string.
  // The cursor is a new extension's next bend, or its end.
  | laying(outlet: Size, bends: List<Spot>)

pub data App {
  plan: Plan = Plan.new(),
  // The plans that undo and redo go to, with the nearest last.
  past: List<Frozen<Plan>> = [],
  future: List<Frozen<Plan>> = [],
  page: Page = :plan,
  cursor: Spot = Spot { x: 0, y: 0 },
  mode: Mode = :browsing,
  // The walkway that the last key picked, and the one that the key before it did.
  picked_walkway: Size? = none,
  previous_pick: Size? = none,
  // This is none only if the plan has no strings.
  selected: StringId? = none,
  // The piece of that string that the side view is on.
  piece: Size = 1,
  // The piece that it trades slack with, if that isn't the far tail.
  reserve: Size? = none,
  is_zoomed: Bool = false,
  form: Form? = none,
  // What the last key did, or why it did nothing.
  notice: Text = "",
  // Why the last save failed, until one succeeds.
  save_problem: Text? = none,
}

pub fn App.new(take plan: Plan) -> App { App { selected: plan.string_ids().first(), plan } }

spec fn App.has_history_of(self, other: App) -> Bool {
  @plan == other.plan and @past == other.past and @future == other.future
}

// Whether undo leads from this state to the other's plan, and then on through the other's past.
spec fn App.comes_after(self, other: App) -> Bool {
  count = other.past.size
  @past.size == count + 1 and @past[..count] == other.past and @past[count].value == other.plan
}

// The same for redo.
spec fn App.comes_before(self, other: App) -> Bool {
  count = other.future.size
  @future.size == count + 1
    and @future[..count] == other.future
    and @future[count].value == other.plan
}

// This comes before each key's command. A notice lasts until the next key, and so does a pick,
// which that key's command may still use.
pub fn App.begin_key(edit self) {
  @notice.clear()
  @previous_pick = @picked_walkway.take()
}

// A key has one notice at most.
fn App.say(edit self, take notice: Text) { @notice = notice }

// Every change to the plan comes through here. If it's refused, this says why and returns false. If
// it alters the plan, this says what `describe` makes of the plans before and after it.
fn App.change(
  edit self,
  apply: fn(edit Plan) fails Refusal,
  describe: fn(Plan, Plan) -> Text = notices.nothing,
) -> Bool {
  // **Nothing lost.** The plan stays as it was, or else undo leads back to it.
  claim @has_history_of(old self) or result and @comes_after(old self) and @future.is_empty()

  var changed = copy @plan
  apply(edit changed) catch refusal {
    @say(refusal.message())
    return false
  }

  if changed != @plan {
    before = replace(edit @plan, changed)
    @say(describe(before, @plan))
    @repair_selection(before)
    @past.push(Frozen.of(before))
    @future.clear()
  }

  true
}

// A change counts even if it's been undone.
pub fn App.has_made_changes(self) -> Bool { not (@past.is_empty() and @future.is_empty()) }

pub fn App.undo(edit self) {
  claim if (old @past).is_empty() {
    @has_history_of(old self)
  } else {
    (old self).comes_after(self) and @comes_before(old self)
  }

  earlier = @past.pop() else return @say("There's nothing to undo.")
  @future.push(Frozen.of(@plan))
  @restore(earlier.into_owned())
}

pub fn App.redo(edit self) {
  claim if (old @future).is_empty() {
    @has_history_of(old self)
  } else {
    @comes_after(old self) and (old self).comes_before(self)
  }

  later = @future.pop() else return @say("There's nothing to redo.")
  @past.push(Frozen.of(@plan))
  @restore(later.into_owned())
}

// Only a chain that's being hung is carried on, since the anchor that something else started from
// may not be in that plan. No change renumbers the chains unless it adds or removes one.
fn App.restore(edit self, take plan: Plan) {
  before = replace(edit @plan, plan)
  @repair_selection(before)
  if @mode is :extending(chain) | :chaining(chain) and @plan.chains.size == before.chains.size {
    @resume_chain(chain)
  } else {
    @mode = :browsing
  }
}

// A change may have taken away the ground under the cursor, or what was selected.
fn App.repair_selection(edit self, before: Plan) {
  @cursor = Spot { x: min(@cursor.x, @plan.site.width), y: min(@cursor.y, @plan.site.depth) }
  if @selected is some(id) and @plan.has_string(id) {
    if @piece > @plan.string(id).far_tail() { @select(id) }

    // The id may now be another string's. A change to the anchors only carries strings along.
    if @plan.anchors == before.anchors and @plan.string(id).hooks != before.string(id).hooks {
      @reserve = none
    }
  } else {
    @select(@plan.string_ids().last())
  }
}

fn App.select(edit self, id: StringId?) {
  @selected = id
  @piece = 1
  @reserve = none
}

// Ends whatever is being drawn. A walkway or an extension is canceled. A chain stays up, and is
// plugged in if it has come back to an outlet, an extension or a lit chain.
pub fn App.stop_drawing(edit self) {
  if replace(edit @mode, :browsing) is :extending(chain) | :chaining(chain) {
    @select(@plan.last_of(chain))
    if not @plan.is_lit(@plan.chains[chain]) { @plug_in() }
  }
}

// Leaving the plan ends whatever was being drawn on it.
pub fn App.turn_to(edit self, page: Page) {
  @stop_drawing()
  @page = page
}

// Returns the anchor that a command applies to, or says that there's none.
fn App.anchor_here(edit self) -> Size? {
  index = @plan.anchor_at(@cursor)
  if index is none { @say("There's no anchor here.") }
  index
}

// Returns the string that a command applies to, or says that there's none.
fn App.selected_string(edit self) -> StringId? {
  if @selected is none {
    @say("No string is up yet. Press s on an anchor to start one.")
  }

  @selected
}

pub fn App.step(edit self, direction: Direction) {
  @cursor = cursor.stepped(@cursor, direction, @plan)
}

pub fn App.jump(edit self, direction: Direction) {
  if cursor.nearest_anchor(@cursor, direction, @plan) is some(spot) { @cursor = spot }
}

// Moves the cursor through the anchors in the order that they were marked.
pub fn App.cycle_anchors(edit self, by: Int) {
  if @plan.anchors.is_empty() { return }
  next = if @plan.anchor_at(@cursor) is some(index) { index + by } else { 0 }
  @cursor = @plan.anchors[next.floor_mod(@plan.anchors.size)].point.spot
}
