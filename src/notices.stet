// What the status line says of a change that did more to the strings than the planner asked for.
// Each function compares the plans before and after it, and returns no words if nothing needs
// saying.
import ./plan { Plan }
import ./units { meters }

pub fn nothing(_before: Plan, _after: Plan) -> Text { "" }

// Names the first string whose spans gave up some slack, for want of cord.
pub fn tightening(before: Plan, after: Plan) -> Text {
  tighter = before.string_ids()
      .first_where(id => after.string(id).is_tighter_than(before.string(id)))
    else return ""
  "{tighter.name()} is pulled tighter."
}

// A new hook may swap its string for a longer one, pull it tighter, or both.
pub fn new_hook(before: Plan, after: Plan) -> Text {
  [swap(before, after), tightening(before, after)].filter(words => not words.is_empty()).join(" ")
}

fn swap(before: Plan, after: Plan) -> Text {
  swapped = before.string_ids()
      .first_where(id => after.string(id).length != before.string(id).length)
    else return ""
  "{swapped.name()} is now {meters(after.string(swapped).length)}. Undo swaps it back."
}
