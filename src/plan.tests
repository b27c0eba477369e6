import ./fixtures { anchor, first, marked, strung }

test "anchors are numbered by kind" {
  var plan = marked()
  expect [0, 1, 2, 3].map(index => plan.anchor_name(index)) == ["O1", "T1", "T2", "T3"]
  plan.remove_anchor(1)
  expect plan.anchor_at(Spot { x: 800, y: 0 }) == 1 and plan.anchor_name(1) == "T1"
}

test "an anchor needs a free spot in the courtyard" {
  var plan = marked()
  expect plan.add_anchor(anchor(:pole, 400, 0, 100)) fails :spot_taken
  expect plan.add_anchor(anchor(:pole, 1201, 0)) fails :outside
  expect plan.replace_anchor(2, anchor(:tree, 400, 0)) fails :spot_taken
  expect plan.replace_anchor(2, anchor(:tree, 0, 801)) fails :outside
  plan.replace_anchor(1, anchor(:tree, 400, 0, 350))
  expect plan.anchors[1].point.height == 350
}

test "a string is the shortest that reaches, and grows with its hooks" {
  var plan = marked()
  plan.start_chain(0, 1)
  expect plan.string(first).pieces == [0, 404, 96]
  plan.add_hook(0, 2)
  expect plan.string(first).pieces == [0, 404, 404, 192]
  plan.add_hook(0, 0)
  plan.add_hook(0, 2)
  expect plan.string(first).pieces == [0, 404, 404, 808, 808, 76]
  expect plan.add_hook(0, 3) fails :too_short(300)
  expect plan.add_hook(0, 2) fails :same_anchor
  expect plan.start_chain(1, 1) fails :same_anchor
}

test "a string can be swapped for any length that reaches" {
  var plan = strung()
  plan.set_length(first, 2500)
  expect plan.string(first).pieces == [0, 404, 404, 1692]
  expect plan.set_length(first, 500) fails :too_short(300)
}

test "strings follow an anchor, unless one can't reach" {
  var plan = strung()
  plan.replace_anchor(2, anchor(:tree, 750, 0))
  expect plan.chains[0].strings.map(string => copy string.pieces)
    == [[0, 404, 354, 242], [0, 454, 46]]
  expect plan.replace_anchor(2, anchor(:tree, 650, 0)) fails :too_short(50)
  expect plan.remove_anchor(1) fails :anchor_in_use
}

test "unhooking takes down one span, and then one string, at a time" {
  var plan = strung()
  plan.remove_last_hook(0)
  expect plan.string_ids() == [first] and plan.string(first).hooks.size == 3
  plan.remove_last_hook(0)
  plan.remove_last_hook(0)
  expect plan.chains.is_empty()
}

test "the strings after one that's taken down stay up" {
  var plan = strung()
  expect plan.string_ids().map(id => id.name()) == ["S1.1", "S1.2"]
  plan.remove_string(first)
  expect plan.string_ids() == [first] and plan.chains[0].start() == plan.anchors[2].point
}
