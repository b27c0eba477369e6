import ./fixtures { anchor, extended, first, marked, strung }

fn loads(plan: Plan) -> List<Power> { supplies(plan).map(supply => supply.load) }

test "an outlet supplies every string of every chain that starts at it" {
  var plan = strung()
  expect loads(plan) == [330]
  plan.start_chain(0, 1)
  expect loads(plan) == [440]
}

test "a chain that ends at a second outlet draws nothing from it" {
  var plan = strung()
  plan.add_anchor(anchor(:outlet(1800), 1200, 400))
  plan.chain_string(0, 4)
  plan.chain_string(0, 3)
  expect loads(plan) == [550, 0]
}

test "taking down a string cuts off the ones after it, until it's hung again" {
  var plan = strung()
  plan.remove_string(first)
  expect loads(plan) == [0]
  plan.start_chain(0, 2)
  expect loads(plan) == [220]
  expect plan.plug_in(0) == 0 and loads(plan) == [330] and plan.chains.size == 1
}

test "a chain that's hung back to an outlet is turned around" {
  var plan = marked()
  plan.start_chain(3, 2)
  plan.chain_string(0, 1)
  expect plan.plug_in(0) fails :no_socket
  plan.add_hook(0, 0)
  expect loads(plan) == [0]
  expect plan.plug_in(0) == 0 and loads(plan) == [330]
  expect plan.plug_in(0) fails :plugged_in
}

test "a chain that's hung back to a lit one joins it" {
  var plan = marked()
  plan.start_chain(0, 1)
  plan.start_chain(3, 1)
  expect plan.plug_in(1) == 0 and loads(plan) == [330]
  expect plan.chains[0].end() == plan.anchors[3].point
}

test "a loop of strings can't power itself" {
  var plan = marked()
  plan.start_chain(1, 2)
  plan.chain_string(0, 1)
  expect plan.plug_in(0) fails :no_socket
}

// Returns the load on the one outlet, and on its first extension.
fn both_loads(plan: Plan) -> (Power, Power) { (loads(plan)[0], carried(plan, plan.extensions[0])) }

test "an extension carries the chains that start at its end, and so does its outlet" {
  var plan = extended()
  expect both_loads(plan) == (0, 0)
  plan.start_chain(2, 3)
  plan.start_chain(0, 1)
  plan.start_chain(2, 1)
  plan.chain_string(2, 0)
  expect both_loads(plan) == (440, 330)
  expect supplies(plan)[0].strings == plan.string_ids()
  plan.remove_extension(0)
  expect loads(plan) == [110] and plan.chains.size == 3
}

test "an extension takes nothing from another outlet" {
  var plan = extended()
  plan.add_anchor(anchor(:outlet(1800), 1200, 400))
  plan.add_extension(4, [], 3)
  plan.start_chain(3, 0)
  plan.start_chain(2, 3)
  expect loads(plan) == [110, 330]
}

test "a chain that passes an extension's end takes nothing from it, until it's split there" {
  var plan = extended()
  plan.start_chain(1, 2)
  plan.chain_string(0, 3)
  expect both_loads(plan) == (0, 0)
  expect plan.plug_in(0) fails :no_socket
  plan.remove_string(first)
  expect both_loads(plan) == (110, 110)
  expect plan.plug_in(0) fails :plugged_in
}

test "a chain is connected to an extension, or to a chain that it lights" {
  var plan = extended()
  plan.start_chain(1, 2)
  expect plan.plug_in(0) == 0 and both_loads(plan) == (110, 110)
  plan.start_chain(3, 1)
  expect plan.plug_in(1) == 0 and both_loads(plan) == (330, 330)
}

expect not Supply { outlet: 0, strings: [], load: 330, limit: 330 }.is_overloaded()
expect Supply { outlet: 0, strings: [], load: 330.1, limit: 330 }.is_overloaded()
