import ./fixtures { anchor, first, marked, strung }

fn loads(plan: Plan) -> List<Power> { supplies(plan).map(supply => supply.load) }

test "an outlet supplies every string of every chain that starts at it" {
  var plan = strung()
  expect loads(plan) == [330]
  plan.start_chain(0, 1)
  expect loads(plan) == [440]
}

test "a chain that ends at a second outlet draws nothing from it" {
  var plan = strung()
  plan.add_anchor(anchor(:outlet(1800), 1200, 400))
  plan.chain_string(0, 4)
  plan.chain_string(0, 3)
  expect loads(plan) == [550, 0]
}

test "taking down a string cuts off the ones after it, until it's hung again" {
  var plan = strung()
  plan.remove_string(first)
  expect loads(plan) == [0]
  plan.start_chain(0, 2)
  expect loads(plan) == [220]
  expect plan.plug_in(0) == 0 and loads(plan) == [330] and plan.chains.size == 1
}

test "a chain that's hung back to an outlet is turned around" {
  var plan = marked()
  plan.start_chain(3, 2)
  plan.chain_string(0, 1)
  expect plan.plug_in(0) fails :no_socket
  plan.add_hook(0, 0)
  expect loads(plan) == [0]
  expect plan.plug_in(0) == 0 and loads(plan) == [330]
  expect plan.plug_in(0) fails :plugged_in
}

test "a chain that's hung back to a lit one joins it" {
  var plan = marked()
  plan.start_chain(0, 1)
  plan.start_chain(3, 1)
  expect plan.plug_in(1) == 0 and loads(plan) == [330]
  expect plan.chains[0].end() == plan.anchors[3].point
}

test "a loop of strings can't power itself" {
  var plan = marked()
  plan.start_chain(1, 2)
  plan.chain_string(0, 1)
  expect plan.plug_in(0) fails :no_socket
}

expect not Supply { outlet: 0, strings: [], load: 330, limit: 330 }.is_overloaded()
expect Supply { outlet: 0, strings: [], load: 330.1, limit: 330 }.is_overloaded()
