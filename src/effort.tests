const one_switch: Costs = Costs { switches: 1, wait: 3, press: 10 }
const two_switches: Costs = Costs { switches: 2, wait: 3, press: 10 }

expect one_switch.steps([2, 0]) == [:wait, :wait, :select, :select]
expect one_switch.effort([2, 0]) == 26
expect two_switches.steps([2, 0]) == [:next, :next, :select, :select]
expect two_switches.effort([2, 0]) == 40

test "a route's effort is what its steps cost" (costs: Costs, positions: List<u8>) {
  route: List<Size> = positions.map(position => Size(position))
  steps = costs.steps(route)
  waits = steps.count(step => step is :wait)
  expect costs.effort(route) == waits * costs.wait + (steps.size - waits) * costs.press
}
