// What it costs a gamer to work a scanning menu.
import json { Json }

// Costs are relative, so they can be in any unit.
pub type Cost = Int where 1 <= it <= 1_000
pub type SwitchCount = Int where 1 <= it <= 2

// `wait` is the cost of letting one choice go by, and `press` is the cost of one press of a switch.
pub data Costs { switches: SwitchCount, wait: Cost, press: Cost }
pub Costs is Json

pub const default_costs: Costs = Costs { switches: 1, wait: 10, press: 20 }

// The cost of passing over one choice. With one switch the gamer waits for the light to move on,
// and with two they move it by pressing the second switch.
pub fn Costs.pass(self) -> Cost {
  claim result == if @switches == 1 { @wait } else { @press }

  if @switches == 1 { @wait } else { @press }
}

// In each menu, the gamer passes over the earlier choices and then presses once.
pub spec fn effort_of(route: [Size], costs: Costs) -> Int {
  route.sum(position => position * costs.pass() + costs.press)
}

pub fn Costs.effort(self, route: [Size]) -> Int {
  claim result == effort_of(route, self)

  route.sum(position => position * @pass() + @press)
}

// `next` is a press of the second switch.
pub type Step = wait | next | select
pub Step is Json

// What the gamer does to follow a route.
pub fn Costs.steps(self, route: [Size]) -> List<Step> {
  var steps = List<Step>()
  for position in route {
    steps.grow_by(position, if @switches == 1 { :wait } else { :next })
    steps.push(:select)
  }

  steps
}
