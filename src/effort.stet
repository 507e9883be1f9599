// What it costs a gamer to work a scanning menu, and to relearn one.
import json { Json }

// Costs are relative, so they can be in any unit.
pub type Cost = Int where 1 <= it <= 1_000
pub type SwitchCount = Int where 1 <= it <= 2

// `wait` is the cost of letting one choice go by, and `press` is the cost of one press of a switch.
pub data Costs { switches: SwitchCount, wait: Cost, press: Cost }
pub Costs is Json

pub const default_costs: Costs = Costs { switches: 1, wait: 10, press: 20 }

pub type MoveLimit = Int where 1 <= it <= 1_000
pub type RelearnCost = Int where 0 <= it <= 1_000_000

// How much one proposal may change. `relearn` is what each move costs, in the unit of the costs.
pub data Pace { max_moves: MoveLimit, relearn: RelearnCost }
pub Pace is Json

pub const default_pace: Pace = Pace { max_moves: 1_000, relearn: 0 }

// The cost of passing over one choice. With one switch the gamer waits for the light to move on,
// and with two they move it by pressing the second switch.
pub fn Costs.pass(self) -> Cost {
  claim result == if @switches == 1 { @wait } else { @press }

  if @switches == 1 { @wait } else { @press }
}

// In each menu, the gamer passes over the earlier choices and then presses once.
pub spec fn effort_of(route: [Size], costs: Costs) -> Int {
  route.sum(position => position * costs.pass() + costs.press)
}

pub fn Costs.effort(self, route: [Size]) -> Int {
  claim result == effort_of(route, self)

  route.sum(position => position * @pass() + @press)
}

// `next` is a press of the second switch.
pub type Step = wait | next | select
pub Step is Json

// The step that passes over one choice.
pub spec fn pass_step(switches: Int) -> Step {
  if switches == 1 { :wait } else { :next }
}

pub spec fn passes(count: Int, switches: Int) -> [Step] {
  range_list(0, count).map(_ => pass_step(switches))
}

// The exact steps for a route. They depend on the number of switches, and not on the costs.
pub spec fn steps_for(route: [Size], switches: Int) -> [Step] {
  position = route.last() else return []
  steps_for(route[..route.size - 1], switches) + passes(position, switches) + [:select]
}

spec fn cost_of(steps: [Step], costs: Costs) -> Int {
  steps.sum(step => if step is :wait { costs.wait } else { costs.press })
}

// What the gamer does to follow a route.
pub fn Costs.steps(self, route: [Size]) -> List<Step> {
  claim result == steps_for(route, @switches)

  // The effort that proposals lower is what the gamer's waits and presses really cost.
  claim cost_of(result, self) == effort_of(route, self)

  var steps = List<Step>()
  for depth, position in route {
    invariant cost_of(steps, self) == effort_of(route[..depth], self)

    steps.grow_by(position, if @switches == 1 { :wait } else { :next })
    steps.push(:select)
  }

  steps
}
