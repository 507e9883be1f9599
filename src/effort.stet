// What it costs a gamer to work a scanning menu.
import json { Json }

// Costs are relative, so they can be in any unit.
pub type Cost = Int where 1 <= it <= 1_000
pub type SwitchCount = Int where 1 <= it <= 2

// `wait` is the cost of letting one choice go by, and `press` is the cost of one press of a switch.
pub data Costs { switches: SwitchCount, wait: Cost, press: Cost }
pub Costs is Json

pub const default_costs: Costs = Costs { switches: 1, wait: 10, press: 20 }
