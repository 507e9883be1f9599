// Finds cheap free routes for files, given how often each is wanted.
//
// This is Huffman coding with letters of unequal cost, for which no fast exact method is known. A
// best tree can be built by visiting the free spots from the cheapest up, and giving each either
// the most wanted file that's left or a submenu. A beam search makes those decisions, so the answer
// is good, but isn't always the best.
import ./effort { Costs }
import ./layout { Layout, Route, max_depth }
import ./tree { Menu }

// A free position, and the effort of selecting it. Using a menu's end makes a new end after it.
// `depth` is the size of its route, and is a byte because copying spots is most of the work.
data Spot { effort: Int, menu: Size, position: Size, depth: u8, is_end: Bool }

fn Spot.can_hold_menu(self) -> Bool { @depth < max_depth }

// Of spots that tie, those that can only hold a file are used first.
fn Spot.order(self) -> (Int, Bool) { (@effort, @can_hold_menu()) }

// A tree that's partly built. `free` has the cheapest spots first. `menus` has the spot that opens
// each new menu, and they're numbered from `first_new_menu`.
data Draft {
  free: List<Spot>,
  first_new_menu: Size,
  menus: List<Spot> = [],
  files: List<Spot> = [],
  spent: Int = 0,
  estimate: F64 = 0,
}

// How much weight to give to leaving room for later files. The estimate supposes that all room gets
// used, which is far from true when presses are dear and files are few, so several are tried.
const thrifts: List<F64> = [1.0, 0.85, 0.7, 0.55, 0.4, 0.2, 0.0]

// Returns a route for each weight, which have to be in descending order. None of the routes is in
// the way of another, or of a file in `layout`.
pub fn routes_for(layout: Layout, weights: [Int], costs: Costs) -> List<Route> {
  if weights.is_empty() { return [] }

  menus = tree.menus(layout)
  free = openings(menus).map(opening => Spot {
    effort: costs.effort(menus[opening.menu].route) + costs.effort([opening.position]),
    menu: opening.menu,
    position: opening.position,
    depth: u8(menus[opening.menu].route.size + 1),
    is_end: opening.is_end,
  })

  start = Draft { free: free.sorted_by(spot => spot.order()), first_new_menu: menus.size }
  drafts = thrifts.map(thrift => best_draft(start, weights, costs, thrift))
  best = drafts.min_by(draft => draft.spent) else panic("there's a draft for each thrift")

  var menu_routes = menus.map(menu => menu.route)
  for spot in best.menus { menu_routes.push(menu_routes[spot.menu] + [spot.position]) }
  best.files.map(spot => menu_routes[spot.menu] + [spot.position])
}

// A position that nothing uses: a blank, or the one after a menu's last choice, which `is_end`.
data Opening { menu: Size, position: Size, is_end: Bool }

// Leaves out those that are too deep for a new route.
fn openings(menus: [Menu]) -> List<Opening> {
  claim every opening in result {
    opening.menu < menus.size and menus[opening.menu].route.size < max_depth
  }

  var openings = List<Opening>()
  for index, menu in menus {
    if menu.route.size >= max_depth { continue }

    for position, choice in menu.choices {
      if choice is :blank {
        openings.push(Opening { menu: index, position, is_end: false })
      }
    }

    openings.push(Opening { menu: index, position: menu.choices.size, is_end: true })
  }

  openings
}

fn best_draft(start: Draft, weights: [Int], costs: Costs, thrift: F64) -> Draft {
  // The work grows with the width and with the square of the number of files.
  width = (1_000 / weights.size).clamp(2, 50)
  decay = decay_for(costs)

  var beam: List<Draft> = [start]
  for done in 0..weights.size {
    var next = List<Draft>()
    for draft in take beam {
      next.append(ways_to_place(draft, weights[done..], costs, decay, thrift))
    }

    next.sort_by(draft => draft.estimate)
    next.dedup_by(draft => (draft.spent, draft.estimate))
    next.truncate(width)
    beam = next
  }

  beam[0]
}

// The first weight's file can take the cheapest spot, or go deeper and leave more room for the
// rest. The estimate falls and then rises as it goes deeper, so this stops once it's rising.
fn ways_to_place(
  take draft: Draft,
  weights: [Int],
  costs: Costs,
  decay: F64,
  thrift: F64,
) -> List<Draft> {
  weight_left = weights[1..].sum()
  var ways = List<Draft>()
  for _ in weights {
    var way = copy draft
    spot = way.take_cheapest(costs)
    way.files.push(spot)
    way.spent += weights[0] * spot.effort
    way.free.truncate(weights.size)  // The files that are left can't reach the others.
    way.estimate = F64(way.spent) + thrift * F64(weight_left) * way.scarcity(costs, decay)

    is_rising = ways.last() is some(last) and way.estimate > last.estimate
    ways.push(way)
    if is_rising or not spot.can_hold_menu() { break }
    draft.open_cheapest(costs)
  }

  ways
}

fn Draft.take_cheapest(edit self, costs: Costs) -> Spot {
  spot = @free.remove(0)
  if spot.is_end {
    @add_free(Spot { ..spot, effort: spot.effort + costs.pass(), position: spot.position + 1 })
  }

  spot
}

// Puts a submenu in each of the spots that tie for cheapest.
fn Draft.open_cheapest(edit self, costs: Costs) {
  effort = @free[0].effort
  while @free[0].effort == effort {
    menu = @first_new_menu + @menus.size
    spot = @take_cheapest(costs)
    @menus.push(spot)
    @add_free(Spot {
      effort: effort + costs.press,
      menu,
      position: 0,
      depth: spot.depth + 1,
      is_end: true,
    })
  }
}

fn Draft.add_free(edit self, spot: Spot) {
  @free.insert(@free.partition_point(other => other.order() <= spot.order()), spot)
}

// The extra effort that each later download pays for the room that's been used up. By Kraft's
// inequality, a spot is worth exp(-decay * effort) of a whole empty tree.
fn Draft.scarcity(self, costs: Costs, decay: F64) -> F64 {
  // An end stands for all that follow.
  end_factor = 1.0 / (1.0 - (-decay * F64(costs.pass())).exp())
  cheapest = @free[0].effort  // Measuring from this keeps the sum from rounding to 0.
  var room = 0.0
  for spot in @free {
    room += (-decay * F64(spot.effort - cheapest)).exp()
      * if spot.is_end { end_factor } else { 1.0 }
  }

  F64(cheapest) - room.ln() / decay
}

// The rate at which a press and a pass share a tree's room between them, found by bisection.
fn decay_for(costs: Costs) -> F64 {
  var low = 0.0, high = 1.0
  for _ in 0..50 {
    middle = (low + high) / 2.0
    room = (-middle * F64(costs.press)).exp() + (-middle * F64(costs.pass())).exp()
    if room > 1.0 { low = middle } else { high = middle }
  }

  high
}
