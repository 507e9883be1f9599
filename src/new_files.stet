// Chooses the route for a new file. Handlers ask by `Viewer.route_for_new_file`, which supplies the
// gamer's last change.
import ./effort { Costs }
import ./layout { Layout, Origins, Route, max_depth }

const short_menu_size = 6

// The cheapest route that's free, so that a new file moves nothing. Those that an undo of the last
// change would give back count as taken.
pub fn route_for_new_file(layout: Layout, costs: Costs, last_change: Origins) -> Route {
  claim result.size <= 40
  claim not layout.would_block(last_change, result)

  var taken = layout.routes.values()
  for file, held in last_change {
    if layout.has(file) { taken.push(held) }
  }

  taken.sort()
  route = cheapest_behind([], taken, costs) else panic("the top menu always has an end")
  if layout.would_block(last_change, route) {
    panic("a new file keeps off the routes that are held")
  }

  route
}

// `taken` has the routes that begin with `menu`, in order. Unlike a layout's, they may overlap.
//
// Nothing can be put under a file later, so a library that only grew by files would be one long
// menu. Once a menu isn't short, and scanning it costs more than a press, new files start submenus.
fn cheapest_behind(menu: [Size], taken: [Route], costs: Costs) -> Route? {
  claim if result is some(route) { route.size <= 40 }
  decreases max_depth - menu.size

  depth = menu.size
  if depth >= max_depth or taken.any(route => route.size == depth) { return none }

  choices = taken.chunks_by(route => route[depth])
  var position: Size = 0
  while position < choices.size and choices[position][0][depth] == position { position += 1 }

  var best: Route = menu + [position]
  is_far = position >= short_menu_size and position * costs.pass() > costs.press
  if is_far and best.size < max_depth { best.push(0) }

  for routes in choices {
    route = cheapest_behind(routes[0][..depth + 1], routes, costs) else continue
    if costs.effort(route) < costs.effort(best) { best = route }
  }

  best
}
