import ./effort { default_costs }

pub fn add_new_file(edit layout: Layout, file: Str, costs: Costs) {
  expect layout.add(file, route_for_new_file(layout, costs, Origins()))
}

test "a new file fills a blank" {
  var layout = Layout()
  expect layout.add("halo", [2, 1]) and layout.add("forza", [0])
  expect route_for_new_file(layout, default_costs, Origins()) == [1]
}

test "a few files share the top menu, and many don't make it long" {
  var layout = Layout()
  for number in 0..200 { add_new_file(edit layout, "{number}", default_costs) }

  expect layout.route_of("5") == [5] and layout.route_of("6") == [6, 0]

  // In a single menu, the last file would cost 2,010.
  expect layout.routes.all((_, route) => default_costs.effort(route) <= 250)
}

test "a new file gets at most 40 positions, even where a deeper route would be cheaper" {
  // Each menu has a submenu and then files. The deepest are the shortest.
  var layout = Layout()
  for depth in 0..45 {
    for position in 1..if depth < 39 { 8 } else if depth == 39 { 7 } else { 2 } {
      expect layout.add("{depth} {position}", List.filled(depth, Size(0)) + [position])
    }
  }

  expect route_for_new_file(layout, Costs { switches: 1, wait: 1_000, press: 1 }, Origins())
    == List.filled(39, Size(0)) + [7]
}

type Number = Int where 0 <= it < 30
type Position = Size where it < 8
type ShortRoute = List<Position> where 1 <= it.size <= 3

// Tries each position of each menu that any of these routes passes through.
fn least_effort_beside(taken: [Route], costs: Costs) -> Int? {
  var menus: List<List<Size>> = [[]], efforts = List<Int>()
  for route in taken {
    for size in 1..route.size { menus.push(route[..size]) }
  }

  for menu in menus {
    for position in 0..=taken.size {
      route = menu + [Size(position)]
      if taken.any(other => other.starts_with(route) or route.starts_with(other)) { continue }

      starts_submenu = position >= 6 and position * costs.pass() > costs.press
      efforts.push(costs.effort(route) + if starts_submenu { costs.press } else { 0 })
    }
  }

  efforts.min()
}

test "a new file gets the cheapest route that's neither taken nor held, so the undo still works" (
  costs: Costs,
  before: List<ShortRoute>,
  moves: List<(Number, ShortRoute)>,
  deleted: List<Number>,
) {
  var layout = Layout()
  for number, route in before { _ = layout.add("{number}", route.map(it => Size(it))) }
  for number in 0..12 { add_new_file(edit layout, "{before.size + number}", costs) }

  earlier = copy layout
  for (number, positions) in moves {
    to: Route = positions.map(it => Size(it))
    if layout.has("{number}") and layout.route_of("{number}") != to {
      layout.move("{number}", to) catch _ {}
    }
  }

  origins = layout.origins_since(earlier)
  for number in deleted { expect layout.remove("{number}") }

  var held = copy origins
  held.retain((file, _) => layout.has(file))
  for number in 0..5 {
    route = route_for_new_file(layout, costs, origins)
    expect costs.effort(route) == least_effort_beside(layout.routes.values() + held.values(), costs)
    expect layout.add("new {number}", route)
  }

  layout.move_back(origins)
}
