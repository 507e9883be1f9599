import ./effort { default_costs }

fn add_new_file(edit layout: Layout, file: Str, costs: Costs) {
  expect layout.add(file, route_for_new_file(layout, costs))
}

// What the gamer gets by selecting these positions in turn.
fn select_in_turn(menus: [Menu], route: [Size]) -> Choice {
  var choice = Choice.submenu(0)
  for position in route {
    :submenu(index) = choice else return :blank
    choice = menus[index].choices.get(position) else :blank
  }

  choice
}

expect menus(Layout()) == [Menu { route: [] }]

test "positions that no route uses are blanks" {
  var layout = Layout()
  expect layout.add("halo", [2, 1]) and layout.add("forza", [0])
  expect menus(layout) == [
    Menu { route: [], choices: [:file("forza"), :blank, :submenu(1)] },
    Menu { route: [2], choices: [:blank, :file("halo")] },
  ]

  expect route_for_new_file(layout, default_costs) == [1]
}

test "a few files share the top menu, and many don't make it long" {
  var layout = Layout()
  for number in 0..200 { add_new_file(edit layout, "{number}", default_costs) }

  expect layout.route_of("5") == [5] and layout.route_of("6") == [6, 0]

  // In a single menu, the last file would cost 2,010.
  expect layout.routes.all((_, route) => default_costs.effort(route) <= 250)
}

test "a new file gets at most 40 positions, even where a deeper route would be cheaper" {
  // Each menu has a submenu and then files. The deepest are the shortest.
  var layout = Layout()
  for depth in 0..45 {
    for position in 1..if depth < 39 { 8 } else if depth == 39 { 7 } else { 2 } {
      expect layout.add("{depth} {position}", List.filled(depth, Size(0)) + [position])
    }
  }

  expect route_for_new_file(layout, Costs { switches: 1, wait: 1_000, press: 1 })
    == List.filled(39, Size(0)) + [7]
}

type Number = Int where 0 <= it < 30
type Edit = add(Number) | add_many | remove(Number)

test "every route leads to its file, whatever is added and removed" (
  costs: Costs,
  edits: List<Edit>,
) {
  var layout = Layout()
  for change in edits {
    match change {
      :add(number) => if not layout.has("{number}") { add_new_file(edit layout, "{number}", costs) }
      :add_many => for number in 0..30 {
        if not layout.has("{number}") { add_new_file(edit layout, "{number}", costs) }
      }
      :remove(number) => expect layout.remove("{number}")
    }

    all_menus = menus(layout)
    for file, route in layout.routes { expect select_in_turn(all_menus, route) == :file(file) }
    expect all_menus.sum(menu => menu.choices.count(choice => choice is :file(_)))
      == layout.routes.size
  }
}

type Position = Size where it < 8
type ShortRoute = List<Position> where 1 <= it.size <= 3

// Tries each position of each menu that any of these routes passes through.
fn least_effort_beside(taken: [Route], costs: Costs) -> Int? {
  var menus: List<List<Size>> = [[]], efforts = List<Int>()
  for route in taken {
    for size in 1..route.size { menus.push(route[..size]) }
  }

  for menu in menus {
    for position in 0..=taken.size {
      route = menu + [Size(position)]
      if taken.any(other => other.starts_with(route) or route.starts_with(other)) { continue }

      starts_submenu = position >= 6 and position * costs.pass() > costs.press
      efforts.push(costs.effort(route) + if starts_submenu { costs.press } else { 0 })
    }
  }

  efforts.min()
}

test "a new file gets the cheapest route that's neither taken nor held, so the undo still works" (
  costs: Costs,
  before: List<ShortRoute>,
  moves: List<(Number, ShortRoute)>,
  deleted: List<Number>,
) {
  var layout = Layout()
  for number, route in before { _ = layout.add("{number}", route.map(it => Size(it))) }
  for number in 0..12 { add_new_file(edit layout, "{before.size + number}", costs) }

  earlier = copy layout
  for (number, positions) in moves {
    to: Route = positions.map(it => Size(it))
    if layout.has("{number}") and layout.route_of("{number}") != to {
      layout.move("{number}", to) catch _ {}
    }
  }

  origins = layout.origins_since(earlier)
  for number in deleted { expect layout.remove("{number}") }

  var held = copy origins
  held.retain((file, _) => layout.has(file))
  for number in 0..5 {
    route = route_for_new_file(layout, costs, origins)
    expect costs.effort(route) == least_effort_beside(layout.routes.values() + held.values(), costs)
    expect layout.add("new {number}", route)
  }

  layout.move_back(origins)
}
