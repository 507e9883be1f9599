test "a route is refused if it's taken, is behind a file, or opens a menu" {
  var layout = Layout()
  expect layout.add("halo", [0]) and layout.add("forza", [1, 2])

  expect not layout.add("new", [0])
  expect not layout.add("new", [0, 1])
  expect not layout.add("new", [1])
  expect not layout.add("halo", [5])
  expect layout.add("new", [1, 0])
}

test "removing a file frees its route, and moves nothing" {
  var layout = Layout()
  expect layout.add("halo", [0]) and layout.add("forza", [1])

  expect layout.remove("halo")
  expect layout.route_of("forza") == [1]
  expect layout.add("new", [0, 0])
}

test "a pinned file can't be removed until it's unpinned" {
  var layout = Layout()
  expect layout.add("halo", [0])

  layout.set_pinned("halo", true)
  expect not layout.remove("halo")
  layout.set_pinned("halo", false)
  expect layout.remove("halo")
}

test "a file can move to a route that only it is in the way of, or swap with the file that's there" {
  var layout = Layout()
  expect layout.add("halo", [0]) and layout.add("forza", [1, 2])

  expect layout.move("halo", [1]) fails :blocked
  expect layout.move("halo", [1, 2, 0]) fails :blocked
  layout.move("halo", [0, 3])
  layout.move("forza", [1])
  layout.move("halo", [1])
  expect layout.route_of("halo") == [1] and layout.route_of("forza") == [0, 3]
}

test "a file can leave a route that's too deep, but can't swap another onto it" {
  var layout = Layout()
  expect layout.add("deep", List.filled(40, Size(0)))
    and layout.add("deeper", List.filled(41, Size(1)))
  expect layout.add("halo", [2])

  expect layout.move("deeper", [2]) fails :blocked
  layout.move("deep", [2])
  expect layout.route_of("halo").size == 40

  layout.set_pinned("deep", true)
  expect layout.move("deeper", [2]) fails :pinned
  expect layout.move("deeper", [2, 0]) fails :blocked
  expect layout.move("deep", [0]) fails :pinned
  layout.move("deeper", [3])
}

// Halo has gone from [0] to [2, 0], and then Forza from [1, 2] to [0]. Doom has stayed on [3].
fn moved_layout() -> (Layout, Origins) {
  var layout = Layout()
  expect layout.add("halo", [0]) and layout.add("forza", [1, 2]) and layout.add("doom", [3])

  earlier = copy layout
  layout.move("halo", [2, 0])
  layout.move("forza", [0])
  origins = layout.origins_since(earlier)
  (layout, origins)
}

test "the files that moved go back together, unless they've been removed" {
  var (layout, origins) = moved_layout()
  expect origins.keys() == ["halo", "forza"]

  layout.set_pinned("doom", true)
  is_removed = each(false, true)
  if is_removed { expect layout.remove("forza") and layout.add("new", [1]) }

  layout.move_back(origins)
  expect layout.route_of("halo") == [0] and layout.route_of("doom") == [3]
  expect if is_removed { not layout.has("forza") } else { layout.route_of("forza") == [1, 2] }
}

test "no file goes back if one is pinned, or another is on, before or behind its route" {
  var (layout, origins) = moved_layout()
  routes: List<Route> = [[1, 2], [1], [1, 2, 0]]
  expect layout.add("new", each(routes))

  before = copy layout
  expect layout.move_back(origins) fails :blocked
  expect layout == before

  layout.set_pinned("halo", true)
  expect layout.move_back(origins) fails :pinned
}
