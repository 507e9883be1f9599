test "a route is refused if it's taken, is behind a file, or opens a menu" {
  var layout = Layout()
  expect layout.add("halo", [0]) and layout.add("forza", [1, 2])

  expect not layout.add("new", [0])
  expect not layout.add("new", [0, 1])
  expect not layout.add("new", [1])
  expect not layout.add("halo", [5])
  expect layout.add("new", [1, 0])
}

test "removing a file frees its route, and moves nothing" {
  var layout = Layout()
  expect layout.add("halo", [0]) and layout.add("forza", [1])

  expect layout.remove("halo")
  expect layout.route_of("forza") == [1]
  expect layout.add("new", [0, 0])
}

test "a pinned file can't be removed until it's unpinned" {
  var layout = Layout()
  expect layout.add("halo", [0])

  layout.set_pinned("halo", true)
  expect not layout.remove("halo")
  layout.set_pinned("halo", false)
  expect layout.remove("halo")
}
