// Where each file is in a tree of menus.
//
// The tree is kept as each file's route through it. A menu exists while a route passes through it,
// and a position that no route uses is a blank, so removing a file never shifts its neighbors.
import server/store

pub type FileId = Text

// The position to select in each menu on the way to a file, counting from 0. So [2, 0] is the first
// choice of the menu that the top menu's third choice opens.
pub type Route = List<Size> where not it.is_empty()

// The files that a change moved, each with the route that it had just before.
pub type Origins = Map<FileId, Route>

// The most positions in a new route. It isn't part of `Route`, since a stored one may have more.
pub const max_depth = 40

// Selecting a file ends the scan, so two routes are in each other's way if one begins with the
// other.
fn is_in_the_way(one: Route, other: Route) -> Bool {
  if one.size < other.size { other.starts_with(one) } else { one.starts_with(other) }
}

// Whether any file but `file` is in the way of `route`.
fn is_blocked(routes: Map<FileId, Route>, file: Str, route: Route) -> Bool {
  routes.any((other, taken) => is_in_the_way(taken, route) and other != file)
}

pub type Layout {
  pub readonly routes: Map<FileId, Route> = Map(),
  pub readonly pinned: Set<FileId> = Set(),
}
  claim every file in @pinned { @routes.has(file) }

  // Every file can be reached, since none is in another's way.
  // allow(slow-guard): it's only read from the store, and a gamer has at most 1,000 files.
  claim every file, route in @routes {
    every other, other_route in @routes { other == file or not other_route.starts_with(route) }
  }

pub Layout is store.Row
pub Layout is Equal

pub fn Layout.new() -> Layout {
  claim result.routes.size == 0 and result.pinned.size == 0

  Layout {}
}

pub fn Layout.has(self, file: Str) -> Bool { @routes.has(file) }

pub fn Layout.route_of(self, file: Str) -> read Route {
  require @has(file)

  @routes[file]
}

// Whether every file of `earlier` is where it was, and the same ones are pinned.
pub fn Layout.only_adds_to(self, earlier: Layout) -> Bool {
  earlier.routes.all((file, route) => @routes.get(file) == route) and @pinned == earlier.pinned
}

// Whether every file of `earlier` that's still here is where it was.
pub fn Layout.moves_nothing_of(self, earlier: Layout) -> Bool {
  earlier.routes.all((file, route) => not @has(file) or @routes.get(file) == route)
}

// Whether `file` is on the route `to`, any file that was there has the one that `file` left, and
// every other file of `earlier` is where it was.
pub fn Layout.only_moves(self, earlier: Layout, file: Str, to: Route) -> Bool {
  @routes.get(file) == to and earlier.routes.all((other, route) => {
    other == file
      or @routes.get(other) == earlier.routes.get(if route == to { file } else { other })
  })
}

// Whether `origins` has just the files that have moved since `earlier`, with their routes there.
spec fn Layout.has_origins(self, earlier: Layout, origins: Origins) -> Bool {
  opaque

  every file: Text {
    origins.get(file)
      == if @routes.get(file) == earlier.routes.get(file) { none } else { earlier.routes.get(file) }
  }
}

// Whether this has just `earlier`'s files, each on its route in `origins` or else where it was.
pub fn Layout.only_moves_back(self, earlier: Layout, origins: Origins) -> Bool {
  @routes.all((file, _) => earlier.has(file)) and earlier.routes.all((file, route) => {
    if origins.has(file) {
      @routes.get(file) == origins.get(file)
    } else {
      @routes.get(file) == route
    }
  })
}

// How many of the files in `from` have a different route in `to`.
pub spec fn moves_between(from: Map<FileId, Route>, to: Map<FileId, Route>) -> Int {
  from.count((file, route) => to.get(file) != route)
}

pub fn Layout.moves_to(self, other: Layout) -> Int {
  claim result == moves_between(@routes, other.routes)

  @routes.count((file, route) => other.routes.get(file) != route)
}

pub fn Layout.origins_since(self, earlier: Layout) -> Origins {
  claim @has_origins(earlier, result)

  var origins = copy earlier.routes
  origins.retain((file, route) => @routes.get(file) != route)
  origins
}

// Whether a new file on `route` would be in the way of one that `origins` puts back.
pub fn Layout.would_block(self, origins: Origins, route: Route) -> Bool {
  origins.any((file, held) => @has(file) and is_in_the_way(held, route))
}

// Whether every route that's too deep is one that its file had in `earlier`.
pub fn Layout.adds_no_deep_route_to(self, earlier: Layout) -> Bool {
  @routes.all((file, route) => route.size <= max_depth or earlier.routes.get(file) == route)
}

// Returns false, and changes nothing, if the file is already here or the route isn't free.
pub fn Layout.add(edit self, file: Str, take route: Route) -> Bool {
  claim result
    == (not (old self).has(file) and every _, taken in old @routes {
      not taken.starts_with(old route) and not (old route).starts_with(taken)
    })

  claim @routes.get(file) == if result { some(old route) } else { (old @routes).get(file) }
  claim every other: Text {
    other == file or @routes.get(other) == (old @routes).get(other)
  }

  claim every pin in old @pinned { @routes.get(pin) == (old @routes).get(pin) }
  claim identical(@pinned, old @pinned)
  claim @only_adds_to(old self) and @moves_nothing_of(old self)

  if @has(file) or is_blocked(@routes, file, route) { return false }

  @routes[file] = route
  true
}

pub fn Layout.add_free(edit self, file: Str, route: Route) {
  if not @add(file, route) { panic("each file is placed once, on a route that's free") }
}

// Returns false, and changes nothing, if the file is pinned.
pub fn Layout.remove(edit self, file: Str) -> Bool {
  claim result == not (old @pinned).has(file)
  claim if result { not @has(file) } else { identical(self, old self) }
  claim every other: Text {
    other == file or @routes.get(other) == (old @routes).get(other)
  }

  claim every other, _ in old @routes { other == file or @routes.has(other) }
  claim every other, _ in @routes { (old @routes).has(other) }
  claim identical(@pinned, old @pinned)

  if @pinned.has(file) { return false }
  @routes.swap_remove(file)
  true
}

pub type Obstacle = pinned | blocked

// Puts a file on another route. If a file has exactly that one, they swap.
pub fn Layout.move(edit self, file: Str, to: Route) {
  require @has(file) and @route_of(file) != to
  claim if succeeds { @only_moves(old self, file, to) } else { identical(self, old self) }
  claim every other: Text { @routes.has(other) == (old @routes).has(other) }
  claim every pin in old @pinned { @routes.get(pin) == (old @routes).get(pin) }
  claim identical(@pinned, old @pinned)
  claim if to.size <= max_depth { @adds_no_deep_route_to(old self) }

  if @pinned.has(file) { fail Obstacle.pinned }

  if @routes.keys().first_where(other => @routes.get(other) == to) is some(occupant) {
    from = copy @routes[file]
    if @pinned.has(occupant) { fail Obstacle.pinned }
    if from.size > max_depth { fail Obstacle.blocked }
    @routes[occupant] = from
  } else if is_blocked(@routes, file, to) {
    fail Obstacle.blocked
  }

  @routes[file] = to
}

// Puts all of the files in `origins` that are still here back on those routes, or none of them.
pub fn Layout.move_back(edit self, origins: Origins) {
  claim if succeeds { @only_moves_back(old self, origins) } else { identical(self, old self) }

  // No file is lost or brought back, and none that's pinned moves.
  claim every file: Text { @routes.has(file) == (old @routes).has(file) }
  claim every pin in old @pinned { @routes.get(pin) == (old @routes).get(pin) }
  claim identical(@pinned, old @pinned)

  if @pinned.any(file => origins.has(file)) { fail Obstacle.pinned }

  var routes = copy @routes
  for file, route in origins {
    invariant every id: Text {
      routes.get(id)
        == if @has(id) and origins.has(id) and not _rest.has(id) {
          origins.get(id)
        } else {
          @routes.get(id)
        }
    }

    if routes.has(file) { routes[file] = route }
  }

  for file, route in routes {
    if is_blocked(routes, file, route) { fail Obstacle.blocked }
  }

  @routes = routes
}

pub fn Layout.set_pinned(edit self, file: Str, is_pinned: Bool) {
  require @has(file)
  claim @pinned.has(file) == is_pinned
  claim every other: Text {
    other == file or @pinned.has(other) == (old @pinned).has(other)
  }

  claim identical(@routes, old @routes)

  if is_pinned { @pinned.add(file) } else { @pinned.swap_remove(file) }
}

// Whether `other` has the same files, and has the ones that are pinned here on the same routes.
pub fn Layout.can_become(self, other: Layout) -> Bool {
  @routes.all((file, _) => other.has(file))
    and other.routes.all((file, _) => @has(file))
    and @pinned.all(file => other.routes.get(file) == @routes.get(file))
}

pub fn Layout.with_routes_of(self, other: Layout) -> Layout {
  require @can_become(other)

  Layout { routes: other.routes, pinned: @pinned }
}
