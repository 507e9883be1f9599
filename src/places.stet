// Keeps track of which routes are free while a search moves files about. A `Layout` would have to
// look at every file for that, and here it takes one walk up a route.
import ./effort { Costs }
import ./layout { Route, max_depth }

// A route, by number. `depth` is its size, and `effort` is what it takes to select.
pub data Place { id: Size, depth: Int, effort: Int }

// `files` counts those that are on this route or behind it.
data Node { parent: Size, position: Size, files: Int = 0, holds_file: Bool = false }

// The empty route, which opens the top menu.
const top: Place = Place { id: 0, depth: 0, effort: 0 }

// A route gets its node when it's first asked for. `ids` finds that by its parent and position.
pub type Places { costs: Costs, nodes: List<Node>, ids: Map<(Size, Size), Size> = Map() }

pub fn Places.new(costs: Costs) -> Places {
  Places { costs, nodes: [Node { parent: top.id, position: 0 }] }
}

pub fn Places.inside(edit self, menu: Place, position: Size) -> Place {
  id = copy @ids.get_or_insert((menu.id, position), @nodes.size)
  if id == @nodes.size { @nodes.push(Node { parent: menu.id, position }) }
  Place { id, depth: menu.depth + 1, effort: @effort_inside(menu, position) }
}

pub fn Places.effort_inside(self, menu: Place, position: Size) -> Int {
  menu.effort + @costs.effort([position])
}

pub fn Places.at(edit self, route: Route) -> Place {
  var place = top
  for position in route { place = @inside(place, position) }
  place
}

pub fn Places.route_to(self, place: Place) -> Route {
  var positions = List<Size>(), id = place.id
  while id != top.id {
    positions.push(@nodes[id].position)
    id = @nodes[id].parent
  }

  positions.reversed()
}

pub fn Places.set_taken(edit self, place: Place, is_taken: Bool) {
  @nodes[place.id].holds_file = is_taken
  var id = place.id
  while id != top.id {
    @nodes[id].files += if is_taken { 1 } else { -1 }
    id = @nodes[id].parent
  }
}

// Whether nothing is in the way of `place`, but for the file that's `leaving` its own.
pub fn Places.is_free(edit self, place: Place, leaving: Place) -> Bool {
  @set_taken(leaving, false)
  var id = place.id
  while id != top.id and @nodes[id].files == 0 { id = @nodes[id].parent }
  is_free = id != place.id and not @nodes[id].holds_file
  @set_taken(leaving, true)
  is_free
}

// Where the file at `place` would be without the submenus that only it uses.
pub fn Places.shortcut(self, place: Place) -> Place {
  var shortest = place
  loop {
    Node { parent, position, .. } = @nodes[shortest.id]
    if parent == top.id or @nodes[parent].files > 1 { return shortest }

    effort = shortest.effort - @costs.effort([position])
    shortest = Place { id: parent, depth: shortest.depth - 1, effort }
  }
}

// The cheapest route that no file is in the way of, and that isn't too deep.
pub fn Places.cheapest_free(edit self) -> Place {
  var best: Place? = none, menus: List<Place> = [top]
  while menus.pop() is some(menu) {
    var position: Size = 0
    loop {
      place = @inside(menu, position)
      if best is some(found) and place.effort >= found.effort { break }

      if @nodes[place.id].files == 0 {
        best = place
      } else if not @nodes[place.id].holds_file and place.depth < max_depth {
        menus.push(place)
      }

      position += 1
    }
  }

  best else panic("the top menu always has an end")
}
