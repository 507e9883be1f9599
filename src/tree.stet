// A layout as the gamer meets it: menus of choices that light up in turn.
import ./effort { Costs }
import ./layout { FileId, Layout, Origins, Route, max_depth }

// `submenu` holds an index into the list of menus.
pub type Choice = blank | file(FileId) | submenu(Size)

// `route` is how to open this menu, and is empty for the top one.
pub data Menu { route: List<Size>, choices: List<Choice> = [] }

// The top menu comes first, and every menu comes before those that it opens.
pub fn menus(layout: Layout) -> List<Menu> {
  // Every file is found by following its route, and no other selections find a file.
  claim every file, route in layout.routes { follow(result, route) == :file(file) }
  claim agrees(result, layout)

  var menus: List<Menu> = [Menu { route: [] }]
  files = layout.routes.keys().sorted_by(file => layout.route_of(file))
  for done, file in files {
    invariant agrees(menus, layout)
    invariant every earlier in files[..done] {
      follow(menus, layout.routes[earlier]) == :file(earlier)
    }

    spec before = menus
    add_file(edit menus, layout, file)
    prove every earlier in files[..done] {
      follow(menus, layout.routes[earlier]) == :file(earlier)
    } by {
      routes_still_lead(before, menus, layout.routes[earlier])
    }
  }

  menus
}

// Makes the submenus that a file needs, and puts it in the last one. It only ever fills a blank,
// since no file in a layout is in another's way.
fn add_file(edit menus: List<Menu>, layout: Layout, file: Str) {
  proved require layout.has(file) and agrees(menus, layout)
  claim agrees(menus, layout) and keeps_choices(old menus, menus)
  claim follow(menus, layout.routes[file]) == :file(file)

  route = layout.route_of(file)
  var at: Size = 0
  for depth, position in route[..route.size - 1] {
    invariant agrees(menus, layout) and keeps_choices(old menus, menus)
    invariant at < menus.size and menus[at].route == route[..depth]
    invariant follow(menus, route[..depth]) == :submenu(at)

    if menus[at].choices.get(position) is some(:submenu(index)) {
      at = index
    } else {
      spec before = menus
      prove choice_at(menus, at, position) is :blank
      index = menus.size
      put_choice(edit menus, at, position, :submenu(index))
      menus.push(Menu { route: copy route[..depth + 1] })
      prove keeps_choices(before, menus)
      proof routes_still_lead(before, menus, route[..depth])
      prove is_on_the_way(route[..depth + 1], route)
      at = index
    }
  }

  spec before = menus
  position = route[route.size - 1]
  prove menus[at].route + [position] == route
  prove choice_at(menus, at, position) is :blank or choice_at(menus, at, position) == :file(file)
  put_choice(edit menus, at, position, :file(file))
  prove keeps_choices(before, menus)
  proof routes_still_lead(before, menus, route[..route.size - 1])
}

fn put_choice(edit menus: List<Menu>, at: Size, position: Size, choice: Choice) {
  claim menus.size == old menus.size
  claim every index in 0..menus.size { menus[index].route == (old menus)[index].route }
  claim every index: Int {
    every other: Int {
      choice_at(menus, index, other)
        == if index == at and other == position {
          choice
        } else {
          choice_at(old menus, index, other)
        }
    }
  }

  menus[at].choices.grow_to(position + 1, :blank)
  menus[at].choices[position] = choice
}

// A position that a menu doesn't have counts as a blank.
pub spec fn choice_at(menus: [Menu], index: Int, position: Int) -> Choice {
  menu = menus.get(index) else return :blank
  menu.choices.get(position) else :blank
}

// What the gamer gets by selecting these positions in turn, starting from the top menu.
pub spec fn follow(menus: [Menu], route: [Size]) -> Choice {
  position = route.last() else return :submenu(0)
  :submenu(index) = follow(menus, route[..route.size - 1]) else return :blank
  choice_at(menus, index, position)
}

spec fn is_on_the_way(start: [Size], route: [Size]) -> Bool {
  start.size < route.size and start.is_prefix_of(route)
}

// Each file in the menus is on its own route, and each submenu is on the way to a file.
pub spec fn agrees(menus: [Menu], layout: Layout) -> Bool {
  menus.size > 0 and menus[0].route.size == 0 and every index: Int {
    every position: Size {
      match choice_at(menus, index, position) {
        :blank => true
        :file(file) =>
          layout.routes.get(file) is some(route) and route == menus[index].route + [position]
        :submenu(inner) => index < inner < menus.size
          and menus[inner].route == menus[index].route + [position]
          and any _, route in layout.routes { is_on_the_way(menus[inner].route, route) }
      }
    }
  }
}

// Whether only blanks were changed.
spec fn keeps_choices(before: [Menu], after: [Menu]) -> Bool {
  every index: Int {
    every position: Size {
      choice_at(before, index, position) is :blank
        or choice_at(after, index, position) == choice_at(before, index, position)
    }
  }
}

proof fn routes_still_lead(before: [Menu], after: [Menu], route: [Size]) {
  require keeps_choices(before, after)
  claim follow(before, route) is :blank or follow(after, route) == follow(before, route)

  if route.size > 0 { routes_still_lead(before, after, route[..route.size - 1]) }
}

// A position that nothing uses: a blank, or the one after a menu's last choice, which `is_end`.
pub data Opening { menu: Size, position: Size, is_end: Bool }

// Leaves out those that are too deep for a new route.
pub fn openings(menus: [Menu]) -> List<Opening> {
  claim every opening in result {
    opening.menu < menus.size and menus[opening.menu].route.size < max_depth
  }

  var openings = List<Opening>()
  for index, menu in menus {
    if menu.route.size >= max_depth { continue }

    for position, choice in menu.choices {
      if choice is :blank {
        openings.push(Opening { menu: index, position, is_end: false })
      }
    }

    openings.push(Opening { menu: index, position: menu.choices.size, is_end: true })
  }

  openings
}

const short_menu_size = 6

// The cheapest route that's free, so that a new file moves nothing. Those that an undo of the last
// change would give back count as taken.
pub fn route_for_new_file(layout: Layout, costs: Costs, last_change: Origins = Origins()) -> Route {
  claim result.size <= 40
  claim not layout.would_block(last_change, result)

  var taken = layout.routes.values()
  for file, held in last_change {
    if layout.has(file) { taken.push(held) }
  }

  taken.sort()
  route = cheapest_behind([], taken, costs) else panic("the top menu always has an end")
  if layout.would_block(last_change, route) {
    panic("a new file keeps off the routes that are held")
  }

  route
}

// `taken` has the routes that begin with `menu`, in order. Unlike a layout's, they may overlap.
//
// Nothing can be put under a file later, so a library that only grew by files would be one long
// menu. Once a menu isn't short, and scanning it costs more than a press, new files start submenus.
fn cheapest_behind(menu: [Size], taken: [Route], costs: Costs) -> Route? {
  claim if result is some(route) { route.size <= 40 }
  decreases max_depth - menu.size

  depth = menu.size
  if depth >= max_depth or taken.any(route => route.size == depth) { return none }

  choices = taken.chunks_by(route => route[depth])
  var position: Size = 0
  while position < choices.size and choices[position][0][depth] == position { position += 1 }

  var best: Route = menu + [position]
  is_far = position >= short_menu_size and position * costs.pass() > costs.press
  if is_far and best.size < max_depth { best.push(0) }

  for routes in choices {
    route = cheapest_behind(routes[0][..depth + 1], routes, costs) else continue
    if costs.effort(route) < costs.effort(best) { best = route }
  }

  best
}
