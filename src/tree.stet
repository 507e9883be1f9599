// A layout as the gamer meets it: menus of choices that light up in turn.
import ./layout { FileId, Layout }

// `submenu` holds an index into the list of menus.
pub type Choice = blank | file(FileId) | submenu(Size)

// `route` is how to open this menu, and is empty for the top one.
pub data Menu { route: List<Size>, choices: List<Choice> = [] }

// The top menu comes first, and every menu comes before those that it opens.
pub fn menus(layout: Layout) -> List<Menu> {
  // Every file is found by following its route, and no other selections find a file.
  claim every file, route in layout.routes { follow(result, route) == :file(file) }
  claim agrees(result, layout)

  var menus: List<Menu> = [Menu { route: [] }]
  files = layout.routes.keys().sorted_by(file => layout.route_of(file))
  for done, file in files {
    invariant agrees(menus, layout)
    invariant every earlier in files[..done] {
      follow(menus, layout.routes[earlier]) == :file(earlier)
    }

    spec before = menus
    add_file(edit menus, layout, file)
    prove every earlier in files[..done] {
      follow(menus, layout.routes[earlier]) == :file(earlier)
    } by {
      routes_still_lead(before, menus, layout.routes[earlier])
    }
  }

  menus
}

// Makes the submenus that a file needs, and puts it in the last one. It only ever fills a blank,
// since no file in a layout is in another's way.
fn add_file(edit menus: List<Menu>, layout: Layout, file: Str) {
  proved require layout.has(file) and agrees(menus, layout)
  claim agrees(menus, layout) and keeps_choices(old menus, menus)
  claim follow(menus, layout.routes[file]) == :file(file)

  route = layout.route_of(file)
  var at: Size = 0
  for depth, position in route[..route.size - 1] {
    invariant agrees(menus, layout) and keeps_choices(old menus, menus)
    invariant at < menus.size and menus[at].route == route[..depth]
    invariant follow(menus, route[..depth]) == :submenu(at)

    if menus[at].choices.get(position) is some(:submenu(index)) {
      at = index
    } else {
      spec before = menus
      prove choice_at(menus, at, position) is :blank
      index = menus.size
      put_choice(edit menus, at, position, :submenu(index))
      menus.push(Menu { route: copy route[..depth + 1] })
      prove keeps_choices(before, menus)
      proof routes_still_lead(before, menus, route[..depth])
      prove is_on_the_way(route[..depth + 1], route)
      at = index
    }
  }

  spec before = menus
  position = route[route.size - 1]
  prove menus[at].route + [position] == route
  prove choice_at(menus, at, position) is :blank or choice_at(menus, at, position) == :file(file)
  put_choice(edit menus, at, position, :file(file))
  prove keeps_choices(before, menus)
  proof routes_still_lead(before, menus, route[..route.size - 1])
}

fn put_choice(edit menus: List<Menu>, at: Size, position: Size, choice: Choice) {
  claim menus.size == old menus.size
  claim every index in 0..menus.size { menus[index].route == (old menus)[index].route }
  claim every index: Int {
    every other: Int {
      choice_at(menus, index, other)
        == if index == at and other == position {
          choice
        } else {
          choice_at(old menus, index, other)
        }
    }
  }

  menus[at].choices.grow_to(position + 1, :blank)
  menus[at].choices[position] = choice
}

// A position that a menu doesn't have counts as a blank.
pub spec fn choice_at(menus: [Menu], index: Int, position: Int) -> Choice {
  menu = menus.get(index) else return :blank
  menu.choices.get(position) else :blank
}

// What the gamer gets by selecting these positions in turn, starting from the top menu.
pub spec fn follow(menus: [Menu], route: [Size]) -> Choice {
  position = route.last() else return :submenu(0)
  :submenu(index) = follow(menus, route[..route.size - 1]) else return :blank
  choice_at(menus, index, position)
}

spec fn is_on_the_way(start: [Size], route: [Size]) -> Bool {
  start.size < route.size and start.is_prefix_of(route)
}

// Each file in the menus is on its own route, and each submenu is on the way to a file.
pub spec fn agrees(menus: [Menu], layout: Layout) -> Bool {
  menus.size > 0 and menus[0].route.size == 0 and every index: Int {
    every position: Size {
      match choice_at(menus, index, position) {
        :blank => true
        :file(file) =>
          layout.routes.get(file) is some(route) and route == menus[index].route + [position]
        :submenu(inner) => index < inner < menus.size
          and menus[inner].route == menus[index].route + [position]
          and any _, route in layout.routes { is_on_the_way(menus[inner].route, route) }
      }
    }
  }
}

// Whether only blanks were changed.
spec fn keeps_choices(before: [Menu], after: [Menu]) -> Bool {
  every index: Int {
    every position: Size {
      choice_at(before, index, position) is :blank
        or choice_at(after, index, position) == choice_at(before, index, position)
    }
  }
}

proof fn routes_still_lead(before: [Menu], after: [Menu], route: [Size]) {
  require keeps_choices(before, after)
  claim follow(before, route) is :blank or follow(after, route) == follow(before, route)

  if route.size > 0 { routes_still_lead(before, after, route[..route.size - 1]) }
}
