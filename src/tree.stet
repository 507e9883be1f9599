// A layout as the gamer meets it: menus of choices that light up in turn.
import ./effort { Costs }
import ./layout { FileId, Layout, Route }

// `submenu` holds an index into the list of menus.
pub type Choice = blank | file(FileId) | submenu(Size)

// `route` is how to open this menu, and is empty for the top one.
pub data Menu { route: List<Size>, choices: List<Choice> = [] }

// The top menu comes first, and every menu comes before those that it opens.
pub fn menus(layout: Layout) -> List<Menu> {
  var menus: List<Menu> = [Menu { route: [] }]
  for file in layout.routes.keys().sorted_by(file => layout.route_of(file)) {
    route = layout.route_of(file)
    var at: Size = 0
    for depth, position in route {
      menus[at].choices.grow_to(position + 1, :blank)
      if depth == route.size - 1 {
        menus[at].choices[position] = :file(file)
      } else if menus[at].choices[position] is :submenu(index) {
        at = index
      } else {
        index = menus.size
        menus[at].choices[position] = :submenu(index)
        menus.push(Menu { route: copy route[..depth + 1] })
        at = index
      }
    }
  }

  menus
}

// A position that nothing uses: a blank, or the one after a menu's last choice, which `is_end`.
pub data Opening { menu: Size, position: Size, is_end: Bool }

pub fn openings(menus: [Menu]) -> List<Opening> {
  var openings = List<Opening>()
  for index, menu in menus {
    for position, choice in menu.choices {
      if choice is :blank {
        openings.push(Opening { menu: index, position, is_end: false })
      }
    }

    openings.push(Opening { menu: index, position: menu.choices.size, is_end: true })
  }

  openings
}

const short_menu_size = 6

// The cheapest route that's free, so that a new file moves nothing.
//
// Nothing can be put under a file later, so a library that only grew by files would be one long
// menu. Once a menu isn't short, and scanning it costs more than a press, new files start submenus.
pub fn route_for_new_file(layout: Layout, costs: Costs) -> Route {
  all_menus = menus(layout)
  routes = openings(all_menus).map(opening => {
    var route = copy all_menus[opening.menu].route
    route.push(opening.position)
    is_far = opening.position >= short_menu_size and opening.position * costs.pass() > costs.press
    if is_far { route.push(0) }
    route
  })

  routes.min_by(route => costs.effort(route)) else panic("the top menu always has an end")
}
