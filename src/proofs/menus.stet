// Why a route's steps lead to the same place in the menus that are sent as it does in the tree.
part of menus

spec fn shows(views: [MenuView], menus: [Menu]) -> Bool {
  every index: Int {
    every position: Size {
      match tree.choice_at(menus, index, position) {
        :blank => shown_at(views, index, position) is :blank
        :file(id) => shown_at(views, index, position) is :file(file) and file.id == id
        :submenu(inner) => shown_at(views, index, position) is :menu(menu) and menu.opens == inner
      }
    }
  }
}

spec fn ends_alike(menus: [Menu], views: [MenuView], switches: Int, route: [Size]) -> Bool {
  end = scan(views, switches, steps_for(route, switches))
  match tree.follow(menus, route) {
    :blank => true
    :file(id) => end is :picked(file) and file.id == id
    :submenu(index) => end is :lit(menu, 0) and menu == index
  }
}

proof fn steps_follow_route(menus: [Menu], views: [MenuView], switches: Int, route: [Size]) {
  require shows(views, menus), 1 <= switches <= 2
  claim ends_alike(menus, views, switches, route)

  if route.last() is some(position) {
    start = route[..route.size - 1]
    steps_follow_route(menus, views, switches, start)
    passes_move_the_light(views, switches, steps_for(start, switches), position)
  }
}

proof fn passes_move_the_light(views: [MenuView], switches: Int, steps: [Step], count: Int) {
  require 1 <= switches <= 2, count >= 0
  claim if scan(views, switches, steps) is :lit(menu, 0) {
    scan(views, switches, steps + passes(count, switches)) == :lit(menu, count)
  }

  if count > 0 { passes_move_the_light(views, switches, steps, count - 1) }
}
