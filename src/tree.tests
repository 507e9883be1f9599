import ./effort { Costs }
import ./new_files { add_new_file }

// What the gamer gets by selecting these positions in turn.
fn select_in_turn(menus: [Menu], route: [Size]) -> Choice {
  var choice = Choice.submenu(0)
  for position in route {
    :submenu(index) = choice else return :blank
    choice = menus[index].choices.get(position) else :blank
  }

  choice
}

expect menus(Layout()) == [Menu { route: [] }]

test "positions that no route uses are blanks" {
  var layout = Layout()
  expect layout.add("halo", [2, 1]) and layout.add("forza", [0])
  expect menus(layout) == [
    Menu { route: [], choices: [:file("forza"), :blank, :submenu(1)] },
    Menu { route: [2], choices: [:blank, :file("halo")] },
  ]
}

type Number = Int where 0 <= it < 30
type Edit = add(Number) | add_many | remove(Number)

test "every route leads to its file, whatever is added and removed" (
  costs: Costs,
  edits: List<Edit>,
) {
  var layout = Layout()
  for change in edits {
    match change {
      :add(number) => if not layout.has("{number}") { add_new_file(edit layout, "{number}", costs) }
      :add_many => for number in 0..30 {
        if not layout.has("{number}") { add_new_file(edit layout, "{number}", costs) }
      }
      :remove(number) => expect layout.remove("{number}")
    }

    all_menus = menus(layout)
    for file, route in layout.routes { expect select_in_turn(all_menus, route) == :file(file) }
    expect all_menus.sum(menu => menu.choices.count(choice => choice is :file(_)))
      == layout.routes.size
  }
}
