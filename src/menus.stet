// The route that sends a gamer's menus.
part proofs/menus

import json { Json }
import server/http { Request, SignedIn }
import server/members { Members }
import server/verbs { Verbs }
import ./access
import ./effort { Costs, Step, effort_of, pass_step, passes, steps_for }
import ./layout { FileId, Layout }
import ./state { database, GameFile, Kind, State }
import ./tree { Choice, Menu }

pub fn add_routes(edit router: http.Router<Text>) { router.read("GET /gamers/:gamer/menus", show) }

pub data FileChoice { id: FileId, label: Text, kind: Kind, pinned: Bool, effort: Int }

// `opens` is an index into the list of menus, and `files` counts all the files behind it.
pub data MenuChoice { opens: Size, label: Text, files: Int }

pub type ChoiceView = blank | file(FileChoice) | menu(MenuChoice)
pub ChoiceView is Json { tag = :member("type") }

// The menus are sent as a list, since a tree can be deeper than JSON readers allow.
pub data MenuView { route: List<Size>, choices: List<ChoiceView> }
pub MenuView is Json

pub data Menus { switches: Int, menus: List<MenuView> }
pub Menus is Json

fn show(caller: SignedIn<Text>, request: Request, gamer: Str) -> Menus {
  access.read(request, (state, members) => read_menus(state, members, caller, gamer))
}

pub fn read_menus(state: State, members: Members, caller: SignedIn<Text>, gamer: Str) -> Menus {
  claim if succeeds { result.switches == state.costs_of(gamer).switches }

  // Every file is picked by the steps that `files.read_file` gives as its presses.
  claim if succeeds {
    every id, route in state.layout_of(gamer).routes {
      scan(result.menus, result.switches, steps_for(route, result.switches)) is :picked(file)
        and file.id == id
    }
  }

  claim if succeeds {
    is_truthful(result.menus, state.layout_of(gamer), state.costs_of(gamer))
      and has_no_loops(result.menus)
  }

  claim if succeeds {
    every index: Int {
      every position: Size {
        if shown_at(result.menus, index, position) is :file(file) {
          file.names(state.file_of(gamer, file.id))
        }
      }
    }
  }

  viewer = access.viewer_for(state, members, caller, gamer, :helpers_too)
  costs = viewer.costs(state)
  Menus { switches: costs.switches, menus: view(viewer.layout(state), viewer.files(state), costs) }
}

// Where a gamer is: in a menu with one position lit, at a file, or nowhere.
pub spec type Scan = lit(menu: Int, position: Int) | picked(FileChoice) | lost

// Works the menus one step at a time, as a gamer does. It knows nothing of routes.
pub spec fn scan(menus: [MenuView], switches: Int, steps: [Step]) -> Scan {
  step = steps.last() else return :lit(0, 0)
  :lit(menu, position) = scan(menus, switches, steps[..steps.size - 1]) else return :lost
  match step {
    :wait => if switches == 1 { :lit(menu, position + 1) } else { :lit(menu, position) }
    :next => if switches == 2 { :lit(menu, position + 1) } else { :lost }
    :select => match shown_at(menus, menu, position) {
      :blank => :lost
      :file(file) => :picked(file)
      :menu(submenu) => :lit(submenu.opens, 0)
    }
  }
}

spec fn shown_at(menus: [MenuView], index: Int, position: Int) -> ChoiceView {
  menu = menus.get(index) else return :blank
  menu.choices.get(position) else :blank
}

// Each file that's shown is on its own route, with its own pin and effort.
spec fn is_truthful(menus: [MenuView], layout: Layout, costs: Costs) -> Bool {
  every index: Int {
    every position: Size {
      if shown_at(menus, index, position) is :file(file) {
        layout.routes.get(file.id) is some(route)
          and route == menus[index].route + [position]
          and file.pinned == layout.pinned.has(file.id)
          and file.effort == effort_of(route, costs)
      }
    }
  }
}

// The gamer can't go round in circles, or open a menu that isn't there.
spec fn has_no_loops(menus: [MenuView]) -> Bool {
  every index: Int {
    every position: Size {
      if shown_at(menus, index, position) is :menu(submenu) { index < submenu.opens < menus.size }
    }
  }
}

spec fn FileChoice.names(self, stored: GameFile?) -> Bool {
  stored is some(file) and @label == file.name and @kind == file.kind
}

pub fn view(layout: Layout, files: Map<FileId, GameFile>, costs: Costs) -> List<MenuView> {
  // Every file can be picked.
  claim every id, route in layout.routes {
    scan(result, costs.switches, steps_for(route, costs.switches)) is :picked(file)
      and file.id == id
  }

  claim is_truthful(result, layout, costs) and has_no_loops(result)
  claim every index: Int {
    every position: Size {
      if shown_at(result, index, position) is :file(file) { file.names(files.get(file.id)) }
    }
  }

  menus = tree.menus(layout)
  summaries = summarize(menus, files)
  views = menus.map(menu => MenuView {
    route: menu.route,
    choices: menu.choices.map(choice => match choice {
      :blank => ChoiceView.blank
      :file(id) => ChoiceView.file(FileChoice {
        id,
        label: files[id].name,
        kind: files[id].kind,
        pinned: layout.pinned.has(id),
        effort: costs.effort(layout.route_of(id)),
      })
      :submenu(index) => ChoiceView.menu(MenuChoice {
        opens: index,
        label: summaries[index].label(),
        files: summaries[index].files,
      })
    }),
  })

  prove every _, route in layout.routes { ends_alike(menus, views, costs.switches, route) } by {
    steps_follow_route(menus, views, costs.switches, route)
  }

  views
}

const names_in_label = 3

// What's behind a menu: the first few names, and how many files there are in all.
data Summary { names: List<Text> = [], files: Int = 0 }

fn Summary.label(self) -> Text {
  names = @names.join(", ")
  if @files > @names.size { "{names} and {@files - @names.size} more" } else { names }
}

fn summarize(menus: [Menu], files: Map<FileId, GameFile>) -> List<Summary> {
  var summaries = List.filled(menus.size, Summary {})
  for index, menu in reverse menus {
    var summary = Summary {}
    for choice in menu.choices {
      part = match choice {
        :blank => Summary {}
        :file(id) => Summary { names: [files[id].name], files: 1 }
        :submenu(inner) => summaries[inner]
      }

      summary.names.extend(part.names)
      summary.files += part.files
    }

    summary.names.truncate(names_in_label)
    summaries[index] = summary
  }

  summaries
}
