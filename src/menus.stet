// The route that sends a gamer's menus.
import json { Json }
import server/http { Request, SignedIn }
import server/verbs { Verbs }
import ./access
import ./effort { Costs }
import ./layout { FileId, Layout }
import ./state { database, GameFile, Kind }
import ./tree { Choice, Menu }

pub fn add_routes(edit router: http.Router<Text>) { router.read("GET /gamers/:gamer/menus", show) }

data FileChoice { id: FileId, label: Text, kind: Kind, pinned: Bool, effort: Int }

// `opens` is an index into the list of menus, and `files` counts all the files behind it.
data MenuChoice { opens: Size, label: Text, files: Int }

type ChoiceView = blank | file(FileChoice) | menu(MenuChoice)
ChoiceView is Json { tag = :member("type") }

// The menus are sent as a list, since a tree can be deeper than JSON readers allow.
pub data MenuView { route: List<Size>, choices: List<ChoiceView> }
pub MenuView is Json

data Menus is Json { switches: Int, menus: List<MenuView> }

fn show(caller: SignedIn<Text>, request: Request, gamer: Str) -> Menus {
  database.read(request, state => {
    viewer = access.viewer_for(state, caller, gamer, :helpers_too)
    costs = viewer.costs(state)
    Menus {
      switches: costs.switches,
      menus: view(viewer.layout(state), viewer.files(state), costs),
    }
  })
}

pub fn view(layout: Layout, files: Map<FileId, GameFile>, costs: Costs) -> List<MenuView> {
  menus = tree.menus(layout)
  summaries = summarize(menus, files)
  menus.map(menu => MenuView {
    route: menu.route,
    choices: menu.choices.map(choice => match choice {
      :blank => ChoiceView.blank
      :file(id) => ChoiceView.file(FileChoice {
        id,
        label: files[id].name,
        kind: files[id].kind,
        pinned: layout.pinned.has(id),
        effort: costs.effort(layout.route_of(id)),
      })
      :submenu(index) => ChoiceView.menu(MenuChoice {
        opens: index,
        label: summaries[index].label(),
        files: summaries[index].files,
      })
    }),
  })
}

const names_in_label = 3

// What's behind a menu: the first few names, and how many files there are in all.
data Summary { names: List<Text> = [], files: Int = 0 }

fn Summary.label(self) -> Text {
  names = @names.join(", ")
  if @files > @names.size { "{names} and {@files - @names.size} more" } else { names }
}

fn summarize(menus: [Menu], files: Map<FileId, GameFile>) -> List<Summary> {
  var summaries = List.filled(menus.size, Summary {})
  for index, menu in reverse menus {
    var summary = Summary {}
    for choice in menu.choices {
      part = match choice {
        :blank => Summary {}
        :file(id) => Summary { names: [files[id].name], files: 1 }
        :submenu(inner) => summaries[inner]
      }

      summary.names.extend(part.names)
      summary.files += part.files
    }

    summary.names.truncate(names_in_label)
    summaries[index] = summary
  }

  summaries
}
