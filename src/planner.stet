// Works out rearrangements. `plan` suggests a layout, and `review` decides whether it may be
// proposed, so a flaw in the search can't cost the gamer a file, a pin or any effort, or outrun
// their pace.
import ./effort { Costs, Pace, effort_of }
import ./layout { FileId, Layout, Route, moves_between }
import ./search
import ./tweaks

// `history` has a file's id for each time that it was downloaded.
pub spec fn history_effort(routes: Map<FileId, Route>, history: [FileId], costs: Costs) -> Int {
  history.sum(file => if routes.get(file) is some(route) { effort_of(route, costs) } else { 0 })
}

pub fn total_effort(routes: Map<FileId, Route>, history: [FileId], costs: Costs) -> Int {
  claim result == history_effort(routes, history, costs)

  history.sum(file => if routes.get(file) is some(route) { costs.effort(route) } else { 0 })
}

// A layout that passed review, and the history's total effort before and after the change.
pub type Improvement {
  pub readonly layout: Layout,
  pub readonly effort_before: Int,
  pub readonly effort_after: Int,
  pub readonly relearning: Int,
}
  claim @effort_after < @effort_before
  claim @relearning < @effort_before - @effort_after

// `outdated` means that a file has been added, deleted or pinned since the plan was made.
pub type Rejection = outdated | too_many_moves | no_saving

pub fn review(
  current: Layout,
  planned: Layout,
  history: [FileId],
  costs: Costs,
  pace: Pace,
) -> Improvement {
  claim succeeds
    == (current.can_become(planned)
      and moves_between(current.routes, planned.routes) <= pace.max_moves
      and history_effort(planned.routes, history, costs)
          + pace.relearn * moves_between(current.routes, planned.routes)
        < history_effort(current.routes, history, costs))
  claim if succeeds {
    identical(result.layout.routes, planned.routes)
      and identical(result.layout.pinned, current.pinned)
      and result.effort_before == history_effort(current.routes, history, costs)
      and result.effort_after == history_effort(result.layout.routes, history, costs)
      and result.relearning == pace.relearn * moves_between(current.routes, planned.routes)
  }

  // The gamer loses no file and no pin, and isn't asked to relearn the menus with no history.
  claim if succeeds {
    every file, _ in current.routes { result.layout.has(file) }
  }

  claim if succeeds {
    every file in current.pinned { result.layout.routes.get(file) == current.routes.get(file) }
  }

  claim if history.is_empty() { fails }

  if not current.can_become(planned) { fail Rejection.outdated }

  moves = current.moves_to(planned)
  if moves > pace.max_moves { fail Rejection.too_many_moves }

  relearning = pace.relearn * moves
  effort_before = total_effort(current.routes, history, costs)
  effort_after = total_effort(planned.routes, history, costs)
  if effort_after + relearning >= effort_before { fail Rejection.no_saving }

  Improvement { layout: current.with_routes_of(planned), effort_before, effort_after, relearning }
}

// A slow pace is best served by tweaking the current menus, and a fast one by rebuilding them and
// taking back the moves that don't pay. This tries both.
pub fn plan(current: Layout, history: [FileId], costs: Costs, pace: Pace) -> Layout {
  var downloads = Map<FileId, Int>()
  for file in history { downloads.increment(file) }

  (best, _) = [rebuild(current, downloads, costs), current]
      .map(start => tweaks.improve(current, start, downloads, costs, pace))
      .filter(((_, gain)) => gain.moves <= pace.max_moves)
      .max_by(((_, gain)) => gain.rank())
    else panic("tweaks to the current layout keep to the pace")
  best
}

// Pinned files stay put, and the downloaded ones get the best of the other routes. The rest stay
// where they are if they can, since the history shows no gain from moving them.
fn rebuild(current: Layout, downloads: Map<FileId, Int>, costs: Costs) -> Layout {
  var planned = Layout(), wanted = List<Wanted>(), unused = List<FileId>()
  for file, route in current.routes {
    if current.pinned.has(file) {
      planned.add_free(file, route)
    } else if downloads.get(file) is some(weight) {
      wanted.push(Wanted { file, weight, route })
    } else {
      unused.push(file)
    }
  }

  place(edit planned, wanted, costs)

  var displaced = List<Wanted>()
  for file in unused {
    route = current.route_of(file)
    if not planned.add(file, route) { displaced.push(Wanted { file, weight: 1, route }) }
  }

  place(edit planned, displaced, costs)
  planned
}

// A file that needs a route, and the one that it has now.
data Wanted { file: FileId, weight: Int, route: Route }

fn place(edit planned: Layout, take files: List<Wanted>, costs: Costs) {
  files.sort_by(wanted => (-wanted.weight, costs.effort(wanted.route)))
  var routes = search.routes_for(planned, files.map(wanted => wanted.weight), costs)

  // Every move has to be relearned, so give a file its own route back wherever that costs nothing.
  for i, wanted in files {
    j = routes.find(wanted.route) else continue
    if wanted.weight == files[j].weight or costs.effort(routes[i]) == costs.effort(routes[j]) {
      routes.swap(i, j)
    }
  }

  for i, wanted in files { planned.add_free(wanted.file, routes[i]) }
}
