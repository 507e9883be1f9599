// The routes for moving a file by hand, and for taking back the last change.
import error
import json { Json }
import server/http { Request, Response, SignedIn }
import server/verbs { Verbs }
import ./access { Viewer }
import ./layout { Layout, Obstacle, Route, max_depth }
import ./planner { total_effort }
import ./rearrangements { Move, kept_only_if_short, list_moves }
import ./state { database, State }

pub fn add_routes(edit router: http.Router<Text>) {
  router.write("PUT /gamers/:gamer/files/:id/route", move_by_hand)
  router.write("POST /gamers/:gamer/undo", undo)
}

const max_passes = 100

// The size is tested first, since the sum of a long route could overflow.
type ChosenRoute = Route
  where it.size <= max_depth, "must have 1 to 40 positions",
    it.sum() <= max_passes, "must add up to at most 100"

data Destination is Json { route: ChosenRoute }

// The efforts are totals over the history.
data Moved is Json { moves: List<Move>, effort_before: Int, effort_after: Int }

fn move_by_hand(
  caller: SignedIn<Text>,
  request: Request,
  gamer: Str,
  id: Str,
  to: Destination,
) -> Response {
  claim before State.decide(_, decision) { decision == :move(id, to.route) }

  database.write(request, caller, (state, tx) => {
    viewer = access.writer_for(state, tx, gamer, :gamer_only)
    current = viewer.layout(state)
    if not current.has(id) { fail error.not_found() }

    var layout = copy current
    if current.route_of(id) != to.route {
      layout.move(id, to.route) catch obstacle { fail refusal(obstacle) }
      state.decide(:move(id, to.route))
      state.rearrange(gamer, current, layout)

      // Remembering the move may add a small row, and that alone shouldn't stop it.
      if to.route.size <= current.route_of(id).size and request.header("idempotency-key") is none {
        tx.allow_when_full()
      }
    }

    report(state, viewer, current, layout)
  })
}

fn undo(caller: SignedIn<Text>, request: Request, gamer: Str) -> Response {
  claim before State.decide(_, decision) { decision is :undo }

  database.write(request, caller, (state, tx) => {
    viewer = access.writer_for(state, tx, gamer, :gamer_only)
    (current, origins) = (viewer.layout(state), viewer.last_change(state))
    if not origins.any((file, _) => current.has(file)) {
      fail error.conflict("There's no change to take back.", code: "nothing_to_undo")
    }

    var layout = copy current
    layout.move_back(origins) catch obstacle { fail refusal(obstacle) }
    state.decide(:undo)
    state.undo_to(gamer, layout)
    kept_only_if_short(edit tx, report(state, viewer, current, layout))
  })
}

fn report(state: State, viewer: Viewer, from: Layout, to: Layout) -> Response {
  proved require viewer.is_gamer

  (history, costs) = (viewer.history(state), viewer.costs(state))
  http.json_of(200, Moved {
    moves: list_moves(from, to, id => viewer.file(state, id).name),
    effort_before: total_effort(from.routes, history, costs),
    effort_after: total_effort(to.routes, history, costs),
  })
}

fn refusal(obstacle: Obstacle) -> error.Error {
  match obstacle {
    :pinned => error.conflict("That would move a pinned file. Unpin it first.", code: "pinned")
    :blocked => error.conflict("Another file is in the way.", code: "blocked")
  }
}
