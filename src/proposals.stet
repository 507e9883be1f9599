// The routes for proposing a rearrangement, and for the gamer's answer.
//
// A gamer has at most one proposal waiting. Files, pins, costs, pace and history may all change
// while it waits, so it's reviewed again whenever it's shown or accepted.
import error
import json { Json }
import server/http { Created, Reply, Request, Response, SignedIn }
import server/members { Members }
import server/private_rows { Private }
import server/slots
import server/verbs { Verbs }
import ./access { Viewer }
import ./effort { Costs, Pace }
import ./layout { FileId, Layout, Route }
import ./menus { MenuView }
import ./planner { Improvement, Rejection }
import ./rearrangements { Move, kept_only_if_short, list_moves }
import ./state { database, Proposal, State }

pub fn add_routes(edit router: http.Router<Text>) {
  router.write("POST /gamers/:gamer/proposal", propose)
  router.read("GET /gamers/:gamer/proposal", show)
  router.write("POST /gamers/:gamer/proposal/:id/accept", accept)
  router.write("DELETE /gamers/:gamer/proposal/:id", decline)
}

fn review(state: State, viewer: Viewer, planned: Layout) -> Improvement {
  proved require viewer.is_gamer
  claim succeeds == state.may_propose(viewer.gamer(), planned)
  claim if succeeds { identical(result.layout.routes, planned.routes) }
  claim if succeeds { state.may_propose(viewer.gamer(), result.layout) }

  planner.review(
    viewer.layout(state),
    planned,
    viewer.history(state),
    viewer.costs(state),
    viewer.pace(state),
  )
}

const files_or_pins_changed: error.Sentence = "The files or pins have changed. Ask again."

fn refusal(rejection: Rejection) -> error.Error {
  match rejection {
    :outdated => error.conflict(files_or_pins_changed, code: "outdated")
    :too_many_moves => error.conflict(
      "It moves more files than your pace allows. Ask again.",
      code: "too_many_moves",
    )
    :no_saving => error.conflict("It would no longer save effort. Ask again.", code: "no_saving")
  }
}

// The efforts are totals over the `downloads` in the history.
pub data ProposalView {
  id: Text,
  downloads: Int,
  effort_before: Int,
  effort_after: Int,
  saving: Int,
  relearning: Int,
  net_saving: Int,
  moves: List<Move>,
  menus: List<MenuView>,
}

pub ProposalView is Json

fn view(state: State, viewer: Viewer, id: Str, improvement: Improvement) -> ProposalView {
  claim result.lists_moves_to(improvement.layout.routes, state, viewer.gamer())
  claim result.shows_menus_of(improvement.layout.routes, state, viewer.gamer())

  (current, files) = (viewer.layout(state), viewer.files(state))
  saving = improvement.effort_before - improvement.effort_after
  ProposalView {
    id,
    downloads: state.downloads.count_under(viewer.gamer()),
    effort_before: improvement.effort_before,
    effort_after: improvement.effort_after,
    saving,
    relearning: improvement.relearning,
    net_saving: saving - improvement.relearning,
    moves: list_moves(current, improvement.layout, file => files[file].name),
    menus: menus.view(improvement.layout, files, viewer.costs(state)),
  }
}

// All that a search reads.
data Inputs { layout: Layout, history: List<FileId>, costs: Costs, pace: Pace }

fn inputs_for(state: State, viewer: Viewer) -> Inputs {
  proved require viewer.is_gamer

  Inputs {
    layout: viewer.layout(state),
    history: viewer.history(state),
    costs: viewer.costs(state),
    pace: viewer.pace(state),
  }
}

data Search { seen: Inputs, planned: Layout }

// Other requests go on during a search. If one has left its answer in doubt, this says how, and the
// gamer gets 409 `outdated`. `gains` is whether the plan passes review as things are `now`.
fn Search.why_outdated(self, now: Inputs, gains: Bool) -> error.Sentence? {
  // A plan's moves are chosen for the routes and the pace that the search saw.
  if now.layout.routes != @seen.layout.routes or now.pace != @seen.pace {
    return "The menus or the pace have changed. Ask again."
  }

  // It would move a file that has been pinned since.
  if not now.layout.can_become(@planned) { return files_or_pins_changed }

  // A plan that doesn't gain only shows that none does for the inputs that it was made from.
  if not gains and now != @seen { return "The costs, history or pins have changed. Ask again." }

  none
}

// A member's searches take turns, since several at once can leave a small server no memory for a
// login. Each takes two seconds at most, and the request has 30.
fn propose(caller: SignedIn<Text>, request: Request, gamer: Str) -> Response {
  slots.run_when_free(
    "search {caller.id}",
    () => 1,
    25s,
    () => search_and_save(caller, request, gamer),
  ) else fail error.new(503, "the member's earlier searches took too long")
}

fn search_and_save(caller: SignedIn<Text>, request: Request, gamer: Str) -> Response {
  // The search runs in a read, so that other writers don't wait for it.
  search = access.read(request, (state, members) => {
    seen = inputs_for(state, access.viewer_for(state, members, caller, gamer, :gamer_only))
    planned = planner.plan(seen.layout, seen.history, seen.costs, seen.pace)
    Frozen.of(Search { seen, planned })
  })

  database.write(request, caller, (state, tx) => {
    viewer = access.writer_for(state, tx, gamer, :gamer_only)
    reviewed: Improvement? = review(state, viewer, search.planned) catch Rejection(_) { none }
    if search.why_outdated(inputs_for(state, viewer), gains: reviewed is not none) is some(why) {
      fail error.conflict(why, code: "outdated")
    }

    improvement = reviewed else {
      state.proposals.remove(gamer)
      return http.empty(204)
    }

    if not improvement.layout.adds_no_deep_route_to(viewer.layout(state)) {
      panic("the search gives no file a new route that's too deep")
    }

    id = tx.new_id()
    state.proposals.put(gamer, Private(gamer, Proposal { id, layout: improvement.layout }))
    kept_only_if_short(edit tx, Created(view(state, viewer, id, improvement)).respond())
  })
}

fn show(caller: SignedIn<Text>, request: Request, gamer: Str) -> Response {
  access.read(request, (state, members) => {
    http.json_of(200, read_proposal(state, members, caller, gamer) else return http.empty(204))
  })
}

pub fn read_proposal(
  state: State,
  members: Members,
  caller: SignedIn<Text>,
  gamer: Str,
) -> ProposalView? {
  // The proposal is shown exactly while it fits the files, the pins and the pace, and saves more
  // effort than it costs to relearn.
  claim if succeeds {
    (result is not none)
      == (state.proposal_of(gamer) is some(waiting) and state.may_propose(gamer, waiting.layout))
  }

  // The gamer is told what it saves and every move, and is shown the menus that they'd get.
  claim if succeeds and result is some(shown) {
    state.proposal_of(gamer) is some(waiting)
      and shown.id == waiting.id
      and shown.tells_savings_of(waiting.layout, state, gamer)
      and shown.lists_moves_to(waiting.layout.routes, state, gamer)
      and shown.shows_menus_of(waiting.layout.routes, state, gamer)
  }

  // The gamer is never offered a change that leaves them no better off.
  claim if succeeds and result is some(shown) { 0 < shown.net_saving <= shown.saving }

  viewer = access.viewer_for(state, members, caller, gamer, :gamer_only)
  proposal = try viewer.proposal(state)
  improvement = review(state, viewer, proposal.layout) catch Rejection(_) { return none }
  view(state, viewer, proposal.id, improvement)
}

spec fn ProposalView.tells_savings_of(self, planned: Layout, state: State, gamer: Text) -> Bool {
  @effort_before == state.effort_in(gamer, state.layout_of(gamer))
    and @effort_after == state.effort_in(gamer, planned)
    and @saving == @effort_before - @effort_after
    and @relearning == state.relearning_of(gamer, planned)
    and @net_saving == @saving - @relearning
}

spec fn ProposalView.lists_moves_to(
  self,
  routes: Map<FileId, Route>,
  state: State,
  gamer: Text,
) -> Bool {
  every file, from in state.layout_of(gamer).routes {
    if state.files.row((gamer, file)) is not none and routes.get(file) is some(to) and to != from {
      any move in @moves { move.id == file and move.from == from and move.to == to }
    }
  }
}

spec fn ProposalView.shows_menus_of(
  self,
  routes: Map<FileId, Route>,
  state: State,
  gamer: Text,
) -> Bool {
  switches = state.costs_of(gamer).switches
  every file, route in routes {
    menus.scan(@menus, switches, effort.steps_for(route, switches)) is :picked(choice)
      and choice.id == file
  }
}

// The gamer answers by id, so that they can't accept a newer proposal than the one they saw.
fn waiting_proposal(state: State, viewer: Viewer, id: Str) -> Proposal {
  proved require viewer.is_gamer
  claim if succeeds {
    result.id == id and identical(state.proposal_of(viewer.gamer()), some(result))
  }

  if viewer.proposal(state) is some(proposal) and proposal.id == id { return proposal }
  fail error.not_found()
}

fn accept(caller: SignedIn<Text>, request: Request, gamer: Str, id: Str) -> Response {
  claim before State.decide(_, decision) { decision == :accept_proposal(id) }

  database.write(request, caller, (state, tx) => {
    viewer = access.writer_for(state, tx, gamer, :gamer_only)
    (current, proposal) = (viewer.layout(state), waiting_proposal(state, viewer, id))
    improvement = review(state, viewer, proposal.layout) catch rejection { fail refusal(rejection) }

    state.decide(:accept_proposal(id))
    state.rearrange(gamer, current, improvement.layout)
    http.empty(204)
  })
}

fn decline(caller: SignedIn<Text>, request: Request, gamer: Str, id: Str) -> Response {
  database.write(request, caller, (state, tx) => {
    _ = waiting_proposal(state, access.writer_for(state, tx, gamer, :gamer_only), id)
    state.proposals.remove(gamer)
    http.empty(204)
  })
}
