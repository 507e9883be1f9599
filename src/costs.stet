// The routes for a gamer's switches, and their costs for waiting and pressing.
import server/http { Request, Response, SignedIn }
import server/members { Members }
import server/private_rows { Private }
import server/verbs { Verbs }
import ./access
import ./effort { Costs }
import ./state { database, State }

pub fn add_routes(edit router: http.Router<Text>) {
  router.read("GET /gamers/:gamer/costs", show)

  // allow(mass-assignment): every field of Costs is the gamer's to set.
  router.write("PUT /gamers/:gamer/costs", set)
}

fn show(caller: SignedIn<Text>, request: Request, gamer: Str) -> Costs {
  access.read(request, (state, members) => read_costs(state, members, caller, gamer))
}

pub fn read_costs(state: State, members: Members, caller: SignedIn<Text>, gamer: Str) -> Costs {
  access.viewer_for(state, members, caller, gamer, :helpers_too).costs(state)
}

fn set(caller: SignedIn<Text>, request: Request, gamer: Str, costs: Costs) -> Response {
  claim before State.decide(_, decision) { decision == :set_costs(costs) }

  database.write(request, caller, (state, tx) => {
    _ = access.writer_for(state, tx, gamer, :gamer_only)
    state.decide(:set_costs(costs))
    state.costs.put(gamer, Private(gamer, costs))
    http.json_of(200, costs)
  })
}
