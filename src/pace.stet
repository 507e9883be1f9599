// The routes for how much a gamer lets one proposal change their menus.
import server/http { Request, Response, SignedIn }
import server/members { Members }
import server/private_rows { Private }
import server/verbs { Verbs }
import ./access
import ./effort { Pace }
import ./state { database, State }

pub fn add_routes(edit router: http.Router<Text>) {
  router.read("GET /gamers/:gamer/pace", show)

  // allow(mass-assignment): every field of Pace is the gamer's to set.
  router.write("PUT /gamers/:gamer/pace", set)
}

fn show(caller: SignedIn<Text>, request: Request, gamer: Str) -> Pace {
  access.read(request, (state, members) => read_pace(state, members, caller, gamer))
}

pub fn read_pace(state: State, members: Members, caller: SignedIn<Text>, gamer: Str) -> Pace {
  access.viewer_for(state, members, caller, gamer, :helpers_too).pace(state)
}

fn set(caller: SignedIn<Text>, request: Request, gamer: Str, pace: Pace) -> Response {
  claim before State.decide(_, decision) { decision == :set_pace(pace) }

  database.write(request, caller, (state, tx) => {
    _ = access.writer_for(state, tx, gamer, :gamer_only)
    state.decide(:set_pace(pace))
    state.paces.put(gamer, Private(gamer, pace))
    http.json_of(200, pace)
  })
}
