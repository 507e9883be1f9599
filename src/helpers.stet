// The routes for inviting and dismissing helpers.
import error
import json { Json }
import server/http { Created, Reply, Request, Response, SignedIn }
import server/members { Members }
import server/verbs { Verbs }
import ./access
import ./state { database, State }

const max_helpers = 100

pub fn add_routes(edit router: http.Router<Text>) {
  router.read("GET /me", show_me)
  router.read("GET /gamers/:gamer/helpers", list)
  router.write("POST /gamers/:gamer/helpers", invite)
  router.write("DELETE /gamers/:gamer/helpers/:id", dismiss)
}

data Person is Json { id: Text, name: Text }

// A member who has just left keeps their rows for a moment, and is left out.
fn people(ids: [Text], members: Members) -> List<Person> {
  ids.filter_map(id => Person { id, name: (try members.get(id)).name })
}

data Me is Json { id: Text, name: Text, helping: List<Person> }

fn show_me(caller: SignedIn<Text>, request: Request) -> Me {
  gamers = database.read(request, state => state.gamers_helped_by(caller.id))
  members = database.members()
  me = error.found(members.get(caller.id))
  Me { id: me.id, name: me.name, helping: people(gamers, members) }
}

data HelperList is Json { helpers: List<Person> }

fn list(caller: SignedIn<Text>, request: Request, gamer: Str) -> HelperList {
  ids = access.read(request, (state, members) => read_helpers(state, members, caller, gamer))
  HelperList { helpers: people(ids, database.members()) }
}

pub fn read_helpers(
  state: State,
  members: Members,
  caller: SignedIn<Text>,
  gamer: Str,
) -> List<Text> {
  access.viewer_for(state, members, caller, gamer, :gamer_only).helpers(state)
}

data Invitation is Json { name: Text }

fn invite(
  caller: SignedIn<Text>,
  request: Request,
  gamer: Str,
  invitation: Invitation,
) -> Response {
  claim before State.decide(_, decision) { decision is :invite(_) }

  database.write(request, caller, (state, tx) => {
    _ = access.writer_for(state, tx, gamer, :gamer_only)
    helper = tx.members.by_name(invitation.name) else fail error.not_found("Nobody has that name.")
    error.check(helper.id != gamer, "You can't be your own helper.")

    person = Person { id: helper.id, name: helper.name }
    if state.helpers.has((gamer, helper.id)) { return http.json_of(200, person) }
    if state.helpers.count_under(gamer) >= max_helpers {
      fail error.conflict(
        "A gamer can have at most {max_helpers} helpers.",
        code: "too_many_helpers",
      )
    }

    state.decide(:invite(helper.id))
    state.helpers.insert((gamer, helper.id), tx.now)
    Created(person).respond()
  })
}

fn dismiss(caller: SignedIn<Text>, request: Request, gamer: Str, id: Str) -> Response {
  database.write(request, caller, (state, tx) => {
    _ = access.writer_for(state, tx, gamer, :gamer_or(id))
    if not state.helpers.has((gamer, id)) { fail error.not_found() }

    state.remove_helper(gamer, id)
    tx.allow_when_full()
    http.empty(204)
  })
}
