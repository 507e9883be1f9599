// Races a request for a proposal with each kind of change to what the search reads. A second gamer
// does the same things one at a time, which shows whether a proposal gains before and after.
import json
import tasks
import server/scenarios { Reply }
import ./effort { Costs, Pace }
import ./scenes { Person, conflict, sign_up, with_server }

with scenarios

type Pick = Size where it < 16

type Change =
  | set_costs(Costs)
  | set_pace(Pace)
  | download(Pick)
  | pin(Pick)
  | unpin(Pick)
  | move(file: Pick, position: Pick)
  | delete(Pick)
  | upload
  | undo

type Changes = List<Change> where it.size <= 20

data Gamer { person: Person, files: List<Text> }

// Some changes are refused, but alike for both gamers.
fn Gamer.make(self, change: Change) {
  (client, home) = (@person.client, @person.home)
  _ = match change {
    :set_costs(costs) => @person.try_set_costs(@person, costs)
    :set_pace(pace) => client.put("{home}/pace", json.encode(pace))
    :download(at) => client.post("{home}/files/{@files[at]}/download", "")
    :pin(at) => @person.try_pin(@person, @files[at])
    :unpin(at) => @person.try_unpin(@person, @files[at])
    :move(at, position) => @person.try_move(@person, @files[at], "[{position}]")
    :delete(at) => client.delete("{home}/files/{@files[at]}")
    :upload => @person.try_upload(@person, "new")
    :undo => @person.try_undo(@person)
  }
}

// Whether the proposal is still stored, even if it's withheld.
fn Gamer.can_decline(self, proposal: Reply) -> Bool {
  @person.try_decline(@person, proposal).status() == 204
}

fn gamer_after(name: Str, changes: [Change]) -> Gamer {
  person = sign_up(name)
  gamer = Gamer { person, files: List.filled_by(16, number => person.upload(person, "{number}")) }
  for change in changes { gamer.make(change) }
  gamer
}

fn race(earlier: [Change], change: Change) {
  with_server(() => {
    (ann, twin) = (gamer_after("ann", earlier), gamer_after("twin", earlier))
    (waiting, before) = (ann.person.propose(), twin.person.propose())
    twin.make(change)
    is_kept = before.status() == 201 and twin.can_decline(before)
    after = twin.person.propose()

    (reply, _) =
      simulate(only: [], () => tasks.all(() => ann.person.propose(), () => ann.make(change)))
    if reply.status() == 409 {
      expect conflict(reply) == "outdated"
      expect not is_kept or ann.can_decline(waiting)
    } else {
      expect reply.status() == before.status() or reply.status() == after.status()
    }
  })
}

test "a proposal that races with any change gets the answer of one side of it, or discards nothing" (
  earlier: Changes,
  change: Change,
) {
  set_time_limit(5m)
  race(earlier, change)
}

test "new costs during a search don't get 204 if a proposal gains at both" {
  var earlier = List.filled_by(16, at => Change.download(Pick(at)))
  earlier.push(:set_costs(Costs { switches: 1, wait: 1, press: 100 }))
  race(earlier, :set_costs(Costs { switches: 2, wait: 1, press: 100 }))
}

test "a download during a search doesn't get 204 if a proposal gains with it and without" {
  race([:download(2)], :download(0))
}
