// Each test plays a scene with a secret and without it, and then has the outsiders try every route.
// So these also cover what the proof doesn't: writes, headers, `GET /me` and routes that are new.
// The outsiders then make ids of their own, which mustn't have counted the secret's.
import server/scenarios
import server/two_worlds
import ./scenes { Person, sign_up, with_server }

with scenarios

// Ann's menu is halo and then forza. Bo is her helper, and has made an offer. Cy is a stranger.
data Cast { ann: Person, bo: Person, cy: Person, halo: Text, forza: Text }

fn make_cast() -> Cast {
  ann = sign_up("ann")
  (bo, cy) = (ann.add_helper("bo"), sign_up("cy"))
  (halo, forza) = (ann.upload(ann, "halo"), bo.upload(ann, "forza"))
  _ = bo.offer(ann, halo, "bo's bytes")
  Cast { ann, bo, cy, halo, forza }
}

test "a helper can't tell that there's a download, a last change, a proposal or another helper" {
  set_time_limit(10m)
  two_worlds.run(with_server, worlds => {
    Cast { ann, bo, cy, forza, .. } = make_cast()
    _ = sign_up("di")
    proposal = worlds.secretly(owner: ann.client, outsiders: [bo.client, cy.client], () => {
      ann.invite("di")
      ann.download(forza)

      // No upload comes near the route that this holds, so none has to skip it.
      for route in ["[50]", "[1]"] { expect ann.try_move(ann, forza, route).status() == 200 }
      ann.propose()
    })

    expect proposal.status() == 201
    _ = bo.offer(ann, bo.upload(ann, "doom"), "more bytes")
  })
}

// Moves a file to [2] and back, so that the menus are as they were and [2] is held. No GET shows
// that even to Ann, so the download lets her tell the worlds apart.
fn hold_third_choice(ann: Person, file: Str, home: Str) -> scenarios.Reply {
  ann.download(file)
  expect ann.try_move(ann, file, "[2]").status() == 200
  ann.try_move(ann, file, home)
}

test "a helper whose upload skips a route can't tell which file it's held for" {
  set_time_limit(10m)
  two_worlds.run(with_server, worlds => {
    Cast { ann, bo, halo, forza, .. } = make_cast()
    _ = worlds.secretly_either(
      owner: ann.client,
      outsiders: [bo.client],
      () => hold_third_choice(ann, halo, "[0]"),
      () => hold_third_choice(ann, forza, "[1]"),
    )
    expect bo.try_upload(ann, "doom").json_at("route") == "[3]"
  })
}

test "a stranger can't tell that a gamer has uploaded a file" {
  set_time_limit(10m)
  two_worlds.run(with_server, worlds => {
    Cast { ann, cy, .. } = make_cast()
    _ = worlds.secretly(
      owner: ann.client,
      outsiders: [cy.client],
      () => ann.try_upload(ann, "doom"),
    )
    expect cy.try_move(cy, cy.upload(cy, "doom"), "[9]").status() == 200
    expect cy.try_undo(ann).status() == 404 and cy.try_undo(cy).status() == 200
  })
}
