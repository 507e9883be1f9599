import tasks
import server/scenarios { kill, start }
import ./scenes { Person, moves_in, sign_up, with_helper, with_server }

with scenarios

// Ann's menu is halo, forza and doom, and she has downloaded doom twice. Bo is her helper.
data ThreeFiles { ann: Person, bo: Person, halo: Text, forza: Text, doom: Text }

fn with_three_files(scene: fn(ThreeFiles)) {
  with_helper((ann, bo) => {
    (halo, forza, doom) =
      (ann.upload(ann, "halo"), ann.upload(ann, "forza"), ann.upload(ann, "doom"))
    ann.download(doom, times: 2)
    scene(ThreeFiles { ann, bo, halo, forza, doom })
  })
}

fn ask_for_proposal(gamer: Person) -> scenarios.Reply {
  gamer.client.post("{gamer.home}/proposal", "")
}

fn waiting(gamer: Person) -> scenarios.Reply { gamer.client.get("{gamer.home}/proposal") }

fn path_of(gamer: Person, proposal: scenarios.Reply) -> Text {
  "{gamer.home}/proposal/{proposal.text_at("id")}"
}

fn accept_as(person: Person, gamer: Person, proposal: scenarios.Reply) -> Int {
  person.client.post("{path_of(gamer, proposal)}/accept", "").status()
}

test "a proposal shows its savings and moves, and nothing moves until the gamer accepts" {
  with_three_files((ThreeFiles { ann, bo, halo, forza, doom }) => {
    proposal = ask_for_proposal(ann)
    expect proposal.status() == 201 and proposal.int_at("downloads") == 2
    expect proposal.int_at("effort_before") == 80 and proposal.int_at("effort_after") == 40
    expect proposal.int_at("saving") == 40 and proposal.int_at("moves.size") == 2
    expect proposal.text_at("moves.1.name") == "doom"
    expect proposal.json_at("moves.1.from") == "[2]" and proposal.json_at("moves.1.to") == "[0]"

    expect accept_as(bo, ann, proposal) == 403
    expect bo.client.post("{ann.home}/proposal", "").status() == 403
    expect bo.client.get("{ann.home}/proposal").status() == 403
    expect bo.client.delete(path_of(ann, proposal)).status() == 403
    expect ann.scan_menus()[doom] == [2]

    kill()
    start([])
    expect waiting(ann).body == proposal.body
    expect accept_as(ann, ann, proposal) == 204
    expect ann.client.get("{ann.home}/menus").json_at("menus") == proposal.json_at("menus")

    routes = ann.scan_menus()
    expect routes[doom] == [0] and routes[forza] == [1] and routes[halo] == [2]
    expect waiting(ann).status() == 204 and ask_for_proposal(ann).status() == 204
  })
}

test "a proposal that was declined or superseded can't be accepted" {
  with_three_files((ThreeFiles { ann, .. }) => {
    (first, second) = (ask_for_proposal(ann), ask_for_proposal(ann))
    expect accept_as(ann, ann, first) == 404
    expect ann.client.delete(path_of(ann, second)).status() == 204
    expect accept_as(ann, ann, second) == 404 and waiting(ann).status() == 204
  })
}

type Since = upload | delete | pin | downloads

test "a proposal is withheld once it would lose a file, move a pin or save nothing" {
  since = each(Since.all)
  with_three_files((ThreeFiles { ann, bo, halo, forza, .. }) => {
    proposal = ask_for_proposal(ann)
    match since {
      :upload => _ = bo.upload(ann, "new")
      :delete => expect ann.client.delete("{ann.home}/files/{forza}").status() == 204
      :pin => expect ann.client.put("{ann.home}/files/{halo}/pin", "").status() == 204
      :downloads => ann.download(halo, times: 2)
    }

    routes = ann.scan_menus()
    expect waiting(ann).status() == 204 and accept_as(ann, ann, proposal) == 409
    expect ann.scan_menus() == routes
  })
}

test "a waiting proposal follows new costs, and keeps a new pin that it doesn't move" {
  with_three_files((ThreeFiles { ann, forza, .. }) => {
    proposal = ask_for_proposal(ann)
    _ = ann.client.put("{ann.home}/costs", `{"switches":2,"wait":1,"press":7}`)
    _ = ann.client.put("{ann.home}/files/{forza}/pin", "")

    expect waiting(ann).int_at("saving") == 28
    expect accept_as(ann, ann, proposal) == 204
    expect ann.client.get("{ann.home}/files/{forza}").json_at("pinned") == "true"
  })
}

test "an upload that races with an acceptance is still in the menus" {
  with_three_files((ThreeFiles { ann, bo, doom, .. }) => {
    proposal = ask_for_proposal(ann)
    (status, added) = simulate(only: [], () => {
      tasks.all(() => accept_as(ann, ann, proposal), () => bo.upload(ann, "new"))
    })

    routes = ann.scan_menus()
    expect routes.size == 4 and routes[added] == [3]
    expect (status == 204 and routes[doom] == [0]) or (status == 409 and routes[doom] == [2])
  })
}

test "however dear a wait is, a proposal has every file within 40 selections" {
  with_server(() => {
    ann = sign_up("ann")
    _ = ann.client.put("{ann.home}/costs", `{"switches":1,"wait":1000,"press":1}`)
    for number in 0..45 { ann.download(ann.upload(ann, "game{number}")) }

    proposal = ask_for_proposal(ann)
    expect proposal.status() == 201 and accept_as(ann, ann, proposal) == 204
    expect ann.client.get("{ann.home}/menus").json_at("menus") == proposal.json_at("menus")
    _ = ann.upload(ann, "newest")
    depths = ann.scan_menus().map((_, route) => route.size)
    expect depths.size == 46 and depths.max() == 40
  })
}

// The saving, the relearning and the net saving.
fn savings(proposal: scenarios.Reply) -> (Int, Int, Int) {
  (proposal.int_at("saving"), proposal.int_at("relearning"), proposal.int_at("net_saving"))
}

fn expect_withheld(gamer: Person, proposal: scenarios.Reply, code: Str) {
  expect waiting(gamer).status() == 204
  reply = gamer.client.post("{path_of(gamer, proposal)}/accept", "")
  expect reply.status() == 409 and reply.text_at("error") == code
}

fn has_moves(proposal: scenarios.Reply, moves: Str) -> Bool {
  proposal.status() == 201 and moves_in(proposal) == moves
}

test "a proposal has no more moves than the pace allows" {
  with_server(() => {
    ann = sign_up("ann")
    ids = ann.upload_and_download_six()
    ann.set_pace(1, 0)
    expect ask_for_proposal(ann).status() == 204
    for max_moves in [2, 3] {
      ann.set_pace(max_moves, 0)
      proposal = ask_for_proposal(ann)
      expect has_moves(proposal, "A [0] to [5], F [5] to [0]")
      expect proposal.int_at("effort_after") == 630
    }

    expect ann.client.put("{ann.home}/files/{ids[0]}/pin", "").status() == 204
    ann.set_pace(2, 0)
    proposal = ask_for_proposal(ann)
    expect has_moves(proposal, "B [1] to [5], F [5] to [1]") and proposal.int_at("saving") == 360
  })
}

test "a proposal has only the moves that are worth relearning" {
  with_server(() => {
    ann = sign_up("ann")
    _ = ann.upload_and_download_six()
    ann.set_pace(4, 40)
    two_swaps = ask_for_proposal(ann)
    expect two_swaps.int_at("moves.size") == 4 and savings(two_swaps) == (540, 160, 380)

    ann.set_pace(4, 100)
    one_swap = ask_for_proposal(ann)
    expect has_moves(one_swap, "A [0] to [5], F [5] to [0]")
      and savings(one_swap) == (450, 200, 250)

    ann.set_pace(4, 224)
    expect savings(ask_for_proposal(ann)) == (450, 448, 2)
    ann.set_pace(4, 225)
    expect ask_for_proposal(ann).status() == 204
  })
}

test "a swap that the pace has withheld is shown again once it fits" {
  with_server(() => {
    ann = sign_up("ann")
    _ = ann.upload_and_download_six()
    ann.set_pace(2, 0)
    proposal = ask_for_proposal(ann)

    ann.set_pace(1, 0)
    expect_withheld(ann, proposal, "too_many_moves")
    ann.set_pace(2, 225)
    expect_withheld(ann, proposal, "no_saving")
    ann.set_pace(2, 100)
    expect savings(waiting(ann)) == (450, 200, 250) and accept_as(ann, ann, proposal) == 204
  })
}

test "a waiting proposal is judged by the current pace" {
  with_server(() => {
    ann = sign_up("ann")
    _ = ann.upload_and_download_six()
    proposal = ask_for_proposal(ann)
    expect proposal.int_at("moves.size") == 4 and savings(proposal) == (540, 0, 540)

    ann.set_pace(3, 0)
    expect_withheld(ann, proposal, "too_many_moves")
    ann.set_pace(4, 135)
    expect_withheld(ann, proposal, "no_saving")
    ann.set_pace(4, 134)
    expect savings(waiting(ann)) == (540, 536, 4) and accept_as(ann, ann, proposal) == 204
  })
}

test "a withheld proposal is refused for a pin, then its moves, then its saving, and is kept" {
  with_helper((ann, _) => {
    [_, _, _, _, _, f] = ann.upload_and_download_six()
    proposal = ask_for_proposal(ann)
    expect proposal.int_at("moves.size") == 4 and proposal.int_at("saving") == 540

    expect ann.client.put("{ann.home}/files/{f}/pin", "").status() == 204
    ann.set_pace(3, 135)
    expect_withheld(ann, proposal, "outdated")
    expect ann.client.delete("{ann.home}/files/{f}/pin").status() == 204
    expect_withheld(ann, proposal, "too_many_moves")
    ann.set_pace(4, 135)
    expect_withheld(ann, proposal, "no_saving")
    ann.set_pace(4, 0)
    expect waiting(ann).body == proposal.body and accept_as(ann, ann, proposal) == 204
  })
}

test "a proposal that races with a new pace or a move by hand is made for one side of it" {
  is_new_pace = each(true, false)
  with_server(() => {
    ann = sign_up("ann")
    ids = ann.upload_and_download_six()
    ann.set_pace(4, 0)
    (proposal, _) = simulate(
      only: [],
      () => tasks.all(
        () => ask_for_proposal(ann),
        () => if is_new_pace {
          ann.set_pace(2, 0)
        } else {
          expect ann.try_move(ann, ids[2], "[9]").status() == 200
        },
      ),
    )

    // A swap gains on either side, so 204 would be wrong.
    expect proposal.status() == 201
      or (proposal.status() == 409 and proposal.text_at("error") == "outdated")
  })
}

test "a retried proposal changes nothing, and gets its first reply only if that was short" {
  count = each(3, 30)
  with_server(() => {
    ann = sign_up("ann")
    ids = List.filled_by(count, number => ann.upload(ann, number.zero_pad(95)))
    ann.download(ids[count - 1])

    retrying = Person { ..ann, client: ann.client.with_header("idempotency-key", "k") }
    (first, again) = (ask_for_proposal(retrying), ask_for_proposal(retrying))
    expect first.status() == 201 and waiting(ann).body == first.body
    expect if count == 3 {
      again.status() == 201 and again.body == first.body
    } else {
      again.status() == 409
    }
  })
}

test "eight proposals that are asked for at once are all made, and one of them waits" {
  with_three_files((ThreeFiles { ann, .. }) => {
    proposals = tasks.map_index(8, _ => ask_for_proposal(ann))
    expect proposals.all(proposal => proposal.status() == 201)
    shown = waiting(ann).body
    expect proposals.count(proposal => proposal.body == shown) == 1
  })
}
