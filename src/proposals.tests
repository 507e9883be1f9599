import tasks
import server/scenarios { kill, start }
import ./effort { default_costs, default_pace }
import ./scenes { Person, conflict, moves_in, sign_up, with_helper, with_server }

with scenarios

// Ann's menu is halo, forza and doom, and she has downloaded doom twice. Bo is her helper.
data ThreeFiles { ann: Person, bo: Person, halo: Text, forza: Text, doom: Text }

fn with_three_files(scene: fn(ThreeFiles)) {
  with_helper((ann, bo) => {
    (halo, forza, doom) =
      (ann.upload(ann, "halo"), ann.upload(ann, "forza"), ann.upload(ann, "doom"))
    ann.download(doom, times: 2)
    scene(ThreeFiles { ann, bo, halo, forza, doom })
  })
}

test "a proposal shows its savings and moves, and nothing moves until the gamer accepts" {
  with_three_files((ThreeFiles { ann, bo, halo, forza, doom }) => {
    proposal = ann.propose()
    expect proposal.status() == 201 and proposal.int_at("downloads") == 2
    expect proposal.int_at("effort_before") == 80 and proposal.int_at("effort_after") == 40
    expect proposal.int_at("saving") == 40 and proposal.int_at("moves.size") == 2
    expect proposal.text_at("moves.1.name") == "doom"
    expect proposal.json_at("moves.1.from") == "[2]" and proposal.json_at("moves.1.to") == "[0]"

    expect bo.try_accept(ann, proposal).status() == 403
    expect bo.client.post("{ann.home}/proposal", "").status() == 403
    expect bo.client.get("{ann.home}/proposal").status() == 403
    expect bo.try_decline(ann, proposal).status() == 403
    expect ann.scan_menus()[doom] == [2]

    kill()
    start([])
    expect ann.waiting_proposal().body == proposal.body
    expect ann.try_accept(ann, proposal).status() == 204
    expect ann.client.get("{ann.home}/menus").json_at("menus") == proposal.json_at("menus")

    routes = ann.scan_menus()
    expect routes[doom] == [0] and routes[forza] == [1] and routes[halo] == [2]
    expect ann.waiting_proposal().status() == 204 and ann.propose().status() == 204
  })
}

test "a proposal that was declined or superseded can't be accepted" {
  with_three_files((ThreeFiles { ann, .. }) => {
    (first, second) = (ann.propose(), ann.propose())
    expect ann.try_accept(ann, first).status() == 404
    expect ann.try_decline(ann, second).status() == 204
    expect ann.try_accept(ann, second).status() == 404 and ann.waiting_proposal().status() == 204
  })
}

type Since = upload | delete | pin | downloads

test "a proposal is withheld once it would lose a file, move a pin or save nothing" {
  since = each(Since.all)
  with_three_files((ThreeFiles { ann, bo, halo, forza, .. }) => {
    proposal = ann.propose()
    match since {
      :upload => _ = bo.upload(ann, "new")
      :delete => expect ann.client.delete("{ann.home}/files/{forza}").status() == 204
      :pin => ann.pin(halo)
      :downloads => ann.download(halo, times: 2)
    }

    routes = ann.scan_menus()
    expect ann.waiting_proposal().status() == 204 and ann.try_accept(ann, proposal).status() == 409
    expect ann.scan_menus() == routes
  })
}

test "a waiting proposal follows new costs, and keeps a new pin that it doesn't move" {
  with_three_files((ThreeFiles { ann, forza, .. }) => {
    proposal = ann.propose()
    ann.set_costs(switches: 2, wait: 1, press: 7)
    ann.pin(forza)

    expect ann.waiting_proposal().int_at("saving") == 28
    expect ann.try_accept(ann, proposal).status() == 204
    expect ann.client.get("{ann.home}/files/{forza}").json_at("pinned") == "true"
  })
}

test "an upload that races with an acceptance is still in the menus" {
  with_three_files((ThreeFiles { ann, bo, doom, .. }) => {
    proposal = ann.propose()
    (status, added) = simulate(only: [], () => {
      tasks.all(() => ann.try_accept(ann, proposal).status(), () => bo.upload(ann, "new"))
    })

    routes = ann.scan_menus()
    expect routes.size == 4 and routes[added] == [3]
    expect (status == 204 and routes[doom] == [0]) or (status == 409 and routes[doom] == [2])
  })
}

test "however dear a wait is, a proposal has every file within 40 selections" {
  with_server(() => {
    ann = sign_up("ann")
    ann.set_costs(switches: 1, wait: 1000, press: 1)
    for number in 0..45 { ann.download(ann.upload(ann, "game{number}")) }

    proposal = ann.accept_new_proposal()
    expect ann.client.get("{ann.home}/menus").json_at("menus") == proposal.json_at("menus")
    _ = ann.upload(ann, "newest")
    depths = ann.scan_menus().map((_, route) => route.size)
    expect depths.size == 46 and depths.max() == 40
  })
}

// The saving, the relearning and the net saving.
fn savings(proposal: scenarios.Reply) -> (Int, Int, Int) {
  (proposal.int_at("saving"), proposal.int_at("relearning"), proposal.int_at("net_saving"))
}

fn expect_withheld(gamer: Person, proposal: scenarios.Reply, code: Str) {
  expect gamer.waiting_proposal().status() == 204
  expect conflict(gamer.try_accept(gamer, proposal)) == code
}

fn has_moves(proposal: scenarios.Reply, moves: Str) -> Bool {
  proposal.status() == 201 and moves_in(proposal) == moves
}

test "a proposal has no more moves than the pace allows" {
  with_server(() => {
    ann = sign_up("ann")
    ids = ann.upload_and_download_six()
    ann.set_pace(1, 0)
    expect ann.propose().status() == 204
    for max_moves in [2, 3] {
      ann.set_pace(max_moves, 0)
      proposal = ann.propose()
      expect has_moves(proposal, "A [0] to [5], F [5] to [0]")
      expect proposal.int_at("effort_after") == 630
    }

    ann.pin(ids[0])
    ann.set_pace(2, 0)
    proposal = ann.propose()
    expect has_moves(proposal, "B [1] to [5], F [5] to [1]") and proposal.int_at("saving") == 360
  })
}

test "a proposal has only the moves that are worth relearning" {
  with_server(() => {
    ann = sign_up("ann")
    _ = ann.upload_and_download_six()
    ann.set_pace(4, 40)
    two_swaps = ann.propose()
    expect two_swaps.int_at("moves.size") == 4 and savings(two_swaps) == (540, 160, 380)

    ann.set_pace(4, 100)
    one_swap = ann.propose()
    expect has_moves(one_swap, "A [0] to [5], F [5] to [0]")
      and savings(one_swap) == (450, 200, 250)

    ann.set_pace(4, 224)
    expect savings(ann.propose()) == (450, 448, 2)
    ann.set_pace(4, 225)
    expect ann.propose().status() == 204
  })
}

test "a swap that the pace has withheld is shown again once it fits" {
  with_server(() => {
    ann = sign_up("ann")
    _ = ann.upload_and_download_six()
    ann.set_pace(2, 0)
    proposal = ann.propose()

    ann.set_pace(1, 0)
    expect_withheld(ann, proposal, "too_many_moves")
    ann.set_pace(2, 225)
    expect_withheld(ann, proposal, "no_saving")
    ann.set_pace(2, 100)
    expect savings(ann.waiting_proposal()) == (450, 200, 250)
      and ann.try_accept(ann, proposal).status() == 204
  })
}

test "a waiting proposal is judged by the current pace" {
  with_server(() => {
    ann = sign_up("ann")
    _ = ann.upload_and_download_six()
    proposal = ann.propose()
    expect proposal.int_at("moves.size") == 4 and savings(proposal) == (540, 0, 540)

    ann.set_pace(3, 0)
    expect_withheld(ann, proposal, "too_many_moves")
    ann.set_pace(4, 135)
    expect_withheld(ann, proposal, "no_saving")
    ann.set_pace(4, 134)
    expect savings(ann.waiting_proposal()) == (540, 536, 4)
      and ann.try_accept(ann, proposal).status() == 204
  })
}

test "a withheld proposal is refused for a pin, then its moves, then its saving, and is kept" {
  with_helper((ann, _) => {
    [_, _, _, _, _, f] = ann.upload_and_download_six()
    proposal = ann.propose()
    expect proposal.int_at("moves.size") == 4 and proposal.int_at("saving") == 540

    ann.pin(f)
    ann.set_pace(3, 135)
    expect_withheld(ann, proposal, "outdated")
    ann.unpin(f)
    expect_withheld(ann, proposal, "too_many_moves")
    ann.set_pace(4, 135)
    expect_withheld(ann, proposal, "no_saving")
    ann.set_pace(4, 0)
    expect ann.waiting_proposal().body == proposal.body
      and ann.try_accept(ann, proposal).status() == 204
  })
}

test "a proposal that races with a new pace or a move by hand is made for one side of it" {
  is_new_pace = each(true, false)
  with_server(() => {
    ann = sign_up("ann")
    ids = ann.upload_and_download_six()
    ann.set_pace(4, 0)
    (proposal, _) = simulate(
      only: [],
      () => tasks.all(
        () => ann.propose(),
        () => if is_new_pace {
          ann.set_pace(2, 0)
        } else {
          expect ann.try_move(ann, ids[2], "[9]").status() == 200
        },
      ),
    )

    // A swap gains on either side, so 204 would be wrong.
    expect proposal.status() == 201 or conflict(proposal) == "outdated"
  })
}

test "a retried proposal changes nothing, and gets its first reply only if that was short" {
  count = each(3, 30)
  with_server(() => {
    ann = sign_up("ann")
    ids = List.filled_by(count, number => ann.upload(ann, number.zero_pad(95)))
    ann.download(ids[count - 1])

    retrying = ann.with_key("k")
    (first, again) = (retrying.propose(), retrying.propose())
    expect first.status() == 201 and ann.waiting_proposal().body == first.body
    expect if count == 3 {
      again.status() == 201 and again.body == first.body
    } else {
      again.status() == 409
    }
  })
}

test "eight proposals that are asked for at once are all made, and one of them waits" {
  with_three_files((ThreeFiles { ann, .. }) => {
    proposals = tasks.map_index(8, _ => ann.propose())
    expect proposals.all(proposal => proposal.status() == 201)
    shown = ann.waiting_proposal().body
    expect proposals.count(proposal => proposal.body == shown) == 1
  })
}

test "a plan that gains outlasts any change but to the routes, the pace or a pin that it moves" {
  var layout = Layout()
  expect layout.add("halo", [0]) and layout.add("forza", [1]) and layout.add("doom", [2])
  seen = Inputs { layout, history: ["doom"], costs: default_costs, pace: default_pace }

  var swapped = copy layout, kept_pinned = copy layout, moved_pinned = copy layout
  swapped.move("doom", [0])
  kept_pinned.set_pinned("forza", true)
  moved_pinned.set_pinned("doom", true)

  (search, gains) = (Search { seen, planned: swapped }, each(true, false))
  expect search.why_outdated(seen, gains) is none
  for now in [
    Inputs { ..seen, layout: swapped },
    Inputs { ..seen, pace: Pace { max_moves: 2, relearn: 0 } },
    Inputs { ..seen, layout: moved_pinned },
  ] {
    expect search.why_outdated(now, gains) is not none
  }

  for now in [
    Inputs { ..seen, layout: kept_pinned },
    Inputs { ..seen, history: [] },
    Inputs { ..seen, costs: Costs { ..default_costs, switches: 2 } },
  ] {
    expect (search.why_outdated(now, gains) is none) == gains
  }
}
