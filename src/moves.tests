import tasks
import server/scenarios { Reply, day, kill, start, wait }
import ./scenes { Person, conflict, log_in, moves_in, sign_up, with_helper, with_server }

with scenarios

fn efforts(reply: Reply) -> (Int, Int) {
  expect reply.status() == 200
  (reply.int_at("effort_before"), reply.int_at("effort_after"))
}

test "a move by hand ignores the pace, discards the proposal, and is harmless if it's sent twice" {
  with_server(() => {
    ann = sign_up("ann")
    [_, b, _, _, e, f] = ann.upload_and_download_six()
    proposal = ann.propose()
    ann.set_pace(1, 1_000_000)

    (first, again) = (ann.try_move(ann, f, "[0]"), ann.try_move(ann, f, "[0]"))
    expect moves_in(first) == "A [0] to [5], F [5] to [0]" and efforts(first) == (1_080, 630)
    expect moves_in(again) == "" and efforts(again) == (630, 630)
    expect ann.try_accept(ann, proposal).status() == 404

    deeper = ann.try_move(ann, e, "[4,0]")
    expect moves_in(deeper) == "E [4] to [4,0]" and efforts(deeper) == (630, 710)
    expect efforts(ann.try_move(ann, b, "[4,1]")) == (710, 770)

    menus = ann.client.get("{ann.home}/menus")
    labels = [0, 2, 3, 4, 5].map(at => menus.text_at("menus.0.choices.{at}.label"))
    expect labels == ["F", "C", "D", "E, B", "A"] and menus.int_at("menus.0.choices.size") == 6
    expect menus.text_at("menus.0.choices.1.type") == "blank"

    kill()
    start([])
    expect ann.client.get("{ann.home}/menus").body == menus.body
  })
}

test "a move that's refused, or goes nowhere, leaves the menus and the proposal as they were" {
  with_helper((ann, bo) => {
    eve = sign_up("eve")
    [a, b, _, _, e, _] = ann.upload_and_download_six()
    expect ann.try_move(ann, e, "[4,0]").status() == 200
    ann.pin(a)
    (menus, proposal) = (ann.client.get("{ann.home}/menus"), ann.propose())

    for route in ["[4]", "[2,1]"] { expect conflict(ann.try_move(ann, b, route)) == "blocked" }
    expect conflict(ann.try_move(ann, b, "[0]")) == "pinned"
    expect conflict(ann.try_move(ann, a, "[6]")) == "pinned"
    unmoved = ann.try_move(ann, a, "[0]")
    expect unmoved.status() == 200 and moves_in(unmoved) == ""

    too_deep = json.encode(List.filled(41, 0))
    overflowing = json.encode(List.filled(each(2, 40, 200), each(1 << 56, Int.max_value())))
    for route in ["[]", "[-1]", "[50,51]", "[101,-1]", "[1.5]", "null", too_deep, overflowing] {
      expect ann.try_move(ann, b, route).status() == 400
    }

    expect ann.try_move(ann, "missing", "[6]").status() == 404
    expect bo.try_move(ann, b, "[6]").status() == 403
      and eve.try_move(ann, b, "[6]").status() == 404
    expect ann.client.get("{ann.home}/menus").body == menus.body
    expect proposal.status() == 201 and ann.waiting_proposal().body == proposal.body

    for route in ["[100]", json.encode([61].list() + List.filled(39, 1))] {
      expect moves_in(ann.try_move(ann, b, route)).ends_with("to {route}")
    }
  })
}

test "a move that races with an acceptance and an upload isn't undone, and loses no file" {
  with_helper((ann, bo) => {
    (halo, doom) = (ann.upload(ann, "halo"), ann.upload(ann, "doom"))
    ann.download(doom)
    proposal = ann.propose()
    (moved, accepted, _) = simulate(
      only: [],
      () => tasks.all(
        () => ann.try_move(ann, halo, "[9]").status(),
        () => ann.try_accept(ann, proposal).status(),
        () => bo.upload(ann, "new"),
      ),
    )

    routes = ann.scan_menus()
    expect moved == 200 and routes.size == 3 and routes[halo] == [9]
    expect (accepted == 204 and routes[doom] == [0])
      or (accepted is 404 | 409 and routes[doom] == [1])
  })
}

fn menus_of(gamer: Person) -> Text { gamer.client.get("{gamer.home}/menus").body }

test "there's nothing to undo until something has moved, and the proposal goes on waiting" {
  with_server(() => {
    ann = sign_up("ann")
    _ = ann.upload_and_download_six()
    expect conflict(ann.try_undo(ann)) == "nothing_to_undo"
    expect ann.propose().status() == 201
    expect conflict(ann.try_undo(ann)) == "nothing_to_undo"
    expect ann.waiting_proposal().status() == 200
  })
}

test "an undo takes back an accepted proposal, and is harmless if it's sent twice" {
  with_server(() => {
    ann = sign_up("ann")
    _ = ann.upload_and_download_six()
    menus = menus_of(ann)
    ann.set_pace(2, 0)
    expect moves_in(ann.accept_new_proposal()) == "A [0] to [5], F [5] to [0]"

    undone = ann.try_undo(ann)
    expect moves_in(undone) == "A [5] to [0], F [0] to [5]" and efforts(undone) == (630, 1_080)
    expect conflict(ann.try_undo(ann)) == "nothing_to_undo" and menus_of(ann) == menus
  })
}

test "a move behind a pinned file is blocked, and a swap and its undo list the older file first" {
  with_helper((ann, _) => {
    [a, b, _, _, _, f] = ann.upload_six()
    ann.pin(a)
    expect conflict(ann.try_move(ann, b, "[0,1]")) == "blocked"
    expect conflict(ann.try_move(ann, a, "[1,0]")) == "pinned"

    moved = ann.try_move(ann, f, "[1]")
    expect moves_in(moved) == "B [1] to [5], F [5] to [1]" and efforts(moved) == (0, 0)
    undone = ann.try_undo(ann)
    expect moves_in(undone) == "B [5] to [1], F [1] to [5]" and efforts(undone) == (0, 0)
  })
}

test "an undo takes back only the last move that moved something, even long after a restart" {
  with_server(() => {
    var ann = sign_up("ann")
    [_, b, c, _, e, _] = ann.upload_and_download_six()
    expect ann.try_move(ann, e, "[4,0]").status() == 200
    expect ann.try_move(ann, b, "[4,1]").status() == 200
    expect moves_in(ann.try_move(ann, b, "[4,1]")) == ""
    expect conflict(ann.try_move(ann, c, "[4]")) == "blocked"

    kill()
    wait(each(0s, day * 400))
    start([])
    ann = log_in("ann")
    undone = ann.try_undo(ann)
    expect moves_in(undone) == "B [4,1] to [1]" and efforts(undone) == (1_220, 1_160)
    expect conflict(ann.try_undo(ann)) == "nothing_to_undo" and ann.scan_menus()[e] == [4, 0]
  })
}

test "an undo ignores the pace, and gives its efforts by the current history and costs" {
  with_server(() => {
    ann = sign_up("ann")
    ids = ann.upload_and_download_six()
    expect ann.accept_new_proposal().int_at("moves.size") == 4
    ann.set_pace(1, 1_000_000)
    ann.set_costs(switches: 2, wait: 10, press: 20)
    ann.download(ids[5])

    undone = ann.try_undo(ann)
    expect undone.int_at("moves.size") == 4 and efforts(undone) == (740, 1_920)
  })
}

test "a deleted file stays deleted, and an undo puts back the others if there are any" {
  with_server(() => {
    ann = sign_up("ann")
    [a, b, _, _, _, f] = ann.upload_and_download_six()
    expect moves_in(ann.try_move(ann, f, "[0]")) == "A [0] to [5], F [5] to [0]"
    expect ann.client.delete("{ann.home}/files/{a}").status() == 204
    undone = ann.try_undo(ann)
    expect moves_in(undone) == "F [0] to [5]" and efforts(undone) == (560, 1_060)

    menus = ann.client.get("{ann.home}/menus")
    labels = [1, 2, 3, 4, 5].map(at => menus.text_at("menus.0.choices.{at}.label"))
    expect labels == ["B", "C", "D", "E", "F"] and menus.int_at("menus.0.choices.size") == 6
    expect menus.text_at("menus.0.choices.0.type") == "blank"

    expect ann.try_move(ann, b, "[7]").status() == 200
    expect ann.client.delete("{ann.home}/files/{b}").status() == 204
    expect conflict(ann.try_undo(ann)) == "nothing_to_undo"
  })
}

test "an undo is the gamer's alone, leaves a newer file where it is, and discards the proposal" {
  with_helper((ann, bo) => {
    eve = sign_up("eve")
    ids = ann.upload_and_download_six()
    expect ann.try_move(ann, ids[5], "[0]").status() == 200
    g = bo.upload(ann, "G")
    proposal = ann.propose()
    expect ann.scan_menus()[g] == [6, 0] and proposal.status() == 201

    expect bo.try_undo(ann).status() == 403 and eve.try_undo(ann).status() == 404
    undone = ann.try_undo(ann)
    expect undone.status() == 200 and moves_in(undone) == "A [5] to [0], F [0] to [5]"
    expect ann.scan_menus()[g] == [6, 0]
    expect ann.try_accept(ann, proposal).status() == 404
  })
}

test "a save that's uploaded after a proposal doesn't stop its undo" {
  with_server(() => {
    ann = sign_up("ann")
    ids = "ABCDEFGHIJKL".char_list().map(name => ann.upload(ann, "{name}"))
    ann.download(ids[11], times: 10)
    expect moves_in(ann.accept_new_proposal()) == "A [0] to [9], L [7,1] to [0]"

    save = ann.try_upload(ann, "M", "save")
    expect save.json_at("route") is "[6,3]" | "[7,2]" | "[8,1]"
    undone = ann.try_undo(ann)
    expect moves_in(undone) == "A [9] to [0], L [0] to [7,1]" and efforts(undone) == (200, 1_200)
    expect json.encode(ann.scan_menus()[save.text_at("id")]) == save.json_at("route")
  })
}

test "a helper's new file keeps off the route that an undo needs, even after a restart" {
  to = each("[9]", "[1,0]")
  with_helper((ann, bo) => {
    [_, b, ..] = ann.upload_and_download_six()
    expect ann.try_move(ann, b, to).status() == 200
    kill()
    start([])
    expect bo.try_upload(ann, "G").json_at("route") == "[6,0]"
    expect moves_in(ann.try_undo(ann)) == "B {to} to [1]"
  })
}

test "a new file may share a submenu with a route that an undo needs" {
  with_helper((ann, _) => {
    [_, b, ..] = ann.upload_and_download_six()
    for to in ["[1,0]", "[9]"] { expect ann.try_move(ann, b, to).status() == 200 }
    expect ann.try_upload(ann, "G").json_at("route") == "[1,1]"
    expect moves_in(ann.try_undo(ann)) == "B [9] to [1,0]"
  })
}

test "only the last change's routes are held" {
  with_helper((ann, _) => {
    [_, b, c, ..] = ann.upload_and_download_six()
    expect ann.try_move(ann, b, "[9]").status() == 200
    expect ann.try_move(ann, c, "[8]").status() == 200
    expect ann.try_upload(ann, "G").json_at("route") == "[1]"
    expect ann.try_upload(ann, "H").json_at("route") == "[6,0]"
    expect moves_in(ann.try_undo(ann)) == "C [8] to [2]"
  })
}

test "a proposal or a move by hand may use a route that's held" {
  with_helper((ann, _) => {
    [_, b, c, ..] = ann.upload_and_download_six()
    expect ann.try_move(ann, b, "[9]").status() == 200
    ann.set_pace(1, 0)
    expect moves_in(ann.propose()) == "F [5] to [1]"
    expect moves_in(ann.try_move(ann, c, "[1]")) == "C [2] to [1]"
  })
}

test "a deleted file's route isn't held" {
  with_helper((ann, _) => {
    [_, b, ..] = ann.upload_and_download_six()
    expect ann.try_move(ann, b, "[9]").status() == 200
    expect ann.client.delete("{ann.home}/files/{b}").status() == 204
    expect ann.try_upload(ann, "G").json_at("route") == "[1]"
  })
}

test "an undo that a pin stops changes nothing, and its routes are held until it works" {
  with_helper((ann, bo) => {
    [a, _, _, _, _, f] = ann.upload_and_download_six()
    expect ann.try_move(ann, a, "[9]").status() == 200
    for file in [a, f] { ann.pin(file) }

    expect bo.try_upload(ann, "G").json_at("route") == "[6,0]"
    (menus, proposal) = (menus_of(ann), ann.propose())

    expect conflict(ann.try_undo(ann)) == "pinned" and menus_of(ann) == menus
    expect proposal.status() == 201
    expect ann.waiting_proposal().text_at("id") == proposal.text_at("id")

    ann.unpin(a)
    expect moves_in(ann.try_undo(ann)) == "A [9] to [0]"
  })
}

test "of two undos that race with an upload, just one is done, and no file is lost" {
  with_helper((ann, bo) => {
    halo = ann.upload(ann, "halo")
    expect ann.try_move(ann, halo, "[9]").status() == 200
    (first, second, new) = simulate(
      only: [],
      () => tasks.all(
        () => ann.try_undo(ann),
        () => ann.try_undo(ann),
        () => bo.upload(ann, "new"),
      ),
    )

    outcomes =
      [first, second].map(it => if it.status() == 200 { moves_in(it) } else { conflict(it) })
    routes = ann.scan_menus()
    expect outcomes.sorted() == ["halo [9] to [0]", "nothing_to_undo"]
    expect routes[halo] == [0] and routes[new] == [1]
  })
}

test "a retried undo takes back no later change, and gets its first reply only if that was short" {
  count = each(3, 40)
  with_server(() => {
    ann = sign_up("ann")
    ids = List.filled_by(count, number => ann.upload(ann, number.zero_pad(95)))
    for id in ids[count / 3..] { ann.download(id) }
    _ = ann.accept_new_proposal()

    retrying = ann.with_key("k")
    first = retrying.try_undo(ann)
    expect first.status() == 200 and ann.try_move(ann, ids[0], "[99]").status() == 200

    again = retrying.try_undo(ann)
    expect if count == 3 { again.body == first.body } else { conflict(again) == "already_done" }
    expect ann.scan_menus()[ids[0]] == [99]
  })
}
