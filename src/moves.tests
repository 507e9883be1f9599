import tasks
import server/scenarios { Reply, kill, start }
import ./scenes { moves_in, sign_up, with_server }

with scenarios

fn efforts(reply: Reply) -> (Int, Int) {
  expect reply.status() == 200
  (reply.int_at("effort_before"), reply.int_at("effort_after"))
}

fn conflict(reply: Reply) -> Text {
  expect reply.status() == 409
  reply.text_at("error")
}

test "a move by hand ignores the pace, discards the proposal, and is harmless if it's sent twice" {
  with_server(() => {
    ann = sign_up("ann")
    [_, b, _, _, e, f] = ann.upload_six() else panic("there are six")
    proposal = ann.client.post("{ann.home}/proposal", "").text_at("id")
    ann.set_pace(1, 1_000_000)

    (first, again) = (ann.try_move(ann, f, "[0]"), ann.try_move(ann, f, "[0]"))
    expect moves_in(first) == "A [0] to [5], F [5] to [0]" and efforts(first) == (1_080, 630)
    expect moves_in(again) == "" and efforts(again) == (630, 630)
    expect ann.client.post("{ann.home}/proposal/{proposal}/accept", "").status() == 404

    deeper = ann.try_move(ann, e, "[4,0]")
    expect moves_in(deeper) == "E [4] to [4,0]" and efforts(deeper) == (630, 710)
    expect efforts(ann.try_move(ann, b, "[4,1]")) == (710, 770)

    menus = ann.client.get("{ann.home}/menus")
    labels = [0, 2, 3, 4, 5].map(at => menus.text_at("menus.0.choices.{at}.label"))
    expect labels == ["F", "C", "D", "E, B", "A"] and menus.int_at("menus.0.choices.size") == 6
    expect menus.text_at("menus.0.choices.1.type") == "blank"

    kill()
    start([])
    expect ann.client.get("{ann.home}/menus").body == menus.body
  })
}

test "a move that's refused, or goes nowhere, leaves the menus and the proposal as they were" {
  with_server(() => {
    (ann, bo, eve) = (sign_up("ann"), sign_up("bo"), sign_up("eve"))
    ann.invite("bo")
    [a, b, _, _, e, _] = ann.upload_six() else panic("there are six")
    expect ann.try_move(ann, e, "[4,0]").status() == 200
    expect ann.client.put("{ann.home}/files/{a}/pin", "").status() == 204
    (menus, proposal) =
      (ann.client.get("{ann.home}/menus"), ann.client.post("{ann.home}/proposal", ""))

    for route in ["[4]", "[2,1]"] { expect conflict(ann.try_move(ann, b, route)) == "blocked" }
    expect conflict(ann.try_move(ann, b, "[0]")) == "pinned"
    expect conflict(ann.try_move(ann, a, "[6]")) == "pinned"
    unmoved = ann.try_move(ann, a, "[0]")
    expect unmoved.status() == 200 and moves_in(unmoved) == ""

    too_deep = json.encode(List.filled(41, 0))
    overflowing = json.encode(List.filled(each(2, 40, 200), each(1 << 56, Int.max_value())))
    for route in ["[]", "[-1]", "[50,51]", "[101,-1]", "[1.5]", "null", too_deep, overflowing] {
      expect ann.try_move(ann, b, route).status() == 400
    }

    expect ann.try_move(ann, "missing", "[6]").status() == 404
    expect bo.try_move(ann, b, "[6]").status() == 403
      and eve.try_move(ann, b, "[6]").status() == 404
    expect ann.client.get("{ann.home}/menus").body == menus.body
    expect proposal.status() == 201 and ann.client.get("{ann.home}/proposal").body == proposal.body

    for route in ["[100]", json.encode([61].list() + List.filled(39, 1))] {
      expect moves_in(ann.try_move(ann, b, route)).ends_with("to {route}")
    }
  })
}

test "a move that races with an acceptance and an upload isn't undone, and loses no file" {
  with_server(() => {
    (ann, bo) = (sign_up("ann"), sign_up("bo"))
    ann.invite("bo")
    (halo, doom) = (ann.upload(ann, "halo"), ann.upload(ann, "doom"))
    ann.download(doom)
    proposal = ann.client.post("{ann.home}/proposal", "").text_at("id")
    (moved, accepted, _) = simulate(
      only: [],
      () => tasks.all(
        () => ann.try_move(ann, halo, "[9]").status(),
        () => ann.client.post("{ann.home}/proposal/{proposal}/accept", "").status(),
        () => bo.upload(ann, "new"),
      ),
    )

    routes = ann.scan_menus()
    expect moved == 200 and routes.size == 3 and routes[halo] == [9]
    expect (accepted == 204 and routes[doom] == [0])
      or (accepted is 404 | 409 and routes[doom] == [1])
  })
}
