import tasks
import server/scenarios { becomes_true, set_disk_fault, stored_rows, wait }
import ./effort { Costs }
import ./scenes { sign_up, with_helper, with_server }

with scenarios

test "a helper can see and add files from their invitation until they're dismissed" {
  with_server(() => {
    (ann, bo) = (sign_up("ann"), sign_up("bo"))
    halo = ann.upload(ann, "halo")
    expect bo.try_upload(ann, "forza").status() == 404

    ann.invite("BO")
    expect bo.client.get("/me").text_at("helping.0.id") == ann.id
    expect ann.client.get("{ann.home}/helpers").text_at("helpers.0.name") == "bo"
    expect bo.try_upload(ann, "forza").text_at("current.uploaded_by") == bo.id
    expect bo.client.get("{ann.home}/files/{halo}/content").body == "halo bytes"
    expect ann.client.get("{bo.home}/files").status() == 404

    expect ann.client.delete("{ann.home}/helpers/{bo.id}").status() == 204
    expect bo.client.get("{ann.home}/files/{halo}/content").status() == 404
    expect bo.try_upload(ann, "doom").status() == 404
    expect ann.scan_menus().size == 2
  })
}

test "a helper can't do what's the gamer's to decide, but can leave" {
  with_helper((ann, bo) => {
    cy = ann.add_helper("cy")
    halo = ann.upload(ann, "halo")

    expect bo.client.delete("{ann.home}/files/{halo}").status() == 403
    expect bo.try_pin(ann, halo).status() == 403
    expect bo.try_unpin(ann, halo).status() == 403
    expect bo.try_set_costs(ann, Costs { switches: 1, wait: 1, press: 1 }).status() == 403
    expect bo.client.post("{ann.home}/helpers", `{"name":"cy"}`).status() == 403
    expect bo.client.delete("{ann.home}/helpers/{cy.id}").status() == 403
    expect bo.client.delete("{ann.home}/helpers/{bo.id}").status() == 204
  })
}

test "an invitation needs someone else's name, and can be repeated" {
  with_server(() => {
    (ann, _) = (sign_up("ann"), sign_up("bo"))
    statuses = ["nobody", "ann", "bo", "bo"].map(name => {
      ann.client.post("{ann.home}/helpers", "\{\"name\":\"{name}\"}").status()
    })

    expect statuses == [404, 400, 201, 200]
  })
}

test "an upload that's under way when its helper is dismissed isn't saved" {
  with_helper((ann, bo) => {
    slow = bo.client.with_slow_body(10s)
    (upload, _) = tasks.all(
      () => slow.post("{ann.home}/files?name=halo&kind=save", "a".repeat(100), :text),
      () => {
        wait(2s)
        expect ann.client.delete("{ann.home}/helpers/{bo.id}").status() == 204
      },
    )

    expect upload.status() == 404 and ann.scan_menus().is_empty()
  })
}

test "a stranger can't spoil a gamer's retry by inviting and dismissing them" {
  with_server(() => {
    (ann, cy) = (sign_up("ann"), sign_up("cy"))
    path = "{ann.home}/files/{ann.upload(ann, "halo")}/download"
    retrying = ann.with_key("k").client
    expect retrying.post(path, "").body == "halo bytes"

    cy.invite("ann")
    expect cy.client.delete("{cy.home}/helpers/{ann.id}").status() == 204
    expect retrying.post(path, "").body == "halo bytes"
  })
}

test "a helper's retry is answered just while they help that gamer" {
  is_offer = each(false, true)
  is_dismissed = each(true, false)
  with_server(() => {
    (ann, bo, cy) = (sign_up("ann"), sign_up("bo"), sign_up("cy"))
    uploads = [ann, cy].map(gamer => {
      gamer.invite("bo")
      halo = gamer.upload(gamer, "halo")
      path = if is_offer { "files/{halo}/offers" } else { "files?name=doom&kind=save" }
      retrying = bo.with_key(gamer.id).client
      retrying.new_request("POST", "{gamer.home}/{path}", "bytes", :text)
    })

    ids = uploads.map(upload => upload.send().text_at("id"))
    ending = if is_dismissed { "{ann.home}/helpers/{bo.id}" } else { "/me" }
    expect ann.client.delete(ending).status() == 204
    expect uploads[1].send().text_at("id") == ids[1]
    expect uploads[0].send().status() == 404
  })
}

test "helpers who upload at the same time get different routes, and move nothing" {
  with_helper((ann, bo) => {
    cy = ann.add_helper("cy")
    halo = ann.upload(ann, "halo")

    ids = simulate(only: [], () => tasks.map_index(3, i => [ann, bo, cy][i].upload(ann, "game{i}")))
    routes = ann.scan_menus()
    expect routes[halo] == [0]
    expect ids.map(id => routes[id][0]).sorted() == [1, 2, 3]
  })
}

test "deleting an account ends its invitations both ways, and keeps what it gave others" {
  with_helper((ann, bo) => {
    bo.invite("ann")
    halo = bo.upload(ann, "halo")

    expect bo.client.delete("/me").status() == 204
    expect becomes_true(1m, () => stored_rows("helpers").is_empty())
    expect ann.client.get("{ann.home}/files/{halo}/content").body == "halo bytes"
  })
}

test "a helper is shut out of a deleted account before its rows are removed" {
  with_helper((ann, bo) => {
    halo = ann.upload(ann, "halo")

    expect ann.client.delete("/me").status() == 204
    set_disk_fault(:slow(10s), optional: true)  // This holds up the removal.
    expect bo.client.get("{ann.home}/files/{halo}/content").status() == 404
    set_disk_fault(:ok)
  })
}

test "a gamer has at most 100 helpers" {
  set_time_limit(2m)
  with_server(() => {
    ann = sign_up("ann")
    for number in 0..=100 { _ = sign_up("helper{number}") }
    for number in 0..100 { ann.invite("helper{number}") }

    expect ann.client.post("{ann.home}/helpers", `{"name":"helper100"}`).status() == 409
    expect ann.client.get("{ann.home}/helpers").int_at("helpers.size") == 100
  })
}
