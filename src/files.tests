import tasks
import server/scenarios { becomes_true, count_files_containing, kill, start }
import ./scenes { conflict, sign_up, with_helper, with_server }

with scenarios

test "an upload gets a route, and its bytes come back after a crash" {
  with_server(() => {
    ann = sign_up("ann")
    _ = ann.upload(ann, "halo")
    bytes: List<u8> = [0, 255, 10, 13]
    reply = ann.client.call_with_bytes("POST", "{ann.home}/files?name=Slot%201&kind=save", bytes)
    expect reply.status() == 201 and reply.json_at("route") == "[1]"
    expect reply.text_at("name") == "Slot 1" and reply.int_at("current.size") == 4

    kill()
    start([])
    path = "{ann.home}/files/{reply.text_at("id")}"
    expect ann.client.get(path).json_at("current") == reply.json_at("current")
    expect ann.client.get(path).json_at("presses") == `["wait","select"]`
    expect ann.client.get("{path}/content").bytes() == bytes
    expect ann.client.get("{ann.home}/files").int_at("files.size") == 2
    expect ann.client.get("{ann.home}/files/unknown").status() == 404
  })
}

test "a helper can use up the 1,000 files, and the gamer then has to delete one to add one" {
  set_time_limit(5m)
  with_helper((ann, bo) => {
    [a, b, ..] = ann.upload_six()
    for number in 0..994 { expect bo.try_upload(ann, "{number}").status() == 201 }

    expect conflict(ann.try_upload(ann, "a")) == "name_taken"
    expect conflict(ann.try_upload(ann, "G")) == "too_many_files"
    expect ann.client.put("{ann.home}/files/{a}/content", "second", :text).status() == 200
    expect ann.client.delete("{ann.home}/files/{b}").status() == 204
    added = ann.try_upload(ann, "G")
    expect added.status() == 201 and added.json_at("route") == "[1]"
  })
}

test "of two uploads with one name at the same time, one is saved" {
  with_server(() => {
    ann = sign_up("ann")
    statuses =
      simulate(only: [], () => tasks.map_index(2, _ => ann.try_upload(ann, "halo").status()))
    expect statuses.sorted() == [201, 409]
  })
}

test "whatever fails, an acknowledged upload is kept, and a retry doesn't save it twice" {
  set_time_limit(5m)
  with_server(() => {
    ann = sign_up("ann")
    senders = ["a", "b"].map(key => ann.with_key(key))
    replies = simulate(() => tasks.map_index(2, i => senders[i].try_upload(ann, "game{i}")))

    for i, reply in replies {
      id = senders[i].upload(ann, "game{i}")
      if reply.end is :status(201) { expect reply.text_at("id") == id }
      expect ann.client.get("{ann.home}/files/{id}/content").body == "game{i} bytes"
    }

    expect ann.client.get("{ann.home}/files").int_at("files.size") == 2
  })
}

test "deleting an account deletes its uploads" {
  with_server(() => {
    ann = sign_up("ann")
    _ = ann.upload(ann, "halo")
    expect count_files_containing("halo bytes") == 1
    expect ann.client.delete("/me").status() == 204
    expect becomes_true(5m, () => count_files_containing("halo bytes") == 0)
  })
}

test "a deleted file leaves a blank, which the next upload fills" {
  with_server(() => {
    ann = sign_up("ann")
    (halo, forza) = (ann.upload(ann, "halo"), ann.upload(ann, "forza"))

    expect ann.client.delete("{ann.home}/files/{halo}").status() == 204
    expect ann.client.delete("{ann.home}/files/{halo}").status() == 404
    expect ann.client.get("{ann.home}/menus").text_at("menus.0.choices.0.type") == "blank"
    expect ann.scan_menus()[forza] == [1]
    expect ann.try_upload(ann, "halo").json_at("route") == "[0]"
  })
}

test "a pinned file has to be unpinned before it's deleted" {
  with_server(() => {
    ann = sign_up("ann")
    halo = ann.upload(ann, "halo")
    path = "{ann.home}/files/{halo}"

    ann.pin(halo)
    expect ann.client.get(path).json_at("pinned") == "true"
    expect ann.client.delete(path).status() == 409

    ann.unpin(halo)
    expect ann.client.delete(path).status() == 204
    expect ann.try_pin(ann, halo).status() == 404
  })
}

test "only the gamer can replace a file, and they can go back to its last version" {
  with_helper((ann, bo) => {
    path = "{ann.home}/files/{bo.upload(ann, "halo")}"
    expect ann.client.post("{path}/restore", "").status() == 409
    expect bo.client.put("{path}/content", "new bytes", :text).status() == 403

    expect ann.client.put("{path}/content", "new bytes", :text).json_at("route") == "[0]"
    expect bo.client.post("{path}/restore", "").status() == 403
    expect ann.client.get("{path}/content").body == "new bytes"

    expect ann.client.post("{path}/restore", "").int_at("previous.size") == 9
    expect ann.client.get("{path}/content").body == "halo bytes"
  })
}

test "a replacement that's sent twice can still be undone" {
  is_offered = each(false, true)
  with_server(() => {
    ann = sign_up("ann")
    halo = ann.upload(ann, "halo")
    path = "{ann.home}/files/{halo}"
    for _ in 0..2 {
      reply = if is_offered {
        ann.client.post("{ann.offer(ann, halo, "broken bytes")}/accept", "")
      } else {
        ann.client.put("{path}/content", "broken bytes", :text)
      }

      expect reply.status() == 200 and ann.client.get("{path}/content").body == "broken bytes"
    }

    expect ann.client.post("{path}/restore", "").status() == 200
    expect ann.client.get("{path}/content").body == "halo bytes"
    expect becomes_true(5m, () => count_files_containing("broken bytes") == 1)
  })
}

test "a replacement ignores If-Match, and a restore that's retried with its key is done once" {
  with_helper((ann, _) => {
    [a, ..] = ann.upload_six()
    path = "{ann.home}/files/{a}"
    stale = ann.client.with_header("if-match", `"stale"`)
    expect stale.put("{path}/content", "second", :text).status() == 200

    retrying = ann.with_key("k").client
    (first, again) = (retrying.post("{path}/restore", ""), retrying.post("{path}/restore", ""))
    expect first.status() == 200 and again.status() == 200 and again.body == first.body
    expect ann.client.post("{path}/download", "").body == "first"
  })
}
