import server/scenarios { kill, set_disk_fault, start }
import ./scenes { Person, sign_up, with_helper, with_server }

fn history_of(gamer: Person) -> List<Text> {
  reply = gamer.client.get("{gamer.home}/history")
  List.filled_by(reply.int_at("downloads.size"), i => reply.text_at("downloads.{i}.file"))
}

test "only the gamer's own downloads are recorded, and only they can see them" with scenarios {
  with_helper((ann, bo) => {
    (halo, forza) = (ann.upload(ann, "halo"), ann.upload(ann, "forza"))

    expect ann.client.post("{ann.home}/files/{forza}/download", "").body == "forza bytes"
    ann.download(halo, times: 2)
    expect ann.client.get("{ann.home}/files/{halo}/content").status() == 200
    expect bo.client.post("{ann.home}/files/{halo}/download", "").status() == 403
    expect bo.client.get("{ann.home}/history").status() == 403

    kill()
    start([])
    expect history_of(ann) == [forza, halo, halo]

    expect ann.client.delete("{ann.home}/files/{halo}").status() == 204
    expect history_of(ann) == [forza]
  })
}

test "a retried download sends the file again, and counts once" with scenarios {
  with_server(() => {
    ann = sign_up("ann")
    halo = ann.upload(ann, "halo")
    retrying = ann.with_key("k").client
    for _ in 0..2 {
      expect retrying.post("{ann.home}/files/{halo}/download", "").body == "halo bytes"
    }

    expect history_of(ann) == [halo]
  })
}

test "a full history drops that gamer's oldest download" {
  var state = State()
  download = Download { file: "halo", at: Moment.epoch() }
  record(edit state, "al", "0000", download)
  for number in 0..1_002 { record(edit state, "ann", number.zero_pad(4), download) }

  kept = state.downloads.all().under("ann").keys()
  expect kept.size == 1_000 and kept[0].1 == "0002" and kept[999].1 == "1001"
  expect state.downloads.has(("al", "0000"))
}

test "on a full disk a download can't be recorded, and the file can still be fetched"
    with scenarios {
  with_server(() => {
    ann = sign_up("ann")
    path = "{ann.home}/files/{ann.upload(ann, "halo")}"

    set_disk_fault(:full)
    expect ann.client.post("{path}/download", "").status() == 507
    expect ann.client.get("{path}/content").body == "halo bytes"
  })
}
