import server/scenarios
import ./scenes { conflict, sign_up, with_helper, with_server }

with scenarios

test "a name is used once for each kind, and has to be readable" {
  with_server(() => {
    ann = sign_up("ann")
    _ = ann.upload(ann, "halo")
    expect ann.try_upload(ann, "HALO%20").status() == 409
    expect ann.try_upload(ann, "halo", "save").status() == 201
    expect ann.try_upload(ann, "forza", "movie").status() == 400
    for name in ["", "%20", "a%0Ab", "a".repeat(101)] {
      expect ann.try_upload(ann, name).status() == 400
    }
  })
}

test "a name's limit counts characters and not bytes, and a file may be empty" {
  with_helper((ann, _) => {
    _ = ann.upload_six()
    path = "{ann.home}/files?kind=save&name="
    expect ann.client.post(path + "%C3%A9".repeat(101), "", :text).status() == 400

    saved = ann.client.post(path + "%C3%A9".repeat(100), "", :text)
    expect saved.status() == 201
    expect saved.int_at("current.size") == 0 and saved.json_at("route") == "[6,0]"

    download = ann.client.post("{ann.home}/files/{saved.text_at("id")}/download", "")
    expect download.status() == 200 and download.bytes().is_empty()
    expect ann.client.get("{ann.home}/history").int_at("downloads.size") == 1
  })
}

test "a helper can't add a file whose name reads as another's, or as nothing" {
  with_helper((ann, bo) => {
    _ = ann.upload(ann, "Halo%203")

    // These have a zero-width space, a no-break space and two spaces.
    for name in ["Halo%203%E2%80%8B", "Halo%C2%A03", "Halo%20%203"] {
      expect bo.try_upload(ann, name).status() == 409
    }

    expect bo.try_upload(ann, "%E2%80%8B").status() == 400
    expect bo.try_upload(ann, "Halo3").status() == 201

    // Some emoji and Persian words need an invisible joiner.
    pilot = "\u{1f469}\u{200d}\u{2708}\u{fe0f}"
    expect bo.try_upload(ann, pilot.percent_encode()).text_at("name") == pilot
  })
}

test "a name with a blank Braille pattern, a null notehead or a Hangul filler is refused" {
  with_helper((ann, bo) => {
    _ = ann.upload(ann, "Halo%203")

    for name in [
      "Halo%203%E2%A0%80", "Halo%E2%A0%803", "%E2%A0%80", "%F0%9D%85%99", "Halo%E3%85%A43",
    ] {
      expect bo.try_upload(ann, name).status() == 400
    }

    // The second is "halo" in Braille.
    for name in ["Halo3", "%E2%A0%93%E2%A0%81%E2%A0%87%E2%A0%95"] {
      expect bo.try_upload(ann, name).status() == 201
    }

    expect conflict(bo.try_upload(ann, "HALO%20%203")) == "name_taken"
  })
}

// Each blank comes with the characters on either side of it, which are allowed.
const blanks_and_neighbors: List<Text> = [
  "\u{115e}\u{115f}\u{1160}\u{1161}",
  "\u{27ff}\u{2800}\u{2801}",
  "\u{3163}\u{3164}\u{3165}",
  "\u{ff9f}\u{ffa0}\u{ffa1}",
  "\u{1d158}\u{1d159}\u{1d15a}",
]

test "wherever a blank character is in a name, and whoever sends it, only that name is refused" {
  (before, after) = each(("", ""), ("", "a"), ("a", ""), ("a b", "c"), ("a".repeat(99), ""))
  (is_helper, kind) = (each(false, true), each("profile", "save"))
  with_helper((ann, bo) => {
    uploader = if is_helper { bo } else { ann }
    for group in blanks_and_neighbors {
      characters = group.char_list()
      for at, c in characters {
        reply = uploader.try_upload(ann, "{before}{c}{after}".percent_encode(), kind)
        expect reply.status() == if 0 < at < characters.size - 1 { 400 } else { 201 }
      }
    }
  })
}
