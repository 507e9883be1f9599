import tasks
import server/scenarios { becomes_true }
import ./scenes { Person, conflict, with_helper }

with scenarios

// Ann has the profile "halo", whose id is `file`, and Bo and Cy are her helpers.
data Team { ann: Person, bo: Person, cy: Person, file: Text }

fn with_team(scene: fn(Team)) {
  with_helper((ann, bo) => {
    scene(Team { ann, bo, cy: ann.add_helper("cy"), file: ann.upload(ann, "halo") })
  })
}

fn Team.contents(self) -> Text { @ann.client.get("{@ann.home}/files/{@file}/content").body }
fn Team.offer_count(self) -> Int { @ann.client.get("{@ann.home}/offers").int_at("offers.size") }

test "an offer replaces a profile only once the gamer accepts it" {
  with_team(team => {
    Team { ann, bo, cy, file } = team
    offer = bo.offer(ann, file, "bo's bytes")
    _ = cy.offer(ann, file, "cy's bytes")
    expect ann.client.get("{offer}/content").body == "bo's bytes"
    expect bo.client.post("{offer}/accept", "").status() == 403
    expect team.contents() == "halo bytes"

    accepted = ann.client.post("{offer}/accept", "")
    expect accepted.text_at("current.uploaded_by") == bo.id and accepted.json_at("route") == "[0]"
    expect team.contents() == "bo's bytes" and team.offer_count() == 1
    expect ann.client.post("{offer}/accept", "").status() == 404

    expect ann.client.post("{ann.home}/files/{file}/restore", "").status() == 200
    expect team.contents() == "halo bytes"
  })
}

test "of two offers that are accepted in turn, restores swap just those two" {
  with_helper((ann, bo) => {
    [a, ..] = ann.upload_six()
    path = "{ann.home}/files/{a}"
    expect conflict(ann.client.post("{path}/restore", "")) == "no_previous"

    for offer in ["second", "third"].map(contents => bo.offer(ann, a, contents)) {
      expect ann.client.post("{offer}/accept", "").status() == 200
    }

    for contents in ["second", "third"] {
      expect ann.client.post("{path}/restore", "").status() == 200
      expect ann.client.post("{path}/download", "").body == contents
    }
  })
}

test "an offer can be dropped by the gamer or its author, and not by another helper" {
  with_team(team => {
    Team { ann, bo, cy, file } = team
    (first, second) = (bo.offer(ann, file, "a"), bo.offer(ann, file, "b"))
    expect cy.client.delete(first).status() == 403
    expect bo.client.delete(first).status() == 204 and ann.client.delete(second).status() == 204
    expect team.contents() == "halo bytes" and team.offer_count() == 0
  })
}

test "offers go when their helper is dismissed or leaves, or their file is deleted" {
  with_team(team => {
    Team { ann, bo, cy, file } = team
    for person in [ann, bo, cy] { _ = person.offer(ann, file, "a") }

    expect ann.client.delete("{ann.home}/helpers/{bo.id}").status() == 204
    expect team.offer_count() == 2
    expect cy.client.delete("/me").status() == 204
    expect becomes_true(1m, () => team.offer_count() == 1)
    expect ann.client.delete("{ann.home}/files/{file}").status() == 204
    expect team.offer_count() == 0
    expect ann.client.post("{ann.home}/files/{file}/offers", "a", :text).status() == 404
  })
}

test "if an offer is accepted as it's withdrawn, just one of those happens" {
  with_team(team => {
    Team { ann, bo, file, .. } = team
    offer = bo.offer(ann, file, "bo's bytes")
    statuses = simulate(
      only: [],
      () => tasks.all(
        () => ann.client.post("{offer}/accept", "").status(),
        () => bo.client.delete(offer).status(),
      ),
    )

    expect (statuses == (200, 404) and team.contents() == "bo's bytes")
      or (statuses == (404, 204) and team.contents() == "halo bytes")
  })
}

test "helpers' unfinished uploads are limited, and hold up none of the gamer's" {
  offers = each(0, 8, 16)
  helper_count = each(3, 4)  // Fewer would each reach their limit of eight requests first.
  with_team(team => {
    Team { ann, bo, cy, file } = team
    path = "{ann.home}/files/{file}"
    helpers = [bo, cy, ann.add_helper("di"), ann.add_helper("ed")]
    for number in 0..16 {
      target = if number < offers { "{path}/offers" } else { "{ann.home}/files?kind=save&name=a" }
      helpers[number % helper_count].begin_upload(target, "upload {number}")
    }

    expect bo.try_upload(ann, "doom").status() == 503
    expect ann.try_upload(ann, "doom").status() == 201
    expect ann.client.post("{path}/offers", "an idea", :text).status() == 201
    expect ann.client.put("{path}/content", "my progress", :text).status() == 200
    expect team.contents() == "my progress"

    // Nor do they hold up a helper's own.
    expect cy.try_upload(cy, "doom").status() == 201
  })
}

type Reading = download | content | offer

// Each of these frees a version that may be being read.
type Freeing = overwrite_twice | accept_and_overwrite | delete_file | decline | dismiss

fn Team.free(self, freeing: Freeing, offer: Str) {
  (ann, path) = (@ann.client, "{@ann.home}/files/{@file}")
  match freeing {
    :overwrite_twice => for contents in ["second", "third"] {
      expect ann.put("{path}/content", contents, :text).status() == 200
    }
    :accept_and_overwrite => {
      expect ann.post("{offer}/accept", "").status() == 200
      expect ann.put("{path}/content", "third", :text).status() == 200
    }
    :delete_file => expect ann.delete(path).status() == 204
    :decline => expect ann.delete(offer).status() == 204
    :dismiss => expect ann.delete("{@ann.home}/helpers/{@bo.id}").status() == 204
  }
}

test "whatever frees a version as it's read, a whole one arrives, or 404 if there's none left" {
  set_time_limit(5m)
  reading = each(Reading.all)
  freeing = each(Freeing.all)
  with_team(team => {
    Team { ann, bo, file, .. } = team
    (path, offer) = ("{ann.home}/files/{file}", bo.offer(ann, file, "second"))
    request = match reading {
      :download => ann.client.new_request("POST", "{path}/download", "")
      :content => ann.client.new_request("GET", "{path}/content", "")
      :offer => ann.client.new_request("GET", "{offer}/content", "")
    }

    (reply, _) =
      simulate(only: [], () => tasks.all(() => request.send(), () => team.free(freeing, offer)))

    if reply.status() == 404 {
      expect ann.client.get("{if reading is :offer { offer } else { path }}/content").status()
        == 404
      return
    }

    expect reply.status() == 200
    expect reply.body == "second"
      or (reading is not :offer and reply.body is "halo bytes" | "third")
    is_recorded = reading is :download and freeing is not :delete_file
    expect ann.client.get("{ann.home}/history").int_at("downloads.size")
      == if is_recorded { 1 } else { 0 }
  })
}
