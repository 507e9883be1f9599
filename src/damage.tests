// Damages the stored copies of files and offers, and mends them by sending the same bytes.
import tasks
import server/scenarios { kill, main_host, start }
import ./scenes { Person, sign_up, with_helper, with_server }

with scenarios

type Damage = cut_short | deleted | altered

// Stops the server, damages each stored upload that begins with these contents, and starts it
// again.
fn damage(contents: Str, how: Damage) {
  scenarios.send_sigterm()
  for path in main_host().edit_disk(disk => disk.files.keys()) {
    stored = scenarios.read_file_bytes(path) else continue
    if not path.contains("/blobs/") or not stored.starts_with(contents) { continue }

    match how {
      :cut_short => scenarios.write_file(path, stored[..stored.size - 3])
      :deleted => scenarios.remove_file(path)
      :altered =>
        scenarios.write_file(path, concat([contents.upper_ascii(), stored[contents.size..]]))
    }
  }

  start([])
}

// Ann's profile Halo was `sip = duck`, and is now `sip = jump`. Bo is her helper.
data Halo { ann: Person, bo: Person, id: Text, path: Text, replaced: scenarios.Reply }

fn with_halo(scene: fn(Halo)) {
  with_helper((ann, bo) => {
    halo = ann.client.post("{ann.home}/files?name=Halo&kind=profile", "sip = duck", :text)
    path = "{ann.home}/files/{halo.text_at("id")}"
    replaced = ann.client.put("{path}/content", "sip = jump", :text)
    scene(Halo { ann, bo, id: halo.text_at("id"), path, replaced })
  })
}

fn Halo.download(self) -> scenarios.Reply { @ann.client.post("{@path}/download", "") }

// Returns the download that follows.
fn Halo.restore(self) -> scenarios.Reply {
  expect @ann.client.post("{@path}/restore", "").status() == 200
  @download()
}

test "a good copy mends a damaged file, and leaves its earlier version alone" {
  (how, is_offered) = (each(Damage.all), each(false, true))
  with_halo(halo => {
    Halo { ann, bo, id, path, replaced } = halo
    damage("sip = jump", how)
    expect halo.download().status() == 500

    mended = if is_offered {
      ann.client.post("{bo.offer(ann, id, "sip = jump")}/accept", "")
    } else {
      ann.client.put("{path}/content", "sip = jump", :text)
    }

    expect mended.status() == 200 and mended.body == replaced.body
    expect halo.download().body == "sip = jump"
    expect ann.client.get("{ann.home}/offers").int_at("offers.size") == 0

    kill()
    start([])
    expect halo.download().body == "sip = jump"
    expect halo.restore().body == "sip = duck"
  })
}

test "an undamaged file's own bytes leave its details alone, though a resumed read may start again" {
  with_halo(halo => {
    Halo { ann, bo, id, path, .. } = halo
    (details, tag) = (ann.client.get(path).body, ann.client.get("{path}/content").header("etag"))

    expect ann.client.put("{path}/content", "sip = jump", :text).status() == 200
    expect ann.client.post("{bo.offer(ann, id, "sip = jump")}/accept", "").status() == 200
    expect ann.client.get(path).body == details

    resuming = ann.client.with_header("range", "bytes=6-").with_header("if-range", tag)
    resumed = resuming.get("{path}/content")
    expect (resumed.status(), resumed.body) is (200, "sip = jump") | (206, "jump")
    expect halo.restore().body == "sip = duck"
  })
}

test "a file that's read as its own bytes are sent or accepted arrives whole" {
  (method, route) = each(("POST", "download"), ("GET", "content"))
  is_offered = each(false, true)
  with_halo(halo => {
    Halo { ann, bo, id, path, .. } = halo
    reading = ann.client.new_request(method, "{path}/{route}", "")
    offer = bo.offer(ann, id, "sip = jump")

    (fetched, repeated) = simulate(
      only: [],
      () => tasks.all(
        () => reading.send(),
        () => {
          if is_offered {
            ann.client.post("{offer}/accept", "")
          } else {
            ann.client.put("{path}/content", "sip = jump", :text)
          }
        },
      ),
    )

    expect repeated.status() == 200
    expect fetched.status() == 200 and fetched.body == "sip = jump"
    expect halo.restore().body == "sip = duck"
  })
}

test "a damaged offer can't be read but can be accepted, and a restore takes that back" {
  how = each(Damage.all)
  with_halo(halo => {
    Halo { ann, bo, id, .. } = halo
    offer = bo.offer(ann, id, "sip = reload")
    damage("sip = reload", how)

    expect ann.client.get("{offer}/content").status() == 503
    expect ann.client.post("{offer}/accept", "").status() == 200
    expect halo.download().status() == 500
    expect halo.restore().body == "sip = jump"
  })
}

test "a damaged earlier version can be restored, and a second restore takes that back" {
  how = each(Damage.all)
  with_halo(halo => {
    damage("sip = duck", how)
    expect halo.restore().status() == 500
    expect halo.restore().body == "sip = jump"
  })
}

test "a restore that fires twice at once puts the damaged version back, and keeps the good one" {
  with_server(() => {
    ann = sign_up("ann")
    path = "{ann.home}/files/{ann.upload(ann, "halo")}"
    expect ann.client.put("{path}/content", "new bytes", :text).status() == 200
    damage("new bytes", :cut_short)

    statuses = simulate(only: [], () => {
      tasks.map_index(2, _ => ann.client.post("{path}/restore", "").status())
    })

    expect statuses == [200, 200] and ann.client.get("{path}/content").status() == 503
    expect ann.client.post("{path}/restore", "").status() == 200
    expect ann.client.get("{path}/content").body == "halo bytes"
  })
}

// The rest runs generated replacements among damage to any of the copies, against a plain model.

// Two of these are the same size.
table Contents | text: Str {
  duck         | "sip = duck"
  jump         | "sip = jump"
  reload       | "sip = reload"
}

data Stored { contents: Contents, is_damaged: Bool = false }

data Model {
  ann: Person,
  file: Text,
  current: Stored,
  previous: Stored,
  offers: List<(Text, Stored)> = [],
}

type Action = send(Contents) | offer(Contents) | accept | restore | damage(Contents, Damage)
type Actions = List<Action> where it.size <= 10

fn Model.path(self) -> Text { "{@ann.home}/files/{@file}" }

fn Model.replace(edit self, reply: scenarios.Reply, new: Stored) {
  expect reply.status() == 200
  download = @ann.client.post("{@path()}/download", "")
  expect if new.is_damaged { download.status() == 500 } else { download.body == new.contents.text }
  if new.contents != @current.contents { @previous = @current }
  @current = new
}

fn Stored.lose(edit self, contents: Contents) {
  if @contents == contents { @is_damaged = true }
}

fn Model.act(edit self, action: Action) {
  match action {
    :send(contents) =>
      @replace(@ann.client.put("{@path()}/content", contents.text, :text), Stored { contents })
    :offer(contents) => @offers.push((@ann.offer(@ann, @file, contents.text), Stored { contents }))
    :accept => if @offers.pop() is some((path, offered)) {
      @replace(@ann.client.post("{path}/accept", ""), offered)
    }
    :restore => @replace(@ann.client.post("{@path()}/restore", ""), @previous)
    :damage(contents, how) => {
      damage(contents.text, how)
      @current.lose(contents)
      @previous.lose(contents)
      for edit offer in @offers { offer.1.lose(contents) }
    }
  }

  fetched = @ann.client.get("{@path()}/content")
  expect if @current.is_damaged {
    fetched.status() == 503
  } else {
    fetched.body == @current.contents.text
  }

  expect @ann.client.get("{@ann.home}/offers").int_at("offers.size") == @offers.size
}

fn play(actions: [Action]) {
  with_server(() => {
    ann = sign_up("ann")
    file = ann.client.post("{ann.home}/files?name=Halo&kind=profile", "sip = duck", :text)
    duck = Stored { contents: :duck }
    var model = Model { ann, file: file.text_at("id"), current: duck, previous: duck }
    first: List<Action> = [:send(:jump), :offer(:jump)]
    last: List<Action> = [:accept, :restore]
    for action in first + actions + last { model.act(action) }
  })
}

test "whatever else is damaged, a file that's replaced by a good copy downloads as its bytes" (
  actions: Actions,
) {
  set_time_limit(2m)
  play(actions)
}

test "a damaged offer of a file's own bytes leaves it damaged until they're sent again" {
  play([:damage(:jump, each(Damage.all)), :send(:jump), :accept, :send(:jump)])
}

test "a damaged offer or earlier version takes the file's place, and a restore takes that back" {
  play([:offer(:reload), :damage(each(Contents.reload, Contents.duck), each(Damage.all))])
}
