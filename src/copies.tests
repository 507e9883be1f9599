// Runs generated replacements among damage to any of the stored copies, against a plain model.
import tasks
import server/scenarios
import ./scenes { Damage, Person, damage, sign_up, with_server }

with scenarios

// Two of these are the same size.
table Contents | text: Str {
  duck         | "sip = duck"
  jump         | "sip = jump"
  reload       | "sip = reload"
}

data Stored { contents: Contents, is_damaged: Bool = false }

data Model {
  ann: Person,
  file: Text,
  current: Stored,
  previous: Stored,
  offers: List<(Text, Stored)> = [],
}

type Action = send(Contents) | offer(Contents) | accept | restore | damage(Contents, Damage)
type Actions = List<Action> where it.size <= 10

fn Model.path(self) -> Text { "{@ann.home}/files/{@file}" }

// Returns whether the file was replaced.
fn Model.replace(edit self, reply: scenarios.Reply, new: Stored) -> ignorable Bool {
  is_repeat = new.contents == @current.contents
  if new.is_damaged and (@current.is_damaged or not is_repeat) {
    expect reply.status() == 409 and reply.text_at("error") == "unreadable"
    return false
  }

  expect reply.status() == 200
  expect @ann.client.post("{@path()}/download", "").body == new.contents.text
  if not is_repeat { @previous = @current }
  @current = Stored { contents: new.contents }
  true
}

fn Stored.lose(edit self, contents: Contents) {
  if @contents == contents { @is_damaged = true }
}

fn Model.act(edit self, action: Action) {
  match action {
    :send(contents) =>
      @replace(@ann.client.put("{@path()}/content", contents.text, :text), Stored { contents })
    :offer(contents) => @offers.push((@ann.offer(@ann, @file, contents.text), Stored { contents }))
    :accept => if @offers.last() is some((path, offered)) {
      if @replace(@ann.client.post("{path}/accept", ""), offered) { _ = @offers.pop() }
    }
    :restore => @replace(@ann.client.post("{@path()}/restore", ""), @previous)
    :damage(contents, how) => {
      damage(contents.text, how)
      @current.lose(contents)
      @previous.lose(contents)
      for edit offer in @offers { offer.1.lose(contents) }
    }
  }

  fetched = @ann.client.get("{@path()}/content")
  expect if @current.is_damaged {
    fetched.status() == 503
  } else {
    fetched.body == @current.contents.text
  }

  expect @ann.client.get("{@ann.home}/offers").int_at("offers.size") == @offers.size
}

fn play(actions: [Action]) {
  with_server(() => {
    ann = sign_up("ann")
    file = ann.client.post("{ann.home}/files?name=Halo&kind=profile", "sip = duck", :text)
    duck = Stored { contents: :duck }
    var model = Model { ann, file: file.text_at("id"), current: duck, previous: duck }
    first: List<Action> = [:send(:jump), :offer(:jump)]
    last: List<Action> = [:accept, :restore]
    for action in first + actions + last { model.act(action) }
  })
}

test "whatever is damaged, a file that's said to be replaced downloads as the bytes asked for" (
  actions: Actions,
) {
  set_time_limit(2m)
  play(actions)
}

test "a damaged offer doesn't take the place of a good copy of the same bytes" {
  play([:damage(:jump, each(Damage.all)), :send(:jump)])
}

test "a damaged offer or earlier version is refused, and the working file stays" {
  play([:offer(:reload), :damage(each(Contents.reload, Contents.duck), each(Damage.all))])
}

test "a restore that fires twice at once doesn't put the damaged version back" {
  with_server(() => {
    ann = sign_up("ann")
    path = "{ann.home}/files/{ann.upload(ann, "halo")}"
    expect ann.client.put("{path}/content", "new bytes", :text).status() == 200
    damage("new bytes", :cut_short)

    statuses = simulate(only: [], () => {
      tasks.map_index(2, _ => ann.client.post("{path}/restore", "").status())
    })

    expect statuses.sorted() == [200, 409]
    expect ann.client.get("{path}/content").body == "halo bytes"
  })
}
