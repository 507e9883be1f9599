// Runs generated replacements among damage to any of the stored copies, against a plain model.
import tasks
import server/scenarios
import ./scenes { Damage, Person, damage, sign_up, with_server }

with scenarios

// Two of these are the same size.
table Contents | text: Str {
  duck         | "sip = duck"
  jump         | "sip = jump"
  reload       | "sip = reload"
}

data Stored { contents: Contents, is_damaged: Bool = false }

data Model {
  ann: Person,
  file: Text,
  current: Stored,
  previous: Stored,
  offers: List<(Text, Stored)> = [],
}

type Action = send(Contents) | offer(Contents) | accept | restore | damage(Contents, Damage)
type Actions = List<Action> where it.size <= 10

fn Model.path(self) -> Text { "{@ann.home}/files/{@file}" }

fn Model.replace(edit self, reply: scenarios.Reply, new: Stored) {
  expect reply.status() == 200
  download = @ann.client.post("{@path()}/download", "")
  expect if new.is_damaged { download.status() == 500 } else { download.body == new.contents.text }
  if new.contents != @current.contents { @previous = @current }
  @current = new
}

fn Stored.lose(edit self, contents: Contents) {
  if @contents == contents { @is_damaged = true }
}

fn Model.act(edit self, action: Action) {
  match action {
    :send(contents) =>
      @replace(@ann.client.put("{@path()}/content", contents.text, :text), Stored { contents })
    :offer(contents) => @offers.push((@ann.offer(@ann, @file, contents.text), Stored { contents }))
    :accept => if @offers.pop() is some((path, offered)) {
      @replace(@ann.client.post("{path}/accept", ""), offered)
    }
    :restore => @replace(@ann.client.post("{@path()}/restore", ""), @previous)
    :damage(contents, how) => {
      damage(contents.text, how)
      @current.lose(contents)
      @previous.lose(contents)
      for edit offer in @offers { offer.1.lose(contents) }
    }
  }

  fetched = @ann.client.get("{@path()}/content")
  expect if @current.is_damaged {
    fetched.status() == 503
  } else {
    fetched.body == @current.contents.text
  }

  expect @ann.client.get("{@ann.home}/offers").int_at("offers.size") == @offers.size
}

fn play(actions: [Action]) {
  with_server(() => {
    ann = sign_up("ann")
    file = ann.client.post("{ann.home}/files?name=Halo&kind=profile", "sip = duck", :text)
    duck = Stored { contents: :duck }
    var model = Model { ann, file: file.text_at("id"), current: duck, previous: duck }
    first: List<Action> = [:send(:jump), :offer(:jump)]
    last: List<Action> = [:accept, :restore]
    for action in first + actions + last { model.act(action) }
  })
}

test "whatever else is damaged, a file that's replaced by a good copy downloads as its bytes" (
  actions: Actions,
) {
  set_time_limit(2m)
  play(actions)
}

test "a damaged offer of a file's own bytes leaves it damaged until they're sent again" {
  play([:damage(:jump, each(Damage.all)), :send(:jump), :accept, :send(:jump)])
}

test "a damaged offer or earlier version takes the file's place, and a restore takes that back" {
  play([:offer(:reload), :damage(each(Contents.reload, Contents.duck), each(Damage.all))])
}

test "a restore that fires twice at once puts the damaged version back, and keeps the good one" {
  with_server(() => {
    ann = sign_up("ann")
    path = "{ann.home}/files/{ann.upload(ann, "halo")}"
    expect ann.client.put("{path}/content", "new bytes", :text).status() == 200
    damage("new bytes", :cut_short)

    statuses = simulate(only: [], () => {
      tasks.map_index(2, _ => ann.client.post("{path}/restore", "").status())
    })

    expect statuses == [200, 200] and ann.client.get("{path}/content").status() == 503
    expect ann.client.post("{path}/restore", "").status() == 200
    expect ann.client.get("{path}/content").body == "halo bytes"
  })
}
