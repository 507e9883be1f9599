// Runs generated actions on the server and on a plain model. The proofs stop at the records that
// handlers return, so this checks the same rules on the JSON, and that each route does its own job.
import json
import server/scenarios { Reply, kill, start }
import ./effort { Costs, Pace }
import ./scenes { Person, conflict, with_helper }

with scenarios

// What the gamer should have. `selections` is how many choices they pass in each menu.
data ModelFile {
  id: Text,
  contents: Text,
  previous: Text? = none,
  selections: List<Int>,
  is_pinned: Bool = false,
}

data ModelOffer { path: Text, file: Text, contents: Text }

fn ModelFile.replace_with(edit self, take contents: Text) {
  @previous = @contents
  @contents = contents
}

data Model {
  ann: Person,
  bo: Person,
  files: List<ModelFile> = [],
  offers: List<ModelOffer> = [],
  history: List<Text> = [],
  costs: Costs = Costs { switches: 1, wait: 10, press: 20 },
  pace: Pace = Pace { max_moves: 1_000, relearn: 0 },
  proposal: Text = "none",
  names_used: Int = 0,

  // Where the last change found each file that it moved.
  last_change: Map<Text, List<Int>> = Map(),
}

type Pick = Int where 0 <= it < 8
type FileAction = download | pin | unpin | delete | overwrite | restore | offer

type Action =
  | upload
  | on_file(FileAction, Pick)
  | accept_offer
  | set_costs(Costs)
  | set_pace(Pace)
  | move(file: Pick, first: Pick, second: Pick?)
  | propose
  | accept_proposal
  | undo
  | crash

type Actions = List<Action> where it.size <= 12

// Works the JSON menus by a file's `presses`, and returns the positions that were selected.
fn Model.press_for(self, menus: json.Node, id: Str) -> List<Int> {
  var menu = 0, lit = 0, selections = List<Int>(), picked: Text? = none
  for step in json.parse(@ann.client.get("{@ann.home}/files/{id}").body).at("presses").items() {
    expect picked is none
    if step.text() != "select" {
      expect step.text() == if @costs.switches == 1 { "wait" } else { "next" }
      lit += 1
      continue
    }

    selections.push(lit)
    choice = menus.item(menu).at("choices").item(lit)
    if choice.at("type").text() == "menu" {
      (menu, lit) = (choice.at("opens").int(), 0)
    } else {
      picked = choice.at("id").text()
    }
  }

  expect picked == id
  selections
}

fn Model.selections_now(self) -> List<List<Int>> {
  reply = json.parse(@ann.client.get("{@ann.home}/menus").body)
  @files.map(file => @press_for(reply.at("menus"), file.id))
}

fn Model.total_effort(self) -> Int {
  pass = if @costs.switches == 1 { @costs.wait } else { @costs.press }
  @files.sum(file => {
    @history.count(id => id == file.id)
      * (file.selections.sum() * pass + file.selections.size * @costs.press)
  })
}

fn Model.new_name(edit self) -> Text {
  @names_used += 1
  "game{@names_used}"
}

// Returns the gamer's reply, after the helper has been refused the same request.
fn Model.send(self, method: Str, path: Str, body: Str = "") -> Reply {
  expect @bo.client.call(method, path, body).status() == 403
  @ann.client.call(method, path, body)
}

fn Model.upload(edit self) {
  name = @new_name()
  reply = @bo.try_upload(@ann, name)
  selections = json.decode<List<Int>>(reply.json_at("route"))
  @files.push(ModelFile { id: reply.text_at("id"), contents: "{name} bytes", selections })
}

fn Model.act_on_file(edit self, action: FileAction, at: Size) {
  (id, contents) = (copy @files[at].id, "\"{@new_name()}\"")
  path = "{@ann.home}/files/{id}"
  match action {
    :download => {
      expect @send("POST", "{path}/download").body == @files[at].contents
      @history.push(id)
    }
    :pin | :unpin => {
      expect @send(if action is :pin { "PUT" } else { "DELETE" }, "{path}/pin").status() == 204
      @files[at].is_pinned = action is :pin
    }
    :delete => {
      expect @send("DELETE", path).status() == if @files[at].is_pinned { 409 } else { 204 }
      if @files[at].is_pinned { return }
      @files.remove(at)
      @offers.retain(offer => offer.file != id)
    }
    :overwrite => {
      expect @send("PUT", "{path}/content", contents).status() == 200
      @files[at].replace_with(contents)
    }
    :restore => {
      previous = copy @files[at].previous
      expect @send("POST", "{path}/restore").status() == if previous is none { 409 } else { 200 }
      @files[at].replace_with(previous else return)
    }
    :offer => @offers.push(ModelOffer { path: @bo.offer(@ann, id, contents), file: id, contents })
  }
}

fn Model.move(edit self, at: Size, to: List<Int>) {
  (from, effort_before) = (copy @files[at].selections, @total_effort())
  occupant = @files.find_where(file => file.selections == to)
  is_free = @files.all(file => {
    file.selections == from
      or not (file.selections.starts_with(to) or to.starts_with(file.selections))
  })

  reply =
    @send("PUT", "{@ann.home}/files/{@files[at].id}/route", json.object().put("route", to).finish())
  if from != to {
    is_pinned =
      @files.any(file => file.is_pinned and (file.selections == from or file.selections == to))
    if is_pinned or (occupant is none and not is_free) {
      expect conflict(reply) == if is_pinned { "pinned" } else { "blocked" }
      return
    }

    @last_change = Map.of_pairs([(@files[at].id, from)])
    if occupant is some(other) {
      @last_change[@files[other].id] = to
      @files[other].selections = from
    }

    @files[at].selections = to
    @proposal = "none"
  }

  expect reply.int_at("moves.size") == if from == to { 0 } else if is_free { 1 } else { 2 }
  expect reply.int_at("effort_before") == effort_before
  expect reply.int_at("effort_after") == @total_effort()
}

fn Model.accept_offer(edit self) {
  offer = @offers.pop() else return
  expect @send("POST", "{offer.path}/accept").status() == 200
  for edit file in @files {
    if file.id == offer.file { file.replace_with(offer.contents) }
  }
}

fn Model.propose(edit self) {
  reply = @send("POST", "{@ann.home}/proposal")
  expect reply.body == @ann.waiting_proposal().body
  @proposal = if reply.status() == 204 { "none" } else { reply.text_at("id") }
}

// Only a proposal that's being shown can be accepted, and it then does just what it showed.
fn Model.accept_proposal(edit self) {
  shown = @ann.waiting_proposal()
  status = @send("POST", "{@ann.home}/proposal/{@proposal}/accept").status()
  if shown.status() == 204 {
    expect status == if @proposal == "none" { 404 } else { 409 }
    return
  }

  expect status == 204 and shown.int_at("effort_before") == @total_effort()
  @last_change = Map()
  for move in json.parse(shown.body).at("moves").items() {
    edit file = @files.first_where(it => it.id == move.at("id").text()) else panic("it's a file")
    expect not file.is_pinned and file.selections != move.at("to").decode<List<Int>>()
    @last_change[file.id] = file.selections
    file.selections = move.at("to").decode<List<Int>>()
  }

  expect shown.int_at("effort_before") > shown.int_at("effort_after") == @total_effort()
  moves = shown.int_at("moves.size")
  expect moves <= @pace.max_moves and shown.int_at("relearning") == moves * @pace.relearn
  expect 0 < shown.int_at("net_saving") == shown.int_at("saving") - moves * @pace.relearn
  @proposal = "none"
}

// No upload stops an undo, so it's never `blocked`.
fn Model.undo_refusal(self) -> Text? {
  moved = @files.filter(file => @last_change.has(file.id))
  if moved.is_empty() { return "nothing_to_undo" }
  if moved.any(file => file.is_pinned) { "pinned" } else { none }
}

fn Model.undo(edit self) {
  (effort_before, reply) = (@total_effort(), @send("POST", "{@ann.home}/undo"))
  if @undo_refusal() is some(code) {
    expect conflict(reply) == code
    return
  }

  var moves = 0
  for edit file in @files {
    to = @last_change.get(file.id) else continue
    expect reply.text_at("moves.{moves}.id") == file.id
    expect reply.json_at("moves.{moves}.from") == json.encode(file.selections)
    expect reply.json_at("moves.{moves}.to") == json.encode(to)
    file.selections = to
    moves += 1
  }

  expect reply.status() == 200 and reply.int_at("moves.size") == moves
  expect reply.int_at("effort_before") == effort_before
  expect reply.int_at("effort_after") == @total_effort()
  (@last_change, @proposal) = (Map(), "none")
}

fn Model.act(edit self, action: Action) {
  match action {
    :upload => @upload()
    :on_file(what, pick) => if @files.size > 0 { @act_on_file(what, pick % @files.size) }
    :accept_offer => @accept_offer()
    :set_costs(costs) => {
      expect @send("PUT", "{@ann.home}/costs", json.encode(costs)).status() == 200
      @costs = costs
    }
    :set_pace(pace) => {
      expect @send("PUT", "{@ann.home}/pace", json.encode(pace)).status() == 200
      @pace = pace
    }
    :move(pick, first, second) => if @files.size > 0 {
      var to: List<Int> = [first]
      if second is some(position) { to.push(position) }
      @move(pick % @files.size, to)
    }
    :propose => @propose()
    :accept_proposal => @accept_proposal()
    :undo => @undo()
    :crash => {
      kill()
      start([])
    }
  }

  expect @selections_now() == @files.map(file => file.selections)
}

test "whatever happens, each file's presses pick it, and it changes only as the gamer asks" (
  actions: Actions,
) {
  set_time_limit(2m)
  with_helper((ann, bo) => {
    var model = Model { ann, bo }

    // The last files are in submenus. An offer and a proposal are waiting.
    for _ in 0..8 { model.upload() }
    first: List<Action> = [:on_file(:pin, 0), :on_file(:offer, 1), :on_file(:download, 7), :propose]
    last: List<Action> = [:accept_proposal, :propose, :accept_proposal, :upload, :undo, :undo]
    by_hand: List<Action> = [:move(2, 7, 7), :upload, :undo]
    for action in first + actions + last + by_hand { model.act(action) }

    expect model.ann.scan_menus().size == model.files.size
    for file in model.files {
      expect model.ann.client.get("{model.ann.home}/files/{file.id}/content").body == file.contents
    }
  })
}
