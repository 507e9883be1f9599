// Helpers for the tests that run the real server on a simulated network, disk and clock. A method
// whose name begins with `try_` returns whatever reply it gets, and can be aimed at another gamer.
import json
import server/scenarios { Reply, TestClient, anonymous, as_user }
import ./effort { Costs }
import ./main

pub fn with_server(scene: fn()) { scenarios.run(main.main, scene) }

// The scene is given the gamer Ann and her helper Bo.
pub fn with_helper(scene: fn(Person, Person)) {
  with_server(() => {
    ann = sign_up("ann")
    scene(ann, ann.add_helper("bo"))
  })
}

// `home` is the path that this person's own files and menus are under.
pub data Person { id: Text, home: Text, client: TestClient }

pub fn sign_up(name: Str) -> Person { signed_in("/join", name) }
pub fn log_in(name: Str) -> Person { signed_in("/login", name) }

fn signed_in(path: Str, name: Str) -> Person {
  reply = anonymous().post(path, "name={name}&password={name}+password", :form)
  id = reply.text_at("id")
  Person { id, home: "/gamers/{id}", client: as_user(name).with_login(reply) }
}

// The same person, sending this idempotency key with each request.
pub fn Person.with_key(self, key: Str) -> Person {
  Person { ..self, client: @client.with_header("idempotency-key", key) }
}

pub fn Person.try_upload(self, gamer: Person, name: Str, kind: Str = "profile") -> Reply {
  @client.post("{gamer.home}/files?name={name}&kind={kind}", "{name} bytes", :text)
}

// Returns the id of a new profile, whose contents are its name and " bytes".
pub fn Person.upload(self, gamer: Person, name: Str) -> Text {
  @try_upload(gamer, name).text_at("id")
}

// Sends the first byte of an upload that's as large as one may be.
pub fn Person.begin_upload(self, path: Str, connection: Str) {
  headers = @client.headers.map(((name, value)) => "{name}: {value}\r\n").join("")
  head = "POST {path} HTTP/1.1\r\nhost: localhost\r\n{headers}content-length: {256 << 20}\r\n"
  expect scenarios.write(connection, "{head}\r\nx", 100ms) is [reply] and reply.end is :gave_up
}

pub fn Person.download(self, file: Str, times: Int = 1) {
  for _ in 0..times {
    expect @client.post("{@home}/files/{file}/download", "").status() == 200
  }
}

// Uploads the profiles A to F, which each hold `first`, and get the routes [0] to [5].
pub fn Person.upload_six(self) -> [Text; 6] {
  var ids: [Text; 6] = [""; 6]
  for at, name in ["A", "B", "C", "D", "E", "F"] {
    ids[at] = @client.post("{@home}/files?name={name}&kind=profile", "first", :text).text_at("id")
  }

  ids
}

// The same, and then downloads them for a total effort of 1,080.
pub fn Person.upload_and_download_six(self) -> [Text; 6] {
  ids = @upload_six()
  for at, times in [1, 1, 1, 1, 4, 10] { @download(ids[at], times) }
  ids
}

// Returns the new offer's path.
pub fn Person.offer(self, gamer: Person, file: Str, contents: Str) -> Text {
  reply = @client.post("{gamer.home}/files/{file}/offers", contents, :text)
  "{gamer.home}/offers/{reply.text_at("id")}"
}

pub fn Person.invite(self, name: Str) {
  expect @client.post("{@home}/helpers", json.object().put("name", name).finish()).status() == 201
}

// Signs up a new member, and invites them.
pub fn Person.add_helper(self, name: Str) -> Person {
  helper = sign_up(name)
  @invite(name)
  helper
}

pub fn Person.try_set_costs(self, gamer: Person, costs: Costs) -> Reply {
  @client.put("{gamer.home}/costs", json.encode(costs))
}

pub fn Person.set_costs(self, switches: Int, wait: Int, press: Int) {
  expect @try_set_costs(self, Costs { switches, wait, press }).status() == 200
}

pub fn Person.set_pace(self, max_moves: Int, relearn: Int) {
  pace = json.object().put("max_moves", max_moves).put("relearn", relearn).finish()
  reply = @client.put("{@home}/pace", pace)
  expect reply.status() == 200 and reply.body == pace
}

pub fn Person.try_pin(self, gamer: Person, file: Str) -> Reply {
  @client.put("{gamer.home}/files/{file}/pin", "")
}

pub fn Person.try_unpin(self, gamer: Person, file: Str) -> Reply {
  @client.delete("{gamer.home}/files/{file}/pin")
}

pub fn Person.pin(self, file: Str) { expect @try_pin(self, file).status() == 204 }
pub fn Person.unpin(self, file: Str) { expect @try_unpin(self, file).status() == 204 }

pub fn Person.try_move(self, gamer: Person, file: Str, route: Str) -> Reply {
  @client.put("{gamer.home}/files/{file}/route", "\{\"route\":{route}}")
}

pub fn Person.try_undo(self, gamer: Person) -> Reply { @client.post("{gamer.home}/undo", "") }

pub fn Person.propose(self) -> Reply { @client.post("{@home}/proposal", "") }
pub fn Person.waiting_proposal(self) -> Reply { @client.get("{@home}/proposal") }

// `proposal` is a reply that showed it.
pub fn Person.try_accept(self, gamer: Person, proposal: Reply) -> Reply {
  @client.post("{gamer.home}/proposal/{proposal.text_at("id")}/accept", "")
}

pub fn Person.try_decline(self, gamer: Person, proposal: Reply) -> Reply {
  @client.delete("{gamer.home}/proposal/{proposal.text_at("id")}")
}

// Returns the reply that showed the proposal.
pub fn Person.accept_new_proposal(self) -> Reply {
  proposal = @propose()
  expect proposal.status() == 201 and @try_accept(self, proposal).status() == 204
  proposal
}

// The code of a reply, which has to be a 409.
pub fn conflict(reply: Reply) -> Text {
  expect reply.status() == 409
  reply.text_at("error")
}

// A reply's moves, as in "A [0] to [5], F [5] to [0]".
pub fn moves_in(reply: Reply) -> Text {
  List
    .filled_by(reply.int_at("moves.size"), at => {
      (from, to) = (reply.json_at("moves.{at}.from"), reply.json_at("moves.{at}.to"))
      "{reply.text_at("moves.{at}.name")} {from} to {to}"
    })
    .join(", ")
}

// Tries every choice of this person's menus as a client would, and returns the positions that led
// to each file.
pub fn Person.scan_menus(self) -> Map<Text, List<Int>> {
  var found = Map<Text, List<Int>>()
  scan(json.parse(@client.get("{@home}/menus").body).at("menus"), 0, [], edit found)
  found
}

// Returns how many files it found.
fn scan(
  menus: json.Node,
  index: Int,
  selected: [Int],
  edit found: Map<Text, List<Int>>,
) -> ignorable Int {
  found_before = found.size
  var route = copy selected
  route.push(0)
  for choice in menus.item(index).at("choices").items() {
    match choice.at("type").text() {
      "file" => expect found.put(choice.at("id").text(), route) is none
      "menu" =>
        expect scan(menus, choice.at("opens").int(), route, edit found) == choice.at("files").int()
      else => expect choice.at("type").text() == "blank"
    }

    route[selected.size] += 1
  }

  found.size - found_before
}
