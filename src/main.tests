// Tests of the server as a whole. The first two find each route by themselves.
import server/access_test { Customer }
import server/request_search
import server/scenarios { day, hour, stored_rows, wait }
import ./effort { Costs }
import ./scenes { Person, log_in, sign_up, with_server }

with scenarios

// A customer is a gamer and their helpers.
fn set_up_customer(name: Str) -> Customer {
  (gamer, spare) = (sign_up(name), log_in(name).client)
  (helper, dismissed) = (gamer.add_helper("{name}-helper"), gamer.add_helper("{name}-dismissed"))
  gamer.set_costs(switches: 1, wait: 7, press: 9)
  gamer.set_pace(5, 1)
  halo = "{gamer.home}/files/{gamer.upload(gamer, "{name}-halo")}"
  _ = gamer.client.put("{halo}/content", "{name} replacement", :text)
  forza = dismissed.upload(gamer, "{name}-forza")
  for author in [helper, dismissed] { _ = author.offer(gamer, forza, "{name} offer") }

  // This leaves a change to undo, and room for a proposal.
  for route in ["[50]", "[2]"] { _ = gamer.try_move(gamer, forza, route) }
  gamer.download(forza)
  _ = gamer.propose()

  Customer {
    people: [gamer.client, helper.client],
    leavers: [
      (spare, spare.new_request("POST", "/logout", "")),
      (
        dismissed.client,
        gamer.client.new_request("DELETE", "{gamer.home}/helpers/{dismissed.id}", ""),
      ),
    ],
  }
}

test "each route keeps gamers apart" {
  set_time_limit(5m)

  // A gamer may invite any member by name, including another gamer's helper.
  access_test.run(with_server, set_up_customer, [
    :shared_input("POST /gamers/:gamer/helpers", "name"),
  ])
}

// This fails if a generated request breaks `State.rules`, causes a panic or gets a 500.
test "no sequence of requests breaks a rule" (seed: request_search.Seed) {
  request_search.run(with_server, seed, set_up_customer)
}

test "an old session needs the password to delete the account" {
  with_server(() => {
    ann = sign_up("ann").client
    wait(day)
    expect ann.delete("/me").status() == 403
    expect ann.call("DELETE", "/me", `{"password":"ann password"}`).status() == 204
  })
}

// An open request holds memory, which everyone shares.
test "whatever the route, a member has at most eight requests open, and nobody else is refused" {
  with_server(() => {
    (ann, eve) = (sign_up("ann"), sign_up("eve"))
    for number in 0..8 {
      expect eve.client.get("/me").status() == 200
      eve.begin_upload("{eve.home}/files?kind=save&name=a", "upload {number}")
    }

    // Another session doesn't get her more.
    again = log_in("eve")
    for (method, pattern) in scenarios.served_routes() {
      if pattern is "/join" | "/login" | "/healthz" { continue }

      path = pattern.replace(":gamer", eve.id).replace(":id", "1")
      expect again.client.call(method, path, "").status() == 429
    }

    log_in("ann").download(ann.upload(ann, "halo"))
    scenarios.close("upload 0")
    expect scenarios.becomes_true(1s, () => eve.client.get("/me").status() == 200)
  })
}

type KeyedWrite = download | overwrite | offer | pin | set_costs

// Keys are kept in memory, which everyone shares.
test "whatever a member sends, at most 1,000 of their keys are kept, and nobody else is refused" {
  set_time_limit(2m)
  with_server(() => {
    (ann, eve) = (sign_up("ann"), sign_up("eve"))
    (halo, doom) = (ann.upload(ann, "halo"), eve.upload(eve, "doom"))
    for key in 0..1_000 {
      write = KeyedWrite.all.get(key % 50) else KeyedWrite.download
      expect send_with_key(eve, write, doom, key) is 200 | 201 | 204
    }

    for write in KeyedWrite.all { expect send_with_key(eve, write, doom, 1_000) == 429 }
    expect stored_rows("kit_keys_used").size == 1_000
    for key, write in KeyedWrite.all {
      expect send_with_key(ann, write, halo, key) is 200 | 201 | 204
    }

    // Eve can still retry, or do without a key.
    history = eve.client.get("{eve.home}/history").body
    expect send_with_key(eve, :download, doom, 0) == 200
    expect eve.client.get("{eve.home}/history").body == history
    eve.download(doom)

    wait(day + hour)
    expect send_with_key(eve, :download, doom, 1_000) == 200
  })
}

fn send_with_key(gamer: Person, write: KeyedWrite, file: Str, key: Int) -> Int {
  sender = gamer.with_key("{key}")
  (client, path) = (sender.client, "{gamer.home}/files/{file}")
  reply = match write {
    :download => client.post("{path}/download", "")
    :overwrite => client.put("{path}/content", "version {key}", :text)
    :offer => client.post("{path}/offers", "version {key}", :text)
    :pin => sender.try_pin(gamer, file)
    :set_costs => sender.try_set_costs(gamer, Costs { switches: 1, wait: 7, press: 9 })
  }

  reply.status()
}
