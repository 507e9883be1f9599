// Tests of the server as a whole. The first two find each route by themselves.
import server/access_test { Customer }
import server/request_search
import server/scenarios { day, wait }
import ./scenes { log_in, sign_up, with_server }

with scenarios

// A customer is a gamer and their helpers.
fn set_up_customer(name: Str) -> Customer {
  (gamer, spare) = (sign_up(name), log_in(name).client)
  (helper, dismissed) = (sign_up("{name}-helper"), sign_up("{name}-dismissed"))
  gamer.invite("{name}-helper")
  gamer.invite("{name}-dismissed")
  _ = gamer.client.put("{gamer.home}/costs", `{"switches":1,"wait":7,"press":9}`)
  halo = "{gamer.home}/files/{gamer.upload(gamer, "{name}-halo")}"
  _ = gamer.client.put("{halo}/content", "{name} replacement", :text)
  forza = dismissed.upload(gamer, "{name}-forza")
  for author in [helper, dismissed] { _ = author.offer(gamer, forza, "{name} offer") }
  gamer.download(forza)
  _ = gamer.client.post("{gamer.home}/proposal", "")

  Customer {
    people: [gamer.client, helper.client],
    leavers: [
      (spare, spare.new_request("POST", "/logout", "")),
      (
        dismissed.client,
        gamer.client.new_request("DELETE", "{gamer.home}/helpers/{dismissed.id}", ""),
      ),
    ],
  }
}

test "each route keeps gamers apart" {
  set_time_limit(5m)

  // A gamer may invite any member by name, including another gamer's helper.
  access_test.run(with_server, set_up_customer, [
    :shared_input("POST /gamers/:gamer/helpers", "name"),
  ])
}

// This fails if a generated request breaks a rule in state.stet, causes a panic or gets a 500.
test "no sequence of requests breaks a rule" (seed: request_search.Seed) {
  request_search.run(with_server, seed, set_up_customer)
}

test "an old session needs the password to delete the account" {
  with_server(() => {
    ann = sign_up("ann").client
    wait(day)
    expect ann.delete("/me").status() == 403
    expect ann.call("DELETE", "/me", `{"password":"ann password"}`).status() == 204
  })
}
