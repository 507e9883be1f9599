// Tests of the server as a whole. The first two find each route by themselves.
import server/access_test { Customer }
import server/request_search
import server/scenarios { day, wait }
import ./scenes { log_in, sign_up, with_server }

with scenarios

fn set_up_customer(name: Str) -> Customer {
  (gamer, spare) = (sign_up(name), log_in(name).client)
  _ = gamer.client.put("{gamer.home}/costs", `{"switches":1,"wait":7,"press":9}`)
  _ = gamer.upload(gamer, "{name}-halo")
  Customer { people: [gamer.client], leavers: [(spare, spare.new_request("POST", "/logout", ""))] }
}

test "each route keeps gamers apart" {
  set_time_limit(5m)
  access_test.run(with_server, set_up_customer)
}

// This fails if a generated request breaks a rule in state.stet, causes a panic or gets a 500.
test "no sequence of requests breaks a rule" (seed: request_search.Seed) {
  request_search.run(with_server, seed, set_up_customer)
}

test "an old session needs the password to delete the account" {
  with_server(() => {
    ann = sign_up("ann").client
    wait(day)
    expect ann.delete("/me").status() == 403
    expect ann.call("DELETE", "/me", `{"password":"ann password"}`).status() == 204
  })
}
