import server/scenarios { kill, start }
import ./scenes { sign_up, with_server }

with scenarios

test "a gamer's costs start at the defaults, and outlast a crash once they're set" {
  with_server(() => {
    ann = sign_up("ann")
    expect ann.client.get("{ann.home}/costs").body == `{"switches":1,"wait":10,"press":20}`

    costs = `{"switches":2,"wait":1,"press":1000}`
    expect ann.client.put("{ann.home}/costs", costs).status() == 200
    kill()
    start([])
    expect ann.client.get("{ann.home}/costs").body == costs
  })
}

test "costs that are out of range or missing are refused" {
  with_server(() => {
    ann = sign_up("ann")
    for costs in [
      `{"switches":3,"wait":1,"press":1}`,
      `{"switches":1,"wait":0,"press":1}`,
      `{"switches":1,"wait":1,"press":1001}`,
      `{"switches":1,"wait":1}`,
    ] {
      expect ann.client.put("{ann.home}/costs", costs).status() == 400
    }
  })
}
