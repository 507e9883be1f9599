import server/scenarios { kill, start }
import ./scenes { sign_up, with_helper, with_server }

with scenarios

const unset = `{"max_moves":1000,"relearn":0}`

test "a pace outlasts new costs and a crash, and a helper can read it but not set it" {
  with_helper((ann, bo) => {
    eve = sign_up("eve")
    path = "{ann.home}/pace"
    expect ann.client.get(path).body == unset

    ann.set_pace(2, 5)
    ann.set_costs(switches: 2, wait: 1, press: 7)
    kill()
    start([])
    expect bo.client.put(path, unset).status() == 403
    expect eve.client.put(path, unset).status() == 404 and eve.client.get(path).status() == 404
    for person in [ann, bo] {
      expect person.client.get(path).body == `{"max_moves":2,"relearn":5}`
    }

    expect bo.client.get("{bo.home}/pace").body == unset
  })
}

test "a pace is refused unless it's two whole numbers in range" {
  with_server(() => {
    ann = sign_up("ann")
    for pace in [
      `{"max_moves":0,"relearn":0}`,
      `{"max_moves":1001,"relearn":0}`,
      `{"max_moves":2,"relearn":-1}`,
      `{"max_moves":2,"relearn":1000001}`,
      `{"max_moves":2.5,"relearn":0}`,
      `{"max_moves":"2","relearn":0}`,
      `{"max_moves":2,"relearn":null}`,
      `{"max_moves":2}`,
      `{"relearn":0}`,
    ] {
      expect ann.client.put("{ann.home}/pace", pace).status() == 400
    }

    expect ann.client.get("{ann.home}/pace").body == unset
    ann.set_pace(1, 1_000_000)
    ann.set_pace(1_000, 0)
  })
}
