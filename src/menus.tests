import server/scenarios
import ./scenes { sign_up, with_server }

with scenarios

test "a new gamer has one empty menu" {
  with_server(() => {
    ann = sign_up("ann")
    expect ann.client.get("{ann.home}/menus").body
      == `{"switches":1,"menus":[{"route":[],"choices":[]}]}`
  })
}

test "a file shows its effort, and a submenu is named after what it holds" {
  with_server(() => {
    ann = sign_up("ann")
    ann.set_costs(switches: 1, wait: 10, press: 1)
    ids = List.filled_by(7, number => ann.upload(ann, "game{number}"))

    reply = ann.client.get("{ann.home}/menus")
    expect reply.json_at("menus.0.choices.1")
      == `{"type":"file","id":"`
        + ids[1]
        + `","label":"game1","kind":"profile","pinned":false,"effort":11}`
    expect reply.json_at("menus.0.choices.6")
      == `{"type":"menu","opens":1,"label":"game6","files":1}`
    expect reply.json_at("menus.1.route") == "[6]"
    expect reply.int_at("menus.1.choices.0.effort") == 62
  })
}

expect Summary { names: ["a", "b"], files: 2 }.label() == "a, b"
expect Summary { names: ["a", "b", "c"], files: 5 }.label() == "a, b, c and 2 more"

test "scanning the menus finds every file, at the route that the list gives" {
  with_server(() => {
    ann = sign_up("ann")
    for number in 0..30 { _ = ann.upload(ann, "game{number}") }

    routes = ann.scan_menus()
    expect routes.size == 30
    for file in json.parse(ann.client.get("{ann.home}/files").body).at("files").items() {
      expect routes[file.at("id").text()] == file.at("route").decode<List<Int>>()
    }
  })
}
