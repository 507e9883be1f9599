// These tests break each rule in `State.rules` on purpose. The routes never do, so nothing else
// would notice if a rule were weakened or removed.
import ./effort { default_costs }

fn version(contents: Str) -> Version {
  Version {
    content: attachments.fake_file(contents),
    uploaded_by: "bo",
    uploaded_at: Moment.epoch(),
  }
}

fn add_file(edit state: State, id: Str, contents: Str = "bytes") {
  file = GameFile { name: id, kind: :profile, current: version(contents) }
  state.files.put(("ann", id), Private("ann", file))
}

fn put_offer(edit state: State, id: Str, contents: Str) {
  state.offers.put(("ann", id), Private("ann", Offer { file: "halo", version: version(contents) }))
}

fn edit_layout(edit state: State, change: fn(edit Layout)) {
  var layout = layout_in(state.layouts.get("ann"))
  change(edit layout)
  state.layouts.put("ann", Private("ann", layout))
}

fn add_file_at(edit state: State, id: Str, position: Size) {
  add_file(edit state, id)
  edit_layout(edit state, layout => { expect layout.add(id, [position]) })
}

fn layout_with_halo_at(position: Size) -> Layout {
  var layout = Layout()
  expect layout.add("halo", [position]) and layout.add("forza", [1])
  layout
}

// Returns the rule that `user_id` would break by this edit, or "" if there's none. Ann starts with
// the files "halo" and "forza", and has pinned "forza". Bo and Di are her helpers, and Cy is a
// stranger. Bo has made the offer "first", and a proposal would move "halo" to position 5.
fn broken_rule(user_id: Str, make_edit: fn(edit State)) -> Text {
  var before = State {}
  add_file_at(edit before, "halo", 0)
  add_file_at(edit before, "forza", 1)
  edit_layout(edit before, layout => layout.set_pinned("forza", true))

  put_offer(edit before, "first", "bytes")
  before.proposals.put("ann", Private("ann", Proposal { id: "1", layout: layout_with_halo_at(5) }))
  for helper in ["bo", "di"] { before.helpers.put(("ann", helper), Moment.epoch()) }

  var after = copy before, tx = saved_state.fake_tx(user_id, Moment.epoch())
  make_edit(edit after)
  saved_state.run_rules(before, after, edit tx)
  tx.broken_rule?.text() else ""
}

test "only the gamer sets their costs and helpers" {
  rule = "only the gamer sets their costs and helpers"
  expect broken_rule("ann", state => state.costs.put("ann", Private("ann", default_costs))) == ""
  expect broken_rule("bo", state => state.costs.put("ann", Private("ann", default_costs))) == rule
  expect broken_rule("cy", state => state.helpers.put(("ann", "cy"), Moment.epoch())) == rule
  expect broken_rule("cy", state => state.helpers.remove(("ann", "bo"))) == rule
  expect broken_rule("bo", state => state.remove_helper("ann", "bo")) == ""
}

test "only the gamer changes their history" {
  download = Private("ann", Download { file: "halo", at: Moment.epoch() })
  expect broken_rule("ann", state => state.downloads.put(("ann", "1"), download)) == ""
  expect broken_rule("bo", state => state.downloads.put(("ann", "1"), download))
    == "only the gamer changes their history"
}

test "a helper can only add files, and a stranger can't" {
  rule = "a helper can only add files, and a stranger can't"
  expect broken_rule("bo", state => add_file_at(edit state, "doom", 2)) == ""
  expect broken_rule("cy", state => add_file_at(edit state, "doom", 2)) == rule
  expect broken_rule("bo", state => add_file(edit state, "halo", "other bytes")) == rule
  expect broken_rule("bo", state => state.files.remove(("ann", "halo"))) == rule
}

test "a helper can't move, remove, pin or unpin a choice" {
  rule = "a helper can't move, remove, pin or unpin a choice"
  expect broken_rule("bo", state => move_file(edit state, "halo", 2)) == rule
  expect broken_rule("bo", state => state.layouts.remove("ann")) == rule
  for (id, is_pinned) in [("halo", true), ("forza", false)] {
    expect broken_rule(
      "bo",
      state => edit_layout(edit state, layout => layout.set_pinned(id, is_pinned)),
    ) == rule
  }
}

test "a stranger can't make an offer, and nobody can edit one" {
  rule = "a stranger can't make an offer, and nobody can edit one"
  expect broken_rule("bo", state => put_offer(edit state, "second", "bytes")) == ""
  expect broken_rule("cy", state => put_offer(edit state, "second", "bytes")) == rule
  expect broken_rule("bo", state => put_offer(edit state, "first", "other bytes")) == rule
}

test "an offer names its real author" {
  expect broken_rule("di", state => put_offer(edit state, "second", "bytes"))
    == "an offer names its real author"
}

test "only the gamer or its author removes an offer" {
  for user in ["ann", "bo"] {
    expect broken_rule(user, state => state.offers.remove(("ann", "first"))) == ""
  }

  for user in ["cy", "di", ""] {
    expect broken_rule(user, state => state.offers.remove(("ann", "first")))
      == "only the gamer or its author removes an offer"
  }
}

test "a helper's offers go with them" {
  expect broken_rule("ann", state => state.remove_helper("ann", "bo")) == ""
  expect broken_rule("ann", state => state.helpers.remove(("ann", "di"))) == ""
  expect broken_rule(each("ann", "bo"), state => state.helpers.remove(("ann", "bo")))
    == "a helper's offers go with them"
}

// Saves one of Ann's rows again, with Bo as its owner.
fn give_away<T: Copy>(row: Private<T>?) -> Private<T> {
  Private("bo", opened(row else panic("Ann has that row")))
}

test "a row belongs to the gamer in its key" {
  rule = "a row belongs to the gamer in its key"
  download = Download { file: "halo", at: Moment.epoch() }
  expect broken_rule("ann", state => state.costs.put("ann", Private("bo", default_costs))) == rule
  expect broken_rule("ann", state => state.downloads.put(("ann", "9"), Private("bo", download)))
    == rule
  expect broken_rule("ann", state => state.layouts.put("ann", give_away(state.layouts.get("ann"))))
    == rule
  expect broken_rule("ann", state => {
    state.proposals.put("ann", give_away(state.proposals.get("ann")))
  }) == rule

  expect broken_rule("ann", state => {
    state.files.put(("ann", "halo"), give_away(state.files.get(("ann", "halo"))))
  }) == rule

  expect broken_rule("bo", state => {
    state.offers.put(("ann", "second"), give_away(state.offers.get(("ann", "first"))))
  }) == rule
}

test "the menus hold exactly the gamer's files" {
  rule = "the menus hold exactly the gamer's files"
  expect broken_rule("ann", state => add_file_at(edit state, "doom", 2)) == ""
  expect broken_rule("ann", state => add_file(edit state, "doom")) == rule
  expect broken_rule("ann", state => state.files.remove(("ann", "halo"))) == rule
  expect broken_rule("ann", state => state.layouts.remove("ann")) == rule
  expect broken_rule("ann", state => edit_layout(edit state, layout => {
    expect layout.remove("halo")
  })) == rule

  expect broken_rule("ann", state => edit_layout(edit state, layout => {
    expect layout.add("doom", [2])
  })) == rule
}

fn move_file(edit state: State, id: Str, position: Size) {
  edit_layout(edit state, layout => {
    layout.set_pinned(id, false)
    expect layout.remove(id) and layout.add(id, [position])
  })
}

test "a pinned file keeps its route" {
  expect broken_rule("ann", state => move_file(edit state, "forza", 1)) == ""
  expect broken_rule("ann", state => move_file(edit state, "forza", 2))
    == "a pinned file keeps its route"
}

test "only the gamer asks for or answers a proposal" {
  expect broken_rule("ann", state => state.proposals.remove("ann")) == ""
  expect broken_rule("bo", state => state.proposals.remove("ann"))
    == "only the gamer asks for or answers a proposal"
}

test "files move only as a proposal says" {
  expect broken_rule("ann", state => move_file(edit state, "halo", 5)) == ""
  expect broken_rule("ann", state => move_file(edit state, "halo", 4))
    == "files move only as a proposal says"
}
