test "only the gamer changes their history" {
  expect broken_rule("ann", state => download(edit state, "1", "halo")) == ""
  expect broken_rule("bo", state => download(edit state, "1", "halo"))
    == "only the gamer changes their history"
}

test "a helper can only add files, and a stranger can't" {
  rule = "a helper can only add files, and a stranger can't"
  expect broken_rule("bo", state => add_file_at(edit state, "doom", 2)) == ""
  expect broken_rule("cy", state => add_file_at(edit state, "doom", 2)) == rule
  expect broken_rule("bo", state => add_file(edit state, "halo", "other bytes")) == rule
  expect broken_rule("bo", state => state.files.remove(("ann", "halo"))) == rule
}

test "a stranger can't make an offer, and nobody can edit one" {
  rule = "a stranger can't make an offer, and nobody can edit one"
  expect broken_rule("bo", state => put_offer(edit state, "second", "bytes")) == ""
  expect broken_rule("cy", state => put_offer(edit state, "second", "bytes")) == rule
  expect broken_rule("bo", state => put_offer(edit state, "first", "other bytes")) == rule
}

test "an offer names its real author" {
  expect broken_rule("di", state => put_offer(edit state, "second", "bytes"))
    == "an offer names its real author"
}

test "only the gamer or its author removes an offer" {
  for user in ["ann", "bo"] {
    expect broken_rule(user, state => state.offers.remove(("ann", "first"))) == ""
  }

  for user in ["cy", "di", ""] {
    expect broken_rule(user, state => state.offers.remove(("ann", "first")))
      == "only the gamer or its author removes an offer"
  }
}

test "a gamer has 4 GiB, and helpers leave the last 512 MiB" {
  rule = "a gamer has 4 GiB, and helpers leave the last 512 MiB"
  var before = sample_state()
  expect before.bytes_of("ann") == 41 and before.bytes_of("bo") == 0

  // This makes one byte less than 3.5 GiB.
  mebibyte = Offer { file: "halo", version: version("a".repeat(1 << 20)) }
  for number in 0..3_583 {
    before.offers.put(("ann", "{number}"), Private("ann", mebibyte))
  }

  put_offer(edit before, "rest", "a".repeat((1 << 20) - 42))

  expect broken_rule_in(before, "bo", state => put_offer(edit state, "last", "1")) == ""
  expect broken_rule_in(before, "bo", state => put_offer(edit state, "last", "12")) == rule
  expect broken_rule_in(before, "bo", state => add_file_at(edit state, "doom", 2)) == rule
  expect broken_rule_in(before, "ann", state => add_file_at(edit state, "doom", 2)) == ""

  // And this makes one byte less than 4 GiB.
  for number in 3_583..4_095 {
    before.offers.put(("ann", "{number}"), Private("ann", mebibyte))
  }

  expect broken_rule_in(before, "ann", state => add_file_at(edit state, "doom", 2)) == rule
  expect broken_rule_in(before, "bo", state => state.offers.remove(("ann", "first"))) == ""
}

fn edit_file(edit state: State, id: Str, change: fn(edit GameFile)) {
  var file = opened(state.files.get(("ann", id)) else panic("Ann has that file"))
  change(edit file)
  state.files.put(("ann", id), Private("ann", file))
}

fn replace_file(edit state: State, id: Str, version: Version) {
  edit_file(edit state, id, file => file.replace_with(version))
}

const asked_for = "a file is replaced or deleted only as the gamer asks"

test "an offer takes effect only if the gamer accepts it, and only on its own file" {
  offered = version("offered bytes")
  expect_needs(
    :accept_offer("first"),
    asked_for,
    state => replace_file(edit state, "halo", offered),
  )
  for (id, contents) in [("forza", "offered bytes"), ("halo", "other bytes")] {
    expect broken_rule_after(:accept_offer("first"), state => {
      replace_file(edit state, id, version(contents))
    }) == asked_for
  }
}

test "a file is overwritten or restored only as the gamer asks, and its last version is kept" {
  own = Version { ..version("new bytes"), uploaded_by: "ann" }
  expect_needs(:overwrite("halo"), asked_for, state => replace_file(edit state, "halo", own))
  expect_needs(:restore("halo"), asked_for, state => {
    replace_file(edit state, "halo", version("old bytes"))
  })

  expect broken_rule_after(:overwrite("halo"), state => {
    edit_file(edit state, "halo", file => file.current = own)
  }) == asked_for

  expect broken_rule("ann", state => edit_file(edit state, "halo", file => file.previous = none))
    == asked_for
}

test "a file's stored copy is renewed only by the same bytes" {
  expect broken_rule_after(:overwrite("halo"), state => {
    edit_file(edit state, "halo", file => file.current.content = version("new bytes").content)
  }) == asked_for
}

test "the earlier version stays until the contents change" {
  expect broken_rule_after(:overwrite("halo"), state => edit_file(edit state, "halo", file => {
    file.previous = file.current
    file.current = Version { ..file.current, uploaded_by: "ann" }
  })) == "the earlier version stays until the contents change"
}

test "a file is deleted only if the gamer asks for that, or leaves" {
  for decision in sample_decisions() {
    expect broken_rule_after(decision, state => {
      state.remove_file("ann", "halo")
      edit_layout(edit state, layout => { expect layout.remove("halo") })
    }) == if decision == :delete("halo") or decision is :leave { "" } else { asked_for }
  }
}
