// Like `edit_layout`, but remembers what moved, as an acceptance and a move by hand do.
fn rearrange(edit state: State, change: fn(edit Layout)) {
  current = layout_in(state.layouts.get("ann"))
  var layout = copy current
  change(edit layout)
  state.rearrange("ann", current, layout)
}

fn move_file(edit state: State, id: Str, position: Size) {
  edit_layout(edit state, layout => {
    layout.set_pinned(id, false)
    expect layout.remove(id) and layout.add(id, [position])
  })
}

fn move_halo(edit state: State, position: Size) {
  rearrange(edit state, layout => layout.move("halo", [position]) catch _ { panic("it's free") })
}

test "a helper can't move, remove, pin or unpin a choice" {
  rule = "a helper can't move, remove, pin or unpin a choice"
  expect broken_rule("bo", state => move_file(edit state, "halo", 2)) == rule
  expect broken_rule("bo", state => state.layouts.remove("ann")) == rule
  for (id, is_pinned) in [("halo", true), ("forza", false)] {
    expect broken_rule(
      "bo",
      state => edit_layout(edit state, layout => layout.set_pinned(id, is_pinned)),
    ) == rule
  }
}

test "the menus hold exactly the gamer's files" {
  rule = "the menus hold exactly the gamer's files"
  expect broken_rule("ann", state => add_file_at(edit state, "doom", 2)) == ""
  expect broken_rule("ann", state => add_file(edit state, "doom")) == rule
  expect broken_rule("ann", state => state.files.remove(("ann", "halo"))) == rule
  expect broken_rule("ann", state => state.layouts.remove("ann")) == rule
  expect broken_rule("ann", state => edit_layout(edit state, layout => {
    expect layout.remove("halo")
  })) == rule

  expect broken_rule("ann", state => edit_layout(edit state, layout => {
    expect layout.add("doom", [2])
  })) == rule
}

test "a pinned file keeps its route" {
  expect broken_rule_after(:unpin("forza"), state => move_file(edit state, "forza", 2))
    == "a pinned file keeps its route"

  // An account's files go before its layout, or with it.
  var emptied = sample_state()
  for id in ["halo", "forza"] { emptied.remove_file("ann", id) }
  expect_needs_in(emptied, :leave, "a pinned file keeps its route", state => {
    state.layouts.remove("ann")
  })

  expect broken_rule_after(:leave, state => {
    for id in ["halo", "forza"] { state.remove_file("ann", id) }
    state.layouts.remove("ann")
  }) == ""
}

test "a pin stays until the gamer unpins it" {
  expect_needs(:unpin("forza"), "a pin stays until the gamer unpins it", state => {
    move_file(edit state, "forza", 1)
  })
}

test "only the gamer asks for or answers a proposal" {
  expect broken_rule("ann", state => state.proposals.remove("ann")) == ""
  expect broken_rule("bo", state => state.proposals.remove("ann"))
    == "only the gamer asks for or answers a proposal"
}

test "a move by hand shifts only its file and the one that it swaps with, at any effort and pace" {
  rule = "files move only by hand, by an undo, or as the proposal that the gamer accepts says"
  expect_needs(:move("halo", [7]), rule, state => move_halo(edit state, 7))

  var before = sample_state()
  add_file_at(edit before, "doom", 7)
  set_pace(edit before, slow_pace)
  (halo, doom) = each((7, 6), (7, 5), (8, 6), (8, 7))
  expect broken_rule_in(before, "ann", state => {
    state.decide(:move("halo", [Size(halo)]))
    rearrange(edit state, layout => {
      expect layout.remove("halo") and layout.remove("doom")
      expect layout.add("halo", [halo]) and layout.add("doom", [doom])
    })
  }) == if (halo, doom) is (7, 6) | (8, 7) { "" } else { rule }
}

test "files move only as the proposal that the gamer accepts says" {
  rule = "files move only by hand, by an undo, or as the proposal that the gamer accepts says"
  expect_needs(:accept_proposal("1"), rule, state => move_halo(edit state, 5))
  expect broken_rule_after(:accept_proposal("1"), state => move_halo(edit state, 4)) == rule
}

const is_remembered = "the last change is remembered until it's undone"

test "a change is remembered with just the files that it moved, and the routes that they had" {
  expect broken_rule_after(:move("halo", [7]), state => move_file(edit state, "halo", 7))
    == is_remembered

  choices: List<List<(FileId, Route)>> = [
    [("halo", [6])],
    [],
    [("halo", [5])],
    [("halo", [6]), ("forza", [1])],
  ]
  for at, origins in choices {
    expect broken_rule_after(:move("halo", [7]), state => {
      move_file(edit state, "halo", 7)
      remember(edit state, origins)
    }) == if at == 0 { "" } else { is_remembered }
  }
}

test "only the gamer's next change takes the place of their last, until they leave" {
  var before = sample_state()
  remember(edit before, [("halo", [8])])
  expect broken_rule_in(before, "bo", state => state.last_changes.remove("ann"))
    == "only the gamer sets their last change"

  for decision in sample_decisions() {
    expect broken_rule_in(before, "ann", state => {
      state.decide(decision)
      remember(edit state, [])
    }) == is_remembered

    expect broken_rule_in(before, "ann", state => {
      state.decide(decision)
      state.last_changes.remove("ann")
    }) == if decision is :leave { "" } else { is_remembered }
  }
}

test "an undo puts back just what the last change moved, at any effort and pace, and only once" {
  var before = sample_state()
  add_file_at(edit before, "doom", 7)
  add_file_at(edit before, "pong", 2)
  set_pace(edit before, slow_pace)
  remember(edit before, [("halo", [8]), ("doom", [6]), ("deleted", [0])])

  (halo, doom, pong) = each((8, 6, 2), (8, 7, 2), (9, 6, 2), (8, 6, 3))
  (decision, is_forgotten) = (each(sample_decisions()), each(true, false))
  expect broken_rule_in(before, "ann", state => {
    state.decide(decision)
    if is_forgotten { state.last_changes.remove("ann") }
    edit_layout(edit state, layout => {
      expect layout.remove("halo") and layout.remove("doom") and layout.remove("pong")
      expect layout.add("halo", [halo])
        and layout.add("doom", [doom])
        and layout.add("pong", [pong])
    })
  })
    == if decision is not :undo or (halo, doom, pong) != (8, 6, 2) {
      "files move only by hand, by an undo, or as the proposal that the gamer accepts says"
    } else if is_forgotten {
      ""
    } else {
      is_remembered
    }
}

test "no new file is on, before or behind a route that an undo would give back" {
  var before = sample_state()
  remember(edit before, [("halo", [8, 2]), ("deleted", [0])])

  (in_the_way, clear): (List<Route>, List<Route>) = ([[8], [8, 2], [8, 2, 0]], [[0], [8, 1], [9]])
  route = each(in_the_way + clear)
  expect broken_rule_in(before, each("ann", "bo"), state => {
    add_file(edit state, "doom")
    edit_layout(edit state, layout => { expect layout.add("doom", route) })
  }) == if clear.has(route) { "" } else { "no new file is in an undo's way" }
}

// Saves an undo that leaves Ann with this layout.
fn undo_to(edit state: State, layout: Layout) {
  state.decide(:undo)
  state.undo_to("ann", layout)
}

test "an undo can't move a file that has been pinned since" {
  var before = sample_state(), layout = layout_with_halo_at(8)
  edit_layout(edit before, it => it.set_pinned("halo", true))
  remember(edit before, [("halo", [8])])
  for id in ["halo", "forza"] { layout.set_pinned(id, true) }
  expect broken_rule_in(before, "ann", state => undo_to(edit state, layout))
    == "a pinned file keeps its route"
}

const pays_off = "a proposal has a net saving within the pace"

test "a proposal is saved only if it lowers the history's total effort" {
  expect broken_rule("ann", state => propose(edit state, layout_with_halo_at(0))) == ""
  for position in [6, 7] {
    expect broken_rule("ann", state => propose(edit state, layout_with_halo_at(position)))
      == pays_off
  }

  var without_halo = layout_with_halo_at(0)
  expect without_halo.remove("halo")
  expect broken_rule("ann", state => propose(edit state, without_halo)) == pays_off
}

test "a proposal takes effect only if it still lowers the effort, by its gamer's own history" {
  var before = sample_state()
  before.downloads.remove(("ann", "0"))
  download(edit before, "1", "forza")
  before.downloads.put(("bo", "2"), Private("bo", Download { file: "halo", at: Moment.epoch() }))
  expect broken_rule_in(before, "ann", state => {
    state.decide(:accept_proposal("1"))
    move_file(edit state, "halo", 5)
  }) == pays_off
}

test "a rearrangement is judged at the stored costs" {
  var in_submenu = layout_with_halo_at(0), before = sample_state()
  expect in_submenu.remove("halo") and in_submenu.add("halo", [0, 0])
  expect broken_rule_in(before, "ann", state => propose(edit state, in_submenu)) == ""

  before.costs.put("ann", Private("ann", Costs { switches: 1, wait: 1, press: 6 }))
  expect broken_rule_in(before, "ann", state => propose(edit state, in_submenu)) == pays_off
}

test "a proposal is saved or takes effect only if it keeps to the stored pace" {
  // This saves 60, and "doom" counts as a move though it's unused.
  var before = sample_state(), swapped = layout_with_halo_at(0)
  add_file_at(edit before, "doom", 0)
  expect swapped.add("doom", [6])
  swapped.set_pinned("forza", true)

  (max_moves, relearn) = (each(1, 2), each(29, 30))
  set_pace(edit before, Pace { max_moves, relearn })
  rule = if (max_moves, relearn) == (2, 29) { "" } else { pays_off }
  expect broken_rule_in(before, "ann", state => propose(edit state, swapped)) == rule

  propose(edit before, swapped)
  expect broken_rule_in(before, "ann", state => {
    state.decide(:accept_proposal("1"))
    rearrange(edit state, layout => layout = copy swapped)
  }) == rule
}

// `halo` and `doom` are how many positions those files' routes have.
fn layout_of_depths(halo: Size, doom: Size? = none) -> Layout {
  var layout = layout_in(sample_state().layouts.get("ann"))
  expect layout.remove("halo") and layout.add("halo", List.filled(halo, Size(0)))
  if doom is some(depth) { expect layout.add("doom", List.filled(depth, Size(2))) }
  layout
}

test "a new route has at most 40 positions" {
  depth = each(40, 41)
  rule = if depth == 40 { "" } else { "a new route has at most 40 positions" }
  var before = sample_state()
  before.costs.put("ann", Private("ann", Costs { switches: 1, wait: 1_000, press: 1 }))
  expect broken_rule_in(before, "ann", state => propose(edit state, layout_of_depths(depth)))
    == rule

  // A deeper proposal that's already stored can be accepted, and its routes can then stay.
  propose(edit before, layout_of_depths(50))
  expect broken_rule_in(before, "ann", state => {
    state.decide(:accept_proposal("1"))
    rearrange(edit state, layout => layout = layout_of_depths(50))
  }) == ""

  before.layouts.put("ann", Private("ann", layout_of_depths(50)))
  expect broken_rule_in(before, "ann", state => propose(edit state, layout_of_depths(depth)))
    == rule
  expect broken_rule_in(before, each("ann", "bo"), state => {
    add_file(edit state, "doom")
    state.layouts.put("ann", Private("ann", layout_of_depths(50, doom: depth)))
  }) == rule
}

test "an undo gives a file no deep route but the one that it had" {
  var before = sample_state()
  remember(edit before, [("halo", List.filled(50, Size(0)))])
  expect broken_rule_in(before, "ann", state => undo_to(edit state, layout_of_depths(50))) == ""
  expect broken_rule_in(before, "ann", state => undo_to(edit state, layout_of_depths(41)))
    == "a new route has at most 40 positions"
}
