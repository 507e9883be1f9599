// These tests break each rule in `State.rules` on purpose. The routes never do, so nothing else
// would notice if a rule were weakened or removed.
import random
import unicode
import ./effort { default_costs, default_pace }

fn version(contents: Str) -> Version {
  Version {
    content: attachments.fake_file(contents),
    uploaded_by: "bo",
    uploaded_at: Moment.epoch(),
  }
}

fn add_file(edit state: State, id: Str, contents: Str = "bytes") {
  file = GameFile {
    name: id,
    kind: :profile,
    current: version(contents),
    previous: version("old bytes"),
  }

  state.files.put(("ann", id), Private("ann", file))
}

fn put_offer(edit state: State, id: Str, contents: Str) {
  state.offers.put(("ann", id), Private("ann", Offer { file: "halo", version: version(contents) }))
}

fn edit_layout(edit state: State, change: fn(edit Layout)) {
  var layout = layout_in(state.layouts.get("ann"))
  change(edit layout)
  state.layouts.put("ann", Private("ann", layout))
}

// Like `edit_layout`, but remembers what moved, as an acceptance and a move by hand do.
fn rearrange(edit state: State, change: fn(edit Layout)) {
  current = layout_in(state.layouts.get("ann"))
  var layout = copy current
  change(edit layout)
  state.rearrange("ann", current, layout)
}

fn add_file_at(edit state: State, id: Str, position: Size) {
  add_file(edit state, id)
  edit_layout(edit state, layout => { expect layout.add(id, [position]) })
}

fn layout_with_halo_at(position: Size) -> Layout {
  var layout = Layout()
  expect layout.add("halo", [position]) and layout.add("forza", [1])
  layout
}

fn propose(edit state: State, layout: Layout) {
  state.proposals.put("ann", Private("ann", Proposal { id: "1", layout }))
}

fn set_pace(edit state: State, pace: Pace) { state.paces.put("ann", Private("ann", pace)) }

fn download(edit state: State, id: Str, file: Str) {
  state.downloads.put(("ann", id), Private("ann", Download { file, at: Moment.epoch() }))
}

// Ann has "forza" pinned at position 1, and "halo" at position 6. She has downloaded "halo" once,
// and the proposal "1" would move it to position 5. Bo and Di are her helpers, and Cy is a
// stranger. Bo has made the offer "first".
fn sample_state() -> State {
  var state = State {}
  add_file_at(edit state, "halo", 6)
  add_file_at(edit state, "forza", 1)
  edit_layout(edit state, layout => layout.set_pinned("forza", true))
  download(edit state, "0", "halo")
  propose(edit state, layout_with_halo_at(5))

  for helper in ["bo", "di"] { state.helpers.put(("ann", helper), Moment.epoch()) }
  put_offer(edit state, "first", "offered bytes")
  state
}

// Returns the rule that `user_id` would break by this edit, or "" if there's none.
fn broken_rule_in(before: State, user_id: Str, make_edit: fn(edit State)) -> Text {
  var after = copy before, tx = saved_state.fake_tx(user_id, Moment.epoch())
  make_edit(edit after)
  saved_state.run_rules(before, after, edit tx)
  tx.broken_rule?.text() else ""
}

fn broken_rule(user_id: Str, make_edit: fn(edit State)) -> Text {
  broken_rule_in(sample_state(), user_id, make_edit)
}

// The same, for an edit that Ann makes after this decision.
fn broken_rule_after(decision: Decision, make_edit: fn(edit State)) -> Text {
  broken_rule("ann", state => {
    state.decide(decision)
    make_edit(edit state)
  })
}

// A decision of each kind about "halo", "forza" or what's waiting, and one about something else.
fn sample_decisions() -> List<Decision> {
  var decisions: List<Decision> = [
    :leave,
    :undo,
    :set_costs(default_costs),
    :set_costs(two_switches),
    :set_pace(default_pace),
    :set_pace(slow_pace),
  ]
  for id in ["halo", "forza", "1", "first", "cy", "other"] {
    decisions.extend([
      :accept_proposal(id),
      :accept_offer(id),
      :overwrite(id),
      :restore(id),
      :delete(id),
      :unpin(id),
      :move(id, [9]),
      :invite(id),
    ])
  }

  decisions
}

const two_switches: Costs = Costs { ..default_costs, switches: 2 }
const slow_pace: Pace = Pace { max_moves: 1, relearn: 9 }

// Ann may make this edit after that one decision. Without it, the edit breaks the rule.
fn expect_needs_in(before: State, needed: Decision, rule: Str, make_edit: fn(edit State)) {
  expect broken_rule_in(before, "ann", make_edit) == rule
  for decision in sample_decisions() + [needed] {
    expect broken_rule_in(before, "ann", state => {
      state.decide(decision)
      make_edit(edit state)
    }) == if decision == needed { "" } else { rule }
  }

  var decided_earlier = copy before
  decided_earlier.decide(needed)
  expect broken_rule_in(decided_earlier, "ann", make_edit) == rule
}

fn expect_needs(needed: Decision, rule: Str, make_edit: fn(edit State)) {
  expect_needs_in(sample_state(), needed, rule, make_edit)
}

test "only the gamer sets their costs, and only as they ask" {
  expect broken_rule("bo", state => state.costs.put("ann", Private("ann", default_costs)))
    == "only the gamer sets their costs"

  expect_needs(:set_costs(two_switches), "the costs are set only as the gamer asks", state => {
    state.costs.put("ann", Private("ann", two_switches))
  })
}

test "only the gamer sets their helpers, though one may leave" {
  rule = "only the gamer sets their helpers, though one may leave"
  expect broken_rule("cy", state => state.helpers.put(("ann", "cy"), Moment.epoch())) == rule
  expect broken_rule("cy", state => state.helpers.remove(("ann", "bo"))) == rule
  expect broken_rule("bo", state => state.remove_helper("ann", "bo")) == ""
}

test "only the gamer sets their pace, and only as they ask" {
  expect broken_rule("bo", state => {
    state.decide(:set_pace(slow_pace))
    set_pace(edit state, slow_pace)
  }) == "only the gamer sets their pace"

  expect_needs(:set_pace(slow_pace), "the pace is set only as the gamer asks", state => {
    set_pace(edit state, slow_pace)
  })
}

test "only the gamer changes their history" {
  expect broken_rule("ann", state => download(edit state, "1", "halo")) == ""
  expect broken_rule("bo", state => download(edit state, "1", "halo"))
    == "only the gamer changes their history"
}

test "a helper can only add files, and a stranger can't" {
  rule = "a helper can only add files, and a stranger can't"
  expect broken_rule("bo", state => add_file_at(edit state, "doom", 2)) == ""
  expect broken_rule("cy", state => add_file_at(edit state, "doom", 2)) == rule
  expect broken_rule("bo", state => add_file(edit state, "halo", "other bytes")) == rule
  expect broken_rule("bo", state => state.files.remove(("ann", "halo"))) == rule
}

test "a helper can't move, remove, pin or unpin a choice" {
  rule = "a helper can't move, remove, pin or unpin a choice"
  expect broken_rule("bo", state => move_file(edit state, "halo", 2)) == rule
  expect broken_rule("bo", state => state.layouts.remove("ann")) == rule
  for (id, is_pinned) in [("halo", true), ("forza", false)] {
    expect broken_rule(
      "bo",
      state => edit_layout(edit state, layout => layout.set_pinned(id, is_pinned)),
    ) == rule
  }
}

test "a stranger can't make an offer, and nobody can edit one" {
  rule = "a stranger can't make an offer, and nobody can edit one"
  expect broken_rule("bo", state => put_offer(edit state, "second", "bytes")) == ""
  expect broken_rule("cy", state => put_offer(edit state, "second", "bytes")) == rule
  expect broken_rule("bo", state => put_offer(edit state, "first", "other bytes")) == rule
}

test "an offer names its real author" {
  expect broken_rule("di", state => put_offer(edit state, "second", "bytes"))
    == "an offer names its real author"
}

test "only the gamer or its author removes an offer" {
  for user in ["ann", "bo"] {
    expect broken_rule(user, state => state.offers.remove(("ann", "first"))) == ""
  }

  for user in ["cy", "di", ""] {
    expect broken_rule(user, state => state.offers.remove(("ann", "first")))
      == "only the gamer or its author removes an offer"
  }
}

test "a helper's offers go with them" {
  expect broken_rule("ann", state => state.remove_helper("ann", "bo")) == ""
  expect broken_rule("ann", state => state.helpers.remove(("ann", "di"))) == ""
  expect broken_rule(each("ann", "bo"), state => state.helpers.remove(("ann", "bo")))
    == "a helper's offers go with them"
}

test "a gamer has 4 GiB, and helpers leave the last 512 MiB" {
  rule = "a gamer has 4 GiB, and helpers leave the last 512 MiB"
  var before = sample_state()
  expect before.bytes_of("ann") == 41 and before.bytes_of("bo") == 0

  // This makes one byte less than 3.5 GiB.
  mebibyte = Offer { file: "halo", version: version("a".repeat(1 << 20)) }
  for number in 0..3_583 {
    before.offers.put(("ann", "{number}"), Private("ann", mebibyte))
  }

  put_offer(edit before, "rest", "a".repeat((1 << 20) - 42))

  expect broken_rule_in(before, "bo", state => put_offer(edit state, "last", "1")) == ""
  expect broken_rule_in(before, "bo", state => put_offer(edit state, "last", "12")) == rule
  expect broken_rule_in(before, "bo", state => add_file_at(edit state, "doom", 2)) == rule
  expect broken_rule_in(before, "ann", state => add_file_at(edit state, "doom", 2)) == ""

  // And this makes one byte less than 4 GiB.
  for number in 3_583..4_095 {
    before.offers.put(("ann", "{number}"), Private("ann", mebibyte))
  }

  expect broken_rule_in(before, "ann", state => add_file_at(edit state, "doom", 2)) == rule
  expect broken_rule_in(before, "bo", state => state.offers.remove(("ann", "first"))) == ""
}

// Saves one of Ann's rows again, with Bo as its owner.
fn give_away<T: Copy>(row: Private<T>?) -> Private<T> {
  Private("bo", opened(row else panic("Ann has that row")))
}

test "a row belongs to the gamer in its key" {
  rule = "a row belongs to the gamer in its key"
  row = Download { file: "halo", at: Moment.epoch() }
  expect broken_rule("ann", state => state.costs.put("ann", Private("bo", default_costs))) == rule
  expect broken_rule("ann", state => state.paces.put("ann", Private("bo", slow_pace))) == rule
  expect broken_rule("ann", state => state.last_changes.put("ann", Private("bo", Origins())))
    == rule
  expect broken_rule("ann", state => state.downloads.put(("ann", "9"), Private("bo", row))) == rule
  expect broken_rule("ann", state => state.layouts.put("ann", give_away(state.layouts.get("ann"))))
    == rule
  expect broken_rule("ann", state => {
    state.proposals.put("ann", give_away(state.proposals.get("ann")))
  }) == rule

  expect broken_rule("ann", state => {
    state.files.put(("ann", "halo"), give_away(state.files.get(("ann", "halo"))))
  }) == rule

  expect broken_rule("bo", state => {
    state.offers.put(("ann", "second"), give_away(state.offers.get(("ann", "first"))))
  }) == rule
}

test "the menus hold exactly the gamer's files" {
  rule = "the menus hold exactly the gamer's files"
  expect broken_rule("ann", state => add_file_at(edit state, "doom", 2)) == ""
  expect broken_rule("ann", state => add_file(edit state, "doom")) == rule
  expect broken_rule("ann", state => state.files.remove(("ann", "halo"))) == rule
  expect broken_rule("ann", state => state.layouts.remove("ann")) == rule
  expect broken_rule("ann", state => edit_layout(edit state, layout => {
    expect layout.remove("halo")
  })) == rule

  expect broken_rule("ann", state => edit_layout(edit state, layout => {
    expect layout.add("doom", [2])
  })) == rule
}

fn move_file(edit state: State, id: Str, position: Size) {
  edit_layout(edit state, layout => {
    layout.set_pinned(id, false)
    expect layout.remove(id) and layout.add(id, [position])
  })
}

fn move_halo(edit state: State, position: Size) {
  rearrange(edit state, layout => layout.move("halo", [position]) catch _ { panic("it's free") })
}

test "a pinned file keeps its route" {
  expect broken_rule_after(:unpin("forza"), state => move_file(edit state, "forza", 2))
    == "a pinned file keeps its route"

  // An account's files go before its layout, or with it.
  var emptied = sample_state()
  for id in ["halo", "forza"] { emptied.remove_file("ann", id) }
  expect_needs_in(emptied, :leave, "a pinned file keeps its route", state => {
    state.layouts.remove("ann")
  })

  expect broken_rule_after(:leave, state => {
    for id in ["halo", "forza"] { state.remove_file("ann", id) }
    state.layouts.remove("ann")
  }) == ""
}

test "a pin stays until the gamer unpins it" {
  expect_needs(:unpin("forza"), "a pin stays until the gamer unpins it", state => {
    move_file(edit state, "forza", 1)
  })
}

test "only the gamer asks for or answers a proposal" {
  expect broken_rule("ann", state => state.proposals.remove("ann")) == ""
  expect broken_rule("bo", state => state.proposals.remove("ann"))
    == "only the gamer asks for or answers a proposal"
}

test "a move by hand shifts only its file and the one that it swaps with, at any effort and pace" {
  rule = "files move only by hand, by an undo, or as the proposal that the gamer accepts says"
  expect_needs(:move("halo", [7]), rule, state => move_halo(edit state, 7))

  var before = sample_state()
  add_file_at(edit before, "doom", 7)
  set_pace(edit before, slow_pace)
  (halo, doom) = each((7, 6), (7, 5), (8, 6), (8, 7))
  expect broken_rule_in(before, "ann", state => {
    state.decide(:move("halo", [Size(halo)]))
    rearrange(edit state, layout => {
      expect layout.remove("halo") and layout.remove("doom")
      expect layout.add("halo", [halo]) and layout.add("doom", [doom])
    })
  }) == if (halo, doom) is (7, 6) | (8, 7) { "" } else { rule }
}

test "files move only as the proposal that the gamer accepts says" {
  rule = "files move only by hand, by an undo, or as the proposal that the gamer accepts says"
  expect_needs(:accept_proposal("1"), rule, state => move_halo(edit state, 5))
  expect broken_rule_after(:accept_proposal("1"), state => move_halo(edit state, 4)) == rule
}

fn remember(edit state: State, origins: [(FileId, Route)]) {
  state.last_changes.put("ann", Private("ann", Map.of_pairs(origins)))
}

const is_remembered = "the last change is remembered until it's undone"

test "a change is remembered with just the files that it moved, and the routes that they had" {
  expect broken_rule_after(:move("halo", [7]), state => move_file(edit state, "halo", 7))
    == is_remembered

  choices: List<List<(FileId, Route)>> = [
    [("halo", [6])],
    [],
    [("halo", [5])],
    [("halo", [6]), ("forza", [1])],
  ]
  for at, origins in choices {
    expect broken_rule_after(:move("halo", [7]), state => {
      move_file(edit state, "halo", 7)
      remember(edit state, origins)
    }) == if at == 0 { "" } else { is_remembered }
  }
}

test "only the gamer's next change takes the place of their last, until they leave" {
  var before = sample_state()
  remember(edit before, [("halo", [8])])
  expect broken_rule_in(before, "bo", state => state.last_changes.remove("ann"))
    == "only the gamer sets their last change"

  for decision in sample_decisions() {
    expect broken_rule_in(before, "ann", state => {
      state.decide(decision)
      remember(edit state, [])
    }) == is_remembered

    expect broken_rule_in(before, "ann", state => {
      state.decide(decision)
      state.last_changes.remove("ann")
    }) == if decision is :leave { "" } else { is_remembered }
  }
}

test "an undo puts back just what the last change moved, at any effort and pace, and only once" {
  var before = sample_state()
  add_file_at(edit before, "doom", 7)
  add_file_at(edit before, "pong", 2)
  set_pace(edit before, slow_pace)
  remember(edit before, [("halo", [8]), ("doom", [6]), ("deleted", [0])])

  (halo, doom, pong) = each((8, 6, 2), (8, 7, 2), (9, 6, 2), (8, 6, 3))
  (decision, is_forgotten) = (each(sample_decisions()), each(true, false))
  expect broken_rule_in(before, "ann", state => {
    state.decide(decision)
    if is_forgotten { state.last_changes.remove("ann") }
    edit_layout(edit state, layout => {
      expect layout.remove("halo") and layout.remove("doom") and layout.remove("pong")
      expect layout.add("halo", [halo])
        and layout.add("doom", [doom])
        and layout.add("pong", [pong])
    })
  })
    == if decision is not :undo or (halo, doom, pong) != (8, 6, 2) {
      "files move only by hand, by an undo, or as the proposal that the gamer accepts says"
    } else if is_forgotten {
      ""
    } else {
      is_remembered
    }
}

test "no new file is on, before or behind a route that an undo would give back" {
  var before = sample_state()
  remember(edit before, [("halo", [8, 2]), ("deleted", [0])])

  (in_the_way, clear): (List<Route>, List<Route>) = ([[8], [8, 2], [8, 2, 0]], [[0], [8, 1], [9]])
  route = each(in_the_way + clear)
  expect broken_rule_in(before, each("ann", "bo"), state => {
    add_file(edit state, "doom")
    edit_layout(edit state, layout => { expect layout.add("doom", route) })
  }) == if clear.has(route) { "" } else { "no new file is in an undo's way" }
}

// Saves an undo that leaves Ann with this layout.
fn undo_to(edit state: State, layout: Layout) {
  state.decide(:undo)
  state.last_changes.remove("ann")
  state.layouts.put("ann", Private("ann", layout))
}

test "an undo can't move a file that has been pinned since" {
  var before = sample_state(), layout = layout_with_halo_at(8)
  edit_layout(edit before, it => it.set_pinned("halo", true))
  remember(edit before, [("halo", [8])])
  for id in ["halo", "forza"] { layout.set_pinned(id, true) }
  expect broken_rule_in(before, "ann", state => undo_to(edit state, layout))
    == "a pinned file keeps its route"
}

fn edit_file(edit state: State, id: Str, change: fn(edit GameFile)) {
  var file = opened(state.files.get(("ann", id)) else panic("Ann has that file"))
  change(edit file)
  state.files.put(("ann", id), Private("ann", file))
}

fn replace_file(edit state: State, id: Str, version: Version) {
  edit_file(edit state, id, file => file.replace_with(version))
}

const asked_for = "a file is replaced or deleted only as the gamer asks"

test "an offer takes effect only if the gamer accepts it, and only on its own file" {
  offered = version("offered bytes")
  expect_needs(
    :accept_offer("first"),
    asked_for,
    state => replace_file(edit state, "halo", offered),
  )
  for (id, contents) in [("forza", "offered bytes"), ("halo", "other bytes")] {
    expect broken_rule_after(:accept_offer("first"), state => {
      replace_file(edit state, id, version(contents))
    }) == asked_for
  }
}

test "a file is overwritten or restored only as the gamer asks, and its last version is kept" {
  own = Version { ..version("new bytes"), uploaded_by: "ann" }
  expect_needs(:overwrite("halo"), asked_for, state => replace_file(edit state, "halo", own))
  expect_needs(:restore("halo"), asked_for, state => {
    replace_file(edit state, "halo", version("old bytes"))
  })

  expect broken_rule_after(:overwrite("halo"), state => {
    edit_file(edit state, "halo", file => file.current = own)
  }) == asked_for

  expect broken_rule("ann", state => edit_file(edit state, "halo", file => file.previous = none))
    == asked_for
}

test "a file's stored copy is renewed only by the same bytes" {
  expect broken_rule_after(:overwrite("halo"), state => {
    edit_file(edit state, "halo", file => file.current.content = version("new bytes").content)
  }) == asked_for
}

test "the earlier version stays until the contents change" {
  expect broken_rule_after(:overwrite("halo"), state => edit_file(edit state, "halo", file => {
    file.previous = file.current
    file.current = Version { ..file.current, uploaded_by: "ann" }
  })) == "the earlier version stays until the contents change"
}

test "a file is deleted only if the gamer asks for that, or leaves" {
  for decision in sample_decisions() {
    expect broken_rule_after(decision, state => {
      state.remove_file("ann", "halo")
      edit_layout(edit state, layout => { expect layout.remove("halo") })
    }) == if decision == :delete("halo") or decision is :leave { "" } else { asked_for }
  }
}

test "a helper is added only as the gamer asks" {
  expect_needs(:invite("cy"), "a helper is added only as the gamer asks", state => {
    state.helpers.put(("ann", "cy"), Moment.epoch())
  })
}

const pays_off = "a proposal has a net saving within the pace"

test "a proposal is saved only if it lowers the history's total effort" {
  expect broken_rule("ann", state => propose(edit state, layout_with_halo_at(0))) == ""
  for position in [6, 7] {
    expect broken_rule("ann", state => propose(edit state, layout_with_halo_at(position)))
      == pays_off
  }

  var without_halo = layout_with_halo_at(0)
  expect without_halo.remove("halo")
  expect broken_rule("ann", state => propose(edit state, without_halo)) == pays_off
}

test "a proposal takes effect only if it still lowers the effort, by its gamer's own history" {
  var before = sample_state()
  before.downloads.remove(("ann", "0"))
  download(edit before, "1", "forza")
  before.downloads.put(("bo", "2"), Private("bo", Download { file: "halo", at: Moment.epoch() }))
  expect broken_rule_in(before, "ann", state => {
    state.decide(:accept_proposal("1"))
    move_file(edit state, "halo", 5)
  }) == pays_off
}

test "a rearrangement is judged at the stored costs" {
  var in_submenu = layout_with_halo_at(0), before = sample_state()
  expect in_submenu.remove("halo") and in_submenu.add("halo", [0, 0])
  expect broken_rule_in(before, "ann", state => propose(edit state, in_submenu)) == ""

  before.costs.put("ann", Private("ann", Costs { switches: 1, wait: 1, press: 6 }))
  expect broken_rule_in(before, "ann", state => propose(edit state, in_submenu)) == pays_off
}

test "a proposal is saved or takes effect only if it keeps to the stored pace" {
  // This saves 60, and "doom" counts as a move though it's unused.
  var before = sample_state(), swapped = layout_with_halo_at(0)
  add_file_at(edit before, "doom", 0)
  expect swapped.add("doom", [6])
  swapped.set_pinned("forza", true)

  (max_moves, relearn) = (each(1, 2), each(29, 30))
  set_pace(edit before, Pace { max_moves, relearn })
  rule = if (max_moves, relearn) == (2, 29) { "" } else { pays_off }
  expect broken_rule_in(before, "ann", state => propose(edit state, swapped)) == rule

  propose(edit before, swapped)
  expect broken_rule_in(before, "ann", state => {
    state.decide(:accept_proposal("1"))
    rearrange(edit state, layout => layout = copy swapped)
  }) == rule
}

// `halo` and `doom` are how many positions those files' routes have.
fn layout_of_depths(halo: Size, doom: Size? = none) -> Layout {
  var layout = layout_in(sample_state().layouts.get("ann"))
  expect layout.remove("halo") and layout.add("halo", List.filled(halo, Size(0)))
  if doom is some(depth) { expect layout.add("doom", List.filled(depth, Size(2))) }
  layout
}

test "a new route has at most 40 positions" {
  depth = each(40, 41)
  rule = if depth == 40 { "" } else { "a new route has at most 40 positions" }
  var before = sample_state()
  before.costs.put("ann", Private("ann", Costs { switches: 1, wait: 1_000, press: 1 }))
  expect broken_rule_in(before, "ann", state => propose(edit state, layout_of_depths(depth)))
    == rule

  // A deeper proposal that's already stored can be accepted, and its routes can then stay.
  propose(edit before, layout_of_depths(50))
  expect broken_rule_in(before, "ann", state => {
    state.decide(:accept_proposal("1"))
    rearrange(edit state, layout => layout = layout_of_depths(50))
  }) == ""

  before.layouts.put("ann", Private("ann", layout_of_depths(50)))
  expect broken_rule_in(before, "ann", state => propose(edit state, layout_of_depths(depth)))
    == rule
  expect broken_rule_in(before, each("ann", "bo"), state => {
    add_file(edit state, "doom")
    state.layouts.put("ann", Private("ann", layout_of_depths(50, doom: depth)))
  }) == rule
}

test "an undo gives a file no deep route but the one that it had" {
  var before = sample_state()
  remember(edit before, [("halo", List.filled(50, Size(0)))])
  expect broken_rule_in(before, "ann", state => undo_to(edit state, layout_of_depths(50))) == ""
  expect broken_rule_in(before, "ann", state => undo_to(edit state, layout_of_depths(41)))
    == "a new route has at most 40 positions"
}

// A soft hyphen, a zero-width space, joiners, a variation selector, a BOM, a filler and a tag.
const unseen: List<Text> = [
  "",
  "\u{ad}",
  "\u{200b}",
  "\u{200c}",
  "\u{200d}",
  "\u{2060}",
  "\u{fe0f}",
  "\u{feff}",
  "\u{3164}",
  "\u{e0041}",
]

const gaps: List<Text> = [" ", "  ", "\u{a0}", "\u{2009}", "\u{3000}", " \u{200b} "]

test "a name is taken however it's disguised, and no other is" (seed: Int) {
  var rng = random.new(seed), state = State()
  name = each("halo", "slot 2 of 3", "pok\u{e9}mon", "poke\u{301}mon", "ゼルダ")
  add_file(edit state, name)

  var disguised = copy unseen[rng.below(unseen.size)]
  for c in name.chars {
    disguised += if c == ' ' {
      gaps[rng.below(gaps.size)]
    } else {
      "{[c, unicode.upper_char(c)][rng.below(2)]}"
    }

    disguised += unseen[rng.below(unseen.size)]
  }

  expect state.has_file_named("ann", :profile, disguised)
  expect not state.has_file_named("ann", :profile, "{disguised}2")
  expect not state.has_file_named("ann", :save, disguised)
  expect not state.has_file_named("bo", :profile, disguised)
}
