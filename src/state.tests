// The tests here and in state/ break each rule on purpose. The routes never do, so nothing else
// would notice if a rule were weakened or removed. They share this file's helpers.
import random
import unicode
import ./effort { default_costs, default_pace }

fn version(contents: Str) -> Version {
  Version {
    content: attachments.fake_file(contents),
    uploaded_by: "bo",
    uploaded_at: Moment.epoch(),
  }
}

fn add_file(edit state: State, id: Str, contents: Str = "bytes") {
  file = GameFile {
    name: id,
    kind: :profile,
    current: version(contents),
    previous: version("old bytes"),
  }

  state.files.put(("ann", id), Private("ann", file))
}

fn put_offer(edit state: State, id: Str, contents: Str) {
  state.offers.put(("ann", id), Private("ann", Offer { file: "halo", version: version(contents) }))
}

fn edit_layout(edit state: State, change: fn(edit Layout)) {
  var layout = layout_in(state.layouts.get("ann"))
  change(edit layout)
  state.layouts.put("ann", Private("ann", layout))
}

fn add_file_at(edit state: State, id: Str, position: Size) {
  add_file(edit state, id)
  edit_layout(edit state, layout => { expect layout.add(id, [position]) })
}

fn layout_with_halo_at(position: Size) -> Layout {
  var layout = Layout()
  expect layout.add("halo", [position]) and layout.add("forza", [1])
  layout
}

fn propose(edit state: State, layout: Layout) {
  state.proposals.put("ann", Private("ann", Proposal { id: "1", layout }))
}

fn set_pace(edit state: State, pace: Pace) { state.paces.put("ann", Private("ann", pace)) }

fn remember(edit state: State, origins: [(FileId, Route)]) {
  state.last_changes.put("ann", Private("ann", Map.of_pairs(origins)))
}

fn download(edit state: State, id: Str, file: Str) {
  state.downloads.put(("ann", id), Private("ann", Download { file, at: Moment.epoch() }))
}

// Ann has "forza" pinned at position 1, and "halo" at position 6. She has downloaded "halo" once,
// and the proposal "1" would move it to position 5. Bo and Di are her helpers, and Cy is a
// stranger. Bo has made the offer "first".
fn sample_state() -> State {
  var state = State {}
  add_file_at(edit state, "halo", 6)
  add_file_at(edit state, "forza", 1)
  edit_layout(edit state, layout => layout.set_pinned("forza", true))
  download(edit state, "0", "halo")
  propose(edit state, layout_with_halo_at(5))

  for helper in ["bo", "di"] { state.helpers.put(("ann", helper), Moment.epoch()) }
  put_offer(edit state, "first", "offered bytes")
  state
}

// Returns the rule that `user_id` would break by this edit, or "" if there's none.
fn broken_rule_in(before: State, user_id: Str, make_edit: fn(edit State)) -> Text {
  var after = copy before, tx = saved_state.fake_tx(user_id, Moment.epoch())
  make_edit(edit after)
  saved_state.run_rules(before, after, edit tx)
  tx.broken_rule?.text() else ""
}

fn broken_rule(user_id: Str, make_edit: fn(edit State)) -> Text {
  broken_rule_in(sample_state(), user_id, make_edit)
}

// The same, for an edit that Ann makes after this decision.
fn broken_rule_after(decision: Decision, make_edit: fn(edit State)) -> Text {
  broken_rule("ann", state => {
    state.decide(decision)
    make_edit(edit state)
  })
}

// A decision of each kind about "halo", "forza" or what's waiting, and one about something else.
fn sample_decisions() -> List<Decision> {
  var decisions: List<Decision> = [
    :leave,
    :undo,
    :set_costs(default_costs),
    :set_costs(two_switches),
    :set_pace(default_pace),
    :set_pace(slow_pace),
  ]
  for id in ["halo", "forza", "1", "first", "cy", "other"] {
    decisions.extend([
      :accept_proposal(id),
      :accept_offer(id),
      :overwrite(id),
      :restore(id),
      :delete(id),
      :unpin(id),
      :move(id, [9]),
      :invite(id),
    ])
  }

  decisions
}

const two_switches: Costs = Costs { ..default_costs, switches: 2 }
const slow_pace: Pace = Pace { max_moves: 1, relearn: 9 }

// Ann may make this edit after that one decision. Without it, the edit breaks the rule.
fn expect_needs_in(before: State, needed: Decision, rule: Str, make_edit: fn(edit State)) {
  expect broken_rule_in(before, "ann", make_edit) == rule
  for decision in sample_decisions() + [needed] {
    expect broken_rule_in(before, "ann", state => {
      state.decide(decision)
      make_edit(edit state)
    }) == if decision == needed { "" } else { rule }
  }

  var decided_earlier = copy before
  decided_earlier.decide(needed)
  expect broken_rule_in(decided_earlier, "ann", make_edit) == rule
}

fn expect_needs(needed: Decision, rule: Str, make_edit: fn(edit State)) {
  expect_needs_in(sample_state(), needed, rule, make_edit)
}

// Saves one of Ann's rows again, with Bo as its owner.
fn give_away<T: Copy>(row: Private<T>?) -> Private<T> {
  Private("bo", opened(row else panic("Ann has that row")))
}

test "a row belongs to the gamer in its key" {
  rule = "a row belongs to the gamer in its key"
  row = Download { file: "halo", at: Moment.epoch() }
  expect broken_rule("ann", state => state.costs.put("ann", Private("bo", default_costs))) == rule
  expect broken_rule("ann", state => state.paces.put("ann", Private("bo", slow_pace))) == rule
  expect broken_rule("ann", state => state.last_changes.put("ann", Private("bo", Origins())))
    == rule
  expect broken_rule("ann", state => state.downloads.put(("ann", "9"), Private("bo", row))) == rule
  expect broken_rule("ann", state => state.layouts.put("ann", give_away(state.layouts.get("ann"))))
    == rule
  expect broken_rule("ann", state => {
    state.proposals.put("ann", give_away(state.proposals.get("ann")))
  }) == rule

  expect broken_rule("ann", state => {
    state.files.put(("ann", "halo"), give_away(state.files.get(("ann", "halo"))))
  }) == rule

  expect broken_rule("bo", state => {
    state.offers.put(("ann", "second"), give_away(state.offers.get(("ann", "first"))))
  }) == rule
}

// A soft hyphen, a zero-width space, joiners, a variation selector, a BOM, a filler and a tag.
const unseen: List<Text> = [
  "",
  "\u{ad}",
  "\u{200b}",
  "\u{200c}",
  "\u{200d}",
  "\u{2060}",
  "\u{fe0f}",
  "\u{feff}",
  "\u{3164}",
  "\u{e0041}",
]

const gaps: List<Text> = [" ", "  ", "\u{a0}", "\u{2009}", "\u{3000}", " \u{200b} "]

test "a name is taken however it's disguised, and no other is" (seed: Int) {
  var rng = random.new(seed), state = State()
  name = each("halo", "slot 2 of 3", "pok\u{e9}mon", "poke\u{301}mon", "ゼルダ")
  add_file(edit state, name)

  var disguised = copy unseen[rng.below(unseen.size)]
  for c in name.chars {
    disguised += if c == ' ' {
      gaps[rng.below(gaps.size)]
    } else {
      "{[c, unicode.upper_char(c)][rng.below(2)]}"
    }

    disguised += unseen[rng.below(unseen.size)]
  }

  expect state.has_file_named("ann", :profile, disguised)
  expect not state.has_file_named("ann", :profile, "{disguised}2")
  expect not state.has_file_named("ann", :save, disguised)
  expect not state.has_file_named("bo", :profile, disguised)
}
