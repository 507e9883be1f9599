type RowCount = Int where 0 <= it <= 120

fn count_rows(state: State) -> Int {
  state.costs.size()
    + state.paces.size()
    + state.files.size()
    + state.layouts.size()
    + state.proposals.size()
    + state.last_changes.size()
    + state.offers.size()
    + state.downloads.size()
    + state.helpers.size()
}

// A server whose memory is full can only make small changes.
test "an account of any shape goes a few rows at a time, and takes nobody else's" (
  files: RowCount,
  offers: RowCount,
  downloads: RowCount,
  invitations: RowCount,
) {
  var state = sample_state()
  state.costs.put("ann", Private("ann", default_costs))
  set_pace(edit state, slow_pace)
  remember(edit state, [("halo", [0])])
  for number in 0..files { add_file_at(edit state, "game{number}", 7 + number) }
  for number in 0..offers { put_offer(edit state, "{number}", "bytes") }
  for number in 0..downloads { download(edit state, "{number}", "halo") }
  for number in 0..invitations {
    state.helpers.put(("ann", "helper{number}"), Moment.epoch())
    state.helpers.put(("gamer{number}", "bo"), Moment.epoch())
  }

  leaver = each("ann", "bo")
  rows_of_others = if leaver == "ann" {
    invitations
  } else {
    count_rows(state) - (1 + offers) - (1 + invitations)
  }

  loop {
    var after = copy state, tx = saved_state.fake_tx(leaver, Moment.epoch())
    has_more = after.remove_member(edit tx, leaver)
    saved_state.run_rules(state, after, edit tx)
    removed = count_rows(state) - count_rows(after)
    expect tx.broken_rule is none and removed <= 20

    // There may be no room to read the rows that hold routes, so no other row waits for those.
    large_rows = after.layouts.size() + after.proposals.size() + after.last_changes.size()
    if large_rows < 3 { expect count_rows(after) == rows_of_others + large_rows }

    state = after
    if not has_more { break }
    expect removed > 0
  }

  expect count_rows(state) == rows_of_others
}
