// Lemmas for the rules.
part of state

proof fn index_finds_no_offers(state: State, key: (Text, Text)) {
  require every id: Text { not is_by(state.offers.row((key.0, id)), key.1) }
  claim state.offers.count_by(it => it.author, key) == 0

  rows = state.offers.rows_with(it => it.author, key)
  prove every found: (Text, Text) {
    if rows.has(found) { found.0 == key.0 and is_by(state.offers.row(found), key.1) }
  }

  prove every found: (Text, Text) { not rows.has(found) } by { prove found == (found.0, found.1) }
  prove rows.size() == 0
}
