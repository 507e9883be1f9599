// Deletes the rows of a member who has left, a few at a time.
part of state

// A change this small fits in what's left of a full server's memory.
const rows_per_step = 10

// Deletes a few of a removed member's rows. The library calls it as that member, until it returns
// false.
pub fn State.remove_member(edit self, edit tx: Tx, _member_id: Str) -> Bool {
  claim result or @has_nothing_of(tx.user_id)
  claim every key: (Text, Text) {
    if (old @helpers).row(key) is not none and @helpers.row(key) is none {
      @offers.count_by(it => it.author, key) == 0
    }
  }

  claim before State.decide(_, decision) { decision is :leave }

  // A new table won't compile until it's listed here.
  State {
    costs: _,
    paces: _,
    files: _,
    layouts: _,
    proposals: _,
    last_changes: _,
    offers: _,
    downloads: _,
    helpers: _,
    decisions: _,
  } = self

  member = tx.user_id
  @decide(:leave)
  @costs.remove(member)
  @paces.remove(member)
  found_rows = @files.remove_range(:under(member), rows_per_step).size > 0
    or @offers.remove_range(:under(member), rows_per_step).size > 0
    or @downloads.remove_range(:under(member), rows_per_step).size > 0
    or @helpers.remove_range(:under(member), rows_per_step).size > 0
    or @withdraw_some_help(member)

  // These go last, since a full server may have no room to read them if the menus are deep.
  if not found_rows {
    @layouts.remove(member)
    @proposals.remove(member)
    @last_changes.remove(member)
  }

  prove every key: (Text, Text) {
    if (old @helpers).row(key) is not none and @helpers.row(key) is none {
      @offers.count_by(it => it.author, key) == 0
    }
  } by {
    index_finds_no_offers(self, key)
  }

  found_rows
}

// Removes a few of a helper's offers to one gamer, and their invitation with the last of those.
// Returns false if they help nobody.
fn State.withdraw_some_help(edit self, helper: Str) -> Bool {
  claim every key: (Text, Text) {
    identical(@offers.row(key), (old @offers).row(key))
      or (@offers.row(key) is none and is_by((old @offers).row(key), helper))
  }

  invitation = @helpers.all_with_key(it => it.helper, helper).keys().first() else return false
  keys = @offers.all_with_key(it => it.author, invitation).limit(rows_per_step).keys()
  prove every key in keys { is_by(@offers.row(key), helper) }
  for key in keys { @offers.remove(key) }
  if @offers.count_by(it => it.author, invitation) == 0 { @helpers.remove(invitation) }
  true
}

spec fn State.has_nothing_of(self, gamer: Text) -> Bool {
  @costs.row(gamer) is none
    and @paces.row(gamer) is none
    and @layouts.row(gamer) is none
    and @proposals.row(gamer) is none
    and @last_changes.row(gamer) is none
    and every id: Text {
      @files.row((gamer, id)) is none
        and @offers.row((gamer, id)) is none
        and @downloads.row((gamer, id)) is none
        and @helpers.row((gamer, id)) is none
    }
}
