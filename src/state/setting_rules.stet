// The rules for changing the tables `costs`, `paces` and `helpers`.
part of state

fn check_costs(before: State, after: State, decision: Decision?, edit tx: Tx) {
  (costs, user) = (after.costs, tx.user_id)

  only_gamer = costs.all_changes(before.costs, (gamer, _, _) => gamer == user)
  kept_only_gamer = tx.keeps_rule("only the gamer sets their costs", only_gamer)
  proved require kept_only_gamer

  // The number of switches is among the costs, and changes a pinned file's presses.
  as_asked = costs.all_changes(before.costs, (_, _, new_row) => {
    decision == some(if new_row is some(row) { :set_costs(opened(row)) } else { :leave })
  })

  kept_as_asked = tx.keeps_rule("the costs are set only as the gamer asks", as_asked)
  proved require kept_as_asked
}

fn check_paces(before: State, after: State, decision: Decision?, edit tx: Tx) {
  (paces, user) = (after.paces, tx.user_id)

  only_gamer = paces.all_changes(before.paces, (gamer, _, _) => gamer == user)
  kept_only_gamer = tx.keeps_rule("only the gamer sets their pace", only_gamer)
  proved require kept_only_gamer

  as_asked = paces.all_changes(before.paces, (_, _, new_row) => {
    decision == some(if new_row is some(row) { :set_pace(opened(row)) } else { :leave })
  })

  kept_as_asked = tx.keeps_rule("the pace is set only as the gamer asks", as_asked)
  proved require kept_as_asked
}

fn check_helpers(before: State, after: State, decision: Decision?, edit tx: Tx) {
  (helpers, user) = (after.helpers, tx.user_id)

  only_gamer = helpers.all_changes(before.helpers, ((gamer, helper), _, row) => {
    gamer == user or (helper == user and row is none)
  })

  kept_only_gamer =
    tx.keeps_rule("only the gamer sets their helpers, though one may leave", only_gamer)
  proved require kept_only_gamer

  no_offers_left = helpers.all_changes(before.helpers, (key, _, row) => {
    row is not none or after.offers.count_by(it => it.author, key) == 0
  })

  kept_no_offers_left = tx.keeps_rule("a helper's offers go with them", no_offers_left)
  proved require kept_no_offers_left

  as_asked = helpers.all_changes(before.helpers, ((_, helper), _, new_row) => {
    new_row is none or decision == some(:invite(helper))
  })

  kept_as_asked = tx.keeps_rule("a helper is added only as the gamer asks", as_asked)
  proved require kept_as_asked
}
