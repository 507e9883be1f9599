// The rules for changing the tables `layouts`, `proposals` and `last_changes`.
part of state

fn check_layouts(before: State, after: State, decision: Decision?, edit tx: Tx) {
  (layouts, user) = (after.layouts, tx.user_id)

  only_added = layouts.all_changes(before.layouts, (gamer, old_row, new_row) => {
    (was, now) = (layout_in(old_row), layout_in(new_row))
    gamer == user or (before.helpers.has((gamer, user)) and now.only_adds_to(was))
  })

  kept_only_added = tx.keeps_rule("a helper can't move, remove, pin or unpin a choice", only_added)
  proved require kept_only_added

  // `check_files` has the other half of this rule.
  in_menus = layouts.all_changes(before.layouts, (gamer, old_row, new_row) => {
    (was, now) = (layout_in(old_row), layout_in(new_row))
    was.routes.all((id, _) => now.has(id) or not after.files.has((gamer, id)))
      and now.routes.all((id, _) => was.has(id) or after.files.has((gamer, id)))
  })

  kept_in_menus = tx.keeps_rule("the menus hold exactly the gamer's files", in_menus)
  proved require kept_in_menus

  // A proposal that was stored before there was a limit can still be accepted, and an undo can give
  // a file back a route from then.
  routes_are_short = layouts.all_changes(before.layouts, (gamer, old_row, new_row) => {
    now = layout_in(new_row)
    now.adds_no_deep_route_to(layout_in(old_row))
      or (before.proposals.get(gamer) is some(row) and opened(row).layout.routes == now.routes)
      or (decision is some(:undo) and before.is_undone_in(gamer, now))
  })

  kept_routes_are_short = tx.keeps_rule("a new route has at most 40 positions", routes_are_short)
  proved require kept_routes_are_short

  pins_hold = layouts.all_changes(before.layouts, (_, old_row, new_row) => {
    (was, now) = (layout_in(old_row), layout_in(new_row))
    (new_row is none and decision is some(:leave))
      or was.pinned.all(id => now.routes.get(id) == was.routes.get(id))
  })

  kept_pins_hold = tx.keeps_rule("a pinned file keeps its route", pins_hold)
  proved require kept_pins_hold

  unpins_were_asked = layouts.all_changes(before.layouts, (_, old_row, new_row) => {
    (was, now) = (layout_in(old_row), layout_in(new_row))
    new_row is none or was.pinned.all(id => now.pinned.has(id) or decision == some(:unpin(id)))
  })

  kept_unpins_were_asked = tx.keeps_rule("a pin stays until the gamer unpins it", unpins_were_asked)
  proved require kept_unpins_were_asked

  moves_were_asked = layouts.all_changes(before.layouts, (gamer, old_row, new_row) => {
    (was, now) = (layout_in(old_row), layout_in(new_row))
    now.moves_nothing_of(was)
      or (decision is some(:move(file, route)) and now.only_moves(was, file, route))
      or (decision is some(:undo) and before.is_undone_in(gamer, now))
      or (before.proposals.get(gamer) is some(row)
        and decision == some(:accept_proposal(opened(row).id))
        and opened(row).layout.routes == now.routes)
  })

  kept_moves_were_asked = tx.keeps_rule(
    "files move only by hand, by an undo, or as the proposal that the gamer accepts says",
    moves_were_asked,
  )
  proved require kept_moves_were_asked

  // The history, the costs and the pace can change while a proposal waits, so it's judged again.
  still_pays_off = layouts.all_changes(before.layouts, (gamer, old_row, new_row) => {
    if decision is some(:move(_, _) | :undo) { return true }

    now = layout_in(new_row)
    now.moves_nothing_of(layout_in(old_row)) or before.pays_off(gamer, now)
  })

  kept_still_pays_off = tx.keeps_rule("a proposal has a net saving within the pace", still_pays_off)
  proved require kept_still_pays_off

  // `check_last_changes` has the other half of this rule.
  is_remembered = layouts.all_changes(before.layouts, (gamer, old_row, new_row) => {
    if decision is some(:undo) { return not after.last_changes.has(gamer) }

    (was, now) = (layout_in(old_row), layout_in(new_row))
    now.moves_nothing_of(was)
      or (after.last_changes.get(gamer) is some(row) and opened(row) == now.origins_since(was))
  })

  kept_is_remembered =
    tx.keeps_rule("the last change is remembered until it's undone", is_remembered)
  proved require kept_is_remembered

  undo_stays_open = layouts.all_changes(before.layouts, (gamer, old_row, new_row) => {
    (was, now) = (layout_in(old_row), layout_in(new_row))
    now.routes.all((id, route) => {
      was.has(id) or not was.would_block(origins_in(before.last_changes.get(gamer)), route)
    })
  })

  kept_undo_stays_open = tx.keeps_rule("no new file is in an undo's way", undo_stays_open)
  proved require kept_undo_stays_open
}

fn check_proposals(before: State, after: State, edit tx: Tx) {
  (proposals, user) = (after.proposals, tx.user_id)

  only_gamer = proposals.all_changes(before.proposals, (gamer, _, _) => gamer == user)
  kept_only_gamer = tx.keeps_rule("only the gamer asks for or answers a proposal", only_gamer)
  proved require kept_only_gamer

  routes_are_short = proposals.all_changes(before.proposals, (gamer, _, new_row) => {
    planned = opened(new_row else return true).layout
    planned.adds_no_deep_route_to(layout_in(before.layouts.get(gamer)))
  })

  kept_routes_are_short = tx.keeps_rule("a new route has at most 40 positions", routes_are_short)
  proved require kept_routes_are_short

  pays_off = proposals.all_changes(before.proposals, (gamer, _, new_row) => {
    before.pays_off(gamer, opened(new_row else return true).layout)
  })

  kept_pays_off = tx.keeps_rule("a proposal has a net saving within the pace", pays_off)
  proved require kept_pays_off
}

fn check_last_changes(before: State, after: State, decision: Decision?, edit tx: Tx) {
  (last_changes, user) = (after.last_changes, tx.user_id)

  only_gamer = last_changes.all_changes(before.last_changes, (gamer, _, _) => gamer == user)
  kept_only_gamer = tx.keeps_rule("only the gamer sets their last change", only_gamer)
  proved require kept_only_gamer

  // `check_layouts` has the other half of this rule.
  is_remembered = last_changes.all_changes(before.last_changes, (gamer, _, new_row) => {
    if new_row is none and decision is some(:leave) { return true }

    now = layout_in(after.layouts.get(gamer))
    if new_row is none {
      decision is some(:undo) and before.is_undone_in(gamer, now)
    } else {
      not now.moves_nothing_of(layout_in(before.layouts.get(gamer)))
    }
  })

  kept_is_remembered =
    tx.keeps_rule("the last change is remembered until it's undone", is_remembered)
  proved require kept_is_remembered
}

// Whether `layout` is the gamer's stored one with all of their last change taken back.
fn State.is_undone_in(self, gamer: Str, layout: Layout) -> Bool {
  origins = opened(@last_changes.get(gamer) else return false)
  layout.only_moves_back(layout_in(@layouts.get(gamer)), origins)
}

// Whether `planned` has no more moves than the gamer's stored pace allows, and saves more effort
// than they cost to relearn, by the stored history and costs. It has to have the same files, since
// leaving one out would make its downloads seem free.
fn State.pays_off(self, gamer: Str, planned: Layout) -> Bool {
  claim result == @may_propose(gamer, planned)

  // Whatever the pace, the total effort falls.
  claim if result {
    @effort_in(gamer, planned) < @effort_in(gamer, @layout_of(gamer))
  }

  (current, pace) = (layout_in(@layouts.get(gamer)), pace_in(@paces.get(gamer)))
  (history, costs) = (history_in(self, gamer), costs_in(@costs.get(gamer)))
  moves = current.moves_to(planned)
  current.can_become(planned)
    and moves <= pace.max_moves
    and planner.total_effort(planned.routes, history, costs) + pace.relearn * moves
      < planner.total_effort(current.routes, history, costs)
}
