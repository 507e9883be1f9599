// The rules for changing the tables `files`, `offers` and `downloads`.
part of state

fn check_files(before: State, after: State, decision: Decision?, edit tx: Tx) {
  (files, user) = (after.files, tx.user_id)

  only_added = files.all_changes(before.files, ((gamer, _), old_row, _) => {
    gamer == user or (before.helpers.has((gamer, user)) and old_row is none)
  })

  kept_only_added = tx.keeps_rule("a helper can only add files, and a stranger can't", only_added)
  proved require kept_only_added

  room_is_left = files.all_changes(before.files, ((gamer, _), _, row) => {
    row is none or after.is_within_quota(gamer, user)
  })

  kept_room_is_left =
    tx.keeps_rule("a gamer has 4 GiB, and helpers leave the last 512 MiB", room_is_left)
  proved require kept_room_is_left

  // `check_layouts` has the other half of this rule.
  in_menus = files.all_changes(before.files, ((gamer, id), _, file) => {
    // A deleted account's files go a few at a time, and its layout follows. This comes first,
    // since a full server may have no room to read that layout.
    if file is none and decision is some(:leave) { return true }

    layout_in(after.layouts.get(gamer)).has(id) == (file is not none)
  })

  kept_in_menus = tx.keeps_rule("the menus hold exactly the gamer's files", in_menus)
  proved require kept_in_menus

  as_asked = files.all_changes(before.files, (key, old_row, new_row) => {
    was = opened(old_row else return true)
    now = opened(new_row else return decision is some(:leave) or decision == some(:delete(key.1)))
    if now.current == was.current and now.previous == was.previous { return true }

    asked = before.version_asked_for(decision, key, was, now.current.content, tx) else return false
    (now.current == asked and now.previous == was.current)
      or (asked.repeats(was.current)
        and now.current == Version { ..was.current, content: asked.content }
        and now.previous == was.previous)
  })

  kept_as_asked = tx.keeps_rule("a file is replaced or deleted only as the gamer asks", as_asked)
  proved require kept_as_asked

  repeats_lose_nothing = files.all_changes(before.files, (_, old_row, new_row) => {
    (was, now) = (opened(old_row else return true), opened(new_row else return true))
    now.previous == was.previous or now.current.content.sha256 != was.current.content.sha256
  })

  kept_repeats_lose_nothing =
    tx.keeps_rule("the earlier version stays until the contents change", repeats_lose_nothing)
  proved require kept_repeats_lose_nothing
}

fn check_offers(before: State, after: State, edit tx: Tx) {
  (offers, user) = (after.offers, tx.user_id)

  offers_are_fixed = offers.all_changes(before.offers, ((gamer, _), old_row, new_row) => {
    new_row is none or (old_row is none and (gamer == user or before.helpers.has((gamer, user))))
  })

  kept_offers_are_fixed =
    tx.keeps_rule("a stranger can't make an offer, and nobody can edit one", offers_are_fixed)
  proved require kept_offers_are_fixed

  offers_are_signed =
    offers.all_changes(before.offers, (_, _, new_row) => new_row is none or is_by(new_row, user))
  kept_offers_are_signed = tx.keeps_rule("an offer names its real author", offers_are_signed)
  proved require kept_offers_are_signed

  own_offers = offers.all_changes(before.offers, ((gamer, _), old_row, _) => {
    old_row is none or gamer == user or is_by(old_row, user)
  })

  kept_own_offers = tx.keeps_rule("only the gamer or its author removes an offer", own_offers)
  proved require kept_own_offers

  room_is_left = offers.all_changes(before.offers, ((gamer, _), _, row) => {
    row is none or after.is_within_quota(gamer, user)
  })

  kept_room_is_left =
    tx.keeps_rule("a gamer has 4 GiB, and helpers leave the last 512 MiB", room_is_left)
  proved require kept_room_is_left
}

fn check_downloads(before: State, after: State, edit tx: Tx) {
  (downloads, user) = (after.downloads, tx.user_id)

  only_gamer = downloads.all_changes(before.downloads, ((gamer, _), _, _) => gamer == user)
  kept_only_gamer = tx.keeps_rule("only the gamer changes their history", only_gamer)
  proved require kept_only_gamer
}

fn State.is_within_quota(self, gamer: Str, user: Str) -> Bool {
  @bytes_of(gamer) <= if user == gamer { quota } else { quota_for_helpers }
}

// The version that the decision puts in place of the file that's stored under `key`. The rules
// can't see a request's body, so they take it to be `upload`.
fn State.version_asked_for(
  self,
  decision: Decision?,
  key: (Text, FileId),
  file: GameFile,
  upload: attachments.File,
  tx: Tx,
) -> Version? {
  (gamer, id) = key
  match decision {
    some(:overwrite(named)) if named == id => Version.of(upload, tx)
    some(:restore(named)) if named == id => file.previous
    some(:accept_offer(offer_id)) => {
      offer = opened(try @offers.get((gamer, offer_id)))
      if offer.file == id { offer.version } else { none }
    }
    else => none
  }
}
