// The stored data, and the rules that it follows. Rows are kept in memory, and each change is
// synced to a log on disk before its response is sent.
part state/reading, state/removal, proofs/state

import json { Json }
import server/attachments
import server/private_rows { Private }
import server/saved_state { Tx }
import server/store
import ./effort { Costs, Pace, default_costs, default_pace }
import ./layout { FileId, Layout, Origins, Route, moves_between }
import ./names { FileName }
import ./planner

pub type Kind = profile | save
pub Kind is Json

// One upload of a file's contents.
pub data Version { content: attachments.File, uploaded_by: Text, uploaded_at: Moment }

pub fn Version.of(content: attachments.File, tx: Tx) -> Version {
  Version { content, uploaded_by: tx.user_id, uploaded_at: tx.now }
}

fn Version.size(self) -> Size { @content.blob.size }

pub fn Version.repeats(self, other: Version) -> Bool { @content.sha256 == other.content.sha256 }

pub data GameFile { name: FileName, kind: Kind, current: Version, previous: Version? = none }

// The last version is kept, because a profile that doesn't work can lock its gamer out of a game.
// A repeat only renews the stored copy, so a switch that fires twice doesn't push that version out.
pub fn GameFile.replace_with(edit self, version: Version) {
  claim @current.content == version.content
  claim if version.repeats(old @current) {
    @current == Version { ..old @current, content: version.content } and @previous == old @previous
  } else {
    @current == version and @previous == old @current
  }

  if version.repeats(@current) {
    @current.content = version.content
  } else {
    @previous = @current
    @current = version
  }
}

// A name is indexed with its gamer and its kind. An upload's `visible_name` has to be new, but
// files that are already stored may share one.
pub data FileIndexes {
  name: store.Index<(Text, Text, Text)>,
  visible_name: store.Index<(Text, Text, Text)>,
  bytes: store.Index<Text>,
}

pub FileIndexes is store.Indexes<(Text, FileId), Private<GameFile>> {
  fn add_keys(edit self, key: (Text, FileId), stored: Private<GameFile>) {
    file = stored.read_for_index(@name)
    @name.add_unique((key.0, file.kind.name, names.key(file.name)))
    @visible_name.add((key.0, file.kind.name, names.visible_key(file.name)))
    @bytes.add_amount(key.0, file.current.size())
    if file.previous is some(previous) { @bytes.add_amount(key.0, previous.size()) }
  }
}

// A version that waits for the gamer to accept it.
pub data Offer { file: FileId, version: Version }

// Each key begins with the gamer's id.
pub data OfferIndexes {
  file: store.Index<(Text, FileId)>,
  author: store.Index<(Text, Text)>,
  bytes: store.Index<Text>,
}

pub OfferIndexes is store.Indexes<(Text, Text), Private<Offer>> {
  fn add_keys(edit self, key: (Text, Text), stored: Private<Offer>) {
    offer = stored.read_for_index(@file)
    @file.add((key.0, offer.file))
    @author.add((key.0, offer.version.uploaded_by))
    @bytes.add_amount(key.0, offer.version.size())
  }
}

pub data Download { file: FileId, at: Moment }
pub data DownloadIndexes { file: store.Index<(Text, FileId)> }

pub DownloadIndexes is store.Indexes<(Text, Text), Private<Download>> {
  fn add_keys(edit self, key: (Text, Text), stored: Private<Download>) {
    @file.add((key.0, stored.read_for_index(@file).file))
  }
}

// A rearrangement that waits for the gamer to accept it.
pub data Proposal { id: Text, layout: Layout }

pub data HelperIndexes { helper: store.Index<Text> }

pub HelperIndexes is store.Indexes<(Text, Text), Moment> {
  fn add_keys(edit self, key: (Text, Text), _invited_at: Moment) { @helper.add(key.1) }
}

// What a gamer asked for, where that can cost them a file, a route or their privacy. The rules
// can't see a request, so its handler tells them by `State.decide`. An id is a file's, unless the
// case names something else.
pub type Decision =
  | accept_proposal(Text)
  | accept_offer(Text)
  | overwrite(FileId)
  | restore(FileId)
  | delete(FileId)
  | unpin(FileId)
  | move(FileId, Route)
  | undo
  | set_costs(Costs)
  | set_pace(Pace)
  | invite(helper: Text)
  | leave

// The number tells a decision that was made in this change from the same one made earlier.
data NumberedDecision { number: Int, decision: Decision }

const latest = "latest"

// Every key begins with the id of the gamer whose row it is. Rows are `Private`, so only
// access.stet and the rules can look inside them.
pub type State {
  pub costs: store.Table<Text, Private<Costs>> = store.Table(),
  pub paces: store.Table<Text, Private<Pace>> = store.Table(),
  pub files: store.Table<(Text, FileId), Private<GameFile>, store.InMemory, FileIndexes> =
    store.Table(),
  pub layouts: store.Table<Text, Private<Layout>> = store.Table(),
  pub proposals: store.Table<Text, Private<Proposal>> = store.Table(),
  pub last_changes: store.Table<Text, Private<Origins>> = store.Table(),
  pub offers: store.Table<(Text, Text), Private<Offer>, store.InMemory, OfferIndexes> =
    store.Table(),
  pub downloads: store.Table<(Text, Text), Private<Download>, store.InMemory, DownloadIndexes> =
    store.Table(),

  // When each helper was invited, by gamer and helper.
  pub helpers: store.Table<(Text, Text), Moment, store.InMemory, HelperIndexes> = store.Table(),

  // This has just the row `latest`, whoever's it is. It's a table so that it needn't be saved.
  decisions: store.Table<Text, NumberedDecision, store.Unsaved> = store.Table(),
}

pub State is store.Tables

pub fn State.new() -> State { State {} }

pub const database = saved_state.Database<State>.new()

// Tells the rules what the user of this change has asked for. A change gets one decision, and
// main.stet lists the handlers that may make one.
pub fn State.decide(edit self, take decision: Decision) {
  number = (@decisions.get(latest)?.number else 0) + 1
  @decisions.put(latest, NumberedDecision { number, decision })
}

fn State.decision_since(self, before: State) -> Decision? {
  made = try @decisions.get(latest)
  if made.number == before.decisions.get(latest)?.number { none } else { made.decision }
}

pub fn State.has_file_named(self, gamer: Str, kind: Kind, name: Str) -> Bool {
  @files.count_by(it => it.visible_name, (gamer, kind.name, names.visible_key(name))) > 0
}

pub const quota = 4 << 30

// Helpers can't take a gamer's total above this, so that the gamer has room to save.
pub const quota_for_helpers = quota - (512 << 20)

// The total of a gamer's files, earlier versions and offers, whoever uploaded them.
pub fn State.bytes_of(self, gamer: Str) -> Int {
  @files.sum_by(it => it.bytes, gamer) + @offers.sum_by(it => it.bytes, gamer)
}

pub fn State.gamers_helped_by(self, helper: Str) -> List<Text> {
  @helpers.all_with_key(it => it.helper, helper).keys().map(((gamer, _)) => gamer)
}

// Saves a change that moves files, as the one that an undo takes back.
pub fn State.rearrange(edit self, gamer: Str, from: Layout, to: Layout) {
  require not to.moves_nothing_of(from)
  claim identical(@layout_of(gamer), to)
  claim @last_changes.row(gamer) is some(row) and opened(row) == to.origins_since(from)

  @last_changes.put(gamer, Private(gamer, to.origins_since(from)))
  @layouts.put(gamer, Private(gamer, to))
  @proposals.remove(gamer)
}

// A helper's offers go with them.
pub fn State.remove_helper(edit self, gamer: Str, helper: Str) {
  claim @offers.count_by(it => it.author, (gamer, helper)) == 0
  claim every id: Text { not is_by(@offers.row((gamer, id)), helper) }
  claim every key: (Text, Text) {
    identical(@offers.row(key), (old @offers).row(key))
      or (@offers.row(key) is none and key.0 == gamer and is_by((old @offers).row(key), helper))
  }

  @helpers.remove((gamer, helper))
  keys = @offers.all_with_key(it => it.author, (gamer, helper)).keys()
  prove every key in keys { @offers.row(key) is not none }
  prove every key in keys { key.0 == gamer }
  prove every key in keys { is_by(@offers.row(key), helper) }
  for key in keys { @offers.remove(key) }
}

pub fn State.remove_file(edit self, gamer: Str, file: Str) {
  @files.remove((gamer, file))
  for (_, id) in @offers.all_with_key(it => it.file, (gamer, file)).keys() {
    invariant every key: (Text, Text) {
      @offers.row(key) is none or identical(@offers.row(key), (old @offers).row(key))
    }

    @offers.remove((gamer, id))
  }

  for (_, id) in @downloads.all_with_key(it => it.file, (gamer, file)).keys() {
    @downloads.remove((gamer, id))
  }
}

pub State is saved_state.Stored {
  keeps_members = true
  keeps_files = true

  // This runs after every change, whichever route made it. If a rule is broken, nothing is saved.
  fn rules(before: State, after: State, edit tx: Tx) {
    // A new table won't compile until it's listed here.
    State {
      costs,
      paces,
      files,
      layouts,
      proposals,
      last_changes,
      offers,
      downloads,
      helpers,
      decisions: _,
    } = after

    user = tx.user_id
    decision = after.decision_since(before)

    own_settings = costs.all_changes(before.costs, (gamer, _, _) => gamer == user)
      and helpers.all_changes(before.helpers, ((gamer, helper), _, row) => {
        gamer == user or (helper == user and row is none)
      })

    kept_own_settings = tx.keeps_rule("only the gamer sets their costs and helpers", own_settings)
    proved require kept_own_settings

    own_pace = paces.all_changes(before.paces, (gamer, _, _) => gamer == user)
    kept_own_pace = tx.keeps_rule("only the gamer sets their pace", own_pace)
    proved require kept_own_pace

    own_history = downloads.all_changes(before.downloads, ((gamer, _), _, _) => gamer == user)
    kept_own_history = tx.keeps_rule("only the gamer changes their history", own_history)
    proved require kept_own_history

    own_proposals = proposals.all_changes(before.proposals, (gamer, _, _) => gamer == user)
    kept_own_proposals =
      tx.keeps_rule("only the gamer asks for or answers a proposal", own_proposals)
    proved require kept_own_proposals

    own_last_change = last_changes.all_changes(before.last_changes, (gamer, _, _) => gamer == user)
    kept_own_last_change = tx.keeps_rule("only the gamer sets their last change", own_last_change)
    proved require kept_own_last_change

    files_only_added = files.all_changes(before.files, ((gamer, _), old_row, _) => {
      gamer == user or (before.helpers.has((gamer, user)) and old_row is none)
    })

    kept_files_only_added =
      tx.keeps_rule("a helper can only add files, and a stranger can't", files_only_added)
    proved require kept_files_only_added

    choices_only_added = layouts.all_changes(before.layouts, (gamer, old_row, new_row) => {
      (was, now) = (layout_in(old_row), layout_in(new_row))
      gamer == user or (before.helpers.has((gamer, user)) and now.only_adds_to(was))
    })

    kept_choices_only_added =
      tx.keeps_rule("a helper can't move, remove, pin or unpin a choice", choices_only_added)
    proved require kept_choices_only_added

    offers_are_fixed = offers.all_changes(before.offers, ((gamer, _), old_row, new_row) => {
      new_row is none or (old_row is none and (gamer == user or before.helpers.has((gamer, user))))
    })

    kept_offers_are_fixed =
      tx.keeps_rule("a stranger can't make an offer, and nobody can edit one", offers_are_fixed)
    proved require kept_offers_are_fixed

    offers_are_signed =
      offers.all_changes(before.offers, (_, _, new_row) => new_row is none or is_by(new_row, user))
    kept_offers_are_signed = tx.keeps_rule("an offer names its real author", offers_are_signed)
    proved require kept_offers_are_signed

    own_offers = offers.all_changes(before.offers, ((gamer, _), old_row, _) => {
      old_row is none or gamer == user or is_by(old_row, user)
    })

    kept_own_offers = tx.keeps_rule("only the gamer or its author removes an offer", own_offers)
    proved require kept_own_offers

    no_offers_left = helpers.all_changes(before.helpers, (key, _, row) => {
      row is not none or offers.count_by(it => it.author, key) == 0
    })

    kept_no_offers_left = tx.keeps_rule("a helper's offers go with them", no_offers_left)
    proved require kept_no_offers_left

    room_is_left = files.all_changes(before.files, ((gamer, _), _, row) => {
      row is none or after.is_within_quota(gamer, user)
    })
      and offers.all_changes(before.offers, ((gamer, _), _, row) => {
        row is none or after.is_within_quota(gamer, user)
      })

    kept_room_is_left =
      tx.keeps_rule("a gamer has 4 GiB, and helpers leave the last 512 MiB", room_is_left)
    proved require kept_room_is_left

    // A row with another owner would be shown to that person, and would break its gamer's menus.
    rows_are_owned = costs.all_changes(before.costs, (gamer, _, row) => belongs_to(row, gamer))
      and paces.all_changes(before.paces, (gamer, _, row) => belongs_to(row, gamer))
      and files.all_changes(before.files, ((gamer, _), _, row) => belongs_to(row, gamer))
      and layouts.all_changes(before.layouts, (gamer, _, row) => belongs_to(row, gamer))
      and proposals.all_changes(before.proposals, (gamer, _, row) => belongs_to(row, gamer))
      and last_changes.all_changes(before.last_changes, (gamer, _, row) => belongs_to(row, gamer))
      and offers.all_changes(before.offers, ((gamer, _), _, row) => belongs_to(row, gamer))
      and downloads.all_changes(before.downloads, ((gamer, _), _, row) => belongs_to(row, gamer))

    kept_rows_are_owned = tx.keeps_rule("a row belongs to the gamer in its key", rows_are_owned)
    proved require kept_rows_are_owned

    // This takes two tests, since it can be broken from either table.
    is_in_menus = files.all_changes(before.files, ((gamer, id), _, file) => {
      // A deleted account's files go a few at a time, and its layout follows. This comes first,
      // since a full server may have no room to read that layout.
      if file is none and decision is some(:leave) { return true }

      layout_in(layouts.get(gamer)).has(id) == (file is not none)
    })
      and layouts.all_changes(before.layouts, (gamer, old_row, new_row) => {
        (was, now) = (layout_in(old_row), layout_in(new_row))
        was.routes.all((id, _) => now.has(id) or not files.has((gamer, id)))
          and now.routes.all((id, _) => was.has(id) or files.has((gamer, id)))
      })

    kept_is_in_menus = tx.keeps_rule("the menus hold exactly the gamer's files", is_in_menus)
    proved require kept_is_in_menus

    // A proposal that was stored before there was a limit can still be accepted, and an undo can
    // give a file back a route from then.
    routes_are_short = proposals.all_changes(before.proposals, (gamer, _, new_row) => {
      planned = opened(new_row else return true).layout
      planned.adds_no_deep_route_to(layout_in(before.layouts.get(gamer)))
    })
      and layouts.all_changes(before.layouts, (gamer, old_row, new_row) => {
        now = layout_in(new_row)
        now.adds_no_deep_route_to(layout_in(old_row))
          or (before.proposals.get(gamer) is some(row) and opened(row).layout.routes == now.routes)
          or (decision is some(:undo) and before.is_undone_in(gamer, now))
      })

    kept_routes_are_short = tx.keeps_rule("a new route has at most 40 positions", routes_are_short)
    proved require kept_routes_are_short

    // The rules above let only the gamer do what follows. These say that they have to ask for it.
    pins_hold = layouts.all_changes(before.layouts, (_, old_row, new_row) => {
      (was, now) = (layout_in(old_row), layout_in(new_row))
      (new_row is none and decision is some(:leave))
        or was.pinned.all(id => now.routes.get(id) == was.routes.get(id))
    })

    kept_pins_hold = tx.keeps_rule("a pinned file keeps its route", pins_hold)
    proved require kept_pins_hold

    unpins_were_asked = layouts.all_changes(before.layouts, (_, old_row, new_row) => {
      (was, now) = (layout_in(old_row), layout_in(new_row))
      new_row is none or was.pinned.all(id => now.pinned.has(id) or decision == some(:unpin(id)))
    })

    kept_unpins_were_asked =
      tx.keeps_rule("a pin stays until the gamer unpins it", unpins_were_asked)
    proved require kept_unpins_were_asked

    moves_were_asked = layouts.all_changes(before.layouts, (gamer, old_row, new_row) => {
      (was, now) = (layout_in(old_row), layout_in(new_row))
      now.moves_nothing_of(was)
        or (decision is some(:move(file, route)) and now.only_moves(was, file, route))
        or (decision is some(:undo) and before.is_undone_in(gamer, now))
        or (before.proposals.get(gamer) is some(row)
          and decision == some(:accept_proposal(opened(row).id))
          and opened(row).layout.routes == now.routes)
    })

    kept_moves_were_asked = tx.keeps_rule(
      "files move only by hand, by an undo, or as the proposal that the gamer accepts says",
      moves_were_asked,
    )
    proved require kept_moves_were_asked

    losses_were_asked = files.all_changes(before.files, (key, old_row, new_row) => {
      was = opened(old_row else return true)
      now = opened(new_row else return decision is some(:leave) or decision == some(:delete(key.1)))
      if now.current == was.current and now.previous == was.previous { return true }

      asked =
        before.version_asked_for(decision, key, was, now.current.content, tx) else return false
      (now.current == asked and now.previous == was.current)
        or (asked.repeats(was.current)
          and now.current == Version { ..was.current, content: asked.content }
          and now.previous == was.previous)
    })

    kept_losses_were_asked =
      tx.keeps_rule("a file is replaced or deleted only as the gamer asks", losses_were_asked)
    proved require kept_losses_were_asked

    repeats_lose_nothing = files.all_changes(before.files, (_, old_row, new_row) => {
      (was, now) = (opened(old_row else return true), opened(new_row else return true))
      now.previous == was.previous or now.current.content.sha256 != was.current.content.sha256
    })

    kept_repeats_lose_nothing =
      tx.keeps_rule("the earlier version stays until the contents change", repeats_lose_nothing)
    proved require kept_repeats_lose_nothing

    // The number of switches is among the costs, and changes a pinned file's presses.
    settings_were_asked = costs.all_changes(before.costs, (_, _, new_row) => {
      decision == some(if new_row is some(row) { :set_costs(opened(row)) } else { :leave })
    })
      and helpers.all_changes(before.helpers, ((_, helper), _, new_row) => {
        new_row is none or decision == some(:invite(helper))
      })

    kept_settings_were_asked = tx.keeps_rule(
      "costs are set and helpers are added only as the gamer asks",
      settings_were_asked,
    )
    proved require kept_settings_were_asked

    pace_was_asked = paces.all_changes(before.paces, (_, _, new_row) => {
      decision == some(if new_row is some(row) { :set_pace(opened(row)) } else { :leave })
    })

    kept_pace_was_asked = tx.keeps_rule("the pace is set only as the gamer asks", pace_was_asked)
    proved require kept_pace_was_asked

    // The history, the costs and the pace can change while a proposal waits, so this takes two
    // tests.
    proposals_pay_off = proposals.all_changes(before.proposals, (gamer, _, new_row) => {
      before.pays_off(gamer, opened(new_row else return true).layout)
    })
      and layouts.all_changes(before.layouts, (gamer, old_row, new_row) => {
        if decision is some(:move(_, _) | :undo) { return true }

        now = layout_in(new_row)
        now.moves_nothing_of(layout_in(old_row)) or before.pays_off(gamer, now)
      })

    kept_proposals_pay_off =
      tx.keeps_rule("a proposal has a net saving within the pace", proposals_pay_off)
    proved require kept_proposals_pay_off

    // This takes two tests, since it can be broken from either table.
    change_is_remembered = layouts.all_changes(before.layouts, (gamer, old_row, new_row) => {
      if decision is some(:undo) { return not last_changes.has(gamer) }

      (was, now) = (layout_in(old_row), layout_in(new_row))
      now.moves_nothing_of(was)
        or (last_changes.get(gamer) is some(row) and opened(row) == now.origins_since(was))
    })
      and last_changes.all_changes(before.last_changes, (gamer, _, new_row) => {
        if new_row is none and decision is some(:leave) { return true }

        now = layout_in(layouts.get(gamer))
        if new_row is none {
          decision is some(:undo) and before.is_undone_in(gamer, now)
        } else {
          not now.moves_nothing_of(layout_in(before.layouts.get(gamer)))
        }
      })

    kept_change_is_remembered =
      tx.keeps_rule("the last change is remembered until it's undone", change_is_remembered)
    proved require kept_change_is_remembered

    undo_stays_open = layouts.all_changes(before.layouts, (gamer, old_row, new_row) => {
      (was, now) = (layout_in(old_row), layout_in(new_row))
      now.routes.all((id, route) => {
        was.has(id) or not was.would_block(origins_in(before.last_changes.get(gamer)), route)
      })
    })

    kept_undo_stays_open = tx.keeps_rule("no new file is in an undo's way", undo_stays_open)
    proved require kept_undo_stays_open
  }
}

fn State.is_within_quota(self, gamer: Str, user: Str) -> Bool {
  @bytes_of(gamer) <= if user == gamer { quota } else { quota_for_helpers }
}

// The version that the decision puts in place of the file that's stored under `key`. The rules
// can't see a request's body, so they take it to be `upload`.
fn State.version_asked_for(
  self,
  decision: Decision?,
  key: (Text, FileId),
  file: GameFile,
  upload: attachments.File,
  tx: Tx,
) -> Version? {
  (gamer, id) = key
  match decision {
    some(:overwrite(named)) if named == id => Version.of(upload, tx)
    some(:restore(named)) if named == id => file.previous
    some(:accept_offer(offer_id)) => {
      offer = opened(try @offers.get((gamer, offer_id)))
      if offer.file == id { offer.version } else { none }
    }
    else => none
  }
}

// Whether `layout` is the gamer's stored one with all of their last change taken back.
fn State.is_undone_in(self, gamer: Str, layout: Layout) -> Bool {
  origins = opened(@last_changes.get(gamer) else return false)
  layout.only_moves_back(layout_in(@layouts.get(gamer)), origins)
}

// Whether `planned` has no more moves than the gamer's stored pace allows, and saves more effort
// than they cost to relearn, by the stored history and costs. It has to have the same files, since
// leaving one out would make its downloads seem free.
fn State.pays_off(self, gamer: Str, planned: Layout) -> Bool {
  claim result == @may_propose(gamer, planned)

  // Whatever the pace, the total effort falls.
  claim if result {
    @effort_in(gamer, planned) < @effort_in(gamer, @layout_of(gamer))
  }

  (current, pace) = (layout_in(@layouts.get(gamer)), pace_in(@paces.get(gamer)))
  (history, costs) = (history_in(self, gamer), costs_in(@costs.get(gamer)))
  moves = current.moves_to(planned)
  current.can_become(planned)
    and moves <= pace.max_moves
    and planner.total_effort(planned.routes, history, costs) + pace.relearn * moves
      < planner.total_effort(current.routes, history, costs)
}
