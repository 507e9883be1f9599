// The stored data, and the rules that it follows. Rows are kept in memory, and each change is
// synced to a log on disk before its response is sent.
part state/reading
part state/removal
part state/setting_rules
part state/file_rules
part state/menu_rules
part proofs/state

import json { Json }
import server/attachments
import server/private_rows { Private }
import server/saved_state { Tx }
import server/store
import ./effort { Costs, Pace, default_costs, default_pace }
import ./layout { FileId, Layout, Origins, Route, moves_between }
import ./names { FileName }
import ./planner

pub type Kind = profile | save
pub Kind is Json

// One upload of a file's contents.
pub data Version { content: attachments.File, uploaded_by: Text, uploaded_at: Moment }

pub fn Version.of(content: attachments.File, tx: Tx) -> Version {
  Version { content, uploaded_by: tx.user_id, uploaded_at: tx.now }
}

fn Version.size(self) -> Size { @content.blob.size }

pub fn Version.repeats(self, other: Version) -> Bool { @content.sha256 == other.content.sha256 }

pub data GameFile { name: FileName, kind: Kind, current: Version, previous: Version? = none }

// The last version is kept, because a profile that doesn't work can lock its gamer out of a game.
// A repeat only renews the stored copy, so a switch that fires twice doesn't push that version out.
pub fn GameFile.replace_with(edit self, version: Version) {
  claim @current.content == version.content
  claim if version.repeats(old @current) {
    @current == Version { ..old @current, content: version.content } and @previous == old @previous
  } else {
    @current == version and @previous == old @current
  }

  if version.repeats(@current) {
    @current.content = version.content
  } else {
    @previous = @current
    @current = version
  }
}

// A name is indexed with its gamer and its kind. An upload's `visible_name` has to be new, but
// files that are already stored may share one.
pub data FileIndexes {
  name: store.Index<(Text, Text, Text)>,
  visible_name: store.Index<(Text, Text, Text)>,
  bytes: store.Index<Text>,
}

pub FileIndexes is store.Indexes<(Text, FileId), Private<GameFile>> {
  fn add_keys(edit self, key: (Text, FileId), stored: Private<GameFile>) {
    file = stored.read_for_index(@name)
    @name.add_unique((key.0, file.kind.name, names.key(file.name)))
    @visible_name.add((key.0, file.kind.name, names.visible_key(file.name)))
    @bytes.add_amount(key.0, file.current.size())
    if file.previous is some(previous) { @bytes.add_amount(key.0, previous.size()) }
  }
}

// A version that waits for the gamer to accept it.
pub data Offer { file: FileId, version: Version }

// Each key begins with the gamer's id.
pub data OfferIndexes {
  file: store.Index<(Text, FileId)>,
  author: store.Index<(Text, Text)>,
  bytes: store.Index<Text>,
}

pub OfferIndexes is store.Indexes<(Text, Text), Private<Offer>> {
  fn add_keys(edit self, key: (Text, Text), stored: Private<Offer>) {
    offer = stored.read_for_index(@file)
    @file.add((key.0, offer.file))
    @author.add((key.0, offer.version.uploaded_by))
    @bytes.add_amount(key.0, offer.version.size())
  }
}

pub data Download { file: FileId, at: Moment }
pub data DownloadIndexes { file: store.Index<(Text, FileId)> }

pub DownloadIndexes is store.Indexes<(Text, Text), Private<Download>> {
  fn add_keys(edit self, key: (Text, Text), stored: Private<Download>) {
    @file.add((key.0, stored.read_for_index(@file).file))
  }
}

// A rearrangement that waits for the gamer to accept it.
pub data Proposal { id: Text, layout: Layout }

pub data HelperIndexes { helper: store.Index<Text> }

pub HelperIndexes is store.Indexes<(Text, Text), Moment> {
  fn add_keys(edit self, key: (Text, Text), _invited_at: Moment) { @helper.add(key.1) }
}

// What a gamer asked for, where that can cost them a file, a route or their privacy. The rules
// can't see a request, so its handler tells them by `State.decide`. An id is a file's, unless the
// case names something else.
pub type Decision =
  | accept_proposal(Text)
  | accept_offer(Text)
  | overwrite(FileId)
  | restore(FileId)
  | delete(FileId)
  | unpin(FileId)
  | move(FileId, Route)
  | undo
  | set_costs(Costs)
  | set_pace(Pace)
  | invite(helper: Text)
  | leave

// The number tells a decision that was made in this change from the same one made earlier.
data NumberedDecision { number: Int, decision: Decision }

const latest = "latest"

// Every key begins with the id of the gamer whose row it is. Rows are `Private`, so only
// access.stet and the rules can look inside them.
pub type State {
  pub costs: store.Table<Text, Private<Costs>> = store.Table(),
  pub paces: store.Table<Text, Private<Pace>> = store.Table(),
  pub files: store.Table<(Text, FileId), Private<GameFile>, store.InMemory, FileIndexes> =
    store.Table(),
  pub layouts: store.Table<Text, Private<Layout>> = store.Table(),
  pub proposals: store.Table<Text, Private<Proposal>> = store.Table(),
  pub last_changes: store.Table<Text, Private<Origins>> = store.Table(),
  pub offers: store.Table<(Text, Text), Private<Offer>, store.InMemory, OfferIndexes> =
    store.Table(),
  pub downloads: store.Table<(Text, Text), Private<Download>, store.InMemory, DownloadIndexes> =
    store.Table(),

  // When each helper was invited, by gamer and helper.
  pub helpers: store.Table<(Text, Text), Moment, store.InMemory, HelperIndexes> = store.Table(),

  // This has just the row `latest`, whoever's it is. It's a table so that it needn't be saved.
  decisions: store.Table<Text, NumberedDecision, store.Unsaved> = store.Table(),
}

pub State is store.Tables

pub fn State.new() -> State { State {} }

pub const database = saved_state.Database<State>.new()

// Tells the rules what the user of this change has asked for. A change gets one decision, and
// main.stet lists the handlers that may make one.
pub fn State.decide(edit self, take decision: Decision) {
  number = (@decisions.get(latest)?.number else 0) + 1
  @decisions.put(latest, NumberedDecision { number, decision })
}

fn State.decision_since(self, before: State) -> Decision? {
  made = try @decisions.get(latest)
  if made.number == before.decisions.get(latest)?.number { none } else { made.decision }
}

pub fn State.has_file_named(self, gamer: Str, kind: Kind, name: Str) -> Bool {
  @files.count_by(it => it.visible_name, (gamer, kind.name, names.visible_key(name))) > 0
}

pub const quota = 4 << 30

// Helpers can't take a gamer's total above this, so that the gamer has room to save.
pub const quota_for_helpers = quota - (512 << 20)

// The total of a gamer's files, earlier versions and offers, whoever uploaded them.
pub fn State.bytes_of(self, gamer: Str) -> Int {
  @files.sum_by(it => it.bytes, gamer) + @offers.sum_by(it => it.bytes, gamer)
}

pub fn State.gamers_helped_by(self, helper: Str) -> List<Text> {
  @helpers.all_with_key(it => it.helper, helper).keys().map(((gamer, _)) => gamer)
}

// Saves a change that moves files, as the one that an undo takes back.
pub fn State.rearrange(edit self, gamer: Str, from: Layout, to: Layout) {
  require not to.moves_nothing_of(from)
  claim identical(@layout_of(gamer), to)
  claim @last_changes.row(gamer) is some(row) and opened(row) == to.origins_since(from)

  @last_changes.put(gamer, Private(gamer, to.origins_since(from)))
  @layouts.put(gamer, Private(gamer, to))
  @proposals.remove(gamer)
}

// Saves the layout that taking back the last change gives. An undo isn't a change to take back.
pub fn State.undo_to(edit self, gamer: Str, layout: Layout) {
  @last_changes.remove(gamer)
  @layouts.put(gamer, Private(gamer, layout))
  @proposals.remove(gamer)
}

// A helper's offers go with them.
pub fn State.remove_helper(edit self, gamer: Str, helper: Str) {
  claim @offers.count_by(it => it.author, (gamer, helper)) == 0
  claim every id: Text { not is_by(@offers.row((gamer, id)), helper) }
  claim every key: (Text, Text) {
    identical(@offers.row(key), (old @offers).row(key))
      or (@offers.row(key) is none and key.0 == gamer and is_by((old @offers).row(key), helper))
  }

  @helpers.remove((gamer, helper))
  keys = @offers.all_with_key(it => it.author, (gamer, helper)).keys()
  prove every key in keys { @offers.row(key) is not none }
  prove every key in keys { key.0 == gamer }
  prove every key in keys { is_by(@offers.row(key), helper) }
  for key in keys { @offers.remove(key) }
}

pub fn State.remove_file(edit self, gamer: Str, file: Str) {
  @files.remove((gamer, file))
  for (_, id) in @offers.all_with_key(it => it.file, (gamer, file)).keys() {
    invariant every key: (Text, Text) {
      @offers.row(key) is none or identical(@offers.row(key), (old @offers).row(key))
    }

    @offers.remove((gamer, id))
  }

  for (_, id) in @downloads.all_with_key(it => it.file, (gamer, file)).keys() {
    @downloads.remove((gamer, id))
  }
}

pub State is saved_state.Stored {
  keeps_members = true
  keeps_files = true

  // This runs after every change, whichever route made it. If a rule is broken, nothing is saved.
  // Each table's own rules are in its `check_` function.
  fn rules(before: State, after: State, edit tx: Tx) {
    // A new table won't compile until it's listed here.
    State {
      costs,
      paces,
      helpers: _,
      files,
      offers,
      downloads,
      layouts,
      proposals,
      last_changes,
      decisions: _,
    } = after

    // A row with another owner would be shown to that person, and would break its gamer's menus.
    rows_are_owned = costs.all_changes(before.costs, (gamer, _, row) => belongs_to(row, gamer))
      and paces.all_changes(before.paces, (gamer, _, row) => belongs_to(row, gamer))
      and files.all_changes(before.files, ((gamer, _), _, row) => belongs_to(row, gamer))
      and offers.all_changes(before.offers, ((gamer, _), _, row) => belongs_to(row, gamer))
      and downloads.all_changes(before.downloads, ((gamer, _), _, row) => belongs_to(row, gamer))
      and layouts.all_changes(before.layouts, (gamer, _, row) => belongs_to(row, gamer))
      and proposals.all_changes(before.proposals, (gamer, _, row) => belongs_to(row, gamer))
      and last_changes.all_changes(before.last_changes, (gamer, _, row) => belongs_to(row, gamer))

    // Keep this rule here. Without one of its own, `rules` would have to prove the others for any
    // two states, and not just for the changes that routes make.
    kept_rows_are_owned = tx.keeps_rule("a row belongs to the gamer in its key", rows_are_owned)
    proved require kept_rows_are_owned

    decision = after.decision_since(before)
    check_costs(before, after, decision, edit tx)
    check_paces(before, after, decision, edit tx)
    check_helpers(before, after, decision, edit tx)
    check_files(before, after, decision, edit tx)
    check_offers(before, after, edit tx)
    check_downloads(before, after, edit tx)
    check_layouts(before, after, decision, edit tx)
    check_proposals(before, after, edit tx)
    check_last_changes(before, after, decision, edit tx)
  }
}
