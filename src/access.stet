// Who may do what. Handlers look inside rows only through a Viewer, and don't test the caller
// themselves.
import error
import server/http { Request, SignedIn }
import server/members { Members }
import server/private_rows { Private, Reader }
import server/saved_state { Tx }
import ./effort { Costs, Pace, default_costs, default_pace }
import ./layout { FileId, Layout, Origins, Route }
import ./new_files
import ./state { database, Download, GameFile, Offer, Proposal, State, quota, quota_for_helpers }

// The right to work with one gamer's rows.
pub check Viewer { reader: Reader, pub readonly is_gamer: Bool }

// Who may make a request. `gamer_or` lets in the one helper that it names.
pub type Allowed = gamer_only | gamer_or(Text) | helpers_too

// Like `database.read`, but also passes the members, which `viewer_for` needs.
pub fn read<T: Copy + Owned>(
  request: Request,
  reply: pure fn(State, Members) -> T fails error.Error,
) -> T {
  members = database.members()
  database.read(request, state => reply(state, members.value))
}

// For a read.
pub fn viewer_for(
  state: State,
  members: Members,
  caller: SignedIn<Text>,
  gamer: Str,
  allowed: Allowed,
) -> Viewer {
  claim if succeeds { caller.id == gamer or state.helpers.has((gamer, caller.id)) }
  claim if succeeds {
    result.reader.owner == gamer and result.is_gamer == (caller.id == gamer)
  }

  claim succeeds == lets_in(state, members, caller.id, gamer, allowed)

  admit(state, members, caller.id, gamer, allowed)
}

// For a change. A handler can't set who a change is for, and the rules see the same person.
pub fn writer_for(state: State, tx: Tx, gamer: Str, allowed: Allowed) -> Viewer {
  claim if succeeds {
    tx.user_id == gamer or state.helpers.has((gamer, tx.user_id))
  }

  claim if succeeds {
    result.reader.owner == gamer and result.is_gamer == (tx.user_id == gamer)
  }

  claim succeeds == lets_in(state, tx.members, tx.user_id, gamer, allowed)

  admit(state, tx.members, tx.user_id, gamer, allowed)
}

// A retry gets its stored response without running its change, so a write that sends a helper any
// of the gamer's data calls this first.
pub fn refuse_strangers(request: Request, caller: SignedIn<Text>, gamer: Str) {
  read(request, (state, members) => { _ = viewer_for(state, members, caller, gamer, :helpers_too) })
}

spec fn lets_in(state: State, members: Members, user: Text, gamer: Text, allowed: Allowed) -> Bool {
  user == gamer
    or (state.helpers.row((gamer, user)) is not none
      and members.get(gamer) is not none
      and (allowed is :helpers_too or allowed == :gamer_or(user)))
}

// A stranger gets 404, as if the gamer didn't exist.
fn admit(state: State, members: Members, user: Str, gamer: Str, allowed: Allowed) -> Viewer {
  if user != gamer {
    // A deleted account's invitations stay until `State.remove_member` gets to them.
    if not state.helpers.has((gamer, user)) or members.get(gamer) is none { fail error.not_found() }

    is_allowed = match allowed {
      :gamer_only => false
      :gamer_or(helper) => helper == user
      :helpers_too => true
    }

    if not is_allowed {
      fail error.forbidden("Only the gamer can do that.", code: "gamer_only")
    }
  }

  Viewer { reader: private_rows.read_as(gamer), is_gamer: user == gamer }
}

pub fn Viewer.gamer(self) -> Str { @reader.owner }

// The library limits each owner's unfinished uploads, so a gamer's helpers get an owner apart. That
// hides the gamer's total from the library, so `check_quota` limits what's stored.
pub fn Viewer.upload_owner(self) -> Text {
  if @is_gamer { @gamer() } else { "{@gamer()}-helpers" }
}

// Call this once an upload is in its row, so that any version that it pushed out isn't counted.
pub fn Viewer.check_quota(self, state: State) {
  limit = if @is_gamer { quota } else { quota_for_helpers }
  if state.bytes_of(@gamer()) > limit { fail error.new(403, code: "over_quota") }
}

fn Viewer.open<T: Copy>(self, stored: Private<T>) -> T {
  stored.read(@reader) else panic("a row under a gamer's key belongs to that gamer")
}

pub fn Viewer.costs(self, state: State) -> Costs {
  @open(state.costs.get(@gamer()) else return default_costs)
}

pub fn Viewer.pace(self, state: State) -> Pace {
  @open(state.paces.get(@gamer()) else return default_pace)
}

pub fn Viewer.layout(self, state: State) -> Layout {
  @open(state.layouts.get(@gamer()) else return Layout())
}

pub fn Viewer.proposal(self, state: State) -> Proposal? {
  proved require @is_gamer

  @open(try state.proposals.get(@gamer()))
}

// This is empty if there's no change to take back.
pub fn Viewer.last_change(self, state: State) -> Origins {
  proved require @is_gamer

  @origins(state)
}

// This is all that a helper's request gets from the last change.
pub fn Viewer.route_for_new_file(self, state: State, layout: Layout) -> Route {
  claim not layout.would_block(state.last_change_of(@gamer()), result)

  new_files.route_for_new_file(layout, @costs(state), @origins(state))
}

fn Viewer.origins(self, state: State) -> Origins {
  @open(state.last_changes.get(@gamer()) else return Origins())
}

pub fn Viewer.file(self, state: State, id: Str) -> GameFile {
  @open(error.found(state.files.get((@gamer(), id))))
}

// Oldest first.
pub fn Viewer.files(self, state: State) -> Map<FileId, GameFile> {
  claim every id: Text {
    result.has(id) == (state.files.row((@gamer(), id)) is not none)
  }

  claim every id, file in result { state.file_of(@gamer(), id) == file }

  rows = state.files.all().under(@gamer()).to_list()
  Map.of(rows, (((_, id), stored)) => (id, @open(stored)))
}

pub fn Viewer.offer(self, state: State, id: Str) -> Offer {
  @open(error.found(state.offers.get((@gamer(), id))))
}

// Oldest first.
pub fn Viewer.offers(self, state: State) -> Map<Text, Offer> {
  rows = state.offers.all().under(@gamer()).to_list()
  Map.of(rows, (((_, id), stored)) => (id, @open(stored)))
}

// Oldest first.
pub fn Viewer.downloads(self, state: State) -> List<Download> {
  proved require @is_gamer

  state.downloads.all().under(@gamer()).values().map(stored => @open(stored))
}

// The file of each download, which is all that an effort depends on.
pub fn Viewer.history(self, state: State) -> List<FileId> {
  proved require @is_gamer
  claim result == state.history_of(@gamer())

  @downloads(state).map(download => download.file)
}

pub fn Viewer.helpers(self, state: State) -> List<Text> {
  proved require @is_gamer

  state.helpers.all().under(@gamer()).keys().map(((_, helper)) => helper)
}
