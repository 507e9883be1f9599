// Who may do what. Handlers look inside rows only through a Viewer, and don't test the caller
// themselves.
import error
import server/http { SignedIn }
import server/private_rows { Private, Reader }
import server/saved_state { Tx }
import ./effort { Costs, default_costs }
import ./layout { FileId, Layout }
import ./state { GameFile, State }

// The right to work with one gamer's rows.
pub check Viewer { reader: Reader }

// For a read.
pub fn viewer_for(caller: SignedIn<Text>, gamer: Str) -> Viewer { admit(caller.id, gamer) }

// For a change. A handler can't set who a change is for, and the rules see the same person.
pub fn writer_for(tx: Tx, gamer: Str) -> Viewer { admit(tx.user_id, gamer) }

// A stranger gets 404, as if the gamer didn't exist.
fn admit(user: Str, gamer: Str) -> Viewer {
  claim succeeds == (user == gamer)
  claim if succeeds { result.reader.owner == gamer }

  if user != gamer { fail error.not_found() }
  Viewer { reader: private_rows.read_as(gamer) }
}

pub fn Viewer.gamer(self) -> Str { @reader.owner }

fn Viewer.open<T: Copy>(self, stored: Private<T>) -> T {
  stored.read(@reader) else panic("a row under a gamer's key belongs to that gamer")
}

pub fn Viewer.costs(self, state: State) -> Costs {
  @open(state.costs.get(@gamer()) else return default_costs)
}

pub fn Viewer.layout(self, state: State) -> Layout {
  @open(state.layouts.get(@gamer()) else return Layout())
}

pub fn Viewer.file(self, state: State, id: Str) -> GameFile {
  @open(error.found(state.files.get((@gamer(), id))))
}

// Oldest first.
pub fn Viewer.files(self, state: State) -> Map<FileId, GameFile> {
  var files = Map<FileId, GameFile>()
  for row in state.files.all().under(@gamer()) { files[row.key().1] = @open(row.value()) }
  files
}
