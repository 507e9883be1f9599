// The routes for the downloads that the menus are arranged by.
import json { Json }
import server/http { Request, SignedIn }
import server/members { Members }
import server/private_rows { Private }
import server/verbs { Verbs }
import ./access
import ./files
import ./layout { FileId }
import ./state { database, Download, State }

const history_size = 1_000

pub fn add_routes(edit router: http.Router<Text>) {
  router.write_stream("POST /gamers/:gamer/files/:id/download", download)
  router.read("GET /gamers/:gamer/history", list)
}

// The download is recorded before the file is sent. The gamer has already worked the menus by then,
// so it counts even if the transfer breaks.
fn download(caller: SignedIn<Text>, edit out: http.Stream, request: Request, gamer: Str, id: Str) {
  _ = database.write(request, caller, (state, tx) => {
    _ = access.writer_for(state, tx, gamer, :gamer_only).file(state, id)
    tx.allow_when_full()
    record(edit state, gamer, tx.new_id(), Download { file: id, at: tx.now })
    http.empty(204)
  })

  files.send(request, edit out, (state, members) => {
    file = access.viewer_for(state, members, caller, gamer, :gamer_only).file(state, id)
    (file.name, file.current)
  })
}

// Ids are made in order, so a gamer's first row is their oldest.
fn record(edit state: State, gamer: Str, id: Str, download: Download) {
  if state.downloads.count_under(gamer) >= history_size {
    _ = state.downloads.remove_range(:under(gamer), limit: 1)
  }

  state.downloads.insert((gamer, id), Private(gamer, download))
}

pub data DownloadView { file: FileId, at: Moment }
pub data History { downloads: List<DownloadView> }
pub History is Json

fn list(caller: SignedIn<Text>, request: Request, gamer: Str) -> History {
  access.read(request, (state, members) => read_history(state, members, caller, gamer))
}

pub fn read_history(state: State, members: Members, caller: SignedIn<Text>, gamer: Str) -> History {
  downloads = access.viewer_for(state, members, caller, gamer, :gamer_only).downloads(state)
  History {
    downloads: downloads.map(download => DownloadView { file: download.file, at: download.at }),
  }
}
