// The routes for a gamer's controller profiles and saved games.
import error
import format
import json { Json }
import server/attachments
import server/http { Created, Reply, Request, Response, SignedIn }
import server/members { Members }
import server/private_rows { Private }
import server/rules
import server/saved_state { Tx }
import server/verbs { Verbs }
import ./access { Viewer }
import ./effort { Step, steps_for }
import ./layout { FileId, Layout, Route }
import ./names { NewName }
import ./state { database, GameFile, Kind, State, Version }

pub const max_file_bytes = 256 << 20
const max_files = 1_000

pub const upload_options: http.Options = http.Options {
  max_body: max_file_bytes,
  stream_body: true,
}

pub fn add_routes(edit router: http.Router<Text>) {
  router.read("GET /gamers/:gamer/files", list)
  router.read("GET /gamers/:gamer/files/:id", show)
  router.stream("GET /gamers/:gamer/files/:id/content", fetch)
  router.with(upload_options, group => {
    group.write_stream("POST /gamers/:gamer/files", upload)
    group.write_stream("PUT /gamers/:gamer/files/:id/content", overwrite)
  })

  router.write("POST /gamers/:gamer/files/:id/restore", restore)
  router.write("DELETE /gamers/:gamer/files/:id", delete)
  router.write("PUT /gamers/:gamer/files/:id/pin", pin)
  router.write("DELETE /gamers/:gamer/files/:id/pin", unpin)
}

pub data VersionView { size: Int, sha256: Text, uploaded_by: Text, uploaded_at: Moment }
pub VersionView is Json

pub fn view_version(version: Version) -> VersionView {
  VersionView {
    size: version.content.blob.size,
    sha256: version.content.sha256,
    uploaded_by: version.uploaded_by,
    uploaded_at: version.uploaded_at,
  }
}

pub data FileView {
  id: FileId,
  name: Text,
  kind: Kind,
  route: Route,
  pinned: Bool,
  current: VersionView,
  previous: VersionView?,
}

pub FileView is Json

fn view_file(id: Str, file: GameFile, layout: Layout) -> FileView {
  FileView {
    id,
    name: file.name,
    kind: file.kind,
    route: layout.route_of(id),
    pinned: layout.pinned.has(id),
    current: view_version(file.current),
    previous: file.previous.map(version => view_version(version)),
  }
}

pub data FileList { files: List<FileView> }
pub FileList is Json

fn list(caller: SignedIn<Text>, request: Request, gamer: Str) -> FileList {
  access.read(request, (state, members) => read_files(state, members, caller, gamer))
}

pub fn read_files(state: State, members: Members, caller: SignedIn<Text>, gamer: Str) -> FileList {
  viewer = access.viewer_for(state, members, caller, gamer, :helpers_too)
  layout = viewer.layout(state)
  FileList { files: viewer.files(state).map((id, file) => view_file(id, file, layout)) }
}

pub data FileDetails { file: format.Flat<FileView>, presses: List<Step> }
pub FileDetails is Json

fn show(caller: SignedIn<Text>, request: Request, gamer: Str, id: Str) -> FileDetails {
  access.read(request, (state, members) => read_file(state, members, caller, gamer, id))
}

pub fn read_file(
  state: State,
  members: Members,
  caller: SignedIn<Text>,
  gamer: Str,
  id: Str,
) -> FileDetails {
  // Only the file's route and the number of switches decide its presses.
  claim if succeeds {
    state.layout_of(gamer).routes.get(id) is some(route)
      and result.presses == steps_for(route, state.costs_of(gamer).switches)
  }

  viewer = access.viewer_for(state, members, caller, gamer, :helpers_too)
  file = view_file(id, viewer.file(state, id), viewer.layout(state))
  presses = viewer.costs(state).steps(file.route)
  FileDetails { file: format.Flat(file), presses }
}

fn fetch(caller: SignedIn<Text>, edit out: http.Stream, request: Request, gamer: Str, id: Str) {
  send(request, edit out, (state, members) => read_content(state, members, caller, gamer, id))
}

// Returns the file's name, and the version to send.
pub fn read_content(
  state: State,
  members: Members,
  caller: SignedIn<Text>,
  gamer: Str,
  id: Str,
) -> (Text, Version) {
  file = access.viewer_for(state, members, caller, gamer, :helpers_too).file(state, id)
  (file.name, file.current)
}

// Sends the version that `find` returns. A change can free that before it's opened, and then `find`
// is asked again. Once it's open, it arrives whole.
pub fn send(
  request: Request,
  edit out: http.Stream,
  find: pure fn(State, Members) -> (Text, Version) fails error.Error,
) {
  (folder, media_type) = (database.upload_folder(), "application/octet-stream")
  loop {
    (name, version) = access.read(request, find)
    attachments.send(request, folder, version.content, media_type, name, edit out) catch failure {
      has_begun = out.status() != 0
      if has_begun or access.read(request, find).1 == version { fail failure }
      continue
    }

    return
  }
}

data NewFile is http.Query { name: NewName, kind: Kind }

fn upload(
  caller: SignedIn<Text>,
  edit out: http.Stream,
  request: Request,
  gamer: Str,
  new: NewFile,
) {
  access.refuse_strangers(request, caller, gamer)
  attachments.receive(
    request,
    rules.caller(caller),
    database.upload_folder(),
    max_file_bytes,
    edit out,
    database,
    (state, tx) => {
      viewer = access.writer_for(state, tx, gamer, :helpers_too)
      check_room_for(state, viewer, new)
      viewer.upload_owner()
    },
    (state, tx, content) => {
      viewer = access.writer_for(state, tx, gamer, :helpers_too)
      id = tx.new_id()
      file = GameFile { name: new.name, kind: new.kind, current: Version.of(content, tx) }

      var layout = viewer.layout(state)
      route = viewer.route_for_new_file(state, layout)
      spec (earlier, chosen) = (layout, route)
      if not layout.add(id, route) { panic("a new file's id and route are free") }

      // The only new route is the one that was chosen to leave the undo open.
      prove every other, its in layout.routes { earlier.has(other) or its == chosen }

      state.files.insert((gamer, id), Private(gamer, file))
      state.layouts.put(gamer, Private(gamer, layout))
      viewer.check_quota(state)
      Created(view_file(id, file, layout)).respond()
    },
  )
}

fn check_room_for(state: State, viewer: Viewer, new: NewFile) {
  if state.has_file_named(viewer.gamer(), new.kind, new.name) {
    fail error.conflict("There's already a file of that name and kind.", code: "name_taken")
  }

  if state.files.count_under(viewer.gamer()) >= max_files {
    fail error.conflict("A gamer can have at most {max_files} files.", code: "too_many_files")
  }
}

fn overwrite(caller: SignedIn<Text>, edit out: http.Stream, request: Request, gamer: Str, id: Str) {
  claim before State.decide(_, decision) { decision == :overwrite(id) }

  attachments.receive(
    request,
    rules.caller(caller),
    database.upload_folder(),
    max_file_bytes,
    edit out,
    database,
    (state, tx) => {
      viewer = access.writer_for(state, tx, gamer, :gamer_only)
      _ = viewer.file(state, id)
      viewer.upload_owner()
    },
    (state, tx, content) => {
      state.decide(:overwrite(id))
      replace_version(edit state, tx, gamer, id, Version.of(content, tx))
    },
  )
}

fn restore(caller: SignedIn<Text>, request: Request, gamer: Str, id: Str) -> Response {
  claim before State.decide(_, decision) { decision == :restore(id) }

  database.write(request, caller, (state, tx) => {
    file = access.writer_for(state, tx, gamer, :gamer_only).file(state, id)
    previous = file.previous
      else fail error.conflict("The file has never been replaced.", code: "no_previous")
    state.decide(:restore(id))

    // An early release kept a repeat as the earlier version. Its copy may be damaged, and putting
    // it in place would free the one that works.
    version = if previous.repeats(file.current) { file.current } else { previous }
    replace_version(edit state, tx, gamer, id, version)
  })
}

pub fn replace_version(
  edit state: State,
  tx: Tx,
  gamer: Str,
  id: Str,
  version: Version,
) -> Response {
  viewer = access.writer_for(state, tx, gamer, :gamer_only)
  var file = viewer.file(state, id)
  file.replace_with(version)
  state.files.put((gamer, id), Private(gamer, file))
  viewer.check_quota(state)
  http.json_of(200, view_file(id, file, viewer.layout(state)))
}

fn delete(caller: SignedIn<Text>, request: Request, gamer: Str, id: Str) -> Response {
  claim before State.decide(_, decision) { decision == :delete(id) }

  database.write(request, caller, (state, tx) => {
    var layout = access.writer_for(state, tx, gamer, :gamer_only).layout(state)
    if not layout.has(id) { fail error.not_found() }
    if not layout.remove(id) { fail error.conflict("Unpin the file first.", code: "pinned") }

    state.decide(:delete(id))
    state.remove_file(gamer, id)
    state.layouts.put(gamer, Private(gamer, layout))
    http.empty(204)
  })
}

fn pin(caller: SignedIn<Text>, request: Request, gamer: Str, id: Str) -> Response {
  database.write(request, caller, (state, tx) => set_pinned(edit state, tx, gamer, id, true))
}

fn unpin(caller: SignedIn<Text>, request: Request, gamer: Str, id: Str) -> Response {
  claim before State.decide(_, decision) { decision == :unpin(id) }

  database.write(request, caller, (state, tx) => {
    state.decide(:unpin(id))
    set_pinned(edit state, tx, gamer, id, false)
  })
}

fn set_pinned(edit state: State, tx: Tx, gamer: Str, id: Str, is_pinned: Bool) -> Response {
  var layout = access.writer_for(state, tx, gamer, :gamer_only).layout(state)
  if not layout.has(id) { fail error.not_found() }

  layout.set_pinned(id, is_pinned)
  state.layouts.put(gamer, Private(gamer, layout))
  http.empty(204)
}
