// The routes for replacements that helpers offer, which change nothing until the gamer accepts.
//
// An offer can't be edited, so what the gamer accepts is exactly what they looked at.
import error
import json { Json }
import server/attachments
import server/http { Created, Reply, Request, Response, SignedIn }
import server/members { Members }
import server/private_rows { Private }
import server/rules
import server/verbs { Verbs }
import ./access
import ./files { VersionView }
import ./layout { FileId }
import ./state { database, GameFile, Offer, State, Version }

const max_offers = 1_000

pub fn add_routes(edit router: http.Router<Text>) {
  router.with(files.upload_options, group => {
    group.write_stream("POST /gamers/:gamer/files/:id/offers", create)
  })

  router.read("GET /gamers/:gamer/offers", list)
  router.stream("GET /gamers/:gamer/offers/:id/content", fetch)
  router.write("POST /gamers/:gamer/offers/:id/accept", accept)
  router.write("DELETE /gamers/:gamer/offers/:id", drop)
}

pub data OfferView { id: Text, file: FileId, name: Text, version: VersionView }
pub OfferView is Json

fn view_offer(id: Str, offer: Offer, file: GameFile) -> OfferView {
  OfferView { id, file: offer.file, name: file.name, version: files.view_version(offer.version) }
}

fn create(caller: SignedIn<Text>, edit out: http.Stream, request: Request, gamer: Str, id: Str) {
  access.refuse_strangers(request, caller, gamer)
  attachments.receive(
    request,
    rules.caller(caller),
    database.upload_folder(),
    files.max_file_bytes,
    edit out,
    database,
    (state, tx) => {
      viewer = access.writer_for(state, tx, gamer, :helpers_too)
      _ = viewer.file(state, id)
      if state.offers.count_under(gamer) >= max_offers {
        fail error.conflict("At most {max_offers} offers can wait.", code: "too_many_offers")
      }

      viewer.upload_owner()
    },
    (state, tx, content) => {
      viewer = access.writer_for(state, tx, gamer, :helpers_too)
      offer_id = tx.new_id()
      offer = Offer { file: id, version: Version.of(content, tx) }
      state.offers.insert((gamer, offer_id), Private(gamer, offer))
      viewer.check_quota(state)
      Created(view_offer(offer_id, offer, viewer.file(state, id))).respond()
    },
  )
}

pub data OfferList { offers: List<OfferView> }
pub OfferList is Json

fn list(caller: SignedIn<Text>, request: Request, gamer: Str) -> OfferList {
  access.read(request, (state, members) => read_offers(state, members, caller, gamer))
}

pub fn read_offers(
  state: State,
  members: Members,
  caller: SignedIn<Text>,
  gamer: Str,
) -> OfferList {
  viewer = access.viewer_for(state, members, caller, gamer, :helpers_too)
  OfferList {
    offers: viewer.offers(state)
      .map((id, offer) => view_offer(id, offer, viewer.file(state, offer.file))),
  }
}

fn fetch(caller: SignedIn<Text>, edit out: http.Stream, request: Request, gamer: Str, id: Str) {
  files.send(request, edit out, (state, members) => read_content(state, members, caller, gamer, id))
}

// Returns the name of the offer's file, and the version to send.
pub fn read_content(
  state: State,
  members: Members,
  caller: SignedIn<Text>,
  gamer: Str,
  id: Str,
) -> (Text, Version) {
  viewer = access.viewer_for(state, members, caller, gamer, :helpers_too)
  offer = viewer.offer(state, id)
  (viewer.file(state, offer.file).name, offer.version)
}

fn accept(caller: SignedIn<Text>, request: Request, gamer: Str, id: Str) -> Response {
  claim before State.decide(_, decision) { decision == :accept_offer(id) }

  database.write(request, caller, (state, tx) => {
    offer = access.writer_for(state, tx, gamer, :gamer_only).offer(state, id)
    state.decide(:accept_offer(id))
    state.offers.remove((gamer, id))
    files.replace_version(edit state, tx, gamer, offer.file, offer.version)
  })
}

// The gamer declines an offer, or its author withdraws it.
fn drop(caller: SignedIn<Text>, request: Request, gamer: Str, id: Str) -> Response {
  database.write(request, caller, (state, tx) => {
    offer = access.writer_for(state, tx, gamer, :helpers_too).offer(state, id)
    _ = access.writer_for(state, tx, gamer, :gamer_or(offer.version.uploaded_by))
    state.offers.remove((gamer, id))
    http.empty(204)
  })
}
