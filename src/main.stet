// A service that stores a gamer's controller profiles and saved games, and arranges them into
// scanning menus. NOTES.md lists the rules that must always hold, and `State.rules` in state.stet
// applies them to every change.

import cores
import runtime
import settings
import system
import server/attachments
import server/auth
import server/config
import server/http
import server/members
import server/private_rows
import server/saved_state
import server/slots
import ./access
import ./accounts
import ./costs
import ./files
import ./helpers
import ./history
import ./menus
import ./moves
import ./offers
import ./pace
import ./privacy
import ./proposals
import ./state { database }

// A gamer's rows can only be read by the gamer and their helpers, as the claims in access.stet say.
claim never uses private_rows.read_as except [
  access.viewer_for,
  access.writer_for,
  state.State.rules,
]

// Only these can tell the rules what a gamer asked for, and each has a claim about what it says.
claim never uses state.State.decide except [
  costs.set,
  files.overwrite,
  files.restore,
  files.delete,
  files.unpin,
  helpers.invite,
  moves.move_by_hand,
  moves.undo,
  offers.accept,
  pace.set,
  proposals.accept,
  state.State.remove_member,
]

// Only `files.send` allows for a version that's freed just as it's about to be sent.
claim never uses attachments.send except [files.send]

fn add_routes(edit router: http.Router<Text>) {
  accounts.add_routes(edit router)
  costs.add_routes(edit router)
  files.add_routes(edit router)
  helpers.add_routes(edit router)
  history.add_routes(edit router)
  menus.add_routes(edit router)
  moves.add_routes(edit router)
  offers.add_routes(edit router)
  pace.add_routes(edit router)
  proposals.add_routes(edit router)
  router.health("/healthz", () => true)
}

fn sign_in(request: http.SignInRequest) -> auth.SignIn<Text> {
  members.identify_caller(request, database.members())
}

const store_options: saved_state.Options = saved_state.Options {
  // Helpers are invited by name, and an unconfirmed email address would only look trustworthy.
  members: members.Options { names: :words },

  // Keys stay in memory for a day, and a download can add one even when memory is full.
  max_idempotency_keys_per_caller: 1_000,
  files: attachments.Options { max_bytes_per_owner: state.quota },
}

// Large replies usually get a quarter of the memory. On a small server, that and one member's rows
// can leave less than the 7 MiB that it takes to check a password, and the library reserves those
// only from 112 MB up.
fn room_for_large_replies() -> Size? {
  memory = try runtime.read(:memory_limit)
  if memory < 64 << 20 { Size(memory / 12) } else { none }
}

// HOSTS lists the names that the server answers to, and DATA is the folder for its data.
pub fn main() {
  system.private_file_modes()  // so that this machine's other users can't read what it saves
  host = settings.host("HOST") else "127.0.0.1"
  port = settings.port("PORT") else 8080

  http_config = http.Config {
    max_body: 65_536,

    // An open request holds memory until its reply has been read, and a login needs some to be
    // free.
    calls_per_tenant: 8,
    max_body_memory: room_for_large_replies(),
    logged_params: ["gamer", "id"],  // The log shows these, so they mustn't be secrets.
  }

  // Check the settings first, since opening the data may upgrade it, and that can't be undone.
  http_config.validate(host)
  with saved_state.Store = database.open(store_options), slots.Slots = slots.SlotTable.new() {
    // Up to four cores serve requests. They share what's provided above, and each has its own
    // copy of anything that's created inside this call.
    cores.each(config.core_count(port), _ => {
      http.serve(
        host,
        port,
        http_config,
        sign_in,
        http.coded_errors,
        add_routes,
        store: database.upkeep(),
      )
    })
  }
}
