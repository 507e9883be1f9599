// Proves that no GET under /gamers/ID tells anyone but that gamer about their history, their
// proposal, their last change or their other helpers. Nothing calls this code.
//
// Each of those handlers only passes its inputs to a `read_` function, so put new logic there.
import error
import server/http { SignedIn }
import server/members { Members }
import ./costs
import ./files
import ./helpers
import ./history
import ./menus
import ./offers
import ./pace
import ./proposals
import ./state { State }

// Every GET route under /gamers/ID, with its other parameter. Add a case for each new one.
pub type Get =
  | costs
  | files
  | file(id: Text)
  | file_content(id: Text)
  | helpers
  | history
  | menus
  | offers
  | offer_content(id: Text)
  | pace
  | proposal

type Outcome<T> = replied(T) | refused(error.Error)

fn outcome<T>(state: State, reply: fn(State) -> T fails error.Error) -> Outcome<T> {
  :replied(reply(state) catch refusal { return :refused(refusal) })
}

fn agree<T>(
  first: State,
  second: State,
  reply: fn(State) -> T fails error.Error,
) -> ProofOnly<Bool> {
  (one, other) = (outcome(first, reply), outcome(second, reply))
  proof_only(identical(one, other))
}

// Whether the caller gets the same reply, or the same refusal, from both states.
fn look_alike(
  first: State,
  second: State,
  members: Members,
  caller: SignedIn<Text>,
  gamer: Str,
  get: Get,
) -> ProofOnly<Bool> {
  match get {
    :costs => agree(first, second, it => costs.read_costs(it, members, caller, gamer))
    :files => agree(first, second, it => files.read_files(it, members, caller, gamer))
    :file(id) => agree(first, second, it => files.read_file(it, members, caller, gamer, id))
    :file_content(id) =>
      agree(first, second, it => files.read_content(it, members, caller, gamer, id))
    :helpers => agree(first, second, it => helpers.read_helpers(it, members, caller, gamer))
    :history => agree(first, second, it => history.read_history(it, members, caller, gamer))
    :menus => agree(first, second, it => menus.read_menus(it, members, caller, gamer))
    :offers => agree(first, second, it => offers.read_offers(it, members, caller, gamer))
    :offer_content(id) =>
      agree(first, second, it => offers.read_content(it, members, caller, gamer, id))
    :pace => agree(first, second, it => pace.read_pace(it, members, caller, gamer))
    :proposal => agree(first, second, it => proposals.read_proposal(it, members, caller, gamer))
  }
}

// The downloads, proposals, last changes and invitations could be any others at all, as long as the
// caller is still a helper, or still isn't.
pub fn helper_learns_nothing_private(
  real: State,
  other: State,
  members: Members,
  caller: SignedIn<Text>,
  gamer: Str,
  get: Get,
) -> ProofOnly<Bool> fails nothing {
  claim result

  invitation = (gamer, caller.id)
  if caller.id == gamer or real.helpers.has(invitation) != other.helpers.has(invitation) {
    return proof_only(true)
  }

  var changed = copy real

  // allow(lost-edit): the changed copy is only compared.
  changed.downloads = copy other.downloads
  changed.proposals = copy other.proposals
  changed.last_changes = copy other.last_changes
  changed.helpers = copy other.helpers
  look_alike(real, changed, members, caller, gamer, get)
}

// To a stranger, everything that's stored could be anything else.
pub fn stranger_learns_nothing(
  real: State,
  other: State,
  members: Members,
  caller: SignedIn<Text>,
  gamer: Str,
  get: Get,
) -> ProofOnly<Bool> fails nothing {
  claim result

  invitation = (gamer, caller.id)
  if caller.id == gamer or real.helpers.has(invitation) or other.helpers.has(invitation) {
    return proof_only(true)
  }

  look_alike(real, other, members, caller, gamer, get)
}
