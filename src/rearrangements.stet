// What the replies to a proposal, a move by hand and an undo share.
import server/http { Response }
import server/saved_state { Tx }
import ./layout { FileId, Layout, Route }

pub data Move { id: FileId, name: Text, from: Route, to: Route }

// Lists the oldest file first, which is how ids sort. It asks for just the moved files' names,
// since a full server has no room to read the others.
pub fn list_moves<E>(
  before: Layout,
  after: Layout,
  name_of: fn(Str) -> Text fails E,
) -> List<Move> {
  claim if succeeds {
    every file, from in before.routes {
      if after.routes.get(file) is some(to) and to != from {
        any move in result { move.id == file and move.from == from and move.to == to }
      }
    }
  }

  var moves = before.routes.filter_map((id, from) => {
    to = after.route_of(id)
    if from != to { Move { id, name: name_of(id), from, to } } else { none }
  })

  moves.sort_by(move => move.id[..])
  moves
}

// A reply is kept in memory with its idempotency key for a day, unless it's marked as secret. So
// one with more bytes than this is marked, and its retry gets 409.
const max_kept_reply = 4_096

pub fn kept_only_if_short(edit tx: Tx, take response: Response) -> Response {
  if response.bytes() is some(body) and body.size > max_kept_reply { tx.mark_response_secret() }
  response
}
