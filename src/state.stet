// The stored data, and the rules that it follows. Rows are kept in memory, and each change is
// synced to a log on disk before its response is sent.
import server/private_rows { Private }
import server/saved_state { Tx }
import server/store
import ./effort { Costs }

// Every key begins with the id of the gamer whose row it is. Rows are `Private`, so only
// access.stet can look inside them.
pub type State { pub costs: store.Table<Text, Private<Costs>> = store.Table() }

pub State is store.Tables

pub const database = saved_state.Database<State>.new()

// Deletes a removed member's rows. The library calls it as that member.
pub fn State.remove_member(edit self, edit tx: Tx, _member_id: Str) {
  State { costs: _ } = self  // A new table won't compile until it's listed here.
  @costs.remove(tx.user_id)
}

pub State is saved_state.Stored {
  keeps_members = true

  // This runs after every change, whichever route made it. If a rule is broken, nothing is saved.
  fn rules(before: State, after: State, edit tx: Tx) {
    State { costs } = after  // A new table won't compile until it's listed here.

    own_costs = costs.all_changes(before.costs, (gamer, _, _) => gamer == tx.user_id)
    kept_own_costs = tx.keeps_rule("only the gamer sets their costs", own_costs)
    proved require kept_own_costs
  }
}
