// How the rules and the claims read a gamer's rows. Handlers use a `Viewer` instead.
part of state

fn history_in(state: State, gamer: Str) -> List<FileId> {
  state.downloads.all().under(gamer).values().map(row => opened(row).file)
}

// The rules read every gamer's rows.
fn opened<T: Copy>(stored: Private<T>) -> T {
  stored.read(private_rows.read_as(stored.owner)) else panic("its owner can read it")
}

fn belongs_to<T>(row: Private<T>?, gamer: Str) -> Bool { (row else return true).owner == gamer }

fn is_by(offer: Private<Offer>?, author: Str) -> Bool {
  opened(offer else return false).version.uploaded_by == author
}

fn layout_in(row: Private<Layout>?) -> Layout { opened(row else return Layout()) }

fn origins_in(row: Private<Origins>?) -> Origins { opened(row else return Origins()) }

fn costs_in(row: Private<Costs>?) -> Costs { opened(row else return default_costs) }

fn pace_in(row: Private<Pace>?) -> Pace { opened(row else return default_pace) }

// What's stored for a gamer, as the rules see it. Only claims can call these.
pub spec fn State.layout_of(self, gamer: Text) -> Layout { layout_in(@layouts.row(gamer)) }
pub spec fn State.costs_of(self, gamer: Text) -> Costs { costs_in(@costs.row(gamer)) }
pub spec fn State.pace_of(self, gamer: Text) -> Pace { pace_in(@paces.row(gamer)) }
pub spec fn State.history_of(self, gamer: Text) -> [FileId] { history_in(self, gamer) }
pub spec fn State.proposal_of(self, gamer: Text) -> Proposal? { opened(try @proposals.row(gamer)) }

pub spec fn State.last_change_of(self, gamer: Text) -> Origins {
  origins_in(@last_changes.row(gamer))
}

pub spec fn State.file_of(self, gamer: Text, id: FileId) -> GameFile? {
  opened(try @files.row((gamer, id)))
}

// The total effort of the gamer's stored history, at their stored costs.
pub spec fn State.effort_in(self, gamer: Text, layout: Layout) -> Int {
  planner.history_effort(layout.routes, @history_of(gamer), @costs_of(gamer))
}

pub spec fn State.relearning_of(self, gamer: Text, planned: Layout) -> Int {
  @pace_of(gamer).relearn * moves_between(@layout_of(gamer).routes, planned.routes)
}

pub spec fn State.may_propose(self, gamer: Text, planned: Layout) -> Bool {
  opaque

  current = @layout_of(gamer)
  current.can_become(planned)
    and moves_between(current.routes, planned.routes) <= @pace_of(gamer).max_moves
    and @effort_in(gamer, planned) + @relearning_of(gamer, planned) < @effort_in(gamer, current)
}
