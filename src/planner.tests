import ./effort { default_costs, default_pace }
import ./tree

// One menu, with a file for each letter.
fn one_menu(letters: Str) -> Layout {
  var layout = Layout()
  for position, letter in letters.char_list() { expect layout.add("{letter}", [position]) }
  layout
}

fn downloads(letters: Str) -> List<FileId> { letters.char_list().map(letter => "{letter}") }

fn propose(current: Layout, history: Str) -> Improvement {
  review(
    current,
    plan(current, downloads(history), default_costs, default_pace),
    downloads(history),
    default_costs,
    default_pace,
  )
}

test "a frequent file comes closer, and an unused one moves only if it's in the way" {
  proposal = propose(one_menu("abcd"), "ddd")
  expect proposal.layout == one_menu("dbca")
  expect (proposal.effort_before, proposal.effort_after) == (150, 60)
}

test "a pinned file stays, whether it's in the best spot or the most wanted" {
  var current = one_menu("abcd")
  current.set_pinned("a", true)
  current.set_pinned("d", true)
  proposal = propose(current, "ddddc")
  expect proposal.layout.routes == one_menu("acbd").routes
  expect proposal.layout.pinned == current.pinned
}

test "nothing is proposed with no files, no history, a tie or the best layout" {
  expect propose(Layout(), "") fails :no_saving
  expect propose(one_menu("abc"), "") fails :no_saving
  expect propose(one_menu("abc"), "cba") fails :no_saving
  expect propose(one_menu("abc"), "aab") fails :no_saving
  expect review(
    one_menu("ab"),
    one_menu("ba"),
    downloads("ab"),
    default_costs,
    default_pace,
  ) fails :no_saving
}

test "a file keeps its route if it ties with one that moves" {
  var current = one_menu("abc")
  expect current.add("d", [9])
  current.set_pinned("c", true)
  expect propose(current, "bbadd").layout.route_of("b") == [1]
}

test "a plan is rejected if it drops a file, adds one or moves a pin" {
  var current = one_menu("abc")
  history = downloads("c")
  expect review(current, one_menu("cb"), history, default_costs, default_pace) fails :outdated
  expect review(current, one_menu("cbad"), history, default_costs, default_pace) fails :outdated

  current.set_pinned("a", true)
  expect review(current, one_menu("cba"), history, default_costs, default_pace) fails :outdated
  expect review(current, one_menu("acb"), history, default_costs, default_pace).effort_after == 30
}

test "a plan is outdated before it has too many moves, and that comes before its saving" {
  (current, history) = (one_menu("abc"), downloads("c"))
  pace = Pace { max_moves: 1, relearn: 1_000_000 }
  expect review(current, one_menu("cbad"), history, default_costs, pace) fails :outdated
  expect review(current, one_menu("cba"), history, default_costs, pace) fails :too_many_moves
}

type Number = Int where 0 <= it < 16
type Event = upload_all | delete(Number) | pin(Number) | download(Number) | rearrange(Costs)

test "every plan keeps the files and pins, and once it's accepted the next saves nothing" (
  events: List<Event>,
) {
  var current = Layout(), history = List<FileId>()
  for event in [Event.upload_all].list() + events + [Event.rearrange(default_costs)] {
    match event {
      :upload_all => for number in 0..16 {
        _ = current.add("{number}", tree.route_for_new_file(current, default_costs))
      }
      :delete(number) => _ = current.remove("{number}")
      :pin(number) => if current.has("{number}") { current.set_pinned("{number}", true) }
      :download(number) => history.push("{number}")
      :rearrange(costs) => {
        planned = plan(current, history, costs, default_pace)
        expect current.can_become(planned)

        current = review(current, planned, history, costs, default_pace).layout catch :no_saving {
          continue
        }

        expect review(
          current,
          plan(current, history, costs, default_pace),
          history,
          costs,
          default_pace,
        ) fails :no_saving
      }
    }
  }
}

type Depth = Int where 0 <= it < 50

test "a plan for menus that are already too deep gives no file a new route that is" (
  pins: List<Depth>,
  wanted: List<Depth>,
  wait: effort.Cost,
) {
  var current = Layout()
  for depth in 0..50 {
    expect current.add("{depth}", List.filled(depth, Size(0)) + [1])
  }

  for depth in pins { current.set_pinned("{depth}", true) }

  planned = plan(
    current,
    wanted.map(depth => "{depth}"),
    Costs { switches: 1, wait, press: 1 },
    default_pace,
  )
  expect current.can_become(planned)
  for file, route in planned.routes { expect route.size <= 40 or route == current.route_of(file) }
}
