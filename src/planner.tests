import random
import ./effort { default_costs, default_pace }
import ./layout { Origins }
import ./new_files

// One menu, with a file for each letter.
fn one_menu(letters: Str) -> Layout {
  var layout = Layout()
  for position, letter in letters.char_list() { expect layout.add("{letter}", [position]) }
  layout
}

fn downloads(letters: Str) -> List<FileId> { letters.char_list().map(letter => "{letter}") }

fn propose(current: Layout, history: Str) -> Improvement {
  review(
    current,
    plan(current, downloads(history), default_costs, default_pace),
    downloads(history),
    default_costs,
    default_pace,
  )
}

test "a frequent file comes closer, and an unused one moves only if it's in the way" {
  proposal = propose(one_menu("abcd"), "ddd")
  expect proposal.layout == one_menu("dbca")
  expect (proposal.effort_before, proposal.effort_after) == (150, 60)
}

test "a pinned file stays, whether it's in the best spot or the most wanted" {
  var current = one_menu("abcd")
  current.set_pinned("a", true)
  current.set_pinned("d", true)
  proposal = propose(current, "ddddc")
  expect proposal.layout.routes == one_menu("acbd").routes
  expect proposal.layout.pinned == current.pinned
}

test "nothing is proposed with no files, no history, a tie or the best layout" {
  expect propose(Layout(), "") fails :no_saving
  expect propose(one_menu("abc"), "") fails :no_saving
  expect propose(one_menu("abc"), "cba") fails :no_saving
  expect propose(one_menu("abc"), "aab") fails :no_saving
  expect review(
    one_menu("ab"),
    one_menu("ba"),
    downloads("ab"),
    default_costs,
    default_pace,
  ) fails :no_saving
}

test "a file keeps its route if it ties with one that moves" {
  var current = one_menu("abc")
  expect current.add("d", [9])
  current.set_pinned("c", true)
  expect propose(current, "bbadd").layout.route_of("b") == [1]
}

test "a plan is rejected if it drops a file, adds one or moves a pin" {
  var current = one_menu("abc")
  history = downloads("c")
  expect review(current, one_menu("cb"), history, default_costs, default_pace) fails :outdated
  expect review(current, one_menu("cbad"), history, default_costs, default_pace) fails :outdated

  current.set_pinned("a", true)
  expect review(current, one_menu("cba"), history, default_costs, default_pace) fails :outdated
  expect review(current, one_menu("acb"), history, default_costs, default_pace).effort_after == 30
}

test "a plan is outdated before it has too many moves, and that comes before its saving" {
  (current, history) = (one_menu("abc"), downloads("c"))
  pace = Pace { max_moves: 1, relearn: 1_000_000 }
  expect review(current, one_menu("cbad"), history, default_costs, pace) fails :outdated
  expect review(current, one_menu("cba"), history, default_costs, pace) fails :too_many_moves
}

type Number = Int where 0 <= it < 16
type Event = upload_all | delete(Number) | pin(Number) | download(Number) | rearrange(Costs)

test "every plan keeps the files and pins, and once it's accepted the next saves nothing" (
  events: List<Event>,
) {
  var current = Layout(), history = List<FileId>()
  for event in [Event.upload_all].list() + events + [Event.rearrange(default_costs)] {
    match event {
      :upload_all => for number in 0..16 {
        _ = current.add("{number}", new_files.route_for_new_file(current, default_costs, Origins()))
      }
      :delete(number) => _ = current.remove("{number}")
      :pin(number) => if current.has("{number}") { current.set_pinned("{number}", true) }
      :download(number) => history.push("{number}")
      :rearrange(costs) => {
        planned = plan(current, history, costs, default_pace)
        expect current.can_become(planned)

        current = review(current, planned, history, costs, default_pace).layout catch :no_saving {
          continue
        }

        expect review(
          current,
          plan(current, history, costs, default_pace),
          history,
          costs,
          default_pace,
        ) fails :no_saving
      }
    }
  }
}

type Depth = Int where 0 <= it < 50

test "a plan for menus that are already too deep gives no file a new route that is" (
  pins: List<Depth>,
  wanted: List<Depth>,
  wait: effort.Cost,
) {
  var current = Layout()
  for depth in 0..50 {
    expect current.add("{depth}", List.filled(depth, Size(0)) + [1])
  }

  for depth in pins { current.set_pinned("{depth}", true) }

  planned = plan(
    current,
    wanted.map(depth => "{depth}"),
    Costs { switches: 1, wait, press: 1 },
    default_pace,
  )
  expect current.can_become(planned)
  for file, route in planned.routes { expect route.size <= 40 or route == current.route_of(file) }
}

// A plain model of the pace, which tries every move and every swap.
data Case { current: Layout, downloads: Map<FileId, Int>, costs: Costs, pace: Pace }

// The net saving and then the fewest moves, or none if these routes may not be proposed.
fn Case.score(self, routes: Map<FileId, Route>) -> (Int, Int)? {
  var saving = 0, moves = 0
  for file, from in @current.routes {
    to = routes[file]
    if to == from { continue }
    if @current.pinned.has(file) or to.size > 40 { return none }

    moves += 1
    saving += (@downloads.get(file) else 0) * (@costs.effort(from) - @costs.effort(to))
  }

  if moves <= @pace.max_moves { (saving - @pace.relearn * moves, -moves) } else { none }
}

// The best score of these routes, as they are or after one move or swap.
fn Case.best_near(self, routes: Map<FileId, Route>) -> (Int, Int)? {
  var targets = Set.of(@current.routes.values())
  for _, route in routes {
    targets.add(route + [0])
    for depth, last in route {
      for position in 0..=last + 1 { targets.add(route[..depth] + [position]) }
    }
  }

  var scores: List<(Int, Int)?> = [@score(routes)]
  for file, from in routes {
    for to in targets {
      in_the_way = routes.keys().filter(other => {
        other != file and (routes[other].starts_with(to) or to.starts_with(routes[other]))
      })

      if in_the_way.any(other => routes[other] != to) { continue }

      var changed = copy routes
      changed[file] = to
      for other in in_the_way { changed[other] = from }
      scores.push(@score(changed))
    }
  }

  scores.filter_map(score => score).max()
}

fn Case.plan(self) -> Layout {
  var history = List<FileId>()
  for file, count in @downloads { history.grow_by(count, file) }
  plan(@current, history, @costs, @pace)
}

// Its menus have blanks, pins, unused files and submenus of one file. Some go past 40 positions.
fn random_case(edit rng: random.Rng) -> Case {
  var current = Layout(), downloads = Map<FileId, Int>()
  (is_deep, width) = (rng.below(8) == 0, 2 + rng.below(4))
  for number in 0..2 + rng.below(12) {
    var route = List.filled(if is_deep and rng.below(4) > 0 { 38 } else { 0 }, Size(0))
    for _ in 0..=rng.below(4) { route.push(rng.below(width)) }

    file = "{number}"
    if not current.add(file, route) { continue }
    current.set_pinned(file, rng.below(6) == 0)
    if rng.below(3) > 0 { downloads[file] = 1 + rng.below([1, 3, 30][rng.below(3)]) }
  }

  prices = [1, 10, 20, 1_000]
  costs = Costs {
    switches: 1 + rng.below(2),
    wait: prices[rng.below(4)],
    press: prices[rng.below(4)],
  }

  max_moves = [1, 2, 3, 4, 6, 1_000][rng.below(6)]
  relearn = [0, 0, 1, 10, 20, 100, 2_000, 30_000][rng.below(8)]
  Case { current, downloads, costs, pace: Pace { max_moves, relearn } }
}

test "in 2,000 cases, no move or swap beats the plan, from the current menus or the planned ones" {
  set_time_limit(2m)
  var rng = random.new(1)
  for _ in 0..2_000 {
    case = random_case(edit rng)
    planned = case.plan()
    score = case.score(planned.routes) else panic("the plan keeps to the pace, pins and depth")
    expect case.best_near(planned.routes) == score
    expect case.best_near(case.current.routes) is some(nearby) and nearby <= score
  }
}

test "at the default pace, a plan saves at least as much as rebuilding the menus" {
  set_time_limit(2m)
  var rng = random.new(2)
  for _ in 0..500 {
    case = Case { ..random_case(edit rng), pace: default_pace }
    rebuilt = case.score(rebuild(case.current, case.downloads, case.costs).routes)
    expect (rebuilt, case.score(case.plan().routes)) is (some(least), some(score))
      and least <= score
  }
}

test "a slow pace shares one good route among favorites, where swaps would help only two" {
  current = one_menu("abcdefghijklmnopqrstuvwxyz")
  planned = plan(current, downloads("xyz"), default_costs, Pace { max_moves: 4, relearn: 0 })
  expect current.moves_to(planned) == 4
  for file in downloads("xyz") { expect default_costs.effort(planned.route_of(file)) <= 70 }
}

test "a downloaded file stays on a stored route that's too deep, if moving it would cost effort" {
  var current = Layout()
  expect current.add("a", List.filled(41, Size(0)))
    and current.add("b", List.filled(40, Size(0)) + [1])
  expect current.add("c", [9])
  current.set_pinned("b", true)

  planned =
    plan(current, downloads("ac"), Costs { switches: 1, wait: 1_000, press: 1 }, default_pace)
  expect planned.route_of("a") == current.route_of("a") and planned.route_of("c") == [1]
}
