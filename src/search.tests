import random

// The least effort that any tree allows, found by trying every way to share the files among the
// choices. `files` is a bit for each weight, and they go in `menu` from `position` on.
data Exhaustive {
  weights: List<Int>,
  taken: List<List<Size>>,
  pass: Int,
  press: Int,
  known: Map<Int, Int> = Map(),
}

const impossible = 1 << 50

fn Exhaustive.weight_of(self, files: Int) -> Int {
  var total = 0
  for i, weight in @weights {
    if ((files >> i) & 1) == 1 { total += weight }
  }

  total
}

fn Exhaustive.least(edit self, files: Int, menu: [Size], position: Size) -> Int {
  if files == 0 { return 0 }

  here = menu + [position]
  is_clear = not @taken.any(
    route => route.size > menu.size and route.starts_with(menu) and route[menu.size] >= position
  )
  if is_clear and @known.get(files) is some(effort) { return effort }

  is_file = @taken.has(here)
  is_submenu = not is_file and @taken.any(route => route.starts_with(here))
  var least = impossible
  for chosen in 0..=files {
    is_single = chosen != 0 and (chosen & (chosen - 1)) == 0
    if (chosen & files) != chosen or (is_file and chosen != 0) { continue }

    // These two would leave the same problem, at a higher cost.
    if is_clear and (chosen == 0 or (chosen == files and not is_single)) { continue }

    inside = if is_single and not is_submenu { 0 } else { @least(chosen, here, 0) }
    later = @least(files - chosen, menu, position + 1)
    least =
      min(least, @weight_of(chosen) * @press + inside + @weight_of(files - chosen) * @pass + later)
  }

  if is_clear { @known[files] = least }
  least
}

fn least_effort(layout: Layout, weights: [Int], costs: Costs) -> Int {
  pass = if costs.switches == 2 { costs.press } else { costs.wait }
  var model = Exhaustive {
    weights,
    taken: layout.routes.values().map(route => copy route[..]),
    pass,
    press: costs.press,
  }

  model.least((1 << weights.size) - 1, [], 0)
}

// Also checks that every route is free.
fn effort_found(layout: Layout, weights: [Int], costs: Costs) -> Int {
  var filled = copy layout, total = 0
  routes = routes_for(layout, weights, costs)
  expect routes.size == weights.size
  for i, route in routes {
    expect filled.add("new {i}", route)
    total += weights[i] * costs.effort(route)
  }

  total
}

fn random_weights(edit rng: random.Rng, count: Int) -> List<Int> {
  top = [1, 3, 20, 300][rng.below(4)]
  List.filled_by(count, _ => 1 + rng.below(1 + rng.below(top))).sorted().reversed()
}

fn random_costs(edit rng: random.Rng) -> Costs {
  top = [3, 10, 100, 1_000]
  Costs {
    switches: 1,
    wait: 1 + rng.below(top[rng.below(4)]),
    press: 1 + rng.below(top[rng.below(4)]),
  }
}

test "a favorite goes first, and a long tail goes in submenus only if presses are cheap" {
  weights = [50, 1, 1, 1, 1, 1, 1, 1, 1]
  dear_presses = routes_for(Layout(), weights, Costs { switches: 1, wait: 1, press: 100 })
  expect dear_presses == List.filled_by(9, position => [Size(position)].list())

  dear_waits = routes_for(Layout(), weights, Costs { switches: 1, wait: 100, press: 20 })
  expect dear_waits[0] == [0] and dear_waits.count(route => route.size > 1) == 6
}

test "the last file can fill a blank that's cheaper than any end" {
  var layout = Layout()
  expect layout.add("pinned", [2])
  expect routes_for(layout, [2, 1], Costs { switches: 1, wait: 1, press: 9 }) == [[0], [1]]
}

test "it finds the best tree in 600 small cases, around routes that are taken" {
  set_time_limit(2m)
  var rng = random.new(1)
  for number in 0..600 {
    var layout = Layout()
    for i in 0..rng.below(4) {
      _ = layout.add("{i}", List.filled_by(1 + rng.below(2), _ => Size(rng.below(3))))
    }

    (weights, costs) = (random_weights(edit rng, 1 + number % 6), random_costs(edit rng))
    expect effort_found(layout, weights, costs) == least_effort(layout, weights, costs)
  }
}

test "it's no worse than one long menu" {
  set_time_limit(2m)
  var rng = random.new(2)
  for count in 1..=60 {
    (weights, costs) = (random_weights(edit rng, count), random_costs(edit rng))
    var one_menu = 0
    for position, weight in weights { one_menu += weight * costs.effort([position]) }
    expect effort_found(Layout(), weights, costs) <= one_menu
  }
}

// No tree can beat the entropy. With two switches, each press gives one bit.
test "200 files with two switches are within 5% of the entropy" {
  weights = List.filled_by(200, rank => max(1, 150 / (rank + 1)))
  total = F64(weights.sum())
  bits = weights.sum(weight => F64(weight) * (total / F64(weight)).log2())
  expect F64(effort_found(Layout(), weights, Costs { switches: 2, wait: 9, press: 1 }))
    <= bits * 1.05
}

// The least effort for equally wanted files within 40 selections, found a level at a time.
fn least_within_40(count: Size, costs: Costs) -> Int {
  var in_menu = List.filled(count + 1, impossible)
  for _ in 0..40 {
    in_submenu = copy in_menu
    in_menu[0] = 0
    for files in 1..=count {
      for first in 1..=files {
        inside = if first == 1 { 0 } else { in_submenu[first] }
        later = (files - first) * costs.wait + in_menu[files - first]
        in_menu[files] = min(in_menu[files], first * costs.press + inside + later)
      }
    }
  }

  in_menu[count]
}

test "where the greatest depth matters, it's within 0.1% of the best tree" {
  (count, costs) = (each(45, 200), Costs { switches: 1, wait: each(30, 100, 1_000), press: 1 })
  least = least_within_40(count, costs)
  expect least <= effort_found(Layout(), List.filled(count, 1), costs) <= least + least / 1_000
}
