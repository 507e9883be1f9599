import ./layout { Layout }

type Position = Int where 0 <= it < 3
type ShortRoute = List<Position> where 1 <= it.size <= 3

fn widen(route: ShortRoute) -> Route { route.map(position => Size(position)) }

fn is_free_in(take layout: Layout, route: [Size]) -> Bool { layout.add("new", route) }

test "it agrees with a layout about which routes are free" (
  own: ShortRoute,
  others: List<ShortRoute>,
  asked: ShortRoute,
  costs: Costs,
) {
  var layout = Layout(), places = Places(costs)
  route = widen(own)
  expect layout.add("own", route)
  for number, other in others { _ = layout.add("{number}", widen(other)) }
  for _, taken in layout.routes { places.set_taken(places.at(taken), true) }

  (place, wanted, cheapest) = (places.at(route), places.at(widen(asked)), places.cheapest_free())
  expect places.route_to(place) == route
  expect (place.depth, place.effort) == (route.size, costs.effort(route))
  expect is_free_in(layout, places.route_to(cheapest))
  if is_free_in(layout, widen(asked)) { expect cheapest.effort <= wanted.effort }

  expect layout.remove("own")
  expect places.is_free(wanted, leaving: place) == is_free_in(layout, widen(asked))
  shortcut = places.shortcut(place)
  expect shortcut == places.at(route[..shortcut.depth])
  for depth in 1..=route.size {
    expect is_free_in(layout, route[..depth]) == (depth >= shortcut.depth)
  }
}

test "the cheapest free route has at most 40 positions" {
  var places = Places(Costs { switches: 1, wait: 1_000, press: 1 })
  levels = each(40, 41)
  for depth in 0..levels {
    places.set_taken(places.at(List.filled(depth, Size(0)) + [1]), true)
  }

  cheapest = places.cheapest_free()
  expect places.route_to(cheapest) == if levels == 40 { List.filled(40, Size(0)) } else { [2] }
}
