// Improves a layout a file or two at a time, within a pace.
//
// A tweak moves a file to a free route, swaps two files, or has one file join another in a new
// submenu on that one's route.
import ./effort { Costs, Pace }
import ./layout { FileId, Layout, max_depth }
import ./places { Place, Places }

// What a layout or a tweak does for the gamer. Putting a file back makes `moves` negative.
pub data Gain { net_saving: Int = 0, moves: Int = 0 }

// A higher rank is better.
pub fn Gain.rank(self) -> (Int, Int) { (@net_saving, -@moves) }

fn Gain.plus(self, other: Gain) -> Gain {
  Gain { net_saving: @net_saving + other.net_saving, moves: @moves + other.moves }
}

// A file that isn't pinned. `home` is where the gamer knows it, and `at` is where it would be.
data Piece { downloads: Int, home: Place, at: Place }

fn Piece.is_home(self, place: Place) -> Bool { place.id == @home.id }

fn Piece.may_take(self, place: Place) -> Bool { place.depth <= max_depth or @is_home(place) }

// A Size is the index of the other piece.
type Action = move(Place) | swap(Size) | join(Size)
data Tweak { piece: Size, action: Action, gain: Gain }

// `gain` is over the gamer's current layout.
data Board { pace: Pace, places: Places, pieces: List<Piece>, cheapest_free: Place, gain: Gain }

// Tweaks `start` until no move or swap within the pace does better. Returns that layout, and its
// gain over `current`. It only has too many moves if `start` had.
pub fn improve(
  current: Layout,
  start: Layout,
  downloads: Map<FileId, Int>,
  costs: Costs,
  pace: Pace,
) -> (Layout, Gain) {
  files = current.routes.keys()
    .filter(file => not current.pinned.has(file))
    .sorted_by(file => (-(downloads.get(file) else 0), -costs.effort(start.route_of(file))))

  var places = Places(costs), pieces = List<Piece>(), gain = Gain {}
  for _, route in start.routes { places.set_taken(places.at(route), true) }
  for file in files {
    (home, at) = (places.at(current.route_of(file)), places.at(start.route_of(file)))
    unmoved = Piece { downloads: downloads.get(file) else 0, home, at: home }
    gain = gain.plus(unmoved.gain_at(at, pace))
    pieces.push(Piece { ..unmoved, at })
  }

  cheapest_free = places.cheapest_free()
  var board = Board { pace, places, pieces, cheapest_free, gain }
  board.settle()

  var layout = Layout()
  for file in current.pinned { layout.add_free(file, current.route_of(file)) }
  for index, file in files {
    layout.add_free(file, board.places.route_to(board.pieces[index].at))
  }

  (layout, board.gain)
}

// The best tweak of all comes first, so that no single one beats the result. After that, a tweak
// has to earn a price for each move that it adds. That falls to 0, so the pace's moves go to the
// tweaks that gain most from them.
fn Board.settle(edit self) {
  tweaks = List.filled_by(@pieces.size, index => @best_tweak(index, price: 0))
  best = tweaks.filter_map(tweak => tweak).max_by(tweak => tweak.gain.rank()) else return
  @apply(best)

  var price = best.gain.net_saving
  loop {
    price = price * 3 / 4
    gain_before = @gain
    for index in 0..@pieces.size {
      if @best_tweak(index, price) is some(tweak) { @apply(tweak) }
    }

    if price == 0 and @gain == gain_before { return }
  }
}

// Of the tweaks that gain within the pace, the one with the most left after paying the price.
fn Board.best_tweak(edit self, index: Size, price: Int) -> Tweak? {
  moves_left = max(@pace.max_moves - @gain.moves, 0)
  var best: Tweak? = none, most_left = Gain {}
  @each_tweak(index, (action, gain) => {
    left = Gain { ..gain, net_saving: gain.net_saving - price * max(gain.moves, 0) }
    if gain.moves <= moves_left and left.rank() > most_left.rank() {
      best = Tweak { piece: index, action, gain }
      most_left = left
    }
  })

  best
}

// A tweak can only gain by bringing a downloaded file closer, or by putting a file back. So these
// are the ways to do either for one piece.
fn Board.each_tweak(edit self, index: Size, visit: fn(Action, Gain)) {
  piece = @pieces[index]
  for place in [piece.home, @places.shortcut(piece.at), @cheapest_free] {
    if place != piece.at and piece.may_take(place) and @places.is_free(place, leaving: piece.at) {
      visit(:move(place), piece.gain_at(place, @pace))
    }
  }

  for other_index, other in @pieces {
    is_closer = piece.downloads > 0 and other.at.effort < piece.at.effort
    if not is_closer and not piece.is_home(other.at) { continue }

    if piece.may_take(other.at) and other.may_take(piece.at) {
      visit(:swap(other_index), piece.gain_at(other.at, @pace).plus(other.gain_at(piece.at, @pace)))
    }

    if is_closer and other.at.depth < max_depth {
      first = other.gain_of(@places.effort_inside(other.at, 0), is_home: false, pace: @pace)
      second = piece.gain_of(@places.effort_inside(other.at, 1), is_home: false, pace: @pace)
      visit(:join(other_index), first.plus(second))
    }
  }
}

fn Piece.gain_at(self, place: Place, pace: Pace) -> Gain {
  @gain_of(place.effort, @is_home(place), pace)
}

fn Piece.gain_of(self, effort: Int, is_home: Bool, pace: Pace) -> Gain {
  moves = if is_home == @is_home(@at) { 0 } else if is_home { -1 } else { 1 }
  Gain { net_saving: @downloads * (@at.effort - effort) - pace.relearn * moves, moves }
}

fn Board.apply(edit self, tweak: Tweak) {
  index = tweak.piece
  match tweak.action {
    :move(place) => @move_all([(index, place)])
    :swap(other) => @move_all([(index, @pieces[other].at), (other, @pieces[index].at)])
    :join(other) => {
      menu = @pieces[other].at
      (first, second) = (@places.inside(menu, 0), @places.inside(menu, 1))
      @move_all([(other, first), (index, second)])
    }
  }

  if tweak.action is not :swap(_) { @cheapest_free = @places.cheapest_free() }
}

fn Board.move_all(edit self, moves: [(Size, Place)]) {
  for (index, _) in moves { @places.set_taken(@pieces[index].at, false) }
  for (index, place) in moves {
    @places.set_taken(place, true)
    @gain = @gain.plus(@pieces[index].gain_at(place, @pace))
    @pieces[index].at = place
  }
}
