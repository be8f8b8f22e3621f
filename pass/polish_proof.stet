// Why no move loses a variable: the links always make one cycle, which goes through every place.

part of polish

spec fn neighbor(places: [Place], place: Int, side: Int) -> Int? {
  if 0 <= place < places.size and 0 <= side <= 1 { places[place].neighbors[side] } else { none }
}

spec fn are_joined(places: [Place], one: Int, side: Int, other: Int) -> Bool {
  neighbor(places, one, side) == other and neighbor(places, other, 1 - side) == one
}

// Whether each place of a path is on that side of the one before it, and none comes twice.
spec fn is_path(places: [Place], path: [Int], side: Int) -> Bool {
  path.all_distinct(place => place)
    and every at in 1..path.size { are_joined(places, path[at - 1], side, path[at]) }
}

spec fn is_cycle(places: [Place], cycle: [Int], side: Int) -> Bool {
  cycle.size > 0
    and is_path(places, cycle, side)
    and are_joined(places, cycle[cycle.size - 1], side, cycle[0])
}

// Whether a cycle goes through every place.
spec fn is_tour(places: [Place], cycle: [Int], side: Int) -> Bool {
  is_cycle(places, cycle, side) and is_order(cycle, places.size)
}

spec fn Circle.is_whole(self) -> Bool {
  @places.size == @border + 1 and is_tour(@places, @tour, above)
}

spec fn Circle.tour_from(self, first: Int, side: Int) -> [Int] {
  opaque

  claim if @is_whole() and 0 <= first <= @border and 0 <= side <= 1 {
    is_tour(@places, result, side) and result[0] == first
  } by {
    turning_keeps_cycle(@places, @tour, above, first, side)
  }

  turned(@tour, above, first, side)
}

spec fn Circle.can_try(self, move: Move) -> Bool {
  move.anchor != move.mover
    and 0 <= move.anchor < @border
    and 0 <= move.mover < @border
    and 0 <= move.side <= 1
    and 0 <= move.heading <= 1
}

// Whether a move's run can be this long without taking in its anchor.
spec fn Circle.is_run(self, move: Move, length: Int) -> Bool {
  1 <= length <= (@tour_from(move.mover, move.heading).find(move.anchor) else 0)
}

// A cycle that goes toward `heading`, listed from `first` and toward `side`.
spec fn turned(cycle: [Int], heading: Int, first: Int, side: Int) -> [Int] {
  opaque
  facing = if side == heading { cycle } else { cycle.reversed() }
  at = facing.find(first) else 0
  facing[at..] + facing[..at]
}

spec fn has_same_places(one: [Int], other: [Int]) -> Bool {
  (every place in one { other.has(place) }) and every place in other { one.has(place) }
}

proof fn turning_keeps_cycle(places: [Place], cycle: [Int], heading: Int, first: Int, side: Int) {
  require is_cycle(places, cycle, heading), cycle.has(first), 0 <= side <= 1

  spec after = turned(cycle, heading, first, side)
  claim is_cycle(places, after, side) and after[0] == first and has_same_places(after, cycle)

  facing = if side == heading { cycle } else { cycle.reversed() }
  reversing_keeps_cycle(places, cycle, heading)
  rotating_keeps_cycle(places, facing, side, facing.find(first) else 0)
}

proof fn reversing_keeps_cycle(places: [Place], cycle: [Int], side: Int) {
  require is_cycle(places, cycle, side)
  claim is_cycle(places, cycle.reversed(), 1 - side) and has_same_places(cycle.reversed(), cycle)
}

proof fn rotating_keeps_cycle(places: [Place], cycle: [Int], side: Int, at: Int) {
  require is_cycle(places, cycle, side), 0 <= at < cycle.size

  spec after = cycle[at..] + cycle[..at]
  claim is_cycle(places, after, side) and has_same_places(after, cycle)
}

// Once the run is out, the rest is a path from the anchor's neighbor around to the anchor.
proof fn cut_open(places: [Place], tour: [Int], length: Int, move: Move) {
  require is_order(tour, places.size), 0 < length < tour.size, 0 <= move.side <= 1
  require is_cycle(places, tour[length..], move.heading), tour[length..].has(move.anchor)

  spec displaced = neighbor(places, move.anchor, move.side) else 0
  spec rest = turned(tour[length..], move.heading, displaced, move.side)
  claim is_cycle(places, rest, move.side)
    and rest[0] == displaced
    and rest[rest.size - 1] == move.anchor
  claim is_order(rest + tour[..length], places.size)

  turning_keeps_cycle(places, tour[length..], move.heading, displaced, move.side)
}
