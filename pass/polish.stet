// Improves an order by moving short runs of variables, since the greedy chains can't take back a
// join that turns out to block two better ones.

part polish_proof

import random
import ./layout { is_order, order_size }
import ./pairs { Pairs }

// Longer runs are seldom worth the time that they take to try.
const longest_run = 8

// Tries once to bring each pair together, and returns an order whose neighbors weigh no less. A
// move that gains nothing is made too, since it may open the way for one that does.
pub fn polish(order: [Int], pairs: Pairs, edit rng: random.Rng) -> List<Int> {
  proved require is_order(order, pairs.is_array.size)
  claim is_order(result, pairs.is_array.size)

  var circle = Circle(order, pairs)
  for pair in pairs.list() {
    coins = rng.next()

    // Two scalars can meet either way up.
    is_flipped =
      (coins & 1) == 1 and not pairs.is_array[pair.lower] and not pairs.is_array[pair.upper]
    (lower, upper) = if is_flipped { (pair.upper, pair.lower) } else { (pair.lower, pair.upper) }
    heading = Int((coins >> 1) & 1)
    attempt = if (coins & 4) == 0 {
      Move { anchor: lower, side: above, mover: upper, heading }
    } else {
      Move { anchor: upper, side: below, mover: lower, heading }
    }

    if circle.best_run(pairs, attempt, pair.weight) is some(length) {
      circle.apply(pairs, attempt, length)
    }
  }

  circle.order()
}

const below = 0
const above = 1

// Takes the run that starts at `mover` and goes on toward `heading`, and puts it on one side of
// `anchor`, with the mover nearest.
data Move { anchor: Int, side: Int, mover: Int, heading: Int }

// A variable's neighbors below and above it, and the weight of its pair with each.
data Place { neighbors: [Int; 2], weights: [Int; 2] }

// The order as a circular list. An extra place, `border`, is between the top and the bottom.
type Circle {
  places: List<Place>,
  border: Int,
  tour: ProofOnly<List<Int>> = proof_only([]),  // The places, going up from any one of them.
}

fn Circle.new(order: [Int], pairs: Pairs) -> Circle {
  proved require is_order(order, pairs.is_array.size)
  claim result.is_whole() and result.border == pairs.is_array.size

  proof order_size(order, pairs.is_array.size)
  border = order.size
  var circle = Circle {
    places: List.filled(border + 1, Place { neighbors: [border; 2], weights: [0; 2] }),
    border,
  }

  spec tour = [border] + order
  var top = border
  for at, variable in order {
    invariant top == tour[at] and is_path(circle.places, tour[..at + 1], above)

    circle.link(pairs, replace(edit top, variable), above, variable)
  }

  circle.link(pairs, top, above, border)
  circle.tour = proof_only(tour)
  circle
}

fn Circle.order(self) -> List<Int> {
  proved require @is_whole()
  claim is_order(result, @border)

  spec tour = @tour_from(@border, above)
  var order = List<Int>(), variable = @places[@border].neighbors[above]
  while variable != @border {
    invariant order.size < tour.size and order == tour[1..order.size + 1]
    invariant variable == (tour.get(order.size + 1) else @border)
    decreases tour.size - order.size

    order.push(variable)
    variable = @places[variable].neighbors[above]
  }

  order
}

// What it would save to have `other` on that side of `one`.
fn Circle.weight(self, pairs: Pairs, one: Int, side: Int, other: Int) -> Int {
  if one == @border or other == @border { return 0 }
  if side == above { pairs.weight(one, other) } else { pairs.weight(other, one) }
}

fn Circle.link(edit self, pairs: Pairs, one: Int, side: Int, other: Int) {
  claim @border == old @border and @places.size == old @places.size
  claim are_joined(@places, one, side, other)
  claim every place in 0..@places.size {
    (place == one or neighbor(@places, place, side) == neighbor(old @places, place, side))
      and (place == other
        or neighbor(@places, place, 1 - side) == neighbor(old @places, place, 1 - side))
  }

  weight = @weight(pairs, one, side, other)
  @places[one].neighbors[side] = other
  @places[one].weights[side] = weight
  @places[other].neighbors[1 - side] = one
  @places[other].weights[1 - side] = weight
}

// The length of the run that gains most by a move, or none if they all lose. `joined` is the weight
// of the anchor and the mover together.
fn Circle.best_run(self, pairs: Pairs, move: Move, joined: Int) -> Int? {
  proved require @is_whole() and @can_try(move)
  claim if result is some(length) { @is_run(move, length) }

  spec tour = @tour_from(move.mover, move.heading)
  Move { anchor, side, mover, heading } = move
  displaced = @places[anchor].neighbors[side]
  if displaced == mover or joined < @places[anchor].weights[side] { return none }

  behind = @places[mover].neighbors[1 - heading]
  var fixed_gain = joined - @places[anchor].weights[side] - @places[mover].weights[1 - heading]
  var last = mover, best: Int? = none, best_gain = 0
  for length in 1..=longest_run {
    invariant @is_run(move, length) and last == tour[length - 1]

    (ahead, cut) = (@places[last].neighbors[heading], @places[last].weights[heading])

    // A run that reaches the anchor's side is just turned around where it is.
    gain = if last == displaced {
      fixed_gain + @weight(pairs, last, side, behind)
    } else {
      fixed_gain
        - cut
        + @weight(pairs, behind, heading, ahead)
        + @weight(pairs, last, side, displaced)
    }

    if gain >= best_gain { (best, best_gain) = (length, gain) }
    if ahead == anchor or ahead == @border { break }

    if side != heading and (pairs.is_array[last] or pairs.is_array[ahead]) {
      fixed_gain += @weight(pairs, last, side, ahead) - cut
    }

    last = ahead
  }

  best
}

fn Circle.apply(edit self, pairs: Pairs, move: Move, length: Int) {
  proved require @is_whole() and @can_try(move) and @is_run(move, length)
  claim @is_whole() and @border == old @border

  Move { anchor, side, mover, heading } = move
  spec before = @tour_from(mover, heading)
  var run = [mover; longest_run + 1]
  for at in 0..length {
    invariant every done in 0..at + 1 { run[done] == before[done] }

    run[at + 1] = @places[run[at]].neighbors[heading]
  }

  @link(pairs, @places[mover].neighbors[1 - heading], heading, run[length])

  // Without the run, the rest is a smaller circle. It's cut open at the anchor to take the run.
  prove is_cycle(@places, before[length..], heading)
  displaced = @places[anchor].neighbors[side]
  spec rest = turned(before[length..], heading, displaced, side)
  spec after = rest + before[..length]
  proof cut_open(@places, before, length, move)
  var previous = anchor
  for at, variable in run[..length] {
    invariant previous == after[rest.size + at - 1]
      and is_path(@places, after[..rest.size + at], side)

    @link(pairs, replace(edit previous, variable), side, variable)
  }

  @link(pairs, previous, side, displaced)

  // That closes the circle again.
  prove is_cycle(@places, after, side)
  proof turning_keeps_cycle(@places, after, side, displaced, above)
  @tour = proof_only(turned(after, side, displaced, above))
}
