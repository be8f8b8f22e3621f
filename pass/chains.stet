// Lays variables out along the heaviest chains of pairs.
//
// This is Liao's greedy method: take the pairs from the heaviest down, and join each whose
// variables are still at the ends of two different chains. An array's words have to ascend, so a
// chain that has one can't be turned around.

part chains_proof

import ./layout { is_order }
import ./pairs { Pairs }

// Returns the variables, from the lowest address to the highest.
pub fn heaviest_chains(pairs: Pairs) -> List<Int> {
  claim is_order(result, pairs.is_array.size)

  var candidates = pairs.list(), totals = List.filled(pairs.is_array.size, 0)
  for pair in candidates {
    totals[pair.lower] += pair.weight
    totals[pair.upper] += pair.weight
  }

  // Among equal pairs, those whose variables have the least other use go first, as they rule out
  // the least. The second sort keeps that order.
  candidates.sort_by_int(pair => totals[pair.lower] + totals[pair.upper])
  candidates.sort_by_int(pair => -pair.weight)

  var chains = Chains(pairs.is_array)
  for pair in candidates { chains.join(pair.lower, pair.upper) }
  chains.order()
}

// Which way the end of a chain has to point in memory.
table Facing | opposite: Facing {
  either     | :either
  down       | :up
  up         | :down
}

// Variable v has two sides, numbered 2v and 2v + 1. For an array, those are its bottom and its top.
// A side with no neighbor is the end of a chain, and only then do the last two fields apply.
data Side { neighbor: Int? = none, far_end: Int, facing: Facing }

type Chains { is_array: List<Bool>, sides: List<Side>, views: ProofOnly<List<View>> }

// Each variable starts as a chain of its own.
fn Chains.new(is_array: [Bool]) -> Chains {
  claim result.is_sound() and result.is_array == is_array

  sides = List.filled_by(2 * is_array.size, side => Side {
    far_end: side ^ 1,
    facing: if not is_array[side / 2] { :either } else if side % 2 == 0 { :down } else { :up },
  })

  Chains { is_array, sides, views: proof_only(first_views(sides.size)) }
}

// Returns that side if it's free, or else the other one if that's free and will do as well.
fn Chains.free_side(self, side: Int) -> Int? {
  if @sides[side].neighbor is none { return side }
  if not @is_array[side / 2] and @sides[side ^ 1].neighbor is none { side ^ 1 } else { none }
}

// Makes two variables neighbors, if the chains so far allow it.
fn Chains.join(edit self, lower: Int, upper: Int) {
  proved require @is_sound() and lower != upper
  claim @is_sound() and @is_array == old @is_array

  one = @free_side(2 * lower + 1) else return
  other = @free_side(2 * upper) else return
  (one_far, other_far) = (@sides[one].far_end, @sides[other].far_end)
  (one_facing, other_facing) = (@sides[one].facing, @sides[other].facing)
  if one_far == other { return }
  if one_facing != :either and one_facing == other_facing { return }

  facing = if one_facing == :either { other_facing.opposite } else { one_facing }
  @sides[one].neighbor = other
  @sides[other].neighbor = one
  @sides[one_far] = Side { far_end: other_far, facing: facing.opposite }
  @sides[other_far] = Side { far_end: one_far, facing }
  @views = proof_only(joined_views(@views, one, other))
  proof joining_is_sound(old self, self, one, other, facing)
}

// Walks up each chain from its lower end.
fn Chains.order(self) -> List<Int> {
  proved require @is_sound()
  claim is_order(result, @is_array.size)

  var order = List<Int>()
  for start, end in @sides {
    invariant @has_walked(order, start, none)

    is_lower_end = if end.facing == :either { start < end.far_end } else { end.facing == :down }
    proof walk_starts(self, order, start)
    if end.neighbor is not none or not is_lower_end { continue }

    var next: Int? = start
    while next is some(side) {
      invariant @has_walked(order, start + 1, next)
      decreases @left_to_walk(next)

      proof walk_goes_on(self, order, start + 1, side)
      order.push(side / 2)
      next = @sides[side ^ 1].neighbor
    }
  }

  order
}
