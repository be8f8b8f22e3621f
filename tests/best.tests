// Compares the search with trying everything, on routines that are small enough for that.

import random
import stepping { arrange }
import ./samples { straight }

// The fewest loads for a straight run of addresses, over every choice of a register for each.
// `marked` has the positions of the conditional accesses, after which a register can't step.
fn fewest_loads(addresses: [Int], registers: Int, marked: [Int] = []) -> Int {
  var costs = Map.of_pairs([(List.filled(registers, (-9, 0)), 0)])
  for at, address in addresses {
    var next = Map<List<(Int, Int)>, Int>()
    for held, cost in costs {
      for register, (previous, reach) in held {
        var after = copy held
        after[register] = (address, if marked.has(at) { 0 } else { 1 })
        after.sort()
        total = cost + Int((previous - address).abs() > reach)
        next[after] = min(total, next.get(after) else total)
      }
    }

    costs = next
  }

  costs.values().min() else panic("there's always a way")
}

fn permutations(size: Int) -> List<List<Int>> {
  var all: List<List<Int>> = [[]]
  for item in 0..size {
    all = all.flat_map(shorter => List.filled_by(item + 1, at => {
      var longer = copy shorter
      longer.insert(at, item)
      longer
    }))
  }

  all
}

test "on small straight runs, no layout and choice of registers beats the search" {
  (registers, seed) = (each(1, 2, 3), each(0..10))
  var rng = random.new(u64(seed))
  uses = List.filled_by(16, _ => rng.below(6))
  routine = straight(6, uses.map(variable => "{Char(u8(Int('a') + variable))}").join(""))

  // A layout costs the same upside down, so half of them are enough.
  layouts = permutations(6).filter(addresses => addresses[0] < addresses[1])
  best = layouts
    .map(addresses => fewest_loads(uses.map(variable => addresses[variable]), registers))
    .min()
  expect arrange(routine, registers).cost == best
}

test "with conditional accesses, no layout and choice of registers beats the search" {
  (registers, seed) = (each(1, 2, 3), each(0..10))
  var rng = random.new(u64(seed))
  (uses, marked) = (List.filled_by(14, _ => rng.below(5)), List.filled_by(5, _ => rng.below(14)))
  var routine = straight(5, uses.map(variable => "{Char(u8(Int('a') + variable))}").join(""))
  for at in marked { routine.blocks[0].instructions[at].is_conditional = true }

  best = permutations(5)
    .map(addresses => fewest_loads(uses.map(variable => addresses[variable]), registers, marked))
    .min()
  expect arrange(routine, registers).cost == best
}
