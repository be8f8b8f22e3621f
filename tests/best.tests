// Compares the search with trying everything, on routines that are small enough for that.

import random
import stepping { arrange }
import ./samples { straight }

// The fewest loads for a straight run of addresses, over every choice of a register for each.
fn fewest_loads(addresses: [Int], registers: Int) -> Int {
  var costs = Map.of_pairs([(List.filled(registers, -9), 0)])
  for address in addresses {
    var next = Map<List<Int>, Int>()
    for held, cost in costs {
      for register, previous in held {
        var after = copy held
        after[register] = address
        after.sort()
        total = cost + Int((previous - address).abs() > 1)
        next[after] = min(total, next.get(after) else total)
      }
    }

    costs = next
  }

  costs.values().min() else panic("there's always a way")
}

fn permutations(size: Int) -> List<List<Int>> {
  var all: List<List<Int>> = [[]]
  for item in 0..size {
    all = all.flat_map(shorter => List.filled_by(item + 1, at => {
      var longer = copy shorter
      longer.insert(at, item)
      longer
    }))
  }

  all
}

test "on small straight runs, no layout and choice of registers beats the search" {
  (registers, seed) = (each(1, 2, 3), each(0..10))
  var rng = random.new(u64(seed))
  uses = List.filled_by(16, _ => rng.below(6))
  routine = straight(6, uses.map(variable => "{Char(u8(Int('a') + variable))}").join(""))

  // A layout costs the same upside down, so half of them are enough.
  layouts = permutations(6).filter(addresses => addresses[0] < addresses[1])
  best = layouts
    .map(addresses => fewest_loads(uses.map(variable => addresses[variable]), registers))
    .min()
  expect arrange(routine, registers).cost == best
}
