import ./chains { heaviest_chains }
import ./flow { Flow }
import ./layout { declaration_order }
import ./pairs { count_pairs }
import ./routine { Routine }
import ../tests/samples { block, scalars, tangled }

fn pairs_of(routine: Routine) -> Pairs {
  flow = Flow(routine)
  count_pairs(flow, flow.on_one_register())
}

fn saving(order: [Int], pairs: Pairs) -> Int {
  var total = 0
  for at in 1..order.size { total += pairs.weight(order[at - 1], order[at]) }
  total
}

test "polishing gives up a heavy pair that the greedy chains took, for two lighter ones" {
  blocks = [
    block("ab", [], 6),
    block("ac", [], 5),
    block("bd", [], 5),
    block("ae", [], 4),
    block("bf", [], 4),
  ]
  pairs = pairs_of(Routine { variables: scalars(6), blocks })
  var order = heaviest_chains(pairs), rng = random.new(1)
  expect saving(order, pairs) == 16

  for _ in 0..20 { order = polish(order, pairs, edit rng) }
  expect saving(order, pairs) == 18
}

test "polishing never loses a variable or any weight" (seed: u64) {
  routine = tangled(seed)
  pairs = pairs_of(routine)
  var order = declaration_order(routine.variables), rng = random.new(seed)
  for _ in 0..5 {
    polished = polish(order, pairs, edit rng)
    expect polished.sorted() == declaration_order(routine.variables)
    expect saving(polished, pairs) >= saving(order, pairs)
    order = polished
  }
}
