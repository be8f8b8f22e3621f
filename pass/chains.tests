import ./flow { Flow }
import ./pairs { count_pairs }
import ./routine { Routine }
import ../tests/samples { straight }

fn order_for(routine: Routine) -> List<Int> {
  flow = Flow(routine)
  heaviest_chains(count_pairs(flow, flow.on_one_register()))
}

test "the lightest pair of a cycle is left out, and unused variables are kept" {
  expect order_for(straight(4, "acacbcba")) == [0, 2, 1, 3]
}

test "a variable gets its two heaviest neighbors" {
  expect order_for(straight(4, "badadacac")) == [1, 2, 0, 3]
}

test "a chain of scalars is turned around to meet an array" {
  var chains = Chains([false, false, true])
  chains.join(0, 1)
  chains.join(0, 2)
  expect chains.order() == [1, 0, 2]
}

test "a join that would turn an array upside down is skipped" {
  var chains = Chains([false, false, true, true])
  chains.join(2, 0)
  chains.join(3, 1)
  chains.join(0, 1)
  chains.join(1, 2)
  expect chains.order() == [3, 1, 2, 0]
}

type Member = Int where 0 <= it < 6

test "any joins leave each variable once" (is_array: [Bool; 6], joins: List<(Member, Member)>) {
  var chains = Chains(is_array)
  for (lower, upper) in joins {
    if lower != upper { chains.join(lower, upper) }
  }

  expect chains.order().sorted() == [0, 1, 2, 3, 4, 5]
}
