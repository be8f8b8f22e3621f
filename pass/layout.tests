const variables: List<Variable> = [
  Variable { name: "sum" },
  Variable { name: "taps", size: 4 },
  Variable { name: "gain" },
]

test "variables are packed without gaps, and an array takes all of its words" {
  expect Layout(variables, declaration_order(variables)).addresses == [0, 1, 5]
  expect Layout(variables, [1, 2, 0]).addresses == [5, 0, 4]
  expect Layout([], []).addresses.is_empty()
}

test "an order that skips, repeats or invents a variable is refused" {
  orders: List<List<Int>> = [[], [0, 1], [0, 1, 1], [0, 1, 2, 0], [0, 1, 3], [-1, 0, 1]]
  for order in orders { expect Layout(variables, order) fails NotAnOrder {} }
}

expect "{NotAnOrder {}}" == "the order doesn't name each variable exactly once"
