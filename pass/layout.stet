// Where the variables are in memory.

import ./routine { Variable }

pub type Layout {
  pub readonly order: List<Int>,      // The variables, from the lowest address to the highest.
  pub readonly addresses: List<Int>,  // Each variable's first word. Element i is i words above it.
}

// An order has to name each variable exactly once.
pub data NotAnOrder {}

NotAnOrder is Shown {
  fn text(self) -> Text { "the order doesn't name each variable exactly once" }
}

// Packs the variables one after another from address 0, in the order given.
pub fn Layout.new(variables: [Variable], order: [Int]) -> Layout fails NotAnOrder {
  var addresses = List.filled(variables.size, -1), next = 0
  for variable in order {
    if addresses.get(variable) != -1 { fail NotAnOrder {} }
    addresses[variable] = next
    next += variables[variable].size
  }

  if addresses.has(-1) { fail NotAnOrder {} }
  Layout { order, addresses }
}

pub fn declaration_order(variables: [Variable]) -> List<Int> {
  List.filled_by(variables.size, variable => variable)
}
