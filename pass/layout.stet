// Where the variables are in memory.

import ./routine { Variable }

pub type Layout {
  pub readonly order: List<Int>,      // The variables, from the lowest address to the highest.
  pub readonly addresses: List<Int>,  // Each variable's first word. Element i is i words above it.
}

// An order has to name each variable exactly once.
pub data NotAnOrder {}

NotAnOrder is Shown {
  fn text(self) -> Text { "the order doesn't name each variable exactly once" }
}

// Whether each variable has one run of words, and shares none of them with another.
pub spec fn Layout.separates(self, variables: [Variable]) -> Bool {
  @addresses.size == variables.size and every one, variable in variables {
    @addresses[one] >= 0 and every other, address in @addresses {
      one == other or not @addresses[one] <= address < @addresses[one] + variable.size
    }
  }
}

// Whether an order names each of this many variables exactly once, and nothing else.
pub spec fn is_order(order: [Int], count: Int) -> Bool {
  (every at, variable in order { 0 <= variable < count and not order[..at].has(variable) })
    and every variable in 0..count { order.has(variable) }
}

// Packs the variables one after another from address 0, in the order given.
pub fn Layout.new(variables: [Variable], order: [Int]) -> Layout fails NotAnOrder {
  claim succeeds == is_order(order, variables.size)
  claim if succeeds { result.order == order and result.separates(variables) }

  var addresses = List.filled(variables.size, -1), next = 0
  for at, variable in order {
    invariant every i in 0..at {
      0 <= order[i] < variables.size and not order[..i].has(order[i])
    }

    invariant every one, address in addresses { (address != -1) == order[..at].has(one) }
    invariant every one, address in addresses {
      address == -1 or 0 <= address <= next - variables[one].size
    }

    invariant every one, start in addresses {
      every other, address in addresses {
        one == other or start == -1 or not start <= address < start + variables[one].size
      }
    }

    if addresses.get(variable) != -1 { fail NotAnOrder {} }
    addresses[variable] = next
    next += variables[variable].size
  }

  if addresses.has(-1) { fail NotAnOrder {} }
  Layout { order, addresses }
}

pub fn declaration_order(variables: [Variable]) -> List<Int> {
  List.filled_by(variables.size, variable => variable)
}
