// Where the variables are in memory.

import ./routine { Variable }

pub type Layout {
  pub readonly order: List<Int>,      // The variables, from the lowest address to the highest.
  pub readonly addresses: List<Int>,  // Each variable's first word. Element i is i words above it.
}

// An order has to name each variable exactly once.
pub data NotAnOrder {}

NotAnOrder is Shown {
  fn text(self) -> Text { "the order doesn't name each variable exactly once" }
}

// Whether each variable has one run of words, and shares none of them with another.
pub spec fn Layout.separates(self, variables: [Variable]) -> Bool {
  @addresses.size == variables.size and every one, variable in variables {
    @addresses[one] >= 0 and every other, address in @addresses {
      one == other or not @addresses[one] <= address < @addresses[one] + variable.size
    }
  }
}

// Whether the order's first variable is at 0, and each other starts where the one before it ends.
pub spec fn Layout.follows_order(self, variables: [Variable]) -> Bool {
  every at, variable in @order {
    @addresses.get(variable) == words_in(@order[..at], variables)
  }
}

spec fn words_in(order: [Int], variables: [Variable]) -> Int {
  order.sum(variable => variables.get(variable)?.size else 0)
}

// Whether the variables fit in a memory that has just as many words as they do. If they're also
// separate, that leaves no room for a gap.
pub spec fn Layout.wastes_nothing(self, variables: [Variable]) -> Bool {
  every number, variable in variables {
    @addresses.get(number) is some(address)
      and 0 <= address <= variables.sum(each => each.size) - variable.size
  }
}

// All that a caller relies on in a layout.
pub spec fn Layout.packs(self, variables: [Variable]) -> Bool {
  is_order(@order, variables.size)
    and @follows_order(variables)
    and @separates(variables)
    and @wastes_nothing(variables)
}

// Whether an order names each of this many variables exactly once, and nothing else.
pub spec fn is_order(order: [Int], count: Int) -> Bool {
  (every at, variable in order { 0 <= variable < count and not order[..at].has(variable) })
    and every variable in 0..count { order.has(variable) }
}

// Packs the variables one after another from address 0, in the order given.
pub fn Layout.new(variables: [Variable], order: [Int]) -> Layout fails NotAnOrder {
  claim succeeds == is_order(order, variables.size)
  claim if succeeds { result.order == order and result.packs(variables) }

  var addresses = List.filled(variables.size, -1), next = 0
  for at, variable in order {
    invariant every one, address in addresses { (address != -1) == order[..at].has(one) }
    invariant every one, address in addresses {
      address == -1 or 0 <= address <= next - variables[one].size
    }

    invariant every one, start in addresses {
      every other, address in addresses {
        one == other or start == -1 or not start <= address < start + variables[one].size
      }
    }

    invariant next == words_in(order[..at], variables)

    if addresses.get(variable) != -1 { fail NotAnOrder {} }
    addresses[variable] = next
    next += variables[variable].size
  }

  if addresses.has(-1) { fail NotAnOrder {} }
  proof order_has_every_word(order, variables)
  Layout { order, addresses }
}

pub proof fn order_size(order: [Int], count: Int) {
  require is_order(order, count), count >= 0
  claim order.size == count

  pigeonhole_in_range(order, variable => variable, 0, count)
  pigeonhole(range_list(0, count), variable => variable, order)
}

pub proof fn shuffling_keeps_order(shuffled: [Int], order: [Int], count: Int) {
  require is_order(order, count), is_permutation(shuffled, order)
  claim is_order(shuffled, count)
}

proof fn order_has_every_word(order: [Int], variables: [Variable]) {
  require is_order(order, variables.size)
  claim words_in(order, variables) == variables.sum(each => each.size)

  declared = range_list(0, variables.size)
  prove every variable in order + declared {
    order.count_of(variable) == declared.count_of(variable)
  } by {
    counted_once(order, variable)
    counted_once(declared, variable)
  }

  prove is_permutation(order, declared)
  permutation_sum(order, declared, variable => variables.get(variable)?.size else 0)
}

proof fn counted_once(items: [Int], item: Int) {
  require every at, each in items { not items[..at].has(each) }
  claim items.count_of(item) == Int(items.has(item))

  if items.size > 0 { counted_once(items[..items.size - 1], item) }
}

pub fn declaration_order(variables: [Variable]) -> List<Int> {
  claim result == range_list(0, variables.size)

  List.filled_by(variables.size, variable => variable)
}
