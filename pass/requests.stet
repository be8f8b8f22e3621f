// The address that the current search has asked each block to leave in a register.

import ./address { Address, unknown }

data Request { search: Int = 0, exit: Address = unknown }

// The searches are numbered, so that a new one can start without visiting every block.
pub type Requests { latest: List<Request>, search: Int = 1 }

pub fn Requests.new(nodes: Size) -> Requests { Requests { latest: List.filled(nodes, Request {}) } }

pub fn Requests.clear(edit self) { @search += 1 }

pub spec fn Requests.has(self, node: Int, exit: Address) -> Bool {
  @latest.get(node) is some(request) and request.search == @search and request.exit == exit
}

// Returns whether the block had been asked already.
pub inline fn Requests.add(edit self, node: Int, exit: Address) -> Bool {
  replace(edit @latest[node], Request { search: @search, exit }).search == @search
}

pub inline fn Requests.get(self, node: Int) -> Address? {
  if @latest[node].search == @search { @latest[node].exit } else { none }
}

// Whether the block has been asked for some other address.
pub inline fn Requests.clashes(self, node: Int, exit: Address) -> Bool {
  @get(node) is some(asked) and asked != exit
}
