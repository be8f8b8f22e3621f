// One register's way through one block, which is the unit of a plan for carrying addresses.

import ./address { Address, Shifts, unknown }
import ./flow { Flow }

// What one register does in one block. `first` and `entry` go by the counters' values as the block
// starts, and `last` and `exit` by those as it ends.
pub data Passage {
  is_used: Bool = false,
  can_step: Bool = true,     // Whether it can step from `last`.
  first: Address = unknown,  // The addresses of the register's first and last sites in the block.
  last: Address = unknown,
  entry: Address = unknown,  // What the block relies on finding in the register, or unknown.
  exit: Address = unknown,   // What the block has to leave in it, or unknown.
}

// Whether the block has to end with a load, in order to leave this address in the register. The
// tests of passages are hard to predict, so the hottest ones don't branch.
pub fn Passage.needs_preload(self, shifts: Shifts, address: Address) -> Bool {
  is_there = @steps_to(address) | ((not @is_used) & (shifts.forward(@entry) == address))
  (address != unknown) & (not is_there)
}

pub inline fn Passage.steps_to(self, address: Address) -> Bool {
  @is_used & @last.is_near(address, @can_step)
}

// The address that would save the block a load, if it found it in the register. A load that has
// been moved to a block may move on from there.
pub inline fn Passage.wants(self, shifts: Shifts) -> Address {
  if @is_used { @first } else { shifts.backward(@exit) }
}

// A block that branches can leave only one address in the register.
pub inline fn Passage.can_leave(self, address: Address) -> Bool {
  @exit == unknown or @exit == address
}

// How many fewer loads run in the block than if it loaded the register for itself.
pub inline fn Passage.saving(self, flow: Flow, node: Int) -> Int {
  is_carried_in = @is_used & (@entry != unknown)
  (Int(is_carried_in) - Int(@needs_preload(flow.shifts[node], @exit))) * flow.nodes[node].frequency
}
