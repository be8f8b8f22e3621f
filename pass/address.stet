// Addresses that may depend on a counter, and what a change of the counter does to them.
//
// Changing a counter moves no register, so one that holds 5 + i holds 4 + i after `i += 1`. After
// i is set, nothing is known of it. A change that may be skipped counts as setting it.

import ./code { Step }
import ./routine { Change, Instruction }

// Stands for no counter. The search compares addresses all the time, and an optional is slower.
pub const fixed = -1

// A number, plus a counter's value at some moment.
pub data Address { counter: Int = fixed, offset: Int }

Address is Ordered

// Stands for an address that isn't known, such as an indexed site's.
pub const unknown = Address { counter: -2, offset: 0 }

pub inline fn Address.is_counted(self) -> Bool { @counter >= 0 }

// Whether a register that's just been used at this address can get to another without a load.
pub inline fn Address.is_near(self, to: Address, can_step: Bool) -> Bool {
  is_comparable = (@counter == to.counter) & (to.counter != unknown.counter)
  reach = Int(can_step)
  is_comparable & (@offset - to.offset <= reach) & (to.offset - @offset <= reach)
}

// An instruction's change, as far as the pass can know it.
pub fn known_change(instruction: Instruction) -> Change? {
  match instruction.change {
    some(:add(counter, amount)) if instruction.is_conditional and amount != 0 => :set(counter)
    else => instruction.change
  }
}

// What some instructions do to one counter: how often they set it, and all that they add to it.
pub data Shift { sets: Int = 0, added: Int = 0 }

pub fn Shift.then(self, next: Shift) -> Shift {
  Shift { sets: @sets + next.sets, added: @added + next.added }
}

// An address in a run of instructions, restated so that it stays the same as the run goes on. Two
// can only be compared if their counter wasn't set in between.
pub data Spot { address: Address, sets: Int = 0 }

// Below, `shift` is what the run has done to the address's counter so far.

pub inline fn Address.spot(self, shift: Shift) -> Spot {
  Spot { address: Address { ..self, offset: @offset + shift.added }, sets: shift.sets }
}

pub inline fn Spot.after(self, shift: Shift) -> Address {
  if @sets != shift.sets { return unknown }
  Address { ..@address, offset: @address.offset - shift.added }
}

pub inline fn Spot.at_start(self) -> Address { @after(Shift {}) }

// Where a site leaves its register, before any step that it's free to choose. A forced step keeps
// up with a change that counts as a set, so the register's address outlives that set.
pub inline fn Spot.departure(self, forced_step: Step?) -> Spot {
  Spot { ..self, sets: @sets + Int(forced_step is some(:down | :up)) }
}

// Whether a site's register can get to a later spot without a load.
pub inline fn Spot.leads_to(self, to: Spot, forced_step: Step?) -> Bool {
  (@departure(forced_step).sets == to.sets) & @address.is_near(to.address, forced_step is none)
}

// What a run of instructions does to each counter.
pub data Shifts { by_counter: Map<Int, Shift> = Map() }

pub inline fn Shifts.of(self, counter: Int) -> Shift {
  if counter < 0 { Shift {} } else { @by_counter.get(counter) else Shift {} }
}

pub fn Shifts.add(edit self, counter: Int, shift: Shift) {
  @by_counter[counter] = @of(counter).then(shift)
}

pub fn Shifts.apply(edit self, change: Change) {
  match change {
    :add(counter, amount) => @add(counter, Shift { added: amount })
    :set(counter) => @add(counter, Shift { sets: 1 })
  }
}

pub inline fn Shifts.at_end(self, spot: Spot) -> Address { spot.after(@of(spot.address.counter)) }

// What an idle register holds after the run, if it held this address before it.
pub inline fn Shifts.forward(self, address: Address) -> Address { @at_end(Spot { address }) }

// What an idle register has to hold before the run, in order to hold this address after it.
pub inline fn Shifts.backward(self, address: Address) -> Address {
  address.spot(@of(address.counter)).at_start()
}

pub spec fn sets_in(instructions: [Instruction], counter: Int) -> Int {
  claim result >= 0 and (counter >= 0 or result == 0)

  last = instructions.last() else return 0
  is_set = known_change(last) is some(:set(changed)) and changed == counter >= 0
  sets_in(instructions[..instructions.size - 1], counter) + Int(is_set)
}

pub spec fn added_in(instructions: [Instruction], counter: Int) -> Int {
  claim counter >= 0 or result == 0

  last = instructions.last() else return 0
  before = added_in(instructions[..instructions.size - 1], counter)
  if known_change(last) is some(:add(changed, amount)) and changed == counter >= 0 {
    before + amount
  } else {
    before
  }
}

pub spec fn Shift.is_of(self, instructions: [Instruction], counter: Int) -> Bool {
  @sets == sets_in(instructions, counter) and @added == added_in(instructions, counter)
}

pub spec fn Shifts.are_of(self, instructions: [Instruction]) -> Bool {
  every counter: Int { @of(counter).is_of(instructions, counter) }
}
