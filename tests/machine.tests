// A plain model of the processor, which runs code on real numbers. It shares nothing with the
// package's own check, and ignores what blocks say that they expect.

import random
import stepping { Code, Pointer, Routine }

// Expects that every variable has a place of its own, in the layout's order, and that the code does
// what the routine does on each jump and on random paths, starting with junk in the registers and
// the counters. It skips each conditional instruction half of the time.
pub fn expect_runs_correctly(routine: Routine, code: Code, registers: Int) {
  addresses = code.layout.addresses
  expect addresses.size == routine.variables.size
  for one, variable in routine.variables {
    expect 0 <= addresses[one] <= routine.variables.sum(each => each.size) - variable.size
    for other in 0..addresses.size {
      expect one == other or not addresses[one] <= addresses[other] < addresses[one] + variable.size
    }
  }

  var next = 0
  for variable in code.layout.order {
    expect addresses[variable] == next
    next += routine.variables[variable].size
  }

  expect code.layout.order.size == addresses.size

  var rng = random.new(1)
  for start in List.filled(20, List.filled(1, 0)) + paths_to_jumps(routine) {
    _ = run_path(routine, code, registers, wander(routine, start, edit rng), edit rng)
  }
}

// A shortest path that ends with each jump, since random ones miss much of a large routine. This
// stops at the nearest 1,000, as a few tests have a hundred times as many.
fn paths_to_jumps(routine: Routine) -> List<List<Int>> {
  var paths: List<List<Int>> = [[0]], is_left = List.filled(routine.blocks.size, false), at = 0
  while at < paths.size {
    path = copy paths[at]
    at += 1
    last = path[path.size - 1]
    if replace(edit is_left[last], true) { continue }

    for successor in routine.blocks[last].successors {
      if paths.size > 1000 { return paths }
      paths.push(path + [successor])
    }
  }

  paths
}

// Carries a path on for up to 40 more blocks.
fn wander(routine: Routine, take path: List<Int>, edit rng: random.Rng) -> List<Int> {
  for _ in 0..40 {
    next = rng.choice(routine.blocks[path[path.size - 1]].successors) else break
    path.push(next)
  }

  path
}

data Machine { held: List<Int>, counters: List<Int>, loads: Int = 0 }

fn Machine.load(edit self, register: u8, address: Int) {
  @held[register] = address
  @loads += 1
}

fn Machine.preload(edit self, load: Pointer) {
  added = if load.counter is some(counter) { @counters[counter] } else { 0 }
  @load(load.register, load.address + added)
}

fn any_value(edit rng: random.Rng) -> Int { rng.between(-1_000_000, 1_000_000) }

// Makes one call that runs these blocks, and returns how many loads it ran.
pub fn run_path(
  routine: Routine,
  code: Code,
  registers: Int,
  path: [Int],
  edit rng: random.Rng,
) -> Int {
  counters = List.filled_by(routine.counters.size, _ => any_value(edit rng))
  var machine = Machine { held: List.filled(registers, -1000), counters }
  for load in code.prologue { machine.preload(load) }

  for number in path {
    (source, block) = (routine.blocks[number], code.blocks[number])
    expect block.instructions.map(each => each.operation)
      == source.instructions.map(each => each.operation)

    for at, instruction in block.instructions {
      expect instruction.is_conditional == source.instructions[at].is_conditional
      runs = not instruction.is_conditional or rng.below(2) == 0
      index = rng.below(1000)
      intended = source.instructions[at].operand.map(operand => match operand {
        :word(variable, element) => code.layout.addresses[variable] + element
        :indexed(array) => code.layout.addresses[array] + index
        :counted(array, counter, offset) =>
          code.layout.addresses[array] + machine.counters[counter] + offset
      })

      var reached: Int? = none
      if instruction.access is some(access) {
        if access.load is some(:address(address)) { machine.load(access.register, address) }
        if access.load is some(:indexed(base)) { machine.load(access.register, base + index) }
        if access.load is some(:counted(base, counter)) {
          machine.load(access.register, base + machine.counters[counter])
        }

        edit register = machine.held[access.register]
        reached = register
        if runs and access.step == :up { register += 1 }
        if runs and access.step == :down { register -= 1 }
      }

      expect reached == intended
      expect instruction.change == source.instructions[at].change
      if not runs { continue }
      match instruction.change {
        some(:add(counter, amount)) => machine.counters[counter] += amount
        some(:set(counter)) => machine.counters[counter] = any_value(edit rng)
        none => {}
      }
    }

    for load in block.preloads { machine.preload(load) }
    expect block.successors == source.successors
  }

  machine.loads
}
