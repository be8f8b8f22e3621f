// Routines for the tests, and orders for their variables.

import random
import stepping { Block, Instruction, Operand, Routine, Variable }

pub fn as_declared(routine: Routine) -> List<Int> {
  List.filled_by(routine.variables.size, variable => variable)
}

pub fn any_order(routine: Routine, edit rng: random.Rng) -> List<Int> {
  var order = as_declared(routine)
  rng.shuffle(edit order)
  order
}

// Scalars that are named a, b, c and so on.
pub fn scalars(count: Int) -> List<Variable> {
  List.filled_by(count, number => Variable { name: "{Char(u8(Int('a') + number))}" })
}

// A block that uses one of those scalars for each letter.
pub fn block(letters: Str, successors: List<Int> = [], frequency: Int = 1) -> Block {
  instructions = letters.bytes.map(letter => Instruction.on("add", letter - 'a'))
  Block { instructions, successors, frequency }
}

// A routine that has this many of those scalars, and is called once.
pub fn on_scalars(count: Int, take blocks: List<Block>) -> Routine {
  Routine { variables: scalars(count), blocks }
}

pub fn straight(variables: Int, letters: Str) -> Routine { on_scalars(variables, [block(letters)]) }

// The loops below take their variables and instructions as `written` does, and run 1,000 times.

// A loop of one block, at the very start of its routine.
pub fn loop_of(variables: Str, instructions: Str) -> Routine {
  written(variables, [(1000, instructions, [0, 1]), (1, "", [])])
}

// The same, after a block that sets the counter i.
pub fn counted_loop(variables: Str, instructions: Str) -> Routine {
  written(variables, [(1, "set i", [1]), (1000, instructions, [1, 2]), (1, "", [])])
}

// A loop through its head, one of its arms and its tail. The head is block 1, and the arms come
// next. They share the runs equally.
pub fn looped_switch(variables: Str, head: Str, arms: [Text], tail: Str) -> Routine {
  (end, cases) = (arms.size + 2, List.filled_by(arms.size, at => at + 2))
  var blocks: List<Written> = [(1, "", [1]), (1000, head, cases)]
  for arm in arms { blocks.push((1000 / arms.size, arm, [end])) }
  blocks.extend([(1000, tail, [1, end + 1]), (1, "", [])])
  written(variables, blocks)
}

// A loop like that, whose arms have their own frequencies. The head may name an arm twice, an arm
// may fall through to the next, and any block may be empty.
pub fn any_switch(seed: u64) -> Routine {
  var rng = random.new(seed)
  names = scalars(rng.between(3, 6)).map(variable => variable.name)
  ends = List.filled_by(2, _ => any_uses(edit rng, names, 2 * rng.below(2)))
  arms = List.filled_by(rng.between(2, 7), _ => any_uses(edit rng, names, rng.below(4)))
  var routine = looped_switch(names.join(" "), ends[0], arms, ends[1])

  var runs = 0, fallen = 0
  for arm in 2..arms.size + 2 {
    entered = [1, 50, 100, 100, 400][rng.below(5)]
    runs += entered
    routine.blocks[arm].frequency = entered + replace(edit fallen, 0)
    if rng.below(6) == 0 { routine.blocks[1].successors.push(arm) }
    if rng.below(6) == 0 {
      routine.blocks[arm].successors = [arm + 1]
      fallen = routine.blocks[arm].frequency
    }
  }

  for end in [1, arms.size + 2] { routine.blocks[end].frequency = runs }
  routine
}

fn any_uses(edit rng: random.Rng, names: [Text], count: Int) -> Text {
  List.filled_by(count, _ => names[rng.below(names.size)]).join(",")
}

// What each routine in a row has to itself.
pub type Own = nothing | variables | counters

// One routine after another, each of which has to return from its last block. Shared variables are
// those of the first one.
pub fn in_a_row(routines: [Routine], own: Own) -> Routine {
  var all = Routine {}
  for routine in routines {
    blocks = all.blocks.size
    variables = if own == :variables { all.variables.size } else { 0 }
    counters = if own == :counters { all.counters.size } else { 0 }
    if blocks > 0 { all.blocks[blocks - 1].successors.push(blocks) }
    if blocks == 0 or own == :variables { all.variables += routine.variables }
    all.counters.grow_to(counters + routine.counters.size, "i")
    all.blocks += routine.blocks.map(each => renumbered(each, blocks, variables, counters))
  }

  all
}

// The block, for a routine that has this many more blocks, variables and counters before its own.
fn renumbered(take moved: Block, blocks: Int, variables: Int, counters: Int) -> Block {
  for edit successor in moved.successors { successor += blocks }
  for edit instruction in moved.instructions {
    if edit instruction.operand is some(:word(used, _) | :indexed(used) | :counted(used, _, _)) {
      used += variables
    }

    if edit instruction.operand is some(:counted(_, counter, _)) { counter += counters }
    if edit instruction.change is some(:add(counter, _) | :set(counter)) { counter += counters }
  }

  moved
}

// A routine with arrays and any jumps at all, so it may have loops with two entries, jumps to its
// first block, repeated successors, empty blocks and blocks that never run.
pub fn tangled(seed: u64, most_blocks: Int = 10, most_variables: Int = 9) -> Routine {
  var rng = random.new(seed), routine = Routine {}
  routine.calls = rng.between(1, 3)
  for number in 0..rng.between(1, most_variables) {
    _ = routine.declare("v{number}", [1, 1, 1, 1, 2, 3, 9, 0xffff_ffff][rng.below(8)])
  }

  blocks = rng.between(1, most_blocks)
  longest = [2, 5, 12][rng.below(3)]
  for _ in 0..blocks {
    var next = Block { frequency: [1, 1, 2, 10, 10, 100, 0xffff_ffff][rng.below(7)] }
    for _ in 0..rng.between(0, longest) {
      next.instructions.push(any_instruction(edit rng, routine.variables))
    }

    for _ in 0..[0, 1, 1, 1, 2, 2, 2, 3][rng.below(8)] { next.successors.push(rng.below(blocks)) }
    routine.blocks.push(next)
  }

  routine
}

fn any_instruction(edit rng: random.Rng, variables: [Variable]) -> Instruction {
  operation = "op{rng.below(100)}"
  variable = rng.below(variables.size)
  size = variables[variable].size
  match rng.below(10) {
    0 => Instruction { operation }
    1 => Instruction.indexed(operation, variable)
    2..=4 => Instruction.on(operation, variable, rng.below(min(size, 5)))
    5..=7 => Instruction.on(operation, variable, size - 1 - rng.below(min(size, 2)))
    else => Instruction.on(operation, variable)
  }
}

// A tangle in which about half of the accesses are counted, and some instructions change a counter.
pub fn counted_tangle(seed: u64, most_blocks: Int = 10, most_variables: Int = 9) -> Routine {
  var rng = random.new(~seed), routine = tangled(seed, most_blocks, most_variables)
  counters = rng.between(1, 3)
  for number in 0..counters { _ = routine.declare_counter("c{number}") }

  arrays = rng.between(1, min(routine.variables.size, 3))
  for edit each in routine.blocks {
    for edit instruction in each.instructions {
      if rng.below(2) == 0 {
        instruction.operand = :counted(rng.below(arrays), rng.below(counters), any_offset(edit rng))
      }

      instruction.change = match rng.below(12) {
        0 => :set(rng.below(counters))
        1..=3 => :add(rng.below(counters), any_offset(edit rng))
        else => none
      }
    }
  }

  routine
}

fn any_offset(edit rng: random.Rng) -> Int {
  [0, 0, 0, 0, 1, 1, 1, -1, -1, 2, 0xffff_ffff, -0xffff_ffff][rng.below(12)]
}

// A tangle, usually with counters, in which a few, half or all of the instructions are conditional.
pub fn marked_tangle(seed: u64, most_blocks: Int = 10, most_variables: Int = 9) -> Routine {
  var rng = random.new(seed ^ 1)
  var routine = if rng.below(4) == 0 {
    tangled(seed, most_blocks, most_variables)
  } else {
    counted_tangle(seed, most_blocks, most_variables)
  }

  rarity = [8, 4, 2, 2, 1][rng.below(5)]
  for edit each in routine.blocks {
    for edit instruction in each.instructions {
      instruction.is_conditional = rng.below(rarity) == 0
    }
  }

  routine
}

// A block, given as its frequency, its instructions and its successors.
pub type Written = (Int, Text, List<Int>)

// A routine whose instructions are written as in "sum, x[3], x[i-1], x[?], i += 1, set i", where ?
// is a plain index. "x[i] & set i" is one instruction, and "? sum" is conditional. Counters are
// declared as they're first named.
pub fn written(variables: Str, blocks: [Written]) -> Routine {
  var routine = Routine {}
  for variable in variables.words() {
    (name, size) = variable.trim_suffix("]").cut('[')
    _ = routine.declare(name, number_in(size else "1"))
  }

  for (frequency, text, successors) in blocks {
    var instructions = List<Instruction>()
    for parts in text.split(',').filter(each => not each.is_blank()) {
      unmarked = parts.trim().trim_prefix("?")
      var instruction = Instruction { operation: "add", is_conditional: unmarked != parts.trim() }
      for each in unmarked.split('&') { read_into(edit instruction, edit routine, each.trim()) }
      instructions.push(instruction)
    }

    routine.blocks.push(Block { instructions, successors, frequency })
  }

  routine
}

fn read_into(edit instruction: Instruction, edit routine: Routine, text: Str) {
  match text.words().list() {
    ["set", name] => instruction.change = :set(counter_named(edit routine, name))
    [name, "+=", amount] =>
      instruction.change = :add(counter_named(edit routine, name), number_in(amount))
    else => instruction.operand = read_operand(edit routine, text)
  }
}

fn read_operand(edit routine: Routine, text: Str) -> Operand {
  (name, inside) = text.trim_suffix("]").cut('[')
  variable = routine.variables.find_where(each => each.name == name) else panic("no {name}")
  index = inside else return :word(variable, 0)
  if index == "?" { return :indexed(variable) }
  if index.to_int() is some(element) { return :word(variable, element) }
  offset = if index.size > 1 { number_in(index[1..]) } else { 0 }
  :counted(variable, counter_named(edit routine, index[..1]), offset)
}

fn counter_named(edit routine: Routine, name: Str) -> Int {
  routine.counters.find_where(each => each == name) else routine.declare_counter(name)
}

fn number_in(text: Str) -> Int { text.to_int() else panic("{text} isn't a number") }
