// The routine that the pass is given, whose instructions still name their variables.

// A count of words, or of units of effort.
pub type Count = Int where 1 <= it <= 0xffff_ffff

// How often something runs. The limit leaves room to add up costs, so scale a larger profile down.
pub type Frequency = Int where 0 <= it <= 0xffff_ffff

// What's added to a counter, for one access or for good.
pub type Offset = Int where -0xffff_ffff <= it <= 0xffff_ffff

// A variable of more than one word is an array.
pub data Variable { name: Text, size: Count = 1 }

// A variable or a counter is named by its position in the routine's list.
pub type Operand =
  | word(Int, Int)             // A variable, and one of its elements. A scalar has only element 0.
  | indexed(Int)               // An array, at an index that's only known when the instruction runs.
  | counted(Int, Int, Offset)  // An array, at a counter plus an offset.

// What an instruction does to a counter, after any access.
pub type Change =
  | add(Int, Offset)
  | set(Int)  // To a value that the pass doesn't know.

// The pass copies the operation without reading it. It mustn't jump or change an address register.
pub data Instruction {
  operation: Text,
  operand: Operand? = none,
  change: Change? = none,
  is_conditional: Bool = false,
}

// Instructions that run from first to last. Then any one of the successors runs, or the routine
// returns if there are none. The frequency says how often the block runs, and only affects costs.
pub data Block {
  instructions: List<Instruction> = [],
  successors: List<Int> = [],
  frequency: Frequency = 1,
}

// A routine starts at block 0. `calls` is how often it starts, on the scale of its frequencies.
pub data Routine {
  variables: List<Variable> = [],
  counters: List<Text> = [],  // Their names.
  blocks: List<Block> = [],
  calls: Frequency = 1,
}

pub data Position { block: Int, instruction: Int }

// Why a routine was refused.
pub type Malformed =
  | no_blocks
  | unknown_successor(Int)  // The block that names it.
  | unknown_variable(Position)
  | element_out_of_range(Position)
  | unknown_counter(Position)

Position is Shown {
  fn text(self) -> Text { "instruction {@instruction} of block {@block}" }
}

Malformed is Shown {
  fn text(self) -> Text {
    match self {
      :no_blocks => "the routine has no blocks"
      :unknown_successor(block) => "block {block} leads to a block that doesn't exist"
      :unknown_variable(position) => "{position} uses a variable that isn't declared"
      :element_out_of_range(position) => "{position} uses an element outside its variable"
      :unknown_counter(position) => "{position} names a counter that isn't declared"
    }
  }
}

// Adds a variable, and returns the number that instructions name it by.
pub fn Routine.declare(edit self, name: Str, size: Count = 1) -> Int {
  @variables.push(Variable { name, size })
  @variables.size - 1
}

// Adds a counter, and returns the number that instructions name it by.
pub fn Routine.declare_counter(edit self, name: Str) -> Int {
  @counters.push(name)
  @counters.size - 1
}

// An instruction that reads or writes a scalar, or a fixed element of an array.
pub fn Instruction.on(operation: Str, variable: Int, element: Int = 0) -> Instruction {
  Instruction { operation, operand: :word(variable, element) }
}

// An instruction that reads or writes an array at an index that's computed at run time.
pub fn Instruction.indexed(operation: Str, array: Int) -> Instruction {
  Instruction { operation, operand: :indexed(array) }
}

// An instruction that reads or writes an array at a counter plus an offset.
pub fn Instruction.counted(
  operation: Str,
  array: Int,
  counter: Int,
  offset: Offset = 0,
) -> Instruction {
  Instruction { operation, operand: :counted(array, counter, offset) }
}

// The same instruction, which then adds to a counter. It can only make one change.
pub fn Instruction.then_add(take self, counter: Int, amount: Offset) -> Instruction {
  require @change is none

  Instruction { ..self, change: :add(counter, amount) }
}

// The same instruction, which then sets a counter. It can only make one change.
pub fn Instruction.then_set(take self, counter: Int) -> Instruction {
  require @change is none

  Instruction { ..self, change: :set(counter) }
}

// The same instruction, which the processor may skip, along with its access and its change.
pub fn Instruction.conditional(take self) -> Instruction {
  Instruction { ..self, is_conditional: true }
}

pub fn Operand.variable(self) -> Int {
  match self {
    :word(variable, _) | :indexed(variable) | :counted(variable, _, _) => variable
  }
}

pub spec fn operands_of(instructions: [Instruction]) -> [Operand] {
  instructions.filter_map(instruction => instruction.operand)
}

// Whether the routine has a block to start at, and everything that it names.
pub spec fn Routine.makes_sense(self) -> Bool {
  @blocks.size > 0 and every block in @blocks {
    (every successor in block.successors { 0 <= successor < @blocks.size })
      and every instruction in block.instructions {
        is_declared(instruction.operand, @variables) and has_counters(instruction, @counters.size)
      }
  }
}

spec fn is_declared(operand: Operand?, variables: [Variable]) -> Bool {
  match operand {
    some(:word(number, element)) =>
      variables.get(number) is some(variable) and 0 <= element < variable.size
    some(:indexed(number) | :counted(number, _, _)) => 0 <= number < variables.size
    none => true
  }
}

// Whether each counter that an instruction uses or changes is one of this many.
spec fn has_counters(instruction: Instruction, count: Int) -> Bool {
  (if instruction.operand is some(:counted(_, used, _)) { 0 <= used < count })
    and if instruction.change is some(:add(changed, _) | :set(changed)) { 0 <= changed < count }
}

// Whether a reason for refusing the routine is true of it, at the place that it names.
pub spec fn Routine.has_fault(self, reason: Malformed) -> Bool {
  match reason {
    :no_blocks => @blocks.size == 0
    :unknown_successor(number) => @blocks.get(number) is some(block)
      and any successor in block.successors { @blocks.get(successor) is none }
    :unknown_variable(position) => @operand_at(position)
        is some(:word(number, _) | :indexed(number) | :counted(number, _, _))
      and @variables.get(number) is none
    :element_out_of_range(position) => @operand_at(position) is some(:word(number, element))
      and @variables.get(number) is some(variable)
      and not 0 <= element < variable.size
    :unknown_counter(position) => @blocks.get(position.block) is some(block)
      and block.instructions.get(position.instruction) is some(instruction)
      and not has_counters(instruction, @counters.size)
  }
}

spec fn Routine.operand_at(self, position: Position) -> Operand? {
  block = try @blocks.get(position.block)
  block.instructions.get(position.instruction)?.operand
}

// Fails if the routine names a block, a variable, an element or a counter that it doesn't have.
pub fn Routine.validate(self) fails Malformed {
  claim succeeds == @makes_sense()
  claim if fails reason { @has_fault(reason) }

  if @blocks.is_empty() { fail :no_blocks }

  for number, block in @blocks {
    if not block.successors.all(successor => 0 <= successor < @blocks.size) {
      fail :unknown_successor(number)
    }

    for at, instruction in block.instructions {
      position = Position { block: number, instruction: at }
      if instruction.change is some(:add(counter, _) | :set(counter))
          and not 0 <= counter < @counters.size {
        fail :unknown_counter(position)
      }

      operand = instruction.operand else continue
      variable = @variables.get(operand.variable()) else fail :unknown_variable(position)
      if operand is :word(_, element) and not 0 <= element < variable.size {
        fail :element_out_of_range(position)
      }

      if operand is :counted(_, counter, _) and not 0 <= counter < @counters.size {
        fail :unknown_counter(position)
      }
    }
  }
}
