import ./code { Access, Load, Step }
import ./layout { Layout }
import ./routine { Variable }

// A loop over a, b and table[1], which goes on to table[index] and then to a again.
fn sample() -> Routine {
  Routine {
    variables: [
      Variable { name: "a" },
      Variable { name: "b" },
      Variable { name: "table", size: 3 },
    ],
    blocks: [
      Block {
        instructions: [
          Instruction.on("load", 0),
          Instruction.on("add", 1),
          Instruction { operation: "negate" },
          Instruction.on("store", 2, 1),
        ],
        successors: [0, 1],
        frequency: 10,
      },
      Block { instructions: [Instruction.indexed("load", 2), Instruction.on("store", 0)] },
    ],
  }
}

const at_a = Pointer { register: 0, address: 0 }

fn sample_code() -> Code {
  Code {
    layout: Layout(sample().variables, [0, 1, 2]),
    prologue: [at_a],
    blocks: [
      CodeBlock {
        expects: [at_a],
        instructions: [
          CodeInstruction { operation: "load", access: Access { register: 0, step: :up } },
          CodeInstruction { operation: "add", access: Access { register: 0, step: :down } },
          CodeInstruction { operation: "negate" },
          CodeInstruction { operation: "store", access: Access { register: 1, load: :address(3) } },
        ],
        successors: [0, 1],
      },
      CodeBlock {
        expects: [at_a],
        instructions: [
          CodeInstruction { operation: "load", access: Access { register: 1, load: :indexed(2) } },
          CodeInstruction { operation: "store", access: Access { register: 0 } },
        ],
      },
    ],
  }
}

test "code that was written by hand passes, and each load costs its block's frequency" {
  expect is_faithful(sample(), sample_code(), 2)
  expect sample_code().cost(sample()) == 1 + 10 + 1
  expect sample_code().cost(Routine { ..sample(), calls: 5 }) == 5 + 10 + 1
}

test "code that needs a register that isn't there is refused" {
  expect not is_faithful(sample(), sample_code(), 1)

  var code = sample_code()
  extra = Pointer { register: 2, address: 0 }
  match each(0..3) {
    0 => code.prologue.push(extra)
    1 => code.blocks[1].preloads.push(extra)
    else => code.blocks[1].expects.push(extra)
  }

  expect not is_faithful(sample(), code, 2)
}

test "a wrong access is refused" {
  (block, at, access): (Int, Int, Access?) = each(
    (0, 0, Access { register: 0, step: :stay }),  // It doesn't get to b.
    (0, 1, Access { register: 0, step: :stay }),  // It's only wrong the second time around.
    (0, 1, none),
    (0, 2, Access { register: 0 }),
    (0, 3, Access { register: 1 }),
    (0, 3, Access { register: 1, load: :address(2) }),
    (0, 3, Access { register: 1, load: :indexed(3) }),
    (1, 0, Access { register: 1, load: :address(2) }),
    (1, 0, Access { register: 1, load: :indexed(1) }),
    (1, 0, Access { register: 0, load: :indexed(2) }),  // It loses the pointer to a.
  )

  var code = sample_code()
  code.blocks[block].instructions[at].access = access
  expect not is_faithful(sample(), code, 2)
}

type Damage =
  | no_prologue
  | nothing_expected
  | wrong_preload
  | other_layout
  | lost_variable
  | other_operation
  | added_mark
  | other_successors
  | lost_instruction
  | lost_block

test "code that's damaged outside its accesses is refused" {
  var code = sample_code()
  match each(Damage.all) {
    :no_prologue => code.prologue.clear()
    :nothing_expected => code.blocks[1].expects.clear()
    :wrong_preload => code.blocks[0].preloads.push(Pointer { register: 0, address: 1 })
    :other_layout => code.layout = Layout(sample().variables, [1, 0, 2])
    :lost_variable => code.layout = Layout(sample().variables[..2], [0, 1])
    :other_operation => code.blocks[0].instructions[1].operation = "subtract"
    :added_mark => code.blocks[0].instructions[2].is_conditional = true
    :other_successors => code.blocks[0].successors = [1, 0]
    :lost_instruction => code.blocks[1].instructions.truncate(1)
    :lost_block => code.blocks.truncate(1)
  }

  expect not is_faithful(sample(), code, 2)
}

test "a conditional access can rely on its load, but nothing can rely on its step" {
  (at, passes) = each((0, false), (1, false), (2, true), (3, true))
  var routine = sample(), code = sample_code()
  code.blocks[1].expects.push(Pointer { register: 1, address: 3 })
  routine.blocks[0].instructions[at].is_conditional = true
  expect not is_faithful(routine, code, 2)

  code.blocks[0].instructions[at].is_conditional = true
  expect is_faithful(routine, code, 2) == passes
}

const at_counter = Pointer { register: 0, address: -1, counter: 0 }

// Whether a loop of one access to x[i-1], which then makes this change, passes with this code.
fn counted_loop_passes(
  access: Access,
  change: Change?,
  start: Pointer = at_counter,
  is_conditional: Bool = false,
) -> Bool {
  instruction = Instruction { ..Instruction.counted("add", 0, 0, -1), change, is_conditional }
  routine = Routine {
    variables: [Variable { name: "x", size: 8 }],
    counters: ["i", "j"],
    blocks: [Block { instructions: [instruction], successors: [0] }],
  }

  block = CodeBlock {
    expects: [start],
    instructions: [CodeInstruction { operation: "add", access, change, is_conditional }],
    successors: [0],
  }

  code = Code { layout: Layout(routine.variables, [0]), prologue: [start], blocks: [block] }
  var other_change = copy routine
  other_change.blocks[0].instructions[0].change = :add(1, 7)
  expect not is_faithful(other_change, code, 2)
  is_faithful(routine, code, 2)
}

test "a register's steps have to keep up with its own counter" {
  step = each(Step.all)
  access = Access { register: 0, step }
  amount = each(-2..=2)
  expect counted_loop_passes(access, :add(0, amount)) == (step.distance == amount)
  expect counted_loop_passes(access, each(:add(1, amount), :set(1))) == (step == :stay)
  expect not counted_loop_passes(access, :set(0))
}

test "a load has to add the right counter to the right number" {
  load = each(Load.counted(-1, 0), :counted(-1, 1), :counted(0, 0), :address(-1), :indexed(-1))
  expect counted_loop_passes(Access { register: 1, load }, none) == (load == :counted(-1, 0))

  counter: Int? = each(none, 0, 1)
  expect counted_loop_passes(Access { register: 0 }, none, Pointer { ..at_counter, counter })
    == (counter == 0)
}

test "a conditional change loses its counter, unless the same instruction's step keeps up" {
  (step, amount) = (each(Step.all), each(-2..=2))
  expect counted_loop_passes(Access { register: 0, step }, :add(0, amount), is_conditional: true)
    == (step.distance == amount)

  other = Access { register: 1, load: :counted(-1, 0), step }
  expect counted_loop_passes(other, :add(0, amount), is_conditional: true) == (amount == 0)
}
