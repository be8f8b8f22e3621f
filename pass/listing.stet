// Prints rewritten code as assembly, for people to read.

import ./code { Access, Code, CodeBlock, Pointer }
import ./routine { Block, Operand, Routine }

// The code has to be for this routine.
pub fn listing(routine: Routine, code: Code) -> Text {
  var out = "memory:\n"
  for number in code.layout.order {
    variable = routine.variables[number]
    size = if variable.size > 1 { "[{variable.size}]" } else { "" }
    out.add("  {code.layout.addresses[number]}: {variable.name}{size}\n")
  }

  if not code.prologue.is_empty() { out.add("prologue:\n") }
  add_loads(edit out, routine, code.prologue)

  for number, block in code.blocks {
    out.add("block {number}:\n")
    add_block(edit out, routine, routine.blocks[number], block)
  }

  out
}

fn add_block(edit out: Text, routine: Routine, source: Block, block: CodeBlock) {
  for at, instruction in block.instructions {
    mark = if instruction.is_conditional { "? " } else { "" }
    operation = "{mark}{instruction.operation}"
    if instruction.access is some(access) and source.instructions[at].operand is some(operand) {
      add_access(edit out, routine, operation, access, operand)
    } else {
      out.add("  {operation}\n")
    }

    match instruction.change {
      some(:add(counter, amount)) => out.add("  ; {routine.counters[counter]} += {amount}\n")
      some(:set(counter)) => out.add("  ; {routine.counters[counter]} = ?\n")
      none => {}
    }
  }

  add_loads(edit out, routine, block.preloads)
  targets = block.successors.map(number => "block {number}").join(" or ")
  out.add(if targets.is_empty() { "  return\n" } else { "  goto {targets}\n" })
}

fn add_loads(edit out: Text, routine: Routine, loads: [Pointer]) {
  for load in loads {
    added = if load.counter is some(counter) { " + {routine.counters[counter]}" } else { "" }
    out.add("  ar{load.register} = {load.address}{added}\n")
  }
}

fn add_access(edit out: Text, routine: Routine, operation: Str, access: Access, operand: Operand) {
  match access.load {
    some(:address(address)) => out.add("  ar{access.register} = {address}\n")
    some(:indexed(base)) => out.add("  ar{access.register} = {base} + index\n")
    some(:counted(base, counter)) =>
      out.add("  ar{access.register} = {base} + {routine.counters[counter]}\n")
    none => {}
  }

  step = match access.step {
    :down => "-"
    :stay => ""
    :up => "+"
  }

  instruction = "{operation} *ar{access.register}{step}"
  out.add("  {instruction.pad_end(15)} ; {operand_name(routine, operand)}\n")
}

fn operand_name(routine: Routine, operand: Operand) -> Text {
  variable = routine.variables[operand.variable()]
  match operand {
    :word(_, element) => if variable.size > 1 {
      "{variable.name}[{element}]"
    } else {
      variable.name
    }
    :indexed(_) => "{variable.name}[index]"
    :counted(_, counter, offset) => {
      added = if offset > 0 { "+{offset}" } else if offset < 0 { "{offset}" } else { "" }
      "{variable.name}[{routine.counters[counter]}{added}]"
    }
  }
}
