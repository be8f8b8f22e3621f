// Prints rewritten code as assembly, for people to read.

import ./code { Access, Code, CodeBlock, Pointer }
import ./routine { Block, Operand, Routine, Variable }

// The code has to be for this routine.
pub fn listing(routine: Routine, code: Code) -> Text {
  var out = "memory:\n"
  for number in code.layout.order {
    variable = routine.variables[number]
    size = if variable.size > 1 { "[{variable.size}]" } else { "" }
    out.add("  {code.layout.addresses[number]}: {variable.name}{size}\n")
  }

  if not code.prologue.is_empty() { out.add("prologue:\n") }
  add_loads(edit out, code.prologue)

  for number, block in code.blocks {
    out.add("block {number}:\n")
    add_block(edit out, routine.variables, routine.blocks[number], block)
  }

  out
}

fn add_block(edit out: Text, variables: [Variable], source: Block, block: CodeBlock) {
  for at, instruction in block.instructions {
    if instruction.access is some(access) and source.instructions[at].operand is some(operand) {
      add_access(edit out, instruction.operation, access, operand_name(variables, operand))
    } else {
      out.add("  {instruction.operation}\n")
    }
  }

  add_loads(edit out, block.preloads)
  targets = block.successors.map(number => "block {number}").join(" or ")
  out.add(if targets.is_empty() { "  return\n" } else { "  goto {targets}\n" })
}

fn add_loads(edit out: Text, loads: [Pointer]) {
  for load in loads { out.add("  ar{load.register} = {load.address}\n") }
}

fn add_access(edit out: Text, operation: Str, access: Access, name: Str) {
  match access.load {
    some(:address(address)) => out.add("  ar{access.register} = {address}\n")
    some(:indexed(base)) => out.add("  ar{access.register} = {base} + index\n")
    none => {}
  }

  step = match access.step {
    :down => "-"
    :stay => ""
    :up => "+"
  }

  instruction = "{operation} *ar{access.register}{step}"
  out.add("  {instruction.pad_end(15)} ; {name}\n")
}

fn operand_name(variables: [Variable], operand: Operand) -> Text {
  variable = variables[operand.variable()]
  match operand {
    :word(_, element) => if variable.size > 1 {
      "{variable.name}[{element}]"
    } else {
      variable.name
    }
    :indexed(_) => "{variable.name}[index]"
  }
}
