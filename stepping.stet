// Arranges a routine's variables in memory, so that a signal processor's address registers can
// usually reach the next one with a free step.

pub module

import ./pass/code as target
import ./pass/layout as memory
import ./pass/routine as source

// What the pass is given.
pub type Routine = source.Routine
pub type Variable = source.Variable
pub type Block = source.Block
pub type Instruction = source.Instruction
pub type Operand = source.Operand
pub type Count = source.Count
pub type Malformed = source.Malformed
pub type Position = source.Position

// What it returns.
pub type Code = target.Code
pub type CodeBlock = target.CodeBlock
pub type CodeInstruction = target.CodeInstruction
pub type Access = target.Access
pub type Load = target.Load
pub type Step = target.Step
pub type Pointer = target.Pointer
pub type Layout = memory.Layout
pub type NotAnOrder = memory.NotAnOrder
