// The code that an ant really runs: steps on registers, which a program is translated to at
// loading.

import ./instructions { Action, Sense, Word }

// The first registers are the ant's memory, with a cell for each value of a byte. Next comes one
// that always holds 0, and the rest are temporaries, which mean nothing outside their block.
pub const memory_cells = 256
const zero_register = memory_cells
pub const first_temporary = zero_register + 1
pub const temporary_count = 13
pub const register_count = first_temporary + temporary_count

pub type Register = u16 where it < register_count

// A position in a list of steps.
pub type StepIndex = u32

// A register's word plus a constant, which wraps.
pub data Value { register: Register = zero_register, constant: Word = 0 }

pub fn Value.is_constant(self) -> Bool { @register == zero_register }

pub fn Value.plus(self, word: Word) -> Value { Value { ..self, constant: @constant +% word } }

pub type Operation =
  // These write a result to the target.
  | assign
  | load_at
  | add
  | sub
  | mul
  | div
  | rem
  | bit_and
  | bit_or
  | bit_xor
  | shl
  | shr
  | equal
  | less
  | greater
  | sense(Sense)
  | act(Action)
  | pop
  // These have no result.
  | store_at
  | push
  | check           // Leaves the code unless the stack's depth is from `left` to `right`.
  // These end a block.
  | jump            // Goes to `if_true`.
  | branch_if_less  // Goes to `if_true` if left < right, and otherwise to `if_false`.
  | call            // Goes to `if_true`, and returns to `if_false`.
  | ret
  | halt

// A block's first step has the block's cost, and the others have none.
pub data Step {
  operation: Operation,
  cost: u32 = 0,
  target: Register = first_temporary,
  left: Value = Value {},
  right: Value = Value {},
  mask: Word = -1,
  if_true: StepIndex = 0,
  if_false: StepIndex = 0,
}

pub fn Step.has_result(self) -> Bool {
  @operation is not (:store_at | :push | :check | :jump | :branch_if_less | :call | :ret | :halt)
}
