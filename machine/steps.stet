// The code that an ant really runs: steps on registers, which a program is translated to at
// loading.

import ./instructions { Action, Fault, Sense, Word }

// The first registers are the ant's memory, with a cell for each value of a byte. Then come one
// that always holds 0, one that's never read, and temporaries, which mean nothing outside their
// block. Last are the slots, which hold the stack if its depth is always known beforehand.
pub const memory_cells = 256
const zero_register = memory_cells
pub const scrap_register = zero_register + 1
pub const first_temporary = scrap_register + 1
pub const temporary_count = 14
pub const first_slot = first_temporary + temporary_count
pub const slot_count = 48
pub const register_count = first_slot + slot_count

pub type Register = u16 where it < register_count

// A position in a list of steps.
pub type StepIndex = u32

// A register's word plus a constant, which wraps.
pub data Value { register: Register = zero_register, constant: Word = 0 }

pub fn Value.is_constant(self) -> Bool { @register == zero_register }

pub fn Value.plus(self, word: Word) -> Value { Value { ..self, constant: @constant +% word } }

// A word passes if it's under the limit once the bias is added. By default none does.
pub data Test { bias: Word = 0, limit: Word = i32.min_value() }

pub fn Test.passes(self, word: Word) -> Bool { word +% @bias < @limit }

pub type Operation =
  | add
  | sub
  | mul
  | div
  | rem
  | bit_and
  | bit_or
  | bit_xor
  | shl
  | shr
  | equal
  | less
  | load_at
  | store_at
  | exchange  // Writes `right` to the register of `left`, whose old value is the result.
  | sense(Sense)
  | act(Action)
  | halt
  | fault(Fault)  // `left` is the faulty instruction's offset, as it is for `call` and `ret`.
  // These are only for a program whose stack isn't in registers.
  | check         // Leaves the code unless the stack's depth is from `left` to `right`.
  | push
  | pop
  | call  // Goes on to `if_false`, and comes back to `if_true`.
  | ret

// Works on two values, masks the result, writes it to the target, and tests it to choose the next
// step. So a branch rarely needs a step of its own, and a jump never does. By default a step just
// copies `left`.
pub data Step {
  operation: Operation = :add,
  cost: u32 = 0,  // A block's first step has the block's cost, and the others have none.
  target: Register = scrap_register,
  left: Value = Value {},
  right: Value = Value {},
  mask: Word = -1,
  test: Test = Test {},
  if_true: StepIndex = 0,
  if_false: StepIndex = 0,
}

pub fn Step.is_copy(self) -> Bool { @operation is :add and @right == Value {} and @mask == -1 }

// Whether it may read or write a register.
pub fn Step.touches(self, register: Register) -> Bool {
  @target == register
    or @left.register == register
    or @right.register == register
    or (@operation is :load_at | :store_at and register < memory_cells)
}
