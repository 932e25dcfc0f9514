// The code that an ant really runs: steps on registers, which a program is translated to at
// loading.

import ./instructions { Action, Fault, Instruction, Offset, Sense, Word, WordCount }

// The first registers are the ant's memory, with a cell for each value of a byte. Then come one
// that always holds 0, one that's never read, and temporaries, which mean nothing outside their
// block. Last are the slots, which hold the stack if its depth is always known beforehand.
pub const memory_cells = 256
pub const zero_register = memory_cells
pub const scrap_register = zero_register + 1
pub const first_temporary = scrap_register + 1
pub const temporary_count = 14
pub const first_slot = first_temporary + temporary_count
pub const slot_count = 48
pub const register_count = first_slot + slot_count

pub type Register = u16 where it < register_count

// A register's word plus a constant, which wraps.
pub data Value { register: Register = zero_register, constant: Word = 0 }

pub fn Value.is_constant(self) -> Bool { @register == zero_register }

pub fn Value.plus(self, word: Word) -> Value { Value { ..self, constant: @constant +% word } }

// A word passes if it's under the limit once the bias is added. By default none does.
pub data Test { bias: Word = 0, limit: Word = i32.min_value() }

// The order of the cases doesn't matter. The functions below say which kind each is.
pub type Operation =
  // Calculations, which only use the registers.
  | add
  | sub
  | mul
  | div
  | rem
  | bit_and
  | bit_or
  | bit_xor
  | shl
  | shr
  | equal
  | less
  | load_at
  | store_at
  | exchange  // Writes `right` to the register of `left`, whose old value is the result.
  // Requests to the world, and ways to stop.
  | sense
  | act
  | house_sense  // These two pass on the first `takes` of `left` and `right`.
  | house_act
  | halt
  | fault
  // These are only for a program whose stack isn't in the slots.
  | check  // Leaves the code unless the stack's depth is from `left` to `right`.
  | push
  | pop
  | call  // Goes on to `if_false`, and comes back to `if_true`.
  | ret

// It works out a word from its two values, and does nothing else.
pub fn Operation.is_arithmetic(self) -> Bool {
  self is :add | :sub | :mul | :div | :rem | :equal | :less
    or self is :bit_and | :bit_or | :bit_xor | :shl | :shr
}

pub fn Operation.is_calculation(self) -> Bool {
  @is_arithmetic() or self is :load_at | :store_at | :exchange
}

pub fn Operation.is_request(self) -> Bool { self is :sense | :act | :house_sense | :house_act }

// The way to a step: its index, its operation, and what has to be paid to go there. That's the
// block's cost for a block's first step, and nothing for the others. They share one word, so that
// the host can choose between two links with no branch, and can act on one before it has fetched
// the step.
pub type Link { bits: u64 }

pub Link is Equal

// How many steps a link can tell apart.
pub const max_steps = 1 << 24

pub fn Link.new(step: Int, operation: Operation, cost: Int = 0) -> Link {
  require 0 <= step < max_steps and 0 <= cost <= u32.max_value()
  claim result.step() == step and result.leads_to(operation) and result.cost() == cost

  Link { bits: (u64(cost) << 32) | u64(u32(step << 8)) | u64(Int(operation)) }
}

pub fn Link.cost(self) -> Int { Int(@bits >> 32) }

pub fn Link.step(self) -> Int { Int(u32.wrap(@bits) >> 8) }

pub fn Link.operation_number(self) -> u8 { u8.wrap(@bits) }

pub fn Link.leads_to(self, operation: Operation) -> Bool { @operation_number() == Int(operation) }

pub proof fn same_link(a: Link, b: Link) {
  require a.step() == b.step() and a.operation_number() == b.operation_number()
  require a.cost() == b.cost()
  claim a == b
}

// Works on two values, masks the result, writes it to the target, and tests it to choose the next
// step. So a branch rarely needs a step of its own, and a jump never does. By default a step just
// copies `left`. It takes 64 bytes, which is measurably quicker to index than a little less.
pub data Step {
  operation: Operation = :add,
  sense: Sense = :random,
  action: Action = :move,
  number: u8 = 0,  // Which of the house's senses or actions it is.
  takes: WordCount = 0,
  target: Register = scrap_register,
  left: Value = Value {},
  right: Value = Value {},
  mask: Word = -1,
  test: Test = Test {},
  ends_block: Bool = false,
  if_true: Link = Link(0, :halt),
  if_false: Link = Link(0, :halt),

  // The rest is only read when someone asks about an ant that's waiting or has stopped here.
  block: u32 = 0,                   // Two bytes would do, but the step would shrink to 56.
  depth: u8? = none,                // How many slots its stack fills, if that's where it is.
  fault: Fault = :stack_underflow,  // What went wrong and where, if this step faults.
  fault_offset: Offset = 0,
}

// Where to go next, given the word that this step wrote.
pub fn Step.after(self, word: Word) -> Link {
  if word +% @test.bias < @test.limit { @if_true } else { @if_false }
}

pub fn Step.is_copy(self) -> Bool { @operation is :add and @right == Value {} and @mask == -1 }

// Whether it may read or write a register.
pub fn Step.touches(self, register: Register) -> Bool {
  @target == register
    or @left.register == register
    or @right.register == register
    or (@operation is :load_at | :store_at and register < memory_cells)
}

// If it's a request, then one of these instructions makes that request.
pub spec fn Step.comes_from(self, run: [Instruction]) -> Bool {
  not @operation.is_request() or any instruction in run { @asks_as(instruction) }
}

spec fn Step.asks_as(self, instruction: Instruction) -> Bool {
  Instruction { opcode, operand, takes, .. } = instruction
  takes == @takes and match @operation {
    :sense => opcode is :sense and operand == Int(@sense)
    :act => opcode is :act and operand == Int(@action)
    :house_sense => opcode is :sense and operand == @number >= Sense.all.size
    :house_act => opcode is :act and operand == @number >= Action.all.size
    else => false
  }
}
