// The instruction set: how each instruction is encoded, what it costs and what it does to the
// stack.

// The machine's only kind of value. Arithmetic on it wraps.
pub type Word = i32

// The most that jumps can address, since their targets take two bytes.
pub const max_program_size = 1 << 16

pub const stack_capacity = 256
pub const max_call_depth = 64

pub type Fault = stack_underflow | stack_overflow | too_many_calls | return_without_call

// A position in a program, in bytes.
pub type Offset = u16

pub const max_price = 10_000

// Nothing is free, or a loop of free instructions could hold up the tournament.
pub type Price = u16 where 1 <= it <= max_price

pub const max_words = 2

// How many words a request takes from the stack. The standard ones take none.
pub type WordCount = u8 where it <= max_words

// What follows an opcode's byte. Numbers are little-endian.
pub table Operand | size: u8 {
  absent          | 0
  word            | 4
  cell            | 1
  target          | 2
  sense           | 1
  action          | 1
}

// An instruction needs `pops` words on the stack, and leaves `pushes` in their place. House rules
// may change its price. `sense` and `act` have to come last, which book.stet relies on and proves.
pub table Opcode | code: u8 | operand: Operand | price: Price | pops: u8 | pushes: u8 {
  push           | 0x01     | :word            | 1            | 0        | 1
  drop           | 0x02     | :absent          | 1            | 1        | 0
  dup            | 0x03     | :absent          | 1            | 1        | 2
  swap           | 0x04     | :absent          | 1            | 2        | 2
  over           | 0x05     | :absent          | 1            | 2        | 3
  load           | 0x10     | :cell            | 2            | 0        | 1
  store          | 0x11     | :cell            | 2            | 1        | 0
  load_at        | 0x12     | :absent          | 3            | 1        | 1
  store_at       | 0x13     | :absent          | 3            | 2        | 0
  add            | 0x20     | :absent          | 1            | 2        | 1
  sub            | 0x21     | :absent          | 1            | 2        | 1
  mul            | 0x22     | :absent          | 3            | 2        | 1
  div            | 0x23     | :absent          | 8            | 2        | 1
  rem            | 0x24     | :absent          | 8            | 2        | 1
  bit_and        | 0x25     | :absent          | 1            | 2        | 1
  bit_or         | 0x26     | :absent          | 1            | 2        | 1
  bit_xor        | 0x27     | :absent          | 1            | 2        | 1
  shl            | 0x28     | :absent          | 1            | 2        | 1
  shr            | 0x29     | :absent          | 1            | 2        | 1
  equal          | 0x2a     | :absent          | 1            | 2        | 1
  less           | 0x2b     | :absent          | 1            | 2        | 1
  greater        | 0x2c     | :absent          | 1            | 2        | 1
  jump           | 0x30     | :target          | 2            | 0        | 0
  jump_if        | 0x31     | :target          | 2            | 1        | 0
  jump_unless    | 0x32     | :target          | 2            | 1        | 0
  call           | 0x33     | :target          | 4            | 0        | 0
  ret            | 0x34     | :absent          | 4            | 0        | 0
  halt           | 0x35     | :absent          | 1            | 0        | 0
  sense          | 0x40     | :sense           | 5            | 0        | 1
  act            | 0x41     | :action          | 20           | 0        | 1
}

// What an ant can ask about. A case's position is its operand, and house rules number theirs on
// from the last.
pub type Sense =
  | food_here      // How much food is on the ant's square.
  | food_ahead     // How much is on the square that it faces.
  | carrying       // How much it holds.
  | at_nest        // 1 if it's in its own nest, and otherwise 0.
  | nest_bearing   // Which way to turn for home: -1 for left, 1 for right, or 0 if that's ahead.
  | blocked_ahead  // 1 if it can't move forward, and otherwise 0.
  | scent_here     // How strong its own colony's scent is on its square.
  | scent_ahead    // The same, on the square that it faces.
  | random         // A number that isn't negative.

// What an ant can try to do. They're numbered in the same way.
pub type Action = move | turn_left | turn_right | pick_up | put_down | mark

// The operand is 0 if the opcode has none. The price, and the words that a new sense or action
// takes, come from its program's rules.
pub data Instruction {
  offset: Offset,
  opcode: Opcode,
  operand: Word,
  price: Price,
  takes: WordCount = 0,
} where opcode.operand.allows(operand) and (takes == 0 or not opcode.is_standard(operand))

pub fn Instruction.pops(self) -> Int { Int(@opcode.pops) + @takes }

// Whether it's an instruction of the standard machine, or else a sense or an action that only house
// rules can add.
pub fn Opcode.is_standard(self, operand: Int) -> Bool {
  match self {
    :sense => operand < Sense.all.size
    :act => operand < Action.all.size
    else => true
  }
}

pub fn Opcode.from_code(code: u8) -> Opcode? {
  for opcode in Opcode.all {
    if opcode.code == code { return opcode }
  }

  none
}

// The size in bytes of a whole instruction.
pub fn Opcode.size(self) -> Int { 1 + Int(@operand.size) }

// Whether the next instruction can run after this one, either at once or when a call returns.
pub fn Opcode.can_continue(self) -> Bool { self is not (:jump | :ret | :halt) }

// Whether a number is a possible operand of this kind. A target also has to suit its program, and
// a sense or an action has to suit the rules.
pub fn Operand.allows(self, number: Int) -> Bool {
  match self {
    :absent => number == 0
    :word => i32.of(number) is not none
    :cell | :sense | :action => u8.of(number) is not none
    :target => u16.of(number) is not none
  }
}
