// Reads an entrant's bytes as instructions, and refuses any that couldn't be run safely.

must not panic

import ./instructions { Instruction, Offset, Opcode, Operand, Word, max_program_size }
import ./rules { HouseRules }

// Why a program was refused. `at` is the offset of the instruction that's to blame.
pub type LoadError =
  | empty
  | too_large
  | unknown_opcode(at: Offset)
  | cut_short(at: Offset)
  | bad_operand(at: Offset)
  | bad_jump(at: Offset)
  | runs_off_end(at: Offset)

pub LoadError is Shown {
  fn text(self) -> Text {
    match self {
      :empty => "the program is empty"
      :too_large => "the program is over {max_program_size} bytes, the most that jumps can reach"
      :unknown_opcode(at) => "byte {at} isn't an opcode"
      :cut_short(at) => "the instruction at byte {at} is cut short"
      :bad_operand(at) => "the instruction at byte {at} names no known sense or action"
      :bad_jump(at) => "the jump at byte {at} doesn't land on the start of an instruction"
      :runs_off_end(at) => "the last instruction, at byte {at}, has to be jump, ret or halt"
    }
  }
}

// The house rules forbid the instruction at this offset. This isn't a case of `LoadError`, so that
// a caller with no house rules needn't handle it.
pub data BannedAtByte { at: Offset }

pub BannedAtByte is Shown {
  fn text(self) -> Text { "the instruction at byte {@at} is banned by the house rules" }
}

// Returns a program's instructions in order. All of them are checked, even if they can't be
// reached.
pub fn decode(bytes: [u8], rules: HouseRules) -> List<Instruction> fails LoadError | BannedAtByte {
  claim terminates
  claim never panics
  claim if succeeds { is_listing(result, bytes, rules) and is_runnable(result) }
  claim if is_sound(bytes, rules) { succeeds }
  claim if fails BannedAtByte(_) { rules.has_bans() }

  if bytes.size > max_program_size { fail :too_large }

  var decoded = List<Instruction>(), at = 0
  while at < bytes.size {
    invariant every listing: List<Instruction> {
      if is_listing(listing, bytes, rules) {
        decoded.size <= listing.size
          and decoded == listing[..decoded.size]
          and at == (listing.get(decoded.size)?.offset else bytes.size)
      }
    }

    instruction = read_instruction(bytes, u16(at), rules)
    decoded.push(instruction)
    at += instruction.opcode.size()
  }

  last = decoded.last() else fail :empty
  check_jumps(decoded)
  if last.opcode.can_continue() { fail :runs_off_end(last.offset) }
  decoded
}

fn read_instruction(bytes: [u8], offset: Offset, rules: HouseRules) -> Instruction
    fails LoadError | BannedAtByte {
  require offset < bytes.size
  claim if succeeds {
    result.offset == offset and is_encoded(result, bytes) and is_allowed(result, rules)
  }

  claim every held: Instruction {
    if held.offset == offset and is_encoded(held, bytes) and is_allowed(held, rules) {
      succeeds and result == held
    }
  }

  opcode = Opcode.from_code(bytes[offset]) else fail :unknown_opcode(offset)
  operand = read_operand(opcode.operand, bytes[Int(offset) + 1..]) else fail :cut_short(offset)
  match rules.ruling_on(opcode, operand) {
    :allowed(price, takes) => Instruction { offset, opcode, operand, price, takes }
    :banned => fail BannedAtByte { at: offset }
    :unknown => fail :bad_operand(offset)
  }
}

fn read_operand(kind: Operand, bytes: [u8]) -> Word? {
  match kind {
    :absent => 0
    :word => i32.wrap(try bytes.le32(0))
    :target => i32(try bytes.le16(0))
    :cell | :sense | :action => i32(try bytes.first())
  }
}

fn check_jumps(decoded: [Instruction]) fails LoadError {
  claim if succeeds { jumps_land(decoded) }
  claim if is_in_order(decoded) and jumps_land(decoded) { succeeds }

  for instruction in decoded {
    if instruction.opcode.operand is :target and index_at(decoded, instruction.operand) is none {
      fail :bad_jump(instruction.offset)
    }
  }
}

// Finds the instruction that starts at an offset, among instructions that are in order.
pub fn index_at(decoded: [Instruction], offset: Int) -> Size? {
  claim if result is some(index) { index < decoded.size and decoded[index].offset == offset }
  claim if result is none and is_in_order(decoded) {
    every instruction in decoded { instruction.offset != offset }
  }

  index = decoded.partition_point(instruction => instruction.offset < offset)
  if (try decoded.get(index)).offset == offset { index } else { none }
}

// The claims above are written in these terms, which are never compiled.

// Nothing is wrong with these bytes that README.md says loading refuses.
pub spec fn is_sound(bytes: [u8], rules: HouseRules) -> Bool {
  bytes.size <= max_program_size and any listing: List<Instruction> {
    is_listing(listing, bytes, rules) and is_runnable(listing)
  }
}

// These are the instructions that the bytes hold, from the first byte to the last, and the
// rules allow them all.
pub spec fn is_listing(decoded: [Instruction], bytes: [u8], rules: HouseRules) -> Bool {
  is_laid_out(decoded, bytes.size) and every instruction in decoded {
    is_encoded(instruction, bytes) and is_allowed(instruction, rules)
  }
}

// The rules allow this instruction, on the terms that it holds.
pub spec fn is_allowed(instruction: Instruction, rules: HouseRules) -> Bool {
  rules.ruling_on(instruction.opcode, instruction.operand)
    == :allowed(instruction.price, instruction.takes)
}

// The instructions cover the bytes before `end`, with no gap or overlap.
spec fn is_laid_out(decoded: [Instruction], end: Int) -> Bool {
  last = decoded.last() else return end == 0
  decoded[0].offset == 0
    and last.offset + last.opcode.size() == end
    and every i in 1..decoded.size {
      decoded[i].offset == decoded[i - 1].offset + decoded[i - 1].opcode.size()
    }
}

// The bytes hold this instruction's opcode, and then its operand with the low byte first.
spec fn is_encoded(instruction: Instruction, bytes: [u8]) -> Bool {
  at = Int(instruction.offset)
  at + instruction.opcode.size() <= bytes.size
    and bytes[at] == instruction.opcode.code
    and instruction.operand == match instruction.opcode.operand {
      :absent => 0
      :cell | :sense | :action => Int(bytes[at + 1])
      :target => pair_at(bytes, at + 1)
      :word => Int(i32.wrap(pair_at(bytes, at + 1) + 65_536 * pair_at(bytes, at + 3)))
    }
}

spec fn pair_at(bytes: [u8], at: Int) -> Int {
  require 0 <= at < bytes.size - 1

  Int(bytes[at]) + 256 * Int(bytes[at + 1])
}

// Control can't get anywhere but to the start of an instruction.
pub spec fn is_runnable(decoded: [Instruction]) -> Bool {
  1 <= decoded.size <= max_program_size
    and is_in_order(decoded)
    and jumps_land(decoded)
    and decoded[decoded.size - 1].opcode is :jump | :ret | :halt
}

spec fn is_in_order(decoded: [Instruction]) -> Bool {
  every later in 0..decoded.size {
    every earlier in 0..later { decoded[earlier].offset < decoded[later].offset }
  }
}

spec fn jumps_land(decoded: [Instruction]) -> Bool {
  every jump in decoded {
    if jump.opcode is :jump | :jump_if | :jump_unless | :call {
      any target in decoded { target.offset == jump.operand }
    }
  }
}
