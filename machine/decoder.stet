// Reads an entrant's bytes as instructions, and refuses any that couldn't be run safely.

must not panic

import ./instructions { Instruction, Offset, Opcode, Operand, Word, max_program_size }

// Why a program was refused. `at` is the offset of the instruction that's to blame.
pub type LoadError =
  | empty
  | too_large
  | unknown_opcode(at: Offset)
  | cut_short(at: Offset)
  | bad_operand(at: Offset)
  | bad_jump(at: Offset)
  | runs_off_end(at: Offset)

pub LoadError is Shown {
  fn text(self) -> Text {
    match self {
      :empty => "the program is empty"
      :too_large => "the program is over {max_program_size} bytes, the most that jumps can reach"
      :unknown_opcode(at) => "byte {at} isn't an opcode"
      :cut_short(at) => "the instruction at byte {at} is cut short"
      :bad_operand(at) => "the instruction at byte {at} names no known sense or action"
      :bad_jump(at) => "the jump at byte {at} doesn't land on the start of an instruction"
      :runs_off_end(at) => "the last instruction, at byte {at}, has to be jump, ret or halt"
    }
  }
}

// Returns a program's instructions in order. All of them are checked, even if they can't be
// reached.
pub fn decode(bytes: [u8]) -> List<Instruction> fails LoadError {
  if bytes.size > max_program_size { fail :too_large }

  var decoded = List<Instruction>(), at = 0
  while at < bytes.size {
    instruction = read_instruction(bytes, u16(at))
    decoded.push(instruction)
    at += instruction.opcode.size()
  }

  last = decoded.last() else fail :empty
  check_jumps(decoded)
  if last.opcode.can_continue() { fail :runs_off_end(last.offset) }
  decoded
}

fn read_instruction(bytes: [u8], offset: Offset) -> Instruction fails LoadError {
  require offset < bytes.size

  opcode = Opcode.from_code(bytes[offset]) else fail :unknown_opcode(offset)
  operand = read_operand(opcode.operand, bytes[Int(offset) + 1..]) else fail :cut_short(offset)
  if not opcode.operand.allows(operand) { fail :bad_operand(offset) }
  Instruction { offset, opcode, operand }
}

fn read_operand(kind: Operand, bytes: [u8]) -> Word? {
  match kind {
    :absent => 0
    :word => i32.wrap(try bytes.le32(0))
    :target => i32(try bytes.le16(0))
    :cell | :sense | :action => i32(try bytes.first())
  }
}

fn check_jumps(decoded: [Instruction]) fails LoadError {
  for instruction in decoded {
    if instruction.opcode.operand is :target and index_at(decoded, instruction.operand) is none {
      fail :bad_jump(instruction.offset)
    }
  }
}

// Finds the instruction that starts at an offset, among instructions that are in order.
pub fn index_at(decoded: [Instruction], offset: Int) -> Size? {
  index = decoded.partition_point(instruction => instruction.offset < offset)
  if (try decoded.get(index)).offset == offset { index } else { none }
}
