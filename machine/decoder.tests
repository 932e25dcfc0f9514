import ./helpers { decoded }

const halt: u8 = 0x35

test "each kind of operand is read, low byte first" {
  expect decoded([0x01, 0xfe, 0xff, 0xff, 0xff, 0x11, 200, 0x40, 8, 0x02, 0x30, 5, 0]) == [
    Instruction { offset: 0, opcode: :push, operand: -2, price: 1 },
    Instruction { offset: 5, opcode: :store, operand: 200, price: 2 },
    Instruction { offset: 7, opcode: :sense, operand: 8, price: 5 },
    Instruction { offset: 9, opcode: :drop, operand: 0, price: 1 },
    Instruction { offset: 10, opcode: :jump, operand: 5, price: 2 },
  ]
}

test "no two opcodes share a byte" {
  opcode = each(Opcode.all)
  expect Opcode.from_code(opcode.code) == opcode
}

test "bytes that aren't whole instructions are refused" {
  expect decoded([]) fails :empty
  expect decoded([halt, 0x00]) fails :unknown_opcode(1)
  expect decoded([halt, 0x01, 1, 2, 3]) fails :cut_short(1)
  expect decoded([0x30, 0]) fails :cut_short(0)
  expect decoded([0x10]) fails :cut_short(0)
  expect decoded([0x40, 9, halt]) fails :bad_operand(0)
  expect decoded([0x41, 6, halt]) fails :bad_operand(0)
}

test "a jump or a call is accepted only if it lands on the start of an instruction" {
  code: u8 = each(0x30, 0x31, 0x32, 0x33)
  target = u8(each(0..12))

  // The push's operand is made to look like four halts.
  bytes: List<u8> = [0x01, halt, halt, halt, halt, code, target, 0, halt]
  if target is 0 | 5 | 8 {
    expect decoded(bytes) succeeds
  } else {
    expect decoded(bytes) fails :bad_jump(5)
  }
}

test "a bad jump is refused even if it can't be reached" {
  expect decoded([halt, 0x30, 0xff, 0xff]) fails :bad_jump(1)
}

test "a program can't run off its end" {
  expect decoded([halt, 0x02]) fails :runs_off_end(1)
  expect decoded([each(0x31, 0x32, 0x33), 0, 0]) fails :runs_off_end(0)
  expect decoded([each(0x34, halt)]) succeeds
}

test "a jump can reach the last byte of the largest program" {
  var bytes = List.filled(65_536, halt)
  bytes[..3].copy_from([0x30, 0xff, 0xff])
  expect decoded(bytes).last()?.offset == 65_535
  bytes.push(halt)
  expect decoded(bytes) fails :too_large
}

fn reason_for_refusing(bytes: [u8]) -> Text? {
  _ = decoded(bytes) catch error { return "{error}" }
  none
}

test reason_for_refusing {
  []                        => "the program is empty"
  List.filled(65_537, halt) => "the program is over 65536 bytes, the most that jumps can reach"
  [halt, 0xff]              => "byte 1 isn't an opcode"
  [halt, 0x10]              => "the instruction at byte 1 is cut short"
  [0x41, 6, halt]           => "the instruction at byte 0 names no known sense or action"
}

test "a bad jump is reported after an unknown opcode, and ahead of how the program ends" {
  expect decoded([0x30, 1, 0, 0x02]) fails :bad_jump(0)
  expect decoded([0x30, 1, 0, 0xff]) fails :unknown_opcode(3)
}
