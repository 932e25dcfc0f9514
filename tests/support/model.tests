// A slow, plain machine to compare the real one with. It reads raw bytes, checks the stack and
// counts fuel at every instruction, and shares no code or tables with the package.

import antfuel { Action, AntId, Fault, Sense, Status, World }

// House rules. An instruction is known by its opcode, and by its operand if it senses or acts.
pub data House {
  prices: Map<(u8, u8), Int> = Map(),  // Each new sense and action has one.
  bans: Set<(u8, u8)> = Set(),
  word_counts: Map<(u8, u8), Int> = Map(),
  percents: Map<Text, Int> = Map(),  // By the name of the group that's scaled.
}

fn key_at(bytes: [u8], at: Int) -> (u8, u8) {
  (bytes[at], if bytes[at] is 0x40 | 0x41 { bytes[at + 1] } else { 0 })
}

fn House.price_at(self, bytes: [u8], at: Int) -> Int? { @price_of(key_at(bytes, at)) }

// It's none if there's no such instruction, or it's banned.
pub fn House.price_of(self, key: (u8, u8)) -> Int? {
  hundredths = (try @unscaled_price_of(key)) * (@percents.get(group(key.0)) else 100)
  hundredths / 100 + Int(hundredths % 100 >= 50)
}

pub table group(code: u8) -> Str {
  0x40 => "senses"
  0x41 => "actions"
  else => "thinking"
}

fn House.unscaled_price_of(self, key: (u8, u8)) -> Int? {
  if @bans.has(key) { return none }
  if @prices.get(key) is some(changed) { return changed }
  if key is (0x40, 9..=255) | (0x41, 6..=255) { none } else { price(key.0) }
}

fn price(code: u8) -> Int? {
  match code {
    0x01..=0x05 | 0x20 | 0x21 | 0x25..=0x2c | 0x35 => 1
    0x10 | 0x11 | 0x30..=0x32 => 2
    0x12 | 0x13 | 0x22 => 3
    0x33 | 0x34 => 4
    0x40 => 5
    0x23 | 0x24 => 8
    0x41 => 20
    else => none
  }
}

table length(code: u8) -> Int {
  0x01                         => 5
  0x30..=0x33                  => 3
  0x10 or 0x11 or 0x40 or 0x41 => 2
  else                         => 1
}

fn operand(bytes: [u8], at: Int) -> Int {
  var number = 0
  for i in reverse 1..length(bytes[at]) { number = number * 256 + bytes[at + i] }
  number
}

fn instruction_starts(bytes: [u8]) -> List<Int> {
  var starts = List<Int>(), at = 0
  while at < bytes.size {
    starts.push(at)
    at += length(bytes[at])
  }

  starts
}

fn jump_targets(bytes: [u8]) -> List<Int> {
  instruction_starts(bytes).filter(at => bytes[at] is 0x30..=0x33).map(at => operand(bytes, at))
}

pub fn is_sound(bytes: [u8], house: House = House {}) -> Bool {
  starts = instruction_starts(bytes)
  last = starts.last() else return false
  bytes.size <= 65_536
    and last + length(bytes[last]) == bytes.size
    and bytes[last] is 0x30 | 0x34 | 0x35
    and starts.all(at => house.price_at(bytes, at) is not none)
    and jump_targets(bytes).all(target => starts.has(target))
}

pub data Model {
  bytes: List<u8>,
  house: House = House {},
  id: AntId = AntId { colony: 0, number: 0 },
  status: Status = :suspended,
  fuel: Int = 0,
  position: Int = 0,
  stack: List<i32> = [],
  returns: List<Int> = [],
  memory: List<i32> = List.filled(256, i32(0)),
}

pub fn Model.run(edit self, allowance: Int, edit world: any World) {
  @fuel += allowance
  targets = jump_targets(@bytes)
  while @status is :suspended {
    // Look ahead to the end of the block.
    var block: List<Int> = [@position]
    while block.last() is some(last) and @bytes[last] is not 0x30..=0x35 {
      next = last + length(@bytes[last])
      if targets.has(next) { break }
      block.push(next)
    }

    if @fuel < block.sum(at => @house.price_at(@bytes, at) else panic("unsound")) { return }

    var next = @position
    for at in block {
      // What follows a fault in its block is paid for, but isn't run.
      @fuel -= @house.price_at(@bytes, at) else panic("unsound")
      if @status is not :suspended { continue }
      next = @step(at, edit world) catch fault {
        @status = :faulted(fault, u16(at))
        continue
      }
    }

    if @status is :suspended { @position = next }
  }
}

// Runs one instruction, and returns where the next is. A fault leaves the stack as it was.
fn Model.step(edit self, at: Int, edit world: any World) -> Int fails Fault {
  code = @bytes[at]
  number = operand(@bytes, at)
  next = at + length(code)
  match code {
    0x01 => @push(number)
    0x02 => _ = @pop()
    0x03 => @push(@peek(0))
    0x04 => {
      (a, b) = @pop_two()
      @push(b)
      @push(a)
    }
    0x05 => @push(@peek(1))
    0x10 => @push(@memory[number])
    0x11 => @memory[number] = i32(@pop())
    0x12 => {
      address = @pop()
      @push(@memory[address.floor_mod(256)])
    }
    0x13 => {
      (value, address) = @pop_two()
      @memory[address.floor_mod(256)] = i32(value)
    }
    0x30 => return number
    0x31 => if @pop() != 0 { return number }
    0x32 => if @pop() == 0 { return number }
    0x33 => {
      if @returns.size == 64 { fail :too_many_calls }
      @returns.push(next)
      return number
    }
    0x34 => return @returns.pop() else fail :return_without_call
    0x35 => @status = :halted
    0x40 | 0x41 if @house.word_counts.get(key_at(@bytes, at)) is some(count) => {
      if @stack.size < count { fail :stack_underflow }
      if @stack.size - count == 256 { fail :stack_overflow }
      words = @stack.split_off(@stack.size - count)
      if code == 0x40 {
        @push(world.house_sense(@id, u8(number), words))
      } else {
        @push(Int(world.house_act(@id, u8(number), words)))
      }
    }
    0x40 | 0x41 if @stack.size == 256 => fail :stack_overflow
    0x40 => @push(world.sense(@id, Sense.all[number]))
    0x41 => @push(Int(world.act(@id, Action.all[number])))
    else => {
      (a, b) = @pop_two()
      @push(calculate(code, a, b))
    }
  }

  next
}

fn calculate(code: u8, a: Int, b: Int) -> Int {
  match code {
    0x20 => a + b
    0x21 => a - b
    0x22 => a * b
    0x23 => if b == 0 { 0 } else { a / b }
    0x24 => if b == 0 { a } else { a - a / b * b }
    0x25 => a & b
    0x26 => a | b
    0x27 => a ^ b
    0x28 => a * Int(2).pow(b.floor_mod(32))
    0x29 => a.floor_div(Int(2).pow(b.floor_mod(32)))
    0x2a => Int(a == b)
    0x2b => Int(a < b)
    0x2c => Int(a > b)
    else => panic("unsound")
  }
}

fn Model.push(edit self, number: Int) fails Fault {
  if @stack.size == 256 { fail :stack_overflow }
  @stack.push(i32.wrap(number))
}

fn Model.peek(self, from_top: Int) -> Int fails Fault {
  @stack.get(@stack.size - 1 - from_top) else fail :stack_underflow
}

fn Model.pop(edit self) -> Int fails Fault { @stack.pop() else fail :stack_underflow }

fn Model.pop_two(edit self) -> (Int, Int) fails Fault {
  pair = (@peek(1), @peek(0))
  @stack.truncate(@stack.size - 2)
  pair
}

// The indexes of a tournament's ants, in the order that the published rule gives a round.
pub fn order_of_turns(seed: u64, round: Int, count: Size) -> List<Int> {
  var z = seed +% u64(round) *% 0x9e37_79b9_7f4a_7c15
  z = (z ^ (z >> 30)) *% 0xbf58_476d_1ce4_e5b9
  z = (z ^ (z >> 27)) *% 0x94d0_49bb_1331_11eb
  z = z ^ (z >> 31)
  List.filled_by(count, turn => {
    first = Int(z >> 1) % count
    (if z % 2 == 0 { first + turn } else { first - turn }).floor_mod(count)
  })
}
