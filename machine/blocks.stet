// Divides a program into basic blocks, and works out beforehand what each one costs and needs.

import ./decoder { index_at, is_runnable }
import ./instructions { Fault, Instruction, Opcode, max_program_size, stack_capacity }

// A position in a program's list of blocks.
pub type BlockIndex = u16

// No block is free, so every turn comes to an end.
pub type Cost = Int where 1 <= it

// Where control goes after a block. A block that just runs into the next one has a `jump`.
pub type Exit =
  | jump(BlockIndex)
  | branch(if_true: BlockIndex, if_false: BlockIndex)
  | call(target: BlockIndex, return_to: BlockIndex)
  | ret
  | halt

// A run of instructions that's only entered at its first, and only left after its last.
pub data Block {
  first: Size,  // Its instructions are those in first..end.
  end: Size,
  cost: Cost,
  needs: Int,   // How many words the stack has to hold on entry.
  growth: Int,  // The most that the stack rises above its depth on entry.
  change: Int,  // How much deeper it's left.
  exit: Exit,
}

pub fn divide(decoded: [Instruction]) -> List<Block> {
  proved require is_runnable(decoded)
  claim terminates
  claim never panics
  claim is_divided(result, decoded)

  starts = block_starts(decoded)
  List.filled_by(starts.size, index => block_from(decoded, starts, index))
}

fn block_from(decoded: [Instruction], starts: [Size], index: Size) -> Block {
  proved require is_runnable(decoded) and are_starts(starts, decoded) and index < starts.size
  claim result.first == starts[index] and result.end == (starts.get(index + 1) else decoded.size)
  claim is_measured(result, decoded)
  claim is_exit(result.exit, decoded[result.end - 1], index, starts, decoded)

  first = starts[index]
  end = starts.get(index + 1) else decoded.size
  run = decoded[first..end]
  (needs, growth, change) = stack_reach(run)
  exit = exit_of(decoded[end - 1], index, target => block_at(decoded, starts, target))
  Block { first, end, cost: total_price(run), needs, growth, change, exit }
}

// Returns the index of each block's first instruction, in order.
fn block_starts(decoded: [Instruction]) -> List<Size> {
  proved require is_runnable(decoded)
  claim are_starts(result, decoded)

  var is_start = List.filled(decoded.size + 1, false)
  is_start[0] = true
  for index, instruction in decoded {
    invariant every i in 0..decoded.size { is_start[i] == is_boundary(decoded, index, i) }

    if ends_block(instruction.opcode) { is_start[index + 1] = true }
    if instruction.opcode.operand is :target {
      is_start[target_index(decoded, instruction.operand)] = true
    }
  }

  var starts = List<Size>()
  for index in 0..decoded.size {
    invariant starts.size <= index and is_rising(starts)
    invariant every start in starts { start < index and is_start[start] }
    invariant every i in 0..index {
      if is_start[i] { starts.has(i) }
    }

    if is_start[index] { starts.push(index) }
  }

  starts
}

fn ends_block(opcode: Opcode) -> Bool { opcode.operand is :target or not opcode.can_continue() }

fn target_index(decoded: [Instruction], target: Int) -> Size {
  proved require is_runnable(decoded) and any landing in decoded { landing.offset == target }
  claim result < decoded.size and decoded[result].offset == target

  index_at(decoded, target) else panic("decode has checked every jump")
}

fn block_at(decoded: [Instruction], starts: [Size], target: Int) -> BlockIndex {
  proved require is_runnable(decoded) and are_starts(starts, decoded)
  proved require any jump in decoded { is_jump(jump.opcode) and jump.operand == target }
  claim result < starts.size and decoded[starts[result]].offset == target

  first = target_index(decoded, target)
  u16(starts.partition_point(start => start < first))
}

// `last` is the last instruction of the block at `index`. If it can continue, decode has made sure
// that another block follows.
fn exit_of(last: Instruction, index: Size, block_at_target: fn(Int) -> BlockIndex) -> Exit {
  match last.opcode {
    :jump => :jump(block_at_target(last.operand))
    :jump_if => :branch(block_at_target(last.operand), u16(index + 1))
    :jump_unless => :branch(u16(index + 1), block_at_target(last.operand))
    :call => :call(block_at_target(last.operand), u16(index + 1))
    :ret => :ret
    :halt => :halt
    else => :jump(u16(index + 1))
  }
}

fn total_price(run: [Instruction]) -> Int { run.sum(instruction => Int(instruction.price)) }

// Returns how far below and how far above its starting depth a run of instructions takes the stack,
// and where it leaves it.
pub fn stack_reach(run: [Instruction]) -> (Int, Int, Int) {
  claim result.0 == needs_of(run) and result.1 == growth_of(run) and result.2 == change_of(run)

  var depth = 0, below = 0, above = 0
  for index, instruction in run {
    invariant depth == change_of(run[..index])

    depth -= instruction.pops()
    below = max(below, -depth)
    depth += instruction.opcode.pushes
    above = max(above, depth)
  }

  (below, above, depth)
}

// For a run of instructions that doesn't suit the stack's depth, returns the index of the one that
// faults, its fault, and the depth that it finds.
pub fn first_fault(run: [Instruction], entry_depth: Int) -> (Size, Fault, Int) {
  proved require 0 <= entry_depth <= stack_capacity and not suits(run, entry_depth)
  claim terminates
  claim never panics
  claim result.0 < run.size
  claim suits(run[..result.0], entry_depth) and not suits(run[..result.0 + 1], entry_depth)
  claim result.2 == entry_depth + change_of(run[..result.0])

  var depth = entry_depth
  for index, instruction in run {
    invariant depth == entry_depth + change_of(run[..index]) and suits(run[..index], entry_depth)

    if depth < instruction.pops() { return (index, :stack_underflow, depth) }
    after = depth - instruction.pops() + instruction.opcode.pushes
    if after > stack_capacity { return (index, :stack_overflow, depth) }
    depth = after
  }

  panic("a block's needs and growth come from its instructions")
}

// The claims above are written in these terms, which are never compiled.

pub spec fn is_divided(blocks: [Block], decoded: [Instruction]) -> Bool {
  starts = blocks.map(block => block.first)
  covers(blocks, decoded)
    and are_starts(starts, decoded)
    and (every block in blocks { is_measured(block, decoded) })
    and every index, block in blocks {
      is_exit(block.exit, decoded[block.end - 1], index, starts, decoded)
    }
}

// Each instruction is in exactly one block.
pub spec fn covers(blocks: [Block], decoded: [Instruction]) -> Bool {
  1 <= blocks.size <= decoded.size <= max_program_size
    and blocks[0].first == 0
    and blocks[blocks.size - 1].end == decoded.size
    and every i in 1..blocks.size { blocks[i].first == blocks[i - 1].end }
}

// A block costs what its instructions cost one by one, and knows what they do to the stack. Only
// the last of them can send control elsewhere.
pub spec fn is_measured(block: Block, decoded: [Instruction]) -> Bool {
  if not block.first < block.end <= decoded.size { return false }
  run = decoded[block.first..block.end]
  block.cost == run.sum(instruction => Int(instruction.price))
    and block.needs == needs_of(run)
    and block.growth == growth_of(run)
    and block.change == change_of(run)
    and every i in block.first..block.end - 1 { not is_transfer(decoded[i].opcode) }
}

// A jump or a call leads to the block that starts at its target, and otherwise control goes on to
// the next block. `last` ends the block at `index`, and `starts` has each block's first
// instruction.
spec fn is_exit(
  exit: Exit,
  last: Instruction,
  index: Int,
  starts: [Size],
  decoded: [Instruction],
) -> Bool {
  match exit {
    :jump(to) if last.opcode is :jump => is_target(to, last, starts, decoded)
    :jump(to) => not is_transfer(last.opcode) and to == index + 1 < starts.size
    :branch(to, next) if last.opcode is :jump_if => {
      is_target(to, last, starts, decoded) and next == index + 1 < starts.size
    }
    :branch(next, to) => {
      last.opcode is :jump_unless
        and is_target(to, last, starts, decoded)
        and next == index + 1 < starts.size
    }
    :call(to, next) => {
      last.opcode is :call
        and is_target(to, last, starts, decoded)
        and next == index + 1 < starts.size
    }
    :ret => last.opcode is :ret
    :halt => last.opcode is :halt
  }
}

spec fn is_target(block: Int, jump: Instruction, starts: [Size], decoded: [Instruction]) -> Bool {
  0 <= block < starts.size
    and starts[block] < decoded.size
    and decoded[starts[block]].offset == jump.operand
}

spec fn is_jump(opcode: Opcode) -> Bool { opcode is :jump | :jump_if | :jump_unless | :call }

spec fn is_transfer(opcode: Opcode) -> Bool { is_jump(opcode) or opcode is :ret | :halt }

// Whether a block has to start at an instruction, going by the first `count` instructions.
spec fn is_boundary(decoded: [Instruction], count: Int, at: Int) -> Bool {
  require 0 <= at < decoded.size and count <= decoded.size

  at == 0 or (at <= count and is_transfer(decoded[at - 1].opcode)) or any i in 0..count {
    is_jump(decoded[i].opcode) and decoded[i].operand == decoded[at].offset
  }
}

// These are all the boundaries, in order.
spec fn are_starts(starts: [Size], decoded: [Instruction]) -> Bool {
  1 <= starts.size <= decoded.size
    and starts[0] == 0
    and is_rising(starts)
    and (every start in starts {
      start < decoded.size and is_boundary(decoded, decoded.size, start)
    })
    and every i in 0..decoded.size {
      if is_boundary(decoded, decoded.size, i) { starts.has(i) }
    }
}

spec fn is_rising(starts: [Size]) -> Bool {
  every later in 0..starts.size {
    every earlier in 0..later { starts[earlier] < starts[later] }
  }
}

// No instruction of the run faults, if the stack is this deep on entry.
pub spec fn suits(run: [Instruction], depth: Int) -> Bool {
  needs_of(run) <= depth <= stack_capacity - growth_of(run)
}

pub spec fn change_of(run: [Instruction]) -> Int {
  claim -2 * run.size <= result <= run.size

  last = run.last() else return 0
  change_of(run[..run.size - 1]) - last.pops() + last.opcode.pushes
}

pub spec fn needs_of(run: [Instruction]) -> Int {
  claim max(0, -change_of(run)) <= result <= 2 * run.size

  last = run.last() else return 0
  before = run[..run.size - 1]
  max(needs_of(before), last.pops() - change_of(before))
}

pub spec fn growth_of(run: [Instruction]) -> Int {
  claim max(0, change_of(run)) <= result <= run.size

  if run.size == 0 { 0 } else { max(growth_of(run[..run.size - 1]), change_of(run)) }
}

pub proof fn reach_of_prefix(run: [Instruction], count: Int) {
  require 0 <= count <= run.size
  claim needs_of(run[..count]) <= needs_of(run) and growth_of(run[..count]) <= growth_of(run)
}
