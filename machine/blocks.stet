// Divides a program into basic blocks, and works out beforehand what each one costs and needs.

import ./decoder { index_at }
import ./instructions { Fault, Instruction, Opcode, stack_capacity }

// A position in a program's list of blocks.
pub type BlockIndex = u16

// No block is free, so every turn comes to an end.
pub type Cost = Int where 1 <= it

// Where control goes after a block. A block that just runs into the next one has a `jump`.
pub type Exit =
  | jump(BlockIndex)
  | branch(if_true: BlockIndex, if_false: BlockIndex)
  | call(target: BlockIndex, return_to: BlockIndex)
  | ret
  | halt

// A run of instructions that's only entered at its first, and only left after its last.
pub data Block {
  first: Size,  // Its instructions are those in first..end.
  end: Size,
  cost: Cost,
  needs: Int,   // How many words the stack has to hold on entry.
  growth: Int,  // The most that the stack rises above its depth on entry.
  change: Int,  // How much deeper it's left.
  exit: Exit,
}

// A block costs what its instructions cost one by one.
pub spec fn is_priced_fairly(block: Block, decoded: [Instruction]) -> Bool {
  block.first <= block.end <= decoded.size
    and block.cost
      == decoded[block.first..block.end].sum(instruction => Int(instruction.opcode.price))
}

pub fn divide(decoded: [Instruction]) -> List<Block> {
  claim every block in result { is_priced_fairly(block, decoded) }

  starts = block_starts(decoded)
  List.filled_by(starts.size, index => {
    first = starts[index]
    end = starts.get(index + 1) else decoded.size
    run = decoded[first..end]
    (needs, growth, change) = stack_reach(run)
    exit = exit_of(decoded[end - 1], index, target => block_at(decoded, starts, target))
    Block { first, end, cost: total_price(run), needs, growth, change, exit }
  })
}

// Returns the index of each block's first instruction, in order.
fn block_starts(decoded: [Instruction]) -> List<Size> {
  var is_start = List.filled(decoded.size + 1, false)
  is_start[0] = true
  for index, instruction in decoded {
    if ends_block(instruction.opcode) { is_start[index + 1] = true }
    if instruction.opcode.operand is :target {
      is_start[target_index(decoded, instruction.operand)] = true
    }
  }

  var starts = List<Size>()
  for index in 0..decoded.size {
    if is_start[index] { starts.push(index) }
  }

  starts
}

fn ends_block(opcode: Opcode) -> Bool { opcode.operand is :target or not opcode.can_continue() }

fn target_index(decoded: [Instruction], target: Int) -> Size {
  index_at(decoded, target) else panic("decode has checked every jump")
}

fn block_at(decoded: [Instruction], starts: [Size], target: Int) -> BlockIndex {
  first = target_index(decoded, target)
  u16(starts.partition_point(start => start < first))
}

// `last` is the last instruction of the block at `index`. If it can continue, decode has made sure
// that another block follows.
fn exit_of(last: Instruction, index: Size, block_at_target: fn(Int) -> BlockIndex) -> Exit {
  match last.opcode {
    :jump => :jump(block_at_target(last.operand))
    :jump_if => :branch(block_at_target(last.operand), u16(index + 1))
    :jump_unless => :branch(u16(index + 1), block_at_target(last.operand))
    :call => :call(block_at_target(last.operand), u16(index + 1))
    :ret => :ret
    :halt => :halt
    else => :jump(u16(index + 1))
  }
}

fn total_price(run: [Instruction]) -> Int { run.sum(instruction => Int(instruction.opcode.price)) }

// Returns how far below and how far above its starting depth a run of instructions takes the stack,
// and where it leaves it.
pub fn stack_reach(run: [Instruction]) -> (Int, Int, Int) {
  var depth = 0, below = 0, above = 0
  for instruction in run {
    depth -= instruction.opcode.pops
    below = max(below, -depth)
    depth += instruction.opcode.pushes
    above = max(above, depth)
  }

  (below, above, depth)
}

// For a run of instructions that doesn't suit the stack's depth, returns the index of the one that
// faults, its fault, and the depth that it finds.
pub fn first_fault(run: [Instruction], entry_depth: Int) -> (Size, Fault, Int) {
  var depth = entry_depth
  for index, instruction in run {
    if depth < instruction.opcode.pops { return (index, :stack_underflow, depth) }
    after = depth - instruction.opcode.pops + instruction.opcode.pushes
    if after > stack_capacity { return (index, :stack_overflow, depth) }
    depth = after
  }

  panic("a block's needs and growth come from its instructions")
}
