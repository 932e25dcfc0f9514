// A program's steps, and the rules that the linker proves of them and that running them relies on.

import ./blocks { Block }
import ./instructions { stack_capacity }
import ./steps { Link, Step, Test, max_steps, register_count, slot_count, zero_register }

pub data Code {
  entry: Link,
  steps: List<Step>,
  has_state: Bool,

  // The blocks that the steps were made from, and how deep the real stack may be at each step.
  blocks: ProofOnly<List<Block>>,
  depths: ProofOnly<List<Depths>>,
}

// A program has no state if it never writes its memory, and its stack is empty between blocks. Its
// ants share a processor with their rivals, so this also makes sure that no step could read what
// one of those left there. The translator needn't be trusted for that.
pub fn needs_state(steps: [Step]) -> Bool {
  claim result or is_stateless(steps)

  var first = 0, last_written = [-1; register_count]
  for index, step in steps {
    // `first` is where this step's block starts.
    invariant 0 <= first <= index and is_first(steps, index) == (first == index)
    invariant every register in 0..register_count {
      last_written[register] < index
        and (last_written[register] < first or is_known(steps, index, register))
    }

    if step.depth != 0 or step.target <= zero_register { return true }
    if step.operation is :store_at | :exchange | :check | :push | :pop | :call | :ret {
      return true
    }

    (left, right) = (step.left.register, step.right.register)
    if left > zero_register and last_written[left] < first { return true }
    if right > zero_register and last_written[right] < first { return true }

    last_written[step.target] = index
    if step.ends_block { first = index + 1 }
  }

  false
}

// The rest of this file is for claims, and is never compiled.

pub spec data Depths { low: Int, high: Int }

pub spec fn Depths.has(self, depth: Int) -> Bool { @low <= depth <= @high }

pub spec fn any_depth() -> Depths { Depths { low: 0, high: stack_capacity } }

// What it costs to go to a step: its block's cost if it's the first, and otherwise nothing.
pub spec fn Code.price(self, index: Int) -> Int {
  step = @steps.get(index) else return 0
  if is_first(@steps, index) { @blocks.get(step.block)?.cost else 0 } else { 0 }
}

pub spec fn is_first(steps: [Step], index: Int) -> Bool {
  index == 0 or steps.get(index - 1) is some(previous) and previous.ends_block
}

pub spec fn Code.is_sound(self) -> Bool {
  @steps.size <= max_steps
    and @depths.size == @steps.size
    and @is_link(@entry)
    and @entry.step() == 0
    and (@has_state or is_stateless(@steps))
    and every index, step in @steps {
      is_sound_inside(@steps, @blocks, @depths, index)
        and if step.ends_block and step.operation is not (:halt | :fault) { @is_sound_exit(step) }
    }
}

// A link names a step, with that step's operation and its price.
pub spec fn Code.is_link(self, link: Link) -> Bool {
  step = @steps.get(link.step()) else return false
  link.leads_to(step.operation) and link.cost() == @price(link.step())
}

// It leads to the start of a block, which may be entered with any stack. No block is free.
pub spec fn Code.is_entry(self, link: Link) -> Bool {
  @is_link(link)
    and is_first(@steps, link.step())
    and link.cost() >= 1
    and @depths.get(link.step()) == any_depth()
}

// A block's last step leads to the starts of the blocks that its last instruction names.
pub spec fn Code.is_sound_exit(self, step: Step) -> Bool {
  @is_entry(step.if_true)
    and @is_entry(step.if_false)
    and follows_exit(
      step,
      @blocks,
      @steps[step.if_true.step()].block,
      @steps[step.if_false.step()].block,
    )
}

// This doesn't say which way a branch goes, or which call a `ret` goes back to.
pub spec fn follows_exit(step: Step, blocks: [Block], if_true: Int, if_false: Int) -> Bool {
  block = blocks.get(step.block) else return false
  match block.exit {
    :jump(target) => if_true == target and if_false == target
    :branch(a, b) => (if_true == a and if_false == b) or (if_true == b and if_false == a)
    :call(target, return_to) if step.operation is :call => {
      if_true == return_to and if_false == target and step.test == Test {}
    }
    :call(target, _) => if_true == target and if_false == target
    :ret => true
    :halt => false
  }
}

// A step suits the stack that it may find. Unless it's its block's last, it leads on to the next
// one for free.
pub spec fn is_sound_inside(steps: [Step], blocks: [Block], depths: [Depths], index: Int) -> Bool {
  require 0 <= index < steps.size == depths.size

  step = steps[index]
  block = blocks.get(step.block) else return false
  after = depths_after(step, depths[index])
  0 <= after.low
    and after.high <= stack_capacity
    and (step.depth else 0) <= slot_count
    and belongs_in(step, block)
    and (step.ends_block
      or index + 1 < steps.size
        and step.operation is not :call
        and steps[index + 1].block == step.block
        and depths[index + 1] == after
        and step.if_true == step.if_false
        and step.if_false.step() == index + 1
        and step.if_false.leads_to(steps[index + 1].operation)
        and step.if_false.cost() == 0)
}

pub spec fn depths_after(step: Step, before: Depths) -> Depths {
  match step.operation {
    :check => Depths { low: step.left.constant, high: step.right.constant }
    :push => Depths { low: before.low + 1, high: before.high + 1 }
    :pop => Depths { low: before.low - 1, high: before.high - 1 }
    else => before
  }
}

// A check is for this block's needs. A step only calls, returns or halts if its block does, since
// the last two leave without following a link.
pub spec fn belongs_in(step: Step, block: Block) -> Bool {
  match step.operation {
    :check => {
      step.left.constant == block.needs and step.right.constant == stack_capacity - block.growth
    }
    :call => block.exit is :call(_, _)
    :ret => block.exit is :ret
    :halt => block.exit is :halt
    else => true
  }
}

pub spec fn is_stateless(steps: [Step]) -> Bool {
  every index in 0..steps.size { is_forgetful(steps, index) }
}

// A step leaves the memory and the stacks alone, and reads nothing from before its block.
spec fn is_forgetful(steps: [Step], index: Int) -> Bool {
  step = steps.get(index) else return false
  step.depth == 0
    and step.target > zero_register
    and step.operation is not (:store_at | :exchange | :check | :push | :pop | :call | :ret)
    and is_known(steps, index, step.left.register)
    and is_known(steps, index, step.right.register)
}

// At this step of a program with no state, a register either holds 0 or was written in this block.
pub spec fn is_known(steps: [Step], index: Int, register: Int) -> Bool {
  decreases index

  if register <= zero_register { return true }
  if not 0 < index <= steps.size or steps[index - 1].ends_block { return false }
  steps[index - 1].target == register or is_known(steps, index - 1, register)
}
