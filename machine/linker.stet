// Joins a program's translated blocks into one list of steps.

import ./blocks { Block, BlockIndex }
import ./instructions { Instruction }
import ./processor { stack_capacity }
import ./steps { Step, StepIndex, Value }
import ./translator { Translation, translate }

// `owners` has the block that each step belongs to.
pub data Code { steps: List<Step> = [], owners: List<BlockIndex> = [] }

pub fn link(decoded: [Instruction], blocks: [Block]) -> Code {
  var code = Code {}, starts = List<StepIndex>(), ends = List<StepIndex>()
  for index, block in blocks {
    starts.push(u32(code.steps.size))
    code.add(steps_of(block, decoded[block.first..block.end]), block.cost, u16(index))
    ends.push(u32(code.steps.size - 1))
  }

  for end in ends {
    edit step = code.steps[end]
    (step.if_true, step.if_false) = (starts[step.if_true], starts[step.if_false])
  }

  code
}

// Returns steps that run some instructions, and then halt.
pub fn link_alone(run: [Instruction]) -> List<Step> {
  var code = Code {}
  code.add(translate(run).steps + [Step { operation: :halt }], 0, 0)
  code.steps
}

// The last of these steps says where to go next, but it names blocks and not steps.
fn steps_of(block: Block, run: [Instruction]) -> List<Step> {
  Translation { steps: body, is_inverted } = translate(run)
  var steps = body
  if block.needs > 0 or block.growth > 0 {
    left = Value { constant: i32(block.needs) }
    right = Value { constant: i32(stack_capacity - block.growth) }
    steps.insert(0, Step { operation: :check, left, right })
  }

  match block.exit {
    :call(_, _) => steps.push(Step { operation: :call })
    :ret => steps.push(Step { operation: :ret })
    :halt => steps.push(Step { operation: :halt })
    :jump(_) | :branch(_, _) => if steps.is_empty() { steps.push(Step {}) }
  }

  edit last = steps[steps.size - 1]
  (last.if_true, last.if_false) = match block.exit {
    :jump(target) => (target, target)
    :branch(if_true, if_false) if is_inverted => (if_false, if_true)
    :branch(if_true, if_false) => (if_true, if_false)
    :call(target, return_to) => (return_to, target)
    :ret | :halt => (0, 0)
  }

  steps
}

// Adds a block's steps. The first gets its cost, and each but the last leads to the next.
fn Code.add(edit self, steps: [Step], cost: Int, owner: BlockIndex) {
  start = @steps.size
  @steps.extend(steps)
  @steps[start].cost = u32(cost)
  for at in start..@steps.size - 1 { @steps[at].if_false = u32(at + 1) }
  @owners.grow_to(@steps.size, owner)
}
