// Lays a program's translated blocks end to end, as one list of steps.

import ./blocks { Block, BlockIndex }
import ./instructions { Instruction }
import ./processor { stack_capacity }
import ./steps { Step, StepIndex, Value }
import ./translator { Translation, translate }

// `owners` has the block that each step belongs to.
pub data Code { steps: List<Step>, owners: List<BlockIndex> }

pub fn link(decoded: [Instruction], blocks: [Block]) -> Code {
  var steps = List<Step>(), owners = List<BlockIndex>(), starts = List<StepIndex>()
  for index, block in blocks {
    start = steps.size
    starts.push(u32(start))
    if block.needs > 0 or block.growth > 0 {
      left = Value { constant: i32(block.needs) }
      right = Value { constant: i32(stack_capacity - block.growth) }
      steps.push(Step { operation: :check, left, right })
    }

    Translation { steps: body, condition } = translate(decoded[block.first..block.end])
    steps.extend(body)

    // For now, an exit names blocks and not steps.
    match block.exit {
      :jump(target) if target == index + 1 and steps.size > start => {}
      :jump(target) => steps.push(Step { operation: :jump, if_true: target })
      :branch(if_true, if_false) => {
        (left, right) = (condition.left, condition.right)
        steps.push(Step { operation: :branch_if_less, left, right, if_true, if_false })
      }
      :call(if_true, if_false) => steps.push(Step { operation: :call, if_true, if_false })
      :ret => steps.push(Step { operation: :ret })
      :halt => steps.push(Step { operation: :halt })
    }

    steps[start].cost = u32(block.cost)
    owners.grow_to(steps.size, u16(index))
  }

  for edit step in steps {
    (step.if_true, step.if_false) = (starts[step.if_true], starts[step.if_false])
  }

  Code { steps, owners }
}
