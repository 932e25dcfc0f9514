// Joins a program's translated blocks into one list of steps.

import ./blocks { Block, BlockIndex, first_fault }
import ./instructions { Instruction, stack_capacity }
import ./steps { Operation, Step, StepIndex, Value }
import ./translator { Translation, translate }
import ./visits { Visit, find_visits }

// There's a place for each step.
pub data Code { steps: List<Step>, places: List<Place> }

// The block that a step belongs to. If the stack is in the slots, `depth` is how many it fills when
// an ant waits or stops at that step.
pub data Place { block: BlockIndex, depth: u8? }

// The steps are added in pieces. Until `finish`, a piece's last step names pieces as what follows.
type Linker { steps: List<Step> = [], places: List<Place> = [], starts: List<StepIndex> = [] }

pub fn link(decoded: [Instruction], blocks: [Block]) -> Code {
  var linker = Linker {}
  if find_visits(blocks, decoded.size) is some(visits) {
    for visit in visits { linker.add_visit(visit, blocks[visit.block], decoded) }
  } else {
    for index, block in blocks { linker.add_checked(u16(index), block, decoded) }
  }

  linker.finish()
}

// Returns steps that run some instructions for free, and then halt.
pub fn link_alone(run: [Instruction]) -> List<Step> {
  var linker = Linker {}
  steps = translate(run, none).steps + [Step { operation: :halt }]
  linker.add(steps, 0, Place { block: 0, depth: none }, (0, 0))
  linker.finish().steps
}

// Adds a block for one depth of the stack and one chain of calls. Its call or return is a jump.
fn Linker.add_visit(edit self, visit: Visit, block: Block, decoded: [Instruction]) {
  run = decoded[block.first..block.end]
  var count = run.size, last = run[run.size - 1], depth = visit.depth + block.change
  if visit.exit is :fault(:stack_underflow) {
    (count, _, depth) = first_fault(run, visit.depth)
    last = run[count]
  }

  Translation { steps: body, is_inverted } = translate(run[..count], visit.depth)
  var steps = body, next = (0, 0)
  match visit.exit {
    :jump(target) => next = (target, target)
    :branch(if_true, if_false) => next = if is_inverted {
      (if_false, if_true)
    } else {
      (if_true, if_false)
    }
    :halt => steps.push(Step { operation: :halt })
    :fault(fault) => steps.push(blaming(last, :fault(fault)))
  }

  // A stopped ant's stack isn't the one that it waited with, so it stops at a step of its own.
  does_stop = visit.exit is :halt | :fault(_)
  if does_stop { steps.insert(0, Step {}) }
  @add(steps, block.cost, Place { block: visit.block, depth: u8(visit.depth) }, next)
  if does_stop { @places[@places.size - 1].depth = u8(depth) }
}

// Adds a block that suits any depth of the stack, since it checks that as it runs.
fn Linker.add_checked(edit self, index: BlockIndex, block: Block, decoded: [Instruction]) {
  Translation { steps: body, is_inverted } = translate(decoded[block.first..block.end], none)
  var steps = body, next = (0, 0)
  if block.needs > 0 or block.growth > 0 {
    left = Value { constant: i32(block.needs) }
    right = Value { constant: i32(stack_capacity - block.growth) }
    steps.insert(0, Step { operation: :check, left, right })
  }

  match block.exit {
    :jump(target) => next = (target, target)
    :branch(if_true, if_false) => next = if is_inverted {
      (if_false, if_true)
    } else {
      (if_true, if_false)
    }
    :call(target, return_to) => {
      steps.push(blaming(decoded[block.end - 1], :call))
      next = (return_to, target)
    }
    :ret => steps.push(blaming(decoded[block.end - 1], :ret))
    :halt => steps.push(Step { operation: :halt })
  }

  @add(steps, block.cost, Place { block: index, depth: none }, next)
}

fn blaming(instruction: Instruction, operation: Operation) -> Step {
  Step { operation, left: Value { constant: instruction.offset } }
}

// Adds a piece. Its first step gets the cost, so even a piece that does nothing needs one.
fn Linker.add(edit self, steps: [Step], cost: Int, place: Place, next: (Int, Int)) {
  start = @steps.size
  @starts.push(u32(start))
  if steps.is_empty() { @steps.push(Step {}) } else { @steps.extend(steps) }
  @places.grow_to(@steps.size, place)

  @steps[start].cost = u32(cost)
  for at in start..@steps.size - 1 { @steps[at].if_false = u32(at + 1) }
  edit last = @steps[@steps.size - 1]
  (last.if_true, last.if_false) = (u32(next.0), u32(next.1))
}

fn Linker.finish(take self) -> Code {
  for piece in 0..@starts.size {
    edit last = @steps[(@starts.get(piece + 1) else u32(@steps.size)) - 1]
    (last.if_true, last.if_false) = (@starts[last.if_true], @starts[last.if_false])
  }

  Code { steps: @steps, places: @places }
}
