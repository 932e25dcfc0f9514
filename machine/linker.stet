// Joins a program's translated blocks into one list of steps.

import ./blocks { Block, first_fault, is_divided }
import ./instructions { Fault, Instruction, stack_capacity }
import ./steps { Link, Operation, Step, Value, memory_cells }
import ./translator { Translation, translate }
import ./visits { Visit, find_visits }

// A program has no state if it never writes its memory, and its stack is empty between blocks.
pub data Code { entry: Link, steps: List<Step>, has_state: Bool }

// The steps are added in pieces, with one for each visit or else for each block.
type Linker { steps: List<Step> = [], pieces: List<Piece> = [] }

// `next` has the pieces to go to if its last step's test passes, and if it doesn't.
data Piece { entry: Link, last: Size, next: (Size, Size) }

pub fn link(decoded: [Instruction], blocks: [Block]) -> Code {
  proved require is_divided(blocks, decoded)

  var linker = Linker {}
  if find_visits(blocks, decoded.size) is some(visits) {
    for visit in visits { linker.add_visit(visit, blocks[visit.block], decoded) }
  } else {
    for index, block in blocks { linker.add_checked(index, block, decoded) }
  }

  linker.finish()
}

// Returns code that runs some instructions for free, and then halts.
pub fn link_alone(run: [Instruction]) -> Code {
  var linker = Linker {}
  linker.add(translate(run, none).steps + [Step { operation: :halt }], 0, 0, none, (0, 0))
  linker.finish()
}

// Adds a block for one depth of the stack and one chain of calls. Its call or return is a jump.
fn Linker.add_visit(edit self, visit: Visit, block: Block, decoded: [Instruction]) {
  run = decoded[block.first..block.end]
  var count = run.size, last = run[run.size - 1], depth = visit.depth + block.change
  if visit.exit is :fault(:stack_underflow) {
    (count, _, depth) = first_fault(run, visit.depth)
    last = run[count]
  }

  Translation { steps: body, is_inverted } = translate(run[..count], visit.depth)
  var steps = body, next: (Size, Size) = (0, 0)
  match visit.exit {
    :jump(target) => next = (target, target)
    :branch(if_true, if_false) if is_inverted => next = (if_false, if_true)
    :branch(if_true, if_false) => next = (if_true, if_false)
    :halt => steps.push(Step { operation: :halt })
    :fault(fault) => steps.push(faulting(:fault, fault, last))
  }

  // A stopped ant's stack isn't the one that it waited with, so it doesn't wait where it stops.
  does_stop = visit.exit is :halt | :fault(_)
  if does_stop and steps.size == 1 { steps.insert(0, Step {}) }
  @add(steps, block.cost, visit.block, u8(visit.depth), next)
  if does_stop { @steps[@steps.size - 1].depth = u8(depth) }
}

// Adds a block that suits any depth of the stack, since it checks that as it runs.
fn Linker.add_checked(edit self, index: Size, block: Block, decoded: [Instruction]) {
  run = decoded[block.first..block.end]
  last = run[run.size - 1]
  Translation { steps: body, is_inverted } = translate(run, none)
  var steps = body, next: (Size, Size) = (0, 0)
  if block.needs > 0 or block.growth > 0 {
    left = Value { constant: i32(block.needs) }
    right = Value { constant: i32(stack_capacity - block.growth) }
    steps.insert(0, Step { operation: :check, left, right })
  }

  match block.exit {
    :jump(target) => next = (target, target)
    :branch(if_true, if_false) if is_inverted => next = (if_false, if_true)
    :branch(if_true, if_false) => next = (if_true, if_false)
    :call(target, return_to) => {
      steps.push(faulting(:call, :too_many_calls, last))
      next = (return_to, target)
    }
    :ret => steps.push(faulting(:ret, :return_without_call, last))
    :halt => steps.push(Step { operation: :halt })
  }

  @add(steps, block.cost, index, none, next)
}

fn faulting(operation: Operation, fault: Fault, instruction: Instruction) -> Step {
  Step { operation, fault, fault_offset: instruction.offset }
}

// Adds a piece. An ant pays on the way to its first step, so even one that does nothing needs one.
fn Linker.add(edit self, steps: [Step], cost: Int, block: Size, depth: u8?, next: (Size, Size)) {
  first = @steps.size
  if steps.is_empty() { @steps.push(Step {}) } else { @steps.extend(steps) }
  last = @steps.size - 1

  for edit step in @steps[first..] { (step.block, step.depth) = (block, depth) }
  for at in first..last { @steps[at].if_false = Link(at + 1, @steps[at + 1].operation) }
  @steps[last].ends_block = true
  @pieces.push(Piece { entry: Link(first, @steps[first].operation, cost), last, next })
}

fn Linker.finish(take self) -> Code {
  for piece in @pieces {
    @steps[piece.last].if_true = @pieces[piece.next.0].entry
    @steps[piece.last].if_false = @pieces[piece.next.1].entry
  }

  has_state = @steps.any(step => {
    step.depth != 0 or step.target < memory_cells or step.operation is :store_at
  })

  Code { entry: @pieces[0].entry, steps: @steps, has_state }
}
