// Joins a program's translated blocks into one list of steps.

import ./blocks { Block, BlockIndex, Exit, first_fault, is_divided, is_measured }
import ./blocks { growth_of, needs_of, reach_of_prefix, suits }
import ./code { Code, Depths, needs_state }
import ./code { any_depth, belongs_in, depths_after, follows_exit, is_first, is_sound_inside }
import ./instructions { Fault, Instruction, max_program_size, stack_capacity }
import ./steps { Link, Operation, Step, Value, max_steps, slot_count }
import ./translator { Translation, translate }
import ./translator { is_body, max_steps_each, operations_of, rise, stays_within }
import ./visits { Onward, Visit, are_joined, find_visits, is_visit, max_visited, total_length }

// The steps are added in pieces, with one for each visit or else for each block.
type Linker {
  steps: List<Step> = [],
  pieces: List<Piece> = [],
  decoded: ProofOnly<List<Instruction>>,
  blocks: ProofOnly<List<Block>>,
  depths: ProofOnly<List<Depths>> = proof_only([]),

  // The block of each piece, including those that are still to come.
  plan: ProofOnly<List<Int>>,
}
  claim @depths.size == @steps.size <= max_steps and @pieces.size <= @plan.size
  claim every step in @steps { step.comes_from(@decoded) }
  claim every index in 0..@steps.size { is_sound_inside(@steps, @blocks, @depths, index) }
  claim every index, step in @steps {
    if step.ends_block {
      any piece in @pieces { piece.last == index }
    }
  }
  claim every number, piece in @pieces { is_piece(piece, @plan[number], @steps, @blocks, @plan) }
  claim every later in 0..@pieces.size {
    every earlier in 0..later { @pieces[earlier].last < @pieces[later].last }
  }
  claim if @pieces.first() is some(piece) { piece.entry.step() == 0 } else { @steps.size == 0 }

// `next` has the pieces to go to if its last step's test passes, and if it doesn't.
data Piece { entry: Link, last: Size, next: (Size, Size) }

// The most steps that a piece can have for each of its block's instructions. The worst is a block
// of one: the translator allows `max_steps_each` for that and again for the block's end, and the
// linker adds at most a step before those and a step after.
const steps_per_instruction = 2 * max_steps_each + 2

// Even the most visits have no more steps than a link can number.
claim steps_per_instruction * max_visited <= max_steps

pub fn link(decoded: [Instruction], blocks: [Block]) -> Code {
  proved require is_divided(blocks, decoded)
  claim terminates
  claim never panics
  claim result.is_sound() and identical(result.blocks, blocks)
  claim result.is_entry(result.entry) and result.steps[0].block == 0
  claim every step in result.steps { step.comes_from(decoded) }

  visits = find_visits(blocks, decoded.size)
  var linker = Linker {
    decoded: proof_only(decoded),
    blocks: proof_only(blocks),
    plan: proof_only(plan_for(visits, blocks)),
  }

  for index in 0..(visits?.size else blocks.size) {
    invariant linker.pieces.size == index and linker.suits_any_stack()
    invariant linker.steps.size <= steps_per_instruction * length_before(index, visits, blocks)

    if visits is some(all) {
      linker.add_visit(all[index], blocks[all[index].block], decoded)
    } else {
      linker.add_checked(u16(index), blocks[index], decoded)
    }
  }

  linker.finish()
}

// Returns code that runs some of a block's instructions, at the block's cost, and then faults. It
// doesn't check the stack, which has to suit them.
pub fn link_alone(run: [Instruction], block: Block) -> Code {
  proved require run.size <= max_program_size and block.cost <= u32.max_value()
  claim terminates
  claim never panics
  claim result.is_sound() and result.entry.cost() == block.cost
  claim result.depths[0] == depths_for(run)
  claim every step in result.steps { step.comes_from(run) }

  var linker = Linker {
    decoded: proof_only(run),
    blocks: proof_only([block]),
    plan: proof_only([0]),
  }

  body = translate(run, none).steps
  steps = body + [Step { operation: :fault }]
  proof body_keeps_stack(body, depths_for(run))
  proof ending_keeps_stack(body, steps[body.size], depths_for(run))
  linker.add(steps, block.cost, 0, none, (0, 0), proof_only(depths_for(run)))
  linker.finish()
}

// Adds a block for one depth of the stack and one chain of calls. Its call or return is a jump.
fn Linker.add_visit(edit self, visit: Visit, block: Block, decoded: [Instruction]) {
  proved require @has_room_for(visit.block, block, decoded) and is_visit(visit, @blocks, @plan)
  claim @has_added(old self, block)

  run = decoded[block.first..block.end]
  var count = run.size, last = run[run.size - 1], depth = visit.depth + block.change
  if visit.exit is :fault(:stack_underflow) {
    (count, _, depth) = first_fault(run, visit.depth)
    last = run[count]
  }

  proof reach_of_prefix(run, count)
  Translation { steps: body, is_inverted } = translate(run[..count], visit.depth)
  var steps = body
  next = end_piece(edit steps, visit.exit, is_inverted, last)

  // A stopped ant's stack isn't the one that it waited with, so it doesn't wait where it stops.
  does_stop = visit.exit is :halt | :fault(_)
  if does_stop and steps.size == 1 { steps.insert(0, Step {}) }
  @add(steps, block.cost, visit.block, u8(visit.depth), next, proof_only(any_depth()))
  if does_stop { @steps[@steps.size - 1].depth = u8(depth) }
}

// Adds a block that suits any depth of the stack, since it checks that as it runs.
fn Linker.add_checked(edit self, index: BlockIndex, block: Block, decoded: [Instruction]) {
  proved require @has_room_for(index, block, decoded) and are_joined(@blocks)
  proved require @plan == range_list(0, @blocks.size)
  claim @has_added(old self, block)

  run = decoded[block.first..block.end]
  last = run[run.size - 1]
  Translation { steps: body, is_inverted } = translate(run, none)
  var steps = body
  proof body_keeps_stack(steps, depths_for(run))
  if block.needs > 0 or block.growth > 0 {
    left = Value { constant: i32(block.needs) }
    right = Value { constant: i32(stack_capacity - block.growth) }
    steps.insert(0, Step { operation: :check, left, right })
    proof check_keeps_stack(steps[0], steps[1..])
  }

  spec checked = steps
  next = end_piece(edit steps, onward_of(block.exit), is_inverted, last)
  proof if steps.size > checked.size {
    ending_keeps_stack(checked, steps[checked.size], any_depth())
  }

  @add(steps, block.cost, index, none, next, proof_only(any_depth()))
}

// Without visits, each block's piece has the block's own number.
table onward_of(exit: Exit) -> Onward {
  :jump(target)              => :jump(target)
  :branch(if_true, if_false) => :branch(if_true, if_false)
  :call(target, return_to)   => :call(target, return_to)
  :ret                       => :ret
  :halt                      => :halt
}

// Adds the step that ends a piece, if it needs one, and returns the piece's `next`. Any fault is
// blamed on `last`.
inline fn end_piece(
  edit steps: List<Step>,
  exit: Onward,
  is_inverted: Bool,
  last: Instruction,
) -> (Size, Size) {
  match exit {
    :jump(target) => return (target, target)
    :branch(if_true, if_false) if is_inverted => return (if_false, if_true)
    :branch(if_true, if_false) => return (if_true, if_false)
    :call(target, return_to) => {
      steps.push(faulting(:call, :too_many_calls, last))
      return (return_to, target)
    }
    :ret => steps.push(faulting(:ret, :return_without_call, last))
    :halt => steps.push(Step { operation: :halt })
    :fault(fault) => steps.push(faulting(:fault, fault, last))
  }

  (0, 0)  // The last three don't follow a link.
}

fn faulting(operation: Operation, fault: Fault, instruction: Instruction) -> Step {
  Step { operation, fault, fault_offset: instruction.offset }
}

// Adds a piece. An ant pays on the way to its first step, so even one that does nothing needs one.
fn Linker.add(
  edit self,
  steps: [Step],
  cost: Int,
  block: BlockIndex,
  depth: u8?,
  next: (Size, Size),
  on_entry: ProofOnly<Depths>,
) {
  proved require @plan.get(@pieces.size) == block and block < @blocks.size
  proved require cost == @blocks[block].cost <= u32.max_value() and (depth else 0) <= slot_count
  proved require @steps.size + max(steps.size, 1) <= max_steps and keeps_stack(steps, on_entry)
  proved require every at, step in steps {
    belongs_in(step, @blocks[block]) and (step.operation is not :call or at == steps.size - 1)
  }

  proved require every step in steps { step.comes_from(@decoded) }
  proved require goes_on(Step { ..(steps.last() else Step {}), block }, next, @blocks, @plan)
  claim @steps.size == old @steps.size + max(steps.size, 1) and @pieces.size == old @pieces.size + 1
  claim if (old self).suits_any_stack() and on_entry == any_depth() { @suits_any_stack() }
  claim @depths[old @steps.size] == on_entry
  claim @steps[@steps.size - 1].operation == (steps.last() else Step {}).operation

  first = @steps.size
  if steps.is_empty() { @steps.push(Step {}) } else { @steps.extend(steps) }
  last = @steps.size - 1
  spec plain = @steps
  @depths = proof_only(
    @depths + range_list(0, last + 1 - first).map(count => depths_at(steps, count, on_entry))
  )

  for at in first..=last {
    invariant every i in 0..@steps.size {
      @steps[i] == if first <= i < at { placed(plain, i, block, depth) } else { plain[i] }
    }

    onward = if at < last { Link(at + 1, @steps[at + 1].operation) } else { Link(0, :halt) }
    edit step = @steps[at]
    (step.block, step.depth, step.ends_block) = (block, depth, at == last)
    (step.if_true, step.if_false) = (onward, onward)
  }

  prove every i in 0..first { is_sound_inside(@steps, @blocks, @depths, i) } by {
    prove @steps[i] == (old @steps)[i] and @depths[i] == (old @depths)[i]
  }

  prove every i in first..=last { is_sound_inside(@steps, @blocks, @depths, i) } by {
    prove @depths[i] == depths_at(steps, i - first, on_entry)
    prove @steps[i] == placed(plain, i, block, depth)
    prove plain[i] == (steps.get(i - first) else Step {})
    prove depths_after(@steps[i], @depths[i]) == depths_at(steps, i - first + 1, on_entry)
    prove i == last or @steps[i + 1] == placed(plain, i + 1, block, depth)
  }

  @pieces.push(Piece { entry: Link(first, @steps[first].operation, cost), last, next })
}

fn Linker.finish(take self) -> Code {
  proved require @pieces.size == @plan.size >= 1
  proved require @suits_any_stack() or @pieces.size == 1 and stops(@steps[@pieces[0].last])
  claim result.is_sound() and result.entry == @pieces[0].entry
  claim identical(result.blocks, @blocks) and result.depths == @depths
  claim result.steps[0].block == @plan[0]
  claim every step in result.steps { step.comes_from(@decoded) }

  Linker { steps: unjoined, pieces, blocks, depths, .. } = take self
  var steps = unjoined
  spec before = steps
  for number, piece in pieces {
    invariant every i, step in steps {
      step == Step { ..before[i], if_true: step.if_true, if_false: step.if_false }
        and (step.ends_block or step == before[i])
    }

    invariant every done in pieces[..number] {
      steps[done.last].if_true == pieces[done.next.0].entry
        and steps[done.last].if_false == pieces[done.next.1].entry
    }

    steps[piece.last].if_true = pieces[piece.next.0].entry
    steps[piece.last].if_false = pieces[piece.next.1].entry
  }

  code = Code { entry: pieces[0].entry, has_state: needs_state(steps), steps, blocks, depths }
  prove every piece in pieces { code.is_link(piece.entry) }

  // Joining only changed the links out of each piece, so the steps inside one are as sound as ever.
  prove every i in 0..before.size { is_sound_inside(code.steps, code.blocks, code.depths, i) } by {
    // Each was sound before the joining.
    prove is_sound_inside(before, code.blocks, code.depths, i)
  }

  prove every step in code.steps {
    if step.ends_block and not stops(step) { code.is_sound_exit(step) }
  }

  code
}

// The claims above are written in these terms, which are never compiled.

// The block of each piece.
spec fn plan_for(visits: List<Visit>?, blocks: [Block]) -> List<Int> {
  all = visits else return range_list(0, blocks.size)
  all.map(visit => Int(visit.block))
}

// How many instructions the pieces before this one have.
spec fn length_before(piece: Int, visits: List<Visit>?, blocks: [Block]) -> Int {
  require 0 <= piece <= (visits?.size else blocks.size)

  if visits is some(all) {
    total_length(all[..piece], blocks)
  } else {
    blocks.get(piece - 1)?.end else 0
  }
}

spec fn is_piece(piece: Piece, block: Int, steps: [Step], blocks: [Block], plan: [Int]) -> Bool {
  first = steps.get(piece.entry.step()) else return false
  last = steps.get(piece.last) else return false
  is_first(steps, piece.entry.step())
    and first.block == block
    and piece.entry.leads_to(first.operation)
    and blocks.get(block)?.cost == piece.entry.cost()
    and last.ends_block
    and goes_on(last, piece.next, blocks, plan)
}

spec fn goes_on(last: Step, next: (Size, Size), blocks: [Block], plan: [Int]) -> Bool {
  next.0 < plan.size
    and next.1 < plan.size
    and (stops(last) or follows_exit(last, blocks, plan[next.0], plan[next.1]))
}

spec fn stops(step: Step) -> Bool { step.operation is :halt | :fault }

// A step of the last piece, once it knows its place.
spec fn placed(steps: [Step], at: Int, block: BlockIndex, depth: u8?) -> Step {
  require 0 <= at < steps.size <= max_steps

  ends_block = at == steps.size - 1
  onward = if ends_block { Link(0, :halt) } else { Link(at + 1, steps[at + 1].operation) }
  Step { ..steps[at], block, depth, ends_block, if_true: onward, if_false: onward }
}

spec fn Linker.suits_any_stack(self) -> Bool {
  every piece in @pieces { @depths.get(piece.entry.step()) == any_depth() }
}

spec fn Linker.has_room_for(self, index: Int, block: Block, decoded: [Instruction]) -> Bool {
  @plan.get(@pieces.size) == index
    and @blocks.get(index) == block
    and @decoded == decoded
    and decoded.size <= max_program_size
    and is_measured(block, decoded)
    and @suits_any_stack()
    and @steps.size + steps_per_instruction * (block.end - block.first) <= max_steps
}

spec fn Linker.has_added(self, before: Linker, block: Block) -> Bool {
  @pieces.size == before.pieces.size + 1
    and @suits_any_stack()
    and @steps.size <= before.steps.size + steps_per_instruction * (block.end - block.first)
}

// The depths on entry that a run of instructions suits.
spec fn depths_for(run: [Instruction]) -> Depths {
  Depths { low: needs_of(run), high: stack_capacity - growth_of(run) }
}

// How deep the stack may be after `count` of these steps.
spec fn depths_at(steps: [Step], count: Int, on_entry: Depths) -> Depths {
  decreases count

  if not 0 < count <= steps.size { return on_entry }
  depths_after(steps[count - 1], depths_at(steps, count - 1, on_entry))
}

// None of these steps pops an empty stack, or pushes on a full one.
spec fn keeps_stack(steps: [Step], on_entry: Depths) -> Bool {
  every count in 0..=steps.size {
    depths = depths_at(steps, count, on_entry)
    0 <= depths.low and depths.high <= stack_capacity
  }
}

proof fn body_keeps_stack(body: [Step], on_entry: Depths) {
  require every step in body { is_body(step, true) }
  require stays_within(operations_of(body), -on_entry.low, stack_capacity - on_entry.high)
  claim keeps_stack(body, on_entry)

  prove every count in 0..=body.size {
    up = rise(operations_of(body)[..count])
    depths_at(body, count, on_entry) == Depths { low: on_entry.low + up, high: on_entry.high + up }
  }

  prove every count in 0..=body.size {
    -on_entry.low <= rise(operations_of(body)[..count]) <= stack_capacity - on_entry.high
  } by {
    prefix_stays_within(operations_of(body), count, -on_entry.low, stack_capacity - on_entry.high)
  }
}

proof fn prefix_stays_within(operations: [Operation], count: Int, low: Int, high: Int) {
  require stays_within(operations, low, high) and 0 <= count <= operations.size
  claim low <= rise(operations[..count]) <= high
}

proof fn check_keeps_stack(check: Step, body: [Step]) {
  spec checked = depths_after(check, any_depth())

  require keeps_stack(body, checked)

  claim keeps_stack([check] + body, any_depth())

  prove every count in 0..=body.size {
    depths_at([check] + body, count + 1, any_depth()) == depths_at(body, count, checked)
  }
}

proof fn ending_keeps_stack(steps: [Step], ending: Step, on_entry: Depths) {
  require keeps_stack(steps, on_entry) and ending.operation is :call | :ret | :halt | :fault
  claim keeps_stack(steps + [ending], on_entry)
}
