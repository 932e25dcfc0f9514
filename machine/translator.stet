// Translates a block's stack instructions into fewer steps on registers. Pushing, loading,
// shuffling, masking and adding a constant usually need no step at all. Fuel is charged by the
// instructions, so nothing here changes what an entrant pays.

import ./blocks { change_of, growth_of, needs_of, reach_of_prefix, stack_reach }
import ./instructions { Action, Instruction, Sense, Word }
import ./steps { Operation, Register, Step, Test, Value }
import ./steps {
  first_slot, first_temporary, memory_cells, scrap_register, slot_count, temporary_count,
}

// How many words may be held back from the real stack. An instruction adds at most one, a branch
// may add another, and there's a temporary for each.
const max_pending = temporary_count - 2

// How many of the latest steps a store may search for the one that made its word. With no limit, an
// entrant could make loading take the square of a block's length, and no fuel pays for that. An
// older word just costs a step to copy.
const max_look_back = 32

// If the instructions end with a branch, the last step tests the word that it pops. A nonzero word
// passes, unless the test is inverted.
pub data Translation { steps: List<Step>, is_inverted: Bool }

// `pending` is the top of the stack as the program sees it, which isn't on the real stack yet. If
// the real stack is in the slots, `depth` is how many it fills.
type Translator {
  depth: Int?,
  steps: List<Step> = [],
  pending: List<Value> = [],
  limits: ProofOnly<Limits>,
  run: ProofOnly<List<Instruction>>,
}
  claim @pending.size <= max_pending
  claim every step in @steps { is_body(step, @depth is none) and step.comes_from(@run) }
  claim if @depth is some(depth) {
    0 <= depth <= slot_count and @limits.low == 0 and @limits.high == slot_count
  } else {
    stays_within(operations_of(@steps), @limits.low, @limits.high)
  }

// How low and how high the instructions take the stack, in the terms of `Translator.level`.
spec data Limits { low: Int, high: Int }

// No instruction, nor the end of a block, needs more steps than this.
pub const max_steps_each = 60

// The steps never take the real stack lower or higher than the instructions would. They don't yet
// say where to go next. Given the depth on entry, they use the slots and don't push or pop.
// The instructions then have to stay within the slots, so the linker cuts them short at a fault.
pub fn translate(run: [Instruction], depth: Int?) -> Translation {
  require fits_slots(run, depth)
  claim terminates
  claim never panics
  claim result.steps.size <= max_steps_each * (run.size + 1)
  claim every step in result.steps { is_body(step, depth is none) and step.comes_from(run) }
  claim if depth is none {
    stays_within(operations_of(result.steps), -needs_of(run), growth_of(run))
  }

  var translator = Translator {
    depth,
    limits: proof_only(limits_of(run, depth)),
    run: proof_only(run),
  }

  var is_inverted = false
  for index, instruction in run {
    invariant (translator.depth is none) == (depth is none)
    invariant translator.top() == (depth else 0) + change_of(run[..index])
    invariant translator.steps.size <= max_steps_each * index

    proof reach_of_prefix(run, index + 1)
    if translator.pending.size >= max_pending { translator.flush() }
    translator.fetch(instruction.pops())
    if instruction.opcode is :jump_if | :jump_unless {
      is_inverted = translator.branch()
    } else {
      translator.add(instruction)
    }
  }

  translator.flush()
  Translation { steps: translator.steps, is_inverted }
}

fn fits_slots(run: [Instruction], depth: Int?) -> Bool {
  entry_depth = depth else return true
  (needs, growth, _) = stack_reach(run)
  needs <= entry_depth <= slot_count - growth
}

// Translates an instruction whose inputs are pending.
fn Translator.add(edit self, instruction: Instruction) {
  proved require instruction.opcode is not (:jump_if | :jump_unless) and @run.has(instruction)
  proved require instruction.pops() <= @pending.size < max_pending
  claim @follows(old self, max_pending + 1) and @level() == (old self).level()
  claim @pending.size == old @pending.size - instruction.pops() + instruction.opcode.pushes

  // This could write to any cell, so no word that's left may still have to be read from one.
  claim if instruction.opcode is :store_at {
    every value in @pending { value.register >= memory_cells }
  }

  (opcode, operand, size) = (instruction.opcode, instruction.operand, @pending.size)
  match opcode {
    :push => @pending.push(Value { constant: operand })
    :drop => _ = @pop()
    :dup => @pending.push(@pending[size - 1])
    :swap => @pending.swap(size - 1, size - 2)
    :over => @pending.push(@pending[size - 2])
    :load => @pending.push(Value { register: u16(operand) })
    :store => {
      @move_to(u16(operand), size - 1)
      _ = @pop()
    }
    :load_at => @compute(Step { operation: :load_at, left: @pop() })
    :store_at => {
      // A pending word that was loaded from memory has to keep what its cell held then.
      for index in 0..size - 2 {
        invariant @follows(old self, index) and @level() == (old self).level()

        if @pending[index].register < memory_cells { @set_aside(@pending[index].register) }
      }

      (value, address) = @pop_two()
      @steps.push(Step { operation: :store_at, left: value, right: address })
    }
    :add => @combine(:add)
    :sub => @combine(:sub)
    :mul => @combine(:mul)
    :div => @combine(:div)
    :rem => @combine(:rem)
    :bit_and => @combine(:bit_and)
    :bit_or => @combine(:bit_or)
    :bit_xor => @combine(:bit_xor)
    :shl => @combine(:shl)
    :shr => @combine(:shr)
    :equal => @combine(:equal)
    :less => @combine(:less)
    :greater => {
      @pending.swap(size - 1, size - 2)
      @combine(:less)
    }
    :sense | :act if not opcode.is_standard(operand) => {
      operation: Operation = if opcode is :sense { :house_sense } else { :house_act }
      var step = Step { operation, number: u8(operand), takes: instruction.takes }
      if step.takes == 2 { step.right = @pop() }
      if step.takes >= 1 { step.left = @pop() }
      @compute(step)
    }
    :sense => @compute(Step { operation: :sense, sense: Sense.all[operand] })
    :act => @compute(Step { operation: :act, action: Action.all[operand] })
    :jump | :jump_if | :jump_unless | :call | :ret | :halt => {}  // The linker does these.
  }
}

fn Translator.combine(edit self, operation: Operation) {
  proved require @pending.size >= 2 and operation.is_arithmetic()
  claim @follows(old self, 1) and @level() == (old self).level()
  claim @pending.size == old @pending.size - 1

  (left, right) = @pop_two()
  match operation {
    :add if right.is_constant() => @pending.push(left.plus(right.constant))
    :add if left.is_constant() => @pending.push(right.plus(left.constant))
    :sub if right.is_constant() => @pending.push(left.plus(0 -% right.constant))
    :bit_and if right.is_constant() => {
      step = @take_step_for(left)
      @compute(Step { ..step, mask: step.mask & right.constant })
    }
    else => @compute(Step { operation, left, right })
  }
}

// A step reads its values before it writes, so its result may reuse one of their temporaries.
fn Translator.compute(edit self, step: Step) {
  proved require @pending.size < max_pending and is_body(step, false) and step.comes_from(@run)
  claim @follows(old self, 1) and @level() == (old self).level()
  claim @pending.size == old @pending.size + 1

  target = @free_temporary()
  @steps.push(Step { ..step, target })
  @pending.push(Value { register: target })
}

// Ends the block with a step that tests the top word. Returns whether the test is inverted.
fn Translator.branch(edit self) -> Bool {
  proved require 1 <= @pending.size < max_pending and @top() - 1 <= @limits.high
  claim @follows(old self, 2 * max_pending + 1) and @top() == (old self).top() - 1

  (tested, test, is_inverted) = @pop_condition()

  // The other words go on the stack first, and this step's values have to outlast that.
  @pending.extend([tested.left, tested.right])
  @flush(kept: 2)
  (left, right) = @pop_two()
  step = Step { ..tested, target: scrap_register, left, right, test }

  // If the last step already has the word, that can do the test.
  if step.is_copy() and edit @steps.last() is some(last) and distance(last, left) is some(gap) {
    last.test = Test { ..test, bias: test.bias +% gap }
  } else {
    @steps.push(step)
  }

  is_inverted
}

// Returns a step, a test of its result, and whether it's a zero on top of the stack that passes.
fn Translator.pop_condition(edit self) -> (Step, Test, Bool) {
  proved require @pending.size >= 1
  claim @follows(old self, 0) and @level() == (old self).level()
  claim @pending.size == old @pending.size - 1
    and is_body(result.0, false)
    and result.0.comes_from(@run)

  step = @take_step_for(@pop())
  (left, right) = (step.left, step.right)
  if step.mask != -1 { return (step, is_exactly(0), true) }

  match step.operation {
    :equal if right.is_constant() => (Step { left }, is_exactly(right.constant), false)
    :less if right.is_constant() => (Step { left }, Test { limit: right.constant }, false)
    :less if left.is_constant() and left.constant < i32.max_value() => {
      (Step { left: right }, Test { limit: left.constant + 1 }, true)
    }
    else => (step, is_exactly(0), true)
  }
}

// The bias turns this word into the lowest, and so any other into a higher one.
fn is_exactly(word: Word) -> Test {
  Test { bias: i32.min_value() -% word, limit: i32.min_value() + 1 }
}

// What to add to a step's result to get a value that's read just after it, if that's known.
fn distance(step: Step, value: Value) -> Word? {
  if value.register == step.target { return value.constant }
  if step.is_copy() and value.register == step.left.register {
    return value.constant -% step.left.constant
  }

  none
}

// Returns a step that works out a value. That's the last one, removed, if it has no other job.
// A pop has to stay ahead of any pushes.
fn Translator.take_step_for(edit self, value: Value) -> Step {
  claim @follows(old self, 0) and @level() == (old self).level()
  claim @pending == old @pending and is_body(result, false) and result.comes_from(@run)

  if is_result(value) and not @is_pending(value.register) {
    if @steps.last() is some(last)
        and last.target == value.register
        and last.operation is not :pop {
      return @steps.pop() else panic("there's a last step")
    }
  }

  Step { left: value }
}

// Puts a pending word in a register, and leaves the other pending words with the values they had.
fn Translator.move_to(edit self, register: Register, index: Size) {
  proved require index < @pending.size
  claim @follows(old self, 2) and @level() == (old self).level()
  claim @pending.size == old @pending.size and @pending[index] == Value { register }

  if not @can_overwrite(register, index) { @set_aside(register) }

  value = @pending[index]
  if is_result(value) and @redirect(value.register, register) { return }

  @steps.push(Step { target: register, left: value })
  for edit held in @pending {
    if held.register == register { held = held.plus(0 -% value.constant) }
  }

  @pending[index] = Value { register }
}

// Whether the other pending words could still be found, if this one were put in a register.
fn Translator.can_overwrite(self, register: Register, index: Size) -> Bool {
  @pending[index].register == register or not @is_pending(register)
}

// Has the step that wrote a temporary write another register instead, unless a later step is in the
// way or it was too long ago. Returns whether it did.
fn Translator.redirect(edit self, temporary: Register, register: Register) -> Bool {
  proved require temporary >= first_temporary
  claim @follows(old self, 0) and @level() == (old self).level()
  claim @pending == if result { renamed(old @pending, temporary, register) } else { old @pending }

  start = max(@steps.size - max_look_back, 0)
  at = start + (@steps[start..].find_last_where(step => step.target == temporary) else return false)
  if @steps[at + 1..].any(step => step.touches(register)) { return false }

  @steps[at].target = register
  for edit step in @steps[at + 1..] {
    if step.left.register == temporary { step.left.register = register }
    if step.right.register == temporary { step.right.register = register }
  }

  @rename(temporary, register)
  true
}

// Copies a register to a temporary, so that no pending word depends on it.
fn Translator.set_aside(edit self, register: Register) {
  claim @follows(old self, 1) and @level() == (old self).level()
  claim @pending.size == old @pending.size
  claim every i, value in old @pending {
    if value.register == register {
      @pending[i].register >= first_temporary
    } else {
      @pending[i] == value
    }
  }

  target = @free_temporary()
  @steps.push(Step { target, left: Value { register } })
  @rename(register, target)
}

fn Translator.rename(edit self, from: Register, to: Register) {
  claim @pending == renamed(old @pending, from, to)

  for edit value in @pending {
    if value.register == from { value.register = to }
  }
}

// Takes words off the real stack until this many are pending.
fn Translator.fetch(edit self, count: Int) {
  proved require count <= 2 and @limits.low <= @top() - count
  claim @follows(old self, 2) and @top() == (old self).top()
  claim @pending.size == max(old @pending.size, count)

  while @pending.size < count {
    invariant old @pending.size <= @pending.size <= max(old @pending.size, count)
    invariant @follows(old self, @pending.size - old @pending.size) and @top() == (old self).top()

    if edit @depth is some(depth) {
      depth -= 1
      @pending.insert(0, Value { register: slot(depth) })
    } else {
      target = @free_temporary()
      @steps.push(Step { operation: :pop, target })
      @pending.insert(0, Value { register: target })
    }
  }
}

// Puts the pending words on the real stack, apart from the top few.
fn Translator.flush(edit self, kept: Size = 0) {
  proved require kept <= @pending.size and @top() - kept <= @limits.high
  claim @follows(old self, 2 * max_pending) and @top() == (old self).top()
  claim @pending.size == kept

  count = @pending.size - kept
  if @depth is some(depth) {
    @fill_slots(depth, count)
    @depth = depth + count
  } else {
    for index, value in @pending[..count] {
      invariant @follows(old self, index) and @level() == (old self).level() + index

      @steps.push(Step { operation: :push, left: value })
    }
  }

  @pending.remove_range(0, count)
}

// Moves the lowest pending words to the slots from `depth` up. A slot whose old word is no longer
// needed goes first, since nothing has to be set aside for it.
fn Translator.fill_slots(edit self, depth: Int, count: Size) {
  proved require count <= @pending.size and 0 <= depth <= slot_count - count
  claim @follows(old self, 2 * count) and @level() == (old self).level()
  claim @pending.size == old @pending.size

  var left = List.filled_by(count, index => index)
  loop {
    spec misplaced = left.count(index => not is_in_slot(@pending, index, depth))

    invariant @pending.size == old @pending.size and every index in left { 0 <= index < count }
    invariant @follows(old self, 2 * (count - misplaced)) and @level() == (old self).level()
    decreases misplaced

    left.retain(index => @pending[index] != Value { register: slot(depth + index) })
    first = left.first() else return
    if left.first_where(index => @can_overwrite(slot(depth + index), index)) is some(index) {
      @move_to(slot(depth + index), index)
    } else if not @exchange(depth, first, count) {
      @move_to(slot(depth + first), first)
    }
  }
}

// Swaps two slots in one step, if this word and another are each in the other's place. Returns
// whether it did.
fn Translator.exchange(edit self, depth: Int, index: Size, count: Size) -> Bool {
  proved require index < count <= @pending.size and 0 <= depth <= slot_count - count
  claim @follows(old self, Int(result)) and @level() == (old self).level()
  claim @pending.size == old @pending.size
  claim if result { is_in_slot(@pending, index, depth) }

  (here, left) = (slot(depth + index), @pending[index])
  other = Int(left.register) - first_slot - depth
  if not 0 <= other < count or @pending[other].register != here { return false }

  right = @pending[other]
  @steps.push(Step { operation: :exchange, target: here, left, right })
  for edit held in @pending {
    if held.register == left.register {
      held = Value { register: here, constant: held.constant -% left.constant }
    } else if held.register == here {
      held = Value { register: left.register, constant: held.constant -% right.constant }
    }
  }

  true
}

fn slot(position: Int) -> Register { u16(first_slot + position) }

fn Translator.free_temporary(self) -> Register {
  claim never panics
  claim first_temporary <= result < first_slot and not @is_pending(result)

  for register in first_temporary..first_slot {
    invariant @pending.count(value => first_temporary <= value.register < register)
      >= register - first_temporary

    if not @is_pending(u16(register)) { return u16(register) }
  }

  panic("there are more temporaries than pending words")
}

// Whether a value is just what some step of this block wrote to a temporary.
fn is_result(value: Value) -> Bool {
  value.constant == 0 and first_temporary <= value.register < first_slot
}

fn Translator.is_pending(self, register: Register) -> Bool {
  @pending.any(value => value.register == register)
}

fn Translator.pop(edit self) -> Value {
  proved require @pending.size >= 1

  @pending.pop() else panic("its inputs were fetched")
}

fn Translator.pop_two(edit self) -> (Value, Value) {
  proved require @pending.size >= 2

  right = @pop()
  (@pop(), right)
}

// The claims above are written in these terms, which are never compiled.

// A step for the inside of a block. Only the linker adds the others.
pub spec fn is_body(step: Step, may_use_stack: Bool) -> Bool {
  match step.operation {
    :halt | :fault | :check | :call | :ret => false
    :push => may_use_stack and step.target == scrap_register
    :pop => may_use_stack
    else => true
  }
}

pub spec fn operations_of(steps: [Step]) -> [Operation] { steps.map(step => step.operation) }

// How much deeper some operations leave the real stack.
pub spec fn rise(operations: [Operation]) -> Int {
  last = operations.last() else return 0
  rise(operations[..operations.size - 1]) + Int(last is :push) - Int(last is :pop)
}

// The real stack's rise is always from `low` to `high`.
pub spec fn stays_within(operations: [Operation], low: Int, high: Int) -> Bool {
  low <= rise(operations) <= high
    and (operations.size == 0 or stays_within(operations[..operations.size - 1], low, high))
}

// How many slots the real stack fills, or else how far it has risen in this block.
spec fn Translator.level(self) -> Int { @depth else rise(operations_of(@steps)) }

// The same, of the stack as the program sees it.
spec fn Translator.top(self) -> Int { @level() + @pending.size }

// It's at work on the same block as it was, and has added at most this many steps.
spec fn Translator.follows(self, before: Translator, added: Int) -> Bool {
  (@depth is none) == (before.depth is none)
    and @limits == before.limits
    and @run == before.run
    and @steps.size <= before.steps.size + added
}

spec fn limits_of(run: [Instruction], depth: Int?) -> Limits {
  if depth is none { return Limits { low: -needs_of(run), high: growth_of(run) } }
  Limits { low: 0, high: slot_count }
}

spec fn renamed(values: [Value], from: Register, to: Register) -> [Value] {
  values.map(value => if value.register == from { Value { ..value, register: to } } else { value })
}

spec fn is_in_slot(pending: [Value], index: Int, depth: Int) -> Bool {
  pending.get(index) is some(value)
    and value.register == first_slot + depth + index
    and value.constant == 0
}
