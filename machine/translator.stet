// Translates a block's stack instructions into fewer steps on registers. Pushing, loading,
// shuffling and adding a constant usually need no step at all, and most blocks never touch the real
// stack. Fuel is charged by the instructions, so nothing here changes what an entrant pays.

import ./instructions { Action, Instruction, Opcode, Sense, Word }
import ./steps { Operation, Register, Step, Value }
import ./steps { first_temporary, memory_cells, register_count, temporary_count }

// How many words may be held back from the real stack. An instruction adds at most one.
const max_pending = temporary_count - 1

// It holds if left < right. Every branch is put in this form, so that testing it needs no dispatch.
pub data Condition { left: Value = Value {}, right: Value = Value {} }

// If the instructions end with a branch, the condition says whether the word that it pops is
// nonzero.
pub data Translation { steps: List<Step>, condition: Condition }

// `pending` is the top of the stack as the program sees it, which isn't on the real stack yet.
type Translator { steps: List<Step> = [], pending: List<Value> = [] }

// The steps never take the real stack lower or higher than the instructions would.
pub fn translate(run: [Instruction]) -> Translation {
  var translator = Translator {}, condition = Condition {}
  for instruction in run {
    if translator.pending.size >= max_pending { translator.flush() }
    translator.fetch(instruction.opcode.pops)
    if instruction.opcode is :jump_if | :jump_unless {
      condition = translator.pop_condition()
    } else {
      translator.add(instruction.opcode, instruction.operand)
    }
  }

  translator.flush()
  Translation { steps: translator.steps, condition }
}

// Translates an instruction whose inputs are pending.
fn Translator.add(edit self, opcode: Opcode, operand: Word) {
  size = @pending.size
  match opcode {
    :push => @pending.push(Value { constant: operand })
    :drop => _ = @pop()
    :dup => @pending.push(@pending[size - 1])
    :swap => @pending.swap(size - 1, size - 2)
    :over => @pending.push(@pending[size - 2])
    :load => @pending.push(Value { register: u16(operand) })
    :store => @store(u16(operand))
    :load_at => @compute(:load_at, @pop())
    :store_at => {
      (value, address) = @pop_two()
      if @pending.any(held => held.register < memory_cells) { @flush() }
      @steps.push(Step { operation: :store_at, left: value, right: address })
    }
    :add => @combine(:add)
    :sub => @combine(:sub)
    :mul => @combine(:mul)
    :div => @combine(:div)
    :rem => @combine(:rem)
    :bit_and => @combine(:bit_and)
    :bit_or => @combine(:bit_or)
    :bit_xor => @combine(:bit_xor)
    :shl => @combine(:shl)
    :shr => @combine(:shr)
    :equal => @combine(:equal)
    :less => @combine(:less)
    :greater => @combine(:greater)
    :sense => @compute(:sense(Sense.all[operand]))
    :act => @compute(:act(Action.all[operand]))
    :jump | :jump_if | :jump_unless | :call | :ret | :halt => {}  // The block's exit does these.
  }
}

fn Translator.combine(edit self, operation: Operation) {
  (left, right) = @pop_two()
  match operation {
    :add if right.is_constant() => @pending.push(left.plus(right.constant))
    :sub if right.is_constant() => @pending.push(left.plus(0 -% right.constant))
    else => @compute(operation, left, right)
  }
}

// A step reads its values before it writes, so its result may reuse one of their temporaries.
fn Translator.compute(
  edit self,
  operation: Operation,
  left: Value = Value {},
  right: Value = Value {},
) {
  target = @free_temporary()
  @steps.push(Step { operation, target, left, right })
  @pending.push(Value { register: target })
}

fn Translator.store(edit self, cell: Register) {
  value = @pop()

  // A pending word that was loaded from this cell has to keep what the cell held then.
  if @is_pending(cell) { @flush() }

  step = @take_step_for(value) else Step { operation: :assign, left: value }
  @steps.push(Step { ..step, target: cell })
}

fn Translator.pop_condition(edit self) -> Condition {
  value = @pop()
  step = @take_step_for(value) else return is_nonzero(value)
  match step.operation {
    :less => Condition { left: step.left, right: step.right }
    :greater => Condition { left: step.right, right: step.left }
    :equal if step.right.is_constant() => is_zero(step.left.plus(0 -% step.right.constant))
    else => {
      @steps.push(step)
      is_nonzero(value)
    }
  }
}

// Adding the lowest word turns 0 into that word, and anything else into a higher one.
const lowest = Value { constant: i32.min_value() }

fn is_nonzero(value: Value) -> Condition {
  Condition { left: lowest, right: value.plus(lowest.constant) }
}

fn is_zero(value: Value) -> Condition {
  Condition { left: value.plus(lowest.constant), right: lowest.plus(1) }
}

// Removes and returns the last step, if its only job is to work out this value.
fn Translator.take_step_for(edit self, value: Value) -> Step? {
  last = try @steps.last()
  if not last.has_result() or last.target < first_temporary { return none }
  if value != Value { register: last.target } or @is_pending(last.target) { return none }
  @steps.pop()
}

// Takes words off the real stack until this many are pending.
fn Translator.fetch(edit self, count: Int) {
  while @pending.size < count {
    target = @free_temporary()
    @steps.push(Step { operation: :pop, target })
    @pending.insert(0, Value { register: target })
  }
}

// Puts the pending words on the real stack.
fn Translator.flush(edit self) {
  for value in @pending { @steps.push(Step { operation: :push, left: value }) }
  @pending.clear()
}

fn Translator.free_temporary(self) -> Register {
  for register in first_temporary..register_count {
    if not @is_pending(u16(register)) { return u16(register) }
  }

  panic("there are more temporaries than pending words")
}

fn Translator.is_pending(self, register: Register) -> Bool {
  @pending.any(value => value.register == register)
}

fn Translator.pop(edit self) -> Value { @pending.pop() else panic("its inputs were fetched") }

fn Translator.pop_two(edit self) -> (Value, Value) {
  right = @pop()
  (@pop(), right)
}
