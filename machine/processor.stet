// An ant's registers and stacks, and the inner loop that runs steps on them.

import ./instructions { Fault, Word, max_call_depth }
import ./steps { Step, StepIndex, Value, register_count }
import ./world { AntId, World }

pub data Processor {
  registers: [Word; register_count] = [0; register_count],
  stack: List<Word> = [],
  returns: List<StepIndex> = [],
}

// Why the processor came to rest.
pub type Outcome = short_of_fuel | halted | faulted(Fault) | wrong_depth

// Runs from a step until it can't go on. Returns why, the step that it's at, and the fuel that's
// left.
pub inline fn Processor.execute(
  edit self,
  steps: [Step],
  start: StepIndex,
  start_fuel: Int,
  ant: AntId,
  edit world: any World,
) -> (Outcome, Int, Int) {
  var at: Int = start, fuel = start_fuel
  loop {
    step = steps[at]
    if fuel < step.cost { return (:short_of_fuel, at, fuel) }
    fuel -= step.cost

    (a, b) = (@read(step.left), @read(step.right))
    result = match step.operation {
      :add => a +% b
      :sub => a -% b
      :mul => a *% b
      :div => quotient(a, b)
      :rem => remainder(a, b)
      :bit_and => a & b
      :bit_or => a | b
      :bit_xor => a ^ b
      :shl => a <<% (b & 31)
      :shr => a >> (b & 31)
      :equal => i32(a == b)
      :less => i32(a < b)
      :load_at => @registers[u8.wrap(a)]
      :store_at => {
        @registers[u8.wrap(b)] = a
        0
      }
      :exchange => {
        @registers[step.left.register] = b
        a
      }
      :sense(sense) => world.sense(ant, sense)
      :act(action) => i32(world.act(ant, action))
      :check => if a <= @stack.size <= b { 0 } else { return (:wrong_depth, at, fuel) }
      :push => {
        @stack.push(a)
        0
      }
      :pop => @stack.pop() else panic("the depth was checked")
      :call => {
        if @returns.size == max_call_depth { return (:faulted(:too_many_calls), at, fuel) }
        @returns.push(step.if_true)
        0
      }
      :ret => {
        at = @returns.pop() else return (:faulted(:return_without_call), at, fuel)
        continue
      }
      :halt => return (:halted, at, fuel)
      :fault(fault) => return (:faulted(fault), at, fuel)
    }

    word = result & step.mask
    @registers[step.target] = word
    at = if step.test.passes(word) { step.if_true } else { step.if_false }
  }
}

fn Processor.read(self, value: Value) -> Word { @registers[value.register] +% value.constant }

// Division by zero has an answer, so that only the stacks can fault.
fn quotient(a: Word, b: Word) -> Word {
  if b == 0 { 0 } else { i32.wrap(Int(a) / b) }
}

fn remainder(a: Word, b: Word) -> Word {
  if b == 0 { a } else { i32(Int(a) % b) }
}
