// An ant's registers and stacks, and the inner loop that runs steps on them.

import ./instructions { Word }
import ./steps { Step, StepIndex, Value, register_count }
import ./world { AntId, World }

pub const stack_capacity = 256
pub const max_call_depth = 64

pub data Processor {
  registers: [Word; register_count] = [0; register_count],
  stack: List<Word> = [],
  returns: List<StepIndex> = [],
}

// Why the processor came to rest.
pub type Outcome = short_of_fuel | halted | wrong_depth | too_many_calls | return_without_call

// Runs from a step until it can't go on. Returns why, the step that it's at, and the fuel that's
// left.
pub inline fn Processor.execute(
  edit self,
  steps: [Step],
  start: StepIndex,
  start_fuel: Int,
  ant: AntId,
  edit world: any World,
) -> (Outcome, Int, Int) {
  var at: Int = start, fuel = start_fuel
  loop {
    step = steps[at]
    if fuel < step.cost { return (:short_of_fuel, at, fuel) }
    fuel -= step.cost

    word = match step.operation {
      :assign => @read(step.left)
      :load_at => @registers[u8.wrap(@read(step.left))]
      :add => @read(step.left) +% @read(step.right)
      :sub => @read(step.left) -% @read(step.right)
      :mul => @read(step.left) *% @read(step.right)
      :div => quotient(@read(step.left), @read(step.right))
      :rem => remainder(@read(step.left), @read(step.right))
      :bit_and => @read(step.left) & @read(step.right)
      :bit_or => @read(step.left) | @read(step.right)
      :bit_xor => @read(step.left) ^ @read(step.right)
      :shl => @read(step.left) <<% (@read(step.right) & 31)
      :shr => @read(step.left) >> (@read(step.right) & 31)
      :equal => i32(@read(step.left) == @read(step.right))
      :less => i32(@read(step.left) < @read(step.right))
      :greater => i32(@read(step.left) > @read(step.right))
      :sense(sense) => world.sense(ant, sense)
      :act(action) => i32(world.act(ant, action))
      :pop => @stack.pop() else panic("the depth was checked")
      :store_at => {
        @registers[u8.wrap(@read(step.right))] = @read(step.left)
        at += 1
        continue
      }
      :push => {
        @stack.push(@read(step.left))
        at += 1
        continue
      }
      :check => {
        if not step.left.constant <= @stack.size <= step.right.constant {
          return (:wrong_depth, at, fuel)
        }

        at += 1
        continue
      }
      :jump => {
        at = step.if_true
        continue
      }
      :branch_if_less => {
        at = if @read(step.left) < @read(step.right) { step.if_true } else { step.if_false }
        continue
      }
      :call => {
        if @returns.size == max_call_depth { return (:too_many_calls, at, fuel) }
        @returns.push(step.if_false)
        at = step.if_true
        continue
      }
      :ret => {
        at = @returns.pop() else return (:return_without_call, at, fuel)
        continue
      }
      :halt => return (:halted, at, fuel)
    }

    @registers[step.target] = word
    at += 1
  }
}

fn Processor.read(self, value: Value) -> Word { @registers[value.register] +% value.constant }

// Division by zero has an answer, so that only the stacks can fault.
fn quotient(a: Word, b: Word) -> Word {
  if b == 0 { 0 } else { i32.wrap(Int(a) / b) }
}

fn remainder(a: Word, b: Word) -> Word {
  if b == 0 { a } else { i32(Int(a) % b) }
}
