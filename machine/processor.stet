// An ant's registers and stack, and the inner loop that runs a block's steps on them.

import ./instructions { Action, Sense, Word }
import ./translator { Condition, Step, Value, register_count }
import ./world { AntId, World }

pub const stack_capacity = 256

pub data Processor {
  registers: [Word; register_count] = [0; register_count],
  depth: Int = 0,
  stack: [Word; stack_capacity] = [0; stack_capacity],
}

// The caller has made sure that these steps neither underflow nor overflow the stack.
pub inline fn Processor.execute(edit self, steps: [Step], ant: AntId, edit world: any World) {
  for step in steps {
    a = @read(step.left)
    b = @read(step.right)
    word = match step.operation {
      :push => {
        @stack[@depth] = a
        @depth += 1
        continue
      }
      :pop => {
        @depth -= 1
        @stack[@depth]
      }
      :assign => a
      :load_at => @registers[u8.wrap(a)]
      :store_at => {
        @registers[u8.wrap(b)] = a
        continue
      }
      :sense => world.sense(ant, Sense.all[a])
      :act => i32(world.act(ant, Action.all[a]))
      :add => a +% b
      :sub => a -% b
      :mul => a *% b

      // Division by zero has an answer, so that only the stacks can fault.
      :div => if b == 0 { 0 } else { i32.wrap(Int(a) / b) }
      :rem => if b == 0 { a } else { i32(Int(a) % b) }
      :bit_and => a & b
      :bit_or => a | b
      :bit_xor => a ^ b
      :shl => a <<% (b & 31)
      :shr => a >> (b & 31)
      :equal => i32(a == b)
      :less => i32(a < b)
      :greater => i32(a > b)
    }

    @registers[step.target] = word
  }
}

pub fn Processor.holds(self, condition: Condition) -> Bool {
  @read(condition.left) < @read(condition.right)
}

fn Processor.read(self, value: Value) -> Word { @registers[value.register] +% value.constant }
