// Runs one ant's program, and charges it for each block on entry.

import ./instructions { Action, Instruction, Offset, Sense, Word }
import ./program { Block, BlockIndex, Program }
import ./world { AntId, World }

pub const stack_capacity = 256
pub const max_call_depth = 64

// One for each value of a byte, so that every address is a good one.
const memory_cells = 256

pub type Fuel = Int where 0 <= it

pub type Fault = stack_underflow | stack_overflow | too_many_calls | return_without_call

// A suspended ant is waiting for the fuel to enter its next block. The others never run again.
pub type Status = suspended | halted | faulted(fault: Fault, at: Offset)

pub type Ant {
  pub readonly id: AntId,
  pub readonly status: Status = :suspended,
  pub readonly granted: Fuel = 0,  // All the fuel that it has been given.
  pub readonly fuel: Fuel = 0,     // What's left of that.
  pub readonly memory: [Word; memory_cells] = [0; memory_cells],
  program: Program,
  block: BlockIndex = 0,
  words: [Word; stack_capacity] = [0; stack_capacity],
  depth: Int = 0,
  returns: [BlockIndex; max_call_depth] = [0; max_call_depth],
  call_depth: Int = 0,
}

pub Ant is Equal

// A new ant waits at the start of its program, with no fuel, an empty stack and zeros in memory.
pub fn Ant.new(take program: Program, id: AntId = AntId { colony: 0, number: 0 }) -> Ant {
  Ant { id, program }
}

pub fn Ant.spent(self) -> Int { @granted - @fuel }

// Where the block starts that the ant is waiting to enter, or in which it stopped.
pub fn Ant.position(self) -> Offset { @program.offset_of(@program.blocks.value[@block]) }

// The words on the stack, with the top one last.
pub fn Ant.stack(self) -> List<Word> { copy @words[..@depth] }

// Adds an allowance to the ant's fuel, and runs it until it stops or can't pay for its next block.
// A stopped ant is still given the fuel, as it would have been had all of it come at once.
pub fn Ant.run(edit self, allowance: Fuel, edit world: any World) {
  require allowance <= Int.max_value() - @granted

  @granted += allowance
  @fuel += allowance
  code = @program
  while @status is :suspended {
    block = code.blocks.value[@block]
    if @fuel < block.cost { return }
    @fuel -= block.cost

    run = code.instructions.value[block.first..block.end]
    if @depth < block.needs or @depth + block.growth > stack_capacity {
      (index, fault) = first_fault(run, @depth)
      for instruction in run[..index] { @execute(instruction, edit world) }
      @status = :faulted(fault, run[index].offset)
      return
    }

    for instruction in run { @execute(instruction, edit world) }
    @leave(block, run[run.size - 1].offset)
  }
}

// Finds the instruction at fault, in a block that doesn't suit a stack of this depth.
fn first_fault(run: [Instruction], entry_depth: Int) -> (Size, Fault) {
  var depth = entry_depth
  for index, instruction in run {
    depth -= instruction.opcode.pops
    if depth < 0 { return (index, :stack_underflow) }
    depth += instruction.opcode.pushes
    if depth > stack_capacity { return (index, :stack_overflow) }
  }

  panic("a block's needs and growth come from its instructions")
}

fn Ant.execute(edit self, instruction: Instruction, edit world: any World) {
  operand = instruction.operand
  match instruction.opcode {
    :push => @push(operand)
    :drop => _ = @pop()
    :dup => @push(@words[@depth - 1])
    :swap => @words.swap(@depth - 1, @depth - 2)
    :over => @push(@words[@depth - 2])
    :load => @push(@memory[operand])
    :store => @memory[operand] = @pop()
    :load_at => {
      cell = u8.wrap(@pop())
      @push(@memory[cell])
    }
    :store_at => {
      cell = u8.wrap(@pop())
      @memory[cell] = @pop()
    }
    :add => @combine((a, b) => a +% b)
    :sub => @combine((a, b) => a -% b)
    :mul => @combine((a, b) => a *% b)
    :div => @combine(quotient)
    :rem => @combine(remainder)
    :bit_and => @combine((a, b) => a & b)
    :bit_or => @combine((a, b) => a | b)
    :bit_xor => @combine((a, b) => a ^ b)
    :shl => @combine((a, b) => a <<% (b & 31))
    :shr => @combine((a, b) => a >> (b & 31))
    :equal => @combine((a, b) => i32(a == b))
    :less => @combine((a, b) => i32(a < b))
    :greater => @combine((a, b) => i32(a > b))
    :sense => @push(world.sense(@id, Sense.all[operand]))
    :act => @push(i32(world.act(@id, Action.all[operand])))
    :jump | :jump_if | :jump_unless | :call | :ret | :halt => {}  // The block's exit does these.
  }
}

fn Ant.leave(edit self, block: Block, at: Offset) {
  match block.exit {
    :jump(target) => @block = target
    :branch(if_nonzero, if_zero) => @block = if @pop() != 0 { if_nonzero } else { if_zero }
    :call(_, _) if @call_depth == max_call_depth => @status = :faulted(:too_many_calls, at)
    :call(target, return_to) => {
      @returns[@call_depth] = return_to
      @call_depth += 1
      @block = target
    }
    :ret if @call_depth == 0 => @status = :faulted(:return_without_call, at)
    :ret => {
      @call_depth -= 1
      @block = @returns[@call_depth]
    }
    :halt => @status = :halted
  }
}

fn Ant.push(edit self, word: Word) {
  @words[@depth] = word
  @depth += 1
}

fn Ant.pop(edit self) -> Word {
  @depth -= 1
  @words[@depth]
}

fn Ant.combine(edit self, operation: fn(Word, Word) -> Word) {
  right = @pop()
  @words[@depth - 1] = operation(@words[@depth - 1], right)
}

// Division by zero has an answer, so that only the stacks can fault.
fn quotient(a: Word, b: Word) -> Word {
  if b == 0 { 0 } else { i32.wrap(Int(a) / b) }
}

fn remainder(a: Word, b: Word) -> Word {
  if b == 0 { a } else { i32(Int(a) % b) }
}
