// Runs one ant's program, and charges it for each block on entry.

import ./blocks { first_fault }
import ./instructions { Fault, Offset, Word }
import ./linker { link_alone }
import ./processor { Outcome, Processor }
import ./program { Program }
import ./steps { Link, Operation, first_slot, memory_cells }
import ./world { AntId, World }

pub type Fuel = Int where 0 <= it

// A suspended ant is waiting for the fuel to enter its next block. The others never run again.
pub type Status = suspended | halted | faulted(fault: Fault, at: Offset)

pub type Ant {
  pub readonly id: AntId,
  pub readonly status: Status = :suspended,
  pub readonly granted: Fuel = 0,  // All the fuel that it has been given.
  pub readonly fuel: Fuel = 0,     // What's left of that.
  program: Program,
  internal readonly at: Link,
  processor: Box<Processor> = Box.of(Processor {}),
}
  claim @fuel <= @granted

pub Ant is Equal

// A new ant waits at the start of its program, with no fuel, an empty stack and zeros in memory.
pub fn Ant.new(take program: Program, id: AntId = AntId { colony: 0, number: 0 }) -> Ant {
  Ant { id, at: program.parts.code.entry, program }
}

pub fn Ant.spent(self) -> Int { @granted - @fuel }

// Where the block starts that the ant is waiting to enter, or in which it stopped.
pub fn Ant.position(self) -> Offset { @program.offset_of(@program.block_at(@at)) }

// The words on the stack, with the top one last.
pub fn Ant.stack(self) -> [Word] {
  depth = @program.step_at(@at).depth else return @processor.stack
  @processor.registers[first_slot..][..depth]
}

pub fn Ant.memory(self) -> [Word] { @processor.registers[..memory_cells] }

// Adds an allowance to the ant's fuel, and runs it until it stops or can't pay for its next block.
// A stopped ant is still given the fuel, as it would have been had all of it come at once.
pub fn Ant.run(edit self, allowance: Fuel, edit world: any World) {
  require allowance <= Int.max_value() - @granted

  claim terminates
  tested claim @granted == old @granted + allowance and @id == old @id
  tested claim @spent() >= (old self).spent()

  // It's never suspended at a block that it could pay for.
  tested claim if @status is :suspended { @next_block_costs_over(@fuel) }

  // If it's stopped, or still can't pay, then it only gains the fuel, and the world hears nothing.
  tested claim if old @status is not :suspended
      or (old self).next_block_costs_over(old @fuel + allowance) {
    identical(self, Ant { ..old self, granted: @granted, fuel: old @fuel + allowance })
      and identical(world, old world)
  }

  @grant(allowance)
  if @status is :suspended { @resume(edit world) }
}

internal fn Ant.grant(edit self, allowance: Fuel) {
  @granted += allowance
  @fuel += allowance
}

// Pays for the next step and runs it. The caller knows that it's this calculation.
internal inline fn Ant.calculate(edit self, operation: Operation) {
  @fuel -= @at.cost()
  @at = @processor.run_one(operation, @program.step_at(@at))
}

// Runs a suspended ant on the fuel that it has.
internal inline fn Ant.resume(edit self, edit world: any World) {
  (outcome, at, fuel) = @processor.execute(@program.parts.code.steps, @at, @fuel, @id, edit world)
  (@at, @fuel) = (at, fuel)
  if outcome is not :short_of_fuel { @status = @stop(outcome, edit world) }
}

// Returns what has become of an ant whose processor has come to rest.
fn Ant.stop(edit self, outcome: Outcome, edit world: any World) -> Status {
  match outcome {
    :short_of_fuel => :suspended
    :halted => :halted
    :faulted => :faulted(@program.step_at(@at).fault, @program.step_at(@at).fault_offset)

    // The block is run as far as the instruction that faults.
    :wrong_depth => {
      run = @program.instructions_of(@program.block_at(@at))
      (index, fault, _) = first_fault(run, @processor.stack.size)
      code = link_alone(run[..index])
      _ = @processor.execute(code.steps, code.entry, 0, @id, edit world)
      :faulted(fault, run[index].offset)
    }
  }
}

spec fn Ant.next_block_costs_over(self, fuel: Int) -> Bool { @program.block_at(@at).cost > fuel }
