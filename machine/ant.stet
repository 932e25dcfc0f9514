// Runs one ant's program, and charges it for each block on entry.

import ./blocks { Block, first_fault, suits }
import ./instructions { Fault, Instruction, Offset, Word, max_program_size, stack_capacity }
import ./linker { link_alone }
import ./processor { Processor, work_left }
import ./program { Program }
import ./steps { Link, Operation, first_slot, memory_cells }
import ./world { AntId, World }

pub type Fuel = Int where 0 <= it

// A suspended ant is waiting for the fuel to enter its next block. The others never run again.
pub type Status = suspended | halted | faulted(fault: Fault, at: Offset)

pub type Ant {
  pub readonly id: AntId,
  pub readonly status: Status = :suspended,
  pub readonly granted: Fuel = 0,  // All the fuel that it has been given.
  pub readonly fuel: Fuel = 0,     // What's left of that.
  program: Program,
  internal readonly at: Link,
  processor: Box<Processor>?,  // If its program has no state, it borrows one for each turn.
}
  claim @fuel <= @granted
  claim (@processor is not none) == @program.parts.code.has_state
  claim @at.step() < @program.parts.code.steps.size
  claim if @status is :suspended {
    @program.parts.code.is_link(@at) and @own().is_ready(@program.parts.code, @at.step())
  }

pub Ant is Equal

// A new ant waits at the start of its program, with no fuel, an empty stack and zeros in memory.
pub fn Ant.new(take program: Program, id: AntId = AntId { colony: 0, number: 0 }) -> Ant {
  claim identical(result.program, program) and result.id == id and result.granted == 0
  claim result.status is :suspended and result.is_at_rest()

  processor = if program.parts.code.has_state { some(Box.of(Processor {})) } else { none }
  Ant { id, at: program.parts.code.entry, program, processor }
}

pub fn Ant.spent(self) -> Int { @granted - @fuel }

// Where the block starts that the ant is waiting to enter, or in which it stopped.
pub fn Ant.position(self) -> Offset { @program.offset_of(@program.block_at(@at)) }

// The words on the stack, with the top one last.
pub fn Ant.stack(self) -> [Word] {
  processor = @processor else return zeros[..0]
  depth = @program.step_at(@at).depth else return processor.stack
  processor.registers[first_slot..][..depth]
}

pub fn Ant.memory(self) -> [Word] {
  processor = @processor else return zeros
  processor.registers[..memory_cells]
}

const zeros: [Word; memory_cells] = [0; memory_cells]

internal fn Ant.has_state(self) -> Bool { @processor is not none }

internal fn Ant.can_pay(self) -> Bool { @fuel >= @at.cost() }

// Adds an allowance to the ant's fuel, and runs it until it stops or can't pay for its next block.
// A stopped ant is still given the fuel, as it would have been had all of it come at once.
pub fn Ant.run(edit self, allowance: Fuel, edit world: any World) {
  require allowance <= Int.max_value() - @granted

  claim terminates
  claim @has_been_given(old self, allowance) and @is_at_rest()

  // If it's stopped, or still can't pay, then the world hears nothing.
  claim if (old self).is_idle(allowance) { identical(world, old world) }

  @grant(allowance)
  if @status is :suspended and @can_pay() {
    var spare = Processor {}
    @resume(edit spare, edit world)
  }
}

internal fn Ant.grant(edit self, allowance: Fuel) {
  proved require allowance <= Int.max_value() - @granted
  claim @has_been_given(old self, allowance) and @has_only_gained(old self, allowance)

  @granted += allowance
  @fuel += allowance
}

// Pays for the next step and runs it. The caller knows that it's this calculation.
internal inline fn Ant.calculate(edit self, operation: Operation) {
  proved require @can_go() and @has_state() and @at.leads_to(operation)
  proved require Int(operation) < Int(Operation.sense)
  claim @follows(old self) and @status is :suspended and @has_state()
  claim @work_left() < (old self).work_left()

  @fuel -= @at.cost()
  edit processor = @processor else panic("only an ant with state is sorted")
  @at = processor.run_one(operation, @program.step_at(@at))
}

// Runs a suspended ant on the fuel that it has. The spare processor's memory has to be all zeros,
// and is left so.
internal inline fn Ant.resume(edit self, edit spare: Processor, edit world: any World) {
  proved require @status is :suspended and spare.is_blank()
  claim spare.is_blank() and @follows(old self) and @is_at_rest()
  claim (old self).can_go() or identical(world, old world)

  edit processor = if edit @processor is some(own) { own.value } else { spare }
  (outcome, at, fuel, _) = processor.execute(@program.parts.code, @at, @fuel, @id, edit world)
  (@at, @fuel) = (at, fuel)
  match outcome {
    :short_of_fuel => {}
    :halted => @status = :halted
    :faulted => @status = :faulted(@program.step_at(at).fault, @program.step_at(at).fault_offset)
    :wrong_depth => {
      block = @program.block_at(at)
      @status =
        run_to_fault(edit processor, block, @program.instructions_of(block), @id, edit world)
    }
  }
}

// Runs a block that doesn't suit the stack's depth, as far as the instruction that faults.
fn run_to_fault(
  edit processor: Processor,
  block: Block,
  run: [Instruction],
  id: AntId,
  edit world: any World,
) -> Status {
  proved require run.size <= max_program_size and block.cost <= u32.max_value()
  proved require processor.stack.size <= stack_capacity and not suits(run, processor.stack.size)

  (index, fault, _) = first_fault(run, processor.stack.size)
  code = link_alone(run[..index], block)
  processor.returns.clear()  // They lead into the program's code, and mean nothing in this.

  // The ant has paid for the block already, so this fuel isn't its own.
  _ = processor.execute(code, code.entry, block.cost, id, edit world)
  :faulted(fault, run[index].offset)
}

// The claims above are written in these terms, which are never compiled.

// It has stopped, or it's waiting at a block that it can't pay for.
internal spec fn Ant.is_at_rest(self) -> Bool { @is_idle(0) }

// That would still be so, if it had this much more fuel.
internal spec fn Ant.is_idle(self, allowance: Int) -> Bool {
  @status is not :suspended or @next_block_costs_over(@fuel + allowance)
}

// It's the same ant, and has had this allowance. If that left it idle, nothing else has changed.
internal spec fn Ant.has_been_given(self, before: Ant, allowance: Int) -> Bool {
  @id == before.id
    and identical(@program, before.program)
    and @granted == before.granted + allowance
    and @fuel <= before.fuel + allowance
    and if before.is_idle(allowance) { @has_only_gained(before, allowance) }
}

spec fn Ant.has_only_gained(self, before: Ant, allowance: Int) -> Bool {
  @fuel == before.fuel + allowance
    and @status == before.status
    and @at == before.at
    and identical(@processor, before.processor)
}

internal spec fn Ant.follows(self, before: Ant) -> Bool { @has_been_given(before, 0) }

internal spec fn Ant.can_go(self) -> Bool {
  claim result == not @is_at_rest()

  @status is :suspended and @fuel >= @at.cost()
}

internal spec fn Ant.work_left(self) -> Int {
  claim result >= 0

  work_left(@at.step(), @fuel - @at.cost())
}

// It's at the start of a block, whose instructions cost more than this.
spec fn Ant.next_block_costs_over(self, fuel: Int) -> Bool {
  @program.parts.code.price(@at.step()) > fuel
}

// An ant with no processor behaves as if it had a new one.
spec fn Ant.own(self) -> Processor {
  if @processor is some(own) { own.value } else { Processor {} }
}
