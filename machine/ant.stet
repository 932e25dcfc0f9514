// Runs one ant's program, and charges it for each block on entry.

import ./blocks { Block, first_fault, suits }
import ./code { Code }
import ./instructions {
  Action, Fault, Instruction, Offset, Sense, Word, max_program_size, stack_capacity,
}
import ./linker { link_alone }
import ./processor { Processor, ask, is_request_of, work_left }
import ./program { HouseProgram, Program }
import ./replay { Event, Machine, are_answered_alike, replay, work }
import ./replay { replay_in_parts, replays_alike, rests_in_one_way }
import ./steps { Link, Operation, Step, first_slot, memory_cells, same_link }
import ./world { AntId, World }

pub type Fuel = Int where 0 <= it

// A suspended ant is waiting for the fuel to enter its next block. The others never run again.
pub type Status = suspended | halted | faulted(fault: Fault, at: Offset)

pub type Ant {
  pub readonly id: AntId,
  pub readonly status: Status = :suspended,
  pub readonly granted: Fuel = 0,  // All the fuel that it has been given.
  pub readonly fuel: Fuel = 0,     // What's left of that.
  internal readonly program: HouseProgram,
  internal readonly at: Link,
  processor: Box<Processor>?,  // If its program has no state, it borrows one for each turn.

  // For proofs, an event for each step that it has run. Those of a block that was cut short for not
  // suiting the stack are kept apart, since they aren't the program's own steps.
  history: ProofOnly<List<Event>> = proof_only([]),
  cut_short: ProofOnly<CutShort?> = proof_only(none),
}
  // It's where a replay of its history would get to, given all of its fuel at once.
  claim @is_as_replayed()
  claim @fuel <= @granted
  claim (@processor is not none) == @program.parts.code.has_state
  claim @program.parts.code.steps.get(@at.step()) is some(step) and @at.leads_to(step.operation)
  claim @own().stack.size <= stack_capacity
  claim @status is :suspended or @at.cost() == 0
  claim @status is not :suspended or @processor is not none or @at.cost() > 0
  claim if @status is :suspended {
    @program.parts.code.is_link(@at) and @own().is_ready(@program.parts.code, @at.step())
  }

// Ants are equal if all that can be read of them is, and so are any calls that they may return
// from. Their processors may still differ, in what past blocks left behind.
pub Ant is Equal {
  fn equals(self, other: Ant) -> Bool {
    @id == other.id
      and @status == other.status
      and @granted == other.granted
      and @fuel == other.fuel
      and @program == other.program
      and @position() == other.position()
      and @stack() == other.stack()
      and @memory() == other.memory()
      and (@status is not :suspended or @has_same_calls(other))
  }
}

// For ants that wait at the same block of one program, with the same stack. If that's in the slots,
// the block has a copy for each chain of calls, which `at` leads to. If not, the calls are listed.
fn Ant.has_same_calls(self, other: Ant) -> Bool {
  @at == other.at and @processor?.returns == other.processor?.returns
}

// A new ant waits at the start of its program, with no fuel, an empty stack and zeros in memory.
pub fn Ant.new(take program: Program, id: AntId = AntId { colony: 0, number: 0 }) -> Ant {
  claim identical(result.program, program.loaded) and result.id == id and result.granted == 0
  claim result.status is :suspended and result.is_at_rest()

  Ant.from_house(program.loaded, id)
}

// The same, for a program that was loaded under house rules.
pub fn Ant.from_house(
  take program: HouseProgram,
  id: AntId = AntId { colony: 0, number: 0 },
) -> Ant {
  claim identical(result.program, program) and result.id == id and result.granted == 0
  claim result.status is :suspended and result.is_at_rest()

  processor = if program.parts.code.has_state { some(Box.of(Processor {})) } else { none }
  Ant { id, at: program.parts.code.entry, program, processor }
}

pub fn Ant.spent(self) -> Int { @granted - @fuel }

// Where the block starts that the ant is waiting to enter, or in which it stopped.
pub fn Ant.position(self) -> Offset {
  claim never panics

  @program.offset_of(@program.block_at(@at))
}

// The words on the stack, with the top one last.
pub fn Ant.stack(self) -> [Word] {
  claim never panics
  claim result.size <= stack_capacity

  processor = @processor else return zeros[..0]
  depth = @program.step_at(@at).depth else return processor.stack
  processor.registers[first_slot..][..depth]
}

pub fn Ant.memory(self) -> [Word] {
  processor = @processor else return zeros
  processor.registers[..memory_cells]
}

const zeros: [Word; memory_cells] = [0; memory_cells]

internal fn Ant.has_state(self) -> Bool { @processor is not none }

internal fn Ant.can_pay(self) -> Bool { @fuel >= @at.cost() }

// Adds an allowance to the ant's fuel, and runs it until it stops or can't pay for its next block.
// A stopped ant is still given the fuel, as it would have been had all of it come at once.
pub fn Ant.run(edit self, allowance: Fuel, edit world: any World) {
  require allowance <= Int.max_value() - @granted

  claim terminates
  claim @has_been_given(old self, allowance) and @is_at_rest()

  // If it's stopped, or still can't pay, then the world hears nothing.
  claim if (old self).is_idle(allowance) { identical(world, old world) }
  claim before ask(asker) { asker == old @id }
  claim before ask(_, operation, step, words) { (old self).is_entitled_to(operation, step, words) }

  @grant(allowance)
  if @status is :suspended and @can_pay() {
    var spare = Processor {}
    @resume(edit spare, edit world)
  }
}

internal fn Ant.grant(edit self, allowance: Fuel) {
  proved require allowance <= Int.max_value() - @granted
  claim @has_been_given(old self, allowance) and @has_only_gained(old self, allowance)

  proof replays_alike(@code(), @start(allowance), @start(0), allowance, @history)
  @granted += allowance
  @fuel += allowance
}

// Pays for the next step and runs it. The caller knows that it's this calculation.
internal inline fn Ant.take_step(edit self, operation: Operation) {
  proved require @can_go() and @has_state() and @at.leads_to(operation)
  proved require operation.is_calculation()
  claim @follows(old self) and @status is :suspended and @has_state()
  claim @work_left() < (old self).work_left()

  spec machine = @own().at(@at.step(), @fuel)
  @fuel -= @at.cost()
  edit processor = @processor else panic("only an ant with state is sorted")
  @at = processor.run_one(operation, @program.step_at(@at))
  @history = proof_only(@history + [work()])
  prove machine.after(@program.parts.code, work()) == processor.at(@at.step(), @fuel)
}

// Runs a suspended ant on the fuel that it has. The spare processor's memory has to be all zeros,
// and is left so.
internal inline fn Ant.resume(edit self, edit spare: Processor, edit world: any World) {
  proved require @status is :suspended and spare.is_blank()
  claim spare.is_blank() and @follows(old self) and @is_at_rest()
  claim (old self).can_go() or identical(world, old world)
  claim before ask(asker) { asker == old @id and (old self).can_go() }
  claim before ask(_, operation, step, words) { (old self).is_entitled_to(operation, step, words) }

  spec code = @code()
  spec origin = @start(0)
  spec replayed = replay(code, origin, @history) else origin
  edit processor = if edit @processor is some(own) { own.value } else { spare }
  spec actual = processor.at(@at.step(), @fuel)
  (outcome, at, fuel, events) = processor.execute(@program.parts.code, @at, @fuel, @id, edit world)
  proof replays_alike(code, replayed, actual, 0, events)
  proof replay_in_parts(code, origin, @history, events)
  (@at, @fuel, @history) = (at, fuel, proof_only(@history + events))
  match outcome {
    :short_of_fuel => {}
    :halted => @status = :halted
    :faulted => @status = :faulted(@program.step_at(at).fault, @program.step_at(at).fault_offset)
    :wrong_depth => {
      block = @program.block_at(at)
      (status, cut) =
        run_to_fault(edit processor, block, @program.instructions_of(block), @id, edit world)
      (@status, @cut_short) = (status, proof_only(some(cut)))
    }
  }
}

// Runs a block that doesn't suit the stack's depth, as far as the instruction that faults.
fn run_to_fault(
  edit processor: Processor,
  block: Block,
  run: [Instruction],
  id: AntId,
  edit world: any World,
) -> (Status, ProofOnly<CutShort>) {
  proved require run.size <= max_program_size and block.cost <= u32.max_value()
  proved require processor.stack.size <= stack_capacity and not suits(run, processor.stack.size)
  claim processor.stack.size <= stack_capacity
  claim before ask(asker) { asker == id }
  claim before ask(_, operation, step, words) {
    step.comes_from(run) and is_request_of(step, operation, words)
  }

  claim result.1.is_linked()
  claim is_run_to_fault(old processor, block, run, result.1, processor, result.0)

  (index, fault, _) = first_fault(run, processor.stack.size)
  code = link_alone(run[..index], block)
  processor.returns.clear()  // They lead into the program's code, and mean nothing in this.

  // The ant has paid for the block already, so this fuel isn't its own.
  (_, _, _, events) = processor.execute(code, code.entry, block.cost, id, edit world)
  spec cut = CutShort { run: run[..index], block, code, events }
  (:faulted(fault, run[index].offset), proof_only(cut))
}

// The claims above are written in these terms, which are never compiled.

// Its rules have this sense or action and don't ban it, and it takes just this many words.
internal spec fn Ant.is_entitled_to(self, operation: Operation, step: Step, words: [Word]) -> Bool {
  rules = @program.parts.rules
  ruling = match operation {
    :sense => rules.ruling_on(:sense, i32(Int(step.sense)))
    :act => rules.ruling_on(:act, i32(Int(step.action)))
    :house_sense if step.number >= Sense.all.size => rules.ruling_on(:sense, step.number)
    :house_act if step.number >= Action.all.size => rules.ruling_on(:act, step.number)
    else => return false
  }

  ruling is :allowed(_, takes) and takes == words.size
}

// It has stopped, or it's waiting at a block that it can't pay for.
internal spec fn Ant.is_at_rest(self) -> Bool { @is_idle(0) }

// That would still be so, if it had this much more fuel.
internal spec fn Ant.is_idle(self, allowance: Int) -> Bool {
  @status is not :suspended or @next_block_costs_over(@fuel + allowance)
}

// It's the same ant, and has had this allowance. If that left it idle, nothing else has changed.
internal spec fn Ant.has_been_given(self, before: Ant, allowance: Int) -> Bool {
  @id == before.id
    and identical(@program, before.program)
    and @granted == before.granted + allowance
    and @fuel <= before.fuel + allowance
    and (if before.ran_linked_code() { @ran_linked_code() })
    and if before.is_idle(allowance) { @has_only_gained(before, allowance) }
}

spec fn Ant.has_only_gained(self, before: Ant, allowance: Int) -> Bool {
  @fuel == before.fuel + allowance
    and @status == before.status
    and @at == before.at
    and identical(@processor, before.processor)
    and @history == before.history
    and @cut_short == before.cut_short
}

internal spec fn Ant.follows(self, before: Ant) -> Bool { @has_been_given(before, 0) }

pub spec fn can_be_given(ants: [Ant], allowance: Int) -> Bool {
  every ant in ants { ant.granted + allowance <= Int.max_value() }
}

pub spec fn is_each_given(ants: [Ant], before: [Ant], allowance: Int) -> Bool {
  ants.size == before.size and every i, ant in ants { ant.has_been_given(before[i], allowance) }
}

internal spec fn Ant.can_go(self) -> Bool {
  claim result == not @is_at_rest()

  @status is :suspended and @fuel >= @at.cost()
}

internal spec fn Ant.work_left(self) -> Int {
  claim result >= 0

  work_left(@at.step(), @fuel - @at.cost())
}

// It's at the start of a block, whose instructions cost more than this.
spec fn Ant.next_block_costs_over(self, fuel: Int) -> Bool {
  @program.parts.code.price(@at.step()) > fuel
}

// An ant with no processor behaves as if it had a new one.
spec fn Ant.own(self) -> Processor {
  if @processor is some(own) { own.value } else { Processor {} }
}

spec fn Ant.code(self) -> Code { @program.parts.code }

// A new machine, with all the fuel that the ant has ever been given.
spec fn Ant.start(self, extra: Int) -> Machine { Processor {}.at(0, @granted + extra) }

spec fn Ant.is_as_replayed(self) -> Bool {
  machine = replay(@code(), @start(0), @history) else return false
  step = @code().steps.get(machine.step) else return false
  if machine.step != @at.step() or machine.fuel != @fuel { return false }

  if machine.stop is :wrong_depth {
    block = @program.parts.blocks.get(step.block) else return false
    run = @program.parts.instructions[block.first..block.end]
    return @cut_short is some(cut)
      and is_run_to_fault(machine.processor, block, run, cut, @own(), @status)
      and @processor is not none
  }

  is_same_status = match @status {
    :suspended => machine.stop is none
    :halted => machine.stop is :halted
    :faulted(fault, at) =>
      machine.stop is :faulted and fault == step.fault and at == step.fault_offset
  }

  is_same_status
    and @cut_short is none
    and if @processor is none { machine.processor.is_blank() } else { machine.processor == @own() }
}

// The instructions before a block's fault, the code that was run for them, and what happened.
spec data CutShort { run: List<Instruction>, block: Block, code: Code, events: List<Event> }

spec fn CutShort.is_linked(self) -> Bool {
  opaque

  @run.size <= max_program_size
    and @block.cost <= u32.max_value()
    and identical(@code, link_alone(@run, @block))
}

// If a block was cut short, it ran just what the linker makes of it.
//
// Turns keep this true, through `has_been_given`, but it mustn't be among Ant's own claims. A
// type's claim that calls the linker can't be proved in a program that doesn't build that call, and
// then the program can't be released.
internal spec fn Ant.ran_linked_code(self) -> Bool {
  if @cut_short is some(cut) { cut.is_linked() }
}

spec fn is_run_to_fault(
  before: Processor,
  block: Block,
  run: [Instruction],
  cut: CutShort,
  after: Processor,
  status: Status,
) -> Bool {
  opaque

  claim if result { status is :faulted(_, _) }

  if run.size > max_program_size or block.cost > u32.max_value() { return false }
  if before.stack.size > stack_capacity or suits(run, before.stack.size) { return false }

  (index, fault, _) = first_fault(run, before.stack.size)
  start = Processor { ..before, returns: [] }.at(0, block.cost)
  cut.run == run[..index]
    and cut.block == block
    and replay(cut.code, start, cut.events) is some(end)
    and end.is_at_rest(cut.code)
    and end.processor == after
    and status == :faulted(fault, run[index].offset)
}

// The world gave the two ants the same answers to the same requests.
internal spec fn Ant.is_answered_like(self, other: Ant) -> Bool {
  are_answered_alike(@history, other.history)
    and if @history == other.history and @cut_short is some(a) and other.cut_short is some(b) {
      are_answered_alike(a.events, b.events)
    }
}

// They've made the same requests, and are in the same state.
internal spec fn Ant.has_fared_like(self, other: Ant) -> Bool { other.has_only_gained(self, 0) }

// Nothing but its program, its total of fuel and the world's answers decides how an ant fares.
internal proof fn fares_in_one_way(a: Ant, b: Ant) {
  require identical(a.program, b.program) and a.granted == b.granted
  require a.is_at_rest() and b.is_at_rest() and a.is_answered_like(b)
  require a.ran_linked_code() and b.ran_linked_code()
  claim a.has_fared_like(b)

  rests_in_one_way(a.code(), a.start(0), a.history, b.history)
  if replay(a.code(), a.start(0), a.history) is some(machine) and machine.stop is :wrong_depth {
    block = a.program.parts.blocks[a.code().steps[machine.step].block]
    run = a.program.parts.instructions[block.first..block.end]
    faults_in_one_way(machine.processor, block, run, a, b)
  }

  same_link(a.at, b.at)
}

proof fn faults_in_one_way(before: Processor, block: Block, run: [Instruction], a: Ant, b: Ant) {
  require a.cut_short is some(cut) and is_run_to_fault(before, block, run, cut, a.own(), a.status)
  require b.cut_short is some(cut) and is_run_to_fault(before, block, run, cut, b.own(), b.status)
  require a.history == b.history and a.is_answered_like(b)
  require a.ran_linked_code() and b.ran_linked_code()
  claim a.cut_short == b.cut_short and a.own() == b.own() and a.status == b.status

  start = Processor { ..before, returns: [] }.at(0, block.cost)
  if a.cut_short is some(one) and b.cut_short is some(other) {
    rests_in_one_way(one.code, start, one.events, other.events)
  }
}
