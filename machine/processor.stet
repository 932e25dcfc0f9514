// An ant's registers and stacks, and the inner loops that run steps on them.

import ./code { Code }
import ./instructions { Word, max_call_depth, stack_capacity }
import ./replay { Event, Machine, replay, replay_in_parts, request_of, run_step, work }
import ./steps { Link, Operation, Step, Value, max_steps, register_count, zero_register }
import ./world { AntId, World }

// The lists stay empty if the program keeps its stack in the slots.
pub data Processor {
  registers: [Word; register_count] = [0; register_count],
  stack: List<Word> = [],
  returns: List<Link> = [],
}

// Why the processor came to rest.
pub type Outcome = short_of_fuel | halted | faulted | wrong_depth

// Runs steps until it can't go on. Returns why, the step that it's at, and the fuel that's left.
// For proofs, it also returns what happened.
pub inline fn Processor.execute(
  edit self,
  code: Code,
  start: Link,
  start_fuel: Int,
  ant: AntId,
  edit world: any World,
) -> (Outcome, Link, Int, ProofOnly<List<Event>>) {
  proved require code.is_sound() and code.is_link(start) and @is_ready(code, start.step())
  proved require start_fuel >= 0
  claim terminates
  claim before ask(asker) { asker == ant and start_fuel >= start.cost() }
  claim before ask(_, operation, step, words) {
    code.steps.has(step) and is_request_of(step, operation, words)
  }

  claim 0 <= result.2 <= start_fuel and @has_come_to(code, result.0, result.1, result.2)
  claim @stack.size <= stack_capacity and (code.has_state or @keeps_state_of(old self))
  claim replay(code, (old self).at(start.step(), start_fuel), result.3)
    == @at(result.1.step(), result.2).ended_by(result.0)
  claim identical(world, old world) or any event in result.3 { event.request is not none }
  claim if start_fuel < start.cost() {
    result.3.size == 0
      and result.0 is :short_of_fuel
      and result.1 == start
      and result.2 == start_fuel
      and identical(self, old self)
      and identical(world, old world)
  }

  var at = start, fuel = start_fuel
  spec origin = @at(start.step(), start_fuel)
  spec var history: List<Event> = []

  // Requests have this small loop to themselves, where the world's answer picks the next step with
  // no branch. The host couldn't guess one, and a wrong guess costs as much as several steps.
  while fuel >= at.cost() {
    invariant 0 <= fuel <= start_fuel and @is_ready(code, at.step())
    invariant code.is_link(at) or is_paid_request(code, at)
    invariant code.has_state or @keeps_state_of(old self)
    invariant replay(code, origin, history) == @paid_at(code, at.step(), fuel - at.cost())
    invariant identical(world, old world) or any event in history { event.request is not none }
    invariant if start_fuel < start.cost() {
      history.size == 0
        and at == start
        and fuel == start_fuel
        and identical(self, old self)
        and identical(world, old world)
    }

    decreases work_left(at.step(), fuel - at.cost())

    step = code.steps[at.step()]
    fuel -= at.cost()
    answer = if at.leads_to(:sense) {
      ask(ant, :sense, step, [], edit world)
    } else if at.leads_to(:act) {
      ask(ant, :act, step, [], edit world)
    } else if at.leads_to(:house_sense) {
      ask(ant, :house_sense, step, @values(step)[..step.takes], edit world)
    } else if at.leads_to(:house_act) {
      ask(ant, :house_act, step, @values(step)[..step.takes], edit world)
    } else {
      (ending, next, left, thoughts) = @think(code, at.step(), fuel)
      proof replay_in_parts(code, origin, history, thoughts)
      spec history += thoughts
      if ending is some(outcome) { return (outcome, next, left, proof_only(history)) }
      (at, fuel) = (next, left)
      continue
    }

    spec event = Event { request: request_of(step, self), answer }
    proof replay_request(code, origin, history, self, at.step(), fuel, event)
    spec history += [event]
    at = @accept(step, answer)
  }

  (:short_of_fuel, at, fuel, proof_only(history))
}

// Every request goes to the world through here, so that claims can say whom it hears. The caller
// names the operation, so that its copy of this has just one arm.
pub inline fn ask(
  ant: AntId,
  operation: Operation,
  step: Step,
  words: [Word],
  edit world: any World,
) -> Word {
  proved require operation.is_request()
  claim operation is :sense | :house_sense or result is 0 | 1

  match operation {
    :sense => world.sense(ant, step.sense)
    :act => i32(world.act(ant, step.action))
    :house_sense => world.house_sense(ant, step.number, words)
    :house_act => i32(world.house_act(ant, step.number, words))
    else => panic("that isn't a request")
  }
}

fn Processor.values(self, step: Step) -> [Word; 2] { [@read(step.left), @read(step.right)] }

// Finishes a request with the world's answer. Returns where to go next.
inline fn Processor.accept(edit self, step: Step, answer: Word) -> Link {
  proved require step.operation.is_request()
  claim run_step(old self, step, answer) == (self, result.step())
  claim result == step.if_true or result == step.if_false

  step.after(@write(step, answer))
}

// Runs from a step that has been paid for, as far as the next request. The outcome is none if it
// gets there.
fn Processor.think(
  edit self,
  code: Code,
  start: Int,
  start_fuel: Int,
) -> (Outcome?, Link, Int, ProofOnly<List<Event>>) {
  proved require code.is_sound() and @is_ready(code, start) and start_fuel >= 0
  proved require not code.steps[start].operation.is_request()
  claim terminates
  claim never panics
  claim 0 <= result.2 <= start_fuel and @stack.size <= stack_capacity
  claim code.has_state or @keeps_state_of(old self)
  claim if result.0 is some(outcome) {
    @has_come_to(code, outcome, result.1, result.2)
  } else {
    is_paid_request(code, result.1)
      and @is_ready(code, result.1.step())
      and work_left(result.1.step(), result.2) < work_left(start, start_fuel)
  }

  claim every event in result.3 { event == work() }
  claim replay(code, (old self).paid_at(code, start, start_fuel), result.3)
    == if result.0 is some(outcome) {
      @at(result.1.step(), result.2).ended_by(outcome)
    } else {
      @paid_at(code, result.1.step(), result.2)
    }

  steps = code.steps
  var index = start, fuel = start_fuel
  spec origin = @paid_at(code, start, start_fuel)
  spec var history: List<Event> = []
  loop {
    invariant 0 <= fuel <= start_fuel and @is_ready(code, index)
    invariant code.has_state or @keeps_state_of(old self)
    invariant (index == start and fuel == start_fuel)
      or work_left(index, fuel) < work_left(start, start_fuel)
    invariant every event in history { event == work() }
    invariant replay(code, origin, history) == @paid_at(code, index, fuel)
    decreases work_left(index, fuel)

    step = steps[index]
    spec before = self
    spec so_far = history
    spec history += [work()]
    prove replay(code, origin, history) == before.paid_at(code, index, fuel).after(code, work())
    result = match step.operation {
      :add => @calculate(:add, step)
      :sub => @calculate(:sub, step)
      :mul => @calculate(:mul, step)
      :div => @calculate(:div, step)
      :rem => @calculate(:rem, step)
      :bit_and => @calculate(:bit_and, step)
      :bit_or => @calculate(:bit_or, step)
      :bit_xor => @calculate(:bit_xor, step)
      :shl => @calculate(:shl, step)
      :shr => @calculate(:shr, step)
      :equal => @calculate(:equal, step)
      :less => @calculate(:less, step)
      :load_at => @calculate(:load_at, step)
      :store_at => @calculate(:store_at, step)
      :exchange => @calculate(:exchange, step)
      :sense | :act | :house_sense | :house_act =>
        return (none, Link(index, step.operation), fuel, proof_only(so_far))
      :halt => return (:halted, Link(index, :halt), fuel, proof_only(history))
      :fault => return (:faulted, Link(index, :fault), fuel, proof_only(history))
      :check if step.left.constant <= @stack.size <= step.right.constant => 0
      :check => return (:wrong_depth, Link(index, :check), fuel, proof_only(history))
      :push => {
        @stack.push(@read(step.left))
        0
      }
      :pop => @stack.pop() else panic("the depth was checked")
      :call if @returns.size == max_call_depth =>
        return (:faulted, Link(index, :call), fuel, proof_only(history))
      :call => {
        @returns.push(step.if_true)
        0
      }
      :ret => {
        next = @returns.pop() else return (:faulted, Link(index, :ret), fuel, proof_only(history))
        if fuel < next.cost() { return (:short_of_fuel, next, fuel, proof_only(history)) }
        (index, fuel) = (next.step(), fuel - next.cost())
        continue
      }
    }

    // Within a block the link says the same, but adding 1 is quicker than loading it.
    word = @write(step, result)
    prove run_step(before, step, 0) == (self, step.after(word).step())
    if step.ends_block {
      next = step.after(word)
      if fuel < next.cost() { return (:short_of_fuel, next, fuel, proof_only(history)) }
      (index, fuel) = (next.step(), fuel - next.cost())
    } else {
      index += 1
    }
  }
}

// Runs one step, whose operation is this calculation. Returns where to go next.
pub inline fn Processor.run_one(edit self, operation: Operation, step: Step) -> Link {
  proved require operation.is_calculation()
  claim @stack == old @stack and @returns == old @returns
  claim result == step.if_true or result == step.if_false
  claim if step.operation == operation { run_step(old self, step, 0) == (self, result.step()) }

  step.after(@write(step, @calculate(operation, step)))
}

// Each caller names the operation, so that its copy of this has just one arm.
inline fn Processor.calculate(edit self, operation: Operation, step: Step) -> Word {
  (a, b) = (@read(step.left), @read(step.right))
  match operation {
    :add => a +% b
    :sub => a -% b
    :mul => a *% b

    // Division by zero has an answer, so that only the stacks can fault.
    :div => if b == 0 { 0 } else if b == -1 { 0 -% a } else { a / b }
    :rem => if b == 0 { a } else if b == -1 { 0 } else { a % b }
    :bit_and => a & b
    :bit_or => a | b
    :bit_xor => a ^ b
    :shl => a <<% (b & 31)
    :shr => a >> (b & 31)
    :equal => i32(a == b)
    :less => i32(a < b)
    :load_at => @registers[u8.wrap(a)]
    :store_at => {
      @registers[u8.wrap(b)] = a
      0
    }
    :exchange => {
      @registers[step.left.register] = b
      a
    }
    else => panic("that isn't a calculation")
  }
}

fn Processor.read(self, value: Value) -> Word { @registers[value.register] +% value.constant }

// Masks a step's result, and writes it to the step's target. Returns what it wrote.
fn Processor.write(edit self, step: Step, result: Word) -> Word {
  word = result & step.mask
  @registers[step.target] = word
  word
}

// The claims above are written in these terms, which are never compiled.

// The stack suits this step, and each open call goes back to the start of a block.
pub spec fn Processor.is_ready(self, code: Code, index: Int) -> Bool {
  depths = code.depths.get(index) else return false
  depths.has(@stack.size)
    and @stack.size <= stack_capacity
    and @returns.size <= max_call_depth
    and every link in @returns { code.is_entry(link) }
}

spec fn Processor.has_come_to(self, code: Code, outcome: Outcome, at: Link, fuel: Int) -> Bool {
  step = code.steps.get(at.step()) else return false
  match outcome {
    :short_of_fuel => code.is_link(at) and fuel < at.cost() and @is_ready(code, at.step())
    :halted | :faulted => at.leads_to(step.operation) and at.cost() == 0
    :wrong_depth => {
      step.operation is :check
        and at.leads_to(:check)
        and at.cost() == 0
        and @stack.size <= stack_capacity
        and not step.left.constant <= @stack.size <= step.right.constant
    }
  }
}

pub spec fn Processor.at(self, step: Int, fuel: Int) -> Machine {
  Machine { processor: self, step, fuel }
}

// The same, where the step's price has been taken from the fuel already.
spec fn Processor.paid_at(self, code: Code, step: Int, fuel: Int) -> Machine {
  @at(step, fuel + code.price(step))
}

// These arguments of `ask` suit the step.
pub spec fn is_request_of(step: Step, operation: Operation, words: [Word]) -> Bool {
  operation.is_request()
    and operation == step.operation
    and words.size == if operation is :sense | :act { 0 } else { step.takes }
}

// `think` has paid on its way to a request, so the link that it returns is free.
spec fn is_paid_request(code: Code, link: Link) -> Bool {
  step = code.steps.get(link.step()) else return false
  step.operation.is_request() and link.leads_to(step.operation) and link.cost() == 0
}

// The memory, the register that holds 0 and the stacks are as they were.
pub spec fn Processor.keeps_state_of(self, before: Processor) -> Bool {
  @stack == before.stack
    and @returns == before.returns
    and every register in 0..=zero_register { @registers[register] == before.registers[register] }
}

pub spec fn Processor.is_blank(self) -> Bool { @keeps_state_of(Processor {}) }

// Why every turn ends. This falls at each step, since that either leads on through its block or
// pays for another. The fuel is what's left once the step at `index` has been paid for.
pub spec fn work_left(index: Int, fuel: Int) -> Int {
  if fuel < 0 { 0 } else { (fuel + 1) * max_steps - index }
}

proof fn replay_request(
  code: Code,
  origin: Machine,
  history: [Event],
  processor: Processor,
  index: Int,
  fuel: Int,
  event: Event,
) {
  require replay(code, origin, history) == processor.paid_at(code, index, fuel) and fuel >= 0
  require code.steps.get(index) is some(step)
    and event.suits(step, processor)
    and event.request is not none
  claim run_step(processor, code.steps[index], event.answer) is some((after, next))
    and replay(code, origin, history + [event]) == after.at(next, fuel)
}
