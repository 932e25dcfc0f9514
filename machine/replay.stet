// Replays an ant's life from its history, a step at a time. This is only for claims, and is never
// compiled. It knows nothing of turns, of other ants or of the costs in links, so whatever is
// proved equal to a replay can't depend on those.

import ./code { Code, is_first, is_known }
import ./instructions { Action, Sense, Word, max_call_depth, stack_capacity }
import ./processor { Outcome, Processor }
import ./steps { Operation, Step, Value, register_count }

// A history has one of these for each step that was run. A request comes with the world's answer.
pub spec data Event { request: Request?, answer: Word }

pub spec type Request =
  | sense(Sense)
  | act(Action)
  | house_sense(number: u8, words: List<Word>)
  | house_act(number: u8, words: List<Word>)

// The event of a step that makes no request.
pub spec fn work() -> Event { Event { request: none, answer: 0 } }

// `step` is the one that it will run next, or at which it stopped.
pub spec data Machine { processor: Processor, step: Int, fuel: Int, stop: Outcome? = none }

// It's none if the machine couldn't have had this history.
pub spec fn replay(code: Code, start: Machine, history: [Event]) -> Machine? {
  last = history.last() else return start
  (try replay(code, start, history[..history.size - 1])).after(code, last)
}

// Runs one step. If that's the first of a block, there has to be the fuel for the whole block.
pub spec fn Machine.after(self, code: Code, event: Event) -> Machine? {
  opaque

  claim if result is some(next) {
    @stop is none
      and 0 <= next.fuel == @fuel - code.price(@step)
      and code.steps.get(@step) is some(step)
      and event.suits(step, @processor)
  }

  step = try code.steps.get(@step)
  if @stop is not none or @fuel < code.price(@step) or not event.suits(step, @processor) {
    return none
  }

  paid = Machine { ..self, fuel: @fuel - code.price(@step) }
  if stop_at(step, @processor) is some(stop) { return Machine { ..paid, stop } }

  (processor, next) = try run_step(@processor, step, event.answer)
  Machine { ..paid, processor, step: next }
}

pub spec fn Machine.ended_by(self, outcome: Outcome) -> Machine {
  if outcome is :short_of_fuel { self } else { Machine { ..self, stop: outcome } }
}

pub spec fn Event.suits(self, step: Step, processor: Processor) -> Bool {
  @request == request_of(step, processor) and (@request is not none or @answer == 0)
}

// What a step asks of the world, if anything.
pub spec fn request_of(step: Step, processor: Processor) -> Request? {
  words = [value_of(step.left, processor), value_of(step.right, processor)][..step.takes]
  match step.operation {
    :sense => :sense(step.sense)
    :act => :act(step.action)
    :house_sense => :house_sense(step.number, words)
    :house_act => :house_act(step.number, words)
    else => none
  }
}

spec fn stop_at(step: Step, processor: Processor) -> Outcome? {
  match step.operation {
    :halt => :halted
    :fault => :faulted
    :call if processor.returns.size >= max_call_depth => :faulted
    :ret if processor.returns.size == 0 => :faulted
    :check if not step.left.constant <= processor.stack.size <= step.right.constant => :wrong_depth
    else => none
  }
}

// Returns the processor after a step, and the step that's next.
pub spec fn run_step(before: Processor, step: Step, answer: Word) -> (Processor, Int)? {
  (a, b) = (value_of(step.left, before), value_of(step.right, before))
  var processor = before, outcome: Word = 0
  match step.operation {
    :sense | :act | :house_sense | :house_act => outcome = answer
    :load_at => outcome = before.registers[u8.wrap(a)]
    :store_at => processor.registers[u8.wrap(b)] = a
    :exchange => {
      processor.registers[step.left.register] = b
      outcome = a
    }
    :push if before.stack.size < stack_capacity => processor.stack = before.stack + [a]
    :pop if before.stack.size > 0 => {
      outcome = before.stack[before.stack.size - 1]
      processor.stack = before.stack[..before.stack.size - 1]
    }
    :call if before.returns.size < max_call_depth => {
      processor.returns = before.returns + [step.if_true]
    }
    :ret if before.returns.size > 0 => {
      processor.returns = before.returns[..before.returns.size - 1]
      return (processor, before.returns[before.returns.size - 1].step())
    }
    :push | :pop | :call | :ret | :halt | :fault => return none
    else => outcome = calculation(step.operation, a, b)
  }

  word = outcome & step.mask
  processor.registers[step.target] = word
  (processor, step.after(word).step())
}

spec fn value_of(value: Value, processor: Processor) -> Word {
  processor.registers[value.register] +% value.constant
}

spec fn calculation(operation: Operation, a: Word, b: Word) -> Word {
  match operation {
    :add => a +% b
    :sub => a -% b
    :mul => a *% b
    :div => if b == 0 { 0 } else if b == -1 { 0 -% a } else { a / b }
    :rem => if b == 0 { a } else if b == -1 { 0 } else { a % b }
    :bit_and => a & b
    :bit_or => a | b
    :bit_xor => a ^ b
    :shl => a <<% (b & 31)
    :shr => a >> (b & 31)
    :equal => i32(a == b)
    :less => i32(a < b)
    else => 0
  }
}

pub proof fn replay_in_parts(code: Code, start: Machine, first: [Event], second: [Event]) {
  claim if replay(code, start, first) is some(middle) {
    replay(code, start, first + second) == replay(code, middle, second)
  }
}

// The machine has stopped, or can't pay for its next step.
pub spec fn Machine.is_at_rest(self, code: Code) -> Bool {
  @stop is not none or @fuel < code.price(@step)
}

// Two machines differ only in that the first has some extra fuel, and in registers that won't be
// read before they're written.
pub spec fn Machine.is_like(self, other: Machine, code: Code, extra: Int) -> Bool {
  @step == other.step
    and @stop == other.stop
    and @fuel == other.fuel + extra
    and if code.has_state {
      @processor == other.processor
    } else {
      @processor.keeps_state_of(other.processor) and every register in 0..register_count {
        if is_known(code.steps, @step, register) {
          @processor.registers[register] == other.processor.registers[register]
        }
      }
    }
}

// Neither more fuel, nor what a rival left in a borrowed processor, changes what a history does.
pub proof fn replays_alike(code: Code, a: Machine, b: Machine, extra: Int, history: [Event]) {
  require code.is_sound() and extra >= 0 and a.is_like(b, code, extra)
  decreases history.size
  claim if replay(code, b, history) is some(end) {
    replay(code, a, history) is some(other) and other.is_like(end, code, extra)
  }

  if history.last() is some(last) {
    earlier = history[..history.size - 1]
    replays_alike(code, a, b, extra, earlier)
    if replay(code, a, earlier) is some(x) and replay(code, b, earlier) is some(y) {
      steps_alike(code, x, y, extra, last)
    }
  }
}

proof fn steps_alike(code: Code, a: Machine, b: Machine, extra: Int, event: Event) {
  require code.is_sound() and extra >= 0 and a.is_like(b, code, extra)
  claim if b.after(code, event) is some(next) {
    a.after(code, event) is some(other) and other.is_like(next, code, extra)
  }

  if not code.has_state
      and code.steps.get(a.step) is some(step)
      and stop_at(step, b.processor) is none {
    // Both machines read the same two words, so they write the same one.
    prove value_of(step.left, a.processor) == value_of(step.left, b.processor)
    prove value_of(step.right, a.processor) == value_of(step.right, b.processor)
    if run_step(b.processor, step, event.answer) is some((_, next)) {
      // So the next step starts afresh, or else knows just one more register: this one's target.
      prove if step.ends_block { is_first(code.steps, next) } else { next == a.step + 1 }
    }
  }
}

// Wherever two histories are the same so far, and go on with the same request, the world gave both
// the same answer.
pub spec fn are_answered_alike(a: [Event], b: [Event]) -> Bool {
  every i in 0..min(a.size, b.size) {
    if a[..i] == b[..i] and a[i].request is not none and a[i].request == b[i].request {
      a[i] == b[i]
    }
  }
}

// Given its fuel and the world's answers, there's only one way for a machine to come to rest.
pub proof fn rests_in_one_way(code: Code, start: Machine, a: [Event], b: [Event]) {
  require replay(code, start, a) is some(end) and end.is_at_rest(code)
  require replay(code, start, b) is some(end) and end.is_at_rest(code)
  require are_answered_alike(a, b)
  claim a == b

  shared = min(a.size, b.size)
  agree_so_far(code, start, a, b, shared)
  if shared < a.size { goes_on(code, start, a, shared) }
  if shared < b.size { goes_on(code, start, b, shared) }
}

proof fn agree_so_far(code: Code, start: Machine, a: [Event], b: [Event], count: Int) {
  require replay(code, start, a) is not none and replay(code, start, b) is not none
  require are_answered_alike(a, b) and 0 <= count <= min(a.size, b.size)
  decreases count
  claim a[..count] == b[..count]

  if count > 0 {
    agree_so_far(code, start, a, b, count - 1)
    goes_on(code, start, a, count - 1)
    goes_on(code, start, b, count - 1)
  }
}

proof fn goes_on(code: Code, start: Machine, history: [Event], count: Int) {
  require replay(code, start, history) is not none and 0 <= count < history.size
  decreases history.size
  claim replay(code, start, history[..count]) is some(machine)
    and machine.after(code, history[count]) is not none

  if count < history.size - 1 { goes_on(code, start, history[..history.size - 1], count) }
}
