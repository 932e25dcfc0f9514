// Gives a list of ants one turn each.
//
// When turns are short, most of the time would go on the host's wrong guesses about what each ant
// does next. But an ant's calculations concern nobody else, so up to its first request they can be
// done in any order. The ants are sorted into queues by their next operation, and each queue is run
// by a loop that has nothing to guess. Then those that have requests finish their turns in order.

import ./ant { Ant, Fuel }
import ./processor { Processor }
import ./steps { Operation }
import ./world { World }

// Sorting only pays for many ants with short turns. These limits were found by timing.
const max_sorted_allowance = 48
const min_sorted_ants = 64

// The ants are sorted in groups that stay in the host's cache, and that a byte can number.
const group_size = 256

// The spare processor is lent to ants that have none.
pub fn give_turns(
  edit ants: [Ant],
  allowance: Fuel,
  is_reversed: Bool,
  edit spare: Processor,
  edit world: any World,
) {
  claim is_each_given(ants, old ants, allowance)

  if allowance > max_sorted_allowance or ants.size < min_sorted_ants {
    for turn in 0..ants.size {
      invariant every i in 0..ants.size {
        ants[i].granted
          == (old ants)[i].granted
            + if has_had_turn(i, ants.size, turn, is_reversed) { allowance } else { 0 }
      }

      edit ant = ants[whose(turn, ants.size, is_reversed)]
      ant.grant(allowance)
      if ant.status is :suspended { ant.resume(edit spare, edit world) }
    }

    return
  }

  group_count = ants.size.ceil_div(group_size)
  for turn in 0..group_count {
    invariant every i in 0..ants.size {
      ants[i].granted
        == (old ants)[i].granted
          + if has_had_turn(i / group_size, group_count, turn, is_reversed) { allowance } else { 0 }
    }

    first = whose(turn, group_count, is_reversed) * group_size
    end = min(first + group_size, ants.size)
    give_sorted_turns(edit ants[first..end], allowance, is_reversed, edit spare, edit world)
  }
}

fn give_sorted_turns(
  edit group: [Ant],
  allowance: Fuel,
  is_reversed: Bool,
  edit spare: Processor,
  edit world: any World,
) {
  require group.size <= group_size
  claim is_each_given(group, old group, allowance)

  // An ant's number in its group and its place in the order of turns differ by these bits.
  flip: u8 = if is_reversed { 255 } else { 0 }
  unfinished = start_turns(edit group, allowance, flip)
  for word in 0..unfinished.size {
    var bits = unfinished[word]
    while bits != 0 {
      group[(64 * word + bits.trailing_zeros()) ^ flip].resume(edit spare, edit world)
      bits &= bits - 1
    }
  }
}

spec fn has_had_turn(position: Int, count: Int, turns: Int, is_reversed: Bool) -> Bool {
  if is_reversed { position >= count - turns } else { position < turns }
}

spec fn is_each_given(ants: [Ant], before: [Ant], allowance: Int) -> Bool {
  ants.size == before.size
    and every i in 0..ants.size { ants[i].granted == before[i].granted + allowance }
}

fn whose(turn: Int, count: Size, is_reversed: Bool) -> Int {
  if is_reversed { count - 1 - turn } else { turn }
}

// A bit for each ant in a group, in the order of their turns.
type AntSet = [u64; group_size / 64]

// Gives each ant its fuel, and runs it at most as far as its first request. Returns the ants that
// can go on from there.
fn start_turns(edit group: [Ant], allowance: Fuel, flip: u8) -> AntSet {
  require group.size <= group_size
  claim is_each_given(group, old group, allowance)

  // An ant with no state has little to calculate, and no processor to do it on yet.
  var queues = Queues {}, count = 0, unfinished: AntSet = [0; group_size / 64]
  for word in 0..group.size.ceil_div(64) {
    var bits: u64 = 0
    for member in 64 * word..min(64 * word + 64, group.size) {
      edit ant = group[member]
      ant.grant(allowance)
      if ant.status is not :suspended { continue }
      if ant.has_state() {
        count = queues.admit(count, u8(member), ant)
      } else {
        bits |= u64(ant.can_pay()) << ((member ^ flip) % 64)
      }
    }

    unfinished[word ^ (flip / 64)] = bits
  }

  // Ants that all start with the same operation are probably in step, and so easy to guess anyway.
  var waiting = queues.sort(count)
  if waiting.count_ones() == 1 { waiting = 0 }
  while waiting != 0 {
    count = 0
    while waiting != 0 {
      count = queues.serve(Operation.all[waiting.trailing_zeros()], count, edit group)
      waiting &= waiting - 1
    }

    waiting = queues.sort(count)
  }

  for first in queues.firsts {
    var member = first
    while member < nobody {
      unfinished[(member ^ flip) / 64] |= u64(1) << ((member ^ flip) % 64)
      member = queues.behind[member]
    }
  }

  unfinished
}

// The operations that come first are the calculations.
const calculation_count = Int(Operation.sense)

// There's a queue for each operation, which is a chain that starts in `firsts` and goes on in
// `behind`. Ants wait in `arrivals` to be sorted, which is quicker in a loop of its own.
data Queues {
  arrivals: [Arrival; group_size] = [Arrival { member: 0, operation_number: 0 }; group_size],
  firsts: [u16; Operation.all.size] = [nobody; Operation.all.size],
  behind: [u16; group_size] = [0; group_size],
}

data Arrival { member: u8, operation_number: u8 }

const nobody = group_size

// Adds an ant to the arrivals if it can pay for its next step, and returns how many there are now.
inline fn Queues.admit(edit self, count: Int, member: u8, ant: Ant) -> Int {
  @arrivals[count] = Arrival { member, operation_number: ant.at.operation_number() }
  count + Int(ant.can_pay())
}

// Puts the arrivals in their queues. Returns a bit for each calculation that any are waiting for.
inline fn Queues.sort(edit self, count: Int) -> u32 {
  var waiting: u32 = 0
  for index in 0..count {
    Arrival { member, operation_number } = @arrivals[index]
    @behind[member] = @firsts[operation_number]
    @firsts[operation_number] = member
    waiting |= u32(1) << operation_number
  }

  waiting & ((1 << calculation_count) - 1)
}

// Each operation gets its own copy of the loop.
inline fn Queues.serve(edit self, operation: Operation, count: Int, edit group: [Ant]) -> Int {
  match operation {
    :add => @calculate(:add, count, edit group)
    :sub => @calculate(:sub, count, edit group)
    :mul => @calculate(:mul, count, edit group)
    :div => @calculate(:div, count, edit group)
    :rem => @calculate(:rem, count, edit group)
    :bit_and => @calculate(:bit_and, count, edit group)
    :bit_or => @calculate(:bit_or, count, edit group)
    :bit_xor => @calculate(:bit_xor, count, edit group)
    :shl => @calculate(:shl, count, edit group)
    :shr => @calculate(:shr, count, edit group)
    :equal => @calculate(:equal, count, edit group)
    :less => @calculate(:less, count, edit group)
    :load_at => @calculate(:load_at, count, edit group)
    :store_at => @calculate(:store_at, count, edit group)
    :exchange => @calculate(:exchange, count, edit group)
    else => panic("that isn't a calculation")
  }
}

// Has each ant in a queue take one step, and admits it again. Returns the new count of arrivals.
inline fn Queues.calculate(
  edit self,
  operation: Operation,
  old_count: Int,
  edit group: [Ant],
) -> Int {
  var member = replace(edit @firsts[Int(operation)], nobody), count = old_count
  while member < nobody {
    edit ant = group[member]
    ant.calculate(operation)
    count = @admit(count, u8(member), ant)
    member = @behind[member]
  }

  count
}
