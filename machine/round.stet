// Gives a list of ants one turn each.
//
// When turns are short, most of the time would go on the host's wrong guesses about what each ant
// does next. But an ant's calculations concern nobody else, so up to its first request they can be
// done in any order. The ants are sorted into queues by their next operation, and each queue is run
// by a loop that has nothing to guess. Then those that have requests finish their turns in order.

import ./ant { Ant, Fuel }
import ./steps { Operation }
import ./world { World }

// Sorting only pays for many ants with short turns. These limits were found by timing.
const max_sorted_allowance = 48
const min_sorted_ants = 64

// The ants are sorted a group at a time, so that they stay in the host's cache.
const group_size = 256

pub fn give_turns(edit ants: [Ant], allowance: Fuel, is_reversed: Bool, edit world: any World) {
  if allowance > max_sorted_allowance or ants.size < min_sorted_ants {
    for turn in 0..ants.size {
      ants[whose(turn, ants.size, is_reversed)].run(allowance, edit world)
    }

    return
  }

  group_count = ants.size.ceil_div(group_size)
  for turn in 0..group_count {
    first = whose(turn, group_count, is_reversed) * group_size
    edit group = ants[first..min(first + group_size, ants.size)]
    unfinished = start_turns(edit group, allowance)
    finish_turns(edit group, unfinished, is_reversed, edit world)
  }
}

fn whose(turn: Int, count: Size, is_reversed: Bool) -> Int {
  if is_reversed { count - 1 - turn } else { turn }
}

// A bit for each ant in a group.
type AntSet = [u64; group_size / 64]

// Gives each ant its fuel, and runs it for as long as it only calculates. Returns the ants that can
// go on from there.
fn start_turns(edit group: [Ant], allowance: Fuel) -> AntSet {
  require group.size <= group_size

  var queues = Queues {}
  for index in 0..group.size {
    edit ant = group[index]
    ant.grant(allowance)
    if ant.status is :suspended { queues.add(index, ant) }
  }

  loop {
    var waiting: u32 = 0
    for number in 0..16 { waiting |= u32(queues.firsts[number] != nobody) << number }
    waiting &= (1 << calculation_count) - 1
    if waiting == 0 { break }

    while waiting != 0 {
      queues.serve(Operation.all[waiting.trailing_zeros()], edit group)
      waiting &= waiting - 1
    }
  }

  var unfinished: AntSet = [0; group_size / 64]
  for number in calculation_count..Operation.all.size {
    var index = queues.firsts[number]
    while index != nobody {
      unfinished[index / 64] |= u64(1) << (index % 64)
      index = queues.behind[index]
    }
  }

  unfinished
}

inline fn finish_turns(
  edit group: [Ant],
  unfinished: AntSet,
  is_reversed: Bool,
  edit world: any World,
) {
  for turn in 0..unfinished.size {
    word = whose(turn, unfinished.size, is_reversed)
    var bits = unfinished[word]
    while bits != 0 {
      bit = if is_reversed { 63 - bits.leading_zeros() } else { bits.trailing_zeros() }
      bits ^= u64(1) << bit
      group[64 * word + bit].resume(edit world)
    }
  }
}

// An ant's position in its group.
type Member = u16 where it <= nobody
const nobody = group_size

// The operations that come first are the calculations.
const calculation_count = Int(Operation.sense)

// There's a queue for each operation, and the last is for ants that are out of fuel. Each is a
// chain that starts in `firsts`, and goes on in `behind`.
data Queues { firsts: [Member; 32] = [nobody; 32], behind: [Member; group_size] = [0; group_size] }

inline fn Queues.add(edit self, index: Int, ant: Ant) {
  all_ones_if_short = (ant.fuel - ant.at.cost()) >> 63
  number = (ant.at.operation_number() | all_ones_if_short) & 31
  @behind[index] = replace(edit @firsts[number], u16(index))
}

// Each operation gets its own copy of the loop.
inline fn Queues.serve(edit self, operation: Operation, edit group: [Ant]) {
  match operation {
    :add => @calculate(:add, edit group)
    :sub => @calculate(:sub, edit group)
    :mul => @calculate(:mul, edit group)
    :div => @calculate(:div, edit group)
    :rem => @calculate(:rem, edit group)
    :bit_and => @calculate(:bit_and, edit group)
    :bit_or => @calculate(:bit_or, edit group)
    :bit_xor => @calculate(:bit_xor, edit group)
    :shl => @calculate(:shl, edit group)
    :shr => @calculate(:shr, edit group)
    :equal => @calculate(:equal, edit group)
    :less => @calculate(:less, edit group)
    :load_at => @calculate(:load_at, edit group)
    :store_at => @calculate(:store_at, edit group)
    :exchange => @calculate(:exchange, edit group)
    else => panic("that isn't a calculation")
  }
}

// Has each ant in a queue take one step, and join the queue for its next.
inline fn Queues.calculate(edit self, operation: Operation, edit group: [Ant]) {
  var index = replace(edit @firsts[Int(operation)], nobody)
  while index < nobody {
    next = @behind[index]
    edit ant = group[index]
    ant.calculate(operation)
    @add(index, ant)
    index = next
  }
}
