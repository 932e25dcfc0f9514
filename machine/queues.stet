// Starts the turns of a group of ants, by running their calculations.
//
// When turns are short, most of the time would go on the host's wrong guesses about what each ant
// does next. But an ant's calculations concern nobody else, so up to its first request they can be
// done in any order. The ants are sorted into queues by their next operation, and each queue is run
// by a loop that has nothing to guess.

import ./ant { Ant, Fuel, can_be_given, is_each_given }
import ./ant_set { AntSet, group_size, position, with_bit }
import ./order { Direction }
import ./steps { Operation }

// Gives each ant its fuel, and runs it at most as far as its first request. Returns the ants that
// can go on from there.
pub fn start_turns(edit group: [Ant], allowance: Fuel, direction: Direction) -> AntSet {
  require group.size <= group_size
  proved require can_be_given(group, allowance)
  claim terminates
  claim never panics
  claim is_each_given(group, old group, allowance) and are_unfinished(result, group, direction)

  var queues = Queues {}, unfinished = AntSet {}
  count = hand_out(edit group, allowance, direction, edit queues, edit unfinished)
  queues.serve_all(count, edit group)
  queues.add_to(edit unfinished, direction)
  unfinished
}

// Gives each ant its fuel. Of those that can go on, it admits the ones with state, and returns how
// many. The others have little to calculate, and no processor to do it on yet.
inline fn hand_out(
  edit group: [Ant],
  allowance: Fuel,
  direction: Direction,
  edit queues: Queues,
  edit stateless: AntSet,
) -> Int {
  proved require group.size <= group_size and can_be_given(group, allowance)
  proved require queues.is_linked(0, 0) and queues.has_heads()
  proved require (every place in queues.places { place is :outside })
  proved require every bits in stateless.words { bits == 0 }
  claim is_each_given(group, old group, allowance)
  claim queues.is_linked(0, result) and queues.has_heads() and queues.holds(group)
  claim every member in 0..group_size {
    stateless.has(position(member, direction)) == can_go_unsorted(group, member)
  }

  var count = 0
  for word in 0..group.size.ceil_div(64) {
    spec start = min(64 * word, group.size)

    invariant is_handed_out(group, old group, allowance, queues, start)
    invariant every member in 0..group_size {
      stateless.has(position(member, direction))
        == (member < start and can_go_unsorted(group, member))
    }

    var bits: u64 = 0
    for member in 64 * word..min(64 * word + 64, group.size) {
      invariant is_handed_out(group, old group, allowance, queues, member)
      invariant every other in 64 * word..64 * word + 64 {
        has_bit(bits, position(other, direction) % 64)
          == (other < member and can_go_unsorted(group, other))
      }

      edit ant = group[member]
      ant.grant(allowance)
      if ant.status is not :suspended { continue }
      if ant.has_state() {
        count = queues.admit(count, u8(member), ant)
      } else {
        bits = with_bit(bits, direction.orient(member) % 64, ant.can_pay())
      }
    }

    stateless.words[direction.orient(64 * word) / 64] = bits
  }

  count
}

// A bit for each operation that's a calculation.
const calculations = u32(Operation.all.sum(each => Int(each.is_calculation()) << Int(each)))

// There's a queue for each operation, which is a chain that starts in `firsts` and goes on in
// `behind`. Ants wait in `arrivals` to be sorted, which is quicker in a loop of its own.
data Queues {
  arrivals: [Arrival; group_size] = [Arrival { member: 0, operation_number: 0 }; group_size],
  firsts: [u16; Operation.all.size] = [nobody; Operation.all.size],
  behind: [u16; group_size] = [0; group_size],

  // The members of each queue, with its first one last, and where each ant is.
  chains: ProofOnly<List<List<Int>>> =
    proof_only(range_list(0, Operation.all.size).map(_ => no_members())),
  places: ProofOnly<List<Place>> = proof_only(range_list(0, group_size).map(_ => Place.outside)),
}

data Arrival { member: u8, operation_number: u8 }

const nobody = group_size

// Adds an ant to the arrivals if it can pay for its next step, and returns how many there are now.
inline fn Queues.admit(edit self, count: Int, member: u8, ant: Ant) -> Int {
  proved require @is_linked(0, count) and @places[member] is :outside
  proved require ant.status is :suspended and ant.has_state()
  claim never panics
  claim count <= result <= count + 1 and @is_linked(0, result) and @is_placed(member, ant)
  claim @places == (old @places).with_item_at(member, @places[member])
  claim every i in 0..count { @arrivals[i] == (old @arrivals)[i] }

  proof has_room(self, count, member)
  @arrivals[count] = Arrival { member, operation_number: ant.at.operation_number() }
  @places =
    proof_only(@places.with_item_at(member, if ant.can_pay() { :arrived(count) } else { :outside }))
  count + Int(ant.can_pay())
}

// Sorts the arrivals, and runs their calculations until there are none left to run.
inline fn Queues.serve_all(edit self, arrived: Int, edit group: [Ant]) {
  proved require @is_valid(arrived, group)
  claim @is_valid(0, group) and is_each_ahead(group, old group)

  // Ants that all start with the same operation are probably in step, and so easy to guess anyway.
  var waiting = @sort(arrived, proof_only(group))
  if waiting.count_ones() == 1 { waiting = 0 }
  while waiting != 0 {
    invariant @is_valid(0, group) and is_each_ahead(group, old group)
    decreases total_work(group) + Int(waiting != 0)

    spec work = total_work(group)
    var count = 0
    while waiting != 0 {
      invariant @is_valid(count, group) and is_each_ahead(group, old group)
      invariant are_calculations(waiting) and total_work(group) + count <= work
      decreases waiting

      count = @serve(Operation.all[waiting.trailing_zeros()], count, edit group)
      waiting &= waiting - 1
    }

    waiting = @sort(count, proof_only(group))
  }
}

// Puts the arrivals in their queues. Returns a bit for each calculation that any are waiting for.
inline fn Queues.sort(edit self, count: Int, group: ProofOnly<List<Ant>>) -> u32 {
  proved require @is_valid(count, group)
  claim @is_valid(0, group) and are_calculations(result) and (count > 0 or result == 0)

  var waiting: u32 = 0
  for index in 0..count {
    invariant @is_linked(index, count) and @has_heads() and @holds(group)

    Arrival { member, operation_number } = @arrivals[index]
    @behind[member] = @firsts[operation_number]
    @firsts[operation_number] = member
    spec chain = @chains[operation_number]
    @places = proof_only(@places.with_item_at(member, :queued(operation_number, chain.size)))
    @chains = proof_only(@chains.with_item_at(operation_number, chain + [Int(member)]))
    waiting |= u32(1) << operation_number
  }

  waiting & calculations
}

// Each operation gets its own copy of the loop.
inline fn Queues.serve(edit self, operation: Operation, count: Int, edit group: [Ant]) -> Int {
  proved require @is_valid(count, group) and operation.is_calculation()
  claim @is_valid(result, group) and is_each_ahead(group, old group)
  claim total_work(group) + result <= total_work(old group) + count

  match operation {
    :add => @serve_queue(:add, count, edit group)
    :sub => @serve_queue(:sub, count, edit group)
    :mul => @serve_queue(:mul, count, edit group)
    :div => @serve_queue(:div, count, edit group)
    :rem => @serve_queue(:rem, count, edit group)
    :bit_and => @serve_queue(:bit_and, count, edit group)
    :bit_or => @serve_queue(:bit_or, count, edit group)
    :bit_xor => @serve_queue(:bit_xor, count, edit group)
    :shl => @serve_queue(:shl, count, edit group)
    :shr => @serve_queue(:shr, count, edit group)
    :equal => @serve_queue(:equal, count, edit group)
    :less => @serve_queue(:less, count, edit group)
    :load_at => @serve_queue(:load_at, count, edit group)
    :store_at => @serve_queue(:store_at, count, edit group)
    :exchange => @serve_queue(:exchange, count, edit group)
    else => panic("that isn't a calculation")
  }
}

// Has each ant in a queue take one step, and admits it again. Returns the new count of arrivals.
inline fn Queues.serve_queue(
  edit self,
  operation: Operation,
  old_count: Int,
  edit group: [Ant],
) -> Int {
  proved require @is_valid(old_count, group) and operation.is_calculation()
  claim @is_valid(result, group) and is_each_ahead(group, old group)
  claim total_work(group) + result <= total_work(old group) + old_count

  var member = replace(edit @firsts[Int(operation)], nobody), count = old_count
  while member < nobody {
    invariant @is_linked(0, count) and @holds(group) and is_each_ahead(group, old group)
    invariant member == head(@chains[Int(operation)])
    invariant every queue, chain in @chains {
      @firsts[queue] == if queue == Int(operation) { nobody } else { head(chain) }
    }

    decreases @chains[Int(operation)].size

    spec chain = @chains[Int(operation)]
    prove @places[member] is :queued(queue, height)
      and queue == Int(operation)
      and height == chain.size - 1
    edit ant = group[member]
    ant.take_step(operation)
    @chains = proof_only(@chains.with_item_at(Int(operation), chain[..chain.size - 1]))
    @places = proof_only(@places.with_item_at(member, :outside))
    count = @admit(count, u8(member), ant)
    member = @behind[member]
  }

  count
}

// Adds every ant that's in a queue to a set.
inline fn Queues.add_to(self, edit set: AntSet, direction: Direction) {
  proved require @is_linked(0, 0) and @has_heads()
  claim every member, place in @places {
    set.has(position(member, direction))
      == ((old set).has(position(member, direction)) or place is not :outside)
  }

  for queue, first in @firsts {
    // The earlier queues have been added whole.
    invariant @has_added(set, old set, direction, queue - 1, 0)

    var member = first
    spec var height = @chains[queue].size
    while member < nobody {
      invariant 0 <= height <= @chains[queue].size and member == head(@chains[queue][..height])
      invariant @has_added(set, old set, direction, queue, height)
      decreases height

      set.add(u8(direction.orient(member)))
      member = @behind[member]
      spec height -= 1
    }
  }
}

// The claims above are written in these terms, which are never compiled.

spec fn is_each_ahead(ants: [Ant], before: [Ant]) -> Bool {
  ants.size == before.size and every i, ant in ants {
    ant.follows(before[i]) and (ant.has_state() or identical(ant, before[i]))
  }
}

spec fn is_handed_out(
  group: [Ant],
  before: [Ant],
  allowance: Int,
  queues: Queues,
  count: Int,
) -> Bool {
  group.size == before.size
    and count <= group.size <= queues.places.size
    and (every member, place in queues.places { member < count or place is :outside })
    and every member, ant in group {
      if member < count {
        ant.has_been_given(before[member], allowance) and queues.is_placed(member, ant)
      } else {
        identical(ant, before[member])
      }
    }
}

pub spec fn can_go(group: [Ant], member: Int) -> Bool {
  group.get(member) is some(ant) and ant.can_go()
}

spec fn can_go_unsorted(group: [Ant], member: Int) -> Bool {
  group.get(member) is some(ant) and ant.can_go() and not ant.has_state()
}

spec fn total_work(group: [Ant]) -> Int {
  claim result >= 0

  group.sum(ant => ant.work_left())
}

// The set has just the ants that can go on.
pub spec fn are_unfinished(set: AntSet, group: [Ant], direction: Direction) -> Bool {
  every member in 0..group_size {
    set.has(position(member, direction)) == can_go(group, member)
  }
}

spec fn are_calculations(bits: u32) -> Bool { bits & calculations == bits }

spec type Place = outside | arrived(index: Int) | queued(queue: Int, height: Int)

spec fn no_members() -> List<Int> { [] }

spec fn head(chain: [Int]) -> Int { chain.last() else nobody }

spec fn Queues.is_valid(self, count: Int, group: [Ant]) -> Bool {
  @is_linked(0, count) and @has_heads() and @holds(group)
}

// The arrivals in `from..count` and the chains agree with `places`, so no ant is in two of them.
spec fn Queues.is_linked(self, from: Int, count: Int) -> Bool {
  0 <= from <= count <= group_size
    and @places.size == group_size
    and @chains.size == Operation.all.size
    and (every index in from..count { @places[@arrivals[index].member] == :arrived(index) })
    and (every queue, chain in @chains {
      every height, member in chain {
        0 <= member < group_size
          and @places[member] == :queued(queue, height)
          and @behind[member] == if height == 0 { nobody } else { chain[height - 1] }
      }
    })
    and every member, place in @places {
      match place {
        :outside => true
        :arrived(index) => from <= index < count and @arrivals[index].member == member
        :queued(queue, height) => 0 <= queue < @chains.size and @chains[queue].get(height) == member
      }
    }
}

spec fn Queues.has_heads(self) -> Bool {
  @chains.size == Operation.all.size
    and every queue, chain in @chains { @firsts[queue] == head(chain) }
}

spec fn Queues.holds(self, group: [Ant]) -> Bool {
  group.size <= @places.size
    and (every member, place in @places { member < group.size or place is :outside })
    and every member, ant in group { @is_placed(member, ant) }
}

// An ant is waiting for its next operation just if it has state and can go on.
spec fn Queues.is_placed(self, member: Int, ant: Ant) -> Bool {
  place = @places.get(member) else return false
  is_waiting = ant.can_go() and ant.has_state()
  match place {
    :outside => not is_waiting
    :arrived(index) =>
      is_waiting and @arrivals.get(index)?.operation_number == ant.at.operation_number()
    :queued(queue, _) => is_waiting and queue == ant.at.operation_number()
  }
}

// The set has gained the queues before this one, and this one's members from a height up.
spec fn Queues.has_added(
  self,
  set: AntSet,
  before: AntSet,
  direction: Direction,
  queue: Int,
  height: Int,
) -> Bool {
  every member, place in @places {
    is_added = place is :queued(its_queue, its_height)
      and (its_queue < queue or its_queue == queue and its_height >= height)
    set.has(position(member, direction)) == (before.has(position(member, direction)) or is_added)
  }
}

// The arrivals are all different ants, so there's room for one that isn't among them.
proof fn has_room(queues: Queues, count: Int, member: u8) {
  require queues.is_linked(0, count) and queues.places[member] is :outside
  claim count < group_size

  members = range_list(0, count + 1)
    .map(index => if 0 <= index < count { queues.arrivals[index].member } else { member })
  pigeonhole_in_range(members, each => Int(each), 0, group_size)
}
