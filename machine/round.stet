// Gives a list of ants one turn each, so that the world hears them in the round's order.
//
// There are two ways to do that, with the same results. The plain way runs each turn whole. For
// many short turns it's quicker to sort the ants, which queues.stet does as far as each one's first
// request, and then to finish their turns in order.

import ./ant { Ant, Fuel, can_be_given, is_each_given }
import ./ant_set { AntSet, group_size, position, without_lowest_bit }
import ./instructions { Word }
import ./order { Direction, Order }
import ./processor { Processor, ask }
import ./queues { can_go, start_turns }
import ./steps { Operation, Step }
import ./world { AntId, World }

// Sorting only pays for many ants with short turns. These limits were found by timing.
const max_sorted_allowance = 48
const min_sorted_ants = 64

// The spare processor is lent to ants that have none.
pub fn give_turns(
  edit ants: [Ant],
  allowance: Fuel,
  order: Order,
  edit spare: Processor,
  edit world: any World,
) {
  proved require can_be_given(ants, allowance) and spare.is_blank() and order.first < ants.size
  claim terminates
  claim is_each_given(ants, old ants, allowance) and spare.is_blank()
  claim every ant in ants { ant.is_at_rest() }
  claim before ask(asker, operation, step, words) {
    may_ask(asker, operation, step, words, old ants, allowance)
  }

  if allowance > max_sorted_allowance or ants.size < min_sorted_ants {
    give_plain_turns(edit ants, allowance, order, edit spare, edit world)
  } else {
    give_sorted_turns(edit ants, allowance, order, edit spare, edit world)
  }
}

// Runs each ant's whole turn before it starts the next.
fn give_plain_turns(
  edit ants: [Ant],
  allowance: Fuel,
  order: Order,
  edit spare: Processor,
  edit world: any World,
) {
  proved require can_be_given(ants, allowance) and spare.is_blank() and order.first < ants.size
  claim is_each_given(ants, old ants, allowance) and spare.is_blank()
  claim every ant in ants { ant.is_at_rest() }
  claim before ask(asker, operation, step, words) {
    may_ask(asker, operation, step, words, old ants, allowance)
  }

  var index: Int = order.first
  for turn in 0..ants.size {
    invariant turn == ants.size or order.turn_of(index, ants.size) == turn
    invariant every i, ant in ants {
      is_turn_over(ant, (old ants)[i], allowance, order.turn_of(i, ants.size) < turn)
    }

    edit ant = ants[index]
    index = order.after(index, ants.size)
    ant.grant(allowance)
    if ant.status is :suspended { ant.resume(edit spare, edit world) }
  }
}

// Takes the ants a group at a time. A group's turns are all started, and then finished in order.
fn give_sorted_turns(
  edit ants: [Ant],
  allowance: Fuel,
  order: Order,
  edit spare: Processor,
  edit world: any World,
) {
  proved require can_be_given(ants, allowance) and spare.is_blank() and order.first < ants.size
  claim is_each_given(ants, old ants, allowance) and spare.is_blank()
  claim every ant in ants { ant.is_at_rest() }
  claim before ask(asker, operation, step, words) {
    may_ask(asker, operation, step, words, old ants, allowance)
  }

  group_count = ants.size.ceil_div(group_size)
  groups = Order { ..order, first: order.first / group_size }

  // The round starts partway through a group, and comes back to the rest of it at the end. That
  // group is still sorted as one, since its two parts might be too small for sorting to pay.
  (start, end) = bounds_of(groups.first, ants.size)
  unfinished = start_turns(edit ants[start..end], allowance, order.direction)
  (late, early) = unfinished.split_at(order.direction.orient(order.first - start))
  finish_turns(edit ants[start..end], early, order.direction, edit spare, edit world)

  spec started = ants
  var group: Int = groups.first
  for turn in 1..group_count {
    invariant spare.is_blank() and 0 <= group < group_count
    invariant groups.turn_of(group, group_count) == turn - 1
    invariant every i, ant in ants {
      if start <= i < end {
        identical(ant, started[i])
      } else {
        is_over = groups.turn_of(i / group_size, group_count) < turn
        is_turn_over(ant, (old ants)[i], allowance, is_over)
      }
    }

    group = groups.after(group, group_count)
    (low, high) = bounds_of(group, ants.size)
    give_group_turns(edit ants[low..high], allowance, order.direction, edit spare, edit world)
  }

  finish_turns(edit ants[start..end], late, order.direction, edit spare, edit world)
}

fn bounds_of(group: Int, ant_count: Size) -> (Int, Int) {
  (group * group_size, min((group + 1) * group_size, ant_count))
}

fn give_group_turns(
  edit group: [Ant],
  allowance: Fuel,
  direction: Direction,
  edit spare: Processor,
  edit world: any World,
) {
  require group.size <= group_size
  proved require can_be_given(group, allowance) and spare.is_blank()
  claim is_each_given(group, old group, allowance) and spare.is_blank()
  claim every ant in group { ant.is_at_rest() }
  claim before ask(asker, operation, step, words) {
    may_ask(asker, operation, step, words, old group, allowance)
  }

  unfinished = start_turns(edit group, allowance, direction)
  finish_turns(edit group, unfinished, direction, edit spare, edit world)
}

// Finishes the turns of the members of a set, in its order.
fn finish_turns(
  edit group: [Ant],
  unfinished: AntSet,
  direction: Direction,
  edit spare: Processor,
  edit world: any World,
) {
  proved require spare.is_blank()
  proved require every member in 0..group_size {
    if unfinished.has(position(member, direction)) { can_go(group, member) }
  }

  claim is_each_given(group, old group, 0) and spare.is_blank()
  claim every member in 0..group_size {
    can_go(group, member)
      == (can_go(old group, member) and not unfinished.has(position(member, direction)))
  }

  claim before ask(asker, operation, step, words) {
    may_ask(asker, operation, step, words, old group, 0)
  }

  for word in 0..unfinished.words.size {
    invariant is_each_given(group, old group, 0) and spare.is_blank()
    invariant every member in 0..group_size {
      is_over =
        unfinished.has(position(member, direction)) and position(member, direction) < 64 * word
      can_go(group, member) == (can_go(old group, member) and not is_over)
    }

    var bits = unfinished.words[word]
    while bits != 0 {
      invariant is_each_given(group, old group, 0) and spare.is_blank()
      invariant every member in 0..group_size {
        at = position(member, direction)
        is_left = at / 64 > word or at / 64 == word and has_bit(bits, at % 64)
        can_go(group, member) == (can_go(old group, member) and (is_left or not unfinished.has(at)))
      }

      invariant every k in 0..64 { has_bit(unfinished.words[word], k) or not has_bit(bits, k) }
      decreases bits

      member = direction.orient(64 * word + bits.trailing_zeros())

      // Its bit is the lowest that's left, so it can go. These steps save the prover a long search.
      prove position(member, direction) / 64 == word
          and position(member, direction) % 64 == bits.trailing_zeros() by {
        cases direction.is_down()
      }

      prove can_go(group, member) by {
        prove has_bit(bits, bits.trailing_zeros())
        prove unfinished.has(position(member, direction))
      }

      group[member].resume(edit spare, edit world)
      bits = without_lowest_bit(bits)
    }
  }
}

// The claims above are written in these terms, which are never compiled.

// It's one of these ants, the allowance doesn't leave it idle, and its rules allow the request.
pub spec fn may_ask(
  asker: AntId,
  operation: Operation,
  step: Step,
  words: [Word],
  ants: [Ant],
  allowance: Int,
) -> Bool {
  any ant in ants {
    ant.id == asker and not ant.is_idle(allowance) and ant.is_entitled_to(operation, step, words)
  }
}

spec fn is_turn_over(ant: Ant, before: Ant, allowance: Int, is_over: Bool) -> Bool {
  if is_over {
    ant.has_been_given(before, allowance) and ant.is_at_rest()
  } else {
    identical(ant, before)
  }
}
