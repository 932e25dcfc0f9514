// Follows every path through a program, to find the stack's depth and the open calls at each block.
// Where those are known beforehand, the stack can be kept in registers, and no step need check it.

import ./blocks { Block, BlockIndex, Exit }
import ./instructions { Fault, max_call_depth, max_program_size }
import ./steps { slot_count }

// A block, reached with the stack this deep. One that's reached in several ways has a visit for
// each.
pub data Visit { block: BlockIndex, depth: Int, exit: Onward }

// What follows a visit: another, by its position in the list, or the ant's end. The linker uses it
// for plain blocks too, and only those call or return, since a visit just jumps.
pub type Onward =
  | jump(Size)
  | branch(if_true: Size, if_false: Size)
  | call(target: Size, return_to: Size)
  | ret
  | halt
  | fault(Fault)

// A chain of open calls. The first in a list of them is the empty one.
data Calls { count: Int = 0, outer: Size = 0, return_to: BlockIndex = 0 }

data Arrival { block: BlockIndex, depth: Int, calls: Size }

// A block is translated again for each visit, so these limit the memory and the time that copies
// take. A program may have this many copied instructions for each of its own, and a few more so
// that a short one can still call a routine many times, but never more than `max_copied` in all.
const copies_per_instruction = 7
const extra_copies = 256
const max_copied = max_program_size

// The most instructions that the visits can have between them.
pub const max_visited = max_program_size + max_copied

// Returns the visits, with the program's start first. It's none if the stack can outgrow the
// registers, or if the visits would be many times the size of the program, as with recursion.
pub fn find_visits(blocks: [Block], instruction_count: Size) -> List<Visit>? {
  proved require instruction_count <= max_program_size and are_joined(blocks)
  claim terminates
  claim never panics
  claim if result is some(visits) { are_visits(visits, blocks) }

  // `room` is how many more instructions may be translated.
  copies = min(copies_per_instruction * instruction_count + extra_copies, max_copied)
  var room = instruction_count + copies
  var visits = List<Visit>(), arrivals = Numbering<Arrival> {}, chains = Numbering<Calls> {}
  _ = arrivals.number(Arrival { block: 0, depth: 0, calls: chains.number(Calls {}) })

  while visits.size < arrivals.items.size {
    invariant 0 <= room <= max_visited - total_length(visits, blocks)
    invariant visits.size <= arrivals.items.size <= 2 * visits.size + 1
    invariant arrivals.items.first() is some(start) and start.block == 0 and start.depth == 0
    invariant every arrival in arrivals.items {
      arrival.block < blocks.size
        and 0 <= arrival.depth <= slot_count
        and arrival.calls < chains.items.size
    }

    invariant every chain in chains.items {
      0 <= chain.count <= max_call_depth
        and chain.outer < chains.items.size
        and chain.return_to < blocks.size
    }

    invariant every i, visit in visits {
      visit.block == arrivals.items[i].block and visit.depth == arrivals.items[i].depth
    }

    invariant every visit in visits {
      is_visit(visit, blocks, arrivals.items.map(arrival => Int(arrival.block)))
    }

    decreases room

    here = arrivals.items[visits.size]
    block = blocks[here.block]
    room -= block.end - block.first
    if room < 0 or here.depth + block.growth > slot_count { return none }

    open = chains.items[here.calls]
    after = Arrival { ..here, depth: here.depth + block.change }
    exit: Onward = match block.exit {
      _ if here.depth < block.needs => :fault(:stack_underflow)
      :jump(target) => :jump(arrivals.number(Arrival { ..after, block: target }))
      :branch(if_true, if_false) => {
        taken = arrivals.number(Arrival { ..after, block: if_true })
        :branch(taken, arrivals.number(Arrival { ..after, block: if_false }))
      }
      :call(_, _) if open.count == max_call_depth => :fault(:too_many_calls)
      :call(target, return_to) => {
        calls = chains.number(Calls { count: open.count + 1, outer: here.calls, return_to })
        :jump(arrivals.number(Arrival { ..after, block: target, calls }))
      }
      :ret if open.count == 0 => :fault(:return_without_call)
      :ret => :jump(arrivals.number(Arrival { ..after, block: open.return_to, calls: open.outer }))
      :halt => :halt
    }

    visits.push(Visit { block: here.block, depth: here.depth, exit })
  }

  visits
}

// Numbers items from 0, in the order that they're first seen.
type Numbering<T: Key + Plain> { items: List<T> = [], numbers: Map<T, Size> = Map() }
  claim @numbers.size == @items.size
  claim every item, number in @numbers { number < @items.size and identical(@items[number], item) }

fn Numbering.number(edit self, item: T) -> Size {
  claim result < @items.size and identical(@items[result], item)
  claim identical(@items, old @items) or identical(@items, old @items + [item])

  number = @numbers.get_or_insert(item, @items.size)
  if number == @items.size { @items.push(item) }
  number
}

// The claims above are written in these terms, which are never compiled.

// All that the search needs to know of the blocks.
pub spec fn are_joined(blocks: [Block]) -> Bool {
  blocks.size >= 1 and every block in blocks {
    block.first < block.end <= max_program_size
      and max(0, -block.change) <= block.needs <= 2 * max_program_size
      and max(0, block.change) <= block.growth <= max_program_size
      and match block.exit {
        :jump(a) => a < blocks.size
        :branch(a, b) | :call(a, b) => a < blocks.size and b < blocks.size
        :ret | :halt => true
      }
  }
}

pub spec fn are_visits(visits: [Visit], blocks: [Block]) -> Bool {
  visits.size >= 1
    and visits[0].block == 0
    and visits[0].depth == 0
    and (every visit in visits { is_visit(visit, blocks, visits.map(each => Int(each.block))) })
    and total_length(visits, blocks) <= max_visited
}

// The stack stays within the slots, and the visit goes on to the blocks that its own does.
// `visited` has each visit's block. This doesn't say which call a `ret` goes back to.
pub spec fn is_visit(visit: Visit, blocks: [Block], visited: [Int]) -> Bool {
  block = blocks.get(visit.block) else return false
  0 <= visit.depth <= slot_count - block.growth
    and (visit.exit is :fault(:stack_underflow)) == (visit.depth < block.needs)
    and match visit.exit {
      :jump(to) => to < visited.size and is_way_out(block.exit, visited[to])
      :branch(a, b) => {
        a < visited.size
          and b < visited.size
          and block.exit is :branch(if_true, if_false)
          and visited[a] == if_true
          and visited[b] == if_false
      }
      :call(_, _) | :ret => false
      :halt => block.exit is :halt
      :fault(_) => true
    }
}

spec fn is_way_out(exit: Exit, block: Int) -> Bool {
  match exit {
    :jump(target) | :call(target, _) => block == target
    :ret => true
    :branch(_, _) | :halt => false
  }
}

pub spec fn total_length(visits: [Visit], blocks: [Block]) -> Int {
  visits.sum(visit => if blocks.get(visit.block) is some(block) {
    block.end - block.first
  } else {
    0
  })
}
