// Follows every path through a program, to find the stack's depth and the open calls at each block.
// Where those are known beforehand, the stack can be kept in registers, and no step need check it.

import ./blocks { Block, BlockIndex }
import ./instructions { Fault, max_call_depth }
import ./steps { slot_count }

// A block, reached with the stack this deep. One that's reached in several ways has a visit for
// each.
pub data Visit { block: BlockIndex, depth: Int, exit: Onward }

// What follows a visit: another, by its position in the list, or the ant's end.
pub type Onward = jump(Size) | branch(if_true: Size, if_false: Size) | halt | fault(Fault)

// A chain of open calls. The first in a list of them is the empty one.
data Calls { count: Int = 0, outer: Size = 0, return_to: BlockIndex = 0 }

data Arrival { block: BlockIndex, depth: Int, calls: Size }

// Returns the visits, with the program's start first. It's none if the stack can outgrow the
// registers, or if the visits would be many times the size of the program, as with recursion.
pub fn find_visits(blocks: [Block], instruction_count: Size) -> List<Visit>? {
  // How many instructions may be translated in all. This only bounds the memory that copies take.
  var room = instruction_count + min(7 * instruction_count + 256, 65_536)
  var visits = List<Visit>(), arrivals = Numbering<Arrival> {}, chains = Numbering<Calls> {}
  _ = arrivals.number(Arrival { block: 0, depth: 0, calls: chains.number(Calls {}) })

  while visits.size < arrivals.items.size {
    here = arrivals.items[visits.size]
    block = blocks[here.block]
    room -= block.end - block.first
    if room < 0 or here.depth + block.growth > slot_count { return none }

    open = chains.items[here.calls]
    after = Arrival { ..here, depth: here.depth + block.change }
    exit: Onward = match block.exit {
      _ if here.depth < block.needs => :fault(:stack_underflow)
      :jump(target) => :jump(arrivals.number(Arrival { ..after, block: target }))
      :branch(if_true, if_false) => {
        taken = arrivals.number(Arrival { ..after, block: if_true })
        :branch(taken, arrivals.number(Arrival { ..after, block: if_false }))
      }
      :call(_, _) if open.count == max_call_depth => :fault(:too_many_calls)
      :call(target, return_to) => {
        calls = chains.number(Calls { count: open.count + 1, outer: here.calls, return_to })
        :jump(arrivals.number(Arrival { ..after, block: target, calls }))
      }
      :ret if open.count == 0 => :fault(:return_without_call)
      :ret => :jump(arrivals.number(Arrival { ..after, block: open.return_to, calls: open.outer }))
      :halt => :halt
    }

    visits.push(Visit { block: here.block, depth: here.depth, exit })
  }

  visits
}

// Numbers items from 0, in the order that they're first seen.
type Numbering<T: Key + Plain> { items: List<T> = [], numbers: Map<T, Size> = Map() }

fn Numbering.number(edit self, item: T) -> Size {
  number = @numbers.get_or_insert(item, @items.size)
  if number == @items.size { @items.push(item) }
  number
}
