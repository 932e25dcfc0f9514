// Draws the order of a round's turns. Organisers publish this rule, which README.md gives, so a
// change to it would change the result of every game.

import splitmix

// The turns start at one index in the list of ants, go up or down it, and wrap round at its end.
pub data Order { first: Size, direction: Direction }

// Up the list or down it. It's kept as a mask, so that `orient` is one instruction in a hot loop.
pub type Direction { mask: u8 } where mask is 0 | 255

const up = Direction { mask: 0 }
const down = Direction { mask: 255 }

pub fn Direction.is_down(self) -> Bool { self == down }

// Counts a byte's values in this direction, so from 255 if it's down. Doing it twice undoes it.
pub fn Direction.orient(self, number: Int) -> Int {
  proved require 0 <= number <= 255
  claim 0 <= result <= 255 and result == if @is_down() { 255 - number } else { number }

  number ^ @mask
}

// Rounds count from 1.
pub fn draw_order(seed: u64, round: u64, ant_count: Size) -> Order {
  proved require ant_count > 0
  claim result.first < ant_count

  drawn = splitmix.mix(seed +% round *% splitmix.increment)
  Order { first: Int(drawn >> 1) % ant_count, direction: if drawn % 2 == 0 { up } else { down } }
}

// The index whose turn follows this one's. After the last turn, that's the first again.
pub fn Order.after(self, index: Int, count: Size) -> Int {
  proved require @first < count and 0 <= index < count
  claim 0 <= result < count
  claim @turn_of(result, count) == (@turn_of(index, count) + 1) % count

  // Going down by one is going up by all but one, so a loop needn't test the direction.
  next = index + if @direction.is_down() { count - 1 } else { 1 }
  if next < count { next } else { next - count }
}

// How many turns come before that of an index.
pub spec fn Order.turn_of(self, index: Int, count: Int) -> Int {
  distance = if @direction.is_down() { @first - index } else { index - @first }
  if distance < 0 { distance + count } else { distance }
}
