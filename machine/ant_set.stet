// A set of the ants in one group, which keeps them in the order of their turns.

import ./order { Direction }

// Ants are sorted in groups that stay in the host's cache, and that a byte can number. An ant's
// number in its group is called a member.
pub const group_size = 256

// A member's bit is at `direction.orient(member)`, so the lowest bit is always the first to go. The
// hot loops work on one word at a time, which stays in a register.
pub data AntSet { words: [u64; group_size / 64] = [0; group_size / 64] }

pub fn AntSet.add(edit self, at: u8) {
  claim every other in 0..group_size { @has(other) == ((old self).has(other) or other == at) }

  @words[at / 64] = with_bit(@words[at / 64], at % 64, true)
}

// Returns the bits that are below a limit, and the rest.
pub fn AntSet.split_at(self, limit: Int) -> (AntSet, AntSet) {
  require 0 <= limit < group_size
  claim every at in 0..group_size {
    result.0.has(at) == (@has(at) and at < limit) and result.1.has(at) == (@has(at) and at >= limit)
  }

  var below = AntSet {}, rest = AntSet {}
  for word, bits in @words {
    (below.words[word], rest.words[word]) = split_bits(bits, limit - 64 * word)
  }

  (below, rest)
}

// The same, of one word.
fn split_bits(bits: u64, at: Int) -> (u64, u64) {
  claim every k in 0..64 { has_bit(result.0, k) == (has_bit(bits, k) and k < at) }
  claim every k in 0..64 { has_bit(result.1, k) == (has_bit(bits, k) and k >= at) }

  if at <= 0 { return (0, bits) }
  if at >= 64 { return (bits, 0) }
  rest = bits & (u64.max_value() <<% at)
  (bits ^ rest, rest)
}

// Adds a bit if `is_set`, with no branch for the host to guess.
pub fn with_bit(bits: u64, at: Int, is_set: Bool) -> u64 {
  require 0 <= at < 64
  claim every k in 0..64 {
    has_bit(result, k) == (has_bit(bits, k) or is_set and k == at)
  }

  bits | (u64(is_set) << at)
}

pub fn without_lowest_bit(bits: u64) -> u64 {
  proved require bits != 0
  claim has_bit(bits, bits.trailing_zeros()) and result < bits
  claim every k in 0..64 {
    has_bit(result, k) == (has_bit(bits, k) and k != bits.trailing_zeros())
  }

  bits & (bits - 1)
}

// The claims above are written in these terms, which are never compiled.

// Where a member's bit is.
pub spec fn position(member: Int, direction: Direction) -> Int {
  if direction.is_down() { group_size - 1 - member } else { member }
}

pub spec fn AntSet.has(self, at: Int) -> Bool {
  0 <= at < group_size and has_bit(@words[at / 64], at % 64)
}
