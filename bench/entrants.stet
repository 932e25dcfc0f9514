// Writes entrants of any size, by stringing together routines that are chosen at random.

import random { Rng }

// Four foragers and then four planners, of about these many instructions.
const sizes = [55, 200, 700, 1950]

pub fn entrant_sources(seed: u64) -> List<Text> {
  var rng = random.new(seed)
  foragers = sizes.map(size => forager(edit rng, size))
  planners = sizes.map(size => planner(edit rng, size))
  foragers + planners
}

// Short blocks that sense, branch and act. A routine may leave for any other.
fn forager(edit rng: Rng, size: Int) -> Text {
  count = size / 12
  var source = ""
  for n in 0..count {
    source.add("r{n}: {question(edit rng)} r{rng.below(count)}\n")
    source.add("{question(edit rng)} b{n}\n")
    source.add("{deed(edit rng)} r{rng.below(count)}\n")
    source.add("b{n}: {deed(edit rng)} r{(n + 1) % count}\n")
  }

  source + "jump r0\nabout: act turn_right, drop, act turn_right, drop, ret"
}

fn question(edit rng: Rng) -> Text {
  reading = match rng.below(16) {
    0..=8 => "sense {one_of(edit rng, "food_here food_ahead carrying at_nest blocked_ahead")}"
    9..=11 => "sense random, push {one_of(edit rng, "1 3 7")}, bit_and"
    12 | 13 => "sense nest_bearing, push 1, {one_of(edit rng, "less equal greater")}"
    14 => "sense scent_ahead, sense scent_here, greater"
    else => "act turn_left, drop, sense scent_ahead"
  }

  "{reading}, {one_of(edit rng, "jump_if jump_unless")}"
}

fn deed(edit rng: Rng) -> Text {
  match rng.below(12) {
    0..=7 => "act {one_of(edit rng, "move move turn_left turn_right put_down")}, drop, jump"
    8 | 9 => "act pick_up, jump_if"
    10 => "act mark, drop, act move, drop, jump"
    else => "call about, jump"
  }
}

const subroutines = """
  abs:   dup, push 0, less, jump_unless positive
         push 0, swap, sub
  positive: ret
  max:   over, over, less, jump_unless first
         swap
  first: drop, ret
  mix:   push 1103515245, mul, push 12345, add, dup, push 15, shr, bit_xor, ret
  gap:   load 1, sub, call abs, push 255, bit_and, ret
  """

// Each routine notes a reading in a table, loops over the table, and acts on what it finds.
fn planner(edit rng: Rng, size: Int) -> Text {
  count = max((size - 30) / 38, 1)
  var source = ""
  for n in 0..count {
    (table, length) = (16 + 32 * rng.below(3), 8 << rng.below(3))
    source.add("""
      r{n}: sense random, dup, store 1, dup, push 8, shr, push {length - 1}, bit_and
            push {table}, add, store_at
            {pass_over_table(edit rng, "l{n}", table, length)}
            push 3, bit_and, jump_if b{n}
            act turn_left, drop, jump r{rng.below(count)}
      b{n}: act move, drop

      """)
  }

  source + "jump r0\n" + subroutines
}

// A loop that leaves one word on the stack.
fn pass_over_table(edit rng: Rng, label: Str, table: Int, length: Int) -> Text {
  cell = "push {table}, add, load_at"
  again = "push 1, add, dup, push {length}, less, jump_if {label}"
  match rng.below(5) {
    // The widest gap, with the best so far and the index on the stack.
    0 => """
      push 0, push 0
      {label}: swap, over, {cell}, call gap, call max, swap, {again}
      drop
      """
    // A weighted sum.
    1 => """
      push 0, push 0
      {label}: swap, over, {cell}, load 1, mul, push {rng.between(2, 9)}, shr, add, swap, {again}
      drop
      """
    // Each cell fades, and is stirred.
    2 => """
      push 0
      {label}: dup, {cell}, push 7, mul, push 8, div, load 1, add, call mix
      over, push {table}, add, store_at, {again}
      drop, load {table}
      """
    // A count of the cells that pass a test, with the index in memory.
    3 => """
      push 0, push 0, store 2
      {label}: load 2, {cell}, load 1, bit_xor, push 5, rem, jump_if {label}_next
      push 1, add
      {label}_next: load 2, push 1, add, dup, store 2, push {length}, less, jump_if {label}
      """
    // A hash, counting down.
    else => """
      load 1, push {length}
      {label}: swap, over, {cell}, bit_xor, call mix, swap, push 1, sub, dup, jump_if {label}
      drop
      """
  }
}

fn one_of(edit rng: Rng, choices: Str) -> Text {
  rng.choice(choices.words().list()) else panic("there are no choices")
}
