// No fuel pays for loading, so an entrant mustn't be able to make it slow. This loads programs of
// the largest size that repeat some awkward instructions, and fails if one takes out of all
// proportion to a small program of the same kind. That doesn't depend on the host's speed.

import antfuel { Program, assemble }
import random { Rng }

// A program is its opening, and then its motif over and over. A # is the number of the repeat.
data Shape { opening: Text, motif: Text, ending: Text = "halt" }

const shapes: List<Shape> = [
  // The word that's stored was worked out long ago.
  Shape { opening: "sense random, load 0, load 0, mul, drop", motif: "dup, store 0" },
  Shape { opening: "sense random, load 0, store 0", motif: "load_at, drop, dup, store 1, dup" },
  // Many words are in flight.
  Shape { opening: "push 1, ".repeat(47), motif: "swap, over, store 0" },
  Shape { opening: "", motif: "load 0, load 1, load 2, load 3, store_at" },
  Shape { opening: "", motif: "dup" },
  // There are many blocks, or each is copied for many depths or many chains of calls.
  Shape { opening: "", motif: "halt" },
  Shape { opening: "", motif: "a#: sense random, jump_if a#" },
  Shape { opening: "", motif: "sense random, jump_if a#, push 1\na#:" },
  Shape { opening: "", motif: "call a#, call a#, ret\na#:", ending: "ret" },
  Shape { opening: "call a, call a, halt\na: push 0", motif: "load_at", ending: "ret" },
]

const largest = 65_536
const smaller_by = 32

// How many times as long each byte may take in the large program. If the time grew with the square
// of the size, that would be up to `smaller_by`.
const tolerance = 8

fn random_shape(edit rng: Rng) -> Shape {
  parts = [
    "dup", "dup", "over", "swap", "drop", "mul", "load_at", "store_at", "sense random", "load 0",
    "load 1", "store 0", "store 1", "dup, store 0", "push 1, bit_and",
  ]

  runs = [8, 4].map(most => {
    List.filled_by(rng.between(1, most), _ => parts[rng.below(parts.size)]).join(", ")
  })

  Shape { opening: runs[0], motif: runs[1] }
}

fn Shape.bytes(self, repeats: Int) -> List<u8> {
  lines = List.filled_by(repeats, number => @motif.replace("#", "{number}"))
  assemble("{@opening}\n{lines.join("\n")}\n{@ending}")
}

fn micros_to_load(bytes: [u8], times: Int) -> Int {
  start = Clock.monotonic()
  for _ in 0..times { _ = Program.load(bytes) }
  (Clock.monotonic() - start).micros()
}

// Only the quickest tries count, since the host may be busy with other things.
fn loads_in_proportion(shape: Shape) -> Bool {
  fixed = shape.bytes(0).size
  repeats = (largest - fixed) / (shape.bytes(1).size - fixed)
  (large, small) = (shape.bytes(repeats), shape.bytes(repeats / smaller_by))

  var large_micros = Int.max_value(), small_micros = Int.max_value()
  for tries in 1..=20 {
    large_micros = min(large_micros, micros_to_load(large, 1))
    small_micros = min(small_micros, micros_to_load(small, smaller_by))
    if tries >= 3 and large_micros <= tolerance * small_micros { return true }
  }

  Log.line("it took {large_micros} µs, and {smaller_by} small ones took {small_micros} µs")
  false
}

fn main() -> u8 {
  var rng = random.new(1)
  for shape in shapes + List.filled_by(60, _ => random_shape(edit rng)) {
    if not loads_in_proportion(shape) {
      Log.line("this is too slow to load: {shape}")
      return 1
    }
  }

  0
}
