# antfuel
A stack machine for ant-colony tournaments, which gives every entrant the same thinking time however fast the host is. It measures that time in fuel. Loading checks a program's bytes, divides them into basic blocks and totals each block's cost. A running ant pays once as it enters a block. If it can't, it suspends there, and keeps what it has for its next turn.

Add the package with `stet add PATH/TO/antfuel local/antfuel`, and give it a world:

```stet
import local/antfuel { Action, AntId, Program, Sense, Tournament, Word, World, assemble }

// A world with nothing in it, which counts each colony's actions.
data Track { actions: [Int; 2] = [0, 0] }

Track is World {
  fn sense(edit self, _ant: AntId, _sense: Sense) -> Word { 0 }

  fn act(edit self, ant: AntId, _action: Action) -> Bool {
    @actions[ant.colony] += 1
    true
  }
}

fn main() {
  hasty = Program.load(assemble("go: act move, drop, jump go"))  // 23 fuel a step
  wary = Program.load(assemble("go: sense food_ahead, drop, act move, drop, jump go"))  // 29
  var tournament = Tournament([hasty, wary], ants_per_colony: 1), track = Track {}
  for _ in 0..100 { tournament.play_round(10, edit track) }
  Console.print("{track.actions[0]} steps against {track.actions[1]}")  // 43 steps against 34
}
```

demo/ is a whole tournament to start from, with a meadow and four entrants. Build and run it with `stet build demo/main.stet -o tmp/demo && tmp/demo`.

| Call | What it does |
|-|-|
| `assemble(text)` | Returns a program's bytes, or fails with the line and the mistake. |
| `Program.load(bytes)` | Checks and prepares a program, or fails with a `LoadError`. |
| `program.block_costs()` | Lists where each block starts, and what it costs. |
| `Ant(program, id)` | Makes an ant, if you'd rather arrange the turns yourself. |
| `ant.run(allowance, edit world)` | Adds fuel, and runs the ant until it stops or can't pay. |
| `ant.status` | `:suspended`, `:halted` or `:faulted(fault, at)`. There are also `fuel`, `granted`, `spent()`, `position()`, `stack()` and `memory()`. |
| `Tournament(entrants, ants_per_colony)` | Makes a colony for each program. Read its ants in `tournament.ants`. |
| `tournament.play_round(allowance, edit world)` | Gives every ant a turn. The order is reversed in every other round. |

## The machine
A word is a signed 32-bit integer, and arithmetic wraps. Each ant has its own stack of up to 256 words, 256 cells of memory that start at 0, and room for 64 nested calls. An instruction is one byte and then its operand, low byte first. Below, the top of the stack is on the right.

| Instruction | Byte | Operand's bytes | Fuel | What it does |
|-|-|-|-|-|
| `push N` | 01 | 4 | 1 | → N |
| `drop`, `dup` | 02, 03 | | 1 | a →, and a → a a |
| `swap`, `over` | 04, 05 | | 1 | a b → b a, and a b → a b a |
| `load CELL`, `store CELL` | 10, 11 | 1 | 2 | → word, and word → |
| `load_at`, `store_at` | 12, 13 | | 3 | cell → word, and word cell →. They use the cell's low 8 bits. |
| `add`, `sub` | 20, 21 | | 1 | a b → a + b, or a − b |
| `mul` | 22 | | 3 | a b → a × b |
| `div`, `rem` | 23, 24 | | 8 | a b → a ÷ b rounded toward 0, or the remainder. If b is 0, they give 0 and a. |
| `bit_and`, `bit_or`, `bit_xor` | 25, 26, 27 | | 1 | a b → their bits combined |
| `shl`, `shr` | 28, 29 | | 1 | a b → a shifted by b's low 5 bits. `shr` keeps the sign. |
| `equal`, `less`, `greater` | 2a, 2b, 2c | | 1 | a b → 1 if a = b, a < b or a > b, and otherwise 0 |
| `jump LABEL` | 30 | 2 | 2 | Goes to that offset from the program's start. |
| `jump_if LABEL`, `jump_unless LABEL` | 31, 32 | 2 | 2 | a →, and jumps if a isn't 0, or if it is. |
| `call LABEL`, `ret` | 33, 34 | 2 for `call` | 4 | Goes to a subroutine, or back from one. |
| `halt` | 35 | | 1 | Stops the ant for good. |
| `sense SENSE` | 40 | 1 | 5 | → the world's answer |
| `act ACTION` | 41 | 1 | 20 | → 1 if it worked, and otherwise 0 |

- **Senses,** numbered from 0: `food_here`, `food_ahead`, `carrying`, `at_nest`, `nest_bearing`, `blocked_ahead`, `scent_here`, `scent_ahead` and `random`. machine/instructions.stet says what each should answer.
- **Actions,** numbered from 0: `move`, `turn_left`, `turn_right`, `pick_up`, `put_down` and `mark`.
- **A line of assembly** may have a `label:`, instructions that are separated by commas, and a `; comment`.
- **A block** starts at the program's start, at each target of a jump or a call, and after each of the instructions 30 to 35.
- **Loading refuses** a jump or a call that doesn't land on the start of an instruction, an unknown opcode, sense or action, an instruction that's cut short, a program that doesn't end with `jump`, `ret` or `halt`, and one of over 65,536 bytes, which is as far as a jump can reach.
- **A fault** is popping an empty stack, pushing on a full one, a 65th nested call or a `ret` with no call. It stops that ant for good.

## Speed
bench/ plays eight colonies of 125 ants, half foragers and half planners, until each ant has had a million fuel. Build and run it with `stet build bench/main.stet -o tmp/bench && tmp/bench`. test/full_size.stet runs 100 million instructions across 1,000 ants. These are their times on one core of a shared Xeon when it's quiet, and they're up to half as long again when it's busy:

| Fuel for each turn | bench/ | full_size: arithmetic | full_size: short blocks, calls and coin tosses |
|-|-|-|-|
| 10 | 1.5 s | 0.15 s | 0.30 s |
| 100 | 1.0 s | 0.08 s | 0.15 s |
| 1,000 (bench/) or 10,000 | 0.8 s | 0.07 s | 0.16 s |

bench/ peaks at 1.5 MB. An ant takes 64 bytes, and 1.3 KB more if its program writes to memory or keeps words on the stack from block to block.

- **Loading translates each block into a few steps on registers** (machine/translator.stet), and an ant pays for the block on its way to the first of them.
- **The stack is kept in registers too,** and calls become jumps, if loading can work out the stack's depth on every path (machine/visits.stet). A program that recurses, piles up words in a loop, goes over 48 words deep or has a great many chains of calls gets the same results for the same fuel, but takes the host longer.
- **In short turns, the ants' calculations are sorted by operation** (machine/round.stet), so that the host has few branches to guess. The world still hears every request in the order of the turns.

## What's proved
- Decoding any bytes ends, without a panic. If they're accepted, every jump and call lands on the start of an instruction, and the last instruction is `jump`, `ret` or `halt`.
- The cost that's stored for each block is the sum of its instructions' prices.
- An ant's fuel never rises above what it was given.
- `ant.run` never leaves an ant suspended with enough fuel for the charge that it's waiting at. One that has stopped, or still can't pay that charge, only gains the allowance: nothing else about it changes, and nor does the world. That the charge is its block's cost is only tested.
- All the ants in a tournament have always been given the same fuel, and each round adds exactly its allowance.

The proofs about turns and rounds are about calls that return. They're checked for the worlds in bench/, demo/ and test/.

## What's only tested
- Every turn ends, because each step leads either on through its block or to a charge for the next (machine/linker.tests).
- Many small helpings of fuel reach the same state as their total at once, on random programs.
- Where blocks begin and end, what each instruction does, and that each block is charged its cost before it starts. Random programs are compared after every turn with a plain machine that counts one instruction at a time (tests/model.tests).
- A round leaves each ant, and the world, as the plain machine's turns in order would. So no ant in a tournament is left waiting at a block that it could pay for.
- Sound programs are accepted, and no program makes the rest of loading, or a turn, panic. Indexes there that aren't proved are checked at run time.
- A fault stops only its own ant.
- The assembler.
