// Runs a hundred million instructions across a thousand ants, in long turns and in short ones. It
// prints how long that takes, and fails if an ant's work or bill isn't what's worked out here.

import antfuel { Action, AntId, Program, Sense, Tournament, Word, World, assemble }

const ant_count = 1000
const instructions_per_ant = 100_000

// A program that loops forever and counts its laps in cell 0. The other fields are for one lap.
data Workload { name: Text, source: Text, instructions: Int, fuel: Int }

const workloads: List<Workload> = [
  Workload {
    name: "arithmetic",
    source: """
      lap: load 1, push 1103515245, mul, push 12345, add, dup, store 1
           push 16, shr, load 2, bit_xor, store 2
           load 0, push 1, add, store 0, jump lap
      """,
    instructions: 17,
    fuel: 26,
  },
  // The blocks are short, and the branch is a coin toss. Both of its sides cost the same.
  Workload {
    name: "branches",
    source: """
      lap:  sense random, push 128, less, jump_if low
            load 1, push 1, add, store 1, jump next
      low:  load 1, push 1, sub, store 1, jump next
      next: call tally, jump lap
      tally: load 0, push 1, add, store 0, ret
      """,
    instructions: 16,
    fuel: 33,
  },
]

data Noise { state: u64 = 1 }

Noise is World {
  fn sense(edit self, _ant: AntId, _sense: Sense) -> Word {
    @state = @state *% 6_364_136_223_846_793_005 +% 1_442_695_040_888_963_407
    i32(@state >> 56)
  }

  fn act(edit self, _ant: AntId, _action: Action) -> Bool { true }
}

fn is_run_correctly(workload: Workload, allowance: Int) -> Bool {
  laps = instructions_per_ant.ceil_div(workload.instructions)
  total = laps * workload.fuel
  program = Program.load(assemble(workload.source))
  var tournament = Tournament([program], ant_count), noise = Noise {}

  start = Clock.monotonic()
  while tournament.granted < total {
    tournament.play_round(min(allowance, total - tournament.granted), edit noise)
  }

  elapsed = Clock.monotonic() - start
  count = (laps * workload.instructions * ant_count).with_commas()
  Console.print(
    "{workload.name}, {allowance} fuel a turn: {count} instructions in {elapsed.ms()} ms"
  )
  tournament.ants.all(ant => ant.memory()[0] == laps and ant.spent() == total)
}

fn main() -> u8 {
  for workload in workloads {
    for allowance in [10_000, 100, 10] {
      if not is_run_correctly(workload, allowance) {
        Log.line("an ant did the wrong amount of work for its fuel")
        return 1
      }
    }
  }

  0
}
