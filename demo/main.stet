// A foraging tournament between the programs in entrants/, which has room for four. Its one
// argument is the seed for the order of turns, so choose that once entries have closed.

import antfuel { Program, Tournament, assemble }
import io
import ./meadow { Meadow }

const entrants = embed "entrants/"
const ants_per_colony = 12
const rounds = 300
const allowance = 100

fn main() -> u8 {
  seed = seed_from_arguments() else {
    io.print_error("give no argument, or one seed from 0 to {u64.max_value()}, in plain digits")
    return 2
  }

  var programs = List<Program>()
  for (name, source) in entrants {
    program = Program.load(assemble(source.utf8_lossy())) catch error {
      io.print_error("{name}: {error}")
      continue
    }

    programs.push(program)
  }

  if programs.size < entrants.size { return 1 }

  Console.print("Seed {seed}")
  var tournament = Tournament(programs, ants_per_colony, seed)
  var meadow = Meadow(programs.size, ants_per_colony)
  for _ in 0..rounds {
    tournament.play_round(allowance, edit meadow)
    meadow.end_round()
  }

  Console.print(meadow.picture())
  for colony, (name, _) in entrants {
    ants = tournament.ants.filter(ant => ant.id.colony == colony)
    spent = ants.sum(ant => ant.spent()).with_commas()
    granted = ants.sum(ant => ant.granted).with_commas()
    letter = "ABCD"[colony..colony + 1]
    Console.print("{letter} {name}: {meadow.score(colony)} food, {spent} of {granted} fuel")
    for ant in ants.filter(ant => ant.status is :faulted(_, _)).first_items(1) {
      if ant.status is :faulted(fault, at) {
        Console.print("  its ant {ant.id.number} stopped with {fault.name} at byte {at}")
      }
    }
  }

  0
}

fn seed_from_arguments() -> u64? {
  match Env.args() {
    [] => 0
    [seed] => seed.to_u64()
    else => none
  }
}
