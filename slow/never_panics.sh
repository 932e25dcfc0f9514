#!/bin/sh
# An importer can prove that its own use of the package ends without a panic, for any entry,
# allowance and seed, as README.md says. This takes over a minute. Run it from the package's folder.

. test/support/caller.sh

# This world can't panic, as the counter's sum could.
still='
data Still {}

Still is World {
  fn sense(edit self, _ant: AntId, _sense: Sense) -> Word { 0 }

  fn act(edit self, _ant: AntId, _action: Action) -> Bool { true }
}'

check_caller never_panics "1 block, 92 spent at byte 0, with 0 words and 256 cells, equal: true" <<END
import local/antfuel { Action, Ant, AntId, Fuel, Program, Sense, Tournament, Word, World, assemble }
$still

fn try_out(entry: Str, allowance: Fuel, seed: u64) -> Text {
  claim never panics
  claim terminates

  program = Program.load(assemble(entry))
  var tournament = Tournament([program, program], 3, seed), ant = Ant(program), world = Still {}
  tournament.play_round(allowance, edit world)
  ant.run(allowance, edit world)
  "{program.block_costs().size} block, {ant.spent()} spent at byte {ant.position()}, "
    + "with {ant.stack().size} words and {ant.memory().size} cells, "
    + "equal: {ant == tournament.ants[0]}"
}

fn main() { Console.print(try_out($walker, 100, 7)) }
END

check_caller loads_a_list "6 ants, and 6 again" <<END
import local/antfuel { Program, Tournament }

fn set_up(entries: [List<u8>]) -> Text {
  claim never panics

  mapped = entries.map(entry => Program.load(entry))
  var pushed = List<Program>()
  for entry in entries { pushed.push(Program.load(entry)) }
  "{Tournament(mapped, 3).ants.size} ants, and {Tournament(pushed, 3).ants.size} again"
}

fn main() { Console.print(set_up([[0x35], [0x34]])) }
END

check_caller is_handed_programs "3 ants, and the first has 0 fuel" <<END
import local/antfuel { Program, Tournament }

fn sound_ones(entries: [List<u8>]) -> List<Program> {
  var programs = List<Program>()
  for entry in entries {
    program = Program.load(entry) catch _ { continue }
    programs.push(program)
  }

  programs
}

fn set_up(entries: [List<u8>]) -> Tournament {
  claim never panics

  Tournament(sound_ones(entries), 3)
}

fn first_fuel(programs: [Program]) -> Int {
  require programs.size > 0
  claim never panics

  Tournament(programs, 3).ants[0].fuel
}

fn main() {
  (tournament, fuel) = (set_up([[0x35], [0x02]]), first_fuel([Program.load([0x35])]))
  Console.print("{tournament.ants.size} ants, and the first has {fuel} fuel")
}
END

check_caller has_house_rules "2 ants spent 30" <<END
import local/antfuel { Action, AntId, Fuel, Sense, Tournament, Word, World }
import local/antfuel { HouseProgram, HouseRules, assemble_under }
$still

fn load(text: Str, entry: Str) -> HouseProgram {
  claim never panics
  claim terminates

  rules = HouseRules.parse(text)
  HouseProgram.load(assemble_under(entry, rules), rules)
}

fn play(entrants: [HouseProgram], allowance: Fuel) -> Tournament {
  claim never panics
  claim terminates

  var tournament = Tournament.from_house(entrants, 2), world = Still {}
  tournament.play_round(allowance, edit world)
  tournament
}

fn main() {
  ants = play([load("act bite costs 13 takes 1", "push 1, act bite, halt")], 100).ants
  Console.print("{ants.size} ants spent {ants.sum(ant => ant.spent())}")
}
END

all_passed
