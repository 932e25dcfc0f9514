#!/bin/sh
# A tournament's tools can each be proved and released, whether or not they give an ant a turn.

. test/support/caller.sh

check_caller assembles "41 00 02 30 00 00" <<END
import local/antfuel { assemble }

fn main() { Console.print(assemble($walker).map(byte => byte.hex(2)).join(" ")) }
END

check_caller lists_blocks "byte 0 costs 23" <<END
import local/antfuel { Program, assemble }

fn main() {
  for block in Program.load(assemble($walker)).block_costs() {
    Console.print("byte {block.offset} costs {block.cost}")
  }
}
END

check_caller refuses_an_entry \
  "the jump at byte 0 doesn't land on the start of an instruction" <<END
import local/antfuel { Program }

fn main() {
  _ = Program.load([0x30, 0x01, 0x00]) catch error { Console.print("{error}") }
}
END

check_caller makes_an_ant "suspended at byte 0 with 0 fuel" <<END
import local/antfuel { Ant, Program, assemble }

fn main() {
  ant = Ant(Program.load(assemble($walker)))
  Console.print("{ant.status} at byte {ant.position()} with {ant.fuel} fuel")
}
END

check_caller sets_up_a_tournament "6 ants" <<END
import local/antfuel { Program, Tournament, assemble }

fn main() {
  program = Program.load(assemble($walker))
  tournament = Tournament([program, program], ants_per_colony: 3)
  Console.print("{tournament.ants.size} ants")
}
END

check_caller runs_a_lone_ant "43 actions, 989 spent, 11 left" <<END
import local/antfuel { Action, Ant, AntId, Program, Sense, Word, World, assemble }
$counter

fn main() {
  var ant = Ant(Program.load(assemble($walker))), counter = Counter {}
  for _ in 0..100 { ant.run(10, edit counter) }
  Console.print("{counter.actions} actions, {ant.spent()} spent, {ant.fuel} left")
}
END

check_caller plays_a_tournament "258 actions" <<END
import local/antfuel { Action, AntId, Program, Sense, Tournament, Word, World, assemble }
$counter

fn main() {
  program = Program.load(assemble($walker))
  var tournament = Tournament([program, program], ants_per_colony: 3), counter = Counter {}
  for _ in 0..100 { tournament.play_round(10, edit counter) }
  Console.print("{counter.actions} actions")
}
END

[ "$failures" = 0 ]
