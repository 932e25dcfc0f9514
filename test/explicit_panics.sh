#!/bin/sh
# A program that gives turns is released under `must only panic explicitly`, if it tests the fuel as
# README.md shows.

. test/support/caller.sh

example=$(sed -n '/^must only panic explicitly$/,/^```$/p' README.md | sed '$d')
[ -n "$example" ] || { echo "README.md shows no such program"; exit 1; }

# Each of these leaves out the other half of the example.
check_caller plays_a_tournament "258 actions" <<END
$(printf '%s\n' "$example" | sed '/^fn run_alone/,/^}/d; /run_alone/d')
END

check_caller runs_a_lone_ant "43 actions" <<END
$(printf '%s\n' "$example" | sed '/^fn play_tournament/,/^}/d; /play_tournament/d')
END

# No other call needs a test, whatever the allowance and the number of ants. This makes every public
# call, and takes its turns from the example.
check_caller makes_every_call "172 actions, 989 spent at byte 0, 0 words, 256 cells, 2 blocks, 8, 6" <<END
must only panic explicitly

import local/antfuel { Action, Ant, AntId, Fuel, HouseProgram, HouseRules, Program, Sense }
import local/antfuel { Tournament, Word, World, assemble, assemble_under }
$counter

fn main() {
  allowance = Fuel.of(Env.args().first()?.to_int() else 10) else return
  ants_per_colony = Size.of(Env.args().last()?.to_int() else 3) else return
  rules = HouseRules.parse("act bite costs 30 takes 1")
  plain = Program.load(assemble($walker))
  house = HouseProgram.load(assemble_under($walker, rules), rules)

  var tournament = Tournament.from_house([house], ants_per_colony, 7), counter = Counter {}
  var ant = Ant.from_house(plain.to_house())
  for _ in 0..100 {
$(printf '%s\n' "$example" | grep -A1 'if .*granted' | grep -v '^--')
  }

  Console.print(
    "{counter.actions} actions, {ant.spent()} spent at byte {ant.position()}, "
      + "{ant.stack().size} words, {ant.memory().size} cells, "
      + "{plain.block_costs().size + house.block_costs().size} blocks, "
      + "{rules.sense_number("random") else 0}, {rules.action_number("bite") else 0}"
  )

  if ant == Ant(plain) or Tournament([plain], 1).granted != 0 { panic("they've had no turns") }
}
END

all_passed
