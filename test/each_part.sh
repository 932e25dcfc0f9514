#!/bin/sh
# A program can be proved and released whichever part of the package it uses.
#
# A release proves the package's claims again, for just the code that the program builds, so it can
# fail where the package's own proofs pass. Each caller here builds as little as it can: nothing at
# all, or one public call and what that needs. Give each new public call a line, here or in
# house_callers.sh.

. test/support/caller.sh

halt='Program.load([0x35])'
world='Action, AntId, Sense, Word, World'

check_part nothing Sense 'Sense.random.name' random
check_part assemble assemble 'assemble("halt").size' 1
check_part load Program "$halt == $halt" true
check_part block_costs Program "$halt.block_costs().size" 1
check_part new_ant 'Ant, Program' "Ant($halt) == Ant($halt)" true
check_part spent 'Ant, Program' "Ant($halt).spent()" 0
check_part position 'Ant, Program' "Ant($halt).position()" 0
check_part stack 'Ant, Program' "Ant($halt).stack().size" 0
check_part memory 'Ant, Program' "Ant($halt).memory().size" 256

# With no entrants, these two never build the loader.
check_part new_tournament Tournament 'Tournament([], 3).ants.size' 0
check_part play_round "Tournament, $world" 'play()' 10 "$counter
fn play() -> Int {
  var tournament = Tournament([], 3), counter = Counter {}
  tournament.play_round(10, edit counter)
  tournament.granted
}"

check_part run "Ant, Program, $world" 'run()' 1 "$counter
fn run() -> Int {
  var ant = Ant($halt), counter = Counter {}
  ant.run(10, edit counter)
  ant.spent()
}"

[ "$failures" = 0 ]
