#!/bin/sh
# A program can be proved and released whichever part of the package it uses.
#
# A release proves the package's claims again, for just the code that the program builds, so it can
# fail where the package's own proofs pass. Each caller here builds as little as it can. Give each
# new public call a line.

. test/support/caller.sh

started=0

# Usage: check_part NAME IMPORTS VALUE OUTPUT [DECLARATIONS]
# Releases a program that prints one value. Four are released at a time.
check_part() {
  check_caller "$1" "$4" <<END &
import local/antfuel { $2 }
${5-}

fn main() {
  value = $3
  Console.print("{value}")
}
END
  started=$((started + 1))
  [ $((started % 4)) != 0 ] || wait
}

halt='Program.load([0x35])'
entry="Program.load(assemble($walker))"
rules='HouseRules.parse("act bite costs 30 takes 1")'
biter="HouseProgram.load([0x41, 6, 0x35], $rules)"
world='Action, AntId, Sense, Word, World'

# Usage: turns PROGRAM
# Declares `run`, which gives one ant 100 turns.
turns() {
  echo "$counter
fn run() -> Text {
  var ant = Ant($1), counter = Counter {}
  for _ in 0..100 { ant.run(10, edit counter) }
  \"{counter.actions} actions, {ant.spent()} spent, {ant.fuel} left\"
}"
}

# Usage: rounds ENTRANTS
# Declares `play`, which plays 100 rounds.
rounds() {
  echo "$counter
fn play() -> Text {
  var tournament = Tournament($1, 3), counter = Counter {}
  for _ in 0..100 { tournament.play_round(10, edit counter) }
  \"{counter.actions} actions, {tournament.granted} granted\"
}"
}

# Nothing at all, or one public call and what that needs.
check_part nothing Sense 'Sense.random.name' random
check_part assemble assemble "assemble($walker).map(byte => byte.hex(2)).join(\" \")" '41 00 02 30 00 00'
check_part load Program "$halt == $halt" true
check_part block_costs Program "$halt.block_costs().size" 1
check_part new_ant 'Ant, Program' "Ant($halt) == Ant($halt)" true
check_part spent 'Ant, Program' "Ant($halt).spent()" 0
check_part position 'Ant, Program' "Ant($halt).position()" 0
check_part stack 'Ant, Program' "Ant($halt).stack().size" 0
check_part memory 'Ant, Program' "Ant($halt).memory().size" 256
check_part run "Ant, Program, $world" 'run()' '0 actions, 1 spent, 999 left' "$(turns "$halt")"
check_part refusal Program 'refusal()' \
  "the jump at byte 0 doesn't land on the start of an instruction" '
fn refusal() -> Text {
  _ = Program.load([0x30, 0x01, 0x00]) catch error { return "{error}" }
  "none"
}'

# With no entrants, these never build the loader.
check_part new_tournament Tournament 'Tournament([], 3).ants.size' 0
check_part house_tournament Tournament 'Tournament.from_house([], 3).ants.size' 0
check_part play_round "Tournament, $world" 'play()' '0 actions, 1000 granted' "$(rounds '[]')"

# The calls for house rules.
check_part parse HouseRules "$rules == $rules" true
check_part sense_number HouseRules "$rules.sense_number(\"random\") else 0" 8
check_part action_number HouseRules "$rules.action_number(\"bite\") else 0" 6
check_part assemble_under 'HouseRules, assemble_under' "assemble_under(\"act bite\", $rules)[1]" 6
check_part house_block_costs 'HouseProgram, HouseRules' "$biter.block_costs()[0].cost" 31
check_part to_house 'HouseProgram, HouseRules, Program' "$halt.to_house() == $biter" false
check_part house_ant 'Ant, HouseProgram, HouseRules' "Ant.from_house($biter).fuel" 0

# A tournament's usual tools, which assemble and load an entry first.
check_part entry_blocks 'Program, assemble' \
  "$entry.block_costs().map(block => (block.offset, block.cost))" '[(0, 23)]'
check_part entry_ant 'Ant, Program, assemble' \
  "[Ant($entry)].map(ant => (ant.status, ant.position(), ant.fuel))" '[(suspended, 0, 0)]'
check_part entry_tournament 'Program, Tournament, assemble' \
  "Tournament([$entry, $entry], 3).ants.size" 6
check_part entry_turns "Ant, Program, assemble, $world" 'run()' \
  '43 actions, 989 spent, 11 left' "$(turns "$entry")"
check_part entry_rounds "Program, Tournament, assemble, $world" 'play()' \
  '258 actions, 1000 granted' "$(rounds "[$entry, $entry]")"

all_passed
