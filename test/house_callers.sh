#!/bin/sh
# A program can be proved and released whichever of the calls for house rules it uses, as in
# each_part.sh.

. test/support/caller.sh

rules='HouseRules.parse("act bite costs 30 takes 1")'
biter="HouseProgram.load([0x41, 6, 0x35], $rules)"

check_part parse HouseRules "$rules == $rules" true
check_part sense_number HouseRules "$rules.sense_number(\"random\") else 0" 8
check_part action_number HouseRules "$rules.action_number(\"bite\") else 0" 6
check_part assemble_under 'HouseRules, assemble_under' "assemble_under(\"act bite\", $rules)[1]" 6
check_part block_costs 'HouseProgram, HouseRules' "$biter.block_costs()[0].cost" 31
check_part to_house 'HouseProgram, HouseRules, Program' \
  "Program.load([0x35]).to_house() == $biter" false
check_part ant 'Ant, HouseProgram, HouseRules' "Ant.from_house($biter).fuel" 0
check_part tournament Tournament 'Tournament.from_house([], 3).ants.size' 0

[ "$failures" = 0 ]
