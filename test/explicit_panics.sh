#!/bin/sh
# A program that gives turns is released under `must only panic explicitly`, if it tests the fuel as
# README.md shows.

. test/support/caller.sh

example=$(sed -n '/^must only panic explicitly$/,/^```$/p' README.md | sed '$d')
[ -n "$example" ] || { echo "README.md shows no such program"; exit 1; }

# Each of these leaves out the other half of the example.
check_caller plays_a_tournament "258 actions" <<END
$(printf '%s\n' "$example" | sed '/^fn run_alone/,/^}/d; /run_alone/d')
END

check_caller runs_a_lone_ant "43 actions" <<END
$(printf '%s\n' "$example" | sed '/^fn play_tournament/,/^}/d; /play_tournament/d')
END

[ "$failures" = 0 ]
