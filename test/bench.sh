#!/bin/sh
# The bench's full games end with the digests that the owner gave.
set -eu

folder=$(mktemp -d)
trap 'rm -rf "$folder"' EXIT

stet build bench/main.stet -o "$folder/bench"
"$folder/bench" >"$folder/printed"
diff - "$folder/printed" <<END
10 fuel a turn: 17465500048067278850
100 fuel a turn: 10784558224382035129
1000 fuel a turn: 2807554464894739200
END
