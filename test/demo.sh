#!/bin/sh
# The demo says whose entry it can't use, and plays nothing. Its entries are built into it, so this
# spoils them in a copy of the package.
set -eu

package=$PWD
copy=$(mktemp -d)
trap 'rm -rf "$copy"' EXIT
cp -R package.stet antfuel.stet machine demo "$copy"
cd "$copy"

# Usage: check_refusal ENTRY REASON FILE...
# Puts the entry in each of the files. All of those have to be named, and no others.
check_refusal() {
  entry=$1 reason=$2
  shift 2
  cp "$package"/demo/entrants/* demo/entrants
  for file; do echo "$entry" >"demo/entrants/$file"; done
  stet build demo/main.stet --dev -o spoiled

  status=0
  ./spoiled >printed 2>logged || status=$?
  for file; do echo "$file: $reason"; done | diff - logged
  diff /dev/null printed
  [ "$status" = 1 ]
}

# Any entry may be refused, by the assembler or by the loader, and so may several at once.
for file in $(ls demo/entrants); do
  check_refusal 'jump nowhere' "line 1: there's no such label" "$file"
  check_refusal 'push 1' 'the last instruction, at byte 0, has to be jump, ret or halt' "$file"
done

check_refusal '; Nothing yet.' 'the program is empty' dreamer.ant tracker.ant
