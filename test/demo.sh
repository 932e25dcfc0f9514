#!/bin/sh
# The demo says whose entry it can't use, and plays nothing. Its entries are built into it, so this
# spoils them in a copy of the package.
set -eu

copy=$(mktemp -d)
trap 'rm -rf "$copy"' EXIT
cp -R package.stet antfuel.stet machine demo "$copy"
cd "$copy"

# Usage: check_refusal FILE ENTRY REASON
check_refusal() {
  mv "demo/entrants/$1" kept
  echo "$2" >"demo/entrants/$1"
  stet build demo/main.stet --dev -o spoiled
  mv kept "demo/entrants/$1"

  status=0
  ./spoiled >printed 2>logged || status=$?
  echo "$1: $3" | diff - logged
  diff /dev/null printed
  [ "$status" = 1 ]
}

check_refusal hoarder.ant 'jump nowhere' "line 1: there's no such label"
check_refusal hoarder.ant 'push 1' 'the last instruction, at byte 0, has to be jump, ret or halt'
