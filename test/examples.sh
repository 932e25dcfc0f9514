#!/bin/sh
# Every program in README.md is proved and released as it's shown, and prints what its comments say.

. test/support/caller.sh

count=$(grep -c '^```stet$' README.md) || exit 1
for number in $(seq "$count"); do
  example=$(awk -v wanted="$number" '/^```$/ { on = 0 } on; /^```stet$/ { on = ++seen == wanted }' README.md)
  check_caller "example_$number" "$(printf '%s\n' "$example" | sed -n 's|.*Console.print.*// ||p')" <<END
$example
END
done

all_passed
