#!/bin/sh
# An importer can prove all of the package's claims, as `stet add` suggests, with no world of its
# own. This takes about a minute. Run it from the package's folder.
set -eu

package=$PWD
project=$(mktemp -d)
trap 'rm -rf "$project"' EXIT

cd "$project"
stet new . tool empty >/dev/null
stet add "$package" local/antfuel >/dev/null
stet prove deps
