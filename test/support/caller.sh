# For scripts that try the package from outside, as its users do. They start in the package's folder.
#
# The two folders' names are Stet's. test/ has scripts, which only `stet test --scripts` runs, and
# which aren't published. tests/ has .tests files, which go to the package's users.

package=$PWD
projects=$(mktemp -d)
trap 'rm -rf "$projects"' EXIT

# The text of the program that the callers load, and a world for those that give it turns.
walker='"go: act move, drop, jump go"'
counter='
data Counter { actions: Int = 0 }

Counter is World {
  fn sense(edit self, _ant: AntId, _sense: Sense) -> Word { 0 }

  fn act(edit self, _ant: AntId, _action: Action) -> Bool {
    @actions += 1
    true
  }
}'

# Usage: check_caller NAME OUTPUT <SOURCE
# Makes a new project that adds the package. It has to be proved, be released and print OUTPUT.
check_caller() {
  if release_and_run "$1" >"$projects/$1.log" 2>&1 && [ "$(cat "$projects/$1/printed")" = "$2" ]; then
    echo "ok: $1"
  else
    echo "FAILED: $1, which should be released and print: $2"
    cat "$projects/$1.log"
    touch "$projects/failed"
  fi
}

# A script ends with this, which waits for any callers that it started in the background.
all_passed() {
  wait
  [ ! -e "$projects/failed" ]
}

release_and_run() (
  source=$(cat)
  stet new "$projects/$1" tool empty >/dev/null &&
    cd "$projects/$1" &&
    stet add "$package" local/antfuel >/dev/null &&
    printf '%s\n' "$source" >src/main.stet &&
    stet prove &&
    stet release -o out/caller &&
    out/caller >printed &&
    cat printed
)
