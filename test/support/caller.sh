# For scripts that try the package from outside, as its users do. They start in the package's folder.

package=$PWD
projects=$(mktemp -d)
trap 'rm -rf "$projects"' EXIT
failures=0

# The text of the program that the callers load, and a world for those that give it turns.
walker='"go: act move, drop, jump go"'
counter='
data Counter { actions: Int = 0 }

Counter is World {
  fn sense(edit self, _ant: AntId, _sense: Sense) -> Word { 0 }

  fn act(edit self, _ant: AntId, _action: Action) -> Bool {
    @actions += 1
    true
  }
}'

# Usage: check_caller NAME OUTPUT <SOURCE
# Makes a new project that adds the package. It has to be proved, be released and print OUTPUT.
check_caller() {
  if release_and_run "$1" >"$projects/log" 2>&1 && [ "$(cat "$projects/$1/printed")" = "$2" ]; then
    echo "ok: $1"
  else
    echo "FAILED: $1, which should be released and print: $2"
    cat "$projects/log"
    failures=$((failures + 1))
  fi
}

release_and_run() (
  source=$(cat)
  stet new "$projects/$1" tool empty >/dev/null &&
    cd "$projects/$1" &&
    stet add "$package" local/antfuel >/dev/null &&
    printf '%s\n' "$source" >src/main.stet &&
    stet prove &&
    stet release -o out/caller &&
    out/caller >printed &&
    cat printed
)

# Usage: check_part NAME IMPORTS VALUE OUTPUT [DECLARATIONS]
check_part() {
  check_caller "$1" "$4" <<END
import local/antfuel { $2 }
${5-}

fn main() {
  value = $3
  Console.print("{value}")
}
END
}
