// Loads an entry over and over, and keeps every load, so that README.md's figures for memory can be
// measured. Give it an entry's name and a count, and see how the process's peak grows with that:
//
//     stet build bench/memory.stet -o tmp/memory && /usr/bin/time -f '%M KiB' tmp/memory heaviest 100

import antfuel { Program, assemble }
import ./entrants { entrant_sources }

const tracker: [u8] = embed "../demo/entrants/tracker.ant"

type Entry = tracker | planner | called_twice | many_blocks | heaviest

fn Entry.source(self) -> Text {
  match self {
    :tracker => tracker.utf8_lossy()
    :planner => entrant_sources(1)[7]

    // A step for each byte, and a copy of them all for each call.
    :called_twice => "call a, call a, halt\na: push 0, {"load_at, ".repeat(65_500)}drop, ret"

    // The first loop keeps the stack out of registers, so each block after it takes seven steps.
    :many_blocks => "a: push 0, jump a, {"over, ret, ".repeat(32_764)}"

    // No instructions that we've found take more steps each than the fork's, and it's copied for
    // each chain of calls. The padding buys as many copies as loading allows, and adds its blocks.
    :heaviest => {
      fork = "fork: {"swap, jump_if stop, ".repeat(46)}\nstop: halt"
      code =
        "push 0, {"dup, ".repeat(46)}\n{callers(25, "inner")}inner: {callers(37, "fork")}{fork}"
      code + ", halt".repeat(65_536 - assemble(code).size)
    }
  }
}

// Each call can be skipped, so all are reached even if none returns.
fn callers(count: Size, callee: Str) -> Text {
  calls = List.filled_by(count, n => "dup, jump_if {callee}{n}, call {callee}\n{callee}{n}:\n")
  calls.join("") + "halt\n"
}

fn main() -> u8 {
  arguments = Env.args()
  if arguments is [name, digits]
      and Entry.from_name(name) is some(entry)
      and digits.parse_digits(10) is some(count) {
    bytes = assemble(entry.source())
    programs = List.filled_by(count, _ => Program.load(bytes))
    Console.print("{programs.size} loads of {bytes.size} bytes")
    return 0
  }

  Log.line("give one of {Entry.all} and a count")
  2
}
