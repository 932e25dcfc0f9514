#!/bin/sh
# A tournament's tools can each be proved and released, whether or not they give an ant a turn.

. test/support/caller.sh

check_caller assembles "41 00 02 30 00 00" <<END
import local/antfuel { assemble }

fn main() { Console.print(assemble($walker).map(byte => byte.hex(2)).join(" ")) }
END

check_caller lists_blocks "byte 0 costs 23" <<END
import local/antfuel { Program, assemble }

fn main() {
  for block in Program.load(assemble($walker)).block_costs() {
    Console.print("byte {block.offset} costs {block.cost}")
  }
}
END

check_caller refuses_an_entry \
  "the jump at byte 0 doesn't land on the start of an instruction" <<END
import local/antfuel { Program }

fn main() {
  _ = Program.load([0x30, 0x01, 0x00]) catch error { Console.print("{error}") }
}
END

check_caller makes_an_ant "suspended at byte 0 with 0 fuel" <<END
import local/antfuel { Ant, Program, assemble }

fn main() {
  ant = Ant(Program.load(assemble($walker)))
  Console.print("{ant.status} at byte {ant.position()} with {ant.fuel} fuel")
}
END

check_caller sets_up_a_tournament "6 ants" <<END
import local/antfuel { Program, Tournament, assemble }

fn main() {
  program = Program.load(assemble($walker))
  tournament = Tournament([program, program], ants_per_colony: 3)
  Console.print("{tournament.ants.size} ants")
}
END

check_caller runs_a_lone_ant "43 actions, 989 spent, 11 left" <<END
import local/antfuel { Action, Ant, AntId, Program, Sense, Word, World, assemble }
$counter

fn main() {
  var ant = Ant(Program.load(assemble($walker))), counter = Counter {}
  for _ in 0..100 { ant.run(10, edit counter) }
  Console.print("{counter.actions} actions, {ant.spent()} spent, {ant.fuel} left")
}
END

check_caller plays_a_tournament "258 actions" <<END
import local/antfuel { Action, AntId, Program, Sense, Tournament, Word, World, assemble }
$counter

fn main() {
  program = Program.load(assemble($walker))
  var tournament = Tournament([program, program], ants_per_colony: 3), counter = Counter {}
  for _ in 0..100 { tournament.play_round(10, edit counter) }
  Console.print("{counter.actions} actions")
}
END

# This relies on all that a new feature could disturb: it names every case of each variant, lists
# its failures, and passes the package's functions as values.
check_caller names_every_case "6 ants, jump, label, 3 actions" <<END
import local/antfuel { Action, AntId, AssemblyError, LoadError, Mistake, Program, Sense }
import local/antfuel { Tournament, Word, World, assemble }

data Field { actions: Int = 0 }

Field is World {
  fn sense(edit self, _ant: AntId, sense: Sense) -> Word {
    match sense {
      :food_here | :food_ahead | :carrying | :at_nest | :nest_bearing => 0
      :blocked_ahead | :scent_here | :scent_ahead | :random => 1
    }
  }

  fn act(edit self, _ant: AntId, action: Action) -> Bool {
    @actions += 1
    match action {
      :move | :turn_left | :turn_right => true
      :pick_up | :put_down | :mark => false
    }
  }
}

table kind_of_error(error: LoadError) -> Str {
  :empty or :too_large                                   => "size"
  :unknown_opcode(_) or :cut_short(_) or :bad_operand(_) => "instruction"
  :bad_jump(_) or :runs_off_end(_)                       => "jump"
}

table kind_of_mistake(mistake: Mistake) -> Str {
  :unknown_instruction or :wrong_operand_count or :bad_operand => "instruction"
  :bad_label or :repeated_label or :unknown_label              => "label"
  :too_large                                                   => "size"
  :stray_line_break                                            => "line"
}

fn load_all(sources: [Str]) -> List<Program> fails AssemblyError | LoadError {
  sources.map(assemble).map(Program.load)
}

fn set_up(programs: [Program]) -> Tournament fails nothing { Tournament(programs, 3) }

fn main() {
  var tournament = set_up(load_all([$walker, "sense random, halt"])), field = Field {}
  tournament.play_round(23, edit field)

  var refusals = List<Text>()
  _ = Program.load([0x02]) catch error { refusals.push(kind_of_error(error)) }
  _ = assemble("jump nowhere") catch error { refusals.push(kind_of_mistake(error.mistake)) }
  Console.print("{tournament.ants.size} ants, {refusals.join(", ")}, {field.actions} actions")
}
END

[ "$failures" = 0 ]
