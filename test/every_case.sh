#!/bin/sh
# A caller that relies on all that a new feature could disturb is still proved and released. It
# names every case of each variant, lists its failures, and passes the package's functions as values.

. test/support/caller.sh

check_caller names_every_case "6 ants, jump, label, 3 actions" <<END
import local/antfuel { Action, AntId, AssemblyError, LoadError, Mistake, Program, Sense }
import local/antfuel { Tournament, Word, World, assemble }

data Field { actions: Int = 0 }

Field is World {
  fn sense(edit self, _ant: AntId, sense: Sense) -> Word {
    match sense {
      :food_here | :food_ahead | :carrying | :at_nest | :nest_bearing => 0
      :blocked_ahead | :scent_here | :scent_ahead | :random => 1
    }
  }

  fn act(edit self, _ant: AntId, action: Action) -> Bool {
    @actions += 1
    match action {
      :move | :turn_left | :turn_right => true
      :pick_up | :put_down | :mark => false
    }
  }
}

table kind_of_error(error: LoadError) -> Str {
  :empty or :too_large                                   => "size"
  :unknown_opcode(_) or :cut_short(_) or :bad_operand(_) => "instruction"
  :bad_jump(_) or :runs_off_end(_)                       => "jump"
}

table kind_of_mistake(mistake: Mistake) -> Str {
  :unknown_instruction or :wrong_operand_count or :bad_operand => "instruction"
  :bad_label or :repeated_label or :unknown_label              => "label"
  :too_large                                                   => "size"
  :stray_line_break                                            => "line"
}

fn load_all(sources: [Str]) -> List<Program> fails AssemblyError | LoadError {
  sources.map(assemble).map(Program.load)
}

fn set_up(programs: [Program]) -> Tournament fails nothing { Tournament(programs, 3) }

fn main() {
  var tournament = set_up(load_all([$walker, "sense random, halt"])), field = Field {}
  tournament.play_round(23, edit field)

  var refusals = List<Text>()
  _ = Program.load([0x02]) catch error { refusals.push(kind_of_error(error)) }
  _ = assemble("jump nowhere") catch error { refusals.push(kind_of_mistake(error.mistake)) }
  Console.print("{tournament.ants.size} ants, {refusals.join(", ")}, {field.actions} actions")
}
END

all_passed
