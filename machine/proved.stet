// The rules that are about several calls, or that depend on the world's own code. Each is a
// function that makes the real calls. This file is only here for its proofs, and the package's
// users can't import it.

import ./ant { Ant, Fuel, fares_in_one_way }
import ./instructions { Action, Sense, Word }
import ./processor { ask }
import ./program { HouseProgram }
import ./steps { Operation, Step }
import ./tournament { Tournament, have_equal_rules }
import ./world { AntId, World }

// A world that takes its answers from a list. A proof covers every list, and so whatever a real
// world might answer.
pub data Answers { words: List<Word> }

pub Answers is World {
  fn sense(edit self, _ant: AntId, _sense: Sense) -> Word { @words.pop() else 0 }

  fn act(edit self, _ant: AntId, _action: Action) -> Bool { (@words.pop() else 0) != 0 }

  fn house_sense(edit self, _ant: AntId, _number: u8, _words: [Word]) -> Word {
    @words.pop() else 0
  }

  fn house_act(edit self, _ant: AntId, _number: u8, _words: [Word]) -> Bool {
    (@words.pop() else 0) != 0
  }
}

// Many small helpings leave an ant just as their total would, and it makes the same requests, as
// long as the worlds give the same answers to the same requests.
pub fn helpings_make_no_difference(
  program: HouseProgram,
  helpings: [Fuel],
  edit world: Answers,
  edit other_world: Answers,
) -> (Ant, Ant) {
  proved require helpings.sum() <= Int.max_value()
  claim if result.0.is_answered_like(result.1) { result.0.has_fared_like(result.1) }

  var sipper = Ant.from_house(program), gulper = Ant.from_house(program)
  for index, helping in helpings {
    invariant sipper.granted == helpings[..index].sum() and sipper.ran_linked_code()

    sipper.run(helping, edit world)
  }

  gulper.run(helpings.sum(), edit other_world)
  proof if sipper.is_answered_like(gulper) { fares_in_one_way(sipper, gulper) }
  (sipper, gulper)
}

// So do rounds of any lengths, whatever the other ants do. An ant in a tournament fares as it would
// alone, given the same answers, so nobody else's fault can stop it, or cost it any fuel.
pub fn rivals_make_no_difference(
  entrants: [HouseProgram],
  ants_per_colony: Size,
  seed: u64,
  allowances: [Fuel],
  index: Size,
  edit world: Answers,
  edit other_world: Answers,
) -> (Ant, Ant) {
  proved require have_equal_rules(entrants)
  proved require index < entrants.size * ants_per_colony and allowances.sum() <= Int.max_value()
  claim if result.0.is_answered_like(result.1) { result.0.has_fared_like(result.1) }

  var tournament = Tournament.set_up(entrants, ants_per_colony, seed)
  for round, allowance in allowances {
    invariant tournament.granted == allowances[..round].sum()
    invariant index < tournament.ants.size and tournament.ants[index].ran_linked_code()

    tournament.play_round(allowance, edit world)
  }

  ant = tournament.ants[index]
  var alone = Ant.from_house(ant.program)
  alone.run(allowances.sum(), edit other_world)
  proof if ant.is_answered_like(alone) { fares_in_one_way(ant, alone) }
  (ant, alone)
}

// No program can make a turn panic, whatever the world answers. The world is only reached by way
// of `ask`, so the claims about who may call that cover all that it hears.
pub fn turn_never_panics(edit ant: Ant, allowance: Fuel, edit world: Answers) {
  require allowance <= Int.max_value() - ant.granted
  claim never panics
  claim Answers.sense.calls.size
      + Answers.act.calls.size
      + Answers.house_sense.calls.size
      + Answers.house_act.calls.size
    == ask.calls.size

  ant.run(allowance, edit world)
}

// Nor can one make a round panic.
pub fn round_never_panics(edit tournament: Tournament, allowance: Fuel, edit world: Answers) {
  require allowance <= Int.max_value() - tournament.granted
  claim never panics

  tournament.play_round(allowance, edit world)
}

// `ask` makes just the step's request, in this ant's name and with these words, and returns the
// world's answer.
pub fn request_is_passed_on(
  ant: AntId,
  operation: Operation,
  step: Step,
  words: [Word],
  edit world: Answers,
) -> Word {
  proved require operation.is_request()
  claim Answers.sense.calls.size
      + Answers.act.calls.size
      + Answers.house_sense.calls.size
      + Answers.house_act.calls.size
    == 1
  claim if operation is :sense {
    any Answers.sense(_, asker, sense) returned word {
      asker == ant and sense == step.sense and result == word
    }
  } else if operation is :act {
    any Answers.act(_, asker, action) returned did_work {
      asker == ant and action == step.action and result == i32(did_work)
    }
  } else if operation is :house_sense {
    any Answers.house_sense(_, asker, number, heard) returned word {
      asker == ant and number == step.number and heard == words and result == word
    }
  } else {
    any Answers.house_act(_, asker, number, heard) returned did_work {
      asker == ant and number == step.number and heard == words and result == i32(did_work)
    }
  }

  ask(ant, operation, step, words, edit world)
}
