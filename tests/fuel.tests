// How an ant's fuel is divided makes no difference, and there's a limit on its total.

import antfuel { Ant, HouseProgram, Program, Tournament, assemble }
import random
import sim
import tasks
import ../machine/helpers { Recorder, Steady }
import ./support/random_programs { random_program, steady_program }
import ./support/random_rules { random_trial }

test "many small helpings reach the same state as their total" (seed: u64, helpings: List<u8>) {
  var rng = random.new(seed)
  program = Program.load(
    if each(false, true) { steady_program(edit rng) } else { random_program(edit rng) }
  )

  expect_helpings_like_total(Ant(program), helpings)
}

test "many small helpings reach the same state as their total under house rules" (
  seed: u64,
  helpings: List<u8>,
) {
  var rng = random.new(seed)
  trial = random_trial(edit rng)
  program = HouseProgram.load(trial.entries[rng.below(4)], trial.rules)
  expect_helpings_like_total(Ant.from_house(program), helpings)
}

fn expect_helpings_like_total(ant: Ant, helpings: [u8]) {
  var sipper = copy ant, sipper_world = Recorder {}
  for helping in helpings { sipper.run(helping, edit sipper_world) }
  for _ in 0..1000 { sipper.run(1, edit sipper_world) }

  var gulper = copy ant, gulper_world = Recorder {}
  gulper.run(helpings.sum(helping => Int(helping)) + 1000, edit gulper_world)
  expect sipper == gulper and sipper_world == gulper_world
}

test "many short rounds, in which the ants are sorted, reach the same state as one long one" (
  seed: u64,
) {
  var rng = random.new(seed), world = Steady {}
  entrants = [steady_program(edit rng), random_program(edit rng)].map(bytes => Program.load(bytes))
  var sippers = Tournament(entrants, 32), gulpers = Tournament(entrants, 32)
  for _ in 0..20 { sippers.play_round(rng.below(40), edit world) }
  gulpers.play_round(sippers.granted, edit world)
  expect sippers.ants == gulpers.ants
}

test "fuel past an ant's limit is refused with a panic, and fuel up to it isn't" (left: u16) {
  sim.allow_panics(2)
  program = Program.load(assemble("halt"))
  excess = each(0, 1)
  allowances = [Int.max_value() - left, Int(left) + excess]
  in_turns = did_panic(() => {
    var ant = Ant(program), world = Steady {}
    for allowance in allowances { ant.run(allowance, edit world) }
  })

  in_rounds = did_panic(() => {
    var tournament = Tournament([program], 2), world = Steady {}
    for allowance in allowances { tournament.play_round(allowance, edit world) }
  })

  expect in_turns == (excess > 0) and in_rounds == (excess > 0)
}

fn did_panic(work: concurrent fn()) -> Bool {
  tasks.isolated(work) catch _ { return true }
  false
}
