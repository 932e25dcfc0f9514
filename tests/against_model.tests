// Runs random programs, alone and in tournaments, and compares each turn with the model.

import antfuel { Ant, HouseProgram, Program, Tournament, assemble }
import random { Rng }
import ../machine/helpers { Recorder, has_stack_in_slots, has_state }
import ./support/random_rules { random_trial }
import ./support/model { House, Model, order_of_turns }
import ./support/random_programs {
  forgetful_program, random_program, steady_program, tricky_program,
}

fn expect_alike(ant: Ant, model: Model) {
  expect ant.status == model.status and ant.position() == model.position
  expect ant.fuel == model.fuel
  expect ant.stack() == model.stack and ant.memory() == model.memory
}

// Runs a program on both machines, and compares them after every turn.
fn ant_checked_against_model(bytes: [u8], edit rng: Rng) -> Ant {
  checked_against(Model { bytes }, Ant(Program.load(bytes)), edit rng)
}

fn checked_against(take model: Model, take ant: Ant, edit rng: Rng) -> Ant {
  var ant_world = Recorder {}, model_world = Recorder {}
  for _ in 0..12 {
    allowance = rng.below(if rng.chance(0.5) { 10 } else { 800 })
    ant.run(allowance, edit ant_world)
    model.run(allowance, edit model_world)

    expect_alike(ant, model)
    expect ant_world == model_world
  }

  ant
}

test "an ant does and pays what one that's counted by the instruction does" (seed: u64) {
  var rng = random.new(seed)
  _ = ant_checked_against_model(random_program(edit rng), edit rng)
}

test "an ant whose stack is in registers does and pays what the model does" (seed: u64) {
  var rng = random.new(seed)
  _ = ant_checked_against_model(steady_program(edit rng), edit rng)
}

test "an ant whose instructions are folded into each other does and pays what the model does" (
  seed: u64,
) {
  var rng = random.new(seed)
  for _ in 0..20 {
    _ = ant_checked_against_model(tricky_program(edit rng), edit rng)
  }
}

test "an ant that borrows its registers does and pays what the model does" (seed: u64) {
  var rng = random.new(seed)
  _ = ant_checked_against_model(forgetful_program(edit rng), edit rng)
}

test "under house rules, an ant of any kind does, pays and tells the world what the model does" (
  seed: u64,
) {
  var rng = random.new(seed)
  trial = random_trial(edit rng)
  for bytes in trial.entries {
    program = HouseProgram.load(bytes, trial.rules)
    _ = checked_against(Model { bytes, house: trial.house }, Ant.from_house(program), edit rng)
  }
}

test "the programs that are compared with the model are translated in every way" {
  var rng = random.new(1), random_count = 0, steady_count = 0, stateful_count = 0
  for _ in 0..100 {
    random_count += Int(has_stack_in_slots(Program.load(random_program(edit rng)).to_house()))
    steady_count += Int(has_stack_in_slots(Program.load(steady_program(edit rng)).to_house()))
    stateful_count += Int(has_state(Program.load(forgetful_program(edit rng)).to_house()))
  }

  expect random_count <= 60 and steady_count >= 75 and stateful_count <= 40
}

test "the programs that are compared with the model end in every way" {
  var endings = Map<Text, Int>()
  for seed in 0..1000 {
    var rng = random.new(u64(seed))
    endings.increment(match ant_checked_against_model(random_program(edit rng), edit rng).status {
      :suspended => "suspended"
      :halted => "halted"
      :faulted(fault, _) => fault.name
    })
  }

  expect endings.size == 6 and endings.all((_, count) => count >= 5)
  expect endings.get("suspended") is some(count) and count >= 250
}

test "the random entries make each kind of new request, however they're translated" {
  var rng = random.new(1), kinds = Set<(Text, Bool, Bool, Int)>()
  for _ in 0..100 {
    trial = random_trial(edit rng)
    for program in trial.entries.map(bytes => HouseProgram.load(bytes, trial.rules)) {
      var ant = Ant.from_house(program), world = Recorder {}
      ant.run(2000, edit world)
      for request in world.requests {
        (kind, count) = match request {
          :house_sensed(_, _, words) => ("sense", words.size)
          :house_acted(_, _, words) => ("act", words.size)
          :sensed(_, _) | :acted(_, _) => continue
        }

        kinds.add((kind, has_stack_in_slots(program), has_state(program), count))
      }
    }
  }

  // A stack that isn't in the slots is state, so there are three ways to be translated.
  expect kinds.size == 2 * 3 * 3
}

const recursive = """
  top:  sense random, call down, drop, jump top
  down: dup, jump_unless done, push 1, sub, call down
  done: ret
  """

// The sizes and allowances fall on both sides of where a round starts to sort its ants, and of
// where it takes them in several groups.
test "a tournament goes as it would if each ant were counted by the instruction, in turn" (
  seed: u64,
) {
  var rng = random.new(seed)
  entrants = [
    steady_program(edit rng),
    random_program(edit rng),
    forgetful_program(edit rng),
    assemble(recursive),
  ]
  programs = entrants.map(bytes => Program.load(bytes))
  tournament = Tournament(programs, colony_size(edit rng), seed)
  expect_tournament_like_models(tournament, entrants, House {}, seed, edit rng)
}

test "a tournament under house rules goes as its ants' models do, in turn" (seed: u64) {
  expect_house_tournament_like_models(seed, has_scales: false)
}

test "a tournament under scaled prices goes as its ants' models do, in turn" (seed: u64) {
  expect_house_tournament_like_models(seed, has_scales: true)
}

fn expect_house_tournament_like_models(seed: u64, has_scales: Bool) {
  var rng = random.new(seed)
  trial = random_trial(edit rng, has_scales: has_scales)
  programs = trial.entries.map(bytes => HouseProgram.load(bytes, trial.rules))
  tournament = Tournament.from_house(programs, colony_size(edit rng), seed)
  expect_tournament_like_models(tournament, trial.entries, trial.house, seed, edit rng)
}

fn colony_size(edit rng: Rng) -> Size { [2, 16, 16, 70][rng.below(4)] }

fn expect_tournament_like_models(
  take tournament: Tournament,
  entries: [List<u8>],
  house: House,
  seed: u64,
  edit rng: Rng,
) {
  var models =
    tournament.ants.map(ant => Model { bytes: entries[ant.id.colony], house, id: ant.id })
  var ants_world = Recorder {}, models_world = Recorder {}
  for round in 1..=6 {
    allowance = if rng.chance(0.2) { rng.below(300) } else { rng.below(50) }
    tournament.play_round(allowance, edit ants_world)
    for index in order_of_turns(seed, round, models.size) {
      models[index].run(allowance, edit models_world)
    }

    for index, ant in tournament.ants { expect_alike(ant, models[index]) }
    expect ants_world == models_world
  }
}
