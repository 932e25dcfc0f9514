// Tries the rules in NOTES.md on generated programs, through the package's public names.

import antfuel { Ant, HouseProgram, Program, Tournament, assemble }
import random { Rng }
import sim
import tasks
import ../machine/helpers { Recorder, Request, Steady, has_stack_in_slots, has_state }
import ./houses { random_trial }
import ./model { House, Model, is_sound, order_of_turns }
import ./programs { forgetful_program, random_program, steady_program, tricky_program }

test "many small helpings reach the same state as their total" (seed: u64, helpings: List<u8>) {
  var rng = random.new(seed)
  program = Program.load(
    if each(false, true) { steady_program(edit rng) } else { random_program(edit rng) }
  )

  expect_helpings_like_total(Ant(program), helpings)
}

test "many small helpings reach the same state as their total under house rules" (
  seed: u64,
  helpings: List<u8>,
) {
  var rng = random.new(seed)
  trial = random_trial(edit rng)
  program = HouseProgram.load(trial.entries[rng.below(4)], trial.rules)
  expect_helpings_like_total(Ant.from_house(program), helpings)
}

fn expect_helpings_like_total(ant: Ant, helpings: [u8]) {
  var sipper = copy ant, sipper_world = Recorder {}
  for helping in helpings { sipper.run(helping, edit sipper_world) }
  for _ in 0..1000 { sipper.run(1, edit sipper_world) }

  var gulper = copy ant, gulper_world = Recorder {}
  gulper.run(helpings.sum(helping => Int(helping)) + 1000, edit gulper_world)
  expect sipper == gulper and sipper_world == gulper_world
}

test "many short rounds, in which the ants are sorted, reach the same state as one long one" (
  seed: u64,
) {
  var rng = random.new(seed), world = Steady {}
  entrants = [steady_program(edit rng), random_program(edit rng)].map(bytes => Program.load(bytes))
  var sippers = Tournament(entrants, 32), gulpers = Tournament(entrants, 32)
  for _ in 0..20 { sippers.play_round(rng.below(40), edit world) }
  gulpers.play_round(sippers.granted, edit world)
  expect sippers.ants == gulpers.ants
}

fn expect_alike(ant: Ant, model: Model) {
  expect ant.status == model.status and ant.position() == model.position
  expect ant.fuel == model.fuel
  expect ant.stack() == model.stack and ant.memory() == model.memory
}

// Runs a program on both machines, and compares them after every turn.
fn ant_checked_against_model(bytes: [u8], edit rng: Rng) -> Ant {
  checked_against(Model { bytes }, Ant(Program.load(bytes)), edit rng)
}

fn checked_against(take model: Model, take ant: Ant, edit rng: Rng) -> Ant {
  var ant_world = Recorder {}, model_world = Recorder {}
  for _ in 0..12 {
    allowance = rng.below(if rng.chance(0.5) { 10 } else { 800 })
    ant.run(allowance, edit ant_world)
    model.run(allowance, edit model_world)

    expect_alike(ant, model)
    expect ant_world == model_world
  }

  ant
}

test "an ant does and pays what one that's counted by the instruction does" (seed: u64) {
  var rng = random.new(seed)
  _ = ant_checked_against_model(random_program(edit rng), edit rng)
}

test "an ant whose stack is in registers does and pays what the model does" (seed: u64) {
  var rng = random.new(seed)
  _ = ant_checked_against_model(steady_program(edit rng), edit rng)
}

test "an ant whose instructions are folded into each other does and pays what the model does" (
  seed: u64,
) {
  var rng = random.new(seed)
  for _ in 0..20 {
    _ = ant_checked_against_model(tricky_program(edit rng), edit rng)
  }
}

test "an ant that borrows its registers does and pays what the model does" (seed: u64) {
  var rng = random.new(seed)
  _ = ant_checked_against_model(forgetful_program(edit rng), edit rng)
}

test "under house rules, an ant of any kind does, pays and tells the world what the model does" (
  seed: u64,
) {
  var rng = random.new(seed)
  trial = random_trial(edit rng)
  for bytes in trial.entries {
    program = HouseProgram.load(bytes, trial.rules)
    _ = checked_against(Model { bytes, house: trial.house }, Ant.from_house(program), edit rng)
  }
}

test "the programs that are compared with the model are translated in every way" {
  var rng = random.new(1), random_count = 0, steady_count = 0, stateful_count = 0
  for _ in 0..100 {
    random_count += Int(has_stack_in_slots(Program.load(random_program(edit rng)).to_house()))
    steady_count += Int(has_stack_in_slots(Program.load(steady_program(edit rng)).to_house()))
    stateful_count += Int(has_state(Program.load(forgetful_program(edit rng)).to_house()))
  }

  expect random_count <= 60 and steady_count >= 75 and stateful_count <= 40
}

test "the programs that are compared with the model end in every way" {
  var endings = Map<Text, Int>()
  for seed in 0..1000 {
    var rng = random.new(u64(seed))
    endings.increment(match ant_checked_against_model(random_program(edit rng), edit rng).status {
      :suspended => "suspended"
      :halted => "halted"
      :faulted(fault, _) => fault.name
    })
  }

  expect endings.size == 6 and endings.all((_, count) => count >= 5)
  expect endings.get("suspended") is some(count) and count >= 250
}

const recursive = """
  top:  sense random, call down, drop, jump top
  down: dup, jump_unless done, push 1, sub, call down
  done: ret
  """

// The sizes and allowances fall on both sides of where a round starts to sort its ants, and of
// where it takes them in several groups.
test "a tournament goes as it would if each ant were counted by the instruction, in turn" (
  seed: u64,
) {
  var rng = random.new(seed)
  entrants = [
    steady_program(edit rng),
    random_program(edit rng),
    forgetful_program(edit rng),
    assemble(recursive),
  ]
  programs = entrants.map(bytes => Program.load(bytes))
  tournament = Tournament(programs, colony_size(edit rng), seed)
  expect_tournament_like_models(tournament, entrants, House {}, seed, edit rng)
}

test "a tournament under house rules goes as its ants' models do, in turn" (seed: u64) {
  expect_house_tournament_like_models(seed, has_scales: false)
}

test "a tournament under scaled prices goes as its ants' models do, in turn" (seed: u64) {
  expect_house_tournament_like_models(seed, has_scales: true)
}

fn expect_house_tournament_like_models(seed: u64, has_scales: Bool) {
  var rng = random.new(seed)
  trial = random_trial(edit rng, has_scales: has_scales)
  programs = trial.entries.map(bytes => HouseProgram.load(bytes, trial.rules))
  tournament = Tournament.from_house(programs, colony_size(edit rng), seed)
  expect_tournament_like_models(tournament, trial.entries, trial.house, seed, edit rng)
}

fn colony_size(edit rng: Rng) -> Size { [2, 16, 16, 70][rng.below(4)] }

fn expect_tournament_like_models(
  take tournament: Tournament,
  entries: [List<u8>],
  house: House,
  seed: u64,
  edit rng: Rng,
) {
  var models =
    tournament.ants.map(ant => Model { bytes: entries[ant.id.colony], house, id: ant.id })
  var ants_world = Recorder {}, models_world = Recorder {}
  for round in 1..=6 {
    allowance = if rng.chance(0.2) { rng.below(300) } else { rng.below(50) }
    tournament.play_round(allowance, edit ants_world)
    for index in order_of_turns(seed, round, models.size) {
      models[index].run(allowance, edit models_world)
    }

    for index, ant in tournament.ants { expect_alike(ant, models[index]) }
    expect ants_world == models_world
  }
}

// Runs ants that differ only in the answers that they get, and compares each pair after every turn.
// A model has no scratch, so it holds just what can be read of its ant, and the open calls.
fn expect_equal_as_models_are(bytes: [u8], allowances: [Int]) {
  count = 6
  var ants = List.filled(count, Ant(Program.load(bytes)))
  var models = List.filled(count, Model { bytes })
  var ant_worlds = List.filled_by(count, head_start => Recorder {
    requests: List.filled(head_start, Request.acted(ants[0].id, :move)),
  })

  var model_worlds = copy ant_worlds
  for allowance in allowances {
    for i in 0..count {
      ants[i].run(allowance, edit ant_worlds[i])
      models[i].run(allowance, edit model_worlds[i])
      if models[i].status is not :suspended { models[i].returns.clear() }
    }

    for i in 0..count {
      for j in 0..count { expect (ants[i] == ants[j]) == (models[i] == models[j]) }
    }
  }
}

test "ants are equal just when they read alike and have the same calls to return from" (seed: u64) {
  var rng = random.new(seed)
  for bytes in [random_program(edit rng), steady_program(edit rng), forgetful_program(edit rng)] {
    expect_equal_as_models_are(bytes, List.filled_by(6, _ => rng.below(150)))
  }
}

// Random programs seldom bring two ants to one place, for the same fuel, by different calls.
test "ants in a routine are equal just when their models are, however they came there and will end" {
  opening = each("", "push 7, store 0,", "push 1, ".repeat(50) + "drop, ".repeat(50))
  (one_way, other_way) = each(
    ("call f, halt", "call f, halt"),
    ("call inner, halt", "call inner, halt"),  // Only their outer calls differ.
    ("call f, halt", "push 0, drop, jump f"),  // Only one has a call open.
  )

  work = each("", "sense random,", "sense random, store 255,", "sense random, jump g\ng: drop,")
  ending = each("halt", "ret", "drop, drop, halt", "jump f", "call f, halt")
  source = """
    {opening} sense random, jump_if b, {one_way}
    b: {other_way}
    inner: call f, ret
    f: {work} {ending}
    """

  expect_equal_as_models_are(assemble(source), List.filled(130, 1) + [2000])
}

fn expect_loaded_only_if_sound(bytes: [u8]) {
  program = Program.load(bytes) catch _ {
    expect not is_sound(bytes)
    return
  }

  expect is_sound(bytes)
  var ant = Ant(program), world = Recorder {}
  ant.run(500, edit world)
}

test "any bytes are loaded exactly when they're sound" (bytes: List<u8>) {
  expect_loaded_only_if_sound(bytes)
}

test "a damaged program is loaded exactly when it's still sound" (seed: u64) {
  var rng = random.new(seed)
  bytes = random_program(edit rng)
  for _ in 0..10 {
    var damaged = copy bytes
    at = bytes.size - 1 - rng.below(min(bytes.size, 100))
    damaged[at] = if rng.chance(0.5) { u8(rng.below(0x43)) } else { damaged[at] +% 1 }
    expect_loaded_only_if_sound(damaged)
    expect_loaded_only_if_sound(bytes[..at])
  }
}

test "a program is loaded exactly when it's sound and the house rules allow all of it" (seed: u64) {
  var rng = random.new(seed)
  trial = random_trial(edit rng, has_bans: true)
  for bytes in trial.entries {
    var damaged = copy bytes
    damaged[rng.below(bytes.size)] +%= 1
    for entry in [copy bytes, damaged] {
      _ = HouseProgram.load(entry, trial.rules) catch _ {
        expect not is_sound(entry, trial.house)
        continue
      }

      expect is_sound(entry, trial.house)
    }
  }
}

test "fuel past an ant's limit is refused with a panic, and fuel up to it isn't" (left: u16) {
  sim.allow_panics(2)
  program = Program.load(assemble("halt"))
  excess = each(0, 1)
  allowances = [Int.max_value() - left, Int(left) + excess]
  in_turns = did_panic(() => {
    var ant = Ant(program), world = Steady {}
    for allowance in allowances { ant.run(allowance, edit world) }
  })

  in_rounds = did_panic(() => {
    var tournament = Tournament([program], 2), world = Steady {}
    for allowance in allowances { tournament.play_round(allowance, edit world) }
  })

  expect in_turns == (excess > 0) and in_rounds == (excess > 0)
}

fn did_panic(work: concurrent fn()) -> Bool {
  tasks.isolated(work) catch _ { return true }
  false
}
