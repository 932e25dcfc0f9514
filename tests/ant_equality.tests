// When two ants are equal.

import antfuel { Ant, AntId, Program, Word, assemble }
import random
import ../machine/helpers { Recorder, Request, Steady, ant_after, halt_under, program_of }
import ./support/model { Model }
import ./support/random_programs { forgetful_program, random_program, steady_program }

// The tests of helpings compare ants with `==`, so it mustn't overlook anything.
test "ants aren't equal if they differ in only one way" {
  source = "sense random, store 0, halt"
  expect ant_after(source) == ant_after(source)

  var other = Ant(program_of(source)), recorder = Recorder { requests: [:acted(other.id, :move)] }
  other.run(10_000, edit recorder)
  expect other.memory() != ant_after(source).memory() and other != ant_after(source)

  expect ant_after(source, 1) != ant_after(source, 2)
  expect Ant(program_of(source)) != Ant(program_of(source), AntId { colony: 1, number: 0 })
  expect Ant(program_of("push 1, halt")) != Ant(program_of("push 2, halt"))
}

fn ant_answered(answer: Word, source: Str, fuel: Int) -> Ant {
  var ant = Ant(program_of(source)), world = Steady { answer }
  ant.run(fuel, edit world)
  ant
}

test "ants are equal if their different answers have left no trace" {
  (source, fuel) = each(
    ("push 7, store 0, sense random, drop, halt", 10),
    ("go: sense random, sense random, sub, store 0, jump go", 15),
  )

  expect ant_answered(3, source, fuel) == ant_answered(5, source, fuel)
}

const two_callers = "sense random, jump_if b, call f, halt\nb: call f, halt\n"

test "suspended ants are unequal if they'll return to different places" {
  ants = [0, 1].map(answer => ant_answered(i32(answer), "{two_callers}f: act move, drop, ret", 11))
  for ant in ants {
    expect ant.status == :suspended and ant.position() == 13
    expect ant.fuel == 0 and ant.stack().is_empty()
  }

  expect ants[0] != ants[1]
}

test "stopped ants are equal whichever calls they had open" {
  ants = [0, 1].map(answer => ant_answered(i32(answer), "{two_callers}f: halt", 12))
  expect ants.all(ant => ant.status == :halted and ant.position() == 13)
  expect ants[0] == ants[1]
}

test "programs and their ants are only equal under equal rules, even rules that they don't use" {
  plain = Program.load(assemble("halt"))
  same = halt_under(each("", "price add 1 ; as ever"))
  other = halt_under(each("price add 2", "ban add", "sense hour costs 1 takes 0"))
  expect plain.to_house() == same and Ant(plain) == Ant.from_house(same)
  expect other != plain.to_house() and other != same and Ant.from_house(other) != Ant(plain)
}

// Runs ants that differ only in the answers that they get, and compares each pair after every turn.
// A model has no scratch, so it holds just what can be read of its ant, and the open calls.
fn expect_equal_as_models_are(bytes: [u8], allowances: [Int]) {
  count = 6
  var ants = List.filled(count, Ant(Program.load(bytes)))
  var models = List.filled(count, Model { bytes })
  var ant_worlds = List.filled_by(count, head_start => Recorder {
    requests: List.filled(head_start, Request.acted(ants[0].id, :move)),
  })

  var model_worlds = copy ant_worlds
  for allowance in allowances {
    for i in 0..count {
      ants[i].run(allowance, edit ant_worlds[i])
      models[i].run(allowance, edit model_worlds[i])
      if models[i].status is not :suspended { models[i].returns.clear() }
    }

    for i in 0..count {
      for j in 0..count { expect (ants[i] == ants[j]) == (models[i] == models[j]) }
    }
  }
}

test "ants are equal just when they read alike and have the same calls to return from" (seed: u64) {
  var rng = random.new(seed)
  for bytes in [random_program(edit rng), steady_program(edit rng), forgetful_program(edit rng)] {
    expect_equal_as_models_are(bytes, List.filled_by(6, _ => rng.below(150)))
  }
}

// Random programs seldom bring two ants to one place, for the same fuel, by different calls.
test "ants in a routine are equal just when their models are, however they came there and will end" {
  opening = each("", "push 7, store 0,", "push 1, ".repeat(50) + "drop, ".repeat(50))
  (one_way, other_way) = each(
    ("call f, halt", "call f, halt"),
    ("call inner, halt", "call inner, halt"),  // Only their outer calls differ.
    ("call f, halt", "push 0, drop, jump f"),  // Only one has a call open.
  )

  work = each("", "sense random,", "sense random, store 255,", "sense random, jump g\ng: drop,")
  ending = each("halt", "ret", "drop, drop, halt", "jump f", "call f, halt")
  source = """
    {opening} sense random, jump_if b, {one_way}
    b: {other_way}
    inner: call f, ret
    f: {work} {ending}
    """

  expect_equal_as_models_are(assemble(source), List.filled(130, 1) + [2000])
}
