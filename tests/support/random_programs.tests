// Makes sound programs at random. Plain random bytes rarely load, and those that do soon fault.

import antfuel { Action, Sense, assemble }
import random { Rng }
import ../../machine/instructions { Opcode }

const operators = "add sub mul div rem bit_and bit_or bit_xor shl shr equal less greater"
const edge_words = [0, 1, -1, 2, 31, 32, 255, 256, 2_147_483_647, -2_147_483_648]

// There are few, so that a program often uses one twice, and they include both ends of the memory.
const cells = [0, 255, 1, 2, 3]

fn cell(edit rng: Rng, choices: Int = cells.size) -> Int { cells[rng.below(choices)] }

pub fn random_program(edit rng: Rng) -> List<u8> { assemble(random_source(edit rng)) }

pub fn steady_program(edit rng: Rng) -> List<u8> { assemble(steady_source(edit rng)) }

pub fn forgetful_program(edit rng: Rng) -> List<u8> { assemble(forgetful_source(edit rng)) }

pub fn tricky_program(edit rng: Rng) -> List<u8> { assemble(tricky_source(edit rng)) }

pub fn random_source(edit rng: Rng) -> Text {
  // The stack starts nearly empty, nearly full or in between.
  var source = "push 1\n".repeat([0, 3, 40, 252][rng.below(4)])
  labels = rng.between(1, 16)
  for label in 0..labels {
    target = "l{rng.below(labels)}"
    source.add("l{label}: {statement(edit rng, target)}\n")
  }

  source.add(["jump l0", "jump l0", "halt", "ret"][rng.below(4)])
  source
}

// A program whose stack is equally deep at every label, so that it can be kept in registers. Each
// routine jumps within itself, and calls only later ones.
pub fn steady_source(edit rng: Rng) -> Text {
  var source = "{expression(edit rng, 0)}, push 1\n".repeat([0, 2, 2, 8, 22][rng.below(5)])
  routines = rng.between(1, 4)
  for routine in 0..routines {
    labels = rng.between(1, 6)
    for label in 0..labels {
      var line = statement(edit rng, "r{routine}_{rng.below(labels)}")
      if line.starts_with("call") or rng.chance(0.1) {
        line = "call r{rng.between(routine + 1, routines)}_0"
      }

      source.add("r{routine}_{label}: {balanced(edit rng, line)}\n")
    }

    source.add(if routine == 0 { "jump r0_0\n" } else { "ret\n" })
  }

  "push 5\n{source}r{routines}_0: ret"
}

// A program that senses, acts, calculates and calls, but usually keeps nothing between blocks.
pub fn forgetful_source(edit rng: Rng) -> Text {
  labels = rng.between(1, 6)
  lines = List.filled_by(labels, label => {
    ending = match rng.below(4) {
      0 => "drop, call rest"
      1 => "load_at, jump_if l{rng.below(labels)}"
      else => "{word_of(edit rng, "jump_if jump_unless")} l{rng.below(labels)}"
    }

    "l{label}: {expression(edit rng, rng.below(3))}, {ending}\n"
  })

  "{lines.join("")}jump l0\nrest: act mark, drop, ret"
}

// One block, made of the things that the translator folds together, between some words to work on
// and a branch. Half of the time the stack is too deep for the registers.
pub fn tricky_source(edit rng: Rng) -> Text {
  var source = if rng.chance(0.5) { "push 1, ".repeat(50) } else { "" }
  for target in cells[..3] { source.add("push {rng.below(4)}, store {target}, ") }
  for _ in 0..6 { source.add("push {rng.below(4)}, ") }
  parts = List.filled_by(rng.between(1, 8), _ => match rng.below(8) {
    0 | 1 => word_of(edit rng, "swap swap dup over")
    2 => "push {rng.below(4)}, {word_of(edit rng, "add less equal greater")}"
    3 => "push {rng.below(4)}, bit_and"
    4 => "{word_of(edit rng, "load store")} {cell(edit rng, 3)}"
    5 => "push {rng.below(4)}, push {cell(edit rng, 3)}, store_at"
    6 => "push 3, mul"
    else => word_of(edit rng, "load_at less sub drop")
  })

  "{source}jump a\na: {parts.join(", ")}, jump_if b, push 9\nb: halt"
}

// Adds what's needed for a statement to leave the stack as deep as it was.
fn balanced(edit rng: Rng, line: Str) -> Text {
  change = line.words().list().sum(word => {
    opcode = Opcode.from_name(word.trim_suffix(",")) else return 0
    Int(opcode.pushes) - opcode.pops
  })

  fix = List
    .filled_by(change.abs(), _ => {
      if change > 0 { word_of(edit rng, "add sub bit_xor drop") } else { expression(edit rng, 0) }
    })
    .join(", ")

  if line.contains("jump") { "{fix}, {line}" } else { "{line}, {fix}" }
}

// Most statements leave the stack as deep as it was, so that a program can run for a while.
fn statement(edit rng: Rng, target: Str) -> Text {
  match rng.below(21) {
    0..=3 => "{expression(edit rng, 2)}, store {cell(edit rng)}"
    4..=6 => "{expression(edit rng, 2)}, {word_of(edit rng, "jump_if jump_unless")} {target}"
    7 => "{expression(edit rng, 1)}, {expression(edit rng, 1)}, store_at"
    8 => "{expression(edit rng, 1)}, {word_of(edit rng, operators)}"
    9 => "{word_of(edit rng, "jump call call jump_if jump_unless")} {target}"
    10 => word_of(edit rng, "drop swap load_at store_at ret halt")
    11 => word_of(edit rng, operators)
    12 => "store {cell(edit rng)}"
    13 => "{expression(edit rng, 1)}, swap, drop"
    14 | 15 => expression(edit rng, 1)
    16 | 17 => "{shuffling(edit rng)}, {word_of(edit rng, "jump_if jump_unless")} {target}"
    else => juggling(edit rng)
  }
}

// Reorders and changes the words that were on the stack already, and adds one that's made from
// them.
fn shuffling(edit rng: Rng) -> Text {
  moves = ["swap", "swap", "push 1, add", "over, add", "dup, store 1", "store 2, swap, load 2"]
  endings = ["dup", "over", "over, over, less", "dup, push 3, less", "push 2, over, greater"]
  var parts = List.filled_by(rng.below(5), _ => moves[rng.below(moves.size)])
  parts.insert(rng.between(0, parts.size), endings[rng.below(endings.size)])
  if rng.chance(0.2) { parts.push("drop, swap") }
  parts.join(", ")
}

// Piles up words and works on them in any order, so that many are in flight in one block while the
// cells that they came from are overwritten.
fn juggling(edit rng: Rng) -> Text {
  var parts = List.filled_by(rng.between(1, 16), _ => expression(edit rng, 1))
  for _ in 0..rng.below(24) {
    parts.push(match rng.below(6) {
      0 | 1 => word_of(edit rng, "dup swap over drop load_at")
      2 => word_of(edit rng, operators)
      3 => "{word_of(edit rng, "load store store")} {cell(edit rng)}"
      4 => "push {cell(edit rng)}, store_at"
      else => expression(edit rng, 1)
    })
  }

  parts.join(", ")
}

// Code that adds one word to the stack.
fn expression(edit rng: Rng, depth: Int) -> Text {
  if depth > 0 and rng.chance(0.6) {
    operator = word_of(edit rng, operators)
    return "{expression(edit rng, depth - 1)}, {expression(edit rng, depth - 1)}, {operator}"
  }

  match rng.below(10) {
    0 | 1 => "push {rng.between(-3, 9)}"
    2 | 3 => "push {edge_words[rng.below(edge_words.size)]}"
    4..=6 => "load {cell(edit rng)}"
    7 => "sense {Sense.all[rng.below(Sense.all.size)].name}"
    8 => "act {Action.all[rng.below(Action.all.size)].name}"
    else => word_of(edit rng, "dup over")
  }
}

fn word_of(edit rng: Rng, choices: Str) -> Text {
  rng.choice(choices.words().list()) else panic("there are no choices")
}
