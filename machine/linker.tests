import random
import ../tests/support/random_programs { random_program, steady_program }
import ./program { Program }
import ./helpers { has_stack_in_slots, has_state, program_of }

fn is_in_slots(source: Str) -> Bool { has_stack_in_slots(program_of(source).loaded) }

test "the stack is kept in registers if its depth is known on every path, and isn't great" {
  expect is_in_slots("again: call two, push 1, call two, drop, jump again\ntwo: push 2, drop, ret")
  expect is_in_slots("push 1,".repeat(48) + "halt")
  expect not is_in_slots("push 1,".repeat(49) + "halt")
  expect not is_in_slots("again: push 1, jump again")
}

test "calls that would multiply a program's size aren't laid out one by one" {
  doubling = List.filled_by(60, n => "f{n}: call f{n + 1}, call f{n + 1}, ret\n").join("")
  expect program_of(doubling + "f60: ret").loaded.parts.code.steps.size == 181
}

test "a program has state if it writes its memory, or leaves a block with words on its stack" {
  expect not has_state(
    program_of("a: sense random, load 3, less, jump_if a, call b, halt\nb: ret").loaded
  )
  source = each("push 1, store 0", "push 1, dup, store_at", "push 1", "push 1, jump a\na: drop")
  expect has_state(program_of("{source}, halt").loaded)
}

test "padding a program doesn't buy it many more copies of its blocks" {
  doubling = List.filled_by(15, n => "f{n}: call f{n + 1}, call f{n + 1}, ret\n").join("")
  expect not is_in_slots(doubling + "f15: ret" + ", halt".repeat(20_000))
}

test "a link leads on through its block for free, or to the start of a block at its cost" (
  seed: u64,
) {
  var rng = random.new(seed)
  program = Program.load(
    if each(false, true) { steady_program(edit rng) } else { random_program(edit rng) }
  )
  steps = program.loaded.parts.code.steps
  var entries: List<Link> = [program.loaded.parts.code.entry]
  for index, step in steps {
    if step.ends_block {
      entries.extend([step.if_true, step.if_false])
    } else {
      expect step.test.limit == i32.min_value() and steps[index + 1].block == step.block
      expect step.if_false == Link(index + 1, steps[index + 1].operation)
    }
  }

  for link in entries {
    expect link.step() == 0 or steps[link.step() - 1].ends_block
    expect link.cost() == program.loaded.block_at(link).cost
    expect link.leads_to(program.loaded.step_at(link).operation)
  }
}
