import ./helpers { Recorder, ant_after, program_of }

fn stack_after(source: Str) -> List<Word> { ant_after("{source}, halt").stack() }

test stack_after {
  "push 1, push 2, drop, dup"                                        => [1, 1]
  "push 1, push 2, swap, over"                                       => [2, 1, 2]
  "push 7, store 255, load 0, load 255"                              => [0, 7]
  "push 7, push 259, store_at, load 3, push -253, load_at"           => [7, 7]
  "push 7, push 2, sub, push 3, mul, push 1, add"                    => [16]
  "push 2147483647, push 1, add"                                     => [-2_147_483_648]
  "push -7, push 2, div, push -7, push 2, rem"                       => [-3, -1]
  "push 7, push 0, div, push 7, push 0, rem"                         => [0, 7]
  "push -2147483648, push -1, div, push -2147483648, push -1, rem"   => [-2_147_483_648, 0]
  "push 12, push 10, bit_and, push 3, bit_or, push 6, bit_xor"       => [13]
  "push 3, push 33, shl, push -8, push 1, shr, push 1, push -1, shl" => [6, -4, -2_147_483_648]
  "push -1, push 1, less, push -1, push 1, greater, push 1, push 1, equal" => [1, 0, 1]
  "push 5, jump_if a, push 1\na: push 5, jump_unless b, push 2\nb: push 3" => [2, 3]
  "push 4, call twice, call twice, halt\ntwice: dup, add, ret"       => [16]
}

test "a word on the stack keeps its value when the cell that it came from changes" {
  expect stack_after("load 0, push 5, store 0, load 0") == [0, 5]
  expect stack_after("load 0, push 5, push 0, store_at, load 0") == [0, 5]
  expect stack_after("load 0, push 2, push 3, mul, store 0, load 0") == [0, 6]
  expect stack_after("push 2, push 3, mul, push 0, load_at, swap, store 0, load 0") == [0, 6]
}

test "a word on the stack keeps its value when any cell is written, in either way" {
  for cell in 0..memory_cells {
    for write in ["store {cell}", "push {cell}, store_at"] {
      source = "push 7, store {cell}, load {cell}, push 9, {write}, load {cell}"
      expect stack_after(source) == [7, 9]
    }
  }
}

test "a branch on a word from deep in the stack leaves the words above it" {
  expect stack_after("push 0, push 7, jump a\na: swap, jump_if b, push 1\nb: push 2") == [7, 1, 2]
}

test "a branch on a comparison goes the right way, even at the ends of the range" {
  edges = [-2_147_483_648, -1, 0, 1, 2_147_483_647]
  (a, b) = (each(edges), each(edges))
  (operator, is_taken) =
    each(("equal", a == b), ("less", a < b), ("greater", a > b), ("sub", a != b))
  right = each("push {b}", "load 1")
  source = "push {b}, store 1, push {a}, {right}, {operator}, jump_if taken, push 0\ntaken: dup"
  expect stack_after("push 1, {source}").last() == i32(is_taken)
}

test "an ant suspends at a block that it can't pay for, and keeps the remainder" {
  // The first block costs 3, and the loop costs 23.
  var ant = Ant(program_of("push 9, store 0\nwalk: act move, drop, jump walk"))
  var recorder = Recorder {}
  ant.run(25, edit recorder)
  expect ant.status == :suspended and ant.position() == 7 and ant.fuel == 22
  expect ant.memory()[0] == 9 and recorder.requests.is_empty()

  ant.run(1, edit recorder)
  expect ant.fuel == 0 and ant.spent() == 26 and recorder.requests.size == 1
}

test "a jump that can't be reached still starts a block, at which an ant waits" {
  program = program_of("push 1\na: drop, halt, jump a")
  expect program.block_costs().map(block => (block.offset, block.cost)) == [(0, 1), (5, 2), (7, 2)]

  var ant = Ant(program), recorder = Recorder {}
  for fuel in [0, 1] {
    ant.run(1, edit recorder)
    expect ant.status == :suspended and ant.position() == 5
    expect ant.stack() == [1] and ant.fuel == fuel
  }

  ant.run(1, edit recorder)
  expect ant.status == :halted and ant.stack().is_empty() and ant.fuel == 0
}

test "a block is charged in full, even if it's as dear as a program can make it" {
  (body, count, cost, actions) = each(
    ("act move, drop,", 4000, 84_002, 4000),
    ("act move,", 32_766, 655_322, 256),  // This one overflows the stack.
  )

  var ant = Ant(program_of("lap: {body.repeat(count)} jump lap")), recorder = Recorder {}
  ant.run(cost - 1, edit recorder)
  expect ant.spent() == 0 and recorder.requests.is_empty()

  ant.run(1, edit recorder)
  expect ant.spent() == cost and recorder.requests.size == actions
}

test "a program may be translated into more steps than two bytes can number" {
  source = "push 0, call f, call f, halt\nf: {"load_at, ".repeat(40_000)} ret"
  expect program_of(source).loaded.parts.code.steps.size > 65_536

  ant = ant_after(source, fuel: 300_000)
  expect ant.status == :halted and ant.spent() == 240_018
}

test "the world is told which ant is asking, and its answers are pushed" {
  id = AntId { colony: 2, number: 5 }
  var ant = Ant(program_of("sense carrying, act mark, act move, halt"), id), recorder = Recorder {}
  ant.run(46, edit recorder)
  expect recorder.requests == [:sensed(id, :carrying), :acted(id, :mark), :acted(id, :move)]
  expect ant.status == :halted and ant.stack() == [4, 1, 0]
}

test "a fault stops an ant at the faulty instruction, in a block that it has paid for" {
  ant = ant_after("push 7, store 0, drop, push 8, store 0, halt")
  expect ant.status == :faulted(:stack_underflow, 7) and ant.memory()[0] == 7 and ant.spent() == 8
}

test "a block that would fault waits for its fuel like any other" {
  expect ant_after("drop, halt", fuel: 1).status == :suspended
}

test "the stack holds exactly 256 words" {
  expect ant_after("push 1,".repeat(256) + "halt").status == :halted
  ant = ant_after("again: push 1, jump again")
  expect ant.status == :faulted(:stack_overflow, 0) and ant.stack().size == 256
}

test "calls nest exactly 64 deep" {
  expect ant_after("again: call again, halt").spent() == 65 * 4
  ant = ant_after("again: push 1, call again, halt")
  expect ant.status == :faulted(:too_many_calls, 5) and ant.stack().size == 65
  expect ant_after("push 1, ret").status == :faulted(:return_without_call, 5)
}

test "a stopped ant keeps its fuel, and never runs again" {
  var ant = Ant(program_of(each("act move, halt", "act move, ret"))), recorder = Recorder {}
  ant.run(100, edit recorder)
  spent = ant.spent()
  ant.run(Int.max_value() - 100, edit recorder)
  expect ant.spent() == spent and ant.granted == Int.max_value() and recorder.requests.size == 1
}
