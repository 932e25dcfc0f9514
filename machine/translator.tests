// That the steps do what the instructions would is tested in tests/against_model.tests.

import ./assembler { assemble }
import ./helpers { decoded }

fn operations(source: Str) -> List<Operation> {
  translate(decoded(assemble("top: {source}, halt")), none).steps.map(step => step.operation)
}

test operations {
  "load 0, push 1, add, store 0"               => [:add]
  "load 0, load 1, swap, mul, store 2"         => [:mul]
  "load 0, push 9, less, jump_if top"          => [:add]
  "sense random, push 9, equal, jump_unless top" => [:sense]
  "sense random, push 7, bit_and, jump_if top" => [:sense]
  "load 0, push 1, add, dup, store 0, push 9, less, jump_if top" => [:add]
  "act move, drop"                             => [:act]
  "add"                                        => [:pop, :pop, :add, :push]
}

fn operations_on_slots(source: Str) -> List<Operation> {
  translate(decoded(assemble("top: {source}, halt")), 3).steps.map(step => step.operation)
}

test operations_on_slots {
  "drop"                                        => []
  "mul"                                         => [:mul]
  "swap"                                        => [:exchange]
  "swap, over, load_at, bit_xor, swap"          => [:load_at, :bit_xor]
  "push 1, add, dup, push 9, less, jump_if top" => [:add]
}

test "a store only looks so far back for the step that made its word" {
  (gap, copies) = each((max_look_back - 1, 0), (max_look_back, 1))
  steps = operations("sense random, {"act move, drop, ".repeat(gap)} store 0")
  expect steps.count(operation => operation is :add) == copies
}
