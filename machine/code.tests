import ./steps { Value, first_temporary }

// The translator never makes these, so no program can try them.
test "code has state if it could read a register that was written before its block began" {
  temporary = Value { register: first_temporary }
  write = Step { target: first_temporary, depth: 0 }
  read = each(Step { left: temporary, depth: 0 }, Step { right: temporary, depth: 0 })
  expect not needs_state([write, read])
  expect needs_state([read, write])
  expect needs_state([Step { ..write, ends_block: true }, read])
}
