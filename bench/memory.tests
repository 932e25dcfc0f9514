import ../machine/helpers { bytes_held }

test "an entry whose long subroutine is called twice still loads" {
  bytes = assemble(Entry.called_twice.source())
  expect bytes.size == 65_514 and Program.load(bytes).block_costs().size == 4
}

// If this fails, measure the entries again, and bring README.md's figures up to date.
test "each entry holds no more than README.md says, and at least half of that" {
  (entry, measured) = each(
    (Entry.tracker, 5_000),
    (Entry.planner, 150_000),
    (Entry.called_twice, 11_000_000),
    (Entry.many_blocks, 18_000_000),
    (Entry.heaviest, 21_000_000),
  )

  held = bytes_held(Program.load(assemble(entry.source())).to_house())
  expect measured / 2 <= held <= measured
}
