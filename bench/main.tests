test "the entrants have 50 to 2,000 instructions" {
  for source in entrant_sources(1) {
    count = source.lines().sum(line => line.split(',').list().count(piece => not piece.is_blank()))
    expect 50 <= count <= 2000
  }
}

// These digests came from the owner, and not from this code.
test "a short game ends as it should" {
  programs = entrant_sources(1).map(source => Program.load(assemble(source)))
  digests: List<u64> = [
    15_341_210_381_286_393_558, 8_126_846_539_547_867_216, 8_246_175_311_793_085_008,
  ]
  expect [10, 100, 1000].map(allowance => play(programs, allowance, 3000)) == digests
}
