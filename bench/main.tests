test "the entrants have 50 to 2,000 instructions" {
  for source in entrant_sources(1) {
    count = source.lines().sum(line => line.split(',').list().count(piece => not piece.is_blank()))
    expect 50 <= count <= 2000
  }
}

// These digests come from the package as it was before it was tuned.
test "a short game ends as it always has" {
  programs = entrant_sources(1).map(source => Program.load(assemble(source)))
  digests: List<u64> = [
    5_718_870_326_579_947_417, 12_110_958_413_256_608_657, 9_977_354_357_179_961_780,
  ]
  expect [10, 100, 1000].map(allowance => play(programs, allowance, 3000)) == digests
}
