fn set_of(bits: [u8]) -> AntSet {
  var set = AntSet {}
  for at in bits { set.add(at) }
  set
}

test "a set is split at any limit, with no bit lost or kept twice" (bits: List<u8>, limit: u8) {
  expect set_of(bits).split_at(limit)
    == (set_of(bits.filter(at => at < limit)), set_of(bits.filter(at => at >= limit)))
}
