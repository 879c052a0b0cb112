import ./samples { DrawnSet, address, candidate, group, window }

// These were worked out from the formula with Python's unbounded integers.
test "the hash matches known values" {
  expect hash(group("239.1.1.1"), 30, address("10.0.0.1")) == 1_679_372_561
  expect hash(group("239.1.1.1"), 30, address("10.0.0.2")) == 694_951_000
  expect hash(group("239.1.1.1"), 0, address("2.2.2.2")) == 1_524_600_152
  expect hash(group("224.0.0.0"), 4, address("192.0.2.1")) == 1_051_894_289
  expect hash(group("239.255.255.255"), 32, address("223.255.255.255")) == 1_560_319_472
}

fn rp_of(text: Str, take candidates: List<Candidate>) -> Address? {
  CandidateSet { candidates }.select(group(text))
}

test "a group that nobody covers has no RP" {
  expect rp_of("239.1.1.1", []) is none
  candidates: List<Candidate> = [candidate("10.0.0.1", 0, ["239.1.0.0/16"])]
  expect rp_of(each("239.0.255.255", "239.2.0.0"), candidates) is none
  expect rp_of(each("239.1.0.0", "239.1.255.255"), candidates) == address("10.0.0.1")
}

test "the lowest priority wins over a higher hash" {
  expect rp_of("239.1.1.1", [candidate("10.0.0.1", 2), candidate("10.0.0.2", 1)])
    == address("10.0.0.2")
}

test "the lowest priority wins over a longer range" {
  narrow = candidate("10.0.0.1", 2, ["239.1.1.0/24"])
  expect rp_of("239.1.1.1", [narrow, candidate("10.0.0.2", 1)]) == address("10.0.0.2")
}

test "at equal priority, the hash shares out blocks of groups" {
  tied: List<Candidate> = [candidate("10.0.0.1", 1), candidate("10.0.0.2", 1)]
  expect rp_of("239.1.1.{each(0..4)}", tied) == address("10.0.0.1")
  expect rp_of("239.1.1.{each(4..12)}", tied) == address("10.0.0.2")
}

// The hash loses an address's top bit, so these two always tie.
test "at equal hash, the highest address wins in either order" {
  (low, high) = (candidate("10.0.0.1", 1), candidate("138.0.0.1", 1))
  expect hash(group("239.1.1.1"), 30, low.address) == hash(group("239.1.1.1"), 30, high.address)
  expect rp_of("239.1.1.1", [low, high]) == high.address
  expect rp_of("239.1.1.1", [high, low]) == high.address
}

test "a stored set that lists an address twice isn't read" {
  entry = `{"address":"10.0.0.1","priority":1,"ranges":["224.0.0.0/4"]}`
  for (other, is_read) in [("10.0.0.2", true), ("10.0.0.1", false)] {
    text = "\{\"candidates\":[{entry},{entry.replace("10.0.0.1", other)}]}"
    expect (json.try_decode<CandidateSet>(text) is not none) == is_read
  }
}

test "selecting for many groups at once is the same as for each" (drawn: DrawnSet, wanted: u64) {
  set = drawn.build()
  var groups = List<Group>()
  for offset in 0..64 {
    if (wanted >> offset & 1) == 0 { groups.push(Group(window + offset)) }
  }

  expect set.select_each(groups) == groups.map(each_group => set.select(each_group))
}
