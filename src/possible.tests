import ./subsets { FewCodes, possible_subsets }

test "with two codes waiting, a kit has accepted either, both or neither" {
  states = States([7, 3])
  expect states.count() == 4
  expect states.gains_at(0) == [0] and states.gains_at(1) == [7] and states.gains_at(2) == [3, 10]
}

test "a kit can jump to the fifth code, but not to the sixth" {
  states = States([1, 1, 1, 1, 1, 1])
  expect states.has(5, 1) and not states.has(6, 1) and states.has(6, 2)
}

test "the states are those that trying every subset finds" (codes: FewCodes) {
  days = codes.map(added => Days(added))
  states = States(days)
  expected = Set.of(possible_subsets(days).map(subset => (subset.at, subset.gained)))
  expect states.count() == expected.size
  for (at, gained) in expected {
    expect states.has(at, gained) and states.gains_at(at).has(gained)
  }
}
