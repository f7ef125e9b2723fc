import ./subsets { FewCodes, possible_subsets }

fn fates_of(days: [Days], gained: Int) -> List<Fate> { explain(States(days), days, gained) }

test fates_of {
  [], 0                     => []
  [7, 3, 5], 15             => [:accepted, :accepted, :accepted]
  [7, 3, 5], 12             => [:accepted, :skipped, :accepted]
  [7, 7, 5], 12             => [:uncertain, :uncertain, :accepted]

  // The first code has the right value too, but the last is too far ahead of it.
  [7, 7, 1, 1, 1, 1, 5], 12 => [:skipped, :accepted, :skipped, :skipped, :skipped, :skipped, :accepted]
}

test "a fate is certain only if every subset that fits agrees on it" (codes: FewCodes) {
  days = codes.map(added => Days(added))
  states = States(days)
  for (at, gained), fitting in possible_subsets(days)
      .group_by(subset => (subset.at, subset.gained)) {
    for index, fate in explain(states, days[..at], gained) {
      expect (fate == :accepted) == fitting.all(subset => subset.accepted[index])
      expect (fate == :skipped) == fitting.all(subset => not subset.accepted[index])
    }
  }
}
