// Which codes a kit skipped. A reading always settles how many days were skipped, but if two codes
// have the same value, it may not settle which of them was.
import json { Json }
import ./keypad { Days, window }
import ./possible { States }

pub type Fate = accepted | skipped | uncertain
pub Fate is Json

// Returns the fate of each code in `days`, for a kit that accepted the last of them and has gained
// `gained`. It follows every way of reaching that state back to the start.
pub fn explain(states: States, days: [Days], gained: Int) -> List<Fate> {
  require states.has(days.size, gained)
  claim result.size == days.size

  // For each position, the gains with which the kit may have stopped there on its way.
  var stops = List.filled(days.size + 1, Set<Int>())
  var may_be_skipped = List.filled(days.size + 1, false)
  stops[days.size].add(gained)
  for at in reverse 1..=days.size {
    gains_before = stops[at].map(gain => gain - days[at - 1])
    for from in max(at - window, 0)..at {
      gains = gains_before.filter(gain => states.has(from, gain))
      if gains.is_empty() { continue }
      stops[from].extend(gains)
      for between in from + 1..at { may_be_skipped[between] = true }
    }
  }

  List.filled_by(
    days.size,
    index => fate(not stops[index + 1].is_empty(), may_be_skipped[index + 1]),
  )
}

table fate(may_be_accepted: Bool, may_be_skipped: Bool) -> Fate {
  true  | false => :accepted
  true  | true  => :uncertain
  false | _     => :skipped
}
