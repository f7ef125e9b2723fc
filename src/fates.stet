// Which codes a kit skipped. A reading always settles how many days were skipped, but if two codes
// have the same value, it may not settle which of them was.
import json { Json }
import ./keypad { Days, window }
import ./possible { States }

pub type Fate = accepted | skipped | uncertain
pub Fate is Json

// Returns the fate of each code in `days`, for a kit that accepted the last of them and has gained
// `gained`. It follows every way of reaching that state back to the start.
pub fn explain(states: States, days: [Days], gained: Int) -> List<Fate> {
  require states.has(days.size, gained)
  claim result.size == days.size

  // For each position, the gains with which the kit may have stopped there on its way.
  var stops = List.filled(days.size + 1, List<Int>())
  var may_be_skipped = List.filled(days.size + 1, false)
  stops[days.size].push(gained)
  for at in reverse 0..days.size {
    invariant every stop in stops {
      every gain in stop { 0 <= gain <= gained }
    }

    var gains = List<Int>(), is_listed = List.filled(gained + 1, false)
    for next in at + 1..=min(at + window, days.size) {
      var may_go_there = false
      for later_gain in stops[next] {
        gain = later_gain - days[next - 1]
        if not states.has(at, gain) { continue }
        may_go_there = true
        if not is_listed[gain] { gains.push(gain) }
        is_listed[gain] = true
      }

      if may_go_there {
        for between in at + 1..next { may_be_skipped[between] = true }
      }
    }

    stops[at] = gains
  }

  List.filled_by(
    days.size,
    index => fate(not stops[index + 1].is_empty(), may_be_skipped[index + 1]),
  )
}

table fate(may_be_accepted: Bool, may_be_skipped: Bool) -> Fate {
  true  | false => :accepted
  true  | true  => :uncertain
  false | _     => :skipped
}
