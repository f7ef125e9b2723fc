// A slow, plain way to find all that a kit could have done with its codes.
import ./keypad { Days }

pub type FewDays = Int where 0 <= it <= 3
pub type FewCodes = List<FewDays> where it.size <= 9

// One way that things could have gone: which codes were accepted, and the state that this leaves.
pub data Outcome { accepted: List<Bool>, at: Int, gained: Int }

// Tries every subset of the codes, and keeps those that never jump more than five.
pub fn all_outcomes(days: [Days]) -> List<Outcome> {
  var outcomes: List<Outcome> = [Outcome { accepted: [], at: 0, gained: 0 }]
  for index, added in days {
    var longer = List<Outcome>()
    for Outcome { accepted, at, gained } in outcomes {
      longer.push(Outcome { accepted: accepted + [false], at, gained })
      if index + 1 - at <= 5 {
        longer.push(Outcome { accepted: accepted + [true], at: index + 1, gained: gained + added })
      }
    }

    outcomes = longer
  }

  outcomes
}
