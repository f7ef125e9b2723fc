// A slow, plain way to find all that a kit could have done with its codes.
import ./keypad { Days }

pub type FewDays = Int where 0 <= it <= 3
pub type FewCodes = List<FewDays> where it.size <= 9

// One way that things could have gone: which codes were accepted, and the state that this leaves.
pub data Subset { accepted: List<Bool>, at: Int, gained: Int }

// Tries every subset of the codes, and keeps those that never jump more than five.
pub fn possible_subsets(days: [Days]) -> List<Subset> {
  var subsets: List<Subset> = [Subset { accepted: [], at: 0, gained: 0 }]
  for index, added in days {
    var longer = List<Subset>()
    for Subset { accepted, at, gained } in subsets {
      longer.push(Subset { accepted: accepted + [false], at, gained })
      if index + 1 - at <= 5 {
        longer.push(Subset { accepted: accepted + [true], at: index + 1, gained: gained + added })
      }
    }

    subsets = longer
  }

  subsets
}
