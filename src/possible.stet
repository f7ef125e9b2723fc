// Every state that a kit could be in, given the codes that have been waiting since its last
// reading.
//
// All of it is relative to that reading. `days` has the days on each waiting code, in order. A
// state is `at`, the position of the last of them that the kit accepted, counting from 1, and
// `gained`, the days on all of them that it accepted.
part possible_proofs

import ./keypad { Days, window }

// `rows[at][gained]` is whether the kit could be in that state.
pub type States { rows: List<List<Bool>> }

pub fn States.new(days: [Days]) -> States {
  claim every at: Int, gained: Int { result.includes(at, gained) == can_reach(days, at, gained) }

  var rows: List<List<Bool>> = [[true]]
  for done, added in days {
    invariant rows.size == done + 1
    invariant every at: Int, gained: Int {
      if at <= done { is_marked(rows, at, gained) == can_reach(days, at, gained) }
    }

    rows.push(next_row(rows, added))
  }

  States { rows }
}

// The states in which the kit has just accepted one more code, which has `added` days.
fn next_row(rows: [List<Bool>], added: Days) -> List<Bool> {
  claim every gained: Int {
    is_set(result, gained)
      == any from in earliest_before(rows.size)..rows.size { is_marked(rows, from, gained - added) }
  }

  var row = List<Bool>()
  for from in earliest_before(rows.size)..rows.size { mark_shifted(edit row, rows[from], added) }

  row
}

fn mark_shifted(edit row: List<Bool>, source: [Bool], shift: Days) {
  claim every i: Int {
    is_set(row, i) == (is_set(old row, i) or is_set(source, i - shift))
  }

  row.grow_to(source.size + shift, false)
  for at, is_possible in source {
    if is_possible { row[at + shift] = true }
  }
}

// The earliest position from which a kit accepts the code at `at`.
fn earliest_before(at: Size) -> Size { max(at - window, 0) }

pub fn States.has(self, at: Int, gained: Int) -> Bool {
  claim result == @includes(at, gained)

  0 <= at < @rows.size and @rows[at].get(gained) == true
}

pub fn States.count(self) -> Int { @rows.sum(row => row.count(is_possible => is_possible)) }

// What a kit at this position could have gained, from least to most.
pub fn States.gains_at(self, at: Int) -> List<Int> {
  claim every gained: Int { result.has(gained) == @includes(at, gained) }

  var gains = List<Int>()
  for gained, is_possible in @rows[at] {
    if is_possible { gains.push(gained) }
  }

  gains
}
