// What "could be in" means, and the proofs that tie it to a household's typing.
part of possible

// The state of a kit once the codes at these positions have been typed. They may be in any order,
// and any may be left out or repeated.
pub spec fn after_typing(days: [Days], typed: [Int]) -> (Int, Int) {
  next = typed.last() else return (0, 0)
  (at, gained) = after_typing(days, typed[..typed.size - 1])
  if 1 <= next <= days.size and at < next <= at + window {
    (next, gained + days[next - 1])
  } else {
    (at, gained)
  }
}

pub spec fn can_reach(days: [Days], at: Int, gained: Int) -> Bool {
  claim if result { gained >= 0 }
  decreases max(at, 0)

  if at <= 0 or at > days.size { return at == 0 and gained == 0 }
  any from in max(at - window, 0)..at { can_reach(days, from, gained - days[at - 1]) }
}

spec fn is_set(row: [Bool], at: Int) -> Bool { 0 <= at < row.size and row[at] }

spec fn is_marked(rows: [List<Bool>], at: Int, gained: Int) -> Bool {
  0 <= at < rows.size and is_set(rows[at], gained)
}

pub spec fn States.includes(self, at: Int, gained: Int) -> Bool { is_marked(@rows, at, gained) }

// Whatever is typed, the kit ends up in a state that the service knows of.
pub proof fn no_state_is_missed(days: [Days], typed: [Int]) {
  claim can_reach(days, after_typing(days, typed).0, after_typing(days, typed).1)

  if typed.size > 0 { no_state_is_missed(days, typed[..typed.size - 1]) }
}

// Each state that the service knows of comes from some way of typing.
pub proof fn no_state_is_invented(days: [Days], at: Int, gained: Int) {
  require can_reach(days, at, gained)
  claim after_typing(days, typing_for(days, at, gained)) == (at, gained)
  decreases max(at, 0)

  if at > 0 {
    no_state_is_invented(days, came_from(days, at, gained), gained - days[at - 1])
  }
}

spec fn typing_for(days: [Days], at: Int, gained: Int) -> [Int] {
  decreases max(at, 0)

  if at <= 0 or at > days.size { return [] }
  typing_for(days, came_from(days, at, gained), gained - days[at - 1]) + [at]
}

spec fn came_from(days: [Days], at: Int, gained: Int) -> Int {
  claim if at > 0 { 0 <= result < at }

  latest_with(days, at - 1, gained - (days.get(at - 1) else 0))
}

// The latest position, up to `at`, at which a kit could have gained this much.
spec fn latest_with(days: [Days], at: Int, gained: Int) -> Int {
  claim 0 <= result <= max(at, 0)
  claim every other in 0..=at {
    if can_reach(days, other, gained) { other <= result and can_reach(days, result, gained) }
  }

  if at <= 0 {
    0
  } else if can_reach(days, at, gained) {
    at
  } else {
    latest_with(days, at - 1, gained)
  }
}

// No kit gains more than the days on the codes that it has passed.
pub proof fn gain_is_limited(days: [Days], at: Int, gained: Int) {
  require can_reach(days, at, gained)
  claim 0 <= at <= days.size and 0 <= gained <= days[..at].sum()
  decreases max(at, 0)

  if 0 < at <= days.size {
    from = came_from(days, at, gained)
    gain_is_limited(days, from, gained - days[at - 1])
  }
}

// Once a kit has passed a code, typing that code does nothing, whatever is typed in between.
pub proof fn a_passed_code_is_dead(days: [Days], typed: [Int], later: [Int], passed: Int) {
  require passed <= after_typing(days, typed).0
  claim after_typing(days, typed + later + [passed]) == after_typing(days, typed + later)
  claim passed <= after_typing(days, typed + later).0

  if later.size > 0 {
    a_passed_code_is_dead(days, typed, later[..later.size - 1], passed)
  }
}
