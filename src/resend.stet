// Which earlier codes a household is sent again when it repays advanced days.
//
// A reversed payment's code may have been texted to a stranger, who paid the wrong account, so it's
// sent again. A whole window of those in a row puts the later codes out of the kit's reach. Those
// are *held up*, and are sent again too.
import ./account { Account }
import ./keypad { window }
import ./state { Payment, State }

// The numbers of the codes to resend, lowest first, on the kit in the house. They're all typed
// before the payment's own code, so they stop short of it.
pub fn numbers_for(state: State, payment: Payment, account: Account) -> List<Int> {
  if payment.days_repaid == 0 or payment.reversal is not none { return [] }

  (id, at, kit) = (payment.account, account.in_house(), account.installed())
  end = if payment.code is some(own) and own.kit == at { own.number } else { kit.codes.size + 1 }
  first = kit.settled() + 1
  var numbers = List<Int>(), reversed_in_a_row = 0, rest_are_held_up = false
  for number in first..end {
    invariant every i in 1..numbers.size { numbers[i - 1] < numbers[i] }
    invariant every earlier in numbers { first <= earlier < number }
    invariant every earlier in first..number {
      if state.is_reversed(id, at, earlier) or is_held_up(state, id, account, earlier) {
        numbers.has(earlier)
      }
    }

    invariant if is_held_up(state, id, account, number) { rest_are_held_up }
    invariant if not rest_are_held_up {
      0 <= reversed_in_a_row < window
        and reversed_in_a_row <= number - first
        and (reversed_in_a_row == number - first
          or not state.is_reversed(id, at, number - reversed_in_a_row - 1))
    }

    if rest_are_held_up {
      numbers.push(number)
    } else if state.is_reversed(id, at, number) {
      numbers.push(number)
      reversed_in_a_row += 1
      rest_are_held_up = reversed_in_a_row == window
    } else {
      reversed_in_a_row = 0
    }
  }

  numbers
}

// Whether five reversed codes in a row are waiting before this one. It says 5 and not `window` on
// purpose. Five is what real kits do, so the proof fails if `window` is ever made wider than that.
pub spec fn is_held_up(state: State, id: Str, account: Account, number: Int) -> Bool {
  any first in account.installed().settled() + 1..=number - 5 {
    every other in first..first + 5 { state.is_reversed(id, account.in_house(), other) }
  }
}

// Whether this code is waiting on the kit in the house, and isn't the payment's own or a later one.
pub spec fn may_type_first(payment: Payment, account: Account, number: Int) -> Bool {
  account.installed().settled() < number <= account.installed().codes.size
    and if payment.code is some(own) and own.kit == account.in_house() { number < own.number }
}
