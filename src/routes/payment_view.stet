// The reply that shows a payment as things stand, whether it's reported, looked up or reversed.
import json { Json }
import /src/account { Account }
import /src/keypad { window }
import /src/state { Payment, State }
import ./views { AccountView, CodeView }

pub data PaymentView is Json {
  receipt: Text,
  amount: Int,
  reversed: Bool,
  moved_to: Text?,
  code: CodeView?,
  days_repaid: Int,
  resend: List<CodeView>,
  account: AccountView,
}

pub fn PaymentView.new(state: State, receipt: Str, payment: Payment) -> PaymentView {
  claim result.resends_in_order(state, payment)
  claim result.resends_when_repaid(state, payment)

  account = state.accounts.get(payment.account) else panic("an account is never removed")
  repays = payment.days_repaid > 0 and payment.reversal is none
  resent = if repays { to_resend(state, payment, account) } else { [] }
  PaymentView {
    receipt,
    amount: payment.amount,
    reversed: payment.reversal is not none,
    moved_to: if payment.reversal is some(:moved(move)) { move.new_receipt } else { none },
    code: views.code_if_any(state, account, payment.code),
    days_repaid: payment.days_repaid,
    resend: resent.map(number => CodeView(state, account.installed(), number)),
    account: AccountView(state, payment.account, account),
  }
}

// Reversed codes may have been texted to a stranger, who paid the wrong account. A whole window of
// them puts the later codes out of the kit's reach, so those are sent again too. They're all typed
// before the payment's own code, so they stop short of it.
fn to_resend(state: State, payment: Payment, account: Account) -> List<Int> {
  (id, at, kit) = (payment.account, account.in_house(), account.installed())
  end = if payment.code is some(own) and own.kit == at { own.number } else { kit.codes.size + 1 }
  first = kit.settled() + 1
  var numbers = List<Int>(), in_a_row = 0
  for number in first..end {
    invariant every i in 1..numbers.size { numbers[i - 1] < numbers[i] }
    invariant every earlier in numbers { first <= earlier < number }
    invariant every earlier in first..number {
      if state.is_reversed(id, at, earlier) or is_held_up(state, id, account, earlier) {
        numbers.has(earlier)
      }
    }

    invariant 0 <= in_a_row <= min(number - first, window)
    invariant in_a_row == min(number - first, window)
      or not state.is_reversed(id, at, number - in_a_row - 1)
    invariant if is_held_up(state, id, account, number) { in_a_row == window }

    if in_a_row < window {
      in_a_row = if state.is_reversed(id, at, number) { in_a_row + 1 } else { 0 }
    }

    if in_a_row > 0 { numbers.push(number) }
  }

  numbers
}

pub spec fn PaymentView.shows(self, state: State, payment: Payment) -> Bool {
  @amount == payment.amount
    and @reversed == (payment.reversal is not none)
    and @days_repaid == payment.days_repaid
    and @shows_code_of(state, payment)
    and @resends_in_order(state, payment)
    and @resends_when_repaid(state, payment)
}

spec fn PaymentView.shows_code_of(self, state: State, payment: Payment) -> Bool {
  id = payment.code else return @code is none
  @code is some(view)
    and state.accounts.row(payment.account) is some(account)
    and account.kits.get(id.kit) is some(kit)
    and view.shows(state, kit, id.number)
}

// Typing a code skips any below it that the kit hasn't had. So `resend` has waiting codes in order,
// and none that would skip the payment's own.
spec fn PaymentView.resends_in_order(self, state: State, payment: Payment) -> Bool {
  account = state.accounts.row(payment.account) else return false
  kit = account.installed()
  (every i in 1..@resend.size { @resend[i - 1].number < @resend[i].number })
    and every code in @resend {
      code.shows(state, kit, code.number) and may_type_first(payment, account, code.number)
    }
}

// Only money that has repaid days, and is still there, gets anything resent. That's each reversed
// code, and any that five of those in a row may have kept the kit from taking.
spec fn PaymentView.resends_when_repaid(self, state: State, payment: Payment) -> Bool {
  if payment.days_repaid == 0 or payment.reversal is not none { return @resend.is_empty() }
  account = state.accounts.row(payment.account) else return false
  every number in 1..=account.installed().codes.size {
    is_needed = state.is_reversed(payment.account, account.in_house(), number)
      or is_held_up(state, payment.account, account, number)
    if is_needed and may_type_first(payment, account, number) {
      any code in @resend { code.number == number }
    }
  }
}

spec fn is_held_up(state: State, id: Str, account: Account, number: Int) -> Bool {
  any first in account.installed().settled() + 1..=number - 5 {
    every other in first..first + 5 { state.is_reversed(id, account.in_house(), other) }
  }
}

// Whether this code is waiting on the kit in the house, and isn't the payment's own or a later one.
spec fn may_type_first(payment: Payment, account: Account, number: Int) -> Bool {
  account.installed().settled() < number <= account.installed().codes.size
    and if payment.code is some(own) and own.kit == account.in_house() { number < own.number }
}
