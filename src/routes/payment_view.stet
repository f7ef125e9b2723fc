// The reply that shows a payment as things stand, whether it's reported, looked up or reversed.
import json { Json }
import /src/resend { is_held_up, may_type_first }
import /src/state { Payment, State }
import ./views { AccountView, CodeView }

pub data PaymentView is Json {
  receipt: Text,
  amount: Int,
  reversed: Bool,
  moved_to: Text?,
  code: CodeView?,
  days_repaid: Int,
  resend: List<CodeView>,
  account: AccountView,
}

pub fn PaymentView.new(state: State, receipt: Str, payment: Payment) -> PaymentView {
  claim result.resends_in_order(state, payment)
  claim result.resends_when_repaid(state, payment)

  account = state.accounts.get(payment.account) else panic("an account is never removed")
  resent = resend.numbers_for(state, payment, account)
  PaymentView {
    receipt,
    amount: payment.amount,
    reversed: payment.reversal is not none,
    moved_to: if payment.reversal is some(:moved(move)) { move.new_receipt } else { none },
    code: views.code_if_any(state, account, payment.code),
    days_repaid: payment.days_repaid,
    resend: resent.map(number => CodeView(state, account.installed(), number)),
    account: AccountView(state, payment.account, account),
  }
}

pub spec fn PaymentView.shows(self, state: State, payment: Payment) -> Bool {
  @amount == payment.amount
    and @reversed == (payment.reversal is not none)
    and @days_repaid == payment.days_repaid
    and @shows_code_of(state, payment)
    and @resends_in_order(state, payment)
    and @resends_when_repaid(state, payment)
}

spec fn PaymentView.shows_code_of(self, state: State, payment: Payment) -> Bool {
  id = payment.code else return @code is none
  @code is some(view)
    and state.accounts.row(payment.account) is some(account)
    and account.kits.get(id.kit) is some(kit)
    and view.shows(state, kit, id.number)
}

// Typing a code skips any below it that the kit hasn't had. So `resend` has waiting codes in order,
// and none that would skip the payment's own.
spec fn PaymentView.resends_in_order(self, state: State, payment: Payment) -> Bool {
  account = state.accounts.row(payment.account) else return false
  kit = account.installed()
  (every i in 1..@resend.size { @resend[i - 1].number < @resend[i].number })
    and every code in @resend {
      code.shows(state, kit, code.number) and may_type_first(payment, account, code.number)
    }
}

// Only money that has repaid days, and is still there, gets anything resent. That's each reversed
// code, and any that five of those in a row may have kept the kit from taking.
spec fn PaymentView.resends_when_repaid(self, state: State, payment: Payment) -> Bool {
  if payment.days_repaid == 0 or payment.reversal is not none { return @resend.is_empty() }
  account = state.accounts.row(payment.account) else return false
  every number in 1..=account.installed().codes.size {
    is_needed = state.is_reversed(payment.account, account.in_house(), number)
      or is_held_up(state, payment.account, account, number)
    if is_needed and may_type_first(payment, account, number) {
      any code in @resend { code.number == number }
    }
  }
}
