// The routes that turn a payment into a code, and show it again.
import error
import json { Json }
import server/http { Request, Response, SignedIn, Staff }
import server/rules
import server/verbs { Verbs }
import /src/account { Account, Shillings }
import /src/ids { AccountId, Receipt }
import /src/keypad { window }
import /src/ledger
import /src/refusal { refused }
import /src/state { database, Payment, State }
import ./views { AccountView, CodeView }

pub fn add_routes(edit router: http.Router<Text>) {
  router.write("POST /payments", pay)
  router.read("GET /payments/:receipt", show)
}

pub data NewPayment is Json { receipt: Receipt, account: AccountId, amount: Shillings }

pub data Paid is Json {
  receipt: Text,
  amount: Int,
  reversed: Bool,
  moved_to: Text?,
  code: CodeView?,
  days_repaid: Int,
  resend: List<CodeView>,
  account: AccountView,
}

// Mobile money may report a payment again at any time, so its receipt is kept for good. An
// idempotency key is ignored, since the stored reply could have the digits of a settled code.
fn pay(caller: Staff<Text>, request: Request, new: NewPayment) -> Response {
  author = rules.staff(caller).ignore_idempotency_key()
  database.write(request, author, (state, _) => {
    status: u16 = if state.payments.has(new.receipt) { 200 } else { 201 }
    http.json_of(status, take_payment(edit state, new))
  })
}

pub fn take_payment(edit state: State, new: NewPayment) -> Paid {
  // A receipt counts once, and is only a repeat if that same payment was reported before. A new one
  // is accepted for any account, and credited in full.
  claim if (old state).payments.row(new.receipt) is some(earlier) {
    identical(state, old state)
      and succeeds
        == (was_reported(old state, new.receipt)
          and earlier.account == new.account
          and earlier.amount == new.amount)
  } else {
    succeeds == (old state).accounts.has(new.account)
  }

  // Every time that it's sent, the reply has the code that was saved with it.
  claim if succeeds {
    state.payments.row(new.receipt) is some(saved)
      and saved.account == new.account
      and saved.amount == new.amount
      and result.shows(state, saved)
  }

  if state.payments.get(new.receipt) is some(earlier) {
    is_same = earlier.account == new.account and earlier.amount == new.amount
    if not is_same or state.is_from_move(new.receipt) { fail refused(:receipt_reused) }
    return outcome(state, new.receipt, earlier)
  }

  payment = ledger.credit(edit state, new.receipt, new.account, new.amount)
  outcome(state, new.receipt, payment)
}

fn show(_: SignedIn<Text>, request: Request, receipt: Receipt) -> Paid {
  database.read(request, state => show_payment(state, receipt))
}

pub fn show_payment(state: State, receipt: Str) -> Paid {
  claim succeeds == state.payments.has(receipt)
  claim if succeeds {
    state.payments.row(receipt) is some(saved) and result.shows(state, saved)
  }

  outcome(state, receipt, error.found(state.payments.get(receipt)))
}

pub fn outcome(state: State, receipt: Str, payment: Payment) -> Paid {
  claim result.resends_in_order(state, payment)
  claim result.resends_when_repaid(state, payment)

  account = state.accounts.get(payment.account) else panic("an account is never removed")
  repays = payment.days_repaid > 0 and payment.reversal is none
  resent = if repays { to_resend(state, payment, account) } else { [] }
  Paid {
    receipt,
    amount: payment.amount,
    reversed: payment.reversal is not none,
    moved_to: if payment.reversal is some(:moved(move)) { move.new_receipt } else { none },
    code: views.code_if_any(state, account, payment.code),
    days_repaid: payment.days_repaid,
    resend: resent.map(number => CodeView(state, account.installed(), number)),
    account: AccountView(state, payment.account, account),
  }
}

// Reversed codes may have been texted to a stranger, who paid the wrong account. A whole window of
// them puts the later codes out of the kit's reach, so those are sent again too. They're all typed
// before the payment's own code, so they stop short of it.
fn to_resend(state: State, payment: Payment, account: Account) -> List<Int> {
  (id, at, kit) = (payment.account, account.in_house(), account.installed())
  end = if payment.code is some(own) and own.kit == at { own.number } else { kit.codes.size + 1 }
  first = kit.settled() + 1
  var numbers = List<Int>(), in_a_row = 0
  for number in first..end {
    invariant every i in 1..numbers.size { numbers[i - 1] < numbers[i] }
    invariant every earlier in numbers { first <= earlier < number }
    invariant every earlier in first..number {
      if state.is_reversed(id, at, earlier) or is_held_up(state, id, account, earlier) {
        numbers.has(earlier)
      }
    }

    invariant 0 <= in_a_row <= min(number - first, window)
    invariant in_a_row == min(number - first, window)
      or not state.is_reversed(id, at, number - in_a_row - 1)
    invariant if is_held_up(state, id, account, number) { in_a_row == window }

    if in_a_row < window {
      in_a_row = if state.is_reversed(id, at, number) { in_a_row + 1 } else { 0 }
    }

    if in_a_row > 0 { numbers.push(number) }
  }

  numbers
}

// A saved payment was either reported, or made by moving another.
spec fn was_reported(state: State, receipt: Str) -> Bool {
  state.payments.has(receipt) and every other: Text {
    if state.payments.row(other)?.reversal is some(:moved(move)) { move.new_receipt != receipt }
  }
}

pub spec fn Paid.shows(self, state: State, payment: Payment) -> Bool {
  @amount == payment.amount
    and @reversed == (payment.reversal is not none)
    and @days_repaid == payment.days_repaid
    and @shows_code_of(state, payment)
    and @resends_in_order(state, payment)
    and @resends_when_repaid(state, payment)
}

spec fn Paid.shows_code_of(self, state: State, payment: Payment) -> Bool {
  id = payment.code else return @code is none
  @code is some(view)
    and state.accounts.row(payment.account) is some(account)
    and account.kits.get(id.kit) is some(kit)
    and view.shows(state, kit, id.number)
}

// Typing a code skips any below it that the kit hasn't had. So `resend` has waiting codes in order,
// and none that would skip the payment's own.
spec fn Paid.resends_in_order(self, state: State, payment: Payment) -> Bool {
  account = state.accounts.row(payment.account) else return false
  kit = account.installed()
  (every i in 1..@resend.size { @resend[i - 1].number < @resend[i].number })
    and every code in @resend {
      code.shows(state, kit, code.number) and may_type_first(payment, account, code.number)
    }
}

// Only money that has repaid days, and is still there, gets anything resent. That's each reversed
// code, and any that five of those in a row may have kept the kit from taking.
spec fn Paid.resends_when_repaid(self, state: State, payment: Payment) -> Bool {
  if payment.days_repaid == 0 or payment.reversal is not none { return @resend.is_empty() }
  account = state.accounts.row(payment.account) else return false
  every number in 1..=account.installed().codes.size {
    is_needed = state.is_reversed(payment.account, account.in_house(), number)
      or is_held_up(state, payment.account, account, number)
    if is_needed and may_type_first(payment, account, number) {
      any code in @resend { code.number == number }
    }
  }
}

spec fn is_held_up(state: State, id: Str, account: Account, number: Int) -> Bool {
  any first in account.installed().settled() + 1..=number - 5 {
    every other in first..first + 5 { state.is_reversed(id, account.in_house(), other) }
  }
}

// Whether this code is waiting on the kit in the house, and isn't the payment's own or a later one.
spec fn may_type_first(payment: Payment, account: Account, number: Int) -> Bool {
  account.installed().settled() < number <= account.installed().codes.size
    and if payment.code is some(own) and own.kit == account.in_house() { number < own.number }
}
