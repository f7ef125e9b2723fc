// The route that takes a payment back, or moves it to another account.
import error
import format { Flat }
import json { Json }
import server/http { Request, Response, Staff }
import server/rules
import server/verbs { Verbs }
import /src/ids { AccountId, Receipt }
import /src/ledger
import /src/refusal { refused }
import /src/state { database, Move, Reversal, State }
import ./payment_view { PaymentView }

pub fn add_routes(edit router: http.Router<Text>) {
  router.write("POST /payments/:receipt/reversal", reverse)
}

// Nulls are refused, so that a move whose fields weren't filled in doesn't just take the money.
data NewReversal { to_account: AccountId?, new_receipt: Receipt? }
NewReversal is Json { null_is_none = false }

pub data Reversed is Json { payment: Flat<PaymentView>, moved: PaymentView? }

// A reversal is safe to repeat, so it ignores an idempotency key, as a payment does. The receipt is
// any text, so that a bad body is refused before a bad receipt is.
fn reverse(caller: Staff<Text>, request: Request, receipt: Str, body: NewReversal) -> Response {
  reversal: Reversal = match (body.to_account, body.new_receipt) {
    (none, none) => :taken_back
    (some(to_account), some(new_receipt)) => :moved(Move { to_account, new_receipt })
    else => fail error.bad_request("Send both to_account and new_receipt, or neither.")
  }

  author = rules.staff(caller).ignore_idempotency_key()
  database.write(request, author, (state, _) => {
    status: u16 = if state.payments.get(receipt)?.reversal is none { 201 } else { 200 }
    http.json_of(status, reverse_payment(edit state, receipt, reversal))
  })
}

pub fn reverse_payment(edit state: State, receipt: Str, reversal: Reversal) -> Reversed {
  claim succeeds == may_reverse(old state, receipt, reversal)

  // A refusal or a repeat changes nothing.
  claim if fails or (old state).payments.row(receipt)?.reversal is not none {
    identical(state, old state)
  }

  claim if succeeds {
    state.payments.row(receipt) is some(saved)
      and saved.reversal == reversal
      and result.payment.value.shows(state, saved)
  }

  claim if succeeds and reversal is :moved(move) {
    state.payments.row(move.new_receipt) is some(saved)
      and result.moved is some(moved)
      and moved.shows(state, saved)
  }

  payment = error.found(state.payments.get(receipt))
  if reversal is :moved(move) { _ = error.found(state.accounts.get(move.to_account)) }
  if payment.reversal is none {
    ledger.reverse(edit state, receipt, payment, reversal)
  } else if payment.reversal != reversal {
    fail refused(:already_reversed)
  }

  Reversed {
    payment: Flat(view_of_saved(state, receipt)),
    moved: match reversal {
      :taken_back => none
      :moved(move) => view_of_saved(state, move.new_receipt)
    },
  }
}

fn view_of_saved(state: State, receipt: Str) -> PaymentView {
  payment = state.payments.get(receipt) else panic("a reversal saves the payments that it names")
  PaymentView(state, receipt, payment)
}

spec fn may_reverse(state: State, receipt: Str, reversal: Reversal) -> Bool {
  payment = state.payments.row(receipt) else return false
  if reversal is :moved(move) and not state.accounts.has(move.to_account) { return false }
  if payment.reversal is some(earlier) { return earlier == reversal }
  if reversal is :moved(move)
      and (move.to_account == payment.account or state.payments.has(move.new_receipt)) {
    return false
  }

  account = state.accounts.row(payment.account) else return false
  price = account.plan.daily_price * account.plan.days
  account.paid < price or account.paid - payment.amount >= price
}
