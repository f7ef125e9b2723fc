// The routes that turn a payment into a code, and show it again.
import error
import json { Json }
import server/http { Request, Response, SignedIn, Staff }
import server/rules
import server/verbs { Verbs }
import /src/account { Shillings }
import /src/ids { AccountId, Receipt }
import /src/ledger
import /src/refusal { refused }
import /src/state { database, State }
import ./payment_view { PaymentView }

pub fn add_routes(edit router: http.Router<Text>) {
  router.write("POST /payments", pay)
  router.read("GET /payments/:receipt", show)
}

pub data NewPayment is Json { receipt: Receipt, account: AccountId, amount: Shillings }

// Mobile money may report a payment again at any time, so its receipt is kept for good. An
// idempotency key is ignored, since the stored reply could have the digits of a settled code.
fn pay(caller: Staff<Text>, request: Request, new: NewPayment) -> Response {
  author = rules.staff(caller).ignore_idempotency_key()
  database.write(request, author, (state, _) => {
    status: u16 = if state.payments.has(new.receipt) { 200 } else { 201 }
    http.json_of(status, take_payment(edit state, new))
  })
}

pub fn take_payment(edit state: State, new: NewPayment) -> PaymentView {
  // A receipt counts once, and is only a repeat if that same payment was reported before. A new one
  // is accepted for any account, and credited in full.
  claim if (old state).payments.row(new.receipt) is some(earlier) {
    identical(state, old state)
      and succeeds
        == (was_reported(old state, new.receipt)
          and earlier.account == new.account
          and earlier.amount == new.amount)
  } else {
    succeeds == (old state).accounts.has(new.account)
  }

  // Every time that it's sent, the reply has the code that was saved with it.
  claim if succeeds {
    state.payments.row(new.receipt) is some(saved)
      and saved.account == new.account
      and saved.amount == new.amount
      and result.shows(state, saved)
  }

  if state.payments.get(new.receipt) is some(earlier) {
    is_same = earlier.account == new.account and earlier.amount == new.amount
    if not is_same or state.is_from_move(new.receipt) { fail refused(:receipt_reused) }
    return PaymentView(state, new.receipt, earlier)
  }

  payment = ledger.credit(edit state, new.receipt, new.account, new.amount)
  PaymentView(state, new.receipt, payment)
}

fn show(_: SignedIn<Text>, request: Request, receipt: Receipt) -> PaymentView {
  database.read(request, state => show_payment(state, receipt))
}

pub fn show_payment(state: State, receipt: Str) -> PaymentView {
  claim succeeds == state.payments.has(receipt)
  claim if succeeds {
    state.payments.row(receipt) is some(saved) and result.shows(state, saved)
  }

  PaymentView(state, receipt, error.found(state.payments.get(receipt)))
}

// A saved payment was either reported, or made by moving another.
spec fn was_reported(state: State, receipt: Str) -> Bool {
  state.payments.has(receipt) and every other: Text {
    if state.payments.row(other)?.reversal is some(:moved(move)) { move.new_receipt != receipt }
  }
}
