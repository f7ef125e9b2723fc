// The route that takes a payment back.
import error
import json { Json }
import server/http { Request, Response, Staff }
import server/rules
import server/verbs { Verbs }
import /src/state { database, Payment, State }
import ./payments { Paid }
import ./views { refused }

pub fn add_routes(edit router: http.Router<Text>) {
  router.write("POST /payments/:receipt/reversal", reverse)
}

data NewReversal is Json {}

// A reversal is safe to repeat, so it ignores an idempotency key, as a payment does. The receipt is
// any text, so that a bad body is refused before a bad receipt is.
fn reverse(caller: Staff<Text>, request: Request, receipt: Str, _body: NewReversal) -> Response {
  author = rules.staff(caller).ignore_idempotency_key()
  database.write(request, author, (state, _) => {
    status: u16 = if state.payments.get(receipt)?.reversal is none { 201 } else { 200 }
    http.json_of(status, reverse_payment(edit state, receipt))
  })
}

pub fn reverse_payment(edit state: State, receipt: Str) -> Paid {
  payment = error.found(state.payments.get(receipt))
  if payment.reversal is none {
    var account = state.accounts.get(payment.account) else panic("an account is never removed")
    account.reverse(payment.amount) catch refusal { fail refused(refusal) }
    state.accounts.put(payment.account, account)
    state.payments.put(receipt, Payment { ..payment, reversal: :taken_back })
  }

  payments.show_payment(state, receipt)
}
