// The route that turns a payment into a code.
import error
import json { Json }
import server/http { Request, Response, Staff }
import server/rules
import server/verbs { Verbs }
import /src/account { Shillings }
import /src/ids { AccountId, Receipt }
import /src/state { database, Payment, State }
import ./views { AccountView, CodeView }

pub fn add_routes(edit router: http.Router<Text>) { router.write("POST /payments", pay) }

data NewPayment is Json { receipt: Receipt, account: AccountId, amount: Shillings }
data Paid is Json { code: CodeView?, account: AccountView }

// Mobile money may report a payment again at any time, so its receipt is kept for good. An
// idempotency key is ignored, since the stored reply could have the digits of a settled code.
fn pay(caller: Staff<Text>, request: Request, new: NewPayment) -> Response {
  database.write(request, rules.staff(caller).ignore_idempotency_key(), (state, _) => {
    if state.payments.get(new.receipt) is some(earlier) {
      if earlier.account != new.account or earlier.amount != new.amount {
        fail error.conflict("That receipt was for another payment.", code: "receipt_reused")
      }

      return http.json_of(200, outcome(state, earlier))
    }

    var account = error.found(state.accounts.get(new.account))
    payment = Payment { account: new.account, amount: new.amount, code: account.pay(new.amount) }
    state.accounts.put(new.account, account)
    state.payments.insert(new.receipt, payment)
    http.json_of(201, outcome(state, payment))
  })
}

fn outcome(state: State, payment: Payment) -> Paid {
  account = state.accounts.get(payment.account) else panic("an account is never removed")
  Paid {
    code: views.code_if_any(state, account, payment.code),
    account: AccountView(state, payment.account, account),
  }
}
