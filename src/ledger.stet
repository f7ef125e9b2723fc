// Money that comes into an account or leaves it. Each of these saves the account and the payment
// together, so that its total stays the sum of its payments.
import error
import ./account { Purchase, Shillings }
import ./refusal { refused }
import ./state { Payment, Reversal, State }

// Saves a payment whose receipt is new.
pub fn credit(edit state: State, receipt: Str, id: Str, amount: Shillings) -> Payment {
  var account = error.found(state.accounts.get(id))
  Purchase { days_repaid, code } = account.pay(amount)
  payment = Payment { account: id, amount, code, days_repaid }
  state.accounts.put(id, account)
  state.payments.insert(receipt, payment)
  payment
}

// Takes a payment that isn't yet reversed off its account. A move also credits the other account.
pub fn reverse(edit state: State, receipt: Str, payment: Payment, reversal: Reversal) {
  if reversal is :moved(move) {
    if move.to_account == payment.account { fail refused(:same_account) }
    if state.payments.has(move.new_receipt) { fail refused(:receipt_reused) }
  }

  var account = state.accounts.get(payment.account) else panic("an account is never removed")
  account.reverse(payment.amount) catch refusal { fail refused(refusal) }
  state.accounts.put(payment.account, account)
  state.payments.put(receipt, Payment { ..payment, reversal })
  if reversal is :moved(move) {
    _ = credit(edit state, move.new_receipt, move.to_account, payment.amount)
  }
}
