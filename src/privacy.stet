// Proves that no reply gives away a kit's secret, the right check digits, or the digits of a code
// that isn't waiting. The server never calls this. It's here to be proved.
import error
import ./account { Account, Replacement }
import ./keypad { Reading, Secret }
import ./kit { Kit }
import ./routes/accounts { NewAccount }
import ./routes/kits { Codes, PossibleStates, Wanted }
import ./routes/payment_view { PaymentView }
import ./routes/payments { NewPayment }
import ./routes/readings { Settlement, Retirement }
import ./routes/reversals { Reversed }
import ./routes/views { AccountView }
import ./state { Payment, Reversal, State }

// Every route that uses the stored data, but the one that registers a secret. Add a case for each
// new one.
pub type Call =
  | open_account(NewAccount)
  | show_account(id: Text)
  | swap_kit(id: Text, serial: Text)
  | take_payment(NewPayment)
  | show_payment(receipt: Text)
  | reverse_payment(receipt: Text, reversal: Reversal)
  | codes_of(serial: Text, wanted: Wanted)
  | states_of(serial: Text, wanted: Wanted)
  | take_reading(serial: Text, reading: Reading)
  | retire_kit(serial: Text, body: Retirement)

type Answer =
  | account(AccountView)
  | payment(PaymentView)
  | reversed(Reversed)
  | codes(Codes)
  | states(PossibleStates)
  | settlement(Settlement)
  | refused(error.Error)

fn answer(edit state: State, call: Call) -> Answer {
  match call {
    :open_account(new) => Answer.account(accounts.open_account(edit state, new))
    :show_account(id) => Answer.account(accounts.show_account(state, id))
    :swap_kit(id, serial) => Answer.account(accounts.swap_kit(edit state, id, serial))
    :take_payment(new) => Answer.payment(payments.take_payment(edit state, new))
    :show_payment(receipt) => Answer.payment(payments.show_payment(state, receipt))
    :reverse_payment(receipt, reversal) =>
      Answer.reversed(reversals.reverse_payment(edit state, receipt, reversal))
    :codes_of(serial, wanted) => Answer.codes(kits.codes_of(state, serial, wanted))
    :states_of(serial, wanted) => Answer.states(kits.states_of(state, serial, wanted))
    :take_reading(serial, reading) =>
      Answer.settlement(readings.take_reading(edit state, serial, reading))
    :retire_kit(serial, body) => Answer.settlement(readings.retire_kit(edit state, serial, body))
  } catch refusal {
    :refused(refusal)
  }
}

fn Call.reading(self) -> Reading? {
  match self {
    :take_reading(_, reading) => reading
    :retire_kit(_, body) => body.reading
    else => none
  }
}

// Give any kit any other secret, and make the same call. If the waiting codes have the same digits,
// and both secrets take or both refuse the check digits that were sent, then the reply or refusal
// is the same, and so is what's saved. `fails nothing` makes sure that refusals are compared too.
pub fn secret_changes_no_answer(
  edit state: State,
  call: Call,
  serial: Str,
  other: Secret,
) -> ProofOnly<Bool> fails nothing {
  claim result by { cases call }

  secret = state.secrets.get(serial) else return proof_only(true)
  if call.reading() is some(reading)
      and (secret.verify(reading) is none) != (other.verify(reading) is none) {
    return proof_only(true)
  }

  var twin = copy state

  // allow(lost-edit): the twin is only there to be compared.
  twin.secrets.put(serial, other)
  first = answer(edit state, call)
  second = answer(edit twin, call)
  proof_only(
    if same_waiting_digits(state, twin) {
      identical(first, second)
        and identical(state.accounts, twin.accounts)
        and identical(state.payments, twin.payments)
    }
  )
}

spec fn same_waiting_digits(state: State, twin: State) -> Bool {
  every id: Text {
    if state.accounts.row(id) is some(account) {
      every kit in account.kits { same_digits_for(kit, state, twin) }
    }
  }
}

spec fn same_digits_for(kit: Kit, state: State, twin: State) -> Bool {
  one = state.secrets.row(kit.serial) else return true
  other = twin.secrets.row(kit.serial) else return true
  every at in kit.fates.size..kit.codes.size {
    one.code_digits(at + 1, kit.codes[at].grant) == other.code_digits(at + 1, kit.codes[at].grant)
  }
}

proof fn settlements_agree(
  state: State,
  twin: State,
  id: Str,
  account: Account,
  before: Kit,
  replacement: Replacement,
) {
  about same_waiting_digits(state, twin),
    Settlement(state, id, account, before, replacement),
    Settlement(twin, id, account, before, replacement)

  require every kit in account.kits { same_digits_for(kit, state, twin) }

  claim if Settlement(state, id, account, before, replacement) returns first
      and Settlement(twin, id, account, before, replacement) returns second {
    identical(first, second)
  }
}

proof fn payment_views_agree(state: State, twin: State, receipt: Str, payment: Payment) {
  about same_waiting_digits(state, twin),
    PaymentView(state, receipt, payment),
    PaymentView(twin, receipt, payment)

  require same_waiting_digits(state, twin)
  require identical(state.accounts, twin.accounts) and identical(state.payments, twin.payments)

  claim if PaymentView(state, receipt, payment) returns first
      and PaymentView(twin, receipt, payment) returns second {
    identical(first, second)
  }
}

proof fn account_views_agree(state: State, twin: State, id: Str, account: Account) {
  about same_waiting_digits(state, twin),
    AccountView(state, id, account),
    AccountView(twin, id, account)

  require every kit in account.kits { same_digits_for(kit, state, twin) }

  claim if AccountView(state, id, account) returns first
      and AccountView(twin, id, account) returns second {
    identical(first, second)
  }
}
