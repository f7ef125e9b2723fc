// Each test breaks a rule in `State.rules` on purpose. The routes never do, so nothing else would
// notice if a rule were weakened.
import ./account { Plan }

const plan = Plan { daily_price: 50, days: 30 }

fn secret(byte: Str) -> Secret { Secret.from_hex(byte.repeat(16)) else panic("it isn't hex") }

fn sample_state() -> State {
  var state = State {}
  state.secrets.insert("SK-1", secret("01"))
  var account = Account(plan, "SK-1")
  code = account.pay(100)
  state.accounts.insert("A1", account)
  state.payments.insert("R1", Payment { account: "A1", amount: 100, code })
  state
}

// Returns the name of the rule that this edit of the sample breaks.
fn broken_by(make_edit: fn(edit State)) -> Text? {
  before = sample_state()
  var after = copy before, tx = saved_state.fake_tx("olive", Moment.epoch())
  make_edit(edit after)
  saved_state.run_rules(before, after, edit tx)
  tx.broken_rule.map(rule => "{rule.text()}")
}

test "a kit's secret never changes" {
  rule = "a kit's secret never changes"
  expect broken_by(state => state.secrets.put("SK-2", secret("02"))) is none
  expect broken_by(state => state.secrets.put("SK-1", secret("02"))) == rule
  expect broken_by(state => state.secrets.remove("SK-1")) == rule
}

// Puts another account, which has paid as much, in the place of the sample's.
fn rewrite(edit state: State, take account: Account, payments: [Int]) {
  for amount in payments { _ = account.pay(amount) }
  state.accounts.put("A1", account)
}

test "an account keeps its plan, its kits and their codes" {
  rule = "an account keeps its plan, its kits and their codes"
  longer = Plan { ..plan, days: 31 }
  expect broken_by(state => rewrite(edit state, Account(plan, "SK-1"), [100])) is none
  expect broken_by(state => rewrite(edit state, Account(plan, "SK-1"), [50, 50])) == rule
  expect broken_by(state => rewrite(edit state, Account(plan, "SK-2"), [100])) == rule
  expect broken_by(state => rewrite(edit state, Account(longer, "SK-1"), [100])) == rule
  expect broken_by(state => state.accounts.remove("A1")) == rule
}

test "a payment never changes" {
  without_code = Payment { account: "A1", amount: 100, code: none }
  expect broken_by(state => state.payments.put("R1", without_code)) == "a payment never changes"
}

fn pay(edit state: State, received: Shillings, credited: Shillings) {
  state.payments.insert("R2", Payment { account: "A1", amount: received, code: none })
  rewrite(edit state, Account(plan, "SK-1"), [100, credited])
}

test "an account has paid the sum of its payments" {
  rule = "an account has paid the sum of its payments"
  expect broken_by(state => pay(edit state, 50, 50)) is none
  expect broken_by(state => pay(edit state, 50, 51)) == rule
  expect broken_by(state => pay(edit state, 50, 49)) == rule
}
