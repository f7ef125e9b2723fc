// Each test breaks a rule in `State.rules` on purpose. The routes never do, so nothing else would
// notice if a rule were weakened.
import ./account { Plan }
import ./keypad { Days, Display }
import ./ledger

const plan = Plan { daily_price: 50, days: 30 }

fn secret(byte: Str) -> Secret { Secret.from_hex(byte.repeat(16)) else panic("it isn't hex") }

fn sample_state() -> State {
  var state = State {}
  state.secrets.insert("SK-1", secret("01"))
  var account = Account(plan, "SK-1")
  code = account.pay(100).code
  state.accounts.insert("A1", account)
  state.payments.insert("R1", Payment { account: "A1", amount: 100, code })
  state
}

// Returns the name of the rule that this edit breaks.
fn broken_from(before: State, make_edit: fn(edit State)) -> Text? {
  var after = copy before, tx = saved_state.fake_tx("olive", Moment.epoch())
  make_edit(edit after)
  saved_state.run_rules(before, after, edit tx)
  tx.broken_rule.map(rule => "{rule.text()}")
}

fn broken_by(make_edit: fn(edit State)) -> Text? { broken_from(sample_state(), make_edit) }

test "a kit's secret never changes" {
  rule = "a kit's secret never changes"
  expect broken_by(state => state.secrets.put("SK-2", secret("02"))) is none
  expect broken_by(state => state.secrets.put("SK-1", secret("02"))) == rule
  expect broken_by(state => state.secrets.remove("SK-1")) == rule
}

// Puts another account, which has paid as much, in the place of the sample's.
fn rewrite(edit state: State, take account: Account, payments: [Int]) {
  for amount in payments { _ = account.pay(amount) }
  state.accounts.put("A1", account)
}

test "an account keeps its plan, its kits and their codes" {
  rule = "an account keeps its plan, its kits and their codes"
  longer = Plan { ..plan, days: 31 }
  expect broken_by(state => rewrite(edit state, Account(plan, "SK-1"), [100])) is none
  expect broken_by(state => rewrite(edit state, Account(plan, "SK-1"), [50, 50])) == rule
  expect broken_by(state => rewrite(edit state, Account(plan, "SK-2"), [100])) == rule
  expect broken_by(state => rewrite(edit state, Account(longer, "SK-1"), [100])) == rule
  expect broken_by(state => state.accounts.remove("A1")) == rule
}

type Settling = reads(last_code: Size, total_days: Days) | retires(unused_days: Days)

// An account whose first kit got four codes of one day each, and was swapped out. It's paid off, so
// it has the same codes however they're settled.
fn settled_by(steps: [Settling]) -> Account {
  var account = Account(plan, "SK-1")
  for amount in [50, 50, 50, 50, 1300] { _ = account.pay(amount) }
  account.swap("SK-2")
  for step in steps {
    _ = match step {
      :reads(last_code, total_days) => account.record_reading(0, Display { last_code, total_days })
      :retires(unused_days) => account.retire(0, :unused_days(unused_days))
    }
  }

  account
}

fn may_resettle(was: [Settling], now: [Settling]) -> Bool {
  var before = State {}
  before.accounts.insert("A1", settled_by(was))
  after = settled_by(now)
  broken = broken_from(before, state => state.accounts.put("A1", after))
  expect broken is none or broken == "what's settled stays settled"
  broken is none
}

test may_resettle {
  [], [:reads(2, 1)]                           => true
  [:reads(2, 1)], [:reads(2, 1), :reads(4, 3)] => true
  [:reads(2, 1)], [:reads(2, 1), :retires(1)]  => true

  // A settled code goes back to waiting, even if it's only the unlock, which has no days.
  [:reads(2, 1)], []                           => false
  [:reads(5, 4)], [:reads(4, 4)]               => false

  // A fate changes, though the days don't.
  [:reads(1, 1), :reads(3, 2)], [:reads(3, 2)] => false

  // The fates are all the same, but a used day is replaced, or a replaced one is used.
  [:reads(4, 3)], [:reads(4, 2)]               => false
  [:reads(4, 2)], [:reads(4, 3)]               => false

  // A retired kit comes back, or gets another estimate.
  [:reads(5, 4), :retires(0)], [:reads(5, 4)]  => false
  [:retires(1)], [:retires(2)]                 => false
}

// Takes the sample's payment back, as the route does.
fn take_back(edit state: State) {
  expect state.accounts.update("A1", account => account.reverse(100))
  expect state.payments.update("R1", payment => { payment.reversal = :taken_back })
}

// The sample, with its two days advanced.
fn reversed_state() -> State {
  var state = sample_state()
  take_back(edit state)
  state
}

test "a payment only changes by being reversed, once" {
  rule = "a payment only changes by being reversed, once"
  without_code = Payment { account: "A1", amount: 100, code: none }
  reversed = Payment { ..without_code, reversal: :taken_back }
  expect broken_by(take_back) is none
  expect broken_by(state => state.payments.put("R1", without_code)) == rule
  expect broken_by(state => state.payments.put("R1", reversed)) == rule
  expect broken_by(state => state.payments.put("R2", reversed)) == rule
  expect broken_from(reversed_state(), state => state.payments.remove("R1")) == rule

  standing = Payment { ..without_code, code: code(1) }
  expect broken_from(reversed_state(), state => state.payments.put("R1", standing)) == rule
}

fn code(number: Size, kit: Size = 0) -> CodeId { CodeId { kit, number } }

// Credits the sample's account with these amounts, and saves these payments for it.
fn pay(edit state: State, credited: [Int], received: [(Shillings, CodeId?)]) {
  rewrite(edit state, Account(plan, "SK-1"), [100] + credited)
  for index, (amount, bought) in received {
    state.payments.insert("NEW-{index}", Payment { account: "A1", amount, code: bought })
  }
}

fn may_pay(credited: [Int], received: [(Shillings, CodeId?)]) -> Bool {
  broken = broken_by(state => pay(edit state, credited, received))
  expect broken is none or broken == "a payment names the code that it bought"
  broken is none
}

test may_pay {
  [100], [(100, code(2))]                      => true
  [49], [(49, none)]                           => true
  [1400], [(1400, code(2))]                    => true

  // It names no code, another payment's code for as many days, or one that doesn't exist.
  [100], [(100, none)]                         => false
  [1400], [(1400, none)]                       => false
  [100], [(100, code(1))]                      => false
  [49], [(49, code(1))]                        => false
  [100], [(100, code(3))]                      => false
  [100], [(100, code(2, kit: 1))]              => false

  // Its code has only some of its days, or isn't the unlock that it paid for.
  [50, 50], [(100, code(2))]                   => false
  [1350, 50], [(1400, code(2))]                => false

  // Two receipts name one code.
  [100, 100], [(100, code(2)), (100, code(2))] => false
}

test "an account has paid the sum of its unreversed payments" {
  rule = "an account has paid the sum of its unreversed payments"
  expect broken_by(state => pay(edit state, [50], [(50, code(2))])) is none
  expect broken_by(state => pay(edit state, [51], [(50, code(2))])) == rule
  expect broken_by(state => pay(edit state, [49], [(50, none)])) == rule
  expect broken_by(state => pay(edit state, [50], [])) == rule

  // Only half of a reversal is saved.
  half = reversed_state()
  expect broken_by(state => state.accounts.put("A1", half.accounts.get("A1") else return)) == rule
  expect broken_by(state => state.payments.put("R1", half.payments.get("R1") else return)) == rule
}

// Moves the sample's payment to A2 as R2, but pays this, and maybe before the move.
fn may_move(receipt: Str, id: Str, amount: Shillings, is_paid_earlier: Bool) -> Bool {
  var before = sample_state()
  for other in ["A2", "A3"] { before.accounts.insert(other, Account(plan, "KIT-{other}")) }
  if is_paid_earlier { _ = ledger.credit(edit before, receipt, id, amount) }
  broken = broken_from(before, state => {
    take_back(edit state)
    move = Move { to_account: "A2", new_receipt: "R2" }
    expect state.payments.update("R1", payment => { payment.reversal = :moved(move) })
    if not is_paid_earlier { _ = ledger.credit(edit state, receipt, id, amount) }
  })

  expect broken is none or broken == "a move pays the whole amount under its new receipt"
  broken is none
}

test may_move {
  "R2", "A2", 100, false => true
  "R2", "A2", 99, false  => false
  "R2", "A2", 101, false => false
  "R2", "A3", 100, false => false
  "R3", "A2", 100, false => false
  "R2", "A2", 100, true  => false
}

// Pays this much while two days are advanced, and saves a payment that says this.
fn may_repay(amount: Shillings, days_repaid: Days, bought: CodeId?) -> Bool {
  broken = broken_from(reversed_state(), state => {
    expect state.accounts.update("A1", account => { _ = account.pay(amount) })
    state.payments.insert("R2", Payment { account: "A1", amount, code: bought, days_repaid })
  })

  expect broken is none or broken == "a payment names the code that it bought"
  broken is none
}

test may_repay {
  50, 1, none      => true
  150, 2, code(2)  => true
  1500, 2, code(2) => true
  50, 0, none      => false
  50, 1, code(1)   => false
  150, 3, none     => false
  1500, 0, code(2) => false
}

test "no code is issued while days are advanced" {
  // The account's books balance, but its replacement didn't cancel the advance first.
  is_swapped = each(true, false)
  var before = State {}, account = Account(plan, "SK-1")
  for amount in [100, 50] { _ = account.pay(amount) }
  var ahead = copy account
  account.reverse(50)
  before.accounts.insert("A1", account)

  if is_swapped { ahead.swap("SK-2") }
  _ = ahead.record_reading(0, Display { last_code: 2, total_days: 1 })
  ahead.reverse(50)
  expect broken_from(before, state => state.accounts.put("A1", ahead))
    == "no code is issued while days are advanced"
}
