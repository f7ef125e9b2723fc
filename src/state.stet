// The stored data, and the rules that every change to it has to pass.
import server/saved_state { Tx }
import server/store
import ./account { Account, CodeId, Shillings }
import ./keypad { Days, Grant, Secret }
import ./kit { Code, Kit }

pub data Payment {
  account: Text,
  amount: Shillings,
  code: CodeId?,
  days_repaid: Days = 0,
  reversal: Reversal? = none,
}

// What became of a reversed payment's money.
pub type Reversal = taken_back | moved(Move)
pub data Move { to_account: Text, new_receipt: Text }

pub type State {
  // by the kit's serial
  pub secrets: store.Table<Text, Secret, store.InMemory, SecretIndexes> = store.Table(),
  pub accounts: store.Table<Text, Account, store.InMemory, AccountIndexes> = store.Table(),
  // by receipt
  pub payments: store.Table<Text, Payment, store.InMemory, PaymentIndexes> = store.Table(),
}

pub State is store.Tables

pub const database = saved_state.Database<State>.new()

// Two kits with one secret would accept each other's codes.
pub data SecretIndexes { fingerprint: store.Index<[u8; 32]> }

SecretIndexes is store.Indexes<Text, Secret> {
  fn add_keys(edit self, _serial: Text, secret: Secret) {
    @fingerprint.add_unique(secret.fingerprint())
  }
}

pub data AccountIndexes { serial: store.Index<Text> }

AccountIndexes is store.Indexes<Text, Account> {
  fn add_keys(edit self, _id: Text, account: Account) {
    claim every serial: Text {
      @serial.has(serial) == ((old @serial).has(serial) or account.has_had(serial))
    }

    for kit in account.kits { @serial.add_unique(kit.serial) }
  }
}

pub data PaymentIndexes {
  // The code that a reversed payment bought, by its account, its kit's index and its number.
  reversed_code: store.Index<(Text, Int, Int)>,
  moved_to: store.Index<Text>,  // The new receipt of a payment that was moved.
}

PaymentIndexes is store.Indexes<Text, Payment> {
  fn add_keys(edit self, _receipt: Text, payment: Payment) {
    if payment.reversal is not none and payment.code is some(code) {
      @reversed_code.add((payment.account, code.kit, code.number))
    }

    if payment.reversal is some(:moved(move)) { @moved_to.add(move.new_receipt) }
  }
}

// Whether a payment that has since been reversed bought this code.
pub fn State.is_reversed(self, account: Str, kit: Int, number: Int) -> Bool {
  @payments.count_by(it => it.reversed_code, (account, kit, number)) > 0
}

pub fn State.is_from_move(self, receipt: Str) -> Bool {
  @payments.count_by(it => it.moved_to, receipt) > 0
}

// The account that has or had this kit, with its id.
pub fn State.account_with(self, serial: Str) -> (Text, Account)? {
  @accounts.find(it => it.serial, serial)
}

pub spec fn State.has_had(self, id: Str, serial: Str) -> Bool {
  @accounts.row(id) is some(account) and account.has_had(serial)
}

// An account never loses a kit, so with this, a kit only ever belongs to one household.
pub spec fn State.lists_each_kit_once(self) -> Bool {
  every id: Text, other: Text {
    if @accounts.row(id) is some(mine) and @accounts.row(other) is some(theirs) {
      every i in 0..mine.kits.size, j in 0..theirs.kits.size {
        if mine.kits[i].serial == theirs.kits[j].serial { id == other and i == j }
      }
    }
  }
}

pub proof fn new_state_lists_each_kit_once() { claim State {}.lists_each_kit_once() }

pub fn State.kit(self, serial: Str) -> Kit? {
  (_, account) = try @account_with(serial)
  account.kits[account.index_of(serial)]
}

pub fn State.secret_of(self, kit: Kit) -> Secret {
  @secrets.get(kit.serial) else panic("a kit is registered before it's installed")
}

// `keeps_rule` checks a rule on each change, and the `proved require` after it proves that no route
// can break it. Those lines have to be here, since in a helper they'd have to hold of any two
// states.
pub State is saved_state.Stored {
  fn rules(before: State, after: State, edit tx: Tx) {
    // A new table won't compile until it's listed here. Give it its rules below.
    State { secrets: _, accounts: _, payments: _ } = after

    var kept = tx.keeps_rule("a kit's secret never changes", secrets_never_change(before, after))
    proved require kept

    kept = tx.keeps_rule(
      "an account keeps its plan, its kits and their codes",
      accounts_keep_plans_kits_and_codes(before, after),
    )
    proved require kept

    kept = tx.keeps_rule("what's settled stays settled", settled_codes_stay_settled(before, after))
    proved require kept

    kept = tx.keeps_rule(
      "a payment only changes by being reversed, once",
      payments_are_only_reversed(before, after),
    )
    proved require kept

    kept = tx.keeps_rule(
      "an account has paid the sum of its unreversed payments",
      totals_match_payments(before, after),
    )
    proved require kept

    kept = tx.keeps_rule(
      "a move pays the whole amount under its new receipt",
      moves_pay_in_full(before, after),
    )
    proved require kept

    kept = tx.keeps_rule(
      "a payment names the code that it bought",
      payments_name_their_codes(before, after),
    )
    proved require kept

    kept = tx.keeps_rule(
      "no code is issued while days are advanced",
      advances_come_before_codes(before, after),
    )
    proved require kept

    // As the server runs, it's the unique index on serials that keeps a kit off a second account.
    if not tx.skips_proof {
      proved require if before.lists_each_kit_once() { after.lists_each_kit_once() }
    }
  }
}

// A code's digits are worked out from the secret each time that they're shown.
fn secrets_never_change(before: State, after: State) -> Bool {
  after.secrets.all_old_rows(before.secrets, _ => false)
}

fn accounts_keep_plans_kits_and_codes(before: State, after: State) -> Bool {
  after.accounts.all_changes(before.accounts, (_, old_account, new_account) => {
    was = old_account else return true
    new_account is some(now) and keeps_plan_kits_and_codes(was, now)
  })
}

fn keeps_plan_kits_and_codes(was: Account, now: Account) -> Bool {
  now.plan == was.plan and now.kits.size >= was.kits.size and every at, kit in was.kits {
    now.kits[at].serial == kit.serial
      and now.kits[at].codes.first_items(kit.codes.size) == kit.codes
  }
}

// Otherwise the same days could be replaced twice.
fn settled_codes_stay_settled(before: State, after: State) -> Bool {
  after.accounts.all_changes(before.accounts, (_, old_account, new_account) => {
    was = old_account else return true
    new_account is some(now) and every_kit_stays_settled(was, now)
  })
}

fn every_kit_stays_settled(was: Account, now: Account) -> Bool {
  now.kits.size >= was.kits.size and every at, kit in was.kits { stays_settled(kit, now.kits[at]) }
}

// A kit's used and replaced days add up to those on its settled codes. So if neither goes down, no
// day moves from one to the other, and none is replaced unless a code is newly settled.
fn stays_settled(was: Kit, now: Kit) -> Bool {
  if was.is_retired { return now == was }
  now.fates.first_items(was.fates.size) == was.fates
    and now.used >= was.used
    and now.replaced >= was.replaced
}

fn payments_are_only_reversed(before: State, after: State) -> Bool {
  after.payments.all_changes(before.payments, (_, old_payment, new_payment) => {
    now = new_payment else return false
    was = old_payment else return now.reversal is none
    was == Payment { ..now, reversal: none }
  })
}

fn totals_match_payments(before: State, after: State) -> Bool {
  after.payments.totals_match(
    before.payments,
    key: payment => payment.account,
    amount: payment => if payment.reversal is none { payment.amount } else { 0 },
    totals: after.accounts,
    totals_before: before.accounts,
    total: account => account.paid,
  )
}

fn moves_pay_in_full(before: State, after: State) -> Bool {
  after.payments.all_changes(before.payments, (_, _, new_payment) => {
    payment = new_payment else return true
    some(:moved(move)) = payment.reversal else return true
    not before.payments.has(move.new_receipt)
      and after.payments.get(move.new_receipt) is some(moved)
      and moved.account == move.to_account
      and moved.amount == payment.amount
  })
}

// Neither the code nor the payment's name for it changes afterward, so this holds for good.
fn payments_name_their_codes(before: State, after: State) -> Bool {
  after.payments.all_changes(before.payments, (_, old_payment, new_payment) => {
    if old_payment is not none { return true }
    payment = new_payment else return true
    before.accounts.get(payment.account) is some(was)
      and after.accounts.get(payment.account) is some(now)
      and names_its_code(payment, was, now)
  })
}

// The code has to be new, and this has to be the account's only payment in the change. So no two
// receipts name the same code.
fn names_its_code(payment: Payment, was: Account, now: Account) -> Bool {
  if now.paid != was.paid + payment.amount { return false }
  days_before = was.paid / was.plan.daily_price
  days_now = now.paid / was.plan.daily_price
  if payment.days_repaid != min(days_now - days_before, was.advanced) { return false }
  rest = days_now - days_before - payment.days_repaid
  if days_before >= was.plan.days or rest == 0 { return payment.code is none }

  grant: Grant = if days_now >= was.plan.days { :unlock } else { :days(rest) }
  id = payment.code else return false
  id.kit == was.in_house()
    and id.number == was.kits[id.kit].codes.size + 1
    and now.kits.get(id.kit) is some(kit)
    and kit.codes.get(id.number - 1) == Code { grant, reason: :payment }
}

fn advances_come_before_codes(before: State, after: State) -> Bool {
  after.accounts.all_changes(before.accounts, (_, old_account, new_account) => {
    was = old_account else return true
    now = new_account else return true
    now.advanced == 0 or has_no_new_code(was, now)
  })
}

fn has_no_new_code(was: Account, now: Account) -> Bool {
  every at, kit in now.kits { kit.codes.size == (was.kits.get(at)?.codes.size else 0) }
}
