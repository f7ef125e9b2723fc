import ./keypad { Grant }

// Thirty days at 50 shillings, after these payments.
fn account_after(payments: [Shillings]) -> Account {
  var account = Account(Plan { daily_price: 50, days: 30 }, "SK-1")
  for amount in payments { _ = account.pay(amount) }
  account
}

fn Account.grants(self) -> List<Grant> { @installed().codes.map(code => code.grant) }

test "a payment buys whole days, and the rest carries over" {
  var account = account_after([])
  expect account.pay(370).code?.number == 1
  expect account.pay(29).code is none
  expect account.pay(1).code?.number == 2
  expect account.grants() == [:days(7), :days(1)]
}

test "the last shilling buys the unlock, and more buys nothing" {
  var account = account_after([1499])
  expect not account.is_paid_off()
  expect account.pay(1).code?.number == 2
  expect account.pay(500).code is none
  expect account.grants() == [:days(29), :unlock]
  expect account.paid == 2000 and account.covered_by_unlock == 1
}

// Returns the days that are replaced after this reading of the first kit.
fn Account.reads(edit self, last_code: Size, total_days: Days) -> Days {
  @record_reading(0, Display { last_code, total_days }).days
}

// The first kit's days that are used, waiting and replaced.
fn Account.books(self) -> (Int, Int, Int) { (@kits[0].used, @kits[0].waiting, @kits[0].replaced) }

test "days are replaced once the kit has passed their code, and not before" {
  var account = account_after([350, 150, 250])
  expect account.reads(1, 7) == 0
  expect account.books() == (7, 8, 0)
  expect account.reads(3, 12) == 3
  expect account.books() == (12, 3, 3)
  expect account.installed().fates == [:accepted, :skipped, :accepted]
  expect account.grants() == [:days(7), :days(3), :days(5), :days(3)]
}

test "a repeated reading replaces nothing, and a skipped replacement is replaced again" {
  var account = account_after([350, 150])
  expect account.reads(2, 3) == 7
  expect account.reads(2, 3) == 0
  _ = account.pay(50)
  expect account.reads(4, 4) == 7
  expect account.books() == (4, 7, 14)
}

test "a reading that's old, or that no typing could lead to, is refused" {
  var account = account_after([350, 50, 50, 50, 50, 50, 50])
  expect account.reads(1, 7) == 0
  expect account.reads(0, 0) fails :stale_reading
  for (last_code, total_days) in [(1, 6), (1, 8), (2, 7), (2, 9), (7, 8), (8, 13)] {
    expect account.reads(last_code, total_days) fails :impossible_reading
  }
}

test "the unlock covers days that a paid-off kit skipped, and stays its last code" {
  var account = account_after([350, 150, 1000])
  expect account.reads(2, 3) == 7
  expect account.grants() == [:days(7), :days(3), :unlock]
  expect account.covered_by_unlock == 27
  expect account.reads(3, 3) == 0
  expect account.installed().fates == [:skipped, :accepted, :accepted]
}

test "any estimate up to the waiting days is replaced, and leaves the other kits alone" {
  estimate = each(0..=10)
  var account = account_after([350, 150])
  account.swap("SK-2")
  _ = account.pay(100)
  account.swap("SK-3")
  bystander = copy account.kits[1]
  expect account.retire(0, :unused_days(11)) fails :too_many_days
  expect account.retire(0, :unused_days(estimate)).days == estimate
  expect account.books() == (10 - estimate, 0, estimate)
  expect account.kits[1] == bystander and account.installed().waiting == estimate
}

test "a kit that's put back gets the next codes, until another is swapped in" {
  var account = account_after([350])
  account.swap("SK-2")
  _ = account.pay(150)
  account.put_back(0)
  expect account.pay(100).code == CodeId { kit: 0, number: 2 }
  expect account.retire(0, :unused_days(0)) fails :still_installed
  expect account.retire(1, :unused_days(3)).code == CodeId { kit: 0, number: 3 }
  expect account.grants() == [:days(7), :days(2), :days(3)]
  account.swap("SK-3")
  expect account.pay(50).code == CodeId { kit: 2, number: 1 }
}

test "a kit can't be put back while it's in the house, or once it's retired" {
  var account = account_after([350])
  account.swap("SK-2")
  expect account.put_back(1) fails :cannot_put_back
  _ = account.retire(0, :unused_days(7))
  expect account.put_back(0) fails :cannot_put_back
  expect account.installed().serial == "SK-2"
}

test "each kit gets one unlock, however often a paid-off household goes back and forth" {
  var account = account_after([350])
  account.swap("SK-2")
  _ = account.pay(1150)
  for _ in 0..3 {
    account.put_back(0)
    expect account.grants() == [:days(7), :unlock]
    account.put_back(1)
    expect account.grants() == [:unlock]
  }
}

test "a reversal advances the days that are no longer bought, and leaves the codes" {
  var account = account_after([370, 30])
  account.reverse(30)
  expect account.paid == 370 and account.advanced == 1
  account.reverse(370)
  expect account.paid == 0 and account.advanced == 8
  expect account.grants() == [:days(7), :days(1)]
}

// Pays this much after a week was advanced. Returns the days that it repays, and the new codes.
fn after_advance(amount: Shillings) -> (Int, List<Grant>) {
  var account = account_after([350])
  account.reverse(350)
  repaid = account.pay(amount).days_repaid
  expect account.advanced == 7 - repaid
  (repaid, copy account.grants()[1..])
}

test after_advance {
  49   => (0, [])
  150  => (3, [])
  399  => (7, [])
  400  => (7, [:days(1)])
  1499 => (7, [:days(22)])
  1500 => (7, [:unlock])
}

test "the last shilling gets the unlock, even when all the other days were advanced" {
  var account = account_after([1499])
  account.reverse(1499)
  expect account.pay(1499) == Purchase { days_repaid: 29, code: none }
  expect account.pay(1).code?.number == 2
  expect account.grants() == [:days(29), :unlock] and account.covered_by_unlock == 1
}

test "a paid-off account can only lose what it overpaid" {
  var account = account_after([1499, 1, 1])
  account.reverse(1)
  expect account.is_paid_off() and account.advanced == 0
  expect account.reverse(1) fails :unlock_issued
  expect account.paid == 1500
}

// Has a skipped week replaced, by a reading or a retirement, once this much was reversed. Returns
// the days that are cancelled, those that stay advanced, and those on the replacement.
fn after_skipping_a_week(reversed: Shillings) -> (Int, Int, Int?) {
  var account = account_after([350, 150])
  account.reverse(reversed)
  account.swap("SK-2")
  made = if each(true, false) {
    account.record_reading(0, Display { last_code: 2, total_days: 3 })
  } else {
    account.retire(0, :unused_days(7))
  }

  expect made.days == 7 and account.kits[0].replaced == 7
  (made.days_cancelled, account.advanced, made.code.map(_ => account.installed().waiting))
}

test after_skipping_a_week {
  150 => (3, 0, 4)
  350 => (7, 0, none)
  500 => (7, 3, none)
}
