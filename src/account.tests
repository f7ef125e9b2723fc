import ./keypad { Grant }

// Thirty days at 50 shillings, after these payments.
fn account_after(payments: [Shillings]) -> Account {
  var account = Account(Plan { daily_price: 50, days: 30 }, "SK-1")
  for amount in payments { _ = account.pay(amount) }
  account
}

fn Account.grants(self) -> List<Grant> { @installed().codes.map(code => code.grant) }

test "a payment buys whole days, and the rest carries over" {
  var account = account_after([])
  expect account.pay(370)?.number == 1
  expect account.pay(29) is none
  expect account.pay(1)?.number == 2
  expect account.grants() == [:days(7), :days(1)]
}

test "the last shilling buys the unlock, and more buys nothing" {
  var account = account_after([1499])
  expect not account.is_paid_off()
  expect account.pay(1)?.number == 2
  expect account.pay(500) is none
  expect account.grants() == [:days(29), :unlock]
  expect account.paid == 2000 and account.covered_by_unlock == 1
}

// Returns the days that are replaced after this reading of the first kit.
fn Account.reads(edit self, last_code: Size, total_days: Days) -> Days {
  @record_reading(0, Display { last_code, total_days }).days
}

// The first kit's days that are used, waiting and replaced.
fn Account.books(self) -> (Int, Int, Int) { (@kits[0].used, @kits[0].waiting, @kits[0].replaced) }

test "days are replaced once the kit has passed their code, and not before" {
  var account = account_after([350, 150, 250])
  expect account.reads(1, 7) == 0
  expect account.books() == (7, 8, 0)
  expect account.reads(3, 12) == 3
  expect account.books() == (12, 3, 3)
  expect account.installed().fates == [:accepted, :skipped, :accepted]
  expect account.grants() == [:days(7), :days(3), :days(5), :days(3)]
}

test "a repeated reading replaces nothing, and a skipped replacement is replaced again" {
  var account = account_after([350, 150])
  expect account.reads(2, 3) == 7
  expect account.reads(2, 3) == 0
  _ = account.pay(50)
  expect account.reads(4, 4) == 7
  expect account.books() == (4, 7, 14)
}

test "a reading that's old, or that no typing could lead to, is refused" {
  var account = account_after([350, 50, 50, 50, 50, 50, 50])
  expect account.reads(1, 7) == 0
  expect account.reads(0, 0) fails :stale_reading
  for (last_code, total_days) in [(1, 6), (1, 8), (2, 7), (2, 9), (7, 8), (8, 13)] {
    expect account.reads(last_code, total_days) fails :impossible_reading
  }
}

test "the unlock covers days that a paid-off kit skipped, and stays its last code" {
  var account = account_after([350, 150, 1000])
  expect account.reads(2, 3) == 7
  expect account.grants() == [:days(7), :days(3), :unlock]
  expect account.covered_by_unlock == 27
  expect account.reads(3, 3) == 0
  expect account.installed().fates == [:skipped, :accepted, :accepted]
}

test "any estimate up to the waiting days is replaced, and leaves the other kits alone" {
  estimate = each(0..=10)
  var account = account_after([350, 150])
  account.swap("SK-2")
  _ = account.pay(100)
  account.swap("SK-3")
  bystander = copy account.kits[1]
  expect account.retire(0, :unused_days(11)) fails :too_many_days
  expect account.retire(0, :unused_days(estimate)).days == estimate
  expect account.books() == (10 - estimate, 0, estimate)
  expect account.kits[1] == bystander and account.installed().waiting == estimate
}
