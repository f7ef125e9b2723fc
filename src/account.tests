import ./keypad { Grant }

// Thirty days at 50 shillings, after these payments.
fn account_after(payments: [Shillings]) -> Account {
  var account = Account(Plan { daily_price: 50, days: 30 }, "SK-1")
  for amount in payments { _ = account.pay(amount) }
  account
}

fn Account.grants(self) -> List<Grant> { @installed().codes.map(code => code.grant) }

test "a payment buys whole days, and the rest carries over" {
  var account = account_after([])
  expect account.pay(370)?.number == 1
  expect account.pay(29) is none
  expect account.pay(1)?.number == 2
  expect account.grants() == [:days(7), :days(1)]
}

test "the last shilling buys the unlock, and more buys nothing" {
  var account = account_after([1499])
  expect not account.is_paid_off()
  expect account.pay(1)?.number == 2
  expect account.pay(500) is none
  expect account.grants() == [:days(29), :unlock]
  expect account.paid == 2000 and account.covered_by_unlock == 1
}
