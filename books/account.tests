// Owes 1,000: 100 to the consortium, 600 to member 1 and 300 to member 2.
fn covered() -> Account {
  var account = Account()
  account.charge(1000)
  account.cover(1, 400)
  account.cover(2, 300)
  account.cover(1, 200)
  account
}

test "a call is settled from what was paid ahead" {
  var account = Account()
  expect account.pay(150) == []
  account.charge(100)
  expect account.credit == 50 and not account.is_in_default()
  account.charge(100)
  expect account.credit == 0 and account.overdue() == 50
}

test "being covered doesn't cure a default" {
  account = covered()
  expect account.overdue() == 1000 and account.uncovered() == 100
}

test "a part payment is shared in proportion, and the rest makes everyone whole" {
  var account = covered()
  expect account.pay(100).map(payout => payout.principal) == [10, 60, 30]
  expect account.overdue() == 900
  expect account.pay(925).map(payout => payout.principal) == [90, 540, 270]
  expect account.credit == 25 and account.debts == []
}
