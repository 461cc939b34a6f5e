// Amounts of money, in the one currency that the consortium keeps its books in.

pub type Money = Decimal(2)

// What's owed or held, which may be nothing.
pub type Balance = Money where it >= 0

// What's called, paid or advanced.
pub type Amount = Money where it > 0, "must be more than 0"

// Says that `part` is less than a cent from `total * weight / whole`.
pub spec fn is_proportional(part: Int, total: Int, weight: Int, whole: Int) -> Bool {
  if whole == 0 { part == 0 } else { (part - 1) * whole < total * weight < (part + 1) * whole }
}

// Returns how much of each debt is paid when `available` is shared among them in proportion.
pub fn pay_pro_rata(available: Balance, debts: [Balance]) -> List<Balance> {
  claim result.size == debts.size
  claim result.sum(part => part.units) == min(available.units, debts.sum(debt => debt.units))
  claim every i, part in result { part <= debts[i] }
  claim if available.units >= debts.sum(debt => debt.units) { result == debts }
  claim every i, part in result {
    is_proportional(
      part.units,
      result.sum(paid => paid.units),
      debts[i].units,
      debts.sum(debt => debt.units),
    )
  }

  weights = debts.map(debt => debt.units)
  if available.units >= weights.sum() { return copy debts }
  parts = available.split_by_weights(weights) else panic("more is owed than is available")
  parts.map(part => Balance(part))
}

expect pay_pro_rata(50, [60, 40]) == [30, 20]
expect pay_pro_rata(500, [60, 40]) == [60, 40]
expect pay_pro_rata(1, [5, 0, 5, 5]) == [0.34, 0, 0.33, 0.33]
expect pay_pro_rata(1, []) == []
