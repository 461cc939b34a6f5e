// Simple interest, for actual days over a year of 365.
import ./money { Balance, Money }

pub type Percent = Decimal(4)
pub type YearlyPercent = Percent where 0 <= it <= 100, "must be from 0 to 100"

// A cent at the smallest rate, 0.0001%, earns one part in a day.
const parts_per_cent = 365 * 100 * 10_000

// Less than a cent is carried forward, so the total doesn't depend on how often it's accrued.
pub data Interest { due: Balance = 0, parts_carried: Size = 0 }

pub fn Interest.accrue(edit self, principal: Balance, rate: YearlyPercent, days: Size) {
  claim @due.units * parts_per_cent + @parts_carried
    == old @due.units * parts_per_cent + old @parts_carried + principal.units * rate.units * days
  claim @parts_carried < parts_per_cent

  parts = i128(principal.units) * rate.units * days + @parts_carried
  @due += Money.units(Int(parts / parts_per_cent))
  @parts_carried = Int(parts % parts_per_cent)
}

test "a year's interest is the same by the day as all at once" {
  var daily = Interest {}, yearly = Interest {}
  for _ in 0..365 { daily.accrue(10, 8.25, 1) }
  yearly.accrue(10, 8.25, 365)
  expect daily == yearly and daily.due == 0.82
}
