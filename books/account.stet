// What one member owes, to whom, and where its payments go.
import ./agreement { MemberId }
import ./interest { Interest, YearlyPercent }
import ./money { Amount, Balance, Money, is_proportional, pay_pro_rata }

// A missed call is owed to the consortium until a member covers it, and then to that member.
pub type Creditor = consortium | member(MemberId)

pub data Debt { creditor: Creditor, principal: Balance, interest: Interest = Interest {} }

pub fn Debt.total(self) -> Money { @principal + @interest.due }

// The part of a payment that went to one creditor.
pub data Payout { creditor: Creditor, principal: Balance, interest: Balance }

pub fn Payout.total(self) -> Money { @principal + @interest }

pub spec fn principal_paid(payouts: [Payout], creditor: Creditor) -> Int {
  payouts.sum(payout => if payout.creditor == creditor { payout.principal.units } else { 0 })
}

pub spec fn interest_paid(payouts: [Payout], creditor: Creditor) -> Int {
  payouts.sum(payout => if payout.creditor == creditor { payout.interest.units } else { 0 })
}

pub type Account {
  // What's overdue, oldest creditor first.
  pub readonly debts: List<Debt> = [],
  // What has been paid ahead, and is held for the next calls to fall due.
  pub readonly credit: Balance = 0,
}
  // No creditor has two debts, so the first that's found is all that it's owed.
  claim every i in 0..@debts.size {
    every j in 0..i { @debts[i].creditor != @debts[j].creditor }
  }

// The cents that are overdue, to all creditors.
pub spec fn Account.owes(self) -> Int { cents_owed(@debts) }

pub spec fn Account.owes_in_principal(self) -> Int { @debts.sum(debt => debt.principal.units) }

// The cents of principal that the member owes to one creditor.
pub spec fn Account.principal_to(self, creditor: Creditor) -> Int {
  principal_owed(@debts, creditor)
}

// The cents of interest that the member owes to one creditor.
pub spec fn Account.interest_to(self, creditor: Creditor) -> Int { interest_owed(@debts, creditor) }

pub fn Account.new() -> Account { Account {} }

pub fn Account.overdue(self) -> Money {
  claim result.units == @owes()

  @debts.sum(debt => debt.total())
}

pub fn Account.is_in_default(self) -> Bool {
  claim result == (@owes() > 0)

  @overdue() > 0
}

pub fn Account.principal(self) -> Money {
  claim result.units == @owes_in_principal()

  @debts.sum(debt => debt.principal)
}

pub fn Account.principal_owed_to(self, creditor: Creditor) -> Balance {
  claim result.units == @principal_to(creditor)

  @debts.first_where(debt => debt.creditor == creditor)?.principal else 0
}

// Returns how much of the missed calls nobody has covered yet.
pub fn Account.uncovered(self) -> Balance { @principal_owed_to(:consortium) }

// Settles the member's part of a call from its credit. Whatever that leaves is overdue.
pub fn Account.charge(edit self, part: Balance) {
  claim @owes() - @credit.units == old @owes() - old @credit.units + part.units
  claim @credit.units == max(old @credit.units - part.units, 0)

  // A missed call is owed to the consortium, and leaves every advance as it was.
  claim every creditor: Creditor {
    @principal_to(creditor) - old @principal_to(creditor)
      == if creditor == :consortium { max(part.units - old @credit.units, 0) } else { 0 }
  }

  claim every creditor: Creditor { @interest_to(creditor) == old @interest_to(creditor) }

  from_credit = min(part, @credit)
  @credit -= from_credit
  if part > from_credit { @add_principal(:consortium, part - from_credit) }
}

// Records that `lender` paid the consortium in this member's place.
pub fn Account.cover(edit self, lender: MemberId, advance: Amount) {
  require advance <= @uncovered()

  // Being covered changes whom the member owes, and not how much.
  claim @owes() == old @owes() and @credit == old @credit

  // The advance is now owed to its lender in place of the consortium, and no other debt changes.
  claim every creditor: Creditor {
    @principal_to(creditor) - old @principal_to(creditor) == match creditor {
      :consortium => -advance.units
      :member(member) => if member == lender { advance.units } else { 0 }
    }
  }

  claim every creditor: Creditor { @interest_to(creditor) == old @interest_to(creditor) }

  at = @debts.find_where(debt => debt.creditor == :consortium) else panic("something is uncovered")
  @debts[at].principal -= advance
  @add_principal(:member(lender), advance)
}

// Cancels the debt to a lender that has been given ownership for it.
pub fn Account.release(edit self, lender: MemberId) {
  claim every creditor: Creditor {
    if creditor == :member(lender) {
      @principal_to(creditor) == 0 and @interest_to(creditor) == 0
    } else {
      @principal_to(creditor) == old @principal_to(creditor)
        and @interest_to(creditor) == old @interest_to(creditor)
    }
  }

  @debts.retain(debt => debt.creditor != :member(lender))
}

fn Account.add_principal(edit self, creditor: Creditor, principal: Balance) {
  if @debts.find_where(debt => debt.creditor == creditor) is some(at) {
    @debts[at].principal += principal
  } else {
    @debts.push(Debt { creditor, principal })
  }
}

pub fn Account.accrue(edit self, rate: YearlyPercent, days: Size) {
  claim every creditor: Creditor { @principal_to(creditor) == old @principal_to(creditor) }
  claim @owes() >= old @owes() and @credit == old @credit

  for edit debt in @debts { debt.interest.accrue(debt.principal, rate, days) }
}

// A payment goes to interest, then principal, then credit. Returns a payout for each debt.
pub fn Account.pay(edit self, payment: Amount) -> List<Payout> {
  spec owed = old @debts
  spec to_cure = cents_owed(owed)

  // No cent is lost or made up, and the debt falls by just what's paid out.
  claim result.sum(payout => payout.principal.units + payout.interest.units)
    == min(payment.units, to_cure)
  claim @credit.units == old @credit.units + max(payment.units - to_cure, 0)
  claim @owes() == max(to_cure - payment.units, 0)

  // What's overdue cures the default, and nothing less does.
  claim (@owes() > 0) == (payment.units < to_cure)

  // A cure gives every creditor all that it's owed.
  claim result.size == owed.size
  claim every i, payout in result { payout.creditor == owed[i].creditor }
  claim if payment.units >= to_cure {
    every i, payout in result {
      payout.principal == owed[i].principal and payout.interest == owed[i].interest.due
    }
  }

  // What each creditor is owed falls by its own payout.
  claim every creditor: Creditor {
    @principal_to(creditor) == old @principal_to(creditor) - principal_paid(result, creditor)
      and @interest_to(creditor) == old @interest_to(creditor) - interest_paid(result, creditor)
  }

  // Any payment repays principal in proportion to what each creditor is owed.
  claim every i, payout in result {
    is_proportional(
      payout.principal.units,
      result.sum(paid => paid.principal.units),
      owed[i].principal.units,
      owed.sum(debt => debt.principal.units),
    )
  }

  claim @has_repaid_in_proportion(old self)

  to_interest = pay_pro_rata(payment, @debts.map(debt => debt.interest.due))
  after_interest = payment - to_interest.sum()
  to_principal = pay_pro_rata(after_interest, @debts.map(debt => debt.principal))

  payouts = pay_down(edit @debts, to_principal, to_interest)
  @credit += after_interest - to_principal.sum()
  prove if cents_owed(@debts) == 0 {
    every creditor: Creditor {
      principal_owed(@debts, creditor) == 0 and interest_owed(@debts, creditor) == 0
    }
  }

  if not @is_in_default() { @debts.clear() }
  prove payouts.sum(paid => paid.principal.units) == old @owes_in_principal() - @owes_in_principal()
  proof proportion_by_creditor(old self, payouts)
  payouts
}

// Says that the principal repaid since `before` went to each creditor by what it was owed.
pub spec fn Account.has_repaid_in_proportion(self, before: Account) -> Bool {
  every creditor: Creditor {
    is_proportional(
      before.principal_to(creditor) - @principal_to(creditor),
      before.owes_in_principal() - @owes_in_principal(),
      before.principal_to(creditor),
      before.owes_in_principal(),
    )
  }
}

// Takes the given amounts off each debt.
fn pay_down(
  edit debts: List<Debt>,
  to_principal: [Balance],
  to_interest: [Balance],
) -> List<Payout> {
  require to_principal.size == debts.size, to_interest.size == debts.size

  claim result.size == to_principal.size
  claim every i, payout in result {
    payout == Payout {
      creditor: (old debts)[i].creditor,
      principal: to_principal[i],
      interest: to_interest[i],
    }
  }

  claim debts.size == old debts.size
  claim every i, debt in debts { debt.creditor == (old debts)[i].creditor }
  claim every creditor: Creditor {
    principal_owed(debts, creditor)
        == principal_owed(old debts, creditor) - principal_paid(result, creditor)
      and interest_owed(debts, creditor)
        == interest_owed(old debts, creditor) - interest_paid(result, creditor)
  }

  claim debts.sum(debt => debt.principal.units)
    == (old debts).sum(debt => debt.principal.units) - cents(to_principal)
  claim result.sum(payout => payout.principal.units) == cents(to_principal)
  claim result.sum(payout => payout.interest.units) == cents(to_interest)
  claim cents_owed(debts) == cents_owed(old debts) - cents(to_principal) - cents(to_interest)

  var payouts = List<Payout>()
  for i in 0..debts.size {
    debts[i].principal -= to_principal[i]
    debts[i].interest.due -= to_interest[i]
    payouts.push(Payout {
      creditor: debts[i].creditor,
      principal: to_principal[i],
      interest: to_interest[i],
    })
  }

  payouts
}

spec fn cents(amounts: [Balance]) -> Int { amounts.sum(amount => amount.units) }

spec fn cents_owed(debts: [Debt]) -> Int {
  debts.sum(debt => debt.principal.units + debt.interest.due.units)
}

spec fn principal_owed(debts: [Debt], creditor: Creditor) -> Int {
  debts.sum(debt => if debt.creditor == creditor { debt.principal.units } else { 0 })
}

spec fn interest_owed(debts: [Debt], creditor: Creditor) -> Int {
  debts.sum(debt => if debt.creditor == creditor { debt.interest.due.units } else { 0 })
}

// A creditor has only one debt, so payouts that are in proportion by debt are so by creditor too.
proof fn proportion_by_creditor(account: Account, payouts: [Payout]) {
  spec repaid = payouts.sum(paid => paid.principal.units)
  spec principal = account.owes_in_principal()

  require payouts.size == account.debts.size
  require every i, payout in payouts {
    payout.creditor == account.debts[i].creditor
      and is_proportional(
        payout.principal.units,
        repaid,
        account.debts[i].principal.units,
        principal,
      )
  }

  claim every creditor: Creditor {
    is_proportional(
      principal_paid(payouts, creditor),
      repaid,
      account.principal_to(creditor),
      principal,
    )
  } by {
    if account.debts.find_where(debt => debt.creditor == creditor) is some(i) {
      // Each of the two sums has just this one term.
      prove principal_paid(payouts, creditor) == payouts[i].principal.units
      prove account.principal_to(creditor) == account.debts[i].principal.units
    }
  }
}
