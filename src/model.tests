// A slow, plain version of the rules for four members. It walks through every day, keeps its books
// in whole cents and billionths, and calls none of the library's logic.
import random
import ./agreement { Agreement, NoticeDays, Share, Stage }
import ./consortium { replay }
import ./fixtures { call, cover, day, notice, payment, terms }
import ./history { Entry, Refused }
import ./interest { Percent }
import ./money { Money }
import ./report { Owed, Position, Repayment, Report, ServedNotice, Standing, Transfer }

const members = [0, 1, 2, 3]

// A creditor is a member's number, or this.
const the_consortium = -1

// Interest is counted in these parts of a cent, so a cent earns one a day for each percent.
const per_cent = 36_500

data Loan { creditor: Int, principal: Int, interest_parts: Int = 0 }
data Bill { due: Int, cents: Int }

data Party {
  share: Int,
  credit: Int = 0,
  bills: List<Bill> = [],
  loans: List<Loan> = [],
  served_on: List<Int> = [],
  is_out: Bool = false,
}

data Model {
  periods: [Int; 3],
  percent: Int,
  parties: List<Party>,
  today: Int = 0,
  repaid: List<Repayment> = [],
  moved: List<Transfer> = [],
}

fn name(member: Int) -> Text { terms.members[member].name }

// Rounds down, and gives out the rest a unit at a time to whoever is furthest below their part.
fn split(total: Int, weights: [Int]) -> List<Int> {
  if total == 0 { return weights.map(_ => 0) }
  whole = weights.sum()
  var parts = weights.map(weight => total * weight / whole)
  while parts.sum() < total {
    gaps = List.filled_by(parts.size, i => total * weights[i] - parts[i] * whole)
    parts[gaps.find_where(gap => gap == gaps.max()) else panic("there's a largest")] += 1
  }

  parts
}

fn Party.owes(self) -> Int {
  @loans.sum(loan => loan.principal + loan.interest_parts / per_cent)
}

fn Party.borrowed_from(self, creditor: Int) -> Int {
  @loans.filter(loan => loan.creditor == creditor).sum(loan => loan.principal)
}

fn Party.borrow(edit self, creditor: Int, cents: Int) {
  if not @loans.any(loan => loan.creditor == creditor) {
    @loans.push(Loan { creditor, principal: 0 })
  }

  for edit loan in @loans {
    if loan.creditor == creditor { loan.principal += cents }
  }
}

// Says whether the first `stages` notice periods have all ended.
fn Model.is_past(self, member: Int, stages: Int) -> Bool {
  served_on = @parties[member].served_on
  served_on.size >= stages and every i in 0..stages { @today - served_on[i] > @periods[i] }
}

fn Model.standing(self, member: Int) -> Standing {
  if @parties[member].is_out { return :forfeited }
  if @parties[member].owes() == 0 { return :good }
  if not @is_past(member, 1) { return :in_default }
  if @is_past(member, 2) { :use_suspended } else { :votes_suspended }
}

fn Model.next_day(edit self) {
  for edit party in @parties {
    party.credit -= party.bills.filter(bill => bill.due == @today).sum(bill => bill.cents)
    party.bills.retain(bill => bill.due > @today)
    if party.credit < 0 { party.borrow(the_consortium, -replace(edit party.credit, 0)) }
    for edit loan in party.loans { loan.interest_parts += loan.principal * @percent }
  }

  @today += 1
  good_shares = members.map(m => if @standing(m) == :good { @parties[m].share } else { 0 })
  for member in members {
    if @is_past(member, 3) and not @parties[member].is_out { @forfeit(member, good_shares) }
  }
}

fn Model.forfeit(edit self, loser: Int, good_shares: [Int]) {
  advances = members.map(m => if @is_past(m, 3) { 0 } else { @parties[loser].borrowed_from(m) })
  rest = @parties[loser].loans.sum(loan => loan.principal) - advances.sum()
  if rest > 0 and good_shares.sum() == 0 { return }
  bought = split(@parties[loser].share, advances + [rest])
  inherited = split(bought[members.size], good_shares)
  for member in members {
    gain = bought[member] + inherited[member]
    @parties[member].share += gain
    @parties[loser].share -= gain
    if gain > 0 {
      @moved.push(Transfer {
        date: day(@today),
        from: name(loser),
        to: name(member),
        share: Share.units(gain),
        advance_settled: Money.units(if bought[member] > 0 { advances[member] } else { 0 }),
      })
    }

    if bought[member] > 0 {
      @parties[loser].loans.retain(loan => loan.creditor != member)
    }
  }

  @parties[loser].is_out = true
}

// Each of these four returns false, and does nothing, if the event is to be refused.

fn Model.call(edit self, cents: Int, due: Int) -> Bool {
  if due < @today { return false }
  parts = split(cents, @parties.map(party => party.share))
  for member in members {
    @parties[member].bills.push(Bill { due, cents: parts[member] })
  }

  true
}

fn Model.pay(edit self, payer: Int, cents: Int) -> Bool {
  edit party = @parties[payer]
  interests = party.loans.map(loan => loan.interest_parts / per_cent)
  principals = party.loans.map(loan => loan.principal)
  used = min(cents, party.owes())
  to_interest = split(min(used, interests.sum()), interests)
  to_principal = split(used - to_interest.sum(), principals)
  for i, edit loan in party.loans {
    loan.interest_parts -= to_interest[i] * per_cent
    loan.principal -= to_principal[i]
    paid = to_interest[i] + to_principal[i]
    if loan.creditor != the_consortium and paid > 0 {
      @repaid.push(Repayment {
        date: day(@today),
        from: name(payer),
        to: name(loan.creditor),
        principal: Money.units(to_principal[i]),
        interest: Money.units(to_interest[i]),
      })
    }
  }

  party.credit += cents - used
  if party.owes() == 0 {
    party.loans.clear()
    if not party.is_out { party.served_on.clear() }
  }

  true
}

fn Model.cover(edit self, lender: Int, borrower: Int, cents: Int) -> Bool {
  if lender == borrower or @parties[lender].is_out { return false }
  if cents > @parties[borrower].borrowed_from(the_consortium) { return false }
  @parties[borrower].borrow(the_consortium, -cents)
  @parties[borrower].borrow(lender, cents)
  true
}

fn Model.serve(edit self, member: Int, stage: Int) -> Bool {
  edit party = @parties[member]
  if party.is_out or party.owes() == 0 or party.served_on.size != stage { return false }
  party.served_on.push(@today)
  true
}

// ## What the model reports

fn Model.notice(self, member: Int, stage: Int) -> ServedNotice {
  served_on = @parties[member].served_on
  var starts = served_on[stage]
  while any i in 0..=stage { starts - served_on[i] <= @periods[i] } { starts += 1 }
  ServedNotice { stage: Stage.all[stage], served: day(served_on[stage]), starts: day(starts) }
}

fn Loan.reported(self) -> Owed {
  Owed {
    to: if @creditor == the_consortium { none } else { name(@creditor) },
    principal: Money.units(@principal),
    interest: Money.units(@interest_parts / per_cent),
  }
}

fn Model.position(self, member: Int) -> Position {
  party = @parties[member]
  left_to_pay = party.bills.sum(bill => bill.cents) - party.credit
  Position {
    name: name(member),
    standing: @standing(member),
    ownership: Share.units(party.share),
    votes: Share.units(if @is_past(member, 1) { 0 } else { party.share }),
    may_use_cable: not @is_past(member, 2),
    to_cure: if party.is_out { none } else { Money.units(party.owes()) },
    overdue: Money.units(party.owes()),
    debts: party.loans
      .map(loan => loan.reported())
      .filter(owed => owed.principal > 0 or owed.interest > 0),
    upcoming: Money.units(max(left_to_pay, 0)),
    credit: Money.units(max(-left_to_pay, 0)),
    notices: List.filled_by(party.served_on.size, stage => @notice(member, stage)),
  }
}

fn Model.report(self) -> Report {
  Report {
    date: day(@today),
    members: members.map(member => @position(member)),
    repayments: @repaid,
    transfers: @moved,
  }
}

// ## Comparing the library with the model

// Tries a random event on the model. Returns its entry, and whether the model accepted it.
fn Model.try_random_event(edit self, edit rng: random.Rng) -> (Entry, Bool) {
  (member, other) = (rng.below(4), rng.below(4))
  cents = 1 + rng.below([3, 1000, 1_000_000][rng.below(3)])
  match rng.below(10) {
    0 => {
      due = @today + rng.below(12) - 1
      (call(@today, Money.units(cents), due), @call(cents, due))
    }
    1..=3 => {
      to_cure = @parties[member].owes()
      paid = max(1, [cents, to_cure, to_cure - 1][rng.below(3)])
      (payment(@today, name(member), Money.units(paid)), @pay(member, paid))
    }
    4..=6 => {
      gap = @parties[other].borrowed_from(the_consortium)
      lent = max(1, [cents, gap, gap / 2][rng.below(3)])
      (cover(@today, name(member), name(other), Money.units(lent)), @cover(member, other, lent))
    }
    else => {
      stage = if rng.below(4) == 0 { rng.below(3) } else { @parties[member].served_on.size % 3 }
      (notice(@today, name(member), Stage.all[stage]), @serve(member, stage))
    }
  }
}

fn Model.expect_same(self, found: Report) {
  expect found.members.sum(position => position.ownership) == 1
  expect found == @report()
}

// Compares the two along one random history, and returns the model at its end.
fn compare_on_history(seed: u64) -> Model {
  var rng = random.new(seed)
  var model = Model {
    periods: [rng.below(8), rng.below(8), rng.below(15)],
    percent: [0, 7, 100][rng.below(3)],
    parties: terms.members.map(member => Party { share: member.share.units }),
  }

  agreed = Agreement {
    members: terms.members,
    notice_days: NoticeDays {
      votes: model.periods[0],
      use: model.periods[1],
      forfeiture: model.periods[2],
    },
    interest_percent: Percent(model.percent),
  }

  var entries = List<Entry>()
  for _ in 0..120 {
    for _ in 0..[0, 0, 0, 0, 1, 1, 2, 9][rng.below(8)] { model.next_day() }
    (entry, is_accepted) = model.try_random_event(edit rng)
    if is_accepted {
      entries.push(entry)
    } else {
      expect replay(agreed, entries + [entry], day(model.today)) fails Refused { .. }
    }

    model.expect_same(replay(agreed, entries, day(model.today)))
  }

  model
}

test "the library agrees with the model" (seed: u64) {
  set_time_limit(120s)
  _ = compare_on_history(seed)
}

test "the random histories often reach repayments and forfeitures" {
  set_time_limit(120s)
  ends = List.filled_by(100, seed => compare_on_history(u64(seed)))
  expect ends.count(model => not model.repaid.is_empty()) >= 30
  expect ends.count(model => not model.moved.is_empty()) >= 30
  expect ends.count(model => model.parties.count(party => party.is_out) >= 2) >= 5
}
