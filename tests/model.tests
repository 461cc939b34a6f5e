// A slow, plain version of the rules for four members. It walks through every day, keeps its books
// in whole cents and billionths, and calls none of the library's logic.
import consortium {
  Agreement, Entry, Member, Money, NoticeDays, Owed, Percent, Position, Problem, Refused, Repayment,
  Report, ServedNotice, Share, Stage, Standing, Transfer, replay,
}
import random
import time { Date }
import ./fixtures { call, cover, day, notice, payment, terms }

const members = [0, 1, 2, 3]

// A creditor is a member's number, or this.
const the_consortium = -1

// Interest is counted in these parts of a cent, so a cent earns one a day for each percent.
const per_cent = 36_500

// The most cents that calls may add up to, and that a member may have paid ahead.
const most_cents = 900_000_000_000_000

data Loan { creditor: Int, principal: Int, interest_parts: Int = 0 }
data Bill { due: Int, cents: Int }

data Party {
  share: Int,
  credit: Int = 0,
  bills: List<Bill> = [],
  loans: List<Loan> = [],
  served_on: List<Int> = [],
  is_out: Bool = false,
}

data Model {
  periods: [Int; 3],
  percent: Int,
  parties: List<Party>,
  today: Int = 0,
  cents_called: Int = 0,
  repaid: List<Repayment> = [],
  moved: List<Transfer> = [],
  refused: List<Problem> = [],
}

// This number stands for someone who isn't in the agreement.
const stranger = 4

fn name(member: Int) -> Text {
  if member == stranger { "Ed" } else { terms.members[member].name }
}

// Rounds down, and gives out the rest a unit at a time to whoever is furthest below their part.
fn split(total: Int, weights: [Int]) -> List<Int> {
  if total == 0 { return weights.map(_ => 0) }
  whole = weights.sum()
  var parts = weights.map(weight => total * weight / whole)
  while parts.sum() < total {
    gaps = List.filled_by(parts.size, i => total * weights[i] - parts[i] * whole)
    parts[gaps.find_where(gap => gap == gaps.max()) else panic("there's a largest")] += 1
  }

  parts
}

fn Party.owes(self) -> Int {
  @loans.sum(loan => loan.principal + loan.interest_parts / per_cent)
}

fn Party.borrowed_from(self, creditor: Int) -> Int {
  @loans.filter(loan => loan.creditor == creditor).sum(loan => loan.principal)
}

fn Party.borrow(edit self, creditor: Int, cents: Int) {
  if not @loans.any(loan => loan.creditor == creditor) {
    @loans.push(Loan { creditor, principal: 0 })
  }

  for edit loan in @loans {
    if loan.creditor == creditor { loan.principal += cents }
  }
}

// Says whether the first `stages` notice periods have all ended.
fn Model.is_past(self, member: Int, stages: Int) -> Bool {
  served_on = @parties[member].served_on
  served_on.size >= stages and every i in 0..stages { @today - served_on[i] > @periods[i] }
}

fn Model.standing(self, member: Int) -> Standing {
  if @parties[member].is_out { return :forfeited }
  if @parties[member].owes() == 0 { return :good }
  if not @is_past(member, 1) { return :in_default }
  if @is_past(member, 2) { :use_suspended } else { :votes_suspended }
}

fn Model.next_day(edit self) {
  for edit party in @parties {
    party.credit -= party.bills.filter(bill => bill.due == @today).sum(bill => bill.cents)
    party.bills.retain(bill => bill.due > @today)
    if party.credit < 0 { party.borrow(the_consortium, -replace(edit party.credit, 0)) }
    for edit loan in party.loans { loan.interest_parts += loan.principal * @percent }
  }

  @today += 1
  good_shares = members.map(m => if @standing(m) == :good { @parties[m].share } else { 0 })
  for member in members {
    if @is_past(member, 3) and not @parties[member].is_out { @forfeit(member, good_shares) }
  }
}

fn Model.forfeit(edit self, loser: Int, good_shares: [Int]) {
  advances = members.map(m => if @is_past(m, 3) { 0 } else { @parties[loser].borrowed_from(m) })
  rest = @parties[loser].loans.sum(loan => loan.principal) - advances.sum()
  if rest > 0 and good_shares.sum() == 0 { return }
  bought = split(@parties[loser].share, advances + [rest])
  inherited = split(bought[members.size], good_shares)
  for member in members {
    gain = bought[member] + inherited[member]
    @parties[member].share += gain
    @parties[loser].share -= gain
    if gain > 0 {
      @moved.push(Transfer {
        date: day(@today),
        from: name(loser),
        to: name(member),
        share: Share.units(gain),
        advance_settled: Money.units(if bought[member] > 0 { advances[member] } else { 0 }),
      })
    }

    if bought[member] > 0 {
      @parties[loser].loans.retain(loan => loan.creditor != member)
    }
  }

  @parties[loser].is_out = true
}

// Each of these four returns the problem, and does nothing, if the event is to be refused.

fn Model.call(edit self, cents: Int, due: Int) -> Problem? {
  if due < @today { return :due_before_call }
  if @cents_called + cents > most_cents { return :too_much_called(Money.units(most_cents)) }
  @cents_called += cents
  parts = split(cents, @parties.map(party => party.share))
  for member in members {
    @parties[member].bills.push(Bill { due, cents: parts[member] })
  }

  none
}

fn Model.pay(edit self, payer: Int, cents: Int) -> Problem? {
  if payer == stranger { return :unknown_member("Ed") }
  edit party = @parties[payer]
  if party.credit + cents > party.owes() + most_cents {
    return :too_far_ahead(Money.units(most_cents))
  }

  interests = party.loans.map(loan => loan.interest_parts / per_cent)
  principals = party.loans.map(loan => loan.principal)
  used = min(cents, party.owes())
  to_interest = split(min(used, interests.sum()), interests)
  to_principal = split(used - to_interest.sum(), principals)
  for i, edit loan in party.loans {
    loan.interest_parts -= to_interest[i] * per_cent
    loan.principal -= to_principal[i]
    paid = to_interest[i] + to_principal[i]
    if loan.creditor != the_consortium and paid > 0 {
      @repaid.push(Repayment {
        date: day(@today),
        from: name(payer),
        to: name(loan.creditor),
        principal: Money.units(to_principal[i]),
        interest: Money.units(to_interest[i]),
      })
    }
  }

  party.credit += cents - used
  if party.owes() == 0 {
    party.loans.clear()
    if not party.is_out { party.served_on.clear() }
  }

  none
}

fn Model.cover(edit self, lender: Int, borrower: Int, cents: Int) -> Problem? {
  if lender == stranger or borrower == stranger { return :unknown_member("Ed") }
  if lender == borrower { return :covers_itself }
  if @parties[lender].is_out { return :has_forfeited(name(lender)) }
  gap = @parties[borrower].borrowed_from(the_consortium)
  if cents > gap { return :more_than_uncovered(Money.units(gap)) }
  @parties[borrower].borrow(the_consortium, -cents)
  @parties[borrower].borrow(lender, cents)
  none
}

fn Model.serve(edit self, member: Int, stage: Int) -> Problem? {
  if member == stranger { return :unknown_member("Ed") }
  edit party = @parties[member]
  if party.is_out { return :has_forfeited(name(member)) }
  if party.owes() == 0 { return :not_in_default(name(member)) }
  if stage < party.served_on.size { return :notice_repeated }
  if stage > party.served_on.size { return :stage_skipped(Stage.all[party.served_on.size]) }
  party.served_on.push(@today)
  none
}

// ## What the model reports

fn Model.notice(self, member: Int, stage: Int) -> ServedNotice {
  served_on = @parties[member].served_on
  var starts = served_on[stage]
  while any i in 0..=stage { starts - served_on[i] <= @periods[i] } { starts += 1 }
  ServedNotice { stage: Stage.all[stage], served: day(served_on[stage]), starts: day(starts) }
}

fn Loan.reported(self) -> Owed {
  Owed {
    to: if @creditor == the_consortium { none } else { name(@creditor) },
    principal: Money.units(@principal),
    interest: Money.units(@interest_parts / per_cent),
  }
}

fn Model.position(self, member: Int) -> Position {
  party = @parties[member]
  left_to_pay = party.bills.sum(bill => bill.cents) - party.credit
  Position {
    name: name(member),
    standing: @standing(member),
    ownership: Share.units(party.share),
    votes: Share.units(if @is_past(member, 1) { 0 } else { party.share }),
    may_use_cable: not @is_past(member, 2),
    to_cure: if party.is_out { none } else { Money.units(party.owes()) },
    overdue: Money.units(party.owes()),
    debts: party.loans
      .map(loan => loan.reported())
      .filter(owed => owed.principal > 0 or owed.interest > 0),
    upcoming: Money.units(max(left_to_pay, 0)),
    credit: Money.units(max(-left_to_pay, 0)),
    notices: List.filled_by(party.served_on.size, stage => @notice(member, stage)),
  }
}

fn Model.report(self) -> Report {
  Report {
    date: day(@today),
    members: members.map(member => @position(member)),
    repayments: @repaid,
    transfers: @moved,
  }
}

// ## Comparing the library with the model

// Tries a random event on the model. Returns its entry, and why the model refused it if it did.
fn Model.try_random_event(edit self, edit rng: random.Rng) -> (Entry, Problem?) {
  (member, other) = (rng.below(4), rng.below(4))
  cents = 1 + rng.below([3, 1000, 1_000_000][rng.below(3)])
  if rng.below(20) == 0 { return @try_rare_mistake(rng.below(6), member) }
  match rng.below(10) {
    0 => @try_call(cents, @today + rng.below(12) - 1)
    1..=3 => {
      to_cure = @parties[member].owes()
      @try_payment(member, max(1, [cents, to_cure, to_cure - 1][rng.below(3)]))
    }
    4..=6 => {
      gap = @parties[other].borrowed_from(the_consortium)
      @try_cover(member, other, max(1, [cents, gap, gap / 2, gap + 1][rng.below(4)]))
    }
    else => {
      stage = if rng.below(4) == 0 { rng.below(3) } else { @parties[member].served_on.size % 3 }
      @try_notice(member, stage)
    }
  }
}

fn Model.try_rare_mistake(edit self, kind: Int, member: Int) -> (Entry, Problem?) {
  a_cent_too_much = most_cents + 1
  match kind {
    0 => @try_call(a_cent_too_much - @cents_called, @today)
    1 => @try_payment(member, a_cent_too_much + @parties[member].owes() - @parties[member].credit)
    2 => @try_payment(stranger, 1)
    3 => @try_cover(stranger, member, 1)
    4 => @try_cover(member, stranger, 1)
    else => @try_notice(stranger, 0)
  }
}

fn Model.try_call(edit self, cents: Int, due: Int) -> (Entry, Problem?) {
  (call(@today, Money.units(cents), due), @call(cents, due))
}

fn Model.try_payment(edit self, payer: Int, cents: Int) -> (Entry, Problem?) {
  (payment(@today, name(payer), Money.units(cents)), @pay(payer, cents))
}

fn Model.try_cover(edit self, lender: Int, borrower: Int, cents: Int) -> (Entry, Problem?) {
  (cover(@today, name(lender), name(borrower), Money.units(cents)), @cover(lender, borrower, cents))
}

fn Model.try_notice(edit self, member: Int, stage: Int) -> (Entry, Problem?) {
  (notice(@today, name(member), Stage.all[stage]), @serve(member, stage))
}

fn Model.expect_same(self, found: Report) {
  expect found.members.sum(position => position.ownership) == 1
  expect found == @report()
}

// In billionths. Equal shares bring ties, and tiny ones bring parts that round to nothing.
const opening_shares: List<[Int; 4]> = [
  [400_000_000, 300_000_000, 200_000_000, 100_000_000],
  [250_000_000, 250_000_000, 250_000_000, 250_000_000],
  [1, 333_333_333, 333_333_333, 333_333_333],
  [499_000_000, 1_000_000, 1000, 499_999_000],
]

// Compares the two along one random history, and returns the model at its end.
fn compare_on_history(seed: u64) -> Model {
  var rng = random.new(seed)
  shares = opening_shares[rng.below(opening_shares.size)]
  var model = Model {
    periods: [rng.below(8), rng.below(8), rng.below(15)],
    percent: [0, 7, 100][rng.below(3)],
    parties: shares.map(share => Party { share }),
  }

  agreed = Agreement {
    members: members.map(m => Member { name: name(m), share: Share.units(shares[m]) }),
    notice_days: NoticeDays {
      votes: model.periods[0],
      use: model.periods[1],
      forfeiture: model.periods[2],
    },
    interest_percent: Percent(model.percent),
  }

  var entries = List<Entry>(), past_reports = List<Report>()
  for _ in 0..120 {
    for _ in 0..[0, 0, 0, 0, 1, 1, 2, 9][rng.below(8)] {
      past_reports.push(model.report())
      model.next_day()
    }

    // An entry may be listed anywhere after the earlier ones of its own day.
    (entry, verdict) = model.try_random_event(edit rng)
    earliest = (entries.find_last_where(listed => listed.date == entry.date) else -1) + 1
    index = earliest + rng.below(entries.size - earliest + 1)
    entries.insert(index, entry)
    if verdict is some(problem) {
      expect refusal(agreed, entries, day(model.today)) == Refused { index, problem }
      model.refused.push(problem)
      _ = entries.remove(index)
    }

    model.expect_same(replay(agreed, entries, day(model.today)))
  }

  // This covers the days on which nothing was recorded, and shows that later entries are left out.
  for past in past_reports { expect replay(agreed, entries, past.date) == past }

  model
}

fn refusal(agreed: Agreement, entries: [Entry], today: Date) -> Refused? {
  _ = replay(agreed, entries, today) catch refused { return refused }
  none
}

test "the library agrees with the model" (seed: u64) {
  set_time_limit(120s)
  _ = compare_on_history(seed)
}

test "the random histories often reach repayments, forfeitures and refusals" {
  set_time_limit(120s)
  ends = List.filled_by(100, seed => compare_on_history(u64(seed)))
  expect ends.count(model => not model.repaid.is_empty()) >= 30
  expect ends.count(model => not model.moved.is_empty()) >= 30
  expect ends.count(model => model.parties.count(party => party.is_out) >= 2) >= 5

  // A period that's too long has a test of its own.
  refused = ends.flat_map(model => model.refused)
  expect refused.has(:unknown_member("Ed")) and refused.has(:due_before_call)
  expect refused.has(:covers_itself) and refused.has(:more_than_uncovered(0))
  expect refused.has(:has_forfeited("Di")) and refused.has(:not_in_default("Di"))
  expect refused.has(:notice_repeated) and refused.has(:stage_skipped(:use))
  expect refused.any(problem => problem is :too_much_called(_))
  expect refused.any(problem => problem is :too_far_ahead(_))
}
