import ./tests/fixtures { call, cover, day, notice, payment, terms }

const ana = 0
const bo = 1
const cy = 2
const di = 3

// Everyone pays a call that's due on day 10, except Di, whose part is 1,000.
fn di_misses() -> List<Entry> {
  [
    call(1, 10_000, due: 10),
    payment(2, "Ana", 4000),
    payment(9, "Bo", 3000),
    payment(10, "Cy", 2000),
  ]
}

// Reports on day `today`, when Di has missed that call and `later` has followed.
fn on_day(today: Int, later: [Entry] = []) -> Report {
  replay(terms, di_misses() + later, day(today))
}

// ## Calls, payments and cover

test "with no history, the agreement's shares stand" {
  report = replay(terms, [], day(1))
  expect report.members.map(member => member.ownership) == [0.4, 0.3, 0.2, 0.1]
  expect report.members.all(member => member.overdue == 0)
}

test "a call is overdue from the day after it's due" {
  expect on_day(2).members.map(member => member.upcoming) == [0, 3000, 2000, 1000]
  expect on_day(10).members.map(member => member.overdue) == [0, 0, 0, 0]
  expect on_day(11).members.map(member => member.overdue) == [0, 0, 0, 1000]
}

test "an overpayment counts toward the next call" {
  later = [payment(12, "Di", 1300), call(20, 1000, due: 30)]
  expect on_day(12, later).members[di].credit == 300
  expect on_day(each(20, 31), later).members[di].credit == 200
}

test "a cure repays those who covered, in proportion" {
  later = [
    cover(11, "Ana", "Di", 750),
    cover(12, "Bo", "Di", 250),
    payment(13, "Di", 200),
    payment(14, "Di", 800),
  ]
  expect on_day(13, later).members[di].debts.map(debt => (debt.to, debt.principal))
    == [("Ana", 600), ("Bo", 200)]
  report = on_day(14, later)
  expect report.members[di].overdue == 0
  expect report.repayments.map(paid => (paid.date, paid.to, paid.principal))
    == [(day(13), "Ana", 150), (day(13), "Bo", 50), (day(14), "Ana", 600), (day(14), "Bo", 200)]
}

test "a member that covered is repaid even though it has since defaulted" {
  report = on_day(30, [
    cover(11, "Ana", "Di", 750),
    cover(11, "Bo", "Di", 250),
    call(12, 100, due: 20),
    payment(20, "Ana", 40),
    payment(30, "Di", 1010),
  ])
  expect report.repayments.map(paid => (paid.to, paid.principal)) == [("Ana", 750), ("Bo", 250)]
  expect report.members[bo].overdue == 30
}

test "entries are taken by date, wherever they're listed" {
  history = di_misses() + [cover(11, "Ana", "Di", 750), payment(13, "Di", 200)]
  expect replay(terms, history.reversed(), day(20)) == replay(terms, history, day(20))
}

test "an entry that can't have happened is refused" {
  expect on_day(20, [payment(3, "Ed", 1)]) fails Refused {
    index: 4,
    problem: :unknown_member("Ed"),
  }

  expect on_day(20, [call(5, 1, due: 4)]) fails Refused { problem: :due_before_call, .. }
  expect on_day(20, [cover(11, "Di", "Di", 1)]) fails Refused { problem: :covers_itself, .. }
  expect on_day(20, [cover(10, "Ana", "Di", 1)]) fails Refused {
    problem: :more_than_uncovered(0),
    ..,
  }

  expect on_day(20, [cover(11, "Ana", "Di", 600), cover(11, "Bo", "Di", 400.01)]) fails Refused {
    index: 5,
    problem: :more_than_uncovered(400),
  }
}

// ## Notices and suspensions

test "without a notice, a default is never sanctioned" {
  position = on_day(5000).members[di]
  expect position.standing == :in_default and position.votes == 0.1 and position.may_use_cable
}

test "votes, and then use, are suspended on the day after each period ends" {
  later = [notice(11, "Di", :votes), notice(20, "Di", :use)]
  expect on_day(16, later).total_votes() == 1
  expect on_day(17, later).members.map(member => member.votes) == [0.4, 0.3, 0.2, 0]
  expect on_day(30, later).members[di].may_use_cable
  suspended = on_day(31, later).members[di]
  expect suspended.votes == 0 and not suspended.may_use_cable and suspended.ownership == 0.1
}

test "a stage with a shorter period waits for the one before it" {
  var slow_votes = copy terms
  slow_votes.notice_days.votes = 50
  history = di_misses() + [notice(11, "Di", :votes), notice(11, "Di", :use)]
  expect replay(slow_votes, history, day(61)).members[di].standing == :in_default
  expect replay(slow_votes, history, day(62)).members[di].standing == :use_suspended
}

test "only the last cent restores a member's rights" {
  later = [
    notice(11, "Di", :votes),
    notice(11, "Di", :use),
    payment(30, "Di", 999.99),
    payment(31, "Di", 0.01),
  ]
  expect on_day(30, later).members[di].standing == :use_suspended
  cured = on_day(31, later).members[di]
  expect cured.standing == :good and cured.votes == 0.1 and cured.may_use_cable
}

test "a cured default's notices don't count toward the next one" {
  later = [notice(11, "Di", :votes), call(11, 100, due: 12), payment(12, "Di", 1000)]
  expect on_day(100, later).members[di].standing == :in_default
}

test "a call that's missed during a default joins it" {
  later = [notice(11, "Di", :votes), call(11, 100, due: 12), payment(13, "Di", 1000)]
  position = on_day(17, later).members[di]
  expect position.standing == :votes_suspended and position.overdue == 10
}

test "a notice that's early, repeated or out of turn is refused" {
  votes = notice(11, "Di", :votes)
  expect on_day(20, [notice(10, "Di", :votes)]) fails Refused { problem: :not_in_default("Di"), .. }
  expect on_day(20, [votes, votes]) fails Refused { problem: :notice_repeated, .. }
  expect on_day(20, [votes, notice(12, "Di", :forfeiture)]) fails Refused {
    problem: :stage_skipped(:use),
    ..,
  }
}

test "a period that outlasts the calendar is refused" {
  var endless = copy terms
  endless.notice_days.votes = 1 << 56
  history = di_misses() + [notice(11, "Di", :votes)]
  expect replay(endless, history, day(11)) fails Refused { problem: :period_too_long, .. }
}

// ## Forfeiture

// Serves every notice at once, so the share is forfeited 21 days later.
fn all_notices(on: Int, member: Str) -> List<Entry> {
  [notice(on, member, :votes), notice(on, member, :use), notice(on, member, :forfeiture)]
}

fn shares(report: Report) -> List<Share> { report.members.map(member => member.ownership) }

test "a covered share goes to those who covered, in place of their money" {
  later = all_notices(11, "Di") + [cover(12, "Bo", "Di", 750), cover(12, "Cy", "Di", 250)]
  expect shares(on_day(31, later)) == [0.4, 0.3, 0.2, 0.1]
  expect on_day(31, later).members[di].to_cure == 1000
  report = on_day(each(32, 900), later)
  expect shares(report) == [0.4, 0.375, 0.225, 0]
  expect report.members[di].to_cure is none and report.members[di].overdue == 0
  expect report.transfers.map(moved => (moved.date, moved.to, moved.advance_settled))
    == [(day(32), "Bo", 750), (day(32), "Cy", 250)]
}

test "a small advance buys only its own part of the share" {
  report = on_day(32, all_notices(11, "Di") + [cover(31, "Cy", "Di", 100)])
  expect shares(report) == [0.44, 0.33, 0.23, 0]
  expect report.members[di].overdue == 900
}

test "a cure on the period's last day saves the share, and one a day later doesn't" {
  expect on_day(40, all_notices(11, "Di") + [payment(31, "Di", 1000)]).members[di].standing == :good
  late = on_day(40, all_notices(11, "Di") + [payment(32, "Di", 1000)]).members[di]
  expect late.standing == :forfeited and late.overdue == 0 and not late.may_use_cable
}

test "a call follows the shares of the day on which it's made" {
  later = all_notices(11, "Di")
    + [cover(11, "Ana", "Di", 1000), call(31, 100, due: 40), call(32, 1000, due: 40)]
  expect on_day(32, later).members.map(member => member.upcoming) == [540, 330, 220, 10]
}

test "a lender that's in default still gets its part of the share" {
  later = all_notices(11, "Di") + [cover(11, "Cy", "Di", 1000), call(12, 100, due: 12)]
  report = on_day(32, later + [cover(13, "Cy", "Di", 10)])
  expect shares(report) == [0.4, 0.3, 0.3, 0] and report.members[cy].standing == :in_default

  // Everyone misses the second call, so without that cover nobody has paid for all of the share.
  expect shares(on_day(32, later)) == [0.4, 0.3, 0.2, 0.1]
}

test "a lender that forfeits on the same day gets no share, and is still repaid" {
  // Either may be the one that's listed first in the agreement.
  (lender, borrower) = each(("Cy", "Di"), ("Di", "Cy"))
  history = [
    call(1, 1000, due: 10),
    payment(1, "Ana", 400),
    payment(1, "Bo", 300),
    cover(11, lender, borrower, 100),
    payment(50, borrower, 200),
  ]
    + all_notices(11, "Cy")
    + all_notices(11, "Di")
  report = replay(terms, history, day(50))
  expect shares(report) == [0.571428571, 0.428571429, 0, 0]
  expect report.repayments.map(paid => (paid.to, paid.principal)) == [(lender, 100)]
}

test "while everyone is in default, a forfeiture waits for someone to pay" {
  history = [call(1, 1000, due: 10), payment(50, "Cy", 200)]
    + terms.members.flat_map(member => all_notices(11, member.name))
  waiting = replay(terms, history, day(49))
  expect shares(waiting) == [0.4, 0.3, 0.2, 0.1] and waiting.total_votes() == 0
  report = replay(terms, history, day(90))
  expect shares(report) == [0, 0, 1, 0]
  expect report.transfers.all(moved => moved.date == day(51))
}

test "an advance that's too small to earn any ownership is still owed" {
  history = [
    call(1, 1_000_000_000, due: 10),
    payment(1, "Ana", 400_000_000),
    cover(11, "Ana", "Di", 0.01),
  ] + all_notices(11, "Di")
  expect replay(terms, history, day(32)).members[di].overdue == 100_000_000
}

test "a member that has forfeited can't cover, or be served a notice" {
  entry = each(cover(40, "Di", "Bo", 1), notice(40, "Di", :votes))
  later = all_notices(11, "Di") + [call(35, 100, due: 35), entry]
  expect on_day(40, later) fails Refused { problem: :has_forfeited("Di"), .. }
}

// ## Interest

// At this rate, 1,000 earns 1 a day.
const with_interest = Agreement { ..terms, interest_percent: 36.5 }

test "the amount to cure grows each day from the due date" {
  days_late = each(0, 1, 2, 400)
  report = replay(with_interest, di_misses(), day(10 + days_late))
  expect report.members[di].to_cure == Money(if days_late == 0 { 0 } else { 1000 + days_late })
}

test "each missed call bears interest from its own due date" {
  history = di_misses() + [call(1, 10_000, due: 50), call(1, 10_000, due: 12)]
  expect replay(with_interest, history, day(60)).members[di].overdue == 3000 + 50 + 10 + 48
}

test "each advance earns interest from its own date" {
  history =
    di_misses() + [cover(20, "Ana", "Di", 600), cover(30, "Bo", "Di", 400), payment(40, "Di", 1030)]
  report = replay(with_interest, history, day(40))
  expect report.members[di].standing == :good and report.members[di].credit == 0
  expect report.repayments.map(paid => (paid.to, paid.principal, paid.interest))
    == [("Ana", 600, 12), ("Bo", 400, 4)]
}

test "a payment goes to interest first" {
  history = di_misses() + [payment(20, "Di", 510)]
  debts = replay(with_interest, history, day(30)).members[di].debts
  expect debts.map(debt => (debt.principal, debt.interest)) == [(500, 5)]
}

test "the most money fits, at the highest rate, for the whole calendar" {
  first = Date { year: 0, month: 1, day: 1 }
  last = Date { year: 9999, month: 12, day: 31 }
  alone = Agreement { ..terms, members: [Member { name: "Ana", share: 1 }], interest_percent: 100 }
  largest = Entry { date: first, event: :call(9_000_000_000_000, first) }
  expect replay(alone, [largest], last).members[0].overdue == 90_068_769_863_013_698.63
  expect replay(alone, [largest, call(1, 0.01, due: 1)], last) fails Refused {
    problem: :too_much_called(_),
    ..,
  }

  // On top of its cure, a member may pay as much again as can ever be called.
  most = Entry { date: last, event: :payment("Ana", 90_077_769_863_013_698.63) }
  expect replay(alone, [largest, most], last).members[0].credit == 9_000_000_000_000
  more = Entry { date: last, event: :payment("Ana", each(0.01, 92_233_720_368_547_758.07)) }
  expect replay(alone, [largest, most, more], last) fails Refused {
    index: 2,
    problem: :too_far_ahead(_),
  }
}

test "the limit on money never stands in the way of a cure" {
  first = Date { year: 0, month: 1, day: 1 }
  today = each(Date { year: 0, month: 1, day: 2 }, Date { year: 9999, month: 12, day: 31 })
  alone = Agreement { ..terms, members: [Member { name: "Ana", share: 1 }], interest_percent: 100 }
  missed = Entry { date: first, event: :call(each(5_000_000_000_000, 9_000_000_000_000), first) }
  to_cure = replay(alone, [missed], today).members[0].to_cure else panic("Ana has her share")
  cure = Entry { date: today, event: :payment("Ana", to_cure) }
  cured = replay(alone, [missed, cure], today).members[0]
  expect cured.standing == :good and cured.credit == 0
}

test "a call within the limit can be paid on time, in parts, or with a little over" {
  alone = Agreement { ..terms, members: [Member { name: "Ana", share: 1 }] }
  payments: List<Entry> = each(
    [payment(5, "Ana", 5_000_000_000_000)],
    [payment(11, "Ana", 4_999_999_999_999.99), payment(12, "Ana", 0.01)],
    [payment(11, "Ana", 5_000_000_000_000.01)],
  )
  history = [call(1, 5_000_000_000_000, due: 10)] + payments
  expect replay(alone, history, day(20)).members[0].standing == :good
}

type Cents = Int where 1 <= it < 900_000_000_000_000
type DayOfPayment = Int where 11 <= it <= 2_900_000
type Percentage = Int where 1 <= it <= 100

test "a member may always pay any part of what the report asks of it" (
  missed: Cents,
  today: DayOfPayment,
  parts: [Percentage; 3],
) {
  // The calls add up to the limit. One is missed and partly covered, and the other is due today.
  var history: List<Entry> = [
    call(1, Money.units(missed), due: 10),
    call(1, 9_000_000_000_000 - Money.units(missed), due: today),
    cover(11, "Bo", "Ana", Money.units(missed / 2 + 1)),
  ]
  lopsided = Agreement {
    ..terms,
    members: [
      Member { name: "Ana", share: 0.999999999 },
      Member { name: "Bo", share: 0.000000001 },
    ],
    interest_percent: 100,
  }

  for part in parts {
    before = replay(lopsided, history, day(today)).members[ana]
    asked = before.overdue + before.upcoming
    paid = asked.mul_div(part, 100, :down) else panic("a part fits if the whole does")
    if paid > 0 { history.push(payment(today, "Ana", paid)) }
    after = replay(lopsided, history, day(today)).members[ana]
    expect after.overdue + after.upcoming == asked - paid and after.credit == 0
  }
}
