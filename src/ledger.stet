// The consortium's books, and how each event and the passing of time change them.
import time { Date, DayNumber }
import ./account { Account }
import ./agreement { Agreement, MemberId, Stage }
import ./history { Event, Problem }
import ./money { Amount, Balance }
import ./notices { Notices }
import ./ownership { Ownership }
import ./report { Owed, Position, Repayment, Report, ServedNotice, Standing }

// A funding call that isn't overdue yet, with each member's part of it.
type OpenCall { due: DayNumber, parts: List<Balance> }

pub type Ledger {
  terms: Agreement,
  today: DayNumber,
  ownership: Ownership,
  // These lists have an item for each member.
  accounts: List<Account>,
  notices: List<Notices>,
  open_calls: Heap<OpenCall> = Heap(),
  repayments: List<Repayment> = [],
}

pub fn Ledger.new(terms: Agreement, today: DayNumber) -> Ledger {
  Ledger {
    terms,
    today,
    ownership: Ownership(terms.members),
    accounts: List.filled(terms.members.size, Account()),
    notices: List.filled(terms.members.size, Notices()),
  }
}

fn Ledger.date(self) -> Date { Date.from_day_number(@today) }

fn Ledger.name_of(self, member: MemberId) -> Text { @terms.members[member].name }

fn Ledger.id_of(self, name: Str) -> MemberId {
  @terms.find_member(name) else fail Problem.unknown_member(name)
}

fn Ledger.standing(self, member: MemberId) -> Standing {
  if @notices[member].has_reached(:use, @today) { return :use_suspended }
  if @notices[member].has_reached(:votes, @today) { return :votes_suspended }
  if @accounts[member].is_in_default() { :in_default } else { :good }
}

// ## Events

// Records an event that happened today.
pub fn Ledger.record(edit self, event: Event) {
  match event {
    :call(total, due) => @call(total, due.day_number())
    :payment(member, amount) => @pay(@id_of(member), amount)
    :cover(member, defaulter, amount) => @cover(@id_of(member), @id_of(defaulter), amount)
    :notice(member, stage) => @serve_notice(@id_of(member), stage)
  }
}

fn Ledger.call(edit self, total: Amount, due: DayNumber) {
  if due < @today { fail Problem.due_before_call }
  @open_calls.push(OpenCall { due, parts: @ownership.apportion(total) }, is_due_sooner)
}

fn is_due_sooner(a: OpenCall, b: OpenCall) -> Bool { a.due < b.due }

// A lender's own standing plays no part here: it's repaid even if it has since defaulted.
fn Ledger.pay(edit self, payer: MemberId, amount: Amount) {
  for payout in @accounts[payer].pay(amount) {
    if payout.creditor is :member(lender) and payout.principal > 0 {
      @repayments.push(Repayment {
        date: @date(),
        from: @name_of(payer),
        to: @name_of(lender),
        principal: payout.principal,
      })
    }
  }

  if not @accounts[payer].is_in_default() { @notices[payer] = Notices() }
}

fn Ledger.cover(edit self, lender: MemberId, defaulter: MemberId, amount: Amount) {
  if lender == defaulter { fail Problem.covers_itself }
  uncovered = @accounts[defaulter].uncovered()
  if amount > uncovered { fail Problem.more_than_uncovered(uncovered) }
  @accounts[defaulter].cover(lender, amount)
}

fn Ledger.serve_notice(edit self, member: MemberId, stage: Stage) {
  if not @accounts[member].is_in_default() { fail Problem.not_in_default(@name_of(member)) }
  @notices[member].serve(stage, @today, @terms.notice_days)
}

// ## Time

// Moves to the start of `day`, if that's later than today.
pub fn Ledger.advance_to(edit self, day: DayNumber) {
  if day <= @today { return }
  @collect_calls_due_before(day)
  @today = day
}

fn Ledger.collect_calls_due_before(edit self, day: DayNumber) {
  while @open_calls.peek() is some(next) and next.due < day {
    for member, part in next.parts { @accounts[member].charge(part) }
    _ = @open_calls.pop(is_due_sooner)
  }
}

// ## Reporting

pub fn Ledger.report(self) -> Report {
  Report {
    date: @date(),
    members: List.filled_by(@accounts.size, member => @position(member)),
    repayments: @repayments,
  }
}

fn Ledger.position(self, member: MemberId) -> Position {
  account = @accounts[member]
  standing = @standing(member)
  share = @ownership.shares[member]
  called = @open_calls.unordered().sum(call => call.parts[member])
  prepaid = min(called, account.credit)
  Position {
    name: @name_of(member),
    standing,
    ownership: share,
    votes: if standing.may_vote { share } else { 0 },
    may_use_cable: standing.may_use_cable,
    overdue: account.overdue(),
    debts: account.debts.filter(debt => debt.principal > 0).map(debt => Owed {
      to: if debt.creditor is :member(lender) { @name_of(lender) } else { none },
      principal: debt.principal,
    }),
    upcoming: called - prepaid,
    credit: account.credit - prepaid,
    notices: @notices[member].served.map(notice => ServedNotice {
      stage: notice.stage,
      served: Date.from_day_number(notice.served_on),
      starts: Date.from_day_number(notice.starts_on),
    }),
  }
}
