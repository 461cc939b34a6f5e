// The consortium's books, and how each event and the passing of time change them.
part proofs/ledger

import time { Date, DayNumber }
import ./account { Account, interest_paid, principal_paid }
import ./agreement { Agreement, MemberId, Share, Stage }
import ./history { Event, Problem }
import ./money { Amount, Balance, Money }
import ./notices { Notices }
import ./ownership { Gain, Ownership, Payers, is_fair_division }
import ./report {
  Owed, Position, Repayment, Report, ServedNotice, Standing, Transfer, advances_settled,
  interest_repaid, principal_repaid, share_moved,
}

// The most that a history's calls may add up to. Even at 100% for all the years that a date can
// have, this and its interest fit in a Money.
const max_called: Money = 9_000_000_000_000

// The most that a member may have paid ahead, which is enough for every call.
const max_paid_ahead = max_called

// A funding call that isn't overdue yet, with each member's part of it.
type OpenCall { due: DayNumber, parts: List<Balance> }

pub type Ledger {
  pub readonly terms: Agreement,
  pub readonly today: DayNumber,
  ownership: Ownership,
  // These lists have an item for each member.
  accounts: List<Account>,
  pub readonly notices: List<Notices>,
  open_calls: Heap<OpenCall> = Heap(),
  total_called: Balance = 0,
  repayments: List<Repayment> = [],
  transfers: List<Transfer> = [],
}
  claim @terms.members.size == @ownership.shares.size == @accounts.size == @notices.size
  // Every notice allows its whole period.
  claim every sent in @notices {
    every notice in sent.served {
      notice.starts_on > notice.served_on + @terms.notice_days.before(notice.stage)
    }
  }
  // Nobody loses their share before their forfeiture starts.
  claim every member, sent in @notices {
    @ownership.shares[member] > 0 or sent.has_reached(:forfeiture, @today)
  }
  // Notices last only as long as their default, unless it ended in forfeiture.
  claim every member, sent in @notices {
    sent.served.size == 0 or @accounts[member].owes() > 0 or @ownership.shares[member] == 0
  }
  // Nobody has paid further ahead than the limit.
  claim every account in @accounts { account.credit <= max_paid_ahead }
  // A share never shrinks unless all of it is forfeited, and then it's gone for good.
  claim every member, share in @ownership.shares {
    share == 0 or share >= @terms.members[member].share
  }
  claim every method {
    @terms == old @terms and every member, was in old @ownership.shares {
      @ownership.shares[member] == 0 or @ownership.shares[member] >= was > 0
    }
  }

pub fn Ledger.new(terms: Agreement, today: DayNumber) -> Ledger {
  Ledger {
    terms,
    today,
    ownership: Ownership(terms.members),
    accounts: List.filled(terms.members.size, Account()),
    notices: List.filled(terms.members.size, Notices()),
  }
}

fn Ledger.date(self) -> Date { Date.from_day_number(@today) }

fn Ledger.name_of(self, member: MemberId) -> Text { @terms.members[member].name }

fn Ledger.id_of(self, name: Str) -> MemberId {
  @terms.find_member(name) else fail Problem.unknown_member(name)
}

// Every member starts with a share, and only a forfeiture takes any of it away.
fn Ledger.has_forfeited(self, member: MemberId) -> Bool { @ownership.shares[member] == 0 }

fn Ledger.standing(self, member: MemberId) -> Standing {
  if @has_forfeited(member) { return :forfeited }
  if @notices[member].has_reached(:use, @today) { return :use_suspended }
  if @notices[member].has_reached(:votes, @today) { return :votes_suspended }
  if @accounts[member].is_in_default() { :in_default } else { :good }
}

// The cents of a lender's advances to a member that are repaid, turned into ownership or still
// owed.
pub spec fn Ledger.advanced(self, lender: MemberId, defaulter: MemberId) -> Int {
  if lender >= @accounts.size or defaulter >= @accounts.size { return 0 }
  (from, to) = (@terms.members[defaulter].name, @terms.members[lender].name)
  principal_repaid(@repayments, from, to)
    + advances_settled(@transfers, from, to)
    + @accounts[defaulter].principal_to(:member(lender))
}

pub spec fn Ledger.has_same_advances(self, before: Ledger) -> Bool {
  every lender: MemberId {
    every defaulter: MemberId {
      @advanced(lender, defaulter) == before.advanced(lender, defaulter)
    }
  }
}

// Says that a member's default hasn't been cured: it owes something, or has forfeited.
pub spec fn Ledger.is_uncured(self, member: Int) -> Bool {
  0 <= member < @accounts.size and (@accounts[member].owes() > 0 or @ownership.shares[member] == 0)
}

// ## Events

// Records an event that happened today.
pub fn Ledger.record(edit self, event: Event) {
  claim @today == old @today and @ownership == old @ownership and @transfers == old @transfers
  claim event is :payment(_, _) or @repayments == old @repayments

  // Only a payment changes how much a member owes today, or has paid ahead.
  claim event is :payment(_, _) or every member, was in old @accounts {
    @accounts[member].owes() == was.owes() and @accounts[member].credit == was.credit
  }

  // A call is booked once, with its due date, and divided by today's ownership.
  claim is_permutation(
    @open_calls.unordered(),
    if succeeds and event is :call(total, due) {
      (old @open_calls).unordered()
        + [OpenCall { due: due.day_number(), parts: @ownership.apportion(total) }]
    } else {
      (old @open_calls).unordered()
    },
  )

  // A notice only comes from an event that says it was served today.
  claim every member, sent in @notices {
    every notice in sent.served {
      (old @notices)[member].served.has(notice)
        or (event == :notice(@terms.members[member].name, notice.stage)
          and notice.served_on == @today)
    }
  }

  // A notice that's accepted takes effect, under the agreement's own period.
  claim if succeeds and event is :notice(name, stage) and @terms.find_member(name) is some(member) {
    @notices[member].has_added((old @notices)[member], stage, @today, @terms.notice_days)
  }

  // Only a cure takes a notice away.
  claim every member, sent in old @notices {
    sent.served.is_prefix_of(@notices[member].served) or not @is_uncured(member)
  }

  // A member may always pay all or part of what's overdue.
  claim if event is :payment(name, amount) and @terms.find_member(name) is some(payer) {
    succeeds or amount.units > (old @accounts)[payer].owes()
  }

  // Any larger payment is taken too, unless it would leave the member too far ahead.
  claim if event is :payment(name, amount) and @terms.find_member(name) is some(payer) {
    was = (old @accounts)[payer]
    succeeds == (was.credit.units + amount.units - was.owes() <= max_paid_ahead.units)
      and (fails or @has_taken_payment(old self, payer, amount))
  }

  // Cover is booked under its own lender and defaulter, and no event makes an advance disappear.
  claim if succeeds {
    every l, lender in @terms.members {
      every d, defaulter in @terms.members {
        @advanced(l, d) == old @advanced(l, d) + event.advance(lender.name, defaulter.name)
      }
    }
  }

  match event {
    :call(total, due) => @call(total, due.day_number())
    :payment(member, amount) => @pay(@id_of(member), amount)
    :cover(member, defaulter, amount) => @cover(@id_of(member), @id_of(defaulter), amount)
    :notice(member, stage) => @serve_notice(@id_of(member), stage)
  }
}

fn Ledger.call(edit self, total: Amount, due: DayNumber) {
  if due < @today { fail Problem.due_before_call }
  if total > max_called - @total_called { fail Problem.too_much_called(max_called) }
  @total_called += total
  @open_calls.push(OpenCall { due, parts: @ownership.apportion(total) }, is_due_sooner)
}

fn is_due_sooner(a: OpenCall, b: OpenCall) -> Bool { a.due < b.due }

// A lender's own standing plays no part here: it's repaid even if it has since defaulted.
fn Ledger.pay(edit self, payer: MemberId, amount: Amount) {
  claim if succeeds { @has_taken_payment(old self, payer, amount) }
  claim if succeeds { @has_same_advances(old self) } by {
    payment_keeps_advances(old self, self, payer, amount)
  }

  if amount - @accounts[payer].overdue() > max_paid_ahead - @accounts[payer].credit {
    fail Problem.too_far_ahead(max_paid_ahead)
  }

  can_cure = not @has_forfeited(payer)
  payouts = @accounts[payer].pay(amount)
  if can_cure and not @accounts[payer].is_in_default() { @notices[payer] = Notices() }

  for at, payout in payouts {
    invariant old @repayments == @repayments[..old @repayments.size]
    invariant every paid in @repayments[old @repayments.size..] {
      paid.date == @date() and paid.from == @name_of(payer)
    }

    invariant every lender, member in @terms.members {
      principal_repaid(@repayments[old @repayments.size..], @name_of(payer), member.name)
          == principal_paid(payouts[..at], :member(lender))
        and interest_repaid(@repayments[old @repayments.size..], @name_of(payer), member.name)
          == interest_paid(payouts[..at], :member(lender))
    }

    if payout.creditor is :member(lender) and payout.total() > 0 {
      @repayments.push(Repayment {
        date: @date(),
        from: @name_of(payer),
        to: @name_of(lender),
        principal: payout.principal,
        interest: payout.interest,
      })
    }
  }
}

// Says that these are the books of `before`, once it has taken a payment.
pub spec fn Ledger.has_taken_payment(
  self,
  before: Ledger,
  payer: MemberId,
  amount: Amount,
) -> Bool {
  if payer >= @accounts.size or before.terms != @terms { return false }
  if not before.repayments.is_prefix_of(@repayments) { return false }
  (was, is_now) = (before.accounts[payer], @accounts[payer])
  from = @terms.members[payer].name
  added = @repayments[before.repayments.size..]

  // The payment goes to the payer's debts and then to its credit, and no other account changes.
  is_now.owes() == max(was.owes() - amount.units, 0)
    and is_now.credit.units == was.credit.units + max(amount.units - was.owes(), 0)
    and is_now.has_repaid_in_proportion(was)
    and @accounts == before.accounts.with_item_at(payer, is_now)
    and @ownership == before.ownership
    and @today == before.today
    and (is_now.owes() == 0 or @notices == before.notices)
    and @transfers == before.transfers
    and (every paid in added { paid.date == @date() and paid.from == from })
    // Each lender is reported to get just what its own debt fell by, whatever its standing.
    and every lender, member in @terms.members {
      principal_repaid(added, from, member.name)
          == was.principal_to(:member(lender)) - is_now.principal_to(:member(lender))
        and interest_repaid(added, from, member.name)
          == was.interest_to(:member(lender)) - is_now.interest_to(:member(lender))
    }
}

fn Ledger.cover(edit self, lender: MemberId, defaulter: MemberId, amount: Amount) {
  if lender == defaulter { fail Problem.covers_itself }
  if @has_forfeited(lender) { fail Problem.has_forfeited(@name_of(lender)) }
  uncovered = @accounts[defaulter].uncovered()
  if amount > uncovered { fail Problem.more_than_uncovered(uncovered) }
  @accounts[defaulter].cover(lender, amount)
}

fn Ledger.serve_notice(edit self, member: MemberId, stage: Stage) {
  if @has_forfeited(member) { fail Problem.has_forfeited(@name_of(member)) }
  if not @accounts[member].is_in_default() { fail Problem.not_in_default(@name_of(member)) }
  @notices[member].serve(stage, @today, @terms.notice_days)
}

// ## Time

// Moves to the start of `day`, unless that's today.
pub fn Ledger.advance_to(edit self, day: DayNumber) {
  require day >= @today

  claim @today == day and @notices == old @notices and @has_same_advances(old self)
  claim @repayments == old @repayments
  claim if day == old @today { identical(self, old self) }

  // Tomorrow is never skipped, since today's events may let a waiting forfeiture go ahead.
  if @today < day { @begin_day(@today + 1) }
  while @today < day { @begin_day(@next_change(day)) }
}

// Returns the next day on which a call or a forfeiture falls due, or `limit` if that's sooner.
fn Ledger.next_change(self, limit: DayNumber) -> DayNumber {
  var next = limit
  if @open_calls.peek() is some(call) { next = min(next, max(call.due, @today + 1)) }
  for served in @notices {
    if served.start_of(:forfeiture) is some(start) and start > @today { next = min(next, start) }
  }

  next
}

// No call may fall due between today and `day`, since a missed one bears interest from today.
fn Ledger.begin_day(edit self, day: DayNumber) {
  require day > @today

  claim @today == day and @notices == old @notices and @has_same_advances(old self)

  @collect_calls_due_before(day)
  for edit account in @accounts { account.accrue(@terms.interest_percent, day - @today) }
  @today = day
  @forfeit_shares_due()
}

fn Ledger.collect_calls_due_before(edit self, day: DayNumber) {
  claim @has_same_advances(old self)

  while @open_calls.peek() is some(next) and next.due < day {
    for member, part in next.parts { @accounts[member].charge(part) }
    _ = @open_calls.pop(is_due_sooner)
  }
}

// ## Forfeiture

fn Ledger.has_run_out_of_time(self, member: MemberId) -> Bool {
  claim result == any notice in @notices[member].served {
    notice.stage == :forfeiture and notice.starts_on <= @today
  }

  @notices[member].has_reached(:forfeiture, @today)
}

fn Ledger.forfeit_shares_due(edit self) {
  claim @today == old @today and @notices == old @notices and @has_same_advances(old self)

  claim every member, share in @ownership.shares { old @may_come_to_own(member, share) }

  // A forfeiture that's due only waits if nobody is paid up.
  claim if old @paid_up_shares().any(share => share > 0) {
    every member in 0..@accounts.size { @has_forfeited(member) == @has_run_out_of_time(member) }
  }

  // Who is paid up is read once, so that the order of one day's forfeitures doesn't matter.
  claim before Ledger.forfeit(_, _, shares) { shares == old @paid_up_shares() }

  paid_up_shares = @paid_up_shares()
  for member in 0..@accounts.size {
    invariant @today == old @today and @notices == old @notices and @has_same_advances(old self)
    invariant every other in member..@accounts.size { @accounts[other] == (old @accounts)[other] }
    invariant every other, share in @ownership.shares { old @may_come_to_own(other, share) }

    // While someone is paid up, no forfeiture so far has had to wait.
    invariant if paid_up_shares.any(share => share > 0) {
      every other in 0..member { @has_forfeited(other) == @has_run_out_of_time(other) }
    }

    if @has_run_out_of_time(member) and not @has_forfeited(member) {
      @forfeit(member, paid_up_shares)
    }
  }
}

// Only a member that's out of time loses any of its share, and only one that paid gains any.
spec fn Ledger.may_come_to_own(self, member: MemberId, share: Share) -> Bool {
  owned = @ownership.shares[member]
  share == owned
    or if @has_run_out_of_time(member) {
      share == 0
    } else {
      share > owned and @has_paid_for_a_share(member)
    }
}

// Says that a member owes nothing, or has covered one whose share is to be forfeited.
spec fn Ledger.has_paid_for_a_share(self, member: MemberId) -> Bool {
  @accounts[member].owes() == 0 or any defaulter, account in @accounts {
    account.principal_to(:member(member)) > 0
      and @has_run_out_of_time(defaulter)
      and not @has_forfeited(defaulter)
  }
}

// Returns the share of each member that owes nothing, and 0 for the others.
fn Ledger.paid_up_shares(self) -> List<Share> {
  claim result.size == @accounts.size
  claim every member, share in result {
    share == if @accounts[member].owes() == 0 { @ownership.shares[member] } else { 0 }
  }

  List.filled_by(@accounts.size, member => {
    if @accounts[member].is_in_default() { Share(0) } else { @ownership.shares[member] }
  })
}

fn Ledger.forfeit(edit self, defaulter: MemberId, paid_up_shares: [Share]) {
  proved require defaulter < @notices.size, @has_run_out_of_time(defaulter)
  proved require paid_up_shares.size == @notices.size
  proved require every member, share in paid_up_shares {
    share == 0 or not @has_run_out_of_time(member)
  }

  spec found = old @payers_for(defaulter, paid_up_shares)
  spec before = old @ownership.shares
  spec must_wait = found.shortfall > 0 and paid_up_shares.all(share => share == 0)

  claim @today == old @today and @notices == old @notices and @has_same_advances(old self)
  claim every member, account in @accounts {
    member == defaulter or account == (old @accounts)[member]
  }

  claim if must_wait { identical(self, old self) }

  // The whole share goes to those who paid, and each gains in proportion to what it paid.
  claim if not must_wait {
    @ownership.shares[defaulter] == 0 and any gains: List<Gain> {
      is_fair_division(gains, before[defaulter], found) and every member, gain in gains {
        member == defaulter
          or @ownership.shares[member].units
            == before[member].units + gain.for_advance.units + gain.for_shortfall.units
      }
    }
  }

  claim every member, share in @ownership.shares {
    member == defaulter
      or share == before[member]
      or (share > before[member] and found.includes(member))
  }

  // The transfers that are reported are what each member gained.
  claim (old @transfers).is_prefix_of(@transfers)
  claim every member, receiver in @terms.members {
    share_moved(@transfers[old @transfers.size..], @terms.members[defaulter].name, receiver.name)
      == max(@ownership.shares[member].units - before[member].units, 0)
  }

  payers = @payers_for(defaulter, paid_up_shares)
  gains = @ownership.forfeit(defaulter, payers) else return
  for member, gain in gains {
    invariant @has_same_advances(old self) and (old @transfers).is_prefix_of(@transfers)
    invariant every other, receiver in @terms.members {
      share_moved(@transfers[old @transfers.size..], @terms.members[defaulter].name, receiver.name)
        == if other < member {
          gains[other].for_advance.units + gains[other].for_shortfall.units
        } else {
          0
        }
    }

    invariant every later in member..@accounts.size {
      @accounts[defaulter].principal_to(:member(later))
        == (old @accounts)[defaulter].principal_to(:member(later))
    }

    if gain.total() == 0 { continue }

    // An advance that was too small to earn any ownership is still owed.
    is_settled = gain.for_advance > 0
    if is_settled { @accounts[defaulter].release(member) }
    @transfers.push(Transfer {
      date: @date(),
      from: @name_of(defaulter),
      to: @name_of(member),
      share: gain.total(),
      advance_settled: if is_settled { payers.advances[member] } else { 0 },
    })
  }
}

// A lender whose own time has run out can't be given ownership, so it's still owed its money.
fn Ledger.payers_for(self, defaulter: MemberId, paid_up_shares: [Share]) -> Payers {
  claim result.advances.size == @accounts.size and result.paid_up_shares == paid_up_shares
  claim every lender, advance in result.advances {
    advance.units
      == if @has_run_out_of_time(lender) {
        0
      } else {
        @accounts[defaulter].principal_to(:member(lender))
      }
  }

  claim result.advances.sum(advance => advance.units) + result.shortfall.units
    == @accounts[defaulter].owes_in_principal()

  account = @accounts[defaulter]
  advances = List.filled_by(@accounts.size, lender => {
    if @has_run_out_of_time(lender) {
      Balance(0)
    } else {
      account.principal_owed_to(:member(lender))
    }
  })

  Payers { advances, shortfall: account.principal() - advances.sum(), paid_up_shares }
}

// ## Reporting

pub fn Ledger.report(self) -> Report {
  claim result.repayments == @repayments and result.transfers == @transfers
  claim result.members.size == @terms.members.size
  claim result.members.sum(position => position.ownership.units) == Share(1).units
  claim every member, position in result.members { @has_rights(member, position) }
  claim every position in result.members {
    position.has_fitting_standing() and position.lists_all_debts()
  }

  claim every defaulter, position in result.members {
    position.name == @terms.members[defaulter].name and every lender, member in @terms.members {
      result.accounts_for(position, member.name) == @advanced(lender, defaulter)
    }
  }

  Report {
    date: @date(),
    members: List.filled_by(@accounts.size, member => @position(member)),
    repayments: @repayments,
    transfers: @transfers,
  }
}

// Says that `position` shows the rights that a member has today.
pub spec fn Ledger.has_rights(self, member: Int, position: Position) -> Bool {
  sent = @notices[member]
  position.ownership == @ownership.shares[member]
    and position.votes == (if sent.has_reached(:votes, @today) { 0 } else { position.ownership })
    and position.may_use_cable != sent.has_reached(:use, @today)
    and position.overdue.units == @accounts[member].owes()
    and if position.ownership == 0 {
      position.standing == :forfeited and position.to_cure is none
    } else {
      position.to_cure == position.overdue
        and if position.overdue == 0 { position.is_clear() } else { position.standing != :good }
    }
}

fn Ledger.position(self, member: MemberId) -> Position {
  claim result.name == @terms.members[member].name and @has_rights(member, result)
  claim result.has_fitting_standing() and result.lists_all_debts()
  claim every lender, other in @terms.members {
    result.debts.sum(debt => if debt.to is some(to) and to == other.name {
      debt.principal.units
    } else {
      0
    }) == @accounts[member].principal_to(:member(lender))
  }

  account = @accounts[member]
  standing = @standing(member)
  share = @ownership.shares[member]
  called = @open_calls.unordered().sum(call => call.parts[member])
  prepaid = min(called, account.credit)
  Position {
    name: @name_of(member),
    standing,
    ownership: share,
    votes: if standing.may_vote { share } else { 0 },
    may_use_cable: standing.may_use_cable,
    to_cure: if standing == :forfeited { none } else { account.overdue() },
    overdue: account.overdue(),
    debts: account.debts.filter(debt => debt.total() > 0).map(debt => Owed {
      to: if debt.creditor is :member(lender) { @name_of(lender) } else { none },
      principal: debt.principal,
      interest: debt.interest.due,
    }),
    upcoming: called - prepaid,
    credit: account.credit - prepaid,
    notices: @notices[member].served.map(notice => ServedNotice {
      stage: notice.stage,
      served: Date.from_day_number(notice.served_on),
      starts: Date.from_day_number(notice.starts_on),
    }),
  }
}
