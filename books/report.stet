// Where the consortium stands at the end of one day.
import json { Json }
import time { Date }
import ./agreement { Share, Stage }
import ./money { Money }

pub data Report {
  date: Date,
  members: List<Position>,      // in the agreement's order
  repayments: List<Repayment>,  // oldest first
  transfers: List<Transfer>,    // oldest first
}

pub Report is Json

// Returns all the votes that can be cast, which is less than one while any are suspended.
pub fn Report.total_votes(self) -> Share { @members.sum(member => member.votes) }

pub table Standing | may_vote: Bool | may_use_cable: Bool {
  good             | true           | true
  in_default       | true           | true
  votes_suspended  | false          | true
  use_suspended    | false          | false
  forfeited        | false          | false
}

pub data Position {
  name: Text,
  standing: Standing,
  ownership: Share,
  // The member's ownership, or 0 if it can't vote. Scaling these to add up to one would round
  // them, and that could tip a tied vote.
  votes: Share,
  may_use_cable: Bool,
  // The payment that cures the default on the report's date. A forfeiture can't be cured.
  to_cure: Money?,
  // All that's overdue, which a member can still owe after it has forfeited.
  overdue: Money,
  // The same amount, by whom it's owed to.
  debts: List<Owed>,
  // What's left to pay on calls that aren't overdue yet.
  upcoming: Money,
  // What the member has paid beyond every call so far.
  credit: Money,
  // The notices served in the present default, or in the one that ended in forfeiture.
  notices: List<ServedNotice>,
}

// Says whether the member is without the right that a stage takes away.
pub fn Position.is_sanctioned(self, stage: Stage) -> Bool {
  match stage {
    :votes => @votes == 0 or @votes < @ownership
    :use => not @may_use_cable
    :forfeiture => @ownership == 0
  }
}

// Says that the member has its share, all of its votes and the use of the cable, with no notice
// against it and nothing to pay.
pub spec fn Position.is_clear(self) -> Bool {
  @standing == :good
    and @ownership > 0
    and @votes == @ownership
    and @may_use_cable
    and @notices.size == 0
    and @overdue == 0
    and @to_cure == some(0)
}

// Says that the member has lost no right while it still has one that goes first.
pub spec fn Position.has_lost_rights_in_order(self) -> Bool {
  (if @is_sanctioned(:forfeiture) { @is_sanctioned(:use) })
    and (if @is_sanctioned(:use) { @votes == 0 })
}

// Says that the standing names the last right that the member has lost, or else whether it owes.
pub spec fn Position.has_fitting_standing(self) -> Bool {
  if @ownership == 0 { return @standing == :forfeited }
  if not @may_use_cable { return @standing == :use_suspended }
  if @votes == 0 { return @standing == :votes_suspended }
  @standing == if @overdue > 0 { :in_default } else { :good }
}

// Says that the debts that are listed add up to what's overdue.
pub spec fn Position.lists_all_debts(self) -> Bool {
  @debts.sum(debt => debt.principal.units + debt.interest.units) == @overdue.units
}

// `starts` is the first day of the sanction, unless the default is cured before then.
pub data ServedNotice { stage: Stage, served: Date, starts: Date }

// `to` is a member that covered, or none for the consortium.
pub data Owed { to: Text?, principal: Money, interest: Money }

// Money that a defaulter paid, and that went to a member that had covered it.
pub data Repayment { date: Date, from: Text, to: Text, principal: Money, interest: Money }

pub spec fn principal_repaid(repayments: [Repayment], from: Str, to: Str) -> Int {
  repayments.sum(paid => if paid.from == from and paid.to == to { paid.principal.units } else { 0 })
}

pub spec fn interest_repaid(repayments: [Repayment], from: Str, to: Str) -> Int {
  repayments.sum(paid => if paid.from == from and paid.to == to { paid.interest.units } else { 0 })
}

// Part of a forfeited share, and the advance that it settled, which is 0 if there wasn't one.
pub data Transfer { date: Date, from: Text, to: Text, share: Share, advance_settled: Money }

pub spec fn share_moved(transfers: [Transfer], from: Str, to: Str) -> Int {
  transfers.sum(moved => if moved.from == from and moved.to == to { moved.share.units } else { 0 })
}

pub spec fn advances_settled(transfers: [Transfer], from: Str, to: Str) -> Int {
  transfers.sum(moved => if moved.from == from and moved.to == to {
    moved.advance_settled.units
  } else {
    0
  })
}

// The cents of a lender's advances to a member that are repaid, turned into ownership or still
// owed.
pub spec fn Report.accounts_for(self, position: Position, lender: Str) -> Int {
  principal_repaid(@repayments, position.name, lender)
    + advances_settled(@transfers, position.name, lender)
    + position.debts.sum(debt => if debt.to is some(to) and to == lender {
      debt.principal.units
    } else {
      0
    })
}
