// Where the consortium stands at the end of one day.
import time { Date }
import ./agreement { Share }
import ./money { Money }

pub data Report {
  date: Date,
  members: List<Position>,      // in the agreement's order
  repayments: List<Repayment>,  // oldest first
}

pub data Position {
  name: Text,
  ownership: Share,
  // All that's overdue. Paying it on the report's date cures the default.
  overdue: Money,
  // The same amount, by whom it's owed to.
  debts: List<Owed>,
  // What's left to pay on calls that aren't overdue yet.
  upcoming: Money,
  // What the member has paid beyond every call so far.
  credit: Money,
}

// `to` is a member that covered, or none for the consortium.
pub data Owed { to: Text?, principal: Money }

// Money that a defaulter paid, and that went to a member that had covered it.
pub data Repayment { date: Date, from: Text, to: Text, principal: Money }
