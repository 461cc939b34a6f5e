// What the secretary records. Members are named as they are in the agreement.
import time { Date }
import ./money { Amount }

pub type Event =
  | call(total: Amount, due: Date)
  | payment(member: Text, amount: Amount)
  | cover(member: Text, defaulter: Text, amount: Amount)

pub data Entry { date: Date, event: Event }

// Why an event can't have happened as it's recorded.
pub type Problem =
  | unknown_member(Text)
  | due_before_call
  | covers_itself
  | more_than_uncovered(uncovered: money.Balance)

Problem is Shown {
  fn text(self) -> Text {
    match self {
      :unknown_member(name) => "the agreement has no member named \"{name}\""
      :due_before_call => "a call can't be due before it's made"
      :covers_itself => "a member can't cover its own default"
      :more_than_uncovered(uncovered) => "only {uncovered} is overdue and uncovered"
    }
  }
}

// `index` is the entry's position in the history, counted from 0.
pub data Refused { index: Size, problem: Problem }
