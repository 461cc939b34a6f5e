// What the secretary records. Members are named as they are in the agreement.
import time { Date }
import ./agreement { Stage }
import ./money { Amount, Balance }

pub type Event =
  | call(total: Amount, due: Date)
  | payment(member: Text, amount: Amount)
  | cover(member: Text, defaulter: Text, amount: Amount)
  | notice(member: Text, stage: Stage)

// The cents that this event has one member advance for another.
pub spec fn Event.advance(self, lender: Str, defaulter: Str) -> Int {
  if self is :cover(from, to, amount) and from == lender and to == defaulter {
    amount.units
  } else {
    0
  }
}

pub data Entry { date: Date, event: Event }

pub fn Entry.is_dated_by(self, today: Date) -> Bool {
  claim result == (@date <= today)

  @date.day_number() <= today.day_number()
}

// Why an event can't have happened as it's recorded.
pub type Problem =
  | unknown_member(Text)
  | due_before_call
  | covers_itself
  | more_than_uncovered(uncovered: Balance)
  | has_forfeited(Text)
  | not_in_default(Text)
  | notice_repeated
  | stage_skipped(Stage)
  | period_too_long
  | too_much_called(limit: Balance)
  | too_far_ahead(limit: Balance)

Problem is Shown {
  fn text(self) -> Text {
    match self {
      :unknown_member(name) => "the agreement has no member named \"{name}\""
      :due_before_call => "a call can't be due before it's made"
      :covers_itself => "a member can't cover its own default"
      :more_than_uncovered(uncovered) => "only {uncovered} is overdue and uncovered"
      :has_forfeited(name) => "{name} has already forfeited its share"
      :not_in_default(name) => "{name} has nothing overdue on that day"
      :notice_repeated => "that stage's notice has already been served in this default"
      :stage_skipped(stage) => "notice of {stage.sanction} has to be served first"
      :period_too_long => "the sanction would start after the year 9999"
      :too_much_called(limit) => "calls can't add up to more than {limit}"
      :too_far_ahead(limit) => "a member can't pay more than {limit} ahead"
    }
  }
}

// `index` is the entry's position in the history, counted from 0.
pub data Refused { index: Size, problem: Problem }
