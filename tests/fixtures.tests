// A small consortium, and short ways to write its history.
import consortium { Agreement, Amount, Entry, Member, NoticeDays, Stage }
import time { Date }

pub const terms = Agreement {
  members: [
    Member { name: "Ana", share: 0.4 },
    Member { name: "Bo", share: 0.3 },
    Member { name: "Cy", share: 0.2 },
    Member { name: "Di", share: 0.1 },
  ],
  notice_days: NoticeDays { votes: 5, use: 10, forfeiture: 20 },
}

// Day 1 is 2026-01-01.
pub fn day(number: Int) -> Date {
  Date { year: 2025, month: 12, day: 31 }.plus_days(number) else panic("a test's days are dates")
}

pub fn call(on: Int, total: Amount, due: Int) -> Entry {
  Entry { date: day(on), event: :call(total, day(due)) }
}

pub fn payment(on: Int, member: Str, amount: Amount) -> Entry {
  Entry { date: day(on), event: :payment(member, amount) }
}

pub fn cover(on: Int, member: Str, defaulter: Str, amount: Amount) -> Entry {
  Entry { date: day(on), event: :cover(member, defaulter, amount) }
}

pub fn notice(on: Int, member: Str, stage: Stage) -> Entry {
  Entry { date: day(on), event: :notice(member, stage) }
}
