// The library's entry point: replays a history under an agreement.

pub module

part proofs/consortium

import time { Date }
import ./books/agreement { MemberId }
import ./books/history as events
import ./books/interest
import ./books/ledger { Ledger }
import ./books/money
import ./books/notices { Notice }
import ./books/report as reports

// The agreement.
pub type Agreement = agreement.Agreement
pub type Members = agreement.Members
pub type Member = agreement.Member
pub type Name = agreement.Name
pub type Share = agreement.Share
pub type OpeningShare = agreement.OpeningShare
pub type NoticeDays = agreement.NoticeDays
pub type Stage = agreement.Stage
pub type Percent = interest.Percent
pub type YearlyPercent = interest.YearlyPercent

// The history, and why an entry is refused.
pub type Entry = events.Entry
pub type Event = events.Event
pub type Refused = events.Refused
pub type Problem = events.Problem
pub type Money = money.Money
pub type Amount = money.Amount
pub type Balance = money.Balance

// The report.
pub type Report = reports.Report
pub type Position = reports.Position
pub type Standing = reports.Standing
pub type Owed = reports.Owed
pub type ServedNotice = reports.ServedNotice
pub type Repayment = reports.Repayment
pub type Transfer = reports.Transfer

// The earliest date that there is.
const first_day = Date { year: 0, month: 1, day: 1 }.day_number()

// Returns where each member stands at the end of `today`.
//
// Entries are taken by date, and those of one day in the order given. Entries after `today` are
// left out. Fails at the first entry that can't have happened.
pub fn replay(terms: Agreement, history: [Entry], today: Date) -> Report fails Refused
    uses nothing {
  spec taken = timeline(history, today).map(index => history[index])

  // Ownership shares always add up to exactly one.
  claim if succeeds {
    result.members.sum(position => position.ownership.units) == Share(1).units
  }

  // No sanction starts before its notice period ends, and the notice of a cured default never
  // counts.
  claim if succeeds {
    every member, position in result.members {
      every stage: Stage {
        if position.is_sanctioned(stage) {
          any at, entry in taken {
            entry.event == :notice(terms.members[member].name, stage)
              and today.day_number() > entry.date.day_number() + terms.notice_days.before(stage)
              and is_uncured_since(terms, taken, at, member)
          }
        }
      }
    }
  }

  // Votes go first, then the use of the cable, and ownership last.
  claim if succeeds {
    every position in result.members { position.has_lost_rights_in_order() }
  }

  // Nobody is called suspended or forfeited who isn't, and the debts explain what's overdue.
  claim if succeeds {
    every position in result.members {
      position.has_fitting_standing() and position.lists_all_debts()
    }
  }

  // A member that owes nothing has all of its rights, unless it forfeited before it paid.
  claim if succeeds {
    every position in result.members {
      if position.overdue == 0 and position.ownership > 0 { position.is_clear() }
    }
  }

  // Every cent that a member has advanced for another is repaid, turned into ownership or still
  // owed.
  claim if succeeds {
    every position in result.members {
      every lender in terms.members {
        result.accounts_for(position, lender.name) == advanced_in(
          history.filter(entry => entry.is_dated_by(today)),
          lender.name,
          position.name,
        )
      }
    }
  }

  // A member that hasn't forfeited owns at least what it began with.
  claim if succeeds {
    every member, position in result.members {
      position.standing == :forfeited or position.ownership >= terms.members[member].share
    }
  }

  // The report shows the books as they stand once today's entries have been taken.
  claim if succeeds {
    books_after(terms, taken) is some(books)
      and moved_to(books, today) is some(latest)
      and result.members.size == terms.members.size
      and every member, position in result.members { latest.has_rights(member, position) }
  }

  var ledger = enter_all(terms, history, timeline(history, today))
  proof notices_are_current(terms, taken, ledger)
  proof advances_are_kept(terms, taken, ledger)
  prove every lender in terms.members {
    every defaulter in terms.members {
      advanced_in(taken, lender.name, defaulter.name) == advanced_in(
        history.filter(entry => entry.is_dated_by(today)),
        lender.name,
        defaulter.name,
      )
    }
  }

  ledger.advance_to(today.day_number())
  ledger.report()
}

// Paying what's reported today cures a default, and gives back the votes and the use of the cable.
// A smaller payment leaves the rest to pay, and gives back nothing.
pub proof fn paying_what_is_reported_cures(
  terms: Agreement,
  history: [Entry],
  with_payment: [Entry],
  today: Date,
  member: MemberId,
  amount: Amount,
) {
  require member < terms.members.size
  require with_payment
    == history + [Entry { date: today, event: :payment(terms.members[member].name, amount) }]

  claim if replay(terms, history, today) returns before
      and replay(terms, with_payment, today) returns after {
    is_effect_of_payment(before.members[member], amount, after.members[member])
  }

  payment = Entry { date: today, event: :payment(terms.members[member].name, amount) }
  if replay(terms, history, today) returns before
      and replay(terms, with_payment, today) returns after {
    order = timeline(history, today)
    longer = timeline(with_payment, today)
    todays_entry_comes_last(history, payment, order, longer)
    taken = order.map(index => history[index])
    prove identical(longer.map(index => with_payment[index]), taken + [payment])
    terms_are_kept(terms, taken)
    if books_after(terms, taken) is some(books) {
      prove identical(books_after(terms, taken + [payment]), with_entry(books, payment))
      payment_takes_effect(
        books,
        today,
        member,
        amount,
        before.members[member],
        after.members[member],
      )
    }
  }
}

spec fn is_effect_of_payment(was: Position, amount: Amount, is_now: Position) -> Bool {
  to_cure = was.to_cure else return is_now.standing == :forfeited
  is_now.ownership == was.ownership
    and if amount >= to_cure {
      is_now.is_clear()
    } else {
      is_now.standing != :good
        and is_now.overdue.units == to_cure.units - amount.units
        and is_now.votes == was.votes
        and is_now.may_use_cable == was.may_use_cable
    }
}

// Returns the books once the entries at these positions have been taken.
fn enter_all(terms: Agreement, history: [Entry], order: [Size]) -> Ledger fails Refused {
  proved require every index in order { index < history.size }

  spec taken = order.map(index => history[index])

  claim if succeeds {
    result.terms == terms and identical(books_after(terms, taken), some(result))
  }

  var ledger = Ledger(terms, first_day)
  for done, index in order {
    invariant ledger.terms == terms and identical(books_after(terms, taken[..done]), some(ledger))

    enter(edit ledger, history[index]) catch problem { fail Refused { index, problem } }
  }

  ledger
}

fn enter(edit ledger: Ledger, entry: Entry) {
  claim ledger.today == entry.date.day_number()

  ledger.advance_to(entry.date.day_number())
  ledger.record(entry.event)
}

// Returns the positions of the entries up to `today`, in the order in which they're taken.
fn timeline(history: [Entry], today: Date) -> List<Size> {
  claim is_timeline(result, history, today)
  claim is_permutation(
    result.map(index => history[index]),
    history.filter(entry => entry.is_dated_by(today)),
  )

  var order = List<Size>()
  for index, entry in history {
    invariant every listed in order { listed < index }
    invariant order.strictly_sorted((a, b) => a < b)
    invariant order.map(listed => history[listed])
      == history[..index].filter(earlier => earlier.is_dated_by(today))

    if entry.is_dated_by(today) { order.push(index) }
  }

  order.sort_by_int(index => history[index].date.day_number())
  order
}

// Says that `order` has the position of each entry up to `today`, once and in its turn.
spec fn is_timeline(order: [Size], history: [Entry], today: Date) -> Bool {
  (every index in order { index < history.size and history[index].is_dated_by(today) })
    and (every index, entry in history {
      if entry.is_dated_by(today) {
        any listed in order { listed == index }
      }
    })
    and order.strictly_sorted((a, b) => is_taken_before(history, a, b))
}

// Entries are taken by date, and those of one day as they're listed.
spec fn is_taken_before(history: [Entry], a: Size, b: Size) -> Bool {
  if a >= history.size or b >= history.size { return false }
  (first, second) = (history[a].date.day_number(), history[b].date.day_number())
  first < second or (first == second and a < b)
}

// ## Terms for the claims

spec fn advanced_in(entries: [Entry], lender: Str, defaulter: Str) -> Int {
  entries.sum(entry => entry.event.advance(lender, defaulter))
}

// Says that the member wasn't cured by the entry at `at`, or by any entry after it.
spec fn is_uncured_since(terms: Agreement, entries: [Entry], at: Int, member: Int) -> Bool {
  at >= 0 and every done in at + 1..=entries.size {
    books_after(terms, entries[..done]) is some(books) and books.is_uncured(member)
  }
}

// The books once these entries have been taken, or none if one of them is refused.
spec fn books_after(terms: Agreement, entries: [Entry]) -> Ledger? {
  last = entries.last() else return opening_books(terms)
  with_entry(try books_after(terms, entries[..entries.size - 1]), last)
}

// Only claims call these, since a claim can't itself edit the books or handle a failure.

fn opening_books(terms: Agreement) -> Ledger? { Ledger(terms, first_day) }

fn with_entry(books: Ledger, entry: Entry) -> Ledger? {
  claim if result is some(next) {
    next.terms == books.terms and every l, lender in books.terms.members {
      every d, defaulter in books.terms.members {
        next.advanced(l, d)
          == books.advanced(l, d) + entry.event.advance(lender.name, defaulter.name)
      }
    }
  }

  var next = copy books
  enter(edit next, entry) catch _ { return none }
  next
}

fn moved_to(books: Ledger, today: Date) -> Ledger? {
  var later = copy books
  later.advance_to(today.day_number())
  later
}
