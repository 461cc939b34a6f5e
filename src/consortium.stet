// The library's entry point: replays a history under an agreement.
import time { Date }
import ./agreement { Agreement, Share, Stage }
import ./history { Entry, Refused }
import ./ledger { Ledger }
import ./report { Report }

// The earliest date that there is.
const first_day = Date { year: 0, month: 1, day: 1 }.day_number()

// Returns where each member stands at the end of `today`.
//
// Entries are taken by date, and those of one day in the order given. Entries after `today` are
// left out. Fails at the first entry that can't have happened.
pub fn replay(terms: Agreement, history: [Entry], today: Date) -> Report fails Refused
    uses nothing {
  // Ownership shares always add up to exactly one.
  claim if succeeds {
    result.members.sum(position => position.ownership.units) == Share(1).units
  }

  // No sanction starts before its notice period ends.
  claim if succeeds {
    every member, position in result.members {
      every stage: Stage {
        if position.is_sanctioned(stage) {
          any entry in history {
            entry.event == :notice(terms.members[member].name, stage)
              and today.day_number() > entry.date.day_number() + terms.notice_days.before(stage)
          }
        }
      }
    }
  }

  // Votes go first, then the use of the cable, and ownership last.
  claim if succeeds {
    every position in result.members { position.has_lost_rights_in_order() }
  }

  // A member that owes nothing has all of its rights, unless it forfeited before it paid.
  claim if succeeds {
    every position in result.members {
      if position.overdue == 0 and position.ownership > 0 { position.is_clear() }
    }
  }

  // Every cent that a member has advanced for another is repaid, turned into ownership or still
  // owed.
  claim if succeeds {
    every position in result.members {
      every lender in terms.members {
        result.accounts_for(position, lender.name)
          == history
            .filter(entry => entry.is_dated_by(today))
            .sum(entry => entry.event.advance(lender.name, position.name))
      }
    }
  }

  order = timeline(history, today)
  spec taken = order.map(index => history[index])

  var ledger = Ledger(terms, first_day)
  for done, index in order {
    invariant ledger.terms == terms and has_only_recorded_notices(ledger, history)
    invariant every l, lender in terms.members {
      every d, defaulter in terms.members {
        ledger.advanced(l, d)
          == taken[..done].sum(entry => entry.event.advance(lender.name, defaulter.name))
      }
    }

    entry = history[index]
    ledger.advance_to(entry.date.day_number())
    ledger.record(entry.event) catch problem { fail Refused { index, problem } }
  }

  ledger.advance_to(today.day_number())
  prove every lender in terms.members {
    every defaulter in terms.members {
      taken.sum(entry => entry.event.advance(lender.name, defaulter.name))
        == history
          .filter(entry => entry.is_dated_by(today))
          .sum(entry => entry.event.advance(lender.name, defaulter.name))
    }
  }

  ledger.report()
}

// Returns the positions of the entries up to `today`, in the order in which they're taken.
fn timeline(history: [Entry], today: Date) -> List<Size> {
  claim every index in result { index < history.size and history[index].is_dated_by(today) }
  claim every index, entry in history {
    if entry.is_dated_by(today) { result.has(index) }
  }

  claim result.strictly_sorted((a, b) => is_taken_before(history, a, b))
  claim is_permutation(
    result.map(index => history[index]),
    history.filter(entry => entry.is_dated_by(today)),
  )

  var order = List<Size>()
  for index, entry in history {
    invariant every listed in order { listed < index }
    invariant order.strictly_sorted((a, b) => a < b)
    invariant order.map(listed => history[listed])
      == history[..index].filter(earlier => earlier.is_dated_by(today))

    if entry.is_dated_by(today) { order.push(index) }
  }

  order.sort_by_int(index => history[index].date.day_number())
  order
}

// Entries are taken by date, and those of one day as they're listed.
spec fn is_taken_before(history: [Entry], a: Size, b: Size) -> Bool {
  if a >= history.size or b >= history.size { return false }
  (first, second) = (history[a].date.day_number(), history[b].date.day_number())
  first < second or (first == second and a < b)
}

spec fn has_only_recorded_notices(ledger: Ledger, history: [Entry]) -> Bool {
  every member, sent in ledger.notices {
    every notice in sent.served {
      any entry in history {
        entry.event == :notice(ledger.terms.members[member].name, notice.stage)
          and entry.date.day_number() == notice.served_on
      }
    }
  }
}
