// The library's entry point: replays a history under an agreement.
import time { Date }
import ./agreement { Agreement, Share, Stage }
import ./history { Entry, Refused }
import ./ledger { Ledger }
import ./report { Report }

// The earliest date that there is.
const first_day = Date { year: 0, month: 1, day: 1 }.day_number()

// Returns where each member stands at the end of `today`.
//
// Entries are taken by date, and those of one day in the order given. Entries after `today` are
// left out. Fails at the first entry that can't have happened.
pub fn replay(terms: Agreement, history: [Entry], today: Date) -> Report fails Refused
    uses nothing {
  // Ownership shares always add up to exactly one.
  claim if succeeds {
    result.members.sum(position => position.ownership.units) == Share(1).units
  }

  // No sanction starts before its notice period ends.
  claim if succeeds {
    every member, position in result.members {
      every stage: Stage {
        if position.is_sanctioned(stage) {
          any entry in history {
            entry.event == :notice(terms.members[member].name, stage)
              and today.day_number() > entry.date.day_number() + terms.notice_days.before(stage)
          }
        }
      }
    }
  }

  // Votes go first, then the use of the cable, and ownership last.
  claim if succeeds {
    every position in result.members { position.has_lost_rights_in_order() }
  }

  // A member that owes nothing has all of its rights, unless it forfeited before it paid.
  claim if succeeds {
    every position in result.members {
      if position.overdue == 0 and position.ownership > 0 { position.is_clear() }
    }
  }

  last_day = today.day_number()
  var timeline = List.filled_by(history.size, index => Size(index))
  timeline.sort_by_int(index => history[index].date.day_number())

  var ledger = Ledger(terms, first_day)
  for index in timeline {
    invariant ledger.terms == terms and has_only_recorded_notices(ledger, history)

    entry = history[index]
    day = entry.date.day_number()
    if day > last_day { break }
    ledger.advance_to(day)
    ledger.record(entry.event) catch problem { fail Refused { index, problem } }
  }

  ledger.advance_to(last_day)
  ledger.report()
}

spec fn has_only_recorded_notices(ledger: Ledger, history: [Entry]) -> Bool {
  every member, sent in ledger.notices {
    every notice in sent.served {
      any entry in history {
        entry.event == :notice(ledger.terms.members[member].name, notice.stage)
          and entry.date.day_number() == notice.served_on
      }
    }
  }
}
