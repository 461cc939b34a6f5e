// The library's entry point: replays a history under an agreement.
import time { Date }
import ./agreement { Agreement }
import ./history { Entry, Refused }
import ./ledger { Ledger }
import ./report { Report }

// The earliest date that there is.
const first_day = Date { year: 0, month: 1, day: 1 }.day_number()

// Returns where each member stands at the end of `today`.
//
// Entries are taken by date, and those of one day in the order given. Entries after `today` are
// left out. Fails at the first entry that can't have happened.
pub fn replay(terms: Agreement, history: [Entry], today: Date) -> Report fails Refused
    uses nothing {
  last_day = today.day_number()
  var timeline = List.filled_by(history.size, index => Size(index))
  timeline.sort_by_int(index => history[index].date.day_number())

  var ledger = Ledger(terms, first_day)
  for index in timeline {
    entry = history[index]
    day = entry.date.day_number()
    if day > last_day { break }
    ledger.advance_to(day)
    ledger.record(entry.event) catch problem { fail Refused { index, problem } }
  }

  ledger.advance_to(last_day)
  ledger.report()
}
