// Lemmas that follow the books through a whole history.
part of consortium

// Says that the entry at `at` served this notice, in a default that hasn't been cured since.
spec fn is_current(
  terms: Agreement,
  entries: [Entry],
  at: Int,
  member: Int,
  notice: Notice,
) -> Bool {
  0 <= at < entries.size
    and 0 <= member < terms.members.size
    and entries[at].event == :notice(terms.members[member].name, notice.stage)
    and entries[at].date.day_number() == notice.served_on
    and is_uncured_since(terms, entries, at, member)
}

proof fn notices_are_current(terms: Agreement, entries: [Entry], books: Ledger) {
  require identical(books_after(terms, entries), some(books))

  claim every member, sent in books.notices {
    every notice in sent.served {
      any at in 0..entries.size { is_current(terms, entries, at, member, notice) }
    }
  } by {
    notice_is_current(terms, entries, books, member, notice)
  }
}

proof fn notice_is_current(
  terms: Agreement,
  entries: [Entry],
  books: Ledger,
  member: Int,
  notice: Notice,
) {
  require identical(books_after(terms, entries), some(books))
  require 0 <= member < books.notices.size, books.notices[member].served.has(notice)

  claim any at in 0..entries.size { is_current(terms, entries, at, member, notice) }

  terms_are_kept(terms, entries)
  prove entries.size > 0
  earlier = entries[..entries.size - 1]
  prove books.is_uncured(member)
  prove entries[..entries.size] == entries
  if books_after(terms, earlier) is some(before) {
    terms_are_kept(terms, earlier)
    prove identical(with_entry(before, entries[entries.size - 1]), some(books))
    if before.notices[member].served.has(notice) {
      notice_is_current(terms, earlier, before, member, notice)
      prove every at in 0..earlier.size {
        if is_current(terms, earlier, at, member, notice) {
          is_current(terms, entries, at, member, notice)
        }
      } by {
        prove every done in at + 1..=earlier.size { identical(entries[..done], earlier[..done]) }
      }
    } else {
      prove is_current(terms, entries, entries.size - 1, member, notice)
    }
  }
}

proof fn terms_are_kept(terms: Agreement, entries: [Entry]) {
  claim if books_after(terms, entries) is some(books) { books.terms == terms }
}

proof fn advances_are_kept(terms: Agreement, entries: [Entry], books: Ledger) {
  require identical(books_after(terms, entries), some(books))

  claim every l, lender in terms.members {
    every d, defaulter in terms.members {
      books.advanced(l, d) == advanced_in(entries, lender.name, defaulter.name)
    }
  }

  if entries.size > 0 and books_after(terms, entries[..entries.size - 1]) is some(before) {
    terms_are_kept(terms, entries[..entries.size - 1])
    advances_are_kept(terms, entries[..entries.size - 1], before)
    prove identical(with_entry(before, entries[entries.size - 1]), some(books))
    prove entries == entries[..entries.size - 1] + [entries[entries.size - 1]]
  }
}

proof fn todays_entry_comes_last(history: [Entry], added: Entry, order: [Size], longer: [Size]) {
  require history.size < 1 << 56
  require is_timeline(order, history, added.date),
    is_timeline(longer, history + [added], added.date)

  claim longer == order + [Size(history.size)]

  same_members_sorted(
    longer,
    order + [Size(history.size)],
    (a, b) => is_taken_before(history + [added], a, b),
  )
}

proof fn payment_takes_effect(
  books: Ledger,
  today: Date,
  member: MemberId,
  amount: Amount,
  was: Position,
  is_now: Position,
) {
  require member < books.terms.members.size
  require moved_to(books, today) is some(latest) and latest.has_rights(member, was)
  require with_entry(books, Entry {
    date: today,
    event: :payment(books.terms.members[member].name, amount),
  }) is some(paid)
    and moved_to(paid, today) is some(latest)
    and latest.has_rights(member, is_now)

  claim is_effect_of_payment(was, amount, is_now)

  payment = Entry { date: today, event: :payment(books.terms.members[member].name, amount) }
  if moved_to(books, today) is some(unpaid) and with_entry(books, payment) is some(paid) {
    prove books.terms.find_member(books.terms.members[member].name) == member
    prove paid.has_taken_payment(unpaid, member, amount)
  }
}
