// What a restored dealer has to have in common with the one that was saved, and the lemmas that
// prove it. None of this runs.

import ../book { Book }
import ../journal { Journal }
import ../ledger { Ledger }
import ../period { Period }
import ../roster { Roster }

pub spec fn is_same_roster(a: Roster, b: Roster) -> Bool {
  every territory: Text, person: Text { a.weight(territory, person) == b.weight(territory, person) }
    and every person: Text { a.is_away(person) == b.is_away(person) }
}

// The same leads, in the same order. A book's totals and indexes follow from those.
pub spec fn is_same_book(a: Book, b: Book) -> Bool { a.leads.values() == b.leads.values() }

// The same periods, in the same order, with the same events.
pub spec fn has_same_events(a: Journal, b: Journal) -> Bool {
  a.closed.keys() == b.closed.keys()
    and every at in 0..a.closed.size {
      a.closed.values()[at].records == b.closed.values()[at].records
    }
    and a.open.records == b.open.records
}

// Each period opens with the same totals.
pub spec fn has_same_openings(a: Journal, b: Journal) -> Bool {
  a.closed.size == b.closed.size
    and every at in 0..=a.closed.size { a.period_at(at).opening.is_same(b.period_at(at).opening) }
}

// The leads and the events settle what each period opened with.
pub proof fn same_openings(a: Journal, b: Journal, book_a: Book, book_b: Book) {
  require has_same_events(a, b), is_same_book(book_a, book_b)
  require a.open.ends_at(book_a.ledger), b.open.ends_at(book_b.ledger)
  claim has_same_openings(a, b)

  prove book_a.ledger.is_same(book_b.ledger)

  same_opening(a.open, b.open, book_a.ledger, book_b.ledger)
  prove every at in 0..=a.closed.size {
    a.period_at(at).opening.is_same(b.period_at(at).opening)
  } by {
    same_opening_at(a, b, at)
  }
}

proof fn same_opening_at(a: Journal, b: Journal, at: Int) {
  require has_same_events(a, b), a.open.opening.is_same(b.open.opening), 0 <= at <= a.closed.size
  decreases a.closed.size - at
  claim a.period_at(at).opening.is_same(b.period_at(at).opening)

  if at < a.closed.size {
    same_opening_at(a, b, at + 1)
    same_opening(
      a.period_at(at),
      b.period_at(at),
      a.period_at(at + 1).opening,
      b.period_at(at + 1).opening,
    )
  }
}

proof fn same_opening(a: Period, b: Period, end_a: Ledger, end_b: Ledger) {
  require a.records == b.records, a.ends_at(end_a), b.ends_at(end_b), end_a.is_same(end_b)
  claim a.opening.is_same(b.opening)

  prove every territory: Text, person: Text {
    a.opening.amount(territory, person, :fair_share)
        == b.opening.amount(territory, person, :fair_share)
      and a.opening.amount(territory, person, :credit)
        == b.opening.amount(territory, person, :credit)
      and a.opening.amount(territory, person, :account_credit)
        == b.opening.amount(territory, person, :account_credit)
  }
}
