// The saved form of a dealer. It has no totals or indexes, which are worked out from the leads
// and the events.

import bytes { Bytes }
import ./book { Book }
import ./checksum
import ./dealing { agrees_with_roster }
import ./journal { Journal }
import ./lead { Lead }
import ./ledger { Column, Ledger }
import ./record { Record, post_all }
import ./roster { Roster }
import ./spec/record_rules { net }
import ./spec/restore_rules { has_same_events, is_same_book, is_same_roster }
import ./spec/status_rules { is_current }

must only panic explicitly

data Snapshot is Bytes {
  roster: Roster,
  // In the order that they arrived.
  leads: List<Lead>,
  // Oldest first. Earlier versions had no periods.
  closed: List<ClosedPeriod> = [],
  open: List<Record> = [],
}

data ClosedPeriod { name: Text, records: List<Record> }

pub type BadSnapshot =
  // It's cut short or damaged, or isn't a snapshot.
  | unreadable
  | repeated_lead(id: Text)
  // The lead's shares don't add up to its value.
  | unbalanced_lead(id: Text)
  // No deal could have made the lead's offer. For example, its holder isn't the first in its line.
  | impossible_offer(id: Text)
  // The lead is on offer to someone who isn't eligible, or is stalled though someone is.
  | at_odds_with_roster(id: Text)

BadSnapshot is Shown {
  fn text(self) -> Text {
    match self {
      :unreadable => "the bytes are damaged, or aren't a whole snapshot"
      :repeated_lead(id) => "the snapshot has lead {id} twice"
      :unbalanced_lead(id) => "the shares of lead {id} don't add up to its value"
      :impossible_offer(id) => "lead {id} has an offer that no deal could have made"
      :at_odds_with_roster(id) => "the status of lead {id} doesn't agree with the roster"
    }
  }
}

// These bytes are the saved form of this roster, this book and this journal.
pub spec fn is_of(saved: [u8], roster: Roster, book: Book, journal: Journal) -> Bool {
  checksum.is_intact(saved)
    and bytes.spells(saved[checksum.header_size..], snapshot_of(roster, book, journal))
}

spec fn snapshot_of(roster: Roster, book: Book, journal: Journal) -> Snapshot {
  Snapshot {
    roster,
    leads: book.leads.values(),
    closed: closed_of(journal),
    open: journal.open.records,
  }
}

spec fn closed_of(journal: Journal) -> [ClosedPeriod] {
  journal.closed.entry_list().map(it => ClosedPeriod { name: it.key, records: it.value.records })
}

pub fn write(roster: Roster, book: Book, journal: Journal) -> List<u8> {
  claim is_of(result, roster, book, journal)

  closed = journal.closed.map((name, period) => ClosedPeriod { name, records: period.records })
  snapshot = Snapshot { roster, leads: book.leads.values(), closed, open: journal.open.records }
  checksum.wrap(bytes.encode(snapshot))
}

pub fn parse(saved: [u8]) -> (Roster, Book, Journal) fails BadSnapshot {
  claim every staff: Roster, original: Book, past: Journal {
    if is_of(saved, staff, original, past)
        and every _, lead in original.leads { is_current(staff, lead) } {
      succeeds
        and is_same_roster(result.0, staff)
        and is_same_book(result.1, original)
        and has_same_events(result.2, past)
    }
  }

  claim if succeeds {
    every _, lead in result.1.leads { is_current(result.0, lead) }
  }

  claim if succeeds { result.2.open.ends_at(result.1.ledger) }
  claim every intact: List<u8>, at: Int, byte: u8 {
    if checksum.is_intact(intact) and checksum.is_altered(saved, intact, at, byte) { fails }
  }

  body = checksum.unwrap(saved) else fail :unreadable
  Snapshot { roster, leads, closed, open } = bytes.try_decode<Snapshot>(body) else fail :unreadable
  var book = Book.new()
  spec given = leads
  prove every staff: Roster, original: Book, past: Journal {
    if is_of(saved, staff, original, past)
        and every _, lead in original.leads { is_current(staff, lead) } {
      is_same_roster(roster, staff)
        and given == original.leads.values()
        and is_acceptable(roster, given)
        and closed == closed_of(past)
        and open == past.open.records
        and has_good_names(closed)
    }
  } by {
    copy_is_acceptable(Snapshot { roster, leads: given, closed, open }, staff, original, past)
  }

  for at, lead in take leads {
    invariant identical(book.leads.values(), given[..at])

    if book.leads.has(lead.id) { fail :repeated_lead(lead.id) }
    if not lead.has_valid_shares() { fail :unbalanced_lead(lead.id) }
    if not lead.has_valid_offer() { fail :impossible_offer(lead.id) }
    if not agrees_with_roster(roster, lead) { fail :at_odds_with_roster(lead.id) }
    book.put(lead)
  }

  journal = replay(closed, open, book.ledger)
  (roster, book, journal)
}

// The first period opened with today's totals, less all that has been recorded since. For an
// earlier version's snapshot, which has no records, that's just its totals.
fn replay(take closed: List<ClosedPeriod>, take open: List<Record>, today: Ledger) -> Journal
    fails BadSnapshot {
  claim succeeds == has_good_names(old closed)
  claim if succeeds {
    closed_of(result) == old closed and result.open.records == old open
  }

  claim if succeeds { result.open.ends_at(today) }

  var totals = copy today
  post_all(open, edit totals, -1)
  spec last_close = totals
  for at, period in closed {
    invariant is_before(totals, closed[..at], last_close)

    post_all(period.records, edit totals, -1)
  }

  var journal = Journal.new(totals)
  for at, period in take closed {
    invariant closed_of(journal) == (old closed)[..at] and journal.open.records.is_empty()
    invariant has_good_names((old closed)[..at])
    invariant identical(journal.open.opening, totals)
      and is_before(totals, (old closed)[at..], last_close)

    ClosedPeriod { name, records } = take period
    post_all(records, edit totals, 1)
    journal.add_all(records)
    journal.close(name, totals) catch _ { fail :unreadable }
  }

  journal.add_all(open)
  journal
}

// These periods' events take the first totals to the second.
spec fn is_before(first: Ledger, closed: [ClosedPeriod], second: Ledger) -> Bool {
  every territory: Text, person: Text, column: Column {
    change = closed.sum(period => net(period.records, territory, person, column))
    first.amount(territory, person, column) + change == second.amount(territory, person, column)
  }
}

spec fn has_good_names(closed: [ClosedPeriod]) -> Bool {
  closed.all_distinct(period => period.name)
    and every period in closed { not period.name.is_empty() }
}

spec fn is_acceptable(roster: Roster, leads: [Lead]) -> Bool {
  leads.all_distinct(lead => lead.id)
    and every lead in leads { lead.is_sound() and is_current(roster, lead) }
}

// What's read back passes the tests that the original would have, though its Maps are built anew.
proof fn copy_is_acceptable(found: Snapshot, roster: Roster, book: Book, journal: Journal) {
  require bytes.is_copy<Snapshot>(found, snapshot_of(roster, book, journal))
  require every _, lead in book.leads { is_current(roster, lead) }
  claim is_same_roster(found.roster, roster) and found.leads == book.leads.values()
  claim is_acceptable(found.roster, found.leads)
  claim found.closed == closed_of(journal) and found.open == journal.open.records
  claim has_good_names(found.closed)

  leads = book.leads.values()
  prove is_acceptable(roster, leads)
  prove is_same_roster(found.roster, roster)
  prove every at, lead in leads { found.leads[at] == lead }
  prove every at in 0..leads.size { found.leads[at].is_sound() }
  prove every at in 0..leads.size { is_current(found.roster, found.leads[at]) }
}
