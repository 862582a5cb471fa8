// What a statement and a person's entries have to say of a period, and the lemmas that prove it.
// None of this runs.

import ../book { Book }
import ../event { EventKind }
import ../journal { Journal }
import ../ledger { Column, Ledger }
import ../period { Period }
import ../record { Record }
import ../statement { Entry, Row, Tallies, Tally }
import ./deal_rules { behind }
import ./record_rules { net, recorded_change }

// What's added is a change above zero, and what's taken back is one below.
pub spec fn added(records: [Record], territory: Str, person: Str, column: Column) -> Int {
  records.sum(record => max(recorded_change(record, territory, person, column), 0))
}

pub spec fn taken_back(records: [Record], territory: Str, person: Str, column: Column) -> Int {
  records.sum(record => max(-recorded_change(record, territory, person, column), 0))
}

pub spec fn is_own(record: Record, territory: Str, person: Str, kind: EventKind) -> Bool {
  record.territory == territory and record.person == person and record.kind == kind
}

pub spec fn own_count(records: [Record], territory: Str, person: Str, kind: EventKind) -> Int {
  records.count(record => is_own(record, territory, person, kind))
}

// What an event's lead is given as worth in the event's period. That's the value that it was last
// corrected to there, even if that came after the event.
pub spec fn worth(record: Record, period: Period) -> Int {
  opaque

  last = period.records.last_where(each => each.lead == record.lead and each.kind is :corrected)
  (last else record).value
}

// Here and below, `records` are some of the period's.
pub spec fn own_value(
  records: [Record],
  period: Period,
  territory: Str,
  person: Str,
  kind: EventKind,
) -> Int {
  records.sum(record => if is_own(record, territory, person, kind) {
    worth(record, period) * 1_000_000
  } else {
    0
  })
}

pub spec fn tally_in(tallies: Tallies, kind: EventKind) -> Tally {
  match kind {
    :offered => tallies.offered
    :accepted => tallies.accepted
    :declined => tallies.declined
    :missed => tallies.missed
    :withdrawn => tallies.withdrawn
    :assigned => tallies.assigned
    :disqualified => tallies.disqualified
    :corrected => tallies.corrected
  }
}

pub spec fn has_true_tallies(
  tallies: Tallies,
  records: [Record],
  period: Period,
  territory: Str,
  person: Str,
) -> Bool {
  every kind: EventKind {
    tally_in(tallies, kind).count == own_count(records, territory, person, kind)
      and tally_in(tallies, kind).value == own_value(records, period, territory, person, kind)
  }
}

// A row's start, plus its net fair share, less its net credit, is its end.
pub spec fn reconciles(row: Row) -> Bool {
  fair_share = row.added.fair_share - row.taken_back.fair_share
  credit = row.added.credit - row.taken_back.credit
  row.behind_at_start + fair_share - credit == row.behind_at_end
}

pub spec fn is_true_row(row: Row, period: Period, territory: Str) -> Bool {
  opaque

  row.behind_at_start == behind(period.opening, territory, row.person)
    and reconciles(row)
    and has_true_tallies(row.events, period.records, period, territory, row.person)
    and every column: Column {
      row.added.amount(column) == added(period.records, territory, row.person, column)
        and row.taken_back.amount(column)
          == taken_back(period.records, territory, row.person, column)
    }
}

// A person's row in a statement. If they have none, all its figures and counts are zero.
pub spec fn row_of(rows: [Row], person: Text) -> Row {
  rows.first_where(row => row.person == person) else Row { person }
}

// Everyone's row is true, and those that aren't all zeros are listed, in order of name.
pub spec fn is_statement(rows: [Row], period: Period, territory: Str) -> Bool {
  every person: Text { is_true_row(row_of(rows, person), period, territory) }
    and every row in rows { row != Row { person: row.person } }
    and rows.strictly_sorted((a, b) => a.person < b.person)
}

pub proof fn sorted_once_each(people: [Text]) {
  require people.is_sorted(), people.all_distinct(person => person)
  claim people.strictly_sorted((a, b) => a < b)
}

// True rows for these people make a statement, if everyone else's would be all zeros.
pub proof fn leave_out_zeros(people: [Text], all: [Row], period: Period, territory: Str) {
  require people.strictly_sorted((a, b) => a < b), all.size == people.size
  require every at, row in all {
    row.person == people[at] and is_true_row(row, period, territory)
  }

  require every person: Text {
    people.has(person) or is_true_row(Row { person }, period, territory)
  }

  claim is_statement(all.filter(row => row != Row { person: row.person }), period, territory)

  prove all.strictly_sorted((a, b) => a.person < b.person)
}

// The event was this person's, or changed their totals.
pub spec fn concerns(record: Record, territory: Str, person: Str) -> Bool {
  record.territory == territory and record.person == person
    or recorded_change(record, territory, person, :fair_share) != 0
    or recorded_change(record, territory, person, :credit) != 0
    or recorded_change(record, territory, person, :account_credit) != 0
}

pub spec fn is_entry_for(
  entry: Entry,
  record: Record,
  period: Period,
  territory: Str,
  person: Str,
) -> Bool {
  (entry.lead, entry.kind, entry.person) == (record.lead, record.kind, record.person)
    and entry.value == worth(record, period)
    and every column: Column {
      entry.change.amount(column) == recorded_change(record, territory, person, column)
    }
}

// There's an entry for each event that concerns the person, in order.
pub spec fn are_entries(
  entries: [Entry],
  records: [Record],
  period: Period,
  territory: Str,
  person: Str,
) -> Bool {
  theirs = records.filter(record => concerns(record, territory, person))
  entries.size == theirs.size
    and every at, entry in entries { is_entry_for(entry, theirs[at], period, territory, person) }
}

// The entries add up to each amount and each count in the row.
pub spec fn add_up_to(entries: [Entry], row: Row) -> Bool {
  every column: Column {
    entries.sum(entry => max(entry.change.amount(column), 0)) == row.added.amount(column)
      and entries.sum(entry => max(-entry.change.amount(column), 0))
        == row.taken_back.amount(column)
  }
    and every kind: EventKind {
      tally = tally_in(row.events, kind)
      entries.count(entry => entry.person == row.person and entry.kind == kind) == tally.count
        and entries.sum(entry => if entry.person == row.person and entry.kind == kind {
          entry.value * 1_000_000
        } else {
          0
        }) == tally.value
    }
}

pub proof fn entries_add_up(entries: [Entry], row: Row, period: Period, territory: Str) {
  require are_entries(entries, period.records, period, territory, row.person),
    is_true_row(row, period, territory)
  claim add_up_to(entries, row)

  prove every column: Column {
    entries.sum(entry => max(entry.change.amount(column), 0)) == row.added.amount(column)
      and entries.sum(entry => max(-entry.change.amount(column), 0))
        == row.taken_back.amount(column)
  } by {
    amounts_add_up(entries, period.records, period, territory, row.person, column)
  }

  prove every kind: EventKind {
    tally = tally_in(row.events, kind)
    entries.count(entry => entry.person == row.person and entry.kind == kind) == tally.count
      and entries.sum(entry => if entry.person == row.person and entry.kind == kind {
        entry.value * 1_000_000
      } else {
        0
      }) == tally.value
  } by {
    tallies_add_up(entries, period.records, period, territory, row.person, kind)
  }
}

proof fn amounts_add_up(
  entries: [Entry],
  records: [Record],
  period: Period,
  territory: Str,
  person: Str,
  column: Column,
) {
  require are_entries(entries, records, period, territory, person)
  claim entries.sum(entry => max(entry.change.amount(column), 0))
    == added(records, territory, person, column)
  claim entries.sum(entry => max(-entry.change.amount(column), 0))
    == taken_back(records, territory, person, column)

  if records.last() is some(last) {
    earlier = if concerns(last, territory, person) { entries[..entries.size - 1] } else { entries }
    amounts_add_up(earlier, records[..records.size - 1], period, territory, person, column)
  }
}

proof fn tallies_add_up(
  entries: [Entry],
  records: [Record],
  period: Period,
  territory: Str,
  person: Str,
  kind: EventKind,
) {
  require are_entries(entries, records, period, territory, person)
  claim entries.count(entry => entry.person == person and entry.kind == kind)
    == own_count(records, territory, person, kind)
  claim entries.sum(entry => if entry.person == person and entry.kind == kind {
    entry.value * 1_000_000
  } else {
    0
  }) == own_value(records, period, territory, person, kind)

  if records.last() is some(last) {
    earlier = if concerns(last, territory, person) { entries[..entries.size - 1] } else { entries }
    tallies_add_up(earlier, records[..records.size - 1], period, territory, person, kind)
  }
}

// A true row ends where the period's events take the totals.
pub proof fn row_ends_at(row: Row, period: Period, territory: Str, totals: Ledger) {
  require is_true_row(row, period, territory), period.ends_at(totals)
  claim row.behind_at_end == behind(totals, territory, row.person)

  nets_out(period.records, territory, row.person, :fair_share)
  nets_out(period.records, territory, row.person, :credit)
}

proof fn nets_out(records: [Record], territory: Str, person: Str, column: Column) {
  claim added(records, territory, person, column) - taken_back(records, territory, person, column)
    == net(records, territory, person, column)
}
