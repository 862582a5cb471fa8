// Reads a period's records as one territory's statement, or as one person's entries.

import ./event { EventKind, describe }
import ./ledger { Column, Ledger, Totals, add }
import ./period { Period }
import ./record { Record }
import ./spec/record_rules { recorded_change }
import ./spec/statement_rules
import ./turn { Amount, Value, amount_of }

must only panic explicitly

// A number of events, and the total value of their leads, as last corrected in the period.
pub data Tally { count: Int = 0, value: Amount = 0 }

// A person's own events, by kind.
pub data Tallies {
  offered: Tally = Tally {},
  accepted: Tally = Tally {},
  declined: Tally = Tally {},
  missed: Tally = Tally {},
  withdrawn: Tally = Tally {},
  assigned: Tally = Tally {},
  disqualified: Tally = Tally {},
  corrected: Tally = Tally {},
}

fn Tallies.of(self, kind: EventKind) -> edit Tally {
  match kind {
    :offered => @offered
    :accepted => @accepted
    :declined => @declined
    :missed => @missed
    :withdrawn => @withdrawn
    :assigned => @assigned
    :disqualified => @disqualified
    :corrected => @corrected
  }
}

// A person's line in a statement.
pub data Row {
  person: Text,
  // These two are negative if the person was ahead.
  behind_at_start: Amount = 0,
  behind_at_end: Amount = 0,
  // Neither of these two has a negative amount.
  added: Totals = Totals {},
  taken_back: Totals = Totals {},
  events: Tallies = Tallies {},
}

pub fn rows(period: Period, territory: Str) -> List<Row> {
  claim statement_rules.is_statement(result, period, territory)

  sums = add_up(period, territory)
  named = period.opening.people(territory)
    + sums.added.people(territory)
    + sums.taken_back.people(territory)
    + sums.events.keys()
  people = Set.of(named).keys().sorted()
  all = people.map(person => row_for(person, period, territory, sums))
  prove people.strictly_sorted((a, b) => a < b) by { statement_rules.sorted_once_each(people) }
  prove every person: Text {
    if not people.has(person) {
      statement_rules.is_true_row(Row { person }, period, territory)
    }
  } by {
    zeros_are_true(person, period, territory, sums)
  }

  proof statement_rules.leave_out_zeros(people, all, period, territory)
  all.filter(row => row != Row { person: row.person })
}

proof fn zeros_are_true(person: Text, period: Period, territory: Str, sums: Sums) {
  require sums.are_of(period.records, period, territory), not sums.events.has(person)
  require period.opening.totals_of(territory, person) == Totals {}
  require sums.added.totals_of(territory, person) == Totals {}
  require sums.taken_back.totals_of(territory, person) == Totals {}
  claim statement_rules.is_true_row(Row { person }, period, territory)
}

// What a territory's events come to, by person.
type Sums { added: Ledger, taken_back: Ledger, events: Map<Text, Tallies> }

spec fn Sums.are_of(self, records: [Record], period: Period, territory: Str) -> Bool {
  every person: Text, column: Column {
    @added.amount(territory, person, column)
        == statement_rules.added(records, territory, person, column)
      and @taken_back.amount(territory, person, column)
        == statement_rules.taken_back(records, territory, person, column)
  }
    and every person: Text {
      statement_rules.has_true_tallies(
        @events.get(person) else Tallies {},
        records,
        period,
        territory,
        person,
      )
    }
}

// Returns the value that each lead was last corrected to in a period. A later period's corrections
// don't count, since a closed period never changes.
fn corrected_values(period: Period) -> Map<Text, Value> {
  claim every record: Record {
    (result.get(record.lead) else record.value) == statement_rules.worth(record, period)
  }

  var values = Map<Text, Value>()
  for record in period.records {
    if record.kind is :corrected { values[record.lead] = record.value }
  }

  values
}

fn add_up(period: Period, territory: Str) -> Sums {
  claim result.are_of(period.records, period, territory)

  corrected = corrected_values(period)
  var sums = Sums { added: Ledger.new(), taken_back: Ledger.new(), events: Map() }
  for at, record in period.records {
    invariant sums.are_of(period.records[..at], period, territory)

    if record.territory != territory { continue }

    // `post_by_sign` would be right for any record, but it builds a ledger each time. So it's kept
    // for a corrected value, the only event that can move some totals up and others down.
    if record.replaced is not none {
      post_by_sign(record, edit sums.added, edit sums.taken_back)
    } else if record.is_reversal() {
      record.post(edit sums.taken_back, -1)
    } else {
      record.post(edit sums.added, 1)
    }

    if record.person is some(person) {
      value = corrected.get(record.lead) else record.value
      sums.events.get_or_insert(person, Tallies {}).count(record.kind, value)
    }
  }

  sums
}

// Posts each total's rise as added, and each fall as taken back. The holder's share has what's left
// by rounding, so it can fall when the others rise.
fn post_by_sign(record: Record, edit added: Ledger, edit taken_back: Ledger) {
  claim every person: Text, column: Column {
    change = recorded_change(record, record.territory, person, column)
    added.amount(record.territory, person, column)
        == (old added).amount(record.territory, person, column) + max(change, 0)
      and taken_back.amount(record.territory, person, column)
        == (old taken_back).amount(record.territory, person, column) + max(-change, 0)
  }

  var changes = Ledger.new()
  record.post(edit changes, 1)
  people = changes.people(record.territory)
  for at, person in people {
    invariant every other: Text, column: Column {
      done = if people[..at].has(other) {
        changes.amount(record.territory, other, column)
      } else {
        0
      }

      added.amount(record.territory, other, column)
          == (old added).amount(record.territory, other, column) + max(done, 0)
        and taken_back.amount(record.territory, other, column)
          == (old taken_back).amount(record.territory, other, column) + max(-done, 0)
    }

    change = changes.totals_of(record.territory, person)
    rise = Totals {
      fair_share: max(change.fair_share, 0),
      credit: max(change.credit, 0),
      account_credit: max(change.account_credit, 0),
    }

    added.change(record.territory, person, rise, 1)
    taken_back.change(record.territory, person, rise.less(change), 1)
  }
}

fn Tallies.count(edit self, counted: EventKind, value: Value) {
  claim every kind: EventKind {
    (was, now) = (statement_rules.tally_in(old self, kind), statement_rules.tally_in(self, kind))
    if kind == counted {
      now.count == was.count + 1 and now.value == was.value + value * 1_000_000
    } else {
      now == was
    }
  }

  edit tally = @of(counted)
  tally.count = tally.count.checked_add(1) else panic("the records fit in memory")
  tally.value = add(tally.value, amount_of(value), 1)
}

fn row_for(person: Str, period: Period, territory: Str, sums: Sums) -> Row {
  proved require sums.are_of(period.records, period, territory)
  claim result.person == person and statement_rules.is_true_row(result, period, territory)

  start = period.opening.totals_of(territory, person).behind()
  added = sums.added.totals_of(territory, person)
  taken_back = sums.taken_back.totals_of(territory, person)
  Row {
    person,
    behind_at_start: start,
    behind_at_end: add(add(start, added.behind(), 1), taken_back.behind(), -1),
    added,
    taken_back,
    events: sums.events.get(person) else Tallies {},
  }
}

// An event that was a person's own, or that changed their totals.
pub data Entry {
  lead: Text,
  // The lead's value, in whole units, as last corrected in the period.
  value: Value,
  kind: EventKind,
  // Whose event it was.
  person: Text?,
  // What it added to the totals of the person who was asked about. What it took back is negative.
  change: Totals,
}

Entry is Shown {
  fn text(self) -> Text { "{@lead}, worth {@value}, {describe(@kind, @person)}" }
}

pub fn entries(period: Period, territory: Str, person: Str) -> List<Entry> {
  claim statement_rules.are_entries(result, period.records, period, territory, person)

  corrected = corrected_values(period)
  var found = List<Entry>()
  for record in period.records {
    if record.territory != territory { continue }
    change = record.change_for(person)
    if record.person != person and change == Totals {} { continue }
    found.push(Entry {
      lead: record.lead,
      value: corrected.get(record.lead) else record.value,
      kind: record.kind,
      person: record.person,
      change,
    })
  }

  found
}
