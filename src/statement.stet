// Reads a period's records as an account of one territory.

import ./event { EventKind, describe }
import ./ledger { Ledger, Totals, add }
import ./period { Period }
import ./turn { Amount, Value, amount_of }

must only panic explicitly

// A number of events, and the total value of their leads.
pub data Tally { count: Int = 0, value: Amount = 0 }

// A person's own events, by kind.
pub data Tallies {
  offered: Tally = Tally {},
  accepted: Tally = Tally {},
  declined: Tally = Tally {},
  missed: Tally = Tally {},
  withdrawn: Tally = Tally {},
  assigned: Tally = Tally {},
  disqualified: Tally = Tally {},
}

pub fn Tallies.of(self, kind: EventKind) -> edit Tally {
  match kind {
    :offered => @offered
    :accepted => @accepted
    :declined => @declined
    :missed => @missed
    :withdrawn => @withdrawn
    :assigned => @assigned
    :disqualified => @disqualified
  }
}

// A person's line in a statement.
pub data Row {
  person: Text,
  // These two are negative if the person was ahead.
  behind_at_start: Amount = 0,
  behind_at_end: Amount = 0,
  // Neither of these two has a negative amount.
  added: Totals = Totals {},
  taken_back: Totals = Totals {},
  events: Tallies = Tallies {},
}

pub fn rows(period: Period, territory: Str) -> List<Row> {
  var added = Ledger.new(), taken_back = Ledger.new(), events = Map<Text, Tallies>()
  for record in period.records {
    if record.territory != territory { continue }
    if record.sign() == 1 {
      record.post_stake(edit added, 1)
    } else {
      record.post_stake(edit taken_back, 1)
    }

    person = record.person else continue
    edit tally = events.get_or_insert(person, Tallies {}).of(record.kind)
    tally.count = tally.count.checked_add(1) else panic("the records fit in memory")
    tally.value = add(tally.value, amount_of(record.value), 1)
  }

  named = period.opening.people(territory)
    + added.people(territory)
    + taken_back.people(territory)
    + events.keys()
  all = Set.of(named).keys().sorted().map(person => {
    start = period.opening.totals_of(territory, person).behind()
    (plus, minus) = (added.totals_of(territory, person), taken_back.totals_of(territory, person))
    Row {
      person,
      behind_at_start: start,
      behind_at_end: add(add(start, plus.behind(), 1), minus.behind(), -1),
      added: plus,
      taken_back: minus,
      events: events.get(person) else Tallies {},
    }
  })

  all.filter(row => row != Row { person: row.person })
}

// An event that was a person's own, or that changed their totals.
pub data Entry {
  lead: Text,
  // The lead's value, in whole units.
  value: Value,
  kind: EventKind,
  // Whose event it was.
  person: Text?,
  // What it added to the totals of the person who was asked about. What it took back is negative.
  change: Totals,
}

Entry is Shown {
  fn text(self) -> Text { "{@lead}, worth {@value}, {describe(@kind, @person)}" }
}

pub fn entries(period: Period, territory: Str, person: Str) -> List<Entry> {
  var found = List<Entry>()
  for record in period.records {
    if record.territory != territory { continue }
    change = record.change_for(person)
    if record.person != person and change == Totals {} { continue }
    found.push(Entry {
      lead: record.lead,
      value: record.value,
      kind: record.kind,
      person: record.person,
      change,
    })
  }

  found
}
