// Reads a period's records as an account of one territory.

import ./event { EventKind }
import ./ledger { Totals }
import ./period { Period }
import ./turn { Value }

must only panic explicitly

// An event that was a person's own, or that changed their totals.
pub data Entry {
  lead: Text,
  // The lead's value, in whole units.
  value: Value,
  kind: EventKind,
  // Whose event it was.
  person: Text?,
  // What it added to the totals of the person who was asked about. What it took back is negative.
  change: Totals,
}

pub fn entries(period: Period, territory: Str, person: Str) -> List<Entry> {
  var found = List<Entry>()
  for record in period.records {
    if record.territory != territory { continue }
    change = record.change_for(person)
    if record.person != person and change == Totals {} { continue }
    found.push(Entry {
      lead: record.lead,
      value: record.value,
      kind: record.kind,
      person: record.person,
      change,
    })
  }

  found
}
