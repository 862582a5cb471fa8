// What has happened, period by period. Only the open period is ever changed.

import ./event { Event, EventKind, Record, Terms }
import ./lead { Lead }
import ./ledger { Ledger }
import ./notice { Refusal }
import ./period { Period }

must only panic explicitly

pub type Journal {
  // By name, oldest first.
  pub readonly closed: Map<Text, Period> = Map(),
  pub readonly open: Period,
}

pub fn Journal.new(take opening: Ledger) -> Journal { Journal { open: Period.new(opening) } }

pub fn Journal.add(edit self, take record: Record) { @open.add(record) }

// Records an event of a lead's holder. So call it just after they get the lead, or just before they
// lose it.
pub fn Journal.record(edit self, kind: EventKind, lead: Lead, take terms: Terms? = none) {
  @add(Record.new(kind, lead, terms))
}

// Gives the open period its name, and opens the next with the totals as they now stand.
pub fn Journal.close(edit self, name: Str, totals: Ledger) fails Refusal {
  if name.is_empty() { fail :empty_period_name }
  if @closed.has(name) { fail :duplicate_period }
  @closed[name] = replace(edit @open, Period.new(totals))
}

// Finds a closed period by its name, or the open one by none.
pub fn Journal.period(self, name: Str?) -> read Period fails Refusal {
  closed_as = name else return @open
  @closed.get(closed_as) else fail :unknown_period
}

pub fn Journal.history(self, lead: Str) -> List<Event> {
  var events = List<Event>()
  for name, period in @closed { events += period.history(lead, name) }
  events + @open.history(lead, none)
}
