// What has happened, period by period. Only the open period is ever changed.

import ./event { Event, EventKind, Terms }
import ./lead { Lead }
import ./ledger { Column, Ledger }
import ./notice { Refusal }
import ./period { Period }
import ./record { Record }
import ./spec/history_rules { value_correction, fact, story }
import ./spec/notice_rules { misses_in_a_row }
import ./spec/record_rules { due_change, due_difference, net }

must only panic explicitly

pub type Journal {
  // By name, oldest first.
  pub readonly closed: Map<Text, Period> = Map(),
  pub readonly open: Period,
  // How many offers in a row each person has missed, so that a deal needn't go back through the
  // records.
  misses: Map<Text, Int> = Map(),
}
  claim every name, _ in @closed { not name.is_empty() }
  // Each period opens with the totals that the one before it ended at.
  claim every at in 0..@closed.size { @period_at(at).ends_at(@period_at(at + 1).opening) }
  // The counts are those of the records.
  claim every person: Text {
    (@misses.get(person) else 0) == misses_in_a_row(@all_records(), person)
  }

// Every period's records, in the order that they happened.
pub spec fn Journal.all_records(self) -> [Record] {
  @closed.values().flat_map(period => period.records) + @open.records
}

// Periods are numbered from 0, and the open one comes last.
pub spec fn Journal.period_at(self, at: Int) -> Period { @closed.values().get(at) else @open }

pub fn Journal.new(take opening: Ledger) -> Journal { Journal { open: Period.new(opening) } }

// Nothing has changed, except that the open period may have more records at its end.
pub spec fn Journal.has_grown_from(self, was: Journal) -> Bool {
  identical(@closed, was.closed)
    and identical(@open.opening, was.open.opening)
    and was.open.records.is_prefix_of(@open.records)
}

// Returns how many offers a person has missed since they last accepted or declined one.
pub fn Journal.missed_in_a_row(self, person: Str) -> Int { @misses.get(person) else 0 }

fn Journal.add(edit self, take record: Record) {
  if record.person is some(person) {
    match record.kind {
      :missed => @misses[person] =
        @missed_in_a_row(person).checked_add(1) else panic("the records fit in memory")
      :accepted | :declined => @misses.swap_remove(person)
      :offered | :withdrawn | :assigned | :disqualified | :corrected => {}
    }
  }

  @open.add(record)
}

// Adds records that were saved.
pub fn Journal.add_all(edit self, take records: List<Record>) {
  claim @open.records == old @open.records + old records
  claim identical(@closed, old @closed) and identical(@open.opening, old @open.opening)

  for record in take records { @add(record) }
}

// Records an event of a lead's holder. So call it just after they get the lead, or just before they
// lose it.
pub fn Journal.record(edit self, kind: EventKind, lead: Lead, take terms: Terms? = none) {
  proved require lead.is_balanced()
  claim @has_grown_from(old self)
  claim story(self, lead.id) == story(old self, lead.id) + [fact(kind, lead)]
  claim @open.records_of(lead.id).last() is some(last) and last.terms == old terms
  claim every territory: Text, person: Text, column: Column {
    net(@open.records, territory, person, column)
      == net(old @open.records, territory, person, column)
        + due_change(kind, lead, territory, person, column)
  }

  claim every other: Text {
    other == lead.id or @open.records_of(other) == (old @open).records_of(other)
  }

  claim if kind is :missed {
    every person: Text {
      @missed_in_a_row(person)
        == (old self).missed_in_a_row(person) + if lead.holder() == person { 1 } else { 0 }
    }
  }

  @add(Record.new(kind, lead, terms))
}

pub fn Journal.record_value_correction(edit self, was: Lead, now: Lead) {
  proved require was.is_balanced() and now.is_balanced()
  proved require was.territory == now.territory and was.holder() == now.holder()
  claim @has_grown_from(old self)
  claim story(self, now.id) == story(old self, now.id) + [value_correction(was, now)]
  claim every territory: Text, person: Text, column: Column {
    net(@open.records, territory, person, column)
      == net(old @open.records, territory, person, column)
        + due_difference(was, now, territory, person, column)
  }

  claim every other: Text {
    other == now.id or @open.records_of(other) == (old @open).records_of(other)
  }

  @add(Record.of_value_correction(was, now))
}

// The open period of `was` has joined the closed ones under this name, and nothing has happened
// since.
pub spec fn Journal.is_after_close(self, was: Journal, name: Str) -> Bool {
  @closed.keys() == was.closed.keys() + [name]
    and identical(@closed.values(), was.closed.values() + [was.open])
    and @open.records.is_empty()
}

// Gives the open period its name, and opens the next with the totals as they now stand.
pub fn Journal.close(edit self, name: Str, totals: Ledger) fails Refusal {
  proved require @open.ends_at(totals)
  claim fails == (name.is_empty() or (old @closed).has(name))
  claim if fails { identical(self, old self) }
  claim if succeeds {
    @is_after_close(old self, name) and identical(@open.opening, totals)
  }

  if name.is_empty() { fail :empty_period_name }
  if @closed.has(name) { fail :duplicate_period }
  spec periods = @closed.values() + [@open]
  @closed[name] = replace(edit @open, Period.new(totals))
  prove identical(@closed.values(), periods)
}

pub spec fn Journal.named(self, name: Str?) -> Period? {
  if name is some(closed_as) { @closed.get(closed_as) } else { @open }
}

// The totals that the next period opened with, or none if there's no next period yet.
pub spec fn Journal.next_opening(self, name: Str?) -> Ledger? {
  at = try @closed.position(try name)
  @period_at(at + 1).opening
}

// Finds a closed period by its name, or the open one by none.
pub fn Journal.period(self, name: Str?) -> read Period fails Refusal {
  claim fails == (@named(name) is none)
  claim if succeeds { identical(@named(name), result) }

  closed_as = name else return @open
  @closed.get(closed_as) else fail :unknown_period
}

// A lead's events in each closed period, oldest first, and then in the open one.
pub spec fn Journal.events_of(self, lead: Str) -> [Event] {
  @closed.entry_list().flat_map(it => it.value.events_of(lead, it.key))
    + @open.events_of(lead, none)
}

pub fn Journal.history(self, lead: Str) -> List<Event> {
  claim result == @events_of(lead)

  var events = List<Event>()
  for name, period in @closed { events += period.history(lead, name) }
  events + @open.history(lead, none)
}
