// How things stood when a period opened, and what happened in it.

import ./event { Correction, Event }
import ./ledger { Ledger }
import ./record { Record }
import ./spec/record_rules { is_moved }

must only panic explicitly

pub type Period {
  pub readonly opening: Ledger,
  // In the order that they happened.
  pub readonly records: List<Record> = [],
  // Where each lead's records are, so that a history needn't visit the rest.
  positions: Map<Text, List<Int>> = Map(),
}
  // The index is exact.
  claim every lead: Text {
    positions = @positions.get(lead) else []
    every at in positions { 0 <= at < @records.size }
      and positions.map(at => @records[at]) == @records_of(lead)
  }

// The period's events take its opening totals to these.
pub spec fn Period.ends_at(self, totals: Ledger) -> Bool { is_moved(@opening, totals, @records, 1) }

pub spec fn Period.records_of(self, lead: Str) -> [Record] {
  @records.filter(record => record.lead == lead)
}

pub spec fn Period.events_of(self, lead: Str, name: Text?) -> [Event] {
  @records_of(lead).map(record => {
    correction: Correction? = if record.replaced is some(was) {
      Correction { old_value: was.value, new_value: record.value }
    } else {
      none
    }

    Event {
      kind: record.kind,
      person: record.person,
      period: name,
      terms: record.terms,
      correction,
    }
  })
}

pub fn Period.new(take opening: Ledger) -> Period { Period { opening } }

pub fn Period.add(edit self, take record: Record) {
  claim @records == old @records + [old record] and identical(@opening, old @opening)

  @positions.get_or_insert(record.lead, []).push(@records.size)
  @records.push(record)
}

// Returns a lead's events in this period, which has this name.
pub fn Period.history(self, lead: Str, name: Str?) -> List<Event> {
  claim result == @events_of(lead, name)

  positions = @positions.get(lead) else return []
  positions.map(at => {
    record = @records.get(at) else panic("the index only has the positions of records")
    record.event(name)
  })
}
