// How an event is kept, and what it does to the totals.

import ./event { Correction, Event, EventKind, Terms }
import ./lead { Lead }
import ./ledger { Column, Ledger, Sign, Totals }
import ./spec/record_rules { due_change, due_difference, is_moved, recorded_change }
import ./stake { Stake, stake_of }
import ./turn { Value }

must only panic explicitly

// A lead's value and stake just before its value was corrected.
pub data Replaced { value: Value, stake: Stake }

// An event as it's kept. It never changes, so it doesn't refer to the lead as that stands now.
pub data Record {
  lead: Text,
  territory: Text,
  value: Value,
  kind: EventKind,
  person: Text?,
  terms: Terms?,
  stake: Stake,
  // Only a value correction has this. It adds its own stake, and takes this one back.
  replaced: Replaced? = none,
}

// The lead is as it stands while the event's person holds it. That's after it's offered or
// assigned to them, and before they lose it.
pub fn Record.new(kind: EventKind, lead: Lead, take terms: Terms?) -> Record {
  proved require lead.is_balanced()
  claim every territory: Text, person: Text, column: Column {
    recorded_change(result, territory, person, column)
      == due_change(kind, lead, territory, person, column)
  }

  Record {
    lead: lead.id,
    territory: lead.territory,
    value: lead.value,
    kind,
    person: lead.holder(),
    terms,
    // An offer counts from when it's made, so accepting it moves nothing.
    stake: if kind is :accepted { :nothing } else { stake_of(lead) },
  }
}

pub fn Record.of_value_correction(was: Lead, now: Lead) -> Record {
  proved require was.is_balanced() and now.is_balanced()
  proved require was.territory == now.territory and was.holder() == now.holder()
  claim every territory: Text, person: Text, column: Column {
    recorded_change(result, territory, person, column)
      == due_difference(was, now, territory, person, column)
  }

  replaced = Replaced { value: was.value, stake: stake_of(was) }
  Record { ..Record.new(:corrected, now, none), replaced }
}

// Whether the event takes its stake back, instead of adding it.
pub fn Record.is_reversal(self) -> Bool {
  match @kind {
    :offered | :accepted | :assigned | :corrected => false
    :declined | :missed | :withdrawn | :disqualified => true
  }
}

// Returns the signed change to a person's totals in the lead's territory.
pub fn Record.change_for(self, person: Str) -> Totals {
  claim every column: Column {
    result.amount(column) == recorded_change(self, @territory, person, column)
  }

  var change = @stake.totals_of(@value, @person, person)
  if @replaced is some(was) {
    change = change.less(was.stake.totals_of(was.value, @person, person))
  }

  if @is_reversal() { Totals {}.less(change) } else { change }
}

// Makes the change that the event made to everyone's totals, or with -1 the opposite.
pub fn Record.post(self, edit ledger: Ledger, sign: Sign) {
  claim every territory: Text, person: Text, column: Column {
    ledger.amount(territory, person, column)
      == (old ledger).amount(territory, person, column)
        + sign * recorded_change(self, territory, person, column)
  }

  direction = if @is_reversal() { -sign } else { sign }
  @stake.post(@value, @person, @territory, edit ledger, direction)
  if @replaced is some(was) {
    was.stake.post(was.value, @person, @territory, edit ledger, -direction)
  }
}

// Makes the changes that these events made, or with -1 undoes them.
pub fn post_all(records: [Record], edit ledger: Ledger, sign: Sign) {
  claim is_moved(old ledger, ledger, records, sign)

  for at, record in records {
    invariant is_moved(old ledger, ledger, records[..at], sign)

    record.post(edit ledger, sign)
  }
}

pub fn Record.event(self, period: Str?) -> Event {
  correction = @replaced.map(was => Correction { old_value: was.value, new_value: @value })
  Event { kind: @kind, person: @person, period, terms: @terms, correction }
}
