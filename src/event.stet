// The things that happen to a lead, and how each is kept.

import ./lead { Lead }
import ./turn { Value }

must only panic explicitly

pub type EventKind =
  | offered
  // This includes assigning a lead to the holder of its offer.
  | accepted
  | declined
  // A deal ended the offer, which was overdue.
  | missed
  // The holder went away or left the territory, or the lead was assigned to someone else.
  | withdrawn
  // The lead went to its account's owner.
  | assigned
  | disqualified

// What came with an offer. The explanation is kept as text, so that it stays as it was given even
// if a later version words explanations differently.
pub data Terms { deadline: Moment, explanation: Text }

// An event in a lead's history.
pub data Event {
  kind: EventKind,
  // It's none just for a disqualified lead that nobody owned or had on offer.
  person: Text?,
  // The name of its period, or none if that's still open.
  period: Text?,
  // Only an offer has these.
  terms: Terms?,
}

// An event as it's kept. It never changes, so it doesn't refer to the lead as that stands now.
pub data Record {
  lead: Text,
  territory: Text,
  value: Value,
  kind: EventKind,
  person: Text?,
  terms: Terms?,
}

// The lead is as it stands while the event's person holds it. That's after it's offered or
// assigned to them, and before they lose it.
pub fn Record.new(kind: EventKind, lead: Lead, take terms: Terms?) -> Record {
  Record {
    lead: lead.id,
    territory: lead.territory,
    value: lead.value,
    kind,
    person: lead.holder(),
    terms,
  }
}

pub fn Record.event(self, period: Str?) -> Event {
  Event { kind: @kind, person: @person, period, terms: @terms }
}
