// The things that happen to a lead, as the service sees them in its history.

import ./turn { Value }

must only panic explicitly

pub type EventKind =
  | offered
  // This includes assigning a lead to the holder of its offer.
  | accepted
  | declined
  // A deal ended the offer, which was overdue.
  | missed
  // The holder went away or left the territory, or the lead was assigned to someone else.
  | withdrawn
  // The lead went to its account's owner.
  | assigned
  | disqualified
  // The lead was given another value.
  | corrected

// What came with an offer. The explanation is kept as text, so that it stays as it was given even
// if a later version words explanations differently.
pub data Terms { deadline: Moment, explanation: Text }

// A lead's value before and after it was corrected, in whole units.
pub data Correction { old_value: Value, new_value: Value }

// An event in a lead's history.
pub data Event {
  kind: EventKind,
  // It's none just if nobody held a lead when it was disqualified or its value was corrected.
  person: Text?,
  // The name of its period, or none if that's still open.
  period: Text?,
  // Only an offer has these.
  terms: Terms?,
  // Only a value correction has this.
  correction: Correction? = none,
}

Event is Shown {
  fn text(self) -> Text {
    if @correction is some(values) {
      return "{describe(@kind, @person)}, from {values.old_value} to {values.new_value}"
    }

    terms = @terms else return describe(@kind, @person)
    "{describe(@kind, @person)} until {terms.deadline}"
  }
}

pub fn describe(kind: EventKind, person: Str?) -> Text {
  name = person else return kind.name
  match kind {
    :offered => "offered to {name}"
    :accepted => "accepted by {name}"
    :declined => "declined by {name}"
    :missed => "missed by {name}"
    :withdrawn => "withdrawn from {name}"
    :assigned => "assigned to {name}"
    :disqualified => "disqualified while with {name}"
    :corrected => "corrected while with {name}"
  }
}
