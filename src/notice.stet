// What the library tells the service, which sends the messages.

pub type Notice =
  // Ask this person to accept or decline before the deadline.
  | offered(lead: Text, person: Text, deadline: Moment, explanation: Text)
  // The lead now belongs to its account's owner. If they're away, it may need cover.
  | assigned(lead: Text, owner: Text, is_away: Bool)
  // Nobody is eligible, so the lead waits.
  | stalled(lead: Text)
  // The deadline came without an answer. The count is of the offers that this person has missed,
  // with this one and in any territory, since they last accepted or declined one.
  | expired(lead: Text, person: Text, missed_in_a_row: Int)
  // The offer ended early, through no fault of the person's.
  | withdrawn(lead: Text, person: Text)
  // A lead that this person owned or had on offer is closed, and no longer counts against them.
  | disqualified(lead: Text, person: Text)

Notice is Shown {
  fn text(self) -> Text {
    match self {
      :offered(lead, person, deadline, _) => "{lead} is offered to {person} until {deadline}"
      :assigned(lead, owner, is_away) => {
        "{lead} goes to {owner}, who owns the account" + if is_away { " but is away" } else { "" }
      }
      :stalled(lead) => "{lead} is waiting, since nobody is eligible"
      :expired(lead, person, missed_in_a_row) => {
        "{lead} is no longer on offer to {person}, who missed the deadline"
          + " ({missed_in_a_row} missed in a row)"
      }
      :withdrawn(lead, person) => "{lead} is no longer on offer to {person}"
      :disqualified(lead, person) => "{lead} is disqualified, and {person}'s credit is reversed"
    }
  }
}

// Why a call was refused. A refused call changes nothing.
pub type Refusal =
  | unknown_lead
  // A lead with this id has been reported before.
  | duplicate_lead
  // The lead isn't on offer to this person.
  | no_open_offer
  | too_late(deadline: Moment)
  | already_owned(owner: Text)
  | already_disqualified
  | not_stalled
  | empty_period_name
  // A period with this name has been closed before.
  | duplicate_period
  | unknown_period
  // The account owner's name is empty or only white space.
  | blank_owner
  // A lead can't change its territory while someone has it on offer.
  | on_offer(person: Text)

Refusal is Shown {
  fn text(self) -> Text {
    match self {
      :unknown_lead => "there's no such lead"
      :duplicate_lead => "that lead has already been reported"
      :no_open_offer => "the lead isn't on offer to that person"
      :too_late(deadline) => "the offer ended at {deadline}"
      :already_owned(owner) => "the lead already belongs to {owner}"
      :already_disqualified => "the lead has been disqualified"
      :not_stalled => "the lead isn't stalled"
      :empty_period_name => "a period needs a name"
      :duplicate_period => "a period with that name has already been closed"
      :unknown_period => "no period with that name has been closed"
      :blank_owner => "an account's owner needs a name that isn't blank"
      :on_offer(person) => "the lead is on offer to {person}"
    }
  }
}
