// A lead, and where it stands.

import ./spec/value_correction_rules { is_corrected }
import ./turn { Candidate, Value, adds_up, amount_of, is_lined_up, is_valid_line, share_out }

must only panic explicitly

// Why a person isn't eligible for a lead.
pub type Exclusion = not_in_territory | away | declined | missed_deadline

// A lead that was dealt to someone by turn, with the facts that decided it.
pub data Offer {
  person: Text,
  // The offer can be accepted before this moment, and not at it.
  deadline: Moment,
  // Everyone who was eligible, in the order of their turns.
  line: List<Candidate>,
  // The rest of the territory's people.
  excluded: Map<Text, Exclusion>,
  // What the lead was worth when the offer was made, or none if that hasn't been corrected since.
  original_value: Value? = none,
}

// A lead has one status, so it can't have two owners, two offers, or one of each.
pub type Status =
  // The next deal will try to offer it.
  | queued
  // Nobody is eligible for it.
  | stalled
  | offered(Offer)
  | accepted(Offer)
  // It went to its account's owner, outside the turns.
  | assigned(owner: Text)
  // It proved worthless. This is final.
  | disqualified

// How someone let an offer go.
pub type Pass = declined | missed_deadline

pub data Lead {
  id: Text,
  territory: Text,
  value: Value,
  status: Status,
  // The people who have let this lead go. They aren't eligible for it, so they have no share in it.
  passes: Map<Text, Pass> = Map(),
}

// Returns the offer that the lead is credited by. An open one counts, or a burst of leads would all
// go to one person before they had answered the first.
pub fn Lead.credited_offer(self) -> read Offer? {
  match @status {
    :offered(offer) | :accepted(offer) => offer
    :queued | :stalled | :assigned(_) | :disqualified => none
  }
}

pub fn Lead.open_offer(self) -> read Offer? {
  if @status is :offered(offer) { offer } else { none }
}

pub fn Lead.owner(self) -> Str? {
  match @status {
    :accepted(offer) => offer.person
    :assigned(owner) => owner
    :queued | :stalled | :offered(_) | :disqualified => none
  }
}

// Returns whoever owns the lead or has it on offer.
pub fn Lead.holder(self) -> Str? { @owner() else @open_offer()?.person }

// Returns the lead at another value. If it has an offer, the same people share the new value, at
// the weights that they had then.
pub fn Lead.with_corrected_value(self, value: Value) -> Lead {
  proved require @is_sound()
  claim result.is_sound() and is_corrected(self, result, value)

  status: Status = match @status {
    :offered(offer) => :offered(offer.shared_again(@value, value))
    :accepted(offer) => :accepted(offer.shared_again(@value, value))
    :queued | :stalled | :assigned(_) | :disqualified => @status
  }

  Lead { ..self, value, status }
}

fn Offer.shared_again(self, old_value: Value, new_value: Value) -> Offer {
  proved require is_lined_up(@line, old_value)

  var line = copy @line
  share_out(edit line, new_value)
  Offer { ..self, line, original_value: @original_value else old_value }
}

// Tests a lead that was read from outside: no share is negative, and they add up to its value.
pub fn Lead.has_valid_shares(self) -> Bool {
  claim result == @is_balanced()

  offer = @credited_offer() else return true
  var left = amount_of(@value)
  for candidate in offer.line {
    if not 0 <= candidate.share <= left { return false }
    left -= candidate.share
  }

  left == 0
}

pub spec fn Lead.is_balanced(self) -> Bool {
  match @status {
    :offered(offer) | :accepted(offer) => adds_up(offer.line, @value)
    else => true
  }
}

// Tests a lead that was read from outside.
pub fn Lead.has_valid_offer(self) -> Bool {
  claim result == @has_possible_offer()

  offer = @credited_offer() else return true
  offer.line.first()?.person == offer.person
    and is_valid_line(offer.line, @value)
    and not offer.line.any(each => @passes.has(each.person) or offer.excluded.has(each.person))
}

// A deal could have made this lead's offer, if it has one: it's to the first in a proper line, and
// nobody in that line had let the lead go or is listed as left out.
pub spec fn Lead.has_possible_offer(self) -> Bool {
  match @status {
    :offered(offer) | :accepted(offer) => {
      offer.line.first()?.person == offer.person
        and is_lined_up(offer.line, @value)
        and every candidate in offer.line {
          not @passes.has(candidate.person) and not offer.excluded.has(candidate.person)
        }
    }
    else => true
  }
}

// Every lead in a book is sound.
pub spec fn Lead.is_sound(self) -> Bool { @is_balanced() and @has_possible_offer() }

// These three say what a lead adds to a person's totals in a territory.
pub spec fn Lead.share_for(self, territory: Str, person: Str) -> Int {
  match @status {
    :offered(offer) | :accepted(offer) if @territory == territory => share_in(offer.line, person)
    else => 0
  }
}

pub spec fn Lead.credit_for(self, territory: Str, person: Str) -> Int {
  match @status {
    :offered(offer) | :accepted(offer) if @territory == territory and offer.person == person => {
      @value * 1_000_000
    }
    else => 0
  }
}

pub spec fn Lead.account_credit_for(self, territory: Str, person: Str) -> Int {
  match @status {
    :assigned(owner) if @territory == territory and owner == person => @value * 1_000_000
    else => 0
  }
}

// How much further behind a lead puts someone.
pub spec fn Lead.effect_on(self, territory: Str, person: Str) -> Int {
  @share_for(territory, person) - @credit_for(territory, person)
}

pub spec fn share_in(line: [Candidate], person: Str) -> Int {
  line.sum(candidate => if candidate.person == person { candidate.share } else { 0 })
}
