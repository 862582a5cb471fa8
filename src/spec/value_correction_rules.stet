// What correcting its value has to do to a lead, and the lemmas that prove it. None of this runs.

import ../lead { Lead, Offer }
import ../turn { Value, adds_up, is_same, is_shared_by_weight }

// It's the same lead at this value, in the same state and with the same person.
pub spec fn is_same_at(lead: Lead, other: Lead, value: Value) -> Bool {
  identical(other, Lead { ..lead, value, status: other.status })
    and match (lead.status, other.status) {
      (:offered(a), :offered(b)) | (:accepted(a), :accepted(b)) => is_same_offer_at(a, b, value)
      else => identical(lead.status, other.status)
    }
}

// It has the same terms and the same line, and this value is divided as a deal would divide it.
spec fn is_same_offer_at(offer: Offer, other: Offer, value: Value) -> Bool {
  (other.person, other.deadline) == (offer.person, offer.deadline)
    and identical(other.excluded, offer.excluded)
    and other.line.size == offer.line.size
    and every at in 0..offer.line.size { is_same(other.line[at], offer.line[at]) }
    and is_shared_by_weight(other.line, value)
    and adds_up(other.line, value)
}

// Only the value and the shares have changed, and an offer still knows the value that it was made
// at.
pub spec fn is_corrected(before: Lead, after: Lead, value: Value) -> Bool {
  is_same_at(before, after, value) and value_when_offered(after) == value_when_offered(before)
}

spec fn value_when_offered(lead: Lead) -> Int? {
  offer = try lead.credited_offer()
  offer.original_value else lead.value
}

pub spec fn adds_the_same(a: Lead, b: Lead) -> Bool {
  every territory: Text, person: Text {
    a.share_for(territory, person) == b.share_for(territory, person)
      and a.credit_for(territory, person) == b.credit_for(territory, person)
      and a.account_credit_for(territory, person) == b.account_credit_for(territory, person)
  }
}

// The person was in line for the lead's open or accepted offer.
pub spec fn has_part_in(lead: Lead, territory: Str, person: Str) -> Bool {
  lead.territory == territory
    and lead.credited_offer() is some(offer)
    and any candidate in offer.line { candidate.person == person }
}

// A line and a value leave only one way to share a lead, whatever it was worth before.
pub proof fn shares_are_settled(lead: Lead, a: Lead, b: Lead, value: Value) {
  require is_same_at(lead, a, value), is_same_at(lead, b, value)
  claim adds_the_same(a, b)

  if a.credited_offer() is some(first) and b.credited_offer() is some(second) {
    prove first.line[1..] == second.line[1..]
    prove first.line[0].share == second.line[0].share
  }
}

pub proof fn others_have_nothing(before: Lead, after: Lead, territory: Str, person: Str) {
  require is_same_at(before, after, after.value), not has_part_in(before, territory, person)
  require before.is_sound()
  claim before.share_for(territory, person) == 0 and before.credit_for(territory, person) == 0
  claim after.share_for(territory, person) == 0 and after.credit_for(territory, person) == 0
}
