// What a call may do to the totals of someone who is away, and the lemmas that prove it. None of
// this runs.

import ../book { Book }
import ../lead { Lead }
import ../roster { Roster }

// The lead is no longer credited by the offer that it was.
spec fn is_taken_back(was: Lead, after: Book) -> Bool {
  not (after.leads.get(was.id) is some(lead)
    and identical(lead.credited_offer(), was.credited_offer()))
}

// A person's fair share and credit have lost just what the offers that were taken back had added,
// and have gained nothing.
pub spec fn only_has_reversals(before: Book, after: Book, territory: Str, person: Str) -> Bool {
  opaque

  was = before.ledger.totals_of(territory, person)
  now = after.ledger.totals_of(territory, person)
  reversed = before.leads.values().filter(lead => is_taken_back(lead, after))
  now.fair_share == was.fair_share - reversed.sum(lead => lead.share_for(territory, person))
    and now.credit == was.credit - reversed.sum(lead => lead.credit_for(territory, person))
}

// Each lead is credited as it was before, or else adds nothing to this person's turns.
spec fn has_no_new_part(before: Book, after: Book, territory: Str, person: Str) -> Bool {
  before.leads.keys().is_prefix_of(after.leads.keys()) and every id, lead in after.leads {
    if before.leads.get(id) is some(was) and not is_taken_back(was, after) {
      lead.credited_offer() is none or (lead.territory, lead.value) == (was.territory, was.value)
    } else {
      lead.share_for(territory, person) == 0 and lead.credit_for(territory, person) == 0
    }
  }
}

pub proof fn only_reversals_reach(before: Book, after: Book, territory: Str, person: Str) {
  about only_has_reversals(before, after, territory, person)

  require has_no_new_part(before, after, territory, person)

  claim only_has_reversals(before, after, territory, person)
  claim after.ledger.totals_of(territory, person).fair_share
    <= before.ledger.totals_of(territory, person).fair_share

  was = before.leads.values()
  now = after.leads.values()
  prove was.size <= now.size
  prove every at in 0..was.size {
    identical(after.leads.get(was[at].id), now[at])
      and identical(before.leads.get(now[at].id), was[at])
  }

  prove every at in was.size..now.size { not before.leads.has(now[at].id) }
  sum_of_kept(
    was,
    now,
    lead => is_taken_back(lead, after),
    lead => lead.share_for(territory, person),
  )
  sum_of_kept(
    was,
    now,
    lead => is_taken_back(lead, after),
    lead => lead.credit_for(territory, person),
  )
  prove every lead in was { lead.share_for(territory, person) >= 0 }
}

// A new offer adds nothing to the totals of someone who is away, since they aren't in its line.
pub proof fn new_offers_skip_absent(roster: Roster, before: Book, after: Book) {
  require after.leads.keys() == before.leads.keys()
  require every id, lead in after.leads {
    identical(before.leads.get(id), lead)
      or lead.status is :stalled
      or lead.status is :offered(offer)
        and not roster.is_away(offer.person)
        and every candidate in offer.line { not roster.is_away(candidate.person) }
  }

  require every id, was in before.leads {
    after.leads.get(id) is some(lead) and (lead.territory, lead.value) == (was.territory, was.value)
  }

  claim every territory: Text, person: Text {
    if roster.is_away(person) { has_no_new_part(before, after, territory, person) }
  }
}

proof fn sum_of_kept(was: [Lead], now: [Lead], is_gone: fn(Lead) -> Bool, amount: fn(Lead) -> Int) {
  require was.size <= now.size
  require every at, lead in now {
    amount(lead) == if at < was.size and not is_gone(was[at]) { amount(was[at]) } else { 0 }
  }

  claim now.sum(amount) == was.sum(amount) - was.filter(is_gone).sum(amount)

  if now.size > 0 {
    sum_of_kept(was[..min(was.size, now.size - 1)], now[..now.size - 1], is_gone, amount)
  }
}
