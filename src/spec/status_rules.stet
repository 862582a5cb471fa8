// Who may take a lead, and how a lead's status may change. None of this runs.

import ../book { Book }
import ../lead { Lead, Pass }
import ../roster { Roster }

pub spec fn may_take(roster: Roster, lead: Lead, person: Str) -> Bool {
  roster.weight(lead.territory, person) > 0
    and not roster.is_away(person)
    and not lead.passes.has(person)
}

pub spec fn nobody_may_take(roster: Roster, lead: Lead) -> Bool {
  every person: Text { not may_take(roster, lead, person) }
}

pub spec fn is_overdue(lead: Lead, now: Moment) -> Bool {
  lead.status is :offered(offer) and offer.deadline <= now
}

pub spec fn is_on_offer_to(lead: Lead, person: Str) -> Bool {
  lead.status is :offered(offer) and offer.person == person
}

// An offer has ended in a pass: the lead is queued, and its holder has joined those who let it go.
// No earlier pass is forgotten, and nobody else is barred.
pub spec fn is_passed_on(before: Lead, after: Lead, pass: Pass) -> Bool {
  before.status is :offered(offer)
    and identical(after, Lead { ..before, status: :queued, passes: after.passes })
    and every person: Text {
      if person == offer.person {
        after.passes.get(person) == pass
      } else {
        after.passes.get(person) == before.passes.get(person)
      }
    }
}

// The lead is back in the queue if it should be, and otherwise untouched.
pub spec fn is_requeued(before: Lead?, after: Lead?, should_be: Bool) -> Bool {
  if should_be {
    before is some(lead) and identical(after, Lead { ..lead, status: :queued })
  } else {
    identical(after, before)
  }
}

// After a change to one person, the offers that they can no longer take are back in the queue, and
// so are the stalled leads that they now can. No other lead is touched.
pub spec fn follows_roster(roster: Roster, before: Book, after: Book, person: Str) -> Bool {
  every id: Text {
    was = before.leads.get(id)
    is_overtaken = was is some(lead)
      and if may_take(roster, lead, person) {
        lead.status is :stalled
      } else {
        is_on_offer_to(lead, person)
      }

    is_requeued(was, after.leads.get(id), is_overtaken)
  }
}

// An open offer is held by someone eligible, and a lead isn't stalled if someone could take it.
pub spec fn is_current(roster: Roster, lead: Lead) -> Bool {
  match lead.status {
    :offered(offer) => may_take(roster, lead, offer.person)
    :stalled => nobody_may_take(roster, lead)
    else => true
  }
}

pub spec fn is_settled(lead: Lead) -> Bool {
  lead.status is :accepted(_) | :assigned(_) | :disqualified
}

pub spec fn keeps_settled_leads(before: Book, after: Book) -> Bool {
  every id, lead in before.leads {
    if is_settled(lead) { identical(after.leads.get(id), lead) }
  }
}
