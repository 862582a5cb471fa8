// Which leads a deal has to offer, to whom, and with what figures. None of this runs.

import ../book { Book }
import ../journal { Journal }
import ../lead { Exclusion, Lead, Offer, Pass }
import ../ledger { Ledger }
import ../notice { Notice }
import ../roster { Roster }
import ../turn { is_in_turn_order, is_shared_by_weight }

pub spec fn may_take(roster: Roster, lead: Lead, person: Str) -> Bool {
  roster.weight(lead.territory, person) > 0
    and not roster.is_away(person)
    and not lead.passes.has(person)
}

pub spec fn nobody_may_take(roster: Roster, lead: Lead) -> Bool {
  every person: Text { not may_take(roster, lead, person) }
}

pub spec fn behind(ledger: Ledger, territory: Str, person: Str) -> Int {
  totals = ledger.totals_of(territory, person)
  totals.fair_share - totals.credit
}

pub spec fn is_furthest_behind(roster: Roster, ledger: Ledger, lead: Lead, person: Str) -> Bool {
  every other: Text {
    if may_take(roster, lead, other) {
      behind(ledger, lead.territory, other) <= behind(ledger, lead.territory, person)
    }
  }
}

// The offer is to someone eligible, and the people who share in it are just those who are eligible.
pub spec fn is_among_eligible(roster: Roster, lead: Lead, offer: Offer) -> Bool {
  may_take(roster, lead, offer.person)
    and offer.line.first()?.person == offer.person
    and offer.line.all_distinct(candidate => candidate.person)
    and every candidate in offer.line {
      may_take(roster, lead, candidate.person)
        and candidate.weight == roster.weight(lead.territory, candidate.person)
    }
    and every person: Text {
      if may_take(roster, lead, person) {
        any candidate in offer.line { candidate.person == person }
      }
    }
}

// These are just the territory's people who aren't eligible, each with a reason that's true of
// them.
pub spec fn has_true_exclusions(
  roster: Roster,
  lead: Lead,
  excluded: Map<Text, Exclusion>,
) -> Bool {
  every person: Text {
    excluded.has(person)
      == (roster.weight(lead.territory, person) > 0 and not may_take(roster, lead, person))
  } and every person, reason in excluded { is_true_of(roster, lead, person, reason) }
}

pub spec fn is_true_of(roster: Roster, lead: Lead, person: Str, reason: Exclusion) -> Bool {
  match reason {
    :not_in_territory => roster.weight(lead.territory, person) == 0
    :away => roster.is_away(person)
    :declined => lead.passes.get(person) is some(:declined)
    :missed_deadline => lead.passes.get(person) is some(:missed_deadline)
  }
}

// A queued lead has been offered to someone eligible, or has stalled because nobody is.
pub spec fn is_dealt(roster: Roster, queued: Lead, dealt: Lead, deadline: Moment) -> Bool {
  identical(dealt, Lead { ..queued, status: dealt.status }) and match dealt.status {
    :offered(offer) => {
      is_among_eligible(roster, queued, offer)
        and is_in_turn_order(offer.line)
        and has_true_exclusions(roster, queued, offer.excluded)
        and is_shared_by_weight(offer.line, queued.value)
        and offer.deadline == deadline
    }
    :stalled => nobody_may_take(roster, queued)
    else => false
  }
}

// The ids of the leads that a deal has to offer, oldest first.
pub spec fn up_for_deal(book: Book, now: Moment) -> [Text] {
  book.leads.keys().filter(id => {
    book.leads.get(id) is some(lead) and (lead.status is :queued or is_overdue(lead, now))
  })
}

// The ids of the leads whose offers a deal has to end, oldest first.
pub spec fn overdue_ids(book: Book, now: Moment) -> [Text] {
  book.leads.keys().filter(id => book.leads.get(id) is some(lead) and is_overdue(lead, now))
}

pub spec fn effect_on(book: Book, id: Str, territory: Str, person: Str) -> Int {
  lead = book.leads.get(id) else return 0
  lead.effect_on(territory, person)
}

// How far behind someone would be if these leads hadn't been offered.
pub spec fn behind_without(book: Book, ids: [Text], territory: Str, person: Str) -> Int {
  behind(book.ledger, territory, person) - ids.sum(id => effect_on(book, id, territory, person))
}

// These leads were dealt in this order, and each went to the eligible person who was then furthest
// behind. How things stood at a lead's turn is found by taking back that lead and the later ones.
pub spec fn is_dealt_in_turn(roster: Roster, book: Book, ids: [Text]) -> Bool {
  every at, id in ids {
    if book.leads.get(id) is some(lead) { had_its_turn(roster, book, lead, ids[at..]) }
  }
}

pub spec fn had_its_turn(roster: Roster, book: Book, lead: Lead, since: [Text]) -> Bool {
  :offered(offer) = lead.status else return true
  winner = behind_without(book, since, lead.territory, offer.person)
  every other: Text {
    if may_take(roster, lead, other) {
      behind_without(book, since, lead.territory, other) <= winner
    }
  }
    and every candidate in offer.line {
      candidate.behind == behind_without(book, since, lead.territory, candidate.person)
    }
}

// There's a notice for each of these leads, in order, which says how it was dealt.
pub spec fn announces_all(notices: [Notice], book: Book, ids: [Text]) -> Bool {
  notices.size == ids.size and every at, id in ids {
    book.leads.get(id) is some(lead) and announces(notices[at], lead)
  }
}

pub spec fn announces(notice: Notice, lead: Lead) -> Bool {
  match notice {
    :offered(id, person, deadline, _) => {
      id == lead.id
        and lead.status is :offered(offer)
        and (offer.person, offer.deadline) == (person, deadline)
    }
    :stalled(id) => id == lead.id and lead.status is :stalled
    else => false
  }
}

// The figures that an offer records are the ledger's.
pub spec fn has_true_figures(ledger: Ledger, territory: Str, offer: Offer) -> Bool {
  every candidate in offer.line {
    candidate.behind == behind(ledger, territory, candidate.person)
  }
}

pub spec fn is_overdue(lead: Lead, now: Moment) -> Bool {
  lead.status is :offered(offer) and offer.deadline <= now
}

pub spec fn is_on_offer_to(lead: Lead, person: Str) -> Bool {
  lead.status is :offered(offer) and offer.person == person
}

// An offer has ended in a pass: the lead is queued, and its holder has joined those who let it go.
// No earlier pass is forgotten, and nobody else is barred.
pub spec fn is_passed_on(before: Lead, after: Lead, pass: Pass) -> Bool {
  before.status is :offered(offer)
    and identical(after, Lead { ..before, status: :queued, passes: after.passes })
    and every person: Text {
      if person == offer.person {
        after.passes.get(person) == pass
      } else {
        after.passes.get(person) == before.passes.get(person)
      }
    }
}

// The lead is back in the queue if it should be, and otherwise untouched.
pub spec fn is_requeued(before: Lead?, after: Lead?, should_be: Bool) -> Bool {
  if should_be {
    before is some(lead) and identical(after, Lead { ..lead, status: :queued })
  } else {
    identical(after, before)
  }
}

// After a change to one person, the offers that they can no longer take are back in the queue, and
// so are the stalled leads that they now can. No other lead is touched.
pub spec fn follows_roster(roster: Roster, before: Book, after: Book, person: Str) -> Bool {
  every id: Text {
    was = before.leads.get(id)
    is_overtaken = was is some(lead)
      and if may_take(roster, lead, person) {
        lead.status is :stalled
      } else {
        is_on_offer_to(lead, person)
      }

    is_requeued(was, after.leads.get(id), is_overtaken)
  }
}

// An open offer is held by someone eligible, and a lead isn't stalled if someone could take it.
pub spec fn is_current(roster: Roster, lead: Lead) -> Bool {
  match lead.status {
    :offered(offer) => may_take(roster, lead, offer.person)
    :stalled => nobody_may_take(roster, lead)
    else => true
  }
}

pub spec fn is_settled(lead: Lead) -> Bool {
  lead.status is :accepted(_) | :assigned(_) | :disqualified
}

pub spec fn keeps_settled_leads(before: Book, after: Book) -> Bool {
  every id, lead in before.leads {
    if is_settled(lead) { identical(after.leads.get(id), lead) }
  }
}

pub spec fn is_same_roster(a: Roster, b: Roster) -> Bool {
  every territory: Text, person: Text { a.weight(territory, person) == b.weight(territory, person) }
    and every person: Text { a.is_away(person) == b.is_away(person) }
}

// The same leads, in the same order. A book's totals and indexes follow from those.
pub spec fn is_same_book(a: Book, b: Book) -> Bool { a.leads.values() == b.leads.values() }

// The same periods, in the same order, with the same events.
pub spec fn has_same_events(a: Journal, b: Journal) -> Bool {
  a.closed.keys() == b.closed.keys()
    and every at in 0..a.closed.size {
      a.closed.values()[at].records == b.closed.values()[at].records
    }
    and a.open.records == b.open.records
}

// Each period opens with the same totals.
pub spec fn has_same_openings(a: Journal, b: Journal) -> Bool {
  a.closed.size == b.closed.size
    and every at in 0..=a.closed.size { a.period_at(at).opening.is_same(b.period_at(at).opening) }
}
