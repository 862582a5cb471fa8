// Which leads a deal has to offer, to whom, and with what figures. None of this runs.

import ../book { Book }
import ../journal { Journal }
import ../lead { Exclusion, Lead, Offer, Pass }
import ../ledger { Ledger }
import ../roster { Roster }
import ../turn { is_in_turn_order, is_shared_by_weight }
import ./status_rules { is_overdue, may_take, nobody_may_take }

pub spec fn behind(ledger: Ledger, territory: Str, person: Str) -> Int {
  totals = ledger.totals_of(territory, person)
  totals.fair_share - totals.credit
}

pub spec fn is_furthest_behind(roster: Roster, ledger: Ledger, lead: Lead, person: Str) -> Bool {
  every other: Text {
    if may_take(roster, lead, other) {
      behind(ledger, lead.territory, other) <= behind(ledger, lead.territory, person)
    }
  }
}

// The offer is to someone eligible, and the people who share in it are just those who are eligible.
pub spec fn is_among_eligible(roster: Roster, lead: Lead, offer: Offer) -> Bool {
  may_take(roster, lead, offer.person)
    and offer.line.first()?.person == offer.person
    and offer.line.all_distinct(candidate => candidate.person)
    and every candidate in offer.line {
      may_take(roster, lead, candidate.person)
        and candidate.weight == roster.weight(lead.territory, candidate.person)
    }
    and every person: Text {
      if may_take(roster, lead, person) {
        any candidate in offer.line { candidate.person == person }
      }
    }
}

// These are just the territory's people who aren't eligible, each with a reason that's true of
// them.
pub spec fn has_true_exclusions(
  roster: Roster,
  lead: Lead,
  excluded: Map<Text, Exclusion>,
) -> Bool {
  every person: Text {
    excluded.has(person)
      == (roster.weight(lead.territory, person) > 0 and not may_take(roster, lead, person))
  } and every person, reason in excluded { is_true_of(roster, lead, person, reason) }
}

pub spec fn is_true_of(roster: Roster, lead: Lead, person: Str, reason: Exclusion) -> Bool {
  match reason {
    :not_in_territory => roster.weight(lead.territory, person) == 0
    :away => roster.is_away(person)
    :declined => lead.passes.get(person) is some(:declined)
    :missed_deadline => lead.passes.get(person) is some(:missed_deadline)
  }
}

// A queued lead has been offered to someone eligible, or has stalled because nobody is.
pub spec fn is_dealt(roster: Roster, queued: Lead, dealt: Lead, deadline: Moment) -> Bool {
  identical(dealt, Lead { ..queued, status: dealt.status }) and match dealt.status {
    :offered(offer) => {
      is_among_eligible(roster, queued, offer)
        and is_in_turn_order(offer.line)
        and has_true_exclusions(roster, queued, offer.excluded)
        and is_shared_by_weight(offer.line, queued.value)
        and offer.deadline == deadline
    }
    :stalled => nobody_may_take(roster, queued)
    else => false
  }
}

// The ids of the leads that a deal has to offer, oldest first.
pub spec fn up_for_deal(book: Book, now: Moment) -> [Text] {
  book.leads.keys().filter(id => {
    book.leads.get(id) is some(lead) and (lead.status is :queued or is_overdue(lead, now))
  })
}

// The ids of the leads whose offers a deal has to end, oldest first.
pub spec fn overdue_ids(book: Book, now: Moment) -> [Text] {
  book.leads.keys().filter(id => book.leads.get(id) is some(lead) and is_overdue(lead, now))
}

pub spec fn effect_on(book: Book, id: Str, territory: Str, person: Str) -> Int {
  lead = book.leads.get(id) else return 0
  lead.effect_on(territory, person)
}

// How far behind someone would be if these leads hadn't been offered.
pub spec fn behind_without(book: Book, ids: [Text], territory: Str, person: Str) -> Int {
  behind(book.ledger, territory, person) - ids.sum(id => effect_on(book, id, territory, person))
}

// These leads were dealt in this order, and each went to the eligible person who was then furthest
// behind. How things stood at a lead's turn is found by taking back that lead and the later ones.
pub spec fn is_dealt_in_turn(roster: Roster, book: Book, ids: [Text]) -> Bool {
  every at, id in ids {
    if book.leads.get(id) is some(lead) { had_its_turn(roster, book, lead, ids[at..]) }
  }
}

pub spec fn had_its_turn(roster: Roster, book: Book, lead: Lead, since: [Text]) -> Bool {
  :offered(offer) = lead.status else return true
  winner = behind_without(book, since, lead.territory, offer.person)
  every other: Text {
    if may_take(roster, lead, other) {
      behind_without(book, since, lead.territory, other) <= winner
    }
  }
    and every candidate in offer.line {
      candidate.behind == behind_without(book, since, lead.territory, candidate.person)
    }
}

// The figures that an offer records are the ledger's.
pub spec fn has_true_figures(ledger: Ledger, territory: Str, offer: Offer) -> Bool {
  every candidate in offer.line {
    candidate.behind == behind(ledger, territory, candidate.person)
  }
}
