// Makes offers, and ends the ones that time or the roster has overtaken.

part dealing_lemmas

import ./book { Book }
import ./event { Terms }
import ./explanation { explain }
import ./journal { Journal }
import ./lead { Exclusion, Lead, Offer }
import ./ledger { Ledger }
import ./notice { Notice }
import ./roster { Roster }
import ./spec/deal_rules {
  behind, behind_without, effect_on, had_its_turn, has_true_exclusions, has_true_figures,
  is_among_eligible, is_dealt, is_dealt_in_turn, is_furthest_behind, is_true_of, overdue_ids,
}
import ./spec/history_rules { keeps_up }
import ./spec/notice_rules { announces, announces_all, counts_misses, has_terms_of, misses_in }
import ./spec/status_rules {
  is_current, is_on_offer_to, is_overdue, is_passed_on, is_requeued, may_take, nobody_may_take,
}
import ./turn { Candidate, adds_up, is_in_turn_order, is_shared_by_weight, line_up }

must only panic explicitly

pub fn deal_queued(
  roster: Roster,
  edit book: Book,
  edit journal: Journal,
  deadline: Moment,
) -> List<Notice> {
  claim every id: Text {
    if (old book).queued.has(id) {
      book.leads.get(id) is some(dealt) and is_dealt(roster, (old book).leads[id], dealt, deadline)
    } else {
      identical(book.leads.get(id), (old book).leads.get(id))
    }
  }

  spec in_order = (old book).leads.keys().filter(id => (old book).queued.has(id))
  claim is_dealt_in_turn(roster, book, in_order)
  claim announces_all(result, book, in_order)
  claim keeps_up(old journal, journal, old book, book)
  claim every notice in result { has_terms_of(journal, notice) }
  claim book.leads.keys() == (old book).leads.keys()

  var notices = List<Notice>()
  ids = book.ids_by_age(book.queued)
  for at, id in ids {
    invariant book.leads.keys() == (old book).leads.keys()

    // The leads dealt so far each had their turn, and `one_more_turn` adds the next.
    invariant is_dealt_in_turn(roster, book, ids[..at])
    invariant announces_all(notices, book, ids[..at])
    invariant keeps_up(old journal, journal, old book, book)
    invariant every notice in notices { has_terms_of(journal, notice) }
    invariant every other: Text {
      if ids[..at].has(other) {
        book.leads.get(other) is some(dealt)
          and is_dealt(roster, (old book).leads[other], dealt, deadline)
      } else {
        identical(book.leads.get(other), (old book).leads.get(other))
      }
    }

    spec before = book
    notices.push(deal_lead(roster, edit book, edit journal, id, deadline))
    proof one_more_turn(roster, before, book, ids[..at], id)
  }

  notices
}

fn deal_lead(
  roster: Roster,
  edit book: Book,
  edit journal: Journal,
  id: Str,
  deadline: Moment,
) -> Notice {
  spec queued = old book.leads[id]
  proved require book.queued.has(id)
  claim book.leads.get(id) is some(dealt) and is_dealt(roster, queued, dealt, deadline)
  claim book.is_after_put(old book, book.leads[id])
  claim announces(result, book.leads[id]) and has_terms_of(journal, result)
  claim keeps_up(old journal, journal, old book, book)
  claim every other: Text {
    other == id or journal.open.records_of(other) == (old journal).open.records_of(other)
  }

  claim if book.leads[id].status is :offered(offer) {
    is_furthest_behind(roster, old book.ledger, queued, offer.person)
      and has_true_figures(old book.ledger, queued.territory, offer)
  }

  offer = offer_for(roster, book.ledger, book.lead(id), deadline) else {
    book.set_status(id, :stalled)
    return :stalled(lead: id)
  }

  explanation = explain(book.lead(id), offer)
  notice = Notice.offered(lead: id, person: offer.person, deadline, explanation)
  book.set_status(id, :offered(offer))
  journal.record(:offered, book.lead(id), Terms { deadline, explanation })
  notice
}

// Returns none if nobody is eligible.
fn offer_for(roster: Roster, ledger: Ledger, lead: Lead, deadline: Moment) -> Offer? {
  claim (result is none) == nobody_may_take(roster, lead)
  claim if result is some(offer) {
    offer.deadline == deadline
      and is_furthest_behind(roster, ledger, lead, offer.person)
      and has_true_figures(ledger, lead.territory, offer)
      and is_among_eligible(roster, lead, offer)
      and is_in_turn_order(offer.line)
      and has_true_exclusions(roster, lead, offer.excluded)
      and is_shared_by_weight(offer.line, lead.value)
      and adds_up(offer.line, lead.value)
  }

  var candidates = List<Candidate>(), excluded = Map<Text, Exclusion>()
  members = roster.members(lead.territory)
  for at, person in members {
    invariant every candidate in candidates {
      may_take(roster, lead, candidate.person)
        and candidate.weight == roster.weight(lead.territory, candidate.person)
        and candidate.behind == behind(ledger, lead.territory, candidate.person)
    }

    invariant candidates.all_distinct(candidate => candidate.person)
    invariant every candidate in candidates { members[..at].has(candidate.person) }
    invariant every done in members[..at] {
      if may_take(roster, lead, done) {
        any candidate in candidates { candidate.person == done }
      }
    }

    invariant every other: Text {
      excluded.has(other) == (members[..at].has(other) and not may_take(roster, lead, other))
    }

    invariant every other, reason in excluded { is_true_of(roster, lead, other, reason) }

    if exclusion(roster, lead, person) is some(reason) {
      excluded[person] = reason
      continue
    }

    candidates.push(Candidate {
      person,
      weight: roster.weight(lead.territory, person),
      behind: ledger.totals_of(lead.territory, person).behind(),
    })
  }

  if candidates.is_empty() { return none }
  line = line_up(candidates, lead.value)
  Offer { person: line[0].person, deadline, line, excluded }
}

// Returns none if the person is eligible.
fn exclusion(roster: Roster, lead: Lead, person: Str) -> Exclusion? {
  claim (result is none) == may_take(roster, lead, person)
  claim if result is some(reason) { is_true_of(roster, lead, person, reason) }

  if roster.weight(lead.territory, person) == 0 { return :not_in_territory }
  if roster.is_away(person) { return :away }
  match try lead.passes.get(person) {
    :declined => :declined
    :missed_deadline => :missed_deadline
  }
}

// Tests a lead that was read from outside against the roster that came with it.
pub fn agrees_with_roster(roster: Roster, lead: Lead) -> Bool {
  claim result == is_current(roster, lead)

  match lead.status {
    :offered(offer) => exclusion(roster, lead, offer.person) is none
    :stalled =>
      roster.members(lead.territory).all(person => exclusion(roster, lead, person) is not none)
    :queued | :accepted(_) | :assigned(_) | :disqualified => true
  }
}

pub fn expire_overdue(edit book: Book, edit journal: Journal, now: Moment) -> List<Notice> {
  claim every id: Text {
    if (old book).leads.get(id) is some(was) and is_overdue(was, now) {
      book.leads.get(id) is some(lead) and is_passed_on(was, lead, :missed_deadline)
    } else {
      identical(book.leads.get(id), (old book).leads.get(id))
    }
  }

  claim book.leads.keys() == (old book).leads.keys()
  claim counts_misses(result, overdue_ids(old book, now), old book, old journal)
  claim keeps_up(old journal, journal, old book, book)

  var notices = List<Notice>()
  ids = book.oldest_first(book.overdue(now))
  prove ids == overdue_ids(book, now) by {
    filter_same(
      book.leads.keys(),
      id => ids.has(id),
      id => book.leads.get(id) is some(lead) and is_overdue(lead, now),
    )
  }

  for at, id in ids {
    invariant counts_misses(notices, ids[..at], old book, old journal)
    invariant every other: Text {
      journal.missed_in_a_row(other)
        == (old journal).missed_in_a_row(other) + misses_in(notices, other)
    }

    invariant keeps_up(old journal, journal, old book, book)
    invariant book.leads.keys() == (old book).leads.keys()
    invariant every other: Text {
      if ids[..at].has(other) {
        book.leads.get(other) is some(lead)
          and is_passed_on((old book).leads[other], lead, :missed_deadline)
      } else {
        identical(book.leads.get(other), (old book).leads.get(other))
      }
    }

    person: Text = book.lead(id).open_offer()?.person else panic("only an offer has a deadline")
    journal.record(:missed, book.lead(id))
    book.pass_on(id, person, :missed_deadline)
    notices.push(:expired(lead: id, person, missed_in_a_row: journal.missed_in_a_row(person)))
  }

  notices
}

// Queues the stalled leads that a person can now take.
pub fn wake_stalled(roster: Roster, edit book: Book, person: Str) {
  claim every id: Text {
    was = (old book).leads.get(id)
    wakes = was is some(lead) and lead.status is :stalled and may_take(roster, lead, person)
    is_requeued(was, book.leads.get(id), wakes)
  }

  claim book.leads.keys() == (old book).leads.keys()
  claim book.ledger.is_same((old book).ledger)

  ids = book.stalled.keys()
  for at, id in ids {
    invariant book.ledger.is_same((old book).ledger)
    invariant book.leads.keys() == (old book).leads.keys()
    invariant every other: Text {
      was = (old book).leads.get(other)
      wakes = ids[..at].has(other) and was is some(lead) and may_take(roster, lead, person)
      is_requeued(was, book.leads.get(other), wakes)
    }

    if exclusion(roster, book.lead(id), person) is none { book.set_status(id, :queued) }
  }
}

// Queues the leads on offer to a person that they can no longer take.
pub fn withdraw_offers(
  roster: Roster,
  edit book: Book,
  edit journal: Journal,
  person: Str,
) -> List<Notice> {
  claim every id: Text {
    was = (old book).leads.get(id)
    ends = was is some(lead) and is_on_offer_to(lead, person) and not may_take(roster, lead, person)
    is_requeued(was, book.leads.get(id), ends)
  }

  claim book.leads.keys() == (old book).leads.keys()
  claim keeps_up(old journal, journal, old book, book)

  var notices = List<Notice>()
  ids = book.oldest_first(book.on_offer_to(person))
  for at, id in ids {
    invariant keeps_up(old journal, journal, old book, book)
    invariant book.leads.keys() == (old book).leads.keys()
    invariant every other: Text {
      was = (old book).leads.get(other)
      ends = ids[..at].has(other) and was is some(lead) and not may_take(roster, lead, person)
      is_requeued(was, book.leads.get(other), ends)
    }

    if exclusion(roster, book.lead(id), person) is none { continue }
    journal.record(:withdrawn, book.lead(id))
    book.set_status(id, :queued)
    notices.push(:withdrawn(lead: id, person))
  }

  notices
}
