// Makes offers, and ends the ones that time or the roster has overtaken.

import ./book { Book }
import ./explanation { explain }
import ./lead { Exclusion, Lead, Offer }
import ./ledger { Ledger }
import ./notice { Notice }
import ./roster { Roster }
import ./turn { Candidate, adds_up, line_up }

must only panic explicitly

pub fn deal_queued(roster: Roster, edit book: Book, deadline: Moment) -> List<Notice> {
  var notices = List<Notice>()
  ids = book.oldest_first(book.queued.keys())
  for id in ids { notices.push(deal_lead(roster, edit book, id, deadline)) }

  notices
}

fn deal_lead(roster: Roster, edit book: Book, id: Str, deadline: Moment) -> Notice {
  offer = offer_for(roster, book.ledger, book.lead(id), deadline) else {
    book.set_status(id, :stalled)
    return :stalled(lead: id)
  }

  explanation = explain(book.lead(id), offer)
  notice = Notice.offered(lead: id, person: offer.person, deadline, explanation)
  book.set_status(id, :offered(offer))
  notice
}

// Returns none if nobody is eligible.
fn offer_for(roster: Roster, ledger: Ledger, lead: Lead, deadline: Moment) -> Offer? {
  claim if result is some(offer) { adds_up(offer.line, lead.value) }

  var candidates = List<Candidate>(), excluded = Map<Text, Exclusion>()
  members = roster.members(lead.territory)
  for person in members {
    if exclusion(roster, lead, person) is some(reason) {
      excluded[person] = reason
      continue
    }

    candidates.push(Candidate {
      person,
      weight: roster.weight(lead.territory, person),
      behind: ledger.totals_of(lead.territory, person).behind(),
    })
  }

  if candidates.is_empty() { return none }
  line = line_up(candidates, lead.value)
  Offer { person: line[0].person, deadline, line, excluded }
}

// Returns none if the person is eligible.
fn exclusion(roster: Roster, lead: Lead, person: Str) -> Exclusion? {
  if roster.weight(lead.territory, person) == 0 { return :not_in_territory }
  if roster.is_away(person) { return :away }
  match try lead.passes.get(person) {
    :declined => :declined
    :missed_deadline => :missed_deadline
  }
}

pub fn expire_overdue(edit book: Book, now: Moment) -> List<Notice> {
  var notices = List<Notice>()
  ids = book.oldest_first(book.overdue(now))
  for id in ids {
    person: Text = book.lead(id).open_offer()?.person else panic("only an offer has a deadline")
    book.pass_on(id, person, :missed_deadline)
    notices.push(:expired(lead: id, person))
  }

  notices
}

// Queues the stalled leads that a person can now take.
pub fn wake_stalled(roster: Roster, edit book: Book, person: Str) {
  ids = book.stalled.keys()
  for id in ids {
    if exclusion(roster, book.lead(id), person) is none { book.set_status(id, :queued) }
  }
}

// Queues the leads on offer to a person that they can no longer take.
pub fn withdraw_offers(roster: Roster, edit book: Book, person: Str) -> List<Notice> {
  var notices = List<Notice>()
  ids = book.oldest_first(book.on_offer_to(person))
  for id in ids {
    if exclusion(roster, book.lead(id), person) is none { continue }
    book.set_status(id, :queued)
    notices.push(:withdrawn(lead: id, person))
  }

  notices
}
