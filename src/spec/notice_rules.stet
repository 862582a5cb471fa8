// What a deal's notices have to say of its offers, stalls and misses. None of this runs.

import ../book { Book }
import ../journal { Journal }
import ../lead { Lead }
import ../notice { Notice }
import ../record { Record }

// There's a notice for each of these leads, in order, which says how it was dealt.
pub spec fn announces_all(notices: [Notice], book: Book, ids: [Text]) -> Bool {
  notices.size == ids.size and every at, id in ids {
    book.leads.get(id) is some(lead) and announces(notices[at], lead)
  }
}

pub spec fn announces(notice: Notice, lead: Lead) -> Bool {
  match notice {
    :offered(id, person, deadline, _) => {
      id == lead.id
        and lead.status is :offered(offer)
        and (offer.person, offer.deadline) == (person, deadline)
    }
    :stalled(id) => id == lead.id and lead.status is :stalled
    else => false
  }
}

// If this notice is of an offer, the lead's latest event has the same deadline and explanation.
pub spec fn has_terms_of(journal: Journal, notice: Notice) -> Bool {
  :offered(id, _, deadline, explanation) = notice else return true
  journal.open.records_of(id).last()?.terms is some(terms)
    and (terms.deadline, terms.explanation) == (deadline, explanation)
}

// How many offers a person has missed since they last accepted or declined one.
pub spec fn misses_in_a_row(records: [Record], person: Str) -> Int {
  last = records.last() else return 0
  earlier = misses_in_a_row(records[..records.size - 1], person)
  if last.person != person { return earlier }
  if last.kind is :accepted | :declined { return 0 }
  earlier + if last.kind is :missed { 1 } else { 0 }
}

// These are the notices that these leads' offers were missed, in order. Each counts on from the
// misses in a row that its person had before.
pub spec fn counts_misses(notices: [Notice], ids: [Text], before: Book, earlier: Journal) -> Bool {
  notices.size == ids.size and every at, notice in notices {
    notice is :expired(id, person, count)
      and id == ids[at]
      and before.leads.get(id)?.open_offer()?.person == person
      and count
        == misses_in_a_row(earlier.all_records(), person) + misses_in(notices[..at], person) + 1
  }
}

pub spec fn misses_in(notices: [Notice], person: Str) -> Int {
  notices.count(notice => notice is :expired(_, who, _) and who == person)
}
