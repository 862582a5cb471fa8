// The saved form of a dealer. It has no totals or indexes, which are worked out from the leads.

import bytes { Bytes }
import ./book { Book }
import ./dealing { agrees_with_roster }
import ./lead { Lead }
import ./roster { Roster }
import ./rules { is_current }

must only panic explicitly

// The leads are in the order that they arrived.
data Snapshot is Bytes { roster: Roster, leads: List<Lead> }

pub type BadSnapshot =
  // It's cut short or damaged, or isn't a snapshot.
  | unreadable
  | repeated_lead(id: Text)
  // The lead's shares don't add up to its value.
  | unbalanced_lead(id: Text)
  // No deal could have made the lead's offer. For example, its holder isn't the first in its line.
  | impossible_offer(id: Text)
  // The lead is on offer to someone who isn't eligible, or is stalled though someone is.
  | at_odds_with_roster(id: Text)

BadSnapshot is Shown {
  fn text(self) -> Text {
    match self {
      :unreadable => "the bytes aren't a whole snapshot"
      :repeated_lead(id) => "the snapshot has lead {id} twice"
      :unbalanced_lead(id) => "the shares of lead {id} don't add up to its value"
      :impossible_offer(id) => "lead {id} has an offer that no deal could have made"
      :at_odds_with_roster(id) => "the status of lead {id} doesn't agree with the roster"
    }
  }
}

pub fn write(roster: Roster, book: Book) -> List<u8> {
  bytes.encode(Snapshot { roster, leads: book.leads.values() })
}

pub fn parse(saved: [u8]) -> (Roster, Book) fails BadSnapshot {
  claim if succeeds {
    every _, lead in result.1.leads { is_current(result.0, lead) }
  }

  snapshot = bytes.try_decode<Snapshot>(saved) else fail :unreadable
  var book = Book.new()
  for lead in take snapshot.leads {
    if book.leads.has(lead.id) { fail :repeated_lead(lead.id) }
    if not lead.has_valid_shares() { fail :unbalanced_lead(lead.id) }
    if not lead.has_valid_offer() { fail :impossible_offer(lead.id) }
    if not agrees_with_roster(snapshot.roster, lead) { fail :at_odds_with_roster(lead.id) }
    book.put(lead)
  }

  (snapshot.roster, book)
}
