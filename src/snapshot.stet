// The saved form of a dealer. It has no totals or indexes, which are worked out from the leads.

import bytes { Bytes }
import ./book { Book }
import ./lead { Lead }
import ./roster { Roster }

must only panic explicitly

// The leads are in the order that they arrived.
data Snapshot is Bytes { roster: Roster, leads: List<Lead> }

pub type BadSnapshot =
  // It's cut short or damaged, or isn't a snapshot.
  | unreadable
  | repeated_lead(id: Text)
  // The lead's shares don't add up to its value.
  | unbalanced_lead(id: Text)

BadSnapshot is Shown {
  fn text(self) -> Text {
    match self {
      :unreadable => "the bytes aren't a whole snapshot"
      :repeated_lead(id) => "the snapshot has lead {id} twice"
      :unbalanced_lead(id) => "the shares of lead {id} don't add up to its value"
    }
  }
}

pub fn write(roster: Roster, book: Book) -> List<u8> {
  bytes.encode(Snapshot { roster, leads: book.leads.values() })
}

pub fn parse(saved: [u8]) -> (Roster, Book) fails BadSnapshot {
  snapshot = bytes.try_decode<Snapshot>(saved) else fail :unreadable
  var book = Book.new()
  for lead in take snapshot.leads {
    if book.leads.has(lead.id) { fail :repeated_lead(lead.id) }
    if not lead.has_valid_shares() { fail :unbalanced_lead(lead.id) }
    book.put(lead)
  }

  (snapshot.roster, book)
}
