import ./lead { Offer }
import ./ledger { Totals }
import ./turn { Candidate, amount_of }

// An offer to Ann of a lead worth 100, of which she was due 75 and Bob 25.
fn offer() -> Offer {
  Offer {
    person: "ann",
    deadline: Moment.epoch(),
    line: [
      Candidate { person: "ann", weight: 3, behind: 0, share: amount_of(75) },
      Candidate { person: "bob", weight: 1, behind: 0, share: amount_of(25) },
    ],
    excluded: Map(),
  }
}

fn lead(id: Str, take status: Status) -> Lead {
  Lead { id, territory: "north", value: 100, status }
}

test "an offer is credited once, in its own territory" {
  var book = Book.new()
  book.put(lead("a", :offered(offer())))
  book.set_status("a", :accepted(offer()))
  expect book.ledger.totals_of("north", "ann")
    == Totals { fair_share: amount_of(75), credit: amount_of(100) }
  expect book.ledger.totals_of("north", "bob").behind() == amount_of(25)
  expect book.ledger.totals_of("south", "ann") == Totals {}
}

test "an offer that ends takes its credit and its shares with it" {
  var book = Book.new()
  book.put(lead("a", :offered(offer())))
  book.set_status("a", :queued)
  expect book.ledger.totals_of("north", each("ann", "bob")) == Totals {}
}

test "a lead is only in the index for its status" {
  var book = Book.new()
  book.put(lead("a", :queued))
  expect (book.queued.size, book.stalled.size, book.deadlines.size) == (1, 0, 0)
  book.set_status("a", :stalled)
  expect (book.queued.size, book.stalled.size, book.deadlines.size) == (0, 1, 0)
  book.set_status("a", :offered(offer()))
  expect (book.queued.size, book.stalled.size, book.deadlines.size) == (0, 0, 1)
  book.set_status("a", :accepted(offer()))
  expect (book.queued.size, book.stalled.size, book.deadlines.size) == (0, 0, 0)
}

test "a lead keeps its age when it changes" {
  var book = Book.new()
  for id in ["c", "a", "b"] { book.put(lead(id, :stalled)) }
  for id in ["b", "a", "c"] { book.set_status(id, :queued) }
  expect book.oldest_first(book.queued.keys()) == ["c", "a", "b"]
}
