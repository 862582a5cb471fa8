// How many offers in a row someone has missed, as the notices of a miss give it.

import /dealer { Dealer }
import ./helpers { offer, pair, start, window }

// Ann has accepted L0, so Bob is behind.
fn with_bob_behind() -> Dealer {
  var dealer = pair()
  offer(edit dealer, "L0", 1000)
  dealer.accept("L0", "ann", start)
  dealer
}

// Bob misses a new lead, and Ann accepts it. Returns the notice of the miss, in words.
fn bob_misses(edit dealer: Dealer, id: Str) -> Text {
  offer(edit dealer, id, 1000)
  notices = dealer.deal(start + window, window)
  dealer.accept(id, "ann", start + window)
  "{notices[0]}"
}

fn missed(lead: Str, person: Str, count: Int) -> Text {
  "{lead} is no longer on offer to {person}, who missed the deadline ({count} missed in a row)"
}

test "the count outlasts a close, time away and a restart, and a decline starts it again" {
  var dealer = with_bob_behind()
  expect bob_misses(edit dealer, "L1") == missed("L1", "bob", 1)
  expect bob_misses(edit dealer, "L2") == missed("L2", "bob", 2)

  dealer.close_period("Jan")
  for is_available in [false, true] { _ = dealer.set_available("bob", is_available) }
  dealer = Dealer.restore(dealer.save())
  expect bob_misses(edit dealer, "L3") == missed("L3", "bob", 3)

  offer(edit dealer, "L4", 1000)
  dealer.decline("L4", "bob")
  _ = dealer.deal(start, window)
  dealer.accept("L4", "ann", start)
  expect bob_misses(edit dealer, "L5") == missed("L5", "bob", 1)
}
