// How many offers in a row someone has missed, as the notices of a miss give it.

import /dealer { Dealer }
import ./helpers { new_lead, offer, pair, report, start, window }
import ./old_snapshots

// Ann has accepted L0, so Bob is behind.
fn with_bob_behind() -> Dealer {
  var dealer = pair()
  _ = offer(edit dealer, "L0", 1000)
  dealer.accept("L0", "ann", start)
  dealer
}

// Bob misses a new lead, and Ann accepts it. Returns the notice of the miss, in words.
fn bob_misses(edit dealer: Dealer, id: Str) -> Text {
  _ = offer(edit dealer, id, 1000)
  notices = dealer.deal(start + window, window)
  dealer.accept(id, "ann", start + window)
  "{notices[0]}"
}

fn missed(lead: Str, person: Str, count: Int) -> Text {
  "{lead} is no longer on offer to {person}, who missed the deadline ({count} missed in a row)"
}

test "the count outlasts a close, time away and a restart, and a decline starts it again" {
  var dealer = with_bob_behind()
  expect bob_misses(edit dealer, "L1") == missed("L1", "bob", 1)
  expect bob_misses(edit dealer, "L2") == missed("L2", "bob", 2)

  dealer.close_period("Jan")
  for is_available in [false, true] { _ = dealer.set_available("bob", is_available) }
  dealer = Dealer.restore(dealer.save())
  expect bob_misses(edit dealer, "L3") == missed("L3", "bob", 3)

  _ = offer(edit dealer, "L4", 1000)
  dealer.decline("L4", "bob")
  _ = dealer.deal(start, window)
  dealer.accept("L4", "ann", start)
  expect bob_misses(edit dealer, "L5") == missed("L5", "bob", 1)
}

test "misses in one deal count in the order of their notices, in all territories" {
  var dealer = Dealer.new()
  for territory in ["north", "south"] { _ = dealer.set_weight(territory, "bob", 1) }
  report(edit dealer, "L1", 100)
  _ = dealer.deal(start, window)

  // The newer leads are due first, but notices go by age.
  _ = dealer.add_lead(new_lead("L2", 100, "south"))
  report(edit dealer, "L3", 100)
  _ = dealer.deal(start, 1m)
  expect dealer.deal(start + window, window)[..3]
    == [:expired("L1", "bob", 1), :expired("L2", "bob", 2), :expired("L3", "bob", 3)]
}

test "nothing but an acceptance or a decline of their own starts the count again" {
  var dealer = with_bob_behind()
  _ = bob_misses(edit dealer, "L1")
  _ = offer(edit dealer, "L2", 10)
  match each(0..7) {
    0 => _ = dealer.assign("L2", "ann")
    1 => _ = dealer.disqualify("L2")
    2 => dealer.correct_value("L2", 20)
    3 => for weight in [u32(0), 1] { _ = dealer.set_weight("north", "bob", weight) }
    4 => _ = dealer.add_lead(new_lead("X", 1, owner: "bob"))
    5 => expect dealer.accept("L2", "bob", start + window) fails :too_late(_)
    else => expect dealer.decline("L1", "bob") fails :already_owned(_)
  }

  _ = dealer.disqualify("L2") catch :already_disqualified {}
  expect bob_misses(edit dealer, "L3") == missed("L3", "bob", 2)
}

test "an acceptance starts the count again, as does being assigned a lead that's on offer to them" {
  var dealer = with_bob_behind()
  _ = bob_misses(edit dealer, "L1")
  _ = offer(edit dealer, "L2", 10)
  if each(true, false) { dealer.accept("L2", "bob", start) } else { _ = dealer.assign("L2", "bob") }
  if each(true, false) { dealer = Dealer.restore(dealer.save()) }
  expect bob_misses(edit dealer, "L3") == missed("L3", "bob", 1)
}

test "the misses in an older snapshot count" {
  var dealer = Dealer.restore(old_snapshots.with_uncounted_misses())
  _ = offer(edit dealer, "L2", 100)
  expect dealer.deal(start + window, window)[0] == :expired("L2", "bob", 3)
}
