// How many offers in a row someone has missed, as the notices of a miss give it.

import /dealer { Dealer }
import ./helpers { from_hex, new_lead, offer, pair, report, start, window }

// Ann has accepted L0, so Bob is behind.
fn with_bob_behind() -> Dealer {
  var dealer = pair()
  _ = offer(edit dealer, "L0", 1000)
  dealer.accept("L0", "ann", start)
  dealer
}

// Bob misses a new lead, and Ann accepts it. Returns the notice of the miss, in words.
fn bob_misses(edit dealer: Dealer, id: Str) -> Text {
  _ = offer(edit dealer, id, 1000)
  notices = dealer.deal(start + window, window)
  dealer.accept(id, "ann", start + window)
  "{notices[0]}"
}

fn missed(lead: Str, person: Str, count: Int) -> Text {
  "{lead} is no longer on offer to {person}, who missed the deadline ({count} missed in a row)"
}

test "the count outlasts a close, time away and a restart, and a decline starts it again" {
  var dealer = with_bob_behind()
  expect bob_misses(edit dealer, "L1") == missed("L1", "bob", 1)
  expect bob_misses(edit dealer, "L2") == missed("L2", "bob", 2)

  dealer.close_period("Jan")
  for is_available in [false, true] { _ = dealer.set_available("bob", is_available) }
  dealer = Dealer.restore(dealer.save())
  expect bob_misses(edit dealer, "L3") == missed("L3", "bob", 3)

  _ = offer(edit dealer, "L4", 1000)
  dealer.decline("L4", "bob")
  _ = dealer.deal(start, window)
  dealer.accept("L4", "ann", start)
  expect bob_misses(edit dealer, "L5") == missed("L5", "bob", 1)
}

test "misses in one deal count in the order of their notices, in all territories" {
  var dealer = Dealer.new()
  for territory in ["north", "south"] { _ = dealer.set_weight(territory, "bob", 1) }
  report(edit dealer, "L1", 100)
  _ = dealer.deal(start, window)

  // The newer leads are due first, but notices go by age.
  _ = dealer.add_lead(new_lead("L2", 100, "south"))
  report(edit dealer, "L3", 100)
  _ = dealer.deal(start, 1m)
  expect dealer.deal(start + window, window)[..3]
    == [:expired("L1", "bob", 1), :expired("L2", "bob", 2), :expired("L3", "bob", 3)]
}

test "nothing but an acceptance or a decline of their own starts the count again" {
  var dealer = with_bob_behind()
  _ = bob_misses(edit dealer, "L1")
  _ = offer(edit dealer, "L2", 10)
  match each(0..7) {
    0 => _ = dealer.assign("L2", "ann")
    1 => _ = dealer.disqualify("L2")
    2 => dealer.correct_value("L2", 20)
    3 => for weight in [u32(0), 1] { _ = dealer.set_weight("north", "bob", weight) }
    4 => _ = dealer.add_lead(new_lead("X", 1, owner: "bob"))
    5 => expect dealer.accept("L2", "bob", start + window) fails :too_late(_)
    else => expect dealer.decline("L1", "bob") fails :already_owned(_)
  }

  _ = dealer.disqualify("L2") catch :already_disqualified {}
  expect bob_misses(edit dealer, "L3") == missed("L3", "bob", 2)
}

test "an acceptance starts the count again, as does being assigned a lead that's on offer to them" {
  var dealer = with_bob_behind()
  _ = bob_misses(edit dealer, "L1")
  _ = offer(edit dealer, "L2", 10)
  if each(true, false) { dealer.accept("L2", "bob", start) } else { _ = dealer.assign("L2", "bob") }
  if each(true, false) { dealer = Dealer.restore(dealer.save()) }
  expect bob_misses(edit dealer, "L3") == missed("L3", "bob", 1)
}

test "the misses in an older snapshot count" {
  // The version before counts wrote this after Bob had missed L1 in Jan, and again after it.
  hex = "534c4431aa23e6d884971726a52bbb42f4a208d5131915503b176194911da056d267eec13143a102"
    + "cc3917611b00e9a43543626f62456e6f727468c0c1f643626f62198403e082894b7fb21e00242cff"
    + "176506585d626f6220776173206f6666657265642074686973206c6561642c20776f727468203930"
    + "302c20617320746865206f6e6c7920656c696769626c6520706572736f6e2e0a2d20626f62202877"
    + "656967687420312920776173206c6576656c424c31c13143a102cc3917611b00e9a43543626f6245"
    + "6e6f727468c017b343626f62198403e0e0424c31822741b1d362456e6f7274686243626f620160a1"
    + "02df30b692434a616ea208d5131915503b176194911da056d267eec13143a102cc3917611b00e9a4"
    + "3543626f62456e6f727468c0c1f643626f62198403e082894b7fb21e0052e293176506585d626f62"
    + "20776173206f6666657265642074686973206c6561642c20776f727468203930302c206173207468"
    + "65206f6e6c7920656c696769626c6520706572736f6e2e0a2d20626f622028776569676874203129"
    + "20776173206c6576656c424c31c13143a102cc3917611b00e9a43543626f62456e6f727468c017b3"
    + "43626f62198403e0e0424c31a1051915d85d949160b0a4cd456e6f727468424c311984036243626f"
    + "62c001d6c0b33e"
  var dealer = from_hex(hex)
  _ = offer(edit dealer, "L2", 100)
  expect dealer.deal(start + window, window)[0] == :expired("L2", "bob", 3)
}
