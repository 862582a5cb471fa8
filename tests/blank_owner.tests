// An account owner's name that's empty or only white space.

import /dealer { Dealer }
import ./helpers { new_lead, offer, offered_to, pair, report, start, story, units, window }
import ./old_snapshots

test "a lead can't be reported with a blank owner, and can then be reported without one" {
  var dealer = pair()
  expect dealer.add_lead(new_lead("L1", 900, owner: each("", " \t"))) fails :blank_owner
  expect dealer.lead("L1") is none

  report(edit dealer, "L1", 900)
  expect dealer.deal(start, window) is [:offered("L1", "ann", ..)]
}

test "a lead can't be assigned to a blank owner, and its offer stays open" {
  var dealer = pair()
  report(edit dealer, "L1", 900)
  _ = dealer.deal(start, window)
  expect dealer.assign("L1", "") fails :blank_owner
  expect offered_to(dealer, "L1") == "ann"
  expect story(dealer, "L1") == "offered ann"
}

test "a blank owner comes before any other reason, and changes nothing" {
  var dealer = pair()
  _ = offer(edit dealer, "on offer", 100)
  for id in ["owned", "disqualified"] { _ = dealer.add_lead(new_lead(id, 900, owner: "bob")) }
  _ = dealer.disqualify("disqualified")
  before = dealer.save()

  id = each("unknown", "on offer", "owned", "disqualified")
  name = each("", " ", "\r\n", "\u{a0}", "\u{3000}\u{2003}", "\u{feff}\u{200b}")
  expect dealer.add_lead(new_lead(id, 900, owner: name)) fails :blank_owner
  expect dealer.assign(id, name) fails :blank_owner
  expect dealer.save() == before
}

test "any other name is an owner, just as it's given" {
  var dealer = pair()
  name = each(" ann", "ann\t", "anne", "-")
  _ = dealer.add_lead(new_lead("L1", 900, owner: name))
  report(edit dealer, "L2", 900)
  _ = dealer.assign("L2", name)
  expect dealer.lead(each("L1", "L2"))?.owner() == name
}

test "a rep with a blank name can accept a lead, though it can't be assigned to them" {
  var dealer = pair()
  _ = dealer.set_weight("north", "", 1)
  expect offer(edit dealer, "L1", 300) == ""
  expect dealer.assign("L1", "") fails :blank_owner
  dealer.accept("L1", "", start)
  expect dealer.standings("north").map(row => (row.person, row.behind))
    == [("", units(-200)), ("ann", units(100)), ("bob", units(100))]
}

test "a blank owner in an older snapshot keeps the lead" {
  var dealer = Dealer.restore(Dealer.restore(old_snapshots.with_blank_owner()).save())
  _ = dealer.set_weight("north", "ann", 1)
  expect dealer.deal(start, window).is_empty() and dealer.lead("L1")?.owner() == ""
  expect dealer.assign("L1", "ann") fails :already_owned("")
  dealer.correct_value("L1", 400)
  expect dealer.disqualify("L1") == [:disqualified(lead: "L1", person: "")]
}
