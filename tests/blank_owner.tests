// An account owner's name that's empty or only white space.

import /dealer { NewLead }
import ./helpers { pair, report, start, story, window }

fn owned(id: Str, owner: Str) -> NewLead {
  NewLead { id, territory: "north", value: 900, account_owner: owner }
}

test "a lead can't be reported with a blank owner, and can then be reported without one" {
  var dealer = pair()
  expect dealer.add_lead(owned("L1", each("", " \t"))) fails
  expect dealer.lead("L1") is none

  report(edit dealer, "L1", 900)
  expect dealer.deal(start, window) is [:offered("L1", "ann", ..)]
}

test "a lead can't be assigned to a blank owner, and its offer stays open" {
  var dealer = pair()
  report(edit dealer, "L1", 900)
  _ = dealer.deal(start, window)
  expect dealer.assign("L1", "") fails
  expect dealer.lead("L1")?.open_offer()?.person == "ann"
  expect story(dealer, "L1") == "offered ann"
}
