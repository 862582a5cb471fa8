// Finding the leads that are stuck.

import /dealer { Dealer, NewLead }
import /src/lead { Lead, Pass }
import ./helpers { pair, report, start, window }

fn stalled_ids(dealer: Dealer) -> List<Text> { dealer.stalled_leads().map(lead => lead.id) }

fn report_in(edit dealer: Dealer, territory: Str, id: Str, value: Int) {
  _ = dealer.add_lead(NewLead { id, territory, value, account_owner: none })
}

test "leads that everyone missed are listed until they're started again or disqualified" {
  var dealer = pair()
  for id in ["L1", "L2"] { report(edit dealer, id, 100) }
  expect dealer.deal(start, window) is [:offered("L1", "ann", ..), :offered("L2", "bob", ..)]
  expect dealer.stalled_leads().is_empty()
  expect dealer.deal(start + 30m, window)[..2]
    == [:expired("L1", "ann", 1), :expired("L2", "bob", 1)]
  expect dealer.deal(start + 1h, window)
    == [:expired("L1", "bob", 2), :expired("L2", "ann", 2), :stalled("L1"), :stalled("L2")]

  if each(false, true) { dealer = Dealer.restore(dealer.save()) }
  passes = Map<Text, Pass>.of_pairs([("ann", :missed_deadline), ("bob", :missed_deadline)])
  expect dealer.stalled_leads() == [
    Lead { id: "L1", territory: "north", value: 100, status: :stalled, passes },
    Lead { id: "L2", territory: "north", value: 100, status: :stalled, passes },
  ]

  dealer.offer_again("L1")
  expect stalled_ids(dealer) == ["L2"]
  _ = dealer.disqualify("L2")
  expect dealer.stalled_leads().is_empty()
}

test "the list goes by age across territories, and not by id or by when a lead stalled" {
  var dealer = Dealer.new()
  for (territory, id) in [("west", "c"), ("east", "a"), ("west", "b")] {
    report_in(edit dealer, territory, id, 100)
  }

  expect dealer.stalled_leads().is_empty()
  _ = dealer.deal(start, window)
  dealer.offer_again("c")
  _ = dealer.deal(start, window)
  expect stalled_ids(dealer) == ["c", "a", "b"]
}
