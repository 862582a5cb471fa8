// Finding the leads that are stuck, and correcting their territories.

import /dealer { Dealer }
import /src/lead { Lead, Pass }
import /src/statement { Row, Tallies }
import ./helpers { offer, pair, report, start, story, tally, totals, units, window }

fn stalled_ids(dealer: Dealer) -> List<Text> { dealer.stalled_leads().map(lead => lead.id) }

test "leads that everyone missed are listed until they're started again or disqualified" {
  var dealer = pair()
  for id in ["L1", "L2"] { report(edit dealer, id, 100) }
  expect dealer.deal(start, window) is [:offered("L1", "ann", ..), :offered("L2", "bob", ..)]
  expect dealer.stalled_leads().is_empty()
  expect dealer.deal(start + 30m, window)[..2]
    == [:expired("L1", "ann", 1), :expired("L2", "bob", 1)]
  expect dealer.deal(start + 1h, window)
    == [:expired("L1", "bob", 2), :expired("L2", "ann", 2), :stalled("L1"), :stalled("L2")]

  if each(false, true) { dealer = Dealer.restore(dealer.save()) }
  passes = Map<Text, Pass>.of_pairs([("ann", :missed_deadline), ("bob", :missed_deadline)])
  expect dealer.stalled_leads() == [
    Lead { id: "L1", territory: "north", value: 100, status: :stalled, passes },
    Lead { id: "L2", territory: "north", value: 100, status: :stalled, passes },
  ]

  dealer.offer_again("L1")
  expect stalled_ids(dealer) == ["L2"]
  _ = dealer.disqualify("L2")
  expect dealer.stalled_leads().is_empty()
}

test "the list goes by age across territories, and not by id or by when a lead stalled" {
  var dealer = Dealer.new()
  for (territory, id) in [("west", "c"), ("east", "a"), ("west", "b")] {
    report(edit dealer, id, 100, territory)
  }

  expect dealer.stalled_leads().is_empty()
  _ = dealer.deal(start, window)
  dealer.offer_again("c")
  _ = dealer.deal(start, window)
  expect stalled_ids(dealer) == ["c", "a", "b"]
}

test "leads in a mistyped territory are corrected, and are dealt by their age" {
  var dealer = pair()
  report(edit dealer, "L1", 600, "North")
  report(edit dealer, "L2", 100, "North")
  expect dealer.deal(start, window) == [:stalled("L1"), :stalled("L2")]
  dealer.correct_territory("L1", "North")
  expect stalled_ids(dealer) == ["L1", "L2"]

  for id in ["L2", "L1"] { dealer.correct_territory(id, "north") }
  expect dealer.stalled_leads().is_empty()
  expect story(dealer, "L1") == "" and story(dealer, "L2") == ""
  expect dealer.deal(start, window) is [:offered("L1", "ann", ..), :offered("L2", "bob", ..)]

  territory = each("south", "north")
  expect dealer.correct_territory("L1", territory) fails :on_offer("ann")
  dealer.accept("L1", "ann", start)
  expect dealer.correct_territory("L1", territory) fails :already_owned("ann")
  expect dealer.correct_territory("L9", territory) fails :unknown_lead
  _ = dealer.disqualify("L2")
  expect dealer.correct_territory("L2", territory) fails :already_disqualified
}

// Ann and Cy work in the south, and Ann has declined L1 in the north.
fn declined_in_the_north() -> Dealer {
  var dealer = pair()
  for person in ["ann", "cy"] { _ = dealer.set_weight("south", person, 1) }
  _ = offer(edit dealer, "L1", 600)
  dealer.decline("L1", "ann")
  dealer
}

test "a lead keeps its passes in a new territory, and its earlier events stay in the old one" {
  var dealer = declined_in_the_north()
  dealer.correct_territory("L1", "south")
  expect dealer.deal(start, window) is [:offered("L1", "cy", _, explanation)] and explanation == """
    cy was offered this lead, worth 600, as the only eligible person.
    - cy (weight 1) was level
    - ann had declined it
    """

  dealer.accept("L1", "cy", start)
  dealer.correct_value("L1", 900)
  if each(false, true) { dealer = Dealer.restore(dealer.save()) }

  expect story(dealer, "L1") == "offered ann, declined ann, offered cy, accepted cy, corrected cy"
  expect dealer.standings("north").map(row => row.totals) == [totals(), totals()]
  expect dealer.statement("north", none) == [
    Row {
      person: "ann",
      added: totals(300, 600),
      taken_back: totals(300, 600),
      events: Tallies { offered: tally(1, 900), declined: tally(1, 900) },
    },
    Row { person: "bob", added: totals(300), taken_back: totals(300) },
  ]

  expect dealer.statement("south", none) == [
    Row {
      person: "cy",
      added: totals(900, 900),
      events: Tallies { offered: tally(1, 900), accepted: tally(1, 900), corrected: tally(1, 900) },
    },
  ]
}

test "a closed period reads the same after a lead has left its territory" {
  var dealer = declined_in_the_north()
  dealer.close_period("Jan")
  (rows, entries) = (dealer.statement("north", "Jan"), dealer.entries("north", "Jan", "ann"))
  dealer.correct_territory("L1", "south")
  _ = dealer.deal(start, window)

  restored = Dealer.restore(dealer.save())
  expect restored.statement("north", "Jan") == rows
    and restored.statement("south", "Jan").is_empty()
  expect restored.entries("north", "Jan", "ann") == entries
}

test "a lead that's corrected to another empty territory stalls again, with a new notice" {
  var dealer = pair()
  report(edit dealer, "L1", 600, "North")
  _ = dealer.deal(start, window)
  dealer.correct_territory("L1", "nrth")
  expect dealer.stalled_leads().is_empty()
  expect dealer.deal(start, window) == [:stalled("L1")]
  expect dealer.stalled_leads().map(lead => lead.territory) == ["nrth"]
}

test "a lead that's moved to another territory and straight back is queued, and stalls again" {
  var dealer = pair()
  _ = offer(edit dealer, "L1", 200)
  for person in ["ann", "bob"] {
    dealer.decline("L1", person)
    _ = dealer.deal(start, window)
  }

  expect stalled_ids(dealer) == ["L1"]
  for territory in ["south", "north"] { dealer.correct_territory("L1", territory) }
  expect dealer.stalled_leads().is_empty()
  expect dealer.offer_again("L1") fails :not_stalled

  expect dealer.deal(start, window) == [:stalled("L1")]
  passes = Map<Text, Pass>.of_pairs([("ann", :declined), ("bob", :declined)])
  expect dealer.stalled_leads()
    == [Lead { id: "L1", territory: "north", value: 200, status: :stalled, passes }]
  expect story(dealer, "L1") == "offered ann, declined ann, offered bob, declined bob"
}

test "a lead with a corrected territory and value is reversed just where it was credited" {
  var dealer = pair()
  _ = dealer.set_weight("south", "cy", 2)
  _ = dealer.set_weight("south", "dee", 1)
  _ = offer(edit dealer, "L1", 600)
  dealer.decline("L1", "ann")
  dealer.close_period("Jan")

  dealer.correct_territory("L1", "south")
  expect dealer.deal(start, window) is [:offered("L1", "cy", ..)]
  dealer.accept("L1", "cy", start)
  dealer.correct_value("L1", 900)
  expect dealer.standings("south").map(row => row.behind) == [units(-300), units(300)]

  _ = dealer.disqualify("L1")
  expect dealer.standings(each("north", "south")).map(row => row.totals) == [totals(), totals()]
  expect dealer.statement("north", "Jan")[0].events
    == Tallies { offered: tally(1, 600), declined: tally(1, 600) }
  expect dealer.statement("north", none).is_empty()
  expect dealer.statement("south", none)[1]
    == Row { person: "dee", added: totals(300), taken_back: totals(300) }
}
