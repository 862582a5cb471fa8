// Periods, histories, statements and entries, as the service sees them.

import /dealer { Dealer }
import /src/event { Event, Terms }
import /src/statement { Entry, Row, Tallies, Tally }
import ./helpers { offer, pair, report, start, story, tally, totals, units, window }
import ./old_snapshots

test "closed periods are listed oldest first, and survive a restart" {
  var dealer = pair()
  expect dealer.closed_periods().is_empty()
  for name in ["Jan", "Feb", "jan", " "] { dealer.close_period(name) }
  expect dealer.closed_periods() == ["Jan", "Feb", "jan", " "]
  expect Dealer.restore(dealer.save()).closed_periods() == ["Jan", "Feb", "jan", " "]
}

test "an empty or used name is refused" {
  var dealer = pair()
  dealer.close_period("Jan")
  expect dealer.close_period("Jan") fails :duplicate_period
  expect dealer.close_period("") fails :empty_period_name
  expect dealer.closed_periods() == ["Jan"]
}

test "closing ends no offer and moves nobody's turn" {
  var dealer = pair()
  _ = offer(edit dealer, "L1", 600)
  before = dealer.standings("north")
  dealer.close_period("Jan")
  expect dealer.standings("north") == before and dealer.next_deadline() == start + window
  dealer.accept("L1", "ann", start)
}

// Ann declines L1, and Bob accepts it.
fn passed_to_bob() -> Dealer {
  var dealer = pair()
  _ = offer(edit dealer, "L1", 1000)
  dealer.decline("L1", "ann")
  _ = dealer.deal(start + 1m, window)
  dealer.accept("L1", "bob", start + 2m)
  dealer
}

test "a history keeps an offer that has ended, with its deadline and its explanation" {
  dealer = passed_to_bob()
  expect story(dealer, "L1") == "offered ann, declined ann, offered bob, accepted bob"

  explanation = """
    ann was offered this lead, worth 1000, in a tie that went by name.
    - ann (weight 1) was level
    - bob (weight 1) was level
    """

  events = dealer.history("L1") else []
  expect events[0].terms == Terms { deadline: start + window, explanation }
  expect events[2].terms?.deadline == start + 1m + window
  expect events[1].terms is none and events[3].terms is none
}

// Ann's offer is overdue when Jan is closed, and then comes a deal.
fn overdue_at_the_close() -> Dealer {
  var dealer = pair()
  _ = offer(edit dealer, "L1", 600)
  dealer.close_period("Jan")
  _ = dealer.deal(start + window + 5m, window)
  dealer
}

test "a missed deadline belongs to the period of the deal that ends the offer" {
  dealer = overdue_at_the_close()
  expect story(dealer, "L1") == "offered ann, missed ann, offered bob"
  expect (dealer.history("L1") else []).map(event => event.period else "open")
    == ["Jan", "open", "open"]
}

// L1 is offered to Ann, assigned to Cy and disqualified.
fn assigned_and_disqualified() -> Dealer {
  var dealer = pair()
  _ = offer(edit dealer, "L1", 900)
  _ = dealer.assign("L1", "cy")
  _ = dealer.disqualify("L1")
  dealer
}

test "assigning withdraws someone else's offer, and accepts the owner's own" {
  var dealer = assigned_and_disqualified()
  expect story(dealer, "L1") == "offered ann, withdrawn ann, assigned cy, disqualified cy"
  _ = offer(edit dealer, "L2", 100)
  _ = dealer.assign("L2", "ann")
  expect story(dealer, "L2") == "offered ann, accepted ann"
}

// Both decline L1. It's started again and offered to Ann, who goes away.
fn started_again() -> Dealer {
  var dealer = pair()
  _ = offer(edit dealer, "L1", 200)
  for person in ["ann", "bob"] {
    dealer.decline("L1", person)
    _ = dealer.deal(start, window)
  }

  dealer.offer_again("L1")
  _ = dealer.deal(start, window)
  _ = dealer.set_available("ann", false)
  dealer
}

test "starting again on a stalled lead erases nothing" {
  expect story(started_again(), "L1")
    == "offered ann, declined ann, offered bob, declined bob, offered ann, withdrawn ann"
}

// Ann accepts L1, which is worth 0, and L2 is disqualified before any deal.
fn nothing_at_stake() -> Dealer {
  var dealer = pair()
  _ = offer(edit dealer, "L1", 0)
  dealer.accept("L1", "ann", start)
  report(edit dealer, "L2", 50)
  _ = dealer.disqualify("L2")
  dealer
}

test "a lead that nobody held is disqualified with no person" {
  expect story(nothing_at_stake(), "L2") == "disqualified nobody"
}

test "a lead that was never reported has no history, and a queued one's is empty" {
  var dealer = pair()
  report(edit dealer, "L1", 100)
  expect dealer.history("L1") is some([]) and dealer.history("L2") is none
}

test "a person's entries have their own events, and those that changed their totals" {
  entries = passed_to_bob().entries("north", none, "bob")
  expect entries.all(entry => entry.lead == "L1" and entry.value == 1000)
  expect entries.map(entry => "{entry.kind.name} {entry.person else "nobody"}")
    == ["offered ann", "declined ann", "offered bob", "accepted bob"]
  expect entries.map(entry => entry.change)
    == [totals(500), totals(-500), totals(1000, 1000), totals()]
}

// Ann accepts L1, and Jan is closed.
fn sold_in_jan() -> Dealer {
  var dealer = pair()
  _ = offer(edit dealer, "L1", 1000)
  dealer.accept("L1", "ann", start)
  dealer.close_period("Jan")
  dealer
}

test "a reversal is entered in this period, even for someone who has left" {
  var dealer = sold_in_jan()
  before = dealer.entries("north", "Jan", "bob")
  _ = dealer.set_weight("north", "bob", 0)
  _ = dealer.disqualify("L1")
  expect dealer.entries("north", "Jan", "bob") == before and before.size == 1
  expect dealer.entries("north", none, "bob")
    == [Entry { lead: "L1", value: 1000, kind: :disqualified, person: "ann", change: totals(-500) }]
}

test "a share of nothing in someone else's lead has no entry" {
  dealer = nothing_at_stake()
  expect dealer.entries("north", none, "bob").is_empty()
  expect dealer.entries("north", none, "ann").map(entry => entry.kind) == [:offered, :accepted]
}

test "an unknown period is refused" {
  dealer = sold_in_jan()
  expect dealer.entries("north", each("Mar", ""), "ann") fails :unknown_period
  expect dealer.statement("north", each("Mar", "")) fails :unknown_period
}

test "a territory that nobody works in has no rows" {
  expect sold_in_jan().statement("west", "Jan").is_empty()
}

test "a statement shows a decline, though everyone starts and ends level" {
  expect passed_to_bob().statement("north", none) == [
    Row {
      person: "ann",
      added: totals(500, 1000),
      taken_back: totals(500, 1000),
      events: Tallies { offered: tally(1, 1000), declined: tally(1, 1000) },
    },
    Row {
      person: "bob",
      added: totals(1500, 1000),
      taken_back: totals(500),
      events: Tallies { offered: tally(1, 1000), accepted: tally(1, 1000) },
    },
  ]
}

// The statement of a period in which Ann's earlier lead, worth 1,000, is disqualified.
fn reversal_rows() -> List<Row> {
  [
    Row {
      person: "ann",
      behind_at_start: units(-500),
      taken_back: totals(500, 1000),
      events: Tallies { disqualified: tally(1, 1000) },
    },
    Row { person: "bob", behind_at_start: units(500), taken_back: totals(500) },
  ]
}

test "this month's reversal of last month's lead shows in this month" {
  var dealer = sold_in_jan()
  at_the_close = dealer.statement("north", "Jan")
  expect at_the_close.map(row => row.behind_at_end) == [units(-500), units(500)]

  _ = dealer.set_weight("north", "bob", 0)
  _ = dealer.disqualify("L1")
  expect dealer.statement("north", "Jan") == at_the_close
  expect dealer.statement("north", none) == reversal_rows()

  dealer.close_period("Feb")
  expect dealer.statement("north", "Feb") == reversal_rows()
  expect dealer.statement("north", none).is_empty()
}

test "an offer that's overdue at the close is still credited in that period" {
  dealer = overdue_at_the_close()
  jan = dealer.statement("north", "Jan")
  expect jan[0].events == Tallies { offered: tally(1, 600) } and jan[0].behind_at_end == units(-300)

  open = dealer.statement("north", none)
  expect open[0].events == Tallies { missed: tally(1, 600) }
  expect open[1] == Row {
    person: "bob",
    behind_at_start: units(300),
    added: totals(600, 600),
    taken_back: totals(300),
    events: Tallies { offered: tally(1, 600) },
  }
}

test "an account's owner has a row, though they have no weight" {
  expect assigned_and_disqualified().statement("north", none)[2] == Row {
    person: "cy",
    added: totals(account_credit: 900),
    taken_back: totals(account_credit: 900),
    events: Tallies { assigned: tally(1, 900), disqualified: tally(1, 900) },
  }
}

test "a lead that's offered to someone twice counts twice" {
  expect started_again().statement("north", none)[0] == Row {
    person: "ann",
    added: totals(200, 400),
    taken_back: totals(200, 400),
    events: Tallies { offered: tally(2, 400), declined: tally(1, 200), withdrawn: tally(1, 200) },
  }
}

test "a count is enough for a row, and a weight isn't" {
  expect nothing_at_stake().statement("north", none)
    == [Row { person: "ann", events: Tallies { offered: tally(1, 0), accepted: tally(1, 0) } }]
}

test "leads of the largest value add up exactly, and survive a restart" {
  var dealer = pair()
  _ = dealer.set_available("bob", false)
  for id in ["L1", "L2", "L3"] { _ = offer(edit dealer, id, Int.max_value()) }
  rows = dealer.statement("north", none)
  expect rows[0].events.offered == Tally { count: 3, value: units(Int.max_value()) * 3 }
  expect Dealer.restore(dealer.save()).statement("north", none) == rows
}

test "an earlier version's totals are the starting figures, and later events are recorded" {
  var dealer = Dealer.restore(old_snapshots.sold_before_periods())
  expect dealer.closed_periods().is_empty() and dealer.history("L1") is some([])
  expect dealer.statement("north", none) == [
    Row { person: "ann", behind_at_start: units(-500), behind_at_end: units(-500) },
    Row { person: "bob", behind_at_start: units(500), behind_at_end: units(500) },
  ]

  _ = dealer.disqualify("L1")
  expect story(dealer, "L1") == "disqualified ann"
  expect dealer.statement("north", none) == reversal_rows()
  entries = dealer.entries("north", none, "bob")

  dealer.close_period("Jan")
  restored = Dealer.restore(dealer.save())
  expect restored.closed_periods() == ["Jan"]
  expect restored.history("L1") is some([
    Event {
      kind: :disqualified,
      person: some("ann"),
      period: some("Jan"),
      terms: none,
      correction: none,
    },
  ])
  expect restored.statement("north", "Jan") == reversal_rows()
  expect restored.entries("north", "Jan", "bob") == entries
}

test "an offer and an account credit from an earlier version are taken back as they were given" {
  var dealer = Dealer.restore(old_snapshots.on_offer_before_periods())

  // Cy is level, and nothing has happened to Cy in this period.
  expect dealer.statement("north", none).map(row => row.person) == ["ann", "bob"]
  _ = dealer.deal(start + window, window)
  _ = dealer.disqualify("L2")
  expect story(dealer, "L1") == "missed ann, offered bob"

  rows = dealer.statement("north", none)
  expect rows[..2] == overdue_at_the_close().statement("north", none)
  expect rows[2].taken_back == totals(account_credit: 70) and rows[2].added == totals()
}

test "events read as words" {
  events = assigned_and_disqualified().history("L1") else []
  expect events.map(event => "{event}") == [
    "offered to ann until 2027-01-15T08:30:00.000Z",
    "withdrawn from ann",
    "assigned to cy",
    "disqualified while with cy",
  ]

  expect nothing_at_stake().history("L2") is some([event]) and "{event}" == "disqualified"
}
