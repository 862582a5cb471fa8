// Correcting a lead's value, as the service sees it.

import /dealer { Dealer }
import /src/event { Correction, Event }
import /src/ledger { Totals }
import /src/statement { Entry, Row, Tallies }
import ./helpers {
  new_lead, offer, offered_to, pair, report, start, story, tally, totals, units, window,
}
import ./old_snapshots

// Ann accepts L1.
fn sold(value: Int) -> Dealer {
  var dealer = pair()
  _ = offer(edit dealer, "L1", value)
  dealer.accept("L1", "ann", start)
  dealer
}

fn all_totals(dealer: Dealer) -> List<Totals> { dealer.standings("north").map(row => row.totals) }

fn fair_shares(dealer: Dealer) -> List<Int> { all_totals(dealer).map(each => Int(each.fair_share)) }

test "an open offer is shared again at the weights that it had, and keeps its deadline" {
  var dealer = pair()
  _ = offer(edit dealer, "L1", 600)
  _ = dealer.set_weight("north", "bob", 3)
  _ = dealer.set_weight("north", "cy", 1)
  dealer.correct_value("L1", 900)
  expect all_totals(dealer) == [totals(450, 900), totals(450), totals()]
  expect offered_to(dealer, "L1") == "ann"
  expect dealer.next_deadline() == start + window

  dealer.decline("L1", "ann")
  expect all_totals(dealer) == [totals(), totals(), totals()]
  expect dealer.deal(start, window) is [:offered("L1", "bob", _, explanation)]
    and explanation.starts_with("bob was offered this lead, worth 900,")
  expect all_totals(dealer) == [totals(), totals(675, 900), totals(225)]
}

test "rounding doesn't build up over corrections, which survive a restart and reverse exactly" {
  var dealer = pair()
  _ = dealer.set_weight("north", "cy", 1)
  _ = offer(edit dealer, "L1", 0)
  dealer.accept("L1", "ann", start)
  dealer.correct_value("L1", 100)
  expect fair_shares(dealer) == [33_333_334, 33_333_333, 33_333_333]
  dealer.correct_value("L1", 200)
  expect fair_shares(dealer) == [66_666_668, 66_666_666, 66_666_666]

  var restored = Dealer.restore(dealer.save())
  expect restored.standings("north") == dealer.standings("north")
  expect restored.history("L1") == dealer.history("L1")
  expect restored.statement("north", none) == dealer.statement("north", none)
  _ = restored.disqualify("L1")
  expect all_totals(restored) == [totals(), totals(), totals()]
}

test "a queued lead is corrected with no person, and keeps its place" {
  var dealer = pair()
  report(edit dealer, "L1", 50)
  report(edit dealer, "L2", 70)
  dealer.correct_value("L1", 80)
  correction = Correction { old_value: 50, new_value: 80 }
  expect dealer.history("L1") is some([event])
    and event == Event { kind: :corrected, person: none, period: none, terms: none, correction }
    and "{event}" == "corrected, from 50 to 80"
  expect dealer.statement("north", none).is_empty()

  expect dealer.deal(start, window) is [:offered("L1", "ann", ..), :offered("L2", "bob", ..)]
  expect dealer.standings("north")[0].behind == units(-5)
}

test "the same value, an unknown lead and a disqualified one change nothing" {
  var dealer = sold(300)
  before = dealer.save()
  dealer.correct_value("L1", 300)
  expect story(dealer, "L1") == "offered ann, accepted ann"
  expect dealer.correct_value("L9", 300) fails :unknown_lead
  expect dealer.save() == before

  _ = dealer.disqualify("L1")
  disqualified = dealer.save()
  expect dealer.correct_value("L1", each(300, 500)) fails :already_disqualified
  expect dealer.save() == disqualified
}

test "an explanation stays as it was given, through corrections and a restart" {
  var dealer = pair()
  _ = offer(edit dealer, "L1", 600)
  given = dealer.explanation("L1")
  dealer.correct_value("L1", 900)
  dealer.accept("L1", "ann", start)
  dealer.correct_value("L1", 5)
  restored = Dealer.restore(dealer.save())
  expect restored.explanation("L1") == given
  expect (restored.history("L1") else [])[0].terms?.explanation == given
}

test "a correction reaches someone who has gone since the offer, and not someone who was away" {
  var dealer = pair()
  _ = dealer.set_weight("north", "cy", 1)
  _ = dealer.set_available("cy", false)
  _ = offer(edit dealer, "L1", 100)
  _ = dealer.set_available("cy", true)
  if each(true, false) {
    _ = dealer.set_available("bob", false)
  } else {
    _ = dealer.set_weight("north", "bob", 0)
  }

  dealer.correct_value("L1", 800)
  expect all_totals(dealer) == [totals(400, 800), totals(400), totals()]
}

test "a share that falls as the value rises is taken back" {
  // Ann is behind, and her weight is so small that her share is just what's left by rounding.
  var dealer = pair()
  _ = dealer.set_weight("north", "bob", 2)
  _ = offer(edit dealer, "L0", 300)
  for person in ["bob", "cy", "dee"] { _ = dealer.set_weight("north", person, 4_000_000_000) }
  _ = offer(edit dealer, "L1", 3)
  dealer.close_period("Jan")

  dealer.correct_value("L1", 4)
  ann = dealer.statement("north", none)[0]
  expect ann.added == totals(credit: 1) and ann.taken_back == Totals { fair_share: 2 }
  expect dealer.entries("north", none, "ann").map(entry => entry.change)
    == [Totals { fair_share: -2, credit: units(1) }]
}

test "a lead can be corrected to the largest value and back" {
  var dealer = sold(0)
  for value in [Int.max_value(), 0, Int.max_value(), 0] { dealer.correct_value("L1", value) }
  expect all_totals(dealer) == [totals(), totals()]
  ann = Dealer.restore(dealer.save()).statement("north", none)[0]
  expect ann.added.credit == units(Int.max_value()) * 2 and ann.taken_back == ann.added
}

test "a late retry of a value's correction undoes a newer one" {
  var dealer = sold(1000)
  for value in [120_000, 12_000, 120_000] { dealer.correct_value("L1", value) }
  expect (dealer.history("L1") else []).filter_map(event => event.correction?.new_value)
    == [120_000, 12_000, 120_000]
  expect dealer.standings("north").map(row => row.behind) == [units(-60_000), units(60_000)]

  ann = dealer.statement("north", none)[0]
  expect ann.added.credit == units(228_000) and ann.taken_back.credit == units(108_000)
  once = tally(1, 120_000)
  expect ann.events == Tallies { offered: once, accepted: once, corrected: tally(3, 360_000) }
}

test "a typo no longer inflates what a rep seems to have been given" {
  var dealer = sold(100_000)
  dealer.correct_value("L1", 1000)
  expect all_totals(dealer) == [totals(500, 1000), totals(500)]
  expect story(dealer, "L1") == "offered ann, accepted ann, corrected ann"
  expect dealer.history("L1") is some([_, _, event])
    and "{event}" == "corrected while with ann, from 100000 to 1000"

  once = tally(1, 1000)
  expect dealer.statement("north", none) == [
    Row {
      person: "ann",
      behind_at_end: units(-500),
      added: totals(50_000, 100_000),
      taken_back: totals(49_500, 99_000),
      events: Tallies { offered: once, accepted: once, corrected: once },
    },
    Row {
      person: "bob",
      behind_at_end: units(500),
      added: totals(50_000),
      taken_back: totals(49_500),
    },
  ]

  expect dealer.entries("north", none, "bob") == [
    Entry { lead: "L1", value: 1000, kind: :offered, person: "ann", change: totals(50_000) },
    Entry { lead: "L1", value: 1000, kind: :corrected, person: "ann", change: totals(-49_500) },
  ]
}

test "correcting an owned account's lead changes just its owner's account credit" {
  var dealer = pair()
  _ = dealer.add_lead(new_lead("L1", 900, owner: "cy"))
  dealer.correct_value("L1", 400)
  expect dealer.statement("north", none) == [
    Row {
      person: "cy",
      added: totals(account_credit: 900),
      taken_back: totals(account_credit: 500),
      events: Tallies { assigned: tally(1, 400), corrected: tally(1, 400) },
    },
  ]
}

test "a stalled lead stays stalled, and those who let it go are shown its new value" {
  var dealer = pair()
  _ = offer(edit dealer, "L1", 200)
  for person in ["ann", "bob"] {
    dealer.decline("L1", person)
    _ = dealer.deal(start, window)
  }

  dealer.correct_value("L1", 20)
  expect dealer.lead("L1")?.status is some(:stalled)
  expect dealer.deal(start, window).is_empty()

  row = dealer.statement("north", none)[each(0, 1)]
  expect row.added.credit == units(200) and row.taken_back.credit == units(200)
  expect row.events == Tallies { offered: tally(1, 20), declined: tally(1, 20) }
}

test "a closed period keeps the value that a lead had at the close" {
  var dealer = sold(100_000)
  at_the_close = each(100_000, 10_000)
  dealer.correct_value("L1", at_the_close)
  rows = dealer.statement("north", none)
  entries = dealer.entries("north", none, "ann")
  dealer.close_period("Jan")

  for value in [2000, 1000] { dealer.correct_value("L1", value) }
  if each(true, false) { dealer = Dealer.restore(dealer.save()) }
  expect dealer.statement("north", "Jan") == rows
    and rows[0].events.offered == tally(1, at_the_close)
  expect dealer.entries("north", "Jan", "ann") == entries

  ann = dealer.statement("north", none)[0]
  expect ann.events == Tallies { corrected: tally(2, 2000) }
  expect ann.taken_back.credit == units(at_the_close - 1000)
}

test "a lead from the version before corrections can be corrected" {
  var dealer = Dealer.restore(old_snapshots.sold_before_value_corrections())
  jan = dealer.statement("north", "Jan")
  dealer.correct_value("L1", 400)

  restored = Dealer.restore(dealer.save())
  expect all_totals(restored) == [totals(200, 400), totals(200)]
  expect story(restored, "L1") == "offered ann, accepted ann, corrected ann"
  expect restored.statement("north", "Jan") == jan and jan[0].events.offered == tally(1, 1000)
  expect restored.statement("north", none)[0].events
    == Tallies { accepted: tally(1, 400), corrected: tally(1, 400) }
}

test "a lead from before there were histories can be corrected, and keeps its explanation" {
  var dealer = Dealer.restore(old_snapshots.sold_before_periods())
  dealer.correct_value("L1", 400)

  restored = Dealer.restore(dealer.save())
  expect story(restored, "L1") == "corrected ann"
  expect restored.explanation("L1") is some(text) and text.contains("worth 1000,")
  expect restored.statement("north", none)[0] == Row {
    person: "ann",
    behind_at_start: units(-500),
    behind_at_end: units(-200),
    taken_back: totals(300, 600),
    events: Tallies { corrected: tally(1, 400) },
  }
}
