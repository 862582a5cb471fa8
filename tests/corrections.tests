// Correcting a lead's value, as the service sees it.

import /dealer { Dealer }
import /src/event { Correction, Event }
import /src/ledger { Totals }
import ./helpers { offer, pair, report, start, story, totals, units, window }

// Ann accepts L1.
fn sold(value: Int) -> Dealer {
  var dealer = pair()
  offer(edit dealer, "L1", value)
  dealer.accept("L1", "ann", start)
  dealer
}

fn all_totals(dealer: Dealer) -> List<Totals> { dealer.standings("north").map(row => row.totals) }

fn fair_shares(dealer: Dealer) -> List<Int> { all_totals(dealer).map(each => Int(each.fair_share)) }

test "an open offer is shared again at the weights that it had, and keeps its deadline" {
  var dealer = pair()
  offer(edit dealer, "L1", 600)
  _ = dealer.set_weight("north", "bob", 3)
  _ = dealer.set_weight("north", "cy", 1)
  dealer.correct_value("L1", 900)
  expect all_totals(dealer) == [totals(450, 900), totals(450), totals()]
  expect dealer.lead("L1")?.open_offer()?.person == "ann"
  expect dealer.next_deadline() == start + window

  dealer.decline("L1", "ann")
  expect all_totals(dealer) == [totals(), totals(), totals()]
  expect dealer.deal(start, window) is [:offered("L1", "bob", _, explanation)]
    and explanation.starts_with("bob was offered this lead, worth 900,")
  expect all_totals(dealer) == [totals(), totals(675, 900), totals(225)]
}

test "rounding doesn't build up over corrections, which survive a restart and reverse exactly" {
  var dealer = pair()
  _ = dealer.set_weight("north", "cy", 1)
  offer(edit dealer, "L1", 0)
  dealer.accept("L1", "ann", start)
  dealer.correct_value("L1", 100)
  expect fair_shares(dealer) == [33_333_334, 33_333_333, 33_333_333]
  dealer.correct_value("L1", 200)
  expect fair_shares(dealer) == [66_666_668, 66_666_666, 66_666_666]

  var restored = Dealer.restore(dealer.save())
  expect restored.standings("north") == dealer.standings("north")
  expect restored.history("L1") == dealer.history("L1")
  expect restored.statement("north", none) == dealer.statement("north", none)
  _ = restored.disqualify("L1")
  expect all_totals(restored) == [totals(), totals(), totals()]
}

test "a queued lead is corrected with no person, and keeps its place" {
  var dealer = pair()
  report(edit dealer, "L1", 50)
  report(edit dealer, "L2", 70)
  dealer.correct_value("L1", 80)
  correction = Correction { old_value: 50, new_value: 80 }
  expect dealer.history("L1") is some([event])
    and event == Event { kind: :corrected, person: none, period: none, terms: none, correction }
    and "{event}" == "corrected, from 50 to 80"
  expect dealer.statement("north", none).is_empty()

  expect dealer.deal(start, window) is [:offered("L1", "ann", ..), :offered("L2", "bob", ..)]
  expect dealer.standings("north")[0].behind == units(-5)
}

test "the same value, an unknown lead and a disqualified one change nothing" {
  var dealer = sold(300)
  before = dealer.save()
  dealer.correct_value("L1", 300)
  expect story(dealer, "L1") == "offered ann, accepted ann"
  expect dealer.correct_value("L9", 300) fails :unknown_lead
  expect dealer.save() == before

  _ = dealer.disqualify("L1")
  disqualified = dealer.save()
  expect dealer.correct_value("L1", each(300, 500)) fails :already_disqualified
  expect dealer.save() == disqualified
}

test "an explanation stays as it was given, through corrections and a restart" {
  var dealer = pair()
  offer(edit dealer, "L1", 600)
  given = dealer.explanation("L1")
  dealer.correct_value("L1", 900)
  dealer.accept("L1", "ann", start)
  dealer.correct_value("L1", 5)
  restored = Dealer.restore(dealer.save())
  expect restored.explanation("L1") == given
  expect (restored.history("L1") else [])[0].terms?.explanation == given
}

test "a correction reaches someone who has gone since the offer, and not someone who was away" {
  var dealer = pair()
  _ = dealer.set_weight("north", "cy", 1)
  _ = dealer.set_available("cy", false)
  offer(edit dealer, "L1", 100)
  _ = dealer.set_available("cy", true)
  if each(true, false) {
    _ = dealer.set_available("bob", false)
  } else {
    _ = dealer.set_weight("north", "bob", 0)
  }

  dealer.correct_value("L1", 800)
  expect all_totals(dealer) == [totals(400, 800), totals(400), totals()]
}

test "a share that falls as the value rises is taken back" {
  // Ann is behind, and her weight is so small that her share is just what's left by rounding.
  var dealer = pair()
  _ = dealer.set_weight("north", "bob", 2)
  offer(edit dealer, "L0", 300)
  for person in ["bob", "cy", "dee"] { _ = dealer.set_weight("north", person, 4_000_000_000) }
  offer(edit dealer, "L1", 3)
  dealer.close_period("Jan")

  dealer.correct_value("L1", 4)
  ann = dealer.statement("north", none)[0]
  expect ann.added == totals(credit: 1) and ann.taken_back == Totals { fair_share: 2 }
  expect dealer.entries("north", none, "ann").map(entry => entry.change)
    == [Totals { fair_share: -2, credit: units(1) }]
}

test "a lead can be corrected to the largest value and back" {
  var dealer = sold(0)
  for value in [Int.max_value(), 0, Int.max_value(), 0] { dealer.correct_value("L1", value) }
  expect all_totals(dealer) == [totals(), totals()]
  ann = Dealer.restore(dealer.save()).statement("north", none)[0]
  expect ann.added.credit == units(Int.max_value()) * 2 and ann.taken_back == ann.added
}
