// Periods, histories, statements and entries, as the service sees them.

import /dealer { Dealer, NewLead }
import /src/event { Terms }
import /src/ledger { Totals }
import /src/statement { Entry }
import /src/turn { Amount }

const start = Moment.from_seconds(1_800_000_000)
const window = 30m

fn pair() -> Dealer {
  var dealer = Dealer.new()
  for person in ["ann", "bob"] { _ = dealer.set_weight("north", person, 1) }
  dealer
}

fn report(edit dealer: Dealer, id: Str, value: Int) {
  _ = dealer.add_lead(NewLead { id, territory: "north", value, account_owner: none })
}

fn offer(edit dealer: Dealer, id: Str, value: Int) {
  report(edit dealer, id, value)
  _ = dealer.deal(start, window)
}

fn units(whole: Int) -> Amount { i128(whole) * 1_000_000 }

fn totals(fair_share: Int = 0, credit: Int = 0, account_credit: Int = 0) -> Totals {
  Totals {
    fair_share: units(fair_share),
    credit: units(credit),
    account_credit: units(account_credit),
  }
}

fn story(dealer: Dealer, lead: Str) -> Text {
  events = dealer.history(lead) else panic("the lead was reported")
  events.map(event => "{event.kind.name} {event.person else "nobody"}").join(", ")
}

test "closed periods are listed oldest first, and survive a restart" {
  var dealer = pair()
  expect dealer.closed_periods().is_empty()
  for name in ["Jan", "Feb", "jan", " "] { dealer.close_period(name) }
  expect dealer.closed_periods() == ["Jan", "Feb", "jan", " "]
  expect Dealer.restore(dealer.save()).closed_periods() == ["Jan", "Feb", "jan", " "]
}

test "an empty or used name is refused" {
  var dealer = pair()
  dealer.close_period("Jan")
  expect dealer.close_period("Jan") fails :duplicate_period
  expect dealer.close_period("") fails :empty_period_name
  expect dealer.closed_periods() == ["Jan"]
}

test "closing ends no offer and moves nobody's turn" {
  var dealer = pair()
  offer(edit dealer, "L1", 600)
  before = dealer.standings("north")
  dealer.close_period("Jan")
  expect dealer.standings("north") == before and dealer.next_deadline() == start + window
  dealer.accept("L1", "ann", start)
}

// Ann declines L1, and Bob accepts it.
fn passed_to_bob() -> Dealer {
  var dealer = pair()
  offer(edit dealer, "L1", 1000)
  dealer.decline("L1", "ann")
  _ = dealer.deal(start + 1m, window)
  dealer.accept("L1", "bob", start + 2m)
  dealer
}

test "a history keeps an offer that has ended, with its deadline and its explanation" {
  dealer = passed_to_bob()
  expect story(dealer, "L1") == "offered ann, declined ann, offered bob, accepted bob"

  explanation = """
    ann was offered this lead, worth 1000, in a tie that went by name.
    - ann (weight 1) was level
    - bob (weight 1) was level
    """

  events = dealer.history("L1") else []
  expect events[0].terms == Terms { deadline: start + window, explanation }
  expect events[2].terms?.deadline == start + 1m + window
  expect events[1].terms is none and events[3].terms is none
}

// Ann's offer is overdue when Jan is closed, and then comes a deal.
fn overdue_at_the_close() -> Dealer {
  var dealer = pair()
  offer(edit dealer, "L1", 600)
  dealer.close_period("Jan")
  _ = dealer.deal(start + window + 5m, window)
  dealer
}

test "a missed deadline belongs to the period of the deal that ends the offer" {
  dealer = overdue_at_the_close()
  expect story(dealer, "L1") == "offered ann, missed ann, offered bob"
  expect (dealer.history("L1") else []).map(event => event.period else "open")
    == ["Jan", "open", "open"]
}

// L1 is offered to Ann, assigned to Cy and disqualified.
fn assigned_and_disqualified() -> Dealer {
  var dealer = pair()
  offer(edit dealer, "L1", 900)
  _ = dealer.assign("L1", "cy")
  _ = dealer.disqualify("L1")
  dealer
}

test "assigning withdraws someone else's offer, and accepts the owner's own" {
  var dealer = assigned_and_disqualified()
  expect story(dealer, "L1") == "offered ann, withdrawn ann, assigned cy, disqualified cy"
  offer(edit dealer, "L2", 100)
  _ = dealer.assign("L2", "ann")
  expect story(dealer, "L2") == "offered ann, accepted ann"
}

// Both decline L1. It's started again and offered to Ann, who goes away.
fn started_again() -> Dealer {
  var dealer = pair()
  offer(edit dealer, "L1", 200)
  for person in ["ann", "bob"] {
    dealer.decline("L1", person)
    _ = dealer.deal(start, window)
  }

  dealer.offer_again("L1")
  _ = dealer.deal(start, window)
  _ = dealer.set_available("ann", false)
  dealer
}

test "starting again on a stalled lead erases nothing" {
  expect story(started_again(), "L1")
    == "offered ann, declined ann, offered bob, declined bob, offered ann, withdrawn ann"
}

// Ann accepts L1, which is worth 0, and L2 is disqualified before any deal.
fn nothing_at_stake() -> Dealer {
  var dealer = pair()
  offer(edit dealer, "L1", 0)
  dealer.accept("L1", "ann", start)
  report(edit dealer, "L2", 50)
  _ = dealer.disqualify("L2")
  dealer
}

test "a lead that nobody held is disqualified with no person" {
  expect story(nothing_at_stake(), "L2") == "disqualified nobody"
}

test "a lead that was never reported has no history, and a queued one's is empty" {
  var dealer = pair()
  report(edit dealer, "L1", 100)
  expect dealer.history("L1") is some([]) and dealer.history("L2") is none
}

test "a person's entries have their own events, and those that changed their totals" {
  entries = passed_to_bob().entries("north", none, "bob")
  expect entries.all(entry => entry.lead == "L1" and entry.value == 1000)
  expect entries.map(entry => "{entry.kind.name} {entry.person else "nobody"}")
    == ["offered ann", "declined ann", "offered bob", "accepted bob"]
  expect entries.map(entry => entry.change)
    == [totals(500), totals(-500), totals(1000, 1000), totals()]
}

// Ann accepts L1, and Jan is closed.
fn sold_in_jan() -> Dealer {
  var dealer = pair()
  offer(edit dealer, "L1", 1000)
  dealer.accept("L1", "ann", start)
  dealer.close_period("Jan")
  dealer
}

test "a reversal is entered in this period, even for someone who has left" {
  var dealer = sold_in_jan()
  before = dealer.entries("north", "Jan", "bob")
  _ = dealer.set_weight("north", "bob", 0)
  _ = dealer.disqualify("L1")
  expect dealer.entries("north", "Jan", "bob") == before and before.size == 1
  expect dealer.entries("north", none, "bob")
    == [Entry { lead: "L1", value: 1000, kind: :disqualified, person: "ann", change: totals(-500) }]
}

test "a share of nothing in someone else's lead has no entry" {
  dealer = nothing_at_stake()
  expect dealer.entries("north", none, "bob").is_empty()
  expect dealer.entries("north", none, "ann").map(entry => entry.kind) == [:offered, :accepted]
}

test "an unknown period is refused" {
  dealer = sold_in_jan()
  expect dealer.entries("north", each("Mar", ""), "ann") fails :unknown_period
}
