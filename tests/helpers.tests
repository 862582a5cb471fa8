// Helpers for any test that calls the dealer as the service does.

import /dealer { Dealer, NewLead }
import /src/ledger { Totals }
import /src/roster { Weight }
import /src/statement { Tally }
import /src/turn { Amount, Value }

pub const start = Moment.from_seconds(1_800_000_000)
pub const window = 30m

// Returns a dealer with these people and weights in the north.
pub fn team(people: [(Str, Weight)]) -> Dealer {
  var dealer = Dealer.new()
  for (person, weight) in people { _ = dealer.set_weight("north", person, weight) }
  dealer
}

pub fn pair() -> Dealer { team([("ann", 1), ("bob", 1)]) }

pub fn new_lead(id: Str, value: Value, territory: Str = "north", owner: Str? = none) -> NewLead {
  NewLead { id, territory, value, account_owner: owner }
}

pub fn report(edit dealer: Dealer, id: Str, value: Value, territory: Str = "north") {
  _ = dealer.add_lead(new_lead(id, value, territory))
}

pub fn offered_to(dealer: Dealer, id: Str) -> Text? { dealer.lead(id)?.open_offer()?.person }

// Reports a lead and deals it, and returns who it was offered to.
pub fn offer(edit dealer: Dealer, id: Str, value: Value) -> Text? {
  report(edit dealer, id, value)
  _ = dealer.deal(start, window)
  offered_to(dealer, id)
}

// Deals a run of leads that are all accepted, and returns who got each. Their ids are "lead 0",
// "lead 1" and so on, following any that were sold before.
pub fn sell(edit dealer: Dealer, values: [Value]) -> List<Text> {
  var owners = List<Text>(), number = 0
  for value in values {
    while dealer.lead("lead {number}") is not none { number += 1 }
    id = "lead {number}"
    person = offer(edit dealer, id, value) else panic("someone is eligible")
    dealer.accept(id, person, start)
    owners.push(person)
  }

  owners
}

pub fn units(whole: Int) -> Amount { i128(whole) * 1_000_000 }

pub fn totals(fair_share: Int = 0, credit: Int = 0, account_credit: Int = 0) -> Totals {
  Totals {
    fair_share: units(fair_share),
    credit: units(credit),
    account_credit: units(account_credit),
  }
}

pub fn tally(count: Int, value: Int) -> Tally { Tally { count, value: units(value) } }

pub fn story(dealer: Dealer, lead: Str) -> Text {
  events = dealer.history(lead) else panic("the lead was reported")
  events.map(event => "{event.kind.name} {event.person else "nobody"}").join(", ")
}
