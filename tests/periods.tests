// Periods, histories, statements and entries, as the service sees them.

import /dealer { Dealer, NewLead }

const start = Moment.from_seconds(1_800_000_000)
const window = 30m

fn pair() -> Dealer {
  var dealer = Dealer.new()
  for person in ["ann", "bob"] { _ = dealer.set_weight("north", person, 1) }
  dealer
}

fn report(edit dealer: Dealer, id: Str, value: Int) {
  _ = dealer.add_lead(NewLead { id, territory: "north", value, account_owner: none })
}

fn offer(edit dealer: Dealer, id: Str, value: Int) {
  report(edit dealer, id, value)
  _ = dealer.deal(start, window)
}

test "closed periods are listed oldest first, and survive a restart" {
  var dealer = pair()
  expect dealer.closed_periods().is_empty()
  for name in ["Jan", "Feb", "jan", " "] { dealer.close_period(name) }
  expect dealer.closed_periods() == ["Jan", "Feb", "jan", " "]
  expect Dealer.restore(dealer.save()).closed_periods() == ["Jan", "Feb", "jan", " "]
}

test "an empty or used name is refused" {
  var dealer = pair()
  dealer.close_period("Jan")
  expect dealer.close_period("Jan") fails :duplicate_period
  expect dealer.close_period("") fails :empty_period_name
  expect dealer.closed_periods() == ["Jan"]
}

test "closing ends no offer and moves nobody's turn" {
  var dealer = pair()
  offer(edit dealer, "L1", 600)
  before = dealer.standings("north")
  dealer.close_period("Jan")
  expect dealer.standings("north") == before and dealer.next_deadline() == start + window
  dealer.accept("L1", "ann", start)
}
