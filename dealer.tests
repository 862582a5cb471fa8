// Dealing, answering, assigning and disqualifying. The dealer's other jobs each have a file in
// tests/.

import ./tests/helpers { new_lead, offer, offered_to, pair, report, sell, start, team, window }

test "turns follow the weights, even when leads are only counted" {
  var dealer = team([("ann", 3), ("bob", 2), ("cy", 1)])
  owners = sell(edit dealer, List.filled(600, each(1, 5000)))
  expect ["ann", "bob", "cy"].map(name => owners.count(owner => owner == name)) == [300, 200, 100]
}

test "one large lead is made up for by several small ones" {
  var dealer = pair()
  expect sell(edit dealer, [900, 300, 300, 300, 300]) == ["ann", "bob", "bob", "bob", "ann"]
}

test "a burst of leads is spread out before anyone has answered" {
  var dealer = pair()
  for id in ["b", "a"] { report(edit dealer, id, 100) }
  expect dealer.deal(start, window).map(notice => "{notice}") == [
    "b is offered to ann until 2027-01-15T08:30:00.000Z",
    "a is offered to bob until 2027-01-15T08:30:00.000Z",
  ]

  expect dealer.deal(start, window).is_empty()
}

test "each territory has its own turns" {
  var dealer = pair()
  for person in ["ann", "bob"] { _ = dealer.set_weight("south", person, 1) }
  report(edit dealer, "a", 9000, "south")
  expect offer(edit dealer, "b", 100) == "ann" and offered_to(dealer, "a") == "ann"
}

test "someone back from vacation has no backlog to claim" {
  var dealer = pair()
  _ = dealer.set_available("bob", false)
  expect sell(edit dealer, [500, 500, 500]) == ["ann", "ann", "ann"]
  _ = dealer.set_available("bob", true)
  expect sell(edit dealer, [500, 500, 500, 500]) == ["ann", "bob", "ann", "bob"]
}

test "a claim from before a vacation is still there after it" {
  var dealer = pair()
  expect sell(edit dealer, [1000]) == ["ann"]
  _ = dealer.set_available("bob", false)
  _ = sell(edit dealer, [700, 700])
  _ = dealer.set_available("bob", true)
  expect sell(edit dealer, [500, 500, 500]) == ["bob", "bob", "ann"]
}

test "a newcomer has no claim on earlier leads" {
  var dealer = pair()
  _ = sell(edit dealer, [800, 800])
  _ = dealer.set_weight("north", "cy", 1)
  expect sell(edit dealer, [300, 300, 300]) == ["ann", "bob", "cy"]
}

test "a lead that nobody can take is reported once" {
  var dealer = Dealer.new()
  report(edit dealer, "a", 100)
  expect dealer.deal(start, window) == [:stalled(lead: "a")]
  expect dealer.deal(start, window).is_empty()
}

test "only the person with the offer can accept it, once, before the deadline" {
  var dealer = pair()
  report(edit dealer, "a", 100)
  expect dealer.accept("a", "ann", start) fails :no_open_offer
  _ = dealer.deal(start, window)
  expect dealer.accept("b", "ann", start) fails :unknown_lead
  expect dealer.accept("a", "bob", start) fails :no_open_offer
  expect dealer.accept("a", "ann", start + window) fails :too_late(_)
  dealer.accept("a", "ann", start + window - 1us)
  expect dealer.accept("a", each("ann", "bob"), start) fails :already_owned("ann")
}

test "a lead that's reported twice is dealt once" {
  var dealer = pair()
  expect offer(edit dealer, "a", 100) == "ann"
  expect report(edit dealer, "a", 200) fails :duplicate_lead
  expect dealer.deal(start, window).is_empty() and dealer.lead("a")?.value == 100
}

test "a declined lead goes to the next in line, and the decliner keeps their place" {
  var dealer = team([("ann", 1), ("bob", 1), ("cy", 1)])
  expect offer(edit dealer, "a", 600) == "ann"
  expect dealer.decline("a", "bob") fails :no_open_offer
  dealer.decline("a", "ann")
  expect dealer.accept("a", "ann", start) fails :no_open_offer
  _ = dealer.deal(start, window)
  expect offered_to(dealer, "a") == "bob"

  // Only Bob and Cy had shares in it, so Cy is behind, Ann is level and Bob is ahead.
  expect sell(edit dealer, [450, 450]) == ["cy", "ann"]
}

test "declining lead after lead builds up no claim" {
  var dealer = pair()
  for id in ["a", "b", "c"] {
    expect offer(edit dealer, id, 500) == "ann"
    dealer.decline(id, "ann")
    _ = dealer.deal(start, window)
  }

  expect sell(edit dealer, [500, 500]) == ["ann", "bob"]
}

test "an offer moves on at its deadline, and not before" {
  var dealer = pair()
  expect dealer.next_deadline() is none
  expect offer(edit dealer, "a", 100) == "ann" and dealer.next_deadline() == start + window
  expect dealer.deal(each(start - 24h, start + window - 1us), window).is_empty()
  expect dealer.deal(start + window, 1h) is [
    :expired(lead: "a", person: "ann", missed_in_a_row: 1),
    :offered(lead: "a", person: "bob", ..),
  ]
  expect dealer.next_deadline() == start + window + 1h

  // An answer that was held up on its way can't take the lead from Bob.
  expect dealer.accept("a", "ann", start) fails :no_open_offer
}

test "after a long outage, the next person still gets their whole time to answer" {
  var dealer = team([("ann", 1), ("bob", 1), ("cy", 1)])
  _ = offer(edit dealer, "a", 100)
  _ = dealer.deal(start + 1000h, window)
  expect offered_to(dealer, "a") == "bob" and dealer.next_deadline() == start + 1000h + window
}

test "a deal with the clock far ahead leaves a far deadline, until its holder goes away" {
  var dealer = pair()
  expect offer(edit dealer, "L1", 100) == "ann"
  far = start + 24h * 365
  expect dealer.deal(far, window) is [:expired("L1", "ann", 1), :offered("L1", "bob", until, _)]
    and until == far + window

  expect dealer.accept("L1", "ann", start + 10m) fails :no_open_offer
  expect dealer.deal(start + 1h, window).is_empty()

  expect dealer.set_available("bob", false) == [:withdrawn(lead: "L1", person: "bob")]
  expect dealer.set_available("bob", true).is_empty()
  expect dealer.deal(start + 1h, window) is [:offered("L1", "bob", deadline, explanation)]
    and deadline == start + 1h + window
    and explanation.contains("as the only eligible person")
}

test "an offer can last from the first date to the last" {
  var dealer = pair()
  first = Moment.checked_from_micros(-(1 << 59)) else panic("it's the first date")
  report(edit dealer, "a", 100)
  _ = dealer.deal(first, 1us * (1 << 60))
  expect dealer.next_deadline()?.micros() == 1 << 59
}

test "a lead that everyone let go waits until it's offered again" {
  var dealer = pair()
  _ = offer(edit dealer, "a", 100)
  expect dealer.offer_again("a") fails :not_stalled
  expect dealer.offer_again("b") fails :unknown_lead
  _ = dealer.deal(start + window, window)
  dealer.decline("a", "bob")
  expect dealer.deal(start + window, window) == [:stalled(lead: "a")]

  dealer.offer_again("a")
  _ = dealer.deal(start + window, window)
  expect offered_to(dealer, "a") == "ann"
}

test "going away withdraws an open offer, which doesn't count as letting it go" {
  var dealer = team([("ann", 1)])
  expect offer(edit dealer, "a", 100) == "ann"
  expect dealer.set_available("ann", false) == [:withdrawn(lead: "a", person: "ann")]
  expect dealer.accept("a", "ann", start) fails :no_open_offer
  expect dealer.deal(start, window) == [:stalled(lead: "a")]

  _ = dealer.set_available("ann", true)
  expect dealer.deal(start, window) is [:offered(lead: "a", person: "ann", ..)]
}

test "reporting a misspelled name away succeeds, and takes nobody out of the turns" {
  var dealer = pair()
  expect dealer.set_available("Ann", false).is_empty()
  expect offer(edit dealer, "L1", 100) == "ann"
  expect dealer.standings("north").map(row => (row.person, row.is_away))
    == [("ann", false), ("bob", false)]
}

test "leaving a territory only withdraws the offers there, and a new weight withdraws none" {
  var dealer = pair()
  _ = dealer.set_weight("south", "ann", 1)
  report(edit dealer, "a", 100, "south")
  expect offer(edit dealer, "b", 100) == "ann"
  expect dealer.set_weight("north", "ann", 7).is_empty()
  expect dealer.set_weight("north", "ann", 0) == [:withdrawn(lead: "b", person: "ann")]
  _ = dealer.deal(start, window)
  expect offered_to(dealer, "a") == "ann" and offered_to(dealer, "b") == "bob"
}

test "leads that piled up are shared by everyone who is back before the next deal" {
  var dealer = Dealer.new()
  for id in ["a", "b"] { expect offer(edit dealer, id, 100) is none }
  for person in ["ann", "bob"] { _ = dealer.set_weight("north", person, 1) }
  _ = dealer.deal(start, window)
  expect offered_to(dealer, "a") == "ann" and offered_to(dealer, "b") == "bob"
}

test "a day off doesn't bring back a lead that was declined" {
  var dealer = team([("ann", 1)])
  _ = offer(edit dealer, "a", 100)
  dealer.decline("a", "ann")
  _ = dealer.deal(start, window)
  for is_available in [false, true] { _ = dealer.set_available("ann", is_available) }
  expect dealer.deal(start, window).is_empty()
}

test "a lead from an owned account goes to its owner, and uses nobody's turn" {
  var dealer = pair()
  owner = each("ann", "someone in no territory")
  expect dealer.add_lead(new_lead("a", 9000, owner: owner))
    == [:assigned(lead: "a", owner, is_away: false)]
  expect dealer.deal(start, window).is_empty() and dealer.lead("a")?.owner() == owner
  expect sell(edit dealer, [100, 100]) == ["ann", "bob"]
}

test "an owner who is away still gets the lead, and the notice says so" {
  var dealer = pair()
  _ = dealer.set_available("bob", false)
  expect dealer.add_lead(new_lead("a", 100, owner: "bob")).map(notice => "{notice}")
    == ["a goes to bob, who owns the account but is away"]
}

test "an owner who is found later takes the lead from whoever had the offer" {
  var dealer = pair()
  expect offer(edit dealer, "a", 100) == "ann"
  expect dealer.assign("a", "bob")
    == [:withdrawn(lead: "a", person: "ann"), :assigned(lead: "a", owner: "bob", is_away: false)]
  expect dealer.accept("a", "ann", start) fails :already_owned("bob")
  expect dealer.assign("a", "ann") fails :already_owned("bob")
  expect sell(edit dealer, [100]) == ["ann"]
}

test "assigning a lead to the person who has it by turn doesn't give them a free turn" {
  var dealer = pair()
  expect offer(edit dealer, "a", 100) == "ann"
  expect dealer.assign("a", "ann") == [:assigned(lead: "a", owner: "ann", is_away: false)]
  expect dealer.assign("a", "ann") fails :already_owned("ann")
  expect sell(edit dealer, [100]) == ["bob"]
}

test "the standings show everyone with a weight or a record" {
  var dealer = team([("cy", 1), ("ann", 3)])
  expect sell(edit dealer, [1000]) == ["ann"]
  _ = dealer.add_lead(new_lead("b", 50, owner: "bob"))
  _ = dealer.set_weight("north", "ann", 0)
  _ = dealer.set_available("cy", false)

  rows = dealer.standings("north")
  expect rows.map(row => (row.person, row.weight, row.is_away, row.behind / 1_000_000))
    == [("ann", 0, false, -250), ("bob", 0, false, 0), ("cy", 1, true, 250)]
  expect rows.map(row => row.totals) == [
    ledger.Totals { fair_share: 750_000_000, credit: 1_000_000_000 },
    ledger.Totals { account_credit: 50_000_000 },
    ledger.Totals { fair_share: 250_000_000 },
  ]

  expect dealer.standings("south").is_empty()
}

test "a worthless lead gives its owner their turn back" {
  var dealer = pair()
  expect sell(edit dealer, [5000, 100]) == ["ann", "bob"]
  expect dealer.disqualify("lead 0") == [:disqualified(lead: "lead 0", person: "ann")]
  expect sell(edit dealer, [100]) == ["ann"]
}

test "a reversal is exact after the team has changed" {
  var dealer = team([("ann", 1), ("bob", 2), ("cy", 4)])
  _ = sell(edit dealer, [1000])
  before = dealer.standings("north").map(row => row.totals)
  _ = sell(edit dealer, [333])
  _ = dealer.set_weight("north", "ann", 9)
  _ = dealer.set_weight("north", "bob", 0)
  _ = dealer.set_available("cy", false)
  _ = dealer.disqualify("lead 1")
  expect dealer.standings("north").map(row => row.totals) == before

  expect dealer.disqualify("lead 1") fails :already_disqualified
  expect dealer.standings("north").map(row => row.totals) == before
}

test "a lead can be disqualified at any stage, and stays closed" {
  var dealer = pair()
  before = dealer.standings("north")
  match each("queued", "stalled", "offered", "assigned") {
    "queued" => report(edit dealer, "a", 100)
    "stalled" => {
      report(edit dealer, "a", 100, "west")
      _ = dealer.deal(start, window)
    }
    "offered" => _ = offer(edit dealer, "a", 100)
    else => _ = dealer.add_lead(new_lead("a", 100, owner: "cy"))
  }

  _ = dealer.disqualify("a")
  _ = dealer.set_weight("west", "ann", 1)
  expect dealer.deal(start + window, window).is_empty() and dealer.standings("north") == before
  expect dealer.accept("a", "ann", start) fails :already_disqualified
  expect dealer.assign("a", "ann") fails :already_disqualified
  expect dealer.offer_again("a") fails :already_disqualified
  expect report(edit dealer, "a", 100) fails :duplicate_lead
  expect dealer.disqualify("b") fails :unknown_lead
}

test "an offer explains itself, and the explanation outlasts later changes" {
  var dealer = team([("ann", 1), ("bob", 1), ("cy", 1), ("dee", 1), ("eve", 1), ("fay", 1)])
  expect sell(edit dealer, [1000]) == ["ann"]
  _ = dealer.set_available("bob", false)
  expect offer(edit dealer, "a", 600) == "cy"
  dealer.decline("a", "cy")
  _ = dealer.deal(start, window)
  _ = dealer.set_weight("north", "fay", 0)

  expected = """
    eve was offered this lead, worth 600, as the eligible person furthest behind.
    - eve (weight 1) was 166.67 behind
    - ann (weight 1) was 833.33 ahead
    - bob was away
    - cy had declined it
    - dee had missed its deadline
    """

  expect dealer.deal(start + window, window) is [_, :offered(_, _, _, text)] and text == expected

  dealer.accept("a", "eve", start + window)
  _ = dealer.disqualify("lead 0")
  expect dealer.explanation("a") == expected
  expect dealer.explanation(each("lead 0", "never reported")) is none
}

test "an explanation shows a difference that decided the offer, however small" {
  // Rounded shares leave Cy two millionths further behind than Ann, who would win a tie.
  var dealer = team([("ann", 5), ("bob", 2), ("cy", 2)])
  _ = sell(edit dealer, List.filled(6, 5000))
  expect offer(edit dealer, "a", 5000) == "cy"
  expect dealer.explanation("a") == """
    cy was offered this lead, worth 5000, as the eligible person furthest behind.
    - cy (weight 2) was 1666.666667 behind
    - ann (weight 5) was 1666.666665 behind
    - bob (weight 2) was 3333.333332 ahead
    """
}
