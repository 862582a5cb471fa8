// Restoring a snapshot that has been damaged or forged. Where a test leaves out the checksum,
// that's so that the damage reaches the checks on the leads.

import /dealer { Dealer }
import /src/checksum
import /src/snapshot { BadSnapshot }
import ./helpers { new_lead, offer, offered_to, pair, report, sell, start, team, window }
import ./old_format { save_without_checksum }

// Bob has declined lead a and Cy is away, so only Ann is eligible for it.
fn with_one_eligible() -> Dealer {
  var dealer = team([("ann", 1), ("bob", 1), ("cy", 1)])
  expect sell(edit dealer, [900]) == ["ann"]
  _ = dealer.set_available("cy", false)
  expect offer(edit dealer, "a", 300) == "bob"
  dealer.decline("a", "bob")
  dealer
}

test "a damaged name in a snapshot can't send a lead to someone who isn't eligible" {
  saved = with_one_eligible().save()
  name = each("ann", "bob", "cy")
  for at in 0..saved.size {
    if not saved[at..].starts_with(name) { continue }
    var altered = copy saved
    altered[at + 1] ^= 1
    expect Dealer.restore(altered) fails :unreadable
  }
}

test "a snapshot is refused if any of it is overwritten" (changes: List<(u16, u8)>) {
  saved = with_one_eligible().save()
  var altered = copy saved
  for (at, byte) in changes { altered[at % saved.size] = byte }
  if altered != saved { expect Dealer.restore(altered) fails }
}

test "a snapshot is refused if an offer's holder has been renamed anywhere in it" {
  var dealer = pair()
  expect offer(edit dealer, "a", 100) == "ann"
  saved = save_without_checksum(dealer)
  var refusals = List<BadSnapshot>()
  for at in 0..saved.size {
    if not saved[at..].starts_with("ann") { continue }
    var altered = copy saved
    altered[at + 2] = 'm'
    _ = Dealer.restore(altered) catch e {
      refusals.push(e)
      continue
    }

    panic("the change at byte {at} wasn't noticed")
  }

  // The name is in the roster, in the offer's line and on the offer itself.
  expect refusals.size == 3 and refusals.has(:at_odds_with_roster("a"))
  expect refusals.count(refusal => refusal == :impossible_offer("a")) == 2
}

// Without a checksum, some damage goes unnoticed. It mustn't break the dealer's rules.
test "an old snapshot with any one bit changed is refused, or makes a dealer that works" {
  var dealer = team([("ann", 2), ("bob", 1), ("cy", 1)])
  _ = sell(edit dealer, [1000])
  _ = dealer.set_available("cy", false)
  _ = offer(edit dealer, "declined", 300)
  dealer.decline("declined", "bob")
  _ = dealer.add_lead(new_lead("owned", 50, owner: "cy"))
  report(edit dealer, "stalled", 10, "west")
  _ = dealer.deal(start, window)
  report(edit dealer, "queued", 10)

  saved = save_without_checksum(dealer)
  for bit in 0..saved.size * 8 {
    var altered = copy saved
    altered[bit / 8] ^= u8(1) << (bit % 8)
    var restored = Dealer.restore(altered) catch _ { continue }
    _ = restored.deal(start + window, window)
    (_, book, _) = snapshot.parse(altered)
    for id, lead in book.leads {
      rows = restored.standings(lead.territory)
      expect rows.sum(row => row.behind) == 0
      holder = offered_to(restored, id) else continue
      expect rows.any(row => row.person == holder and row.weight > 0 and not row.is_away)
      expect restored.explanation(id) is some(text) and text.contains("- {holder} (weight")
    }
  }
}

// The checksum is made to match, so that the damage reaches the periods and their events.
test "a forged history is refused, or makes statements that still reconcile" {
  var dealer = pair()
  _ = sell(edit dealer, [1000])
  dealer.close_period("Jan")
  if each(false, true) { dealer.correct_value("lead 0", 400) }
  _ = dealer.disqualify("lead 0")

  body = copy dealer.save()[checksum.header_size..]
  for bit in 0..body.size * 8 {
    var altered = copy body
    altered[bit / 8] ^= u8(1) << (bit % 8)
    forged = checksum.wrap(altered)
    restored = Dealer.restore(forged) catch _ { continue }
    (_, book, _) = snapshot.parse(forged)
    for row in restored.statement("north", none) {
      expect row.behind_at_end == book.ledger.totals_of("north", row.person).behind()
      expect row.added.fair_share >= 0 and row.taken_back.fair_share >= 0
    }
  }
}
