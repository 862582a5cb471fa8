// A stake is what a lead adds to the totals at one value, in the form that a record keeps.

import ./lead { Lead, share_in }
import ./ledger { Column, Ledger, Sign, Totals, add }
import ./spec/record_rules { amount_at_stake, shares_of }
import ./turn { Amount, Value, amount_of }

must only panic explicitly

// No share is more than the largest lead, so a snapshot can't make a total overflow.
pub data Share { person: Text, amount: Amount } where 0 <= amount <= amount_of(Int.max_value())

// The record has the lead's value, holder and territory, so the methods are given those.
pub type Stake =
  | nothing
  // These fair shares, and the lead's value as its holder's credit.
  | turn(shares: List<Share>)
  // The lead's value, as its holder's account credit.
  | account

pub fn stake_of(lead: Lead) -> Stake {
  proved require lead.is_balanced()
  claim if lead.credited_offer() is some(offer) {
    result is :turn(shares)
      and every person: Text { shares_of(shares, person) == share_in(offer.line, person) }
  }

  if lead.status is :assigned(_) { return :account }
  offer = lead.credited_offer() else return :nothing
  :turn(offer.line.map(candidate => Share { person: candidate.person, amount: candidate.share }))
}

// Returns what the stake adds to one person's totals.
pub fn Stake.totals_of(self, value: Value, holder: Str?, person: Str) -> Totals {
  claim every column: Column {
    result.amount(column) == amount_at_stake(self, value, holder, person, column)
  }

  own = if holder == person { amount_of(value) } else { 0 }
  match self {
    :nothing => Totals {}
    :turn(shares) => {
      var due: Amount = 0
      for share in shares {
        if share.person == person { due = add(due, share.amount, 1) }
      }

      Totals { fair_share: due, credit: own }
    }
    :account => Totals { account_credit: own }
  }
}

// Adds the stake to a territory's totals, or with -1 subtracts it.
pub fn Stake.post(
  self,
  value: Value,
  holder: Str?,
  territory: Str,
  edit ledger: Ledger,
  sign: Sign,
) {
  claim every place: Text, person: Text, column: Column {
    posted = if place == territory {
      amount_at_stake(self, value, holder, person, column)
    } else {
      0
    }

    ledger.amount(place, person, column)
      == (old ledger).amount(place, person, column) + sign * posted
  }

  if holder is some(person) {
    own = amount_of(value)
    match self {
      :nothing => {}
      :turn(_) => ledger.change(territory, person, Totals { credit: own }, sign)
      :account => ledger.change(territory, person, Totals { account_credit: own }, sign)
    }
  }

  :turn(shares) = self else return
  spec credited = ledger
  for at, share in shares {
    invariant every place: Text, person: Text, column: Column {
      is_shared = place == territory and column is :fair_share
      posted = if is_shared { shares_of(shares[..at], person) } else { 0 }
      ledger.amount(place, person, column) == credited.amount(place, person, column) + sign * posted
    }

    ledger.change(territory, share.person, Totals { fair_share: share.amount }, sign)
  }
}
