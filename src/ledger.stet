// The fairness record: each person's running totals in each territory.

import ./lead { Lead, share_in }
import ./turn { Amount, amount_of }

must only panic explicitly

pub data Totals {
  // Their shares of the leads that were dealt while they were eligible.
  fair_share: Amount = 0,
  // The value of the leads that they have accepted by turn, or have on offer.
  credit: Amount = 0,
  // The value of the leads that they got as an account's owner, which has no bearing on turns.
  account_credit: Amount = 0,
}

pub fn Totals.behind(self) -> Amount { add(@fair_share, @credit, -1) }

pub fn Totals.less(self, other: Totals) -> Totals {
  Totals {
    fair_share: add(@fair_share, other.fair_share, -1),
    credit: add(@credit, other.credit, -1),
    account_credit: add(@account_credit, other.account_credit, -1),
  }
}

// Lets a claim speak of all three totals at once.
pub type Column = fair_share | credit | account_credit

pub spec fn Totals.amount(self, column: Column) -> Int {
  match column {
    :fair_share => @fair_share
    :credit => @credit
    :account_credit => @account_credit
  }
}

// By territory, and then by person.
pub type Ledger { totals: Map<Text, Map<Text, Totals>> = Map() }

pub fn Ledger.new() -> Ledger { Ledger {} }

pub fn Ledger.totals_of(self, territory: Str, person: Str) -> Totals {
  team = @totals.get(territory) else return Totals {}
  team.get(person) else Totals {}
}

pub spec fn Ledger.amount(self, territory: Str, person: Str, column: Column) -> Int {
  @totals_of(territory, person).amount(column)
}

pub spec fn Ledger.is_same(self, other: Ledger) -> Bool {
  every territory: Text, person: Text {
    @totals_of(territory, person) == other.totals_of(territory, person)
  }
}

// Returns the people who have anything to their name in a territory.
pub fn Ledger.people(self, territory: Str) -> List<Text> {
  claim every person: Text {
    result.has(person) == (@totals_of(territory, person) != Totals {})
  }

  claim result.all_distinct(person => person)

  team = @totals.get(territory) else return []
  team.filter((_, totals) => totals != Totals {}).keys()
}

// 1 posts a lead, and -1 reverses it.
pub type Sign = Int where it == 1 or it == -1

// The amounts are read from the lead and never worked out again, so a reversal is exact however
// the roster has changed.
pub fn Ledger.post(edit self, lead: Lead, sign: Sign) {
  claim every territory: Text, person: Text {
    was = (old self).totals_of(territory, person)
    now = @totals_of(territory, person)
    now.fair_share == was.fair_share + sign * lead.share_for(territory, person)
      and now.credit == was.credit + sign * lead.credit_for(territory, person)
      and now.account_credit
        == was.account_credit + sign * lead.account_credit_for(territory, person)
  }

  if lead.status is :assigned(owner) {
    @change(lead.territory, owner, Totals { account_credit: amount_of(lead.value) }, sign)
  }

  offer = lead.credited_offer() else return
  @change(lead.territory, offer.person, Totals { credit: amount_of(lead.value) }, sign)
  spec credited = self
  for at, candidate in offer.line {
    invariant every territory: Text, person: Text {
      was = credited.totals_of(territory, person)
      now = @totals_of(territory, person)
      posted = if territory == lead.territory { share_in(offer.line[..at], person) } else { 0 }
      now.fair_share == was.fair_share + sign * posted
        and now.credit == was.credit
        and now.account_credit == was.account_credit
    }

    @change(lead.territory, candidate.person, Totals { fair_share: candidate.share }, sign)
  }
}

pub fn Ledger.change(edit self, territory: Str, person: Str, by: Totals, sign: Sign) {
  edit totals = @totals.get_or_insert(territory, Map()).get_or_insert(person, Totals {})
  totals.fair_share = add(totals.fair_share, by.fair_share, sign)
  totals.credit = add(totals.credit, by.credit, sign)
  totals.account_credit = add(totals.account_credit, by.account_credit, sign)
}

// An overflow would take over ten trillion leads of the largest value.
pub fn add(total: Amount, amount: Amount, sign: Sign) -> Amount {
  sum = if sign == 1 { total.checked_add(amount) } else { total.checked_sub(amount) }
  sum else panic("the leads that fit in memory add up to less than an i128")
}
