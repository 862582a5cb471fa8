// How an event is kept, and what it does to the totals.

import ./event { Correction, Event, EventKind, Terms }
import ./lead { Lead, share_in }
import ./ledger { Column, Ledger, Sign, Totals, add }
import ./spec/record_rules {
  due_change, due_difference, is_moved, part_in, recorded_change, shares_of, stake_in,
}
import ./turn { Amount, Value, amount_of }

must only panic explicitly

// No share is more than the largest lead, so a snapshot can't make a total overflow.
pub data Share { person: Text, amount: Amount } where 0 <= amount <= amount_of(Int.max_value())

// What an event adds to the totals, or takes back from them.
pub type Stake =
  | nothing
  // These fair shares, and the lead's value as the credit of the event's person.
  | turn(shares: List<Share>)
  // The lead's value, as the account credit of the event's person.
  | account

// A lead's value and stake just before a correction.
pub data Replaced { value: Value, stake: Stake }

// An event as it's kept. It never changes, so it doesn't refer to the lead as that stands now.
pub data Record {
  lead: Text,
  territory: Text,
  value: Value,
  kind: EventKind,
  person: Text?,
  terms: Terms?,
  stake: Stake,
  // Only a correction has this. What it has at stake is the difference from it.
  replaced: Replaced? = none,
}

// The lead is as it stands while the event's person holds it. That's after it's offered or
// assigned to them, and before they lose it.
pub fn Record.new(kind: EventKind, lead: Lead, take terms: Terms?) -> Record {
  proved require lead.is_balanced()
  claim every territory: Text, person: Text, column: Column {
    recorded_change(result, territory, person, column)
      == due_change(kind, lead, territory, person, column)
  }

  Record {
    lead: lead.id,
    territory: lead.territory,
    value: lead.value,
    kind,
    person: lead.holder(),
    terms,
    // An offer counts from when it's made, so accepting it moves nothing.
    stake: if kind is :accepted { :nothing } else { stake_of(lead) },
  }
}

pub fn Record.of_correction(was: Lead, now: Lead) -> Record {
  proved require was.is_balanced() and now.is_balanced()
  proved require was.territory == now.territory and was.holder() == now.holder()
  claim every territory: Text, person: Text, column: Column {
    recorded_change(result, territory, person, column)
      == due_difference(was, now, territory, person, column)
  }

  replaced = Replaced { value: was.value, stake: stake_of(was) }
  Record { ..Record.new(:corrected, now, none), replaced }
}

fn stake_of(lead: Lead) -> Stake {
  proved require lead.is_balanced()
  claim if lead.credited_offer() is some(offer) {
    result is :turn(shares)
      and every person: Text { shares_of(shares, person) == share_in(offer.line, person) }
  }

  if lead.status is :assigned(_) { return :account }
  offer = lead.credited_offer() else return :nothing
  :turn(offer.line.map(candidate => Share { person: candidate.person, amount: candidate.share }))
}

// 1 if the event adds its stake, and -1 if it takes that back.
pub fn Record.sign(self) -> Sign {
  match @kind {
    :offered | :accepted | :assigned | :corrected => 1
    :declined | :missed | :withdrawn | :disqualified => -1
  }
}

// Returns the signed change to a person's totals in the lead's territory.
pub fn Record.change_for(self, person: Str) -> Totals {
  claim every column: Column {
    result.amount(column) == recorded_change(self, @territory, person, column)
  }

  change = @part_for(@stake, @value, person)
  was = @replaced else return change
  change.less(@part_for(was.stake, was.value, person))
}

fn Record.part_for(self, stake: Stake, value: Value, person: Str) -> Totals {
  claim every column: Column {
    result.amount(column) == @sign() * part_in(self, stake, value, @territory, person, column)
  }

  own = if @person == person { amount_of(value) * @sign() } else { 0 }
  match stake {
    :nothing => Totals {}
    :turn(shares) => {
      var due: Amount = 0
      for share in shares {
        if share.person == person { due = add(due, share.amount, @sign()) }
      }

      Totals { fair_share: due, credit: own }
    }
    :account => Totals { account_credit: own }
  }
}

// Adds the event's stake to a ledger, or with -1 subtracts it.
pub fn Record.post_stake(self, edit ledger: Ledger, sign: Sign) {
  claim every territory: Text, person: Text, column: Column {
    ledger.amount(territory, person, column)
      == (old ledger).amount(territory, person, column)
        + sign * stake_in(self, territory, person, column)
  }

  @post_part(@stake, @value, edit ledger, sign)
  if @replaced is some(was) { @post_part(was.stake, was.value, edit ledger, -sign) }
}

fn Record.post_part(self, stake: Stake, value: Value, edit ledger: Ledger, sign: Sign) {
  claim every territory: Text, person: Text, column: Column {
    ledger.amount(territory, person, column)
      == (old ledger).amount(territory, person, column)
        + sign * part_in(self, stake, value, territory, person, column)
  }

  if @person is some(person) {
    own = amount_of(value)
    match stake {
      :nothing => {}
      :turn(_) => ledger.change(@territory, person, Totals { credit: own }, sign)
      :account => ledger.change(@territory, person, Totals { account_credit: own }, sign)
    }
  }

  :turn(shares) = stake else return
  spec credited = ledger
  for at, share in shares {
    invariant every territory: Text, person: Text, column: Column {
      is_shared = territory == @territory and column is :fair_share
      posted = if is_shared { shares_of(shares[..at], person) } else { 0 }
      ledger.amount(territory, person, column)
        == credited.amount(territory, person, column) + sign * posted
    }

    ledger.change(@territory, share.person, Totals { fair_share: share.amount }, sign)
  }
}

// Makes the changes that these events made, or with -1 undoes them.
pub fn post_all(records: [Record], edit ledger: Ledger, sign: Sign) {
  claim is_moved(old ledger, ledger, records, sign)

  for at, record in records {
    invariant is_moved(old ledger, ledger, records[..at], sign)

    record.post_stake(edit ledger, record.sign() * sign)
  }
}

pub fn Record.event(self, period: Str?) -> Event {
  correction = @replaced.map(was => Correction { old_value: was.value, new_value: @value })
  Event { kind: @kind, person: @person, period, terms: @terms, correction }
}
