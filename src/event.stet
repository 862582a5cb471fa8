// The things that happen to a lead, and how each is kept.

import ./lead { Lead, share_in }
import ./ledger { Column, Ledger, Sign, Totals, add }
import ./turn { Amount, Value, amount_of }

must only panic explicitly

pub type EventKind =
  | offered
  // This includes assigning a lead to the holder of its offer.
  | accepted
  | declined
  // A deal ended the offer, which was overdue.
  | missed
  // The holder went away or left the territory, or the lead was assigned to someone else.
  | withdrawn
  // The lead went to its account's owner.
  | assigned
  | disqualified
  // The lead was given another value.
  | corrected

// What came with an offer. The explanation is kept as text, so that it stays as it was given even
// if a later version words explanations differently.
pub data Terms { deadline: Moment, explanation: Text }

// A lead's value before and after it was corrected, in whole units.
pub data Correction { old_value: Value, new_value: Value }

// An event in a lead's history.
pub data Event {
  kind: EventKind,
  // It's none just for a disqualified or corrected lead that nobody owned or had on offer.
  person: Text?,
  // The name of its period, or none if that's still open.
  period: Text?,
  // Only an offer has these.
  terms: Terms?,
  // Only a correction has this.
  correction: Correction? = none,
}

Event is Shown {
  fn text(self) -> Text {
    if @correction is some(values) {
      return "{describe(@kind, @person)}, from {values.old_value} to {values.new_value}"
    }

    terms = @terms else return describe(@kind, @person)
    "{describe(@kind, @person)} until {terms.deadline}"
  }
}

pub fn describe(kind: EventKind, person: Str?) -> Text {
  name = person else return kind.name
  match kind {
    :offered => "offered to {name}"
    :accepted => "accepted by {name}"
    :declined => "declined by {name}"
    :missed => "missed by {name}"
    :withdrawn => "withdrawn from {name}"
    :assigned => "assigned to {name}"
    :disqualified => "disqualified while with {name}"
    :corrected => "corrected while with {name}"
  }
}

// No share is more than the largest lead, so a snapshot can't make a total overflow.
pub data Share { person: Text, amount: Amount } where 0 <= amount <= amount_of(Int.max_value())

// What an event adds to the totals, or takes back from them.
pub type Stake =
  | nothing
  // These fair shares, and the lead's value as the credit of the event's person.
  | turn(shares: List<Share>)
  // The lead's value, as the account credit of the event's person.
  | account

// A lead's value and stake just before a correction.
pub data Replaced { value: Value, stake: Stake }

// An event as it's kept. It never changes, so it doesn't refer to the lead as that stands now.
pub data Record {
  lead: Text,
  territory: Text,
  value: Value,
  kind: EventKind,
  person: Text?,
  terms: Terms?,
  stake: Stake,
  // Only a correction has this. What it has at stake is the difference from it.
  replaced: Replaced? = none,
}

// How much of one of a person's totals the event had at stake. A correction's may be negative.
pub spec fn Record.stake_in(self, territory: Str, person: Str, column: Column) -> Int {
  claim if @replaced is none { result >= 0 }

  part = @part_in(@stake, @value, territory, person, column)
  was = @replaced else return part
  part - @part_in(was.stake, was.value, territory, person, column)
}

spec fn Record.part_in(
  self,
  stake: Stake,
  value: Value,
  territory: Str,
  person: Str,
  column: Column,
) -> Int {
  claim result >= 0

  if @territory != territory { return 0 }
  own = if @person == person { value * 1_000_000 } else { 0 }
  match (stake, column) {
    (:turn(shares), :fair_share) => shares_of(shares, person)
    (:turn(_), :credit) | (:account, :account_credit) => own
    else => 0
  }
}

spec fn shares_of(shares: [Share], person: Str) -> Int {
  shares.sum(share => if share.person == person { share.amount } else { 0 })
}

// The signed change that the event made to that total.
pub spec fn Record.change_to(self, territory: Str, person: Str, column: Column) -> Int {
  stake = @stake_in(territory, person, column)
  if @kind is :declined | :missed | :withdrawn | :disqualified { -stake } else { stake }
}

pub spec fn net(records: [Record], territory: Str, person: Str, column: Column) -> Int {
  opaque

  records.sum(record => record.change_to(territory, person, column))
}

// The change that an event of this kind has to record. It's what the lead adds to the total, if the
// event gives someone the lead, and the opposite if it takes the lead away.
pub spec fn due_change(
  kind: EventKind,
  lead: Lead,
  territory: Str,
  person: Str,
  column: Column,
) -> Int {
  part = match column {
    :fair_share => lead.share_for(territory, person)
    :credit => lead.credit_for(territory, person)
    :account_credit => lead.account_credit_for(territory, person)
  }

  match kind {
    :offered | :assigned | :corrected => part
    :accepted => 0
    :declined | :missed | :withdrawn | :disqualified => -part
  }
}

// The change that a correction has to record: what the lead now adds, less what it added before.
pub spec fn due_difference(
  was: Lead,
  now: Lead,
  territory: Str,
  person: Str,
  column: Column,
) -> Int {
  due_change(:corrected, now, territory, person, column)
    - due_change(:corrected, was, territory, person, column)
}

// The lead is as it stands while the event's person holds it. That's after it's offered or
// assigned to them, and before they lose it.
pub fn Record.new(kind: EventKind, lead: Lead, take terms: Terms?) -> Record {
  proved require lead.is_balanced()
  claim every territory: Text, person: Text, column: Column {
    result.change_to(territory, person, column) == due_change(kind, lead, territory, person, column)
  }

  Record {
    lead: lead.id,
    territory: lead.territory,
    value: lead.value,
    kind,
    person: lead.holder(),
    terms,
    // An offer counts from when it's made, so accepting it moves nothing.
    stake: if kind is :accepted { :nothing } else { stake_of(lead) },
  }
}

pub fn Record.of_correction(was: Lead, now: Lead) -> Record {
  proved require was.is_balanced() and now.is_balanced()
  proved require was.territory == now.territory and was.holder() == now.holder()
  claim every territory: Text, person: Text, column: Column {
    result.change_to(territory, person, column)
      == due_difference(was, now, territory, person, column)
  }

  replaced = Replaced { value: was.value, stake: stake_of(was) }
  Record { ..Record.new(:corrected, now, none), replaced }
}

fn stake_of(lead: Lead) -> Stake {
  proved require lead.is_balanced()
  claim if lead.credited_offer() is some(offer) {
    result is :turn(shares)
      and every person: Text { shares_of(shares, person) == share_in(offer.line, person) }
  }

  if lead.status is :assigned(_) { return :account }
  offer = lead.credited_offer() else return :nothing
  :turn(offer.line.map(candidate => Share { person: candidate.person, amount: candidate.share }))
}

// 1 if the event adds its stake, and -1 if it takes that back.
pub fn Record.sign(self) -> Sign {
  match @kind {
    :offered | :accepted | :assigned | :corrected => 1
    :declined | :missed | :withdrawn | :disqualified => -1
  }
}

// Returns the signed change to a person's totals in the lead's territory.
pub fn Record.change_for(self, person: Str) -> Totals {
  claim every column: Column {
    result.amount(column) == @change_to(@territory, person, column)
  }

  change = @part_for(@stake, @value, person)
  was = @replaced else return change
  change.less(@part_for(was.stake, was.value, person))
}

fn Record.part_for(self, stake: Stake, value: Value, person: Str) -> Totals {
  claim every column: Column {
    result.amount(column) == @sign() * @part_in(stake, value, @territory, person, column)
  }

  own = if @person == person { amount_of(value) * @sign() } else { 0 }
  match stake {
    :nothing => Totals {}
    :turn(shares) => {
      var due: Amount = 0
      for share in shares {
        if share.person == person { due = add(due, share.amount, @sign()) }
      }

      Totals { fair_share: due, credit: own }
    }
    :account => Totals { account_credit: own }
  }
}

// Adds the event's stake to a ledger, or with -1 subtracts it.
pub fn Record.post_stake(self, edit ledger: Ledger, sign: Sign) {
  claim every territory: Text, person: Text, column: Column {
    ledger.amount(territory, person, column)
      == (old ledger).amount(territory, person, column)
        + sign * @stake_in(territory, person, column)
  }

  @post_part(@stake, @value, edit ledger, sign)
  if @replaced is some(was) { @post_part(was.stake, was.value, edit ledger, -sign) }
}

fn Record.post_part(self, stake: Stake, value: Value, edit ledger: Ledger, sign: Sign) {
  claim every territory: Text, person: Text, column: Column {
    ledger.amount(territory, person, column)
      == (old ledger).amount(territory, person, column)
        + sign * @part_in(stake, value, territory, person, column)
  }

  if @person is some(person) {
    own = amount_of(value)
    match stake {
      :nothing => {}
      :turn(_) => ledger.change(@territory, person, Totals { credit: own }, sign)
      :account => ledger.change(@territory, person, Totals { account_credit: own }, sign)
    }
  }

  :turn(shares) = stake else return
  spec credited = ledger
  for at, share in shares {
    invariant every territory: Text, person: Text, column: Column {
      is_shared = territory == @territory and column is :fair_share
      posted = if is_shared { shares_of(shares[..at], person) } else { 0 }
      ledger.amount(territory, person, column)
        == credited.amount(territory, person, column) + sign * posted
    }

    ledger.change(@territory, share.person, Totals { fair_share: share.amount }, sign)
  }
}

// The totals have changed by just what these events changed, or with -1 by the opposite.
pub spec fn is_moved(before: Ledger, after: Ledger, records: [Record], sign: Int) -> Bool {
  every territory: Text, person: Text, column: Column {
    change = net(records, territory, person, column)
    after.amount(territory, person, column)
      == before.amount(territory, person, column) + if sign == 1 { change } else { -change }
  }
}

// Makes the changes that these events made, or with -1 undoes them.
pub fn post_all(records: [Record], edit ledger: Ledger, sign: Sign) {
  claim is_moved(old ledger, ledger, records, sign)

  for at, record in records {
    invariant is_moved(old ledger, ledger, records[..at], sign)

    record.post_stake(edit ledger, record.sign() * sign)
  }
}

pub fn Record.event(self, period: Str?) -> Event {
  correction = @replaced.map(was => Correction { old_value: was.value, new_value: @value })
  Event { kind: @kind, person: @person, period, terms: @terms, correction }
}
