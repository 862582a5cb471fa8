// The change to the totals that a record holds, and the one that it has to hold. None of this runs.

import ../event { EventKind }
import ../lead { Lead }
import ../ledger { Column, Ledger }
import ../record { Record }
import ../stake { Share, Stake }
import ../turn { Value }

// What a stake adds to one of a person's totals, given its lead's value and holder.
pub spec fn amount_at_stake(
  stake: Stake,
  value: Value,
  holder: Str?,
  person: Str,
  column: Column,
) -> Int {
  claim result >= 0

  own = if holder == person { value * 1_000_000 } else { 0 }
  match (stake, column) {
    (:turn(shares), :fair_share) => shares_of(shares, person)
    (:turn(_), :credit) | (:account, :account_credit) => own
    else => 0
  }
}

pub spec fn shares_of(shares: [Share], person: Str) -> Int {
  shares.sum(share => if share.person == person { share.amount } else { 0 })
}

// The signed change that an event made to one of a person's totals.
pub spec fn recorded_change(record: Record, territory: Str, person: Str, column: Column) -> Int {
  // Unless it corrects a value, an event moves every total the same way.
  claim if record.replaced is none {
    if takes_back(record.kind) { result <= 0 } else { result >= 0 }
  }

  if record.territory != territory { return 0 }
  replaced = if record.replaced is some(was) {
    amount_at_stake(was.stake, was.value, record.person, person, column)
  } else {
    0
  }

  amount = amount_at_stake(record.stake, record.value, record.person, person, column) - replaced
  if takes_back(record.kind) { -amount } else { amount }
}

spec fn takes_back(kind: EventKind) -> Bool {
  kind is :declined | :missed | :withdrawn | :disqualified
}

pub spec fn net(records: [Record], territory: Str, person: Str, column: Column) -> Int {
  opaque

  records.sum(record => recorded_change(record, territory, person, column))
}

// The change that an event of this kind has to record. It's what the lead adds to the total, if the
// event gives someone the lead, and the opposite if it takes the lead away.
pub spec fn due_change(
  kind: EventKind,
  lead: Lead,
  territory: Str,
  person: Str,
  column: Column,
) -> Int {
  amount = match column {
    :fair_share => lead.share_for(territory, person)
    :credit => lead.credit_for(territory, person)
    :account_credit => lead.account_credit_for(territory, person)
  }

  match kind {
    :offered | :assigned | :corrected => amount
    :accepted => 0
    :declined | :missed | :withdrawn | :disqualified => -amount
  }
}

// The change that a value correction has to record: what the lead now adds, less what it added.
pub spec fn due_difference(
  was: Lead,
  now: Lead,
  territory: Str,
  person: Str,
  column: Column,
) -> Int {
  due_change(:corrected, now, territory, person, column)
    - due_change(:corrected, was, territory, person, column)
}

// The totals have changed by just what these events changed, or with -1 by the opposite.
pub spec fn is_moved(before: Ledger, after: Ledger, records: [Record], sign: Int) -> Bool {
  every territory: Text, person: Text, column: Column {
    change = net(records, territory, person, column)
    after.amount(territory, person, column)
      == before.amount(territory, person, column) + if sign == 1 { change } else { -change }
  }
}
