// What a lead's history has to say about what happened to it. None of this runs.

import ../book { Book }
import ../event { EventKind }
import ../journal { Journal }
import ../lead { Lead }
import ../ledger { Column }
import ../record { Record }
import ./record_rules { net }

// What a record says happened.
pub spec data Fact {
  kind: EventKind,
  person: Text?,
  territory: Text,
  value: Int,
  old_value: Int? = none,
}

pub spec fn fact_in(record: Record) -> Fact {
  Fact {
    kind: record.kind,
    person: record.person,
    territory: record.territory,
    value: record.value,
    old_value: record.replaced?.value,
  }
}

pub spec fn fact(kind: EventKind, lead: Lead) -> Fact {
  person: Text? = match lead.status {
    :offered(offer) | :accepted(offer) => offer.person
    :assigned(owner) => owner
    :queued | :stalled | :disqualified => none
  }

  Fact { kind, person, territory: lead.territory, value: lead.value }
}

pub spec fn value_correction(was: Lead, now: Lead) -> Fact {
  Fact { ..fact(:corrected, now), old_value: was.value }
}

// What the open period says of a lead.
pub spec fn story(journal: Journal, id: Str) -> [Fact] {
  journal.open.records_of(id).map(record => fact_in(record))
}

// What must have happened for one call to take a lead from one state to the other. A pass is a
// decline or a missed deadline, and an offer that ends without one was withdrawn.
pub spec fn facts_between(was: Lead, now: Lead) -> [Fact] {
  if was.value != now.value { return [value_correction(was, now)] }
  if identical(was.status, now.status) { return [] }
  if now.status is :disqualified { return [fact(:disqualified, was)] }
  if now.status is :accepted(_) { return [fact(:accepted, now)] }
  ending(was, now) + beginning(now)
}

spec fn ending(was: Lead, now: Lead) -> [Fact] {
  :offered(offer) = was.status else return []
  match now.passes.get(offer.person) {
    some(:declined) => [fact(:declined, was)]
    some(:missed_deadline) => [fact(:missed, was)]
    none => [fact(:withdrawn, was)]
  }
}

spec fn beginning(now: Lead) -> [Fact] {
  match now.status {
    :offered(_) => [fact(:offered, now)]
    :assigned(_) => [fact(:assigned, now)]
    else => []
  }
}

// A new lead starts out queued.
pub spec fn facts_of(id: Str, before: Book, after: Book) -> [Fact] {
  now = after.leads.get(id) else return []
  facts_between(before.leads.get(id) else Lead { ..now, status: :queued }, now)
}

// The open period has gained just the events that took each lead from one book to the other.
pub spec fn tells(earlier: Journal, later: Journal, before: Book, after: Book) -> Bool {
  every id: Text {
    story(later, id) == story(earlier, id) + facts_of(id, before, after)
  }
}

// The journal has grown to tell of a change to the book, and its totals have stayed in step.
pub spec fn keeps_up(earlier: Journal, later: Journal, before: Book, after: Book) -> Bool {
  later.has_grown_from(earlier)
    and tells(earlier, later, before, after)
    and every territory: Text, person: Text, column: Column {
      after.ledger.amount(territory, person, column)
          - net(later.open.records, territory, person, column)
        == before.ledger.amount(territory, person, column)
          - net(earlier.open.records, territory, person, column)
    }
}
