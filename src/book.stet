// Every lead, along with the totals and the indexes that follow from them. All changes go through
// `put`, which keeps those in step.

import ./lead { Lead, Offer, Pass, Status }
import ./ledger { Ledger }
import ./notice { Refusal }

must only panic explicitly

pub type Book {
  // By id, in the order that they arrived. None is ever removed.
  pub readonly leads: Map<Text, Lead> = Map(),
  pub readonly ledger: Ledger = Ledger.new(),
  // These three index the leads that have no owner yet, so that a deal needn't visit the rest.
  pub readonly queued: Set<Text> = Set(),
  pub readonly stalled: Set<Text> = Set(),
  pub readonly deadlines: Map<Text, Moment> = Map(),
}
  // Each total is the sum of what the leads, as they stand now, add to it.
  claim every territory: Text, person: Text {
    totals = @ledger.totals_of(territory, person)
    totals.fair_share == @leads.values().sum(lead => lead.share_for(territory, person))
      and totals.credit == @leads.values().sum(lead => lead.credit_for(territory, person))
      and totals.account_credit
        == @leads.values().sum(lead => lead.account_credit_for(territory, person))
  }
  claim every id, lead in @leads { lead.id == id and lead.is_sound() }
  // The indexes are exact.
  claim every id: Text { @queued.has(id) == (@leads.get(id)?.status is some(:queued)) }
  claim every id: Text {
    @stalled.has(id) == (@leads.get(id)?.status is some(:stalled))
  }
  claim every id: Text { @deadlines.get(id) == @leads.get(id)?.open_offer()?.deadline }

pub fn Book.new() -> Book { Book {} }

// This book is `was` with one lead put in it. The totals have lost exactly what the lead that it
// replaced had added, and gained exactly what it adds.
pub spec fn Book.is_after_put(self, was: Book, lead: Lead) -> Bool {
  replaced = was.leads.get(lead.id) else Lead { ..lead, status: :queued }
  identical(@leads.get(lead.id), lead)
    and @leads.keys()
      == if was.leads.has(lead.id) { was.leads.keys() } else { was.leads.keys() + [lead.id] }
    and every other: Text {
      other == lead.id or identical(@leads.get(other), was.leads.get(other))
    }
    and every territory: Text, person: Text {
      before = was.ledger.totals_of(territory, person)
      after = @ledger.totals_of(territory, person)
      after.fair_share + replaced.share_for(territory, person)
          == before.fair_share + lead.share_for(territory, person)
        and after.credit + replaced.credit_for(territory, person)
          == before.credit + lead.credit_for(territory, person)
        and after.account_credit + replaced.account_credit_for(territory, person)
          == before.account_credit + lead.account_credit_for(territory, person)
    }
}

// Adds a lead, or replaces the one that has its id.
pub fn Book.put(edit self, take lead: Lead) {
  proved require lead.is_sound()
  claim @is_after_put(old self, old lead)

  if @leads.get(lead.id) is some(before) { @ledger.post(before, -1) }
  @ledger.post(lead, 1)

  id = copy lead.id
  if lead.status is :queued { @queued.add(id) } else { @queued.swap_remove(id) }
  if lead.status is :stalled { @stalled.add(id) } else { @stalled.swap_remove(id) }
  if lead.status is :offered(offer) {
    @deadlines[id] = offer.deadline
  } else {
    @deadlines.swap_remove(id)
  }

  @leads[id] = lead
}

// Looks up an id that came from one of the indexes.
pub fn Book.lead(self, id: Str) -> read Lead {
  @leads.get(id) else panic("an index only has the ids of leads")
}

// These three look up an id that came from the service. Each refuses all that the one before does.
pub fn Book.live_lead(self, id: Str) -> read Lead fails Refusal {
  lead = @leads.get(id) else fail :unknown_lead
  if lead.status is :disqualified { fail :already_disqualified }
  lead
}

pub fn Book.unowned_lead(self, id: Str) -> read Lead fails Refusal {
  lead = @live_lead(id)
  if lead.owner() is some(owner) { fail :already_owned(owner) }
  lead
}

pub fn Book.offer_to(self, id: Str, person: Str) -> read Offer fails Refusal {
  offer = @unowned_lead(id).open_offer() else fail :no_open_offer
  if offer.person != person { fail :no_open_offer }
  offer
}

pub fn Book.set_status(edit self, id: Str, take status: Status) {
  proved require @leads.get(id) is some(lead) and Lead { ..lead, status }.is_sound()
  claim (old @leads).get(id) is some(lead) and @is_after_put(old self, Lead { ..lead, status })

  @put(Lead { ..@lead(id), status })
}

// Queues a lead again, for anyone but the person who has let it go.
pub fn Book.pass_on(edit self, id: Str, person: Str, pass: Pass) {
  claim (old @leads).get(id) is some(lead)
    and @leads[id].passes.get(person) == pass
    and every other: Text {
      other == person or @leads[id].passes.get(other) == lead.passes.get(other)
    }
    and @is_after_put(old self, Lead { ..lead, status: :queued, passes: @leads[id].passes })

  var lead = Lead { ..@lead(id), status: :queued }
  lead.passes[person] = pass
  @put(lead)
}

// Returns the ids of the open offers that can no longer be accepted.
pub fn Book.overdue(self, now: Moment) -> List<Text> {
  claim every id: Text {
    result.has(id) == (@deadlines.get(id) is some(at) and at <= now)
  }

  claim result.all_distinct(id => id)

  var ids = List<Text>()
  for id, deadline in @deadlines {
    if deadline <= now { ids.push(id) }
  }

  ids
}

pub fn Book.on_offer_to(self, person: Str) -> List<Text> {
  claim every id: Text {
    result.has(id) == (@leads.get(id)?.open_offer()?.person == person)
  }

  claim result.all_distinct(id => id)

  @deadlines.keys().filter(id => @lead(id).open_offer()?.person == person)
}

// Returns the ids in `queued` or in `stalled`, oldest first.
pub fn Book.ids_by_age(self, index: Set<Text>) -> List<Text> {
  proved require every id in index { @leads.has(id) }
  claim result == @leads.keys().filter(id => index.has(id))

  prove index.keys().all_distinct(id => id)
  proof filter_same(@leads.keys(), id => index.keys().has(id), id => index.has(id))
  @oldest_first(index.keys())
}

pub fn Book.oldest_first(self, take ids: List<Text>) -> List<Text> {
  claim every id: Text { result.has(id) == (old ids).has(id) }
  claim result.all_distinct(id => id) == (old ids).all_distinct(id => id)
  claim if (old ids).all_distinct(id => id) and every id in old ids { @leads.has(id) } {
    result == @leads.keys().filter(id => (old ids).has(id))
  }

  ids.sort_by(id => @leads.position(id) else panic("an index only has the ids of leads"))
  prove if (old ids).all_distinct(id => id) and every id in old ids { @leads.has(id) } {
    ids == @leads.keys().filter(id => (old ids).has(id))
  } by {
    sorted_by_position(@leads, old ids, ids)
  }

  ids
}

spec fn is_older(leads: Map<Text, Lead>, a: Str, b: Str) -> Bool {
  (leads.position(a) else -1) < (leads.position(b) else -1)
}

proof fn sorted_by_position(leads: Map<Text, Lead>, given: [Text], sorted: [Text]) {
  require every id in sorted { given.has(id) }, every id in given { sorted.has(id) }
  require every id in given { leads.has(id) }
  require sorted.strictly_sorted((a, b) => is_older(leads, a, b))
  claim sorted == leads.keys().filter(id => given.has(id))

  // A Map's keys are in order of age.
  prove leads.keys().strictly_sorted((a, b) => is_older(leads, a, b))

  kept = leads.keys().filter(id => given.has(id))

  // The filter keeps that order.
  prove kept.strictly_sorted((a, b) => is_older(leads, a, b))

  same_members_sorted(sorted, kept, (a, b) => is_older(leads, a, b))
}
