// Every lead, along with the totals and the indexes that follow from them. All changes go through
// `put`, which keeps those in step.

import ./lead { Lead, Status }
import ./ledger { Ledger }

must only panic explicitly

pub type Book {
  // By id, in the order that they arrived. None is ever removed.
  pub readonly leads: Map<Text, Lead> = Map(),
  pub readonly ledger: Ledger = Ledger.new(),
  // These three index the leads that have no owner yet, so that a deal needn't visit the rest.
  pub readonly queued: Set<Text> = Set(),
  pub readonly stalled: Set<Text> = Set(),
  pub readonly deadlines: Map<Text, Moment> = Map(),
}

pub fn Book.new() -> Book { Book {} }

// Adds a lead, or replaces the one that has its id.
pub fn Book.put(edit self, take lead: Lead) {
  if @leads.get(lead.id) is some(before) { @ledger.post(before, -1) }
  @ledger.post(lead, 1)

  id = copy lead.id
  if lead.status is :queued { @queued.add(id) } else { @queued.swap_remove(id) }
  if lead.status is :stalled { @stalled.add(id) } else { @stalled.swap_remove(id) }
  if lead.status is :offered(offer) {
    @deadlines[id] = offer.deadline
  } else {
    @deadlines.swap_remove(id)
  }

  @leads[id] = lead
}

// Looks up an id that came from one of the indexes.
pub fn Book.lead(self, id: Str) -> read Lead {
  @leads.get(id) else panic("an index only has the ids of leads")
}

pub fn Book.set_status(edit self, id: Str, take status: Status) {
  @put(Lead { ..@lead(id), status })
}

pub fn Book.oldest_first(self, take ids: List<Text>) -> List<Text> {
  ids.sort_by(id => @leads.position(id) else panic("an index only has the ids of leads"))
  ids
}
