// The lemmas that dealing.stet's proofs use.

part of dealing

// Dealing one more lead to the person furthest behind keeps a run of leads dealt in turn.
proof fn one_more_turn(roster: Roster, before: Book, after: Book, done: [Text], id: Text) {
  require is_dealt_in_turn(roster, before, done), not done.has(id)
  require before.queued.has(id), after.leads.has(id), after.is_after_put(before, after.leads[id])
  require if after.leads[id].status is :offered(offer) {
    is_furthest_behind(roster, before.ledger, after.leads[id], offer.person)
      and has_true_figures(before.ledger, after.leads[id].territory, offer)
  }

  claim is_dealt_in_turn(roster, after, done + [id])

  all = done + [id]
  prove every at, each in all {
    if after.leads.get(each) is some(lead) { had_its_turn(roster, after, lead, all[at..]) }
  } by {
    prove all[at..] == done[at..] + [id]
    taking_back(before, after, done[at..], id)
  }
}

// Taking back the newest offer as well leads to the same figures as before it was made.
proof fn taking_back(before: Book, after: Book, since: [Text], id: Text) {
  require not since.has(id)
  require before.queued.has(id), after.leads.has(id), after.is_after_put(before, after.leads[id])
  claim every territory: Text, person: Text {
    behind_without(after, since + [id], territory, person)
      == behind_without(before, since, territory, person)
  } by {
    sum_same(
      since,
      each => effect_on(after, each, territory, person),
      each => effect_on(before, each, territory, person),
    )
  }
}
