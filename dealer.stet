// Offers sales leads by territory and weighted turn, and keeps the record of who is owed what.
//
// Report what has happened, and then call `deal`, which is the only call that makes offers.
//
// The claims are stated in terms from src/spec/, which has a file for each subject. Those terms are
// kept apart from the code that they judge, so that one slip can't change both. A term that just
// describes one type, such as `Book.is_after_put`, is beside that type.

import ./src/book { Book }
import ./src/checksum
import ./src/dealing
import ./src/event { Event }
import ./src/explanation { explain }
import ./src/journal { Journal }
import ./src/lead { Lead }
import ./src/ledger { Ledger }
import ./src/notice { Notice, Refusal }
import ./src/roster { Roster, Weight }
import ./src/snapshot { BadSnapshot }
import ./src/spec/absence_rules
import ./src/spec/deal_rules
import ./src/spec/history_rules
import ./src/spec/notice_rules
import ./src/spec/restore_rules
import ./src/spec/standings_rules
import ./src/spec/statement_rules
import ./src/spec/status_rules
import ./src/spec/value_correction_rules
import ./src/standings { Standing }
import ./src/statement { Entry, Row }
import ./src/turn { Value }

must only panic explicitly

// A sales team's roster, its leads, its fairness record and its history.
pub type Dealer { roster: Roster, book: Book, journal: Journal }
  // No lead is left with someone who can't take it, or stalled while someone can.
  claim every _, lead in @book.leads { status_rules.is_current(@roster, lead) }
  // An owned lead never changes hands, and a disqualified one never comes back. `correct_value` has
  // its own claim.
  claim every pub method except [disqualify, correct_value] {
    status_rules.keeps_settled_leads(old @book, @book)
  }
  // No call gives a lead to a blank account owner, though an older snapshot may have one.
  claim every pub method {
    every id, lead in @book.leads {
      if lead.status is :assigned(owner) and owner.is_blank() {
        (old @book).leads.get(id)?.status == lead.status
      }
    }
  }
  // No lead is dropped or moved. `correct_territory` has its own claim.
  claim every pub method except [correct_territory] {
    every id, was in (old @book).leads {
      @book.leads.get(id) is some(lead) and lead.territory == was.territory
    }
  }
  // Only `correct_value` gives a lead another value.
  claim every pub method except [correct_value] {
    every id, was in (old @book).leads { @book.leads.get(id)?.value == was.value }
  }
  // Leads keep the order that they arrived in, and only a report adds one.
  claim every pub method except [add_lead] { @book.leads.keys() == (old @book).leads.keys() }
  // Only a report on staff changes the roster.
  claim every pub method except [set_weight, set_available] { identical(@roster, old @roster) }
  // Only a deal makes an offer. `correct_value` has its own claim, since it changes the shares.
  claim every pub method except [deal, correct_value] {
    every id, lead in @book.leads {
      if lead.status is :offered(_) { identical((old @book).leads.get(id), lead) }
    }
  }
  // Time away builds up no claim, and costs none either. All that reaches someone who is away, or
  // is going or coming back, is the reversal of an earlier offer. `correct_value` has its own
  // claim.
  claim every pub method except [correct_value] {
    every territory: Text, person: Text {
      if @roster.is_away(person) or (old @roster).is_away(person) {
        absence_rules.only_has_reversals(old @book, @book, territory, person)
          and @book.ledger.totals_of(territory, person).fair_share
            <= (old @book.ledger).totals_of(territory, person).fair_share
      }
    }
  }
  // The open period's events account for all that has changed since it opened.
  claim @journal.open.ends_at(@book.ledger)
  // A closed period never changes.
  claim every pub method {
    every name, period in (old @journal).closed { identical(@journal.closed.get(name), period) }
  }
  // A history only grows, by just what happened, and in the period that's open.
  claim every pub method except [close_period] {
    @journal.has_grown_from(old @journal)
      and history_rules.tells(old @journal, @journal, old @book, @book)
  }

export fn Dealer.new() -> Dealer {
  claim result.book.leads.is_empty()
  claim result.journal.closed.is_empty() and result.journal.open.records.is_empty()
  claim every territory: Text, person: Text {
    result.roster.weight(territory, person) == 0 and not result.roster.is_away(person)
  }

  Dealer { roster: Roster.new(), book: Book.new(), journal: Journal.new(Ledger.new()) }
}

// Returns all that the dealer knows, for the service to store.
export fn Dealer.save(self) -> List<u8> {
  claim snapshot.is_of(result, @roster, @book, @journal)

  snapshot.write(@roster, @book, @journal)
}

// Makes a dealer that carries on from where a saved one was.
export fn Dealer.restore(saved: [u8]) -> Dealer fails BadSnapshot {
  // Whatever a dealer saved is accepted, and nothing in it is lost.
  claim every original: Dealer {
    if snapshot.is_of(saved, original.roster, original.book, original.journal) {
      succeeds
        and restore_rules.is_same_roster(result.roster, original.roster)
        and restore_rules.is_same_book(result.book, original.book)
        and restore_rules.has_same_events(result.journal, original.journal)
    }
  }

  // The totals that each period opened with aren't saved, but they come out the same.
  claim every original: Dealer {
    if succeeds and snapshot.is_of(saved, original.roster, original.book, original.journal) {
      restore_rules.has_same_openings(result.journal, original.journal)
    }
  } by {
    restore_rules.same_openings(result.journal, original.journal, result.book, original.book)
  }

  // A change to any one byte of what a dealer saved is noticed.
  claim every original: Dealer, intact: List<u8>, at: Int, byte: u8 {
    if snapshot.is_of(intact, original.roster, original.book, original.journal)
        and checksum.is_altered(saved, intact, at, byte) {
      fails
    }
  }

  (roster, book, journal) = snapshot.parse(saved)
  Dealer { roster, book, journal }
}

// Sets a person's weight in a territory, for the leads that are offered from now on. A weight of 0
// takes them out of the territory and withdraws their open offers there. Their record is kept, in
// case they return.
export fn Dealer.set_weight(
  edit self,
  territory: Str,
  person: Str,
  weight: Weight,
) -> List<Notice> {
  claim every place: Text, other: Text {
    is_changed = place == territory and other == person
    @roster.weight(place, other)
      == if is_changed { weight } else { (old @roster).weight(place, other) }
  }

  claim every other: Text { @roster.is_away(other) == (old @roster).is_away(other) }
  claim status_rules.follows_roster(@roster, old @book, @book, person)

  @roster.set_weight(territory, person, weight)
  dealing.wake_stalled(@roster, edit @book, person)
  dealing.withdraw_offers(@roster, edit @book, edit @journal, person)
}

// Reports that a person is away, which withdraws their open offers, or that they're back. People
// are available until they're reported away.
export fn Dealer.set_available(edit self, person: Str, is_available: Bool) -> List<Notice> {
  claim every other: Text {
    @roster.is_away(other)
      == if other == person { not is_available } else { (old @roster).is_away(other) }
  }

  claim every place: Text, other: Text {
    @roster.weight(place, other) == (old @roster).weight(place, other)
  }

  claim status_rules.follows_roster(@roster, old @book, @book, person)

  @roster.set_available(person, is_available)
  dealing.wake_stalled(@roster, edit @book, person)
  dealing.withdraw_offers(@roster, edit @book, edit @journal, person)
}

pub data NewLead {
  id: Text,
  territory: Text,
  value: Value,
  // Who owns the lead's account in the customer records, if anyone does. A blank name is refused.
  account_owner: Text?,
}

// Reports a new lead. It goes straight to its account's owner, or else is queued for the next deal.
export fn Dealer.add_lead(edit self, new: NewLead) -> List<Notice> fails Refusal {
  spec is_blank = new.account_owner is some(name) and name.is_blank()
  claim fails == (is_blank or (old @book).leads.has(new.id))
  claim if fails { identical(self, old self) }
  claim if succeeds {
    @book.leads.get(new.id) is some(added)
      and (added.territory, added.value) == (new.territory, new.value)
      and added.passes.is_empty()
      and if new.account_owner is some(owner) {
        added.status == :assigned(owner)
      } else {
        added.status is :queued
      }
  }

  claim if succeeds { @book.is_after_put(old @book, @book.leads[new.id]) }

  // `assign` refuses a blank owner too, but by then the lead would have been added. A blank owner
  // also comes before any other refusal.
  if new.account_owner is some(name) and name.is_blank() { fail :blank_owner }
  if @book.leads.has(new.id) { fail :duplicate_lead }
  @book.put(Lead { id: new.id, territory: new.territory, value: new.value, status: :queued })
  owner = new.account_owner else return []
  @assign(new.id, owner)
}

// Gives a lead that has no owner yet to the owner of its account, for when the service learns of
// one after reporting the lead. An offer to anyone else is withdrawn.
export fn Dealer.assign(edit self, lead: Str, owner: Str) -> List<Notice> fails Refusal {
  claim succeeds
    == (not owner.is_blank()
      and (old @book).leads.get(lead) is some(was)
      and not status_rules.is_settled(was))
  claim if fails { identical(self, old self) }
  claim if succeeds and (old @book).leads.get(lead) is some(was) {
    if was.status is :offered(open) and open.person == owner {
      @book.is_after_put(old @book, Lead { ..was, status: :accepted(open) })
    } else {
      @book.is_after_put(old @book, Lead { ..was, status: :assigned(owner) })
    }
  }

  if owner.is_blank() { fail :blank_owner }
  found = @book.unowned_lead(lead)
  assigned = Notice.assigned(lead, owner, is_away: @roster.is_away(owner))
  var notices = List<Notice>()
  if found.open_offer() is some(offer) {
    // Someone who got the lead by turn keeps its credit, or this would hand them a free turn.
    if offer.person == owner {
      @book.set_status(lead, :accepted(offer))
      @journal.record(:accepted, @book.lead(lead))
      return [assigned]
    }

    notices.push(:withdrawn(lead, person: offer.person))
    @journal.record(:withdrawn, @book.lead(lead))
  }

  @book.set_status(lead, :assigned(owner))
  @journal.record(:assigned, @book.lead(lead))
  notices + [assigned]
}

// Ends the offers whose deadlines have come. Then offers each queued lead, oldest first, to the
// eligible person who is furthest behind.
export fn Dealer.deal(edit self, now: Moment, time_to_answer: Duration) -> List<Notice> {
  require time_to_answer > 0s, "an offer needs some time to be answered in"

  // A sum of times stops at the last date, instead of overflowing.
  require (now + time_to_answer) - now == time_to_answer, "the deadline is too far off to hold"

  // The leads that are queued or overdue are all dealt, and no other is touched.
  claim every id, was in (old @book).leads {
    @book.leads.get(id) is some(lead)
      and if was.status is :queued {
        deal_rules.is_dealt(@roster, was, lead, now + time_to_answer)
      } else if status_rules.is_overdue(was, now) {
        queued = Lead { ..lead, status: :queued }
        status_rules.is_passed_on(was, queued, :missed_deadline)
          and deal_rules.is_dealt(@roster, queued, lead, now + time_to_answer)
      } else {
        identical(lead, was)
      }
  }

  // They're dealt oldest first, each to the eligible person who is then furthest behind.
  spec ids = deal_rules.up_for_deal(old @book, now)
  claim deal_rules.is_dealt_in_turn(@roster, @book, ids)

  // A new offer lasts for just the time to answer, by exact arithmetic.
  claim every id, lead in @book.leads {
    if lead.status is :offered(offer) and not identical((old @book).leads.get(id), lead) {
      offer.deadline.micros() == now.micros() + time_to_answer.micros()
    }
  }

  // After the notices of expiry, the service is told of just the offers and stalls that happened.
  spec first = result.size - ids.size
  claim first >= 0 and notice_rules.announces_all(result[first..], @book, ids)

  // Each overdue offer has one notice of expiry, which says how many its person has missed in a
  // row.
  claim first >= 0
    and notice_rules.counts_misses(
      result[..first],
      deal_rules.overdue_ids(old @book, now),
      old @book,
      old @journal,
    )

  // Each offer is recorded with the deadline and the explanation that its notice has.
  claim every notice in result { notice_rules.has_terms_of(@journal, notice) }

  expired = dealing.expire_overdue(edit @book, edit @journal, now)
  prove @book.leads.keys().filter(id => @book.queued.has(id))
    == deal_rules.up_for_deal(old @book, now)
  dealt = dealing.deal_queued(@roster, edit @book, edit @journal, now + time_to_answer)
  proof absence_rules.new_offers_skip_absent(@roster, old @book, @book)
  expired + dealt
}

// Returns when `deal` next has an offer to end, or none if no offer is open.
export fn Dealer.next_deadline(self) -> Moment? {
  // No offer is overdue before then, and one is due just then.
  claim every _, lead in @book.leads {
    if lead.status is :offered(offer) { result is some(next) and next <= offer.deadline }
  }

  claim if result is some(next) {
    any _, lead in @book.leads { lead.status is :offered(offer) and offer.deadline == next }
  }

  @book.deadlines.values().min()
}

// Makes a person the owner of a lead that's on offer to them.
export fn Dealer.accept(edit self, lead: Str, person: Str, now: Moment) fails Refusal {
  spec was = (old @book).leads.get(lead)
  claim succeeds
    == (was is some(found)
      and status_rules.is_on_offer_to(found, person)
      and not status_rules.is_overdue(found, now))
  claim if fails { identical(self, old self) }
  claim if succeeds and was is some(found) and found.status is :offered(open) {
    @book.is_after_put(old @book, Lead { ..found, status: :accepted(open) })
  }

  offer = @book.offer_to(lead, person)
  if now >= offer.deadline { fail :too_late(offer.deadline) }
  @book.set_status(lead, :accepted(offer))
  @journal.record(:accepted, @book.lead(lead))
}

// Ends a person's offer and reverses its credit. The next deal offers the lead to someone else.
export fn Dealer.decline(edit self, lead: Str, person: Str) fails Refusal {
  spec was = (old @book).leads.get(lead)
  claim succeeds == (was is some(found) and status_rules.is_on_offer_to(found, person))
  claim if fails { identical(self, old self) }
  claim if succeeds and was is some(found) {
    status_rules.is_passed_on(found, @book.leads[lead], :declined)
      and @book.is_after_put(old @book, @book.leads[lead])
  }

  _ = @book.offer_to(lead, person)
  @journal.record(:declined, @book.lead(lead))
  @book.pass_on(lead, person, :declined)
}

// Gives a stalled lead another round, by forgetting who has let it go.
export fn Dealer.offer_again(edit self, lead: Str) fails Refusal {
  spec was = (old @book).leads.get(lead)
  claim succeeds == (was is some(found) and found.status is :stalled)
  claim if fails { identical(self, old self) }
  claim if succeeds and was is some(found) {
    passes = @book.leads[lead].passes
    passes.is_empty() and @book.is_after_put(old @book, Lead { ..found, status: :queued, passes })
  }

  found = @book.live_lead(lead)
  if found.status is not :stalled { fail :not_stalled }
  @book.put(Lead { ..found, status: :queued, passes: Map() })
}

// Closes a lead that has proved worthless, whatever its status. Its credit and its shares are
// reversed as they were given, even if weights have changed or people have left since.
export fn Dealer.disqualify(edit self, lead: Str) -> List<Notice> fails Refusal {
  spec was = (old @book).leads.get(lead)
  claim succeeds == (was is some(found) and found.status is not :disqualified)
  claim if fails { identical(self, old self) }
  claim if succeeds and was is some(found) {
    @book.is_after_put(old @book, Lead { ..found, status: :disqualified })
  }

  holder: Text? = @book.live_lead(lead).holder()
  @journal.record(:disqualified, @book.lead(lead))
  @book.set_status(lead, :disqualified)
  if holder is some(person) { [:disqualified(lead, person)] } else { [] }
}

// Corrects a lead's estimated value. Its credit and its shares become what they'd have been at that
// value, and it stays where it is. Giving the value that it already has changes nothing.
export fn Dealer.correct_value(edit self, lead: Str, value: Value) fails Refusal {
  spec was = (old @book).leads.get(lead)
  claim succeeds == (was is some(found) and found.status is not :disqualified)
  claim if fails or was?.value == value { identical(self, old self) }
  claim if succeeds and was is some(found) {
    value_correction_rules.is_corrected(found, @book.leads[lead], value)
      and @book.is_after_put(old @book, @book.leads[lead])
  }

  // The lead adds just what the same offer or assignment would have added at this value.
  claim every fresh: Lead {
    if succeeds and was is some(found) and value_correction_rules.is_same_at(found, fresh, value) {
      value_correction_rules.adds_the_same(@book.leads[lead], fresh)
    }
  } by {
    value_correction_rules.shares_are_settled(
      (old @book).leads[lead],
      @book.leads[lead],
      fresh,
      value,
    )
  }

  // Nobody gains or loses a lead.
  claim every id, before in (old @book).leads {
    @book.leads.get(id) is some(after)
      and after.owner() == before.owner()
      and after.open_offer()?.person == before.open_offer()?.person
  }

  // It can't move the turn of someone who had no part in the offer, such as by being away for it.
  claim every territory: Text, person: Text {
    if not (was is some(found) and value_correction_rules.has_part_in(found, territory, person)) {
      before = (old @book.ledger).totals_of(territory, person)
      after = @book.ledger.totals_of(territory, person)
      (after.fair_share, after.credit) == (before.fair_share, before.credit)
    }
  } by {
    if succeeds and was is some(found) {
      value_correction_rules.others_have_nothing(found, @book.leads[lead], territory, person)
    }
  }

  found = @book.live_lead(lead)
  if found.value == value { return }
  corrected = found.with_corrected_value(value)
  @journal.record_value_correction(@book.lead(lead), corrected)
  @book.put(corrected)
}

// Corrects the territory of a lead that's queued or stalled, and queues it there. It keeps its age
// and the people who let it go. Giving the territory that it already has changes nothing.
export fn Dealer.correct_territory(edit self, lead: Str, territory: Str) fails Refusal {
  spec was = (old @book).leads.get(lead)
  claim succeeds == (was is some(found) and found.status is :queued | :stalled)
  claim if fails or was?.territory == territory { identical(self, old self) }
  claim if succeeds and was is some(found) and found.territory != territory {
    @book.is_after_put(old @book, Lead { ..found, territory, status: :queued })
  }

  // Nobody gains or loses a lead, no total moves, and nothing is recorded.
  claim every id, before in (old @book).leads {
    @book.leads.get(id) is some(after) and after.holder() == before.holder()
  }

  claim @book.ledger.is_same(old @book.ledger) and identical(@journal, old @journal)

  found = @book.unowned_lead(lead)
  if found.open_offer() is some(offer) { fail :on_offer(offer.person) }
  if found.territory == territory { return }
  @book.put(Lead { ..found, territory, status: :queued })
}

// Returns a lead and its status, or none if it was never reported.
export fn Dealer.lead(self, id: Str) -> Lead? {
  claim identical(result, @book.leads.get(id))

  @book.leads.get(id)
}

// Returns the stalled leads of all territories, oldest first. Each has the people who let it go.
export fn Dealer.stalled_leads(self) -> List<Lead> {
  // It has every stalled lead once, as it stands, and no other.
  spec stalled = @book.leads.keys().filter(id => @book.leads.get(id)?.status is some(:stalled))
  claim result.size == stalled.size
    and every at, id in stalled { identical(@book.leads.get(id), result[at]) }

  @book.ids_by_age(@book.stalled).map(id => @book.lead(id))
}

// Returns the explanation that came with a lead's open or accepted offer, or none if it has
// neither.
export fn Dealer.explanation(self, lead: Str) -> Text? {
  found = try @book.leads.get(lead)
  explain(found, try found.credited_offer())
}

// Returns a territory's fairness record, in order of name. It has everyone with a weight there, and
// anyone else who has a share or a credit there.
export fn Dealer.standings(self, territory: Str) -> List<Standing> {
  claim every row in result {
    standings_rules.is_true_standing(row, @roster, @book.ledger, territory)
  }

  // Nobody is left out of the record, or counted twice.
  claim standings_rules.has_right_people(result, @roster, @book.ledger, territory)
  claim result.all_distinct(row => row.person)

  // The books balance: what people were credited with is what people were due.
  claim result.sum(row => row.behind) == 0

  standings.rows(@roster, @book, territory)
}

// Closes the open period by naming it, and opens the next. It ends no offer and moves nobody's
// turn.
export fn Dealer.close_period(edit self, name: Str) fails Refusal {
  claim fails == (name.is_empty() or (old @journal).closed.has(name))
  claim if fails { identical(self, old self) }
  claim if succeeds { @journal.is_after_close(old @journal, name) }
  claim identical(@book, old @book)

  @journal.close(name, @book.ledger)
}

// Returns the names of the closed periods, oldest first.
export fn Dealer.closed_periods(self) -> List<Text> {
  claim result == @journal.closed.keys()

  @journal.closed.keys()
}

// Returns a lead's events in order, or none if it was never reported.
export fn Dealer.history(self, lead: Str) -> List<Event>? {
  claim (result is not none) == @book.leads.has(lead)
  claim if result is some(events) { events == @journal.events_of(lead) }

  if @book.leads.has(lead) { @journal.history(lead) } else { none }
}

// Returns a territory's statement for a period, which is the name of a closed one, or none for the
// open one. It has a row, in order of name, for each person with a figure or a count that isn't
// zero.
export fn Dealer.statement(self, territory: Str, period: Str?) -> List<Row> fails Refusal {
  claim fails == (period is some(name) and not @journal.closed.has(name))
  claim if succeeds and @journal.named(period) is some(found) {
    statement_rules.is_statement(result, found, territory)
  }

  // Everyone ends where the next period starts, or at today's standing if the period is open.
  spec end = @journal.next_opening(period) else @book.ledger
  claim if succeeds {
    every person: Text {
      statement_rules.row_of(result, person).behind_at_end
        == deal_rules.behind(end, territory, person)
    }
  }

  found = @journal.period(period)
  rows = statement.rows(found, territory)
  prove found.ends_at(end)
  prove every person: Text {
    statement_rules.row_of(rows, person).behind_at_end == deal_rules.behind(end, territory, person)
  } by {
    statement_rules.row_ends_at(statement_rules.row_of(rows, person), found, territory, end)
  }

  rows
}

// Returns the events in a territory and a period that were a person's own or that changed their
// totals, in order. The period is the name of a closed one, or none for the open one.
export fn Dealer.entries(self, territory: Str, period: Str?, person: Str) -> List<Entry>
    fails Refusal {
  claim fails == (period is some(name) and not @journal.closed.has(name))
  claim if succeeds and @journal.named(period) is some(found) {
    statement_rules.are_entries(result, found.records, found, territory, person)
  }

  // They add up to the person's row in the statement.
  claim every rows: List<Row> {
    if succeeds
        and @journal.named(period) is some(found)
        and statement_rules.is_statement(rows, found, territory) {
      statement_rules.add_up_to(result, statement_rules.row_of(rows, person))
    }
  }

  found = @journal.period(period)
  entries = statement.entries(found, territory, person)
  prove every rows: List<Row> {
    if statement_rules.is_statement(rows, found, territory) {
      statement_rules.add_up_to(entries, statement_rules.row_of(rows, person))
    }
  } by {
    statement_rules.entries_add_up(entries, statement_rules.row_of(rows, person), found, territory)
  }

  entries
}
