// What a territory's standings have to say, and the lemmas that prove that they balance. None of
// this runs.

import ../book { Book }
import ../lead { Lead, share_in }
import ../ledger { Ledger, Totals }
import ../roster { Roster }
import ../standings { Standing }
import ../turn { Candidate }
import ./deal_rules { behind }

pub spec fn is_true_standing(
  row: Standing,
  roster: Roster,
  ledger: Ledger,
  territory: Str,
) -> Bool {
  row.totals == ledger.totals_of(territory, row.person)
    and row.behind == behind(ledger, territory, row.person)
    and row.weight == roster.weight(territory, row.person)
    and row.is_away == roster.is_away(row.person)
}

// The rows are of just the people who have a weight or a total in the territory.
pub spec fn has_right_people(
  rows: [Standing],
  roster: Roster,
  ledger: Ledger,
  territory: Str,
) -> Bool {
  every person: Text {
    rows.any(row => row.person == person)
      == (roster.weight(territory, person) > 0 or ledger.totals_of(territory, person) != Totals {})
  }
}

// What people were credited with is what people were due. This holds of any list that has everyone
// with a record in the territory, once each.
pub proof fn books_balance(book: Book, territory: Str, people: [Text]) {
  require people.all_distinct(person => person)
  require every person: Text {
    if book.ledger.totals_of(territory, person) != Totals {} { people.has(person) }
  }

  claim people.sum(person => behind(book.ledger, territory, person)) == 0

  leads = book.leads.values()
  prove every at in 0..leads.size { lists_everyone(people, leads[at], territory) } by {
    prove every person: Text {
      if not people.has(person) {
        leads[at].share_for(territory, person) == 0 and leads[at].credit_for(territory, person) == 0
      }
    } by {
      nothing_from_any(leads, at, territory, person)
    }
  }

  prove every lead in leads { people.sum(person => lead.effect_on(territory, person)) == 0 } by {
    lead_balances(lead, territory, people)
  }

  // Adding up by person gives the same as adding up by lead, and each lead comes to 0.
  sum_by_rows_or_columns(
    people,
    leads,
    (person, lead) => lead.effect_on(territory, person),
    person => behind(book.ledger, territory, person),
    _ => 0,
  )
}

// The lead adds nothing to the turns of anyone who isn't listed.
spec fn lists_everyone(people: [Text], lead: Lead, territory: Str) -> Bool {
  every person: Text {
    people.has(person)
      or lead.share_for(territory, person) == 0 and lead.credit_for(territory, person) == 0
  }
}

// No amount is negative, so a total of 0 has nothing from any lead.
proof fn nothing_from_any(leads: [Lead], at: Int, territory: Str, person: Str) {
  require 0 <= at < leads.size, every lead in leads { lead.is_balanced() }
  claim 0
    <= leads[at].share_for(territory, person)
    <= leads.sum(lead => lead.share_for(territory, person))
  claim 0
    <= leads[at].credit_for(territory, person)
    <= leads.sum(lead => lead.credit_for(territory, person))
}

proof fn lead_balances(lead: Lead, territory: Str, people: [Text]) {
  require people.all_distinct(person => person)
  require lead.is_balanced() and lists_everyone(people, lead, territory)
  claim people.sum(person => lead.effect_on(territory, person)) == 0

  if lead.credited_offer() is some(offer) and lead.territory == territory {
    line_is_counted(offer.line, people)
    prove lead.credit_for(territory, offer.person) == lead.value * 1_000_000
  }
}

proof fn line_is_counted(line: [Candidate], people: [Text]) {
  require people.all_distinct(person => person)
  require every candidate in line { candidate.share == 0 or people.has(candidate.person) }
  claim people.sum(person => share_in(line, person)) == line.sum(candidate => candidate.share)

  if line.last() is some(last) {
    rest = line[..line.size - 1]
    line_is_counted(rest, people)
  }
}
