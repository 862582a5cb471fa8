// How everyone in a territory stands today.

import ./book { Book }
import ./ledger { Totals }
import ./roster { Roster, Weight }
import ./spec/deal_rules { behind }
import ./spec/standings_rules { books_balance, has_right_people, is_true_standing }
import ./turn { Amount }

must only panic explicitly

// A person's line in a territory's fairness record.
pub data Standing {
  person: Text,
  weight: Weight,
  is_away: Bool,
  totals: Totals,
  // Their fair share less their credit. It's negative if they're ahead.
  behind: Amount,
}

pub fn rows(roster: Roster, book: Book, territory: Str) -> List<Standing> {
  claim every row in result { is_true_standing(row, roster, book.ledger, territory) }
  claim has_right_people(result, roster, book.ledger, territory)
  claim result.all_distinct(row => row.person)
  claim result.sum(row => row.behind) == 0

  people = Set.of(roster.members(territory) + book.ledger.people(territory)).keys().sorted()
  proof books_balance(book, territory, people)
  all = people.map(person => {
    totals = book.ledger.totals_of(territory, person)
    Standing {
      person,
      weight: roster.weight(territory, person),
      is_away: roster.is_away(person),
      totals,
      behind: totals.behind(),
    }
  })

  prove all.map(row => row.person) == people
  prove every person: Text { all.any(row => row.person == person) == people.has(person) }
  prove all.map(row => row.behind) == people.map(person => behind(book.ledger, territory, person))
  all
}
