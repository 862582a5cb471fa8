// Says in words why an offer went to the person that it did.

import ./lead { Exclusion, Lead, Offer }
import ./turn { Amount, Candidate, amount_per_unit }

must only panic explicitly

// Returns a sentence that gives the reason, and then a line for each person in the territory.
pub fn explain(lead: Lead, offer: Offer) -> Text {
  var text = "{offer.person} was offered this lead, worth {lead.value}, {reason(offer.line)}."
  for candidate in offer.line {
    text.add("\n- {candidate.person} (weight {candidate.weight}) was {position(candidate.behind)}")
  }

  for person, exclusion in offer.excluded { text.add("\n- {person} {describe(exclusion)}") }

  text
}

fn reason(line: [Candidate]) -> Str {
  [first, second, ..] = line else return "as the only eligible person"
  if first.behind != second.behind { return "as the eligible person furthest behind" }
  if first.weight != second.weight { return "in a tie that went to the larger weight" }
  "in a tie that went by name"
}

fn position(behind: Amount) -> Text {
  if behind == 0 { return "level" }
  "{magnitude_text(behind)} {if behind > 0 { "behind" } else { "ahead" }}"
}

// Rounds to two places, and leaves out the sign.
fn magnitude_text(amount: Amount) -> Text {
  hundredths = ((amount / (amount_per_unit / 200)).abs() + 1) / 2
  if hundredths == 0 { return "less than 0.01" }
  "{hundredths / 100}.{Int(hundredths % 100).zero_pad(2)}"
}

table describe(exclusion: Exclusion) -> Str {
  :not_in_territory => "wasn't in the territory"
  :away             => "was away"
  :declined         => "had declined it"
  :missed_deadline  => "had missed its deadline"
}
