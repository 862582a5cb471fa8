// Says in words why an offer went to the person that it did.

import ./lead { Exclusion, Lead, Offer }
import ./turn { Amount, Candidate, amount_per_unit }

must only panic explicitly

// Returns a sentence that gives the reason, and then a line for each person in the territory.
pub fn explain(lead: Lead, offer: Offer) -> Text {
  value = offer.original_value else lead.value
  var text = "{offer.person} was offered this lead, worth {value}, {reason(offer.line)}."
  is_exact = would_look_tied(offer.line)
  for candidate in offer.line {
    place = position(candidate.behind, is_exact)
    text.add("\n- {candidate.person} (weight {candidate.weight}) was {place}")
  }

  for person, exclusion in offer.excluded { text.add("\n- {person} {describe(exclusion)}") }

  text
}

fn reason(line: [Candidate]) -> Str {
  [first, second, ..] = line else return "as the only eligible person"
  if first.behind != second.behind { return "as the eligible person furthest behind" }
  if first.weight != second.weight { return "in a tie that went to the larger weight" }
  "in a tie that went by name"
}

// Rounding would give the first in line the same figure as someone who was less far behind.
fn would_look_tied(line: [Candidate]) -> Bool {
  first = line.first() else return false
  rival = line.first_where(candidate => candidate.behind != first.behind) else return false
  position(rival.behind) == position(first.behind)
}

fn position(behind: Amount, is_exact: Bool = false) -> Text {
  if behind == 0 { return "level" }
  magnitude = if is_exact { exact_text(behind) } else { rounded_text(behind) }
  "{magnitude} {if behind > 0 { "behind" } else { "ahead" }}"
}

// Gives all six places, and leaves out the sign.
fn exact_text(amount: Amount) -> Text {
  "{(amount / amount_per_unit).abs()}.{Int((amount % amount_per_unit).abs()).zero_pad(6)}"
}

// Rounds to two places, and leaves out the sign.
fn rounded_text(amount: Amount) -> Text {
  hundredths = ((amount / (amount_per_unit / 200)).abs() + 1) / 2
  if hundredths == 0 { return "less than 0.01" }
  "{hundredths / 100}.{Int(hundredths % 100).zero_pad(2)}"
}

table describe(exclusion: Exclusion) -> Str {
  :not_in_territory => "wasn't in the territory"
  :away             => "was away"
  :declined         => "had declined it"
  :missed_deadline  => "had missed its deadline"
}
