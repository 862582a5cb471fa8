// The arithmetic of one turn: who is next, and how much of the lead each person was due.

import ./roster { Weight }

must only panic explicitly

// A lead's estimated value, in whichever unit the service uses throughout, such as whole dollars.
pub type Value = Int where it >= 0

// A value in millionths. Whole units would be too coarse, since a lead worth 1 has to be shared.
pub type Amount = i128

// The Amount that stands for a value of 1.
export const amount_per_unit = 1_000_000

pub fn amount_of(value: Value) -> Amount { i128(value) * amount_per_unit }

// Someone who was eligible for a lead when it was offered.
pub data Candidate {
  person: Text,
  weight: Weight,
  // How far behind their fair share they were before this lead. It's negative if they were ahead.
  behind: Amount,
  // The part of this lead's value that was added to their fair share.
  share: Amount = 0,
}

// Puts the candidates in the order of their turns, and divides a lead's value among them by weight.
// The order doesn't depend on the value, so a good lead can't be steered to anyone.
pub fn line_up(take candidates: List<Candidate>, value: Value) -> List<Candidate> {
  require not candidates.is_empty(), every candidate in candidates { candidate.weight > 0 }

  candidates.sort_with(goes_before)
  share_out(edit candidates, value)
  candidates
}

fn goes_before(a: Candidate, b: Candidate) -> Bool {
  if a.behind != b.behind { return a.behind > b.behind }
  if a.weight != b.weight { return a.weight > b.weight }
  a.person < b.person
}

// What's left by rounding down goes to the first in line. That's whoever is offered the lead, so no
// one person collects it turn after turn.
fn share_out(edit line: List<Candidate>, value: Value) {
  amount = amount_of(value)
  total_weight = line.sum(candidate => i128(candidate.weight))
  var left = amount
  for edit candidate in line[1..] {
    candidate.share = amount * candidate.weight / total_weight
    left -= candidate.share
  }

  line[0].share = left
}
