// The arithmetic of one turn: who is next, and how much of the lead each person was due.

import ./roster { Weight }

must only panic explicitly

// A lead's estimated value, in whichever unit the service uses throughout, such as whole dollars.
pub type Value = Int where it >= 0

// A value in millionths. Whole units would be too coarse, since a lead worth 1 has to be shared.
pub type Amount = i128

// The Amount that stands for a value of 1.
export const amount_per_unit = 1_000_000

pub fn amount_of(value: Value) -> Amount { i128(value) * amount_per_unit }

// Someone who was eligible for a lead when it was offered.
pub data Candidate {
  person: Text,
  weight: Weight,
  // How far behind their fair share they were before this lead. It's negative if they were ahead.
  behind: Amount,
  // The part of this lead's value that was added to their fair share.
  share: Amount = 0,
}

// Puts the candidates in the order of their turns, and divides a lead's value among them by weight.
// The order doesn't depend on the value, so a good lead can't be steered to anyone.
pub fn line_up(take candidates: List<Candidate>, value: Value) -> List<Candidate> {
  proved require not candidates.is_empty(), every candidate in candidates { candidate.weight > 0 }

  // The same people are in line, and nobody is further behind than the first.
  claim result.size == old candidates.size
  claim every placed in result {
    any given in old candidates { is_same(placed, given) }
  }

  claim every given in old candidates {
    any placed in result { is_same(placed, given) }
  }

  claim if (old candidates).all_distinct(each => each.person) {
    result.all_distinct(each => each.person)
  }

  claim every placed in result { placed.behind <= result[0].behind }
  claim is_in_turn_order(result)

  claim is_shared_by_weight(result, value) and adds_up(result, value)

  candidates.sort_with(goes_before)
  share_out(edit candidates, value)
  candidates
}

pub spec fn is_same(a: Candidate, b: Candidate) -> Bool {
  a.person == b.person and a.weight == b.weight and a.behind == b.behind
}

// Whoever is further behind goes first. A tie goes to the larger weight, and then by name.
pub spec fn is_in_turn_order(line: [Candidate]) -> Bool {
  every at in 1..line.size {
    (earlier, later) = (line[at - 1], line[at])
    earlier.behind > later.behind
      or earlier.behind == later.behind and earlier.weight > later.weight
      or earlier.behind == later.behind
        and earlier.weight == later.weight
        and not later.person < earlier.person
  }
}

// The first in line is left out, since `adds_up` settles their share.
pub spec fn is_shared_by_weight(line: [Candidate], value: Value) -> Bool {
  total = line.sum(candidate => candidate.weight)
  total > 0 and every at in 1..line.size {
    line[at].share == value * 1_000_000 * line[at].weight / total
  }
}

pub spec fn adds_up(line: [Candidate], value: Value) -> Bool {
  line.sum(candidate => candidate.share) == value * 1_000_000
    and every candidate in line { candidate.share >= 0 }
}

// A line that `line_up` could have made of distinct people, if its shares also add up.
pub spec fn is_lined_up(line: [Candidate], value: Value) -> Bool {
  every candidate in line { candidate.weight > 0 }
    and line.all_distinct(candidate => candidate.person)
    and is_in_turn_order(line)
    and is_shared_by_weight(line, value)
}

// Tests a line that was read from outside.
pub fn is_valid_line(line: [Candidate], value: Value) -> Bool {
  claim result == is_lined_up(line, value)

  if line.is_empty() or line.any(candidate => candidate.weight == 0) { return false }
  if has_repeat(line) { return false }
  total_weight = line.sum(candidate => i128(candidate.weight))
  for at in 1..line.size {
    if goes_before(line[at], line[at - 1]) { return false }
    if line[at].share != amount_of(value) * line[at].weight / total_weight { return false }
  }

  true
}

fn has_repeat(line: [Candidate]) -> Bool {
  claim result == not line.all_distinct(candidate => candidate.person)

  var seen = Set<Str>()
  for at, candidate in line {
    invariant every person: Str {
      seen.has(person) == line[..at].any(each => each.person == person)
    }

    if not seen.add(candidate.person) { return true }
  }

  false
}

fn goes_before(a: Candidate, b: Candidate) -> Bool {
  if a.behind != b.behind { return a.behind > b.behind }
  if a.weight != b.weight { return a.weight > b.weight }
  a.person < b.person
}

// What's left by rounding down goes to the first in line. That's whoever is offered the lead, so no
// one person collects it turn after turn.
pub fn share_out(edit line: List<Candidate>, value: Value) {
  proved require not line.is_empty(), every candidate in line { candidate.weight > 0 }
  claim line.size == old line.size
    and every at in 0..line.size { is_same(line[at], (old line)[at]) }
  claim is_shared_by_weight(line, value) and adds_up(line, value)

  amount = amount_of(value)
  total_weight = line.sum(candidate => i128(candidate.weight))
  spec given = line
  var left = amount
  for at in 1..line.size {
    invariant line.size == given.size and every i in 0..line.size { is_same(line[i], given[i]) }
    invariant every i in 1..at { line[i].share == amount * line[i].weight / total_weight }
    invariant every i in 1..at { line[i].share >= 0 }
    invariant left == amount - line[1..at].sum(candidate => candidate.share)
    invariant left * total_weight
      >= amount * (total_weight - given[1..at].sum(candidate => candidate.weight))
    invariant 0 <= left <= amount

    share = amount * line[at].weight / total_weight
    line[at].share = share
    left -= share
  }

  line[0].share = left
}
