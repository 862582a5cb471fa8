expect position(0) == "level"
expect position(4_999) == "less than 0.01 behind"
expect position(5_000) == "0.01 behind"
expect position(-666_666) == "0.67 ahead"
expect position(1_999_995_000) == "2000.00 behind"

fn candidate(person: Str, weight: u32, behind: Amount) -> Candidate {
  Candidate { person, weight, behind }
}

test "the reason names the rule that decided" {
  ann = candidate("ann", 2, 5)
  expect reason([ann]) == "as the only eligible person"
  expect reason([ann, candidate("bob", 9, 4)]) == "as the eligible person furthest behind"
  expect reason([ann, candidate("bob", 1, 5)]) == "in a tie that went to the larger weight"
  expect reason([ann, candidate("bob", 2, 5)]) == "in a tie that went by name"
}
