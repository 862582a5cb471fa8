import ./turn { line_up }

expect position(0) == "level"
expect position(4_999) == "less than 0.01 behind"
expect position(5_000) == "0.01 behind"
expect position(-666_666) == "0.67 ahead"
expect position(1_999_995_000) == "2000.00 behind"
expect position(-1, is_exact: true) == "0.000001 ahead"

expect position(i128.min_value(), is_exact: true)
  == "170141183460469231731687303715884.105728 ahead"

fn candidate(person: Str, weight: u32, behind: Amount) -> Candidate {
  Candidate { person, weight, behind }
}

test "the reason names the rule that decided" {
  ann = candidate("ann", 2, 5)
  expect reason([ann]) == "as the only eligible person"
  expect reason([ann, candidate("bob", 9, 4)]) == "as the eligible person furthest behind"
  expect reason([ann, candidate("bob", 1, 5)]) == "in a tie that went to the larger weight"
  expect reason([ann, candidate("bob", 2, 5)]) == "in a tie that went by name"
}

// Reads a row such as "- ann (weight 2) was 0.50 ahead", taking its figure at face value.
fn read_row(row: Str) -> Candidate {
  words = row.words().list()
  weight = words[3].trim_suffix(")").to_int() else panic("a weight is a number")
  size = match words[5] {
    "level" => 0
    "less" => 1
    else => {
      (whole, fraction) = words[5].cut('.')
      "{whole}{(fraction else "").pad_end(6, '0')}".to_int() else panic("a figure is a number")
    }
  }

  candidate(words[1], u32(weight), if row.ends_with("ahead") { -size } else { size })
}

type Few = Int where 0 <= it <= 2

// People are drawn close together, by a step that's sometimes too small for two places to show.
test "anyone can check an offer from the figures that its explanation shows" (
  center: i32,
  first: (Few, Few),
  others: List<(Few, Few)>,
) {
  step = each(1, 4_000, 10_000)
  var people = List<Candidate>()
  for at, (weight, steps) in [first] + others {
    people.push(candidate("p{at}", u32(weight + 1), Int(center) + (steps - 1) * step))
  }

  line = line_up(people, 100)
  lead = Lead { id: "a", territory: "north", value: 100, status: :queued }
  offer = Offer { person: line[0].person, deadline: Moment.epoch(), line, excluded: Map() }
  rows = explain(lead, offer).lines()

  // The rules, applied to the figures as they read, give the same person for the same reason.
  shown = line_up(rows[1..].map(row => read_row(row)), 100)
  expect shown[0].person == offer.person
  expect rows[0].ends_with("{reason(shown)}.")
}
