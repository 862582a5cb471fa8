fn candidate(person: Str, weight: Weight = 1, behind: Amount = 0) -> Candidate {
  Candidate { person, weight, behind }
}

fn order(take candidates: List<Candidate>) -> List<Text> {
  line_up(candidates, 100).map(each => each.person)
}

test "the person furthest behind is first, whatever their weight" {
  expect order([candidate("ann", 9, -5), candidate("bob", 9, 2), candidate("cy", 1, 3)])
    == ["cy", "bob", "ann"]
}

test "a tie goes to the larger weight, and then by name" {
  expect order([candidate("bob"), candidate("ann"), candidate("cy", 2)]) == ["cy", "ann", "bob"]
}

test "a value is divided by weight" {
  line = line_up([candidate("ann", 3), candidate("bob", 1)], 1000)
  expect line.map(each => each.share) == [amount_of(750), amount_of(250)]
}

test "the first in line gets what rounding leaves" {
  line = line_up([candidate("ann"), candidate("bob"), candidate("cy", behind: 1)], 1)
  expect line.map(each => each.share) == [333_334, 333_333, 333_333]
}

test "the largest value and weights don't overflow" {
  heavy = u32.max_value()
  line = line_up([candidate("ann", heavy), candidate("bob", heavy)], Int.max_value())
  expect line.all(each => each.share * 2 == amount_of(Int.max_value()))
}

test "the shares add up to the value" (first: u16, others: List<u16>, value: Value) {
  line = line_up(([first] + others).map(n => candidate("p{n}", u32(n) + 1)), value)
  expect line.sum(each => each.share) == amount_of(value)
}
