import /tests/old_format
import ./lead { Offer, Pass, Status }
import ./turn { Amount, Candidate }

// An offer to Ann. The people in line are level, and have the same weight.
fn offer_with_shares(shares: [Amount]) -> Offer {
  line = List.filled_by(shares.size, at => {
    Candidate { person: ["ann", "bob"][at], weight: 1, behind: 0, share: shares[at] }
  })

  Offer { person: "ann", deadline: Moment.epoch(), line, excluded: Map() }
}

fn even_offer() -> Offer { offer_with_shares([500_000, 500_000]) }

fn lead_with(take status: Status) -> Lead { Lead { id: "a", territory: "north", value: 1, status } }

fn lead_with_shares(shares: [Amount]) -> Lead { lead_with(:accepted(offer_with_shares(shares))) }

fn pair() -> Roster {
  var roster = Roster.new()
  for person in ["ann", "bob"] { roster.set_weight("north", person, 1) }
  roster
}

// Each snapshot is tried as it's written now, and in both of the earlier forms.
fn saved(take leads: List<Lead>, take roster: Roster = Roster.new()) -> List<u8> {
  match each(0..3) {
    0 => checksum.wrap(bytes.encode(Snapshot { roster, leads }))
    1 => checksum.wrap(old_format.body(roster, leads))
    else => old_format.body(roster, leads)
  }
}

test "a snapshot that's cut short anywhere is refused" {
  whole = saved([lead_with_shares([500_000, 500_000])])
  expect parse(whole).1.leads.size == 1
  for size in 0..whole.size { expect parse(whole[..size]) fails :unreadable }
}

test "a snapshot whose books don't balance is refused" {
  huge = i128.max_value()
  cases: List<List<Amount>> = [[], [999_999], [1_000_001], [2_000_000, -1_000_000], [huge, huge]]
  for shares in cases {
    expect parse(saved([lead_with_shares(shares)])) fails :unbalanced_lead("a")
  }
}

test "a snapshot can't credit a lead twice" {
  lead = lead_with_shares([1_000_000])
  expect parse(saved([lead, lead])) fails :repeated_lead("a")
}

test "a snapshot is refused if no deal could have made one of its offers" {
  var offer = even_offer(), passes = Map<Text, Pass>()
  match each(0..8) {
    0 => offer.person = each("bob", "a stranger")
    1 => offer.line[1].person = "ann"
    2 => offer.line[1].behind = 1
    3 => offer.line[1].person = "al"
    4 => offer = offer_with_shares([400_000, 600_000])
    5 => for edit candidate in offer.line { candidate.weight = 0 }
    6 => offer.excluded["bob"] = :away
    else => passes["bob"] = :declined
  }

  lead = Lead { ..lead_with(each(Status.offered(offer), :accepted(offer))), passes }
  expect parse(saved([lead], pair())) fails :impossible_offer("a")
}

test "an offer's holder has to be eligible until they accept it, and not after" {
  var roster = pair()
  expect parse(saved([lead_with(:offered(even_offer()))], roster)) succeeds
  if each(true, false) {
    roster.set_available("ann", false)
  } else {
    roster.set_weight("north", "ann", 0)
  }

  expect parse(saved([lead_with(:offered(even_offer()))], roster)) fails :at_odds_with_roster("a")
  expect parse(saved([lead_with(:accepted(even_offer()))], roster)) succeeds
}

test "a snapshot is refused if a lead is stalled that someone could take" {
  var roster = pair(), lead = lead_with(:stalled)
  lead.passes["ann"] = :declined
  expect parse(saved([lead], roster)) fails :at_odds_with_roster("a")
  roster.set_available("bob", false)
  expect parse(saved([lead], roster)) succeeds
}

test "a snapshot is refused if a period's name is empty or used" {
  closed = ["Jan", each("Jan", "")].map(name => ClosedPeriod { name, records: [] })
  body = bytes.encode(Snapshot { roster: pair(), leads: [], closed })
  expect parse(checksum.wrap(body)) fails :unreadable
}
