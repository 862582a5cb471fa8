import ./lead { Offer }
import ./turn { Amount, Candidate }

fn lead_with_shares(shares: [Amount]) -> Lead {
  line = shares.map(share => Candidate { person: "ann", weight: 1, behind: 0, share })
  offer = Offer { person: "ann", deadline: Moment.epoch(), line, excluded: Map() }
  Lead { id: "a", territory: "north", value: 1, status: :accepted(offer) }
}

fn saved(take leads: List<Lead>) -> List<u8> {
  bytes.encode(Snapshot { roster: Roster.new(), leads })
}

test "a snapshot that's cut short anywhere is refused" {
  whole = saved([lead_with_shares([400_000, 600_000])])
  expect parse(whole).1.leads.size == 1
  for size in 0..whole.size { expect parse(whole[..size]) fails :unreadable }
}

test "a snapshot whose books don't balance is refused" {
  huge = i128.max_value()
  cases: List<List<Amount>> = [[], [999_999], [1_000_001], [2_000_000, -1_000_000], [huge, huge]]
  for shares in cases {
    expect parse(saved([lead_with_shares(shares)])) fails :unbalanced_lead("a")
  }
}

test "a snapshot can't credit a lead twice" {
  lead = lead_with_shares([1_000_000])
  expect parse(saved([lead, lead])) fails :repeated_lead("a")
}
