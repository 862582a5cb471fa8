import ./explanation { explain }
import ./turn { line_up }

// A lead on offer to the first of some people who are level, and have these weights plus 1.
fn offered(value: Value, weights: [u16]) -> Lead {
  people = List.filled_by(weights.size, at => {
    Candidate { person: "p{at}", weight: u32(weights[at]) + 1, behind: 0 }
  })

  line = line_up(people, value)
  offer = Offer { person: line[0].person, deadline: Moment.epoch(), line, excluded: Map() }
  Lead { id: "a", territory: "north", value, status: :offered(offer) }
}

fn offer_of(lead: Lead) -> Offer { lead.open_offer() else panic("the lead is on offer") }

test "an offer is shared as at its lead's latest value, and explained as at its first" (
  weight: u16,
  others: List<u16>,
  first: Value,
  corrections: List<Value>,
) {
  weights = [weight] + others
  original = offered(first, weights)
  var lead = copy original
  for value in corrections {
    lead = lead.with_corrected_value(value)
    expect lead.value == value
    expect offer_of(lead) == Offer { ..offer_of(offered(value, weights)), original_value: first }
    expect explain(lead, offer_of(lead)) == explain(original, offer_of(original))
  }
}
