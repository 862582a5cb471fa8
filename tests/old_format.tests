// Writes any roster and leads in the format that snapshots had before there were periods.

import bytes { Bytes }
import /dealer { Dealer }
import /src/lead { Exclusion, Lead, Offer, Pass }
import /src/roster { Roster }
import /src/snapshot
import /src/turn { Candidate, Value }

data Body is Bytes { roster: Roster, leads: List<OldLead> }

data OldLead {
  id: Text,
  territory: Text,
  value: Value,
  status: OldStatus,
  passes: Map<Text, Pass> = Map(),
}

type OldStatus =
  | queued
  | stalled
  | offered(OldOffer)
  | accepted(OldOffer)
  | assigned(owner: Text)
  | disqualified

// An offer had no original value until values could be corrected.
data OldOffer {
  person: Text,
  deadline: Moment,
  line: List<Candidate>,
  excluded: Map<Text, Exclusion>,
}

// This was the whole snapshot until there were checksums, and followed the checksum until there
// were periods.
pub fn body(roster: Roster, leads: List<Lead>) -> List<u8> {
  bytes.encode(Body { roster, leads: leads.map(old_lead) })
}

pub fn save_without_checksum(dealer: Dealer) -> List<u8> {
  (roster, book, _) = snapshot.parse(dealer.save())
  body(roster, book.leads.values())
}

fn old_lead(lead: Lead) -> OldLead {
  status: OldStatus = match lead.status {
    :queued => :queued
    :stalled => :stalled
    :offered(offer) => :offered(old_offer(offer))
    :accepted(offer) => :accepted(old_offer(offer))
    :assigned(owner) => :assigned(owner)
    :disqualified => :disqualified
  }

  OldLead { id: lead.id, territory: lead.territory, value: lead.value, status, passes: lead.passes }
}

fn old_offer(offer: Offer) -> OldOffer {
  Offer { person, deadline, line, excluded, .. } = offer
  OldOffer { person, deadline, line, excluded }
}
