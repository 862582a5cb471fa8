// Writes snapshots as earlier versions did.

import bytes { Bytes }
import /src/lead { Lead }
import /src/roster { Roster }

data Body is Bytes { roster: Roster, leads: List<Lead> }

// This was the whole snapshot until there were checksums, and followed the checksum until there
// were periods.
pub fn body(roster: Roster, leads: List<Lead>) -> List<u8> { bytes.encode(Body { roster, leads }) }
