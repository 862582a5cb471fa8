# Reviews

## 2027-01-07, of ae2eb13 (after corrections)
**No bug found.** Everything was tried from Rust, through the released crate.

### What I tried
- **A second model, written for this review:** 4,000 random runs of 500 steps, with up to nine people
  in three territories. They had many ties, the largest values and weights, a clock that went back,
  restarts, 149,000 corrections, and names that were empty, looked alike or held a newline or a NUL.
  Every offer, standing, history, statement and entry agreed, and no explanation changed.
- **Upgrades:** 500 snapshots from each of four earlier builds (4dde5d1, 6530f96, d9e257a and
  708493a) were restored and run on against that model, with corrections.
- **Damage:** a snapshot was refused when cut at any length, with any one byte changed, or doubled.
- **Times and threads:** times before 1970, finer than a microsecond and at both ends of the range,
  and eight threads that corrected, closed, read and saved.
- **The sample caller,** on the ticket's corrections and on bad values.
- **Size:** a million leads, a snapshot of 2.2 GB, 2,000 people in a territory, 3,650 periods, and
  100,000 corrections of one lead. The slowest call was saving the million leads, at 11 s. Dealing
  100,000 leads one by one with none answered took 7 s in all, and listing 2,000 people's entries
  from a period of 200,000 leads took 15 s.

### For the owner to decide
The ticket, README.md or NOTES.md allows each of these, but each could hurt a user.

1. **A typo that's found after the close stays in that period.** Ann accepts L1 at 1,200,000, Jan is
   closed, and L1 is corrected to 12,000. Jan still says "1 accepted, worth 1200000.00", with no sign
   of the correction. Her turn is put right, but her accepted values, added up over the year, stay
   inflated. This is the open question in NOTES.md.
2. **A typo in a disqualified lead can never be corrected.** If that L1 is disqualified first, the
   correction is refused, as the ticket asks. Even the open statement goes on showing Ann with
   1,200,000 offered, accepted and disqualified.
3. **A blank or misspelled account owner takes a lead for good.** A lead that's reported with
   `account_owner: Some("")`, as a blank customer record might give, is assigned to "". No deal offers
   it, and `assign` to a real person is refused as already owned.
4. **A correction can add to a leaver's balance.** Ann accepts L1 at 1,000 and leaves, Cy joins, and
   L1 is corrected to 100,000. Bob goes from 500 to 50,000 behind, so Cy waits for a lead that was
   dealt before Cy came.
5. **Damage to a snapshot from before checksums can change the standings unnoticed.** Of the 14,640
   one-bit changes to one such snapshot, 3,996 were restored, and 865 of those changed the standings.
6. **Whoever can write a snapshot can rewrite its history.** I changed the offered event of a lead
   worth 100 to 200, and worked out the checksum again. It was restored, and the statement gave Ann
   200 of credit and a start of 100 behind, though she had started level.
