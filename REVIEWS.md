# Reviews

## 2027-01-07, of ae2eb13 (after corrections)
**No bug found.** Everything was tried from Rust, through the released crate.

### What I tried
- **A second model, written for this review:** 4,000 random runs of 500 steps, with up to nine people
  in three territories. They had many ties, the largest values and weights, a clock that went back,
  restarts, 149,000 corrections, and names that were empty, looked alike or held a newline or a NUL.
  Every offer, standing, history, statement and entry agreed, and no explanation changed.
- **Upgrades:** 500 snapshots from each of four earlier builds (4dde5d1, 6530f96, d9e257a and
  708493a) were restored and run on against that model, with corrections.
- **Damage:** a snapshot was refused when cut at any length, with any one byte changed, or doubled.
- **Times and threads:** times before 1970, finer than a microsecond and at both ends of the range,
  and eight threads that corrected, closed, read and saved.
- **The sample caller,** on the ticket's corrections and on bad values.
- **Size:** a million leads, a snapshot of 2.2 GB, 2,000 people in a territory, 3,650 periods, and
  100,000 corrections of one lead. The slowest call was saving the million leads, at 11 s. Dealing
  100,000 leads one by one with none answered took 7 s in all, and listing 2,000 people's entries
  from a period of 200,000 leads took 15 s.

### For the owner to decide
The ticket, README.md or NOTES.md allows each of these, but each could hurt a user.

1. **A typo that's found after the close stays in that period.** Ann accepts L1 at 1,200,000, Jan is
   closed, and L1 is corrected to 12,000. Jan still says "1 accepted, worth 1200000.00", with no sign
   of the correction. Her turn is put right, but her accepted values, added up over the year, stay
   inflated. This is the open question in NOTES.md.
2. **A typo in a disqualified lead can never be corrected.** If that L1 is disqualified first, the
   correction is refused, as the ticket asks. Even the open statement goes on showing Ann with
   1,200,000 offered, accepted and disqualified.
3. **A blank or misspelled account owner takes a lead for good.** A lead that's reported with
   `account_owner: Some("")`, as a blank customer record might give, is assigned to "". No deal offers
   it, and `assign` to a real person is refused as already owned.
4. **A correction can add to a leaver's balance.** Ann accepts L1 at 1,000 and leaves, Cy joins, and
   L1 is corrected to 100,000. Bob goes from 500 to 50,000 behind, so Cy waits for a lead that was
   dealt before Cy came.
5. **Damage to a snapshot from before checksums can change the standings unnoticed.** Of the 14,640
   one-bit changes to one such snapshot, 3,996 were restored, and 865 of those changed the standings.
6. **Whoever can write a snapshot can rewrite its history.** I changed the offered event of a lead
   worth 100 to 200, and worked out the checksum again. It was restored, and the statement gave Ann
   200 of credit and a start of 100 behind, though she had started level.

## 2027-01-07, of cf217ce (a second look, at running it as a service)
**No bug found.** I read the code that runs, and tried the released crate from Rust.

### What I tried
- **A crash and a replayed log,** as README.md advises: 100 random runs of 3,000 steps, with 40 people
  in six territories, each resumed in a new process from five snapshots. Every answer was the same,
  and so was the last snapshot.
- **A rollback:** 6530f96, d9e257a and 708493a refuse today's snapshots that have an offer or a
  correction. 708493a restores those with no events, though NOTES.md says it can't, and loses nothing.
- **A long life:** memory stayed flat over 15,000 saves, as many restores, millions of refused calls
  and 60,000 short-lived threads. When 16 threads took turns to save 20,000 leads, it grew from 240 to
  650 MB, but that was glibc keeping freed blocks, and it didn't happen with 100,000 leads.
- **Readers side by side:** twelve threads with 64 KB stacks read, saved and restored under an
  `RwLock` while another wrote. The end was the same as with one thread.
- **Other sizes:** a snapshot of 4.6 GB was saved and restored. I also tried 20,000 dealers at once,
  and 5,000 territories over 365 periods. For 1,000 territories in one period of 200,000 leads, all
  the statements took 7 s, and all 5,000 lists of entries 29 s.
- **Fairness over 50,000 leads,** with one of ten reps away half the time, declining everything or
  declining the small leads. The other nine stayed within 0.1% of each other.
- **README.md's example and the sample caller,** with CRLF, its own output and huge values. The caller
  stops with an error at a line that isn't UTF-8, and its standings round values beyond 2^53.

### For the owner to decide
These are in addition to the six above. The rules allow each, but each could hurt a user.

7. **A lead that nobody answers overnight stays stalled.** Ann and then Bob miss L1, and it stalls with
   one notice. Both go away and come back, and the next day's deal offers nothing. It waits for
   `offer_again` or a newcomer, and no call lists the stalled leads, so the service has to remember it.
8. **A rep who never answers delays every lead.** Bob is behind and stops answering, but isn't
   reported away. A miss costs no turn, so he was offered each of the next 1,000 leads, and each
   waited out his 30 minutes. A typo can cause this, since `set_available("Ann", false)` succeeds
   though the rep is "ann", and she goes on getting offers.
9. **One deal with a wrong clock can't be undone.** L1 is on offer to Ann, and a deal is made with the
   clock a year ahead. She misses it, and it's offered to Bob until next year. With the clock put
   right, her acceptance is refused, and a deal 30 days later still leaves it with Bob.
10. **A mistyped territory can't be corrected.** L1 is reported in "N" for "n", and stalls. Reporting
    it again is refused, even once it's disqualified, so it needs a new id to be dealt in "n".
11. **Missed offers in a large team use far more memory than README.md's table suggests.** With 200
    reps in a territory, none reported away, 500 leads and 30 minutes to answer, one unanswered
    weekend made 64,000 offers. That left a snapshot of 690 MB, and saving it peaked at 4.4 GB. No
    call drops old events. With 20 reps the snapshot was 11 MB.
12. **A late retry undoes newer work.** L1 is corrected to 120,000 and then to 12,000. If the first
    call is sent again, it succeeds, and L1 is back at 120,000. Likewise a decline that's sent again
    after `offer_again` and a deal ends the same rep's new offer.
