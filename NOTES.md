# Notes

## Rules that must always hold
1. A lead has at most one owner or open offer, and an owned lead never changes hands.
2. A lead from an owned account goes to that account's owner. No call gives one to a blank owner.
3. An unowned lead goes to the eligible person who is furthest behind.
4. Time away builds up no claim, and costs none either.
5. A disqualified lead reverses exactly the credit that it was given, once. So does an offer that
   ends without being accepted.
6. The books balance: what people were credited with is what people were due.
7. No lead is forgotten. If someone could take it, the next deal offers it. The list of stalled
   leads has every stalled lead once, and no other.
8. An offer's deadline is the deal's time plus the time to answer.
9. An explanation gives the figures and the reasons that really decided the offer.
10. A restart loses nothing, and a damaged snapshot can't put an offer with someone who isn't
    eligible.
11. A closed period's statement and entries never change, whatever happens later.
12. Every statement reconciles. A row's start, plus its net fair share, less its net credit, is its
    end. That's the next period's start, or today's standing for the open period. A person's entries
    add up to their row.
13. A history only grows, and says what really happened, with each explanation as it was given.
14. However often a lead's value is corrected, it adds to the standings just what the same offer or
    assignment would have added at its latest value.
15. Correcting a value or a territory never changes who has a lead, and correcting a territory
    changes nobody's totals.

## Other rules
These are the ones that neither SPEC.md nor README.md gives.

### Turns
- Who is furthest behind is measured before the lead is shared, so its value can't steer it. A lead
  worth 0 moves nobody's turn, so a run of them all goes to one person.
- Shares are rounded down to a millionth, and what's left goes to the person with the offer. That
  can break what would have been an exact tie.
- An explanation's figures have two places, or all six if two would make a close call look like a
  tie.
- Declining costs no turn, and nor does missing any number of deadlines. Each forfeits the person's
  share of that lead. So someone at the front of the line can wait there for a large lead.
- A lead that only one person is eligible for costs them no turn.
- A newcomer starts level, and a new weight only applies to later offers.
- A leaver's balance stays on their own row, in case they return, and is never written off or shared
  out. So the people who stay needn't be level with a newcomer, or with someone back from time away.
- A reversal or a corrected value reaches everyone who shared in the offer, even if they've since
  gone away or left.

### Offers
- An offer can't be accepted at its deadline, but it stays open until a deal ends it, and only then
  is it missed. If it's declined, withdrawn, assigned or disqualified first, it's recorded as that.
- Going away or leaving the territory withdraws a person's open offers. That isn't a pass, so they
  can be offered the same lead again.
- A person's count of misses in a row covers all territories and periods, in the order of the
  notices. Only an acceptance or a decline of theirs starts it again.
- A deal whose deadline can't be held is rejected even if it has nothing to offer.
- Only a deal stalls a lead, so one that's queued isn't listed, even if nobody could take it.
- A repeated report of a lead, an acceptance or a disqualification is refused.

### Account owners and names
- The service names an account's owner with each lead. Accepting a lead doesn't make anyone one.
- An account's owner needn't have a weight. They get its lead even while they're away, and the
  notice says that they are.
- Assigning a lead to the holder of its offer counts as their accepting it, even past the deadline.
  So it stays on their turn, is recorded as accepted, and starts their count of misses again.
  Assigning it to anyone else is recorded as withdrawn and then assigned. A lead that's reported
  with an owner is recorded as assigned.
- A blank account owner is refused before any other refusal, in a report and in an assignment. Blank
  is empty, or only Unicode's white space and zero-width spaces and joiners.
- Any other name is kept as it's given, with no trimming. A name on the roster may be blank, and
  that person can be offered a lead and accept it.

### Periods, histories and statements
- A period covers all territories. Closing it with an empty or used name is refused. Closing ends no
  offer and moves nobody's turn.
- An event, and all that it adds or takes back, belongs to the period that's open during the call
  that causes it.
- Disqualifying a lead or correcting its value is one event, which names whoever owned the lead or
  had it on offer, if anyone.
- Reporting a lead, its stalling, starting again on it and correcting its territory aren't events.
- A statement has a row for a person just when some figure or count in it isn't zero. So someone who
  isn't level has a row in a period when nothing happened. Rows are in order of name.
- A share of 0 in someone else's lead changes nothing, so it has no entry.
- An unknown period is refused. An unknown territory or person just has no rows or entries.

### Correcting a value
- A new value has the same limits as a new lead's. An unknown or disqualified lead is refused, even
  for the value that it has. Otherwise, giving that value succeeds and records nothing.
- The lead keeps its status, its deadline, its place in the queue and its passes. There's no notice,
  and no other lead is dealt again.
- An offer's explanation keeps the value that it was made at, in `explanation` as in the history.
- Each total changes by just the difference. That's added if the total rises and taken back if it
  falls, whichever way the value went: rounding can move a holder's tiny share the other way.

### Correcting a territory
- A lead that's unknown, on offer, owned or disqualified is refused, even for the territory that it
  has. Otherwise, giving that territory succeeds and changes nothing, so a stalled lead stays
  stalled.
- The call gives no notice. If nobody is eligible in the new territory, the next deal stalls the
  lead again, with a new notice.
- In the old territory's statements and entries, a corrected value shows as it would for any other
  lead.

### Snapshots
- One bad lead makes `restore` refuse the whole snapshot. It repairs nothing.
- A snapshot from before there were periods is restored with no closed period and empty histories,
  so everyone's count of misses starts at 0. Its totals are the open period's starting figures. In
  any later snapshot, the misses in its histories count.
- A blank account owner in an older snapshot keeps the lead, and an offer there keeps its deadline.
- A version from before values could be corrected may refuse a snapshot that this one saves.
