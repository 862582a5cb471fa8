# Notes

## Open questions
- Should assigning a lead to the person who has its offer start their count of misses again? The
  ticket says that only an acceptance or a decline of theirs does. Such an assignment has always
  counted as accepting, and is recorded as accepted, so an older snapshot can't tell the two apart.
  So it does start the count again, though the rep may not have answered.

## Rules that must always hold
1. A lead has at most one owner or open offer, and an owned lead never changes hands.
2. A lead from an account that I own comes to me.
3. An unowned lead goes to the eligible person who is furthest behind.
4. Time away builds up no claim, and costs none either.
5. A disqualified lead reverses exactly the credit that it was given, once. So does an offer that
   ends without being accepted.
6. The books balance: what people were credited with is what people were due.
7. No lead is forgotten: if someone could take it, the next deal offers it.
8. An explanation gives the figures and the reasons that really decided the offer.
9. A restart loses nothing, and a damaged snapshot can't put an offer with someone who isn't
   eligible.
10. A closed period's statement and entries never change, whatever happens later.
11. Every statement reconciles. A row's start, plus its net fair share, less its net credit, is its
    end. That's the next period's start, or today's standing for the open period. A person's entries
    add up to their row.
12. A history only grows, and says what really happened, with each explanation as it was given.
13. However often a lead's value is corrected, it adds to the standings just what the same offer or
    assignment would have added at its latest value.
14. Correcting a value never changes who has a lead.
15. The list of stalled leads has every stalled lead once, and no other.
16. Correcting a territory never changes who has a lead, anyone's totals or a closed period.
17. No call gives a lead to a blank account owner.
18. An offer's deadline is the deal's time plus the time to answer.

## Other rules
### Settled by the owner
- The leads of an owned account don't use up the owner's turn. They're totaled in their own column.
- Declining costs no turn, and nor does missing a deadline. Each forfeits the person's share of that
  lead. So someone at the front of the line can wait there for a large lead.
- The service knows who owns an account, and names them with each lead. Accepting a lead doesn't
  make anyone an account's owner, and a lead that someone else has accepted can't be moved.
- An account's owner gets its lead even while they're away, and the notice says that they are.
- Fairness is by estimated value, in each territory separately, with no reset. A lead worth 0 moves
  nobody's turn, so a run of them all goes to one person.
- A leaver's balance stays on their own row, and is never written off or shared out. So the people
  who stay needn't be level with a newcomer, or with someone back from time away.
- The first person back gets everything that piled up, at no cost in turns, if the service deals
  before the others are back.
- Rounding can break what would have been an exact tie.
- A correction never restates a closed period. A typo that's found after the close still shows in
  that period's values, and its correction shows in the period when it was made.

### Dealing
- Who is furthest behind is measured before the lead is shared, so its value can't steer it. A tie
  goes to the larger weight, and then to the name that sorts first.
- Shares are rounded down to a millionth, and what's left goes to the person with the offer.
- An explanation's figures have two places, or all six if two would make a close call look like a
  tie.
- A newcomer starts level. Someone who leaves a territory keeps their record, in case they return.
- A new weight only applies to later offers.
- Going away or leaving the territory withdraws a person's open offers. That isn't a pass, so they
  can be offered the same lead again.
- A reversal reaches people who are away or have left, since it corrects an earlier turn.
- An offer can't be accepted at its deadline. It can be declined until a deal has ended it.
- A notice of a miss gives how many offers in a row that person has now missed, in all territories,
  counting in the order of the notices. Only an acceptance or a decline of theirs starts the count
  again. The count has no bearing on turns.
- A deal whose deadline can't be held is rejected, even if it has nothing to offer. It ends no
  overdue offer.
- A lead that nobody is eligible for stalls, with one notice. It's queued again when someone becomes
  eligible, or by `offer_again`. A territory that nobody works in is treated the same way.
- The list of stalled leads covers all territories, in the order that the leads were reported. Only
  a deal stalls a lead, so one that's queued isn't listed, even if nobody could take it.
- Assigning a lead to the person who has its offer counts as accepting, even past the deadline, so
  it stays on their turn.
- A repeated report of a lead, an acceptance or a disqualification is refused.
- Names are compared exactly, and needn't be registered. An account's owner needn't have a weight.
- An account owner's name that's blank is refused, before any other refusal, in a report and in an
  assignment. Blank is empty, or only Unicode's white space and zero-width spaces and joiners. Any
  other name is kept as it's given, with no trimming. Names on the roster aren't tested.

### Periods, histories and statements
- One period is always open, for all territories. It gets its name when it's closed, and the next
  opens. An empty or used name is refused. Closing ends no offer and moves nobody's turn.
- An event, and all that it adds or takes back, belongs to the period that's open during the call
  that causes it. That goes for everyone who had a share, even if they're away or have left.
- Assigning a lead to the holder of its offer is recorded as accepted. Assigning it to anyone else
  is recorded as withdrawn and then assigned. A lead that's reported with an owner is assigned.
- An offer is only missed if a deal ends it. An overdue one that's declined, withdrawn, assigned or
  disqualified first is recorded as that.
- Disqualifying a lead is one event, which names whoever owned it or had it on offer, if anyone.
- Reporting a lead, its stalling and starting again on it aren't events, and erase none. A refused
  call records nothing.
- A statement has a row for a person just when some figure or count in it isn't zero. So someone who
  isn't level has a row in a period when nothing happened.
- A person's entries are the events that were theirs or that changed their totals. A share of 0 in
  someone else's lead changes nothing, so it has no entry.
- An unknown period is refused. An unknown territory or person just has no rows or entries.

### Correcting a value
- A new value has the same limits as a new lead's. An unknown or disqualified lead is refused.
  Otherwise, giving the value that the lead already has succeeds, and records nothing.
- The lead keeps its status, its deadline, its place in the queue and its passes. There's no notice,
  and no other lead is dealt again.
- The new value is divided among the people who shared in the offer, at the weights that they had
  then. Like a reversal, it reaches those who have since gone away or left, since it corrects an
  earlier turn. Someone who was away for the offer gets nothing.
- An offer's explanation keeps the value that it was made at, in `explanation` as in the history.
- A correction is an event, with the old and new values, and names whoever has the lead, if anyone.
- It changes each total by just the difference. That's added if the total rises and taken back if it
  falls, whichever way the value went: rounding can move a holder's tiny share the other way.
- The values beside a statement's counts, and a lead's worth in entries, use the lead's last
  correction in that period. That goes for all its events there, including earlier corrections. The
  amounts that those events added or took back stay as they were.

### Correcting a territory
- A lead that's unknown, on offer, owned or disqualified is refused, even for the territory that it
  has. An overdue offer is still an offer until a deal ends it. Otherwise, giving the territory that
  the lead already has succeeds and changes nothing, so a stalled lead stays stalled.
- The lead is queued in the new territory, with its value, its age, its history and its passes. If
  nobody is eligible there, the next deal stalls it again, with a new notice.
- It isn't an event, gives no notice and moves no total. The lead's earlier events stay in the old
  territory's statements and entries, where a corrected value shows as it would for any other lead.

### Snapshots
- One bad lead makes `restore` refuse the whole snapshot. It repairs nothing.
- A snapshot from before there were periods is restored with no closed period and empty histories.
  Its totals are the open period's starting figures, and later events are recorded as usual.
- The misses in an older snapshot's histories count. One from before there were periods has no
  histories, so everyone's count starts at 0.
- A blank account owner in an older snapshot keeps the lead, and an offer there keeps its deadline.
- A version from before values could be corrected may refuse a snapshot that this one saves.
