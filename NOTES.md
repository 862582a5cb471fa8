# Notes

## Open questions
SPEC.md is silent on these. Each has the answer that the library gives today.

1. **Do the leads of an owned account use up the owner's turn?** No. Nobody else could have had
   them, so they're totaled in a column of their own. If they counted, one large account would push
   everyone else's claim up without limit, and a newcomer would get nothing for months.
2. **Does declining cost a turn?** No, but it forfeits the person's share of that lead, and so does
   missing the deadline. Someone at the front of the line can therefore wait there for a large lead,
   though they gain no claim while they wait.
3. **Who knows an account's owner?** The service, which keeps the customer records, and names the
   owner with each lead. Accepting a lead doesn't make anyone an account's owner, so two leads from
   a new account can be offered to two people unless the service assigns the second. If it only
   learns of the owner after someone else has accepted, the lead can't be moved.
4. **What if an account's owner is away?** The lead is still theirs. Its notice says that they're
   away, so that the service can arrange cover.
5. **Is fairness by value or by count, and across what?** By estimated value, in each territory
   separately, with no reset. To deal by count, give every lead the value 1. A lead worth 0 moves
   nobody's turn, so a run of them all goes to one person.
6. **Should a leaver's balance be written off?** No, so the people who stay needn't be level with
   a newcomer, or with someone back from time away. If Ann takes a lead worth 1,000,000 and leaves,
   Bob stays 500,000 behind, and a newcomer waits while Bob gets 501 leads worth 1,000. If Bob
   leaves instead, someone who was away for the large lead gets 500 in a row. The alternative is to
   share a leaver's balance among those who stay.
7. **Should the first person back get everything that piled up?** Yes, if the service deals before
   the others are back, as the sample caller does. It costs them no turn, since nobody else had a
   share. The alternative is a limit on each person's open offers.
8. **Should rounding be able to break a tie?** Yes. With weights of 5, 2 and 2 and leads worth
   5,000, exact shares would tie at the seventh lead, and the larger weight would win. Rounding
   leaves another person two millionths further behind, and they get it. The alternative is to count
   a difference that small as a tie.

## Rules that must always hold
1. A lead has at most one owner or open offer, and an owned lead never changes hands.
2. A lead from an account that I own comes to me.
3. An unowned lead goes to the eligible person who is furthest behind.
4. Time away builds up no claim, and costs none either.
5. A disqualified lead reverses exactly the credit that it was given, once. So does an offer that
   ends without being accepted.
6. The books balance: what people were credited with is what people were due.
7. No lead is forgotten: if someone could take it, the next deal offers it.
8. An explanation gives the figures and the reasons that really decided the offer.
9. A restart loses nothing, and a damaged snapshot can't put an offer with someone who isn't
   eligible.

## Other rules
- Who is furthest behind is measured before the lead is shared, so its value can't steer it. A tie
  goes to the larger weight, and then to the name that sorts first.
- Shares are rounded down to a millionth, and what's left goes to the person with the offer.
- An explanation's figures have two places, or all six if two would make a close call look like a
  tie.
- A newcomer starts level. Someone who leaves a territory keeps their record, in case they return.
- A new weight only applies to later offers.
- Going away or leaving the territory withdraws a person's open offers. That isn't a pass, so they
  can be offered the same lead again.
- A reversal reaches people who are away or have left, since it corrects an earlier turn.
- An offer can't be accepted at its deadline. It can be declined until a deal has ended it.
- A lead that nobody is eligible for stalls, with one notice. It's queued again when someone becomes
  eligible, or by `offer_again`. A territory that nobody works in is treated the same way.
- Assigning a lead to the person who has its offer counts as accepting, even past the deadline, so
  it stays on their turn.
- A repeated report of a lead, an acceptance or a disqualification is refused.
- One bad lead makes `restore` refuse the whole snapshot. It repairs nothing.
- A snapshot with a checksum can't be restored by a version from before there were checksums.
- Names are compared exactly, and needn't be registered. An account's owner needn't have a weight.
