# Ann works full time, and Bob and Cy half time.
weight north ann 2
weight north bob 1
weight north cy 1
account acme bob

lead L1 globex north 8000
  L1 is offered to ann until 2027-01-15T08:30:00.000Z
    ann was offered this lead, worth 8000, in a tie that went to the larger weight.
    - ann (weight 2) was level
    - bob (weight 1) was level
    - cy (weight 1) was level
accept L1 ann

# Bob turns a lead down, and Cy doesn't answer.
lead L2 initech north 3000
  L2 is offered to bob until 2027-01-15T08:30:00.000Z
    bob was offered this lead, worth 3000, in a tie that went by name.
    - bob (weight 1) was 2000.00 behind
    - cy (weight 1) was 2000.00 behind
    - ann (weight 2) was 4000.00 ahead
decline L2 bob
  L2 is offered to cy until 2027-01-15T08:30:00.000Z
    cy was offered this lead, worth 3000, as the eligible person furthest behind.
    - cy (weight 1) was 2000.00 behind
    - ann (weight 2) was 4000.00 ahead
    - bob had declined it
wait 45
  L2 is no longer on offer to cy, who missed the deadline (1 missed in a row)
  L2 is offered to ann until 2027-01-15T09:00:00.000Z
    ann was offered this lead, worth 3000, as the only eligible person.
    - ann (weight 2) was 4000.00 ahead
    - bob had declined it
    - cy had missed its deadline
accept L2 ann

# Acme is Bob's account, so this takes nobody's turn.
lead L3 acme north 20000
  L3 goes to bob, who owns the account

# Cy has no share in what comes in during a vacation.
away cy
lead L4 umbrella north 6000
  L4 is offered to bob until 2027-01-15T09:15:00.000Z
    bob was offered this lead, worth 6000, as the eligible person furthest behind.
    - bob (weight 1) was 2000.00 behind
    - ann (weight 2) was 4000.00 ahead
    - cy was away
accept L4 bob
back cy
standings north
  person  weight  fair share      credit      behind    accounts
  ann          2    11000.00    11000.00        0.00        0.00
  bob          1     4000.00     6000.00    -2000.00    20000.00
  cy           1     2000.00        0.00     2000.00        0.00

# The first lead was worthless.
disqualify L1
  L1 is disqualified, and ann's credit is reversed
standings north
  person  weight  fair share      credit      behind    accounts
  ann          2     7000.00     3000.00     4000.00        0.00
  bob          1     2000.00     6000.00    -4000.00    20000.00
  cy           1        0.00        0.00        0.00        0.00

# The month ends, and then L4 proves worthless too.
close Jan
disqualify L4
  L4 is disqualified, and bob's credit is reversed
periods
  Jan

# Cy asks where L2 went, and Bob asks what became of his share.
history L2
  In Jan: offered to bob until 2027-01-15T08:30:00.000Z
    bob was offered this lead, worth 3000, in a tie that went by name.
    - bob (weight 1) was 2000.00 behind
    - cy (weight 1) was 2000.00 behind
    - ann (weight 2) was 4000.00 ahead
  In Jan: declined by bob
  In Jan: offered to cy until 2027-01-15T08:30:00.000Z
    cy was offered this lead, worth 3000, as the eligible person furthest behind.
    - cy (weight 1) was 2000.00 behind
    - ann (weight 2) was 4000.00 ahead
    - bob had declined it
  In Jan: missed by cy
  In Jan: offered to ann until 2027-01-15T09:00:00.000Z
    ann was offered this lead, worth 3000, as the only eligible person.
    - ann (weight 2) was 4000.00 ahead
    - bob had declined it
    - cy had missed its deadline
  In Jan: accepted by ann
statement north Jan
  Statement for north in Jan
  ann started level and ended 4000.00 behind
                                                  fair share      credit  account credit
    added                                           14500.00    11000.00            0.00
    taken back                                       7500.00     8000.00            0.00
    2 offered, worth 11000.00
    2 accepted, worth 11000.00
    1 disqualified, worth 8000.00
  bob started level and ended 4000.00 ahead
                                                  fair share      credit  account credit
    added                                            4750.00     9000.00        20000.00
    taken back                                       2750.00     3000.00            0.00
    2 offered, worth 9000.00
    1 accepted, worth 6000.00
    1 declined, worth 3000.00
    1 assigned, worth 20000.00
  cy started level and ended level
                                                  fair share      credit  account credit
    added                                            3750.00     3000.00            0.00
    taken back                                       3750.00     3000.00            0.00
    1 offered, worth 3000.00
    1 missed, worth 3000.00
entries north bob Jan
  Entries for bob in north in Jan
                                                  fair share      credit  account credit
    L1, worth 8000, offered to ann                  +2000.00        0.00            0.00
    L2, worth 3000, offered to bob                   +750.00    +3000.00            0.00
    L2, worth 3000, declined by bob                  -750.00    -3000.00            0.00
    L3, worth 20000, assigned to bob                    0.00        0.00       +20000.00
    L4, worth 6000, offered to bob                  +2000.00    +6000.00            0.00
    L4, worth 6000, accepted by bob                     0.00        0.00            0.00
    L1, worth 8000, disqualified while with ann     -2000.00        0.00            0.00
    net change                                      +2000.00    +6000.00       +20000.00
statement north
  Statement for north in the open period
  ann started 4000.00 behind and is now level
                                                  fair share      credit  account credit
    added                                               0.00        0.00            0.00
    taken back                                       4000.00        0.00            0.00
  bob started 4000.00 ahead and is now level
                                                  fair share      credit  account credit
    added                                               0.00        0.00            0.00
    taken back                                       2000.00     6000.00            0.00
    1 disqualified, worth 6000.00
entries north bob
  Entries for bob in north in the open period
                                                  fair share      credit  account credit
    L4, worth 6000, disqualified while with bob     -2000.00    -6000.00            0.00
    net change                                      -2000.00    -6000.00            0.00

# A lead worth 12,000 is mistyped, which would cost Ann hundreds of turns.
lead L5 hooli north 1200000
  L5 is offered to ann until 2027-01-15T09:15:00.000Z
    ann was offered this lead, worth 1200000, in a tie that went to the larger weight.
    - ann (weight 2) was level
    - bob (weight 1) was level
    - cy (weight 1) was level
accept L5 ann
correct L5 12000
standings north
  person  weight  fair share      credit      behind    accounts
  ann          2     9000.00    15000.00    -6000.00        0.00
  bob          1     3000.00        0.00     3000.00    20000.00
  cy           1     3000.00        0.00     3000.00        0.00
history L5
  In the open period: offered to ann until 2027-01-15T09:15:00.000Z
    ann was offered this lead, worth 1200000, in a tie that went to the larger weight.
    - ann (weight 2) was level
    - bob (weight 1) was level
    - cy (weight 1) was level
  In the open period: accepted by ann
  In the open period: corrected while with ann, from 1200000 to 12000
statement north
  Statement for north in the open period
  ann started 4000.00 behind and is now 6000.00 ahead
                                                  fair share      credit  account credit
    added                                          600000.00  1200000.00            0.00
    taken back                                     598000.00  1188000.00            0.00
    1 offered, worth 12000.00
    1 accepted, worth 12000.00
    1 corrected, worth 12000.00
  bob started 4000.00 ahead and is now 3000.00 behind
                                                  fair share      credit  account credit
    added                                          300000.00        0.00            0.00
    taken back                                     299000.00     6000.00            0.00
    1 disqualified, worth 6000.00
  cy started level and is now 3000.00 behind
                                                  fair share      credit  account credit
    added                                          300000.00        0.00            0.00
    taken back                                     297000.00        0.00            0.00
entries north ann
  Entries for ann in north in the open period
                                                  fair share      credit  account credit
    L4, worth 6000, disqualified while with bob     -4000.00        0.00            0.00
    L5, worth 12000, offered to ann               +600000.00 +1200000.00            0.00
    L5, worth 12000, accepted by ann                    0.00        0.00            0.00
    L5, worth 12000, corrected while with ann     -594000.00 -1188000.00            0.00
    net change                                      +2000.00   +12000.00            0.00

# Nobody takes L6 overnight, and L7 comes in with a mistyped territory.
lead L6 stark north 4000
  L6 is offered to bob until 2027-01-15T09:15:00.000Z
    bob was offered this lead, worth 4000, in a tie that went by name.
    - bob (weight 1) was 3000.00 behind
    - cy (weight 1) was 3000.00 behind
    - ann (weight 2) was 6000.00 ahead
decline L6 bob
  L6 is offered to cy until 2027-01-15T09:15:00.000Z
    cy was offered this lead, worth 4000, as the eligible person furthest behind.
    - cy (weight 1) was 3000.00 behind
    - ann (weight 2) was 6000.00 ahead
    - bob had declined it
wait 600
  L6 is no longer on offer to cy, who missed the deadline (2 missed in a row)
  L6 is offered to ann until 2027-01-15T09:45:00.000Z
    ann was offered this lead, worth 4000, as the only eligible person.
    - ann (weight 2) was 6000.00 ahead
    - bob had declined it
    - cy had missed its deadline
  L6 is no longer on offer to ann, who missed the deadline (1 missed in a row)
  L6 is waiting, since nobody is eligible
lead L7 wayne North 2500
  L7 is waiting, since nobody is eligible
stalled
  L6 is stalled in north, worth 4000
    ann missed its deadline
    bob declined it
    cy missed its deadline
  L7 is stalled in North, worth 2500
territory L7 north
  L7 is offered to bob until 2027-01-15T19:15:00.000Z
    bob was offered this lead, worth 2500, in a tie that went by name.
    - bob (weight 1) was 3000.00 behind
    - cy (weight 1) was 3000.00 behind
    - ann (weight 2) was 6000.00 ahead
again L6
  L6 is offered to cy until 2027-01-15T19:15:00.000Z
    cy was offered this lead, worth 4000, as the eligible person furthest behind.
    - cy (weight 1) was 3625.00 behind
    - bob (weight 1) was 1125.00 behind
    - ann (weight 2) was 4750.00 ahead
stalled
  No lead is stalled.
