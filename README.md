# Sales Lead Dealer
A library, for a Rust sales service, that offers incoming leads by territory and weighted turn. It
keeps a fairness record that survives vacations, declined offers and leads that prove worthless.
The service keeps the customer records, the messages and the clock.

## How a lead is dealt
A lead from an owned account goes straight to its owner. Any other is offered to the **eligible**
person who is furthest **behind**, with a deadline and an explanation.

- Someone is eligible if they have a weight in the lead's territory, aren't away, and haven't
  declined this lead or missed its deadline.
- An offer adds the lead's value to its holder's **credit**, and divides the same value by weight
  among the **fair shares** of everyone eligible. Behind is fair share less credit.
- If the offer isn't accepted, or the lead is disqualified later, those same amounts are taken back.
- If the lead's value is corrected, those amounts become what the same offer would have added at
  the new value. The lead stays where it is.

NOTES.md has the smaller rules, and the choices that the owner may want to change.

## Try it
Build the crate, and run the small caller in hosts/rust/ on a sample day. It prints
[hosts/rust/day.out](hosts/rust/day.out).

```sh
stet release dealer.stet --lib rust -o dist/rust
cargo run --quiet --manifest-path hosts/rust/Cargo.toml < hosts/rust/day.txt
```

## Use it
Add `stet_dealer = { path = "dist/rust" }` to your dependencies.

```rust
use std::time::{Duration, SystemTime};
use stet_dealer::{Dealer, NewLead, Notice};

fn main() -> Result<(), Box<dyn std::error::Error>> {
    let mut dealer = Dealer::new()?;
    dealer.set_weight("north", "ann", 2)?;
    dealer.set_weight("north", "bob", 1)?;
    dealer.add_lead(&NewLead {
        id: "L1".into(),
        territory: "north".into(),
        value: 9000,
        account_owner: None,
    })?;

    for notice in dealer.deal(SystemTime::now(), Duration::from_secs(1800).into())? {
        println!("{notice}");
        if let Notice::Offered { lead, person, explanation, .. } = notice {
            println!("{explanation}");
            dealer.accept(&lead, &person, SystemTime::now())?;
        }
    }
    Ok(())
}
```

| To | Call |
|-|-|
| Report on staff | `set_weight`, `set_available` |
| Report on a lead | `add_lead`, `accept`, `decline`, `disqualify` |
| Correct a mistyped estimate | `correct_value` |
| Correct the territory of a queued or stalled lead | `correct_territory` |
| Give a waiting or offered lead to its account's owner | `assign` |
| List the leads that nobody is eligible for | `stalled_leads` |
| Start again on a lead that everyone let go | `offer_again` |
| End overdue offers and make new ones | `deal`, `next_deadline` |
| See how things stand | `standings`, `explanation`, `lead` |
| End a period | `close_period`, `closed_periods` |
| Answer a complaint | `history`, `statement`, `entries` |
| Survive a restart | `save`, `restore` |

- **Only `deal` makes offers.** Call it after each report or batch of reports, and at
  `next_deadline`. Report a whole shift's return before you deal, or the first person back is
  offered everything that has piled up.
- **Send on the notices** that a call returns, but store what `save` returns first, so that a crash
  can't forget an offer that someone has seen. Where that's too slow, log each call with its time,
  and save now and then. The same calls always give the same results.
- **Report someone away if they stop answering.** The dealer can't know that they've gone, and a
  miss costs no turn, so leads keep waiting for that person until the service reports them away.
  Each notice of a miss gives how many offers in a row they've missed, as `missed_in_a_row` and in
  its text.
- **Check an account owner's name before you report it.** A blank one is refused, but a misspelled
  one can't be told from a real one. It takes the lead for good, since an owned lead never changes
  hands.
- **A value** is a whole number, in any one unit. Shares and totals are in millionths of that unit.
- **Threads** can share a dealer in a `Mutex`.

## Find a lead that's stuck
A lead stalls, with one notice, when nobody is eligible for it. `stalled_leads` lists those of all
territories, oldest first, each with its id, territory, value and `passes`, the people who let it
go.

- If everyone let it go, `offer_again` gives it another round.
- If its territory is wrong, `correct_territory` queues it in the right one. It keeps its value, its
  age, its history and its passes, and its earlier events stay in the old territory's statements.

## Answer a complaint
One period is always open. `close_period("Jan")` names it and opens the next. A call takes a closed
period as `Some("Jan")` and the open one as `None`, and an event gives its period in the same way.

- `history(lead)` lists a lead's events: offered, accepted, declined, missed, withdrawn, assigned,
  disqualified and corrected. An offer has its deadline, and its explanation word for word. A
  correction has the old and new values. It's `None` for a lead that was never reported.
- `statement(territory, period)` has a row for each person: how far behind they were at the start
  and the end, what was added and what was taken back, and the count and value of their own events
  of each kind. Its amounts are all in millionths, including those values.
- `entries(territory, period, person)` backs up a row, with each event that was theirs or changed
  their totals, and the signed change that it made.

A reversal or a correction shows in the period when it happens, so a closed one never changes. In
that period's statement and entries, all of a corrected lead's events give its new value, though the
amounts that they added stay as they were. **Correct a typo before you close its period,** or that
period goes on showing the mistyped value.

[hosts/rust/src/report.rs](hosts/rust/src/report.rs) prints all three for a rep.

## Time and size
The dealer keeps every lead and every event in memory. These figures are for one territory of 20
people, with each lead offered once and accepted, and all of them in one period.

| | 100,000 leads | 1,000,000 leads |
|-|-:|-:|
| Report, deal and accept one lead | 7 to 10 µs | 7 to 10 µs |
| Close the period, or read one history | 10 µs | 15 µs |
| List the stalled leads, if all of them are | 25 ms | 0.5 s |
| A statement, or one person's entries | 60 ms | 0.6 s |
| Save | 0.3 to 0.8 s | 6 to 8 s |
| Restore | 0.4 s | 4 s |
| The snapshot | 150 MB | 1.5 GB |
| Memory | 500 MB | 5 GB |
| Memory at its peak, during a save | 1.2 GB | 12 GB |

Size grows with both the offers and the people, and over half of a snapshot is explanations. A
statement or a list of entries only visits its own period's events, and a history looks in each
period once. A report on staff visits every open or stalled lead, which takes about 10 ms if there
are 100,000.

Correcting a value takes about 5 µs. It adds about 430 bytes to a snapshot, and 6 µs to its period's
statement. Correcting a territory takes under 1 µs.

## What's proved
These are claimed of the calls that the service makes, in dealer.stet, and hold for every call that
returns. They hold of any dealer that `restore` returns, too.

**Ownership**
- A lead has at most one owner or open offer. An owned lead never changes hands, and a disqualified
  one never comes back.
- An offer's holder can accept it before its deadline, and nobody else can. `assign` can still give
  them the lead after the deadline.
- A new lead that's reported with an account owner goes to that person, unless the name is blank,
  and moves nobody's turn.
- No call gives a lead to an account owner whose name is empty or only white space. One in an older
  snapshot keeps the lead.

**Dealing**
- A deal ends every overdue offer, and offers every queued lead unless nobody is eligible. No call
  drops a lead, leaves one stalled that someone could take, or leaves an offer with someone who is
  no longer eligible. `next_deadline` is the earliest deadline of an open offer.
- A new offer's deadline is exactly the deal's time plus the time to answer. Each of those two is
  first cut to whole microseconds, by the Rust crate.
- Leads are dealt oldest first. Each goes to the eligible person who is then furthest behind,
  counting the offers made earlier in the same deal. A tie goes to the larger weight, then by name.
- The people who share in an offer are exactly those who are eligible. Their shares follow their
  weights, and add up to the lead's value.
- An offer records each eligible person's weight and how far behind they were, and a true reason for
  each other person in the territory.
- A deal returns one notice for each lead that it offers or stalls, with the right person and
  deadline.
- A deal returns one notice for each offer that it ends, oldest lead first, with the right person.
  Its count is of that person's misses since their last acceptance or decline, in all periods and
  territories, up to and including that notice.
- The list of stalled leads has every stalled lead once, as it stands, and no other. It's oldest
  first.
- A decline or a missed deadline bars its holder from that lead and nobody else, and forgets no
  earlier pass. `offer_again` clears the passes of one stalled lead, and touches no other.

**The fairness record**
- From when someone goes away until they're back, their fair share and their credit change only if
  an earlier offer that they shared in is taken back, or its lead's value is corrected.
- The totals in the standings are the sums of what each lead adds as it now stands. A decline or a
  disqualification takes back exactly what that lead had added, and can't do so twice.
- The standings list everyone with a weight or a total in the territory, once each. They balance:
  the fair shares add up to the same as the credits.

**Correcting a value**
- However often a lead is corrected, it adds to the standings just what the same offer or assignment
  would have added at its latest value.
- A correction changes no fair share or credit of anyone who wasn't eligible for the lead's offer.
  Their turn can still come sooner or later, since the others' totals move.
- A correction never changes who has a lead. The lead keeps its status, its deadline, its place in
  the queue and its passes, and no other lead is touched.
- A corrected lead's offer gets new shares. It still records the value that it was made at, and each
  person's weight and how far behind they were then.
- A correction is refused if, and only if, it's for an unknown or disqualified lead. Giving the
  value that a lead already has changes nothing, and any other is recorded with both values.

**Correcting a territory**
- It's refused unless the lead is queued or stalled, and never otherwise. Giving the territory that
  the lead already has changes nothing.
- Any other queues the lead there, with the same value, age and passes, and touches no other lead.
- It never changes who has a lead, anyone's totals, a history or any period. No other call changes a
  lead's territory.

**Periods, histories and statements**
- Closing is refused if, and only if, the name is empty or used. It moves the open period, as it is,
  to the end of the closed ones, and touches no lead and no total.
- No call changes a closed period, and its statement and entries come from it alone.
- A history is a lead's events from every period, in order, and it only grows. Each call adds the
  events that it caused to the open period, with the right kind and person, and adds no others. An
  offer's event has the same deadline and explanation as its notice.
- The changes that a period's events record add up to the change in each person's three totals.
- A row's start, plus its net fair share, less its net credit, is its end. That's the next period's
  start, or today's standing for the open period. Someone with no row starts and ends level.
- A row's amounts and counts are those of the period's events. Rows are in order of name, and a
  person has one if, and only if, something in it isn't zero.
- A person's entries are just the events that were theirs or changed their totals, in order. They
  add up to every amount and count in their row.
- The values beside the counts, and a lead's worth in entries, are those of the lead's last
  correction in the period, if it has one there.
- A statement or a list of entries is refused if, and only if, the period is unknown.

**Everything else stays as it was**
- Only `set_weight` and `set_available` change the roster, each just for its one person. They queue
  the offers that this person can no longer take and the stalled leads that they now can, and touch
  no other lead.
- A refused call changes nothing.
- `restore` accepts whatever `save` returned, with the same roster, the same leads in the same
  order, and the same periods, events and starting figures. It refuses such a snapshot if any one
  byte has changed. Both rest on the standard library's claims about its byte format and its CRC-32.

The proofs stop at the edge of the library. They take the service's word for the time, for who is
away and for who owns an account, and a snapshot's word for what happened before it was saved. They
cover the figures behind an explanation but not its text, and not the generated Rust crate.

## What's only tested
- The text of each explanation, the kind of each refusal, the notices other than a deal's, the order
  of the standings, and that a restored dealer goes on to give the same answers. These are compared
  in full with a slow model, in tests/model.tests, among three people in two territories. So are all
  histories, statements and entries, after every call.
- The order of the events of different leads within one call, which the same model checks.
- That an explanation's figures, as they read, lead to the same person for the same reason, and that
  `explanation` reads the same after a correction.
- How notices, refusals, events and entries read, that turns follow the weights over a long run,
  that a snapshot from an earlier version is restored, and the Rust caller.

## What's checked at run time
- A negative value is rejected. So is a time to answer that isn't positive, or is too long to hold,
  such as `Duration::MAX`, and a deal whose deadline would be past the last date, about 18,000 years
  after 1970. A rejected call changes nothing.
- `restore` refuses a snapshot that's cut short, fails its checksum or repeats a lead. It refuses an
  offer that isn't to the first in its line, or whose line is out of order, repeats someone, has
  someone who was left out or has the wrong shares. It also refuses an open offer to someone who
  isn't eligible, and a stalled lead that someone could take. It refuses a period whose name is
  empty or used, and an event with a negative or impossibly large share. It doesn't check that the
  saved events agree with the leads.
- The checksum catches accidents, and not forgery. A snapshot from the earliest versions has none,
  so damage to one can go unnoticed. It's still restored, and the next `save` adds a checksum.
- The library panics if a total outgrows 128 bits, which would take ten trillion leads of the
  largest value, or if an entry in one of its own indexes isn't what it expects.
