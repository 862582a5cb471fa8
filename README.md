# Sales Lead Dealer
This library decides which sales rep is offered each incoming lead, and keeps the record that
answers the complaint that the good leads go to someone else. A sales service written in Rust calls
it. The service keeps the customer records, sends the messages and supplies the time.

It makes three promises, and [each is proved](#whats-proved):

1. A lead has at most one owner or open offer.
2. An unowned lead goes to the eligible person who is furthest behind, and time away builds up no
   claim.
3. A disqualified lead reverses exactly the credit that it was given.

## How a lead is dealt
A lead from an owned account goes straight to its owner. It's totaled as **account credit**, and
uses nobody's turn. Any other lead is offered to the **eligible** person who is furthest **behind**,
with a deadline and an explanation.

- Someone is eligible if they have a weight in the lead's territory, aren't away, and haven't
  **passed** on this lead by declining it or missing its deadline.
- An offer adds the lead's estimated value to its holder's **credit**, and divides the same value by
  weight among the **fair shares** of everyone eligible. A person is behind by their fair share less
  their credit. Each territory has its own totals, which are never reset.
- If the offer isn't accepted, or the lead is disqualified later, those same amounts are taken back.
- If the lead's value is corrected, the same people share the new value, at the weights that they
  had then. The lead stays where it is.

[NOTES.md](NOTES.md) has the smaller rules.

## Try it
You need `stet` and `cargo`. From this folder, these commands build the library as a Rust crate, and
run the small service in hosts/rust/ on a sample day. It prints
[hosts/rust/day.out](hosts/rust/day.out).

```sh
stet release dealer.stet --lib rust -o dist/rust
cargo run --quiet --manifest-path hosts/rust/Cargo.toml < hosts/rust/day.txt
```

## Use it
Once the crate is built, start a service of your own beside this folder:

```sh
cargo new ../my_service
cargo add --manifest-path ../my_service/Cargo.toml --path dist/rust
```

Put this program in ../my_service/src/main.rs. It reports one lead, deals it and accepts the offer.

```rust
use std::time::{Duration, SystemTime};
use stet_dealer::{Dealer, NewLead, Notice};

fn main() -> Result<(), Box<dyn std::error::Error>> {
    let mut dealer = Dealer::new()?;
    dealer.set_weight("north", "ann", 2)?;
    dealer.set_weight("north", "bob", 1)?;
    dealer.add_lead(&NewLead {
        id: "L1".into(),
        territory: "north".into(),
        value: 9000,
        account_owner: None,
    })?;

    // A real service would use SystemTime::now().
    let now = SystemTime::UNIX_EPOCH + Duration::from_secs(1_800_000_000);
    let time_to_answer = Duration::from_secs(30 * 60);
    for notice in dealer.deal(now, time_to_answer.into())? {
        println!("{notice}");
        if let Notice::Offered { lead, person, explanation, .. } = notice {
            println!("{explanation}");
            dealer.accept(&lead, &person, now)?;
        }
    }
    Ok(())
}
```

Then `cargo run --quiet --manifest-path ../my_service/Cargo.toml` prints:

```text
L1 is offered to ann until 2027-01-15T08:30:00.000Z
ann was offered this lead, worth 9000, in a tie that went to the larger weight.
- ann (weight 2) was level
- bob (weight 1) was level
```

These are the calls, and [dealer.stet](dealer.stet) describes each one.

| To | Call |
|-|-|
| Report on staff | `set_weight`, `set_available` |
| Report on a lead | `add_lead`, `accept`, `decline`, `disqualify` |
| Correct a mistyped estimate | `correct_value` |
| Correct the territory of a queued or stalled lead | `correct_territory` |
| Give a waiting or offered lead to its account's owner | `assign` |
| List the leads that nobody is eligible for | `stalled_leads` |
| Start again on a lead that everyone let go | `offer_again` |
| End overdue offers and make new ones | `deal`, `next_deadline` |
| See how things stand | `standings`, `explanation`, `lead` |
| End a period | `close_period`, `closed_periods` |
| Answer a complaint | `history`, `statement`, `entries` |
| Survive a restart | `save`, `restore` |

- **Only `deal` makes offers.** Call it after each report or batch of reports, and at
  `next_deadline`. Report a whole shift's return before you deal, or the first person back is
  offered everything that has piled up.
- **Send on the notices** that a call returns, but store what `save` returns first, so that a crash
  can't forget an offer that someone has seen. Where that's too slow, log each call with its time,
  and save now and then. The same calls always give the same results.
- **A value** is a whole number, in any one unit. Shares and totals are in millionths of that unit.
- **Threads** can share a dealer in a `Mutex`.

## Find a lead that's stuck
A lead stalls, with one notice, when nobody is eligible for it, and is queued again when someone is.
`stalled_leads` lists those of all territories, oldest first, each with its id, territory, value and
`passes`, the people who let it go.

- If everyone let it go, `offer_again` gives it another round.
- If its territory is wrong, `correct_territory` queues it in the right one. It keeps its value, its
  age, its history and its passes, and its earlier events stay in the old territory's statements.

## Answer a complaint
One period is always open. `close_period("Jan")` names it and opens the next. A call takes a closed
period as `Some("Jan")` and the open one as `None`, and an event gives its period in the same way.

- `history(lead)` lists a lead's events: offered, accepted, declined, missed, withdrawn, assigned,
  disqualified and corrected. An offer has its deadline, and its explanation word for word. A
  corrected event has the old and new values. A lead that was never reported gives `None`.
- `statement(territory, period)` has a row for each person: how far behind they were at the start
  and the end, what was added and what was taken back, and the count and value of their own events
  of each kind. Its amounts are all in millionths, including those values.
- `entries(territory, period, person)` backs up a row, with each event that was theirs or changed
  their totals, and the signed change that it made.

A reversal or a corrected value shows in the period when it happens, so a closed one never changes.
In that period's statement and entries, all of the lead's events give its new value, though the
amounts that they added stay as they were.

[hosts/rust/src/report.rs](hosts/rust/src/report.rs) prints all three for a rep.

## Limits
- **Someone who stops answering goes on getting offers.** A miss costs no turn, so leads keep
  waiting for that person until the service reports them away. Each notice of a miss gives how many
  offers in a row they've missed, as `missed_in_a_row` and in its text.
- **`set_available` succeeds for a misspelled name.** Names are compared exactly, and needn't be
  registered. So if you report "Ann" away, "ann" goes on getting offers.
- **A misspelled account owner takes the lead for good,** since an owned lead never changes hands.
  Only a blank name is refused, so check the name before you report it.
- **A closed period goes on showing a mistyped value,** so correct a typo before you close.
- **A disqualified lead's mistyped value can't be corrected.** It no longer affects anyone's turn,
  but statements go on showing it.
- **A deal with the clock far ahead leaves far deadlines,** which stay when the clock is put right.
  Reporting the holder away and then back frees the offer, along with any others that they hold.
  The offers that the deal ended stay missed.
- **A late retry of a correction or a decline can undo newer work.** The dealer can't tell a retry
  from a new call. A correction that's sent again replaces a newer one, and a decline that's sent
  again after `offer_again` can end the same person's new offer.
- **Missed offers are costly in a large team,** since each offer records everyone's share and no
  call drops old events. With 200 reps in a territory, none of them reported away, 500 leads and 30
  minutes to answer, one unanswered weekend made 64,000 offers. That left a snapshot of 690 MB, and
  memory peaked at 4.4 GB while it was saved. With 20 reps, the snapshot was 11 MB.
- **A snapshot's checksum catches accidents, and not forgery.** `restore` doesn't check that the
  saved events agree with the leads. A snapshot from the earliest versions has no checksum, so
  damage to one can go unnoticed. It's still restored, and the next `save` adds a checksum.

## Time and size
The dealer keeps every lead and every event in memory. These figures are for one territory of 20
people, with each lead offered once and accepted, and all of them in one period.

| | 100,000 leads | 1,000,000 leads |
|-|-:|-:|
| Report, deal and accept one lead | 7 to 10 µs | 7 to 10 µs |
| Close the period, or read one history | 10 µs | 15 µs |
| List the stalled leads, if all of them are | 25 ms | 0.5 s |
| A statement, or one person's entries | 60 ms | 0.6 s |
| Save | 0.3 to 0.8 s | 6 to 8 s |
| Restore | 0.4 s | 4 s |
| The snapshot | 150 MB | 1.5 GB |
| Memory | 500 MB | 5 GB |
| Memory at its peak, during a save | 1.2 GB | 12 GB |

Size grows with both the offers and the people, and over half of a snapshot is explanations. A
statement or a list of entries only visits its own period's events, and a history looks in each
period once. A report on staff visits every open or stalled lead, which takes about 10 ms if there
are 100,000.

Correcting a value takes about 5 µs. It adds about 430 bytes to a snapshot, and 6 µs to its period's
statement. Correcting a territory takes under 1 µs.

## What's proved
`stet prove` proves the claims in dealer.stet. They hold for every call that returns, on a new
dealer or a restored one. The three promises come first.

1. **A lead has at most one owner or open offer.** Only an offer's holder can accept it. An owned
   lead never changes hands, and a disqualified one never comes back.
2. **An unowned lead goes to the eligible person who is furthest behind.** A deal takes the leads
   oldest first, and counts the offers that it has already made. A tie goes to the larger weight,
   and then by name. **Time away builds up no claim.** While someone is away, their fair share and
   credit change only if an earlier offer that they shared in is taken back, or its lead's value is
   corrected.
3. **A disqualified lead reverses exactly the credit that it was given,** along with its fair
   shares, and can't do so twice. So does an offer that ends without being accepted.

These are proved too:

- **Deals.** A deal ends every overdue offer, and offers every queued lead unless nobody is
  eligible. Its notices give the right leads, people, deadlines and counts of misses. A deadline is
  the deal's time plus the time to answer, once the crate has cut each to whole microseconds.
- **Waiting leads.** No call drops a lead, leaves one stalled that someone could take, or leaves an
  offer with someone who isn't eligible. `stalled_leads` lists just the stalled ones, oldest first.
- **Account owners.** A new lead that's reported with an account owner goes to that person, unless
  the name is blank. No call assigns a lead to a blank name, though an older snapshot may have one.
- **Standings.** An offer is shared by weight among just the eligible people. Each total is the sum
  of what the leads now add to it, and a territory's fair shares add up to its credits.
- **Corrections.** A lead with a corrected value counts just as the same offer or assignment would
  have at that value. Correcting a territory moves no total. Neither changes who has a lead.
- **Histories and statements.** A history only grows, by just the events that happened, and a closed
  period never changes. A statement's rows agree with its period's events, and end where the next
  period starts, or at today's standings. A person's entries add up to their row.
- **Refusals.** A refused call changes nothing.
- **Restarts.** `restore` accepts whatever `save` returned, with the same roster, leads, periods and
  events. It refuses such a snapshot if any one byte has changed. Both rest on the standard
  library's claims about its byte format and its CRC-32.

The proofs stop at the edge of the library. They take the service's word for the time, for who is
away and for who owns an account, and a snapshot's word for what happened before it was saved. They
cover the figures behind an explanation but not its text, and not the generated Rust crate.

## What's only tested
`stet test --scripts` runs the tests, including those in Rust.

A slow model, in tests/model.tests, is compared with the dealer after every call, among three people
in two territories. It checks the text of each explanation, the kind of each refusal, the notices
other than a deal's, the order of the standings, and the order of different leads' events within one
call. It also checks that a restored dealer goes on to give the same answers.

Other tests check that turns follow the weights over a long run, that an explanation's figures as
they read lead to the same person, and that an explanation reads the same after a value is
corrected. They also cover how notices, refusals, events and entries read, the Rust caller, and
restoring the snapshots from earlier versions in tests/old_snapshots.tests.

## What's checked at run time
- A negative value is rejected. So is a time to answer that isn't positive, or is too long to hold,
  such as `Duration::MAX`, and a deal whose deadline would be past the last date, about 18,000 years
  after 1970. A rejected call changes nothing.
- `restore` refuses a snapshot that's cut short, fails its checksum or repeats a lead. It refuses an
  offer that isn't to the first in its line, or whose line is out of order, repeats someone, has
  someone who was left out or has the wrong shares. It also refuses an open offer to someone who
  isn't eligible, and a stalled lead that someone could take. It refuses a period whose name is
  empty or used, and an event with a negative or impossibly large share.
- The library panics if a total outgrows 128 bits, which would take ten trillion leads of the
  largest value, or if an entry in one of its own indexes isn't what it expects.
